// The Report screen saves a run where its engineer meant it, and keeps what they've typed. Its
// list of sweeps has own_sweeps.tests, and site/src/pasted_runs.tests tries the reading of rows.
import test_tabs { BrowserTab, css, role }
import server/scenarios { becomes_true, wait }
import ./browsing { chosen_pressure, go, is_quoted, quotes, Trip }
import ./lab { Lab, open_lab, remove_pressure, runs_at, smooth }
import ./main { play }
import ./pressures
import ./runs
import ./schedule_lab { open_two_pressure_lab }
import ./survey

with scenarios, test_tabs

pub fn type_run(tab: BrowserTab, power: Str, efficiency: Str, smoothness: Str) {
  tab.type("Power (kW)", power)
  tab.type("Efficiency (%)", efficiency)
  tab.click(role(:radio, smoothness))
}

// ## One run, and a pasted sweep

test "the report screen saves a run for the turbine and the pressure that are chosen" {
  play(() => {
    lab = open_lab()
    tab = lab.ann.open_tab("/report")
    tab.type("Turbine", "Kaplan")
    tab.click("300 kPa")
    tab.type("Power (kW)", "16")
    tab.type("Efficiency (%)", "84.25")
    tab.click(role(:radio, "Rough"))
    tab.type("Note", "Knocking")
    tab.click("Report for Kaplan at 300 kPa")
    expect tab.is_visible("Kaplan runs from 5 to 15 kW, and not at 16 kW.")

    tab.type("Power (kW)", "6")
    tab.click("Report for Kaplan at 300 kPa")
    expect tab.texts(css(".counts")) == ["0 smooth · 10 untested · rough at 6 kW"]
    expect tab.value("Power (kW)") == "" and tab.is_focused("Power (kW)")
    saved = lab.bo.send(Server.runs.at_level(lab.kaplan, 300, 6))
    expect saved.map(run => "{run.author} {run.efficiency} {run.note}") == ["ann 84.25 Knocking"]
  })
}

test "a pasted sweep is only sent once every row can be read" {
  play(() => {
    lab = open_lab()
    tab = lab.ann.open_tab("/report?turbine={lab.francis}&pressure=200")
    tab.click("Paste from a spreadsheet")
    tab.type("Rows", "10,80,smooth\n12,81,shaky\n11,82,rough")
    expect tab.texts(css(".preview")) == ["Row 2: “shaky” should be smooth or rough."]
    expect tab.is_disabled("Report for Francis at 200 kPa")

    tab.type("Rows", "10,80,smooth\n12,81,rough\n11,82,rough")
    expect tab.texts(css(".preview")) == ["3 runs, with rough ones at 11–12 kW."]
    tab.click("Report for Francis at 200 kPa")
    expect tab.texts(css(".counts")) == ["1 smooth · 8 untested · rough at 11–12 kW"]
    expect tab.value("Rows") == ""
  })
}

test "a pasted fraction saves nothing, though the form for one run takes so little" {
  play(() => {
    lab = open_lab()
    tab = lab.ann.open_tab("/report?turbine={lab.francis}&pressure=200")
    tab.click("Paste from a spreadsheet")
    tab.type("Rows", "12,88,smooth\n13,0.87,rough")
    expect tab.has_text(css(".preview"), "Row 2: “0.87” may be a fraction.")
    expect tab.is_disabled("Report for Francis at 200 kPa")

    tab.type("Rows", "12,0.88%,rough\n12,1.01,smooth")
    tab.click("Report for Francis at 200 kPa")
    tab.click("One run")
    tab.type("Power (kW)", "12")
    tab.type("Efficiency (%)", "0.5")
    tab.click(role(:radio, "Smooth"))
    tab.click("Report for Francis at 200 kPa")
    expect runs_at(lab.bo, lab.francis, 12).map(run => "{run.efficiency} {run.smoothness.name}")
      == ["0.50 smooth", "1.01 smooth", "0.88 rough"]
    expect runs_at(lab.bo, lab.francis, 13).is_empty()
  })
}

test "a sweep isn't sent under a heading with other units" {
  play(() => {
    lab = open_lab()
    tab = lab.ann.open_tab("/report?turbine={lab.francis}&pressure=200")
    tab.click("Paste from a spreadsheet")
    tab.type("Rows", "Power (hp),Efficiency,Result\n12,88,smooth")
    expect tab.has_text(css(".preview"), "Row 1: the columns have to be Power (kW), Efficiency (%)")
    expect tab.is_disabled("Report for Francis at 200 kPa")

    tab.type("Rows", "Power (kW),Efficiency,Result\n12,88,smooth")
    tab.click("Report for Francis at 200 kPa")
    expect runs_at(lab.bo, lab.francis, 12).map(run => "{run.efficiency}") == ["88.00"]
  })
}

test "every pasted row is saved as it was typed, even where a level was run again" {
  play(() => {
    lab = open_lab()
    tab = lab.ann.open_tab("/report?turbine={lab.francis}&pressure=200")
    tab.click("Paste from a spreadsheet")
    tab.type("Rows", "12\t88.5\tsmooth\t\"ditto\n13\t87\trough\t\"")
    expect tab.count(css(".preview li")) == 2 and tab.is_disabled("Report for Francis at 200 kPa")

    tab.type("Rows", "12,80,smooth\n12,81.5,rough,Knocks\n12,80,smooth\n12,80,smooth")
    expect tab.texts(css(".preview")) == ["4 runs, with rough ones at 12 kW."]
    tab.click("Report for Francis at 200 kPa")
    saved = runs_at(lab.bo, lab.francis, 12).reversed()
    expect saved.map(run => "{run.efficiency},{run.smoothness.name},{run.note}")
      == ["80.00,smooth,", "81.50,rough,Knocks", "80.00,smooth,", "80.00,smooth,"]
  })
}

test "pasted rows stay through a change of turbine, and are read against its range" {
  play(() => {
    (lab, _) = open_two_pressure_lab()
    tab = lab.ann.open_tab("/report?pressure=200&turbine={lab.francis}")
    tab.click("Paste from a spreadsheet")
    tab.type("Rows", "18,85,smooth")
    expect tab.texts(css(".preview")) == ["1 run, all smooth."]

    tab.type("Turbine", "Kaplan")
    expect tab.value("Rows") == "18,85,smooth" and tab.is_disabled("Report for Kaplan at 200 kPa")
    expect tab.texts(css(".preview")) == ["Row 1: “18” isn't a whole number of kW from 5 to 15."]

    tab.type("Turbine", "Francis")
    expect tab.texts(css(".preview")) == ["1 run, all smooth."]
      and tab.count(css("#notices *")) == 0
  })
}

test "a paste of over 1,000 runs saves none, and stays in its field" {
  play(() => {
    ((lab, _), rows) = (open_two_pressure_lab(), "18,85,smooth\n".repeat(1_001))
    tab = lab.ann.open_tab("/report?pressure=200&turbine={lab.francis}")
    tab.click("Paste from a spreadsheet")
    tab.paste("Rows", rows)
    tab.click("Report for Francis at 200 kPa")
    expect tab.is_visible("Paste up to 1,000 runs at a time.") and tab.value("Rows") == rows
    expect runs_at(lab.bo, lab.francis, 18).is_empty()
  })
}

// ## The pressure that a run is saved at

// Every level that has a run, at any pressure.
fn tested(lab: Lab) -> List<Text> {
  var found = List<Text>()
  for listed in lab.bo.send(Server.pressures.list()) {
    map = lab.bo.send(Server.survey.at_pressure(listed.kilopascals)) else panic("it's listed")
    for level in map.turbines.flat_map(turbine => turbine.levels) {
      found.push("{map.pressure} kPa {level.power} kW {level.efficiency}% {level.smoothness.name}")
    }
  }

  found
}

test "Report asks for a pressure, whatever the last screen showed, and then keeps it" {
  play(() => {
    lab = open_lab()
    tab = lab.ann.open_tab("/share")
    tab.click("200 kPa")
    tab.type("Total power (kW)", "25")
    go(tab, "Report")
    tab.type("Turbine", "Francis")
    expect chosen_pressure(tab) is none
    expect tab.texts(css(".empty")) == ["Choose the pressure that you tested."]
    expect tab.count(css(".chart")) == 0 and tab.count(css("form")) == 0

    tab.click("300 kPa")
    type_run(tab, "12", "81", "Rough")
    tab.click("Report for Francis at 300 kPa")
    tab.reload()
    type_run(tab, "13", "88", "Smooth")
    tab.click("Report for Francis at 300 kPa")
    expect tested(lab) == ["300 kPa 12 kW 81.00% rough", "300 kPa 13 kW 88.00% smooth"]
  })
}

test "a lab's only pressure is chosen already, and stays so when another is listed" {
  play(() => {
    lab = open_lab()
    remove_pressure(lab, 300)
    tab = lab.ann.open_tab("/report")
    expect chosen_pressure(tab) == "200 kPa"
    tab.type("Turbine", "Francis")
    type_run(tab, "12", "81", "Rough")

    lab.leader.send(Server.pressures.add(100, ""))
    wait(5s)
    expect tab.is_visible("100 kPa")
    expect tab.value("Power (kW)") == "12" and tab.value("Efficiency (%)") == "81"
    tab.click("Report for Francis at 200 kPa")
    expect tested(lab) == ["200 kPa 12 kW 81.00% rough"]
  })
}

test "the level's form and a pasted sweep both report at the pressure that's chosen" {
  play(() => {
    lab = open_lab()
    lab.bo.send(smooth(lab.francis, 12))
    tab = lab.ann.open_tab("/report?turbine={lab.francis}&pressure=300")
    tab.click("Paste from a spreadsheet")
    tab.type("Rows", "12,81,smooth")
    tab.click("Report for Francis at 300 kPa")

    tab.click("Francis, 12 kW: smooth, 81.00%")
    tab.type("Efficiency (%)", "82")
    tab.click(role(:radio, "Rough"))
    tab.click(role(:button, "Report"))
    expect tab.texts(css(".run .number")) == ["82.00%", "81.00%"]
    expect runs_at(lab.ann, lab.francis, 12).map(run => run.author) == ["bo"]
  })
}

test "a run is reported at the pressure that was chosen, even on a slow network" {
  play(() => {
    lab = open_lab()
    tab = lab.ann.open_tab("/report")
    tab.set_network(:late_reply(2s), only: "survey/at_pressure")
    tab.click("300 kPa")
    tab.type("Turbine", "Kaplan")
    wait(5s)
    tab.type("Power (kW)", "6")
    tab.type("Efficiency (%)", "84")
    tab.click(role(:radio, "Rough"))
    tab.press_in("Power (kW)", "enter")
    expect lab.bo.send(Server.runs.at_level(lab.kaplan, 300, 6)).size == 1
  })
}

// Each place on the screen that saves a run.
type Way = one_run | sweep | level

fn is_offered(tab: BrowserTab, target: Str) -> Bool {
  becomes_true(10s, () => tab.is_visible(target))
}

// Reports 12 kW as rough on Francis, as soon as the screen offers that way to do it, if it does.
fn try_to_report(tab: BrowserTab, way: Way) {
  tab.type("Turbine", "Francis")
  match way {
    :one_run => if is_offered(tab, "Power (kW)") {
      type_run(tab, "12", "81", "Rough")
      tab.press_in("Power (kW)", "enter")
    }
    :sweep => if is_offered(tab, "Paste from a spreadsheet") {
      tab.click("Paste from a spreadsheet")
      tab.type("Rows", "12,81,rough")
      tab.click(css("form:has(textarea) button"))
    }
    :level => if is_offered(tab, "Francis, 12 kW: untested") {
      tab.click("Francis, 12 kW: untested")
      tab.type(css(".level-sheet [name=efficiency]"), "81")
      tab.click(css(".level-sheet [value=rough]"))
      tab.click(role(:button, "Report"))
    }
  }

  wait(10s)
}

test "no other screen chooses the pressure for Report, whatever its own address says" {
  set_time_limit(3m)
  play(() => {
    lab = open_lab()
    path = each("/", "/share", "/logbook", "/disputes", "/lab", "/account")
    tab = lab.ann.open_tab("{path}?pressure=300")

    // The second press comes while the other screen is still showing.
    tab.set_network(:late_reply(2s), only: "survey/at_pressure")
    for _ in 0..2 { go(tab, "Report") }
    wait(5s)
    for way in Way.all { try_to_report(tab, way) }
    expect tested(lab).is_empty() and tab.count(css(".chart")) == 0
  })
}

test "a run is saved at the last pressure that was named or pressed, and else not at all" {
  set_time_limit(3m)
  play(() => {
    (lab, named, pressed) = (open_lab(), each(none, some(200)), each(none, some(300)))
    tab = lab.ann.open_tab(if named is some(it) { "/report?pressure={it}" } else { "/report" })

    // The old pressure's levels are all that the page has until the server answers.
    if pressed is some(it) {
      if each(false, true) { tab.type("Turbine", "Francis") }
      tab.set_network(:late_reply(5s), only: "survey/at_pressure")
      tab.click("{it} kPa")
    }

    try_to_report(tab, each(Way.all))
    match (pressed, named) {
      (some(it), _) | (none, some(it)) => expect tested(lab) == ["{it} kPa 12 kW 81.00% rough"]
      (none, none) => expect tested(lab).is_empty()
    }
  })
}

// ## What's typed, which is the only copy of a run until it's saved

test "a pasted sweep outlasts a look at the other tab, and at a level's runs" {
  play(() => {
    lab = open_lab()
    tab = lab.ann.open_tab("/report?turbine={lab.francis}&pressure=200")
    tab.click("Paste from a spreadsheet")
    tab.type("Rows", "12,81,rough")
    tab.click("One run")
    tab.click("Paste from a spreadsheet")
    expect tab.value("Rows") == "12,81,rough"

    tab.click("Francis, 12 kW: untested")
    expect tab.texts(css(".level-sheet hgroup")) == ["Francis at 12 kW 200 kPa"]
    tab.click("Close")
    tab.click("Report for Francis at 200 kPa")
    expect runs_at(lab.bo, lab.francis, 12).size == 1
  })
}

table Form | title: Str                 | field: Str {
  one_run  | "One run"                  | "Note"
  sweep    | "Paste from a spreadsheet" | "Rows"
}

// Each control on the screen that neither saves nor cancels, and what can happen from outside.
type Detour =
  | other_tab
  | level
  | other_pressure
  | other_turbine
  | no_turbine
  | map
  | own_link
  | reload
  | colleague

fn take_detour(lab: Lab, tab: BrowserTab, detour: Detour) {
  match detour {
    :other_tab => for form in Form.all { tab.click(form.title) }
    :level => {
      tab.click("Francis, 12 kW: untested")
      tab.click("Close")
    }
    :other_pressure => for pressure in ["300 kPa", "200 kPa"] { tab.click(pressure) }
    :other_turbine => for name in ["Kaplan", "Francis"] { tab.type("Turbine", name) }
    :no_turbine => for name in ["Choose one", "Francis"] { tab.type("Turbine", name) }
    :map => {
      go(tab, "Map")
      tab.back()
    }
    :own_link => go(tab, "Report")
    :reload => tab.reload()
    :colleague => lab.bo.send(smooth(lab.francis, 15))
  }

  wait(5s)
}

// What's in the form's field, and what the notices quote. It leaves that form showing.
fn kept(tab: BrowserTab, form: Form) -> List<Text> {
  tab.click(form.title)
  [tab.value(form.field)] + quotes(tab)
}

test "after any detour, what was typed is still in its field or is quoted in a notice" {
  set_time_limit(3m)
  play(() => {
    (lab, form, typed) = (open_lab(), each(Form.all), "12,81,rough")
    tab = lab.ann.open_tab("/report?turbine={lab.francis}&pressure=200")
    tab.click(form.title)
    tab.type(form.field, typed)
    take_detour(lab, tab, each(Detour.all))
    expect kept(tab, form).has(typed)
  })
}

test "typing outlasts a link to the map and back, in whichever order the choices are made" {
  set_time_limit(3m)
  play(() => {
    (tab, form, typed) = (open_lab().ann.open_tab("/report"), each(Form.all), "12,81,rough")
    choose_place(tab, is_turbine_first: each(false, true))
    tab.click(form.title)
    tab.type(form.field, typed)
    for link in ["Map", "Report"] { go(tab, link) }
    choose_place(tab, is_turbine_first: each(false, true))
    expect kept(tab, form).has(typed)
  })
}

fn choose_place(tab: BrowserTab, is_turbine_first: Bool) {
  if is_turbine_first { tab.type("Turbine", "Francis") }
  tab.click("300 kPa")
  if not is_turbine_first { tab.type("Turbine", "Francis") }
}

// Types rows under one tab and a run under the other, for Francis at 200 kPa.
fn type_under_both_tabs(lab: Lab) -> BrowserTab {
  tab = lab.ann.open_tab("/report")
  choose_francis(tab)
  tab.click(Form.sweep.title)
  tab.type("Rows", "15,81,rough\n17,88,smooth")
  tab.click(Form.one_run.title)
  type_run(tab, "18", "85", "Rough")
  tab.type("Note", "knocks")
  tab
}

fn choose_francis(tab: BrowserTab) {
  tab.type("Turbine", "Francis")
  tab.click("200 kPa")
}

fn take_trip(tab: BrowserTab, trip: Trip) {
  if trip is not :reload { go(tab, "Map") }
  match trip {
    :link => {
      go(tab, "Report")
      choose_francis(tab)
    }
    :back => tab.back()
    :reload => tab.reload()
  }
}

test "what's typed under both tabs comes back, whichever was showing" {
  set_time_limit(3m)
  play(() => {
    lab = open_lab()
    tab = type_under_both_tabs(lab)
    tab.click(each(Form.all).title)
    take_trip(tab, each(Trip.all))
    rows = kept(tab, :sweep).join(" ")
    expect rows.contains("15,81,rough") and rows.contains("17,88,smooth")
    expect kept(tab, :one_run).any(it => it.contains("knocks")) and tested(lab).is_empty()
  })
}

test "a run that has been reported doesn't come back with the rows" {
  set_time_limit(3m)
  play(() => {
    lab = open_lab()
    tab = type_under_both_tabs(lab)
    tab.click("Report for Francis at 200 kPa")
    take_trip(tab, each(Trip.all))
    expect kept(tab, :sweep).any(it => it.contains("15,81,rough"))
    expect kept(tab, :one_run)[0] == "" and not is_quoted(tab, "knocks")
    expect runs_at(lab.bo, lab.francis, 18).size == 1 and tested(lab).size == 1
  })
}

test "rows aren't taken to be saved because a run was reported beside them" {
  play(() => {
    lab = open_lab()
    tab = type_under_both_tabs(lab)
    tab.click("Report for Francis at 200 kPa")
    take_detour(lab, tab, :no_turbine)
    expect kept(tab, :sweep).any(it => it.contains("15,81,rough"))
  })
}

fn type_in_panel(tab: BrowserTab, note: Str) {
  tab.type(css(".level-sheet [name=efficiency]"), "81")
  tab.click(css(".level-sheet [value=rough]"))
  tab.type(css(".level-sheet [name=note]"), note)
}

type Exit = higher | lower | close | escape

fn leave_level(tab: BrowserTab, exit: Exit) {
  match exit {
    :higher => tab.click("Higher level")
    :lower => tab.click("Lower level")
    :close => tab.click("Close")
    :escape => tab.press("escape")
  }
}

test "a run that's left in a level's panel is quoted, unless it was reported" {
  set_time_limit(3m)
  play(() => {
    (lab, exit, is_reported) = (open_lab(), each(Exit.all), each(false, true))
    tab = lab.ann.open_tab("/report")
    choose_francis(tab)
    tab.click("Francis, 15 kW: untested")
    type_in_panel(tab, "knocks")
    if is_reported { tab.click(role(:button, "Report")) }
    leave_level(tab, exit)

    expect is_quoted(tab, "knocks") == not is_reported
    expect tested(lab) == if is_reported { ["200 kPa 15 kW 81.00% rough"] } else { [] }
    if exit is :higher | :lower {
      expect tab.is_visible("Francis at {if exit is :higher { 16 } else { 14 }} kW")
      expect tab.value(css(".level-sheet [name={each("efficiency", "note")}]")) == ""
      expect not tab.is_checked(css(".level-sheet [value=rough]"))
    }
  })
}

type Doing =
  | type_in(Form)
  | show(Form)
  | report(Form)
  | detour(Detour)
  | trip(Trip)
  | leave_panel(Exit)
  | trip_from_panel(Trip)

test "through any series of steps, a run is in its field or is quoted, until it's reported" (
  doings: [Doing; 40],
) {
  set_time_limit(3m)
  play(() => {
    lab = open_lab()
    tab = lab.ann.open_tab("/logbook")
    go(tab, "Report")
    choose_francis(tab)

    // Each run is known by its note.
    var unreported = Map<Form, Text>(), reported = List<Text>()
    for i, doing in doings {
      match doing {
        :type_in(form) => {
          type_noted_run(tab, form, "note {i}.")
          unreported[form] = "note {i}."
        }
        :show(form) => tab.click(form.title)
        :report(form) => if unreported.swap_remove(form) is some(note) {
          tab.click(form.title)
          tab.click("Report for Francis at 200 kPa")
          reported.push(note)
          wait(1s)
        }
        :detour(detour) => take_detour(lab, tab, detour)
        :trip(trip) => take_trip(tab, trip)
        :leave_panel(exit) => abandon_runs(tab, exit, "level {i}")
        :trip_from_panel(trip) => abandon_screen(tab, trip, "level {i}.")
      }

      // Looking at a tab could itself save or lose its typing, so this reads the hidden one too.
      unreported.retain((_, note) => not is_quoted(tab, note))
      for form, note in unreported { expect text_in(tab, form).contains(note) }
      for note in reported {
        expect not is_quoted(tab, note) and not Form.all.any(it => text_in(tab, it).contains(note))
      }
    }

    expect runs_at(lab.bo, lab.francis, 18).map(run => Text(run.note)) == reported.reversed()
  })
}

// If that exit leads to another level, a run is left there too.
fn abandon_runs(tab: BrowserTab, exit: Exit, note: Str) {
  tab.click("Francis, 12 kW: untested")
  type_in_panel(tab, "{note}.")
  leave_level(tab, exit)
  if exit is :higher | :lower {
    type_in_panel(tab, "{note} again.")
    leave_level(tab, :close)
    expect is_quoted(tab, "{note} again.")
  }

  expect is_quoted(tab, "{note}.")
}

// The panel covers the navigation, so only the browser's own buttons lead away from it.
fn abandon_screen(tab: BrowserTab, trip: Trip, note: Str) {
  tab.click("Francis, 12 kW: untested")
  type_in_panel(tab, note)
  if trip is :reload { tab.reload() } else { tab.back() }
  if trip is :back { tab.forward() }
  if trip is :link {
    go(tab, "Report")
    choose_francis(tab)
  }

  expect is_quoted(tab, note)
}

fn type_noted_run(tab: BrowserTab, form: Form, note: Str) {
  tab.click(form.title)
  if form is :one_run { type_run(tab, "18", "85", "Rough") }
  tab.type(form.field, if form is :sweep { "18,85,rough,{note}" } else { "{note}" })
}

fn text_in(tab: BrowserTab, form: Form) -> Text {
  tab.value(css(if form is :sweep { ".entry textarea" } else { ".entry [name=note]" }))
}
