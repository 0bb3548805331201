// The Report screen saves a run where its engineer meant it, and keeps what they've typed.
import calls { Seen }
import test_tabs { BrowserTab, css, role }
import server/scenarios { wait }
import ./lab { Lab, open_lab, smooth }
import ./main { play }
import ./pressures { ListedPressure }
import ./survey

with scenarios, test_tabs

// ## The pressure

fn chosen_pressures(tab: BrowserTab) -> List<Text> {
  ["200 kPa", "300 kPa"]
    .filter(label => tab.is_visible(label) and tab.attribute(label, "aria-pressed") == "true")
    .map(label => Text(label))
}

fn type_run(tab: BrowserTab, power: Str, efficiency: Str, smoothness: Str) {
  tab.type("Power (kW)", power)
  tab.type("Efficiency (%)", efficiency)
  tab.click(role(:radio, smoothness))
}

// Every level that has a run, at any pressure.
fn tested(lab: Lab) -> List<Text> {
  var found = List<Text>()
  for listed in lab.bo.send(Server.pressures.list()) {
    map = lab.bo.send(Server.survey.at_pressure(listed.kilopascals)) else panic("it's listed")
    for level in map.turbines.flat_map(turbine => turbine.levels) {
      found.push("{map.pressure} kPa {level.power} kW {level.efficiency}% {level.smoothness.name}")
    }
  }

  found
}

fn remove_300_kpa(lab: Lab) {
  lab.leader.send(Server.pressures.remove(Seen.of(ListedPressure { kilopascals: 300, label: "" })))
}

test "Report asks for a pressure, whatever the last screen showed, and then keeps it" {
  play(() => {
    lab = open_lab()
    tab = lab.ann.open_tab("/share")
    tab.click("200 kPa")
    tab.type("Total power (kW)", "25")
    tab.click(role(:link, "Report"))
    tab.type("Turbine", "Francis")
    expect chosen_pressures(tab).is_empty()
    expect tab.texts(css(".empty")) == ["Choose the pressure that you tested."]
    expect tab.count(css(".chart")) == 0 and tab.count(css("form")) == 0

    tab.click("300 kPa")
    type_run(tab, "12", "81", "Rough")
    tab.click("Report for Francis at 300 kPa")
    tab.reload()
    type_run(tab, "13", "88", "Smooth")
    tab.click("Report for Francis at 300 kPa")
    expect tested(lab) == ["300 kPa 12 kW 81.00% rough", "300 kPa 13 kW 88.00% smooth"]
  })
}

test "a lab's only pressure is chosen already, and stays so when another is listed" {
  play(() => {
    lab = open_lab()
    remove_300_kpa(lab)
    tab = lab.ann.open_tab("/report")
    expect chosen_pressures(tab) == ["200 kPa"]
    tab.type("Turbine", "Francis")
    type_run(tab, "12", "81", "Rough")

    lab.leader.send(Server.pressures.add(100, ""))
    wait(5s)
    expect tab.is_visible("100 kPa")
    expect tab.value("Power (kW)") == "12" and tab.value("Efficiency (%)") == "81"
    tab.click("Report for Francis at 200 kPa")
    expect tested(lab) == ["200 kPa 12 kW 81.00% rough"]
  })
}

// ## What's typed, which is the only copy of a run until it's saved

table Form | title: Str                 | field: Str {
  one_run  | "One run"                  | "Note"
  sweep    | "Paste from a spreadsheet" | "Rows"
}

// Each control on the screen that neither saves nor cancels, and what can happen from outside.
type Detour =
  | other_tab
  | level
  | other_pressure
  | other_turbine
  | no_turbine
  | map
  | reload
  | colleague

fn take_detour(lab: Lab, tab: BrowserTab, detour: Detour) {
  match detour {
    :other_tab => for form in Form.all { tab.click(form.title) }
    :level => {
      tab.click("Francis, 12 kW: untested")
      tab.click("Close")
    }
    :other_pressure => for pressure in ["300 kPa", "200 kPa"] { tab.click(pressure) }
    :other_turbine => for name in ["Kaplan", "Francis"] { tab.type("Turbine", name) }
    :no_turbine => for name in ["Choose one", "Francis"] { tab.type("Turbine", name) }
    :map => {
      tab.click(role(:link, "Map"))
      tab.back()
    }
    :reload => tab.reload()
    :colleague => lab.bo.send(smooth(lab.francis, 15))
  }

  wait(5s)
}

test "after any detour, what was typed is still in its field or is quoted in a notice" {
  set_time_limit(3m)
  play(() => {
    (lab, form, typed) = (open_lab(), each(Form.all), "12,81,rough")
    tab = lab.ann.open_tab("/report?turbine={lab.francis}&pressure=200")
    tab.click(form.title)
    tab.type(form.field, typed)
    take_detour(lab, tab, each(Detour.all))
    tab.click(form.title)
    expect tab.value(form.field) == typed or tab.has_text(css("body"), "You had typed: “{typed}”")
  })
}
