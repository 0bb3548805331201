// The Edit screen saves what's typed, and never undoes someone's edit or approval unnoticed.
import calls { Seen }
import test_tabs { BrowserTab, css }
import server/scenarios { wait }
import ./browsing { go, quotes, Trip }
import ./lab { Lab, open_lab, rough }
import ./main { play }
import ./schedule_lab {
  add_day, approval, day, figure_words, new_steps, open_tested_lab, open_two_pressure_lab,
  plan_words, reopening, saved_schedules, shown,
}
import ./schedules { ScheduleDetails, Stage }
import ./turbines { Details }

with scenarios, test_tabs

const day_pairs = "F12 + K6, F12 + K10, F12 + K6"

// As in "Day, Draft: F12 + K6".
fn summary(lab: Lab, id: Str) -> Text {
  schedule = shown(lab.bo, id)
  "{schedule.listed.name}, {schedule.listed.stage.label}: {plan_words(schedule)}"
}

// Says yes to anything that's asked.
fn save(tab: BrowserTab) {
  tab.click("Save")
  if tab.is_visible("Make it a draft") { tab.click("Make it a draft") }
}

fn is_told(tab: BrowserTab) -> Bool { tab.has_text(css("main form"), "has changed since") }

test "its author edits a schedule's steps, its pressure and its ticks" {
  play(() => {
    lab = open_lab()
    _ = add_day(lab)
    tab = lab.ann.open_tab("/schedules")
    tab.click("Edit Day")
    expect tab.value("Steps") == "18, 60\n22, 60\n18, 60"
    tab.type("Steps", "22,90")
    tab.click("300 kPa")
    tab.click("Francis")
    tab.click("Save")
    expect saved_schedules(lab)
      == [ScheduleDetails { ..day(lab, "22, 90", 300), turbine_ids: [lab.kaplan] }]

    // The list doesn't take their own edit for someone else's.
    go(tab, "Schedules")
    tab.click("Delete Day")
    tab.click("Delete")
    expect saved_schedules(lab).is_empty()
  })
}

// ## An outdated screen

test "an edit that began with the old steps doesn't overwrite the new ones" {
  play(() => {
    lab = open_lab()
    id = add_day(lab)
    tab = lab.leader.open_tab("/schedules/{id}/edit")
    tab.type("Steps", "18,60\n22,60\n20,60")
    _ = lab.ann.send(new_steps(lab.ann, id, "22,90"))
    wait(each(0s, 5s))
    tab.click("Save")
    expect tab.has_text(css("form"), "changed")
    expect saved_schedules(lab) == [day(lab, "22, 90")]
  })
}

test "someone else's steps only show once a save has been stopped, and are then saved too" {
  play(() => {
    (lab, id) = open_two_pressure_lab()
    tab = lab.ann.open_tab("/schedules/{id}/edit")
    tab.type("Name", "Night")
    _ = lab.leader.send(new_steps(lab.leader, id, "22,30"))
    wait(5s)
    expect tab.value("Steps") == "18, 60\n22, 60\n18, 60"

    tab.click("Save")
    expect is_told(tab) and summary(lab, id) == "Day, Draft: F12 + K10"
    expect tab.value("Name") == "Night" and tab.value("Steps") == "22, 30"
    tab.click("Save")
    expect summary(lab, id) == "Night, Draft: F12 + K10"
    expect figure_words(shown(lab.bo, id).course?.figures) == "0, 2 and 80.00%"
  })
}

test "an edit that began before an approval is stopped" {
  play(() => {
    (lab, _) = open_tested_lab()
    id = add_day(lab)
    tab = lab.ann.open_tab("/schedules/{id}/edit")
    tab.type("Name", "Night")
    lab.leader.send(approval(lab, id))
    wait(each(0s, 5s))
    tab.click("Save")
    expect tab.has_text(css("form"), "changed")
    expect lab.bo.send(Server.schedules.list())[0].stage is :approved
  })
}

test "an edit is stopped once by an approval that came before anything was typed" {
  play(() => {
    (lab, _) = open_tested_lab()
    id = add_day(lab)
    tab = lab.ann.open_tab("/schedules/{id}/edit")
    lab.leader.send(approval(lab, id))
    is_reopened = each(false, true)
    if is_reopened { lab.leader.send(reopening(lab, id)) }
    wait(5s)

    tab.type("Name", "Night")
    save(tab)
    expect summary(lab, id) == "Day, {if is_reopened { "Draft" } else { "Approved" }}: {day_pairs}"
    expect is_told(tab) and tab.value("Name") == "Night"
    save(tab)
    expect summary(lab, id) == "Night, Draft: {day_pairs}"
  })
}

test "steps that were typed before an approval are only quoted after Back or a reload" {
  play(() => {
    (lab, _) = open_tested_lab()
    id = add_day(lab)
    tab = lab.ann.open_tab("/schedules/{id}/edit")
    tab.type("Steps", "22,90")
    has_left = each(true, false)
    if has_left { go(tab, "Map") }
    lab.leader.send(approval(lab, id))
    if has_left { tab.back() } else { tab.reload() }

    expect tab.value("Steps") == "18, 60\n22, 60\n18, 60" and quotes(tab).has("22,90")
    expect summary(lab, id) == "Day, Approved: {day_pairs}"
  })
}

test "typing comes back to a schedule that hasn't changed, and a removed turbine stops nothing" {
  play(() => {
    lab = open_lab()
    id = add_day(lab)
    tab = lab.ann.open_tab("/schedules/{id}/edit")
    lab.leader.send(Server.turbines.remove(Seen.of(lab.leader.send(Server.turbines.list())[0])))
    wait(5s)
    tab.type("Name", "Night")
    if each(true, false) {
      go(tab, "Map")
      tab.back()
    } else if each(true, false) {
      tab.reload()
    }

    tab.click("Save")
    expect shown(lab.bo, id).listed.name == "Night"
  })
}

type Event =
  | edit_elsewhere
  | approve_or_reopen
  | pause
  | type_name
  | leave(Trip)  // They come back by that trip when they next type or save.
  | save

// What the engineer has done and seen, which is all that says whether a save may go through.
data Visit { tab: BrowserTab, typed: Text? = none, is_outdated: Bool = false, away: Trip? = none }

fn Visit.come_back(edit self) {
  trip = @away.take() else return
  match trip {
    :reload => @tab.reload()
    :back => @tab.back()
    :link => @tab.click(css("a[href$='/edit']"))
  }

  // Typing that's back in its field is as old as it was. Otherwise this is a new screen.
  if @typed is some(name) {
    if @tab.value("Name") == name { return }
    expect quotes(@tab).has(name)
  }

  (@typed, @is_outdated) = (none, false)
}

fn Visit.try_to_save(edit self, lab: Lab, id: Str) {
  @come_back()
  before = shown(lab.bo, id)
  save(@tab)
  if @is_outdated {
    expect shown(lab.bo, id) == before and is_told(@tab)
    if @typed is some(name) { expect @tab.value("Name") == name }
  } else {
    after = shown(lab.bo, id)
    expect after.listed.name == (@typed.take() else before.listed.name)
    expect after.steps.map(it => it.step) == before.steps.map(it => it.step)
    @tab.click("Edit")
  }

  @is_outdated = false
}

test "a save is stopped exactly when the schedule has changed since the engineer saw it" (
  events: [Event; 100],
) {
  set_time_limit(3m)
  play(() => {
    (lab, _) = open_tested_lab()
    id = add_day(lab)
    var visit = Visit { tab: lab.ann.open_tab("/schedules/{id}/edit") }
    for i, event in events {
      match event {
        :edit_elsewhere => _ = lab.leader.send(new_steps(lab.leader, id, "18,{i + 1}"))
        :approve_or_reopen => lab.leader.send(
          if shown(lab.bo, id).approval is none { approval(lab, id) } else { reopening(lab, id) }
        )
        :pause => wait(5s)
        :type_name => {
          visit.come_back()
          visit.tab.type("Name", "Night {i}")
          visit.typed = "Night {i}"
        }
        :leave(trip) => {
          visit.come_back()
          if trip is not :reload { visit.tab.click(css("nav a[href='/schedules']")) }
          visit.away = trip
        }
        :save => visit.try_to_save(lab, id)
      }

      if event is :edit_elsewhere | :approve_or_reopen { visit.is_outdated = true }
    }

    // Someone who has been told can always save again.
    for _ in 0..2 { visit.try_to_save(lab, id) }
  })
}

// ## An approved schedule

test "Edit says who approved a schedule, and saving it unchanged keeps that approval" {
  play(() => {
    (lab, _) = open_tested_lab()
    id = add_day(lab)
    lab.leader.send(approval(lab, id))
    approved = shown(lab.bo, id)
    wait(1m)
    tab = lab.ann.open_tab("/schedules/{id}/edit")
    opening_text = tab.screen()
    if each(false, true) { tab.type("Steps", "18;60\n22;60\n18;60") }
    tab.click("Save")
    expect tab.address() == "/schedules/{id}" and shown(lab.bo, id) == approved
    expect opening_text.contains("Lab leader approved this schedule.")
  })
}

test "its author edits an approved schedule from its own screen, which then shows a draft" {
  play(() => {
    (lab, _) = open_tested_lab()
    id = add_day(lab)
    tab = lab.ann.open_tab("/schedules/{id}")
    lab.leader.send(approval(lab, id))
    wait(5s)
    tab.click("Edit")
    tab.type("Steps", "18,60\n22,90\n18,60")
    tab.click("Save")
    tab.click("Make it a draft")
    expect tab.texts(css("main .badge")) == ["Draft"] and tab.is_visible("22 kW for 90 min")
  })
}

test "a change to a schedule that's on hold is only saved once its author agrees to a draft" {
  play(() => {
    (lab, _) = open_tested_lab()
    id = add_day(lab)
    lab.leader.send(approval(lab, id))
    lab.bo.send(rough(lab.kaplan, 10))
    tab = lab.ann.open_tab("/schedules/{id}/edit")
    tab.type("Steps", "18,90")
    tab.click("Save")
    expect summary(lab, id) == "Day, On hold: F12 + K6, K10 rough, F12 + K6"
    expect tab.is_visible("Make Day a draft again? Its pairs may change.")

    tab.click(css("dialog button", text: "Cancel"))
    expect summary(lab, id) == "Day, On hold: F12 + K6, K10 rough, F12 + K6"
    expect tab.value("Steps") == "18,90"

    tab.click("Save")
    tab.click("Make it a draft")
    expect summary(lab, id) == "Day, Draft: F12 + K6" and tab.count(css("#notices *")) == 0
  })
}

// Each thing that can be done to the form, and whether the schedule then differs.
table Touch       | is_change: Bool {
  nothing         | false
  padded_name     | false
  respaced_steps  | false
  undone          | false
  name            | true
  pressure        | true
  tick            | true
  untick          | true
  minutes         | true
  reordered_steps | true
}

fn touch_form(tab: BrowserTab, touch: Touch) {
  match touch {
    :nothing => {}
    :padded_name => tab.type("Name", " Day ")
    :respaced_steps => tab.type("Steps", " 18 | 60\n\n22|60\n18|  60\n")
    :undone => for label in ["Francis", "300 kPa", "Francis", "200 kPa"] { tab.click(label) }
    :name => tab.type("Name", "day")
    :pressure => tab.click("300 kPa")
    :tick => tab.click("Pelton")
    :untick => tab.click("Kaplan")
    :minutes => tab.type("Steps", "18,60\n22,60\n18,61")
    :reordered_steps => tab.type("Steps", "18,60\n18,60\n22,60")
  }
}

test "only a real change is saved, and only one to an approved schedule asks first" {
  set_time_limit(3m)
  play(() => {
    ((lab, _), stage, touch) = (open_tested_lab(), each(Stage.all), each(Touch.all))
    id = add_day(lab)
    if stage is not :draft { lab.leader.send(approval(lab, id)) }
    if stage is :on_hold { lab.bo.send(rough(lab.kaplan, 10)) }
    before = shown(lab.bo, id)
    tab = lab.ann.open_tab("/schedules/{id}/edit")
    opening_text = tab.screen()
    touch_form(tab, touch)
    tab.click("Save")
    expect tab.is_visible("Make it a draft") == (touch.is_change and stage is not :draft)
    if tab.is_visible("Make it a draft") {
      tab.press("escape")
      expect shown(lab.bo, id) == before
      save(tab)
    }

    after = shown(lab.bo, id)
    expect (after == before) == not touch.is_change
    expect after.listed.stage == if touch.is_change { :draft } else { stage }
    expect tab.address() == "/schedules/{id}"
    expect opening_text.contains("Lab leader approved") == (stage is not :draft)
  })
}

test "agreeing to a draft doesn't undo an approval that was given while the question was open" {
  play(() => {
    (lab, _) = open_tested_lab()
    id = add_day(lab)
    lab.leader.send(approval(lab, id))
    tab = lab.ann.open_tab("/schedules/{id}/edit")
    tab.type("Name", "Night")
    tab.click("Save")
    lab.leader.send(reopening(lab, id))
    lab.leader.send(approval(lab, id))
    wait(each(0s, 5s))
    tab.click("Make it a draft")
    expect is_told(tab) and summary(lab, id) == "Day, Approved: {day_pairs}"
  })
}

test "a turbine that has dropped out of an approved schedule isn't taken for a change" {
  play(() => {
    (lab, _) = open_tested_lab()
    bulb = lab.leader.send(Server.turbines.add(Details { name: "Bulb", lowest: 9, highest: 12 }))
    ticked = ScheduleDetails { ..day(lab), turbine_ids: [lab.francis, lab.kaplan, bulb] }
    id = lab.ann.send(Server.schedules.add(ticked))
    lab.leader.send(approval(lab, id))
    lab.leader.send(Server.turbines.remove(Seen.of(lab.leader.send(Server.turbines.list())[3])))
    tab = lab.ann.open_tab("/schedules/{id}/edit")
    tab.click("Save")
    expect tab.address() == "/schedules/{id}" and summary(lab, id) == "Day, Approved: {day_pairs}"
  })
}
