// A schedule's own screen, and the list that leads to it.
import test_tabs { BrowserTab, css, role }
import server/scenarios { wait }
import ./lab { decision, open_lab, rough, runs_at }
import ./main { play }
import ./schedule_lab {
  add_day, approval, day, open_tested_lab, open_two_pressure_lab, saved_schedules, set_in_service,
}
import ./schedules { ScheduleDetails }

with scenarios, test_tabs

// As in "F12 + K6".
fn pairs_on(tab: BrowserTab) -> List<Text> {
  tab.texts(css(".outcome"))
    .map(it => it.replace("rancis at ", "").replace("aplan at ", "").replace(" kW", ""))
}

fn figures_on(tab: BrowserTab) -> List<Text> { tab.texts(css(".stats dd")) }

test "a draft shows each step's pair, its moves and its figures, and follows the runs" {
  play(() => {
    (lab, _) = open_tested_lab()
    _ = add_day(lab)
    tab = lab.bo.open_tab("/schedules")
    tab.click(role(:link, "Day"))
    expect tab.is_visible("200 kPa · Francis, Kaplan · added by ann") and not tab.is_visible("Edit")
    expect tab.is_visible("22 kW for 60 min") and tab.is_visible("Last stop")
    expect tab.texts(css(".outcome")) == [
      "Francis at 12 kW + Kaplan at 6 kW",
      "Francis at 12 kW + Kaplan at 10 kW",
      "Francis at 12 kW + Kaplan at 6 kW",
    ]
    expect tab.texts(css(".move"))
      == [3, 2, 2, 3].map(count => "No rough levels · {count} untested")
    expect figures_on(tab) == [
      "0",
      "4 with Share's suggestions",
      "2",
      "2 with Share's suggestions",
      "81.88%",
      "85.57% with Share's suggestions",
    ]

    lab.ann.send(rough(lab.kaplan, 10))
    wait(5s)
    expect pairs_on(tab) == ["F12 + K6", "F16 + K6", "F12 + K6"]
  })
}

test "a step's link opens its level on the map, at the schedule's pressure" {
  play(() => {
    (lab, _) = open_two_pressure_lab()
    tab = lab.ann.open_tab("/schedules/{add_day(lab, "18,60", 300)}")
    tab.click("Kaplan at 6 kW")
    expect tab.address() == "/?pressure=300&turbine={lab.kaplan}&power=6"
    expect tab.texts(css(".level-sheet hgroup")) == ["Kaplan at 6 kW 300 kPa"]
    expect tab.texts(css(".verdict")) == ["Smooth, at 90.00% over 1 smooth run."]
  })
}

test "a move names the rough levels that it passes, even on the way to a stop" {
  play(() => {
    (lab, _) = open_tested_lab()
    tab = lab.ann.open_tab("/schedules/{add_day(lab, "22,30\n28,60\n0,15\n0,15\n30,30")}")
    expect pairs_on(tab) == ["F16 + K6", "F18 + K10", "Rest", "Rest", "F18 + K12"]
    expect tab.texts(css(".move")) == [
      "Rough: Francis at 13–14 kW · 4 untested",
      "No rough levels · 3 untested",
      "Rough: Francis at 13–14 kW · 7 untested",
      "No change",
      "Rough: Francis at 13–14 kW · 8 untested",
      "Rough: Francis at 13–14 kW · 8 untested",
    ]
  })
}

test "the chart has each running turbine's power over time, against its rough levels" {
  play(() => {
    (lab, _) = open_tested_lab()
    tab = lab.ann.open_tab("/schedules/{add_day(lab, "22,30\n28,60\n0,15\n22,30")}")
    expect tab.texts(css(".track h3")) == ["Francis", "Kaplan"]
    expect tab.texts(css(".track p")) == ["Rough at 13–14 kW", "No rough levels"]
    expect tab.attribute(css("[aria-label^=Francis] polyline"), "points")
      == "0,0 0,16 30,16 30,18 90,18 90,0 105,0 105,12 135,12 135,0"
    expect tab.attribute(css("[aria-label^=Kaplan] polyline"), "points")
      == "0,0 0,6 30,6 30,10 90,10 90,0 105,0 105,10 135,10 135,0"
    expect tab.texts(css(".schedule-steps small"))
      == ["at 0:00", "at 0:30", "at 1:30", "at 1:45", "at 2:15"]

    // The band is above 12 kW and below 16, where the line is at the same scale.
    (band, line) =
      (tab.bounding_box(css(".band")), tab.bounding_box(css("[aria-label^=Francis] svg")))
    expect line.height < tab.bounding_box(css(".chart")).height / 2.0
    kilowatts_at_top = 20.0 * (line.y + line.height - band.y) / line.height
    expect (kilowatts_at_top - 14.5).abs() < 0.1
      and (20.0 * band.height / line.height - 2.0).abs() < 0.1
  })
}

test "a gap says why, and gives the nearest totals" {
  play(() => {
    (lab, _) = open_tested_lab()
    tab = lab.ann.open_tab("/schedules/{add_day(lab, "19,30\n40,30")}")
    expect tab.texts(css(".outcome")) == [
      "Gap: only rough pairs. Nearest that can be supplied: 18 kW below, 20 kW above.",
      "Gap: no tested pair. Nearest that can be supplied: 30 kW below, none above.",
    ]
    expect figures_on(tab)[4..] == ["None", "None with Share's suggestions"]
    expect tab.count(css(".chart")) == 0

    set_in_service(lab, lab.kaplan, false)
    wait(5s)
    expect tab.is_visible("200 kPa · Francis, Kaplan (out of service) · added by ann")
  })
}

test "all 96 steps are shown at once, and the last stop" {
  play(() => {
    (lab, _) = open_tested_lab()
    tab = lab.ann.open_tab("/schedules/{add_day(lab, "18,15\n".repeat(96))}")
    expect tab.count(css(".outcome")) == 96 and tab.count(css(".move")) == 97
  })
}

test "a long name doesn't run off a phone's screen" {
  play(() => {
    (lab, _) = open_tested_lab()
    id = lab.ann.send(Server.schedules.add(ScheduleDetails { ..day(lab), name: "Day".repeat(40) }))
    tab = lab.ann.open_tab(each("/schedules", "/schedules/{id}"))
    tab.resize(390, 800)
    expect not tab.overflows_horizontally(css("html"))
  })
}

test "its author deletes a schedule, and another engineer isn't offered that or Edit" {
  play(() => {
    lab = open_lab()
    _ = add_day(lab)
    other = lab.bo.open_tab("/schedules")
    expect other.is_visible("200 kPa · ann")
    expect not other.is_visible("Edit Day") and not other.is_visible("Delete Day")

    tab = lab.ann.open_tab("/schedules")
    tab.click("Delete Day")
    tab.click("Delete")
    expect saved_schedules(lab).is_empty()
  })
}

// ## Approval

fn stage_on(tab: BrowserTab) -> List<Text> { tab.texts(css("main .badge")) }

test "a leader whose draft has changed under them is stopped, and can then approve the new plan" {
  play(() => {
    (lab, _) = open_tested_lab()
    tab = lab.leader.open_tab("/schedules/{add_day(lab)}")
    lab.ann.send(rough(lab.kaplan, 10))
    wait(each(0s, 5s))
    tab.click("Approve")
    expect tab.has_text(css("body"), "changed") and stage_on(tab) == ["Draft"]

    wait(5s)
    expect pairs_on(tab) == ["F12 + K6", "F16 + K6", "F12 + K6"]
    tab.click("Approve")
    expect stage_on(tab) == ["Approved"] and figures_on(tab) == ["4", "2", "85.57%"]
    expect tab.has_text(css(".stage"), "Lab leader approved its pairs on Mar 1, 2027")
    expect not tab.is_visible("Approve")
  })
}

test "only a leader is offered Approve, and not while there's a gap" {
  play(() => {
    (lab, _) = open_tested_lab()
    expect not lab.ann.open_tab("/schedules/{add_day(lab)}").is_visible("Approve")
    tab = lab.leader.open_tab("/schedules/{add_day(lab, "18,60\n19,30")}")
    expect tab.is_disabled("Approve")
    expect tab.has_text(css(".stage"), "It can't be approved while it has a gap.")
  })
}

test "a schedule on hold gives its reasons, has no chart, moves or figures, and is counted" {
  play(() => {
    (lab, _) = open_tested_lab()
    id = add_day(lab)
    lab.leader.send(approval(lab, id))
    (tab, list) = (lab.bo.open_tab("/schedules/{id}"), lab.ann.open_tab("/schedules"))
    count = css("nav a[href='/schedules'] .badge")
    expect stage_on(list) == ["Approved"] and tab.count(count) == 0 and not tab.is_visible("Reopen")

    lab.ann.send(rough(lab.kaplan, 10))
    wait(5s)
    expect stage_on(tab) == ["On hold"]
      and stage_on(list) == ["On hold"]
      and tab.texts(count) == ["1"]
    expect tab.texts(css(".outcome"))[1] == "Kaplan is rough at 10 kW."
    expect pairs_on(tab)[0] == "F12 + K6" and tab.count(css(".chart, .move, .stats")) == 0

    for run in runs_at(lab.leader, lab.kaplan, 10) { lab.leader.send(decision(:dismiss, run)) }
    set_in_service(lab, lab.francis, false)
    wait(5s)
    expect tab.texts(css(".outcome"))[..2] == [
      "Francis is out of service.",
      "Francis is out of service. Kaplan has no standing run at 10 kW.",
    ]

    set_in_service(lab, lab.francis, true)
    lab.leader.send(decision(:restore, runs_at(lab.leader, lab.kaplan, 10)[1]))
    wait(5s)
    expect stage_on(tab) == ["Approved"] and tab.count(count) == 0 and tab.count(css(".move")) == 4
    expect pairs_on(tab) == ["F12 + K6", "F12 + K10", "F12 + K6"]
  })
}

test "its author reopens an approved schedule, and it's a draft again" {
  play(() => {
    (lab, _) = open_tested_lab()
    id = add_day(lab)
    lab.leader.send(approval(lab, id))
    tab = lab.ann.open_tab("/schedules/{id}")
    tab.click("Reopen")
    tab.click("Make it a draft")
    expect stage_on(tab) == ["Draft"] and not tab.is_visible("Reopen")
  })
}
