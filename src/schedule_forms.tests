// Adding, editing and deleting a schedule on the page.
import test_tabs { BrowserTab, css, role }
import server/scenarios { wait }
import ./browsing { chosen_pressure }
import ./lab { Lab, open_lab, remove_pressure }
import ./main { play }
import ./pressures
import ./schedule_lab { add_day, day, new_steps, open_tested_lab }
import ./schedules { ScheduleDetails }
import ./turbines { Details }

with scenarios, test_tabs

fn saved(lab: Lab) -> List<ScheduleDetails> {
  lab.leader.send(Server.schedules.list())
    .map(it => lab.leader.send(Server.schedules.editable(it.version.id)).details)
}

fn type_day(tab: BrowserTab) {
  tab.type("Name", " Day ")
  tab.type("Steps", "18,60\n22,60")
}

test "a new schedule can't be saved until it has a pressure, whatever the last screen showed" {
  play(() => {
    (lab, _) = open_tested_lab()
    tab = lab.ann.open_tab("/?pressure=200")
    tab.click(role(:link, "Schedules"))
    expect tab.is_visible("No schedules have been added yet.")
    tab.click("New schedule")
    type_day(tab)
    tab.click("Pelton")
    expect chosen_pressure(tab) is none and tab.is_disabled("Save")
    tab.press_in("Name", "enter")
    expect saved(lab).is_empty()

    tab.click("200 kPa")
    tab.click("300 kPa")
    expect tab.address() == "/schedules/new?pressure=300"
    expect tab.is_visible("2 steps, over 120 minutes.")
    tab.click("Save")
    expect saved(lab) == [day(lab, "18, 60\n22, 60", 300)]
  })
}

test "a lab's only pressure is chosen already, and what's listed later isn't" {
  play(() => {
    lab = open_lab()
    remove_pressure(lab, 300)
    tab = lab.ann.open_tab("/schedules/new")
    lab.leader.send(Server.pressures.add(100, ""))
    _ = lab.leader.send(Server.turbines.add(Details { name: "Bulb", lowest: 9, highest: 12 }))
    wait(5s)
    expect tab.is_visible("100 kPa") and not tab.is_checked("Bulb")
    type_day(tab)
    tab.click("Save")
    expect saved(lab) == [day(lab, "18, 60\n22, 60", 200)]
  })
}

test "a bad line is a problem on its row, and nothing is saved" {
  play(() => {
    lab = open_lab()
    tab = lab.ann.open_tab("/schedules/new?pressure=200")
    tab.type("Name", "Day")
    for line in ["18.5,60", "2001,60", "18,0", "18,1441", "18", "18,60,5"] {
      tab.type("Steps", "18,60\n{line}")
      expect tab.texts(css(".preview li")).map(it => Text(it.first_bytes(6))) == ["Row 2:"]
      expect tab.is_disabled("Save")
    }

    tab.type("Steps", "18,60\n".repeat(97))
    expect tab.is_visible("Row 97: a schedule has up to 96 steps.") and tab.is_disabled("Save")
    tab.type("Steps", "18,60\n".repeat(96))
    tab.click("Save")
    expect saved(lab).map(it => it.steps.lines().size) == [96]
  })
}

test "its author edits and deletes a schedule, and another engineer isn't offered that" {
  play(() => {
    lab = open_lab()
    _ = add_day(lab)
    other = lab.bo.open_tab("/schedules")
    expect other.is_visible("200 kPa · ann")
    expect not other.is_visible("Edit Day") and not other.is_visible("Delete Day")

    tab = lab.ann.open_tab("/schedules")
    tab.click("Edit Day")
    expect tab.value("Steps") == "18, 60\n22, 60\n18, 60"
    tab.type("Steps", "22,90")
    tab.click("300 kPa")
    tab.click("Francis")
    tab.click("Save")
    expect saved(lab) == [ScheduleDetails { ..day(lab, "22, 90", 300), turbine_ids: [lab.kaplan] }]

    tab.click(role(:link, "Schedules"))
    tab.click("Delete Day")
    tab.click("Delete")
    expect saved(lab).is_empty()
  })
}

test "an edit that began with the old steps doesn't overwrite the new ones" {
  play(() => {
    lab = open_lab()
    id = add_day(lab)
    tab = lab.leader.open_tab("/schedules/{id}/edit")
    tab.type("Steps", "18,60\n22,60\n20,60")
    _ = lab.ann.send(new_steps(lab.ann, id, "22,90"))
    wait(each(0s, 5s))
    tab.click("Save")
    expect tab.has_text(css("form"), "changed")
    expect saved(lab) == [day(lab, "22, 90")]
  })
}
