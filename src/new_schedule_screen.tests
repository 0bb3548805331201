// The screen on which a schedule is added.
import test_tabs { BrowserTab, css, role }
import server/scenarios { wait }
import ./browsing { chosen_pressure }
import ./lab { open_lab, remove_pressure }
import ./main { play }
import ./pressures
import ./schedule_lab {
  day, open_tested_lab, open_two_pressure_lab, saved_schedules, set_in_service,
}
import ./turbines { Details }

with scenarios, test_tabs

fn type_day(tab: BrowserTab) {
  tab.type("Name", " Day ")
  tab.type("Steps", "18,60\n22,60")
}

test "a new schedule can't be saved until it has a pressure, whatever the last screen showed" {
  play(() => {
    (lab, _) = open_tested_lab()
    tab = lab.ann.open_tab("/?pressure=200")
    tab.click(role(:link, "Schedules"))
    expect tab.is_visible("No schedules have been added yet.")
    tab.click("New schedule")
    type_day(tab)
    tab.click("Pelton")
    expect chosen_pressure(tab) is none and tab.is_disabled("Save")
    tab.press_in("Name", "enter")
    expect saved_schedules(lab).is_empty()

    tab.click("200 kPa")
    tab.click("300 kPa")
    expect tab.address() == "/schedules/new?pressure=300"
    expect tab.is_visible("2 steps, over 120 minutes.")
    tab.click("Save")
    expect saved_schedules(lab) == [day(lab, "18, 60\n22, 60", 300)]
  })
}

test "a lab's only pressure is chosen already, and what's listed later isn't" {
  play(() => {
    lab = open_lab()
    remove_pressure(lab, 300)
    tab = lab.ann.open_tab("/schedules/new")
    lab.leader.send(Server.pressures.add(100, ""))
    _ = lab.leader.send(Server.turbines.add(Details { name: "Bulb", lowest: 9, highest: 12 }))
    wait(5s)
    expect tab.is_visible("100 kPa") and not tab.is_checked("Bulb")
    type_day(tab)
    tab.click("Save")
    expect saved_schedules(lab) == [day(lab, "18, 60\n22, 60", 200)]
  })
}

test "a bad line is a problem on its row, and nothing is saved" {
  play(() => {
    lab = open_lab()
    tab = lab.ann.open_tab("/schedules/new?pressure=200")
    tab.type("Name", "Day")
    for line in ["18.5,60", "2001,60", "18,0", "18,1441", "18", "18,60,5"] {
      tab.type("Steps", "18,60\n{line}")
      expect tab.texts(css(".preview li")).map(it => Text(it.first_bytes(6))) == ["Row 2:"]
      expect tab.is_disabled("Save")
    }

    tab.type("Steps", "18,60\n".repeat(97))
    expect tab.is_visible("Row 97: a schedule has up to 96 steps.") and tab.is_disabled("Save")
    tab.type("Steps", "18,60\n".repeat(96))
    tab.click("Save")
    expect saved_schedules(lab).map(it => it.steps.lines().size) == [96]
  })
}

test "a turbine that's out of service starts unticked, and if it's ticked, runs once it's back" {
  play(() => {
    (lab, _) = open_two_pressure_lab()
    set_in_service(lab, lab.kaplan, false)
    tab = lab.ann.open_tab("/schedules/new?pressure=200")
    expect tab.is_checked("Francis") and not tab.is_checked("Kaplan (out of service)")
    tab.click("Kaplan (out of service)")
    tab.type("Name", "Minute")
    tab.type("Steps", "18,1")
    expect tab.texts(css(".preview")) == ["1 step, over 1 minute."]

    tab.click("Save")
    expect tab.texts(css(".outcome"))
      == ["Gap: no tested pair. Nearest that can be supplied: none below, none above."]
    set_in_service(lab, lab.kaplan, true)
    wait(5s)
    expect tab.texts(css(".outcome")) == ["Francis at 12 kW + Kaplan at 6 kW"]
    expect tab.texts(css(".stats dd"))[4] == "83.08%"
  })
}
