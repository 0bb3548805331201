// Only the person changes the pressure that they're working at.
import test_tabs { BrowserTab, css }
import server/scenarios { wait }
import ./browsing { chosen_pressure }
import ./lab { open_lab }
import ./main { play }
import ./pressures

with scenarios, test_tabs

// The ways to begin work on each screen that has a pressure.
table Start    | address: Str {
  open_level   | "/"
  pick_turbine | "/report"
  type_total   | "/share"
  pick_total   | "/share"
}

fn begin(tab: BrowserTab, start: Start) {
  match start {
    :open_level => tab.click("Francis, 12 kW: untested")
    :pick_turbine => tab.type("Turbine", "Kaplan")
    :type_total => tab.type("Total power (kW)", "25")
    :pick_total => tab.click("25 kW: no tested pair")
  }
}

test "work stays at the pressure that was chosen, or else shown, when it began" {
  set_time_limit(3m)
  play(() => {
    (lab, start, chosen) = (open_lab(), each(Start.all), each(none, some("300 kPa")))
    tab = lab.ann.open_tab(start.address)
    if chosen is some(pressure) {
      tab.set_network(:late_reply(2s), only: "survey/at_pressure")
      tab.click(pressure)
    }

    begin(tab, start)
    wait(5s)

    // Map and Share show the lowest pressure if they've been given none.
    lab.leader.send(Server.pressures.add(100, ""))
    wait(5s)
    expect tab.count(css(".pressure-picker button")) == 3
    if start is :pick_turbine and chosen is none {
      expect chosen_pressure(tab) is none
    } else {
      expect chosen_pressure(tab) == (chosen else "200 kPa")
    }
  })
}
