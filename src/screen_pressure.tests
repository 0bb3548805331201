// Which pressure a screen is at, and which the navigation opens Map and Share at. The tests of what
// Report and a new schedule then save are with those screens' own.
import test_tabs { browser_only, BrowserTab, css, role }
import server/scenarios { wait }
import ../share/measures { Pressure }
import ./account { signed_in }
import ./browsing { chosen_pressure, go }
import ./lab { open_lab, remove_pressure, rough }
import ./main { play }
import ./people { invited }
import ./planner { tested_lab }
import ./pressures
import ./schedule_lab { add_day, open_two_pressure_lab }
import ./turbines { Details }

with scenarios, test_tabs

// ## Only the person changes the pressure that they're working at

// The ways to begin work on each screen that has a pressure.
table Start    | address: Str {
  open_level   | "/"
  pick_turbine | "/report"
  type_total   | "/share"
  pick_total   | "/share"
}

fn begin(tab: BrowserTab, start: Start) {
  match start {
    :open_level => tab.click("Francis, 12 kW: untested")
    :pick_turbine => tab.type("Turbine", "Kaplan")
    :type_total => tab.type("Total power (kW)", "25")
    :pick_total => tab.click("25 kW: no tested pair")
  }
}

test "work stays at the pressure that was chosen, or else shown, when it began" {
  set_time_limit(3m)
  play(() => {
    (lab, start, chosen) = (open_lab(), each(Start.all), each(none, some("300 kPa")))
    tab = lab.ann.open_tab(start.address)
    if chosen is some(pressure) {
      tab.set_network(:late_reply(2s), only: "survey/at_pressure")
      tab.click(pressure)
    }

    begin(tab, start)
    wait(5s)

    // Map and Share show the lowest pressure if they've been given none.
    lab.leader.send(Server.pressures.add(100, ""))
    wait(5s)
    expect tab.count(css(".pressure-picker button")) == 3
    if start is :pick_turbine and chosen is none {
      expect chosen_pressure(tab) is none
    } else {
      expect chosen_pressure(tab) == (chosen else "200 kPa")
    }
  })
}

// ## A lab's only pressure

// Opens a screen in a lab that has only 200 kPa, and no turbine.
fn open_before_setup(address: Str) -> BrowserTab {
  signed_in("leader").send(Server.pressures.add(200, ""))
  invited("ann").0.open_tab(address)
}

fn finish_setup(turbines: [Str], adds_pressure: Bool) {
  leader = signed_in("leader")
  if adds_pressure { leader.send(Server.pressures.add(300, "")) }
  wait(5s)
  for name in turbines {
    _ = leader.send(Server.turbines.add(Details { name, lowest: 10, highest: 20 }))
  }

  wait(5s)
}

test "Report only chooses the only pressure once it has a turbine to show beside it" {
  play(() => {
    (tab, adds_pressure) = (open_before_setup("/report"), each(true, false))
    expect tab.is_visible("A lab leader has to list a turbine and a water pressure first.")
    finish_setup(["Francis"], adds_pressure)
    if adds_pressure {
      expect chosen_pressure(tab) is none
      expect tab.is_visible("Choose the turbine and the pressure that you tested.")
    } else {
      expect chosen_pressure(tab) == "200 kPa"
      expect tab.is_visible("Choose the turbine that you tested.")
    }
  })
}

test "a new schedule chooses the only pressure even while it waits for turbines" {
  play(() => {
    tab = open_before_setup("/schedules/new")
    expect tab.is_visible("A lab leader has to list two turbines and a water pressure first.")
    finish_setup(["Francis", "Kaplan"], adds_pressure: each(true, false))
    expect chosen_pressure(tab) == "200 kPa"
  })
}

// ## The last pressure shown

test "the pressure that's chosen on the map goes to the planner too" {
  play(() => {
    tab = tested_lab().bo.open_tab("/")
    tab.click("300 kPa")
    tab.click("Share")
    tab.type("Total power (kW)", "25")
    expect tab.is_visible("The only smooth pair for 25 kW at 300 kPa.")
  })
}

test "Share and Map open at a schedule's pressure, even by way of other screens" {
  play(() => {
    (lab, day_id) = open_two_pressure_lab()
    tab = lab.ann.open_tab("/schedules/{add_day(lab, "18,60\n22,60", 300)}")
    expect tab.texts(css(".outcome"))[1].starts_with("Gap")
    go(tab, "Share")
    tab.type("Total power (kW)", "22")
    expect chosen_pressure(tab) == "300 kPa" and tab.count(css(".suggestion.refused")) == 1

    for link in ["Logbook", "Disputes", "Map"] { go(tab, link) }
    expect chosen_pressure(tab) == "300 kPa"
    go(tab, "Report")
    expect chosen_pressure(tab) is none
    go(tab, "Share")
    expect chosen_pressure(tab) == "300 kPa"

    go(tab, "Schedules")
    tab.click(css("a[href='/schedules/{day_id}']"))
    go(tab, "Share")
    tab.type("Total power (kW)", "22")
    expect chosen_pressure(tab) == "200 kPa"
    expect tab.texts(css(".suggestion h2")) == ["Run Francis at 16 kW and Kaplan at 6 kW"]
    expect tab.texts(css(".figure strong")) == ["90.00%"]
  })
}

test "Share opens at the lowest pressure once the last one is no longer listed" {
  play(() => {
    lab = open_lab()
    lab.leader.send(Server.pressures.add(400, ""))
    tab = lab.ann.open_tab("/")
    tab.click("400 kPa")
    go(tab, "Logbook")
    remove_pressure(lab, 400)
    wait(5s)
    go(tab, "Share")
    expect chosen_pressure(tab) == "200 kPa" and tab.count(role(:alert)) == 0
  })
}

test "an address's pressure wins over the last one, and only counts on a screen that shows it" {
  play(() => {
    lab = open_lab()
    tab = lab.ann.open_tab("/logbook?pressure=300")
    go(tab, "Map")
    expect chosen_pressure(tab) == "200 kPa"

    // The logbook's link to a level names that level's pressure.
    lab.bo.send(rough(lab.francis, 16, pressure: 300))
    go(tab, "Logbook")
    tab.click(css("main a[href*='pressure=300']"))
    tab.click("Close")
    go(tab, "Share")
    expect chosen_pressure(tab) == "300 kPa"

    // Another tab has a memory of its own, and Back shows a pressure as any other move does.
    other = lab.ann.open_tab("/logbook")
    go(other, "Share")
    expect chosen_pressure(other) == "200 kPa"
    for _ in 0..3 { tab.back() }
    go(tab, "Share")
    expect chosen_pressure(tab) == "200 kPa"
  })
}

test "a new tab's address gives the last pressure, but the logo still opens Map at the lowest" {
  play(() => {
    address = each("/", "/share", "/report", "/schedules/new")
    tab = open_two_pressure_lab().0.ann.open_tab("{address}?pressure=300")
    go(tab, "Share")
    expect chosen_pressure(tab) == "300 kPa"
    go(tab, "Rough Running")
    expect tab.is_visible("Operating map") and chosen_pressure(tab) == "200 kPa"
    go(tab, "Share")
    expect tab.is_visible("Share a load") and chosen_pressure(tab) == "200 kPa"
  })
}

// A press can come before the page's script has run, and then follows the link as it was drawn.
test "the server's own links have the address's pressure on just the screens that show it" {
  browser_only()
  set_time_limit(3m)
  play(() => {
    (lab, id) = open_two_pressure_lab()
    for path in [
      "/", "/share", "/report", "/schedules", "/schedules/new", "/schedules/{id}",
      "/schedules/{id}/edit", "/logbook", "/disputes", "/lab", "/people", "/account",
    ] {
      address = "{path}?pressure=300"
      expect lab.leader.get(address).contains(`href="/share?pressure=300"`)
        == (chosen_pressure(lab.leader.open_tab(address)) == "300 kPa")
    }
  })
}

test "a pressure that has been pressed is carried on before the server has answered" {
  play(() => {
    tab = open_lab().ann.open_tab(each("/", "/share", "/report"))
    tab.set_network(:late_reply(2s), only: "survey/at_pressure")
    tab.click("300 kPa")
    for link in ["Logbook", "Share"] { go(tab, link) }
    wait(10s)
    expect tab.address() == "/share?pressure=300" and chosen_pressure(tab) == "300 kPa"
  })
}

table Head | pressure: Pressure {
  low      | 200
  middle   | 300
  high     | 400
}

table Elsewhere | link: Str {
  schedules     | "Schedules"
  logbook       | "Logbook"
  disputes      | "Disputes"
  setup         | "Setup"
  account       | "Your account"
}

type Move =
  | map
  | share
  | report
  | new_schedule
  | schedule(Bool)  // whether it's the one at 300 kPa
  | edit_schedule(Bool)
  | elsewhere(Elsewhere)
  | pick(Head)
  | list_or_remove_400

test "after any moves, Map and Share open at the last pressure shown, and the forms at none" (
  moves: [Move; 40],
) {
  set_time_limit(3m)
  play(() => {
    lab = open_lab()
    lab.leader.send(Server.pressures.add(400, ""))
    (low_id, middle_id) = (add_day(lab), add_day(lab, pressure: 300))
    tab = lab.ann.open_tab("/logbook")
    var last: Pressure? = none, has_400 = true
    for move in moves {
      match move {
        :map | :share => {
          go(tab, if move is :map { "Map" } else { "Share" })
          if last is none or (last == 400 and not has_400) { last = 200 }
          expect chosen_pressure(tab) == "{last else 0} kPa"
        }
        :report => if not tab.address().starts_with("/report") {
          go(tab, "Report")
          expect chosen_pressure(tab) is none
        }
        :new_schedule => {
          for link in ["Schedules", "New schedule"] { go(tab, link) }
          expect chosen_pressure(tab) is none
        }
        :schedule(is_middle) => {
          go(tab, "Schedules")
          tab.click(css("a[href='/schedules/{if is_middle { middle_id } else { low_id }}']"))
          last = if is_middle { 300 } else { 200 }
        }
        :edit_schedule(is_middle) => {
          go(tab, "Schedules")
          tab.click(css("a[href='/schedules/{if is_middle { middle_id } else { low_id }}/edit']"))
        }
        :elsewhere(screen) => go(tab, screen.link)
        :pick(head) => if tab.is_visible(role(:button, "{head.pressure} kPa")) {
          tab.click("{head.pressure} kPa")
          if not tab.address().ends_with("/edit") { last = head.pressure }
        }
        :list_or_remove_400 => {
          if has_400 {
            remove_pressure(lab, 400)
          } else {
            lab.leader.send(Server.pressures.add(400, ""))
          }

          has_400 = not has_400
          wait(5s)
        }
      }
    }
  })
}
