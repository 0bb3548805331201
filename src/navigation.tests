// The navigation opens Map and Share at the pressure that the tab last showed.
import calls { Seen }
import test_tabs { BrowserTab, css, role }
import server/scenarios { wait }
import ./lab { Lab, open_lab, rough, smooth }
import ./main { play }
import ./pressures { ListedPressure }
import ./schedule_lab { add_day }

with scenarios, test_tabs

fn go(tab: BrowserTab, link: Str) { tab.click(role(:link, link)) }

// As in "300 kPa". It's empty if none is chosen.
fn chosen(tab: BrowserTab) -> Text {
  pressed = css(".pressure-picker [aria-pressed=true]")
  if tab.count(pressed) == 0 { "" } else { tab.name_of(pressed) }
}

fn remove_400_kpa(lab: Lab) {
  lab.leader.send(Server.pressures.remove(Seen.of(ListedPressure { kilopascals: 400, label: "" })))
  wait(5s)
}

test "Share and Map open at a schedule's pressure, even by way of other screens" {
  play(() => {
    lab = open_lab()
    for run in [
      smooth(lab.francis, 12, 80), smooth(lab.francis, 16, 90),
      rough(lab.francis, 13), rough(lab.francis, 14),
      smooth(lab.kaplan, 6, 90), smooth(lab.kaplan, 10, 80),
      smooth(lab.francis, 12, 90, 300), rough(lab.francis, 16, 90, 300),
      smooth(lab.kaplan, 6, 90, 300),
    ] {
      lab.bo.send(run)
    }

    day_id = add_day(lab)
    tab = lab.ann.open_tab("/schedules/{add_day(lab, "18,60\n22,60", 300)}")
    expect tab.texts(css(".outcome"))[1].starts_with("Gap")
    go(tab, "Share")
    tab.type("Total power (kW)", "22")
    expect chosen(tab) == "300 kPa" and tab.count(css(".suggestion.refused")) == 1

    for link in ["Logbook", "Disputes", "Map"] { go(tab, link) }
    expect chosen(tab) == "300 kPa"
    go(tab, "Report")
    expect chosen(tab) == ""
    go(tab, "Share")
    expect chosen(tab) == "300 kPa"

    go(tab, "Schedules")
    tab.click(css("a[href='/schedules/{day_id}']"))
    go(tab, "Share")
    tab.type("Total power (kW)", "22")
    expect chosen(tab) == "200 kPa"
    expect tab.texts(css(".suggestion h2")) == ["Run Francis at 16 kW and Kaplan at 6 kW"]
    expect tab.texts(css(".figure strong")) == ["90.00%"]
  })
}

test "Share opens at the lowest pressure once the last one is no longer listed" {
  play(() => {
    lab = open_lab()
    lab.leader.send(Server.pressures.add(400, ""))
    tab = lab.ann.open_tab("/")
    tab.click("400 kPa")
    go(tab, "Logbook")
    remove_400_kpa(lab)
    go(tab, "Share")
    expect chosen(tab) == "200 kPa" and tab.count(role(:alert)) == 0
  })
}
