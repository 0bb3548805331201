// Taking a sweep back on the Report screen.
import test_tabs { BrowserTab, css }
import server/scenarios { TestClient, wait }
import ./lab { decision, open_lab, runs_at }
import ./main { play }
import ./sweep_lab { open_pasted_lab, paste, rough_row, smooth_row, standing }
import ./turbines { Details }

with scenarios, test_tabs

fn open_sweeps(member: TestClient, turbine_id: Str) -> BrowserTab {
  tab = member.open_tab("/report?turbine={turbine_id}&pressure=200")
  tab.click("Paste from a spreadsheet")
  tab
}

fn listed(tab: BrowserTab) -> List<Text> { tab.texts(css(".sweeps li > div > small")) }

fn ask_about_newest(tab: BrowserTab) { tab.click(css(".sweeps li:first-child > button")) }

test "the list has the person's own sweeps, for the turbine and the pressure that are chosen" {
  play(() => {
    lab = open_pasted_lab()
    tab = open_sweeps(lab.ann, lab.kaplan)
    wait(1h)
    expect tab.texts(css(".sweeps li")) == ["Mar 1, 2027, 9:00 AM 3 runs, 3 standing Take back"]

    // The old pressure's sweeps mustn't be offered under the new one's name.
    tab.set_network(:late_reply(5s), only: "sweeps/own")
    tab.click("300 kPa")
    expect listed(tab).is_empty()
    wait(10s)
    expect tab.texts(css(".sweeps")) == ["Your sweeps You have none for Kaplan at 300 kPa."]
    tab.set_network(:ok)
    tab.click("200 kPa")
    tab.type("Turbine", "Francis")
    expect tab.texts(css(".sweeps")) == ["Your sweeps You have none for Francis at 200 kPa."]

    for other in [lab.bo, lab.leader] {
      expect open_sweeps(other, lab.kaplan).is_visible("You have none for Kaplan at 200 kPa.")
    }
  })
}

test "a sweep is taken back with a reason once that's confirmed, and stays listed" {
  play(() => {
    lab = open_pasted_lab()
    tab = open_sweeps(lab.ann, lab.kaplan)
    tab.type("Rows", "9,90,smooth")
    ask_about_newest(tab)
    expect tab.is_visible("Take back your sweep for Kaplan at 200 kPa?")
    expect tab.has_text(css("dialog"), "3 runs will be withdrawn")
    tab.click("Cancel")
    expect standing(lab.ann, lab.kaplan) == ["3 of 3"]

    ask_about_newest(tab)
    tab.type("Reason", "Meant for 300 kPa")
    tab.click("Take back")
    expect tab.is_visible("Withdrew 3 runs.") and tab.value("Rows") == "9,90,smooth"
    expect listed(tab) == ["3 runs, 0 standing"] and tab.count(css(".sweeps button")) == 0
    tab.click("Kaplan, 7 kW: untested")
    expect tab.texts(css(".decision")) == ["Withdrawn by ann, now: Meant for 300 kPa"]
  })
}

test "a second paste is listed first, and is taken back with no reason" {
  play(() => {
    lab = open_pasted_lab()
    tab = open_sweeps(lab.ann, lab.kaplan)
    wait(1h)
    tab.type("Rows", "7,95,smooth\n10,90,smooth\n12,90,smooth")
    tab.click("Report for Kaplan at 200 kPa")
    expect tab.is_visible("Kaplan, 10 kW: smooth, 86.67%")
    ask_about_newest(tab)
    tab.click("Take back")
    expect tab.is_visible("Kaplan, 10 kW: smooth, 85.00%")
    expect tab.texts(css(".sweeps li")) == [
      "Mar 1, 2027, 10:00 AM 3 runs, 0 standing",
      "Mar 1, 2027, 9:00 AM 3 runs, 3 standing Take back",
    ]
  })
}

test "decisions that were shown before the confirmation opened don't stop it" {
  play(() => {
    lab = open_pasted_lab()
    tab = open_sweeps(lab.ann, lab.kaplan)
    lab.ann.send(decision(:withdraw, runs_at(lab.ann, lab.kaplan, 10)[0]))
    lab.leader.send(decision(:dismiss, runs_at(lab.ann, lab.kaplan, 12)[0]))
    wait(15s)
    expect listed(tab) == ["3 runs, 1 standing"]
    ask_about_newest(tab)
    expect tab.texts(css("dialog form > p")) == [
      "Mar 1, 2027, 9:00 AM · 3 runs, 1 standing",
      "1 run will be withdrawn, and will stay on record but never count again.",
    ]
    tab.click("Take back")
    expect tab.is_visible("Withdrew 1 run.")
  })
}

test "a dismissal while the confirmation is open refuses it, and a fresh try works" {
  play(() => {
    lab = open_pasted_lab()
    tab = open_sweeps(lab.ann, lab.kaplan)
    ask_about_newest(tab)
    lab.leader.send(decision(:dismiss, runs_at(lab.ann, lab.kaplan, 12)[0]))
    if each(false, true) { wait(15s) }  // so that the page has heard of it
    tab.click("Take back")
    expect tab.has_text(css("dialog"), "changed since")
    expect standing(lab.ann, lab.kaplan) == ["2 of 3"]

    if each(false, true) {
      tab.click("Cancel")
      ask_about_newest(tab)
    }

    expect tab.has_text(css("dialog"), "2 runs will be withdrawn")
    tab.click("Take back")
    expect tab.is_visible("Withdrew 2 runs.") and listed(tab) == ["3 runs, 0 standing"]
  })
}

test "the author is told that a sweep's rough reports stay, before and after" {
  play(() => {
    (lab, warning) = (open_lab(), "2 rough reports stand until a leader dismisses them.")
    lab.ann.send(paste(lab.kaplan, [smooth_row(9), rough_row(11), rough_row(13)]))
    tab = open_sweeps(lab.ann, lab.kaplan)
    ask_about_newest(tab)
    expect tab.has_text(css("dialog"), "1 run will be withdrawn")
    expect tab.texts(css("dialog .alert")) == [warning]
    tab.click("Take back")
    expect tab.is_visible("Withdrew 1 run. {warning}")
    expect listed(tab) == ["3 runs, 2 standing", warning] and tab.count(css(".sweeps button")) == 0
    expect tab.texts(css(".counts")) == ["0 smooth · 9 untested · rough at 11, 13 kW"]

    lab.leader.send(decision(:dismiss, runs_at(lab.ann, lab.kaplan, 11)[0]))
    wait(15s)
    expect listed(tab)
      == ["3 runs, 1 standing", "1 rough report stands until a leader dismisses it."]
  })
}

test "the largest sweep is taken back on a phone, even from a turbine with a long name" {
  set_time_limit(2m)
  play(() => {
    lab = open_lab()
    id = lab.leader.send(Server.turbines.add(Details {
      name: "W".repeat(40),
      lowest: 5,
      highest: 15,
    }))

    lab.ann.send(paste(id, List.filled(1_000, smooth_row(8))))
    tab = open_sweeps(lab.ann, id)
    tab.resize(390, 800)
    expect listed(tab) == ["1,000 runs, 1,000 standing"]
    expect not tab.overflows_horizontally(css(".sweeps"))
    ask_about_newest(tab)
    expect not tab.overflows_horizontally(css("dialog[open]"))
    tab.click("Take back")
    expect tab.is_visible("Withdrew 1,000 runs.")
  })
}
