// The Map screen, and the panel in which it opens a level.
import test_tabs { becomes_true, css, role }
import server/scenarios
import ./account { signed_in }
import ./browsing { quotes }
import ./lab { open_lab, rough, runs_at, smooth }
import ./main { play }
import ./schedule_lab { open_two_pressure_lab }
import ./turbines { Details }

with scenarios, test_tabs

test "the map draws each turbine's smooth, rough and untested levels" {
  play(() => {
    lab = open_lab()
    for run in [
      smooth(lab.francis, 10, 80),
      smooth(lab.francis, 10, 81),
      smooth(lab.francis, 12),
      rough(lab.francis, 12),
      rough(lab.francis, 13),
      rough(lab.francis, 20),
      smooth(lab.kaplan, 13, 85),
      rough(lab.kaplan, 5, pressure: 300),
    ] {
      lab.ann.send(run)
    }

    tab = lab.bo.open_tab("/")
    expect tab.texts(css(".counts"))
      == ["1 smooth · 7 untested · rough at 12–13, 20 kW", "1 smooth · 10 untested · none rough"]
    expect tab.count(css(".cell")) == 22 and tab.count(css(".cell.untested")) == 17
    expect tab.is_visible(css(`.smooth[aria-label="Francis, 10 kW: smooth, 80.50%"]`))
    expect tab.is_visible(css(`.untested[aria-label="Francis, 11 kW: untested"]`))
    expect tab.name_of(css(".cell.rough.contested")) == "Francis, 12 kW: rough in 1 of 2 runs"

    // The axis has 16 cells from 5 kW, and heights run from 70% to 100%.
    kaplan_13 = `[aria-label="Kaplan, 13 kW: smooth, 85.00%"]`
    expect tab.attribute(css(kaplan_13), "style") == "left: 50%; width: 6.25%;"
    expect tab.attribute(css("{kaplan_13} .bar"), "style") == "height: 50%;"

    tab.click("300 kPa")
    expect tab.address() == "/?pressure=300"
    expect tab.texts(css(".counts"))
      == ["0 smooth · 11 untested · none rough", "0 smooth · 10 untested · rough at 5 kW"]
  })
}

test "the arrow keys move along a turbine's levels" {
  play(() => {
    tab = open_lab().ann.open_tab("/")
    tab.press_in("Kaplan, 5 kW: untested", "right")
    expect tab.is_focused(role(:button, "Kaplan, 6 kW: untested"))
    tab.press("end")
    expect tab.is_focused(role(:button, "Kaplan, 15 kW: untested"))
  })
}

test "a new lab's map says what's missing" {
  play(() => {
    tab = signed_in("leader").open_tab("/")
    expect tab.is_visible("A lab leader has to list a turbine and a water pressure first.")
  })
}

test "turbines share an axis, unless it would be too wide to see" {
  play(() => {
    lab = open_lab()
    tab = lab.ann.open_tab("/")
    expect tab.texts(css(".axis")) == ["6 8 10 12 14 16 18 20", "6 8 10 12 14 16 18 20"]

    // 10 kW is the sixth of 16 cells, and its number is under that cell's middle.
    expect tab.attribute(css(".chart:last-of-type .axis span", text: "10"), "style")
      == "left: 34.375%;"

    _ = lab.leader.send(Server.turbines.add(Details { name: "Pelton", lowest: 900, highest: 902 }))
    tab.reload()
    expect tab.texts(css(".axis")).last() == "900 901 902"
  })
}

test "a turbine that's out of service stays on the map, but can't be chosen for a load" {
  play(() => {
    lab = open_lab()
    retired = Details { name: "Pelton", lowest: 1, highest: 9, is_in_service: false }
    id = lab.leader.send(Server.turbines.add(retired))
    lab.ann.send(rough(id, 5))
    tab = lab.ann.open_tab("/")
    expect tab.texts(css(".chart header")).last()
      == "Pelton Out of service 0 smooth · 8 untested · rough at 5 kW"

    tab.click("Share")
    box = role(:checkbox, "Pelton (out of service)")
    expect tab.is_disabled(box) and not tab.is_checked(box)
  })
}

// ## A level's panel

test "an engineer reports runs at a level, and withdraws a mistake" {
  play(() => {
    tab = open_lab().ann.open_tab("/")
    tab.click("Francis, 12 kW: untested")
    for efficiency in ["91.5", "19.5"] {
      tab.type("Efficiency (%)", efficiency)
      tab.click(role(:radio, "Smooth"))
      tab.click(role(:button, "Report"))
    }

    expect tab.texts(css(".verdict")) == ["Smooth, at 55.50% over 2 smooth runs."]
    tab.click(css(".run:first-child button"))
    tab.click("Withdraw")
    expect tab.texts(css(".verdict")) == ["Smooth, at 91.50% over 1 smooth run."]
    expect tab.texts(css(".run"))
      == ["Smooth 19.50% ann, now Withdrawn by ann, now", "Smooth 91.50% ann, now Withdraw"]

    tab.click("Higher level")
    expect tab.is_visible("Francis at 13 kW") and tab.count(css(".run")) == 0
    expect tab.has_text(css(".verdict"), "Untested")
  })
}

test "a report needs a possible efficiency, and a choice of smooth or rough" {
  play(() => {
    lab = open_lab()
    tab = lab.ann.open_tab("/?turbine={lab.francis}&power=12")
    tab.type("Efficiency (%)", "101")
    tab.click(role(:radio, "Rough"))
    tab.click(role(:button, "Report"))
    expect tab.is_visible("Enter a percentage above 0, and up to 100.")

    tab.click("Lower level")
    tab.type("Efficiency (%)", "90")
    tab.click(role(:button, "Report"))
    expect tab.count(css(".field-error")) == 1
    expect runs_at(lab.ann, lab.francis, each(11, 12)).is_empty()
  })
}

test "a note that's left at one level is quoted, and doesn't move to the next" {
  play(() => {
    tab = open_two_pressure_lab().0.ann.open_tab("/?pressure=200")
    tab.click("Francis, 15 kW: untested")
    tab.type("Note", "knocks")
    tab.click("Higher level")
    expect quotes(tab) == ["knocks"]
    expect tab.is_visible("Francis at 16 kW") and tab.value("Note") == ""
  })
}

test "a leader's dismissal reaches an engineer who is looking at the level" {
  play(() => {
    lab = open_lab()
    lab.bo.send(rough(lab.francis, 12, 70))
    for _ in 0..3 { lab.ann.send(smooth(lab.francis, 12)) }
    address = "/?turbine={lab.francis}&power=12"
    (bench, office) = (lab.bo.open_tab(address), lab.leader.open_tab(address))
    expect bench.texts(css(".verdict")) == ["Rough. 1 report stands against 3 smooth runs."]
    expect bench.count(css(".run button")) == 0

    office.click("Dismiss bo's rough run")
    office.type("Reason", "A loose sensor")
    office.click("Dismiss")
    smooth_again = "Smooth, at 90.00% over 3 smooth runs."
    expect becomes_true(15s, () => bench.texts(css(".verdict")) == [smooth_again])
    expect bench.texts(css(".decision")) == ["Dismissed by Lab leader, now: A loose sensor"]
  })
}
