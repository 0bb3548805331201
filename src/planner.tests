import calls { Edit }
import test_tabs { becomes_true, css, role, wait }
import server/scenarios
import ./lab { decision, Lab, open_lab, rough, runs_at, smooth, suggested }
import ./main { play }
import ./turbines { Details }

with scenarios

// At 200 kPa, 25 kW can be shared as 15 + 10, which is rough, or as 12 + 13 or 20 + 5.
pub fn tested_lab() -> Lab {
  lab = open_lab()
  for run in [
    smooth(lab.francis, 12, 80),
    smooth(lab.francis, 15, 95),
    smooth(lab.francis, 20, 90),
    smooth(lab.kaplan, 5, 60),
    smooth(lab.kaplan, 10, 92),
    smooth(lab.kaplan, 13, 91),
    smooth(lab.francis, 18, 99, pressure: 300),
    smooth(lab.kaplan, 7, 99, pressure: 300),
  ] {
    lab.ann.send(run)
  }

  lab.bo.send(rough(lab.francis, 15, 95))
  lab
}

test "a suggestion uses only what was tested at the chosen pressure" {
  play(() => {
    lab = tested_lab()
    expect suggested(lab, 25) == "Francis 12 + Kaplan 13 at 85.37"
    expect suggested(lab, 25, pressure: 300) == "Francis 18 + Kaplan 7 at 99.00"

    // Francis at 18 and Kaplan at 5 have both been tested, but at different pressures.
    expect suggested(lab, 23, pressure: each(200, 300)) == "no pair"
    expect suggested(lab, each(-1, 0, Int.max_value())) == "no pair"
  })
}

test "a rough report keeps a level out of suggestions for just as long as it stands" {
  play(() => {
    lab = tested_lab()
    lab.leader.send(decision(:dismiss, runs_at(lab.leader, lab.francis, 15)[0]))
    expect suggested(lab, 25) == "Francis 15 + Kaplan 10 at 93.78"
    lab.leader.send(decision(:restore, runs_at(lab.leader, lab.francis, 15)[0]))
    expect suggested(lab, 25) == "Francis 12 + Kaplan 13 at 85.37"
  })
}

test "a turbine that's left out, or is out of service, is in no pair" {
  play(() => {
    lab = tested_lab()
    pelton = Details { name: "Pelton", lowest: 1, highest: 9 }
    id = lab.leader.send(Server.turbines.add(pelton))
    lab.ann.send(smooth(id, 5, 90))
    expect suggested(lab, 25) == "Francis 20 + Pelton 5 at 90.00"
    expect suggested(lab, 25, without: [id]) == "Francis 12 + Kaplan 13 at 85.37"

    retired = Details { ..pelton, is_in_service: false }
    _ = lab.leader.send(Server.turbines.change(id, Edit.of(pelton, retired)))
    expect suggested(lab, 25) == "Francis 12 + Kaplan 13 at 85.37"
  })
}

// ## Through the page

test "the planner shows the best pair, and every pair that it checked" with test_tabs {
  play(() => {
    tab = tested_lab().bo.open_tab("/share")
    tab.type("Total power (kW)", "25")

    // 25 / (12 / 0.80 + 13 / 0.91) is 85.37%, and 25 / (20 / 0.90 + 5 / 0.60) is 81.82%.
    expect tab.texts(css(".suggestion header")) == [
      "Run Francis at 12 kW and Kaplan at 13 kW The best of 2 smooth pairs for 25 kW at 200 kPa. 85.37% efficient together",
    ]
    expect tab.texts(css(".share p"))
      == ["Francis at 12 kW · 80.00% over 1 run", "Kaplan at 13 kW · 91.00% over 1 run"]
    expect tab.name_of(css(".share:last-child [aria-current]")) == "Kaplan, 13 kW: smooth, 91.00%"
    expect tab.texts(css("tbody tr")) == [
      "1 Francis at 12 kW Kaplan at 13 kW Smooth 85.37%",
      "2 Francis at 20 kW Kaplan at 5 kW Smooth 81.82%",
      "3 Francis at 15 kW (rough) Kaplan at 10 kW Rough 93.78%",
    ]

    tab.click("Francis at 15 kW (rough)")
    expect tab.texts(css(".verdict")) == ["Rough. 1 report stands against 1 smooth run."]
  })
}

test "the planner says why there's no pair" with test_tabs {
  play(() => {
    tab = tested_lab().bo.open_tab("/share?total=20")
    expect tab.is_visible("No smooth pair supplies 20 kW at 200 kPa")
    expect tab.is_visible("One pair of tested levels adds up to that, but it has a rough level.")
    tab.type("Total power (kW)", "25")
    tab.click(role(:checkbox, "Kaplan"))
    expect tab.is_visible("No two tested levels add up to that.")
    tab.click(role(:checkbox, "Kaplan"))
    expect tab.is_visible("Run Francis at 12 kW and Kaplan at 13 kW")
  })
}

test "turbines that are unticked leave both the suggestion and the chart" with test_tabs {
  play(() => {
    lab = tested_lab()
    for name in ["Pelton", "Bulb"] {
      id = lab.leader.send(Server.turbines.add(Details { name, lowest: 1, highest: 2 }))
      lab.ann.send(smooth(id, 1, if name == "Pelton" { 90 } else { 80 }))
    }

    tab = lab.bo.open_tab("/share?total=21")
    expect tab.is_visible("Run Francis at 20 kW and Pelton at 1 kW")
    tab.click(role(:checkbox, "Pelton"))
    expect tab.is_visible("Run Francis at 20 kW and Bulb at 1 kW")
    tab.click(role(:checkbox, "Bulb"))
    expect tab.is_visible("No smooth pair supplies 21 kW at 200 kPa")
    expect tab.name_of(css(".totals [aria-current]")) == "21 kW: no tested pair"
    expect not tab.is_checked(role(:checkbox, each("Pelton", "Bulb")))

    tab.click(role(:checkbox, "Bulb"))
    expect tab.is_visible("Run Francis at 20 kW and Bulb at 1 kW")
  })
}

test "each of the planner's links opens the level that it names, at the chosen pressure"
    with test_tabs {
  play(() => {
    tab = tested_lab().bo.open_tab("/share?total=25&pressure=300")
    (links, level) = each(
      (".share a", "Francis at 18 kW"),
      (".share a", "Kaplan at 7 kW"),
      ("tbody a", "Francis at 18 kW"),
      ("tbody a", "Kaplan at 7 kW"),
      (".next-tests a", "Francis at 10 kW"),
    )
    tab.click(css(links, text: level))
    expect tab.texts(css(".level-sheet hgroup")) == ["{level} 300 kPa"]
  })
}

test "a rough report replaces a suggestion that's already on someone's screen" with test_tabs {
  play(() => {
    lab = tested_lab()
    tab = lab.bo.open_tab("/share?total=25")
    lab.ann.send(rough(lab.kaplan, 13))
    expect becomes_true(15s, () => tab.is_visible("Run Francis at 20 kW and Kaplan at 5 kW"))
  })
}

test "the chart shows the totals that no pair can supply, and offers the nearest" with test_tabs {
  play(() => {
    tab = tested_lab().bo.open_tab("/share")

    // Francis is smooth at 12 and 20, and rough at 15. Kaplan is smooth at 5, 10 and 13.
    expect tab.texts(css(".totals .counts"))
      == ["5 of the 21 totals from 15 to 35 kW can be supplied"]
    expect tab.texts(css(".gaps")) == [
      "Only rough pairs: 20, 28 kW",
      "No tested pair: 15–16, 18–19, 21, 23–24, 26–27, 29, 31–32, 34–35 kW",
    ]
    expect tab.count(css(".totals .cell.smooth")) == 5
      and tab.count(css(".totals .cell.rough")) == 2

    tab.click("28 kW: only rough pairs")
    expect tab.value("Total power (kW)") == "28"
    expect tab.texts(css(".nearest button")) == ["25 kW", "30 kW"]
    tab.click("25 kW")
    expect tab.name_of(css(".totals [aria-current]")) == "25 kW: supplied at 85.37%"

    tab.click("300 kPa")
    expect tab.texts(css(".gaps")) == ["Only rough pairs: none", "No tested pair: 15–24, 26–35 kW"]
  })
}

test "the chart reaches from the two lowest levels to the two highest, on any turbines" {
  play(() => {
    lab = open_lab()
    _ = lab.leader.send(Server.turbines.add(Details { name: "Pelton", lowest: 7, highest: 50 }))
    charted = lab.ann.send(Server.planner.outlook(200, [])).totals
    expect charted.first()?.power == 12 and charted.last()?.power == 70
    expect lab.ann.send(Server.planner.outlook(200, [lab.francis, lab.kaplan])).totals.is_empty()
  })
}

test "the planner says which untested level would close the most gaps" with test_tabs {
  play(() => {
    tab = tested_lab().bo.open_tab("/share")

    // Kaplan's smooth levels are 5, 10 and 13. Francis at 13 would give 23 too, as 10 already does.
    expect tab.texts(css(".next-tests li")) == [
      "Francis at 10 kW If it's smooth, it closes 3 gaps: 15, 20, 23 kW",
      "Francis at 11 kW If it's smooth, it closes 3 gaps: 16, 21, 24 kW",
      "Francis at 13 kW If it's smooth, it closes 2 gaps: 18, 26 kW",
    ]

    tab.click("Francis at 11 kW")
    expect tab.texts(css(".level-sheet hgroup")) == ["Francis at 11 kW 200 kPa"]
  })
}

test "a chart that's too wide for the window scrolls to the total that's asked for" with test_tabs {
  play(() => {
    lab = open_lab()
    _ = lab.leader.send(Server.turbines.add(Details { name: "Pelton", lowest: 1, highest: 1_000 }))
    tab = lab.ann.open_tab("/share?total=900")
    wait(1s)
    expect tab.bounding_box(css(".totals [aria-current]"))
      .overlaps(tab.bounding_box(css(".totals")))
  })
}

test "a total that isn't a whole number gets no suggestion" with test_tabs {
  play(() => {
    tab = tested_lab().bo.open_tab("/share?total=25")
    expect tab.count(css(".suggestion")) == 1
    tab.type("Total power (kW)", "25.5")
    expect tab.count(css(".suggestion")) == 0 and tab.is_visible(css(".no-request"))
  })
}
