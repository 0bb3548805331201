import test_tabs { css, role }
import server/scenarios
import ./account { signed_in }
import ./lab { open_lab, rough, smooth }
import ./main { play }

with scenarios

fn counts(found: Survey?) -> List<Text> {
  survey = found else return []
  survey.turbines.flat_map(turbine => turbine.levels.map(level => {
    "{turbine.details.name} {level.power}: {level.smooth_count} smooth, {level.rough_count} rough"
  }))
}

test "a survey pools everyone's runs at one pressure, which is the lowest unless it's named" {
  play(() => {
    expect signed_in("leader").send(Server.survey.at_pressure(none)) is none
    lab = open_lab()
    for engineer in [lab.ann, lab.bo] { engineer.send(smooth(lab.francis, 12)) }
    lab.bo.send(rough(lab.francis, 12))
    lab.bo.send(smooth(lab.kaplan, 12, pressure: 300))

    expect counts(lab.ann.send(Server.survey.at_pressure(none)))
      == ["Francis 12: 2 smooth, 1 rough"]
    expect counts(lab.ann.send(Server.survey.at_pressure(300))) == ["Kaplan 12: 1 smooth, 0 rough"]
    expect lab.ann.send(Server.survey.at_pressure(250)) fails e and e.kind is :not_found
  })
}

test "the map draws each turbine's smooth, rough and untested levels" with test_tabs {
  play(() => {
    lab = open_lab()
    for run in [
      smooth(lab.francis, 10, 80),
      smooth(lab.francis, 10, 81),
      smooth(lab.francis, 12),
      rough(lab.francis, 12),
      rough(lab.francis, 13),
      rough(lab.francis, 20),
      smooth(lab.kaplan, 13, 85),
      rough(lab.kaplan, 5, pressure: 300),
    ] {
      lab.ann.send(run)
    }

    tab = lab.bo.open_tab("/")
    expect tab.texts(css(".counts"))
      == ["1 smooth · 7 untested · rough at 12–13, 20 kW", "1 smooth · 10 untested · none rough"]
    expect tab.count(css(".cell")) == 22 and tab.count(css(".cell.untested")) == 17
    expect tab.is_visible(css(`.smooth[aria-label="Francis, 10 kW: smooth, 80.50%"]`))
    expect tab.is_visible(css(`.untested[aria-label="Francis, 11 kW: untested"]`))
    expect tab.name_of(css(".cell.rough.contested")) == "Francis, 12 kW: rough in 1 of 2 runs"

    // The axis has 16 cells from 5 kW, and heights run from 70% to 100%.
    kaplan_13 = `[aria-label="Kaplan, 13 kW: smooth, 85.00%"]`
    expect tab.attribute(css(kaplan_13), "style") == "left: 50%; width: 6.25%;"
    expect tab.attribute(css("{kaplan_13} .bar"), "style") == "height: 50%;"

    tab.click("300 kPa")
    expect tab.address() == "/?pressure=300"
    expect tab.texts(css(".counts"))
      == ["0 smooth · 11 untested · none rough", "0 smooth · 10 untested · rough at 5 kW"]
  })
}

test "the arrow keys move along a turbine's levels" with test_tabs {
  play(() => {
    tab = open_lab().ann.open_tab("/")
    tab.press_in("Kaplan, 5 kW: untested", "right")
    expect tab.is_focused(role(:button, "Kaplan, 6 kW: untested"))
    tab.press("end")
    expect tab.is_focused(role(:button, "Kaplan, 15 kW: untested"))
  })
}

test "a new lab's map says what's missing" with test_tabs {
  play(() => {
    tab = signed_in("leader").open_tab("/")
    expect tab.is_visible("A lab leader has to list a turbine and a water pressure first.")
  })
}

test "turbines share an axis, unless it would be too wide to see" with test_tabs {
  play(() => {
    lab = open_lab()
    tab = lab.ann.open_tab("/")
    expect tab.texts(css(".axis")) == ["6 8 10 12 14 16 18 20", "6 8 10 12 14 16 18 20"]

    // 10 kW is the sixth of 16 cells, and its number is under that cell's middle.
    expect tab.attribute(css(".chart:last-of-type .axis span", text: "10"), "style")
      == "left: 34.375%;"

    _ = lab.leader.send(Server.turbines.add(Details { name: "Pelton", lowest: 900, highest: 902 }))
    tab.reload()
    expect tab.texts(css(".axis")).last() == "900 901 902"
  })
}

test "a turbine that's out of service stays on the map, but can't be chosen for a load"
    with test_tabs {
  play(() => {
    lab = open_lab()
    retired = Details { name: "Pelton", lowest: 1, highest: 9, is_in_service: false }
    id = lab.leader.send(Server.turbines.add(retired))
    lab.ann.send(rough(id, 5))
    tab = lab.ann.open_tab("/")
    expect tab.texts(css(".chart header")).last()
      == "Pelton Out of service 0 smooth · 8 untested · rough at 5 kW"

    tab.click("Share")
    box = role(:checkbox, "Pelton (out of service)")
    expect tab.is_disabled(box) and not tab.is_checked(box)
  })
}
