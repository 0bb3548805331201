import test_tabs { css }
import server/scenarios
import ./lab { open_lab, rough, smooth }
import ./main { play }

with scenarios, test_tabs

test "a dispute lasts until every rough report at its level has been dismissed" {
  play(() => {
    lab = open_lab()
    for run in [
      smooth(lab.francis, 11),
      rough(lab.francis, 11),
      rough(lab.francis, 12),
      smooth(lab.francis, 12, pressure: 300),
      rough(lab.kaplan, 9, pressure: 300),
    ] {
      lab.ann.send(run)
    }

    lab.bo.send(rough(lab.francis, 11))
    for _ in 0..2 { lab.bo.send(smooth(lab.kaplan, 9, pressure: 300)) }

    tab = lab.leader.open_tab("/disputes")
    kaplan = "Kaplan at 9 kW 300 kPa · 1 rough against 2 smooth"
    expect tab.texts(css(".dispute hgroup"))
      == [kaplan, "Francis at 11 kW 200 kPa · 2 rough against 1 smooth"]
    expect tab.texts(css("nav .badge")) == ["2"] and tab.count(css(".run")) == 3
    expect lab.bo.open_tab("/disputes").count(css(".run button")) == 0

    for left in [2, 1] {
      expect tab.count(css(".dispute:last-child .run")) == left
      tab.click(css(".dispute:last-child .run:first-child button"))
      tab.type("Reason", "The rig's pump was cavitating")
      tab.click("Dismiss")
    }

    expect tab.texts(css(".dispute hgroup")) == [kaplan] and tab.texts(css("nav .badge")) == ["1"]
    tab.click("Kaplan at 9 kW")
    expect tab.texts(css(".level-sheet hgroup")) == ["Kaplan at 9 kW 300 kPa"]
  })
}

test "a lab whose runs agree has no disputes" {
  play(() => {
    tab = open_lab().ann.open_tab("/disputes")
    expect tab.is_visible("No level has both rough and smooth runs standing.")
    expect tab.count(css("nav .badge")) == 0
  })
}
