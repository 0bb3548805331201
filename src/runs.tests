import calls { Edit }
import test_tabs { becomes_true, css, role }
import server/scenarios
import ./lab { decision, Lab, open_lab, rough, runs_at, smooth }
import ./main { play }
import ./planner
import ./survey
import ./pressures { ListedPressure }
import ./turbines { Details, ListedTurbine }

with scenarios

test "a run has to be at a listed pressure, and within its turbine's range" {
  play(() => {
    lab = open_lab()
    for power in [10, 20] { lab.ann.send(smooth(lab.francis, power)) }
    expect lab.ann.send(rough(lab.francis, 21)) fails e
      and e.message == "Francis runs from 10 to 20 kW, and not at 21 kW."
    expect lab.ann.send(rough(lab.francis, 9)) fails e and e.kind is :invalid
    expect lab.ann.send(rough(lab.francis, 15, pressure: 250)) fails e
      and e.message == "The lab isn't studying 250 kPa."
    expect lab.ann.send(rough("pelton", 15)) fails e and e.kind is :not_found
  })
}

test "a sweep with one bad run saves none of them" {
  play(() => {
    lab = open_lab()
    sweep = [20, 21].map(power => Measurement { power, efficiency: 90, smoothness: :smooth })
    expect lab.ann.send(Server.runs.report_sweep(lab.francis, 200, sweep)) fails e
      and e.kind is :invalid
    expect runs_at(lab.ann, lab.francis, 20).is_empty()
  })
}

test "each person is offered just the decisions that the server allows them" {
  play(() => {
    lab = open_lab()
    cases: List<(Smoothness, Text, List<Action>)> = [
      (:smooth, "ann", [:withdraw]),
      (:rough, "ann", []),
      (:smooth, "bo", []),
      (:rough, "bo", []),
      (:smooth, "leader", [:dismiss]),
      (:rough, "leader", [:dismiss]),
    ]
    for (smoothness, name, allowed) in cases {
      person = match name {
        "ann" => lab.ann
        "bo" => lab.bo
        else => lab.leader
      }

      for action in Action.all {
        lab.ann.send(Server.runs.report(lab.francis, 200, Measurement {
          power: 15,
          efficiency: 90,
          smoothness,
        }))

        run = copy runs_at(person, lab.francis, 15)[0]
        expect run.allowed == allowed
        expect allowed.has(action)
          != (person.send(decision(action, run)) fails e and e.kind is :forbidden)
      }
    }
  })
}

test "a dismissal takes a reason, and stays on record when the run is restored" {
  play(() => {
    lab = open_lab()
    lab.ann.send(rough(lab.francis, 15))
    newest = runs_at(lab.leader, lab.francis, 15)[0]
    expect lab.leader.send(decision(:dismiss, newest, " ")) fails e and e.field == "reason"
    lab.leader.send(decision(:dismiss, newest))

    dismissed = runs_at(lab.ann, lab.francis, 15)[0]
    expect dismissed.status is :dismissed
    expect lab.ann.send(decision(:restore, dismissed)) fails e and e.kind is :forbidden
    lab.leader.send(decision(:restore, dismissed, "It shook again"))

    restored = runs_at(lab.bo, lab.francis, 15)[0]
    expect restored.status is :standing
    expect restored.decisions.map(it => it.reason) == ["A loose sensor", "It shook again"]

    // The run stands as it did at first, but a dismissal from back then mustn't undo the restoring.
    expect lab.leader.send(decision(:dismiss, newest)) fails e and e.code == "changed_elsewhere"
  })
}

test "a withdrawn run can't be restored, but its author can report it afresh" with test_tabs {
  play(() => {
    lab = open_lab()
    for run in [smooth(lab.francis, 15), smooth(lab.kaplan, 10)] { lab.ann.send(run) }
    lab.ann.send(decision(:withdraw, runs_at(lab.ann, lab.francis, 15)[0]))

    office = lab.leader.open_tab("/?turbine={lab.francis}&power=15")
    expect office.texts(css(".run"))
      == ["Smooth 90.00% ann, now Withdrawn by ann, now: A loose sensor"]
    withdrawn = runs_at(lab.leader, lab.francis, 15)[0]
    expect lab.leader.send(decision(:restore, withdrawn)) fails e and e.kind is :forbidden
    expect runs_at(lab.leader, lab.francis, 15) == [withdrawn]
    expect lab.bo.send(Server.planner.plan(200, [], 25)) is some(plan) and plan.best is none

    lab.ann.send(smooth(lab.francis, 15))
    best = lab.bo.send(Server.planner.plan(200, [], 25))?.best else panic("there's a smooth pair")
    expect (best.first.level.power, best.second.level.power) == (15, 10) and best.efficiency == 90
  })
}

test "a leader can restore a run of their own that they dismissed, but not one that they withdrew" {
  play(() => {
    Lab { leader, francis, .. } = open_lab()
    for power in [15, 16] { leader.send(smooth(francis, power)) }
    leader.send(decision(:withdraw, runs_at(leader, francis, 15)[0]))
    leader.send(decision(:dismiss, runs_at(leader, francis, 16)[0]))
    expect leader.send(decision(:restore, runs_at(leader, francis, 15)[0])) fails e
      and e.kind is :forbidden

    leader.send(decision(:restore, runs_at(leader, francis, 16)[0]))
    map = leader.send(Server.survey.at_pressure(200)) else panic("it's a listed pressure")
    expect map.turbines[0].levels.map(it => "{it.power} {it.smoothness.name}") == ["16 smooth"]

    leader.send(decision(:withdraw, runs_at(leader, francis, 16)[0]))
    expect leader.send(decision(:restore, runs_at(leader, francis, 16)[0])) fails e
      and e.kind is :forbidden
  })
}

test "a range can only leave out a run that has been set aside, which then can't be restored" {
  play(() => {
    lab = open_lab()
    lab.ann.send(rough(lab.francis, 20))
    wide = Details { name: "Francis", lowest: 10, highest: 20 }
    narrowing = Server.turbines.change(lab.francis, Edit.of(wide, Details { ..wide, highest: 19 }))
    expect lab.leader.send(narrowing) fails e
      and e.message == "A run at 20 kW still stands, so the range has to include it."

    lab.leader.send(decision(:dismiss, runs_at(lab.leader, lab.francis, 20)[0]))
    _ = lab.leader.send(narrowing)
    expect lab.leader.send(decision(:restore, runs_at(lab.leader, lab.francis, 20)[0])) fails e
      and e.message == "Francis runs from 10 to 19 kW, and not at 20 kW."
  })
}

test "a turbine or a pressure that has runs can't be removed" {
  play(() => {
    lab = open_lab()
    lab.ann.send(rough(lab.francis, 15))
    turbine = lab.leader.send(Server.turbines.list())[0]
    expect lab.leader.send(Server.turbines.remove(Seen.of(turbine))) fails e
      and e.message.starts_with("That turbine has runs")
    pressure = lab.leader.send(Server.pressures.list())[0]
    expect lab.leader.send(Server.pressures.remove(Seen.of(pressure))) fails e
      and e.message == "200 kPa has runs, so it has to stay on the list."
  })
}

// ## Through the page

test "an engineer reports runs at a level, and withdraws a mistake" with test_tabs {
  play(() => {
    tab = open_lab().ann.open_tab("/")
    tab.click("Francis, 12 kW: untested")
    for efficiency in ["91.5", "19.5"] {
      tab.type("Efficiency (%)", efficiency)
      tab.click(role(:radio, "Smooth"))
      tab.click(role(:button, "Report"))
    }

    expect tab.texts(css(".verdict")) == ["Smooth, at 55.50% over 2 smooth runs."]
    tab.click(css(".run:first-child button"))
    tab.click("Withdraw")
    expect tab.texts(css(".verdict")) == ["Smooth, at 91.50% over 1 smooth run."]
    expect tab.texts(css(".run"))
      == ["Smooth 19.50% ann, now Withdrawn by ann, now", "Smooth 91.50% ann, now Withdraw"]

    tab.click("Higher level")
    expect tab.is_visible("Francis at 13 kW") and tab.count(css(".run")) == 0
    expect tab.has_text(css(".verdict"), "Untested")
  })
}

test "a report needs a possible efficiency, and a choice of smooth or rough" with test_tabs {
  play(() => {
    lab = open_lab()
    tab = lab.ann.open_tab("/?turbine={lab.francis}&power=12")
    tab.type("Efficiency (%)", "101")
    tab.click(role(:radio, "Rough"))
    tab.click(role(:button, "Report"))
    expect tab.is_visible("Enter a percentage above 0, and up to 100.")

    tab.click("Lower level")
    tab.type("Efficiency (%)", "90")
    tab.click(role(:button, "Report"))
    expect tab.count(css(".field-error")) == 1
    expect runs_at(lab.ann, lab.francis, each(11, 12)).is_empty()
  })
}

test "a leader's dismissal reaches an engineer who is looking at the level" with test_tabs {
  play(() => {
    lab = open_lab()
    lab.bo.send(rough(lab.francis, 12, 70))
    for _ in 0..3 { lab.ann.send(smooth(lab.francis, 12)) }
    address = "/?turbine={lab.francis}&power=12"
    (bench, office) = (lab.bo.open_tab(address), lab.leader.open_tab(address))
    expect bench.texts(css(".verdict")) == ["Rough. 1 report stands against 3 smooth runs."]
    expect bench.count(css(".run button")) == 0

    office.click("Dismiss bo's rough run")
    office.type("Reason", "A loose sensor")
    office.click("Dismiss")
    smooth_again = "Smooth, at 90.00% over 3 smooth runs."
    expect becomes_true(15s, () => bench.texts(css(".verdict")) == [smooth_again])
    expect bench.texts(css(".decision")) == ["Dismissed by Lab leader, now: A loose sensor"]
  })
}

test "the report screen saves a run for the turbine and the pressure that are chosen"
    with test_tabs {
  play(() => {
    lab = open_lab()
    tab = lab.ann.open_tab("/report")
    tab.type("Turbine", "Kaplan")
    tab.click("300 kPa")
    tab.type("Power (kW)", "16")
    tab.type("Efficiency (%)", "84.25")
    tab.click(role(:radio, "Rough"))
    tab.type("Note", "Knocking")
    tab.click("Report for Kaplan at 300 kPa")
    expect tab.is_visible("Kaplan runs from 5 to 15 kW, and not at 16 kW.")

    tab.type("Power (kW)", "6")
    tab.click("Report for Kaplan at 300 kPa")
    expect tab.texts(css(".counts")) == ["0 smooth · 10 untested · rough at 6 kW"]
    expect tab.value("Power (kW)") == "" and tab.is_focused("Power (kW)")
    saved = lab.bo.send(Server.runs.at_level(lab.kaplan, 300, 6))
    expect saved.map(run => "{run.author} {run.efficiency} {run.note}") == ["ann 84.25 Knocking"]
  })
}

test "a pasted sweep is only sent once every row can be read" with test_tabs {
  play(() => {
    lab = open_lab()
    tab = lab.ann.open_tab("/report?turbine={lab.francis}&pressure=200")
    tab.click("Paste from a spreadsheet")
    tab.type("Rows", "10,80,smooth\n12,81,shaky\n11,82,rough")
    expect tab.texts(css(".preview")) == ["Row 2: “shaky” should be smooth or rough."]
    expect tab.is_disabled("Report for Francis at 200 kPa")

    tab.type("Rows", "10,80,smooth\n12,81,rough\n11,82,rough")
    expect tab.texts(css(".preview")) == ["3 runs, with rough ones at 11–12 kW."]
    tab.click("Report for Francis at 200 kPa")
    expect tab.texts(css(".counts")) == ["1 smooth · 8 untested · rough at 11–12 kW"]
    expect tab.value("Rows") == ""
  })
}

test "a pasted fraction saves nothing, though the form for one run takes so little" with test_tabs {
  play(() => {
    lab = open_lab()
    tab = lab.ann.open_tab("/report?turbine={lab.francis}&pressure=200")
    tab.click("Paste from a spreadsheet")
    tab.type("Rows", "12,88,smooth\n13,0.87,rough")
    expect tab.has_text(css(".preview"), "Row 2: “0.87” may be a fraction.")
    expect tab.is_disabled("Report for Francis at 200 kPa")

    tab.type("Rows", "12,0.88%,rough\n12,1.01,smooth")
    tab.click("Report for Francis at 200 kPa")
    tab.click("One run")
    tab.type("Power (kW)", "12")
    tab.type("Efficiency (%)", "0.5")
    tab.click(role(:radio, "Smooth"))
    tab.click("Report for Francis at 200 kPa")
    expect runs_at(lab.bo, lab.francis, 12).map(run => "{run.efficiency} {run.smoothness.name}")
      == ["0.50 smooth", "1.01 smooth", "0.88 rough"]
    expect runs_at(lab.bo, lab.francis, 13).is_empty()
  })
}

test "a sweep isn't sent under a heading with other units" with test_tabs {
  play(() => {
    lab = open_lab()
    tab = lab.ann.open_tab("/report?turbine={lab.francis}&pressure=200")
    tab.click("Paste from a spreadsheet")
    tab.type("Rows", "Power (hp),Efficiency,Result\n12,88,smooth")
    expect tab.has_text(css(".preview"), "Row 1: the columns have to be Power (kW), Efficiency (%)")
    expect tab.is_disabled("Report for Francis at 200 kPa")

    tab.type("Rows", "Power (kW),Efficiency,Result\n12,88,smooth")
    tab.click("Report for Francis at 200 kPa")
    expect runs_at(lab.bo, lab.francis, 12).map(run => "{run.efficiency}") == ["88.00"]
  })
}

test "every pasted row is saved as it was typed, even where a level was run again" with test_tabs {
  play(() => {
    lab = open_lab()
    tab = lab.ann.open_tab("/report?turbine={lab.francis}&pressure=200")
    tab.click("Paste from a spreadsheet")
    tab.type("Rows", "12\t88.5\tsmooth\t\"ditto\n13\t87\trough\t\"")
    expect tab.count(css(".preview li")) == 2 and tab.is_disabled("Report for Francis at 200 kPa")

    tab.type("Rows", "12,80,smooth\n12,81.5,rough,Knocks\n12,80,smooth\n12,80,smooth")
    expect tab.texts(css(".preview")) == ["4 runs, with rough ones at 12 kW."]
    tab.click("Report for Francis at 200 kPa")
    saved = runs_at(lab.bo, lab.francis, 12).reversed()
    expect saved.map(run => "{run.efficiency},{run.smoothness.name},{run.note}")
      == ["80.00,smooth,", "81.50,rough,Knocks", "80.00,smooth,", "80.00,smooth,"]
  })
}

test "the level's form and a pasted sweep both report at the pressure that's chosen"
    with test_tabs {
  play(() => {
    lab = open_lab()
    lab.bo.send(smooth(lab.francis, 12))
    tab = lab.ann.open_tab("/report?turbine={lab.francis}&pressure=300")
    tab.click("Paste from a spreadsheet")
    tab.type("Rows", "12,81,smooth")
    tab.click("Report for Francis at 300 kPa")

    tab.click("Francis, 12 kW: smooth, 81.00%")
    tab.type("Efficiency (%)", "82")
    tab.click(role(:radio, "Rough"))
    tab.click(role(:button, "Report"))
    expect tab.texts(css(".run .number")) == ["82.00%", "81.00%"]
    expect runs_at(lab.ann, lab.francis, 12).map(run => run.author) == ["bo"]
  })
}

test "a pasted sweep outlasts a look at the other tab, and at a level's runs" with test_tabs {
  play(() => {
    lab = open_lab()
    tab = lab.ann.open_tab("/report?turbine={lab.francis}&pressure=200")
    tab.click("Paste from a spreadsheet")
    tab.type("Rows", "12,81,rough")
    tab.click("One run")
    tab.click("Paste from a spreadsheet")
    expect tab.value("Rows") == "12,81,rough"

    tab.click("Francis, 12 kW: untested")
    expect tab.texts(css(".level-sheet hgroup")) == ["Francis at 12 kW 200 kPa"]
    tab.click("Close")
    tab.click("Report for Francis at 200 kPa")
    expect runs_at(lab.bo, lab.francis, 12).size == 1
  })
}
