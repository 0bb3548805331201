// Reporting and deciding on the server. map_screen.tests and report_screen.tests use the page.
import calls { Edit }
import test_tabs { css }
import server/scenarios
import ./lab { decision, Lab, open_lab, rough, runs_at, smooth }
import ./main { play }
import ./planner
import ./survey
import ./pressures { ListedPressure }
import ./turbines { Details, ListedTurbine }

with scenarios

test "a run has to be at a listed pressure, and within its turbine's range" {
  play(() => {
    lab = open_lab()
    for power in [10, 20] { lab.ann.send(smooth(lab.francis, power)) }
    expect lab.ann.send(rough(lab.francis, 21)) fails e
      and e.message == "Francis runs from 10 to 20 kW, and not at 21 kW."
    expect lab.ann.send(rough(lab.francis, 9)) fails e and e.kind is :invalid
    expect lab.ann.send(rough(lab.francis, 15, pressure: 250)) fails e
      and e.message == "The lab isn't studying 250 kPa."
    expect lab.ann.send(rough("pelton", 15)) fails e and e.kind is :not_found
  })
}

test "a sweep with one bad run saves none of them" {
  play(() => {
    lab = open_lab()
    sweep = [20, 21].map(power => Measurement { power, efficiency: 90, smoothness: :smooth })
    expect lab.ann.send(Server.runs.report_sweep(lab.francis, 200, sweep)) fails e
      and e.kind is :invalid
    expect runs_at(lab.ann, lab.francis, 20).is_empty()
  })
}

test "each person is offered just the decisions that the server allows them" {
  play(() => {
    lab = open_lab()
    cases: List<(Smoothness, Text, List<Action>)> = [
      (:smooth, "ann", [:withdraw]),
      (:rough, "ann", []),
      (:smooth, "bo", []),
      (:rough, "bo", []),
      (:smooth, "leader", [:dismiss]),
      (:rough, "leader", [:dismiss]),
    ]
    for (smoothness, name, allowed) in cases {
      person = match name {
        "ann" => lab.ann
        "bo" => lab.bo
        else => lab.leader
      }

      for action in Action.all {
        lab.ann.send(Server.runs.report(lab.francis, 200, Measurement {
          power: 15,
          efficiency: 90,
          smoothness,
        }))

        run = copy runs_at(person, lab.francis, 15)[0]
        expect run.allowed == allowed
        expect allowed.has(action)
          != (person.send(decision(action, run)) fails e and e.kind is :forbidden)
      }
    }
  })
}

test "a dismissal takes a reason, and stays on record when the run is restored" {
  play(() => {
    lab = open_lab()
    lab.ann.send(rough(lab.francis, 15))
    newest = runs_at(lab.leader, lab.francis, 15)[0]
    expect lab.leader.send(decision(:dismiss, newest, " ")) fails e and e.field == "reason"
    lab.leader.send(decision(:dismiss, newest))

    dismissed = runs_at(lab.ann, lab.francis, 15)[0]
    expect dismissed.status is :dismissed
    expect lab.ann.send(decision(:restore, dismissed)) fails e and e.kind is :forbidden
    lab.leader.send(decision(:restore, dismissed, "It shook again"))

    restored = runs_at(lab.bo, lab.francis, 15)[0]
    expect restored.status is :standing
    expect restored.decisions.map(it => it.reason) == ["A loose sensor", "It shook again"]

    // The run stands as it did at first, but a dismissal from back then mustn't undo the restoring.
    expect lab.leader.send(decision(:dismiss, newest)) fails e and e.code == "changed_elsewhere"
  })
}

test "a withdrawn run can't be restored, but its author can report it afresh" with test_tabs {
  play(() => {
    lab = open_lab()
    for run in [smooth(lab.francis, 15), smooth(lab.kaplan, 10)] { lab.ann.send(run) }
    lab.ann.send(decision(:withdraw, runs_at(lab.ann, lab.francis, 15)[0]))

    office = lab.leader.open_tab("/?turbine={lab.francis}&power=15")
    expect office.texts(css(".run"))
      == ["Smooth 90.00% ann, now Withdrawn by ann, now: A loose sensor"]
    withdrawn = runs_at(lab.leader, lab.francis, 15)[0]
    expect lab.leader.send(decision(:restore, withdrawn)) fails e and e.kind is :forbidden
    expect runs_at(lab.leader, lab.francis, 15) == [withdrawn]
    expect lab.bo.send(Server.planner.plan(200, [], 25)) is some(answer) and answer.best is none

    lab.ann.send(smooth(lab.francis, 15))
    best = lab.bo.send(Server.planner.plan(200, [], 25))?.best else panic("there's a smooth pair")
    expect (best.first.level.power, best.second.level.power) == (15, 10) and best.efficiency == 90
  })
}

test "a leader can restore a run of their own that they dismissed, but not one that they withdrew" {
  play(() => {
    Lab { leader, francis, .. } = open_lab()
    for power in [15, 16] { leader.send(smooth(francis, power)) }
    leader.send(decision(:withdraw, runs_at(leader, francis, 15)[0]))
    leader.send(decision(:dismiss, runs_at(leader, francis, 16)[0]))
    expect leader.send(decision(:restore, runs_at(leader, francis, 15)[0])) fails e
      and e.kind is :forbidden

    leader.send(decision(:restore, runs_at(leader, francis, 16)[0]))
    map = leader.send(Server.survey.at_pressure(200)) else panic("it's a listed pressure")
    expect map.turbines[0].levels.map(it => "{it.power} {it.smoothness.name}") == ["16 smooth"]

    leader.send(decision(:withdraw, runs_at(leader, francis, 16)[0]))
    expect leader.send(decision(:restore, runs_at(leader, francis, 16)[0])) fails e
      and e.kind is :forbidden
  })
}

test "a range can only leave out a run that has been set aside, which then can't be restored" {
  play(() => {
    lab = open_lab()
    lab.ann.send(rough(lab.francis, 20))
    wide = Details { name: "Francis", lowest: 10, highest: 20 }
    narrowing = Server.turbines.change(lab.francis, Edit.of(wide, Details { ..wide, highest: 19 }))
    expect lab.leader.send(narrowing) fails e
      and e.message == "A run at 20 kW still stands, so the range has to include it."

    lab.leader.send(decision(:dismiss, runs_at(lab.leader, lab.francis, 20)[0]))
    _ = lab.leader.send(narrowing)
    expect lab.leader.send(decision(:restore, runs_at(lab.leader, lab.francis, 20)[0])) fails e
      and e.message == "Francis runs from 10 to 19 kW, and not at 20 kW."
  })
}

test "a turbine or a pressure that has runs can't be removed" {
  play(() => {
    lab = open_lab()
    lab.ann.send(rough(lab.francis, 15))
    turbine = lab.leader.send(Server.turbines.list())[0]
    expect lab.leader.send(Server.turbines.remove(Seen.of(turbine))) fails e
      and e.message.starts_with("That turbine has runs")
    pressure = lab.leader.send(Server.pressures.list())[0]
    expect lab.leader.send(Server.pressures.remove(Seen.of(pressure))) fails e
      and e.message == "200 kPa has runs, so it has to stay on the list."
  })
}
