// What happens between people: races, lost replies, old screens, people who leave, and crashes.
import calls { Seen }
import tasks
import test_tabs { css, role }
import server/scenarios { Call, kill, start, wait }
import ../share/measures { Measurement }
import ./account { signed_in }
import ./lab { decision, open_lab, rough, runs_at, smooth }
import ./main { play }
import ./people { invited }
import ./planner
import ./pressures
import ./runs { Action }
import ./schedule_lab { add_day, approval, day, new_steps, open_tested_lab, plan_words, shown }
import ./schedules
import ./sweep_lab { first_rows, open_pasted_lab, paste, standing, sweeps_of, taking_back }
import ./turbines

with scenarios

// Sends the calls at once, in many orders. After each, `judge` gets their statuses.
fn race(racers: [Call], judge: fn([Int])) {
  simulate(only: [], () => judge(tasks.map_index(racers.size, i => racers[i].send().status())))
}

fn has_one_winner(statuses: [Int]) -> Bool {
  statuses.count(it => it == 200) == 1 and statuses.all(it => it < 500)
}

test "a rough report that arrives as another is dismissed still stands" {
  play(() => {
    lab = open_lab()
    for run in [smooth(lab.kaplan, 10), smooth(lab.francis, 15), rough(lab.francis, 15)] {
      lab.ann.send(run)
    }

    racers = [
      lab.leader.new_call(decision(:dismiss, runs_at(lab.leader, lab.francis, 15)[0])),
      lab.bo.new_call(rough(lab.francis, 15)),
      lab.ann.new_call(smooth(lab.francis, 15)),
    ]
    race(racers, statuses => {
      expect statuses == [200, 200, 200]

      answer = lab.ann.send(Server.planner.plan(200, [], 25)) else panic("a total was asked for")
      expect answer.best is none
      expect answer.checked.map(
        it => "{it.first.level.smooth_count} to {it.first.level.rough_count}"
      ) == ["2 to 1"]
    })
  })
}

test "of three people who set a run aside at once, exactly one does" {
  play(() => {
    (lab, (deputy, _)) = (open_lab(), invited("deputy", :leader))
    lab.ann.send(smooth(lab.francis, 15))
    run = runs_at(lab.ann, lab.francis, 15)[0]
    racers = [
      lab.leader.new_call(decision(:dismiss, run)),
      deputy.new_call(decision(:dismiss, run)),
      lab.ann.new_call(decision(:withdraw, run)),
    ]
    race(racers, statuses => {
      expect has_one_winner(statuses)
      expect runs_at(lab.bo, lab.francis, 15)[0].decisions.size == 1
    })
  })
}

test "a turbine is removed or gets its first run, but not both" {
  play(() => {
    lab = open_lab()
    listed = lab.leader.send(Server.turbines.list())[0]
    racers = [
      lab.leader.new_call(Server.turbines.remove(Seen.of(listed))),
      lab.ann.new_call(rough(lab.francis, 15)),
    ]
    race(racers, statuses => { expect has_one_winner(statuses) })
  })
}

test "of two leaders who demote or disable each other at once, one is still a leader" {
  play(() => {
    ((cy, cy_id), (di, di_id)) = (invited("cy", :leader), invited("di", :leader))
    racers = [
      cy.new_call(Server.people.set_role(di_id, :engineer)),
      di.new_call(
        each(Server.people.set_role(cy_id, :engineer), Server.people.set_disabled(cy_id, true))
      ),
    ]
    race(racers, statuses => {
      expect has_one_winner(statuses)
      expect [cy, di].count(it => it.post_call(Server.people.list()).status() == 200) == 1
    })
  })
}

test "a run is saved once, whatever the network does" with test_tabs {
  play(() => {
    lab = open_lab()
    tab = lab.ann.open_tab("/?turbine={lab.francis}&power=15")
    tab.type("Efficiency (%)", "90")
    tab.click(role(:radio, "Rough"))
    tab.set_network(each(:lost_request(1), :lost_reply(1), :repeat(5s)))
    tab.click(role(:button, "Report"))
    wait(45s)
    expect runs_at(lab.bo, lab.francis, 15).size == 1 and tab.value("Efficiency (%)") == ""
  })
}

test "a sweep is saved whole and once, even if the server crashes or its disk fails" {
  play(() => {
    lab = open_lab()
    sweep = [14, 15].map(power => Measurement { power, efficiency: 90, smoothness: :rough })
    reporting = Server.runs.report_sweep(lab.francis, 200, sweep)
    same_call = lab.ann.with_header("idempotency-key", "first-sweep")
    _ = simulate(() => same_call.post_call(reporting))
    same_call.send(reporting)
    expect [14, 15].all(power => runs_at(lab.bo, lab.francis, power).size == 1)
  })
}

test "a leader whose dialog is out of date is told, and doesn't undo a restoring" with test_tabs {
  play(() => {
    (lab, (deputy, _)) = (open_lab(), invited("deputy", :leader))
    lab.ann.send(rough(lab.francis, 15))
    tab = lab.leader.open_tab("/?turbine={lab.francis}&power=15")
    tab.click("Dismiss ann's rough run")
    tab.type("Reason", "A loose sensor")
    for action in [Action.dismiss, Action.restore] {
      deputy.send(decision(action, runs_at(deputy, lab.francis, 15)[0]))
    }

    tab.click("Dismiss")
    expect tab.has_text(css("body"), "changed since")
    expect runs_at(lab.ann, lab.francis, 15)[0].status is :standing
  })
}

test "a rough report outlasts a restart, a year, and its author's place in the lab" {
  play(() => {
    (lab, (cy, cy_id)) = (open_lab(), invited("cy"))
    for run in [smooth(lab.kaplan, 10), smooth(lab.francis, 15)] { lab.ann.send(run) }
    cy.send(rough(lab.francis, 15))
    lab.leader.send(Server.people.set_role(cy_id, :waiting))
    expect cy.send(smooth(lab.francis, 16)) fails e and e.code == "waiting"
    lab.leader.send(Server.people.set_disabled(cy_id, true))

    kill()
    start([])
    wait(8760h)
    ann = signed_in("ann")
    expect ann.send(Server.planner.plan(200, [], 25)) is some(answer) and answer.best is none
    expect runs_at(ann, lab.francis, 15).map(run => run.author) == ["cy", "ann"]
  })
}

// ## Sweeps

test "of two requests to take a sweep back and a dismissal at once, exactly one is saved" {
  play(() => {
    lab = open_pasted_lab()
    request = taking_back(sweeps_of(lab.ann, lab.kaplan)[0])
    dismissal = decision(:dismiss, runs_at(lab.leader, lab.kaplan, 12)[0])
    racers = [lab.leader.new_call(dismissal), lab.ann.new_call(request), lab.ann.new_call(request)]
    race(racers, statuses => {
      expect has_one_winner(statuses)
      expect [7, 10, 12].map(power => runs_at(lab.bo, lab.kaplan, power)[0].status.name).join(" ")
        == if statuses[0] == 200 {
          "standing standing dismissed"
        } else {
          "withdrawn withdrawn withdrawn"
        }
    })
  })
}

test "the same rows that are pasted as a sweep is taken back are a new sweep, and stand" {
  play(() => {
    lab = open_pasted_lab()
    request = taking_back(sweeps_of(lab.ann, lab.kaplan)[0])
    racers = [lab.ann.new_call(request), lab.ann.new_call(paste(lab.kaplan, first_rows()))]
    race(racers, statuses => {
      expect statuses == [200, 200] and standing(lab.ann, lab.kaplan) == ["3 of 3", "0 of 3"]
    })
  })
}

test "a sweep is taken back whole and once, even if the server crashes or its disk fails" {
  play(() => {
    lab = open_pasted_lab()
    request = taking_back(sweeps_of(lab.ann, lab.kaplan)[0])
    same_call = lab.ann.with_header("idempotency-key", "taking-back")
    _ = simulate(() => same_call.post_call(request))
    expect standing(lab.ann, lab.kaplan)[0] is "3 of 3" | "0 of 3"
    expect same_call.send(request) == 3
    expect [7, 10, 12].all(power => runs_at(lab.bo, lab.kaplan, power)[0].decisions.size == 1)
  })
}

// ## Schedules

test "an approval that races a rough report never leaves the rough level on offer" {
  play(() => {
    (lab, _) = open_tested_lab()
    id = add_day(lab)
    racers = [lab.leader.new_call(approval(lab, id)), lab.bo.new_call(rough(lab.kaplan, 10))]
    race(racers, statuses => {
      schedule = shown(lab.ann, id)
      expect statuses[1] == 200
      expect "{statuses[0]} {schedule.listed.stage.label}: {plan_words(schedule)}" is "200 On hold: F12 + K6, K10 rough, F12 + K6"
        | "400 Draft: F12 + K6, F16 + K6, F12 + K6"
    })
  })
}

test "of two approvals and two edits at once, exactly one is saved" {
  play(() => {
    ((lab, _), (deputy, _)) = (open_tested_lab(), invited("deputy", :leader))
    id = add_day(lab)
    racers = [
      lab.ann.new_call(new_steps(lab.ann, id, "20,60")),
      lab.leader.new_call(new_steps(lab.ann, id, "24,60")),
      lab.leader.new_call(approval(lab, id)),
      deputy.new_call(approval(lab, id)),
    ]
    race(racers, statuses => {
      schedule = shown(lab.bo, id)
      expect has_one_winner(statuses)
      expect "{statuses.find(200) else -1} {schedule.approval?.by else "draft"} {schedule.steps[0].step.total}" is "0 draft 20"
        | "1 draft 24" | "2 Lab leader 18" | "3 deputy 18"
    })
  })
}

test "a pressure is removed or gets its first schedule, but not both" {
  play(() => {
    lab = open_lab()
    listed = lab.leader.send(Server.pressures.list())[1]
    racers = [
      lab.leader.new_call(Server.pressures.remove(Seen.of(listed))),
      lab.ann.new_call(Server.schedules.add(day(lab, pressure: 300))),
    ]
    race(racers, statuses => { expect has_one_winner(statuses) })
  })
}
