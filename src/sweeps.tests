import extra/data_table { Query }
import server/scenarios { anonymous, kill, start, wait }
import ./account { joined }
import ./lab { decision, runs_at, smooth, suggested }
import ./main { play }
import ./people { invited }
import ./runs { Action, ShownDecision }
import ./schedule_lab { add_day, approval, plan_words, shown }
import ./sweep_lab {
  first_rows, kaplan_levels, open_pasted_lab, paste, rough_row, smooth_row, standing, sweeps_of,
  taking_back,
}
import ./logbook

with scenarios

test "a sweep is listed only for its author, at its turbine and its pressure" {
  play(() => {
    lab = open_pasted_lab()
    expect standing(lab.ann, lab.kaplan) == ["3 of 3"]
    expect standing(lab.ann, lab.francis).is_empty()
    expect standing(lab.ann, lab.kaplan, 300).is_empty()
    expect standing(lab.bo, lab.kaplan).is_empty() and standing(lab.leader, lab.kaplan).is_empty()
    for outsider in [joined("wyn"), anonymous()] {
      expect outsider.send(Server.sweeps.own(lab.kaplan, 200)) fails _
    }
  })
}

test "every paste is a sweep of its own, and a run that's entered by itself is in none" {
  play(() => {
    lab = open_pasted_lab()
    lab.ann.send(paste(lab.kaplan, first_rows()))
    lab.ann.send(smooth(lab.kaplan, 7))
    wait(1h)
    lab.ann.send(paste(lab.kaplan, [smooth_row(9)]))
    expect standing(lab.ann, lab.kaplan) == ["1 of 1", "3 of 3", "3 of 3"]
    expect sweeps_of(lab.ann, lab.kaplan).map(it => it.saved_at)
      == (runs_at(lab.bo, lab.kaplan, 9) + runs_at(lab.bo, lab.kaplan, 10)[..2]).map(
        it => it.reported_at
      )
  })
}

test "a sweep's count of standing runs follows each decision on them" {
  play(() => {
    lab = open_pasted_lab()
    lab.ann.send(decision(:withdraw, runs_at(lab.ann, lab.kaplan, 10)[0]))
    lab.leader.send(decision(:dismiss, runs_at(lab.ann, lab.kaplan, 12)[0]))
    expect standing(lab.ann, lab.kaplan) == ["1 of 3"]
    lab.leader.send(decision(:restore, runs_at(lab.ann, lab.kaplan, 12)[0]))
    expect standing(lab.ann, lab.kaplan) == ["2 of 3"]
  })
}

// ## Taking one back

const with_sweep = "6 at 90.00, 7 at 95.00, 8 at 90.00, 10 at 85.00, 12 at 85.00"
const without_sweep = "6 at 90.00, 8 at 90.00, 10 at 80.00, 12 at 80.00"

test "a sweep that's taken back stops counting, and each run's history says why" {
  play(() => {
    lab = open_pasted_lab()
    expect kaplan_levels(lab) == with_sweep
    expect suggested(lab, 19) == "Francis 12 + Kaplan 7 at 84.94"
      and suggested(lab, 28) == "Francis 18 + Kaplan 10 at 88.15"

    wait(1h)
    expect lab.ann.send(taking_back(sweeps_of(lab.ann, lab.kaplan)[0], "Meant for 300 kPa")) == 3
    expect kaplan_levels(lab) == without_sweep
    expect suggested(lab, 19) == "no pair"
      and suggested(lab, 28) == "Francis 18 + Kaplan 10 at 86.15"
    for power in [7, 10, 12] {
      run = runs_at(lab.bo, lab.kaplan, power)[0]
      expect run.decisions.map(it => "{it.action.name} by {it.by}: {it.reason}")
        == ["withdraw by ann: Meant for 300 kPa"]
      expect 1h <= run.decisions[0].at - run.reported_at < 61m
    }

    logged = lab.bo.send(Server.logbook.page(Query { filter: "status:withdrawn", sort: "power" }))
    expect logged.rows.map(it => "{it.author} {it.power}") == ["ann 7", "ann 10", "ann 12"]
    expect standing(lab.ann, lab.kaplan) == ["0 of 3"]
    expect lab.ann.send(taking_back(sweeps_of(lab.ann, lab.kaplan)[0])) fails e
      and e.message == "That sweep has no smooth run that still stands."
  })
}

test "of a sweep that was pasted twice, either can be taken back and leave the other" {
  play(() => {
    (lab, which) = (open_pasted_lab(), each(0, 1))
    lab.ann.send(paste(lab.kaplan, first_rows()))
    expect kaplan_levels(lab).contains("10 at 86.67")
    expect lab.ann.send(taking_back(sweeps_of(lab.ann, lab.kaplan)[which])) == 3
    expect kaplan_levels(lab) == with_sweep
    expect standing(lab.ann, lab.kaplan)
      == if which == 0 { ["0 of 3", "3 of 3"] } else { ["3 of 3", "0 of 3"] }
  })
}

test "a run that was entered by itself outlasts its author's sweep" {
  play(() => {
    lab = open_pasted_lab()
    lab.ann.send(smooth(lab.kaplan, 7, 91))
    expect standing(lab.ann, lab.kaplan) == ["3 of 3"]
    expect lab.ann.send(taking_back(sweeps_of(lab.ann, lab.kaplan)[0])) == 3
    expect kaplan_levels(lab).contains("7 at 91.00")
      and suggested(lab, 19) == "Francis 12 + Kaplan 7 at 83.73"
  })
}

test "a run that was already set aside stays as it is" {
  play(() => {
    lab = open_pasted_lab()
    lab.ann.send(decision(:withdraw, runs_at(lab.ann, lab.kaplan, 10)[0]))
    lab.leader.send(decision(:dismiss, runs_at(lab.ann, lab.kaplan, 12)[0]))
    (withdrawn, dismissed) = (runs_at(lab.bo, lab.kaplan, 10), runs_at(lab.bo, lab.kaplan, 12))
    expect lab.ann.send(taking_back(sweeps_of(lab.ann, lab.kaplan)[0])) == 1
    expect runs_at(lab.bo, lab.kaplan, 10) == withdrawn and withdrawn[0].decisions.size == 1
    expect runs_at(lab.bo, lab.kaplan, 12) == dismissed

    lab.leader.send(decision(:restore, dismissed[0]))
    expect standing(lab.ann, lab.kaplan) == ["1 of 3"]
    expect lab.ann.send(taking_back(sweeps_of(lab.ann, lab.kaplan)[0])) == 1
  })
}

test "a sweep's rough reports still stand, even if its author is a leader" {
  play(() => {
    lab = open_pasted_lab()
    author = if each(false, true) { lab.leader } else { lab.bo }
    author.send(paste(lab.kaplan, [smooth_row(9), rough_row(10)]))
    expect author.send(taking_back(sweeps_of(author, lab.kaplan)[0])) == 1
    expect kaplan_levels(lab) == "6 at 90.00, 7 at 95.00, 8 at 90.00, 10 rough, 12 at 85.00"
    expect suggested(lab, 28) == "Francis 16 + Kaplan 12 at 87.79"

    left = sweeps_of(author, lab.kaplan)[0]
    expect (left.standing_count, left.withdrawable_count) == (1, 0)
    expect author.send(taking_back(left)) fails e and e.kind is :invalid
    expect runs_at(lab.ann, lab.kaplan, 10)[0].decisions.is_empty()
  })
}

test "any decision on one of its runs outdates a sweep, even one that has been undone" {
  play(() => {
    lab = open_pasted_lab()
    lab.ann.send(paste(lab.kaplan, [smooth_row(5), smooth_row(9), rough_row(11)]))
    var seen = copy sweeps_of(lab.ann, lab.kaplan)[..1]
    for (action, power) in [(Action.dismiss, 11), (:restore, 11), (:withdraw, 9)] {
      decider = if action is :withdraw { lab.ann } else { lab.leader }
      decider.send(decision(action, runs_at(lab.bo, lab.kaplan, power)[0]))
      for sweep in seen {
        expect lab.ann.send(taking_back(sweep)) fails e and e.code == "changed_elsewhere"
      }

      seen.push(sweeps_of(lab.ann, lab.kaplan)[0])
    }

    // A decision on a run of another sweep doesn't.
    lab.leader.send(decision(:dismiss, runs_at(lab.bo, lab.kaplan, 7)[0]))
    expect standing(lab.ann, lab.kaplan) == ["2 of 3", "2 of 3"]
    expect lab.ann.send(taking_back(seen[3])) == 1
  })
}

test "only its author takes a sweep back, and only while they're in the lab" {
  play(() => {
    (lab, (cy, cy_id)) = (open_pasted_lab(), invited("cy"))
    request = taking_back(sweeps_of(lab.ann, lab.kaplan)[0])
    for other in [lab.bo, lab.leader, joined("wyn")] {
      expect other.send(request) fails e and e.kind is :forbidden
    }

    expect anonymous().post_call(request).status() == 401
    expect standing(lab.ann, lab.kaplan) == ["3 of 3"]

    cy.send(paste(lab.kaplan, [smooth_row(9)]))
    own_request = taking_back(sweeps_of(cy, lab.kaplan)[0])
    lab.leader.send(Server.people.set_role(cy_id, :waiting))
    expect cy.send(own_request) fails e and e.code == "waiting"
    expect runs_at(lab.bo, lab.kaplan, 9)[0].status is :standing
  })
}

test "an approved schedule doesn't stop a sweep from being taken back, and goes on hold" {
  play(() => {
    lab = open_pasted_lab()
    id = add_day(lab, "19,60")
    lab.leader.send(approval(lab, id))
    expect lab.ann.send(taking_back(sweeps_of(lab.ann, lab.kaplan)[0])) == 3
    schedule = shown(lab.bo, id)
    expect schedule.listed.stage is :on_hold and plan_words(schedule) == "K7 untested"
  })
}

test "a sweep of 1,000 runs outlasts a restart, and is taken back" {
  play(() => {
    lab = open_pasted_lab()
    lab.ann.send(paste(lab.kaplan, List.filled(1_000, smooth_row(8))))
    kill()
    start([])
    expect standing(lab.ann, lab.kaplan) == ["1000 of 1000", "3 of 3"]
    expect lab.ann.send(taking_back(sweeps_of(lab.ann, lab.kaplan)[0])) == 1_000
    expect runs_at(lab.bo, lab.kaplan, 8).filter(it => it.status is :standing).map(it => it.author)
      == ["bo"]
  })
}
