// Reporting runs, and withdrawing, dismissing or restoring them.
import calls { Seen }
import unicode
import server/backend { Tx, User }
import ../share/measures { Efficiency, Measurement, Power, Pressure, Remark, Smoothness, Sweep }
import ./account { name_of }
import ./records { Decision, Report, Run }
import ./roles { Role }
import ./state { as_member, Member, State }

pub type Action = records.Action
pub type Status = records.Status

// What a decision rests on. A run's report never changes, so its count of decisions tells whether
// a screen is out of date, even if the run has been dismissed and restored since.
pub data RunVersion { id: Text, decision_count: Int }

pub data ShownDecision { action: Action, by: Text, at: Moment, reason: Text }

pub data ShownRun {
  key id: Text,
  author: Text,
  reported_at: Moment,
  power: Power,
  efficiency: Efficiency,
  smoothness: Smoothness,
  note: Text,
  status: Status,
  decisions: List<ShownDecision>,
  allowed: List<Action>,  // what this member may do to it
}

pub fn shown_run(db: State, member: Member, id: Str, run: Run) -> ShownRun {
  Report { author_id, reported_at, power, efficiency, smoothness, note, .. } = run.report
  ShownRun {
    id,
    author: name_of(db, author_id),
    reported_at,
    power,
    efficiency,
    smoothness,
    note,
    status: run.status(),
    decisions: run.decisions.map(decision => ShownDecision {
      action: decision.action,
      by: name_of(db, decision.by_id),
      at: decision.at,
      reason: decision.reason,
    }),
    allowed: Action.all.filter(action => member.refusal(action, run) is none),
  }
}

// The runs at one level, newest first, whether or not they stand.
export query at_level(
  user: User,
  db: State,
  turbine_id: Text,
  pressure: Pressure,
  power: Power,
) -> List<ShownRun> {
  member = as_member(user)
  var found = List<ShownRun>()
  for id, run in db.runs_on(member, turbine_id) {
    if run.report.pressure == pressure and run.report.power == power {
      found.push(shown_run(db, member, id, run))
    }
  }

  found.reversed()
}

export mutation report(
  user: User,
  edit db: State,
  edit tx: Tx,
  turbine_id: Text,
  pressure: Pressure,
  measurement: Measurement,
) {
  // No member's report is turned away, if it's at a level that the lab lists.
  claim succeeds
    == (user.role >= Role.engineer.rank()
      and (old db).lists_level(turbine_id, pressure, measurement.power))

  // It's saved once, just as it was sent, and no other run comes or goes.
  claim if succeeds {
    every run: Run {
      db.copies_of(run)
        == (old db).copies_of(run)
          + if is_as_sent(run, user.id, old tx.now, turbine_id, pressure, measurement, none) {
            1
          } else {
            0
          }
    }
  }

  // So the level is rough on the map and to the planner, as soon as someone says so.
  claim if succeeds {
    db.has_report(pressure, turbine_id, measurement.power, measurement.smoothness)
  }

  add(edit db, edit tx, as_member(user), turbine_id, pressure, measurement, none)
}

// If any run is refused, none is saved.
export mutation report_sweep(
  user: User,
  edit db: State,
  edit tx: Tx,
  turbine_id: Text,
  pressure: Pressure,
  sweep: Sweep,
) {
  claim succeeds
    == (user.role >= Role.engineer.rank()
      and every sent in sweep { (old db).lists_level(turbine_id, pressure, sent.power) })

  // Each run is saved just as it was sent, and as often, all in one sweep. No other comes or goes.
  claim if succeeds {
    any id: Text {
      every run: Run {
        db.copies_of(run)
          == (old db).copies_of(run) + sweep.count(
            sent => is_as_sent(run, user.id, old tx.now, turbine_id, pressure, sent, id)
          )
      }
    }
  }

  claim if succeeds {
    every sent in sweep {
      db.has_report(pressure, turbine_id, sent.power, sent.smoothness)
    }
  }

  member = as_member(user)
  sweep_id = tx.new_id()
  for measurement in sweep {
    add(edit db, edit tx, member, turbine_id, pressure, measurement, sweep_id)
  }

  prove every run: Run {
    db.copies_of(run)
      == (old db).copies_of(run) + sweep.count(
        sent => is_as_sent(run, user.id, old tx.now, turbine_id, pressure, sent, sweep_id)
      )
  }
}

spec fn is_as_sent(
  run: Run,
  author_id: Str,
  now: Moment,
  turbine_id: Str,
  pressure: Pressure,
  sent: Measurement,
  sweep_id: Text?,
) -> Bool {
  run.decisions.is_empty()
    and run.report.author_id == author_id
    and run.report.reported_at == now
    and run.report.turbine_id == turbine_id
    and run.report.pressure == pressure
    and run.report.power == sent.power
    and run.report.efficiency == sent.efficiency
    and run.report.smoothness == sent.smoothness
    and run.report.note == sent.note
    and run.report.sweep_id == sweep_id
}

fn add(
  edit db: State,
  edit tx: Tx,
  member: Member,
  turbine_id: Str,
  pressure: Pressure,
  measurement: Measurement,
  sweep_id: Text?,
) {
  Measurement { power, efficiency, smoothness, note } = measurement
  db.add_run(member, tx.new_id(), Report {
    author_id: member.id,
    reported_at: tx.now,
    turbine_id,
    pressure,
    power,
    efficiency,
    smoothness,
    note,
    sweep_id,
  })
}

export mutation decide(
  user: User,
  edit db: State,
  edit tx: Tx,
  seen: Seen<RunVersion>,
  action: Action,
  reason: Remark,
) {
  claim succeeds
    == ((old db).saved_run(seen.value.id) is some(run)
      and run.decisions.size == seen.value.decision_count
      and may_decide(old db, user, action, run)
      and (action is :withdraw or not unicode.trim(reason).is_empty()))

  // The decision goes on the record of the run that was meant, and of no other.
  claim if succeeds {
    (old db).saved_run(seen.value.id) is some(was)
      and db.saved_run(seen.value.id) is some(now)
      and now.decisions.last() == Decision { action, by_id: user.id, at: old tx.now, reason }
      and now.decisions.size == was.decisions.size + 1
      and now.stands() == (action is :restore)
  }

  claim every other: Text {
    other == seen.value.id or db.saved_run(other) == (old db).saved_run(other)
  }

  member = as_member(user)
  id = seen.value.id
  seen.check_unchanged(RunVersion { id, decision_count: db.run(member, id).decisions.size })
  if action is not :withdraw and unicode.trim(reason).is_empty() {
    fail calls.invalid("Give a reason, for the lab's record.", field: "reason")
  }

  db.decide(member, tx, id, action, reason)
}

// This is from NOTES.md, and shares nothing with the table in access.stet that it checks.
spec fn may_decide(db: State, user: User, action: Action, run: Run) -> Bool {
  Report { author_id, turbine_id, pressure, power, smoothness, .. } = run.report
  (is_member, is_leader) = (user.role >= Role.engineer.rank(), user.role >= Role.leader.rank())
  match action {
    :withdraw => is_member and author_id == user.id and smoothness is :smooth and run.stands()
    :dismiss => is_leader and run.stands()
    :restore => is_leader
      and run.decisions.last()?.action == :dismiss
      and db.lists_level(turbine_id, pressure, power)
  }
}
