// Listing a member's pasted sweeps, and taking one back. A sweep has no row of its own, and is the
// runs that have its id.
import calls { Seen }
import server/backend { Tx, User }
import ../share/measures { Pressure, Remark }
import ./records { Decision, Run }
import ./roles { Role }
import ./state { as_member, Member, State }

// What taking a sweep back rests on. Decisions are only ever added, so their count over all its
// runs tells whether a screen is out of date, even if a run has been dismissed and restored since.
pub data SweepVersion { id: Text, decision_count: Int }

pub data ShownSweep {
  version: SweepVersion,
  saved_at: Moment,
  run_count: Int,
  standing_count: Int,
  withdrawable_count: Int,  // The other runs that stand are rough reports.
}

// The caller's sweeps for a turbine and a pressure, newest first.
export query own(user: User, db: State, turbine_id: Text, pressure: Pressure) -> List<ShownSweep> {
  member = as_member(user)
  var by_sweep = Map<Text, List<Run>>()
  for run in take db.own_pasted_runs(member, turbine_id, pressure) {
    id = run.report.sweep_id else panic("a pasted run is in a sweep")
    by_sweep.get_or_insert(id, []).push(run)
  }

  by_sweep.map((id, runs) => shown_sweep(member, id, runs)).reversed()
}

fn shown_sweep(member: Member, id: Str, runs: [Run]) -> ShownSweep {
  ShownSweep {
    version: SweepVersion { id, decision_count: runs.sum(run => run.decisions.size) },
    saved_at: runs[0].report.reported_at,
    run_count: runs.size,
    standing_count: runs.count(run => run.stands()),
    withdrawable_count: runs.count(run => member.refusal(:withdraw, run) is none),
  }
}

// Withdraws each of the sweep's runs that its author could withdraw by itself, and returns how
// many. That leaves its rough reports, which stand until a leader dismisses them.
export mutation take_back(
  user: User,
  edit db: State,
  edit tx: Tx,
  seen: Seen<SweepVersion>,
  reason: Remark,
) -> Int {
  spec its_runs = (old db).saved_sweep(seen.value.id).map(row => row.1)
  spec withdrawal = Decision { action: :withdraw, by_id: user.id, at: old tx.now, reason }

  claim succeeds
    == (user.role >= Role.engineer.rank()
      and its_runs.all(run => run.report.author_id == user.id)
      and its_runs.sum(run => run.decisions.size) == seen.value.decision_count
      and its_runs.any(run => is_standing_smooth(run)))

  claim if succeeds { result == its_runs.count(run => is_standing_smooth(run)) }

  // Each of its standing smooth runs is withdrawn, and its history says by whom, when and why.
  claim if succeeds {
    every run_id: Text {
      if (old db).saved_run(run_id) is some(was)
          and was.report.sweep_id == seen.value.id
          and is_standing_smooth(was) {
        adds(was, withdrawal, db.saved_run(run_id))
      }
    }
  }

  // Nobody loses a run that's someone else's, outside the sweep, rough or already set aside.
  claim every run_id: Text {
    db.saved_run(run_id) == (old db).saved_run(run_id)
      or ((old db).saved_run(run_id) is some(was)
        and was.report.author_id == user.id
        and was.report.sweep_id == seen.value.id
        and is_standing_smooth(was))
  }

  member = as_member(user)
  id = seen.value.id
  rows = db.own_sweep(member, id)
  seen.check_unchanged(SweepVersion { id, decision_count: rows.sum(row => row.1.decisions.size) })

  withdrawable = rows.filter(row => member.refusal(:withdraw, row.1) is none)
  if withdrawable.is_empty() {
    fail calls.invalid("That sweep has no smooth run that still stands.")
  }

  prove every j in 0..withdrawable.size {
    every i in 0..j { withdrawable[i].0 < withdrawable[j].0 }
  }

  prove every row in withdrawable {
    db.saved_run(row.0) == row.1
      and row.1.report.sweep_id == id
      and row.1.report.author_id == user.id
      and is_standing_smooth(row.1)
  }

  prove every run_id: Text {
    if db.saved_run(run_id) is some(was) and was.report.sweep_id == id and is_standing_smooth(was) {
      any row in withdrawable { row.0 == run_id }
    }
  }

  withdraw_all(edit db, member, tx, withdrawable, reason)
  withdrawable.size
}

fn withdraw_all(edit db: State, member: Member, tx: Tx, rows: [(Text, Run)], reason: Remark) {
  proved require every j in 0..rows.size {
    every i in 0..j { rows[i].0 < rows[j].0 }
  }

  proved require every row in rows {
    db.saved_run(row.0) == row.1
      and row.1.report.author_id == member.id
      and is_standing_smooth(row.1)
  }

  spec withdrawal = Decision { action: :withdraw, by_id: member.id, at: tx.now, reason }
  claim succeeds
  claim every row in rows { adds(row.1, withdrawal, db.saved_run(row.0)) }
  claim every id: Text {
    db.saved_run(id) == (old db).saved_run(id) or any row in rows { row.0 == id }
  }

  for done, (id, _) in rows {
    invariant every i in 0..done { adds(rows[i].1, withdrawal, db.saved_run(rows[i].0)) }
    invariant every i in done..rows.size { db.saved_run(rows[i].0) == rows[i].1 }
    invariant every other: Text {
      db.saved_run(other) == (old db).saved_run(other) or any row in rows { row.0 == other }
    }

    db.decide(member, tx, id, :withdraw, reason)
  }
}

// Whether the saved run's history is one longer than it was, and ends in this decision.
spec fn adds(was: Run, decision: Decision, saved: Run?) -> Bool {
  saved is some(now)
    and now.decisions.last() == decision
    and now.decisions.size == was.decisions.size + 1
}

// This shares nothing with the table in access.stet that it checks.
spec fn is_standing_smooth(run: Run) -> Bool { run.stands() and run.report.smoothness is :smooth }
