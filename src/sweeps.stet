// Listing a member's pasted sweeps, and taking one back. A sweep has no row of its own, and is the
// runs that have its id.
import calls { Seen }
import server/backend { Tx, User }
import ../share/measures { Pressure, Remark }
import ./records { Run }
import ./state { as_member, Member, State }

// What taking a sweep back rests on. Decisions are only ever added, so their count over all its
// runs tells whether a screen is out of date, even if a run has been dismissed and restored since.
pub data SweepVersion { id: Text, decision_count: Int }

pub data ShownSweep {
  version: SweepVersion,
  saved_at: Moment,
  run_count: Int,
  standing_count: Int,
  withdrawable_count: Int,  // The other runs that stand are rough reports.
}

// The caller's sweeps for a turbine and a pressure, newest first.
export query own(user: User, db: State, turbine_id: Text, pressure: Pressure) -> List<ShownSweep> {
  member = as_member(user)
  var by_sweep = Map<Text, List<Run>>()
  for run in take db.own_pasted_runs(member, turbine_id, pressure) {
    id = run.report.sweep_id else panic("a pasted run is in a sweep")
    by_sweep.get_or_insert(id, []).push(run)
  }

  by_sweep.map((id, runs) => shown_sweep(member, id, runs)).reversed()
}

fn shown_sweep(member: Member, id: Str, runs: [Run]) -> ShownSweep {
  ShownSweep {
    version: SweepVersion { id, decision_count: runs.sum(run => run.decisions.size) },
    saved_at: runs[0].report.reported_at,
    run_count: runs.size,
    standing_count: runs.count(run => run.stands()),
    withdrawable_count: runs.count(run => member.refusal(:withdraw, run) is none),
  }
}

// Withdraws each of the sweep's runs that its author could withdraw by itself, and returns how
// many. That leaves its rough reports, which stand until a leader dismisses them.
export mutation take_back(
  user: User,
  edit db: State,
  edit tx: Tx,
  seen: Seen<SweepVersion>,
  reason: Remark,
) -> Int {
  member = as_member(user)
  id = seen.value.id
  rows = db.own_sweep(member, id)
  seen.check_unchanged(SweepVersion { id, decision_count: rows.sum(row => row.1.decisions.size) })

  withdrawable = rows.filter(row => member.refusal(:withdraw, row.1) is none)
  if withdrawable.is_empty() {
    fail calls.invalid("That sweep has no smooth run that still stands.")
  }

  for (run_id, _) in withdrawable { db.decide(member, tx, run_id, :withdraw, reason) }
  withdrawable.size
}
