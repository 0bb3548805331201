// A member's pasted sweeps. A sweep has no row of its own, and is the runs that have its id.
import server/backend { User }
import ../share/measures { Pressure }
import ./records { Run }
import ./state { as_member, Member, State }

pub data ShownSweep { key id: Text, saved_at: Moment, run_count: Int, standing_count: Int }

// The caller's sweeps for a turbine and a pressure, newest first.
export query own(user: User, db: State, turbine_id: Text, pressure: Pressure) -> List<ShownSweep> {
  member = as_member(user)
  var by_sweep = Map<Text, List<Run>>()
  for run in take db.own_pasted_runs(member, turbine_id, pressure) {
    id = run.report.sweep_id else panic("a pasted run is in a sweep")
    by_sweep.get_or_insert(id, []).push(run)
  }

  by_sweep.map((id, runs) => shown_sweep(id, runs)).reversed()
}

fn shown_sweep(id: Str, runs: [Run]) -> ShownSweep {
  ShownSweep {
    id,
    saved_at: runs[0].report.reported_at,
    run_count: runs.size,
    standing_count: runs.count(run => run.stands()),
  }
}
