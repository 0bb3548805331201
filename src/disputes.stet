// The levels that the lab's runs disagree about, which are the ones that a leader should look at.
import server/backend { User }
import ../share/measures { Power, Pressure }
import ./findings { is_finding, levels_at }
import ./levels { Level }
import ./runs { shown_run, ShownRun }
import ./state { as_member, Member, State }

// `reports` are the rough ones that stand, newest first.
pub data Dispute { turbine: Text, pressure: Pressure, level: Level, reports: List<ShownRun> }

// A turbine's id, a pressure and a power.
type OperatingPoint = (Text, Pressure, Power)

// Those with the most smooth runs come first.
export query list(user: User, db: State) -> List<Dispute> {
  // A leader dismisses by what this shows, so its name and its counts have to be the level's own.
  claim if succeeds {
    every dispute in result {
      is_finding(db, dispute.pressure, dispute.level)
        and db.listed_turbine(dispute.level.turbine_id)?.name == dispute.turbine
    }
  }

  // Nor is a run from anywhere else listed under it, to be dismissed by mistake.
  claim if succeeds {
    every dispute in result {
      point = (dispute.level.turbine_id, dispute.pressure, dispute.level.power)
      every shown in dispute.reports { is_rough_at(db, shown.id, point) }
    }
  }

  member = as_member(user)
  reports = rough_reports(db, member)
  found = disputed_levels(db, member).map(((pressure, level)) => Dispute {
    turbine: db.turbine(member, level.turbine_id).name,
    pressure,
    level,
    reports: (reports.get((level.turbine_id, pressure, level.power))
      else panic("a disputed level has a rough report")).reversed(),
  })

  found.sorted_by(dispute => -dispute.level.smooth_count)
}

export query count(user: User, db: State) -> Int { disputed_levels(db, as_member(user)).size }

fn disputed_levels(db: State, member: Member) -> List<(Pressure, Level)> {
  claim every (pressure, level) in result { is_finding(db, pressure, level) }

  var found = List<(Pressure, Level)>()
  for pressure, _ in db.all_pressures(member) {
    for level in levels_at(db, member, pressure) {
      if level.rough_count > 0 and level.smooth_count > 0 { found.push((pressure, level)) }
    }
  }

  found
}

// Those that stand, oldest first. This reads the runs just once, since a lab can have as many
// disputes as it has levels.
fn rough_reports(db: State, member: Member) -> Map<OperatingPoint, List<ShownRun>> {
  claim every point, reports in result {
    every shown in reports { is_rough_at(db, shown.id, point) }
  }

  var found = Map<OperatingPoint, List<ShownRun>>()
  for id, run in db.all_runs(member) {
    if run.report.smoothness is :smooth or not run.stands() { continue }
    point = (run.report.turbine_id, run.report.pressure, run.report.power)
    found.get_or_insert(point, []).push(shown_run(db, member, id, run))
  }

  found
}

spec fn is_rough_at(db: State, run_id: Str, point: OperatingPoint) -> Bool {
  db.saved_run(run_id) is some(run)
    and run.stands()
    and run.report.smoothness is :rough
    and run.report.turbine_id == point.0
    and run.report.pressure == point.1
    and run.report.power == point.2
}
