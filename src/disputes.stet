// The levels that the lab's runs disagree about, which are the ones that a leader should look at.
import server/backend { User }
import ../share/measures { Pressure }
import ./findings { is_finding, levels_at }
import ./levels { Level }
import ./runs { runs_at_level, ShownRun }
import ./state { as_member, Member, State }

// `reports` are the rough ones that stand, newest first.
pub data Dispute { turbine: Text, pressure: Pressure, level: Level, reports: List<ShownRun> }

// Those with the most smooth runs come first.
export query list(user: User, db: State) -> List<Dispute> {
  // A leader dismisses by what this shows, so its name and its counts have to be the level's own.
  claim if succeeds {
    every dispute in result {
      is_finding(db, dispute.pressure, dispute.level)
        and db.listed_turbine(dispute.level.turbine_id)?.name == dispute.turbine
    }
  }

  member = as_member(user)
  found = disputed_levels(db, member).map(((pressure, level)) => Dispute {
    turbine: db.turbine(member, level.turbine_id).name,
    pressure,
    level,
    reports: runs_at_level(db, member, level.turbine_id, pressure, level.power)
      .filter(run => run.smoothness is :rough and run.status is :standing),
  })

  found.sorted_by(dispute => -dispute.level.smooth_count)
}

export query count(user: User, db: State) -> Int { disputed_levels(db, as_member(user)).size }

fn disputed_levels(db: State, member: Member) -> List<(Pressure, Level)> {
  claim every (pressure, level) in result { is_finding(db, pressure, level) }

  var found = List<(Pressure, Level)>()
  for pressure, _ in db.all_pressures(member) {
    for level in levels_at(db, member, pressure) {
      if level.rough_count > 0 and level.smooth_count > 0 { found.push((pressure, level)) }
    }
  }

  found
}
