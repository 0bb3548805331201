// What the saved runs say at one pressure. Map, Share, Disputes and the schedules all start here.
import ../share/measures { Pressure, Smoothness }
import ./levels { is_in_order, Level, standing_at, sums_up, tested_levels }
import ./records { Run }
import ./state { Member, State }

// Whether this level has been tested, and its verdict, counts and mean are those of the saved runs.
pub spec fn is_finding(db: State, pressure: Pressure, level: Level) -> Bool {
  sums_up(level, db.saved_runs(), pressure)
}

// Someone has run this level smoothly at this pressure, and no rough report stands against it.
pub spec fn is_safe(db: State, pressure: Pressure, turbine_id: Str, power: Int) -> Bool {
  db.has_report(pressure, turbine_id, power, :smooth)
    and not db.has_report(pressure, turbine_id, power, :rough)
}

// Whether these levels give one turbine the right verdict at every power. That's the spec's rule,
// in words that don't depend on how runs are counted.
pub spec fn are_true_verdicts(
  db: State,
  pressure: Pressure,
  turbine_id: Str,
  levels: [Level],
) -> Bool {
  every power: Int {
    says(levels, turbine_id, power, :smooth) == is_safe(db, pressure, turbine_id, power)
      and says(levels, turbine_id, power, :rough)
        == db.has_report(pressure, turbine_id, power, :rough)
  }
}

pub spec fn says(levels: [Level], turbine_id: Str, power: Int, smoothness: Smoothness) -> Bool {
  any level in levels {
    level.turbine_id == turbine_id and level.power == power and level.smoothness == smoothness
  }
}

pub fn levels_at(db: State, member: Member, pressure: Pressure) -> List<Level> {
  claim every level: Level { result.has(level) == is_finding(db, pressure, level) }
  claim is_in_order(result)
  claim every turbine_id: Text { are_true_verdicts(db, pressure, turbine_id, result) }

  runs = db.runs_at(member, pressure)
  prove every level: Level {
    sums_up(level, runs, pressure) == is_finding(db, pressure, level)
  } by {
    other_pressures_do_not_count(db.saved_runs(), pressure, level.turbine_id, level.power)
  }

  tested_levels(runs, pressure)
}

proof fn other_pressures_do_not_count(
  runs: [Run],
  pressure: Pressure,
  turbine_id: Str,
  power: Int,
) {
  claim standing_at(
    runs.filter(run => run.report.pressure == pressure),
    pressure,
    turbine_id,
    power,
  ) == standing_at(runs, pressure, turbine_id, power)
}
