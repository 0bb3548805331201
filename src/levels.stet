// Pools the lab's runs into one verdict for each level that has been tested.
import ../share/measures { Efficiency, Percent, Power, Pressure, Smoothness }
import ./records { Run, Setting }

// One turbine at one power, with what its standing runs say. A level that has none is untested, and
// has no Level.
pub data Level {
  turbine_id: Text,
  power: Power,
  smoothness: Smoothness,
  efficiency: Efficiency,  // the mean
  smooth_count: Int,
  rough_count: Int,
}

pub fn setting_of(level: Level) -> Setting {
  Setting { turbine_id: level.turbine_id, power: level.power }
}

// Whether some run that stands found this turbine smooth, or rough, at this pressure and power.
pub spec fn is_reported(
  runs: [Run],
  pressure: Pressure,
  turbine_id: Str,
  power: Int,
  smoothness: Smoothness,
) -> Bool {
  any run in runs {
    run.stands()
      and run.report.pressure == pressure
      and run.report.turbine_id == turbine_id
      and run.report.power == power
      and run.report.smoothness == smoothness
  }
}

// The runs that stand on this turbine, at this pressure and power.
pub spec fn standing_at(runs: [Run], pressure: Pressure, turbine_id: Str, power: Int) -> [Run] {
  runs.filter(run => {
    run.stands()
      and run.report.pressure == pressure
      and run.report.turbine_id == turbine_id
      and run.report.power == power
  })
}

// Whether this level has been tested, and all that it says is true of its standing runs.
pub spec fn sums_up(level: Level, runs: [Run], pressure: Pressure) -> Bool {
  own = standing_at(runs, pressure, level.turbine_id, level.power)
  own.size > 0
    and level.smooth_count == own.count(run => run.report.smoothness is :smooth)
    and level.rough_count == own.count(run => run.report.smoothness is :rough)
    and (level.smoothness is :rough) == (level.rough_count > 0)
    and is_rounded(level.efficiency.units, own.sum(run => run.report.efficiency.units), own.size)
}

// Whether `shown` is the whole number that's nearest to top / bottom. A half is rounded up.
pub spec fn is_rounded(shown: Int, top: Int, bottom: Int) -> Bool {
  -bottom < 2 * (shown * bottom - top) <= bottom
}

// By turbine and then by power, with none repeated.
pub spec fn is_in_order(levels: [Level]) -> Bool {
  every j in 0..levels.size {
    every i in 0..j { comes_before(levels[i], levels[j]) }
  }
}

pub spec fn comes_before(a: Level, b: Level) -> Bool {
  a.turbine_id < b.turbine_id or (a.turbine_id == b.turbine_id and a.power < b.power)
}

// The levels that have been tested at this pressure, in order of turbine and then power.
pub fn tested_levels(runs: [Run], pressure: Pressure) -> List<Level> {
  // One rough report is enough to make a level rough, however many smooth ones it has.
  claim every level in result {
    (level.smoothness is :rough)
      == is_reported(runs, pressure, level.turbine_id, level.power, :rough)
  }

  // No level is made up, and none is left out.
  claim every level in result {
    is_reported(runs, pressure, level.turbine_id, level.power, level.smoothness)
  }

  claim every run in runs {
    if run.stands() and run.report.pressure == pressure {
      any level in result {
        level.turbine_id == run.report.turbine_id and level.power == run.report.power
      }
    }
  }

  // Each has the right counts and the right mean, and comes once.
  claim every level: Level { result.has(level) == sums_up(level, runs, pressure) }
  claim is_in_order(result)

  found = tallies(runs, pressure)
  var levels = found.map((setting, tally) => Level {
    turbine_id: setting.turbine_id,
    power: setting.power,
    smoothness: if tally.rough_count > 0 { :rough } else { :smooth },
    efficiency: tally.mean_efficiency(),
    smooth_count: tally.smooth_count,
    rough_count: tally.rough_count,
  })

  prove every level in levels { sums_up(level, runs, pressure) }
  prove every level: Level {
    if sums_up(level, runs, pressure) { levels.has(level) }
  } by {
    prove found.has(setting_of(level))
    prove any other in levels {
      other.turbine_id == level.turbine_id and other.power == level.power
    }

    prove every other in levels {
      if other.turbine_id == level.turbine_id and other.power == level.power { other == level }
    } by {
      one_summary(level, other, runs, pressure)
    }
  }

  prove levels.all_distinct(level => setting_of(level))

  levels.sort_with((a, b) => {
    if a.turbine_id == b.turbine_id { a.power < b.power } else { a.turbine_id < b.turbine_id }
  })

  prove levels.all_distinct(level => setting_of(level))
  levels
}

data Tally { smooth_count: Size = 0, rough_count: Size = 0, efficiency_sum: Percent = 0 }

type Tallies = Map<Setting, Tally>

fn Tally.mean_efficiency(self) -> Efficiency {
  proved require @has_mean()
  claim never panics
  claim is_rounded(result.units, @efficiency_sum.units, @smooth_count + @rough_count)

  mean = @efficiency_sum.div(@smooth_count + @rough_count, :half_up)
  Efficiency.of(mean) else panic("a mean is between the least and the greatest")
}

// It has a run, and each added from 0.01% to 100% to its sum.
spec fn Tally.has_mean(self) -> Bool {
  count = @smooth_count + @rough_count
  0 < count <= @efficiency_sum.units <= 10_000 * count
}

fn tallies(runs: [Run], pressure: Pressure) -> Tallies {
  claim are_tallied(runs, pressure, result)
  claim are_added_up(runs, pressure, result)

  var found = Tallies()
  for done, run in runs {
    invariant are_tallied(runs[..done], pressure, found)
    invariant are_added_up(runs[..done], pressure, found)

    report = run.report
    if not run.stands() or report.pressure != pressure { continue }
    setting = Setting { turbine_id: report.turbine_id, power: report.power }
    var tally = found.get(setting) else Tally {}
    tally.efficiency_sum += report.efficiency
    match report.smoothness {
      :smooth => tally.smooth_count += 1
      :rough => tally.rough_count += 1
    }

    found[setting] = tally
  }

  found
}

spec fn are_tallied(runs: [Run], pressure: Pressure, found: Tallies) -> Bool {
  (every setting, tally in found {
    (tally.rough_count > 0)
        == is_reported(runs, pressure, setting.turbine_id, setting.power, :rough)
      and (tally.smooth_count > 0)
        == is_reported(runs, pressure, setting.turbine_id, setting.power, :smooth)
      and tally.has_mean()
  })
    and every run in runs {
      if run.stands() and run.report.pressure == pressure {
        found.has(Setting { turbine_id: run.report.turbine_id, power: run.report.power })
      }
    }
}

spec fn are_added_up(runs: [Run], pressure: Pressure, found: Tallies) -> Bool {
  every setting: Setting {
    own = standing_at(runs, pressure, setting.turbine_id, setting.power)
    tally = found.get(setting) else Tally {}
    tally.smooth_count + tally.rough_count == own.size
      and tally.smooth_count == own.count(run => run.report.smoothness is :smooth)
      and tally.rough_count == own.count(run => run.report.smoothness is :rough)
      and tally.efficiency_sum.units == own.sum(run => run.report.efficiency.units)
  }
}

// The runs leave no choice of what a level says.
proof fn one_summary(a: Level, b: Level, runs: [Run], pressure: Pressure) {
  require sums_up(a, runs, pressure), sums_up(b, runs, pressure)
  require a.turbine_id == b.turbine_id, a.power == b.power
  claim a == b
}
