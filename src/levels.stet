// Pools the lab's runs into one verdict for each level that has been tested.
import ../share/measures { Efficiency, Percent, Power, Pressure, Smoothness }
import ./records { Run }

// One turbine at one power, with what its standing runs say. A level that has none is untested, and
// has no Level.
pub data Level {
  turbine_id: Text,
  power: Power,
  smoothness: Smoothness,
  efficiency: Efficiency,  // the mean
  smooth_count: Int,
  rough_count: Int,
}

// Whether some run that stands found this turbine smooth, or rough, at this pressure and power.
pub spec fn is_reported(
  runs: [Run],
  pressure: Pressure,
  turbine_id: Str,
  power: Int,
  smoothness: Smoothness,
) -> Bool {
  any run in runs {
    run.stands()
      and run.report.pressure == pressure
      and run.report.turbine_id == turbine_id
      and run.report.power == power
      and run.report.smoothness == smoothness
  }
}

// The levels that have been tested at this pressure, in order of turbine and then power.
pub fn tested_levels(runs: [Run], pressure: Pressure) -> List<Level> {
  // One rough report is enough to make a level rough, however many smooth ones it has.
  claim every level in result {
    (level.smoothness is :rough)
      == is_reported(runs, pressure, level.turbine_id, level.power, :rough)
  }

  // No level is made up, and none is left out.
  claim every level in result {
    is_reported(runs, pressure, level.turbine_id, level.power, level.smoothness)
  }

  claim every run in runs {
    if run.stands() and run.report.pressure == pressure {
      any level in result {
        level.turbine_id == run.report.turbine_id and level.power == run.report.power
      }
    }
  }

  var levels = tallies(runs, pressure).map((place, tally) => Level {
    turbine_id: place.0,
    power: place.1,
    smoothness: if tally.rough_count > 0 { :rough } else { :smooth },
    efficiency: tally.mean_efficiency(),
    smooth_count: tally.smooth_count,
    rough_count: tally.rough_count,
  })

  levels.sort_by(level => (level.turbine_id[..], level.power))
  levels
}

data Tally { smooth_count: Size = 0, rough_count: Size = 0, efficiency_sum: Percent = 0 }

// By turbine id and power.
type Tallies = Map<(Text, Power), Tally>

fn Tally.mean_efficiency(self) -> Efficiency {
  mean = @efficiency_sum.div(@smooth_count + @rough_count, :half_up)
  Efficiency.of(mean) else panic("a mean is between the least and the greatest")
}

fn tallies(runs: [Run], pressure: Pressure) -> Tallies {
  claim are_tallied(runs, pressure, result)

  var found = Tallies()
  for done, run in runs {
    invariant are_tallied(runs[..done], pressure, found)

    report = run.report
    if not run.stands() or report.pressure != pressure { continue }
    place = (report.turbine_id, report.power)
    var tally = found.get(place) else Tally {}
    tally.efficiency_sum += report.efficiency
    match report.smoothness {
      :smooth => tally.smooth_count += 1
      :rough => tally.rough_count += 1
    }

    found[place] = tally
  }

  found
}

spec fn are_tallied(runs: [Run], pressure: Pressure, found: Tallies) -> Bool {
  (every place, tally in found {
    (tally.rough_count > 0) == is_reported(runs, pressure, place.0, place.1, :rough)
      and (tally.smooth_count > 0) == is_reported(runs, pressure, place.0, place.1, :smooth)
      and tally.rough_count + tally.smooth_count > 0
  })
    and every run in runs {
      if run.stands() and run.report.pressure == pressure {
        found.has((run.report.turbine_id, run.report.power))
      }
    }
}
