// What the lab knows at one pressure, which is what the map draws.
import server/backend { User }
import ../share/measures { Pressure, Smoothness }
import ./findings { are_true_verdicts, is_finding, levels_at, says }
import ./levels { is_in_order, Level }
import ./roles { Role }
import ./state { as_member, State }
import ./turbines { Details }

// `levels` has those that have been tested, from the lowest power up.
pub data TurbineSurvey { key id: Text, details: Details, levels: List<Level> }

pub data Survey { pressure: Pressure, turbines: List<TurbineSurvey> }

// Returns none if no pressure has been listed yet.
export query at_pressure(user: User, db: State, asked: Pressure?) -> Survey? {
  // Every member gets a map of any listed pressure, and nobody else gets one.
  claim succeeds == (user.role >= Role.engineer.rank() and db.can_choose(asked))
  claim if succeeds { result?.pressure == db.chosen_pressure(asked) }

  // Every turbine is on the map, and none is made up.
  claim if succeeds and result is some(survey) {
    every id: Text {
      (db.listed_turbine(id) is not none) == any shown in survey.turbines { shown.id == id }
    }
  }

  claim if succeeds and result is some(survey) {
    every shown in survey.turbines { is_true_to_runs(db, survey.pressure, shown) }
  }

  member = as_member(user)
  pressure = try db.choose_pressure(member, asked)
  tested = levels_at(db, member, pressure)
  Survey {
    pressure,
    turbines: db.all_turbines(member).map((id, turbine) => TurbineSurvey {
      id,
      details: Details(turbine),
      levels: levels_on(id, tested),
    }),
  }
}

fn levels_on(turbine_id: Str, levels: [Level]) -> List<Level> {
  claim every level: Level {
    result.has(level) == (level.turbine_id == turbine_id and levels.has(level))
  }

  claim if is_in_order(levels) { is_in_order(result) }
  claim every power: Int {
    every smoothness: Smoothness {
      says(result, turbine_id, power, smoothness) == says(levels, turbine_id, power, smoothness)
    }
  }

  levels.filter(level => level.turbine_id == turbine_id)
}

spec fn is_true_to_runs(db: State, pressure: Pressure, shown: TurbineSurvey) -> Bool {
  db.listed_turbine(shown.id) is some(turbine)
    and shown.details.name == turbine.name
    and shown.details.lowest == turbine.lowest
    and shown.details.highest == turbine.highest
    and shown.details.is_in_service == turbine.is_in_service
    and is_in_order(shown.levels)
    and (every level: Level {
      shown.levels.has(level) == (level.turbine_id == shown.id and is_finding(db, pressure, level))
    })
    and are_true_verdicts(db, pressure, shown.id, shown.levels)
}
