// What the lab knows at one pressure, which is what the map draws.
import server/backend { User }
import ../share/measures { Pressure }
import ./levels { Level, tested_levels }
import ./state { as_member, State }
import ./turbines { Details }

// `levels` has those that have been tested, from the lowest power up.
pub data TurbineSurvey { key id: Text, details: Details, levels: List<Level> }

pub data Survey { pressure: Pressure, turbines: List<TurbineSurvey> }

// Returns none if no pressure has been listed yet.
export query at_pressure(user: User, db: State, asked: Pressure?) -> Survey? {
  member = as_member(user)
  pressure = try db.choose_pressure(member, asked)
  tested = tested_levels(db.runs_at(member, pressure), pressure)
  Survey {
    pressure,
    turbines: db.all_turbines(member).map((id, turbine) => TurbineSurvey {
      id,
      details: Details(turbine),
      levels: tested.filter(level => level.turbine_id == id),
    }),
  }
}
