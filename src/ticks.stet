// The turbines that someone has ticked, and the levels that a pair on them may use. Share and the
// schedules both choose their pairs from these.
import ../share/measures { Pressure }
import ./findings { are_true_verdicts, is_finding, is_safe, levels_at }
import ./levels { is_in_order, Level }
import ./records { Turbine }
import ./state { Member, State }

// By turbine id. Share ticks a turbine that's listed later, and a schedule doesn't.
pub type Ticks = all_but(List<Text>) | only(List<Text>)

fn Ticks.has(self, turbine_id: Str) -> Bool {
  match self {
    :all_but(ids) => not ids.has(turbine_id)
    :only(ids) => ids.has(turbine_id)
  }
}

// Those that are listed, even if they're out of service, since a schedule still names them.
pub fn ticked_turbines(db: State, member: Member, ticks: Ticks) -> Map<Text, Turbine> {
  claim every id: Text {
    result.get(id) == if ticks.has(id) { db.listed_turbine(id) } else { none }
  }

  db.all_turbines(member).filter((id, _) => ticks.has(id))
}

// The tested levels of those of these turbines that are in service.
pub fn levels_in_service(
  db: State,
  member: Member,
  pressure: Pressure,
  turbines: Map<Text, Turbine>,
) -> List<Level> {
  claim is_in_order(result)
  claim every level: Level {
    result.has(level)
      == (turbines.get(level.turbine_id)?.is_in_service == true and is_finding(db, pressure, level))
  }

  claim every level in result {
    if level.smoothness is :smooth { is_safe(db, pressure, level.turbine_id, level.power) }
  }

  claim every id, turbine in turbines {
    if turbine.is_in_service { are_true_verdicts(db, pressure, id, result) }
  }

  levels_at(db, member, pressure)
    .filter(level => turbines.get(level.turbine_id)?.is_in_service == true)
}
