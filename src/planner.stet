// Suggests how two turbines could share a load.
import server/backend { User }
import ../share/measures { Percent, Pressure, Smoothness }
import ./levels { Level, tested_levels }
import ./next_tests { NextTest }
import ./pairs { best_pair, can_share, Pair, pairs_for }
import ./records { Turbine }
import ./state { as_member, Member, State }
import ./totals { Total }

// One turbine's part of a load.
pub data Share { turbine: Text, level: Level }

pub data Sharing { first: Share, second: Share, efficiency: Percent, smoothness: Smoothness }

// `checked` has every pair of tested levels that adds up to the total. The smooth ones come first,
// and then the more efficient.
pub data Plan { pressure: Pressure, total: Int, best: Sharing?, checked: List<Sharing> }

pub data Outlook { totals: List<Total> = [], next_tests: List<NextTest> = [] }

// `without` has the ids of any turbines that the person wants left out. There's no plan until they
// have asked for a total, and the lab has a pressure.
export query plan(
  user: User,
  db: State,
  pressure: Pressure?,
  without: List<Text>,
  total: Int?,
) -> Plan? {
  // Whatever the steps in between do, the saved runs bear out what's suggested.
  claim if succeeds and result is some(made) and made.best is some(best) {
    total == made.total
      and (pressure is none or pressure == made.pressure)
      and can_share(best.first.level, best.second.level, made.total)
      and is_safe(db, made.pressure, best.first.level)
      and is_safe(db, made.pressure, best.second.level)
  }

  member = as_member(user)
  (chosen, wanted) = (try db.choose_pressure(member, pressure), try total)
  turbines = turbines_to_pair(db, member, without)
  usable = usable_levels(db, member, chosen, turbines)
  Plan {
    pressure: chosen,
    total: wanted,
    best: best_pair(usable, wanted).map(pair => Sharing(pair, turbines)),
    checked: ranked(pairs_for(usable, wanted)).map(pair => Sharing(pair, turbines)),
  }
}

// Every total that two of the turbines could reach, if all their levels were smooth.
export query outlook(user: User, db: State, pressure: Pressure?, without: List<Text>) -> Outlook {
  member = as_member(user)
  chosen = db.choose_pressure(member, pressure) else return Outlook {}
  turbines = turbines_to_pair(db, member, without)
  (least, most) = reach(turbines.values()) else return Outlook {}
  usable = usable_levels(db, member, chosen, turbines)
  charted = totals.chart(usable, least, most)
  gaps = charted.filter(total => total.supply is not :smooth(_)).map(total => total.power)
  Outlook { totals: charted, next_tests: next_tests.pick(turbines, usable, gaps) }
}

// The least and the most that two of these turbines can give together.
fn reach(turbines: [Turbine]) -> (Int, Int)? {
  [lowest, next_lowest, ..] = turbines.map(turbine => turbine.lowest).sorted() else return none
  [.., next_highest, highest] = turbines.map(turbine => turbine.highest).sorted() else return none
  (lowest + next_lowest, highest + next_highest)
}

// Someone has run this level smoothly at this pressure, and no rough report stands against it.
spec fn is_safe(db: State, pressure: Pressure, level: Level) -> Bool {
  db.has_report(pressure, level.turbine_id, level.power, :smooth)
    and not db.has_report(pressure, level.turbine_id, level.power, :rough)
}

fn turbines_to_pair(db: State, member: Member, without: [Text]) -> Map<Text, Turbine> {
  db.all_turbines(member).filter((id, turbine) => turbine.is_in_service and not without.has(id))
}

fn usable_levels(
  db: State,
  member: Member,
  pressure: Pressure,
  turbines: Map<Text, Turbine>,
) -> List<Level> {
  claim every level in result {
    if level.smoothness is :smooth { is_safe(db, pressure, level) }
  }

  tested = tested_levels(db.runs_at(member, pressure), pressure)
  tested.filter(level => turbines.has(level.turbine_id))
}

fn ranked(take found: List<Pair>) -> List<Pair> {
  found.sort_with((a, b) => {
    if a.is_smooth() == b.is_smooth() { a.takes_less_water_than(b) } else { a.is_smooth() }
  })

  found
}

fn Sharing.new(pair: Pair, turbines: Map<Text, Turbine>) -> Sharing {
  Sharing {
    first: Share(pair.first, turbines),
    second: Share(pair.second, turbines),
    efficiency: pair.efficiency(),
    smoothness: if pair.is_smooth() { :smooth } else { :rough },
  }
}

fn Share.new(level: Level, turbines: Map<Text, Turbine>) -> Share {
  turbine = turbines.get(level.turbine_id) else panic("only these turbines' levels are paired")
  Share { turbine: turbine.name, level }
}
