// Suggests how two turbines could share a load.
import server/backend { User }
import ../share/measures { Percent, Pressure, Smoothness }
import ./findings { are_true_verdicts, is_finding, is_safe }
import ./levels { Level, setting_of }
import ./next_tests { NextTest }
import ./pairs {
  best_pair, can_share, is_joint_efficiency, Pair, pairs_for, ranked, takes_less_water,
}
import ./records { Setting, Turbine }
import ./roles { Role }
import ./state { as_member, State }
import ./ticks { levels_in_service, ticked_turbines }
import ./totals { can_supply, Total }

// One turbine's part of a load.
pub data Share { turbine: Text, level: Level }

pub data Sharing { first: Share, second: Share, efficiency: Percent, smoothness: Smoothness }

// `checked` has every pair of tested levels that adds up to the total. The smooth ones come first,
// and then the more efficient.
pub data Answer { pressure: Pressure, total: Int, best: Sharing?, checked: List<Sharing> }

pub data Outlook { totals: List<Total> = [], next_tests: List<NextTest> = [] }

// `without` has the ids of any turbines that the person wants left out. There's no answer until
// they have asked for a total, and the lab has a pressure. This isn't a schedule's plan, but the
// query's name is its address, which stays for pages that are already open.
export query plan(
  user: User,
  db: State,
  pressure: Pressure?,
  without: List<Text>,
  total: Int?,
) -> Answer? {
  // Whatever the steps in between do, the saved runs bear out what's suggested.
  claim if succeeds and result is some(made) and made.best is some(best) {
    total == made.total
      and (pressure is none or pressure == made.pressure)
      and can_share(best.first.level, best.second.level, made.total)
      and is_safe(db, made.pressure, best.first.level.turbine_id, best.first.level.power)
      and is_safe(db, made.pressure, best.second.level.turbine_id, best.second.level.power)
      and is_true_sharing(db, made.pressure, without, best)
  }

  // Every member gets an answer, at any listed pressure.
  claim succeeds == (user.role >= Role.engineer.rank() and db.can_choose(pressure))
  claim if succeeds {
    result?.pressure == if total is none { none } else { db.chosen_pressure(pressure) }
  }

  // Nobody is told that there's no pair when there is one.
  claim if succeeds and result is some(made) {
    total == made.total
      and (made.best is not none) == has_safe_pair(db, made.pressure, without, made.total)
  }

  // No smooth pair is more efficient, by the means of the saved runs.
  claim if succeeds and result is some(made) and made.best is some(best) {
    every a: Level {
      every b: Level {
        if is_usable(db, made.pressure, without, a)
            and is_usable(db, made.pressure, without, b)
            and can_share(a, b, made.total) {
          not takes_less_water(a, b, best.first.level, best.second.level)
        }
      }
    }
  }

  // The pairs that are listed as checked are real, and none is missing.
  claim if succeeds and result is some(made) {
    every pair in made.checked {
      is_true_sharing(db, made.pressure, without, pair)
        and pair.first.level.power + pair.second.level.power == made.total
    }
  }

  claim if succeeds and result is some(made) {
    every pair: Pair {
      if is_usable(db, made.pressure, without, pair.first)
          and is_usable(db, made.pressure, without, pair.second)
          and pair.first.turbine_id < pair.second.turbine_id
          and pair.first.power + pair.second.power == made.total {
        any listed in made.checked {
          listed.first.level == pair.first and listed.second.level == pair.second
        }
      }
    }
  }

  member = as_member(user)
  (chosen, wanted) = (try db.choose_pressure(member, pressure), try total)
  turbines = ticked_turbines(db, member, :all_but(without))
  usable = levels_in_service(db, member, chosen, turbines)
  proof supply_the_safe_totals(db, chosen, without, usable)
  Answer {
    pressure: chosen,
    total: wanted,
    best: best_pair(usable, wanted).map(pair => Sharing(pair, turbines)),
    checked: ranked(pairs_for(usable, wanted)).map(pair => Sharing(pair, turbines)),
  }
}

// Every total that two of the turbines could reach, if all their levels were smooth.
export query outlook(user: User, db: State, pressure: Pressure?, without: List<Text>) -> Outlook {
  claim succeeds == (user.role >= Role.engineer.rank() and db.can_choose(pressure))

  // A total is a gap exactly when the saved runs have no smooth pair for it.
  claim if succeeds and db.chosen_pressure(pressure) is some(at) {
    every total in result.totals {
      (total.supply is :smooth(_)) == has_safe_pair(db, at, without, total.power)
    }
  }

  // No gap is hidden by being left off the chart.
  claim if succeeds and db.chosen_pressure(pressure) is not none {
    every power: Int {
      if is_within_reach(db, without, power) {
        any total in result.totals { total.power == power }
      }
    }
  }

  claim if succeeds {
    every i in 1..result.totals.size { result.totals[i].power == result.totals[i - 1].power + 1 }
  }

  // Nobody is sent to the wrong turbine for a test, or to a power that's outside its range.
  claim if succeeds {
    every next in result.next_tests {
      may_pair(db, without, next.turbine_id)
        and db.listed_turbine(next.turbine_id) is some(turbine)
        and next.is_on(turbine)
    }
  }

  member = as_member(user)
  chosen = db.choose_pressure(member, pressure) else return Outlook {}
  turbines = ticked_turbines(db, member, :all_but(without)).filter((_, it) => it.is_in_service)
  prove every id: Text {
    turbines.get(id) == if may_pair(db, without, id) { db.listed_turbine(id) } else { none }
  }

  (least, most) = reach(turbines.values()) else return Outlook {}
  usable = levels_in_service(db, member, chosen, turbines)
  proof supply_the_safe_totals(db, chosen, without, usable)
  charted = totals.chart(usable, least, most)
  gaps = charted.filter(total => total.supply is not :smooth(_)).map(total => total.power)
  Outlook { totals: charted, next_tests: next_tests.pick(turbines, usable, gaps) }
}

// The least and the most that two of these turbines can give together.
fn reach(turbines: [Turbine]) -> (Int, Int)? {
  claim every j in 0..turbines.size {
    every i in 0..j {
      result is some((least, most))
        and least <= turbines[i].lowest + turbines[j].lowest
        and turbines[i].highest + turbines[j].highest <= most
    }
  }

  [lowest, next_lowest, ..] = turbines.map(turbine => turbine.lowest).sorted() else return none
  [.., next_highest, highest] = turbines.map(turbine => turbine.highest).sorted() else return none
  (lowest + next_lowest, highest + next_highest)
}

// The turbine is listed, in service and ticked.
spec fn may_pair(db: State, without: [Text], turbine_id: Str) -> Bool {
  db.listed_turbine(turbine_id) is some(turbine)
    and turbine.is_in_service
    and not without.has(turbine_id)
}

spec fn is_usable(db: State, pressure: Pressure, without: [Text], level: Level) -> Bool {
  may_pair(db, without, level.turbine_id) and is_finding(db, pressure, level)
}

spec fn is_safe_to_pair(db: State, pressure: Pressure, without: [Text], setting: Setting) -> Bool {
  may_pair(db, without, setting.turbine_id)
    and is_safe(db, pressure, setting.turbine_id, setting.power)
}

// Whether the saved runs show that two turbines could supply this total without shaking.
spec fn has_safe_pair(db: State, pressure: Pressure, without: [Text], total: Int) -> Bool {
  any one: Setting {
    any other: Setting {
      one.turbine_id != other.turbine_id
        and one.power + other.power == total
        and is_safe_to_pair(db, pressure, without, one)
        and is_safe_to_pair(db, pressure, without, other)
    }
  }
}

// The usable levels can supply just those totals.
proof fn supply_the_safe_totals(db: State, pressure: Pressure, without: [Text], usable: [Level]) {
  require every level in usable { may_pair(db, without, level.turbine_id) }
  require every id: Text {
    if may_pair(db, without, id) { are_true_verdicts(db, pressure, id, usable) }
  }

  claim every total: Int {
    can_supply(usable, total) == has_safe_pair(db, pressure, without, total)
  }

  prove every level in usable {
    if level.smoothness is :smooth { is_safe_to_pair(db, pressure, without, setting_of(level)) }
  }
}

// Whether the ranges of two turbines could give this total.
spec fn is_within_reach(db: State, without: [Text], total: Int) -> Bool {
  any one: Text {
    any other: Text {
      one != other
        and may_pair(db, without, one)
        and may_pair(db, without, other)
        and db.listed_turbine(one) is some(a)
        and db.listed_turbine(other) is some(b)
        and a.lowest + b.lowest <= total <= a.highest + b.highest
    }
  }
}

// People go by the name, so it has to be that of the level's own turbine.
spec fn is_true_share(db: State, pressure: Pressure, without: [Text], share: Share) -> Bool {
  is_usable(db, pressure, without, share.level)
    and db.listed_turbine(share.level.turbine_id)?.name == share.turbine
}

spec fn is_true_sharing(db: State, pressure: Pressure, without: [Text], pair: Sharing) -> Bool {
  (a, b) = (pair.first.level, pair.second.level)
  is_true_share(db, pressure, without, pair.first)
    and is_true_share(db, pressure, without, pair.second)
    and a.turbine_id != b.turbine_id
    and (pair.smoothness is :smooth) == (a.smoothness is :smooth and b.smoothness is :smooth)
    and is_joint_efficiency(pair.efficiency, a, b)
}

pub fn Sharing.new(pair: Pair, turbines: Map<Text, Turbine>) -> Sharing {
  Sharing {
    first: Share(pair.first, turbines),
    second: Share(pair.second, turbines),
    efficiency: pair.efficiency(),
    smoothness: if pair.is_smooth() { :smooth } else { :rough },
  }
}

fn Share.new(level: Level, turbines: Map<Text, Turbine>) -> Share {
  turbine = turbines.get(level.turbine_id) else panic("only these turbines' levels are paired")
  Share { turbine: turbine.name, level }
}
