// Finds the ways for two turbines to share a load, and the most efficient of those that are smooth.
import ../share/measures { Percent }
import ./levels { is_rounded, Level }

pub data Pair { first: Level, second: Level }

pub fn Pair.is_smooth(self) -> Bool {
  @first.smoothness is :smooth and @second.smoothness is :smooth
}

// Each level takes in its power divided by its efficiency. This is the sum of those two, kept as a
// fraction so that rounding can never decide between two pairs.
data Intake { top: Int, bottom: Int }

fn Pair.intake(self) -> Intake {
  (first_units, second_units) = (@first.efficiency.units, @second.efficiency.units)
  Intake {
    top: @first.power * second_units + @second.power * first_units,
    bottom: first_units * second_units,
  }
}

pub fn Pair.takes_less_water_than(self, other: Pair) -> Bool {
  claim result == takes_less_water(@first, @second, other.first, other.second)

  (mine, theirs) = (@intake(), other.intake())
  mine.top * theirs.bottom < theirs.top * mine.bottom
}

// The power that the pair gives, over the power that it takes in, rounded for people to read.
pub fn Pair.efficiency(self) -> Percent {
  claim is_joint_efficiency(result, @first, @second)

  intake = @intake()
  Percent.units((@first.power + @second.power) * intake.bottom).div(intake.top, :half_up)
}

// Whether this is (a + b) / (a/ea + b/eb), to the nearest hundredth.
pub spec fn is_joint_efficiency(shown: Percent, a: Level, b: Level) -> Bool {
  (ea, eb) = (a.efficiency.units, b.efficiency.units)
  is_rounded(shown.units, (a.power + b.power) * ea * eb, a.power * eb + b.power * ea)
}

// Whether a/ea + b/eb < c/ec + d/ed, with both sides multiplied by all four efficiencies. Of two
// pairs that give the same total, the one that takes less water is the more efficient.
pub spec fn takes_less_water(a: Level, b: Level, c: Level, d: Level) -> Bool {
  (ea, eb) = (a.efficiency.units, b.efficiency.units)
  (ec, ed) = (c.efficiency.units, d.efficiency.units)
  (a.power * eb + b.power * ea) * (ec * ed) < (c.power * ed + d.power * ec) * (ea * eb)
}

pub spec fn can_share(a: Level, b: Level, total: Int) -> Bool {
  a.turbine_id != b.turbine_id
    and a.power + b.power == total
    and a.smoothness is :smooth
    and b.smoothness is :smooth
}

// Every pair of these levels on two turbines that adds up to `total`, whether it's smooth or not.
pub fn pairs_for(levels: [Level], total: Int) -> List<Pair> {
  claim every pair: Pair {
    result.has(pair)
      == (levels.has(pair.first)
        and levels.has(pair.second)
        and pair.first.turbine_id < pair.second.turbine_id
        and pair.first.power + pair.second.power == total)
  }

  if total < 0 { return [] }  // so that taking a power from it can't overflow
  at_power = by_power(levels)
  levels.flat_map(first => {
    levels_with(at_power, total - first.power)
      .filter(second => first.turbine_id < second.turbine_id)
      .map(second => Pair { first, second })
  })
}

fn levels_with(at_power: Map<Int, List<Level>>, power: Int) -> [Level] {
  at_power.get(power) else []
}

// A schedule asks for up to 96 totals, which is too many to try every two levels for each.
fn by_power(levels: [Level]) -> Map<Int, List<Level>> {
  claim every power: Int {
    every level: Level {
      levels_with(result, power).has(level) == (levels.has(level) and level.power == power)
    }
  }

  var found = Map<Int, List<Level>>()
  for level in levels { found.get_or_insert(level.power, []).push(level) }
  found
}

// The order that Share lists them in. Those that tie stay as `pairs_for` gave them.
pub fn ranked(take found: List<Pair>) -> List<Pair> {
  found.sort_with((a, b) => {
    if a.is_smooth() == b.is_smooth() { a.takes_less_water_than(b) } else { a.is_smooth() }
  })

  found
}

// The most efficient smooth pair that adds up to `total`.
pub fn best_pair(levels: [Level], total: Int) -> Pair? {
  claim if result is some(best) {
    levels.has(best.first) and levels.has(best.second) and can_share(best.first, best.second, total)
  }

  // There's an answer whenever any smooth pair would do, and none of them is better.
  claim every a in levels {
    every b in levels {
      if can_share(a, b, total) {
        result is some(best) and not takes_less_water(a, b, best.first, best.second)
      }
    }
  }

  candidates = pairs_for(levels, total).filter(pair => pair.is_smooth())
  found = thriftiest(candidates)

  // Two levels are listed just one way round, which makes no difference to the water they take.
  prove every a in levels {
    every b in levels {
      if can_share(a, b, total) {
        candidates.has(Pair { first: a, second: b }) or candidates.has(Pair { first: b, second: a })
      }
    }
  }

  found
}

// The first of the pairs that take the least water.
fn thriftiest(pairs: [Pair]) -> Pair? {
  claim if result is some(best) {
    pairs.has(best) and every pair in pairs { not pair.takes_less_water_than(best) }
  } else {
    pairs.is_empty()
  }

  var best = try pairs.first()
  for done, pair in pairs {
    invariant pairs.has(best)
    invariant every earlier in pairs[..done] { not earlier.takes_less_water_than(best) }

    if pair.takes_less_water_than(best) { best = pair }
  }

  best
}
