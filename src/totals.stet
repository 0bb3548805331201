// Works out which totals a smooth pair can supply, and why the rest are gaps.
import ../share/measures { Percent }
import ./levels { Level }
import ./pairs { can_share, Pair }

pub type Supply =
  | smooth(best_efficiency: Percent)
  | rough     // Some tested pairs add up to it, but each has a rough level.
  | untested  // No tested pair adds up to it.

pub data Total { power: Int, supply: Supply }

pub spec fn can_supply(levels: [Level], total: Int) -> Bool {
  any a in levels {
    any b in levels { can_share(a, b, total) }
  }
}

// Each whole total from `first` to `last`.
pub fn chart(levels: [Level], first: Size, last: Size) -> List<Total> {
  require first <= last
  claim result.size == last - first + 1
  claim every i in 0..result.size {
    result[i].power == first + i
      and (result[i].supply is :smooth(_)) == can_supply(levels, first + i)
  }

  (best, tested) = (best_efficiencies(levels), tested_totals(levels))
  List.filled_by(last - first + 1, i => Total {
    power: first + i,
    supply: match best.get(first + i) {
      some(efficiency) => :smooth(efficiency)
      none => if tested.has(first + i) { :rough } else { :untested }
    },
  })
}

// By total, for those that a smooth pair can supply.
fn best_efficiencies(levels: [Level]) -> Map<Int, Percent> {
  claim every total: Int { result.has(total) == can_supply(levels, total) }

  var best = Map<Int, Percent>()
  for done, first in levels {
    invariant every total: Int {
      best.has(total) == any a in levels[..done] {
        any b in levels { can_share(a, b, total) }
      }
    }

    add_pairs_with(first, levels, edit best)
  }

  best
}

fn add_pairs_with(first: Level, levels: [Level], edit best: Map<Int, Percent>) {
  claim every total: Int {
    best.has(total) == ((old best).has(total) or any b in levels { can_share(first, b, total) })
  }

  for done, second in levels {
    invariant every total: Int {
      best.has(total)
        == ((old best).has(total) or any b in levels[..done] { can_share(first, b, total) })
    }

    pair = Pair { first, second }
    if first.turbine_id == second.turbine_id or not pair.is_smooth() { continue }
    power = first.power + second.power
    best[power] = max(best.get(power) else 0, pair.efficiency())
  }
}

fn tested_totals(levels: [Level]) -> Set<Int> {
  var found = Set<Int>()
  for first in levels {
    for second in levels {
      if first.turbine_id < second.turbine_id { found.add(first.power + second.power) }
    }
  }

  found
}
