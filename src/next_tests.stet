// Picks the untested levels that would close the most gaps, if they turned out to be smooth.
import ./levels { Level }
import ./records { Turbine }

// `closes` has the totals that it would make possible, in rising order.
pub data NextTest { turbine_id: Text, turbine: Text, power: Int, closes: List<Int> }

pub spec fn NextTest.is_on(self, turbine: Turbine) -> Bool {
  @turbine == turbine.name and turbine.lowest <= @power <= turbine.highest
}

const most_to_offer = 3

// Each pick is judged on the gaps that the earlier ones leave, so that they don't overlap.
pub fn pick(turbines: Map<Text, Turbine>, levels: [Level], gaps: [Int]) -> List<NextTest> {
  claim every next in result {
    turbines.get(next.turbine_id) is some(turbine) and next.is_on(turbine)
  }

  var picked = List<NextTest>(), open_gaps = Set.of(gaps)
  while picked.size < most_to_offer {
    best = candidates(turbines, levels, open_gaps).max_by(it => it.closes.size) else break
    for total in best.closes { open_gaps.swap_remove(total) }
    picked.push(best)
  }

  picked
}

fn candidates(turbines: Map<Text, Turbine>, levels: [Level], gaps: Set<Int>) -> List<NextTest> {
  claim every next in result {
    turbines.get(next.turbine_id) is some(turbine) and next.is_on(turbine)
  }

  var found = List<NextTest>()
  for turbine_id, turbine in turbines {
    own_levels = levels.filter(level => level.turbine_id == turbine_id)
    partners = partner_powers(levels, turbine_id)
    for power in turbine.lowest..=turbine.highest {
      if not is_worth_trying(own_levels, power) { continue }
      closes = partners.map(partner => power + partner).filter(total => gaps.has(total))
      if not closes.is_empty() {
        found.push(NextTest { turbine_id, turbine: turbine.name, power, closes })
      }
    }
  }

  found
}

// The powers at which some other turbine is smooth, once each and in rising order.
fn partner_powers(levels: [Level], turbine_id: Str) -> List<Int> {
  var powers = Set<Int>()
  for level in levels {
    if level.turbine_id != turbine_id and level.smoothness is :smooth { powers.add(level.power) }
  }

  powers.keys().sorted()
}

// Nobody is sent into the middle of a rough zone, which is likely to shake the rig for nothing.
// `levels` are one turbine's, in rising order.
fn is_worth_trying(levels: [Level], power: Int) -> Bool {
  next = levels.partition_point(level => level.power < power)
  (below, above) = (levels.get(next - 1), levels.get(next))
  above?.power != power and not (below?.smoothness == :rough and above?.smoothness == :rough)
}
