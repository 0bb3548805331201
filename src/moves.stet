// What the turbines pass through as they follow a plan, and what that costs. A plan has a pair for
// each step, or none where all the turbines are stopped, as they are before and after it.
import ../share/measures { Percent, Power }
import ../share/steps { Step }
import ./levels { is_rounded, Level }
import ./pairs { Pair }
import ./records { Turbine }

// One turbine's part in a move. `rough` has the levels that it passes, from the lowest up.
pub data Shift { turbine: Text, from: Int, to: Int, rough: List<Power>, untested_count: Int }

// It has a Shift for each turbine whose power changes.
pub data Move { shifts: List<Shift> }

// There's no efficiency if no step has a pair.
pub data Figures { rough_count: Int, start_count: Int, efficiency: Percent? }

// A stopped turbine is at 0 kW.
pub fn power_of(turbine_id: Str, running: Pair?) -> Int {
  pair = running else return 0
  if pair.first.turbine_id == turbine_id { return pair.first.power }
  if pair.second.turbine_id == turbine_id { pair.second.power } else { 0 }
}

// The move into each step, and then the last stop.
pub fn moves(turbines: Map<Text, Turbine>, levels: [Level], plan: [Pair?]) -> List<Move> {
  List.filled_by(plan.size + 1, i => {
    (from, to) = (pair_at(plan, i - 1), pair_at(plan, i))
    shifting = turbines.filter((id, _) => power_of(id, from) != power_of(id, to))
    Move { shifts: shifting.map((id, turbine) => Shift(id, turbine, levels, from, to)) }
  })
}

fn pair_at(plan: [Pair?], step: Int) -> Pair? { try plan.get(step) }

fn Shift.new(id: Str, turbine: Turbine, levels: [Level], from: Pair?, to: Pair?) -> Shift {
  (old_power, new_power) = (power_of(id, from), power_of(id, to))
  tested = levels.filter(level => level.turbine_id == id and is_passed(level, from, to))
  lowest = max(min(old_power, new_power) + 1, turbine.lowest)
  Shift {
    turbine: turbine.name,
    from: old_power,
    to: new_power,
    rough: tested.filter(level => level.smoothness is :rough).map(level => level.power),
    untested_count: max(old_power, new_power) - lowest - tested.size,
  }
}

fn is_passed(level: Level, from: Pair?, to: Pair?) -> Bool {
  (old_power, new_power) = (power_of(level.turbine_id, from), power_of(level.turbine_id, to))
  old_power < level.power < new_power or new_power < level.power < old_power
}

pub fn rough_passed(levels: [Level], from: Pair?, to: Pair?) -> Int {
  levels.count(level => level.smoothness is :rough and is_passed(level, from, to))
}

// How many rough levels are passed on the way from `from`, through the plan, to a stop.
pub spec fn rough_along(levels: [Level], from: Pair?, plan: [Pair?]) -> Int {
  if plan.is_empty() { return rough_passed(levels, from, none) }
  rough_passed(levels, from, plan[0]) + rough_along(levels, plan[0], plan[1..])
}

pub fn Figures.new(levels: [Level], steps: [Step], plan: [Pair?]) -> Figures {
  require plan.size == steps.size
  claim result.rough_count == rough_along(levels, none, plan)

  var rough_count = 0, start_count = 0, watt_minutes = 0, water = 0
  for i, running in plan {
    invariant rough_count + rough_along(levels, pair_at(plan, i - 1), plan[i..])
      == rough_along(levels, none, plan)

    from = pair_at(plan, i - 1)
    rough_count += rough_passed(levels, from, running)
    pair = running else continue
    start_count += [pair.first, pair.second].count(level => power_of(level.turbine_id, from) == 0)
    watt_minutes += 1_000 * steps[i].total * steps[i].minutes
    water += watts_taken(pair) * steps[i].minutes
  }

  Figures {
    rough_count: rough_count + rough_passed(levels, pair_at(plan, plan.size - 1), none),
    start_count,
    efficiency: if water > 0 {
      Percent.units(10_000 * watt_minutes).div(water, :half_up)
    } else {
      none
    },
  }
}

// The water's power. Each level's is rounded by itself.
pub fn watts_taken(pair: Pair) -> Int { watts_at(pair.first) + watts_at(pair.second) }

fn watts_at(level: Level) -> Int {
  // A kilowatt is 1,000 watts, and an efficiency's unit is a 10,000th.
  claim is_rounded(result, level.power * 1_000 * 10_000, level.efficiency.units)

  (20_000_000 * level.power + level.efficiency.units) / (2 * level.efficiency.units)
}
