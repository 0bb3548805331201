// Chooses a pair for every step of a schedule, by what the whole of it costs.
//
// It works back from the last step, keeping the cheapest way to finish from each of a step's pairs.
// A step may have 15,000 of those, but moving costs the same for all that have the same turbines
// between the same rough levels. So only the best of each such group is tried.
part smoothest_proof

import ../share/steps { Step }
import ./levels { is_in_order, Level, setting_of }
import ./moves { rough_along, rough_passed, watts_taken }
import ./pairs { can_share, Pair, pairs_for, ranked }
import ./records { Setting }
import ./totals { can_supply }

// All that a move's cost depends on. `turbine` is a number, since it's compared so often.
data Place { turbine: Size, rough_below: Size }
data Stance { first: Place, second: Place }

type Places = Map<Setting, Place>

// In order of importance. The water is in watt-minutes.
data Cost { rough_count: Int = 0, start_count: Int = 0, water: Int = 0 }

Cost is Ordered

// The rest of a plan, which all the ways that end alike can share.
type Chain = end | link(pair: Pair?, rest: Frozen<Chain>)

// A way to finish the schedule. `stance` is that of its first step, or none if that's stopped, and
// `cost` leaves out the move into it.
data Way { stance: Stance? = none, cost: Cost = Cost {}, pairs: Frozen<Chain> }

// Each step has a smooth pair, written as Share lists it, unless there's none for its total.
pub spec fn is_plan(levels: [Level], steps: [Step], plan: [Pair?]) -> Bool {
  plan.size == steps.size and every i in 0..steps.size { suits(levels, steps[i].total, plan[i]) }
}

pub spec fn suits(levels: [Level], total: Int, running: Pair?) -> Bool {
  pair = running else return not can_supply(levels, total)
  levels.has(pair.first)
    and levels.has(pair.second)
    and pair.first.turbine_id < pair.second.turbine_id
    and can_share(pair.first, pair.second, total)
}

pub spec fn is_smoothest(levels: [Level], steps: [Step], plan: [Pair?]) -> Bool {
  is_plan(levels, steps, plan) and every other: [Pair?] {
    if is_plan(levels, steps, other) {
      rough_along(levels, none, plan) <= rough_along(levels, none, other)
    }
  }
}

// `levels` are the tested levels of the turbines to choose from. A step has no pair if it's a rest
// or a gap.
pub fn smoothest_plan(levels: [Level], steps: [Step]) -> List<Pair?> {
  claim is_smoothest(levels, steps, result)
  proved require is_in_order(levels)

  ways = ways_through(levels, places_of(levels), steps)
  ways[cheapest(none, ways)].pairs.to_list()
}

// The cheapest way through the steps from each stance that the first can have.
fn ways_through(levels: [Level], places: Places, steps: [Step]) -> List<Way> {
  proved require is_in_order(levels), are_places(levels, places)
  claim terminates
  claim every way in result { is_way_through(levels, places, steps, way) }
  claim miss_nothing(levels, places, steps, result)

  step = steps.first() else return [Way { pairs: Frozen.of(Chain.end) }]

  // allow(deep-input): a schedule has up to 96 steps.
  later = ways_through(levels, places, steps[1..])
  running = choices(levels, places, step.total)
  ways = running.map(pair => Way(places, pair, step, later))

  prove every i in 0..ways.size { is_way_through(levels, places, steps, ways[i]) } by {
    a_step_before_a_way(levels, places, steps, running[i], later, ways[i])
  }

  prove every other: [Pair?] {
    if is_plan(levels, steps, other) {
      any way in ways { is_no_rougher(levels, places, way, other) }
    }
  } by {
    some_way_is_no_rougher(levels, places, steps, running, later, ways, other)
  }

  ways
}

// The cheapest way to finish that begins with this pair. `later` are the ways after its step.
fn Way.new(places: Places, running: Pair?, step: Step, later: [Way]) -> Way {
  claim goes_on_best(places, running, later, result)

  stance = running.map(pair => Stance(places, pair))
  next = later[cheapest(stance, later)]
  var cost = next.cost_from(stance)
  if running is some(pair) { cost.water += watts_taken(pair) * step.minutes }
  Way { stance, cost, pairs: Frozen.of(Chain.link(running, next.pairs)) }
}

// The position of the first that costs the least.
fn cheapest(from: Stance?, ways: [Way]) -> Int {
  claim 0 <= result < ways.size
  claim every way in ways { rough_from(from, ways[result]) <= rough_from(from, way) }

  var best = 0, least = ways[0].cost_from(from)
  for i, way in ways {
    invariant 0 <= best < ways.size and least.rough_count == rough_from(from, ways[best])
    invariant every earlier in ways[..i] { least.rough_count <= rough_from(from, earlier) }

    cost = way.cost_from(from)
    if cost < least { (best, least) = (i, cost) }
  }

  best
}

fn Way.cost_from(self, from: Stance?) -> Cost {
  Cost {
    rough_count: @cost.rough_count + rough_between(from, @stance),
    start_count: @cost.start_count + starts_between(from, @stance),
    water: @cost.water,
  }
}

// That's as many as stopping and starting would pass, less twice those that a turbine stays above.
fn rough_between(from: Stance?, to: Stance?) -> Int {
  by_stopping = rough_below(from) + rough_below(to)
  (some(a), some(b)) = (from, to) else return by_stopping
  by_stopping - 2 * (a.stays_above(b.first) + a.stays_above(b.second))
}

fn rough_below(running: Stance?) -> Int {
  stance = running else return 0
  stance.first.rough_below + stance.second.rough_below
}

fn Stance.stays_above(self, to: Place) -> Int {
  if @first.turbine == to.turbine { return min(@first.rough_below, to.rough_below) }
  if @second.turbine == to.turbine { min(@second.rough_below, to.rough_below) } else { 0 }
}

fn starts_between(from: Stance?, to: Stance?) -> Int {
  next = to else return 0
  last = from else return 2
  [next.first.turbine, next.second.turbine].count(
    it => it != last.first.turbine and it != last.second.turbine
  )
}

// The best smooth pair for each stance, in the order that Share lists them, or else just a stop.
fn choices(levels: [Level], places: Places, total: Int) -> List<Pair?> {
  claim are_choices(levels, places, total, result)

  pairs = pairs_for(levels, total)
  prove every a in levels {
    every b in levels {
      if can_share(a, b, total) {
        pairs.has(Pair { first: a, second: b }) or pairs.has(Pair { first: b, second: a })
      }
    }
  }

  kept = ranked(best_of_each_stance(places, pairs))
  if kept.is_empty() { return [none] }
  running = kept.map(pair => some(pair))
  prove every pair in kept { running.has(some(pair)) }
  prove every other: Pair {
    if suits(levels, total, other) {
      any pair in kept { stance_of(places, pair) == stance_of(places, other) }
    }
  }

  running
}

// They stay in the same order.
fn best_of_each_stance(places: Places, pairs: [Pair]) -> List<Pair> {
  claim every kept in result { pairs.has(kept) and kept.is_smooth() }
  claim every pair in pairs {
    if pair.is_smooth() {
      any kept in result { stance_of(places, kept) == stance_of(places, pair) }
    }
  }

  var best = Map<Stance, Int>()  // each one's position in `pairs`
  for i, pair in pairs {
    invariant every stance, at in best {
      0 <= at < pairs.size and pairs[at].is_smooth() and stance_of(places, pairs[at]) == stance
    }

    invariant every earlier in pairs[..i] {
      if earlier.is_smooth() {
        stance_of(places, earlier) is some(stance) and best.has(stance)
      }
    }

    if not pair.is_smooth() { continue }
    edit held = best.get_or_insert(Stance(places, pair), i)
    if is_thriftier(pair, pairs[held]) { held = i }
  }

  best.values().sorted().map(i => pairs[i])
}

// If they take the same whole watts, the exact amounts decide, as they do on Share.
fn is_thriftier(a: Pair, b: Pair) -> Bool {
  (mine, theirs) = (watts_taken(a), watts_taken(b))
  if mine == theirs { a.takes_less_water_than(b) } else { mine < theirs }
}

fn Stance.new(places: Places, pair: Pair) -> Stance {
  Stance { first: place_of(places, pair.first), second: place_of(places, pair.second) }
}

fn place_of(places: Places, level: Level) -> Place {
  places.get(setting_of(level)) else panic("every level has a place")
}

fn places_of(levels: [Level]) -> Places {
  claim are_places(levels, result)

  turbine_ids = Set.of(levels.map(level => level.turbine_id)).keys()
  rough = levels.filter(level => level.smoothness is :rough)
  Map.of(
    levels,
    level => (
      setting_of(level),
      Place {
        turbine: turbine_ids.find(level.turbine_id) else panic("every level's turbine is there"),
        rough_below: rough.count(
          it => it.power < level.power and it.turbine_id == level.turbine_id
        ),
      },
    ),
  )
}

fn Chain.to_list(self) -> List<Pair?> {
  claim result == plan_of(self)

  :link(pair, rest) = self else return []
  [pair] + rest.to_list()
}
