// Chooses a pair for every step of a schedule, by what the whole of it costs.
//
// It works back from the last step, keeping the cheapest way to finish from each of a step's pairs.
// A step may have 15,000 of those, but moving costs the same for all that have the same turbines
// between the same rough levels. So only the best of each such group is tried.
import ../share/measures { Power }
import ../share/steps { Step }
import ./levels { Level }
import ./moves { watts_taken }
import ./pairs { Pair, pairs_for, ranked }

// All that a move's cost depends on. `turbine` is a number, since it's compared so often.
data Place { turbine: Size, rough_below: Size }
data Stance { first: Place, second: Place }

// By turbine id and power.
type Places = Map<(Text, Power), Place>

// In order of importance. The water is in watt-minutes.
data Cost { rough_count: Int = 0, start_count: Int = 0, water: Int = 0 }

Cost is Ordered

// The rest of a plan, which all the ways that end alike can share.
type Chain = end | link(pair: Pair?, rest: Frozen<Chain>)

// A way to finish the schedule. `stance` is that of its first step, or none if that's stopped, and
// `cost` leaves out the move into it.
data Way { stance: Stance? = none, cost: Cost = Cost {}, pairs: Frozen<Chain> }

// `levels` are the tested levels of the turbines to choose from. A step has no pair if it's a rest
// or a gap.
pub fn smoothest_plan(levels: [Level], steps: [Step]) -> List<Pair?> {
  places = places_of(levels)
  var ways: List<Way> = [Way { pairs: Frozen.of(Chain.end) }]
  for step in reverse steps {
    ways = choices(levels, places, step.total).map(pair => Way(places, pair, step, ways))
  }

  ways[cheapest(none, ways)].pairs.to_list()
}

// The cheapest way to finish that begins with this pair. `later` are the ways after its step.
fn Way.new(places: Places, running: Pair?, step: Step, later: [Way]) -> Way {
  stance = running.map(pair => Stance(places, pair))
  next = later[cheapest(stance, later)]
  var cost = next.cost_from(stance)
  if running is some(pair) { cost.water += watts_taken(pair) * step.minutes }
  Way { stance, cost, pairs: Frozen.of(Chain.link(running, next.pairs)) }
}

// The position of the first that costs the least.
fn cheapest(from: Stance?, ways: [Way]) -> Int {
  var best = 0, least = ways[0].cost_from(from)
  for i, way in ways {
    cost = way.cost_from(from)
    if cost < least { (best, least) = (i, cost) }
  }

  best
}

fn Way.cost_from(self, from: Stance?) -> Cost {
  Cost {
    rough_count: @cost.rough_count + rough_between(from, @stance),
    start_count: @cost.start_count + starts_between(from, @stance),
    water: @cost.water,
  }
}

// That's as many as stopping and starting would pass, less twice those that a turbine stays above.
fn rough_between(from: Stance?, to: Stance?) -> Int {
  by_stopping = rough_below(from) + rough_below(to)
  (some(a), some(b)) = (from, to) else return by_stopping
  by_stopping - 2 * (a.stays_above(b.first) + a.stays_above(b.second))
}

fn rough_below(running: Stance?) -> Int {
  stance = running else return 0
  stance.first.rough_below + stance.second.rough_below
}

fn Stance.stays_above(self, to: Place) -> Int {
  if @first.turbine == to.turbine { return min(@first.rough_below, to.rough_below) }
  if @second.turbine == to.turbine { min(@second.rough_below, to.rough_below) } else { 0 }
}

fn starts_between(from: Stance?, to: Stance?) -> Int {
  next = to else return 0
  last = from else return 2
  [next.first.turbine, next.second.turbine].count(
    it => it != last.first.turbine and it != last.second.turbine
  )
}

// The best smooth pair for each stance, in the order that Share lists them, or else just a stop.
fn choices(levels: [Level], places: Places, total: Int) -> List<Pair?> {
  pairs = pairs_for(levels, total)
  var best = Map<Stance, Int>()  // each one's position in `pairs`
  for i, pair in pairs {
    if not pair.is_smooth() { continue }
    edit held = best.get_or_insert(Stance(places, pair), i)
    if is_thriftier(pair, pairs[held]) { held = i }
  }

  if best.is_empty() { return [none] }
  ranked(best.values().sorted().map(i => pairs[i])).map(pair => some(pair))
}

// If they take the same whole watts, the exact amounts decide, as they do on Share.
fn is_thriftier(a: Pair, b: Pair) -> Bool {
  (mine, theirs) = (watts_taken(a), watts_taken(b))
  if mine == theirs { a.takes_less_water_than(b) } else { mine < theirs }
}

fn Stance.new(places: Places, pair: Pair) -> Stance {
  Stance { first: place_of(places, pair.first), second: place_of(places, pair.second) }
}

fn place_of(places: Places, level: Level) -> Place {
  places.get((level.turbine_id, level.power)) else panic("every level has a place")
}

fn places_of(levels: [Level]) -> Places {
  turbine_ids = Set.of(levels.map(level => level.turbine_id)).keys()
  rough = levels.filter(level => level.smoothness is :rough)
  Map.of(
    levels,
    level => (
      (level.turbine_id, level.power),
      Place {
        turbine: turbine_ids.find(level.turbine_id) else panic("every level's turbine is there"),
        rough_below: rough.count(
          it => it.power < level.power and it.turbine_id == level.turbine_id
        ),
      },
    ),
  )
}

fn Chain.to_list(self) -> List<Pair?> {
  :link(pair, rest) = self else return []
  [pair] + rest.to_list()
}
