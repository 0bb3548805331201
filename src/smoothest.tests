// The model here tries every plan. It's written from NOTES.md, and has to stay apart from the
// search's own arithmetic.
import random
import ../share/measures { Efficiency, Smoothness }
import ./moves { Figures }
import ./pairs { level }

const turbine_ids: [Str] = ["a", "b", "c"]
const highest = 6

// These make pairs tie, either exactly or once their watts are rounded.
const efficiencies: [Efficiency] = [64, 80, 80, 80, 99.98, 99.99, 100]

fn drawn_levels(edit rng: random.Rng) -> List<Level> {
  (first, count) = [(0, 7), (1, 1), (4, 3)][rng.below(3)]
  var levels = List<Level>()
  for id in turbine_ids {
    for power in 1..=highest {
      if rng.below(4) == 0 { continue }
      smoothness: Smoothness = if rng.below(3) == 0 { :rough } else { :smooth }
      levels.push(level(id, power, efficiencies[first + rng.below(count)], smoothness))
    }
  }

  levels
}

// The smooth pairs as Share lists them, or else a stop. Those that tie get the same float.
fn listed(levels: [Level], total: Int) -> List<Pair?> {
  smooth = levels.filter(it => it.smoothness is :smooth)
  found = smooth
    .flat_map(first => smooth.map(second => Pair { first, second }))
    .filter(
      it => it.first.turbine_id < it.second.turbine_id and it.first.power + it.second.power == total
    )
    .sorted_by(it => {
      (a, b) = (it.first.efficiency.units, it.second.efficiency.units)
      F64(it.first.power * b + it.second.power * a) / F64(a * b)
    })

  if found.is_empty() { [none] } else { found.map(pair => some(pair)) }
}

fn running_levels(running: Pair?) -> List<Level> {
  if running is some(pair) { [pair.first, pair.second] } else { [] }
}

// The rough levels passed, the starts and the water, as each turbine moves a kilowatt at a time.
fn walk(levels: [Level], steps: [Step], plan: [Pair?]) -> (Int, Int, Int) {
  var rough_count = 0, start_count = 0, water = 0
  for id in turbine_ids {
    rough =
      levels.filter(it => it.turbine_id == id and it.smoothness is :rough).map(it => Int(it.power))
    var power = 0
    for i in 0..=plan.size {
      own = if i < plan.size {
        running_levels(plan[i]).first_where(it => it.turbine_id == id)
      } else {
        none
      }

      wanted = own?.power else 0
      if power == 0 and wanted > 0 { start_count += 1 }
      while power != wanted {
        power += if wanted > power { 1 } else { -1 }
        if rough.has(power) { rough_count += 1 }
      }

      if own is some(at) {
        watts = (F64(at.power) * 10_000_000.0 / F64(at.efficiency.units)).round().to_int()
          else panic("it's small")
        water += watts * steps[i].minutes
      }
    }
  }

  (rough_count, start_count, water)
}

// In the order of the last rule, so that the first of the cheapest is the one to choose.
fn every_plan(levels: [Level], steps: [Step]) -> List<List<Pair?>> {
  step = steps.first() else return [[]]
  later = every_plan(levels, steps[1..])
  listed(levels, step.total).flat_map(pair => later.map(rest => [pair] + rest))
}

fn compare_with_every_plan(edit rng: random.Rng) {
  levels = drawn_levels(edit rng)
  var steps = List<Step>()
  for _ in 0..=rng.below(4) {
    steps.push(Step { total: rng.below(2 * highest + 1), minutes: [1, 1, 2, 1_440][rng.below(4)] })
  }

  plan = smoothest_plan(levels, steps)
  expect every_plan(levels, steps).min_by(other => walk(levels, steps, other)) == plan

  (figures, (rough_count, start_count, _)) =
    (Figures(levels, steps, plan), walk(levels, steps, plan))
  expect figures.rough_count == rough_count and figures.start_count == start_count
}

test "the plan is the one that trying every plan would choose" (seed: u32) {
  var rng = random.new(seed)
  for _ in 0..20 { compare_with_every_plan(edit rng) }
}

fn words(levels: [Level], totals: [Int]) -> List<Text> {
  smoothest_plan(levels, totals.map(total => Step { total, minutes: 60 })).map(running => {
    running_levels(running).map(it => "{it.turbine_id}{it.power}").join(" ")
  })
}

test "whole watts decide, even against the pair that Share lists first" {
  // These take 1,000.6 and 4,000.8 W, against 2,001.4 and 3,000.3.
  levels = [level("a", 1, 99.94), level("a", 2, 99.93), level("b", 3, 99.99), level("b", 4, 99.98)]
  expect ranked(pairs_for(levels, 5))[0].first.power == 1
  expect words(levels, [5]) == ["a2 b3"]
}

test "another start is worth it, to pass one rough level fewer" {
  levels = [
    level("a", 1), level("a", 2, 90, :rough), level("a", 3), level("b", 1), level("c", 3, 10),
  ]
  expect words(levels, [2, 4, 2]) == ["a1 b1", "a1 c3", "a1 b1"]
}

expect words([], [0, 5, 2_000]) == ["", "", ""]
