// Why no plan passes fewer rough levels than the one that the search finds. None of this is built.
part of smoothest

// ## A move's rough levels can be counted from its two stances

spec fn count_below(levels: [Level], turbine_id: Str, power: Int) -> Int {
  levels.count(it => it.smoothness is :rough and it.power < power and it.turbine_id == turbine_id)
}

spec fn are_places(levels: [Level], places: Places) -> Bool {
  every a in levels {
    places.get(setting_of(a)) is some(place)
      and place.rough_below == count_below(levels, a.turbine_id, a.power)
      and every b in levels {
        (places.get(setting_of(b))?.turbine == place.turbine) == (a.turbine_id == b.turbine_id)
      }
  }
}

spec fn stance_of(places: Places, running: Pair?) -> Stance? {
  Pair { first, second } = try running
  Stance { first: try places.get(setting_of(first)), second: try places.get(setting_of(second)) }
}

// It's a stop, or a smooth pair of these levels.
spec fn can_run(levels: [Level], running: Pair?) -> Bool {
  pair = running else return true
  levels.has(pair.first)
    and levels.has(pair.second)
    and pair.is_smooth()
    and pair.first.turbine_id != pair.second.turbine_id
}

proof fn stances_are_enough(levels: [Level], places: Places, from: Pair?, to: Pair?) {
  require is_in_order(levels),
    are_places(levels, places),
    can_run(levels, from),
    can_run(levels, to)
  claim rough_passed(levels, from, to)
    == rough_between(stance_of(places, from), stance_of(places, to))

  level_by_level(levels, from, to)
  if (from, to) is (some(a), some(b)) {
    lower_has_fewer(levels, a.first, b.first)
    lower_has_fewer(levels, a.first, b.second)
    lower_has_fewer(levels, a.second, b.first)
    lower_has_fewer(levels, a.second, b.second)
  }
}

spec fn below_pair(levels: [Level], running: Pair?) -> Int {
  Pair { first, second } = running else return 0
  count_below(levels, first.turbine_id, first.power)
    + count_below(levels, second.turbine_id, second.power)
}

spec fn below_both(levels: [Level], a: Level, b: Level) -> Int {
  if a.turbine_id == b.turbine_id {
    count_below(levels, a.turbine_id, min(a.power, b.power))
  } else {
    0
  }
}

spec fn below_both_pairs(levels: [Level], from: Pair?, to: Pair?) -> Int {
  (some(a), some(b)) = (from, to) else return 0
  below_both(levels, a.first, b.first)
    + below_both(levels, a.first, b.second)
    + below_both(levels, a.second, b.first)
    + below_both(levels, a.second, b.second)
}

// It's on two turbines, and at none of these levels that's rough.
spec fn is_clear(levels: [Level], running: Pair?) -> Bool {
  pair = running else return true
  pair.first.turbine_id != pair.second.turbine_id and every level in levels {
    if level.smoothness is :rough { level.power != moves.power_of(level.turbine_id, running) }
  }
}

// A rough level is passed exactly when it's below one end of the move, and not below both.
proof fn level_by_level(levels: [Level], from: Pair?, to: Pair?) {
  require is_clear(levels, from), is_clear(levels, to)
  claim rough_passed(levels, from, to)
    == below_pair(levels, from) + below_pair(levels, to) - 2 * below_both_pairs(levels, from, to)

  if levels.size > 0 { level_by_level(levels[..levels.size - 1], from, to) }
}

proof fn lower_has_fewer(levels: [Level], a: Level, b: Level) {
  claim if a.turbine_id == b.turbine_id {
    below_both(levels, a, b)
      == min(count_below(levels, a.turbine_id, a.power), count_below(levels, b.turbine_id, b.power))
  }
}

// ## Each step's ways are as good as any plan

spec fn plan_of(chain: Chain) -> [Pair?] {
  :link(pair, rest) = chain else return []
  [pair] + plan_of(rest)
}

spec fn rough_from(from: Stance?, way: Way) -> Int {
  way.cost.rough_count + rough_between(from, way.stance)
}

// It's a plan for these steps, and knows how many rough levels it passes from any start.
spec fn is_way_through(levels: [Level], places: Places, steps: [Step], way: Way) -> Bool {
  is_plan(levels, steps, plan_of(way.pairs)) and every from: Pair? {
    if can_run(levels, from) {
      rough_from(stance_of(places, from), way) == rough_along(levels, from, plan_of(way.pairs))
    }
  }
}

spec fn is_no_rougher(levels: [Level], places: Places, way: Way, other: [Pair?]) -> Bool {
  every from: Pair? {
    if can_run(levels, from) {
      rough_from(stance_of(places, from), way) <= rough_along(levels, from, other)
    }
  }
}

spec fn miss_nothing(levels: [Level], places: Places, steps: [Step], ways: [Way]) -> Bool {
  every other: [Pair?] {
    if is_plan(levels, steps, other) {
      any way in ways { is_no_rougher(levels, places, way, other) }
    }
  }
}

// Each suits the total, and whatever else does has the stance of one of them.
spec fn are_choices(levels: [Level], places: Places, total: Int, running: [Pair?]) -> Bool {
  (every choice in running { suits(levels, total, choice) }) and every other: Pair? {
    if suits(levels, total, other) {
      any choice in running { stance_of(places, choice) == stance_of(places, other) }
    }
  }
}

// The way begins with `running`, and goes on by a later one that passes the fewest from there.
spec fn goes_on_best(places: Places, running: Pair?, later: [Way], way: Way) -> Bool {
  way.stance == stance_of(places, running)
    and (every other in later { way.cost.rough_count <= rough_from(way.stance, other) })
    and any next in later {
      plan_of(way.pairs) == [running] + plan_of(next.pairs)
        and way.cost.rough_count == rough_from(way.stance, next)
    }
}

proof fn a_step_before_a_way(
  levels: [Level],
  places: Places,
  steps: [Step],
  running: Pair?,
  later: [Way],
  way: Way,
) {
  require is_in_order(levels), are_places(levels, places), steps.size > 0
  require suits(levels, steps[0].total, running), goes_on_best(places, running, later, way)
  require every next in later { is_way_through(levels, places, steps[1..], next) }
  claim is_way_through(levels, places, steps, way)

  plan = plan_of(way.pairs)
  prove can_run(levels, running)
  prove plan.size > 0 and plan[0] == running and is_plan(levels, steps[1..], plan[1..])
  prove way.cost.rough_count == rough_along(levels, running, plan[1..])
  prove every from: Pair? {
    if can_run(levels, from) {
      rough_from(stance_of(places, from), way) == rough_along(levels, from, plan)
    }
  } by {
    stances_are_enough(levels, places, from, running)
  }
}

proof fn some_way_is_no_rougher(
  levels: [Level],
  places: Places,
  steps: [Step],
  running: [Pair?],
  later: [Way],
  ways: [Way],
  other: [Pair?],
) {
  require is_in_order(levels),
    are_places(levels, places),
    steps.size > 0,
    is_plan(levels, steps, other)
  require are_choices(levels, places, steps[0].total, running),
    miss_nothing(levels, places, steps[1..], later)
  require ways.size == running.size,
    every i in 0..ways.size { goes_on_best(places, running[i], later, ways[i]) }
  claim any way in ways { is_no_rougher(levels, places, way, other) }

  prove suits(levels, steps[0].total, other[0]) and can_run(levels, other[0])
  prove is_plan(levels, steps[1..], other[1..])
  prove any next in later {
    rough_from(stance_of(places, other[0]), next) <= rough_along(levels, other[0], other[1..])
  }

  prove any way in ways {
    way.stance == stance_of(places, other[0])
      and way.cost.rough_count <= rough_along(levels, other[0], other[1..])
  }

  prove every from: Pair? {
    if can_run(levels, from) {
      rough_passed(levels, from, other[0])
        == rough_between(stance_of(places, from), stance_of(places, other[0]))
    }
  } by {
    stances_are_enough(levels, places, from, other[0])
  }
}
