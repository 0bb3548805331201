import ../share/measures { Efficiency, Power, Smoothness }

pub fn level(
  turbine_id: Str,
  power: Power,
  efficiency: Efficiency = 90,
  smoothness: Smoothness = :smooth,
) -> Level {
  (smooth_count, rough_count) = if smoothness is :smooth { (1, 0) } else { (0, 1) }
  Level { turbine_id, power, smoothness, efficiency, smooth_count, rough_count }
}

fn suggestion(levels: [Level], total: Int) -> Text {
  best = best_pair(levels, total) else return "none"
  Pair { first, second } = best
  "{first.turbine_id}{first.power} + {second.turbine_id}{second.power} at {best.efficiency()}"
}

test "pairs are ranked by the water that they take, and not by a mean of their efficiencies" {
  // The first pair has the higher mean, 75% against 70%, but takes 150 kW of water against 142.9.
  levels = [level("a", 50, 100), level("b", 50, 50), level("a", 30, 70), level("b", 70, 70)]
  expect suggestion(levels, 100) == "a30 + b70 at 70.00"
  expect suggestion(levels[..2], 100) == "a50 + b50 at 66.67"
}

test "a difference that's too small to show still decides" {
  levels = [level("a", 1, 90), level("a", 2, 90.01), level("b", 998, 90), level("b", 999, 90)]
  expect suggestion(levels, 1_000) == "a2 + b998 at 90.00"
}

test "a rough level is passed over, however efficient it is" {
  levels = [level("a", 10, 99, :rough), level("a", 11, 60), level("b", 9, 60), level("b", 10, 99)]
  expect suggestion(levels, 20) == "a11 + b9 at 60.00"
  expect pairs_for(levels, 20).size == 2
}

test "a turbine isn't paired with itself, and a near miss isn't offered" {
  levels = [level("a", 10), level("a", 20), level("b", 5)]
  expect suggestion(levels, each(0, 10, 14, 16, 20, 30)) == "none"
  expect suggestion([], 20) == "none"
}

test "a tie goes to the turbine that was listed first, at its lowest power" {
  levels = [level("a", 9), level("a", 10), level("b", 10), level("b", 11), level("c", 10)]
  expect suggestion(levels, 20) == "a9 + b11 at 90.00"
}

test "the extremes don't overflow" {
  levels = [level("a", 1_000, 100), level("b", 1_000, 0.01), level("c", 1_000, 100)]
  expect suggestion(levels, 2_000) == "a1000 + c1000 at 100.00"
  expect suggestion(levels, each(Int.min_value(), Int.max_value())) == "none"
}

test "a pair's efficiency matches a plain sum in floats" (
  p: Power,
  q: Power,
  e: Efficiency,
  f: Efficiency,
) {
  exact = F64(p + q) / (F64(p) / F64(e) + F64(q) / F64(f))
  shown = Pair { first: level("a", p, e), second: level("b", q, f) }.efficiency()
  expect (F64(shown) - exact).abs() <= 0.005_000_1
}
