import ../share/measures { Efficiency, Smoothness }
import ./pairs { best_pair, level, pairs_for }

test "a gap is rough if a tested pair adds up to it, and otherwise untested" {
  levels = [
    level("a", 1, 80), level("a", 2, 90, :rough), level("a", 3), level("b", 1, 80), level("b", 2),
  ]
  expect chart(levels, 2, 6).map(total => total.supply)
    == [:smooth(80), :smooth(86.4), :smooth(87.27), :smooth(90), :untested]
  expect chart(levels[..4], 3, 3).map(total => total.supply) == [:rough]
  expect chart([], 2, 2).map(total => total.supply) == [:untested]
}

// These are small, so that many pairs share a total.
type Few = Int where 1 <= it <= 6

test "the chart agrees with the planner on every total" (
  drawn: List<(Few, Few, Efficiency, Smoothness)>,
) {
  levels = drawn.map(
    ((turbine, power, efficiency, smoothness)) => level("{turbine}", power, efficiency, smoothness)
  )
  for total in chart(levels, 1, 13) {
    expect total.supply == match best_pair(levels, total.power) {
      some(best) => :smooth(best.efficiency())
      none => if pairs_for(levels, total.power).is_empty() { :untested } else { :rough }
    }
  }
}
