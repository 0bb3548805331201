// Where things go on a chart that has a cell for each whole kilowatt.
import ../../share/measures { Percent }

// The chart runs from `first` to `last` kW. A bar's height is its efficiency, from `floor` to 100%.
pub data Scale { first: Int, last: Int, floor: Int } where first <= last and 0 <= floor < 100

// Leaves at least five points under the lowest efficiency, so that its bar can be seen.
pub fn Scale.new(first: Int, last: Int, efficiencies: [Percent]) -> Scale {
  lowest = (efficiencies.min() else 100).to_int(:down)
  Scale { first, last, floor: max(0, lowest - 5) / 10 * 10 }
}

pub fn Scale.cell_count(self) -> Int { @last - @first + 1 }

// These three are percentages of the chart's width or height.
pub fn Scale.cell_width(self) -> F64 { 100.0 / F64(@cell_count()) }
pub fn Scale.left_of(self, value: Int) -> F64 { F64(value - @first) * @cell_width() }

pub fn Scale.height_of(self, efficiency: Percent) -> F64 {
  100.0 * (F64(efficiency) - F64(@floor)) / F64(100 - @floor)
}

// The round numbers to write along the axis. A long one scrolls, so they never need be far apart.
pub fn Scale.ticks(self) -> List<Int> {
  step = [1, 2, 5, 10].first_where(it => @cell_count() <= 12 * it) else 20
  var ticks = List<Int>()
  for tick in @first.ceil_div(step)..=(@last / step) { ticks.push(tick * step) }
  ticks
}

test "cells share the width, and bars rise from a round floor" {
  scale = Scale(5, 24, [94.5, 75])
  expect scale.left_of(5) == 0.0 and scale.left_of(24) == 95.0 and scale.cell_width() == 5.0
  expect scale.floor == 70 and scale.height_of(85) == 50.0 and scale.height_of(100) == 100.0
  expect Scale(1, 1, [0.01]).floor == 0 and Scale(1, 1, []).floor == 90
}

expect Scale(7, 7, []).ticks() == [7]
expect Scale(13, 61, []).ticks() == [15, 20, 25, 30, 35, 40, 45, 50, 55, 60]
expect Scale(2, 2_000, []).ticks().size == 100
