// Draws one turbine's levels at one pressure.
import ../../src/levels { Level }
import ../../src/turbines { Details }
import ./scale { Scale }
import ./spans { spans }
import ./strip { Cell, LegendItem, Strip }

// `name` begins each cell's label, and `levels` are those that have been tested.
pub view LevelStrip(
  name: Str,
  turbine: Details,
  levels: [Level],
  scale: Scale,
  chosen: Int? = none,
  on.pick: Int,
) {
  live cells = level_cells(name, turbine, levels)

  <Strip
    label="Levels of {name}"
    scale={scale}
    cells={@cells}
    chosen={chosen}
    on.pick={on.pick(value)}
  />
}

fn level_cells(name: Str, turbine: Details, levels: [Level]) -> List<Cell> {
  var cells = List<Cell>()
  for power in turbine.lowest..=turbine.highest {
    place = "{name}, {power} kW"
    cells.push(match levels.first_where(level => level.power == power) {
      none => Cell { value: power, look: :untested, label: "{place}: untested" }
      some(level) => tested_cell(place, level)
    })
  }

  cells
}

fn tested_cell(place: Str, level: Level) -> Cell {
  Level { power, efficiency, smooth_count, rough_count, .. } = level
  if level.smoothness is :smooth {
    return Cell { value: power, look: :smooth, label: "{place}: smooth, {efficiency}%", efficiency }
  }

  runs = (smooth_count + rough_count).with_noun("run", "runs")
  label = "{place}: rough in {rough_count} of {runs}"
  Cell { value: power, look: :rough, label, is_contested: smooth_count > 0 }
}

// Says in words what a strip shows.
pub view LevelCounts(turbine: Details, levels: [Level]) {
  live rough_powers =
    levels.filter(level => level.smoothness is :rough).map(level => Int(level.power))
  live untested_count = turbine.highest - turbine.lowest + 1 - levels.size

  <p class="counts muted">
    "{levels.size - @rough_powers.size} smooth · {@untested_count} untested · "
    if @rough_powers.is_empty() {
      "none rough"
    } else {
      <strong class="rough-text">"rough at {spans(@rough_powers).join(", ")} kW"</strong>
    }
  </p>
}

pub view LevelLegend() {
  <ul class="legend">
    <LegendItem look={:smooth}>"Smooth, as tall as it's efficient"</LegendItem>
    <LegendItem look={:rough}>"Rough"</LegendItem>
    <LegendItem look={:rough} is_contested={true}>"Rough, though some runs were smooth"</LegendItem>
    <LegendItem look={:untested}>"Untested"</LegendItem>
  </ul>
}
