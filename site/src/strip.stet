// The chart that draws both a turbine's levels and the totals that pairs can supply.
import page
import widgets/list_keys
import ../../share/measures { Percent }
import ./scale { Scale }

pub type Look = smooth | rough | untested

// One whole kilowatt. Only a smooth cell has a bar, whose height is `efficiency`.
pub data Cell {
  key value: Int,
  look: Look,
  label: Text,
  efficiency: Percent? = none,
  is_contested: Bool = false,
}

const least_cell_pixels = 4

// Tab stops at one cell, and the arrow keys move among the rest.
pub view Strip(label: Str, scale: Scale, cells: [Cell], chosen: Int? = none, on.pick: Int) {
  var id = page.uuid()
  var focused: Int? = none
  live wanted = @focused else chosen
  live tab_stop = cells.find_where(cell => cell.value == @wanted) else 0

  // A wide chart scrolls to the chosen cell, unless the person has just pressed that.
  task show_chosen {
    restart on chosen

    value = chosen else return
    if value == @focused or not scale.first <= value <= scale.last { return }
    await next_draw()
    Window.scroll("scroller-{@id}", least_cell_pixels * (value - scale.first - 30), 0)
  }

  <div class="strip-frame">
    <div class="heights" aria-hidden="true"><span>"100%"</span><span>"{scale.floor}%"</span></div>
    <div class="scroller" id="scroller-{@id}">
      <div class="plot" style.min-width="{least_cell_pixels * scale.cell_count()}px">
        <div
          class="strip"
          role="toolbar"
          aria-label={label}
          on.keydown={
            move = list_keys.move_for(event.key, :row) else return
            event.prevent_default()
            next = list_keys.item_after(move, @tab_stop, cells.size, :stop, _ => true) else return
            Window.focus("cell-{@id}-{next}")
          }
        >
          for i, cell in cells {
            <CellButton
              cell={cell}
              scale={scale}
              id="cell-{@id}-{i}"
              tabindex={if i == @tab_stop { 0 } else { -1 }}
              aria-current={if cell.value == chosen { "true" }}
              on.focus={@focused = cell.value}
              on.click={on.pick(cell.value)}
            />
          }
        </div>
        <Axis scale={scale}/>
      </div>
    </div>
  </div>
}

view CellButton(cell: Cell, scale: Scale, ...button) {
  <button
    type="button"
    class="plain cell {cell.look.name}"
    class.contested={cell.is_contested}
    style.left="{scale.left_of(cell.value)}%"
    style.width="{scale.cell_width()}%"
    aria-label={cell.label}
    data-tip={cell.label}
    ...
  >
    if cell.look is :smooth and cell.efficiency is some(efficiency) {
      <span class="bar" style.height="{scale.height_of(efficiency)}%"></span>
    }
  </button>
}

view Axis(scale: Scale) {
  <div class="axis" aria-hidden="true">
    for tick in scale.ticks() {
      <span style.left="{scale.left_of(tick) + scale.cell_width() / 2.0}%">"{tick}"</span>
    }
  </div>
}

// One entry of a `<ul class="legend">`.
pub view LegendItem(look: Look, is_contested: Bool = false, children: view()) {
  <li><span class="swatch {look.name}" class.contested={is_contested}></span>children()</li>
}
