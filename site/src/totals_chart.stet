// The chart of every total that two turbines could reach, and which of those no pair can supply.
import ../../share/measures { Pressure }
import ../../src/next_tests { NextTest }
import ../../src/totals { Total }
import ./level_links { level_address }
import ./scale { Scale }
import ./spans { spans }
import ./strip { Cell, LegendItem, Strip }

pub view TotalsChart(totals: [Total], chosen: Int?, on.pick: Int) {
  live cells = totals.map(total => total_cell(total))
  live supplied_count = @cells.count(cell => cell.look is :smooth)

  first = totals.first() else return
  scale =
    Scale(first.power, first.power + totals.size - 1, @cells.filter_map(cell => cell.efficiency))

  <article class="card chart totals">
    <header>
      <h2>"Totals and gaps"</h2>
      <p class="counts muted">
        "{@supplied_count} of the {totals.size} totals from {scale.first} to {scale.last} kW can be supplied"
      </p>
    </header>
    <Strip label="Totals" scale={scale} cells={@cells} chosen={chosen} on.pick={on.pick(value)}/>
    <ul class="legend stacked">
      <LegendItem look={:smooth}>"Supplied, as tall as its best pair is efficient"</LegendItem>
      <LegendItem look={:rough}>
        <Gaps reason="Only rough pairs" cells={@cells.filter(cell => cell.look is :rough)}/>
      </LegendItem>
      <LegendItem look={:untested}>
        <Gaps reason="No tested pair" cells={@cells.filter(cell => cell.look is :untested)}/>
      </LegendItem>
    </ul>
  </article>
}

fn total_cell(total: Total) -> Cell {
  value = total.power
  match total.supply {
    :smooth(efficiency) => Cell {
      value,
      look: :smooth,
      label: "{value} kW: supplied at {efficiency}%",
      efficiency,
    }
    :rough => Cell { value, look: :rough, label: "{value} kW: only rough pairs" }
    :untested => Cell { value, look: :untested, label: "{value} kW: no tested pair" }
  }
}

view Gaps(reason: Str, cells: [Cell]) {
  <span class="gaps">
    "{reason}: "
    <strong>
      if cells.is_empty() { "none" } else { "{spans(cells.map(cell => cell.value)).join(", ")} kW" }
    </strong>
  </span>
}

// Offers the totals on either side of a gap that can be supplied.
pub view NearestTotals(totals: [Total], wanted: Int, on.pick: Int) {
  live supplied = totals.filter(total => total.supply is :smooth(_)).map(total => total.power)
  live nearest = [
    @supplied.last_where(it => it < wanted),
    @supplied.first_where(it => it > wanted),
  ].filter_map(it => it)

  if not @nearest.is_empty() {
    <p class="row nearest">
      "Nearest that can be supplied:"
      for power in @nearest {
        <button class="small" on.click={on.pick(power)}>"{power} kW"</button>
      }
    </p>
  }
}

pub view NextTests(picks: [NextTest], pressure: Pressure) {
  if picks.is_empty() { return }
  <section class="next-tests">
    <h2>"Worth testing next"</h2>
    <ul class="columns">
      for pick in picks key (pick.turbine_id, pick.power) {
        <li class="card">
          <a href={level_address(pressure, pick.turbine_id, pick.power)}>
            "{pick.turbine} at {pick.power} kW"
          </a>
          <p class="muted">
            "If it's smooth, it closes {pick.closes.size.with_noun("gap", "gaps")}: {spans(pick.closes).join(", ")} kW"
          </p>
        </li>
      }
    </ul>
  </section>
}
