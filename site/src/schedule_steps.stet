// The table of a schedule's steps, each with its pair and the move into it.
import fields
import extra/data_table { Query }
import ../../share/measures { Pressure }
import ../../src/holds { Hold }
import ../../src/moves { Move, Shift }
import ../../src/schedule_plans { Gap, Outcome, PlannedStep }
import ./level_links { ShareLink }
import ./schedule_chart { elapsed }
import ./spans { spans }

data StepRow { number: Int }

StepRow is fields.Fields

// Operators follow it from top to bottom, so it's on one page and can't be sorted. There are no
// `moves` while the schedule is on hold.
pub view StepTable(steps: [PlannedStep], moves: [Move], pressure: Pressure) {
  live rows = List.filled_by(max(steps.size, moves.size), i => StepRow { number: i + 1 })
  live columns = [
    data_table.column("step", "Step", has_data: false),
    data_table.column("load", "Load", cell_class: "card-top", has_data: false),
    data_table.column("pair", "Pair", cell_class: "wrap", has_data: false),
    data_table.column("move", "Move into it", cell_class: "wrap", has_data: false),
  ].filter(column => column.field != "move" or not moves.is_empty())
  live table = data_table.table(@rows, row => "{row.number}", @columns, Query { page_size: 100 })

  <data_table.Table table={@table} label="Steps" class="schedule-steps">
    view cell(row, field) {
      i = row.number - 1
      if field == "move" {
        if moves.get(i) is some(move) { <MoveCell move={move}/> }
      } else if steps.get(i) is some(planned) {
        match field {
          "step" => <StepName name="Step {row.number}" earlier={steps[..i]}/>
          "load" => "{planned.step.total} kW for {planned.step.minutes} min"
          else => <OutcomeCell outcome={planned.outcome} pressure={pressure}/>
        }
      } else if field == "step" {
        <StepName name="Last stop" earlier={steps}/>
      }
    }
  </data_table.Table>
}

view StepName(name: Str, earlier: [PlannedStep]) {
  <span>{name}</span>
  <small class="muted">" at {elapsed(earlier.sum(it => it.step.minutes))}"</small>
}

view OutcomeCell(outcome: Outcome, pressure: Pressure) {
  <div class="outcome">
    match outcome {
      :rest => <span class="muted">"Rest"</span>
      :run(pair) => {
        <ShareLink share={pair.first} pressure={pressure}/>
        " + "
        <ShareLink share={pair.second} pressure={pressure}/>
      }
      :gap(gap) => {
        <span class="rough-text">"Gap: {why_gap(gap)}."</span>
        " Nearest that can be supplied: {nearest(gap.below)} below, {nearest(gap.above)} above."
      }
      :held(reasons) => <span class="rough-text">
        "{reasons.map(it => why_held(it)).join(" ")}"
      </span>
    }
  </div>
}

fn why_gap(gap: Gap) -> Str {
  if gap.reason is :only_rough_pairs { "only rough pairs" } else { "no tested pair" }
}

fn why_held(hold: Hold) -> Text {
  match hold.cause {
    :out_of_service => "{hold.turbine} is out of service."
    :rough => "{hold.turbine} is rough at {hold.power} kW."
    :untested => "{hold.turbine} has no standing run at {hold.power} kW."
  }
}

fn nearest(total: Int?) -> Text { total.map(it => "{it} kW") else "none" }

view MoveCell(move: Move) {
  untested_count = move.shifts.sum(shift => shift.untested_count)
  rough = move.shifts.filter(shift => not shift.rough.is_empty()).map(shift => rough_words(shift))

  <div class="move">
    if move.shifts.is_empty() {
      <span class="muted">"No change"</span>
    } else {
      if rough.is_empty() {
        "No rough levels"
      } else {
        <span class="rough-text">"Rough: {rough.join("; ")}"</span>
      }
      <span class="muted">" · {untested_count} untested"</span>
    }
  </div>
}

fn rough_words(shift: Shift) -> Text {
  "{shift.turbine} at {spans(shift.rough.map(power => Int(power))).join(", ")} kW"
}
