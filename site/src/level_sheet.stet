// One level's runs, with a form to report another. It opens beside Map, and beside Report.
import icons { Icon }
import widgets/dialog
import ../../share/measures { Power, Pressure }
import ../../src/levels { Level }
import ../../src/runs
import ../../src/survey { TurbineSurvey }
import ./run_fields { RunFields }
import ./run_list { RunItem }

pub view LevelSheet(
  turbine: TurbineSurvey,
  pressure: Pressure,
  power: Power,
  on.move: Int,
  on.close,
) {
  live details = turbine.details
  live title = "{@details.name} at {power} kW"

  <dialog.Sheet side={:right} class="level-sheet" aria-label={@title} on.close={on.close()}>
    <header class="row">
      <hgroup><h2>{@title}</h2><p>"{pressure} kPa"</p></hgroup>
      <button
        class="ghost icon end"
        aria-label="Lower level"
        disabled={power <= @details.lowest}
        on.click={on.move(power - 1)}
      >
        <Icon name={icons.chevron_left}/>
      </button>
      <button
        class="ghost icon"
        aria-label="Higher level"
        disabled={power >= @details.highest}
        on.click={on.move(power + 1)}
      >
        <Icon name={icons.chevron_right}/>
      </button>
      <button class="ghost icon" aria-label="Close" on.click={on.close()}>
        <Icon name={icons.x}/>
      </button>
    </header>
    <Verdict level={turbine.levels.first_where(level => level.power == power)}/>
    <LevelRuns
      key={(turbine.id, pressure, power)}
      turbine_id={turbine.id}
      pressure={pressure}
      power={power}
    />
  </dialog.Sheet>
}

view Verdict(level: Level?) {
  <p class="alert verdict" class.danger={level?.smoothness == :rough} role="status">
    {verdict(level)}
  </p>
}

fn verdict(found: Level?) -> Text {
  level = found else return "Untested. No run stands here, so this level is never suggested."
  smooth_runs = level.smooth_count.with_noun("smooth run", "smooth runs")
  if level.smoothness is :smooth { return "Smooth, at {level.efficiency}% over {smooth_runs}." }

  reports = level.rough_count.with_noun("report stands", "reports stand")
  if level.smooth_count == 0 {
    "Rough. {reports}."
  } else {
    "Rough. {reports} against {smooth_runs}."
  }
}

view LevelRuns(turbine_id: Text, pressure: Pressure, power: Power) {
  live found = Server.runs.at_level(turbine_id, pressure, power)

  <ul class="list" tabindex="-1">
    if @found is some(listed) {
      for run in listed { <RunItem run={run}/> }
    }
  </ul>

  // allow(unchecked-edit): This adds a run, and its power is the open level's.
  <form
    class="card"
    key={(turbine_id, pressure, power)}
    on.submit={
      await Server.runs.report(turbine_id, pressure, form)
      form.reset()
    }
  >
    <h3>"Report a run at {power} kW"</h3>
    <input type="hidden" name="power" value="{power}"/>
    <RunFields/>
    <button class="primary">"Report"</button>
  </form>
}
