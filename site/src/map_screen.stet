// The first screen draws every turbine's levels at one pressure.
import ../../share/measures { Pressure }
import ../../src/pressures
import ../../src/survey { Survey, TurbineSurvey }
import ./layout { Heading, Shell }
import ./level_strip { LevelCounts, LevelLegend, LevelStrip }
import ./pressure_picker { NeedsSetup, PressurePicker }
import ./scale { Scale }

view MapScreen(edit pressure: Pressure? = none) at "/" in Shell {
  live all_pressures = await Server.pressures.list()
  live found = await Server.survey.at_pressure(@pressure)

  <Heading
    title="Operating map"
    about="Each cell is a power level, in kW. Choose one to see its runs, or to report one."
  >
    if @found is some(shown) {
      <PressurePicker listed={@all_pressures} chosen={shown.pressure} on.pick={@pressure = value}/>
    }
  </Heading>
  if @found is some(shown) and not shown.turbines.is_empty() {
    scale = shared_scale(shown.turbines)
    <LevelLegend/>
    for turbine in shown.turbines {
      <TurbineChart turbine={turbine} scale={scale} on.pick={}/>
    }
  } else {
    <NeedsSetup what="a turbine and a water pressure"/>
  }
}

// One scale for all the turbines, so that they can be compared at a glance.
pub fn shared_scale(turbines: [TurbineSurvey]) -> Scale {
  smooth_levels = turbines.flat_map(it => it.levels).filter(level => level.smoothness is :smooth)
  Scale(
    turbines.map(it => it.details.lowest).min() else 1,
    turbines.map(it => it.details.highest).max() else 1,
    smooth_levels.map(level => level.efficiency),
  )
}

view TurbineChart(turbine: TurbineSurvey, scale: Scale, chosen: Int? = none, on.pick: Int) {
  live details = turbine.details

  <article class="card chart">
    <header>
      <h2>{@details.name}</h2>
      if not @details.is_in_service { <span class="badge">"Out of service"</span> }
      <LevelCounts turbine={@details} levels={turbine.levels}/>
    </header>
    <LevelStrip
      name={@details.name}
      turbine={@details}
      levels={turbine.levels}
      scale={scale}
      chosen={chosen}
      on.pick={on.pick(value)}
    />
  </article>
}
