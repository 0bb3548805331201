// A card with one turbine's levels, which Map and Report both draw.
import ../../share/measures { Percent }
import ../../src/survey { TurbineSurvey }
import ./level_strip { LevelCounts, LevelStrip }
import ./scale { Scale }

pub view TurbineChart(turbine: TurbineSurvey, scale: Scale, chosen: Int? = none, on.pick: Int) {
  live details = turbine.details

  <article class="card chart">
    <header>
      <h2>{@details.name}</h2>
      if not @details.is_in_service { <span class="badge">"Out of service"</span> }
      <LevelCounts turbine={@details} levels={turbine.levels}/>
    </header>
    <LevelStrip
      name={@details.name}
      turbine={@details}
      levels={turbine.levels}
      scale={scale}
      chosen={chosen}
      on.pick={on.pick(value)}
    />
  </article>
}

// One scale for all the turbines, so that they can be compared at a glance.
pub fn shared_scale(turbines: [TurbineSurvey]) -> Scale {
  smooth_levels = turbines.flat_map(it => it.levels).filter(level => level.smoothness is :smooth)
  Scale(
    turbines.map(it => it.details.lowest).min() else 1,
    turbines.map(it => it.details.highest).max() else 1,
    smooth_levels.map(level => Percent(level.efficiency)),
  )
}
