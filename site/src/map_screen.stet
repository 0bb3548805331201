// The first screen draws every turbine's levels at one pressure.
import ../../share/measures { Power, Pressure }
import ../../src/pressures
import ../../src/survey
import ./layout { Heading, NeedsSetup, Shell }
import ./level_sheet { LevelSheet }
import ./level_strip { LevelLegend }
import ./screen_pressure { pinned, ViewedPressure }
import ./turbine_chart { shared_scale, TurbineChart }

// On a wider one than this, a turbine could be out of sight until its chart was scrolled.
const widest_shared_scale = 150

// `turbine` and `power` say which level is open, so that level_links.stet and people can link to
// one. screen_pressure.stet says what `pressure` does, and has to list this screen's path.
view MapScreen(
  edit pressure: Pressure? = none,
  edit turbine: Text = "",
  edit power: Power? = none,
) at "/" in Shell {
  live all_pressures = await Server.pressures.list()
  live found = await Server.survey.at_pressure(@pressure)

  fn open_level(shown: Pressure, turbine_id: Str, level: Int) {
    (@pressure, @turbine, @power) = (pinned(@pressure, shown), Text(turbine_id), Power.of(level))
  }

  <Heading
    title="Operating map"
    about="Each cell is a power level, in kW. Choose one to see its runs, or to report one."
  >
    if @found is some(shown) {
      <ViewedPressure listed={@all_pressures} shown={shown.pressure} chosen={edit @pressure}/>
    }
  </Heading>
  if @found is some(shown) and not shown.turbines.is_empty() {
    common_scale = shared_scale(shown.turbines)
    <LevelLegend/>
    for charted in shown.turbines {
      scale = if common_scale.cell_count() <= widest_shared_scale {
        common_scale
      } else {
        shared_scale([charted])
      }
      chosen = if charted.id == @turbine { @power } else { none }
      <TurbineChart
        turbine={charted}
        scale={scale}
        chosen={chosen}
        on.pick={open_level(shown.pressure, charted.id, value)}
      />
    }
    if @power is some(level) and shown.turbines.first_where(it => it.id == @turbine) is some(open) {
      <LevelSheet
        turbine={open}
        pressure={shown.pressure}
        power={level}
        on.move={@power = Power.of(value)}
        on.close={(@turbine, @power) = ("", none)}
      />
    }
  } else {
    <NeedsSetup what="a turbine and a water pressure"/>
  }
}
