// Where an engineer chooses a turbine and a pressure, and reports runs there. kept_typing.stet says
// how it keeps what's typed.
import ../../share/measures { Power, Pressure }
import ../../src/pressures
import ../../src/survey { TurbineSurvey }
import ./kept_typing { go_to_report, quote_removed_forms }
import ./layout { Heading, NeedsSetup, Shell }
import ./level_sheet { LevelSheet }
import ./pressure_picker { PressurePicker }
import ./report_forms { EntryForms }
import ./screen_pressure { ChooseOnlyPressure, RememberPressure }
import ./turbine_chart { shared_scale, TurbineChart }

// `pressure` is none until it has been chosen. Runs are saved at it, and never at the survey's,
// which is the lowest until then, and the old one until the server has answered.
// screen_pressure.stet says what `pressure` does, and has to list this screen's path.
view ReportScreen(edit pressure: Pressure? = none, edit turbine: Text = "") at "/report" in Shell {
  live all_pressures = await Server.pressures.list()
  live surveyed = await Server.survey.at_pressure(@pressure)
  live turbines = @surveyed?.turbines else []

  fn choose_pressure(picked: Pressure) {
    if @pressure is none and @turbine != "" {
      go_to_report(picked, @turbine)
    } else {
      @pressure = picked
    }
  }

  <Heading
    title="Report runs"
    about="Each run is pooled with the rest of the lab's as soon as it's saved."
  />
  if @turbines.is_empty() {
    <NeedsSetup what="a turbine and a water pressure"/>
  } else {
    <ChooseOnlyPressure listed={@all_pressures} chosen={edit @pressure}/>
    <RememberPressure shown={@pressure}/>
    <div class="run-place">
      <label>
        "Turbine"
        <select value={@turbine} on.change={@turbine = value}>
          <option value="">"Choose one"</option>
          for listed in @turbines { <option value={listed.id}>{listed.details.name}</option> }
        </select>
      </label>
      <fieldset>
        <legend>"Pressure"</legend>
        <PressurePicker
          listed={@all_pressures}
          chosen={@pressure}
          on.pick={choose_pressure(value)}
        />
      </fieldset>
    </div>
    if @turbines.first_where(it => it.id == @turbine) is some(chosen) {
      if @pressure is some(kilopascals) {
        if @surveyed?.pressure == kilopascals {
          <KnownLevels turbine={chosen} pressure={kilopascals}/>
        } else {
          <div class="skeleton awaited-chart"></div>
        }
        <EntryForms turbine={chosen} pressure={kilopascals}/>
      } else {
        <p class="empty">"Choose the pressure that you tested."</p>
      }
    } else if @pressure is none {
      <p class="empty">"Choose the turbine and the pressure that you tested."</p>
    } else {
      <p class="empty">"Choose the turbine that you tested."</p>
    }
  }
}

// A level opens here, and not on the map, so that the forms stay as they are.
view KnownLevels(turbine: TurbineSurvey, pressure: Pressure) {
  var open_power: Power? = none

  fn leave_level(next: Power?) {
    quote_removed_forms("/report")
    @open_power = next
  }

  <TurbineChart
    turbine={turbine}
    scale={shared_scale([turbine])}
    chosen={@open_power}
    on.pick={@open_power = Power.of(value)}
  />
  if @open_power is some(power) {
    <LevelSheet
      turbine={turbine}
      pressure={pressure}
      power={power}
      on.move={leave_level(Power.of(value))}
      on.close={leave_level(none)}
    />
  }
}
