// Where an engineer reports runs, one at a time or a whole sweep at once.
import calls
import editing { Draft }
import router
import widgets/tabs
import widgets/toasts
import ../../share/measures { Measurement, Power, Pressure, Sweep }
import ../../src/pressures
import ../../src/runs
import ../../src/survey { TurbineSurvey }
import ./layout { Field, Heading, NeedsSetup, Shell }
import ./level_sheet { LevelSheet }
import ./own_sweeps { OwnSweeps }
import ./pasted_runs
import ./pressure_picker { PressurePicker }
import ./preview { Preview }
import ./run_fields { RunFields }
import ./screen_pressure { ChooseOnlyPressure, RememberPressure }
import ./spans { spans }
import ./turbine_chart { shared_scale, TurbineChart }

table Entry | label: Str {
  one_run   | "One run"
  sweep     | "Paste from a spreadsheet"
}

// `pressure` is none until it has been chosen. Runs are saved at it, and never at the survey's,
// which is the lowest until then, and the old one until the server has answered.
// screen_pressure.stet says what `pressure` does, and has to list this screen's path.
view ReportScreen(edit pressure: Pressure? = none, edit turbine: Text = "") at "/report" in Shell {
  live all_pressures = await Server.pressures.list()
  live surveyed = await Server.survey.at_pressure(@pressure)
  live turbines = @surveyed?.turbines else []

  // Typing only comes back to the very address that it was left at, so `pressure` always goes
  // first.
  fn choose_pressure(picked: Pressure) {
    if @pressure is none and @turbine != "" {
      router.replace("/report?pressure={picked}&turbine={@turbine}")
    } else {
      @pressure = picked
    }
  }

  <Heading
    title="Report runs"
    about="Each run is pooled with the rest of the lab's as soon as it's saved."
  />
  if @turbines.is_empty() {
    <NeedsSetup what="a turbine and a water pressure"/>
  } else {
    <ChooseOnlyPressure listed={@all_pressures} chosen={edit @pressure}/>
    <RememberPressure shown={@pressure}/>
    <div class="run-place">
      <label>
        "Turbine"
        <select value={@turbine} on.change={@turbine = value}>
          <option value="">"Choose one"</option>
          for listed in @turbines { <option value={listed.id}>{listed.details.name}</option> }
        </select>
      </label>
      <fieldset>
        <legend>"Pressure"</legend>
        <PressurePicker
          listed={@all_pressures}
          chosen={@pressure}
          on.pick={choose_pressure(value)}
        />
      </fieldset>
    </div>
    if @turbines.first_where(it => it.id == @turbine) is some(chosen) {
      if @pressure is some(kilopascals) {
        if @surveyed?.pressure == kilopascals {
          <KnownLevels turbine={chosen} pressure={kilopascals}/>
        } else {
          <div class="skeleton awaited-chart"></div>
        }
        <EntryForms turbine={chosen} pressure={kilopascals}/>
      } else {
        <p class="empty">"Choose the pressure that you tested."</p>
      }
    } else if @pressure is none {
      <p class="empty">"Choose the turbine and the pressure that you tested."</p>
    } else {
      <p class="empty">"Choose the turbine that you tested."</p>
    }
  }
}

// A level opens here, since leaving for the map would throw away what has been typed. Unlike the
// map's, it isn't in the address, or typing that was left with it open would only come back there.
view KnownLevels(turbine: TurbineSurvey, pressure: Pressure) {
  var open_power: Power? = none

  // The page quotes a form's typing if `router.replace` removes the form, but takes a var's change
  // alone for a cancel. So the address is replaced first, though it stays the same.
  fn leave_level(next: Power?) {
    router.replace(router.with_current_query("/report"))
    @open_power = next
  }

  <TurbineChart
    turbine={turbine}
    scale={shared_scale([turbine])}
    chosen={@open_power}
    on.pick={@open_power = Power.of(value)}
  />
  if @open_power is some(power) {
    <LevelSheet
      turbine={turbine}
      pressure={pressure}
      power={power}
      on.move={leave_level(Power.of(value))}
      on.close={leave_level(none)}
    />
  }
}

view EntryForms(turbine: TurbineSurvey, pressure: Pressure) {
  live place = "{turbine.details.name} at {pressure} kPa"
  var entry = Entry.one_run

  <tabs.Tabs
    id="entry"
    aria-label="How to enter runs"
    items={Entry.all}
    selected={@entry}
    on.select={@entry = value}
  >
    view label(tab) { {tab.label} }
  </tabs.Tabs>
  <tabs.Panel id="entry" class="entry">
    // As the screen is left, the page keeps the typing of a form that's only invisible. It drops
    // that of one that says `hidden`, or isn't drawn.
    <div class.folded={@entry is not :one_run}>
      <OneRunForm turbine={turbine} pressure={pressure} place={@place}/>
    </div>
    <div class.folded={@entry is not :sweep}>
      <SweepForm turbine={turbine} pressure={pressure} place={@place}/>
    </div>
    if @entry is :sweep {
      <OwnSweeps turbine_id={turbine.id} pressure={pressure} place={@place}/>
    }
  </tabs.Panel>
}

view OneRunForm(turbine: TurbineSurvey, pressure: Pressure, place: Str) {
  fn report(measurement: Measurement) {
    await Server.runs.report(turbine.id, pressure, measurement)
    toasts.show(
      "Reported a {measurement.smoothness.name} run at {measurement.power} kW.",
      kind: :success,
    )
  }

  <form
    key={1}
    on.submit={
      await report(form)
      form.reset()
      Window.focus("power")
    }
  >
    <Field
      label="Power (kW)"
      id="power"
      name="power"
      inputmode="numeric"
      placeholder="{turbine.details.lowest} to {turbine.details.highest}"
      required
      autocomplete="off"
    />
    <RunFields/>
    <button class="primary">"Report for {place}"</button>
  </form>
}

view SweepForm(turbine: TurbineSurvey, pressure: Pressure, place: Str) {
  // The page would take text in a plain var to be saved, once the other form had been reported.
  var rows = Draft<Text>.blank()
  live pasted = pasted_runs.read(@rows.text(), turbine.details.lowest, turbine.details.highest)

  fn report() {
    sweep = Sweep.of(@pasted.runs) else fail calls.invalid("Paste up to 1,000 runs at a time.")
    await Server.runs.report_sweep(turbine.id, pressure, sweep)
    toasts.show("Reported {sweep.size.with_noun("run", "runs")}.", kind: :success)
  }

  <form
    edits={edit @rows}
    key={1}
    on.submit={
      await report()
      form.reset()
    }
  >
    <label>
      "Rows"
      <textarea
        rows="6"
        placeholder="24, 88.5, smooth\n25, 87.9, rough, knocks at 2 Hz"
        value={edit @rows}
      ></textarea>
    </label>
    <p class="muted hint">
      "The columns are power in kW, efficiency in percent, smooth or rough, and any note."
    </p>
    <Preview problems={@pasted.problems} summary={summary(@pasted.runs)}/>
    <button class="primary" disabled={@pasted.runs.is_empty() or not @pasted.problems.is_empty()}>
      "Report for {place}"
    </button>
  </form>
}

fn summary(sweep: [Measurement]) -> Text? {
  if sweep.is_empty() { return none }
  count = sweep.size.with_noun("run", "runs")
  rough_powers = Set.of(sweep.filter(run => run.smoothness is :rough).map(run => Int(run.power)))
  if rough_powers.is_empty() { return "{count}, all smooth." }
  "{count}, with rough ones at {spans(rough_powers.keys().sorted()).join(", ")} kW."
}
