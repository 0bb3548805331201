// Report's two tabs, with a form for one run and a form for a pasted sweep. kept_typing.stet says
// how they keep what's typed.
import calls
import editing { Draft }
import widgets/tabs
import widgets/toasts
import ../../share/measures { Measurement, Pressure, Sweep }
import ../../src/runs
import ../../src/survey { TurbineSurvey }
import ./kept_typing { Folded, new_record }
import ./layout { Field }
import ./own_sweeps { OwnSweeps }
import ./pasted_runs
import ./preview { Preview }
import ./run_fields { RunFields }
import ./spans { spans }

table Entry | label: Str {
  one_run   | "One run"
  sweep     | "Paste from a spreadsheet"
}

pub view EntryForms(turbine: TurbineSurvey, pressure: Pressure) {
  live place = "{turbine.details.name} at {pressure} kPa"
  var entry = Entry.one_run

  <tabs.Tabs
    id="entry"
    aria-label="How to enter runs"
    items={Entry.all}
    selected={@entry}
    on.select={@entry = value}
  >
    view label(tab) { {tab.label} }
  </tabs.Tabs>
  <tabs.Panel id="entry" class="entry">
    <Folded is_folded={@entry is not :one_run}>
      <OneRunForm turbine={turbine} pressure={pressure} place={@place}/>
    </Folded>
    <Folded is_folded={@entry is not :sweep}>
      <SweepForm turbine={turbine} pressure={pressure} place={@place}/>
    </Folded>
    if @entry is :sweep {
      <OwnSweeps turbine_id={turbine.id} pressure={pressure} place={@place}/>
    }
  </tabs.Panel>
}

view OneRunForm(turbine: TurbineSurvey, pressure: Pressure, place: Str) {
  fn report(measurement: Measurement) {
    await Server.runs.report(turbine.id, pressure, measurement)
    toasts.show(
      "Reported a {measurement.smoothness.name} run at {measurement.power} kW.",
      kind: :success,
    )
  }

  <form
    key={new_record}
    on.submit={
      await report(form)
      form.reset()
      Window.focus("power")
    }
  >
    <Field
      label="Power (kW)"
      id="power"
      name="power"
      inputmode="numeric"
      placeholder="{turbine.details.lowest} to {turbine.details.highest}"
      required
      autocomplete="off"
    />
    <RunFields/>
    <button class="primary">"Report for {place}"</button>
  </form>
}

view SweepForm(turbine: TurbineSurvey, pressure: Pressure, place: Str) {
  var rows = Draft<Text>.blank()  // In a plain var, they could be lost with no notice.
  live pasted = pasted_runs.read(@rows.text(), turbine.details.lowest, turbine.details.highest)

  fn report() {
    sweep = Sweep.of(@pasted.runs) else fail calls.invalid("Paste up to 1,000 runs at a time.")
    await Server.runs.report_sweep(turbine.id, pressure, sweep)
    toasts.show("Reported {sweep.size.with_noun("run", "runs")}.", kind: :success)
  }

  <form
    edits={edit @rows}
    key={new_record}
    on.submit={
      await report()
      form.reset()
    }
  >
    <label>
      "Rows"
      <textarea
        rows="6"
        placeholder="24, 88.5, smooth\n25, 87.9, rough, knocks at 2 Hz"
        value={edit @rows}
      ></textarea>
    </label>
    <p class="muted hint">
      "The columns are power in kW, efficiency in percent, smooth or rough, and any note."
    </p>
    <Preview problems={@pasted.problems} summary={summary(@pasted.runs)}/>
    <button class="primary" disabled={@pasted.runs.is_empty() or not @pasted.problems.is_empty()}>
      "Report for {place}"
    </button>
  </form>
}

fn summary(sweep: [Measurement]) -> Text? {
  if sweep.is_empty() { return none }
  count = sweep.size.with_noun("run", "runs")
  rough_powers = Set.of(sweep.filter(run => run.smoothness is :rough).map(run => Int(run.power)))
  if rough_powers.is_empty() { return "{count}, all smooth." }
  "{count}, with rough ones at {spans(rough_powers.keys().sorted()).join(", ")} kW."
}
