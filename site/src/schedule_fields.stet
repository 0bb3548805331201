// The fields of a schedule, for adding one and for editing one.
import editing { Draft }
import ../../share/measures { Pressure }
import ../../share/steps { read_steps, Step }
import ../../src/pressures { ListedPressure }
import ../../src/schedules { ScheduleDetails }
import ../../src/turbines { ListedTurbine }
import ./layout { Field }
import ./pressure_picker { PressurePicker }
import ./preview { Preview }

pub view ScheduleFields(
  edit draft: Draft<ScheduleDetails>,
  pressures: [ListedPressure],
  turbines: [ListedTurbine],
  on.pick: Pressure,
  on.cancel,
) {
  live chosen = @draft.pressure.value()
  live typed = read_steps(@draft.steps.text())

  <Field label="Name" value={edit @draft.name} required autofocus/>
  <fieldset form-part={edit @draft.pressure}>
    <legend>"Pressure"</legend>
    <PressurePicker listed={pressures} chosen={@chosen} on.pick={on.pick(value)}/>
    if @chosen is none { <p class="muted hint">"Choose the pressure to plan for."</p> }
  </fieldset>
  <fieldset class="choices">
    <legend>"Turbines to choose from"</legend>
    for turbine in turbines {
      <label>
        <input type="checkbox" value={turbine.id} checked={edit @draft.turbine_ids}/>
        {turbine.details.name}
        if not turbine.details.is_in_service { " (out of service)" }
      </label>
    }
  </fieldset>
  <label>
    "Steps"
    <textarea rows="6" placeholder="18, 60\n22, 30" value={edit @draft.steps}></textarea>
  </label>
  <p class="muted hint">
    "Each line has a total in kW, and then its minutes. A total of 0 is a rest."
  </p>
  <Preview problems={@typed.problems} summary={summary(@typed.steps)}/>
  <footer>
    <button type="button" on.click={on.cancel()}>"Cancel"</button>
    <button
      class="primary"
      disabled={@chosen is none or @typed.steps.is_empty() or not @typed.problems.is_empty()}
    >
      "Save"
    </button>
  </footer>
}

fn summary(steps: [Step]) -> Text? {
  if steps.is_empty() { return none }
  minutes = steps.sum(step => step.minutes)
  "{steps.size.with_noun("step", "steps")}, over {minutes.with_noun("minute", "minutes")}."
}
