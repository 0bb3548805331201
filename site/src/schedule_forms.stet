// The screens on which a member adds a schedule, or edits one.
import calls { Edit }
import editing { Draft }
import form_state
import router
import ../../share/measures { Pressure }
import ../../share/steps { read_steps, Step }
import ../../src/pressures { ListedPressure }
import ../../src/schedules { Editable, ScheduleDetails }
import ../../src/turbines { ListedTurbine }
import ./kept_typing { new_record }
import ./layout { Field, Heading, NeedsSetup, Shell }
import ./pressure_picker { PressurePicker }
import ./preview { Preview }
import ./schedule_stage { agrees_to_reopen }
import ./screen_pressure { ChooseOnlyPressure, RememberPressure }

// screen_pressure.stet says what `pressure` does, and has to list this screen's path.
view NewScheduleScreen(edit pressure: Pressure? = none) at "/schedules/new" in Shell {
  live all_pressures = await Server.pressures.list()
  live all_turbines = await Server.turbines.list()

  <ChooseOnlyPressure listed={@all_pressures} chosen={edit @pressure}/>
  <Heading title="New schedule" about="It starts as a draft, whose plan follows the lab's runs."/>
  if @all_turbines.size < 2 or @all_pressures.is_empty() {
    <NeedsSetup what="two turbines and a water pressure"/>
  } else {
    <RememberPressure shown={@pressure}/>
    <NewScheduleForm pressures={@all_pressures} turbines={@all_turbines} pressure={edit @pressure}/>
  }
}

view NewScheduleForm(
  pressures: [ListedPressure],
  turbines: [ListedTurbine],
  edit pressure: Pressure?,
) {
  var in_service = turbines.filter(it => it.details.is_in_service).map(it => it.id)
  var draft = Draft<ScheduleDetails>.blank().preset((edit new) => {
    new.turbine_ids.set(@in_service)
    if @pressure is some(chosen) { new.pressure.set(chosen) }
  })

  fn choose_pressure(picked: Pressure) {
    @draft.pressure.set(picked)
    @pressure = picked
  }

  <form
    class="entry schedule-form"
    edits={edit @draft}
    key={new_record}
    on.submit={
      id = await Server.schedules.add(form)
      router.replace("/schedules/{id}")
    }
  >
    <ScheduleFields
      draft={edit @draft}
      pressures={pressures}
      turbines={turbines}
      on.pick={choose_pressure(value)}
      on.cancel={router.push("/schedules")}
    />
  </form>
}

view EditScheduleScreen(id: Text) at "/schedules/{id}/edit" in Shell {
  live all_pressures = await Server.pressures.list()
  live all_turbines = await Server.turbines.list()
  live saved = await Server.schedules.editable(id)

  // A form that followed `saved` would take up a new revision unnoticed, if nothing had been typed.
  // So it keeps to the one that the person knows of, and the server refuses that if it's outdated.
  var known = @saved
  var draft = Draft.of(@known)

  // This is in the form's key, so that typing isn't put back onto a later revision, but quoted.
  var opened_revision = @saved.revision

  // A removed turbine drops out with no change of revision.
  task follow_same_revision {
    restart on @saved

    if @saved.revision == @known.revision { @known = @saved }
  }

  fn save(edited: Edit<Editable>) {
    is_reopening = @known.approved_by is not none
      and await Server.schedules.would_reopen(id, form_state.typed(edited).details)
    if is_reopening and not await agrees_to_reopen(@known.details.name) { return }
    await Server.schedules.change(id, edited, may_reopen: is_reopening) catch refusal {
      if refusal.code == "changed_elsewhere" { @known = @saved }
      fail refusal
    }

    router.replace("/schedules/{id}")
  }

  <Heading title="Edit a schedule" about="Once a change is saved, it's planned afresh as a draft."/>
  if @saved.approved_by is some(leader) {
    <p class="entry alert warning" role="status">
      "{leader} approved this schedule. Saving a change makes it a draft again."
    </p>
  }
  <form
    class="entry schedule-form"
    edits={edit @draft}
    key={(id, @opened_revision)}
    on.submit={await save(form)}
  >
    <ScheduleFields
      draft={edit @draft.details}
      pressures={@all_pressures}
      turbines={@all_turbines}
      on.pick={@draft.details.pressure.set(value)}
      on.cancel={router.push("/schedules/{id}")}
    />
  </form>
}

view ScheduleFields(
  edit draft: Draft<ScheduleDetails>,
  pressures: [ListedPressure],
  turbines: [ListedTurbine],
  on.pick: Pressure,
  on.cancel,
) {
  live chosen = @draft.pressure.value()
  live typed = read_steps(@draft.steps.text())

  <Field label="Name" value={edit @draft.name} required autofocus/>
  <fieldset form-part={edit @draft.pressure}>
    <legend>"Pressure"</legend>
    <PressurePicker listed={pressures} chosen={@chosen} on.pick={on.pick(value)}/>
    if @chosen is none { <p class="muted hint">"Choose the pressure to plan for."</p> }
  </fieldset>
  <fieldset class="choices">
    <legend>"Turbines to choose from"</legend>
    for turbine in turbines {
      <label>
        <input type="checkbox" value={turbine.id} checked={edit @draft.turbine_ids}/>
        {turbine.details.name}
        if not turbine.details.is_in_service { " (out of service)" }
      </label>
    }
  </fieldset>
  <label>
    "Steps"
    <textarea rows="6" placeholder="18, 60\n22, 30" value={edit @draft.steps}></textarea>
  </label>
  <p class="muted hint">
    "Each line has a total in kW, and then its minutes. A total of 0 is a rest."
  </p>
  <Preview problems={@typed.problems} summary={summary(@typed.steps)}/>
  <footer>
    <button type="button" on.click={on.cancel()}>"Cancel"</button>
    <button
      class="primary"
      disabled={@chosen is none or @typed.steps.is_empty() or not @typed.problems.is_empty()}
    >
      "Save"
    </button>
  </footer>
}

fn summary(steps: [Step]) -> Text? {
  if steps.is_empty() { return none }
  minutes = steps.sum(step => step.minutes)
  "{steps.size.with_noun("step", "steps")}, over {minutes.with_noun("minute", "minutes")}."
}
