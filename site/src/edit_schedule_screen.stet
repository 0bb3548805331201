// The screen on which a schedule's author or a leader edits it.
import calls { Edit }
import editing { Draft }
import form_state
import router
import ../../src/pressures
import ../../src/schedules { Editable }
import ../../src/turbines
import ./layout { Heading, Shell }
import ./schedule_fields { ScheduleFields }
import ./schedule_stage { agrees_to_reopen }

// Someone else may change the schedule while this is open, so it holds up to three revisions.
// - `latest` is the server's. Only the line about an approval shows it at once.
// - `known` is the one that the person knows of, and `draft` is that with their typing. The server
//   refuses a save if it's outdated, which tells them, and only then does it catch up.
// - `opened_revision` never moves. It's in the form's key, so typing that's left here is only put
//   back onto that same revision.
view EditScheduleScreen(id: Text) at "/schedules/{id}/edit" in Shell {
  live all_pressures = await Server.pressures.list()
  live all_turbines = await Server.turbines.list()
  live latest = await Server.schedules.editable(id)
  var known = @latest
  var draft = Draft.of(@known)
  var opened_revision = @latest.revision

  // A removed turbine drops out with no change of revision.
  task follow_same_revision {
    restart on @latest

    if @latest.revision == @known.revision { @known = @latest }
  }

  fn save(edited: Edit<Editable>) {
    is_reopening = @known.approved_by is not none
      and await Server.schedules.would_reopen(id, form_state.typed(edited).details)
    if is_reopening and not await agrees_to_reopen(@known.details.name) { return }
    await Server.schedules.change(id, edited, may_reopen: is_reopening) catch refusal {
      if refusal.code == "changed_elsewhere" { @known = @latest }
      fail refusal
    }

    router.replace("/schedules/{id}")
  }

  <Heading title="Edit a schedule" about="Once a change is saved, it's planned afresh as a draft."/>
  if @latest.approved_by is some(leader) {
    <p class="entry alert warning" role="status">
      "{leader} approved this schedule. Saving a change makes it a draft again."
    </p>
  }
  <form
    class="entry schedule-form"
    edits={edit @draft}
    key={(id, @opened_revision)}
    on.submit={await save(form)}
  >
    <ScheduleFields
      draft={edit @draft.details}
      pressures={@all_pressures}
      turbines={@all_turbines}
      on.pick={@draft.details.pressure.set(value)}
      on.cancel={router.push("/schedules/{id}")}
    />
  </form>
}
