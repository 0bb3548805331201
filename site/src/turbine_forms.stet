// The dialogs in which a leader describes a turbine.
import editing { Draft }
import widgets/dialog
import ../../src/turbines { Details, ListedTurbine }
import ./kept_typing { new_record }
import ./layout { Field, SaveButtons }

pub view NewTurbineDialog(on.close) {
  var draft = Draft<Details>.blank()

  <dialog.Dialog aria-label="New turbine" on.close={on.close()}>
    <h2>"New turbine"</h2>
    <form
      edits={edit @draft}
      key={new_record}
      on.submit={
        _ = await Server.turbines.add(form)
        await on.close()
      }
    >
      <TurbineFields draft={edit @draft} on.cancel={on.close()}/>
    </form>
  </dialog.Dialog>
}

pub view EditTurbineDialog(turbine: ListedTurbine, on.close) {
  var draft = Draft.of(turbine.details)

  <dialog.Dialog aria-label="Edit a turbine" on.close={on.close()}>
    <h2>"Edit {turbine.details.name}"</h2>
    <form
      edits={edit @draft}
      key={turbine.id}
      on.submit={
        await Server.turbines.change(turbine.id, form)
        await on.close()
      }
    >
      <TurbineFields draft={edit @draft} on.cancel={on.close()}/>
    </form>
  </dialog.Dialog>
}

view TurbineFields(edit draft: Draft<Details>, on.cancel) {
  <Field label="Name" value={edit @draft.name} required autofocus/>
  <Field label="Description" value={edit @draft.description} placeholder="Optional"/>
  <div class="field-row">
    <Field label="Lowest power (kW)" inputmode="numeric" value={edit @draft.lowest} required/>
    <Field label="Highest power (kW)" inputmode="numeric" value={edit @draft.highest} required/>
  </div>
  <label>
    <input type="checkbox" role="switch" checked={edit @draft.is_in_service}/>
    "In service, so it can be suggested"
  </label>
  <SaveButtons on.cancel={on.cancel()}/>
}
