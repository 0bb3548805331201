// The dialogs in which a leader lists a pressure, or changes its label.
import editing { Draft }
import widgets/dialog
import ../../src/pressures { ListedPressure }
import ./layout { Field, SaveButtons }

pub view NewPressureDialog(on.close) {
  <dialog.Dialog aria-label="New pressure" on.close={on.close()}>
    <h2>"New pressure"</h2>
    <form
      on.submit={
        await Server.pressures.add(form)
        await on.close()
      }
    >
      <Field label="Pressure (kPa)" name="pressure" inputmode="numeric" required autofocus/>
      <Field label="Label" name="label" placeholder="Optional, such as Dry season"/>
      <SaveButtons on.cancel={on.close()}/>
    </form>
  </dialog.Dialog>
}

pub view EditPressureDialog(pressure: ListedPressure, on.close) {
  var draft = Draft.of(pressure.label)

  <dialog.Dialog aria-label="Edit a pressure" on.close={on.close()}>
    <h2>"Edit {pressure.kilopascals} kPa"</h2>
    <form
      edits={edit @draft}
      key={pressure.kilopascals}
      on.submit={
        await Server.pressures.relabel(pressure.kilopascals, form)
        await on.close()
      }
    >
      <Field label="Label" value={edit @draft} autofocus/>
      <SaveButtons on.cancel={on.close()}/>
    </form>
  </dialog.Dialog>
}
