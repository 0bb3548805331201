// The sweeps that this person has pasted for a turbine and a pressure, each of which they can take
// back.
import calls
import locale
import widgets/dialog
import widgets/toasts
import ../../share/measures { Pressure, Remark }
import ../../src/sweeps { ShownSweep }
import ./layout { Field }

pub view OwnSweeps(turbine_id: Text, pressure: Pressure, place: Str) {
  live found = Server.sweeps.own(turbine_id, pressure)

  if @found is some(listed) {
    <section class="sweeps">
      <h2>"Your sweeps"</h2>
      if listed.is_empty() { <p class="muted">"You have none for {place}."</p> }
      <ul class="list" tabindex="-1">
        for sweep in listed key sweep.version.id { <SweepRow sweep={sweep} place={place}/> }
      </ul>
    </section>
  }
}

view SweepRow(sweep: ShownSweep, place: Str) {
  live saved_at = locale.date_time(sweep.saved_at)
  var is_asking = false

  <li tabindex="-1">
    <div>
      {@saved_at}
      <small>{counts(sweep)}</small>
      if rough_warning(sweep) is some(warning) { <small>{warning}</small> }
    </div>
    if sweep.withdrawable_count > 0 {
      <button
        class="small"
        aria-label="Take back the sweep of {@saved_at}"
        on.click={@is_asking = true}
      >
        "Take back"
      </button>
    }
    if @is_asking {
      <TakeBackDialog sweep={sweep} place={place} on.close={@is_asking = false}/>
    }
  </li>
}

view TakeBackDialog(sweep: ShownSweep, place: Str, on.close) {
  live question = "Take back your sweep for {place}?"

  // The dialog gives the sweep's counts afresh, so a change from before it opened has been seen.
  live decision = calls.deciding_on(sweep.version)

  fn take_back(reason: Remark) {
    count = await Server.sweeps.take_back(@decision.seen, reason)
    message = "Withdrew {runs_of(count)}."
    if rough_warning(sweep) is some(warning) {
      toasts.show("{message} {warning}", kind: :warning)
    } else {
      toasts.show(message, kind: :success)
    }

    await on.close()
  }

  <dialog.AlertDialog aria-label={@question} on.close={on.close()}>
    <h2>{@question}</h2>
    <form key={sweep.version.id} on.submit={await take_back(form)}>
      <p class="muted">"{locale.date_time(sweep.saved_at)} · {counts(sweep)}"</p>
      <p>
        "{runs_of(sweep.withdrawable_count)} will be withdrawn, and will stay on record but never count again."
      </p>
      if rough_warning(sweep) is some(warning) { <p class="alert warning">{warning}</p> }
      <Field label="Reason" name="reason" placeholder="Optional" autofocus/>
      <footer>
        <button type="button" on.click={on.close()}>"Cancel"</button>
        <button class="primary">"Take back"</button>
      </footer>
    </form>
  </dialog.AlertDialog>
}

fn runs_of(count: Int) -> Text { count.with_noun("run", "runs") }

fn counts(sweep: ShownSweep) -> Text {
  "{runs_of(sweep.run_count)}, {sweep.standing_count.with_commas()} standing"
}

fn rough_warning(sweep: ShownSweep) -> Text? {
  match sweep.standing_count - sweep.withdrawable_count {
    0 => none
    1 => "1 rough report stands until a leader dismisses it."
    count => "{count.with_commas()} rough reports stand until a leader dismisses them."
  }
}
