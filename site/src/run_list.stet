// A run as the lab sees it, with the buttons to withdraw, dismiss or restore it.
import calls
import widgets/dialog
import widgets/relative_time { RelativeTime }
import ../../share/measures { Remark, Smoothness }
import ../../src/runs { Action, RunVersion, ShownRun }
import ./layout { Field }

table verb(action: Action) -> Str {
  :withdraw => "Withdraw"
  :dismiss  => "Dismiss"
  :restore  => "Restore"
}

table past_tense(action: Action) -> Str {
  :withdraw => "Withdrawn"
  :dismiss  => "Dismissed"
  :restore  => "Restored"
}

table consequence(action: Action, smoothness: Smoothness) -> Str {
  :withdraw | _       => "It will stay on record, but will never count again. You can report it afresh."
  :restore  | :rough  => "Its level will be rough, and out of every suggestion."
  :restore  | :smooth => "It will count toward its level again."
  _         | :rough  => "Unless another rough report stands, any smooth run at this level will let it be suggested."
  _         | :smooth => "It will stay on record, but won't count toward its level."
}

pub view SmoothnessBadge(smoothness: Smoothness) {
  <span class="badge {if smoothness is :rough { "danger" } else { "primary" }}">
    {smoothness.label}
  </span>
}

pub view RunItem(run: ShownRun) {
  live decision = calls.deciding_on(RunVersion { id: run.id, decision_count: run.decisions.size })
  var asking: Action? = none

  <li class="run" class.set-aside={run.status is not :standing} tabindex="-1">
    <div class="row">
      <SmoothnessBadge smoothness={run.smoothness}/>
      <strong class="number">"{run.efficiency}%"</strong>
      <span class="muted">"{run.author}, "<RelativeTime at={run.reported_at} is_past={true}/></span>
      for action in run.allowed key action {
        <button
          class="small end"
          aria-label="{verb(action)} {run.author}'s {run.smoothness.name} run"
          on.click={@asking = action}
        >
          {verb(action)}
        </button>
      }
    </div>
    if not run.note.is_blank() { <p>{run.note}</p> }
    for i, made in run.decisions key i {
      <p class="decision muted">
        "{past_tense(made.action)} by {made.by}, "
        <RelativeTime at={made.at} is_past={true}/>
        if not made.reason.is_blank() { ": {made.reason}" }
      </p>
    }
    if @asking is some(action) {
      <DecisionDialog
        run={run}
        action={action}
        on.decide={await Server.runs.decide(@decision.seen, action, value)}
        on.close={@asking = none}
      />
    }
  </li>
}

view DecisionDialog(run: ShownRun, action: Action, on.decide: Remark, on.close) {
  live question = "{verb(action)} {run.author}'s {run.smoothness.name} run at {run.power} kW?"

  fn decide(reason: Remark) {
    await on.decide(reason)
    await on.close()
  }

  <dialog.AlertDialog aria-label={@question} on.close={on.close()}>
    <h2>{@question}</h2>
    <form key={run.id} on.submit={await decide(form)}>
      <p>{consequence(action, run.smoothness)}</p>
      <Field label="Reason" name="reason" required={action is not :withdraw} autofocus/>
      <footer>
        <button type="button" on.click={on.close()}>"Cancel"</button>
        <button class="primary">{verb(action)}</button>
      </footer>
    </form>
  </dialog.AlertDialog>
}
