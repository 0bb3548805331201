// Whether a schedule is a draft, approved or on hold, and the question before it loses an approval.
import widgets/dialog
import ../../src/schedules { Stage }

pub view StageBadge(stage: Stage) {
  <span class="badge" class.success={stage is :approved} class.danger={stage is :on_hold}>
    {stage.label}
  </span>
}

pub fn agrees_to_reopen(name: Str) -> Bool {
  await dialog.confirm(
    "Make {name} a draft again? Its pairs may change.",
    accept: "Make it a draft",
  )
}
