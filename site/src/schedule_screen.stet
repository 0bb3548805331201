// One schedule, with its plan.
import calls
import icons { Icon }
import locale
import ../../src/moves { Figures }
import ../../src/schedule_plans { Proposal, ShownSchedule }
import ../../src/schedules { ListedSchedule }
import ./layout { Heading, Shell }
import ./schedule_chart { PowerChart }
import ./schedule_stage { agrees_to_reopen, StageBadge }
import ./schedule_steps { StepTable }
import ./screen_pressure { RememberPressure }

view ScheduleScreen(id: Text) at "/schedules/{id}" in Shell {
  live shown = await Server.schedule_plans.show(id)

  <RememberPressure shown={@shown.listed.pressure}/>
  <Heading title={@shown.listed.name} about={about(@shown)}>
    <div class="row">
      if @shown.listed.may_change {
        <a class="button" href="/schedules/{id}/edit"><Icon name={icons.pencil}/>"Edit"</a>
        if @shown.approval is not none { <ReopenButton schedule={@shown.listed}/> }
      }
      if @shown.proposal is some(proposal) {
        <ApproveButton proposal={proposal} disabled={has_gap(@shown)}/>
      }
    </div>
  </Heading>
  <p class="stage" role="status">
    <StageBadge stage={@shown.listed.stage}/>" {stage_note(@shown)}"
  </p>
  if @shown.course is some(course) {
    <FigureList figures={course.figures} by_suggestions={@shown.by_suggestions}/>
    <PowerChart tracks={course.tracks} steps={@shown.steps.map(it => it.step)}/>
  }
  <StepTable
    steps={@shown.steps}
    moves={@shown.course?.moves else []}
    pressure={@shown.listed.pressure}
  />
}

fn about(schedule: ShownSchedule) -> Text {
  names = schedule.ticked.map(it => if it.is_in_service {
    "{it.name}"
  } else {
    "{it.name} (out of service)"
  })

  turbines = if names.is_empty() { "No turbines" } else { names.join(", ") }
  "{schedule.listed.pressure} kPa · {turbines} · added by {schedule.listed.author}"
}

fn has_gap(schedule: ShownSchedule) -> Bool { schedule.steps.any(it => it.outcome is :gap(_)) }

fn stage_note(schedule: ShownSchedule) -> Text {
  approval = schedule.approval else {
    if has_gap(schedule) { return "It can't be approved while it has a gap." }
    return "Its plan follows the runs until a leader approves it."
  }

  approved = "{approval.by} approved its pairs on {locale.date_time(approval.at)}."
  if schedule.listed.stage is :approved { return approved }
  "Don't follow it until the causes below have gone. {approved}"
}

view ApproveButton(proposal: Proposal, ...button) {
  live decision = calls.deciding_on(proposal)

  <button class="primary" on.click={await Server.schedule_plans.approve(@decision.seen)} ...>
    "Approve"
  </button>
}

view ReopenButton(schedule: ListedSchedule) {
  live decision = calls.deciding_on(schedule.version)

  <button
    on.click={
      if await agrees_to_reopen(schedule.name) { await Server.schedules.reopen(@decision.seen) }
    }
  >
    "Reopen"
  </button>
}

view FigureList(figures: Figures, by_suggestions: Figures?) {
  <dl class="stats">
    <Figure
      label="Rough levels passed"
      value="{figures.rough_count}"
      other={by_suggestions.map(it => "{it.rough_count}")}
    />
    <Figure
      label="Starts"
      value="{figures.start_count}"
      other={by_suggestions.map(it => "{it.start_count}")}
    />
    <Figure
      label="Efficiency"
      value={efficiency_text(figures)}
      other={by_suggestions.map(it => efficiency_text(it))}
    />
  </dl>
}

view Figure(label: Str, value: Str, other: Text?) {
  <div>
    <dt>{label}</dt>
    <dd>{value}</dd>
    if other is some(suggested) {
      <dd class="muted">"{suggested} with Share's suggestions"</dd>
    }
  </div>
}

fn efficiency_text(figures: Figures) -> Text { figures.efficiency.map(it => "{it}%") else "None" }
