// One schedule, with its plan.
import icons { Icon }
import ../../src/moves { Figures }
import ../../src/schedule_plans { ShownSchedule }
import ./layout { Heading, Shell }
import ./schedule_chart { PowerChart }
import ./schedule_steps { StepTable }

view ScheduleScreen(id: Text) at "/schedules/{id}" in Shell {
  live shown = await Server.schedule_plans.show(id)

  <Heading title={@shown.listed.name} about={about(@shown)}>
    if @shown.listed.may_change {
      <a class="button" href="/schedules/{id}/edit"><Icon name={icons.pencil}/>"Edit"</a>
    }
  </Heading>
  if @shown.course is some(course) {
    <FigureList figures={course.figures} by_suggestions={@shown.by_suggestions}/>
    <PowerChart tracks={course.tracks} steps={@shown.steps.map(it => it.step)}/>
  }
  <StepTable
    steps={@shown.steps}
    moves={@shown.course?.moves else []}
    pressure={@shown.listed.pressure}
  />
}

fn about(schedule: ShownSchedule) -> Text {
  turbines = if schedule.ticked.is_empty() { "No turbines" } else { schedule.ticked.join(", ") }
  "{schedule.listed.pressure} kPa · {turbines} · added by {schedule.listed.author}"
}

view FigureList(figures: Figures, by_suggestions: Figures?) {
  <dl class="stats">
    <Figure
      label="Rough levels passed"
      value="{figures.rough_count}"
      other={by_suggestions.map(it => "{it.rough_count}")}
    />
    <Figure
      label="Starts"
      value="{figures.start_count}"
      other={by_suggestions.map(it => "{it.start_count}")}
    />
    <Figure
      label="Efficiency"
      value={efficiency_text(figures)}
      other={by_suggestions.map(it => efficiency_text(it))}
    />
  </dl>
}

view Figure(label: Str, value: Str, other: Text?) {
  <div>
    <dt>{label}</dt>
    <dd>{value}</dd>
    if other is some(suggested) {
      <dd class="muted">"{suggested} with Share's suggestions"</dd>
    }
  </div>
}

fn efficiency_text(figures: Figures) -> Text { figures.efficiency.map(it => "{it}%") else "None" }
