// The lab that the scenes about schedules start from.
import calls { Edit, ExportCall, Seen }
import server/scenarios { TestClient }
import ../share/measures { Pressure }
import ./lab { Lab, open_lab, rough, smooth }
import ./moves { Figures }
import ./schedule_plans { Outcome, ShownSchedule }
import ./schedules { Editable, ScheduleDetails }
import ./turbines { Details }

pub const day_steps = "18,60\n22,60\n18,60"

// Also returns the id of a third turbine, Pelton. Every run is at 200 kPa.
pub fn open_tested_lab() -> (Lab, Text) {
  lab = open_lab()
  pelton = lab.leader.send(Server.turbines.add(Details { name: "Pelton", lowest: 4, highest: 12 }))
  for run in [
    smooth(lab.francis, 12, 80), smooth(lab.francis, 16, 90), smooth(lab.francis, 18, 90),
    rough(lab.francis, 13, 80), rough(lab.francis, 14, 80),
    smooth(lab.kaplan, 6, 90), smooth(lab.kaplan, 8, 90), smooth(lab.kaplan, 10, 80),
    smooth(lab.kaplan, 12, 80),
    smooth(pelton, 6, 95), smooth(pelton, 8, 80),
  ] {
    lab.bo.send(run)
  }

  (lab, pelton)
}

// It has runs at 300 kPa too. Also returns the id of Ann's draft, Day, which is at 200 kPa.
pub fn open_two_pressure_lab() -> (Lab, Text) {
  lab = open_lab()
  for run in [
    smooth(lab.francis, 12, 80), smooth(lab.francis, 16, 90),
    rough(lab.francis, 13), rough(lab.francis, 14),
    smooth(lab.kaplan, 6, 90), smooth(lab.kaplan, 10, 80),
    smooth(lab.francis, 12, 90, 300), rough(lab.francis, 16, 90, 300),
    smooth(lab.kaplan, 6, 90, 300),
  ] {
    lab.bo.send(run)
  }

  day_id = add_day(lab)
  (lab, day_id)
}

// With Francis and Kaplan ticked.
pub fn day(lab: Lab, steps: Str = day_steps, pressure: Pressure = 200) -> ScheduleDetails {
  ScheduleDetails { name: "Day", pressure, turbine_ids: [lab.francis, lab.kaplan], steps }
}

// Ann is its author.
pub fn add_day(lab: Lab, steps: Str = day_steps, pressure: Pressure = 200) -> Text {
  lab.ann.send(Server.schedules.add(day(lab, steps, pressure)))
}

// The edit that `member` would send from a screen that they opened now.
pub fn new_steps(
  member: TestClient,
  id: Str,
  steps: Str,
  may_reopen: Bool = true,
) -> ExportCall<Editable> {
  was = member.send(Server.schedules.editable(id))
  now = Editable { ..was, details: ScheduleDetails { ..was.details, steps } }
  Server.schedules.change(id, Edit.of(was, now), may_reopen: may_reopen)
}

// As they would be edited, newest first.
pub fn saved_schedules(lab: Lab) -> List<ScheduleDetails> {
  lab.leader.send(Server.schedules.list())
    .map(it => lab.leader.send(Server.schedules.editable(it.version.id)).details)
}

pub fn shown(member: TestClient, id: Str) -> ShownSchedule {
  member.send(Server.schedule_plans.show(id))
}

// The approval that the leader would send from a screen that they opened now.
pub fn approval(lab: Lab, id: Str) -> ExportCall<()> {
  Server.schedule_plans.approve(Seen.of(shown(lab.leader, id).proposal else panic("it's a draft")))
}

// The same for reopening.
pub fn reopening(lab: Lab, id: Str) -> ExportCall<()> {
  Server.schedules.reopen(Seen.of(shown(lab.leader, id).listed.version))
}

pub fn set_in_service(lab: Lab, turbine_id: Str, is_in_service: Bool) {
  was = lab.leader.send(Server.turbines.list()).first_where(it => it.id == turbine_id)?.details
    else panic("it's listed")
  _ = lab.leader.send(Server.turbines.change(turbine_id, Edit.of(was, Details {
    ..was,
    is_in_service,
  })))
}

// As in "F12 + K6, rest".
pub fn plan_words(schedule: ShownSchedule) -> Text {
  schedule.steps.map(planned => outcome_words(planned.outcome)).join(", ")
}

fn outcome_words(outcome: Outcome) -> Text {
  match outcome {
    :rest => "rest"
    :run(pair) =>
      [pair.first, pair.second].map(it => "{it.turbine.first_bytes(1)}{it.level.power}").join(" + ")
    :held(reasons) =>
      reasons.map(it => "{it.turbine.first_bytes(1)}{it.power} {it.cause.name}").join(" and ")
    :gap(gap) => "{gap.reason.name} between {gap.below else 0} and {gap.above else 0}"
  }
}

pub fn figure_words(shown_figures: Figures?) -> Text {
  figures = shown_figures else return "none"
  efficiency = figures.efficiency.map(it => "{it}%") else "none"
  "{figures.rough_count}, {figures.start_count} and {efficiency}"
}
