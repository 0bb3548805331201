// Reads and changes the lab's tables. Each function takes a Member or a Leader, and asks
// access.stet about anything more.
part of state

// ## Turbines

// By id, in the order that they were listed.
pub fn State.all_turbines(self, _member: Member) -> Map<Text, Turbine> {
  claim every id: Text { result.get(id) == @listed_turbine(id) }

  @turbines.all().to_map()
}

pub fn State.turbine(self, _member: Member, id: Str) -> Turbine {
  @turbines.get(id) else fail calls.not_found("That turbine isn't on the lab's list any more.")
}

pub fn State.save_turbine(edit self, _leader: Leader, id: Str, take turbine: Turbine) {
  if @turbines.find(it => it.name, turbine.name_key()) is some((other_id, _)) and other_id != id {
    fail calls.invalid("Another turbine has that name.", field: "name")
  }

  its_runs = @runs.all_with_key(it => it.turbine, id).values()
  if its_runs.first_where(run => run.stands() and not turbine.has_level(run.report.power))
      is some(stranded) {
    power = stranded.report.power
    fail calls.invalid("A run at {power} kW still stands, so the range has to include it.")
  }

  @turbines.put(id, turbine)
}

pub fn State.remove_turbine(edit self, _leader: Leader, id: Str) {
  if @runs.count_by(it => it.turbine, id) > 0 {
    fail calls.invalid("That turbine has runs, so it has to stay. You can take it out of service.")
  }

  @turbines.remove(id)
}

// ## Pressures

// Each one's label, from the lowest pressure to the highest.
pub fn State.all_pressures(self, _member: Member) -> Map<Pressure, PressureLabel> {
  @pressures.all().to_map()
}

pub fn State.pressure_label(self, _member: Member, pressure: Pressure) -> PressureLabel {
  @pressures.get(pressure) else fail calls.not_found("The lab isn't studying {pressure} kPa.")
}

// The pressure that was asked for, or else the lowest. It's none if none has been listed.
pub fn State.choose_pressure(self, member: Member, asked: Pressure?) -> Pressure? {
  claim if succeeds and asked is not none { result == asked }
  claim succeeds == @can_choose(asked)
  claim if succeeds { result == @chosen_pressure(asked) }

  pressure = asked else return @pressures.all().keys().first()
  _ = @pressure_label(member, pressure)
  pressure
}

pub fn State.save_pressure(
  edit self,
  _leader: Leader,
  pressure: Pressure,
  take label: PressureLabel,
) {
  @pressures.put(pressure, label)
}

pub fn State.remove_pressure(edit self, _leader: Leader, pressure: Pressure) {
  if @runs.count_by(it => it.pressure, pressure) > 0 {
    fail calls.invalid("{pressure} kPa has runs, so it has to stay on the list.")
  }

  if @schedules.count_by(it => it.pressure, pressure) > 0 {
    fail calls.invalid("{pressure} kPa has a schedule, so it has to stay on the list.")
  }

  @pressures.remove(pressure)
}

// ## Runs

pub fn State.run(self, _member: Member, id: Str) -> Run {
  @runs.get(id) else fail calls.not_found("There's no such run.")
}

// These two are by id, oldest first.
pub fn State.all_runs(self, _member: Member) -> Map<Text, Run> {
  claim every id: Text { result.get(id) == @saved_run(id) }

  @runs.all().to_map()
}

pub fn State.runs_on(self, _member: Member, turbine_id: Str) -> Map<Text, Run> {
  @runs.all_with_key(it => it.turbine, turbine_id).to_map()
}

pub fn State.runs_at(self, _member: Member, pressure: Pressure) -> List<Run> {
  // A run that went missing here could be the rough report that should have stopped a suggestion,
  // and one that came twice would tilt a mean.
  claim result == @saved_runs().filter(run => run.report.pressure == pressure)

  // These follow from that, but the proof of findings.levels_at needs them, or it takes a long
  // search.
  claim every id: Text {
    if @runs.row(id) is some(run) and run.report.pressure == pressure { result.has(run) }
  }

  claim every run in result {
    any id: Text { @runs.row(id) == run }
  }

  rows = @runs.all_with_key(it => it.pressure, pressure).to_list()
  spec wanted = @runs.entries().filter(row => row.1.report.pressure == pressure)
  proof same_rows(rows, wanted)
  rows.map(row => row.1)
}

pub fn State.add_run(edit self, member: Member, id: Str, take report: Report) {
  @check_level(member, report)
  @runs.insert(id, Run { report })
}

pub fn State.decide(edit self, member: Member, tx: Tx, id: Str, action: Action, reason: Remark) {
  var run = @run(member, id)
  if member.refusal(action, run) is some(why) { fail calls.forbidden(why) }
  if action is :restore { @check_level(member, run.report) }
  run.decisions.push(Decision { action, by_id: member.id, at: tx.now, reason })
  @runs.put(id, run)
}

fn State.check_level(self, member: Member, report: Report) {
  _ = @pressure_label(member, report.pressure)
  turbine = @turbine(member, report.turbine_id)
  if not turbine.has_level(report.power) {
    range = "{turbine.lowest} to {turbine.highest} kW"
    fail calls.invalid(
      "{turbine.name} runs from {range}, and not at {report.power} kW.",
      field: "power",
    )
  }
}

// ## Sweeps

// The runs that the member has pasted for this turbine and pressure, oldest first.
pub fn State.own_pasted_runs(
  self,
  member: Member,
  turbine_id: Str,
  pressure: Pressure,
) -> List<Run> {
  @runs.all_with_key(it => it.pasted, (member.id, turbine_id, pressure)).values()
}

// Its runs by id, whether or not they stand.
pub fn State.own_sweep(self, member: Member, sweep_id: Text) -> List<(Text, Run)> {
  spec wanted = @saved_sweep(sweep_id)
  claim succeeds
    == (not wanted.is_empty() and wanted.all(row => row.1.report.author_id == member.id))
  claim if succeeds { identical(result, wanted) }

  // Other modules can't see the table, so these say what that means: no run comes twice, each is
  // saved as it's given, and none is missed.
  claim if succeeds {
    every j in 0..result.size {
      every i in 0..j { result[i].0 < result[j].0 }
    }
  }

  claim if succeeds {
    every row in result {
      @saved_run(row.0) == row.1 and row.1.report.sweep_id == sweep_id
    }
  }

  claim if succeeds {
    every id: Text {
      if @saved_run(id) is some(run) and run.report.sweep_id == sweep_id {
        any row in result { row.0 == id }
      }
    }
  }

  rows = @runs.all_with_key(it => it.sweep, sweep_id).to_list()
  proof same_rows(rows, wanted)
  if rows.is_empty() { fail calls.not_found("There's no such sweep.") }
  if not member.may_take_back(rows) {
    fail calls.forbidden("You can only take back your own sweep.")
  }

  rows
}

// ## Schedules

// By id, oldest first.
pub fn State.all_schedules(self, _member: Member) -> Map<Text, Schedule> {
  claim every id: Text { identical(result.get(id), @saved_schedule(id)) }

  @schedules.all().to_map()
}

pub fn State.schedule(self, _member: Member, id: Str) -> Schedule {
  @schedules.get(id) else fail calls.not_found("There's no such schedule.")
}

pub fn State.add_schedule(edit self, member: Member, id: Str, take schedule: Schedule) {
  _ = @pressure_label(member, schedule.pressure)
  @schedules.insert(id, schedule)
}

// It keeps its author, and becomes a draft.
pub fn State.replace_schedule(edit self, member: Member, id: Str, take schedule: Schedule) {
  Schedule { author_id, revision, .. } = @schedule_to_change(member, id)
  _ = @pressure_label(member, schedule.pressure)
  @schedules.put(id, Schedule { ..schedule, author_id, revision: revision + 1, approval: none })
}

pub fn State.approve(edit self, member: Member, tx: Tx, id: Str, take pairs: List<FixedPair?>) {
  draft = @draft_to_approve(member, id)
  approval = Approval { by_id: member.id, at: tx.now, pairs }
  @schedules.put(id, Schedule { ..draft, revision: draft.revision + 1, approval })
}

pub fn State.remove_schedule(edit self, member: Member, id: Str) {
  _ = @schedule_to_change(member, id)
  @schedules.remove(id)
}
