// The words in which other modules' claims speak of the tables, which they can't see, and a lemma
// for rows.stet. None of this is built.
part of state

pub spec fn State.listed_turbine(self, id: Str) -> Turbine? { @turbines.row(id) }

pub spec fn State.can_choose(self, asked: Pressure?) -> Bool {
  pressure = asked else return true
  @pressures.row(pressure) is not none
}

pub spec fn State.chosen_pressure(self, asked: Pressure?) -> Pressure? {
  if asked is none { @pressures.entries().first()?.0 } else { asked }
}

// Whether the lab lists this pressure, and this turbine with a range that has this power.
pub spec fn State.lists_level(self, turbine_id: Str, pressure: Pressure, power: Int) -> Bool {
  @pressures.row(pressure) is not none
    and @turbines.row(turbine_id) is some(turbine)
    and turbine.lowest <= power <= turbine.highest
}

pub spec fn State.saved_run(self, id: Str) -> Run? { @runs.row(id) }

// Every run in the store, oldest first.
pub spec fn State.saved_runs(self) -> List<Run> { @runs.entries().map(entry => entry.1) }

// Whether a saved run that stands found this turbine smooth, or rough, at this pressure and power.
pub spec fn State.has_report(
  self,
  pressure: Pressure,
  turbine_id: Str,
  power: Int,
  smoothness: Smoothness,
) -> Bool {
  any id: Text {
    @runs.row(id) is some(run)
      and run.stands()
      and run.report.pressure == pressure
      and run.report.turbine_id == turbine_id
      and run.report.power == power
      and run.report.smoothness == smoothness
  }
}

// How many saved runs are the same as this one in every way. A sweep may have such repeats.
pub spec fn State.copies_of(self, run: Run) -> Int {
  @runs.sum(saved => if saved == run { 1 } else { 0 })
}

// The runs in the store that belong to this sweep, by id.
pub spec fn State.saved_sweep(self, sweep_id: Text) -> List<(Text, Run)> {
  @runs.entries().filter(row => row.1.report.sweep_id == sweep_id)
}

pub spec fn State.saved_schedule(self, id: Str) -> Schedule? { @schedules.row(id) }

// An index finds the same runs as a search of the whole table, and both are in order of id.
proof fn same_rows(found: [(Text, Run)], wanted: [(Text, Run)]) {
  require are_in_order(found), are_in_order(wanted)
  require are_among(found, wanted), are_among(wanted, found)
  claim identical(found, wanted)

  same_members_sorted(found, wanted, (a, b) => a.0 < b.0)
}

spec fn are_in_order(rows: [(Text, Run)]) -> Bool {
  every j in 0..rows.size {
    every i in 0..j { rows[i].0 < rows[j].0 }
  }
}

spec fn are_among(rows: [(Text, Run)], others: [(Text, Run)]) -> Bool {
  every row in rows {
    any other in others { identical(row, other) }
  }
}
