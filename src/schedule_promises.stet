// The words in which schedule_plans.stet's claims are written. None of this is built.
part of schedule_plans

// The turbine is ticked, listed and in service.
spec fn may_run(db: State, schedule: Schedule, turbine_id: Str) -> Bool {
  schedule.turbine_ids.has(turbine_id) and db.listed_turbine(turbine_id)?.is_in_service == true
}

// These are the saved steps. Each pair adds up to its own, on two turbines that may run, under
// their own names, at levels that are smooth now.
spec fn offers_safe_pairs(db: State, schedule: Schedule, steps: [PlannedStep]) -> Bool {
  steps.size == schedule.steps.size and every i in 0..steps.size {
    steps[i].step == schedule.steps[i]
      and if steps[i].outcome is :run(pair) {
        pair.first.level.power + pair.second.level.power == schedule.steps[i].total
          and pair.first.level.turbine_id != pair.second.level.turbine_id
          and is_safe_share(db, schedule, pair.first)
          and is_safe_share(db, schedule, pair.second)
      }
  }
}

spec fn is_safe_share(db: State, schedule: Schedule, share: Share) -> Bool {
  may_run(db, schedule, share.level.turbine_id)
    and is_safe(db, schedule.pressure, share.level.turbine_id, share.level.power)
    and db.listed_turbine(share.level.turbine_id)?.name == share.turbine
}

// A step is held exactly when its approved pair can't be run, and otherwise shows that very pair.
spec fn is_as_approved(
  db: State,
  pressure: Pressure,
  pairs: [FixedPair?],
  steps: [PlannedStep],
) -> Bool {
  every i in 0..steps.size {
    (steps[i].outcome is :held(_)) == holds_up(db, pressure, pairs[i]) and match steps[i].outcome {
      :run(pair) => pairs[i]
        == FixedPair { first: setting_of(pair.first.level), second: setting_of(pair.second.level) }
      :rest => pairs[i] is none
      :held(_) => true
      :gap(_) => false
    }
  }
}

// No plan passes fewer rough levels than the one that's shown, and the figure for that is right.
spec fn is_smoothest_draft(db: State, schedule: Schedule, shown: ShownSchedule) -> Bool {
  plan = shown.steps.map(planned => pair_of(planned.outcome))
  (every planned in shown.steps {
    (planned.outcome is :gap(_)) == (planned.outcome is not :run(_) and planned.step.total > 0)
  })
    and any levels: [Level] {
      are_levels_of(db, schedule, levels)
        and is_smoothest(levels, schedule.steps, plan)
        and shown.course?.figures.rough_count == rough_along(levels, none, plan)
    }
}

// These are all that the saved runs say of the turbines that may run, once each.
spec fn are_levels_of(db: State, schedule: Schedule, levels: [Level]) -> Bool {
  is_in_order(levels) and every level: Level {
    levels.has(level)
      == (may_run(db, schedule, level.turbine_id) and is_finding(db, schedule.pressure, level))
  }
}

spec fn is_named(turbines: Map<Text, Turbine>, outcome: Outcome) -> Bool {
  :run(pair) = outcome else return true
  turbines.get(pair.first.level.turbine_id)?.name == pair.first.turbine
    and turbines.get(pair.second.level.turbine_id)?.name == pair.second.turbine
}
