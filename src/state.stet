// What the server saves, and the rules that every change has to follow. The lab's tables are
// private to this module, so other code can only reach them through rows.stet, as access.stet
// allows.
part access, rows, state_promises

import calls
import server/backend { Tx, User }
import server/members
import server/saved_state
import server/store
import ../share/measures { Pressure, Remark, Smoothness }
import ./records {
  Action, Approval, Decision, FixedPair, PressureLabel, Report, Run, Schedule, Status, Turbine,
  UserName,
}
import ./roles { Role }

pub type State {
  // By user id. Show these to others, and not email addresses.
  pub names: store.Table<Text, UserName> = store.Table(),

  // By id, which is also the order that they were listed in.
  turbines: store.Table<Text, Turbine, store.InMemory, TurbineIndexes> = store.Table(),

  // By kilopascals, so that a run's pressure can never be changed under it.
  pressures: store.Table<Pressure, PressureLabel> = store.Table(),

  // By id, which is also the order that they were reported in.
  runs: store.Table<Text, Run, store.InMemory, RunIndexes> = store.Table(),

  // By id, which is also the order that they were added in.
  schedules: store.Table<Text, Schedule, store.InMemory, ScheduleIndexes> = store.Table(),
}

pub State is store.Tables

pub data TurbineIndexes { name: store.Index<Text> }

pub TurbineIndexes is store.Indexes<Text, Turbine> {
  fn add_keys(edit self, _id: Text, turbine: Turbine) { @name.add_unique(turbine.name_key()) }
}

pub data RunIndexes {
  turbine: store.Index<Text>,
  pressure: store.Index<Pressure>,
  sweep: store.Index<Text>,
  pasted: store.Index<(Text, Text, Pressure)>,  // A sweep's runs, by author, turbine and pressure.
}

pub RunIndexes is store.Indexes<Text, Run> {
  fn add_keys(edit self, _id: Text, run: Run) {
    Report { author_id, turbine_id, pressure, sweep_id, .. } = run.report
    @turbine.add(turbine_id)
    @pressure.add(pressure)
    if sweep_id is some(id) {
      @sweep.add(id)
      @pasted.add((author_id, turbine_id, pressure))
    }
  }
}

pub data ScheduleIndexes { pressure: store.Index<Pressure> }

pub ScheduleIndexes is store.Indexes<Text, Schedule> {
  fn add_keys(edit self, _id: Text, schedule: Schedule) { @pressure.add(schedule.pressure) }
}

pub const database = saved_state.Database<State>.new()

// Users sign in with an email address that they've shown is theirs. Their session is in a cookie.
pub const store_options: saved_state.Options = saved_state.Options {
  members: members.Options {
    token_transport: :cookie,
    names: :confirmed_emails,
    top_role: Role.leader.rank(),  // so that a leader who leaves can be removed by another
  },
}

pub State is saved_state.Stored {
  keeps_members = true
  keeps_jobs = true
  staff_role = Role.leader.rank()  // The lowest rank for an export that takes `Staff`.

  // This runs after every change, and nothing is saved if a rule is broken. A `proved require`
  // also has `stet prove` show that no mutation can break its rule.
  fn rules(before: State, after: State, edit tx: saved_state.Tx) {
    State { names, turbines, pressures, runs, schedules } = after
    is_leader = tx.role >= Role.leader.rank()

    only_own_name = names.all_changes(before.names, (member_id, _, _) => member_id == tx.user_id)
    tx.guard_rule("only a leader can set someone else's name", only_own_name or is_leader)

    same_lists = turbines.all_changes(before.turbines, (_, _, _) => false)
      and pressures.all_changes(before.pressures, (_, _, _) => false)
    kept_lists =
      tx.keeps_rule("only a leader lists turbines and pressures", same_lists or is_leader)
    proved require kept_lists

    is_member = tx.role >= Role.engineer.rank()
    own_reports = runs.all_changes(before.runs, (_, old_run, new_run) => {
      (none, some(run)) = (old_run, new_run) else return true
      is_member and run.report.author_id == tx.user_id and run.decisions.is_empty()
    })

    kept_own_reports = tx.keeps_rule("members report runs in their own names", own_reports)
    proved require kept_own_reports

    only_grows = runs.all_changes(before.runs, (_, old_run, new_run) => {
      earlier = old_run else return true
      new_run is some(later) and adds_one_decision(earlier, later, tx.user_id)
    })

    kept_only_grows = tx.keeps_rule("a run and its history are never edited or deleted", only_grows)
    proved require kept_only_grows

    rough_stands = runs.all_changes(before.runs, (_, old_run, new_run) => {
      earlier = old_run else return true
      if earlier.report.smoothness is :smooth or not earlier.stands() { return true }
      new_run is some(later) and (later.stands() or (is_leader and later.status() is :dismissed))
    })

    kept_rough_stands =
      tx.keeps_rule("a rough report stands until a leader dismisses it", rough_stands)
    proved require kept_rough_stands

    only_withdraws = runs.all_changes(before.runs, (_, old_run, new_run) => {
      earlier = old_run else return true
      is_own = is_member and earlier.report.author_id == tx.user_id
      is_own and earlier.stands() and new_run?.status() == :withdrawn
    })

    kept_only_withdraws =
      tx.keeps_rule("an engineer can only withdraw their own run", only_withdraws or is_leader)
    proved require kept_only_withdraws

    // Nor may it be dismissed, since it could then be restored.
    stays_withdrawn = runs.all_changes(before.runs, (_, old_run, new_run) => {
      old_run?.status() != :withdrawn or new_run?.status() == :withdrawn
    })

    kept_stays_withdrawn = tx.keeps_rule("a withdrawn run stays withdrawn", stays_withdrawn)
    proved require kept_stays_withdrawn

    own_schedules = schedules.all_changes(before.schedules, (_, old_schedule, new_schedule) => {
      schedule = new_schedule else return true
      earlier = old_schedule else return is_member and schedule.author_id == tx.user_id
      schedule.author_id == earlier.author_id
    })

    kept_own_schedules =
      tx.keeps_rule("a schedule's author is the member who added it", own_schedules)
    proved require kept_own_schedules

    only_by_author = schedules.all_changes(before.schedules, (_, old_schedule, _) => {
      earlier = old_schedule else return true
      is_member and earlier.author_id == tx.user_id
    })

    kept_only_by_author =
      tx.keeps_rule("only its author or a leader changes a schedule", only_by_author or is_leader)
    proved require kept_only_by_author

    leaders_approve = schedules.all_changes(before.schedules, (_, old_schedule, new_schedule) => {
      approval = new_schedule?.approval else return true
      is_leader and approval.by_id == tx.user_id and old_schedule is not none
    })

    kept_leaders_approve =
      tx.keeps_rule("only a leader approves a schedule, in their own name", leaders_approve)
    proved require kept_leaders_approve

    stays_put = schedules.all_changes(before.schedules, (_, old_schedule, new_schedule) => {
      old_schedule?.approval is none or new_schedule?.approval is none
    })

    kept_stays_put = tx.keeps_rule("an approved schedule can only change to a draft", stays_put)
    proved require kept_stays_put
  }

  // These are also tested on all the rows that a new release starts with. A run can be left without
  // its turbine or its pressure by a change to either side, so each side has a rule.
  fn invariants(before: State, after: State, edit checks: saved_state.Checks) {
    State { turbines, pressures, runs, schedules, .. } = after

    are_listed = runs.all_new_values(
      before.runs,
      run => (run.report.turbine_id, run.report.pressure),
      ((turbine_id, pressure)) => turbines.has(turbine_id) and pressures.has(pressure),
    )
    are_in_range = runs.all_new_values(
      before.runs,
      run => (run.stands(), run.report.turbine_id, run.report.power),
      ((stands, turbine_id, power)) => not stands
        or turbines.get(turbine_id)?.has_level(power) == true,
    )
    runs_fit = are_listed and are_in_range
    kept_runs_fit =
      checks.keeps_rule("a run is at a level and a pressure that the lab lists", runs_fit)
    proved require kept_runs_fit

    turbines_fit = turbines.all_changes(before.turbines, (id, _, new_turbine) => {
      its_runs = runs.all_with_key(it => it.turbine, id).values()
      turbine = new_turbine else return its_runs.is_empty()
      its_runs.all(run => turbine.has_level(run.report.power) or not run.stands())
    })

    kept_turbines_fit =
      checks.keeps_rule("a turbine keeps the levels that its runs are at", turbines_fit)
    proved require kept_turbines_fit

    pressures_stay = pressures.all_changes(before.pressures, (pressure, _, label) => {
      label is not none or runs.count_by(it => it.pressure, pressure) == 0
    })

    kept_pressures_stay =
      checks.keeps_rule("a pressure that has runs isn't removed", pressures_stay)
    proved require kept_pressures_stay

    schedules_fit =
      schedules.all_new_values(before.schedules, it => it.pressure, it => pressures.has(it))
    kept_schedules_fit =
      checks.keeps_rule("a schedule is at a pressure that the lab lists", schedules_fit)
    proved require kept_schedules_fit

    scheduled_stay = pressures.all_changes(before.pressures, (pressure, _, label) => {
      label is not none or schedules.count_by(it => it.pressure, pressure) == 0
    })

    kept_scheduled_stay =
      checks.keeps_rule("a pressure that has a schedule isn't removed", scheduled_stay)
    proved require kept_scheduled_stay
  }
}

fn adds_one_decision(earlier: Run, later: Run, user_id: Str) -> Bool {
  count = earlier.decisions.size
  later.report == earlier.report
    and later.decisions.size == count + 1
    and later.decisions[..count] == earlier.decisions
    and later.decisions[count].by_id == user_id
}
