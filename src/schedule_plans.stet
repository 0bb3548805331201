// A schedule with its plan, as the lab's runs stand now, and a leader's approval of that plan.
part schedule_promises

import calls { Seen }
import server/backend { Tx, User }
import ../share/measures { Power, Pressure }
import ../share/steps { max_load, Step }
import ./account { name_of }
import ./findings { is_finding, is_safe }
import ./holds { Hold, holds_on, holds_up, is_on_hold, Tested }
import ./levels { is_in_order, Level, setting_of }
import ./moves { Figures, Move, power_of, rough_along }
import ./pairs { best_pair, Pair }
import ./planner { Share, Sharing }
import ./records { Approval, FixedPair, Schedule, Turbine }
import ./roles { Role }
import ./schedules { is_stage_of, listed_schedule, ListedSchedule }
import ./smoothest { is_smoothest, smoothest_plan }
import ./state { as_member, Member, State }
import ./ticks { levels_in_service, ticked_turbines }
import ./totals { Total }
import ./turbines { Details }

pub type GapReason = only_rough_pairs | no_tested_pair

// `below` and `above` are the nearest totals that a smooth pair can supply.
pub data Gap { reason: GapReason, below: Int?, above: Int? }

pub type Outcome = rest | run(Sharing) | gap(Gap) | held(List<Hold>)
pub data PlannedStep { step: Step, outcome: Outcome }

// What the chart draws of one turbine. `powers` has its power at each step.
pub data Track {
  key id: Text,
  turbine: Text,
  highest: Power,
  rough: List<Power>,
  powers: List<Int>,
}

// What following a plan would mean. `moves` has the one into each step, and then the last stop.
// `tracks` has each turbine that runs.
pub data Course { moves: List<Move>, figures: Figures, tracks: List<Track> }

// All that a leader approves. The same pairs at another pressure would be other levels.
pub data Proposal { id: Text, pressure: Pressure, steps: List<Step>, pairs: List<FixedPair?> }

pub data ShownApproval { by: Text, at: Moment }

pub data ShownSchedule {
  listed: ListedSchedule,
  ticked: List<Details>,
  steps: List<PlannedStep>,
  course: Course?,  // unless it's on hold
  approval: ShownApproval? = none,
  by_suggestions: Figures? = none,  // a draft's, for taking Share's suggestion at every step
  proposal: Proposal? = none,       // a draft's, if this member is a leader
}

export query show(user: User, db: State, id: Text) -> ShownSchedule {
  claim succeeds == (user.role >= Role.engineer.rank() and db.saved_schedule(id) is not none)
  claim if succeeds {
    db.saved_schedule(id) is some(schedule)
      and is_stage_of(db, schedule, result.listed.stage)
      and offers_safe_pairs(db, schedule, result.steps)
      and if schedule.approval is some(approval) {
        is_as_approved(db, schedule.pressure, approval.pairs, result.steps)
          and (result.course is none) == is_on_hold(db, schedule)
      } else {
        is_smoothest_draft(db, schedule, result)
      }
  }

  member = as_member(user)
  schedule = db.schedule(member, id)
  match schedule.approval {
    none => show_draft(db, member, id, schedule)
    some(approval) => show_approved(db, member, id, schedule, approval)
  }
}

fn show_draft(db: State, member: Member, id: Str, schedule: Schedule) -> ShownSchedule {
  proved require schedule.approval is none
  claim result.listed.stage is :draft
  claim offers_safe_pairs(db, schedule, result.steps)
  claim is_smoothest_draft(db, schedule, result)

  turbines = ticked_turbines(db, member, :only(schedule.turbine_ids))
  levels = levels_in_service(db, member, schedule.pressure, turbines)
  plan = smoothest_plan(levels, schedule.steps)
  suggestions = schedule.steps.map(step => best_pair(levels, step.total))
  ShownSchedule {
    listed: listed_schedule(db, member, id, schedule, false),
    ticked: turbines.map((_, turbine) => Details(turbine)),
    steps: draft_steps(turbines, levels, schedule.steps, plan),
    course: Course(turbines, levels, schedule.steps, plan),
    by_suggestions: Figures(levels, schedule.steps, suggestions),
    proposal: if member.may_approve(schedule) { Proposal(id, schedule, plan) } else { none },
  }
}

fn show_approved(
  db: State,
  member: Member,
  id: Str,
  schedule: Schedule,
  approval: Approval,
) -> ShownSchedule {
  proved require schedule.approval == approval
  claim is_stage_of(db, schedule, result.listed.stage)
  claim offers_safe_pairs(db, schedule, result.steps)
  claim is_as_approved(db, schedule.pressure, approval.pairs, result.steps)
  claim (result.course is none) == is_on_hold(db, schedule)

  turbines = ticked_turbines(db, member, :only(schedule.turbine_ids))
  tested = holds.tested_at(db, member, schedule.pressure)
  steps = approved_steps(turbines, tested, schedule.steps, approval.pairs)
  is_held = steps.any(planned => planned.outcome is :held(_))
  ShownSchedule {
    listed: listed_schedule(db, member, id, schedule, is_held),
    ticked: turbines.map((_, turbine) => Details(turbine)),
    steps,
    course: if is_held {
      none
    } else {
      Course(
        turbines,
        levels_in_service(db, member, schedule.pressure, turbines),
        schedule.steps,
        offered(steps),
      )
    },
    approval: ShownApproval { by: name_of(db, approval.by_id), at: approval.at },
  }
}

// The pairs that are fixed are planned here, and never taken from the browser.
export mutation approve(user: User, edit db: State, edit tx: Tx, seen: Seen<Proposal>) {
  // What's approved is just what a leader sent as seen.
  claim if succeeds {
    user.role >= Role.leader.rank()
      and db.saved_schedule(seen.value.id) is some(schedule)
      and schedule.pressure == seen.value.pressure
      and schedule.steps == seen.value.steps
      and schedule.approval == Approval { by_id: user.id, at: old tx.now, pairs: seen.value.pairs }
  }

  member = as_member(user)
  id = seen.value.id
  draft = db.draft_to_approve(member, id)
  turbines = ticked_turbines(db, member, :only(draft.turbine_ids))
  levels = levels_in_service(db, member, draft.pressure, turbines)
  plan = smoothest_plan(levels, draft.steps)
  proposal = Proposal(id, draft, plan)
  seen.check_unchanged(proposal)
  if has_gap(draft.steps, plan) {
    fail calls.invalid("A schedule with a gap can't be approved.")
  }

  db.approve(member, tx, id, proposal.pairs)
}

fn Proposal.new(id: Str, draft: Schedule, plan: [Pair?]) -> Proposal {
  pairs = plan.map(running => running.map(pair => FixedPair {
    first: setting_of(pair.first),
    second: setting_of(pair.second),
  }))

  Proposal { id, pressure: draft.pressure, steps: draft.steps, pairs }
}

fn draft_steps(
  turbines: Map<Text, Turbine>,
  levels: [Level],
  steps: [Step],
  plan: [Pair?],
) -> List<PlannedStep> {
  claim result.size == steps.size
  claim every i in 0..steps.size {
    result[i].step == steps[i]
      and pair_of(result[i].outcome) == plan[i]
      and is_named(turbines, result[i].outcome)
      and (result[i].outcome is :gap(_)) == (plan[i] is none and steps[i].total > 0)
  }

  // The chart of totals takes as long as the plan, so it's only made if there's a gap.
  charted = if has_gap(steps, plan) { totals.chart(levels, 0, max_load) } else { [] }
  List.filled_by(steps.size, i => PlannedStep {
    step: steps[i],
    outcome: match plan[i] {
      some(pair) => :run(Sharing(pair, turbines))
      none => if steps[i].total == 0 { :rest } else { :gap(Gap(charted, steps[i].total)) }
    },
  })
}

fn has_gap(steps: [Step], plan: [Pair?]) -> Bool {
  any i in 0..steps.size { plan[i] is none and steps[i].total > 0 }
}

fn approved_steps(
  turbines: Map<Text, Turbine>,
  tested: Tested,
  steps: [Step],
  pairs: [FixedPair?],
) -> List<PlannedStep> {
  List.filled_by(steps.size, i => PlannedStep {
    step: steps[i],
    outcome: if pairs[i] is some(fixed) { fixed_outcome(turbines, tested, fixed) } else { :rest },
  })
}

fn fixed_outcome(turbines: Map<Text, Turbine>, tested: Tested, fixed: FixedPair) -> Outcome {
  reasons = holds_on(turbines, tested, fixed)
  if not reasons.is_empty() { return :held(reasons) }
  (some(first), some(second)) =
    (tested.get(fixed.first), tested.get(fixed.second)) else panic("an untested level is held")
  :run(Sharing(Pair { first, second }, turbines))
}

// The plan that these steps show.
fn offered(steps: [PlannedStep]) -> List<Pair?> { steps.map(planned => pair_of(planned.outcome)) }

fn pair_of(outcome: Outcome) -> Pair? {
  :run(pair) = outcome else return none
  Pair { first: pair.first.level, second: pair.second.level }
}

// `charted` has every total from 0 up.
fn Gap.new(charted: [Total], wanted: Int) -> Gap {
  Gap {
    reason: if charted[wanted].supply is :rough { :only_rough_pairs } else { :no_tested_pair },
    below: charted[..wanted].last_where(total => total.supply is :smooth(_))?.power,
    above: charted[wanted..].first_where(total => total.supply is :smooth(_))?.power,
  }
}

fn Course.new(
  turbines: Map<Text, Turbine>,
  levels: [Level],
  steps: [Step],
  plan: [Pair?],
) -> Course {
  running = turbines.filter((id, _) => plan.any(pair => power_of(id, pair) > 0))
  Course {
    moves: moves.moves(running, levels, plan),
    figures: Figures(levels, steps, plan),
    tracks: running.map((id, turbine) => Track {
      id,
      turbine: turbine.name,
      highest: turbine.highest,
      rough: levels
        .filter(it => it.smoothness is :rough and it.turbine_id == id)
        .map(it => it.power),
      powers: plan.map(pair => power_of(id, pair)),
    }),
  }
}
