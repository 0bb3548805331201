// A schedule with its plan, as the lab's runs stand now.
import server/backend { User }
import ../share/measures { Power }
import ../share/steps { max_load, Step }
import ./findings { levels_at }
import ./levels { Level }
import ./moves { Figures, Move, power_of }
import ./pairs { best_pair, Pair }
import ./planner { Sharing }
import ./records { Schedule, Turbine }
import ./schedules { listed_schedule, ListedSchedule }
import ./smoothest { smoothest_plan }
import ./state { as_member, Member, State }
import ./totals { Total }

pub type GapReason = only_rough_pairs | no_tested_pair

// `below` and `above` are the nearest totals that a smooth pair can supply.
pub data Gap { reason: GapReason, below: Int?, above: Int? }

pub type Outcome = rest | run(Sharing) | gap(Gap)
pub data PlannedStep { step: Step, outcome: Outcome }

// What the chart draws of one turbine. `powers` has its power at each step.
pub data Track {
  key id: Text,
  turbine: Text,
  highest: Power,
  rough: List<Power>,
  powers: List<Int>,
}

// What following a plan would mean. `moves` has the one into each step, and then the last stop.
// `tracks` has each turbine that runs.
pub data Course { moves: List<Move>, figures: Figures, tracks: List<Track> }

pub data ShownSchedule {
  listed: ListedSchedule,
  ticked: List<Text>,  // the turbines' names
  steps: List<PlannedStep>,
  course: Course,
  by_suggestions: Figures,  // for taking Share's suggestion at every step
}

export query show(user: User, db: State, id: Text) -> ShownSchedule {
  member = as_member(user)
  schedule = db.schedule(member, id)
  turbines = db.all_turbines(member).filter((turbine_id, _) => schedule.turbine_ids.has(turbine_id))
  levels = levels_in_service(db, member, schedule, turbines)
  plan = smoothest_plan(levels, schedule.steps)
  suggestions = schedule.steps.map(step => best_pair(levels, step.total))
  ShownSchedule {
    listed: listed_schedule(db, member, id, schedule),
    ticked: turbines.map((_, turbine) => Text(turbine.name)),
    steps: draft_steps(turbines, levels, schedule.steps, plan),
    course: Course(turbines, levels, schedule.steps, plan),
    by_suggestions: Figures(levels, schedule.steps, suggestions),
  }
}

fn levels_in_service(
  db: State,
  member: Member,
  schedule: Schedule,
  turbines: Map<Text, Turbine>,
) -> List<Level> {
  levels_at(db, member, schedule.pressure)
    .filter(level => turbines.get(level.turbine_id)?.is_in_service == true)
}

fn draft_steps(
  turbines: Map<Text, Turbine>,
  levels: [Level],
  steps: [Step],
  plan: [Pair?],
) -> List<PlannedStep> {
  // The chart of totals takes as long as the plan, so it's only made if there's a gap.
  has_gap = plan.count(pair => pair is none) > steps.count(step => step.total == 0)
  charted = if has_gap { totals.chart(levels, 0, max_load) } else { [] }
  List.filled_by(steps.size, i => PlannedStep {
    step: steps[i],
    outcome: match plan[i] {
      some(pair) => :run(Sharing(pair, turbines))
      none => if steps[i].total == 0 { :rest } else { :gap(Gap(charted, steps[i].total)) }
    },
  })
}

// `charted` has every total from 0 up.
fn Gap.new(charted: [Total], wanted: Int) -> Gap {
  Gap {
    reason: if charted[wanted].supply is :rough { :only_rough_pairs } else { :no_tested_pair },
    below: charted[..wanted].last_where(total => total.supply is :smooth(_))?.power,
    above: charted[wanted..].first_where(total => total.supply is :smooth(_))?.power,
  }
}

fn Course.new(
  turbines: Map<Text, Turbine>,
  levels: [Level],
  steps: [Step],
  plan: [Pair?],
) -> Course {
  running = turbines.filter((id, _) => plan.any(pair => power_of(id, pair) > 0))
  Course {
    moves: moves.moves(running, levels, plan),
    figures: Figures(levels, steps, plan),
    tracks: running.map((id, turbine) => Track {
      id,
      turbine: turbine.name,
      highest: turbine.highest,
      rough: levels
        .filter(it => it.smoothness is :rough and it.turbine_id == id)
        .map(it => it.power),
      powers: plan.map(pair => power_of(id, pair)),
    }),
  }
}
