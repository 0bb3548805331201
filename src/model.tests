// Compares the whole server with a plain list of runs. The model is written from NOTES.md, and has
// to stay apart from the server's own arithmetic. It covers what no claim does, such as ties, the
// order of lists and the reason for a gap.
import calls { Edit }
import server/scenarios { kill, start }
import ../share/measures { Measurement, Percent, Pressure, Smoothness }
import ./disputes
import ./lab { decision, Lab, open_lab }
import ./main { play }
import ./planner { Sharing }
import ./runs { Action, ShownRun }
import ./schedule_lab { approval, shown }
import ./schedules { ScheduleDetails, Stage }
import ./survey
import ./sweep_lab { paste, standing, sweeps_of, taking_back }
import ./turbines { Details }

// In the order that they're listed, which isn't that of their names.
table Rig | label: Str | lowest: Int | highest: Int {
  francis | "Francis"  | 10          | 20
  kaplan  | "Kaplan"   | 5           | 15
  bulb    | "Bulb"     | 9           | 12
}

// With so few choices, levels are often run twice, and pairs often tie.
type TestedPower = Int where 10 <= it <= 12

table Grade | hundredths: Int {
  poor      | 6_000
  good      | 9_000
  better    | 9_001
}

table Head | pressure: Pressure {
  low      | 200
  high     | 300
}

table Feel | smoothness: Smoothness {
  quiet    | :smooth
  humming  | :smooth
  shaking  | :rough
}

data Trial { rig: Rig, head: Head, power: TestedPower, grade: Grade, feel: Feel }
data ModelRun { trial: Trial, stands: Bool = true, is_withdrawn: Bool = false }
data Row { power: TestedPower, grade: Grade, feel: Feel }
data Paste { rig: Rig, head: Head, rows: [Row; 3] }
data ModelSweep { rig: Rig, head: Head, run_numbers: List<Int> }
data Model { runs: List<ModelRun> = [], sweeps: List<ModelSweep> = [], retired: Set<Rig> = Set() }

// `flip` dismisses a run that stands, and tries to restore one that doesn't. In `withdraw`, its
// author tries to take one back, and the leader then flips it.
type Step =
  | report(Trial)
  | paste(Paste)
  | take_back(u8)
  | flip(u8)
  | withdraw(u8)
  | switch_service(Rig)
  | crash

type Steps = List<Step> where it.size <= 16

data Spot { rig: Rig, power: Int, smooth_count: Int, rough_count: Int, hundredths: Int }
data Split { first: Spot, second: Spot }

fn Model.spots(self, head: Head) -> List<Spot> {
  var found = List<Spot>()
  for rig in Rig.all {
    for power in rig.lowest..=rig.highest {
      own = @runs
        .filter(run => run.stands)
        .map(run => run.trial)
        .filter(trial => trial.rig == rig and trial.head == head and trial.power == power)
      if own.is_empty() { continue }
      rough_count = own.count(trial => trial.feel is :shaking)
      hundredths = (2 * own.sum(trial => trial.grade.hundredths) + own.size) / (2 * own.size)
      found.push(Spot { rig, power, smooth_count: own.size - rough_count, rough_count, hundredths })
    }
  }

  found
}

// The smooth ones first, then the more efficient, and then by turbine and power.
fn splits(spots: [Spot], total: Int) -> List<Split> {
  var found = spots.flat_map(first => spots.map(second => Split { first, second })).filter(it => {
    Int(it.first.rig) < Int(it.second.rig) and it.first.power + it.second.power == total
  })

  found.sort_by(split => (not split.is_smooth(), -split.efficiency()))
  found
}

fn Split.is_smooth(self) -> Bool { @first.rough_count + @second.rough_count == 0 }

// In hundredths of a percent. It takes just one division, so pairs that tie get the same float.
fn Split.efficiency(self) -> F64 {
  (a, b) = (@first, @second)
  F64((a.power + b.power) * a.hundredths * b.hundredths)
    / F64(a.power * b.hundredths + b.power * a.hundredths)
}

fn Split.percent(self) -> Percent {
  Percent.units(@efficiency().round().to_int() else panic("it's at most 10,000"))
}

fn Split.words(self) -> Text {
  verdict = if @is_smooth() { "smooth" } else { "rough" }
  "{@first.rig.label} {@first.power} + {@second.rig.label} {@second.power} {verdict} {@percent()}"
}

fn words(pair: Sharing) -> Text {
  Sharing { first, second, smoothness, efficiency } = pair
  shares = "{first.turbine} {first.level.power} + {second.turbine} {second.level.power}"
  "{shares} {smoothness.name} {efficiency}"
}

fn Trial.measurement(self, number: Int) -> Measurement {
  Measurement {
    power: @power,
    efficiency: Percent.units(@grade.hundredths),
    smoothness: @feel.smoothness,
    note: "{number}",
  }
}

fn take_back(lab: Lab, ids: [Text], edit model: Model, number: Int) {
  ModelSweep { rig, head, run_numbers } = copy model.sweeps[number]
  newer_count = model.sweeps[number + 1..].count(it => it.rig == rig and it.head == head)
  request = taking_back(sweeps_of(lab.ann, ids[Int(rig)], head.pressure)[newer_count])
  going = run_numbers.filter(n => model.runs[n].stands and model.runs[n].trial.feel is not :shaking)
  if going.is_empty() {
    expect lab.ann.send(request) fails e and e.kind is :invalid
  } else {
    expect lab.ann.send(request) == going.size
  }

  for n in going {
    (model.runs[n].stands, model.runs[n].is_withdrawn) = (false, true)
  }
}

fn opening_steps(trials: [Trial], pastes: [Paste]) -> List<Step> {
  trials.map(it => Step.report(it)) + pastes.map(it => Step.paste(it))
}

// `ids` has each Rig's.
fn take_step(lab: Lab, ids: [Text], edit model: Model, step: Step) {
  match step {
    :report(trial) => {
      sent = trial.measurement(model.runs.size)
      lab.ann.send(Server.runs.report(ids[Int(trial.rig)], trial.head.pressure, sent))
      model.runs.push(ModelRun { trial })
    }
    :paste(Paste { rig, head, rows }) => {
      run_numbers = List.filled_by(rows.size, i => model.runs.size + i)
      for Row { power, grade, feel } in rows {
        model.runs.push(ModelRun { trial: Trial { rig, head, power, grade, feel } })
      }

      sent = run_numbers.map(number => model.runs[number].trial.measurement(number))
      lab.ann.send(paste(ids[Int(rig)], sent, head.pressure))
      model.sweeps.push(ModelSweep { rig, head, run_numbers })
    }
    :take_back(back) => if not model.sweeps.is_empty() {
      take_back(lab, ids, edit model, model.sweeps.size - 1 - Int(back) % model.sweeps.size)
    }
    :flip(back) | :withdraw(back) => if not model.runs.is_empty() {
      number = model.runs.size - 1 - Int(back) % model.runs.size
      edit run = model.runs[number]
      if step is :withdraw(_) {
        reply = lab.ann.post_call(decision(:withdraw, find_run(lab, ids, run.trial, number)))
        is_allowed = run.stands and run.trial.feel is not :shaking
        expect reply.status() == if is_allowed { 200 } else { 403 }
        if is_allowed { (run.stands, run.is_withdrawn) = (false, true) }
      }

      action = if run.stands { Action.dismiss } else { Action.restore }
      reply = lab.leader.post_call(decision(action, find_run(lab, ids, run.trial, number)))
      expect reply.status() == if run.is_withdrawn { 403 } else { 200 }
      if not run.is_withdrawn { run.stands = not run.stands }
    }
    :switch_service(rig) => {
      was = copy lab.leader.send(Server.turbines.list())[Int(rig)].details
      now = Details { ..was, is_in_service: model.retired.has(rig) }
      _ = lab.leader.send(Server.turbines.change(ids[Int(rig)], Edit.of(was, now)))
      if now.is_in_service { model.retired.swap_remove(rig) } else { model.retired.add(rig) }
    }
    :crash => {
      kill()
      start([])
    }
  }
}

// Each run's note is its number.
fn find_run(lab: Lab, ids: [Text], trial: Trial, number: Int) -> ShownRun {
  Trial { rig, head, power, .. } = trial
  shown = lab.leader.send(Server.runs.at_level(ids[Int(rig)], head.pressure, power))
  shown.first_where(it => it.note == "{number}") else panic("the run is missing")
}

fn compare_map(lab: Lab, model: Model, head: Head) {
  map = lab.bo.send(Server.survey.at_pressure(head.pressure)) else panic("it's a listed pressure")
  expect map.turbines.map(it => it.details.name) == Rig.all.map(rig => Text(rig.label))
  expect model.spots(head) == Rig.all.flat_map(rig => map.turbines[Int(rig)].levels.map(it => Spot {
    rig,
    power: it.power,
    smooth_count: it.smooth_count,
    rough_count: it.rough_count,
    hundredths: it.efficiency.units,
  }))
}

fn compare_sweeps(lab: Lab, ids: [Text], model: Model, head: Head) {
  for rig in Rig.all {
    own = model.sweeps.filter(it => it.rig == rig and it.head == head).reversed()
    expect standing(lab.ann, ids[Int(rig)], head.pressure)
      == own.map(it => "{it.run_numbers.count(n => model.runs[n].stands)} of {it.run_numbers.size}")
  }
}

fn compare_disputes(lab: Lab, model: Model) {
  disputed = Head.all
    .flat_map(head => model.spots(head).map(spot => (head.pressure, spot)))
    .filter(((_, spot)) => spot.smooth_count > 0 and spot.rough_count > 0)
    .sorted_by(((_, spot)) => -spot.smooth_count)
  expect lab.bo.send(Server.disputes.count()) == disputed.size
  expect lab.bo.send(Server.disputes.list())
      .map(it => "{it.pressure} {it.turbine} {it.level.power} {it.reports.size}")
    == disputed.map(((at, spot)) => "{at} {spot.rig.label} {spot.power} {spot.rough_count}")
}

fn compare_planner(lab: Lab, ids: [Text], model: Model, head: Head, unticked: Rig?) {
  without = Rig.all.filter(rig => rig == unticked).map(rig => ids[Int(rig)])
  rigs = Rig.all.filter(rig => rig != unticked and not model.retired.has(rig))
  spots = model.spots(head).filter(spot => rigs.has(spot.rig))
  for total in 20..=24 {
    plan = lab.bo.send(Server.planner.plan(head.pressure, without, total))
      else panic("a total was asked for")
    ranked = splits(spots, total)
    expect plan.checked.map(words) == ranked.map(split => split.words())
    expect plan.best.map(words) == ranked.first_where(it => it.is_smooth()).map(it => it.words())
  }

  couples = rigs.flat_map(a => rigs.filter(b => a != b).map(b => (a, b)))
  least = couples.map(((a, b)) => a.lowest + b.lowest).min() else 1
  most = couples.map(((a, b)) => a.highest + b.highest).max() else 0
  outlook = lab.bo.send(Server.planner.outlook(head.pressure, without))
  charted = outlook.totals
  expect charted.map(total => total.power) == List.filled_by(most - least + 1, i => least + i)
  for total in charted {
    expect total.supply == match splits(spots, total.power).first() {
      none => :untested
      some(best) => if best.is_smooth() { :smooth(best.percent()) } else { :rough }
    }
  }

  expect outlook.next_tests.map(it => "{it.turbine} {it.power} {it.closes}")
    == tests_to_try(rigs, spots)
}

// Tries each level in turn, and takes the first that would supply the most totals that are new.
fn tests_to_try(rigs: [Rig], spots: [Spot]) -> List<Text> {
  smooth = spots.filter(spot => spot.rough_count == 0)
  var supplied =
    smooth.flat_map(a => smooth.filter(b => b.rig != a.rig).map(b => a.power + b.power))
  var picked = List<Text>()
  for _ in 0..3 {
    var best = "", most = List<Int>()
    for rig in rigs {
      own = spots.filter(spot => spot.rig == rig)
      for power in rig.lowest..=rig.highest {
        nearest = [own.last_where(it => it.power < power), own.first_where(it => it.power > power)]
        is_hemmed_in = nearest.all(it => it is some(spot) and spot.rough_count > 0)
        if is_hemmed_in or own.any(spot => spot.power == power) { continue }
        totals = smooth.filter(spot => spot.rig != rig).map(spot => spot.power + power)
        closes = Set.of(totals.filter(total => not supplied.has(total))).keys().sorted()
        if closes.size > most.size { (best, most) = ("{rig.label} {power} {closes}", closes) }
      }
    }

    if most.is_empty() { break }
    picked.push(best)
    supplied.append(most)
  }

  picked
}

// ## Schedules. smoothest.tests has a model of its own for choosing among many plans.

fn add_schedule(lab: Lab, ids: [Text], head: Head, unticked: Rig?, total: Int) -> Text {
  turbine_ids = Rig.all.filter(rig => rig != unticked).map(rig => ids[Int(rig)])
  details = ScheduleDetails {
    name: "Hour",
    pressure: head.pressure,
    turbine_ids,
    steps: "{total},60",
  }

  lab.ann.send(Server.schedules.add(details))
}

fn Model.usable(self, head: Head, unticked: Rig?) -> List<Spot> {
  @spots(head).filter(spot => spot.rig != unticked and not @retired.has(spot.rig))
}

// On the way up from a stop, and down again.
fn Split.rough_passed(self, spots: [Spot]) -> Int {
  2 * [@first, @second].sum(
    own => spots.count(it => it.rig == own.rig and it.power < own.power and it.rough_count > 0)
  )
}

fn Split.watts(self) -> F64 {
  [@first, @second].sum(it => (F64(it.power) * 10_000_000.0 / F64(it.hundredths)).round())
}

fn planned(spots: [Spot], total: Int) -> Split? {
  splits(spots, total)
    .filter(it => it.is_smooth())
    .min_by(it => (it.rough_passed(spots), it.watts()))
}

// The same levels as they are now, if they can still be run.
fn Split.among(self, spots: [Spot]) -> Split? {
  splits(spots, @first.power + @second.power).first_where(it => {
    it.is_smooth()
      and (it.first.rig, it.first.power, it.second.rig) == (@first.rig, @first.power, @second.rig)
  })
}

// Returns the schedule's stage.
fn compare_schedule(lab: Lab, id: Str, spots: [Spot], expected: Split?) -> Stage {
  schedule = shown(lab.bo, id)
  offered = if schedule.steps[0].outcome is :run(pair) { some(words(pair)) } else { none }
  expect offered == expected.map(it => it.words())
  if expected is some(split) {
    expect schedule.course?.figures.rough_count == split.rough_passed(spots)
  }

  schedule.listed.stage
}

test "the server agrees with a plain list of runs" (
  opening: [Trial; 24],
  pastes: [Paste; 3],
  steps: Steps,
  unticked: Rig,
) with scenarios {
  set_time_limit(3m)
  play(() => {
    lab = open_lab()
    bulb = lab.leader.send(Server.turbines.add(Details { name: "Bulb", lowest: 9, highest: 12 }))
    ids = [lab.francis, lab.kaplan, bulb]
    var model = Model {}
    for stage in [opening_steps(opening, pastes), steps] {
      for step in stage { take_step(lab, ids, edit model, step) }

      compare_disputes(lab, model)
      for head in Head.all {
        compare_map(lab, model, head)
        compare_sweeps(lab, ids, model, head)
        compare_planner(lab, ids, model, head, none)
        compare_planner(lab, ids, model, head, unticked)
      }
    }
  })
}

test "a draft follows a plain list of runs, and an approved schedule stays put" (
  opening: [Trial; 24],
  pastes: [Paste; 3],
  steps: Steps,
  unticked: Rig?,
) with scenarios {
  set_time_limit(3m)
  play(() => {
    lab = open_lab()
    bulb = lab.leader.send(Server.turbines.add(Details { name: "Bulb", lowest: 9, highest: 12 }))
    ids = [lab.francis, lab.kaplan, bulb]
    var model = Model {}
    for step in opening_steps(opening, pastes) { take_step(lab, ids, edit model, step) }

    // Each has its id, its head, its total and any pair that was approved.
    var schedules = List<(Text, Head, Int, Split?)>()
    for head in Head.all {
      for total in 21..=23 {
        id = add_schedule(lab, ids, head, unticked, total)
        fixed = planned(model.usable(head, unticked), total)
        expect (lab.leader.post_call(approval(lab, id)).status() == 200) == (fixed is not none)
        schedules.push((id, head, total, fixed))
        schedules.push((add_schedule(lab, ids, head, unticked, total), head, total, none))
      }
    }

    for step in steps { take_step(lab, ids, edit model, step) }
    var held_count = 0
    for (id, head, total, approved) in schedules {
      spots = model.usable(head, unticked)
      if approved is some(fixed) {
        now = fixed.among(spots)
        expect compare_schedule(lab, id, spots, now)
          == if now is none { :on_hold } else { :approved }
        if now is none { held_count += 1 }
      } else {
        expect compare_schedule(lab, id, spots, planned(spots, total)) is :draft
      }
    }

    expect lab.bo.send(Server.schedules.held_count()) == held_count
  })
}
