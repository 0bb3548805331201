// These tests break each rule on purpose. The mutations never do, so nothing else would notice if a
// rule were weakened or removed.
import ../share/measures { Power }
import ../share/steps { Step }
import ./records { Setting }
import ./runs { shown_run, ShownRun }

const francis = Turbine { name: "Francis", lowest: 10, highest: 20 }

const day = Schedule {
  author_id: "ann",
  name: "Day",
  pressure: 250,
  turbine_ids: ["francis", "kaplan"],
  steps: [Step { total: 18, minutes: 60 }],
}

fn report_by(author_id: Str, smoothness: Smoothness = :smooth) -> Report {
  Report {
    author_id,
    reported_at: Moment.epoch(),
    turbine_id: "francis",
    pressure: 200,
    power: 15,
    efficiency: 90,
    smoothness,
  }
}

// Records a decision without any of `decide`'s checks.
fn force(edit lab: State, id: Str, action: Action, by_id: Str) {
  decision = Decision { action, by_id, at: Moment.epoch(), reason: "" }
  _ = lab.runs.update(id, run => run.decisions.push(decision))
}

// Ann has reported four runs. She has withdrawn one, and Lee has dismissed another. She also
// has two schedules, at a pressure that has no runs.
fn sample_state() -> State {
  var sample = State {}
  sample.turbines.insert("francis", francis)
  sample.pressures.insert(200, "")
  sample.runs.insert("smooth", Run { report: report_by("ann") })
  sample.runs.insert("rough", Run { report: report_by("ann", :rough) })
  sample.runs.insert("dismissed", Run { report: report_by("ann") })
  force(edit sample, "dismissed", :dismiss, "lee")
  sample.runs.insert("withdrawn", Run { report: report_by("ann") })
  force(edit sample, "withdrawn", :withdraw, "ann")
  sample.pressures.insert(250, "")
  sample.schedules.insert("day", day)
  sample.schedules.insert("approved", approved_day())
  sample
}

// Lee leads the lab, Wyn is waiting to be let in, and everyone else is an engineer.
table role_of(user_id: Str) -> Role {
  "lee" => :leader
  "wyn" => :waiting
  else  => :engineer
}

// Returns whether the rules let `user_id` make this edit to the sample.
fn is_allowed(user_id: Str, make_edit: fn(edit State)) -> Bool {
  before = sample_state()
  var after = copy before
  var tx = saved_state.fake_tx(user_id, Moment.epoch(), role_of(user_id).rank())
  make_edit(edit after)
  saved_state.run_rules(before, after, edit tx)
  tx.broken_rule is none
}

test "only a leader can set someone else's name" {
  expect is_allowed(each("ann", "lee"), lab => lab.names.put("ann", "Ann"))
  expect not is_allowed("bo", lab => lab.names.put("ann", "Ann"))
}

test "only a leader lists turbines" {
  (id, kaplan) = (each("francis", "kaplan"), Turbine { ..francis, name: "Kaplan" })
  expect is_allowed("lee", lab => lab.turbines.put(id, kaplan))
  expect not is_allowed(each("ann", "wyn"), lab => lab.turbines.put(id, kaplan))
}

test "only a leader lists pressures" {
  expect is_allowed("lee", lab => lab.pressures.put(300, "High"))
  expect not is_allowed(each("ann", "wyn"), lab => lab.pressures.put(300, "High"))
}

test "members report runs in their own names" {
  expect is_allowed("bo", lab => lab.runs.put("new", Run { report: report_by("bo") }))
  expect not is_allowed("lee", lab => lab.runs.put("new", Run { report: report_by("bo") }))
  expect not is_allowed("wyn", lab => lab.runs.put("new", Run { report: report_by("wyn") }))
}

test "not even a leader can edit or delete a run, or its history" {
  expect not is_allowed("lee", lab => lab.runs.remove("smooth"))
  expect not is_allowed("lee", lab => lab.runs.put("dismissed", Run { report: report_by("ann") }))
  expect not is_allowed("lee", lab => force(edit lab, "smooth", :dismiss, "bo"))
  expect not is_allowed("lee", lab => {
    lab.runs.put("rough", Run { report: report_by("ann", :smooth) })
    force(edit lab, "rough", :dismiss, "lee")
  })
}

test "a rough report stands until a leader dismisses it" {
  expect is_allowed("lee", lab => force(edit lab, "rough", :dismiss, "lee"))
  expect not is_allowed("lee", lab => force(edit lab, "rough", :withdraw, "lee"))
  expect not is_allowed("ann", lab => force(edit lab, "rough", each(:withdraw, :dismiss), "ann"))
}

test "an engineer can only withdraw their own run" {
  expect is_allowed("ann", lab => force(edit lab, "smooth", :withdraw, "ann"))
  expect not is_allowed("bo", lab => force(edit lab, "smooth", :withdraw, "bo"))
  expect not is_allowed("ann", lab => force(edit lab, "smooth", :dismiss, "ann"))
  expect not is_allowed(
    "ann",
    lab => force(edit lab, "dismissed", each(:restore, :withdraw), "ann"),
  )
}

test "a withdrawn run stays withdrawn" {
  expect is_allowed("lee", lab => force(edit lab, "dismissed", :restore, "lee"))
  expect not is_allowed("lee", lab => force(edit lab, "withdrawn", each(:restore, :dismiss), "lee"))
}

test "a run is at a level and a pressure that the lab lists" {
  good = report_by("bo")
  report = each(
    Report { ..good, power: 21 },
    Report { ..good, pressure: 201 },
    Report { ..good, turbine_id: "pelton" },
  )
  expect not is_allowed("bo", lab => lab.runs.put("new", Run { report }))
}

test "a turbine or a pressure isn't taken from under its runs" {
  expect is_allowed("lee", lab => lab.turbines.put("francis", Turbine { ..francis, lowest: 15 }))
  expect not is_allowed("lee", lab => lab.turbines.put("francis", Turbine {
    ..francis,
    lowest: 16,
  }))

  expect not is_allowed("lee", lab => lab.turbines.remove("francis"))
  expect not is_allowed("lee", lab => lab.pressures.remove(200))
}

test "a schedule's author is the member who added it" {
  expect is_allowed("ann", lab => lab.schedules.put("new", day))
  expect not is_allowed(each("bo", "lee"), lab => lab.schedules.put("new", day))
  expect not is_allowed("wyn", lab => lab.schedules.put("new", Schedule {
    ..day,
    author_id: "wyn",
  }))

  expect not is_allowed("lee", lab => lab.schedules.put("day", Schedule {
    ..day,
    author_id: "lee",
  }))
}

test "only its author or a leader changes a schedule" {
  user_id = each("ann", "lee", "bo")
  renamed = Schedule { ..day, name: "Night" }
  expect is_allowed(user_id, lab => lab.schedules.put("day", renamed)) == (user_id != "bo")
  expect is_allowed(user_id, lab => lab.schedules.remove("day")) == (user_id != "bo")
}

// Lee has approved it.
fn approved_day(francis_power: Power = 12) -> Schedule {
  pair = FixedPair {
    first: Setting { turbine_id: "francis", power: francis_power },
    second: Setting { turbine_id: "kaplan", power: 18 - francis_power },
  }

  Schedule { ..day, approval: Approval { by_id: "lee", at: Moment.epoch(), pairs: [pair] } }
}

test "only a leader approves a schedule, in their own name" {
  by_ann = approved_day().approval.map(it => Approval { ..it, by_id: "ann" })
  expect is_allowed("lee", lab => lab.schedules.put("day", approved_day()))
  expect not is_allowed("ann", lab => lab.schedules.put("day", approved_day()))
  expect not is_allowed(each("ann", "lee"), lab => lab.schedules.put("day", Schedule {
    ..day,
    approval: by_ann,
  }))
}

test "an approved schedule can only change to a draft" {
  expect is_allowed("ann", lab => lab.schedules.put("approved", day))
  expect not is_allowed("lee", lab => lab.schedules.put("approved", approved_day(11)))
}

test "a schedule is at a listed pressure, which isn't taken from under it" {
  expect not is_allowed("ann", lab => lab.schedules.put("day", Schedule { ..day, pressure: 251 }))
  expect not is_allowed("lee", lab => lab.pressures.remove(250))
}

// ## Data from an earlier release

// Decides as the server would, under its rules, and returns the run as it's then shown.
fn decide_as(edit lab: State, user_id: Str, id: Str, action: Action) -> ShownRun {
  (before, role) = (copy lab, role_of(user_id))
  member = Member { id: user_id, is_leader: role is :leader }
  var tx = saved_state.fake_tx(user_id, Moment.epoch(), role.rank())
  lab.decide(member, tx, id, action, "A reason")
  saved_state.run_rules(before, lab, edit tx)
  expect tx.broken_rule is none
  shown_run(lab, member, id, lab.run(member, id))
}

test "a run that was withdrawn and then restored still stands, until it's withdrawn again" {
  var lab = sample_state()
  force(edit lab, "withdrawn", :restore, "lee")
  lee = Member { id: "lee", is_leader: true }
  shown = shown_run(lab, lee, "withdrawn", lab.run(lee, "withdrawn"))
  expect shown.status is :standing and shown.allowed == [:dismiss]
  expect shown.decisions.map(it => it.action) == [:withdraw, :restore]

  expect decide_as(edit lab, "lee", "withdrawn", :dismiss).allowed == [:restore]
  expect decide_as(edit lab, "lee", "withdrawn", :restore).status is :standing
  expect decide_as(edit lab, "ann", "withdrawn", :withdraw).status is :withdrawn
  expect decide_as(edit lab, "lee", "withdrawn", :restore) fails e and e.kind is :forbidden
}
