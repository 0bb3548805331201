import ./records { Action, Decision, Report }

fn run(
  power: Power,
  smoothness: Smoothness,
  efficiency: Efficiency = 90,
  turbine_id: Str = "a",
  pressure: Pressure = 200,
) -> Run {
  Run {
    report: Report {
      author_id: "ann",
      reported_at: Moment.epoch(),
      turbine_id,
      pressure,
      power,
      efficiency,
      smoothness,
    },
  }
}

fn after(actions: [Action], reported: Run) -> Run {
  decisions =
    actions.map(action => Decision { action, by_id: "lee", at: Moment.epoch(), reason: "" })
  Run { ..reported, decisions }
}

fn summary(runs: [Run]) -> List<Text> {
  tested_levels(runs, 200)
    .map(it => "{it.turbine_id}{it.power} {it.smoothness.name} {it.efficiency}")
}

test "one rough report stands against a hundred smooth ones, until it's dismissed" {
  smooth_runs = List.filled(100, run(10, :smooth))
  shaking = run(10, :rough)
  expect summary([shaking] + smooth_runs) == ["a10 rough 90.00"]
  expect summary(smooth_runs + [after([:dismiss], shaking)]) == ["a10 smooth 90.00"]
  expect summary(smooth_runs + [after([:dismiss, :restore], shaking)]) == ["a10 rough 90.00"]
  expect summary(smooth_runs + [after([:dismiss], shaking), shaking]) == ["a10 rough 90.00"]
}

test "a level is untested if its runs were set aside, or were at another pressure" {
  expect summary([]).is_empty()
  expect summary([after([:dismiss], run(10, :rough)), after([:withdraw], run(11, :smooth))])
    .is_empty()
  expect summary([run(10, :smooth, pressure: 300)]).is_empty()
}

test "a level's efficiency is the mean of the runs that stand" {
  runs = [run(10, :smooth, 90), run(10, :smooth, 91.01), after([:withdraw], run(10, :smooth, 9))]
  expect summary(runs) == ["a10 smooth 90.51"]
}

test "levels come in order, and each turbine's are its own" {
  runs = [run(10, :rough, turbine_id: "b"), run(10, :smooth), run(9, :smooth)]
  expect summary(runs) == ["a9 smooth 90.00", "a10 smooth 90.00", "b10 rough 90.00"]
}

test "the mean takes in rough runs and repeats, and is rounded once, at the end" {
  expect summary([run(10, :smooth, 90), run(10, :smooth, 90), run(10, :rough, 60)])
    == ["a10 rough 80.00"]
  expect summary([run(10, :smooth, 90.01), run(10, :smooth, 90), run(10, :smooth, 90)])
    == ["a10 smooth 90.00"]
  expect summary(List.filled(1_000, run(10, :smooth, 100))) == ["a10 smooth 100.00"]
  expect summary(List.filled(1_000, run(10, :smooth, 0.01))) == ["a10 smooth 0.01"]
}
