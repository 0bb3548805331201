import ../share/measures { Efficiency }
import ./pairs { level }

fn tested() -> List<Level> {
  [
    level("f", 12, 80), level("f", 13, 80, :rough), level("f", 14, 80, :rough), level("f", 16),
    level("f", 18), level("k", 6), level("k", 8), level("k", 10, 80), level("k", 12, 80),
  ]
}

fn pair(francis: Power, kaplan: Power) -> Pair? {
  Pair {
    first: try tested().first_where(it => it.turbine_id == "f" and it.power == francis),
    second: try tested().first_where(it => it.turbine_id == "k" and it.power == kaplan),
  }
}

fn words(plan: [Pair?]) -> List<Text> {
  var turbines = Map<Text, Turbine>()
  turbines["f"] = Turbine { name: "F", lowest: 10, highest: 20 }
  turbines["k"] = Turbine { name: "K", lowest: 5, highest: 15 }
  moves(turbines, tested(), plan).map(move => {
    move.shifts.map(it => "{it.turbine}{it.from}-{it.to} {it.rough} {it.untested_count}").join(", ")
  })
}

test "a move names the rough levels that it passes, and counts the untested ones in range" {
  expect words([pair(16, 6), pair(18, 10), pair(18, 10), none, pair(12, 10)]) == [
    "F0-16 [13, 14] 3, K0-6 [] 1",
    "F16-18 [] 1, K6-10 [] 2",
    "",
    "F18-0 [13, 14] 4, K10-0 [] 3",
    "F0-12 [] 2, K0-10 [] 3",
    "F12-0 [] 2, K10-0 [] 3",
  ]
}

test "the figures count each pass and each start, and weigh the steps by their minutes" {
  steps = [(22, 30), (28, 60), (0, 15), (22, 30)].map(((total, minutes)) => Step { total, minutes })
  expect Figures(tested(), steps, [pair(16, 6), pair(18, 10), none, pair(12, 10)])
    == Figures { rough_count: 4, start_count: 4, efficiency: 85.51 }
  expect Figures(tested(), steps, [pair(16, 6), pair(18, 10), none, pair(16, 6)])
    == Figures { rough_count: 8, start_count: 4, efficiency: 87.80 }
  expect Figures(tested(), steps, [none, none, none, none])
    == Figures { rough_count: 0, start_count: 0, efficiency: none }
}

test "each level's water is rounded to the nearest watt, with halves up" {
  expect watts_at(level("f", 1, 64)) == 1_563  // 1,562.5
  expect watts_taken(Pair { first: level("f", 6), second: level("k", 6) }) == 2 * 6_667
}

test "the longest schedule doesn't overflow" {
  efficiency: Efficiency = each(0.01, 100)
  running =
    some(Pair { first: level("f", 1_000, efficiency), second: level("k", 1_000, efficiency) })
  steps = List.filled(96, Step { total: 2_000, minutes: 1_440 })
  expect Figures([], steps, List.filled(96, running)).efficiency == efficiency
}
