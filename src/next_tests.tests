import ./pairs { level }

fn picks(levels: [Level], gaps: [Int]) -> List<Text> {
  turbines = Map.of(["a", "b"], name => (Text(name), Turbine { name, lowest: 1, highest: 5 }))
  pick(turbines, levels, gaps).map(it => "{it.turbine}{it.power} closes {it.closes}")
}

test "the level that closes the most gaps comes first, and the next closes others" {
  levels = [level("a", 1), level("b", 1), level("b", 2), level("b", 3)]
  expect picks(levels, [6, 7, 8, 3]) == ["a5 closes [6, 7, 8]", "a2 closes [3]"]
}

test "a level isn't offered if it's tested, is between two rough ones, or has no smooth partner" {
  partner = level("b", 1)
  expect picks([level("a", 3, 90, :rough), partner], [4]).is_empty()
  expect picks([level("a", 1, 90, :rough), level("a", 5, 90, :rough), partner], [4]).is_empty()
  expect picks([level("a", 1, 90, :rough), partner], [4]) == ["a3 closes [4]"]
  expect picks([level("b", 1, 90, :rough)], [4]).is_empty()
}
