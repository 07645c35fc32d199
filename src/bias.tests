test "bias is persistent from eight weeks, three quarters of them, and three times the units" {
  (sign, direction) = each((1, Direction.over), (-1, Direction.under))
  examples: List<(List<Int>, Bool)> = [
    ([1, 1, 1, 1, 1, 1, -1, -1], true),
    ([1, 1, 1, 1, 1, 1, 1], false),
    ([9, 9, 9, 9, 9, -1, -1, -1], false),
    ([9, 9, 9, 9, 9, 0, 0, 0], false),
    ([1, 1, 1, 1, 1, 1, -1, -2], false),
  ]

  for (misses, is_persistent) in examples {
    expected: Direction? = if is_persistent { direction } else { none }
    expect lean(misses.map(miss => whole(miss * sign))).persistent == expected
  }
}

test "a fair forecast of a slow seller isn't biased" {
  expect lean([0.25, 0.25, 0.25, -0.75, 0.25, 0.25, 0.25, -0.75])
    == Lean { weeks_over: 6, weeks_under: 2, persistent: none }
}

test "a week leans by its total" {
  var misses = WeeklyMisses()
  misses.add(0, Comparison { sold: 10, forecasts: [13, 9], planner: none })
  misses.add(0, Comparison { sold: 10, forecasts: [9, 11], planner: none })
  expect misses.lean_of(0) == Lean { weeks_over: 1, weeks_under: 0, persistent: none }
  expect misses.lean_of(1) == Lean { weeks_over: 0, weeks_under: 0, persistent: none }
}
