test "bias is persistent from eight weeks, three quarters of them, and three times the units" {
  (sign, direction) = each((1, Direction.over), (-1, Direction.under))
  examples: List<(List<Int>, Bool)> = [
    ([1, 1, 1, 1, 1, 1, -1, -1], true),
    ([1, 1, 1, 1, 1, 1, 1], false),
    ([9, 9, 9, 9, 9, -1, -1, -1], false),
    ([9, 9, 9, 9, 9, 0, 0, 0], false),
    ([1, 1, 1, 1, 1, 1, -1, -2], false),
  ]

  for (misses, is_persistent) in examples {
    expected: Direction? = if is_persistent { direction } else { none }
    expect lean(misses.map(miss => whole(miss * sign))).persistent == expected
  }
}

test "a fair forecast of a slow seller isn't biased" {
  expect lean([0.25, 0.25, 0.25, -0.75, 0.25, 0.25, 0.25, -0.75])
    == Lean { weeks_over: 6, weeks_under: 2, persistent: none }
}

// Any miss of one product in one market.
type Miss = Units where it != 0 and -10_000_000 <= it <= 10_000_000

test "a miss that's repeated eight times is flagged, however seldom it comes" (
  miss: Miss,
  quiet_weeks: List<u8>,
) {
  direction: Direction = if miss > 0 { :over } else { :under }
  var misses = List<Units>()
  for times in 1..=12 {
    misses.grow_by((quiet_weeks.get(times) else 0) % 20, 0)
    misses.push(miss)
    if times >= 8 { expect lean(misses).persistent == direction }
  }
}

test "one bulk order is never flagged" (miss: Miss, weeks_before: u8, weeks_after: u8) {
  var misses = List.filled(weeks_before, whole(0))
  misses.push(miss)
  misses.grow_by(weeks_after, 0)
  expect lean(misses).persistent is none
}

test "misses are weighed exactly, up to the largest error that a row can hold" {
  (sign, direction) = each((1, Direction.over), (-1, Direction.under))
  largest = Units.units(sign * Int.max_value())
  quiet = List.filled(8, whole(0))
  expect lean(quiet + [largest]).persistent is none

  var eighths = List.filled(8, Units.units(largest.units / 8))
  expect lean(quiet + eighths).persistent == direction
  eighths[0] += 0.01
  expect lean(quiet + eighths).persistent is none
}

test "a week leans by its total" {
  var misses = WeeklyMisses()
  misses.add(0, Comparison { sold: 10, forecasts: [13, 9], adjusted_by: none })
  misses.add(0, Comparison { sold: 10, forecasts: [9, 11], adjusted_by: none })
  expect misses.lean_of(0) == Lean { weeks_over: 1, weeks_under: 0, persistent: none }
  expect misses.lean_of(1) == Lean { weeks_over: 0, weeks_under: 0, persistent: none }
}
