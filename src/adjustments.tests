test "an adjustment is worth the error that it takes away" {
  var adjustments = Adjustments()
  adjustments.add("bo", sold: 10, model: 9, adjusted: 20)  // The right direction, but too far.
  adjustments.add("ann", sold: 10, model: 4, adjusted: 9)
  adjustments.add("ann", sold: 10, model: 8, adjusted: 12)

  view = adjustments.view()
  expect view.by_planner.map((name, it) => (name, it.value_added)) == [("ann", 5), ("bo", -9)]
  expect view.overall == Value {
    helped: 1,
    hurt: 1,
    no_difference: 1,
    model_error: 9,
    adjusted_error: 13,
    value_added: -4,
    value_added_percent: -44.44,
  }
}

test "the worst adjustments of a nearly perfect model still have a value" {
  // That's about five years of 800 products in five markets.
  var adjustments = Adjustments()
  adjustments.add("ann", 0, 0.01, 0.01)
  for _ in 0..1_000_000 { adjustments.add("ann", 0, 0, 10_000_000) }

  overall = adjustments.view().overall
  expect overall.value_added == -10_000_000_000_000 and overall.value_added_percent is none
}
