const cutoff = Moment.from_seconds(1_800_000_000)

fn report(received_at: Moment, units: SoldUnits, out_of_stock: Bool = false) -> SalesReport {
  SalesReport { received_at, units, out_of_stock }
}

test "demand is what the last report before the deadline said" {
  corrected = [report(cutoff - 1h, 5), report(cutoff, 7), report(cutoff + 1ms, 9)]
  expect known_demand(corrected, cutoff) == 7
  expect known_demand([report(cutoff + 1ms, 9)], cutoff) is none
  expect known_demand([report(cutoff, 0)], cutoff) == 0
  expect known_demand([report(cutoff - 1h, 5), report(cutoff, 5, true)], cutoff) is none
}

test "last_week is the latest known week, even if that sold nothing" {
  expect Baseline.last_week.forecast([4, 0, none, none]) == 0
  expect Baseline.last_week.forecast([0, 4, none]) == 4
}

test "average takes up to eight known weeks" {
  expect Baseline.average.forecast([1, none, 0, 1, none]) == 0.67
  expect Baseline.average.forecast([900, 1, 2, 3, 4, none, 5, 6, 7, 8]) == 4.5
}

test "last_year is the week 52 weeks earlier" {
  var demand = List<SoldUnits?>.filled(53, 1)
  demand[1] = 30
  expect Baseline.last_year.forecast(demand) == 30
  expect Baseline.last_year.forecast(demand[2..]) is none
  demand[1] = none
  expect Baseline.last_year.forecast(demand) is none
}

test "with no known sales there's no baseline" {
  expect each(Baseline.all).forecast(List<SoldUnits?>.filled(each(0, 60), none)) is none
}
