import ./judge { Comparison }
import ./units { ForecastUnits, SoldUnits }

fn scored(sold: SoldUnits, forecasts: [ForecastUnits]) -> Outcome {
  :scored(Comparison { sold, forecasts, adjusted_by: none })
}

test "misses in opposite directions don't cancel out" {
  var tally = Tally(2)
  tally.add(scored(10, [13, 10]))
  tally.add(scored(10, [7, 10.5]))
  expect tally.sold == 20
  expect tally.totals == [Totals { forecast: 20, error: 6 }, Totals { forecast: 20.5, error: 0.5 }]
}

test "a week that sold nothing adds its whole forecast to the error" {
  var tally = Tally(1)
  tally.add(scored(0, [4]))
  expect tally.counts.scored == 1 and tally.totals[0].error == 4
}

test "weeks that aren't scored are only counted" {
  var tally = Tally(2)
  for outcome in [
    Outcome.out_of_stock,
    :out_of_stock,
    :awaiting_sales(each(false, true)),
    :unplanned,
    :incomplete([5, none]),
  ] {
    tally.add(outcome)
  }

  expect tally.counts == Counts { out_of_stock: 2, awaiting_sales: 1, incomplete: 1 }
  expect tally.totals == [Totals {}, Totals { missing: 1 }]
}
