import ./standing { Forecast }

const cutoff = Moment.from_seconds(1_800_000_000)
const contenders: List<Contender> = [:account("stat"), :adjusted("stat"), :baseline(:last_week)]

fn sent(source: Str, units: ForecastUnits, received_at: Moment = cutoff) -> Forecast {
  Forecast { batch: 1, source, is_adjustment: source != "stat", received_at, units }
}

fn sold(units: SoldUnits, out_of_stock: Bool = false) -> SalesReport {
  SalesReport { received_at: cutoff + 1_000h, units, out_of_stock }
}

fn outcome(forecasts: [Forecast], reports: [SalesReport]) -> Outcome {
  var kept = Kept {}
  for forecast in forecasts { latest.add_forecast(edit kept, forecast, cutoff) }

  judge(contenders, Cell { kept, reports, earlier_demand: [7] })
}

test "a real zero is scored, and a week without stock or without a report isn't" {
  forecasts = [sent("stat", 10)]
  expect outcome(forecasts, [sold(0)])
    == :scored(Comparison { sold: 0, forecasts: [10, 10, 7], adjusted_by: none })

  expect outcome(forecasts, [sold(each(0, 4), out_of_stock: true)]) == :out_of_stock
  expect outcome([], [sold(0, out_of_stock: true)]) == :out_of_stock
  expect outcome(forecasts, []) == :awaiting_sales(could_be_scored: true)
  expect outcome([sent("ann", 10)], []) == :awaiting_sales(could_be_scored: false)
}

test "the last report decides" {
  forecasts = [sent("stat", 10)]
  expect outcome(forecasts, [sold(3), sold(3, out_of_stock: true)]) == :out_of_stock
  expect outcome(forecasts, [sold(3, out_of_stock: true), sold(5)])
    is :scored(Comparison { sold: 5, .. })
}

test "the last adjustment on time stands, even over a newer model forecast" {
  forecasts = [sent("ann", 12), sent("bo", 14), sent("stat", 10), sent("ann", 13, cutoff + 1ms)]
  expect outcome(forecasts, [sold(13)]) == :scored(Comparison {
    sold: 13,
    forecasts: [10, 14, 7],
    adjusted_by: Origin { planner: "bo", batch: 1 },
  })
}

test "a week that one contender missed is scored for nobody" {
  late = sent("stat", 13, cutoff + 1ms)
  expect outcome([sent("ann", 12), late], [sold(13)]) == :incomplete([none, 12, 7])
  expect outcome([late], []) == :unplanned
}
