const cutoff = Moment.from_seconds(1_800_000_000)

fn sent(source: Str, received_at: Moment) -> Forecast {
  Forecast { batch: 1, source, is_adjustment: false, received_at, units: 1 }
}

test "a forecast is on time up to the deadline's own millisecond" {
  forecasts = [sent("stat", cutoff - 1ms), sent("stat", cutoff), sent("stat", cutoff + 1ms)]
  expect [0, 1, 2].map(at => status(forecasts, at, cutoff)) == [:replaced, :stood, :late]
}

test "of two that arrive in the same millisecond, the second stands" {
  expect standing([sent("stat", cutoff), sent("stat", cutoff)], "stat", cutoff) == 1
}

test "each source has its own standing forecast, or none" {
  forecasts = [sent("stat", cutoff), sent("ann", cutoff), sent("bo", cutoff + 1h)]
  expect ["stat", "ann", "bo"].map(source => standing(forecasts, source, cutoff)) == [0, 1, none]
}
