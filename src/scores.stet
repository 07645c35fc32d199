// The figures that managers read, worked out from a tally.
import json { Json }
import ./bias { Direction, WeeklyMisses, points_with }
import ./judge { Contender }
import ./tally { Tally }
import ./units { Units, whole }

pub type Percent = Decimal(2)
pub type Kind = account | adjusted | baseline

// A figure is null if it would divide by zero. Bias is positive when the forecast was too high.
pub data Score {
  name: Text,
  kind: Kind,
  forecast: Units,
  absolute_error: Units,
  mean_absolute_error: Units?,
  error_percent: Percent?,
  bias: Units,
  bias_percent: Percent?,
  weeks_over: Int,
  weeks_under: Int,
  persistent_bias: Direction?,
  gain_over_baseline_percent: Percent?,
  missing: Int,
}

pub Score is Json { writes_null = true }

// It's none if `base` is zero, or so near zero beside `part` that the answer doesn't fit.
pub fn percent(part: Units, base: Units) -> Percent? {
  claim never panics
  claim if base == 0 { result is none }

  // It's right to the nearest hundredth, for any ratio up to 10^14.
  claim if base > 0 and part.units.abs() <= base.units * 100_000_000_000_000 {
    result is some(found)
      and 2 * (found.units * base.units - 10_000 * part.units).abs() <= base.units
  }

  Percent.units(try part.units.mul_div(10_000, base.units, :half_even))
}

pub fn scores(contenders: [Contender], tally: Tally, misses: WeeklyMisses) -> List<Score> {
  require tally.totals.size == contenders.size
  claim result.size == contenders.size
  claim every at, score in result {
    score.forecast == tally.totals[at].forecast
      and score.absolute_error == tally.totals[at].error
      and score.bias.units == score.forecast.units - 100 * tally.sold
      and score.missing == tally.totals[at].missing
      and points_with(score.persistent_bias, misses.bias(at))
  }

  sold = whole(tally.sold)
  weeks = tally.counts.scored
  baseline_error = least_baseline_error(contenders, at => tally.totals[at].error)

  var found = List<Score>()
  for at, contender in contenders {
    totals = tally.totals[at]
    lean = misses.lean_of(at)
    (name, kind) = name_and_kind(contender)
    found.push(Score {
      name,
      kind,
      forecast: totals.forecast,
      absolute_error: totals.error,
      mean_absolute_error: if weeks > 0 { totals.error.div(weeks, :half_even) } else { none },
      error_percent: percent(totals.error, sold),
      bias: totals.forecast - sold,
      bias_percent: percent(totals.forecast - sold, sold),
      weeks_over: lean.weeks_over,
      weeks_under: lean.weeks_under,
      persistent_bias: lean.persistent,
      gain_over_baseline_percent: gain_percent(totals.error, baseline_error),
      missing: totals.missing,
    })
  }

  found
}

pub fn gain_percent(error: Units, baseline_error: Units?) -> Percent? {
  least = try baseline_error
  percent(least - error, least)
}

pub fn least_baseline_error(contenders: [Contender], error_of: fn(Size) -> Units) -> Units? {
  var errors = List<Units>()
  for at, contender in contenders {
    if contender is :baseline(_) { errors.push(error_of(at)) }
  }

  errors.min()
}

pub fn name_and_kind(contender: Contender) -> (Text, Kind) {
  match contender {
    :account(name) => (name, :account)
    :adjusted(model) => (model, :adjusted)
    :baseline(baseline) => (baseline.name, :baseline)
  }
}

expect percent(1, 3) == 33.33 and percent(-2, 3) == -66.67 and percent(5, 0) is none
