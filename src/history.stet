// Reads what's been posted about one product in one market.
import ./deadline { Deadline }
import ./latest { Kept, same_reports_stood }
import ./sales_report { SalesReport }
import ./series { SeriesKey, is_between }
import ./standing { Forecast }
import ./state { block_of, Issue, Point, State, Withdrawals }
import ./week { Week, WeekNumber }

// Every forecast for one week that's in `rows`, in their order. A block has 13 weeks.
pub spec fn forecasts_in(
  rows: [(SeriesKey, Issue)],
  withdrawals: Withdrawals,
  product: Str,
  market: Str,
  week: Int,
) -> [Forecast] {
  rows
    .filter(((key, _)) => key.0 == product and key.1 == market and key.2 == week / 13)
    .flat_map(
      ((key, issue)) => forecasts_among(
        issue.points,
        issue,
        key.3,
        withdrawal_of(withdrawals, key.3),
        week,
      )
    )
}

pub spec fn withdrawal_of(withdrawals: Withdrawals, batch: Int) -> Moment? {
  withdrawals.row(try Int.of(batch))
}

spec fn forecasts_among(
  points: [Point],
  issue: Issue,
  batch: Int,
  withdrawn_at: Moment?,
  week: Int,
) -> [Forecast] {
  claim every forecast in result {
    forecast.received_at == issue.received_at and forecast.withdrawn_at == withdrawn_at
  }

  points.filter(point => point.week == week).map(point => Forecast {
    batch: Int.of(batch) else 0,  // A stored one always fits, but a proof's numbers have no limit.
    source: issue.source,
    is_adjustment: issue.is_adjustment,
    received_at: issue.received_at,
    units: point.units,
    withdrawn_at,
  })
}

// Every report on one week that's in `rows`, in their order.
pub spec fn reports_in(
  rows: [(SeriesKey, SalesReport)],
  product: Str,
  market: Str,
  week: Int,
) -> [SalesReport] {
  rows
    .filter(((key, _)) => key.0 == product and key.1 == market and key.2 == week)
    .map(row => row.1)
}

fn forecast_at(key: SeriesKey, issue: Issue, withdrawn_at: Moment?, point: Point) -> Forecast {
  (_, _, block, batch) = key
  if block_of(point.week) != block { panic("a forecast is saved under its own block") }
  Forecast {
    batch,
    source: issue.source,
    is_adjustment: issue.is_adjustment,
    received_at: issue.received_at,
    units: point.units,
    withdrawn_at,
  }
}

// Returns every forecast for one week, in the order that they arrived.
pub fn all_forecasts(state: State, product: Str, market: Str, week: WeekNumber) -> List<Forecast> {
  claim result == forecasts_in(state.forecasts.entries(), state.withdrawals, product, market, week)

  var found = List<Forecast>()
  var reader = series.between(state.forecasts, product, market, block_of(week), block_of(week))
  while reader.next() is some((key, issue)) {
    invariant found
      == forecasts_in(reader.rows[..reader.done], state.withdrawals, product, market, week)

    withdrawn_at = state.withdrawals.get(key.3)
    spec before = found
    for seen, point in issue.points {
      invariant found
        == before + forecasts_among(issue.points[..seen], issue, key.3, withdrawn_at, week)

      if point.week == week { found.push(forecast_at(key, issue, withdrawn_at, point)) }
    }
  }

  // This step isn't needed, but it's why reading one block is enough.
  proof other_blocks_add_nothing(
    state.forecasts.entries(),
    state.withdrawals,
    product,
    market,
    week,
    week,
    week,
  )
  found
}

// Returns the forecasts for each week from `first` to `last`, in the order that they arrived. It
// keeps only what can matter at `deadline`.
pub fn forecasts(
  state: State,
  product: Str,
  market: Str,
  first: WeekNumber,
  last: WeekNumber,
  deadline: Deadline,
) -> List<Kept> {
  require first <= last
  claim result.size == last - first + 1
  claim every at, found in result {
    found.stands_for(
      forecasts_in(state.forecasts.entries(), state.withdrawals, product, market, first + at),
      deadline.cutoff(Week { number: first + at }),
    )
  }

  cutoffs = List.filled_by(last - first + 1, at => deadline.cutoff(Week { number: first + at }))
  var weeks = List.filled(last - first + 1, Kept {})
  var reader = series.between(state.forecasts, product, market, block_of(first), block_of(last))
  while reader.next() is some((key, issue)) {
    invariant weeks.size == last - first + 1
    invariant every at, found in weeks {
      found.stands_for(
        forecasts_in(reader.rows[..reader.done], state.withdrawals, product, market, first + at),
        cutoffs[at],
      )
    }

    withdrawn_at = state.withdrawals.get(key.3)
    spec before = reader.rows[..reader.done - 1]
    for seen, point in issue.points {
      invariant weeks.size == last - first + 1
      invariant every at, found in weeks {
        added = forecasts_among(issue.points[..seen], issue, key.3, withdrawn_at, first + at)
        found.stands_for(
          forecasts_in(before, state.withdrawals, product, market, first + at) + added,
          cutoffs[at],
        )
      }

      invariant every earlier in issue.points[..seen] { block_of(earlier.week) == key.2 }

      forecast = forecast_at(key, issue, withdrawn_at, point)
      prove every week in first..last + 1 {
        forecasts_among(issue.points[..seen + 1], issue, key.3, withdrawn_at, week)
          == forecasts_among(issue.points[..seen], issue, key.3, withdrawn_at, week)
            + if week == point.week { [forecast] } else { [] }
      }

      if not first <= point.week <= last { continue }
      offset = point.week - first
      spec was = weeks[offset]
      spec next = forecast
      spec all = forecasts_in(before, state.withdrawals, product, market, point.week)
        + forecasts_among(issue.points[..seen], issue, key.3, withdrawn_at, point.week)
      latest.add_forecast(edit weeks[offset], forecast, cutoffs[offset])
      proof latest.forecasts_keep_up(was, weeks[offset], all, next, cutoffs[offset])
    }
  }

  prove every week in first..last + 1 {
    forecasts_in(reader.rows, state.withdrawals, product, market, week)
      == forecasts_in(state.forecasts.entries(), state.withdrawals, product, market, week)
  } by {
    other_blocks_add_nothing(
      state.forecasts.entries(),
      state.withdrawals,
      product,
      market,
      first,
      last,
      week,
    )
  }

  weeks
}

// The same, for sales reports.
pub fn sales(
  state: State,
  product: Str,
  market: Str,
  first: WeekNumber,
  last: WeekNumber,
  deadline: Deadline,
) -> List<List<SalesReport>> {
  require first <= last
  claim result.size == last - first + 1
  claim every at, found in result {
    same_reports_stood(
      found,
      reports_in(state.sales.entries(), product, market, first + at),
      deadline,
    )
  }

  var weeks = List.filled(last - first + 1, List<SalesReport>())
  var reader = series.between(state.sales, product, market, first, last)
  while reader.next() is some(((_, _, week, _), report)) {
    invariant every at, found in weeks {
      same_reports_stood(
        found,
        reports_in(reader.rows[..reader.done], product, market, first + at),
        deadline,
      )
    }

    spec before = reader.rows[..reader.done - 1]
    prove every other in first..last + 1 {
      reports_in(reader.rows[..reader.done], product, market, other)
        == reports_in(before, product, market, other) + if other == week { [report] } else { [] }
    }

    spec was = weeks[week - first]
    spec all = reports_in(before, product, market, week)
    latest.add_report(edit weeks[week - first], report, deadline)
    proof latest.reports_keep_up(was, weeks[week - first], all, report, deadline)
  }

  prove every week in first..last + 1 {
    reports_in(reader.rows, product, market, week)
      == reports_in(state.sales.entries(), product, market, week)
  } by {
    other_weeks_add_nothing(state.sales.entries(), product, market, first, last, week)
  }

  weeks
}

proof fn other_blocks_add_nothing(
  rows: [(SeriesKey, Issue)],
  withdrawals: Withdrawals,
  product: Str,
  market: Str,
  first: Int,
  last: Int,
  week: Int,
) {
  require first <= week <= last
  claim forecasts_in(
    rows.filter(row => is_between(row.0, product, market, first / 13, last / 13)),
    withdrawals,
    product,
    market,
    week,
  ) == forecasts_in(rows, withdrawals, product, market, week)
}

proof fn other_weeks_add_nothing(
  rows: [(SeriesKey, SalesReport)],
  product: Str,
  market: Str,
  first: Int,
  last: Int,
  week: Int,
) {
  require first <= week <= last
  claim reports_in(
    rows.filter(row => is_between(row.0, product, market, first, last)),
    product,
    market,
    week,
  ) == reports_in(rows, product, market, week)
}
