// Reads what's been posted about one product in one market.
import ./sales_report { SalesReport }
import ./series { SeriesKey, is_between }
import ./standing { Forecast }
import ./state { block_of, Issue, Point, State }
import ./week { WeekNumber }

// Every forecast for one week that's in `rows`, in their order. A block has 13 weeks.
pub spec fn forecasts_in(
  rows: [(SeriesKey, Issue)],
  product: Str,
  market: Str,
  week: Int,
) -> [Forecast] {
  rows
    .filter(((key, _)) => key.0 == product and key.1 == market and key.2 == week / 13)
    .flat_map(((key, issue)) => forecasts_among(issue.points, issue, key.3, week))
}

spec fn forecasts_among(points: [Point], issue: Issue, batch: Int, week: Int) -> [Forecast] {
  claim every forecast in result { forecast.received_at == issue.received_at }

  points.filter(point => point.week == week).map(point => Forecast {
    batch: Int.of(batch) else 0,  // A stored one always fits, but a proof's numbers have no limit.
    source: issue.source,
    is_adjustment: issue.is_adjustment,
    received_at: issue.received_at,
    units: point.units,
  })
}

// Every report on one week that's in `rows`, in their order.
pub spec fn reports_in(
  rows: [(SeriesKey, SalesReport)],
  product: Str,
  market: Str,
  week: Int,
) -> [SalesReport] {
  rows
    .filter(((key, _)) => key.0 == product and key.1 == market and key.2 == week)
    .map(row => row.1)
}

// Returns a list for each week from `first` to `last`, in the order that its forecasts arrived.
pub fn forecasts(
  state: State,
  product: Str,
  market: Str,
  first: WeekNumber,
  last: WeekNumber,
) -> List<List<Forecast>> {
  require first <= last
  claim result.size == last - first + 1
  claim every at, found in result {
    found == forecasts_in(state.forecasts.entries(), product, market, first + at)
  }

  var weeks = List.filled(last - first + 1, List<Forecast>())
  rows = series.between(state.forecasts, product, market, block_of(first), block_of(last))
  for done, ((_, _, block, batch), issue) in rows {
    invariant weeks.size == last - first + 1
    invariant every at, found in weeks {
      found == forecasts_in(rows[..done], product, market, first + at)
    }

    spec before = weeks
    for seen, point in issue.points {
      invariant weeks.size == before.size
      invariant every at, found in weeks {
        found == before[at] + forecasts_among(issue.points[..seen], issue, batch, first + at)
      }

      invariant every earlier in issue.points[..seen] { block_of(earlier.week) == block }

      if block_of(point.week) != block { panic("a forecast is saved under its own block") }
      if not first <= point.week <= last { continue }
      weeks[point.week - first].push(Forecast {
        batch,
        source: issue.source,
        is_adjustment: issue.is_adjustment,
        received_at: issue.received_at,
        units: point.units,
      })
    }
  }

  prove every week in first..last + 1 {
    forecasts_in(rows, product, market, week)
      == forecasts_in(state.forecasts.entries(), product, market, week)
  } by {
    other_blocks_add_nothing(state.forecasts.entries(), product, market, first, last, week)
  }

  weeks
}

// Returns a list for each week from `first` to `last`, in the order that its reports arrived.
pub fn sales(
  state: State,
  product: Str,
  market: Str,
  first: WeekNumber,
  last: WeekNumber,
) -> List<List<SalesReport>> {
  require first <= last
  claim result.size == last - first + 1
  claim every at, found in result {
    found == reports_in(state.sales.entries(), product, market, first + at)
  }

  var weeks = List.filled(last - first + 1, List<SalesReport>())
  rows = series.between(state.sales, product, market, first, last)
  for done, ((_, _, week, _), report) in rows {
    invariant every at, found in weeks {
      found == reports_in(rows[..done], product, market, first + at)
    }

    weeks[week - first].push(report)
  }

  prove every week in first..last + 1 {
    reports_in(rows, product, market, week)
      == reports_in(state.sales.entries(), product, market, week)
  } by {
    other_weeks_add_nothing(state.sales.entries(), product, market, first, last, week)
  }

  weeks
}

proof fn other_blocks_add_nothing(
  rows: [(SeriesKey, Issue)],
  product: Str,
  market: Str,
  first: Int,
  last: Int,
  week: Int,
) {
  require first <= week <= last
  claim forecasts_in(
    rows.filter(row => is_between(row.0, product, market, first / 13, last / 13)),
    product,
    market,
    week,
  ) == forecasts_in(rows, product, market, week)
}

proof fn other_weeks_add_nothing(
  rows: [(SeriesKey, SalesReport)],
  product: Str,
  market: Str,
  first: Int,
  last: Int,
  week: Int,
) {
  require first <= week <= last
  claim reports_in(
    rows.filter(row => is_between(row.0, product, market, first, last)),
    product,
    market,
    week,
  ) == reports_in(rows, product, market, week)
}
