// Reads what's been posted about one product in one market.
import ./sales_report { SalesReport }
import ./standing { Forecast }
import ./state { block_of, State }
import ./week { WeekNumber }

// Returns a list for each week from `first` to `last`, in the order that its forecasts arrived.
pub fn forecasts(
  state: State,
  product: Str,
  market: Str,
  first: WeekNumber,
  last: WeekNumber,
) -> List<List<Forecast>> {
  var weeks = List.filled(last - first + 1, List<Forecast>())
  rows = state.forecasts.all()
    .from((product, market, block_of(first)))
    .through((product, market, block_of(last)))

  for row in rows {
    (_, _, _, batch) = row.key()
    issue = row.value()
    for point in issue.points {
      if not first <= point.week <= last { continue }
      weeks[point.week - first].push(Forecast {
        batch,
        source: issue.source,
        is_adjustment: issue.is_adjustment,
        received_at: issue.received_at,
        units: point.units,
      })
    }
  }

  weeks
}

// Returns a list for each week from `first` to `last`, in the order that its reports arrived.
pub fn sales(
  state: State,
  product: Str,
  market: Str,
  first: WeekNumber,
  last: WeekNumber,
) -> List<List<SalesReport>> {
  var weeks = List.filled(last - first + 1, List<SalesReport>())
  for row in state.sales.all().from((product, market, first)).through((product, market, last)) {
    (_, _, week, _) = row.key()
    weeks[week - first].push(row.value())
  }

  weeks
}
