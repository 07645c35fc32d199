// Helpers for tests that fill a State directly, with no server. Each call saves a new batch, at any
// date that it's given. stat and ml are models, and any other source is a planner.
import ./board { Row }
import ./contest { Contest }
import ./hierarchy { Entry, Place }
import ./sales_report { SalesReport }
import ./state { Issue, Point, State, block_of }
import ./units { ForecastUnits, SoldUnits }

// Forecasts `units` for each of `weeks` weeks, starting at `week`. They have to be in one block.
pub fn store_forecast(
  edit state: State,
  source: Str,
  week: Int,
  units: ForecastUnits,
  received_at: Moment,
  weeks: Size = 1,
  product: Str = "chair",
  market: Str = "SE",
) {
  (batch, _) = state.stamp_batch(received_at)
  points = List.filled_by(weeks, at => Point { week: week + at, units })
  issue = Issue { source, is_adjustment: source is not "stat" | "ml", received_at, points }
  state.forecasts.insert((product, market, block_of(week), batch), issue)
}

// Reports a week that had stock.
pub fn store_sales(
  edit state: State,
  week: Int,
  units: SoldUnits,
  received_at: Moment,
  product: Str = "chair",
  market: Str = "SE",
) {
  (batch, _) = state.stamp_batch(received_at)
  report = SalesReport { received_at, units, out_of_stock: false }
  state.sales.insert((product, market, week, batch), report)
}

pub fn score_chair(state: State, contest: Contest, markets: [Text]) -> Row {
  chair = Entry { product: "chair", places: [Place { group: "" }] }
  board.rows(state, contest, [chair], markets)[0]
}
