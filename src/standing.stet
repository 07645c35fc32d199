// Which forecast stood at a deadline.
import ./units { ForecastUnits }

// One forecast for one product, market and week. A list of them is in the order that they arrived.
pub data Forecast {
  batch: Int,
  source: Text,
  is_adjustment: Bool,
  received_at: Moment,
  units: ForecastUnits,
  withdrawn_at: Moment? = none,
}

// Whether it had arrived by `cutoff`, and hadn't been withdrawn by then. If a later withdrawal
// counted, a sender could wait for the sales and take back their misses.
pub fn Forecast.is_in_force(self, cutoff: Moment) -> Bool {
  @received_at <= cutoff and not (@withdrawn_at is some(moment) and moment <= cutoff)
}

// The position of the last forecast from `source` that was in force at `cutoff`.
fn standing(forecasts: [Forecast], source: Str, cutoff: Moment) -> Size? {
  claim if result is some(at) {
    at < forecasts.size and forecasts[at].source == source and forecasts[at].is_in_force(cutoff)
  }

  // Nothing that the source had in force is passed over for an older forecast, or for none.
  claim every at, forecast in forecasts {
    if forecast.source == source and forecast.is_in_force(cutoff) {
      result is some(chosen) and at <= chosen
    }
  }

  forecasts.find_last_where(forecast => forecast.is_in_force(cutoff) and forecast.source == source)
}

// What became of a forecast at a deadline.
pub type ForecastStatus = stood | replaced | late | withdrawn

pub fn status(forecasts: [Forecast], at: Size, cutoff: Moment) -> ForecastStatus {
  require at < forecasts.size

  if forecasts[at].received_at > cutoff { return :late }
  if not forecasts[at].is_in_force(cutoff) { return :withdrawn }
  if standing(forecasts, forecasts[at].source, cutoff) == at { :stood } else { :replaced }
}
