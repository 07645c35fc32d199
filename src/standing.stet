// Which forecast stood at a deadline.
import ./units { ForecastUnits }

// One forecast for one product, market and week. A list of them is in the order that they arrived.
pub data Forecast {
  batch: Int,
  source: Text,
  is_adjustment: Bool,
  received_at: Moment,
  units: ForecastUnits,
}

// The position of the last forecast from `source` that had arrived by `cutoff`.
pub fn standing(forecasts: [Forecast], source: Str, cutoff: Moment) -> Size? {
  claim if result is some(at) {
    at < forecasts.size and forecasts[at].source == source and forecasts[at].received_at <= cutoff
  }

  // Nothing that the source sent on time is passed over for an older forecast, or for none.
  claim every at, forecast in forecasts {
    if forecast.source == source and forecast.received_at <= cutoff {
      result is some(chosen) and at <= chosen
    }
  }

  forecasts.find_last_where(
    forecast => forecast.received_at <= cutoff and forecast.source == source
  )
}

// The position of the last forecast from any planner that had arrived by `cutoff`.
pub fn standing_adjustment(forecasts: [Forecast], cutoff: Moment) -> Size? {
  claim if result is some(at) {
    at < forecasts.size and forecasts[at].is_adjustment and forecasts[at].received_at <= cutoff
  }

  claim every at, forecast in forecasts {
    if forecast.is_adjustment and forecast.received_at <= cutoff {
      result is some(chosen) and at <= chosen
    }
  }

  forecasts.find_last_where(forecast => forecast.received_at <= cutoff and forecast.is_adjustment)
}

// What became of a forecast at a deadline.
pub type Status = stood | replaced | late

pub fn status(forecasts: [Forecast], at: Size, cutoff: Moment) -> Status {
  require at < forecasts.size

  if forecasts[at].received_at > cutoff { return :late }
  if standing(forecasts, forecasts[at].source, cutoff) == at { :stood } else { :replaced }
}
