// Simple forecasts that anyone could have made at a deadline, from the sales known then.
import ./sales_report { SalesReport }
import ./units { ForecastUnits, SoldUnits, max_weekly_units, whole }

pub type Baseline = last_week | average | last_year

pub const weeks_in_year = 52
const weeks_in_average = 8

// The week that last_year repeats ends this many days before the one forecast begins.
pub const max_lead_days_for_last_year = (weeks_in_year - 1) * 7

// What a week's demand was known to be at `cutoff`. It's none if no report had arrived, or if stock
// had run out, since sales then understate it.
pub fn known_demand(reports: [SalesReport], cutoff: Moment) -> SoldUnits? {
  claim if result is some(units) {
    any report in reports {
      report.received_at <= cutoff and not report.out_of_stock and report.units == units
    }
  }

  claim result == demand_by(reports.filter(report => report.received_at <= cutoff))

  report = try reports.last_where(report => report.received_at <= cutoff)
  if report.out_of_stock { none } else { report.units }
}

// A correction replaces the report before it, and a real zero is demand like any other.
pub spec fn demand_by(reports: [SalesReport]) -> SoldUnits? {
  if reports.last() is some(report) and not report.out_of_stock { report.units } else { none }
}

// `demand` is what was known of the weeks that lead up to the one forecast, oldest first.
pub fn Baseline.forecast(self, demand: [SoldUnits?]) -> ForecastUnits? {
  claim never panics
  claim terminates

  spec known = demand.filter_map(week => week)
  claim match self {
    :last_week => is_mean(result, known.last_items(1))
    :average => is_mean(result, known.last_items(8))
    :last_year => if demand.size >= 52 and demand[demand.size - 52] is some(units) {
      is_mean(result, [units])
    } else {
      result is none
    }
  }

  match self {
    :last_week => mean_of_latest(demand, 1)
    :average => mean_of_latest(demand, weeks_in_average)
    :last_year => whole(try try demand.get(demand.size - weeks_in_year))
  }
}

// Whether `forecast` is the mean of `weeks` to the nearest hundredth, or is none if there are none.
spec fn is_mean(forecast: ForecastUnits?, weeks: [SoldUnits]) -> Bool {
  mean = forecast else return weeks.is_empty()
  weeks.size > 0 and 2 * (mean.units * weeks.size - 100 * weeks.sum()).abs() <= weeks.size
}

// The mean of the last `wanted` weeks that are known, or of as many as there are.
fn mean_of_latest(demand: [SoldUnits?], wanted: u8) -> ForecastUnits? {
  claim is_mean(result, demand.filter_map(week => week).last_items(wanted))

  var total = 0, count = 0
  for at, week in reverse demand {
    invariant 0 <= count <= wanted and 0 <= total <= count * max_weekly_units
    invariant count == demand[at..].filter_map(week => week).size
    invariant total == demand[at..].filter_map(week => week).sum()

    if count == wanted { break }
    total += week else continue
    count += 1
  }

  if count == 0 { return none }
  whole(total).div(count, :half_even)
}
