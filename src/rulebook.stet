// What a week's outcome should be, for claims to compare the code with. It's written from README.md
// and NOTES.md, and shares no helper with the code that chooses forecasts. Keep it that way.
import ./baseline { demand_by }
import ./credit { Origin }
import ./deadline { Deadline }
import ./history { forecasts_in, reports_in }
import ./judge { Comparison, Contender, Outcome }
import ./sales_report { SalesReport }
import ./standing { Forecast }
import ./state { State }
import ./units { ForecastUnits, SoldUnits }
import ./week { Week }

// All that a week's outcome may depend on.
pub spec data Evidence {
  in_force: [Forecast],  // sent and not withdrawn by the cutoff, in the order that they arrived
  adjusted_by: Origin?,
  last_report: SalesReport?,
  earlier_demand: [SoldUnits?],
}

pub spec fn counts_at(forecast: Forecast, cutoff: Moment) -> Bool {
  match forecast.withdrawn_at {
    none => forecast.received_at <= cutoff
    some(withdrawn_at) => forecast.received_at <= cutoff < withdrawn_at
  }
}

// What the store holds about a week, as it's seen from `deadline`.
pub spec fn evidence(
  state: State,
  product: Str,
  market: Str,
  week: Week,
  deadline: Deadline,
) -> Evidence {
  claim result.earlier_demand.size <= 225

  cutoff = deadline.cutoff(week)
  forecasts =
    forecasts_in(state.forecasts.entries(), state.withdrawals, product, market, week.number)
  deadline_week = (7 * deadline.order_start(week.number) - deadline.lead_days).floor_div(7)
  in_force = forecasts.filter(forecast => counts_at(forecast, cutoff))
  Evidence {
    in_force,
    adjusted_by: credit_for(adjustments_in(in_force)),
    last_report: reports_in(state.sales.entries(), product, market, week.number).last(),
    earlier_demand: range_list(max(deadline_week - 52, 0), week.number).map(earlier => {
      reports = reports_in(state.sales.entries(), product, market, earlier)
      demand_by(reports.filter(report => report.received_at <= cutoff))
    }),
  }
}

pub spec fn Evidence.last_from(self, source: Str) -> Forecast? {
  @in_force.last_where(forecast => forecast.source == source)
}

pub spec fn Evidence.adjustment(self) -> Forecast? {
  @in_force.last_where(forecast => forecast.is_adjustment)
}

pub spec fn adjustments_in(forecasts: [Forecast]) -> [Forecast] {
  forecasts.filter(forecast => forecast.is_adjustment)
}

// The planner who began the last unbroken run of equal units, and their own last batch in it.
pub spec fn credit_for(adjustments: [Forecast]) -> Origin? {
  units = (try adjustments.last()).units
  start = if adjustments.find_last_where(it => it.units != units) is some(at) { at + 1 } else { 0 }
  planner = (try adjustments.get(start)).source
  Origin { planner, batch: (try adjustments.last_where(it => it.source == planner)).batch }
}

// Repeating a number that's credited to another planner changes nobody's credit, or their turn.
pub proof fn repeat_changes_no_credit(adjustments: [Forecast], repeat: Forecast) {
  require adjustments.last()?.units == repeat.units
  require credit_for(adjustments)?.planner != repeat.source
  claim credit_for(adjustments + [repeat]) == credit_for(adjustments)
}

// The forecast that a contender is scored on. `Baseline.forecast` has claims of its own.
pub spec fn Evidence.offer(self, contender: Contender) -> ForecastUnits? {
  require @earlier_demand.size <= 1 << 48

  match contender {
    :account(name) => @last_from(name)?.units
    :adjusted(model) => @adjustment()?.units else @last_from(model)?.units
    :baseline(kind) => kind.forecast(@earlier_demand)
  }
}

pub spec fn Evidence.outcome(self, contenders: [Contender]) -> Outcome {
  require @earlier_demand.size <= 1 << 48, contenders.size <= 1 << 48

  offers = contenders.map(contender => @offer(contender))
  report = @last_report else {
    return if @in_force.is_empty() { :unplanned } else { :awaiting_sales(not offers.has(none)) }
  }

  if report.out_of_stock { return :out_of_stock }
  if offers.has(none) { return :incomplete(offers) }

  :scored(Comparison {
    sold: report.units,
    forecasts: offers.map(offer => offer else 0),
    adjusted_by: @adjusted_by,
  })
}
