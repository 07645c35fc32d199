// Runs the stored forecasts and sales past the judge.
import ./baseline { demand_by, known_demand, weeks_in_year }
import ./deadline { Deadline }
import ./history { forecasts_in, reports_in }
import ./judge { Cell, Contender, Outcome, judge }
import ./latest { same_reports_stood }
import ./rulebook { Evidence, adjustments_in, counts_at, credit_for, evidence }
import ./sales_report { SalesReport }
import ./standing { Forecast }
import ./state { State }
import ./week { Week, WeekNumber }

// Every contest has a model, and that model as the planners adjusted it, in these positions.
pub const model_at = 0
pub const adjusted_at = 1

// Who competes, at which deadline, and over which weeks.
pub data Contest {
  contenders: List<Contender>,
  deadline: Deadline,
  first: WeekNumber,
  last: WeekNumber,
}
  where first <= last
    and contenders.get(model_at) is some(:account(model))
    and contenders.get(adjusted_at) is some(:adjusted(adjusted))
    and adjusted == model

pub spec fn Contest.has_whole_orders(self) -> Bool {
  @deadline.order_start(@first) == @first and @deadline.order_start(@last + 1) == @last + 1
}

// How many orders each product has in the contest's weeks.
pub fn Contest.order_count(self) -> Size {
  // No week is left over.
  claim if @deadline.orders is some(schedule) and @has_whole_orders() {
    result * schedule.weeks == @last - @first + 1
  }

  orders = @deadline.orders else return 0
  (@last - @first + 1) / orders.weeks
}

// The same contest, over just the weeks of one of its orders.
pub fn Contest.for_order(self, nth: Size) -> Contest {
  require nth < @order_count()

  first = @first + nth * @deadline.order_length()
  Contest { ..self, first, last: first + @deadline.order_length() - 1 }
}

// Whether the adjusted plan only differs from the model's where there's a planner to credit.
pub spec fn is_credited(outcome: Outcome) -> Bool {
  :scored(week) = outcome else return true
  week.adjusted_by is not none or week.forecasts.get(model_at) == week.forecasts.get(adjusted_at)
}

// The outcome that the rulebook gives a week.
pub spec fn Contest.due(self, state: State, product: Str, market: Str, week: Week) -> Outcome {
  evidence(state, product, market, week, @deadline).outcome(@contenders)
}

pub spec fn Contest.all_due(self, state: State, product: Str, market: Str) -> [Outcome] {
  opaque
  range_list(@first, @last + 1).map(number => {
    @due(state, product, market, Week { number: WeekNumber.of(number) else 0 })
  })
}

// Those of one market's outcomes that are in an order.
pub spec fn Contest.in_order(self, outcomes: [Outcome], nth: Int) -> [Outcome] {
  opaque
  (start, end) = (nth * @deadline.order_length(), (nth + 1) * @deadline.order_length())
  if 0 <= start <= end <= outcomes.size { outcomes[start..end] } else { [] }
}

// The outcomes that the rulebook gives an order's weeks, in all of `markets`.
pub spec fn Contest.order_due(
  self,
  state: State,
  product: Str,
  markets: [Text],
  nth: Int,
) -> [Outcome] {
  markets.flat_map(market => @in_order(@all_due(state, product, market), nth))
}

// Returns an outcome for each of the contest's weeks.
pub fn Contest.outcomes(self, state: State, product: Str, market: Str) -> List<Outcome> {
  claim result.size == @last - @first + 1
  claim every offset, outcome in result {
    outcome == @due(state, product, market, Week { number: @first + offset })
  }

  claim result == @all_due(state, product, market)
  claim every outcome in result { is_credited(outcome) }

  // Baselines look at the year before the deadline's own week, wherever the contest starts.
  lookback = @deadline.lead_days.ceil_div(7) + weeks_in_year
  earliest = max(@deadline.order_start(@first) - lookback, 0)
  reports = history.sales(state, product, market, earliest, @last, @deadline)

  var outcomes = List<Outcome>()
  for offset, kept in history.forecasts(state, product, market, @first, @last, @deadline) {
    invariant outcomes.size == offset
    invariant every done, outcome in outcomes {
      outcome == @due(state, product, market, Week { number: @first + done })
    }

    week = Week { number: @first + offset }
    cutoff = @deadline.cutoff(week)
    at = week.number - earliest
    weeks_back = week.number - @deadline.order_start(week.number) + lookback
    earlier_demand = reports[..at].last_items(weeks_back).map(it => known_demand(it, cutoff))
    cell = Cell { kept, reports: reports[at], earlier_demand }

    spec stored = evidence(state, product, market, week, @deadline)
    prove cell.reports.last() == stored.last_report
    prove earlier_demand.size == stored.earlier_demand.size
    prove every i in 0..earlier_demand.size { earlier_demand[i] == stored.earlier_demand[i] } by {
      same_demand(
        reports[at - earlier_demand.size + i],
        reports_in(state.sales.entries(), product, market, week.number - earlier_demand.size + i),
        @deadline,
        week,
      )
    }

    spec all =
      forecasts_in(state.forecasts.entries(), state.withdrawals, product, market, week.number)
    proof kept_forecasts_are_enough(cell, all, cutoff, stored)
    outcomes.push(judge(@contenders, cell))
  }

  outcomes
}

// These show that the versions that `history` leaves out make no difference.
proof fn same_demand(kept: [SalesReport], all: [SalesReport], deadline: Deadline, week: Week) {
  spec cutoff = deadline.cutoff(week)

  require same_reports_stood(kept, all, deadline)

  claim demand_by(kept.filter(it => it.received_at <= cutoff))
    == demand_by(all.filter(it => it.received_at <= cutoff))

  prove kept.filter(it => it.received_at <= cutoff).last()
    == kept.last_where(it => deadline.first_week_for(it.received_at) <= week.number)
  prove all.filter(it => it.received_at <= cutoff).last()
    == all.last_where(it => deadline.first_week_for(it.received_at) <= week.number)
}

proof fn kept_forecasts_are_enough(cell: Cell, all: [Forecast], cutoff: Moment, stored: Evidence) {
  require cell.kept.stands_for(all, cutoff)
  require stored.in_force == all.filter(it => counts_at(it, cutoff))
  require stored.adjusted_by == credit_for(adjustments_in(stored.in_force))
  require stored.last_report == cell.reports.last(), stored.earlier_demand == cell.earlier_demand
  claim cell.agrees_with(stored)

  prove stored.adjustment() == adjustments_in(stored.in_force).last()
}
