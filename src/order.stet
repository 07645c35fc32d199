// An order is one product's run of weeks, in all the chosen markets together.
import ./adjustments { Adjustments }
import ./contest { Contest, adjusted_at, model_at }
import ./judge { Outcome }
import ./state { State }
import ./tally { Tally }
import ./units { Units, whole }

// How far a planner's forecasts that stood moved an order's total, and when the last of them came.
data Step { change: Units, last_batch: Int }

pub type Order { pub readonly tally: Tally, steps: Map<Text, Step> = Map() }

fn Order.add(edit self, outcome: Outcome) {
  @tally.add(outcome)
  :scored(week) = outcome else return
  origin = week.adjusted_by else return

  edit step = @steps.get_or_insert(origin.planner, Step { change: 0, last_batch: origin.batch })
  step.change += week.forecasts[adjusted_at] - week.forecasts[model_at]
  step.last_batch = max(step.last_batch, origin.batch)
}

pub type Status = open | scored | excluded | uncounted

pub fn Order.status(self) -> Status {
  weeks = @tally.counts
  if weeks.awaiting_sales > 0 { return :open }
  if weeks.scored > 0 { return :scored }
  if weeks.out_of_stock > 0 or weeks.incomplete > 0 { :excluded } else { :uncounted }
}

// A contender's total forecast, less the total sold.
pub fn Order.miss(self, contender: Size) -> Units {
  @tally.totals[contender].forecast - whole(@tally.sold)
}

pub fn Order.value_added(self) -> Units { @miss(model_at).abs() - @miss(adjusted_at).abs() }

// Each planner is judged against the total that the planners before them had left.
pub fn Order.credit_planners(self, edit adjustments: Adjustments) {
  var total = @tally.totals[model_at].forecast
  for step in @steps.entry_list().sorted_by(step => step.value.last_batch) {
    adjustments.add(step.key, @tally.sold, total, total + step.value.change)
    total += step.value.change
  }
}

// One product's orders, earliest first, before any market has been added to them.
pub fn empty_orders(contest: Contest) -> List<Order> {
  List.filled(contest.order_count(), Order { tally: Tally(contest.contenders.size) })
}

// `outcomes` has one for each of the contest's weeks.
pub fn add_market(edit orders: List<Order>, contest: Contest, outcomes: [Outcome]) {
  length = contest.deadline.run_length()
  for nth in 0..orders.size {
    for outcome in outcomes[nth * length..(nth + 1) * length] { orders[nth].add(outcome) }
  }
}

pub fn orders_of(state: State, contest: Contest, product: Str, markets: [Text]) -> List<Order> {
  var orders = empty_orders(contest)
  for market in markets {
    add_market(edit orders, contest, contest.outcomes(state, product, market))
  }

  orders
}
