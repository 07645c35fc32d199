// An order is one product's weeks that share a cutoff, in all the chosen markets together.
import ./adjustments { Adjustments }
import ./contest { Contest, adjusted_at, is_credited, model_at }
import ./figures { Figure }
import ./judge { Outcome }
import ./order_figures { status_of, total_of }
import ./state { State }
import ./tally { Tally }
import ./units { Units, whole }

// How far a planner's forecasts that stood moved an order's total, and when the last of them came.
data Step { change: Units, last_batch: Int }

pub type Order {
  pub readonly tally: Tally,
  awaits_a_score: Bool = false,  // whether a week that awaits its sales could still be scored
  steps: Map<Text, Step> = Map(),
}
  claim @tally.totals.size >= 2
    and @steps.values().sum(step => step.change.units)
      == @tally.totals[adjusted_at].forecast.units - @tally.totals[model_at].forecast.units

// Whether its counts, its sales and every contender's totals all come from just these weeks.
pub spec fn Order.covers(self, weeks: [Outcome]) -> Bool {
  @awaits_a_score == weeks.any(week => week is :awaiting_sales(could_be_scored: true))
    and every figure: Figure {
      if figure.is_tallied() { figure.in_tally(@tally) == total_of(figure, weeks) }
    }
}

// Whether it's `before` with these weeks added.
pub spec fn Order.extends(self, before: Order, weeks: [Outcome]) -> Bool {
  @awaits_a_score
      == (before.awaits_a_score
        or weeks.any(week => week is :awaiting_sales(could_be_scored: true)))
    and every figure: Figure {
      if figure.is_tallied() {
        figure.in_tally(@tally) == figure.in_tally(before.tally) + total_of(figure, weeks)
      }
    }
}

fn Order.add_all(edit self, outcomes: [Outcome]) {
  proved require every outcome in outcomes { is_credited(outcome) }
  claim @extends(old self, outcomes)

  for outcome in outcomes { @add(outcome) }
}

fn Order.add(edit self, outcome: Outcome) {
  proved require is_credited(outcome)
  claim @awaits_a_score
    == (old @awaits_a_score or outcome is :awaiting_sales(could_be_scored: true))
  claim every figure: Figure {
    if figure.is_tallied() {
      figure.in_tally(@tally) == figure.in_tally(old @tally) + figure.of_week(outcome)
    }
  }

  @tally.add(outcome)
  if outcome is :awaiting_sales(could_be_scored: true) { @awaits_a_score = true }
  :scored(week) = outcome else return
  origin = week.adjusted_by else return

  edit step = @steps.get_or_insert(origin.planner, Step { change: 0, last_batch: origin.batch })
  step.change += week.forecasts[adjusted_at] - week.forecasts[model_at]
  step.last_batch = max(step.last_batch, origin.batch)
}

pub type OrderStatus = open | scored | excluded | uncounted

pub fn Order.status(self) -> OrderStatus {
  weeks = @tally.counts
  if weeks.scored > 0 {
    return if @awaits_a_score { :open } else { :scored }
  }

  if weeks.awaiting_sales > 0 { return :open }
  if weeks.out_of_stock > 0 or weeks.incomplete > 0 { :excluded } else { :uncounted }
}

pub proof fn status_follows_weeks(order: Order, weeks: [Outcome]) {
  require order.covers(weeks)
  claim order.status() == status_of(weeks)

  counts = order.tally.counts
  prove Figure.scored.in_tally(order.tally) == total_of(:scored, weeks)
  prove Figure.awaiting_sales.in_tally(order.tally) == total_of(:awaiting_sales, weeks)
  prove Figure.out_of_stock.in_tally(order.tally) == total_of(:out_of_stock, weeks)
  prove Figure.incomplete.in_tally(order.tally) == total_of(:incomplete, weeks)
  prove counts.scored == weeks.count(week => week is :scored(_))
  prove counts.awaiting_sales == weeks.count(week => week is :awaiting_sales(_))
  prove counts.out_of_stock == weeks.count(week => week is :out_of_stock)
  prove counts.incomplete == weeks.count(week => week is :incomplete(_))
}

// A contender's total forecast, less the total sold.
pub fn Order.miss(self, contender: Size) -> Units {
  @tally.totals[contender].forecast - whole(@tally.sold)
}

pub fn Order.value_added(self) -> Units { @miss(model_at).abs() - @miss(adjusted_at).abs() }

pub spec fn Order.exact_error(self, contender: Size) -> Int {
  Figure.bias(contender).in_tally(@tally).abs()
}

// Each planner is judged against the total that the planners before them had left.
pub fn Order.add_steps_to(self, edit adjustments: Adjustments) {
  // Together, their steps take the order from the model's miss to the adjusted plan's.
  claim adjustments.amount(none, :value_added)
    == (old adjustments).amount(none, :value_added)
      + @exact_error(model_at)
      - @exact_error(adjusted_at)

  steps = @steps.entry_list().sorted_by(step => step.value.last_batch)

  // This step isn't needed, but it's why the total ends at the adjusted plan's.
  proof permutation_sum(steps, @steps.entry_list(), step => step.value.change.units)

  var total = @tally.totals[model_at].forecast
  for done, step in steps {
    invariant total.units
      == @tally.totals[model_at].forecast.units + steps[..done].sum(it => it.value.change.units)
    invariant adjustments.amount(none, :value_added)
      == (old adjustments).amount(none, :value_added)
        + @exact_error(model_at)
        - (total.units - 100 * @tally.sold).abs()

    adjustments.add(step.key, @tally.sold, total, total + step.value.change)
    total += step.value.change
  }
}

// One product's orders, earliest first, before any market has been added to them.
pub fn empty_orders(contest: Contest) -> List<Order> {
  claim result.size == contest.order_count() and every order in result { order.covers([]) }

  List.filled(contest.order_count(), Order { tally: Tally(contest.contenders.size) })
}

// `outcomes` has one for each of the contest's weeks.
pub fn add_market(edit orders: List<Order>, contest: Contest, outcomes: [Outcome]) {
  proved require every outcome in outcomes { is_credited(outcome) }
  claim orders.size == (old orders).size
  claim every nth, order in orders {
    order.extends((old orders)[nth], contest.in_order(outcomes, nth))
  }

  length = contest.deadline.order_length()
  for nth in 0..orders.size {
    weeks = outcomes[nth * length..(nth + 1) * length]
    prove weeks == contest.in_order(outcomes, nth)
    orders[nth].add_all(weeks)
  }
}

// Whether these are the product's orders, each with its own weeks in all of `markets`.
pub spec fn are_due(
  orders: [Order],
  state: State,
  contest: Contest,
  product: Str,
  markets: [Text],
) -> Bool {
  orders.size == contest.order_count() and every nth, order in orders {
    order.covers(contest.order_due(state, product, markets, nth))
  }
}

pub fn orders_of(state: State, contest: Contest, product: Str, markets: [Text]) -> List<Order> {
  claim are_due(result, state, contest, product, markets)

  var orders = empty_orders(contest)
  for done, market in markets {
    invariant are_due(orders, state, contest, product, markets[..done])

    add_market(edit orders, contest, contest.outcomes(state, product, market))
  }

  orders
}
