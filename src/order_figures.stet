// The totals in a row's `orders`, and what each order adds to them. Only claims use these, and they
// count units in hundredths.
import ./contest { Contest, adjusted_at, model_at }
import ./figures { Figure, total_at }
import ./hierarchy { Entry, Place }
import ./judge { Outcome }
import ./order { Order, OrderStatus, are_due, status_follows_weeks }
import ./state { State }

// A number is a contender's position.
pub type OrderFigure =
  | scored
  | open
  | excluded
  | sold
  | surplus(Size)
  | shortfall(Size)
  | absolute_error(Size)
  | value_added

pub spec fn total_of(figure: Figure, weeks: [Outcome]) -> Int {
  weeks.sum(outcome => figure.of_week(outcome))
}

pub spec fn status_of(weeks: [Outcome]) -> OrderStatus {
  if weeks.any(week => week is :scored(_)) {
    return if weeks.any(week => week is :awaiting_sales(could_be_scored: true)) {
      :open
    } else {
      :scored
    }
  }

  if weeks.any(week => week is :awaiting_sales(_)) { return :open }
  if weeks.all(week => week is :unplanned) { :uncounted } else { :excluded }
}

// `total` gives a weekly figure's total over the order's weeks.
spec fn OrderFigure.share(self, status: OrderStatus, total: fn(Figure) -> Int) -> Int {
  match (self, status) {
    (:scored, :scored) | (:open, :open) | (:excluded, :excluded) => 1
    (:sold, :scored) => total(:sold)
    (:surplus(at), :scored) => max(total(:bias(at)), 0)
    (:shortfall(at), :scored) => max(-total(:bias(at)), 0)
    (:absolute_error(at), :scored) => total(:bias(at)).abs()
    (:value_added, :scored) => total(:bias(model_at)).abs() - total(:bias(adjusted_at)).abs()
    else => 0
  }
}

// What an order with these weeks should add.
pub spec fn OrderFigure.of_weeks(self, weeks: [Outcome]) -> Int {
  opaque
  @share(status_of(weeks), figure => total_of(figure, weeks))
}

// The same, from the totals that the code keeps.
pub spec fn OrderFigure.of_order(self, order: Order) -> Int {
  @share(order.status(), figure => figure.in_tally(order.tally))
}

pub spec fn OrderFigure.of_product(
  self,
  state: State,
  contest: Contest,
  product: Str,
  markets: [Text],
) -> Int {
  range_list(0, contest.order_count())
    .sum(nth => @of_weeks(contest.order_due(state, product, markets, nth)))
}

pub proof fn due_orders_add_up(
  figure: OrderFigure,
  orders: [Order],
  state: State,
  contest: Contest,
  product: Str,
  markets: [Text],
) {
  require are_due(orders, state, contest, product, markets)
  claim orders.sum(order => figure.of_order(order))
    == figure.of_product(state, contest, product, markets)

  prove every nth, order in orders {
    figure.of_order(order) == figure.of_weeks(contest.order_due(state, product, markets, nth))
  } by {
    same_share(figure, order, contest.order_due(state, product, markets, nth))
  }
}

proof fn same_share(figure: OrderFigure, order: Order, weeks: [Outcome]) {
  require order.covers(weeks)
  claim figure.of_order(order) == figure.of_weeks(weeks)

  status_follows_weeks(order, weeks)
}

pub proof fn order_value_is_error_saved(
  place: Place,
  state: State,
  contest: Contest,
  entries: [Entry],
  markets: [Text],
) {
  claim total_at(place, :orders(:value_added), state, contest, entries, markets)
    == total_at(place, :orders(:absolute_error(model_at)), state, contest, entries, markets)
      - total_at(place, :orders(:absolute_error(adjusted_at)), state, contest, entries, markets)

  prove every entry in entries {
    OrderFigure.value_added.of_product(state, contest, entry.product, markets)
      == OrderFigure.absolute_error(model_at).of_product(state, contest, entry.product, markets)
        - OrderFigure.absolute_error(adjusted_at).of_product(state, contest, entry.product, markets)
  }
}

// Misses can only cancel within an order, and no week is in two of them.
pub proof fn order_error_is_within_weekly(
  place: Place,
  at: Size,
  state: State,
  contest: Contest,
  entries: [Entry],
  markets: [Text],
) {
  claim total_at(place, :orders(:absolute_error(at)), state, contest, entries, markets)
    <= total_at(place, :absolute_error(at), state, contest, entries, markets)

  prove every entry in entries {
    OrderFigure.absolute_error(at).of_product(state, contest, entry.product, markets)
      <= Figure.absolute_error(at).of_product(state, contest, entry.product, markets)
  } by {
    product_error_is_within_weekly(at, state, contest, entry.product, markets)
  }
}

proof fn product_error_is_within_weekly(
  at: Size,
  state: State,
  contest: Contest,
  product: Str,
  markets: [Text],
) {
  claim OrderFigure.absolute_error(at).of_product(state, contest, product, markets)
    <= Figure.absolute_error(at).of_product(state, contest, product, markets)

  prove every nth in 0..contest.order_count() {
    OrderFigure.absolute_error(at).of_weeks(contest.order_due(state, product, markets, nth))
      <= total_of(:absolute_error(at), contest.order_due(state, product, markets, nth))
  }

  no_market_counts_twice(at, state, contest, product, markets)
}

proof fn no_market_counts_twice(
  at: Size,
  state: State,
  contest: Contest,
  product: Str,
  markets: [Text],
) {
  claim range_list(0, contest.order_count())
      .sum(nth => total_of(:absolute_error(at), contest.order_due(state, product, markets, nth)))
    <= Figure.absolute_error(at).of_product(state, contest, product, markets)

  if markets.last() is some(market) {
    rest = markets[..markets.size - 1]
    outcomes = contest.all_due(state, product, market)
    no_market_counts_twice(at, state, contest, product, rest)
    no_week_counts_twice(at, contest, outcomes, contest.order_count())
    prove every nth in 0..contest.order_count() {
      total_of(:absolute_error(at), contest.order_due(state, product, markets, nth))
        == total_of(:absolute_error(at), contest.order_due(state, product, rest, nth))
          + total_of(:absolute_error(at), contest.in_order(outcomes, nth))
    }
  }
}

proof fn no_week_counts_twice(at: Size, contest: Contest, outcomes: [Outcome], count: Size) {
  spec end = min(count * contest.deadline.order_length(), outcomes.size)

  claim range_list(0, count)
      .sum(nth => total_of(:absolute_error(at), contest.in_order(outcomes, nth)))
    <= total_of(:absolute_error(at), outcomes[..end])
    <= total_of(:absolute_error(at), outcomes)

  if count > 0 { no_week_counts_twice(at, contest, outcomes, count - 1) }
}
