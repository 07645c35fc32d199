// Scores small, crowded plans that are drawn at random, to check that what mustn't matter doesn't.
import time
import ./board { Row }
import ./contest { Contest }
import ./deadline { Deadline, Schedule }
import ./order_sums { OrdersView }
import ./state { State }
import ./stored { score_chair, store_forecast, store_sales }
import ./units { whole }
import ./week { Week }

// One order of two weeks, in which ml doesn't compete.
const one_order = Contest {
  contenders: [:account("stat"), :adjusted("stat")],
  deadline: Deadline {
    lead_days: 14,
    at: time.TimeOfDay.from_ms_since_midnight(0),
    orders: Schedule { weeks: 2, first_week: 2_990 },
  },
  first: 2_990,
  last: 2_991,
}

table Spot | market: Str | week: Int {
  first    | "SE"        | 2_990
  second   | "SE"        | 2_991
  abroad   | "DE"        | 2_990
}

type Sender = stat | ann | bo | cy
type Few = Int where 0 <= it <= 3
data Post { sender: Sender, spot: Spot, units: Few }

// It's on time.
fn Spot.forecast(self, edit state: State, source: Str, units: Few) {
  received_at = Week { number: one_order.first - 5 }.start()
  store_forecast(edit state, source, @week, whole(units), received_at, market: @market)
}

fn Spot.sell(self, edit state: State, units: Few) {
  store_sales(edit state, @week, units, Week { number: @week }.end(), market: @market)
}

// The first spot is always scored.
fn play(posts: [Post], sales: [(Spot, Few)]) -> State {
  var state = State()
  Spot.first.forecast(edit state, "stat", 1)
  for post in posts { post.spot.forecast(edit state, post.sender.name, post.units) }

  Spot.first.sell(edit state, 2)
  for (spot, units) in sales { spot.sell(edit state, units) }

  state
}

fn score(state: State) -> (Row, OrdersView) {
  row = score_chair(state, one_order, ["SE", "DE"])
  some(some(orders)) = row.orders else panic("the deadline has orders")
  (row, orders)
}

test "a model that isn't competing changes no contender's or planner's figures" (
  posts: List<Post>,
  sales: List<(Spot, Few)>,
  units: Few,
) {
  var state = play(posts, sales)
  (weekly, orders) = score(state)
  for spot in Spot.all {
    spot.forecast(edit state, "ml", units)
    (new_weekly, new_orders) = score(state)
    expect new_weekly.scores == weekly.scores and new_weekly.adjustments == weekly.adjustments
    expect new_orders.scores == orders.scores and new_orders.adjustments == orders.adjustments
  }
}

// The planner who's credited with a spot, if it's scored.
fn credited_with(state: State, spot: Spot) -> Text? {
  outcome = one_order.outcomes(state, "chair", spot.market)[spot.week - one_order.first]
  :scored(week) = outcome else return none
  week.adjusted_by?.planner
}

test "repeating a number that's credited to another planner changes nobody's credit" (
  posts: List<Post>,
  sales: List<(Spot, Few)>,
) {
  var state = play(posts, sales)
  before = score(state)
  for spot in Spot.all {
    plan = posts.last_where(it => it.spot == spot and it.sender is not :stat) else continue
    for planner in ["ann", "bo", "cy"] {
      if credited_with(state, spot) == planner { continue }
      spot.forecast(edit state, planner, plan.units)
      expect score(state) == before
    }
  }
}
