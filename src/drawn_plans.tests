// Scores small, crowded plans that are drawn at random, to check that what mustn't matter doesn't.
import time
import ./board { Row }
import ./contest { Contest }
import ./deadline { Deadline, Schedule }
import ./hierarchy { Entry, Place }
import ./order_sums { OrdersView }
import ./sales_report { SalesReport }
import ./state { Issue, Point, State, block_of }
import ./units { whole }
import ./week { Week }

// One order of two weeks, in which ml doesn't compete.
const one_order = Contest {
  contenders: [:account("stat"), :adjusted("stat")],
  deadline: Deadline {
    lead_days: 14,
    at: time.TimeOfDay.from_ms_since_midnight(0),
    orders: Schedule { weeks: 2, first_week: 2_990 },
  },
  first: 2_990,
  last: 2_991,
}

table Spot | market: Str | week: Int {
  first    | "SE"        | 2_990
  second   | "SE"        | 2_991
  abroad   | "DE"        | 2_990
}

type Sender = stat | ann | bo | cy
type Few = Int where 0 <= it <= 3
data Post { sender: Sender, spot: Spot, units: Few }

fn send(edit state: State, source: Str, spot: Spot, units: Few) {
  (batch, received_at) = state.stamp_batch(Week { number: one_order.first - 5 }.start())
  points: List<Point> = [Point { week: spot.week, units: whole(units) }]
  issue = Issue { source, is_adjustment: source is not "stat" | "ml", received_at, points }
  state.forecasts.insert(("chair", spot.market, block_of(spot.week), batch), issue)
}

// The first spot is always scored.
fn play(posts: [Post], sales: [(Spot, Few)]) -> State {
  var state = State()
  send(edit state, "stat", :first, 1)
  for post in posts { send(edit state, post.sender.name, post.spot, post.units) }

  sell(edit state, :first, 2)
  for (spot, units) in sales { sell(edit state, spot, units) }

  state
}

// It leaves the clock alone, so that a test can still add a forecast that's on time.
fn sell(edit state: State, spot: Spot, units: Few) {
  (batch, _) = state.stamp_batch(state.last_stamp)
  report = SalesReport { received_at: Week { number: spot.week }.end(), units, out_of_stock: false }
  state.sales.insert(("chair", spot.market, spot.week, batch), report)
}

fn score(state: State) -> (Row, OrdersView) {
  chair = Entry { product: "chair", places: [Place { group: "" }] }
  row = board.rows(state, one_order, [chair], ["SE", "DE"])[0]
  some(some(orders)) = row.orders else panic("the deadline has orders")
  (row, orders)
}

test "a model that isn't competing changes no contender's or planner's figures" (
  posts: List<Post>,
  sales: List<(Spot, Few)>,
  units: Few,
) {
  var state = play(posts, sales)
  (weekly, orders) = score(state)
  for spot in Spot.all {
    send(edit state, "ml", spot, units)
    (new_weekly, new_orders) = score(state)
    expect new_weekly.scores == weekly.scores and new_weekly.adjustments == weekly.adjustments
    expect new_orders.scores == orders.scores and new_orders.adjustments == orders.adjustments
  }
}

// The planner who's credited with a spot, if it's scored.
fn credited_with(state: State, spot: Spot) -> Text? {
  outcome = one_order.outcomes(state, "chair", spot.market)[spot.week - one_order.first]
  :scored(week) = outcome else return none
  week.adjusted_by?.planner
}

test "repeating a number that's credited to another planner changes nobody's credit" (
  posts: List<Post>,
  sales: List<(Spot, Few)>,
) {
  var state = play(posts, sales)
  before = score(state)
  for spot in Spot.all {
    plan = posts.last_where(it => it.spot == spot and it.sender is not :stat) else continue
    for planner in ["ann", "bo", "cy"] {
      if credited_with(state, spot) == planner { continue }
      send(edit state, planner, spot, plan.units)
      expect score(state) == before
    }
  }
}
