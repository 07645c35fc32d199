// The route that lists the worst orders.
import json { Json }
import server/http { Request, SignedIn }
import server/verbs { Verbs }
import ./contest { Contest, adjusted_at }
import ./order { Order, orders_of }
import ./query { Only }
import ./refusal { bad_field }
import ./scores { Kind, name_and_kind }
import ./selection { Layout, Wanted }
import ./state { database, State }
import ./tally { Counts }
import ./units { Units }
import ./week { Week }

pub fn add_routes(edit router: http.Router<Text>) {
  router.with(selection.limits, group => group.read("GET /orders", list))
}

type Sort = error | value_added
type PageSize = Int where 1 <= it <= 1_000
type Offset = Int where it >= 0
data Paging is http.Query { sort: Sort = :error, limit: PageSize = 50, offset: Offset = 0 }

data OrderList is Json { total: Int, orders: List<OrderView> }

data OrderView {
  product: Text,
  from: Week,
  to: Week,
  cutoff: Moment,
  weeks: Counts,
  sold: Int,
  value_added: Units,
  scores: List<MissView>,
}

data MissView { name: Text, kind: Kind, forecast: Units, miss: Units }

// A layout is allowed and ignored, so that a scoreboard's query works here too.
fn list(
  _: SignedIn<Text>,
  request: Request,
  _: Only<Wanted, Paging, Layout>,
  wanted: Wanted,
  paging: Paging,
) -> OrderList {
  database.read(request, state => {
    contest = selection.contest_for(state, wanted)
    if contest.deadline.orders is none {
      fail bad_field("deadline", "That deadline has no orders.", code: "no_orders")
    }

    products = selection.entries(state, wanted, depth: 0).map(entry => copy entry.product)
    page(state, contest, products, selection.markets(state, wanted), paging)
  })
}

// Where an order comes in the list. Ranks are compared field by field, and the least is first.
data Rank { merit: Units, nth: Size, product: Str }
Rank is Ordered

fn Sort.merit(self, order: Order) -> Units {
  match self {
    :error => -order.miss(adjusted_at).abs()
    :value_added => order.value_added()
  }
}

// There may be more orders than a request can hold. So this keeps only ranks, as far as the end of
// the page, and then scores the page's own orders again.
fn page(
  state: State,
  contest: Contest,
  products: [Text],
  markets: [Text],
  paging: Paging,
) -> OrderList {
  var total = 0, leaders = Heap<Rank>()
  for product in products {
    for nth, order in orders_of(state, contest, product, markets) {
      if order.status() is not :scored { continue }
      total += 1
      leaders.push(Rank { merit: paging.sort.merit(order), nth, product }, comes_later)
      if leaders.size - paging.limit > paging.offset { leaders.pop(comes_later) }
    }
  }

  var orders = List<OrderView>()
  while leaders.size > paging.offset and leaders.pop(comes_later) is some(rank) {
    orders.push(view(state, contest.for_order(rank.nth), rank.product, markets))
  }

  orders.reverse()
  OrderList { total, orders }
}

fn comes_later(one: Rank, other: Rank) -> Bool { one > other }

// `contest` covers the one order.
fn view(state: State, contest: Contest, product: Str, markets: [Text]) -> OrderView {
  order = orders_of(state, contest, product, markets)[0]
  from = Week { number: contest.first }
  OrderView {
    product,
    from,
    to: Week { number: contest.last },
    cutoff: contest.deadline.cutoff(from),
    weeks: order.tally.counts,
    sold: order.tally.sold,
    value_added: order.value_added(),
    scores: List.filled_by(contest.contenders.size, at => {
      (name, kind) = name_and_kind(contest.contenders[at])
      MissView { name, kind, forecast: order.tally.totals[at].forecast, miss: order.miss(at) }
    }),
  }
}
