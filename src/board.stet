// Builds a scoreboard's rows, one for each place in the hierarchy.
part progress, sums

import json { Json }
import ./adjustments { Adjustments, AdjustmentsView }
import ./bias { WeeklyMisses, points_with }
import ./contest { Contest, adjusted_at, model_at }
import ./figures { Figure, split_total_adds_up, total_at, value_added_is_error_saved }
import ./hierarchy { Entry, Place, is_split_among, is_tree }
import ./judge { Outcome }
import ./order { Order, add_market, are_due, empty_orders }
import ./order_figures {
  OrderFigure, due_orders_add_up, order_error_is_within_weekly, order_value_is_error_saved,
}
import ./order_sums { OrderSums, OrdersView }
import ./scores { Score, scores }
import ./state { State }
import ./tally { Counts, Tally, one_if }

pub data Row {
  group: Text,
  product: Text?,
  weeks: Counts,
  sold: Int,
  scores: List<Score>,
  adjustments: AdjustmentsView,
  orders: OrdersView??,  // It's left out, and not null, at a deadline without orders.
}

pub Row is Json { writes_null = true }

pub spec fn Row.place(self) -> Place { Place { group: @group, product: @product } }

// What the row shows for a figure.
pub spec fn Row.amount(self, figure: Figure) -> Int {
  match figure {
    :scored => @weeks.scored
    :out_of_stock => @weeks.out_of_stock
    :awaiting_sales => @weeks.awaiting_sales
    :incomplete => @weeks.incomplete
    :sold => 100 * @sold
    :forecast(at) => @scores.get(at)?.forecast.units else 0
    :absolute_error(at) => @scores.get(at)?.absolute_error.units else 0
    :bias(at) => @scores.get(at)?.bias.units else 0
    :missing(at) => @scores.get(at)?.missing else 0
    :effect(planner, measure) => @adjustments.amount(planner, measure)
    :orders(total) => if @orders is some(some(shown)) { shown.amount(total) } else { 0 }
  }
}

spec fn Row.planners_add_up(self) -> Bool {
  @adjustments.planners_add_up()
    and if @orders is some(some(shown)) { shown.adjustments.planners_add_up() } else { true }
}

// Whether each persistent bias is on the side of the `bias` that's shown beside it.
spec fn Row.flags_point_with_bias(self) -> Bool {
  every score in @scores { points_with(score.persistent_bias, score.bias.units) }
}

pub fn rows(
  state: State,
  contest: Contest,
  take products: List<Entry>,
  markets: [Text],
) -> List<Row> {
  spec entries = old products

  proved require is_tree(products)

  // Each place has one row.
  claim every place: Place {
    result.any(row => row.place() == place) == entries.any(entry => entry.places.has(place))
  }

  claim result.all_distinct(row => row.place())

  // Each total adds up every week of the products that count toward its row, once, and no others.
  claim every row in result {
    every figure: Figure {
      row.amount(figure) == total_at(row.place(), figure, state, contest, entries, markets)
    }
  }

  // A group's row adds up the rows that are directly below it, if the board goes that deep.
  claim every row in result {
    every figure: Figure { row.adds_up(result, figure) }
  }

  claim every row in result { row.planners_add_up() }
  claim every row in result { row.flags_point_with_bias() }

  // The value of the adjustments is the model's error less the adjusted plan's.
  claim every row in result {
    row.adjustments.overall.value_added
      == row.scores[model_at].absolute_error - row.scores[adjusted_at].absolute_error
  }

  // The same goes for orders.
  claim every row in result {
    row.amount(:orders(:value_added))
      == row.amount(:orders(:absolute_error(model_at)))
        - row.amount(:orders(:absolute_error(adjusted_at)))
  }

  // No contender has more error on a row's orders than on its weeks.
  claim every row in result {
    every at: Size {
      row.amount(:orders(:absolute_error(at))) <= row.amount(:absolute_error(at))
    }
  }

  board = add_up(state, contest, products, markets)
  prove every place: Place {
    board.amount(place, :effect(none, :value_added))
      == board.amount(place, :absolute_error(model_at))
        - board.amount(place, :absolute_error(adjusted_at))
  } by {
    value_added_is_error_saved(place, state, contest, entries, markets)
  }

  found = board.rows()
  prove every row in found {
    row.amount(:orders(:value_added))
      == row.amount(:orders(:absolute_error(model_at)))
        - row.amount(:orders(:absolute_error(adjusted_at)))
  } by {
    order_value_is_error_saved(row.place(), state, contest, entries, markets)
  }

  prove every row in found {
    every at: Size {
      row.amount(:orders(:absolute_error(at))) <= row.amount(:absolute_error(at))
    }
  } by {
    order_error_is_within_weekly(row.place(), at, state, contest, entries, markets)
  }

  prove every row in found {
    every figure: Figure { row.adds_up(found, figure) }
  } by {
    group_adds_up(row, found, figure, state, contest, entries, markets)
  }

  found
}

// Whether it's the sum of the rows that are directly below it, or has none below it.
spec fn Row.adds_up(self, all: [Row], figure: Figure) -> Bool {
  below = all.filter(row => row.place().parent() == @place())
  below.is_empty() or @amount(figure) == below.sum(row => row.amount(figure))
}

proof fn group_adds_up(
  group: Row,
  all: [Row],
  figure: Figure,
  state: State,
  contest: Contest,
  entries: [Entry],
  markets: [Text],
) {
  require is_tree(entries), all.has(group), all.all_distinct(row => row.place())
  require every place: Place {
    all.any(row => row.place() == place) == entries.any(entry => entry.places.has(place))
  }

  require every row in all {
    row.amount(figure) == total_at(row.place(), figure, state, contest, entries, markets)
  }

  claim group.adds_up(all, figure)

  below = all.filter(row => row.place().parent() == group.place())
  places = below.map(row => row.place())
  if below.size > 0 {
    prove every entry in entries {
      places.count(place => entry.places.has(place)) == one_if(entry.places.has(group.place()))
    } by {
      is_split_among(entries, group.place(), places, entry)
    }

    split_total_adds_up(group.place(), places, figure, state, contest, entries, markets)

    prove group.amount(figure) == total_at(group.place(), figure, state, contest, entries, markets)
  }
}
