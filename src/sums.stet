// The totals behind one row of a scoreboard.
part of board

type Sums { tally: Tally, misses: WeeklyMisses, adjustments: Adjustments, orders: OrderSums? }
  claim every at, totals in @tally.totals {
    @misses.bias(at) == totals.forecast.units - 100 * @tally.sold
  }

spec fn Sums.amount(self, figure: Figure) -> Int {
  match figure {
    :effect(planner, measure) => @adjustments.amount(planner, measure)
    :orders(total) => @orders?.amount(total) else 0
    else => figure.in_tally(@tally)
  }
}

fn Sums.new(contest: Contest) -> Sums {
  claim every figure: Figure { result.amount(figure) == 0 }

  Sums {
    tally: Tally(contest.contenders.size),
    misses: WeeklyMisses(),
    adjustments: Adjustments(),
    orders: contest.deadline.orders.map(_ => OrderSums(contest.contenders.size)),
  }
}

// What a product adds to a place: an outcome for each of the contest's weeks in one market, or its
// orders in all of them.
type Addition = weeks([Outcome]) | orders([Order])

spec fn Addition.amount(self, figure: Figure) -> Int {
  match (self, figure) {
    (:weeks(outcomes), _) => outcomes.sum(outcome => figure.of_week(outcome))
    (:orders(orders), :orders(total)) => orders.sum(order => total.of_order(order))
    (:orders(_), _) => 0
  }
}

fn Sums.add(edit self, addition: Addition) {
  claim every figure: Figure {
    @amount(figure) == (old self).amount(figure) + addition.amount(figure)
  }

  match addition {
    :weeks(outcomes) => for week, outcome in outcomes { @add_week(week, outcome) }
    :orders(orders) => for order in orders {
      edit sums = @orders else panic("a deadline without orders has none to add")
      sums.add(order)
    }
  }
}

fn Sums.add_week(edit self, week: Int, outcome: Outcome) {
  claim every figure: Figure {
    @amount(figure) == (old self).amount(figure) + figure.of_week(outcome)
  }

  // Only a scored week counts toward persistent bias.
  claim if outcome is not :scored(_) { identical(@misses, old @misses) }

  @tally.add(outcome)
  :scored(comparison) = outcome else return
  @misses.add(week, comparison)
  if comparison.adjusted_by is some(origin) {
    forecasts = comparison.forecasts
    @adjustments.add(origin.planner, comparison.sold, forecasts[model_at], forecasts[adjusted_at])
  }
}

fn Sums.row(self, place: Place, contest: Contest) -> Row {
  claim result.place() == place and result.planners_add_up()
  claim result.scores.size == contest.contenders.size and result.flags_point_with_bias()
  claim every figure: Figure { result.amount(figure) == @amount(figure) }

  Row {
    group: place.group,
    product: place.product,
    weeks: @tally.counts,
    sold: @tally.sold,
    scores: scores(contest.contenders, @tally, @misses),
    adjustments: @adjustments.view(),
    orders: @orders.map(sums => some(sums.view(contest.contenders))),
  }
}
