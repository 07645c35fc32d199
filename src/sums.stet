// The running totals behind a scoreboard's rows.
part of board

type Board { contenders: Size, by_place: Map<Place, Progress> = Map() }
  claim every place, progress in @by_place {
    if progress is :finished(row) { row.place() == place and row.is_sound(@contenders) }
  }

// Sums hold a miss for each week and contender, which is too much to keep for every place at once.
type Progress = adding(Sums) | finished(Row)

spec fn Progress.amount(self, figure: Figure) -> Int {
  match self {
    :adding(sums) => sums.amount(figure)
    :finished(row) => row.amount(figure)
  }
}

spec fn Row.is_sound(self, contenders: Size) -> Bool {
  @scores.size == contenders and @planners_add_up() and @flags_point_with_bias()
}

spec fn Board.amount(self, place: Place, figure: Figure) -> Int {
  @by_place.get(place)?.amount(figure) else 0
}

// Whether it's `before`, with `added` in the figures of `places` and no other change to them.
spec fn Board.extends(self, before: Board, places: [Place], added: fn(Figure) -> Int) -> Bool {
  every place: Place {
    @by_place.has(place) == before.by_place.has(place) and every figure: Figure {
      @amount(place, figure)
        == before.amount(place, figure) + if places.has(place) { added(figure) } else { 0 }
    }
  }
}

// Has empty sums for each place that any of `entries` counts toward.
fn Board.new(contest: Contest, entries: [Entry]) -> Board {
  claim result.contenders == contest.contenders.size
  claim every place: Place {
    result.by_place.has(place) == entries.any(entry => entry.places.has(place))
      and every figure: Figure { result.amount(place, figure) == 0 }
  }

  var board = Board { contenders: contest.contenders.size }
  for done, entry in entries {
    invariant every place: Place {
      board.by_place.has(place) == entries[..done].any(it => it.places.has(place))
        and every figure: Figure { board.amount(place, figure) == 0 }
    }

    board.await_product(entry, contest)
  }

  board
}

fn Board.await_product(edit self, entry: Entry, contest: Contest) {
  claim every place: Place {
    @by_place.has(place) == ((old @by_place).has(place) or entry.places.has(place))
      and every figure: Figure { @amount(place, figure) == (old self).amount(place, figure) }
  }

  for done, place in entry.places {
    invariant every other: Place {
      @by_place.has(other) == ((old @by_place).has(other) or entry.places[..done].has(other))
        and every figure: Figure { @amount(other, figure) == (old self).amount(other, figure) }
    }

    _ = @by_place.get_or_insert_by(place, () => :adding(Sums(contest)))
  }
}

fn Board.add_product(edit self, state: State, contest: Contest, entry: Entry, markets: [Text]) {
  claim @extends(
    old self,
    entry.places,
    it => it.of_product(state, contest, entry.product, markets),
  )

  var orders = empty_orders(contest)
  for done, market in markets {
    invariant are_due(orders, state, contest, entry.product, markets[..done])
    invariant @extends(old self, entry.places, it => {
      if it is :orders(_) {
        0
      } else {
        it.of_product(state, contest, entry.product, markets[..done])
      }
    })

    outcomes = contest.outcomes(state, entry.product, market)
    @add(entry, :weeks(outcomes))
    add_market(edit orders, contest, outcomes)
  }

  prove every figure: OrderFigure {
    Addition.orders(orders).amount(:orders(figure))
      == figure.of_product(state, contest, entry.product, markets)
  } by {
    due_orders_add_up(figure, orders, state, contest, entry.product, markets)
  }

  @add(entry, :orders(orders))
}

fn Board.add(edit self, entry: Entry, addition: Addition) {
  claim @extends(old self, entry.places, figure => addition.amount(figure))

  for done, place in entry.places {
    invariant @extends(old self, entry.places[..done], figure => addition.amount(figure))

    match edit @by_place[place] {
      :adding(sums) => sums.add(addition)
      :finished(_) => panic("a row isn't finished before its last product")
    }
  }
}

// Turns a place's sums into its row. No more can be added to it.
fn Board.finish(edit self, place: Place, contest: Contest) {
  proved require contest.contenders.size == @contenders
  claim @extends(old self, [], _ => 0)

  :adding(sums) = @by_place[place] else panic("a row is finished once")
  @by_place[place] = :finished(sums.row(place, contest))
}

fn Board.rows(self) -> List<Row> {
  claim every place: Place {
    result.any(row => row.place() == place) == @by_place.has(place)
  }

  claim result.all_distinct(row => row.place())
  claim every row in result {
    row.is_sound(@contenders)
      and every figure: Figure { row.amount(figure) == @amount(row.place(), figure) }
  }

  places = @by_place.keys().sorted_by(place => place.sort_key())
  var found = List<Row>()
  for done, place in places {
    invariant found.size == done and every at, row in found { row.place() == places[at] }
    invariant every row in found {
      row.is_sound(@contenders)
        and every figure: Figure { row.amount(figure) == @amount(row.place(), figure) }
    }

    :finished(row) = @by_place[place] else panic("every row is finished by its last product")
    found.push(row)
  }

  found
}

// What's been added up for one place.
type Sums { tally: Tally, misses: WeeklyMisses, adjustments: Adjustments, orders: OrderSums? }
  claim every at, totals in @tally.totals {
    @misses.bias(at) == totals.forecast.units - 100 * @tally.sold
  }

spec fn Sums.amount(self, figure: Figure) -> Int {
  match figure {
    :effect(planner, measure) => @adjustments.amount(planner, measure)
    :orders(total) => @orders?.amount(total) else 0
    else => figure.in_tally(@tally)
  }
}

fn Sums.new(contest: Contest) -> Sums {
  claim every figure: Figure { result.amount(figure) == 0 }

  Sums {
    tally: Tally(contest.contenders.size),
    misses: WeeklyMisses(),
    adjustments: Adjustments(),
    orders: contest.deadline.orders.map(_ => OrderSums(contest.contenders.size)),
  }
}

// What a product adds to a place: an outcome for each of the contest's weeks in one market, or its
// orders in all of them.
type Addition = weeks([Outcome]) | orders([Order])

spec fn Addition.amount(self, figure: Figure) -> Int {
  match (self, figure) {
    (:weeks(outcomes), _) => outcomes.sum(outcome => figure.of_week(outcome))
    (:orders(orders), :orders(total)) => orders.sum(order => total.of_order(order))
    (:orders(_), _) => 0
  }
}

fn Sums.add(edit self, addition: Addition) {
  claim every figure: Figure {
    @amount(figure) == (old self).amount(figure) + addition.amount(figure)
  }

  match addition {
    :weeks(outcomes) => for week, outcome in outcomes { @add_week(week, outcome) }
    :orders(orders) => for order in orders {
      edit sums = @orders else panic("a deadline without orders has none to add")
      sums.add(order)
    }
  }
}

fn Sums.add_week(edit self, week: Int, outcome: Outcome) {
  claim every figure: Figure {
    @amount(figure) == (old self).amount(figure) + figure.of_week(outcome)
  }

  // Only a scored week counts toward persistent bias.
  claim if outcome is not :scored(_) { identical(@misses, old @misses) }

  @tally.add(outcome)
  :scored(comparison) = outcome else return
  @misses.add(week, comparison)
  if comparison.adjusted_by is some(origin) {
    forecasts = comparison.forecasts
    @adjustments.add(origin.planner, comparison.sold, forecasts[model_at], forecasts[adjusted_at])
  }
}

fn Sums.row(self, place: Place, contest: Contest) -> Row {
  claim result.place() == place and result.planners_add_up()
  claim result.scores.size == contest.contenders.size and result.flags_point_with_bias()
  claim every figure: Figure { result.amount(figure) == @amount(figure) }

  Row {
    group: place.group,
    product: place.product,
    weeks: @tally.counts,
    sold: @tally.sold,
    scores: scores(contest.contenders, @tally, @misses),
    adjustments: @adjustments.view(),
    orders: @orders.map(sums => some(sums.view(contest.contenders))),
  }
}
