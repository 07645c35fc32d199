// The running totals behind a scoreboard's rows.
part of board

type Board { contenders: Size, by_place: Map<Place, Progress> = Map() }
  claim every place, progress in @by_place {
    if progress is :finished(row) { row.place() == place and row.is_sound(@contenders) }
  }

// Sums hold a miss for each week and contender, which is too much to keep for every place at once.
type Progress = adding(Sums) | finished(Row)

spec fn Progress.amount(self, figure: Figure) -> Int {
  match self {
    :adding(sums) => sums.amount(figure)
    :finished(row) => row.amount(figure)
  }
}

spec fn Row.is_sound(self, contenders: Size) -> Bool {
  @scores.size == contenders and @planners_add_up() and @flags_point_with_bias()
}

spec fn Board.amount(self, place: Place, figure: Figure) -> Int {
  @by_place.get(place)?.amount(figure) else 0
}

fn Board.add_product(edit self, state: State, contest: Contest, entry: Entry, markets: [Text]) {
  claim every place: Place {
    @by_place.has(place) == ((old @by_place).has(place) or entry.places.has(place))
  }

  claim every place: Place {
    every figure: Figure {
      @amount(place, figure)
        == (old self).amount(place, figure)
          + if entry.places.has(place) {
            figure.of_product(state, contest, entry.product, markets)
          } else {
            0
          }
    }
  }

  for done, place in entry.places {
    invariant every other: Place {
      @by_place.has(other) == ((old @by_place).has(other) or entry.places[..done].has(other))
    }

    invariant every other: Place {
      every figure: Figure { @amount(other, figure) == (old self).amount(other, figure) }
    }

    _ = @by_place.get_or_insert_by(place, () => :adding(Sums(contest)))
  }

  var orders = empty_orders(contest)
  for done, market in markets {
    invariant are_due(orders, state, contest, entry.product, markets[..done])
    invariant every place: Place {
      every figure: Figure {
        @amount(place, figure)
          == (old self).amount(place, figure)
            + if entry.places.has(place) and figure is not :orders(_) {
              figure.of_product(state, contest, entry.product, markets[..done])
            } else {
              0
            }
      }
    }

    invariant every place: Place {
      @by_place.has(place) == ((old @by_place).has(place) or entry.places.has(place))
    }

    outcomes = contest.outcomes(state, entry.product, market)
    @add_outcomes(entry, outcomes)
    add_market(edit orders, contest, outcomes)
  }

  prove every figure: OrderFigure {
    added_by(orders, :orders(figure)) == figure.of_product(state, contest, entry.product, markets)
  } by {
    due_orders_add_up(figure, orders, state, contest, entry.product, markets)
  }

  @add_orders(entry, orders)
}

fn Board.add_outcomes(edit self, entry: Entry, outcomes: [Outcome]) {
  claim every place: Place { @by_place.has(place) == (old @by_place).has(place) }
  claim every place: Place {
    every figure: Figure {
      @amount(place, figure)
        == (old self).amount(place, figure)
          + if entry.places.has(place) {
            outcomes.sum(outcome => figure.of_week(outcome))
          } else {
            0
          }
    }
  }

  for done, place in entry.places {
    invariant every other: Place { @by_place.has(other) == (old @by_place).has(other) }
    invariant every other: Place {
      every figure: Figure {
        @amount(other, figure)
          == (old self).amount(other, figure)
            + if entry.places[..done].has(other) {
              outcomes.sum(outcome => figure.of_week(outcome))
            } else {
              0
            }
      }
    }

    match edit @by_place[place] {
      :adding(sums) => sums.add(outcomes)
      :finished(_) => panic("a row isn't finished before its last product")
    }
  }
}

spec fn added_by(orders: [Order], figure: Figure) -> Int {
  :orders(total) = figure else return 0
  orders.sum(order => total.of_order(order))
}

fn Board.add_orders(edit self, entry: Entry, orders: [Order]) {
  claim every place: Place { @by_place.has(place) == (old @by_place).has(place) }
  claim every place: Place {
    every figure: Figure {
      @amount(place, figure)
        == (old self).amount(place, figure)
          + if entry.places.has(place) { added_by(orders, figure) } else { 0 }
    }
  }

  for done, place in entry.places {
    invariant every other: Place { @by_place.has(other) == (old @by_place).has(other) }
    invariant every other: Place {
      every figure: Figure {
        @amount(other, figure)
          == (old self).amount(other, figure)
            + if entry.places[..done].has(other) { added_by(orders, figure) } else { 0 }
      }
    }

    match edit @by_place[place] {
      :adding(sums) => sums.add_orders(orders)
      :finished(_) => panic("a row isn't finished before its last product")
    }
  }
}

// Turns a place's sums into its row. No more can be added to it.
fn Board.finish(edit self, place: Place, contest: Contest) {
  proved require contest.contenders.size == @contenders
  claim every other: Place { @by_place.has(other) == (old @by_place).has(other) }
  claim every other: Place {
    every figure: Figure { @amount(other, figure) == (old self).amount(other, figure) }
  }

  :adding(sums) = @by_place[place] else panic("a row is finished once")
  @by_place[place] = :finished(sums.row(place, contest))
}

fn Board.rows(self) -> List<Row> {
  claim every place: Place {
    result.any(row => row.place() == place) == @by_place.has(place)
  }

  claim result.all_distinct(row => row.place())
  claim every row in result {
    row.is_sound(@contenders)
      and every figure: Figure { row.amount(figure) == @amount(row.place(), figure) }
  }

  places = @by_place.keys().sorted_by(place => place.sort_key())
  var found = List<Row>()
  for done, place in places {
    invariant found.size == done and every at, row in found { row.place() == places[at] }
    invariant every row in found {
      row.is_sound(@contenders)
        and every figure: Figure { row.amount(figure) == @amount(row.place(), figure) }
    }

    :finished(row) = @by_place[place] else panic("every row is finished by its last product")
    found.push(row)
  }

  found
}

// What's been added up for one place.
type Sums { tally: Tally, misses: WeeklyMisses, adjustments: Adjustments, orders: OrderSums? }
  claim every at, totals in @tally.totals {
    @misses.bias(at) == totals.forecast.units - 100 * @tally.sold
  }

spec fn Sums.amount(self, figure: Figure) -> Int {
  match figure {
    :effect(planner, measure) => @adjustments.amount(planner, measure)
    :orders(total) => @orders?.amount(total) else 0
    else => figure.in_tally(@tally)
  }
}

fn Sums.new(contest: Contest) -> Sums {
  claim every figure: Figure { result.amount(figure) == 0 }

  Sums {
    tally: Tally(contest.contenders.size),
    misses: WeeklyMisses(),
    adjustments: Adjustments(),
    orders: contest.deadline.orders.map(_ => OrderSums(contest.contenders.size)),
  }
}

// `outcomes` has one for each of the contest's weeks.
fn Sums.add(edit self, outcomes: [Outcome]) {
  claim every figure: Figure {
    @amount(figure) == (old self).amount(figure) + outcomes.sum(outcome => figure.of_week(outcome))
  }

  for week, outcome in outcomes { @add_week(week, outcome) }
}

fn Sums.add_week(edit self, week: Int, outcome: Outcome) {
  claim every figure: Figure {
    @amount(figure) == (old self).amount(figure) + figure.of_week(outcome)
  }

  // Only a scored week counts toward persistent bias.
  claim if outcome is not :scored(_) { identical(@misses, old @misses) }

  @tally.add(outcome)
  :scored(comparison) = outcome else return
  @misses.add(week, comparison)
  if comparison.adjusted_by is some(origin) {
    forecasts = comparison.forecasts
    @adjustments.add(origin.planner, comparison.sold, forecasts[model_at], forecasts[adjusted_at])
  }
}

fn Sums.add_orders(edit self, orders: [Order]) {
  claim every figure: Figure {
    @amount(figure) == (old self).amount(figure) + added_by(orders, figure)
  }

  for order in orders {
    edit sums = @orders else panic("a deadline without orders has none to add")
    sums.add(order)
  }
}

fn Sums.row(self, place: Place, contest: Contest) -> Row {
  claim result.place() == place and result.planners_add_up()
  claim result.scores.size == contest.contenders.size and result.flags_point_with_bias()
  claim every figure: Figure { result.amount(figure) == @amount(figure) }

  Row {
    group: place.group,
    product: place.product,
    weeks: @tally.counts,
    sold: @tally.sold,
    scores: scores(contest.contenders, @tally, @misses),
    adjustments: @adjustments.view(),
    orders: @orders.map(sums => some(sums.view(contest.contenders))),
  }
}
