// Adds up a scoreboard a product at a time. Sums hold a miss for each week and contender, which is
// too much to keep for every place at once. So a place's sums become its row as soon as its last
// product is in, and each group's products are added together.
part of board

type Board { contenders: Size, by_place: Map<Place, Progress> = Map() }
  claim every place, progress in @by_place {
    if progress is :finished(row) { row.place() == place and row.is_sound(@contenders) }
  }

type Progress = adding(sums: Sums, products_left: Int) | finished(Row)

spec fn Progress.amount(self, figure: Figure) -> Int {
  match self {
    :adding(sums, _) => sums.amount(figure)
    :finished(row) => row.amount(figure)
  }
}

spec fn Row.is_sound(self, contenders: Size) -> Bool {
  @scores.size == contenders and @planners_add_up() and @flags_point_with_bias()
}

spec fn Board.amount(self, place: Place, figure: Figure) -> Int {
  @by_place.get(place)?.amount(figure) else 0
}

spec fn Board.has_places_of(self, entries: [Entry]) -> Bool {
  every place: Place {
    @by_place.has(place) == entries.any(entry => entry.places.has(place))
  }
}

// Whether it's `before`, with `added` in the figures of `places` and no other change to them.
spec fn Board.extends(self, before: Board, places: [Place], added: fn(Figure) -> Int) -> Bool {
  every place: Place {
    @by_place.has(place) == before.by_place.has(place) and every figure: Figure {
      @amount(place, figure)
        == before.amount(place, figure) + if places.has(place) { added(figure) } else { 0 }
    }
  }
}

fn add_up(state: State, contest: Contest, take entries: List<Entry>, markets: [Text]) -> Board {
  claim result.has_places_of(old entries) and result.contenders == contest.contenders.size
  claim every place: Place {
    every figure: Figure {
      result.amount(place, figure) == total_at(place, figure, state, contest, old entries, markets)
    }
  }

  // In the order of the rows, nothing from outside a group comes between its products.
  entries.sort_by(entry => entry.places[entry.places.size - 1].sort_key())
  var board = Board(contest, entries)
  for done, entry in entries {
    invariant every place: Place {
      every figure: Figure {
        board.amount(place, figure)
          == total_at(place, figure, state, contest, entries[..done], markets)
      }
    }

    board.add_product(state, contest, entry, markets)
    for place in entry.places { board.count_off(place, contest) }
  }

  prove every place: Place {
    every figure: Figure {
      total_at(place, figure, state, contest, entries, markets)
        == total_at(place, figure, state, contest, old entries, markets)
    }
  }

  board
}

// Has empty sums for each place that any of `entries` counts toward.
fn Board.new(contest: Contest, entries: [Entry]) -> Board {
  claim result.has_places_of(entries) and result.contenders == contest.contenders.size
  claim every place: Place {
    every figure: Figure { result.amount(place, figure) == 0 }
  }

  var board = Board { contenders: contest.contenders.size }
  for entry in entries { board.await_product(entry, contest) }

  board
}

fn Board.await_product(edit self, entry: Entry, contest: Contest) {
  claim every place: Place {
    @by_place.has(place) == ((old @by_place).has(place) or entry.places.has(place))
      and every figure: Figure { @amount(place, figure) == (old self).amount(place, figure) }
  }

  for done, place in entry.places {
    invariant every other: Place {
      @by_place.has(other) == ((old @by_place).has(other) or entry.places[..done].has(other))
        and every figure: Figure { @amount(other, figure) == (old self).amount(other, figure) }
    }

    match edit @by_place.get_or_insert_by(place, () => :adding(Sums(contest), products_left: 0)) {
      :adding(_, products_left) => products_left += 1
      :finished(_) => panic("products are counted before any is added")
    }
  }
}

fn Board.add_product(edit self, state: State, contest: Contest, entry: Entry, markets: [Text]) {
  claim @extends(
    old self,
    entry.places,
    it => it.of_product(state, contest, entry.product, markets),
  )

  var orders = empty_orders(contest)
  for done, market in markets {
    invariant are_due(orders, state, contest, entry.product, markets[..done])
    invariant @extends(old self, entry.places, it => {
      if it is :orders(_) {
        0
      } else {
        it.of_product(state, contest, entry.product, markets[..done])
      }
    })

    outcomes = contest.outcomes(state, entry.product, market)
    @add(entry, :weeks(outcomes))
    add_market(edit orders, contest, outcomes)
  }

  prove every figure: OrderFigure {
    Addition.orders(orders).amount(:orders(figure))
      == figure.of_product(state, contest, entry.product, markets)
  } by {
    due_orders_add_up(figure, orders, state, contest, entry.product, markets)
  }

  @add(entry, :orders(orders))
}

fn Board.add(edit self, entry: Entry, addition: Addition) {
  claim @extends(old self, entry.places, figure => addition.amount(figure))

  for done, place in entry.places {
    invariant @extends(old self, entry.places[..done], figure => addition.amount(figure))

    match edit @by_place[place] {
      :adding(sums, _) => sums.add(addition)
      :finished(_) => panic("a row isn't finished before its last product")
    }
  }
}

// One more of a place's products is in. After the last, its sums become its row.
fn Board.count_off(edit self, place: Place, contest: Contest) {
  proved require contest.contenders.size == @contenders
  claim @extends(old self, [], _ => 0)

  edit progress = @by_place[place]
  match edit progress {
    :adding(sums, 1) => progress = :finished(sums.row(place, contest))
    :adding(_, products_left) => products_left -= 1
    :finished(_) => panic("a row is finished once")
  }
}

// They're in the order that `add_up` came to their places.
fn Board.rows(self) -> List<Row> {
  claim every place: Place {
    result.any(row => row.place() == place) == @by_place.has(place)
  }

  claim result.all_distinct(row => row.place())
  claim every row in result {
    row.is_sound(@contenders)
      and every figure: Figure { row.amount(figure) == @amount(row.place(), figure) }
  }

  places = @by_place.keys()
  var found = List<Row>()
  for done, place in places {
    invariant found.size == done and every at, row in found { row.place() == places[at] }

    :finished(row) = @by_place[place] else panic("every row is finished by its last product")
    found.push(row)
  }

  found
}
