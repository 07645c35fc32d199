// The figures of a row that are totals, and what each week adds to them. Only claims use these, and
// they count units in hundredths.
import ./adjustments { Measure }
import ./contest { Contest, adjusted_at, model_at }
import ./hierarchy { Entry, Place }
import ./judge { Outcome }
import ./order_figures { OrderFigure }
import ./state { State }
import ./tally { Tally, one_if }

// A number is a contender's position.
pub type Figure =
  | scored
  | out_of_stock
  | awaiting_sales
  | incomplete
  | sold
  | forecast(Size)
  | absolute_error(Size)
  | bias(Size)
  | missing(Size)
  | effect(planner: Text?, measure: Measure)  // overall, if there's no planner
  | orders(OrderFigure)

pub spec fn Figure.of_week(self, outcome: Outcome) -> Int {
  match (self, outcome) {
    (:scored, :scored(_))
      | (:out_of_stock, :out_of_stock)
      | (:awaiting_sales, :awaiting_sales(_))
      | (:incomplete, :incomplete(_)) => 1
    (:missing(at), :incomplete(offers)) => one_if(at < offers.size and offers[at] is none)
    (:sold, :scored(week)) => 100 * week.sold
    (:forecast(at), :scored(week)) if at < week.forecasts.size => week.forecasts[at].units
    (:bias(at), :scored(week)) if at < week.forecasts.size =>
      week.forecasts[at].units - 100 * week.sold
    (:absolute_error(at), :scored(week)) if at < week.forecasts.size =>
      (week.forecasts[at].units - 100 * week.sold).abs()
    (:effect(whose, measure), :scored(week))
      if week.forecasts.size >= 2
        and week.adjusted_by is some(origin)
        and (whose is none or whose == origin.planner) =>
          measure.of_week(week.sold, week.forecasts[0], week.forecasts[1])
    else => 0
  }
}

pub spec fn Figure.is_tallied(self) -> Bool { self is not :effect(_, _) | :orders(_) }

pub spec fn Figure.in_tally(self, tally: Tally) -> Int {
  match self {
    :scored => tally.counts.scored
    :out_of_stock => tally.counts.out_of_stock
    :awaiting_sales => tally.counts.awaiting_sales
    :incomplete => tally.counts.incomplete
    :sold => 100 * tally.sold
    :forecast(at) => tally.totals.get(at)?.forecast.units else 0
    :absolute_error(at) => tally.totals.get(at)?.error.units else 0
    :bias(at) => if at < tally.totals.size {
      tally.totals[at].forecast.units - 100 * tally.sold
    } else {
      0
    }
    :missing(at) => tally.totals.get(at)?.missing else 0
    else => 0
  }
}

// The total for one product, over the contest's weeks in each of `markets`.
pub spec fn Figure.of_product(
  self,
  state: State,
  contest: Contest,
  product: Str,
  markets: [Text],
) -> Int {
  if self is :orders(figure) { return figure.of_product(state, contest, product, markets) }
  markets.sum(market => contest.all_due(state, product, market).sum(outcome => @of_week(outcome)))
}

// What a figure should come to at `place`.
pub spec fn total_at(
  place: Place,
  figure: Figure,
  state: State,
  contest: Contest,
  entries: [Entry],
  markets: [Text],
) -> Int {
  entries.sum(entry => {
    if entry.places.has(place) {
      figure.of_product(state, contest, entry.product, markets)
    } else {
      0
    }
  })
}

// This holds because the adjusted plan is the model's in each week that no planner is credited
// with.
pub proof fn value_added_is_error_saved(
  place: Place,
  state: State,
  contest: Contest,
  entries: [Entry],
  markets: [Text],
) {
  claim total_at(place, :effect(none, :value_added), state, contest, entries, markets)
    == total_at(place, :absolute_error(model_at), state, contest, entries, markets)
      - total_at(place, :absolute_error(adjusted_at), state, contest, entries, markets)

  prove every entry in entries {
    Figure.effect(none, :value_added).of_product(state, contest, entry.product, markets)
      == Figure.absolute_error(model_at).of_product(state, contest, entry.product, markets)
        - Figure.absolute_error(adjusted_at).of_product(state, contest, entry.product, markets)
  } by {
    prove every market in markets {
      saves_error(contest.all_due(state, entry.product, market))
    } by {
      each_week_saves_error(state, contest, entry.product, market)
    }
  }
}

spec fn saves_error(outcomes: [Outcome]) -> Bool {
  outcomes.sum(outcome => Figure.effect(none, :value_added).of_week(outcome))
    == outcomes.sum(outcome => Figure.absolute_error(model_at).of_week(outcome))
      - outcomes.sum(outcome => Figure.absolute_error(adjusted_at).of_week(outcome))
}

proof fn each_week_saves_error(state: State, contest: Contest, product: Str, market: Str) {
  claim saves_error(contest.all_due(state, product, market))

  prove every outcome in contest.all_due(state, product, market) {
    if outcome is :scored(week) {
      week.forecasts.size >= 2
        and (week.adjusted_by is not none or week.forecasts[0] == week.forecasts[1])
    }
  }
}

// If a group's products are shared out among `below`, then so is its total.
pub proof fn split_total_adds_up(
  group: Place,
  below: [Place],
  figure: Figure,
  state: State,
  contest: Contest,
  entries: [Entry],
  markets: [Text],
) {
  require every entry in entries {
    below.count(place => entry.places.has(place)) == one_if(entry.places.has(group))
  }

  claim total_at(group, figure, state, contest, entries, markets)
    == below.sum(place => total_at(place, figure, state, contest, entries, markets))

  if entries.last() is some(entry) {
    rest = entries[..entries.size - 1]
    split_total_adds_up(group, below, figure, state, contest, rest, markets)
    own = figure.of_product(state, contest, entry.product, markets)

    prove below.sum(place => if entry.places.has(place) { own } else { 0 })
      == if entry.places.has(group) { own } else { 0 }
  }
}
