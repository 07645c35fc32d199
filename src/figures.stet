// The figures of a row that are totals, and what each week adds to them. Only claims use these, and
// they count units in hundredths.
import ./adjustments { Measure }
import ./contest { Contest }
import ./judge { Outcome }
import ./state { State }
import ./tally { one_if }

// A number is a contender's position.
pub type Figure =
  | scored
  | out_of_stock
  | awaiting_sales
  | incomplete
  | sold
  | forecast(Size)
  | absolute_error(Size)
  | bias(Size)
  | missing(Size)
  | effect(planner: Text?, measure: Measure)  // overall, if there's no planner

pub spec fn Figure.of_week(self, outcome: Outcome) -> Int {
  match (self, outcome) {
    (:scored, :scored(_))
      | (:out_of_stock, :out_of_stock)
      | (:awaiting_sales, :awaiting_sales)
      | (:incomplete, :incomplete(_)) => 1
    (:missing(at), :incomplete(offers)) => one_if(at < offers.size and offers[at] is none)
    (:sold, :scored(week)) => 100 * week.sold
    (:forecast(at), :scored(week)) if at < week.forecasts.size => week.forecasts[at].units
    (:bias(at), :scored(week)) if at < week.forecasts.size =>
      week.forecasts[at].units - 100 * week.sold
    (:absolute_error(at), :scored(week)) if at < week.forecasts.size =>
      (week.forecasts[at].units - 100 * week.sold).abs()
    (:effect(whose, measure), :scored(week))
      if week.forecasts.size >= 2
        and week.planner is not none
        and (whose is none or whose == week.planner) =>
          measure.of_week(week.sold, week.forecasts[0], week.forecasts[1])
    else => 0
  }
}

// The total for one product, over the contest's weeks in each of `markets`.
pub spec fn Figure.of_product(
  self,
  state: State,
  contest: Contest,
  product: Str,
  markets: [Text],
) -> Int {
  markets.sum(market => contest.all_due(state, product, market).sum(outcome => @of_week(outcome)))
}
