// Builds a scoreboard's rows, one for each place in the hierarchy.
import json { Json }
import ./adjustments { Adjustments, AdjustmentsView }
import ./bias { WeeklyMisses }
import ./contest { Contest, adjusted_at, model_at }
import ./hierarchy { Place }
import ./judge { Outcome }
import ./scores { Score, scores }
import ./state { State }
import ./tally { Counts, Tally }

pub data Row {
  group: Text,
  product: Text?,
  weeks: Counts,
  sold: Int,
  scores: List<Score>,
  adjustments: AdjustmentsView,
}

pub Row is Json { writes_null = true }

// A product to score, and the rows that it counts toward.
pub data Entry { product: Text, places: List<Place> }

pub fn rows(state: State, contest: Contest, entries: [Entry], markets: [Text]) -> List<Row> {
  var by_place = Map<Place, Sums>()
  for entry in entries {
    for place in entry.places { _ = by_place.get_or_insert_by(place, () => Sums(contest)) }

    for market in markets {
      outcomes = contest.outcomes(state, entry.product, market)
      for place in entry.places { by_place[place].add(outcomes) }
    }
  }

  by_place.keys()
    .sorted_by(place => place.sort_key())
    .map(place => by_place[place].row(place, contest))
}

// What's been added up for one place.
type Sums { tally: Tally, misses: WeeklyMisses, adjustments: Adjustments }

fn Sums.new(contest: Contest) -> Sums {
  Sums { tally: Tally(contest.contenders.size), misses: WeeklyMisses(), adjustments: Adjustments() }
}

// `outcomes` has one for each of the contest's weeks.
fn Sums.add(edit self, outcomes: [Outcome]) {
  for week, outcome in outcomes {
    @tally.add(outcome)
    :scored(comparison) = outcome else continue
    @misses.add(week, comparison)
    if comparison.planner is some(planner) {
      forecasts = comparison.forecasts
      @adjustments.add(planner, comparison.sold, forecasts[model_at], forecasts[adjusted_at])
    }
  }
}

fn Sums.row(self, place: Place, contest: Contest) -> Row {
  Row {
    group: place.group,
    product: place.product,
    weeks: @tally.counts,
    sold: @tally.sold,
    scores: scores(contest.contenders, @tally, @misses),
    adjustments: @adjustments.view(),
  }
}
