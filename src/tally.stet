// Adds up the weeks of one part of the hierarchy.
import ./judge { Outcome }
import ./units { Units, whole }

// How many weeks of a product in a market had each outcome.
pub data Counts {
  scored: Int = 0,
  out_of_stock: Int = 0,
  awaiting_sales: Int = 0,
  incomplete: Int = 0,
}

// One contender's totals over the scored weeks. `error` adds up each miss without its sign, so that
// too many chairs don't make up for too few desks. `missing` counts the incomplete weeks that this
// contender had no forecast for.
pub data Totals { forecast: Units = 0, error: Units = 0, missing: Int = 0 }

pub type Tally {
  pub readonly counts: Counts = Counts {},
  pub readonly sold: Int = 0,
  pub readonly totals: List<Totals>,
}

pub fn Tally.new(contenders: Size) -> Tally {
  claim result.counts == Counts {} and result.sold == 0 and result.totals.size == contenders
  claim every totals in result.totals { totals == Totals {} }

  Tally { totals: List.filled(contenders, Totals {}) }
}

pub fn Tally.add(edit self, outcome: Outcome) {
  require if outcome is :scored(comparison) { comparison.forecasts.size == @totals.size }
  require if outcome is :incomplete(forecasts) { forecasts.size == @totals.size }

  // Each week is counted once, as what it was.
  claim @counts.scored == old @counts.scored + one_if(outcome is :scored(_))
  claim @counts.out_of_stock == old @counts.out_of_stock + one_if(outcome is :out_of_stock)
  claim @counts.awaiting_sales == old @counts.awaiting_sales + one_if(outcome is :awaiting_sales(_))
  claim @counts.incomplete == old @counts.incomplete + one_if(outcome is :incomplete(_))

  // A scored week goes into every contender's totals, and any other week goes into nobody's.
  claim @totals.size == (old @totals).size
  claim if outcome is :scored(comparison) {
    @sold == old @sold + comparison.sold and every at, was in old @totals {
      @totals[at].forecast == was.forecast + comparison.forecasts[at]
        and @totals[at].error.units
          == was.error.units + (comparison.forecasts[at].units - 100 * comparison.sold).abs()
    }
  } else {
    @sold == old @sold and every at, was in old @totals {
      @totals[at].forecast == was.forecast and @totals[at].error == was.error
    }
  }

  claim every at, was in old @totals {
    @totals[at].missing
      == was.missing + one_if(outcome is :incomplete(offers) and offers[at] is none)
  }

  match outcome {
    :unplanned => {}
    :awaiting_sales(_) => @counts.awaiting_sales += 1
    :out_of_stock => @counts.out_of_stock += 1
    :incomplete(forecasts) => {
      @counts.incomplete += 1
      for at, forecast in forecasts {
        if forecast is none { @totals[at].missing += 1 }
      }
    }
    :scored(comparison) => {
      @counts.scored += 1
      @sold += comparison.sold
      for at, forecast in comparison.forecasts {
        @totals[at].forecast += forecast
        @totals[at].error += (forecast - whole(comparison.sold)).abs()
      }
    }
  }
}

pub spec fn one_if(condition: Bool) -> Int {
  if condition { 1 } else { 0 }
}
