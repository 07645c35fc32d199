// Decides whether one product's week in one market is scored, and with which forecasts. It decides
// once for all the contenders, so that none is scored on a week that another isn't.
import ./baseline { Baseline }
import ./credit { Origin }
import ./latest { Kept }
import ./rulebook { Evidence }
import ./sales_report { SalesReport }
import ./units { ForecastUnits, SoldUnits }

// A forecast that competes in a scoreboard.
pub type Contender =
  | account(Text)
  | adjusted(model: Text)  // the planners' forecast where there is one, and otherwise the model's
  | baseline(Baseline)

// All that's known of one product, market and week.
pub data Cell {
  kept: read Kept,
  reports: [SalesReport],
  earlier_demand: [SoldUnits?],  // of the weeks before this one, as it was known at the cutoff
}

// Whether it says the same as the rulebook's evidence, in all that an outcome depends on.
pub spec fn Cell.agrees_with(self, evidence: Evidence) -> Bool {
  @reports.last() == evidence.last_report
    and @earlier_demand == evidence.earlier_demand
    and @kept.adjustment?.units == evidence.adjustment()?.units
    and @kept.adjustment?.origin == evidence.adjusted_by
    and @kept.forecasts.is_empty() == evidence.in_force.is_empty()
    and every source: Text {
      @kept.units_from(source) == evidence.last_from(source)?.units
    }
}

fn Cell.is_planned(self) -> Bool { not @kept.forecasts.is_empty() }

pub type Outcome =
  | unplanned                              // no sales report, and no forecast in force
  | awaiting_sales(could_be_scored: Bool)  // which it could if every contender forecast it
  | out_of_stock
  | incomplete(forecasts: List<ForecastUnits?>)
  | scored(Comparison)

// `forecasts` has one for each contender.
pub data Comparison { sold: SoldUnits, forecasts: List<ForecastUnits>, adjusted_by: Origin? }

fn Contender.forecast(self, cell: Cell) -> ForecastUnits? {
  claim every evidence: Evidence {
    if cell.agrees_with(evidence) { result == evidence.offer(self) }
  }

  match self {
    :account(name) => cell.kept.units_from(name)
    :adjusted(model) => cell.kept.adjustment?.units else cell.kept.units_from(model)
    :baseline(kind) => kind.forecast(cell.earlier_demand)
  }
}

pub fn judge(contenders: [Contender], cell: Cell) -> Outcome {
  claim never panics
  claim every evidence: Evidence {
    if cell.agrees_with(evidence) { result == evidence.outcome(contenders) }
  }

  // A week without stock is never scored, and is always reported as that.
  claim (result is :out_of_stock) == (cell.reports.last() is some(report) and report.out_of_stock)

  // A week that had stock is scored whatever it sold, even nothing, if every contender forecast it.
  // A week that nobody reported isn't.
  claim (result is :scored(_))
    == (cell.reports.last() is some(report)
      and not report.out_of_stock
      and every contender in contenders { contender.forecast(cell) is not none })

  // Then every contender is scored, on its own forecast and against the same sales.
  claim if result is :scored(comparison) {
    cell.reports.last()?.units == comparison.sold
      and comparison.forecasts.size == contenders.size
      and every at, contender in contenders { contender.forecast(cell) == comparison.forecasts[at] }
  }

  claim if result is :scored(comparison) { comparison.adjusted_by == cell.kept.adjustment?.origin }
  claim if result is :incomplete(offered) {
    offered.size == contenders.size
      and every at, contender in contenders { contender.forecast(cell) == offered[at] }
  }

  claim if result is :awaiting_sales(could_be_scored) {
    could_be_scored == every contender in contenders { contender.forecast(cell) is not none }
  }

  claim (result is :awaiting_sales(_)) == (cell.reports.is_empty() and cell.is_planned())
  claim (result is :unplanned) == (cell.reports.is_empty() and not cell.is_planned())

  report = cell.reports.last() else {
    if not cell.is_planned() { return :unplanned }
    return :awaiting_sales(contenders.all(contender => contender.forecast(cell) is not none))
  }

  if report.out_of_stock { return :out_of_stock }

  offered = contenders.map(contender => contender.forecast(cell))
  var forecasts = List<ForecastUnits>()
  for forecast in offered { forecasts.push(forecast else return :incomplete(offered)) }

  :scored(Comparison { sold: report.units, forecasts, adjusted_by: cell.kept.adjustment?.origin })
}
