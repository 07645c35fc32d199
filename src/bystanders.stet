// Proves that a model that isn't competing can't change anyone's figures. As in hindsight.stet,
// each lemma compares two stores. A step is written for both, even where the prover only needs one.
import ./contest { Contest }
import ./figures { Figure }
import ./history { forecasts_in }
import ./judge { Contender, Outcome }
import ./order_figures { OrderFigure, status_of, total_of }
import ./rulebook { Evidence, adjustments_in, counts_at, evidence }
import ./series { SeriesKey, agree_on, same_rows }
import ./standing { Forecast }
import ./state { Issue, State, Withdrawals }
import ./week { Week }

// Every planner takes part, through the adjusted plan.
pub spec fn takes_part(contenders: [Contender], source: Text, is_planner: Bool) -> Bool {
  is_planner or contenders.has(:account(source)) or contenders.has(:adjusted(source))
}

// Whether the stores differ only in forecasts from models that aren't competing.
pub spec fn only_bystanders_differ(contest: Contest, a: State, b: State) -> Bool {
  identical(a.sales.entries(), b.sales.entries())
    and identical(a.withdrawals, b.withdrawals)
    and agree_on(a.forecasts, b.forecasts, it => {
      takes_part(contest.contenders, it.source, it.is_adjustment)
    })
}

// Such a model can make a week await sales, and so make an order without a scored week open. It
// changes no other total, by week or by order.
pub proof fn bystanders_change_no_figure(
  contest: Contest,
  a: State,
  b: State,
  product: Str,
  markets: [Text],
  figure: Figure,
) {
  require only_bystanders_differ(contest, a, b)
  require figure is not :awaiting_sales | :orders(:open | :excluded)
  claim figure.of_product(a, contest, product, markets)
    == figure.of_product(b, contest, product, markets)

  prove every market in markets {
    without_strays(contest.all_due(a, product, market))
      == without_strays(contest.all_due(b, product, market))
  } by {
    same_weeks(contest, a, b, product, market)
  }

  if figure is :orders(total) {
    prove every nth in 0..contest.order_count() {
      total.of_weeks(contest.order_due(a, product, markets, nth))
        == total.of_weeks(contest.order_due(b, product, markets, nth))
    } by {
      same_order(contest, a, b, product, markets, nth)
      strays_add_nothing_to_order(total, contest.order_due(a, product, markets, nth))
      strays_add_nothing_to_order(total, contest.order_due(b, product, markets, nth))
    }
  } else {
    prove every market in markets {
      total_of(figure, contest.all_due(a, product, market))
        == total_of(figure, contest.all_due(b, product, market))
    } by {
      strays_add_nothing(figure, contest.all_due(a, product, market))
      strays_add_nothing(figure, contest.all_due(b, product, market))
    }
  }
}

// Takes a week that awaits sales, but could never be scored, as one that nobody forecast.
spec fn without_stray(week: Outcome) -> Outcome {
  if week is :awaiting_sales(could_be_scored: false) { :unplanned } else { week }
}

spec fn without_strays(weeks: [Outcome]) -> [Outcome] { weeks.map(week => without_stray(week)) }

proof fn strays_add_nothing(figure: Figure, weeks: [Outcome]) {
  require figure is not :awaiting_sales
  claim total_of(figure, without_strays(weeks)) == total_of(figure, weeks)
}

proof fn strays_add_nothing_to_order(figure: OrderFigure, weeks: [Outcome]) {
  require figure is not :open | :excluded
  claim figure.of_weeks(without_strays(weeks)) == figure.of_weeks(weeks)

  // This step isn't needed, but it's the reason: a stray never decides whether an order is scored.
  prove (status_of(without_strays(weeks)) is :scored) == (status_of(weeks) is :scored)

  strays_add_nothing(:sold, weeks)
}

proof fn same_order(contest: Contest, a: State, b: State, product: Str, markets: [Text], nth: Int) {
  require every market in markets {
    without_strays(contest.all_due(a, product, market))
      == without_strays(contest.all_due(b, product, market))
  }

  claim without_strays(contest.order_due(a, product, markets, nth))
    == without_strays(contest.order_due(b, product, markets, nth))

  if markets.last() is some(market) {
    rest = markets[..markets.size - 1]
    in_a = contest.in_order(contest.all_due(a, product, market), nth)
    in_b = contest.in_order(contest.all_due(b, product, market), nth)
    same_order(contest, a, b, product, rest, nth)
    prove without_strays(in_a) == without_strays(in_b)
    prove contest.order_due(a, product, markets, nth)
      == contest.order_due(a, product, rest, nth) + in_a
    prove contest.order_due(b, product, markets, nth)
      == contest.order_due(b, product, rest, nth) + in_b
  }
}

proof fn same_weeks(contest: Contest, a: State, b: State, product: Str, market: Str) {
  require only_bystanders_differ(contest, a, b)
  claim without_strays(contest.all_due(a, product, market))
    == without_strays(contest.all_due(b, product, market))

  prove every week: Week {
    without_stray(contest.due(a, product, market, week))
      == without_stray(contest.due(b, product, market, week))
  } by {
    same_week(contest, a, b, product, market, week)
  }
}

spec fn taking_part(contenders: [Contender], forecasts: [Forecast]) -> [Forecast] {
  forecasts.filter(it => takes_part(contenders, it.source, it.is_adjustment))
}

proof fn same_week(contest: Contest, a: State, b: State, product: Str, market: Str, week: Week) {
  require only_bystanders_differ(contest, a, b)
  claim without_stray(contest.due(a, product, market, week))
    == without_stray(contest.due(b, product, market, week))

  spec contenders = contest.contenders
  same_rows(a.forecasts, b.forecasts, it => takes_part(contenders, it.source, it.is_adjustment))
  rows_taking_part(contenders, a.forecasts.entries(), a.withdrawals, product, market, week.number)
  rows_taking_part(contenders, b.forecasts.entries(), b.withdrawals, product, market, week.number)

  spec in_a = evidence(a, product, market, week, contest.deadline)
  spec in_b = evidence(b, product, market, week, contest.deadline)
  same_take_part_at_cutoff(
    contenders,
    forecasts_in(a.forecasts.entries(), a.withdrawals, product, market, week.number),
    forecasts_in(b.forecasts.entries(), b.withdrawals, product, market, week.number),
    contest.deadline.cutoff(week),
  )

  planners_take_part(contenders, in_a.in_force)
  planners_take_part(contenders, in_b.in_force)
  only_those_taking_part_matter(contenders, in_a, in_b)
}

proof fn planners_take_part(contenders: [Contender], forecasts: [Forecast]) {
  claim adjustments_in(taking_part(contenders, forecasts)) == adjustments_in(forecasts)
}

proof fn same_take_part_at_cutoff(
  contenders: [Contender],
  a: [Forecast],
  b: [Forecast],
  cutoff: Moment,
) {
  require taking_part(contenders, a) == taking_part(contenders, b)
  claim taking_part(contenders, a.filter(it => counts_at(it, cutoff)))
    == taking_part(contenders, b.filter(it => counts_at(it, cutoff)))
}

proof fn rows_taking_part(
  contenders: [Contender],
  rows: [(SeriesKey, Issue)],
  withdrawals: Withdrawals,
  product: Str,
  market: Str,
  week: Int,
) {
  spec chosen = rows.filter(row => takes_part(contenders, row.1.source, row.1.is_adjustment))

  claim taking_part(contenders, forecasts_in(rows, withdrawals, product, market, week))
    == forecasts_in(chosen, withdrawals, product, market, week)

  if rows.last() is some(newest) {
    older = rows[..rows.size - 1]
    added = forecasts_in([newest], withdrawals, product, market, week)
    rows_taking_part(contenders, older, withdrawals, product, market, week)
    prove rows == older + [newest]
    prove forecasts_in(rows, withdrawals, product, market, week)
      == forecasts_in(older, withdrawals, product, market, week) + added
    prove every it in added {
      it.source == newest.1.source and it.is_adjustment == newest.1.is_adjustment
    }

    prove taking_part(contenders, added)
      == if takes_part(contenders, newest.1.source, newest.1.is_adjustment) { added } else { [] }
  }
}

proof fn only_those_taking_part_matter(contenders: [Contender], a: Evidence, b: Evidence) {
  require contenders.size <= 1 << 48, a.earlier_demand.size <= 225
  require contenders.first() is some(:account(_))
  require taking_part(contenders, a.in_force) == taking_part(contenders, b.in_force)
  require b == Evidence { ..a, in_force: b.in_force }
  claim without_stray(a.outcome(contenders)) == without_stray(b.outcome(contenders))

  prove a.adjustment() == taking_part(contenders, a.in_force).last_where(it => it.is_adjustment)
  prove b.adjustment() == taking_part(contenders, b.in_force).last_where(it => it.is_adjustment)
  prove every source: Text {
    if takes_part(contenders, source, false) { a.last_from(source) == b.last_from(source) }
  } by {
    prove a.last_from(source)
      == taking_part(contenders, a.in_force).last_where(it => it.source == source)
    prove b.last_from(source)
      == taking_part(contenders, b.in_force).last_where(it => it.source == source)
  }

  prove every contender in contenders { a.offer(contender) == b.offer(contender) }
}
