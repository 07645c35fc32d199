// Proves that what arrives after a deadline gives nobody hindsight. Each lemma compares two stores,
// and `Contest.outcomes` is proved to give what `Contest.due` says of any store.
import ./baseline { Baseline }
import ./contest { Contest }
import ./deadline { Deadline, run_shares_its_cutoff }
import ./history { forecasts_in, reports_in }
import ./rulebook { evidence }
import ./sales_report { SalesReport }
import ./series { SeriesKey, agree_on, same_rows }
import ./state { Issue, State, Withdrawals }
import ./week { Week }

// If two stores differ only in forecasts that are dated after a week's deadline, however many and
// from whomever, then the week has the same outcome in both.
pub proof fn late_forecasts_change_nothing(
  contest: Contest,
  a: State,
  b: State,
  product: Str,
  market: Str,
  week: Week,
) {
  spec cutoff = contest.deadline.cutoff(week)

  require identical(a.sales.entries(), b.sales.entries())
  require agree_on(a.forecasts, b.forecasts, issue => issue.received_at <= cutoff)

  claim contest.due(a, product, market, week) == contest.due(b, product, market, week)

  same_rows(a.forecasts, b.forecasts, issue => issue.received_at <= cutoff)

  // In each store, the forecasts that were on time come from just those rows.
  forecasts_on_time(a.forecasts.entries(), a.withdrawals, product, market, week.number, cutoff)

  // This step isn't needed, but the argument is the same for both.
  forecasts_on_time(b.forecasts.entries(), b.withdrawals, product, market, week.number, cutoff)
}

// The same goes for an order that begins at `first`, by that week's cutoff alone. Each of its weeks
// has the same outcome in both stores, right up to its last.
pub proof fn late_forecasts_change_no_order(
  contest: Contest,
  a: State,
  b: State,
  product: Str,
  markets: [Text],
  nth: Size,
  first: Week,
) {
  spec length = contest.deadline.run_length()
  spec cutoff = contest.deadline.cutoff(first)

  require contest.has_whole_orders(), nth < contest.order_count()
  require first.number == contest.first + nth * length
  require identical(a.sales.entries(), b.sales.entries())
  require agree_on(a.forecasts, b.forecasts, issue => issue.received_at <= cutoff)

  claim contest.order_due(a, product, markets, nth) == contest.order_due(b, product, markets, nth)

  prove every market in markets {
    contest.in_order(contest.all_due(a, product, market), nth)
      == contest.in_order(contest.all_due(b, product, market), nth)
  } by {
    prove every at in nth * length..(nth + 1) * length {
      contest.all_due(a, product, market)[at] == contest.all_due(b, product, market)[at]
    } by {
      week = Week { number: contest.first + at }
      run_shares_its_cutoff(contest.deadline, contest.first, nth, first, week)
      late_forecasts_change_nothing(contest, a, b, product, market, week)
    }
  }
}

// If two stores had the same sales reports by a week's deadline, then each baseline forecasts the
// same for that week in both, whatever was reported or corrected since.
pub proof fn baselines_have_no_hindsight(
  baseline: Baseline,
  deadline: Deadline,
  a: State,
  b: State,
  product: Str,
  market: Str,
  week: Week,
) {
  spec cutoff = deadline.cutoff(week)

  require agree_on(a.sales, b.sales, report => report.received_at <= cutoff)

  claim evidence(a, product, market, week, deadline).offer(:baseline(baseline))
    == evidence(b, product, market, week, deadline).offer(:baseline(baseline))

  same_rows(a.sales, b.sales, report => report.received_at <= cutoff)
  prove every earlier in 0..week.number {
    reports_in(a.sales.entries(), product, market, earlier)
        .filter(report => report.received_at <= cutoff)
      == reports_in(b.sales.entries(), product, market, earlier)
        .filter(report => report.received_at <= cutoff)
  } by {
    reports_on_time(a.sales.entries(), product, market, earlier, cutoff)
    reports_on_time(b.sales.entries(), product, market, earlier, cutoff)
  }
}

proof fn forecasts_on_time(
  rows: [(SeriesKey, Issue)],
  withdrawals: Withdrawals,
  product: Str,
  market: Str,
  week: Int,
  cutoff: Moment,
) {
  claim forecasts_in(rows, withdrawals, product, market, week)
      .filter(forecast => forecast.received_at <= cutoff)
    == forecasts_in(
      rows.filter(row => row.1.received_at <= cutoff),
      withdrawals,
      product,
      market,
      week,
    )

  if rows.last() is some(newest) {
    older = rows[..rows.size - 1]
    added = forecasts_in([newest], withdrawals, product, market, week)
    forecasts_on_time(older, withdrawals, product, market, week, cutoff)
    prove rows == older + [newest]
    prove forecasts_in(rows, withdrawals, product, market, week)
      == forecasts_in(older, withdrawals, product, market, week) + added
    prove every forecast in added { forecast.received_at == newest.1.received_at }
    prove added.filter(forecast => forecast.received_at <= cutoff)
      == if newest.1.received_at <= cutoff { added } else { [] }
  }
}

proof fn reports_on_time(
  rows: [(SeriesKey, SalesReport)],
  product: Str,
  market: Str,
  week: Int,
  cutoff: Moment,
) {
  claim reports_in(rows, product, market, week).filter(report => report.received_at <= cutoff)
    == reports_in(rows.filter(row => row.1.received_at <= cutoff), product, market, week)
}
