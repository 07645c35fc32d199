// Proves that what arrives after a deadline gives nobody hindsight. Each lemma compares two stores,
// and `Contest.outcomes` is proved to give what `Contest.due` says of any store.
import ./baseline { Baseline }
import ./contest { Contest }
import ./deadline { Deadline, order_shares_its_cutoff }
import ./history { forecasts_in, reports_in, withdrawal_of }
import ./judge { Contender }
import ./rulebook { Evidence, adjustments_in, counts_at, credit_for, evidence }
import ./sales_report { SalesReport }
import ./series { SeriesKey, agree_on, same_rows }
import ./standing { Forecast }
import ./state { Issue, State, Withdrawals }
import ./week { Week }

// Whether the same batches had been withdrawn by `cutoff` in both.
pub spec fn same_withdrawn_by(a: Withdrawals, b: Withdrawals, cutoff: Moment) -> Bool {
  every batch: Int {
    (withdrawal_of(a, batch) is some(in_a) and in_a <= cutoff)
      == (withdrawal_of(b, batch) is some(in_b) and in_b <= cutoff)
  }
}

// If two stores differ only in forecasts and withdrawals that are dated after a week's deadline,
// however many and from whomever, then the week has the same outcome in both.
pub proof fn late_forecasts_and_withdrawals_change_no_week(
  contest: Contest,
  a: State,
  b: State,
  product: Str,
  market: Str,
  week: Week,
) {
  spec cutoff = contest.deadline.cutoff(week)

  require identical(a.sales.entries(), b.sales.entries())
  require agree_on(a.forecasts, b.forecasts, issue => issue.received_at <= cutoff)
  require same_withdrawn_by(a.withdrawals, b.withdrawals, cutoff)

  claim contest.due(a, product, market, week) == contest.due(b, product, market, week)

  same_rows(a.forecasts, b.forecasts, issue => issue.received_at <= cutoff)

  // In each store, the forecasts that were in force come from just those rows.
  forecasts_on_time(a.forecasts.entries(), a.withdrawals, product, market, week.number, cutoff)
  forecasts_on_time(b.forecasts.entries(), b.withdrawals, product, market, week.number, cutoff)

  // The same of those were in force. They only differ in when they were withdrawn afterward.
  spec on_time = a.forecasts.entries().filter(row => row.1.received_at <= cutoff)
  late_withdrawals_remove_nothing(
    on_time, a.withdrawals, b.withdrawals, product, market, week.number, cutoff,
  )

  spec in_a = evidence(a, product, market, week, contest.deadline)
  spec in_b = evidence(b, product, market, week, contest.deadline)
  credit_goes_by_what_was_sent(in_a.in_force)
  credit_goes_by_what_was_sent(in_b.in_force)
  only_what_was_sent_matters(contest.contenders, in_a, in_b)
}

// The same goes for an order that begins at `first`, by that week's cutoff alone. Each of its weeks
// has the same outcome in both stores, right up to its last.
pub proof fn late_forecasts_and_withdrawals_change_no_order(
  contest: Contest,
  a: State,
  b: State,
  product: Str,
  markets: [Text],
  nth: Size,
  first: Week,
) {
  spec length = contest.deadline.order_length()
  spec cutoff = contest.deadline.cutoff(first)

  require contest.has_whole_orders(), nth < contest.order_count()
  require first.number == contest.first + nth * length
  require identical(a.sales.entries(), b.sales.entries())
  require agree_on(a.forecasts, b.forecasts, issue => issue.received_at <= cutoff)
  require same_withdrawn_by(a.withdrawals, b.withdrawals, cutoff)

  claim contest.order_due(a, product, markets, nth) == contest.order_due(b, product, markets, nth)

  prove every market in markets {
    contest.in_order(contest.all_due(a, product, market), nth)
      == contest.in_order(contest.all_due(b, product, market), nth)
  } by {
    prove every at in nth * length..(nth + 1) * length {
      contest.all_due(a, product, market)[at] == contest.all_due(b, product, market)[at]
    } by {
      week = Week { number: contest.first + at }
      order_shares_its_cutoff(contest.deadline, contest.first, nth, first, week)
      late_forecasts_and_withdrawals_change_no_week(contest, a, b, product, market, week)
    }
  }
}

// If two stores had the same sales reports by a week's deadline, then each baseline forecasts the
// same for that week in both, whatever was reported or corrected since.
pub proof fn baselines_have_no_hindsight(
  baseline: Baseline,
  deadline: Deadline,
  a: State,
  b: State,
  product: Str,
  market: Str,
  week: Week,
) {
  spec cutoff = deadline.cutoff(week)

  require agree_on(a.sales, b.sales, report => report.received_at <= cutoff)

  claim evidence(a, product, market, week, deadline).offer(:baseline(baseline))
    == evidence(b, product, market, week, deadline).offer(:baseline(baseline))

  same_rows(a.sales, b.sales, report => report.received_at <= cutoff)
  prove every earlier in 0..week.number {
    reports_in(a.sales.entries(), product, market, earlier)
        .filter(report => report.received_at <= cutoff)
      == reports_in(b.sales.entries(), product, market, earlier)
        .filter(report => report.received_at <= cutoff)
  } by {
    reports_on_time(a.sales.entries(), product, market, earlier, cutoff)
    reports_on_time(b.sales.entries(), product, market, earlier, cutoff)
  }
}

proof fn forecasts_on_time(
  rows: [(SeriesKey, Issue)],
  withdrawals: Withdrawals,
  product: Str,
  market: Str,
  week: Int,
  cutoff: Moment,
) {
  spec on_time = rows.filter(row => row.1.received_at <= cutoff)

  claim forecasts_in(rows, withdrawals, product, market, week).filter(it => counts_at(it, cutoff))
    == forecasts_in(on_time, withdrawals, product, market, week).filter(it => counts_at(it, cutoff))

  if rows.last() is some(newest) {
    older = rows[..rows.size - 1]
    added = forecasts_in([newest], withdrawals, product, market, week)
    forecasts_on_time(older, withdrawals, product, market, week, cutoff)
    prove rows == older + [newest]
    prove forecasts_in(rows, withdrawals, product, market, week)
      == forecasts_in(older, withdrawals, product, market, week) + added
    prove every forecast in added { forecast.received_at == newest.1.received_at }
    prove if newest.1.received_at > cutoff { added.filter(it => counts_at(it, cutoff)) == [] }
  }
}

spec fn as_sent(forecasts: [Forecast]) -> [Forecast] {
  forecasts.map(forecast => Forecast { ..forecast, withdrawn_at: none })
}

proof fn late_withdrawals_remove_nothing(
  rows: [(SeriesKey, Issue)],
  a: Withdrawals,
  b: Withdrawals,
  product: Str,
  market: Str,
  week: Int,
  cutoff: Moment,
) {
  require same_withdrawn_by(a, b, cutoff)
  claim as_sent(forecasts_in(rows, a, product, market, week).filter(it => counts_at(it, cutoff)))
    == as_sent(forecasts_in(rows, b, product, market, week).filter(it => counts_at(it, cutoff)))

  if rows.last() is some(newest) {
    older = rows[..rows.size - 1]
    in_a = forecasts_in([newest], a, product, market, week)
    in_b = forecasts_in([newest], b, product, market, week)
    late_withdrawals_remove_nothing(older, a, b, product, market, week, cutoff)
    prove rows == older + [newest]
    prove forecasts_in(rows, a, product, market, week)
      == forecasts_in(older, a, product, market, week) + in_a
    prove forecasts_in(rows, b, product, market, week)
      == forecasts_in(older, b, product, market, week) + in_b
    prove as_sent(in_a) == as_sent(in_b)
    spec counts = newest.1.received_at <= cutoff
      and not (withdrawal_of(a, newest.0.3) is some(at) and at <= cutoff)
    prove every forecast in in_a { counts_at(forecast, cutoff) == counts }
    prove every forecast in in_b { counts_at(forecast, cutoff) == counts }
    prove in_a.filter(it => counts_at(it, cutoff)) == if counts { in_a } else { [] }
    prove in_b.filter(it => counts_at(it, cutoff)) == if counts { in_b } else { [] }
  }
}

proof fn credit_goes_by_what_was_sent(forecasts: [Forecast]) {
  claim credit_for(adjustments_in(as_sent(forecasts))) == credit_for(adjustments_in(forecasts))

  prove adjustments_in(as_sent(forecasts)) == as_sent(adjustments_in(forecasts))
}

proof fn only_what_was_sent_matters(contenders: [Contender], a: Evidence, b: Evidence) {
  require contenders.size <= 1 << 48, a.earlier_demand.size <= 225
  require as_sent(a.in_force) == as_sent(b.in_force), b == Evidence { ..a, in_force: b.in_force }
  claim a.outcome(contenders) == b.outcome(contenders)

  prove a.in_force.size == b.in_force.size
  prove a.adjustment()?.units == b.adjustment()?.units
  prove every source: Text { a.last_from(source)?.units == b.last_from(source)?.units }
}

proof fn reports_on_time(
  rows: [(SeriesKey, SalesReport)],
  product: Str,
  market: Str,
  week: Int,
  cutoff: Moment,
) {
  claim reports_in(rows, product, market, week).filter(report => report.received_at <= cutoff)
    == reports_in(rows.filter(row => row.1.received_at <= cutoff), product, market, week)
}
