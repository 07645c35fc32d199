// Keeps just the versions of a week's forecasts and sales that a score can depend on, so that a
// scoreboard's memory doesn't grow with how often they were sent.
import ./credit { Run, is_last_run, run_after, run_keeps_up }
import ./deadline { Deadline }
import ./sales_report { SalesReport }
import ./standing { Forecast }

// Whether the same forecasts stood at `cutoff` in both lists.
pub spec fn same_forecasts_stood(kept: [Forecast], all: [Forecast], cutoff: Moment) -> Bool {
  opaque
  kept.last_where(it => it.is_in_force(cutoff)) == all.last_where(it => it.is_in_force(cutoff))
    and kept.last_where(it => it.is_in_force(cutoff) and it.is_adjustment)
      == all.last_where(it => it.is_in_force(cutoff) and it.is_adjustment)
    and every source: Text {
      kept.last_where(it => it.is_in_force(cutoff) and it.source == source)
        == all.last_where(it => it.is_in_force(cutoff) and it.source == source)
    }
}

// All that a score needs of a week's forecasts.
pub data Kept { forecasts: List<Forecast> = [], last_run: Run? = none }

pub spec fn Kept.stands_for(self, all: [Forecast], cutoff: Moment) -> Bool {
  opaque
  same_forecasts_stood(@forecasts, all, cutoff) and is_last_run(@last_run, all, cutoff)
}

// Adds a week's next forecast, in place of its sender's last one if both or neither were in force
// at `cutoff`.
pub fn add_forecast(edit kept: Kept, take next: Forecast, cutoff: Moment) {
  claim same_forecasts_stood(kept.forecasts, old kept.forecasts + [old next], cutoff)
  claim kept.last_run == run_after(old kept.last_run, old next, cutoff)

  kept.last_run = run_after(kept.last_run.take(), next, cutoff)
  kept.forecasts.retain(
    it => it.source != next.source
      or it.is_adjustment != next.is_adjustment
      or it.is_in_force(cutoff) != next.is_in_force(cutoff)
  )
  kept.forecasts.push(next)
}

pub proof fn forecasts_keep_up(
  was: Kept,
  kept: Kept,
  all: [Forecast],
  next: Forecast,
  cutoff: Moment,
) {
  require was.stands_for(all, cutoff)
  require same_forecasts_stood(kept.forecasts, was.forecasts + [next], cutoff)
  require kept.last_run == run_after(was.last_run, next, cutoff)
  claim kept.stands_for(all + [next], cutoff)

  run_keeps_up(was.last_run, all, next, cutoff)
}

// Whether both lists have the same last report, now and each time that `deadline` came round.
pub spec fn same_reports_stood(
  kept: [SalesReport],
  all: [SalesReport],
  deadline: Deadline,
) -> Bool {
  opaque
  kept.last() == all.last() and every week: Int {
    kept.last_where(it => deadline.first_week_for(it.received_at) <= week)
      == all.last_where(it => deadline.first_week_for(it.received_at) <= week)
  }
}

// Adds a week's next report, in place of the last one unless `deadline` fell between them.
pub fn add_report(edit kept: List<SalesReport>, next: SalesReport, deadline: Deadline) {
  claim same_reports_stood(kept, old kept + [next], deadline)

  if kept.last() is some(last)
      and deadline.first_week_for(last.received_at) == deadline.first_week_for(next.received_at) {
    _ = kept.pop()
  }

  kept.push(next)
}

pub proof fn reports_keep_up(
  was: [SalesReport],
  kept: [SalesReport],
  all: [SalesReport],
  next: SalesReport,
  deadline: Deadline,
) {
  require same_reports_stood(was, all, deadline), same_reports_stood(kept, was + [next], deadline)
  claim same_reports_stood(kept, all + [next], deadline)
}
