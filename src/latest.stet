// Drops the versions of a week's forecasts and sales that a score can't depend on, as they're read,
// so that a scoreboard's memory doesn't grow with how often they were sent.
import ./credit { Run, is_last_run, run_after, run_keeps_up }
import ./deadline { Deadline }
import ./rulebook { counts_at }
import ./sales_report { SalesReport }
import ./standing { Forecast }
import ./units { ForecastUnits }

// What stood for a week at its cutoff.
pub data Kept {
  forecasts: List<Forecast> = [],  // each sender's last one that was in force
  adjustment: Run? = none,
}

pub fn Kept.units_from(self, source: Str) -> ForecastUnits? {
  @forecasts.last_where(it => it.source == source)?.units
}

// Whether each sender has the same last forecast in both lists.
pub spec fn same_forecasts_stood(kept: [Forecast], in_force: [Forecast]) -> Bool {
  opaque
  kept.last() == in_force.last() and every source: Text {
    kept.last_where(it => it.source == source) == in_force.last_where(it => it.source == source)
  }
}

pub spec fn Kept.stands_for(self, all: [Forecast], cutoff: Moment) -> Bool {
  opaque
  in_force = all.filter(it => counts_at(it, cutoff))
  same_forecasts_stood(@forecasts, in_force) and is_last_run(@adjustment, in_force)
}

// Adds a week's next forecast in place of its sender's last one, if it was in force at `cutoff`.
pub fn add_forecast(edit kept: Kept, take next: Forecast, cutoff: Moment) {
  claim kept.follows(old kept, old next, cutoff)

  if not next.is_in_force(cutoff) { return }
  kept.adjustment = run_after(kept.adjustment.take(), next)
  kept.forecasts.retain(it => it.source != next.source)
  kept.forecasts.push(next)
}

// Whether it's `was` with `next` added. A late or withdrawn forecast changes nothing.
pub spec fn Kept.follows(self, was: Kept, next: Forecast, cutoff: Moment) -> Bool {
  if not counts_at(next, cutoff) { return self == was }
  same_forecasts_stood(@forecasts, was.forecasts + [next])
    and @adjustment == run_after(was.adjustment, next)
}

pub proof fn forecasts_keep_up(
  was: Kept,
  kept: Kept,
  all: [Forecast],
  next: Forecast,
  cutoff: Moment,
) {
  require was.stands_for(all, cutoff), kept.follows(was, next, cutoff)
  claim kept.stands_for(all + [next], cutoff)

  in_force = all.filter(it => counts_at(it, cutoff))
  prove (all + [next]).filter(it => counts_at(it, cutoff))
    == if counts_at(next, cutoff) { in_force + [next] } else { in_force }
  run_keeps_up(was.adjustment, in_force, next)
}

// Whether both lists have the same last report, now and each time that `deadline` came round.
pub spec fn same_reports_stood(
  kept: [SalesReport],
  all: [SalesReport],
  deadline: Deadline,
) -> Bool {
  opaque
  kept.last() == all.last() and every week: Int {
    kept.last_where(it => deadline.first_week_for(it.received_at) <= week)
      == all.last_where(it => deadline.first_week_for(it.received_at) <= week)
  }
}

// Adds a week's next report, in place of the last one unless `deadline` fell between them.
pub fn add_report(edit kept: List<SalesReport>, next: SalesReport, deadline: Deadline) {
  claim same_reports_stood(kept, old kept + [next], deadline)

  if kept.last() is some(last)
      and deadline.first_week_for(last.received_at) == deadline.first_week_for(next.received_at) {
    _ = kept.pop()
  }

  kept.push(next)
}

pub proof fn reports_keep_up(
  was: [SalesReport],
  kept: [SalesReport],
  all: [SalesReport],
  next: SalesReport,
  deadline: Deadline,
) {
  require same_reports_stood(was, all, deadline), same_reports_stood(kept, was + [next], deadline)
  claim same_reports_stood(kept, all + [next], deadline)
}
