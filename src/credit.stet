// Which planner is credited with a week's adjustment. It's worked out as the forecasts are read,
// since it depends on replaced ones too, and there may be more of those than a request can hold.
import ./rulebook { adjustments_in, counts_at, credit_for }
import ./standing { Forecast }
import ./units { ForecastUnits }

// Who is credited with the adjustment that stood, and their own last batch with that number.
pub data Origin { planner: Text, batch: Int }

// An unbroken run of planners' forecasts that have the same units.
pub data Run { units: ForecastUnits, origin: Origin }

// Whether `run` is the last among those of `all` that count at `cutoff`.
pub spec fn is_last_run(run: Run?, all: [Forecast], cutoff: Moment) -> Bool {
  opaque
  adjustments = adjustments_in(all.filter(it => counts_at(it, cutoff)))
  run?.units == adjustments.last()?.units and run?.origin == credit_for(adjustments)
}

// Returns a week's last run, once its next forecast has been added.
pub fn run_after(take run: Run?, next: Forecast, cutoff: Moment) -> Run? {
  claim if next.received_at > cutoff { result == old run }

  if not next.is_adjustment or not next.is_in_force(cutoff) { return run }
  if run is some(last) and last.units == next.units and last.origin.planner != next.source {
    return run
  }

  Run { units: next.units, origin: Origin { planner: next.source, batch: next.batch } }
}

pub proof fn run_keeps_up(run: Run?, all: [Forecast], next: Forecast, cutoff: Moment) {
  require is_last_run(run, all, cutoff)
  claim is_last_run(run_after(run, next, cutoff), all + [next], cutoff)

  adjustments = adjustments_in(all.filter(it => counts_at(it, cutoff)))
  prove adjustments_in((all + [next]).filter(it => counts_at(it, cutoff)))
    == adjustments + if next.is_adjustment and counts_at(next, cutoff) { [next] } else { [] }
}
