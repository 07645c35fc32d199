// The adjustment that stood for a week, and which planner is credited with it. It's worked out as
// the forecasts are read, since it depends on replaced ones too, and there may be more of those
// than a request can hold.
import ./rulebook { adjustments_in, credit_for }
import ./standing { Forecast }
import ./units { ForecastUnits }

// Who is credited with the adjustment that stood, and their own last batch with that number.
pub data Origin { planner: Text, batch: Int }

// An unbroken run of planners' forecasts that have the same units. A week's last run is the
// adjustment that stood.
pub data Run { units: ForecastUnits, origin: Origin }

pub spec fn is_last_run(run: Run?, in_force: [Forecast]) -> Bool {
  opaque
  adjustments = adjustments_in(in_force)
  run?.units == adjustments.last()?.units and run?.origin == credit_for(adjustments)
}

// Returns a week's last run, once the next forecast that was in force has been added.
pub fn run_after(take run: Run?, next: Forecast) -> Run? {
  if not next.is_adjustment { return run }
  if run is some(last) and last.units == next.units and last.origin.planner != next.source {
    return run
  }

  Run { units: next.units, origin: Origin { planner: next.source, batch: next.batch } }
}

pub proof fn run_keeps_up(run: Run?, in_force: [Forecast], next: Forecast) {
  require is_last_run(run, in_force)
  claim is_last_run(run_after(run, next), in_force + [next])
}
