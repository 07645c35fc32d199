// Nothing that's posted is ever removed, so a scoreboard that outgrew a request's memory would
// never load again. These tests have a small limit in place of the server's 256 MiB.
import tasks
import time
import ./board { Row }
import ./contest { Contest }
import ./deadline { Deadline }
import ./hierarchy { Entry, Place }
import ./units { ForecastUnits }
import ./week { Week }

const small_memory = tasks.Limits { memory: 256 << 10 }

// One block of weeks.
const quarter = Contest {
  contenders: [:account("stat"), :adjusted("stat"), :baseline(:average)],
  deadline: Deadline { lead_days: 14, at: time.TimeOfDay.from_ms_since_midnight(0) },
  first: 2_990,
  last: 3_002,
}

const early = Week { number: quarter.first - 5 }.start()
const late = Week { number: quarter.last }.end()

fn forecast_quarter(
  edit state: State,
  source: Str,
  received_at: Moment,
  units: ForecastUnits = 10,
) {
  (batch, _) = state.stamp_batch(received_at)
  points = List.filled_by(13, at => Point { week: quarter.first + at, units })
  issue = Issue { source, is_adjustment: source != "stat", received_at, points }
  state.forecasts.insert(("chair", "SE", block_of(quarter.first), batch), issue)
}

fn report(edit state: State, week: Int, received_at: Moment) {
  (batch, _) = state.stamp_batch(received_at)
  sold = SalesReport { received_at, units: 7, out_of_stock: false }
  state.sales.insert(("chair", "SE", week, batch), sold)
}

fn played_quarter() -> State {
  var state = State()
  report(edit state, quarter.first - 6, early)
  for source in ["stat", "ann"] { forecast_quarter(edit state, source, early) }
  for week in quarter.first..=quarter.last { report(edit state, week, late) }

  state
}

fn score_in_small_memory(state: State) -> Row {
  chair = Entry { product: "chair", places: [Place { group: "" }] }
  tasks.isolated(small_memory, () => board.rows(state, quarter, [chair], ["SE"])[0])
}

test "a planner can't stop a scoreboard from loading by flooding it with late forecasts" {
  var state = played_quarter()
  before = score_in_small_memory(state)
  expect before.weeks.scored == 13

  for _ in 0..1_000 { forecast_quarter(edit state, "ann", late) }
  expect score_in_small_memory(state) == before
}

test "a scoreboard needs no more memory however often anyone repeats themselves" {
  // They take turns, all at one moment, or hourly across each of the quarter's deadlines.
  senders = each("stat", "ann", "stat ann bo", "erp", "corrections", "stat erp corrections ann")
  (start, gap) = each((early, 0s), (early, 1h), (late, 1h))

  var state = played_quarter()
  for round in 0..3_000 {
    now = start + gap * round
    for sender in senders.words() {
      match sender {
        "erp" => for week in quarter.first - 18..quarter.first - 5 { report(edit state, week, now) }
        "corrections" => for week in quarter.first..=quarter.last {
          report(edit state, week, late + gap * round)
        }
        else => forecast_quarter(edit state, sender, now)
      }
    }
  }

  expect score_in_small_memory(state).scores == score_in_small_memory(played_quarter()).scores
}

test "a scoreboard needs no more memory however many batches are withdrawn" {
  withdrawn_at = each(early, late)
  var state = played_quarter()
  for _ in 0..3_000 {
    forecast_quarter(edit state, "bo", early, units: 11)
    state.withdrawals.insert(state.last_batch, withdrawn_at)
  }

  credited = score_in_small_memory(state).adjustments.by_planner.keys()
  expect credited == [if withdrawn_at == early { "ann" } else { "bo" }]
}
