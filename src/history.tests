// Nothing that's posted is ever removed, so a scoreboard that outgrew a request's memory would
// never load again. These tests have a small limit in place of the server's 256 MiB.
import tasks
import time
import ./board { Row }
import ./contest { Contest }
import ./deadline { Deadline }
import ./stored { score_chair, store_forecast, store_sales }
import ./week { Week }

const small_memory = tasks.Limits { memory: 256 << 10 }

// One block of weeks.
const quarter = Contest {
  contenders: [:account("stat"), :adjusted("stat"), :baseline(:average)],
  deadline: Deadline { lead_days: 14, at: time.TimeOfDay.from_ms_since_midnight(0) },
  first: 2_990,
  last: 3_002,
}

const early = Week { number: quarter.first - 5 }.start()
const late = Week { number: quarter.last }.end()

fn played_quarter() -> State {
  var state = State()
  store_sales(edit state, quarter.first - 6, 7, early)
  for source in ["stat", "ann"] {
    store_forecast(edit state, source, quarter.first, 10, early, weeks: 13)
  }

  for week in quarter.first..=quarter.last { store_sales(edit state, week, 7, late) }

  state
}

fn score_in_small_memory(state: State) -> Row {
  tasks.isolated(small_memory, () => score_chair(state, quarter, ["SE"]))
}

test "a planner can't stop a scoreboard from loading by flooding it with late forecasts" {
  var state = played_quarter()
  before = score_in_small_memory(state)
  expect before.weeks.scored == 13

  for _ in 0..1_000 {
    store_forecast(edit state, "ann", quarter.first, 10, late, weeks: 13)
  }

  expect score_in_small_memory(state) == before
}

test "a scoreboard needs no more memory however often anyone repeats themselves" {
  // They take turns, all at one moment, or hourly across each of the quarter's deadlines.
  senders = each("stat", "ann", "stat ann bo", "erp", "corrections", "stat erp corrections ann")
  (start, gap) = each((early, 0s), (early, 1h), (late, 1h))

  var state = played_quarter()
  for round in 0..3_000 {
    now = start + gap * round
    for sender in senders.words() {
      match sender {
        "erp" => for week in quarter.first - 18..quarter.first - 5 {
          store_sales(edit state, week, 7, now)
        }
        "corrections" => for week in quarter.first..=quarter.last {
          store_sales(edit state, week, 7, late + gap * round)
        }
        else => store_forecast(edit state, sender, quarter.first, 10, now, weeks: 13)
      }
    }
  }

  expect score_in_small_memory(state).scores == score_in_small_memory(played_quarter()).scores
}

test "a scoreboard needs no more memory however many batches are withdrawn" {
  withdrawn_at = each(early, late)
  var state = played_quarter()
  for _ in 0..3_000 {
    store_forecast(edit state, "bo", quarter.first, 11, early, weeks: 13)
    state.withdrawals.insert(state.last_batch, withdrawn_at)
  }

  credited = score_in_small_memory(state).adjustments.by_planner.keys()
  expect credited == [if withdrawn_at == early { "ann" } else { "bo" }]
}
