// These have a hundredth of README.md's 12,000 products, and a hundredth of a request's memory.
import tasks
import time
import ./deadline { Deadline, Schedule }
import ./selection { Wanted }
import ./state { Product }
import ./stored { store_forecast, store_sales }
import ./week { Week }

const product_count = 120
const small_memory = tasks.Limits { memory: (256 << 20) / 100 }
const first_week = 2_990  // It begins a block.

fn contest_of(weeks: Int) -> Contest {
  Contest {
    contenders: [
      :account("stat"),
      :adjusted("stat"),
      :account("ml"),
      :baseline(:last_week),
      :baseline(:average),
      :baseline(:last_year),
    ],
    deadline: Deadline {
      lead_days: 87,
      at: time.TimeOfDay.from_ms_since_midnight(0),
      orders: Schedule { weeks: 4, first_week },
    },
    first: first_week,
    last: first_week + weeks - 1,
  }
}

// Everyone forecasts 10 for every week, and 10 sell.
fn play_product(edit state: State, contest: Contest, id: Str, group: Str) {
  state.products.put(id, Product { name: "A chair", group })
  for week in contest.first - 65..=contest.last {
    store_sales(edit state, week, 10, Week { number: week }.end(), product: id)
  }

  received_at = Week { number: contest.first - 20 }.start()
  for start in contest.first..=contest.last by 13 {
    for source in ["stat", "ml", "ann"] {
      store_forecast(edit state, source, start, 10, received_at, weeks: 13, product: id)
    }
  }
}

fn expect_to_fit(weeks: Int, group_of: fn(Int) -> Text) {
  contest = contest_of(weeks)
  var state = State()
  for number in 0..product_count {
    play_product(edit state, contest, number.zero_pad(3), group_of(number))
  }

  (from, to) = (Week { number: contest.first }, Week { number: contest.last })
  shown = tasks.isolated(small_memory, () => {
    wanted = Wanted { deadline: "timber", from, to, model: "stat", market: none, product: none }
    rows(state, contest, selection.entries(state, wanted, depth: 9), ["SE"])
  })

  expect shown[0].weeks.scored == product_count * weeks
  expect shown.count(row => row.product is not none and row.weeks.scored == weeks) == product_count
}

test "three years fit with a row for each product, orders, a planner and six contenders" {
  set_time_limit(2m)
  expect_to_fit(156, _ => "chairs")
}

test "a scoreboard's memory doesn't grow with its rows times its weeks, whatever the hierarchy" {
  set_time_limit(5m)

  // Products are dealt out to the groups in turn, so each group's ids are far apart.
  (ranges, models) = each((1, 1), (7, 3), (60, 1), (60, 120))
  expect_to_fit(260, number => "range-{number % ranges}/model-{number % models}")
}
