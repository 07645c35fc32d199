// These tests break each rule in `State.rules` on purpose. The routes never do, so nothing else
// would notice if a rule were weakened or removed.
import time

const oak = Deadline { lead_days: 84, at: time.TimeOfDay.from_ms_since_midnight(0) }
const today = Moment.from_seconds(1_800_000_000)

const issue = Issue { source: "stat", is_adjustment: false, received_at: today, points: [] }

fn add_forecast(edit state: State, take added: Issue) {
  (batch, _) = state.stamp_batch(today)
  state.senders.insert(batch, added.source)
  state.forecasts.insert(("chair", "SE", 0, batch), added)
}

const report = SalesReport { received_at: today, units: 3, out_of_stock: false }

fn add_sales(edit state: State, added: SalesReport) {
  (batch, _) = state.stamp_batch(today)
  state.sales.insert(("chair", "SE", 0, batch), added)
  state.mark_sold(Week { number: 0 })
}

fn example_state() -> State {
  var state = State {}
  state.markets.put("SE", Market { name: "Sweden" })
  state.products.put("chair", Product { name: "Chair", group: "seating" })
  state.deadlines.put("oak", oak)
  add_forecast(edit state, issue)
  add_sales(edit state, report)
  add_forecast(edit state, issue)
  state.withdrawals.insert(3, today)
  for (name, role) in [("stat", Role.model), ("ann", :planner), ("erp", :sales)] {
    state.accounts.put(name, Account { role, key_hash: none })
  }

  state
}

// Returns whether the rules let `user_id` make this edit to the example state.
fn is_allowed(user_id: Str, make_edit: fn(edit State)) -> Bool {
  before = example_state()
  var after = copy before, tx = saved_state.fake_tx(user_id, today)
  make_edit(edit after)
  saved_state.run_rules(before, after, edit tx)
  tx.broken_rule is none
}

test "a market or a product is never removed" {
  expect is_allowed("ADMIN_TOKEN", state => state.markets.put("SE", Market { name: "Sverige" }))
  expect not is_allowed("ADMIN_TOKEN", state => state.markets.remove("SE"))
  expect not is_allowed("ADMIN_TOKEN", state => state.products.remove("chair"))
}

test "an account keeps its name and its role" {
  rekeyed = Account { role: :planner, key_hash: "07" }
  expect is_allowed("ADMIN_TOKEN", state => state.accounts.put("ann", rekeyed))
  expect not is_allowed("ADMIN_TOKEN", state => state.accounts.put("stat", rekeyed))
  expect not is_allowed("ADMIN_TOKEN", state => state.accounts.remove("ann"))
}

test "a deadline never moves" {
  sooner = Deadline { ..oak, lead_days: 7 }
  expect is_allowed("ADMIN_TOKEN", state => state.deadlines.put("fabric", sooner))
  expect not is_allowed("ADMIN_TOKEN", state => state.deadlines.put("oak", sooner))
  expect not is_allowed("ADMIN_TOKEN", state => state.deadlines.remove("oak"))
}

test "a forecast is never changed or removed" {
  key: (Text, Text, Int, Int) = ("chair", "SE", 0, 1)
  better = Issue { ..issue, points: [Point { week: 0, units: 5 }] }
  expect is_allowed("stat", state => add_forecast(edit state, better))
  expect not is_allowed("stat", state => state.forecasts.put(key, better))
  expect not is_allowed("stat", state => state.forecasts.remove(key))
}

test "a forecast has its true sender and isn't backdated" {
  backdated = Issue { ..issue, received_at: today - 1ms }
  expect not is_allowed("ann", state => add_forecast(edit state, Issue {
    ..issue,
    is_adjustment: true,
  }))

  expect not is_allowed("ann", state => add_forecast(edit state, Issue { ..issue, source: "ann" }))
  expect not is_allowed("stat", state => add_forecast(edit state, backdated))
  expect not is_allowed("stat", state => state.forecasts.insert(("chair", "SE", 0, 0), issue))
}

test "a forecast is saved under its own block" {
  (week, is_in_block) = each((12, true), (13, false))
  added = Issue { ..issue, points: [Point { week: 0, units: 5 }, Point { week, units: 5 }] }
  expect is_allowed("stat", state => add_forecast(edit state, added)) == is_in_block
}

test "a batch keeps its true sender" {
  sender = each("ann", "stat")
  expect (sender == "ann") == is_allowed("ann", state => {
    (batch, _) = state.stamp_batch(today)
    state.senders.insert(batch, sender)
  })

  // Batch 1 is stat's, 2 is the sales system's, and 4 hasn't been given out.
  expect not is_allowed("ann", state => state.senders.put(each(1, 2, 4), "ann"))
  expect not is_allowed("stat", state => state.senders.remove(1))
}

test "only its sender can withdraw a batch" {
  (user_id, batch) = (each("stat", "ann", "erp", "ADMIN_TOKEN", ""), each(1, 2, 4))
  expect is_allowed(user_id, state => state.withdrawals.insert(batch, today))
    == (user_id == "stat" and batch == 1)
}

test "a withdrawal is never changed, undone or backdated" {
  expect not is_allowed("stat", state => state.withdrawals.insert(1, today - 1ms))
  expect not is_allowed("stat", state => state.withdrawals.remove(3))
  expect not is_allowed("stat", state => {
    later = state.stamp(today + 1h)
    state.withdrawals.put(3, later)
  })
}

test "batch numbers never go back" {
  expect not is_allowed("ADMIN_TOKEN", state => state.last_batch -= 1)
}

test "a week has no sales until it ends" {
  // `today` is in 2027-W02.
  (name, has_ended) = each(("2027-W01", true), ("2027-W02", false))
  week = Week.read(name) else panic("that's a week")
  expect has_ended == is_allowed("erp", state => {
    (batch, _) = state.stamp_batch(today)
    state.sales.insert(("chair", "SE", week.number, batch), report)
    state.mark_sold(week)
  })
}

test "a sales report is never changed, removed or backdated" {
  key: (Text, Text, Int, Int) = ("chair", "SE", 0, 2)
  (corrected, backdated) =
    (SalesReport { ..report, units: 4 }, SalesReport { ..report, received_at: today - 1ms })
  expect is_allowed("erp", state => add_sales(edit state, corrected))
  expect not is_allowed("erp", state => state.sales.put(key, corrected))
  expect not is_allowed("erp", state => state.sales.remove(key))
  expect not is_allowed("erp", state => add_sales(edit state, backdated))
}

test "a week that has sales is never reopened" {
  expect not is_allowed("erp", state => state.sold_through -= 1ms)
  expect not is_allowed("erp", state => {
    (batch, _) = state.stamp_batch(today)
    state.sales.insert(("chair", "SE", 1, batch), report)
  })
}
