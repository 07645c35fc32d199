// These tests break each rule in `State.rules` on purpose. The routes never do, so nothing else
// would notice if a rule were weakened or removed.

const today = Moment.from_seconds(1_800_000_000)

fn example_state() -> State {
  var state = State {}
  state.markets.put("SE", Market { name: "Sweden" })
  state.products.put("chair", Product { name: "Chair", group: "seating" })
  for (name, role) in [("stat", Role.model), ("ann", :planner), ("erp", :sales)] {
    state.accounts.put(name, Account { role, key_hash: none })
  }

  state
}

// Returns whether the rules let `user_id` make this edit to the example state.
fn is_allowed(user_id: Str, make_edit: fn(edit State)) -> Bool {
  before = example_state()
  var after = copy before, tx = saved_state.fake_tx(user_id, today)
  make_edit(edit after)
  saved_state.run_rules(before, after, edit tx)
  tx.broken_rule is none
}

test "a market or a product is never removed" {
  expect is_allowed("ADMIN_TOKEN", state => state.markets.put("SE", Market { name: "Sverige" }))
  expect not is_allowed("ADMIN_TOKEN", state => state.markets.remove("SE"))
  expect not is_allowed("ADMIN_TOKEN", state => state.products.remove("chair"))
}

test "an account keeps its name and its role" {
  rekeyed = Account { role: :planner, key_hash: [7; 32] }
  expect is_allowed("ADMIN_TOKEN", state => state.accounts.put("ann", rekeyed))
  expect not is_allowed("ADMIN_TOKEN", state => state.accounts.put("stat", rekeyed))
  expect not is_allowed("ADMIN_TOKEN", state => state.accounts.remove("ann"))
}
