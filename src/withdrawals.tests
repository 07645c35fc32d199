import server/scenarios { Reply, anonymous, kill, move_clock, start }
import ./board { Row }
import ./scenes {
  Team, add_account, admin, forecast, forecast_all, go_to, holder_of, sell, take_back, top_orders,
  top_row,
}
import ./state { Issue }
import ./tally { Counts }
import ./timber { ask, first_cutoff, per_week, report, send, sent_at, with_timber }
import ./units { Units, whole }

with scenarios

fn refusal(reply: Reply) -> (Int, Text) { (reply.status(), reply.text_at("error")) }

fn listed(options: Str = "&deadline=weekly") -> Reply {
  admin().get("/forecasts?product=oslo&market=SE&week=2030-W01{options}")
}

fn statuses() -> List<Text> {
  list = listed()
  List.filled_by(list.int_at("forecasts.size"), at => list.text_at("forecasts.{at}.status"))
}

test "only its sender can withdraw a batch" {
  with_timber(team => {
    go_to(sent_at)
    batch = send(team.ann, 30)
    for other in [team.bo, team.stat] {
      expect refusal(take_back(other, batch)) == (403, "not_your_batch")
    }

    for other in [add_account("boss", "manager"), team.erp, admin()] {
      expect take_back(other, batch).status() == 403
    }

    expect take_back(anonymous(), batch).status() == 401
    expect statuses() == ["stood"]

    expect take_back(team.ann, batch).body == "\{\"batch\":{batch},\"withdrawn_at\":\"{sent_at}\"}"
    expect refusal(take_back(team.bo, batch)) == (403, "not_your_batch")
  })
}

test "a number that isn't a forecast batch's is unknown" {
  with_timber(team => {
    go_to(sent_at)
    _ = send(team.ann, 30)
    sales = sell(team.erp, "oslo", "2029-W30", 5).int_at("batch")
    for number in ["999999", "{sales}", "{sales + 1}", "0", "-1", "9".repeat(30), "first"] {
      expect refusal(team.ann.post("/batches/{number}/withdraw", "")) == (404, "unknown_batch")
    }
  })
}

test "a batch that was saved without its sender is unknown" {
  var state = State()
  (batch, now) = state.stamp_batch(Moment.epoch())
  old_issue = Issue { source: "ann", is_adjustment: true, received_at: now, points: [] }
  state.forecasts.insert(("oslo", "SE", 0, batch), old_issue)
  expect withdraw(edit state, batch, "ann", now) fails error.Error { status: 404, .. }
}

test "a withdrawal outlasts a restart, and a retry of the post doesn't undo it" {
  with_timber(team => {
    go_to(sent_at)
    keyed = team.ann.with_header("idempotency-key", "monday")
    receipt = forecast(keyed, "oslo", "2030-W01", "30")
    first = take_back(team.ann, receipt.int_at("batch"))

    move_clock(1h)
    kill()
    start([])
    again = take_back(team.ann, receipt.int_at("batch"))
    expect again.status() == 200 and again.body == first.body
    expect forecast(keyed, "oslo", "2030-W01", "30").body == receipt.body
    expect statuses() == ["withdrawn"]
  })
}

test "a withdrawal is dated as a batch is, even if the clock is set back, and takes no number" {
  with_timber(team => {
    go_to(sent_at)
    (first, second) = (send(team.ann, 30), send(team.ann, 40))
    move_clock(-48h)
    expect take_back(team.ann, first).text_at("withdrawn_at") == sent_at

    go_to("2029-09-10T00:00:00Z")
    withdrawn_at = take_back(team.ann, second).text_at("withdrawn_at")
    expect withdrawn_at == "2029-09-10T00:00:00.000Z"

    move_clock(-48h)
    receipt = forecast(team.bo, "oslo", "2030-W01", "5")
    expect receipt.text_at("received_at") == withdrawn_at and receipt.int_at("batch") == second + 1
  })
}

// The top row for the week that `send` forecasts, once it has sold 12.
fn scored(team: Team, to: Str = "W01") -> Row {
  report(team.erp, per_week([12]))
  top_row(ask("/scoreboard", to, deadline: "weekly"))
}

// The model's and the adjusted plan's.
fn errors(row: Row) -> List<Units> { row.scores.map(score => score.absolute_error) }

test "the previous forecast stands again, and the withdrawn one is listed as it was sent" {
  with_timber(team => {
    go_to(sent_at)
    _ = send(team.stat, 10)
    wrong = send(team.stat, 1_000)
    as_sent = listed(options: "").json_at("forecasts.1")
    move_clock(1h)
    withdrawn_at = take_back(team.stat, wrong).json_at("withdrawn_at")

    expect errors(scored(team)) == [2, 2] and statuses() == ["stood", "withdrawn"]
    expect not listed().json_at("forecasts.0").contains("withdrawn_at")
    expect listed().json_at("forecasts.1.withdrawn_at") == withdrawn_at
    expect listed().text_at("forecasts.1.received_at") == sent_at
    expect listed(options: "").json_at("forecasts.1")
      == as_sent.replace("}", ",\"withdrawn_at\":{withdrawn_at}}")
  })
}

test "a planner who withdraws hands the week back to the model" {
  with_timber(team => {
    go_to(sent_at)
    _ = send(team.stat, 10)
    _ = take_back(team.ann, send(team.ann, 30))
    _ = send(team.stat, 11)

    row = scored(team)
    expect errors(row) == [1, 1] and row.adjustments.by_planner.is_empty()
  })
}

test "the adjusted plan falls back on the planner before, until the same line is sent again" {
  is_sent_again = each(false, true)
  with_timber(team => {
    go_to(sent_at)
    _ = send(team.stat, 10)
    _ = send(team.bo, 13)
    _ = take_back(team.ann, send(team.ann, 30))
    if is_sent_again { _ = send(team.ann, 30) }

    row = scored(team)
    planners =
      row.adjustments.by_planner.map((name, it) => (copy name, it.helped, it.hurt, it.value_added))
    if is_sent_again {
      expect errors(row) == [2, 18] and planners == [("ann", 0, 1, -16)]
    } else {
      expect errors(row) == [2, 1] and planners == [("bo", 1, 0, 1)]
    }
  })
}

test "a withdrawn batch leaves its sender with no forecast for any of its weeks" {
  with_timber(team => {
    go_to(sent_at)
    forecast_all(team.stat, per_week([10, 10]))
    _ = take_back(team.stat, listed().int_at("forecasts.0.batch"))

    row = scored(team, to: "W02")
    expect row.weeks == Counts { incomplete: 1 } and row.scores[0].missing == 1
  })
}

test "the last forecast that remains is the one that stood" {
  with_timber(team => {
    go_to(sent_at)
    batches = [10, 20, 30].map(units => send(team.stat, units))
    _ = take_back(team.stat, batches[1])
    expect statuses() == ["replaced", "withdrawn", "stood"]

    _ = take_back(team.stat, batches[2])
    expect statuses() == ["stood", "withdrawn", "withdrawn"] and errors(scored(team)) == [2, 2]
  })
}

test "a withdrawn batch doesn't move a planner's turn in an order" {
  (is_withdrawn, ann, bo) = each((true, -6, 10), (false, 6, -2))
  with_timber(team => {
    go_to(sent_at)
    forecast_all(team.stat, per_week([10; 4]))
    _ = send(team.bo, 20)
    forecast_all(team.ann, per_week([16], from: 2))
    repeat = send(team.bo, 20)
    if is_withdrawn { _ = take_back(team.bo, repeat) }
    report(team.erp, per_week([10, 10, 20, 10]))

    planners = top_orders(ask("/scoreboard")).adjustments.by_planner
    expect planners.map((name, it) => (copy name, it.value_added))
      == [("ann", whole(ann)), ("bo", whole(bo))]
  })
}

test "a late forecast is still late once it's withdrawn" {
  with_timber(team => {
    go_to("2029-12-01T00:00:00Z")
    _ = take_back(team.ann, send(team.ann, 30))
    expect statuses() == ["late"] and listed().contains("withdrawn_at")
  })
}

test "nobody can improve a score by withdrawing once the sales are in" {
  with_timber(team => {
    go_to(sent_at)
    guesses = [12, 20, 30].map(units => send(team.stat, units))
    adjustment = send(team.ann, 50)
    expect errors(scored(team)) == [18, 38]
    (board, orders) = (ask("/scoreboard").body, ask("/orders").body)

    // Not even with the clock set back to before the deadline.
    if each(false, true) {
      go_to(sent_at)
      expect admin().post("/clock/reset", "").status() == 202
    }

    for (client, batch) in [
      (team.stat, guesses[1]),
      (team.stat, guesses[2]),
      (team.ann, adjustment),
    ] {
      expect take_back(client, batch).status() == 200
    }

    expect ask("/scoreboard").body == board and ask("/orders").body == orders
    expect statuses() == ["replaced", "replaced", "stood", "stood"]
    expect listed().json_at("forecasts.3").contains("withdrawn_at")
  })
}

test "a withdrawal counts up to each deadline's own millisecond, and an order's is its first week's" {
  (delay, ordered) = each((0ms, 40), (1ms, 100))
  with_timber(team => {
    go_to(sent_at)
    forecast_all(team.stat, per_week([10; 4]))
    forecast_all(team.stat, per_week([25; 4]))
    go_to(first_cutoff)
    move_clock(delay)
    _ = take_back(team.stat, listed().int_at("forecasts.1.batch"))
    report(team.erp, per_week([10; 4]))

    expect ask("/orders").text_at("orders.0.scores.0.forecast") == "{ordered}.00"

    // Week by week, it's only too late for the first.
    weekly = top_row(ask("/scoreboard", deadline: "weekly"))
    expect weekly.scores[0].forecast == if delay == 0ms { 40 } else { 55 }
  })
}

test "an adjustment outlasts the model's withdrawal, and is measured against its next forecast" {
  is_sent_again = each(false, true)
  with_timber(team => {
    go_to(sent_at)
    forecast_all(team.stat, per_week([10; 4]))
    _ = send(team.ann, 12)
    expect take_back(team.stat, 1).status() == 200
    if is_sent_again { forecast_all(team.stat, per_week([15; 4])) }
    report(team.erp, per_week([10; 4]))

    board = ask("/scoreboard")
    row = top_row(board)
    if is_sent_again {
      expect row.scores.map(score => score.forecast) == [60, 57]
      expect row.adjustments.by_planner["ann"].value_added == 3
    } else {
      expect row.weeks == Counts { incomplete: 4 } and top_orders(board).excluded == 1
      expect row.scores.map(score => score.missing) == [4, 3]
      expect row.adjustments.by_planner.is_empty()
    }
  })
}

test "a revoked key's forecasts stand, unless they're withdrawn with the account's new key" {
  has_new_key = each(false, true)
  with_timber(team => {
    go_to(sent_at)
    forecast_all(team.stat, per_week([10; 4]))
    batch = send(team.ann, 30)
    expect admin().delete("/accounts/ann/key").status() == 204
    expect take_back(team.ann, batch).status() == 401
    if has_new_key {
      expect take_back(holder_of(admin().post("/accounts/ann/key", "")), batch).status() == 200
    }

    report(team.erp, per_week([10; 4]))
    planners = top_row(ask("/scoreboard")).adjustments.by_planner
    expect if has_new_key { planners.is_empty() } else { planners["ann"].value_added == -20 }
  })
}
