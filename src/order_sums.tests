import tasks
import server/scenarios { move_clock }
import ./scenes { add_deadline, admin, forecast, forecast_all, go_to, sell, top_orders, top_row }
import ./timber { ask, first_cutoff, per_week, play_two_products, report, with_timber }

with scenarios

fn OrdersView.counts(self) -> (Int, Int, Int) { (@scored, @open, @excluded) }

// What sold, and the model's surplus and shortfall.
fn OrdersView.totals(self) -> (Int, Units, Units) {
  (@sold, @scores[0].surplus, @scores[0].shortfall)
}

test "misses cancel within an order, whose last week can't be forecast after its cutoff" {
  with_timber(team => {
    go_to(first_cutoff)
    forecast_all(team.stat, per_week([10; 4]))
    move_clock(1ms)
    forecast_all(team.stat, per_week([20], from: 4))
    report(team.erp, per_week([0, 20, 0, 20]))

    listed = admin().get("/forecasts?product=oslo&market=SE&week=2030-W04&deadline=timber")
    expect listed.text_at("forecasts.0.received_at") == first_cutoff
    expect [0, 1].map(at => listed.text_at("forecasts.{at}.status")) == ["stood", "late"]

    orders = top_orders(ask("/scoreboard"))
    expect (orders.scored, orders.sold, orders.scores[0].absolute_error) == (1, 40, 0)
    expect top_row(ask("/scoreboard")).scores[0].absolute_error == 40

    weekly = ask("/scoreboard", deadline: "weekly")
    expect top_row(weekly).scores[0].absolute_error == 30 and not weekly.body.contains("orders")
  })
}

test "misses cancel between markets, and not between products" {
  with_timber(team => {
    play_two_products(team)
    both = top_orders(ask("/scoreboard"))
    expect both.scored == 2 and both.totals() == (120, 4, 4)
    expect both.scores[0].absolute_error == 8 and both.scores[0].error_percent == 6.67

    sweden = top_orders(ask("/scoreboard", options: "&market=SE"))
    expect sweden.totals() == (92, 0, 12) and sweden.scores[0].error_percent == 13.04
  })
}

test "an order is open until its sales are in, and then only its scored weeks count" {
  with_timber(team => {
    forecast_all(team.stat, per_week([10; 12]))
    report(
      team.erp,
      per_week([12]) + per_week([0, 9, 10, 10, 10], from: 3) + per_week([5; 4], from: 13),
    )
    for week in ["W02", "W09", "W10", "W11", "W12"] {
      _ = sell(team.erp, "oslo", "2030-{week}", 1, out_of_stock: true)
    }

    before = top_orders(ask("/scoreboard", "W20"))
    expect before.counts() == (1, 1, 2) and before.totals() == (21, 9, 0)
    expect top_row(ask("/scoreboard", "W20")).sold == 51

    report(team.erp, per_week([15], from: 8))
    after = top_orders(ask("/scoreboard", "W20"))
    expect after.counts() == (2, 0, 2) and after.totals() == (66, 9, 5)
  })
}

test "baselines order from the sales that were known at the order's cutoff" {
  with_timber(team => {
    forecast_all(team.stat, per_week([10; 4]))
    for (week, end, units) in [("W38", "09-24", 4), ("W39", "10-01", 8), ("W40", "10-08", 100)] {
      go_to("2029-{end}T00:00:00Z")
      expect sell(team.erp, "oslo", "2029-{week}", units).status() == 201
    }

    report(team.erp, per_week([11; 4]))
    board = admin().get("/scoreboard?deadline=timber&model=stat&from=2030-W01&to=2030-W04")
    scores = top_orders(board).scores
    expect scores.map(score => (score.name, score.shortfall))
      == [("stat", 4), ("stat", 4), ("last_week", 12), ("average", 20)]
    expect scores[0].gain_over_baseline_percent == 66.67
  })
}

fn OrdersView.values(self) -> List<(Text, Units)> {
  @adjustments.by_planner.map((planner, it) => (copy planner, it.value_added))
}

test "each planner is judged on the order as the one before left it" {
  with_timber(team => {
    forecast_all(team.stat, per_week([10; 4]))
    forecast_all(team.bo, per_week([20]))
    forecast_all(team.ann, per_week([16], from: 2))
    report(team.erp, per_week([10, 10, 20, 10]))

    board = ask("/scoreboard")
    expect top_row(board).adjustments.overall.value_added == -16
    expect top_orders(board).adjustments == StepsView {
      overall: StepTotals { helped: 1, hurt: 1, no_difference: 0, value_added: 4 },
      by_planner: Map.of_pairs([
        ("ann", StepTotals { helped: 0, hurt: 1, no_difference: 0, value_added: -6 }),
        ("bo", StepTotals { helped: 1, hurt: 0, no_difference: 0, value_added: 10 }),
      ]),
    }

    forecast_all(team.bo, per_week([20]))
    expect ask("/scoreboard").body == board.body
  })
}

test "a planner's turn goes by their last forecast that stood in a scored week" {
  // After Ann, Bo repeats W01, agrees with the model on W03, or adjusts a week without stock.
  (week, units, ann, bo) = each((1, 20, 6, -2), (3, 10, 6, -2), (4, 30, -6, 10))
  with_timber(team => {
    forecast_all(team.stat, per_week([10; 4]))
    forecast_all(team.bo, per_week([20]))
    forecast_all(team.ann, per_week([16], from: 2))
    forecast_all(team.bo, per_week([whole(units)], from: week))
    report(team.erp, per_week([10, 10, 20, 10]))
    if week == 4 {
      _ = sell(team.erp, "oslo", "2030-W04", 10, out_of_stock: true)
    }

    expect top_orders(ask("/scoreboard")).values() == [("ann", whole(ann)), ("bo", whole(bo))]
  })
}

test "moving units within an order makes no difference, and an overruled planner takes no step" {
  with_timber(team => {
    forecast_all(team.bo, per_week([50]))
    forecast_all(team.ann, per_week([12]) + per_week([8], from: 3, market: "DE"))
    play_two_products(team)

    orders = top_orders(ask("/scoreboard"))
    expect orders.adjustments.overall.no_difference == 1 and orders.values() == [("ann", 0)]
  })
}

test "when planners fill the same gap at once, the earlier batch helps and the later one hurts" {
  set_time_limit(5m)
  with_timber(team => {
    forecast_all(team.stat, per_week([10; 4]))
    planners = [team.ann, team.bo]
    batches = simulate(only: [], () => tasks.map_index(2, at => {
      forecast(planners[at], "oslo", "2030-W0{at + 1}", "20").int_at("batch")
    }))

    report(team.erp, per_week([10, 10, 20, 10]))
    ann: Units = if batches[0] < batches[1] { 10 } else { -10 }
    expect top_orders(ask("/scoreboard")).values() == [("ann", ann), ("bo", -ann)]
  })
}

test "the longest order at the longest deadline scores the largest amounts" {
  with_timber(team => {
    add_deadline("ebony", 1_000, order_weeks: 26, first_week: "2030-W01")
    most = per_week([10_000_000; 26]) + per_week([10_000_000; 26], market: "DE")
    nothing = per_week([0; 26]) + per_week([0; 26], market: "DE")
    forecast_all(team.stat, nothing)
    forecast_all(team.ann, most)
    report(team.erp, most)

    orders = top_orders(ask("/scoreboard", "W26", deadline: "ebony"))
    expect orders.totals() == (520_000_000, 0, 520_000_000)
    expect orders.values() == [("ann", 520_000_000)]
  })
}
