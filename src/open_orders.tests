// Which weeks an order waits for. Nobody reports sales in DE.
import server/scenarios
import ./scenes { add_account, admin, forecast_all, go_to, sell_all, top_orders, top_row }
import ./tally { Counts }
import ./timber { ask, per_week, report, sent_at, with_timber }

with scenarios

test "a stray forecast in another market doesn't hide an order" {
  is_from_planner = each(false, true)
  with_timber(team => {
    go_to(sent_at)
    forecast_all(team.stat, per_week([10; 4]))
    forecast_all(team.ann, per_week([100; 4]))
    sender = if is_from_planner { team.ann } else { add_account("ml", "model") }
    forecast_all(sender, per_week([0], market: "DE"))
    report(team.erp, per_week([10; 4]))

    (board, list) = (ask("/scoreboard"), ask("/orders"))
    orders = top_orders(board)
    expect top_row(board).weeks == Counts { scored: 4, awaiting_sales: 1 }
    expect (orders.scored, orders.open, orders.sold) == (1, 0, 40)
    expect orders.adjustments.by_planner["ann"].value_added == -360
    expect list.int_at("total") == 1
    expect list.json_at("orders.0.weeks") == board.json_at("rows.0.weeks")
  })
}

test "an order waits for a week that every contender forecast, and not for one that a rival missed" {
  with_timber(team => {
    go_to(sent_at)
    forecast_all(team.stat, per_week([10; 4]))
    forecast_all(add_account("ml", "model"), per_week([10; 4]))
    forecast_all(team.stat, per_week([5], market: "DE"))
    report(team.erp, per_week([10; 4]))

    for (options, expected) in [("", (0, 1, 0)), ("&rival=ml", (1, 0, 40))] {
      orders = top_orders(ask("/scoreboard", options: options))
      expect (orders.scored, orders.open, orders.sold) == expected
      expect ask("/orders", options: options).int_at("total") == orders.scored
    }
  })
}

test "an order doesn't wait for a market in which a baseline has nothing to go by" {
  (has_sold_in_de, expected) = each((false, (1, 0)), (true, (0, 1)))
  with_timber(team => {
    go_to(sent_at)
    _ = sell_all(team.erp, per_week([10], from: -20))
    if has_sold_in_de {
      _ = sell_all(team.erp, per_week([10], from: -20, market: "DE"))
    }

    forecast_all(team.stat, per_week([10; 4]) + per_week([5], market: "DE"))
    report(team.erp, per_week([10; 4]))

    orders =
      top_orders(admin().get("/scoreboard?deadline=timber&model=stat&from=2030-W01&to=2030-W04"))
    expect (orders.scored, orders.open) == expected
  })
}

test "an order without a scored week waits for any week that was forecast" {
  with_timber(team => {
    go_to(sent_at)
    forecast_all(team.ann, per_week([5]))
    orders = top_orders(ask("/scoreboard"))
    expect (orders.scored, orders.open, orders.excluded) == (0, 1, 0)
  })
}
