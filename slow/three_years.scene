// The large scoreboard that README.md says will fit. three_years.sh runs it.
import sim
import server/scenarios
import ./plain_board { monday }
import ./scenes { Amount, add_account, admin, forecast_all, go_to, sell_all, set_up, top_orders, top_row }
import ./timber { per_week, sent_at, with_timber }

test "three years of 12,000 products fit, with orders, a planner and six contenders"
    with scenarios {
  set_time_limit(30m)

  // The simulator would otherwise add a delay to each disk read, and they'd come to minutes.
  sim.set_max_delay(0s)
  with_timber(team => {
    products = List.filled_by(12_000, number => "p{number}")
    for id in products {
      set_up("/products/{id}", `{"name":"A chair","group":"all/chairs"}`)
    }

    // These are 2028-W40 to 2032-W52, counted from 2030-W01 as 1.
    for week in -64..=156 {
      sales = products.flat_map(id => per_week([10], from: week, product: id))
      go_to("{monday(sales[0].week + 1) + 1h}")
      for lines in sales.chunks(10_000) { _ = sell_all(team.erp, lines) }

      // 2029-W34 is the last to be reported before the forecasts are sent.
      if week != -18 { continue }
      go_to(sent_at)
      for model in [team.stat, add_account("ml", "model")] {
        for ids in products.chunks(64) {
          forecast_all(model, ids.flat_map(id => per_week([10; 156], product: id)))
        }
      }

      for ids in products.chunks(10_000) {
        forecast_all(team.ann, ids.flat_map(id => per_week([10], product: id)))
      }
    }

    board = admin()
      .with_timeout(3m)
      .get(
        "/scoreboard?deadline=timber&model=stat&from=2030-W01&to=2032-W52&group=all&depth=2&rival=ml"
          + "&baseline=last_week&baseline=average&baseline=last_year"
      )

    expect board.status() == 200 and board.int_at("rows.size") == 12_002
    (top, orders) = (top_row(board), top_orders(board))
    expect (top.weeks.scored, orders.scored, top.sold) == (1_872_000, 468_000, 18_720_000)
    expect top.scores.map(score => score.absolute_error) == [0, 0, 0, 0, 0, 0]
  })
}
