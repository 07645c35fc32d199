// Which forecasts a scoreboard flags as persistently biased, at a deadline of 87 days.
import server/scenarios { move_clock }
import ./board { Row }
import ./plain_board { week_name }
import ./scenes {
  Amount, Team, add_deadline, add_team, admin, forecast_all, sell, sell_all, set_up, top_row,
  with_catalog,
}
import ./tally { Counts }
import ./units { Units, whole }

with scenarios

const first = 13  // the first week that a scene can forecast on time

// Posts the model's forecasts on time, and the sales once a year of those weeks has ended.
fn play(forecasts: [Amount], sales: [Amount]) -> Team {
  add_deadline("teak", 87)
  team = add_team()
  forecast_all(team.stat, forecasts)
  move_clock(168h * (first + 52))
  _ = sell_all(team.erp, sales)
  team
}

// One product in one market, from the week `first` on. `units` is given how many weeks on it is.
fn series(
  weeks: Size,
  units: fn(Int) -> Units,
  product: Str = "chair",
  market: Str = "SE",
) -> List<Amount> {
  List.filled_by(weeks, at => Amount { product, market, week: first + at, units: units(at) })
}

fn row_after(weeks: Int) -> Row {
  span = "from={week_name(first)}&to={week_name(first + weeks - 1)}"
  top_row(admin().get("/scoreboard?deadline=teak&model=stat&baseline=none&{span}"))
}

fn verdict(weeks: Int) -> (Units, Str) {
  model = row_after(weeks).scores[0]
  (model.bias, model.persistent_bias?.name else "null")
}

test "a slow seller is flagged when its forecast is far enough from its average" {
  examples: List<(Units, Units, Int, Int, Text)> = [
    // forecast, bias, weeks over, weeks under, flag
    (0, -26, 0, 26, "under"),
    (1, 26, 26, 0, "over"),
    (0.75, 13, 26, 26, "over"),
    (0.7, 10.4, 26, 26, "null"),
    (0.5, 0, 26, 26, "null"),
  ]

  (units, bias, weeks_over, weeks_under, flag) = examples[each(0..examples.size)]
  with_catalog(() => {
    _ = play(series(52, _ => units), series(52, at => whole(at % 2)))
    expect verdict(52) == (bias, flag)
    model = row_after(52).scores[0]
    expect (model.weeks_over, model.weeks_under) == (weeks_over, weeks_under)
  })
}

test "eight equal misses are just enough, and a week without stock isn't one" {
  with_catalog(() => {
    team = play(series(52, _ => 0), series(52, at => whole(at % 2)))
    expect verdict(16) == (-8, "under")
    expect verdict(15) == (-7, "null")

    _ = sell(team.erp, "chair", week_name(first + 15), 1, out_of_stock: true)
    expect verdict(16) == (-7, "null")
    expect row_after(16).weeks == Counts { scored: 15, out_of_stock: 1 }
  })
}

test "a late forecast neither adds to a persistent bias nor hides one" {
  with_catalog(() => {
    team = play(series(16, _ => 0), series(52, at => whole(at % 2)))
    forecast_all(team.stat, series(52, at => if at < 16 { whole(at % 2) } else { 0 }))
    expect verdict(15) == (-7, "null")
    expect verdict(52) == (-8, "under")
  })
}

test "one bulk order isn't a persistent bias" {
  (order, bias) = each((10, 0), (500, -490))
  with_catalog(() => {
    _ = play(series(52, _ => 10), series(52, at => if at == 20 { whole(order) } else { 10 }))
    expect verdict(52) == (whole(bias), "null")
  })
}

test "one large miss doesn't hide that every week was over" {
  with_catalog(() => {
    _ = play(series(8, at => if at == 3 { 110 } else { 11 }), series(8, _ => 10))
    expect verdict(8) == (107, "over")
  })
}

test "misses in two markets are one miss if they fall in the same week" {
  (german_week, flag) = each((0, "null"), (1, "under"))
  with_catalog(() => {
    _ = play(
      series(16, _ => 0) + series(16, _ => 0, market: "DE"),
      series(16, at => if at % 4 == 0 { 1 } else { 0 })
        + series(16, at => if at % 4 == german_week { 1 } else { 0 }, market: "DE"),
    )

    expect verdict(16) == (-8, flag)
  })
}

test "a hundredth decides a bias of forty billion" {
  set_time_limit(120s)
  (shortfall, flag) = each((0, "over"), (1, "null"))
  with_catalog(() => {
    for market in ["NO", "DK", "FI"] { set_up("/markets/{market}", `{"name":"Abroad"}`) }

    var forecasts = List<Amount>(), sales = List<Amount>()
    for number in 0..100 {
      product = "p{number}"
      set_up("/products/{product}", `{"name":"A chair","group":"seating"}`)
      for market in ["SE", "DE", "NO", "DK", "FI"] {
        forecasts.append(series(16, _ => 10_000_000, product, market))
        sales.append(series(16, at => whole(at % 2 * 10_000_000), product, market))
      }
    }

    forecasts[0].units -= Units.units(shortfall)
    _ = play(forecasts, sales)
    expect verdict(16) == (whole(40_000_000_000) - Units.units(shortfall), flag)
  })
}
