import server/scenarios { move_clock }
import ./scenes {
  Team, add_account, add_deadline, add_team, admin, forecast, forecast_all, go_to, sell, set_up,
  top_orders, top_row, with_catalog, with_server,
}
import ./scores { Score }
import ./tally { Counts }
import ./timber { ask, per_week, report, send, sent_at, with_timber }
import ./units { Units }

with scenarios

const spring = "/scoreboard?deadline=oak&from=2027-W12&to=2027-W15&model=stat"

// The model forecasts 10 chairs a week, and Ann raises two of those weeks. The weeks then sell 14,
// nothing, 3 before stock runs out, and an amount that's not yet reported. README.md shows the row.
fn play_spring() -> Team {
  team = add_team()
  for (week, units) in [("2027-W07", 4), ("2027-W08", 8)] {
    _ = sell(team.erp, "chair", week, units)
  }

  for week in 12..=15 { _ = forecast(team.stat, "chair", "2027-W{week}", "10") }
  for week in [12, 14] { _ = forecast(team.ann, "chair", "2027-W{week}", "15") }

  move_clock(24h * 49)
  _ = sell(team.erp, "chair", "2027-W12", 14)
  _ = sell(team.erp, "chair", "2027-W13", 0)
  _ = sell(team.erp, "chair", "2027-W14", 3, out_of_stock: true)
  team
}

fn read(path: Str) -> Row { top_row(admin().get(path)) }

test "the model, its adjustments and the baselines are scored on the same weeks" {
  with_catalog(() => {
    _ = play_spring()
    shown = read(spring)
    expect shown.weeks == Counts { scored: 2, out_of_stock: 1, awaiting_sales: 1 }
    expect shown.sold == 14
    expect shown.scores.map(score => (score.name, score.kind, score.forecast, score.absolute_error))
      == [
        ("stat", :account, 20, 14),
        ("stat", :adjusted, 25, 11),
        ("last_week", :baseline, 16, 14),
        ("average", :baseline, 12, 14),
      ]

    expect shown.scores.map(score => score.bias) == [6, 11, 2, -2]
    expect shown.scores[1] == Score {
      ..shown.scores[1],
      persistent_bias: none,
      mean_absolute_error: 5.5,
      error_percent: 78.57,
      bias: 11,
      bias_percent: 78.57,
      gain_over_baseline_percent: 21.43,
    }
  })
}

test "perfect forecasts that come late change nothing" {
  with_catalog(() => {
    team = play_spring()
    before = admin().get(spring).body
    for client in [team.stat, team.ann, team.bo] {
      expect forecast(client, "chair", "2027-W13", "0").status() == 201
      expect forecast(client, "desk", "2027-W13", "0").status() == 201
    }

    expect admin().get(spring).body == before
  })
}

test "a week that a rival didn't forecast is left out for everyone" {
  with_catalog(() => {
    _ = play_spring()
    shown = read("{spring}&rival=ann&baseline=none")
    expect shown.weeks == Counts { scored: 1, out_of_stock: 1, awaiting_sales: 1, incomplete: 1 }
    expect shown.scores.map(score => (score.absolute_error, score.missing))
      == [(4, 0), (1, 0), (1, 1)]
  })
}

test "a correction changes the sales that are scored, and not the baselines" {
  with_catalog(() => {
    team = play_spring()
    _ = sell(team.erp, "chair", "2027-W08", 500)
    _ = sell(team.erp, "chair", "2027-W13", 2)
    expect read(spring).sold == 16
    expect read(spring).scores.map(score => score.forecast) == [20, 25, 16, 12]
  })
}

test "with no sales to divide by, there's an error but no percentage" {
  with_catalog(() => {
    _ = play_spring()
    only_zero = read(spring.replace("W12", "W13")).scores[0]
    expect only_zero.absolute_error == 10 and only_zero.error_percent is none
    expect read("{spring}&market=DE").weeks == Counts {}
    expect read("{spring}&market=DE").scores[0].mean_absolute_error is none
  })
}

test "a request that can't be scored says which field is wrong" {
  with_catalog(() => {
    _ = play_spring()
    for (path, field) in [
      (spring.replace("oak", "pine"), "deadline"),
      (spring.replace("stat", "ann"), "model"),
      (spring.replace("2027-W15", "2027-W11"), "to"),
      (spring.replace("2027-W15", "2033-W01"), "to"),
      ("{spring}&rival=erp", "rival"),
      ("{spring}&baseline=guess", "baseline"),
      ("{spring}&market=FR", "market"),
      ("{spring}&group=seat", "group"),
      ("{spring}&group=tables&product=chair", "group"),
      ("{spring}&product=throne", "product"),
    ] {
      reply = admin().get(path)
      expect reply.status() == 400 and reply.text_at("field") == field
    }
  })
}

test "a scoreboard takes up to 261 weeks and 10 rivals" {
  with_catalog(() => {
    _ = play_spring()
    expect read(spring.replace("2027-W15", "2032-W12")).sold == 14
    expect admin().get(spring.replace("2027-W15", "2032-W13")).text_at("field") == "to"

    for number in 0..10 { _ = add_account("m{number}", "model") }
    rivals = List.filled_by(10, number => "&rival=m{number}").join("")
    expect read("{spring}{rivals}").scores.size == 14
    expect admin().get("{spring}{rivals}&rival=ann").text_at("field") == "rival"
  })
}

test "a contender that's named twice competes once" {
  with_catalog(() => {
    _ = play_spring()
    expect read("{spring}&rival=ann&rival=stat&rival=ann&baseline=average&baseline=average")
      == read("{spring}&rival=ann&baseline=average")
  })
}

test "each group's row adds up the products below it" {
  with_catalog(() => {
    team = play_spring()
    move_clock(24h * 7)
    for product in ["chair", "sofa", "desk"] { _ = forecast(team.stat, product, "2027-W20", "10") }
    move_clock(24h * 28)
    for (product, units) in [("chair", 11), ("sofa", 8), ("desk", 14)] {
      _ = sell(team.erp, product, "2027-W20", units)
    }

    may = "/scoreboard?deadline=oak&from=2027-W20&to=2027-W20&model=stat&baseline=none"
    expect errors_at("{may}&depth=9") == [
      ("", none, 7),
      ("seating", none, 3),
      ("seating", "sofa", 2),
      ("seating/chairs", none, 1),
      ("seating/chairs", "chair", 1),
      ("tables", none, 4),
      ("tables", "desk", 4),
    ]

    expect errors_at(may) == [("", none, 7), ("seating", none, 3), ("tables", none, 4)]
    expect errors_at("{may}&group=seating&depth=0") == [("seating", none, 3)]
    expect errors_at("{may}&product=sofa") == [("seating", "sofa", 2)]
  })
}

fn errors_at(path: Str) -> List<(Text, Text?, Units)> {
  rows = json.decode<Scoreboard>(admin().get(path).body).rows
  rows.map(row => (row.group, row.product, row.scores[0].absolute_error))
}

test "a planner who's always hopeful shows a persistent bias" {
  with_catalog(() => {
    team = play_spring()
    for week in 20..28 {
      _ = forecast(team.stat, "desk", "2027-W{week}", "10")
      _ = forecast(team.ann, "desk", "2027-W{week}", "13")
    }

    move_clock(24h * 100)
    for week in 20..28 { _ = sell(team.erp, "desk", "2027-W{week}", 9 + week % 2 * 2) }

    summer = read("/scoreboard?deadline=oak&from=2027-W20&to=2027-W27&model=stat&baseline=none")
    expect summer.scores.map(it => (it.weeks_over, it.weeks_under, it.persistent_bias))
      == [(4, 4, none), (8, 0, :over)]
  })
}

test "each planner is credited with their adjustments in the weeks that were scored" {
  with_catalog(() => {
    _ = play_spring()
    reply = admin().get(spring)
    expect reply.json_at("rows.0.adjustments.by_planner.ann")
      == reply.json_at("rows.0.adjustments.overall")
    overall = read(spring).adjustments.overall
    expect (overall.helped, overall.hurt, overall.value_added) == (1, 0, 3)
    expect read("{spring}&group=tables").adjustments.by_planner.is_empty()
  })
}

test "an adjustment is measured against the model that the reader names" {
  // Each planner's helped, hurt, no_difference and value_added.
  examples: List<(Text, List<(Text, Int, Int, Int, Units)>)> = [
    ("stat", [("ann", 1, 0, 0, 3), ("bo", 0, 0, 1, 0)]),
    ("ml", [("ann", 0, 1, 0, -1), ("bo", 0, 1, 0, -4)]),
  ]

  with_timber(team => {
    go_to(sent_at)
    forecast_all(team.stat, per_week([10; 4]))
    forecast_all(add_account("ml", "model"), per_week([14; 4]))
    _ = send(team.ann, 13)
    forecast_all(team.bo, per_week([10], from: 2))
    report(team.erp, per_week([14; 4]))

    path = "/scoreboard?deadline=timber&baseline=none&from=2030-W01&to=2030-W04"
    for (model, expected) in examples {
      reply = admin().get("{path}&model={model}")
      expect expected == top_row(reply).adjustments.by_planner.map((name, it) => {
        (copy name, it.helped, it.hurt, it.no_difference, it.value_added)
      })

      expect expected == top_orders(reply).adjustments.by_planner.map((name, it) => {
        (copy name, it.helped, it.hurt, it.no_difference, it.value_added)
      })
    }
  })
}

test "means and percentages are rounded half to even" {
  with_timber(team => {
    go_to(sent_at)
    forecast_all(team.stat, per_week([10.02, 10, 10, 10]))
    forecast_all(team.ann, per_week([10.06]))
    forecast_all(add_account("ml", "model"), per_week([9.99, 10, 10, 10]))
    report(team.erp, per_week([10; 4]))

    scores = top_row(ask("/scoreboard", options: "&rival=ml")).scores
    expect scores[0].mean_absolute_error == 0 and scores[1].mean_absolute_error == 0.02
    expect scores[2].error_percent == 0.02 and scores[2].bias_percent == -0.02
  })
}

test "a group's row is followed by its products and then its groups, ahead of a longer name" {
  products: List<(Text, Text, Units)> = [
    ("a", "chairs/bar", 11),
    ("b", "chairs-old", 12),
    ("c", "", 14),
    ("d", "chairs/bar", 2),
    ("oslo", "chairs", 26),
  ]

  with_server(() => {
    set_up("/markets/SE", `{"name":"Sweden"}`)
    add_deadline("timber", 87, at: "16:00", order_weeks: 4, first_week: "2030-W01")
    team = add_team()
    go_to(sent_at)
    for (id, group, units) in products {
      set_up("/products/{id}", json.object().put("name", id).put("group", group).finish())
      forecast_all(team.stat, per_week([units], product: id))
    }

    report(team.erp, products.flat_map(((id, _, _)) => per_week([10], product: id)))
    path = "/scoreboard?deadline=timber&model=stat&baseline=none&from=2030-W01&to=2030-W04"
    expect errors_at("{path}&depth=2") == [
      ("", none, 31),
      ("", "c", 4),
      ("chairs", none, 25),
      ("chairs", "oslo", 16),
      ("chairs/bar", none, 9),
      ("chairs-old", none, 2),
      ("chairs-old", "b", 2),
    ]
  })
}
