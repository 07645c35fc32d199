// When a deadline with orders falls, and what it can be asked about.
import server/scenarios { Reply, move_clock }
import ./scenes { add_account, add_deadline, admin, forecast, sell, with_catalog }

with scenarios

fn cutoff_of(week: Str) -> Text {
  admin().get("/forecasts?product=chair&market=SE&week={week}&deadline=timber").text_at("cutoff")
}

fn refusal(reply: Reply) -> (Text, Text) {
  expect reply.status() == 400
  (reply.text_at("error"), reply.text_at("field"))
}

test "every week in an order has the cutoff of its first" {
  with_catalog(() => {
    add_deadline("timber", 87, at: "16:00", order_weeks: 4, first_week: "2030-W01")
    for (week, day) in [
      ("2030-W01", "2029-10-05"),
      ("2030-W04", "2029-10-05"),
      ("2030-W05", "2029-11-02"),
      ("2029-W52", "2029-09-07"),
      ("2032-W53", "2032-10-01"),
      ("2033-W03", "2032-10-01"),
      ("2033-W04", "2032-10-29"),
    ] {
      expect cutoff_of(week) == "{day}T16:00:00.000Z"
    }
  })
}

test "in each week of an order, baselines look back a year from its cutoff" {
  with_catalog(() => {
    add_deadline("timber", 87, at: "16:00", order_weeks: 26, first_week: "2027-W22")
    (stat, erp) = (add_account("stat", "model"), add_account("erp", "sales"))

    // The cutoff is in 2027-W09, and 2026-W10 is 52 weeks before that one.
    for (week, units) in [("2026-W09", 900), ("2026-W10", 2)] {
      _ = sell(erp, "chair", week, units)
    }

    for week in 22..=47 { _ = forecast(stat, "chair", "2027-W{week}", "10") }

    move_clock(168h)
    _ = sell(erp, "chair", "2027-W09", 500)
    move_clock(168h * 40)
    for week in 22..=47 { _ = sell(erp, "chair", "2027-W{week}", 7) }

    board = admin().get("/scoreboard?deadline=timber&model=stat&from=2027-W22&to=2027-W47")
    expect [0, 2, 3].map(at => board.json_at("rows.0.scores.{at}.forecast"))
      == ["260.00", "52.00", "52.00"]
  })
}

test "last_year is refused if it couldn't exist for an order's last week" {
  (weeks, longest) = each((4, 336), (1, 357), (26, 182))
  with_catalog(() => {
    _ = add_account("stat", "model")
    add_deadline("longest", longest, at: "16:00", order_weeks: weeks, first_week: "2030-W01")
    add_deadline("too-long", longest + 1, at: "16:00", order_weeks: weeks, first_week: "2030-W01")

    path = "/scoreboard?model=stat&baseline=last_year&from=2030-W01&to=2030-W{weeks.zero_pad(2)}"
    expect admin().get("{path}&deadline=longest").status() == 200
    expect refusal(admin().get("{path}&deadline=too-long")) == ("baseline_unavailable", "baseline")
  })
}

fn expect_partial(span: Str, field: Str, order: Str) {
  for route in ["/scoreboard", "/orders"] {
    reply = admin().get("{route}?deadline=timber&model=stat&{span}")
    expect refusal(reply) == ("partial_order", field)
    expect reply.text_at("message") == "{field}: That splits the order from {order}."
  }
}

test "the weeks that are asked for can't split an order" {
  with_catalog(() => {
    _ = add_account("stat", "model")
    add_deadline("timber", 87, at: "16:00", order_weeks: 4, first_week: "2030-W01")
    expect_partial("from=2030-W02&to=2030-W07", "from", "2030-W01 to 2030-W04")
    expect_partial("from=2030-W01&to=2030-W07", "to", "2030-W05 to 2030-W08")
    expect_partial("from=2029-W52&to=2030-W04", "from", "2029-W49 to 2029-W52")
    expect_partial("from=2030-W01&to=2032-W53", "to", "2032-W53 to 2033-W03")
  })
}

test "an order may run past either end of the calendar" {
  (first_week, week, day, field, order) = each(
    ("1970-W02", "1970-W01", "1969-07-06", "from", "1969-W28 to 1970-W01"),
    ("9999-W52", "9999-W52", "9999-12-26", "to", "9999-W52 to 10000-W25"),
  )

  with_catalog(() => {
    _ = add_account("stat", "model")
    add_deadline("timber", 1, at: "16:00", order_weeks: 26, first_week: first_week)
    expect cutoff_of(week) == "{day}T16:00:00.000Z"
    expect_partial("from={week}&to={week}", field, order)
  })
}
