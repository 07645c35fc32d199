// Compares the server with a slow, plain scoreboard, over a year and a half of random posts. The
// plain one is written from README.md and calls none of the server's code.
import json
import random
import time
import server/scenarios { Reply, kill, move_clock, start }
import ./scenes { add_account, admin, with_catalog }

const products: List<Text> = ["chair", "sofa", "desk"]
const markets: List<Text> = ["SE", "DE"]
const baselines: List<Text> = ["last_week", "average", "last_year"]
const weeks_played = 75

// Weeks are counted from the scene's first, and forecasts are in hundredths.
data Spot { product: Text, market: Text, week: Int }
data Issued { spot: Spot, who: Text, at: Moment, hundredths: Int }
data Reported { spot: Spot, at: Moment, units: Int, out_of_stock: Bool }
data Posts { forecasts: List<Issued> = [], sales: List<Reported> = [] }

fn monday(week: Int) -> Moment { Moment.from_seconds(1_803_859_200) + 168h * week }

fn Spot.line(self) -> Text {
  "\"product\":\"{@product}\",\"market\":\"{@market}\",\"week\":\"{week_name(@week)}\""
}

fn week_name(week: Int) -> Text {
  (year, number) = time.date(monday(week)).iso_week()
  "{year}-W{number.zero_pad(2)}"
}

fn spots_in(chosen: [Text], first: Int, last: Int) -> List<Spot> {
  var spots = List<Spot>()
  for product in chosen {
    for market in markets {
      for week in first..=last { spots.push(Spot { product, market, week }) }
    }
  }

  spots
}

fn arrival(reply: Reply) -> Moment {
  time.parse(reply.text_at("received_at")) else panic("that's a time")
}

// Each week, everyone posts about some of the weeks around it, so some posts are late, some are
// corrections, and some weeks are missed.
fn play(seed: Int) -> Posts {
  var rng = random.new(u64(seed)), posts = Posts {}
  erp = add_account("erp", "sales")
  forecasters = [
    ("stat", "model", 60),
    ("ml", "model", 50),
    ("ann", "planner", 15),
    ("bo", "planner", 15),
  ].map(((name, role, percent)) => (name, add_account(name, role), percent))

  for now in 0..weeks_played {
    for (who, client, percent) in forecasters {
      var lines = List<Text>(), sent = List<(Spot, Int)>()
      for spot in spots_in(products, now - 1, now + 5) {
        if rng.below(100) >= percent { continue }
        hundredths = rng.below(24) * 25
        lines.push("\{{spot.line()},\"units\":{hundredths / 100}.{(hundredths % 100).zero_pad(2)}}")
        sent.push((spot, hundredths))
      }

      if sent.is_empty() { continue }
      at = arrival(client.post("/forecasts", "\{\"forecasts\":[{lines.join(",")}]}"))
      for (spot, hundredths) in sent { posts.forecasts.push(Issued { spot, who, at, hundredths }) }
    }

    var lines = List<Text>(), sent = List<(Spot, Int, Bool)>()
    for spot in spots_in(products, now - 4, now - 1) {
      if rng.below(100) >= 50 { continue }
      (units, out_of_stock) = (rng.below(6), rng.below(8) == 0)
      lines.push("\{{spot.line()},\"units\":{units},\"out_of_stock\":{out_of_stock}}")
      sent.push((spot, units, out_of_stock))
    }

    at = arrival(erp.post("/sales", "\{\"sales\":[{lines.join(",")}]}"))
    for (spot, units, out_of_stock) in sent {
      posts.sales.push(Reported { spot, at, units, out_of_stock })
    }

    move_clock(168h)
  }

  posts
}

// What each of `names` forecast for `spot` at the deadline two weeks before it.
fn Posts.offers(self, spot: Spot, names: [Text]) -> List<Int?> {
  deadline = monday(spot.week - 2)
  on_time = @forecasts.filter(it => it.spot == spot and it.at <= deadline)
  known = @sales.filter(it => it.at <= deadline and it.spot == Spot { ..spot, week: it.spot.week })
  var demand = Map<Int, Int>()  // from the latest week back
  for week in reverse spot.week - 2 - 52..spot.week {
    report = known.last_where(it => it.spot.week == week) else continue
    if not report.out_of_stock { demand[week] = report.units * 100 }
  }

  recent = demand.values()
  names.map(name => match name {
    "adjusted" => on_time.last_where(it => it.who is "ann" | "bo")?.hundredths
      else on_time.last_where(it => it.who == "stat")?.hundredths
    "last_week" => recent.first()
    "average" => recent.first_items(8).sum().mul_div(1, min(recent.size, 8), :half_even)
    "last_year" => demand.get(spot.week - 52)
    else => on_time.last_where(it => it.who == name)?.hundredths
  })
}

// One spot's week, with what each contender had offered by the deadline.
data Played { week: Int, is_planned: Bool, report: Reported?, offers: List<Int?>, planner: Text? }

fn Posts.played(self, spot: Spot, names: [Text]) -> Played {
  on_time = @forecasts.filter(it => it.spot == spot and it.at <= monday(spot.week - 2))
  Played {
    week: spot.week,
    is_planned: not on_time.is_empty(),
    report: @sales.last_where(it => it.spot == spot),
    offers: @offers(spot, names),
    planner: on_time.last_where(it => it.who is "ann" | "bo")?.who,
  }
}

fn Played.had_stock(self) -> Bool { @report?.out_of_stock == false }
fn Played.is_scored(self) -> Bool { @had_stock() and not @offers.has(none) }
fn Played.sold(self) -> Int { 100 * (@report?.units else panic("it was scored")) }
fn Played.offer(self, at: Int) -> Int { @offers[at] else panic("it was scored") }
fn Played.miss(self, at: Int) -> Int { @offer(at) - @sold() }

// These write a row's JSON, so that a figure can't be left out of the comparison.
fn object(members: [(Text, Text)]) -> Text {
  "\{{members.map(((name, value)) => "\"{name}\":{value}").join(",")}}"
}

fn decimal(hundredths: Int) -> Text {
  sign = if hundredths < 0 { "-" } else { "" }
  "{sign}{hundredths.abs() / 100}.{(hundredths.abs() % 100).zero_pad(2)}"
}

fn ratio(hundredths: Int, divisor: Int) -> Text {
  decimal(hundredths.mul_div(1, divisor, :half_even) else return "null")
}

fn percent(part: Int, base: Int) -> Text { ratio(part * 10_000, base) }

fn leans_up(weekly_misses: [Int]) -> Bool {
  over = weekly_misses.filter(miss => miss > 0)
  under = weekly_misses.filter(miss => miss < 0)
  weekly_misses.size >= 8
    and F64(over.size) >= 0.75 * F64(weekly_misses.size)
    and over.sum() >= -3 * under.sum()
}

fn plain_score(weeks: [Played], names: [Text], at: Int) -> Text {
  scored = weeks.filter(it => it.is_scored())
  (sold, bias) = (scored.sum(it => it.sold()), scored.sum(it => it.miss(at)))
  errors = List.filled_by(names.size, each => scored.sum(it => it.miss(each).abs()))
  weekly = scored.group_by(it => it.week).map((_, same) => same.sum(it => it.miss(at)))
  persistent = if leans_up(weekly) {
    `"over"`
  } else if leans_up(weekly.map(miss => -miss)) {
    `"under"`
  } else {
    "null"
  }

  best_baseline = baselines.filter_map(name => errors.get(try names.find(name))).min()
  gain = best_baseline.map(best => percent(best - errors[at], best)) else "null"
  (name, kind) = match names[at] {
    "adjusted" => (names[0][..], "adjusted")
    else => (names[at][..], if baselines.has(names[at]) { "baseline" } else { "account" })
  }

  object([
    ("name", json.quote(name)),
    ("kind", json.quote(kind)),
    ("forecast", decimal(scored.sum(it => it.offer(at)))),
    ("absolute_error", decimal(errors[at])),
    ("mean_absolute_error", ratio(errors[at], scored.size)),
    ("error_percent", percent(errors[at], sold)),
    ("bias", decimal(bias)),
    ("bias_percent", percent(bias, sold)),
    ("weeks_over", "{weekly.count(miss => miss > 0)}"),
    ("weeks_under", "{weekly.count(miss => miss < 0)}"),
    ("persistent_bias", persistent),
    ("gain_over_baseline_percent", gain),
    ("missing", "{weeks.count(it => it.had_stock() and it.offers[at] is none)}"),
  ])
}

fn plain_value(adjusted: [Played]) -> Text {
  gains = adjusted.map(it => it.miss(0).abs() - it.miss(1).abs())
  model_error = adjusted.sum(it => it.miss(0).abs())
  object([
    ("helped", "{gains.count(gain => gain > 0)}"),
    ("hurt", "{gains.count(gain => gain < 0)}"),
    ("no_difference", "{gains.count(gain => gain == 0)}"),
    ("model_error", decimal(model_error)),
    ("adjusted_error", decimal(adjusted.sum(it => it.miss(1).abs()))),
    ("value_added", decimal(gains.sum())),
    ("value_added_percent", percent(gains.sum(), model_error)),
  ])
}

fn plain_row(group: Str, product: Str?, weeks: [Played], names: [Text]) -> Text {
  scored = weeks.filter(it => it.is_scored())
  counts = object([
    ("scored", "{scored.size}"),
    ("out_of_stock", "{weeks.count(it => it.report?.out_of_stock == true)}"),
    ("awaiting_sales", "{weeks.count(it => it.report is none and it.is_planned)}"),
    ("incomplete", "{weeks.count(it => it.had_stock() and it.offers.has(none))}"),
  ])

  by_planner = Set.of(scored.filter_map(it => it.planner)).keys().sorted().map(planner => {
    (copy planner, plain_value(scored.filter(it => it.planner == planner)))
  })

  overall = plain_value(scored.filter(it => it.planner is not none))
  object([
    ("group", json.quote(group)),
    ("product", product.map(id => json.quote(id)) else "null"),
    ("weeks", counts),
    ("sold", "{scored.sum(it => it.sold()) / 100}"),
    ("scores", "[{List.filled_by(names.size, at => plain_score(weeks, names, at)).join(",")}]"),
    ("adjustments", object([("overall", overall), ("by_planner", object(by_planner))])),
  ])
}

test "the scoreboard agrees with a plain one" with scenarios {
  set_time_limit(120s)
  seed = each(0..3)
  with_catalog(() => {
    posts = play(seed)
    kill()
    start([])

    contests: List<(Text, List<Text>, Int)> = [
      ("", ["stat", "adjusted", "last_week", "average"], 0),
      ("&rival=ml&baseline=last_year", ["stat", "adjusted", "ml", "last_year"], 50),
      ("&rival=ann&baseline=average", ["stat", "adjusted", "ann", "average"], 30),
    ]

    for (options, names, first) in contests {
      range = "from={week_name(first)}&to={week_name(weeks_played)}"
      board = admin().get("/scoreboard?deadline=oak&model=stat&{range}{options}")
      groups: List<(Text, List<Text>)> = [
        ("", products),
        ("seating", ["chair", "sofa"]),
        ("tables", ["desk"]),
      ]
      for at, (group, chosen) in groups {
        weeks = spots_in(chosen, first, weeks_played).map(spot => posts.played(spot, names))
        expect weeks.any(it => it.is_scored())
        expect board.json_at("rows.{at}") == plain_row(group, none, weeks, names)
      }
    }
  })
}
