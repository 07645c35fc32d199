// Compares the server with a slow, plain scoreboard, over a year and a half of random posts. The
// plain one is written from README.md and calls none of the server's code.
import json
import random
import time
import server/scenarios { Reply, kill, move_clock, start }
import ./scenes { add_account, admin, with_catalog }

const products: List<Text> = ["chair", "sofa", "desk"]
const markets: List<Text> = ["SE", "DE"]
const weeks_played = 75

// Weeks are counted from the scene's first, and forecasts are in hundredths.
data Spot { product: Text, market: Text, week: Int }
data Issued { spot: Spot, who: Text, at: Moment, hundredths: Int }
data Reported { spot: Spot, at: Moment, units: Int, out_of_stock: Bool }
data Posts { forecasts: List<Issued> = [], sales: List<Reported> = [] }

fn monday(week: Int) -> Moment { Moment.from_seconds(1_803_859_200) + 168h * week }

fn Spot.line(self) -> Text {
  "\"product\":\"{@product}\",\"market\":\"{@market}\",\"week\":\"{week_name(@week)}\""
}

fn week_name(week: Int) -> Text {
  (year, number) = time.date(monday(week)).iso_week()
  "{year}-W{number.zero_pad(2)}"
}

fn spots_in(chosen: [Text], first: Int, last: Int) -> List<Spot> {
  var spots = List<Spot>()
  for product in chosen {
    for market in markets {
      for week in first..=last { spots.push(Spot { product, market, week }) }
    }
  }

  spots
}

fn arrival(reply: Reply) -> Moment {
  time.parse(reply.text_at("received_at")) else panic("that's a time")
}

// Each week, everyone posts about some of the weeks around it, so some posts are late, some are
// corrections, and some weeks are missed.
fn play(seed: Int) -> Posts {
  var rng = random.new(u64(seed)), posts = Posts {}
  erp = add_account("erp", "sales")
  forecasters = [
    ("stat", "model", 60),
    ("ml", "model", 50),
    ("ann", "planner", 15),
    ("bo", "planner", 15),
  ].map(((name, role, percent)) => (name, add_account(name, role), percent))

  for now in 0..weeks_played {
    for (who, client, percent) in forecasters {
      var lines = List<Text>(), sent = List<(Spot, Int)>()
      for spot in spots_in(products, now - 1, now + 5) {
        if rng.below(100) >= percent { continue }
        hundredths = rng.below(24) * 25
        lines.push("\{{spot.line()},\"units\":{hundredths / 100}.{(hundredths % 100).zero_pad(2)}}")
        sent.push((spot, hundredths))
      }

      if sent.is_empty() { continue }
      at = arrival(client.post("/forecasts", "\{\"forecasts\":[{lines.join(",")}]}"))
      for (spot, hundredths) in sent { posts.forecasts.push(Issued { spot, who, at, hundredths }) }
    }

    var lines = List<Text>(), sent = List<(Spot, Int, Bool)>()
    for spot in spots_in(products, now - 4, now - 1) {
      if rng.below(100) >= 50 { continue }
      (units, out_of_stock) = (rng.below(6), rng.below(8) == 0)
      lines.push("\{{spot.line()},\"units\":{units},\"out_of_stock\":{out_of_stock}}")
      sent.push((spot, units, out_of_stock))
    }

    at = arrival(erp.post("/sales", "\{\"sales\":[{lines.join(",")}]}"))
    for (spot, units, out_of_stock) in sent {
      posts.sales.push(Reported { spot, at, units, out_of_stock })
    }

    move_clock(168h)
  }

  posts
}

// What each of `names` forecast for `spot` at the deadline two weeks before it.
fn Posts.offers(self, spot: Spot, names: [Text]) -> List<Int?> {
  deadline = monday(spot.week - 2)
  on_time = @forecasts.filter(it => it.spot == spot and it.at <= deadline)
  known = @sales.filter(it => it.at <= deadline and it.spot == Spot { ..spot, week: it.spot.week })
  var demand = Map<Int, Int>()  // from the latest week back
  for week in reverse spot.week - 2 - 52..spot.week {
    report = known.last_where(it => it.spot.week == week) else continue
    if not report.out_of_stock { demand[week] = report.units * 100 }
  }

  recent = demand.values()
  names.map(name => match name {
    "adjusted" => on_time.last_where(it => it.who is "ann" | "bo")?.hundredths
      else on_time.last_where(it => it.who == "stat")?.hundredths
    "last_week" => recent.first()
    "average" => recent.first_items(8).sum().mul_div(1, min(recent.size, 8), :half_even)
    "last_year" => demand.get(spot.week - 52)
    else => on_time.last_where(it => it.who == name)?.hundredths
  })
}

fn hundredths_at(row: json.Node, name: Str) -> Int {
  (row.at(name).float() * 100).round().to_int() else panic("that's a number")
}

fn Posts.expect_row(self, row: json.Node, spots: [Spot], names: [Text]) {
  var counts = Map<Text, Int>(), value_added = Map<Text, Int>(), sold = 0
  var misses = List.filled(names.size, List<Int>())
  for spot in spots {
    on_time = @forecasts.filter(it => it.spot == spot and it.at <= monday(spot.week - 2))
    offers = @offers(spot, names)
    report = @sales.last_where(it => it.spot == spot) else {
      if not on_time.is_empty() { counts.increment("awaiting_sales") }
      continue
    }

    if report.out_of_stock {
      counts.increment("out_of_stock")
      continue
    }

    if offers.has(none) {
      counts.increment("incomplete")
      continue
    }

    counts.increment("scored")
    sold += report.units
    these = offers.filter_map(offer => offer).map(offer => offer - report.units * 100)
    for at, miss in these { misses[at].push(miss) }
    if on_time.last_where(it => it.who is "ann" | "bo") is some(adjustment) {
      value_added.get_or_insert(adjustment.who, 0) += these[0].abs() - these[1].abs()
    }
  }

  expect counts.has("scored") and row.at("sold").int() == sold
  for name in ["scored", "out_of_stock", "awaiting_sales", "incomplete"] {
    expect row.at("weeks").at(name).int() == (counts.get(name) else 0)
  }

  for at, these in misses {
    expect hundredths_at(row.at("scores").item(at), "bias") == these.sum()
    expect hundredths_at(row.at("scores").item(at), "absolute_error")
      == these.sum(miss => miss.abs())
  }

  for planner, value in value_added {
    expect hundredths_at(row.at("adjustments").at("by_planner").at(planner), "value_added") == value
  }
}

test "the scoreboard agrees with a plain one" with scenarios {
  set_time_limit(120s)
  seed = each(0..3)
  with_catalog(() => {
    posts = play(seed)
    kill()
    start([])

    contests: List<(Text, List<Text>, Int)> = [
      ("", ["stat", "adjusted", "last_week", "average"], 0),
      ("&rival=ml&baseline=last_year", ["stat", "adjusted", "ml", "last_year"], 50),
      ("&rival=ann&baseline=average", ["stat", "adjusted", "ann", "average"], 30),
    ]

    for (options, names, first) in contests {
      range = "from={week_name(first)}&to={week_name(weeks_played)}"
      board = json.parse(admin().get("/scoreboard?deadline=oak&model=stat&{range}{options}").body)
      members: List<List<Text>> = [products, ["chair", "sofa"], ["desk"]]
      for at, chosen in members {
        posts.expect_row(board.at("rows").item(at), spots_in(chosen, first, weeks_played), names)
      }
    }
  })
}
