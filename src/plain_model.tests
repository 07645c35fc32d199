// Compares the server with the plain scoreboard in plain_board.tests, over two years of random
// posts.
import json
import random
import time
import server/scenarios { Reply, TestClient, kill, move_clock, start }
import ./plain_board { Issued, Lead, Posts, Question, Reported, Spot, decimal, week_name }
import ./plain_orders { listed_orders }
import ./scenes {
  Amount, add_account, add_deadline, admin, sell_all, set_up, take_back, with_catalog,
}

const weeks_played = 100

const oak = Lead { days: 14 }
const teak = Lead { days: 87, hour: 16 }
const walnut = Lead { days: 400, hour: 8, minute: 30 }
const glue = Lead { days: 1, hour: 23, minute: 59 }

// The weeks ahead that forecasts are about, which lie on both sides of each of those deadlines.
const horizons: List<Int> = [-1, 0, 1, 2, 3, 4, 5, 12, 13, 14, 57, 58, 59]

fn Lead.id(self) -> Text { "days-{@days}" }

fn Lead.put(self) {
  at = "{@hour.zero_pad(2)}:{@minute.zero_pad(2)}"
  first_week = @order_weeks.map(_ => week_name(@first_week))
  add_deadline(@id(), @days, at, @order_weeks, first_week)
}

fn Spot.line(self) -> Text {
  "\"product\":\"{@product}\",\"market\":\"{@market}\",\"week\":\"{week_name(@week)}\""
}

fn Posts.spots(self, weeks: [Int]) -> List<Spot> {
  var spots = List<Spot>()
  for product, _ in @groups {
    for market in @markets {
      for week in weeks { spots.push(Spot { product, market, week }) }
    }
  }

  spots
}

fn Posts.put_product(edit self, id: Str, group: Str) {
  set_up("/products/{id}", json.object().put("name", id).put("group", group).finish())
  @groups[id] = group
}

fn arrival(reply: Reply, field: Str = "received_at") -> Moment {
  time.parse(reply.text_at(field)) else panic("that's a time")
}

// They forecast `percent` of the spots, at `least` to `most` quarters of a unit. Sales are 0 to 5.
data Sender { name: Text, role: Text, percent: Int, least: Int = 0, most: Int = 23 }

const senders: List<Sender> = [
  Sender { name: "stat", role: "model", percent: 60 },
  Sender { name: "ml", role: "model", percent: 50, most: 9 },
  Sender { name: "ann", role: "planner", percent: 15, least: 12 },
  Sender { name: "bo", role: "planner", percent: 15 },
]

fn Posts.forecast(edit self, edit rng: random.Rng, sender: Sender, client: TestClient, now: Int) {
  var lines = List<Text>(), sent = List<(Spot, Int)>()
  for spot in @spots(horizons.map(ahead => now + ahead)) {
    if rng.below(100) >= sender.percent { continue }
    hundredths = (sender.least + rng.below(sender.most - sender.least + 1)) * 25
    lines.push("\{{spot.line()},\"units\":{decimal(hundredths)}}")
    sent.push((spot, hundredths))
  }

  if sent.is_empty() { return }
  receipt = client.post("/forecasts", "\{\"forecasts\":[{lines.join(",")}]}")
  (batch, at) = (receipt.int_at("batch"), arrival(receipt))
  for (spot, hundredths) in sent {
    issued = Issued {
      who: sender.name,
      is_planner: sender.role == "planner",
      batch,
      at,
      hundredths,
    }

    @forecasts.get_or_insert(spot, []).push(issued)
  }
}

// Withdraws one of the sender's batches that forecast `week`, whether or not it's been withdrawn.
fn Posts.withdraw(edit self, edit rng: random.Rng, sender: Sender, client: TestClient, week: Int) {
  own = @spots([week])
    .flat_map(spot => @forecasts.get(spot)?.filter(it => it.who == sender.name) else [])
  batch = rng.choice(own)?.batch else return
  at = arrival(take_back(client, batch), "withdrawn_at")
  expect @withdrawn.get_or_insert(batch, at) == at
}

fn Posts.sell(edit self, edit rng: random.Rng, erp: TestClient, now: Int) {
  var lines = List<Text>(), sent = List<(Spot, Int, Bool)>()
  for spot in @spots([now - 4, now - 3, now - 2, now - 1]) {
    // The stool's sales dry up, so that its baselines come to the end of their year.
    if spot.product == "stool" and 10 < spot.week < 70 or rng.below(100) >= 50 { continue }
    (units, out_of_stock) = (rng.below(6), rng.below(8) == 0)
    lines.push("\{{spot.line()},\"units\":{units},\"out_of_stock\":{out_of_stock}}")
    sent.push((spot, units, out_of_stock))
  }

  at = arrival(erp.post("/sales", "\{\"sales\":[{lines.join(",")}]}"))
  for (spot, units, out_of_stock) in sent {
    @sales.get_or_insert(spot, []).push(Reported { at, units, out_of_stock })
  }
}

// Each week, everyone posts about some of the weeks around it, in any order and at any hour. So
// some posts are late, some are corrections, and some weeks are missed. At `withdrawing`
// percent of their turns, a sender also withdraws a batch, which is late for some of its weeks.
fn play(seed: Int, withdrawing: Int) -> Posts {
  var rng = random.new(u64(seed)), posts = Posts { markets: ["SE", "DE"], groups: Map() }
  for (id, group) in [
    ("chair", "seating/chairs"),
    ("sofa", "seating"),
    ("desk", "tables"),
    ("bench", "seating-outdoor"),
    ("stool", "tables/bar"),
    ("lamp", ""),
  ] {
    posts.put_product(id, group)
  }

  erp = add_account("erp", "sales")
  clients = senders.map(sender => add_account(sender.name, sender.role))
  for now in 0..weeks_played {
    // The scene's week starts at 09:00, so it has under 159 hours left. The last turn is the erp's.
    var turns = List.filled_by(senders.size + 1, turn => (rng.below(158 * 60), turn)), minute = 0
    turns.sort()
    for (due, turn) in turns {
      move_clock(1m * (due - replace(edit minute, due)))
      if senders.get(turn) is some(sender) {
        posts.forecast(edit rng, sender, clients[turn], now)
        if withdrawing > 0 and rng.below(100) < withdrawing {
          posts.withdraw(edit rng, sender, clients[turn], now + horizons[rng.below(horizons.size)])
        }
      } else {
        posts.sell(edit rng, erp, now)
      }
    }

    move_clock(168h - 1m * minute)
  }

  posts.put_product("stool", "seating/chairs/bar")  // It takes its history with it.
  posts
}

fn Question.path(self, route: Str = "/scoreboard") -> Text {
  var path = "{route}?deadline={@lead.id()}&model={@model}"
  path += "&from={week_name(@first)}&to={week_name(@last)}"
  if @others != ["last_week", "average"] {
    for name in @others {
      path += if senders.any(it => it.name == name) { "&rival={name}" } else { "&baseline={name}" }
    }

    if @others.all(name => senders.any(it => it.name == name)) { path += "&baseline=none" }
  }

  if @market is some(market) { path += "&market={market}" }
  if @product is some(product) { path += "&product={product}" }
  if @group != "" { path += "&group={@group}" }
  if @depth != 1 { path += "&depth={@depth}" }
  path
}

// Each is asked of every deadline.
fn questions(lead: Lead) -> List<Question> {
  all = Question { lead, first: 0, last: weeks_played }
  [
    all,
    Question { ..all, others: ["ml", "last_year"], first: 50 },
    Question { ..all, others: ["ann", "average"], first: 30 },
    Question { ..all, model: "ml", others: ["bo", "stat"], first: 55, depth: 9 },
    Question { ..all, others: [], market: "DE", first: 60, last: 70, depth: 2 },
    Question { ..all, group: "seating", first: 64, last: 64 },
    Question { ..all, group: "seating/chairs", market: "SE", first: 65, depth: 0 },
    Question { ..all, product: "stool", others: ["last_week"] },
    Question { ..all, product: "chair", group: "seating", market: "DE", depth: 0 },
  ]
}

test "the scoreboard agrees with a plain one" with scenarios {
  set_time_limit(5m)
  (seed, withdrawing) = each((0, 0), (1, 0), (2, 0), (3, 30))
  with_catalog(() => {
    posts = play(seed, withdrawing)
    kill()
    start([])

    var shown = ""
    for lead in [oak, teak, walnut, glue] {
      lead.put()
      for question in questions(lead) {
        board = admin().get(question.path())
        if question.is_refused() {
          expect board.status() == 400 and board.text_at("error") == "baseline_unavailable"
          continue
        }

        rows = posts.rows(question)
        expect board.int_at("rows.size") == rows.size

        // A row with nothing scored would show little.
        for row, expected in rows {
          expect board.json_at("rows.{row}") == expected
          if row == 0 or question.first < question.last {
            expect board.int_at("rows.{row}.weeks.scored") > 0
          }
        }

        shown += board.body
      }
    }

    for verdict in [`"over"`, `"under"`, "null"] {
      expect shown.contains("\"persistent_bias\":{verdict}")
    }
  })
}

// One week that's never reported keeps a long order open, so this reports all but the lamp's.
fn Posts.catch_up(edit self) {
  overdue = @spots(List.filled_by(weeks_played, week => week))
    .filter(spot => spot.product != "lamp" and not @sales.has(spot))
  lines =
    overdue.map(it => Amount { product: it.product, market: it.market, week: it.week, units: 3 })
  at = arrival(sell_all(add_account("audit", "sales"), lines))
  for spot in overdue {
    @sales[spot] = [Reported { at, units: 3, out_of_stock: false }]
  }
}

fn expect_listed(posts: Posts, question: Question) {
  for sort in ["error", "value_added"] {
    all = listed_orders(posts, question, sort)
    for (offset, limit) in [(0, 1_000), (all.size / 3, 7)] {
      orders = all[offset..].first_items(limit).join(",")
      reply = admin().get("{question.path("/orders")}&sort={sort}&offset={offset}&limit={limit}")
      expect reply.body == "\{\"total\":{all.size},\"orders\":[{orders}]}"
    }
  }
}

test "orders agree with plain ones, on the scoreboard and in the list" with scenarios {
  set_time_limit(5m)
  (seed, withdrawing) = each((0, 0), (1, 0), (2, 30))
  with_catalog(() => {
    var posts = play(seed, withdrawing)
    posts.catch_up()
    for lead in [
      Lead { ..oak, order_weeks: 26, first_week: -40 },
      Lead { ..teak, order_weeks: 4, first_week: 149 },
      Lead { ..walnut, order_weeks: 1, first_week: 7 },
      Lead { ..glue, order_weeks: 3, first_week: 50 },
    ] {
      lead.put()
      for weekly in questions(lead) {
        (first, last) = (lead.order_around(weekly.first).0, lead.order_around(weekly.last).1)
        question = Question { ..weekly, first, last }
        board = admin().get(question.path())
        if question.is_refused() {
          expect board.status() == 400 and board.text_at("error") == "baseline_unavailable"
          continue
        }

        rows = posts.rows(question)
        expect board.int_at("rows.size") == rows.size
        for row, expected in rows { expect board.json_at("rows.{row}") == expected }

        // One withdrawal can leave a single week with nothing to score.
        if withdrawing == 0 or first < last { expect board.int_at("rows.0.orders.scored") > 0 }

        expect_listed(posts, question)
      }
    }
  })
}

test "a week's forecasts are listed as a plain list has them" with scenarios {
  set_time_limit(5m)
  with_catalog(() => {
    posts = play(4, withdrawing: 30)
    var shown = ""
    for lead in [oak, Lead { ..teak, order_weeks: 4, first_week: 149 }] {
      lead.put()
      for week in 0..weeks_played {
        path = "/forecasts?product=chair&market=SE&week={week_name(week)}&deadline={lead.id()}"
        listed = admin().get(path).json_at("forecasts")
        expect listed == posts.listed_forecasts(Spot { product: "chair", market: "SE", week }, lead)
        shown += listed
      }
    }

    // Each status came up for a forecast that has a `withdrawn_at`.
    for status in ["stood", "replaced", "late", "withdrawn"] {
      expect shown.contains("Z\",\"status\":\"{status}\"")
    }
  })
}
