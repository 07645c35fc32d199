// Sends the built server its largest batches, kills it, and reads its largest scoreboards. Then it
// withdraws the forecasts.
//
// With the real clock, a week that has sales is past its deadline. So this checks the counts, and
// leaves the scores to the scenes in src/.
import exec
import json { Json }
import settings
import time
import web

const admin_token = "the-admin-token-for-this-script"
const products = 100
const weeks = 100  // so that a batch has 10,000 lines

data ForecastLine { product: Text, market: Text, week: Text, units: Int }
data Forecasts is Json { forecasts: List<ForecastLine> }
data SalesLine { product: Text, market: Text, week: Text, units: Int, out_of_stock: Bool }
data Sales is Json { sales: List<SalesLine> }

fn start() -> exec.Child {
  program = settings.program("PROGRAM") else panic("PROGRAM isn't set")
  options = exec.Start {
    output: :pipe,
    error: :inherit,
    settings: [exec.EnvVar { name: "ADMIN_TOKEN", value: admin_token }],
    overrides: exec.any_environment(),
  }

  :started(server) = exec.start(program, options) else panic("the server didn't start")
  if Exec.stream(server, :output)?.next() is none { panic("the server didn't start") }
  server
}

fn client(take token: Text) -> web.Client {
  url = settings.url("URL") else panic("URL isn't set")
  web.Client { site: web.site(url), auth: web.bearer_from_secret(token, url) }
}

fn put(api: web.Client, path: Url, body: Str) {
  _ = api.request(path, web.Request { method: "PUT", body: :bytes("application/json", body) })
}

fn add_account(admin: web.Client, name: Str, role: Str) -> web.Client {
  body = json.object().put("name", name).put("role", role).finish()
  client(admin.post_json<json.Tree>("/accounts", body).at("key").text())
}

fn longest_id(number: Int) -> Text { number.zero_pad(64) }

fn week_name(today: time.Date, weeks_ahead: Int) -> Text {
  (year, week) = (today.plus_days(weeks_ahead * 7) else panic("that's a date")).iso_week()
  "{year}-W{week.zero_pad(2)}"
}

fn main() {
  var server = start()
  (admin, market, today) = (client(admin_token), longest_id(0), time.date(Clock.now()))
  put(admin, "/markets/{market}", `{"name":"Everywhere"}`)
  put(admin, "/deadlines/oak", `{"lead_days":84}`)

  var forecasts = List<ForecastLine>(), sales = List<SalesLine>()
  for number in 0..products {
    product = longest_id(number)
    put(admin, "/products/{product}", `{"name":"A chair","group":"a/b/c/d/e/f/g/h"}`)
    for at in 0..weeks {
      units = 10_000_000
      forecasts.push(ForecastLine { product, market, week: week_name(today, 20 + at), units })
      week = week_name(today, -1 - at)
      sales.push(SalesLine { product, market, week, units, out_of_stock: at % 10 == 0 })
    }
  }

  model = add_account(admin, "stat", "model")
  receipt = model.post_json<json.Tree>("/forecasts", json.encode(Forecasts { forecasts }))
  erp = add_account(admin, "erp", "sales")
  _ = erp.post_json<json.Tree>("/sales", json.encode(Sales { sales }))

  _ = exec.stop(server, :kill, 0s)
  server = start()

  (from, to) = (week_name(today, -130), week_name(today, 130))
  board = admin.get("/scoreboard?deadline=oak&model=stat&from={from}&to={to}&depth=9").json()
  if board.at("rows").items().count() != 9 + products { panic("a row is missing") }

  counts = board.at("rows").item(0).at("weeks")
  for (name, expected) in [
    ("awaiting_sales", 10_000),
    ("out_of_stock", 1_000),
    ("incomplete", 9_000),
  ] {
    if counts.at(name).int() != expected { panic("{name} isn't {expected}") }
  }

  schedule = json.object().put("lead_days", 84).put("order_weeks", 1).put("first_week", from)
  put(admin, "/deadlines/timber", schedule.finish())
  timber = admin.get("/scoreboard?deadline=timber&model=stat&from={from}&to={to}&depth=9").json()
  for name in ["open", "excluded"] {
    if timber.at("rows").item(0).at("orders").at(name).int() != 10_000 {
      panic("an order isn't {name}")
    }
  }

  worst = admin.get("/orders?deadline=timber&model=stat&from={from}&to={to}&limit=1000").json()
  if worst.at("total").int() != 0 { panic("an order that wasn't scored is listed") }

  batch = receipt.at("batch").int()
  _ = model.request("/batches/{batch}/withdraw", web.Request { method: "POST" })
  after = admin.get("/scoreboard?deadline=oak&model=stat&from={from}&to={to}").json()
  if after.at("rows").item(0).at("weeks").at("awaiting_sales").int() != 0 {
    panic("a withdrawn forecast still awaits its sales")
  }

  if exec.stop(server, :term, 10s) is not :exited(0) { panic("the server didn't stop cleanly") }
}
