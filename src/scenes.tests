// Helpers for tests that run the real server on a simulated network, disk and clock. A scene starts
// on Monday 2027-03-01, in week 2027-W09, just after 09:00 UTC.
import json { Json }
import time
import server/scenarios { Reply, TestClient, as_user, checkpoint, main_host, move_clock }
import ./board { Row }
import ./main
import ./order_sums { OrdersView }
import ./plain_board { week_name }
import ./units { Units }

const admin_token = "the-admin-token-for-tests"

pub fn with_server(scene: fn()) {
  scenarios.run(main.main, settings: ["ADMIN_TOKEN={admin_token}"], scene)
}

pub fn admin() -> TestClient {
  as_user("admin").with_header("authorization", "Bearer {admin_token}")
}

// Returns a client who signs in with the key in `reply`.
pub fn holder_of(reply: Reply) -> TestClient {
  as_user(reply.text_at("name")).with_header("authorization", "Bearer {reply.text_at("key")}")
}

pub fn add_account(name: Str, role: Str) -> TestClient {
  holder_of(admin().post("/accounts", json.object().put("name", name).put("role", role).finish()))
}

// A model, two planners and the sales system.
pub data Team { stat: TestClient, ann: TestClient, bo: TestClient, erp: TestClient }

pub fn add_team() -> Team {
  Team {
    stat: add_account("stat", "model"),
    ann: add_account("ann", "planner"),
    bo: add_account("bo", "planner"),
    erp: add_account("erp", "sales"),
  }
}

// Sets the server's clock and stops it, so that the requests that follow arrive at just that time.
pub fn go_to(moment: Str) {
  main_host().set_clock_speed(0)
  move_clock((time.parse(moment) else panic("that's a time")) - Moment.from_ms(checkpoint().at))
}

// Runs `scene` on a server that has a few products, two markets, and a deadline `oak` that falls at
// midnight two weeks before each week.
pub fn with_catalog(scene: fn()) {
  with_server(() => {
    for market in ["SE", "DE"] {
      set_up("/markets/{market}", json.object().put("name", market).finish())
    }

    for (id, group) in [("chair", "seating/chairs"), ("sofa", "seating"), ("desk", "tables")] {
      set_up("/products/{id}", json.object().put("name", id).put("group", group).finish())
    }

    add_deadline("oak", 14)
    scene()
  })
}

pub fn set_up(path: Str, body: Str) { expect admin().put(path, body).status() == 200 }

// Whatever is none is left out of the request.
pub fn add_deadline(
  id: Str,
  lead_days: Int,
  at: Text? = none,
  order_weeks: Int? = none,
  first_week: Text? = none,
) {
  set_up("/deadlines/{id}", json.encode(NewDeadline { lead_days, at, order_weeks, first_week }))
}

data NewDeadline is Json { lead_days: Int, at: Text?, order_weeks: Int?, first_week: Text? }

// Posts one forecast for the market SE.
pub fn forecast(client: TestClient, product: Str, week: Str, units: Str) -> Reply {
  line = "\"product\":\"{product}\",\"market\":\"SE\",\"week\":\"{week}\",\"units\":{units}"
  client.post("/forecasts", `{"forecasts":[{` + line + `}]}`)
}

pub fn take_back(client: TestClient, batch: Int) -> Reply {
  client.post("/batches/{batch}/withdraw", "")
}

// Posts one week's sales for the market SE.
pub fn sell(
  client: TestClient,
  product: Str,
  week: Str,
  units: Int,
  out_of_stock: Bool = false,
) -> Reply {
  line = json.object()
    .put("product", product)
    .put("market", "SE")
    .put("week", week)
    .put("units", units)
    .put("out_of_stock", out_of_stock)

  client.post("/sales", `{"sales":[` + line.finish() + `]}`)
}

// A line of a larger batch. `week` is counted from the scene's first.
pub data Amount { product: Text = "chair", market: Text = "SE", week: Int, units: Units }

fn Amount.subject(self) -> Text {
  "\"product\":\"{@product}\",\"market\":\"{@market}\",\"week\":\"{week_name(@week)}\""
}

pub fn forecast_all(client: TestClient, amounts: [Amount]) {
  lines = amounts.map(it => "\{{it.subject()},\"units\":{it.units}}")
  expect client.post("/forecasts", "\{\"forecasts\":[{lines.join(",")}]}").status() == 201
}

// Reports weeks that had stock, and returns the receipt.
pub fn sell_all(client: TestClient, amounts: [Amount]) -> Reply {
  lines = amounts.map(it => {
    "\{{it.subject()},\"units\":{it.units.to_int(:half_even)},\"out_of_stock\":false}"
  })

  reply = client.post("/sales", "\{\"sales\":[{lines.join(",")}]}")
  expect reply.status() == 201
  reply
}

pub fn top_row(board: Reply) -> Row { json.decode<Row>(board.json_at("rows.0")) }

pub fn top_orders(board: Reply) -> OrdersView {
  some(some(orders)) = top_row(board).orders else panic("the row has no orders")
  orders
}
