// Tests of the whole server under failures, races and generated requests.
import tasks
import server/access_test { Customer }
import server/request_search
import server/scenarios { Reply, TestClient, as_user, move_clock }
import ./scenes { add_account, admin, forecast, holder_of, sell, take_back, with_catalog }

with scenarios

const chair_forecasts = "/forecasts?product=chair&market=SE&week=2027-W12"

// Posts a batch that's saved as two rows, under an idempotency key of its own.
fn post_pair(client: TestClient, number: Int) -> Reply {
  line = `{"product":"chair","market":"SE","week":"2027-W12","units":` + "{number}}"
  body = `{"forecasts":[` + "{line},{line.replace("chair", "desk")}]}"
  client.with_header("idempotency-key", "key-{number}").post("/forecasts", body)
}

test "whatever fails, an acknowledged batch is kept whole and a retry doesn't save it twice" {
  set_time_limit(5m)
  with_catalog(() => {
    stat = add_account("stat", "model")
    replies = simulate(() => tasks.map_index(2, number => post_pair(stat, number)))

    (chairs, desks) =
      (stat.get(chair_forecasts), stat.get(chair_forecasts.replace("chair", "desk")))
    expect chairs.body == desks.body
    for number, reply in replies {
      if reply.end is :status(201) { expect chairs.contains("\"units\":{number}.00") }
    }

    expect tasks.map_index(2, number => post_pair(stat, number)).all(reply => reply.status() == 201)
    expect stat.get(chair_forecasts).int_at("forecasts.size") == 2
  })
}

test "whatever fails, a batch is withdrawn whole or not at all, and for good once it's acknowledged" {
  set_time_limit(5m)
  with_catalog(() => {
    stat = add_account("stat", "model")
    batch = post_pair(stat, 1).int_at("batch")
    reply = simulate(() => take_back(stat, batch))

    chairs = stat.get(chair_forecasts)
    expect chairs.body == stat.get(chair_forecasts.replace("chair", "desk")).body
    retry = take_back(stat, batch)
    expect retry.status() == 200
    if reply.end is :status(200) {
      expect retry.body == reply.body
      expect chairs.text_at("forecasts.0.withdrawn_at") == reply.text_at("withdrawn_at")
    }
  })
}

test "when a batch is withdrawn twice at once, both get one time, and a new post isn't caught up" {
  set_time_limit(5m)
  with_catalog(() => {
    (ann, bo) = (add_account("ann", "planner"), add_account("bo", "planner"))
    batch = forecast(ann, "chair", "2027-W12", "30").int_at("batch")
    replies = simulate(only: [], () => tasks.map_index(4, at => match at {
      0 | 1 => take_back(ann, batch)
      2 => take_back(bo, batch)
      else => forecast(ann, "chair", "2027-W12", "30")
    }))

    expect replies.map(reply => reply.status()) == [200, 200, 403, 201]
    expect replies[0].body == replies[1].body
    listed = ann.get("{chair_forecasts}&deadline=oak")
    expect [0, 1].map(at => listed.text_at("forecasts.{at}.status")) == ["withdrawn", "stood"]
  })
}

test "when planners post at once, all are kept and the last batch is the plan" {
  set_time_limit(5m)
  with_catalog(() => {
    _ = forecast(add_account("stat", "model"), "chair", "2027-W12", "10")
    planners = ["ann", "bo", "cy"].map(name => add_account(name, "planner"))
    batches = simulate(only: [], () => tasks.map_index(3, at => {
      forecast(planners[at], "chair", "2027-W12", "{at}").int_at("batch")
    }))

    expect batches.sorted() == [2, 3, 4]
    move_clock(24h * 28)
    _ = sell(add_account("erp", "sales"), "chair", "2027-W12", 0)
    board =
      admin().get("/scoreboard?deadline=oak&from=2027-W12&to=2027-W12&model=stat&baseline=none")
    expect board.json_at("rows.0.scores.1.forecast")
      == "{batches.find(4) else panic("it's there")}.00"
  })
}

// Everyone works for one company and may read everything, so a "customer" is just a set of roles.
fn set_up_team(name: Str) -> Customer {
  (model, planner) =
    (add_account("{name}-model", "model"), add_account("{name}-planner", "planner"))
  (erp, manager) = (add_account("{name}-erp", "sales"), add_account("{name}-manager", "manager"))
  replaced = add_account("{name}-spare", "planner")
  revoked = holder_of(admin().post("/accounts/{name}-spare/key", ""))
  _ = admin().delete("/accounts/{name}-spare/key")
  _ = admin().put("/deadlines/{name}", `{"lead_days":7}`)
  _ = admin().put("/deadlines/timber", `{"lead_days":7,"order_weeks":4,"first_week":"2027-W12"}`)

  _ = forecast(model, "chair", "2027-W12", "10")
  _ = forecast(planner, "chair", "2027-W12", "12")
  _ = take_back(planner, forecast(planner, "chair", "2027-W12", "120").int_at("batch"))
  _ = sell(erp, "chair", "2027-W08", 9)
  _ = manager.get(chair_forecasts)
  _ = manager.get("/sales?product=chair&market=SE&week=2027-W08")
  _ = manager.get("/scoreboard?deadline=oak&from=2027-W08&to=2027-W12&model={name}-model")
  _ = manager.get("/orders?deadline=timber&from=2027-W08&to=2027-W15&model={name}-model")

  Customer {
    people: [planner, model, erp, manager],
    staff: [admin()],
    staff_only: ["POST DELETE /accounts/*", "PUT /*", "/clock/reset"],
    refused: [
      (manager, "POST PUT DELETE /*"),
      (erp, "POST /forecasts /batches/*"),
      (model, "POST /sales"),
      (planner, "POST /sales"),
      (replaced, "/* except /healthz"),
      (revoked, "/* except /healthz"),
    ],
  }
}

test "each route refuses strangers, and roles that may not use it" {
  set_time_limit(5m)
  access_test.run(with_catalog, set_up_team, [:shared("/*")])
}

test "no sequence of requests breaks a rule or gets a 500" (seed: request_search.Seed) {
  request_search.run(with_catalog, seed, set_up_team)
}
