import server/scenarios { move_clock, power_loss, send_sigterm, start, wait }
import ./scenes { add_account, admin, forecast, go_to, with_catalog }
import ./timber { send, sent_at, with_timber }

with scenarios

test "only models and planners post forecasts" {
  with_catalog(() => {
    for (role, status) in [("model", 201), ("planner", 201), ("sales", 403), ("manager", 403)] {
      expect forecast(add_account(role, role), "chair", "2027-W20", "12.5").status() == status
    }

    expect forecast(admin(), "chair", "2027-W20", "12.5").status() == 403
  })
}

test "a batch with a bad line is refused, and the reply says which" {
  with_catalog(() => {
    stat = add_account("stat", "model")
    good = `{"product":"chair","market":"SE","week":"2027-W20","units":1}`
    for (bad, field) in [
      (good, "forecasts[1]"),
      (good.replace("chair", "throne"), "forecasts[1].product"),
      (good.replace("SE", "se"), "forecasts[1].market"),
      (good.replace("W20", "W53"), "forecasts[1].week"),
      (good.replace(":1", ":-1"), "forecasts[1].units"),
      (good.replace(":1", ":1.005"), "forecasts[1].units"),
      (good.replace(":1", `:1,"received_at":"2020-01-01T00:00:00Z"`), "forecasts[1].received_at"),
    ] {
      reply = stat.post("/forecasts", `{"forecasts":[` + "{good},{bad}]}")
      expect reply.status() == 400 and reply.text_at("field") == field
    }

    expect stat.post("/forecasts", `{"forecasts":[]}`).status() == 400
    expect forecast(stat, "chair", "2027-W20", "1").int_at("batch") == 1
  })
}

test "setting the machine's clock back doesn't backdate a forecast" {
  with_catalog(() => {
    stat = add_account("stat", "model")
    first = forecast(stat, "chair", "2027-W20", "1").text_at("received_at")
    expect first.starts_with("2027-03-01T09:00")

    move_clock(-48h)
    expect forecast(stat, "desk", "2027-W21", "1").text_at("received_at") == first

    wait(72h)
    expect forecast(stat, "desk", "2027-W21", "1").text_at("received_at").starts_with("2027-03-02")
  })
}

test "every version is kept, and the one that stood at a deadline is marked" {
  with_catalog(() => {
    (stat, ann) = (add_account("stat", "model"), add_account("ann", "planner"))
    _ = forecast(stat, "chair", "2027-W12", "10")
    _ = forecast(ann, "chair", "2027-W12", "15")
    _ = forecast(stat, "chair", "2027-W12", "11.25")
    _ = forecast(stat, "chair", "2027-W13", "99")
    _ = forecast(stat, "sofa", "2027-W12", "99")
    move_clock(24h * 7)
    _ = forecast(stat, "chair", "2027-W12", "14")
    power_loss()
    start([])

    path = "/forecasts?product=chair&market=SE&week=2027-W12"
    listed = json.decode<ForecastList>(ann.get("{path}&deadline=oak").body)
    expect "{listed.cutoff else panic("there's a deadline")}".starts_with("2027-03-08T00:00:00")
    expect listed.forecasts.map(it => (it.source, it.units.text(), it.status)) == [
      ("stat", "10.00", :replaced),
      ("ann", "15.00", :stood),
      ("stat", "11.25", :stood),
      ("stat", "14.00", :late),
    ]

    expect ann.get(path).int_at("forecasts.size") == 4 and not ann.get(path).contains("status")
    expect ann.get("{path}&deadline=pine").text_at("error") == "unknown_deadline"
    expect ann.get(path.replace("SE", "DE")).int_at("forecasts.size") == 0
  })
}

test "an idempotency key outlasts a restart, and belongs to one sender and one request" {
  with_timber(team => {
    go_to(sent_at)
    ann = team.ann.with_header("idempotency-key", "monday")
    expect send(ann, 30) == 1

    _ = send_sigterm()
    start([])
    expect send(ann, 30) == 1
    changed = forecast(ann, "oslo", "2030-W01", "40")
    expect changed.status() == 409 and changed.text_at("error") == "key_reused"
    expect send(team.bo.with_header("idempotency-key", "monday"), 30) == 2

    listed = admin().get("/forecasts?product=oslo&market=SE&week=2030-W01")
    expect json.decode<ForecastList>(listed.body).forecasts
        .map(it => (it.batch, it.source, it.units))
      == [(1, "ann", 30), (2, "bo", 30)]
  })
}
