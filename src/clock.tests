import server/scenarios { TestClient, move_clock }
import ./scenes { add_account, admin, forecast, sell, with_catalog }

with scenarios

// The date that a forecast would be given if it were posted now.
fn date_given(model: TestClient) -> Text {
  forecast(model, "chair", "2027-W20", "1").text_at("received_at").first_bytes(10)
}

test "the admin can recover from a clock that ran years fast" {
  with_catalog(() => {
    stat = add_account("stat", "model")
    move_clock(24h * 3_653)
    expect date_given(stat) == "2037-03-01"
    move_clock(-24h * 3_653)
    expect stat.post("/clock/reset", "").status() == 403
    expect date_given(stat) == "2037-03-01"

    expect admin().post("/clock/reset", "").status() == 204
    expect date_given(stat) == "2027-03-01"
  })
}

test "a reset can't reopen a week whose sales are in" {
  with_catalog(() => {
    _ = sell(add_account("erp", "sales"), "desk", "2027-W07", 5)
    move_clock(-24h * 100)
    expect admin().post("/clock/reset", "").status() == 202
    expect date_given(add_account("stat", "model")) == "2027-02-22"
  })
}

test "a reset doesn't report success while a fast clock's sales still make forecasts late" {
  with_catalog(() => {
    move_clock(24h * 3_653)
    expect sell(add_account("erp", "sales"), "desk", "2037-W07", 5).status() == 201
    move_clock(-24h * 3_653)

    reply = admin().post("/clock/reset", "")
    expect date_given(add_account("stat", "model")) == "2037-02-16"
    expect reply.status() == 202
  })
}

test "whatever was posted under a wrong clock, a reset says how the next batch will be dated" {
  (days_fast, last_ended) = each((0, "2027-W08"), (7, "2027-W09"), (3_653, "2037-W07"))
  (has_forecast, has_sales, days_slow) = (each(false, true), each(false, true), each(0, 100))
  with_catalog(() => {
    (stat, erp) = (add_account("stat", "model"), add_account("erp", "sales"))
    move_clock(24h * days_fast)
    if has_sales { expect sell(erp, "desk", last_ended, 5).status() == 201 }
    if has_forecast { _ = date_given(stat) }
    move_clock(-24h * (days_fast + days_slow))

    reply = admin().post("/clock/reset", "")
    dated = forecast(stat, "chair", "2027-W20", "1").text_at("received_at")
    if dated.starts_with(if days_slow == 0 { "2027-03-01T09" } else { "2026-11-21T09" }) {
      expect reply.status() == 204
    } else {
      expect reply.status() == 202 and reply.text_at("held_until") == dated
    }
  })
}
