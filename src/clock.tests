import server/scenarios { TestClient, move_clock }
import ./scenes { add_account, admin, forecast, sell, with_catalog }

with scenarios

// The date that a forecast would be given if it were posted now.
fn date_given(model: TestClient) -> Text {
  forecast(model, "chair", "2027-W20", "1").text_at("received_at").first_bytes(10)
}

test "the admin can recover from a clock that ran years fast" {
  with_catalog(() => {
    stat = add_account("stat", "model")
    move_clock(24h * 3_653)
    expect date_given(stat) == "2037-03-01"
    move_clock(-24h * 3_653)
    expect stat.post("/clock/reset", "").status() == 403
    expect date_given(stat) == "2037-03-01"

    expect admin().post("/clock/reset", "").status() == 204
    expect date_given(stat) == "2027-03-01"
  })
}

test "a reset can't reopen a week whose sales are in" {
  with_catalog(() => {
    _ = sell(add_account("erp", "sales"), "desk", "2027-W07", 5)
    move_clock(-24h * 100)
    expect admin().post("/clock/reset", "").status() == 204
    expect date_given(add_account("stat", "model")) == "2027-02-22"
  })
}

test "a reset doesn't report success while a fast clock's sales still make forecasts late" {
  with_catalog(() => {
    move_clock(24h * 3_653)
    expect sell(add_account("erp", "sales"), "desk", "2037-W07", 5).status() == 201
    move_clock(-24h * 3_653)

    reply = admin().post("/clock/reset", "")
    expect date_given(add_account("stat", "model")) == "2037-02-16"
    expect reply.status() == 202
  })
}
