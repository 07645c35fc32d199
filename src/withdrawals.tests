import server/scenarios { Reply, TestClient, anonymous, kill, move_clock, start }
import ./scenes { add_account, admin, forecast, sell, take_back }
import ./state { Issue }
import ./timber { go_to, with_timber }

with scenarios

// A month before the first cutoff.
const sent_at = "2029-09-03T00:00:00.000Z"

// Forecasts oslo's first week of 2030, and returns the batch.
fn send(client: TestClient, units: Int) -> Int {
  forecast(client, "oslo", "2030-W01", "{units}").int_at("batch")
}

fn refusal(reply: Reply) -> (Int, Text) { (reply.status(), reply.text_at("error")) }

fn listed(options: Str = "&deadline=weekly") -> Reply {
  admin().get("/forecasts?product=oslo&market=SE&week=2030-W01{options}")
}

fn statuses() -> List<Text> {
  list = listed()
  List.filled_by(list.int_at("forecasts.size"), at => list.text_at("forecasts.{at}.status"))
}

test "only its sender can withdraw a batch" {
  with_timber(team => {
    go_to(sent_at)
    batch = send(team.ann, 30)
    for other in [team.bo, team.stat] {
      expect refusal(take_back(other, batch)) == (403, "not_your_batch")
    }

    for other in [add_account("boss", "manager"), team.erp, admin()] {
      expect take_back(other, batch).status() == 403
    }

    expect take_back(anonymous(), batch).status() == 401
    expect statuses() == ["stood"]

    expect take_back(team.ann, batch).body == "\{\"batch\":{batch},\"withdrawn_at\":\"{sent_at}\"}"
    expect refusal(take_back(team.bo, batch)) == (403, "not_your_batch")
  })
}

test "a number that isn't a forecast batch's is unknown" {
  with_timber(team => {
    go_to(sent_at)
    _ = send(team.ann, 30)
    sales = sell(team.erp, "oslo", "2029-W30", 5).int_at("batch")
    for number in ["999999", "{sales}", "{sales + 1}", "0", "-1", "9".repeat(30), "first"] {
      expect refusal(team.ann.post("/batches/{number}/withdraw", "")) == (404, "unknown_batch")
    }
  })
}

test "a batch that was saved without its sender is unknown" {
  var state = State()
  (batch, now) = state.stamp_batch(Moment.epoch())
  old_issue = Issue { source: "ann", is_adjustment: true, received_at: now, points: [] }
  state.forecasts.insert(("oslo", "SE", 0, batch), old_issue)
  expect withdraw(edit state, batch, "ann", now) fails error.Error { status: 404, .. }
}

test "a withdrawal outlasts a restart, and a retry of the post doesn't undo it" {
  with_timber(team => {
    go_to(sent_at)
    keyed = team.ann.with_header("idempotency-key", "monday")
    receipt = forecast(keyed, "oslo", "2030-W01", "30")
    first = take_back(team.ann, receipt.int_at("batch"))

    move_clock(1h)
    kill()
    start([])
    again = take_back(team.ann, receipt.int_at("batch"))
    expect again.status() == 200 and again.body == first.body
    expect forecast(keyed, "oslo", "2030-W01", "30").body == receipt.body
    expect listed().int_at("forecasts.size") == 1
  })
}

test "a withdrawal is dated as a batch is, even if the clock is set back, and takes no number" {
  with_timber(team => {
    go_to(sent_at)
    (first, second) = (send(team.ann, 30), send(team.ann, 40))
    move_clock(-48h)
    expect take_back(team.ann, first).text_at("withdrawn_at") == sent_at

    go_to("2029-09-10T00:00:00Z")
    withdrawn_at = take_back(team.ann, second).text_at("withdrawn_at")
    expect withdrawn_at == "2029-09-10T00:00:00.000Z"

    move_clock(-48h)
    receipt = forecast(team.bo, "oslo", "2030-W01", "5")
    expect receipt.text_at("received_at") == withdrawn_at and receipt.int_at("batch") == second + 1
  })
}
