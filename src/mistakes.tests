// A request is refused if the service would otherwise ignore a part of it.
import server/scenarios { Reply, anonymous }
import ./scenes { admin, forecast_all }
import ./timber { ask, go_to, run_of, sent_at, with_timber }

with scenarios

const scores = "deadline=timber&model=stat&baseline=none&from=2030-W01&to=2030-W04"
const one_week = "product=oslo&market=SE&week=2030-W01"

fn expect_unknown(reply: Reply, name: Str) {
  expect reply.status() == 400
  expect (reply.text_at("error"), reply.text_at("field")) == ("unknown_parameter", name)
}

// What became of the first forecast for each week of the order.
fn statuses() -> List<Text> {
  ["W01", "W02", "W03", "W04"].map(week => {
    listed = admin().get("/forecasts?{one_week.replace("W01", week)}&deadline=timber")
    listed.text_at("forecasts.0.status")
  })
}

test "asking to withdraw part of a batch withdraws none of it" {
  with_timber(team => {
    go_to(sent_at)
    forecast_all(team.stat, run_of([10; 4]))

    reply = team.stat.post("/batches/1/withdraw", `{"weeks":["2030-W01"]}`)
    expect reply.status() == 400 and reply.text_at("error") == "unexpected_body"
    expect_unknown(team.stat.post("/batches/1/withdraw?week=2030-W01", ""), "week")
    expect statuses().all(status => status == "stood")

    expect team.stat.post("/batches/1/withdraw", `{}`).status() == 200
    expect statuses().all(status => status == "withdrawn")
  })
}

test "a misspelled filter is refused, once the caller is known" {
  with_timber(_ => {
    for (path, name, value) in [
      ("/scoreboard?{scores}", "markets", "SE"),
      ("/scoreboard?{scores}", "Market", "SE"),
      ("/orders?{scores}", "markets", "SE"),
      ("/orders?{scores}", "Market", "SE"),
      ("/forecasts?{one_week}", "deadlines", "timber"),
    ] {
      expect_unknown(admin().get("{path}&{name}={value}"), name)
      expect anonymous().get("{path}&{name}={value}").status() == 401
    }

    expect ask("/orders", options: "&depth=2").status() == 200
    expect anonymous().get("/healthz?probe=1").status() == 200
  })
}
