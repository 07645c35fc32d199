// A request is refused if the service would otherwise ignore a part of it.
import server/scenarios { Reply, anonymous, served_routes }
import ./scenes { add_account, add_deadline, admin, forecast_all, go_to }
import ./timber { ask, per_week, send, sent_at, with_timber }

with scenarios

const scores = "deadline=timber&model=stat&baseline=none&from=2030-W01&to=2030-W04"
const one_week = "product=oslo&market=SE&week=2030-W01"

fn expect_unknown(reply: Reply, name: Str) {
  expect reply.status() == 400
  expect (reply.text_at("error"), reply.text_at("field")) == ("unknown_parameter", name)
}

// What became of the first forecast for each week of the order.
fn statuses() -> List<Text> {
  ["W01", "W02", "W03", "W04"].map(week => {
    listed = admin().get("/forecasts?{one_week.replace("W01", week)}&deadline=timber")
    listed.text_at("forecasts.0.status")
  })
}

test "asking to withdraw part of a batch withdraws none of it" {
  with_timber(team => {
    go_to(sent_at)
    forecast_all(team.stat, per_week([10; 4]))

    reply = team.stat.post("/batches/1/withdraw", `{"weeks":["2030-W01"]}`)
    expect reply.status() == 400 and reply.text_at("error") == "unexpected_body"
    expect_unknown(team.stat.post("/batches/1/withdraw?week=2030-W01", ""), "week")
    expect statuses().all(status => status == "stood")

    expect team.stat.post("/batches/1/withdraw", `{}`).status() == 200
    expect statuses().all(status => status == "withdrawn")
  })
}

test "a misspelled filter is refused, once the caller is known" {
  with_timber(_ => {
    for (path, name, value) in [
      ("/scoreboard?{scores}", "markets", "SE"),
      ("/scoreboard?{scores}", "Market", "SE"),
      ("/orders?{scores}", "markets", "SE"),
      ("/orders?{scores}", "Market", "SE"),
      ("/forecasts?{one_week}", "deadlines", "timber"),
    ] {
      expect_unknown(admin().get("{path}&{name}={value}"), name)
      expect anonymous().get("{path}&{name}={value}").status() == 401
    }

    expect ask("/orders", options: "&depth=2").status() == 200
    expect anonymous().get("/healthz?probe=1").status() == 200
  })
}

// As README.md gives them. A route that isn't listed takes none.
table parameters_of(route: Str) -> Str {
  "GET /products"   => "from limit"
  "GET /sales"      => "product market week"
  "GET /forecasts"  => "product market week deadline"
  "GET /scoreboard" => "deadline from to model rival baseline group depth product market"
  "GET /orders"     => "deadline from to model rival baseline group depth product market sort limit offset"
  else              => ""
}

// The method and a path for each route that needs a key, including any that's added later.
fn keyed_routes() -> List<(Text, Text)> {
  served_routes()
    .filter(((_, pattern)) => pattern != "/healthz")
    .map(((method, pattern)) => (copy method, pattern.replace(":id", "x").replace(":batch", "1")))
}

test "every route refuses exactly the parameters that it doesn't take, after the key and the role" {
  set_time_limit(2m)
  with_timber(team => {
    names = "{parameters_of("GET /orders")} week id batch Market markets marke rival[]"
    callers = [anonymous(), admin(), team.stat, team.erp, add_account("boss", "manager")]
    expect keyed_routes().size >= 18
    for (method, path) in keyed_routes() {
      taken = parameters_of("{method} {path}").words().list()
      for caller in callers {
        usual = caller.call(method, path, "")
        if usual.status() is 401 | 403 {
          expect caller.call(method, "{path}?stray=1", "").body == usual.body
          continue
        }

        for name in names.words() {
          reply = caller.call(method, "{path}?{name}=1&last=1", "")
          expect_unknown(reply, if taken.has(name) { "last" } else { name })
        }
      }
    }
  })
}

test "a parameter goes by its decoded name, even if it has no value" {
  with_timber(_ => {
    for (options, name) in [
      ("&markets", "markets"),
      ("&markets=", "markets"),
      ("&%4Darket=SE", "Market"),
      ("&market+=SE", "market "),
    ] {
      expect_unknown(ask("/scoreboard", options: options), name)
    }

    expect ask("/scoreboard", options: "&=SE").text_at("error") == "unknown_parameter"
    expect ask("/scoreboard", options: "&%6Darket=FR").text_at("error") == "unknown_market"
    expect ask("/scoreboard", options: "&&").status() == 200
    expect admin().get("/markets?").status() == 200
  })
}

test "a batch is withdrawn exactly when the body is empty or an empty object" {
  opening = each("", " ", "\{", "[", `{"weeks":[]`, `{"":null`, "null", "weeks=2030-W01")
  ending = each("", "}", " }\n", "]", "}}")
  with_timber(team => {
    go_to(sent_at)
    forecast_all(team.stat, per_week([10; 4]))
    body = "{opening}{ending}"
    reply = team.stat.post("/batches/1/withdraw", body)
    if body == "" or body == `{}` or body == "\{ }\n" {
      expect reply.status() == 200 and statuses().all(status => status == "withdrawn")
    } else {
      expect reply.status() == 400 and reply.text_at("error") == "unexpected_body"
      expect statuses().all(status => status == "stood")
    }
  })
}

test "a withdrawal's body is refused after its role and its query, and before its batch" {
  body = `{"weeks":[]}`
  with_timber(team => {
    go_to(sent_at)
    expect send(team.ann, 30) == 1
    for batch in ["1", "999", "first"] {
      reply = team.bo.post("/batches/{batch}/withdraw", body)
      expect reply.status() == 400 and reply.text_at("error") == "unexpected_body"
    }

    expect_unknown(team.bo.post("/batches/1/withdraw?all=1", body), "all")
    reply = team.erp.post("/batches/1/withdraw?all=1", body)
    expect reply.status() == 403 and reply.text_at("error") == "forbidden"
    listed = admin().get("/forecasts?{one_week}&deadline=timber")
    expect listed.text_at("forecasts.0.status") == "stood"
  })
}

test "the faults in a request for scores are reported in a fixed order" {
  route = each("/scoreboard", "/orders")
  with_timber(_ => {
    add_deadline("long", 337, order_weeks: 4, first_week: "2030-W01")
    var query = "deadline=pine&model=ann&baseline=last_year&from=2030-W01&to=2029-W52"
      + "&product=throne&market=FR"

    // Each fault is mended once it has been reported.
    for (code, field, wrong, mended) in [
      ("bad_request", "to", "2029-W52", "2030-W03"),
      ("unknown_model", "model", "ann", "stat"),
      ("unknown_deadline", "deadline", "pine", "long"),
      ("baseline_unavailable", "baseline", "last_year", "none"),
      ("partial_order", "to", "2030-W03", "2030-W04"),
      ("unknown_product", "product", "throne", "oslo"),
      ("unknown_market", "market", "FR", "SE"),
    ] {
      reply = admin().get("{route}?{query}")
      expect (reply.status(), reply.text_at("error"), reply.text_at("field")) == (400, code, field)
      query = query.replace("{field}={wrong}", "{field}={mended}")
    }

    expect admin().get("{route}?{query}").status() == 200
  })
}
