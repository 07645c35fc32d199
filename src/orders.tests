import server/scenarios { Reply }
import ./scenes { Team, add_deadline, admin, forecast_all, set_up, top_orders }
import ./timber { ask, per_week, play_two_products, report, with_timber }

with scenarios

fn play_three_orders(team: Team) {
  forecast_all(team.stat, per_week([10; 4], from: 5))
  forecast_all(team.ann, per_week([20], from: 5))
  play_two_products(team)
  report(team.erp, per_week([15; 4], from: 5))
}

fn read(reply: Reply) -> OrderList { json.decode<OrderList>(reply.body) }
fn OrderList.names(self) -> List<Text> { @orders.map(order => "{order.product} {order.from}") }

test "the adjusted plan's largest miss comes first" {
  with_timber(team => {
    play_three_orders(team)
    reply = ask("/orders", "W08")
    expect reply.json_at("orders.0")
      == `{"product":"oslo","from":"2030-W05","to":"2030-W08","cutoff":"2029-11-02T16:00:00.000Z",`
        + `"weeks":{"scored":4,"out_of_stock":0,"awaiting_sales":0,"incomplete":0},`
        + `"sold":60,"value_added":10.00,"scores":[`
        + `{"name":"stat","kind":"account","forecast":40.00,"miss":-20.00},`
        + `{"name":"stat","kind":"adjusted","forecast":50.00,"miss":-10.00}]}`

    shown = read(reply)
    expect shown.total == 3
    expect shown.names() == ["oslo 2030-W05", "bergen 2030-W01", "oslo 2030-W01"]
    expect shown.orders[1..].map(
      it => (it.weeks.scored, it.sold, it.scores[1].miss, it.value_added)
    ) == [(4, 44, -4, 0), (8, 76, 4, 0)]
  })
}

test "orders can be paged, and sorted by the value added" {
  with_timber(team => {
    play_three_orders(team)
    for (options, names) in [
      ("&limit=1&offset=1", "bergen 2030-W01"),
      ("&sort=error&limit=1000&offset=2", "oslo 2030-W01"),
      ("&offset=3", ""),
      ("&offset=9223372036854775807", ""),
      ("&sort=value_added", "bergen 2030-W01, oslo 2030-W01, oslo 2030-W05"),
    ] {
      shown = read(ask("/orders", "W08", options))
      expect shown.total == 3 and shown.names().join(", ") == names
    }
  })
}

test "the pages of the list add up to the scoreboard's top row" {
  options = each("", "&market=SE", "&group=seating", "&product=bergen")
  with_timber(team => {
    play_three_orders(team)
    top = top_orders(ask("/scoreboard", "W08", options))
    all = [0, 2].flat_map(at => read(ask("/orders", "W08", "{options}&limit=2&offset={at}")).orders)
    expect all.size == top.scored and all.sum(it => it.sold) == top.sold
    expect all.sum(it => it.value_added) == top.adjustments.overall.value_added
    for at, score in top.scores {
      expect all.sum(it => max(it.scores[at].miss, 0)) == score.surplus
      expect all.sum(it => max(-it.scores[at].miss, 0)) == score.shortfall
    }
  })
}

test "ties go by the earlier order and then by ASCII, and a page has 50 orders" {
  ids = ["-", "10", "9", "Zed", "_", "a"]
  with_timber(team => {
    for id in ids { set_up("/products/{id}", `{"name":"A chair","group":""}`) }
    forecast_all(team.stat, ids.flat_map(id => per_week([10; 36], product: id)))
    report(
      team.erp,
      ids.flat_map(id => per_week([if id == "9" { 9 } else { 11 }; 36], product: id)),
    )

    shown = read(ask("/orders", "W36"))
    expect shown.total == 54
    expect shown.names()
      == List.filled_by(50, at => "{ids[at % 6]} 2030-W{(at / 6 * 4 + 1).zero_pad(2)}")
  })
}

test "the list needs a deadline with orders, and a page that makes sense" {
  with_timber(_ => {
    weekly = ask("/orders", deadline: "weekly")
    expect (weekly.status(), weekly.text_at("error"), weekly.text_at("field"))
      == (400, "no_orders", "deadline")

    for option in [
      "sort=bias", "sort=", "limit=0", "limit=1001", "limit=", "offset=-1", "offset=1.5",
    ] {
      reply = ask("/orders", options: "&{option}")
      expect reply.status() == 400 and reply.text_at("field") == option.cut('=').0
    }

    expect ask("/orders", options: "&depth=99").body == `{"total":0,"orders":[]}`
  })
}

test "the list refuses what the scoreboard does, in the same words" {
  query = "deadline=timber&model=stat&from=2030-W01&to=2030-W04"
  with_timber(_ => {
    add_deadline("long", 337, order_weeks: 4, first_week: "2030-W01")
    for wrong in [
      query.replace("timber", "pine"),
      query.replace("timber", "long&baseline=last_year"),
      query.replace("stat", "ann"),
      query.replace("2030-W04", "2029-W52"),
      query.replace("2030-W04", "2036-W03"),
      "{query}&rival=erp",
      "{query}&baseline=guess",
      "{query}&market=FR",
      "{query}&group=seat",
      "{query}&group=tables&product=chair",
      "{query}&product=throne",
    ] {
      reply = admin().get("/orders?{wrong}")
      expect reply.status() == 400 and reply.body == admin().get("/scoreboard?{wrong}").body
    }
  })
}
