import server/scenarios
import ./scenes { add_account, admin, with_server }

with scenarios

test "a deadline can be sent again, but not moved" {
  with_server(() => {
    for _ in 0..2 {
      expect admin().put("/deadlines/oak", `{"lead_days":87,"at":"16:30"}`).status() == 200
    }

    expect admin().put("/deadlines/oak", `{"lead_days":87,"at":"16:31"}`).status() == 409
    expect admin().put("/deadlines/oak", `{"lead_days":7,"at":"16:30"}`).status() == 409
    expect admin().get("/deadlines").json_at("deadlines")
      == `[{"id":"oak","lead_days":87,"at":"16:30:00"}]`
  })
}

test "a deadline comes before its week, and only the admin sets one" {
  with_server(() => {
    expect admin().put("/deadlines/oak", `{"lead_days":0}`).status() == 400
    expect add_account("ann", "planner").put("/deadlines/oak", `{"lead_days":1}`).status() == 403
  })
}

test "a deadline's orders are shown, and can't be changed, added or dropped" {
  weekly = `{"lead_days":87,"at":"16:00"}`
  timber = `{"lead_days":87,"at":"16:00","order_weeks":4,"first_week":"2030-W01"}`
  shown = `{"id":"timber","lead_days":87,"at":"16:00:00","order_weeks":4,"first_week":"2030-W01"}`
  with_server(() => {
    expect admin().put("/deadlines/oak", weekly).status() == 200
    for _ in 0..2 {
      reply = admin().put("/deadlines/timber", timber)
      expect reply.status() == 200 and reply.body == shown
    }

    for reply in [
      admin().put("/deadlines/timber", timber.replace("W01", "W05")),
      admin().put("/deadlines/timber", timber.replace(":4", ":2")),
      admin().put("/deadlines/timber", weekly),
      admin().put("/deadlines/oak", timber),
      admin().put("/deadlines/oak", timber.replace(":4", ":1")),
    ] {
      expect reply.status() == 409 and reply.text_at("error") == "deadline_fixed"
    }

    expect admin().get("/deadlines").json_at("deadlines")
      == `[{"id":"oak","lead_days":87,"at":"16:00:00"},` + "{shown}]"
  })
}

test "orders need both a first week and a length of 1 to 26 weeks" {
  with_server(() => {
    for (fields, wrong) in [
      (`"order_weeks":0,"first_week":"2030-W01"`, "order_weeks"),
      (`"order_weeks":27,"first_week":"2030-W01"`, "order_weeks"),
      (`"first_week":"2030-W01"`, "order_weeks"),
      (`"order_weeks":4`, "first_week"),
      (`"order_weeks":4,"first_week":null`, "first_week"),
      (`"order_weeks":4,"first_week":"2030-W53"`, "first_week"),
    ] {
      reply = admin().put("/deadlines/timber", `{"lead_days":87,` + "{fields}}")
      expect reply.status() == 400 and reply.text_at("field") == wrong
    }
  })
}
