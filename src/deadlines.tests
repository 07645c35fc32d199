import server/scenarios
import ./scenes { add_account, admin, with_server }

with scenarios

test "a deadline can be sent again, but not moved" {
  with_server(() => {
    for _ in 0..2 {
      expect admin().put("/deadlines/oak", `{"lead_days":87,"at":"16:30"}`).status() == 200
    }

    expect admin().put("/deadlines/oak", `{"lead_days":87,"at":"16:31"}`).status() == 409
    expect admin().put("/deadlines/oak", `{"lead_days":7,"at":"16:30"}`).status() == 409
    expect admin().get("/deadlines").json_at("deadlines")
      == `[{"id":"oak","lead_days":87,"at":"16:30:00"}]`
  })
}

test "a deadline comes before its week, and only the admin sets one" {
  with_server(() => {
    expect admin().put("/deadlines/oak", `{"lead_days":0}`).status() == 400
    expect add_account("ann", "planner").put("/deadlines/oak", `{"lead_days":1}`).status() == 403
  })
}
