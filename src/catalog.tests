import server/scenarios { anonymous }
import ./scenes { admin, with_server }

with scenarios

test "the admin names a market" {
  with_server(() => {
    expect admin().put("/markets/SE", `{"name":"Sweden"}`).body == `{"id":"SE","name":"Sweden"}`
    expect admin().put("/markets/SE", `{"name":""}`).status() == 400
    expect admin().put("/markets/S%20E", `{"name":"Sweden"}`).status() == 404
    expect anonymous().put("/markets/SE", `{"name":"Sweden"}`).status() == 401
  })
}
