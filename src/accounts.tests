import server/scenarios { anonymous }
import ./scenes { add_account, admin, holder_of, with_server }

with scenarios

test "an account signs in with its key, and isn't an admin" {
  with_server(() => {
    for role in Role.all {
      client = add_account(role.name, role.name)
      expect client.get("/accounts")
        .contains(json.encode(AccountView { name: role.name, role, has_key: true }))

      expect client.post("/accounts", `{"name":"eve","role":"sales"}`).status() == 403
      expect client.post("/accounts/manager/key", "").status() == 403
      expect client.delete("/accounts/manager/key").status() == 403
    }

    expect anonymous().get("/accounts").status() == 401
    expect anonymous().with_header("authorization", "Bearer guess").get("/accounts").status() == 401
  })
}

test "a key stops working once it's replaced or revoked, and the name stays taken" {
  with_server(() => {
    first = add_account("ann", "planner")
    second = holder_of(admin().post("/accounts/ann/key", ""))
    expect first.get("/accounts").status() == 401
    expect second.get("/accounts").status() == 200

    expect admin().delete("/accounts/ann/key").status() == 204
    expect second.get("/accounts").status() == 401
    expect admin().post("/accounts", `{"name":"ann","role":"model"}`).status() == 409
    expect admin().delete("/accounts/bo/key").status() == 404
  })
}

test "no account can have the admin's id or role" {
  with_server(() => {
    expect admin().post("/accounts", `{"name":"ADMIN_TOKEN","role":"model"}`).status() == 400
    expect admin().post("/accounts", `{"name":"eve","role":"admin"}`).status() == 400
  })
}
