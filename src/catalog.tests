import server/scenarios { anonymous }
import ./scenes { add_account, admin, with_server }

with scenarios

test "the admin names a market" {
  with_server(() => {
    expect admin().put("/markets/SE", `{"name":"Sweden"}`).body == `{"id":"SE","name":"Sweden"}`
    expect admin().get("/markets").json_at("markets") == `[{"id":"SE","name":"Sweden"}]`
    expect admin().put("/markets/SE", `{"name":""}`).status() == 400
    expect admin().put("/markets/S%20E", `{"name":"Sweden"}`).status() == 404
    expect anonymous().put("/markets/SE", `{"name":"Sweden"}`).status() == 401
  })
}

test "products are listed in pages, each in the group that it was last put in" {
  with_server(() => {
    for (id, group) in [("stool", "seating"), ("desk", "tables"), ("stool", "seating/stools")] {
      body =
        json.encode(ProductBody { name: "A {id}", group: Group.of(group) else panic("a group") })
      expect admin().put("/products/{id}", body).status() == 200
    }

    manager = add_account("mia", "manager")
    first = manager.get("/products?limit=1")
    expect first.json_at("products") == `[{"id":"desk","name":"A desk","group":"tables"}]`
    second = manager.get("/products?limit=1&from={first.text_at("next")}")
    expect second.text_at("products.0.group") == "seating/stools"

    expect admin().put("/products/bed", `{"name":"Bed","group":"beds//"}`).status() == 400
    expect manager.put("/products/bed", `{"name":"Bed","group":"beds"}`).status() == 403
  })
}
