import server/scenarios { move_clock }
import ./scenes { add_account, admin, sell, with_catalog }

with scenarios

test "only a sales system posts sales" {
  with_catalog(() => {
    for (role, status) in [("model", 403), ("planner", 403), ("sales", 201), ("manager", 403)] {
      expect sell(add_account(role, role), "chair", "2027-W08", 3).status() == status
    }

    expect sell(admin(), "chair", "2027-W08", 3).status() == 403
  })
}

test "a week's sales are taken once it has ended" {
  with_catalog(() => {
    erp = add_account("erp", "sales")
    move_clock(24h * 6 + 14h + 58m)
    expect sell(erp, "chair", "2027-W09", 3).text_at("error") == "week_not_over"
    move_clock(2m)
    expect sell(erp, "chair", "2027-W09", 3).status() == 201
  })
}

test "a correction is kept beside the report that it corrects" {
  with_catalog(() => {
    erp = add_account("erp", "sales")
    _ = sell(erp, "chair", "2027-W08", 0)
    _ = sell(erp, "chair", "2027-W07", 9)
    _ = sell(erp, "chair", "2027-W08", 2, out_of_stock: true)
    listed = json.decode<ReportList>(erp.get("/sales?product=chair&market=SE&week=2027-W08").body)
    expect listed.sales.map(it => (it.units, it.out_of_stock)) == [(0, false), (2, true)]
  })
}

test "a batch with a bad line saves nothing" {
  with_catalog(() => {
    erp = add_account("erp", "sales")
    good = `{"product":"chair","market":"SE","week":"2027-W08","units":1,"out_of_stock":false}`
    for (bad, field) in [
      (good, "sales[1]"),
      (good.replace("chair", "throne"), "sales[1].product"),
      (good.replace("W08", "W09"), "sales[1].week"),
      (good.replace(":1", ":-1"), "sales[1].units"),
      (good.replace(`,"out_of_stock":false`, ""), "sales[1].out_of_stock"),
    ] {
      reply = erp.post("/sales", `{"sales":[` + "{good},{bad}]}")
      expect reply.status() == 400 and reply.text_at("field") == field
    }

    expect erp.get("/sales?product=chair&market=SE&week=2027-W08").int_at("sales.size") == 0
  })
}
