// Helpers for scenes about orders of timber for 2030.
import server/scenarios { Reply, TestClient }
import ./plain_board { week_name }
import ./scenes {
  Amount, Team, add_deadline, add_team, admin, forecast, forecast_all, go_to, sell_all, set_up,
  with_catalog,
}
import ./units { Units }

// The deadline `timber` has orders of four weeks, and this is the cutoff for W01 to W04.
pub const first_cutoff = "2029-10-05T16:00:00.000Z"

// A month before that.
pub const sent_at = "2029-09-03T00:00:00.000Z"

pub fn with_timber(scene: fn(Team)) {
  with_catalog(() => {
    set_up("/products/oslo", `{"name":"Oslo","group":"seating"}`)
    set_up("/products/bergen", `{"name":"Bergen","group":"tables"}`)
    add_deadline("weekly", 87, at: "16:00")
    add_deadline("timber", 87, at: "16:00", order_weeks: 4, first_week: "2030-W01")

    scene(add_team())
  })
}

// An Amount counts its week from the scene's first.
const first_week_of_2030 = 148
expect week_name(first_week_of_2030) == "2030-W01"

// A line for each of `units`, week after week. `from` is a week of 2030, and 0 is the last of 2029.
pub fn per_week(
  units: [Units],
  from: Int = 1,
  product: Str = "oslo",
  market: Str = "SE",
) -> List<Amount> {
  List.filled_by(units.size, at => Amount {
    product,
    market,
    week: first_week_of_2030 + (from - 1) + at,
    units: units[at],
  })
}

// Forecasts oslo's first week of 2030, and returns the batch.
pub fn send(client: TestClient, units: Int) -> Int {
  forecast(client, "oslo", "2030-W01", "{units}").int_at("batch")
}

// Reports sales once the year is over.
pub fn report(erp: TestClient, sales: [Amount]) {
  go_to("2031-01-06T00:00:00Z")
  _ = sell_all(erp, sales)
}

// The model's order of oslo is 8 short in SE and 12 over in DE. Its order of bergen is 4 short.
pub fn play_two_products(team: Team) {
  forecast_all(team.stat, per_week([10; 4]) + per_week([10; 4], market: "DE"))
  forecast_all(team.stat, per_week([10; 4], product: "bergen"))
  report(
    team.erp,
    per_week([12; 4]) + per_week([7; 4], market: "DE") + per_week([11; 4], product: "bergen"),
  )
}

pub fn ask(route: Str, to: Str = "W04", options: Str = "", deadline: Str = "timber") -> Reply {
  span = "from=2030-W01&to=2030-{to}"
  admin().get("{route}?deadline={deadline}&model=stat&baseline=none&{span}{options}")
}
