// The routes for ordering deadlines.
import error
import json { Json }
import time
import server/http { Request, Response, SignedIn }
import server/verbs { Verbs }
import ./access { Admin }
import ./deadline { Deadline, LeadDays, OrderWeeks, Schedule }
import ./id { Id }
import ./query { NoQuery }
import ./refusal { bad_field }
import ./state { database, State }
import ./week { Week }

pub fn add_routes(edit router: http.Router<Text>) {
  router.read("GET /deadlines", list)
  router.write("PUT /deadlines/:id", put)
}

// Returns the deadline that a request names in its field `deadline`.
pub fn find(state: State, id: Str) -> Deadline {
  state.deadlines.get(id)
    else fail bad_field("deadline", "There's no such deadline.", code: "unknown_deadline")
}

const midnight = time.TimeOfDay { hour: 0, minute: 0, second: 0, ms: 0 }

data DeadlineBody is Json {
  lead_days: LeadDays,
  at: time.TimeOfDay = midnight,
  order_weeks: OrderWeeks?,
  first_week: Week?,
}

fn DeadlineBody.orders(self) -> Schedule? {
  if @order_weeks is none and @first_week is none { return none }
  Schedule {
    weeks: error.check_field("order_weeks", @order_weeks, "is needed with first_week"),
    first_week: error.check_field("first_week", @first_week, "is needed with order_weeks").number,
  }
}

data DeadlineView is Json {
  id: Text,
  lead_days: Int,
  at: time.TimeOfDay,
  order_weeks: Int?,
  first_week: Week?,
}

data DeadlineList is Json { deadlines: List<DeadlineView> }

fn view(id: Str, deadline: Deadline) -> DeadlineView {
  DeadlineView {
    id,
    lead_days: deadline.lead_days,
    at: deadline.at,
    order_weeks: deadline.orders?.weeks,
    first_week: deadline.orders.map(orders => Week { number: orders.first_week }),
  }
}

fn list(_: SignedIn<Text>, request: Request, _: NoQuery) -> DeadlineList {
  database.read(request, state => {
    DeadlineList { deadlines: state.deadlines.all().to_list().map(((id, row)) => view(id, row)) }
  })
}

fn put(admin: Admin, request: Request, _: NoQuery, id: Id, body: DeadlineBody) -> Response {
  deadline = Deadline { lead_days: body.lead_days, at: body.at, orders: body.orders() }
  database.write(request, admin.caller, (state, _) => {
    if state.deadlines.get(id) is some(existing) and existing != deadline {
      fail error.conflict(
        "A deadline never moves. Add one with another id.",
        code: "deadline_fixed",
      )
    }

    state.deadlines.put(id, deadline)
    http.json_of(200, view(id, deadline))
  })
}
