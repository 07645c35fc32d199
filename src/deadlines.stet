// The routes for ordering deadlines.
import error
import json { Json }
import time
import server/http { Request, Response, SignedIn }
import server/verbs { Verbs }
import ./access { Admin }
import ./deadline { Deadline, LeadDays }
import ./id { Id }
import ./state { database, State }

pub fn add_routes(edit router: http.Router<Text>) {
  router.read("GET /deadlines", list)
  router.write("PUT /deadlines/:id", put)
}

// Returns the deadline that a request names in its field `deadline`.
pub fn find(state: State, id: Str) -> Deadline {
  state.deadlines.get(id) else {
    refusal = error.bad_request("There's no such deadline.", code: "unknown_deadline")
    fail error.with_field(refusal, "deadline")
  }
}

const midnight = time.TimeOfDay { hour: 0, minute: 0, second: 0, ms: 0 }

data DeadlineBody is Json { lead_days: LeadDays, at: time.TimeOfDay = midnight }
data DeadlineView is Json { id: Text, lead_days: Int, at: time.TimeOfDay }
data DeadlineList is Json { deadlines: List<DeadlineView> }

fn view(id: Str, deadline: Deadline) -> DeadlineView {
  DeadlineView { id, lead_days: deadline.lead_days, at: deadline.at }
}

fn list(_: SignedIn<Text>, request: Request) -> DeadlineList {
  database.read(request, state => {
    DeadlineList { deadlines: state.deadlines.all().to_list().map(((id, row)) => view(id, row)) }
  })
}

fn put(admin: Admin, request: Request, id: Id, body: DeadlineBody) -> Response {
  deadline = Deadline { lead_days: body.lead_days, at: body.at }
  database.write(request, admin.caller, (state, _) => {
    if state.deadlines.get(id) is some(existing) and existing != deadline {
      fail error.conflict(
        "A deadline never moves. Add one with another id.",
        code: "deadline_fixed",
      )
    }

    state.deadlines.put(id, deadline)
    http.json_of(200, view(id, deadline))
  })
}
