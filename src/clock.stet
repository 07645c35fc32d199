// The route that recovers from a machine clock that ran fast. Times of arrival never go back by
// themselves, so after one batch that's dated years ahead, every forecast would be late for good.
import json { Json }
import server/http { Request, Response }
import server/verbs { Verbs }
import ./access { Admin }
import ./query { NoQuery }
import ./state { database }

pub fn add_routes(edit router: http.Router<Text>) { router.write("POST /clock/reset", reset) }

// A week that has sales is never reopened, so batches are dated at its end until the clock is
// there.
data Held is Json { held_until: Moment }

fn reset(admin: Admin, request: Request, _: NoQuery) -> Response {
  database.write(request, admin.caller, (state, tx) => {
    state.reset_stamps(tx.now)
    if state.sold_through <= tx.now { return http.empty(204) }
    http.json_of(202, Held { held_until: state.sold_through })
  })
}
