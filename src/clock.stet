// The route that recovers from a machine clock that ran fast. Times of arrival never go back by
// themselves, so after one batch that's dated years ahead, every forecast would be late for good.
import server/http { Request, Response }
import server/verbs { Verbs }
import ./access { Admin }
import ./state { database }

pub fn add_routes(edit router: http.Router<Text>) { router.write("POST /clock/reset", reset) }

fn reset(admin: Admin, request: Request) -> Response {
  database.write(request, admin.caller, (state, tx) => {
    state.reset_stamps(tx.now)
    http.empty(204)
  })
}
