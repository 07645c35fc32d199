// The route that scores forecasts.
import json { Json }
import server/http { Request, Response, SignedIn }
import server/verbs { Verbs }
import ./board { Row }
import ./query { Only }
import ./selection { Layout, Wanted }
import ./state { database }

pub fn add_routes(edit router: http.Router<Text>) {
  router.with(selection.limits, group => group.read("GET /scoreboard", show))
}

data Scoreboard is Json { rows: List<Row> }

fn show(
  _: SignedIn<Text>,
  request: Request,
  _: Only<Wanted, Layout>,
  wanted: Wanted,
  layout: Layout,
) -> Response {
  database.read(request, state => {
    contest = selection.contest_for(state, wanted)
    products = selection.entries(state, wanted, layout.depth)
    rows = board.rows(state, contest, products, selection.markets(state, wanted))

    // A large reply is written inside the read, where it shares the core and can end in a 507.
    http.json_of(200, Scoreboard { rows })
  })
}
