// The routes for what's sold, and where.
import json { Json }
import server/http { Request, Response }
import server/verbs { Verbs }
import ./access { Admin }
import ./state { database, Id, Label, Market }

pub fn add_routes(edit router: http.Router<Text>) { router.write("PUT /markets/:id", put_market) }

data MarketBody is Json { name: Label }
data MarketView is Json { id: Text, name: Text }

fn put_market(admin: Admin, request: Request, id: Id, body: MarketBody) -> Response {
  database.write(request, admin.caller, (state, _) => {
    state.markets.put(id, Market { name: body.name })
    http.json_of(200, MarketView { id, name: body.name })
  })
}
