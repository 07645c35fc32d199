// The routes for what's sold, and where.
import json { Json }
import server/http { Request, Response, SignedIn }
import server/verbs { Verbs }
import ./access { Admin }
import ./group { Group }
import ./id { Id }
import ./query { NoQuery, Only }
import ./refusal { bad_field }
import ./state { database, Label, Market, Product, State }

pub fn add_routes(edit router: http.Router<Text>) {
  router.read("GET /markets", list_markets)
  router.write("PUT /markets/:id", put_market)
  router.read("GET /products", list_products)
  router.write("PUT /products/:id", put_product)
}

// These two refuse an id that a request gave in `field`, unless it's in the catalog.
pub fn check_product(state: State, id: Str, field: Str) {
  if state.products.has(id) { return }
  fail bad_field(field, "There's no such product.", code: "unknown_product")
}

pub fn check_market(state: State, id: Str, field: Str) {
  if state.markets.has(id) { return }
  fail bad_field(field, "There's no such market.", code: "unknown_market")
}

data MarketBody is Json { name: Label }
data MarketView is Json { id: Text, name: Text }
data MarketList is Json { markets: List<MarketView> }

fn list_markets(_: SignedIn<Text>, request: Request, _: NoQuery) -> MarketList {
  database.read(request, state => {
    rows = state.markets.all().to_list()
    MarketList { markets: rows.map(((id, market)) => MarketView { id, name: market.name }) }
  })
}

fn put_market(admin: Admin, request: Request, _: NoQuery, id: Id, body: MarketBody) -> Response {
  database.write(request, admin.caller, (state, _) => {
    state.markets.put(id, Market { name: body.name })
    http.json_of(200, MarketView { id, name: body.name })
  })
}

data ProductBody is Json { name: Label, group: Group }
data ProductView is Json { id: Text, name: Text, group: Text }
data ProductPage { products: List<ProductView>, next: Text? }
ProductPage is Json { writes_null = true }

type PageSize = Int where 1 <= it <= 1_000
data Paging is http.Query { from: Text = "", limit: PageSize = 200 }

fn list_products(
  _: SignedIn<Text>,
  request: Request,
  _: Only<Paging>,
  paging: Paging,
) -> ProductPage {
  database.read(request, state => {
    page = state.products.all().page(paging.from, paging.limit, (id, product) => {
      ProductView { id, name: product.name, group: product.group }
    })

    ProductPage { products: page.items, next: page.next }
  })
}

fn put_product(admin: Admin, request: Request, _: NoQuery, id: Id, body: ProductBody) -> Response {
  database.write(request, admin.caller, (state, _) => {
    state.products.put(id, Product { name: body.name, group: body.group })
    http.json_of(200, ProductView { id, name: body.name, group: body.group })
  })
}
