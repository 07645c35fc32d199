// The routes for what sold, and when stock ran out.
import json { Json }
import server/http { Request, Response, SignedIn }
import server/verbs { Verbs }
import ./access { SalesSystem }
import ./batch { Receipt, Subject }
import ./catalog
import ./id { Id }
import ./query { NoQuery, Only }
import ./refusal { bad_field }
import ./sales_report { SalesReport }
import ./state { database, State }
import ./units { SoldUnits }
import ./week { Week }

pub fn add_routes(edit router: http.Router<Text>) {
  router.read("GET /sales", list)
  router.with(batch.limits, group => group.write("POST /sales", post))
}

// `out_of_stock` has no default, so that a correction can't clear it by leaving it out.
data Line { product: Id, market: Id, week: Week, units: SoldUnits, out_of_stock: Bool }
type Lines = List<Line> where 1 <= it.size <= batch.max_lines
data Batch is Json { sales: Lines }

fn post(system: SalesSystem, request: Request, _: NoQuery, body: Batch) -> Response {
  lines = body.sales
  subjects =
    lines.map(line => Subject { product: line.product, market: line.market, week: line.week })

  database.write(request, system.caller, (state, tx) => {
    batch.check_subjects(state, "sales", subjects)
    http.json_of(201, save(edit state, lines, tx.now))
  })
}

fn save(edit state: State, lines: [Line], now: Moment) -> Receipt {
  // A batch is only refused here for a week that hasn't ended.
  claim fails == lines.any(line => now < line.week.end())

  // Each line is saved as it was sent, with the batch and the time that its receipt gives.
  claim if succeeds {
    every line in lines {
      state.sales.row((line.product, line.market, line.week.number, result.batch)) == SalesReport {
        received_at: result.received_at,
        units: line.units,
        out_of_stock: line.out_of_stock,
      }
    }
  }

  (number, received_at) = state.stamp_batch(now)
  for index, line in lines {
    // Part of a week's sales would make every forecast look too high.
    if now < line.week.end() {
      fail bad_field("sales[{index}].week", "That week hasn't ended.", code: "week_not_over")
    }

    report = SalesReport { received_at, units: line.units, out_of_stock: line.out_of_stock }
    state.sales.insert((line.product, line.market, line.week.number, number), report)
    state.mark_sold(line.week)
  }

  Receipt { batch: number, received_at, lines: lines.size }
}

data Wanted is http.Query { product: Id, market: Id, week: Week }
data ReportView { batch: Int, received_at: Moment, units: Int, out_of_stock: Bool }
data ReportList is Json { sales: List<ReportView> }

fn list(_: SignedIn<Text>, request: Request, _: Only<Wanted>, wanted: Wanted) -> ReportList {
  database.read(request, state => {
    catalog.check_product(state, wanted.product, "product")
    catalog.check_market(state, wanted.market, "market")
    rows = state.sales.all().under((wanted.product, wanted.market, wanted.week.number)).to_list()
    sales = rows.map((((_, _, _, number), report)) => ReportView {
      batch: number,
      received_at: report.received_at,
      units: report.units,
      out_of_stock: report.out_of_stock,
    })

    ReportList { sales }
  })
}
