// The routes for forecasts.
import json { Json }
import server/http { Request, Response, SignedIn }
import server/verbs { Verbs }
import ./access { Forecaster }
import ./batch { Receipt, Subject }
import ./catalog
import ./deadlines
import ./history
import ./id { Id }
import ./query { NoQuery, Only }
import ./standing { ForecastStatus }
import ./state { block_of, database, Issue, Point, State }
import ./units { ForecastUnits }
import ./week { Week }

pub fn add_routes(edit router: http.Router<Text>) {
  router.read("GET /forecasts", list)
  router.with(batch.limits, group => group.write("POST /forecasts", post))
}

data Line { product: Id, market: Id, week: Week, units: ForecastUnits }
type Lines = List<Line> where 1 <= it.size <= batch.max_lines
data Batch is Json { forecasts: Lines }

// A forecast is kept however late it is. Whether it counts is decided when it's scored.
fn post(forecaster: Forecaster, request: Request, _: NoQuery, body: Batch) -> Response {
  lines = body.forecasts
  subjects =
    lines.map(line => Subject { product: line.product, market: line.market, week: line.week })

  database.write(request, forecaster.caller, (state, tx) => {
    batch.check_subjects(state, "forecasts", subjects)
    http.json_of(201, save(edit state, lines, tx.user_id, tx.now))
  })
}

fn save(edit state: State, lines: [Line], sender: Str, now: Moment) -> Receipt {
  // Each line is saved as it was sent, with the batch and the time that its receipt gives.
  claim every line in lines {
    block = block_of(line.week.number)
    state.forecasts.row((line.product, line.market, block, result.batch)) is some(issue)
      and issue.received_at == result.received_at
      and issue.points == points_in(lines, (line.product, line.market, block))
  }

  claim state.senders.row(result.batch) == sender

  is_adjustment = state.is_planner(sender)
  (number, received_at) = state.stamp_batch(now)
  state.senders.insert(number, sender)
  blocks = points_by_block(lines)
  for (product, market, block), points in blocks {
    issue = Issue { source: sender, is_adjustment, received_at, points }
    state.forecasts.insert((product, market, block, number), issue)
  }

  prove every line in lines {
    points_in(lines, (line.product, line.market, block_of(line.week.number))).size > 0
  }

  Receipt { batch: number, received_at, lines: lines.size }
}

// What `lines` say about one product, market and block.
spec fn points_in(lines: [Line], key: (Text, Text, Int)) -> [Point] {
  lines
    .filter(
      line => line.product == key.0 and line.market == key.1 and block_of(line.week.number) == key.2
    )
    .map(line => Point { week: line.week.number, units: line.units })
}

fn points_by_block(lines: [Line]) -> Map<(Text, Text, Int), List<Point>> {
  claim every (_, _, block), points in result {
    every point in points { block_of(point.week) == block }
  }

  // No line is lost, changed or put under another product or market.
  claim every key: (Text, Text, Int) { (result.get(key) else []) == points_in(lines, key) }

  var blocks = Map<(Text, Text, Int), List<Point>>()
  for line in lines {
    point = Point { week: line.week.number, units: line.units }
    blocks.get_or_insert((line.product, line.market, block_of(point.week)), []).push(point)
  }

  blocks
}

data Wanted is http.Query { product: Id, market: Id, week: Week, deadline: Id? }

// `cutoff` and `status` are there if the request names a deadline.
data ForecastList is Json { cutoff: Moment?, forecasts: List<ForecastView> }

data ForecastView {
  batch: Int,
  source: Text,
  received_at: Moment,
  units: ForecastUnits,
  withdrawn_at: Moment?,
  status: ForecastStatus?,
}

fn list(_: SignedIn<Text>, request: Request, _: Only<Wanted>, wanted: Wanted) -> ForecastList {
  database.read(request, state => {
    catalog.check_product(state, wanted.product, "product")
    catalog.check_market(state, wanted.market, "market")
    var cutoff: Moment? = none
    if wanted.deadline is some(id) { cutoff = deadlines.find(state, id).cutoff(wanted.week) }

    versions = history.all_forecasts(state, wanted.product, wanted.market, wanted.week.number)
    var views = List<ForecastView>()
    for at, forecast in versions {
      views.push(ForecastView {
        batch: forecast.batch,
        source: forecast.source,
        received_at: forecast.received_at,
        units: forecast.units,
        withdrawn_at: forecast.withdrawn_at,
        status: cutoff.map(moment => standing.status(versions, at, moment)),
      })
    }

    ForecastList { cutoff, forecasts: views }
  })
}
