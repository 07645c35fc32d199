// The routes for forecasts.
import json { Json }
import server/http { Request, Response }
import server/verbs { Verbs }
import ./access { Forecaster }
import ./batch { Receipt, Subject }
import ./id { Id }
import ./state { block_of, database, Issue, Point }
import ./units { ForecastUnits }
import ./week { Week }

pub fn add_routes(edit router: http.Router<Text>) {
  router.with(batch.limits, group => group.write("POST /forecasts", post))
}

data Line { product: Id, market: Id, week: Week, units: ForecastUnits }
type Lines = List<Line> where 1 <= it.size <= batch.max_lines
data Batch is Json { forecasts: Lines }

// A forecast is kept however late it is. Whether it counts is decided when it's scored.
fn post(forecaster: Forecaster, request: Request, body: Batch) -> Response {
  lines = body.forecasts
  subjects =
    lines.map(line => Subject { product: line.product, market: line.market, week: line.week })
  blocks = points_by_block(lines)

  database.write(request, forecaster.caller, (state, tx) => {
    batch.check_subjects(state, "forecasts", subjects)
    is_adjustment = state.is_planner(tx.user_id)
    (number, received_at) = state.stamp_batch(tx.now)
    for (product, market, block), points in blocks {
      issue = Issue { source: tx.user_id, is_adjustment, received_at, points }
      state.forecasts.insert((product, market, block, number), issue)
    }

    http.json_of(201, Receipt { batch: number, received_at, lines: lines.size })
  })
}

fn points_by_block(lines: [Line]) -> Map<(Text, Text, Int), List<Point>> {
  var blocks = Map<(Text, Text, Int), List<Point>>()
  for line in lines {
    point = Point { week: line.week.number, units: line.units }
    blocks.get_or_insert((line.product, line.market, block_of(point.week)), []).push(point)
  }

  blocks
}
