// The plain scoreboard's orders. Like the rest of it, this calls none of the server's code.
import json
import ./plain_board {
  Played, Posts, Question, decimal, gain, object, percent, plain_counts, week_name, who,
}

data PlainOrder { product: Text, first: Int, last: Int, weeks: List<Played> }

fn orders_in(weeks: [Played], question: Question) -> List<PlainOrder> {
  weeks
    .group_by(it => (copy it.product, question.lead.order_around(it.week)))
    .map(((product, (first, last)), same) => PlainOrder { product, first, last, weeks: same })
}

fn PlainOrder.scored(self) -> List<Played> { @weeks.filter(it => it.is_scored()) }

fn PlainOrder.is_open(self) -> Bool {
  awaited = @weeks.filter(it => it.is_awaited())
  if @scored().is_empty() { return not awaited.is_empty() }
  awaited.any(it => not it.offers.has(none))
}

fn PlainOrder.is_scored(self) -> Bool { not @is_open() and not @scored().is_empty() }

fn PlainOrder.is_excluded(self) -> Bool {
  not @is_open() and not @is_scored() and @weeks.any(it => it.report is not none)
}

fn PlainOrder.sold(self) -> Int { @scored().sum(it => it.sold()) }
fn PlainOrder.forecast(self, at: Int) -> Int { @scored().sum(it => it.offer(at)) }
fn PlainOrder.miss(self, at: Int) -> Int { @forecast(at) - @sold() }

// The size of the miss once the forecasts of just these planners have been put in.
fn PlainOrder.error_with(self, planners: [Text]) -> Int {
  total =
    @scored().sum(it => it.offer(if planners.any(name => it.planner == name) { 1 } else { 0 }))
  (total - @sold()).abs()
}

data PlainStep { planner: Text, value: Int }

fn PlainOrder.steps(self) -> List<PlainStep> {
  var turns = List<Text>()
  for week in @scored().sorted_by(it => it.planner_batch else 0) {
    planner = week.planner else continue
    turns.retain(name => name != planner)
    turns.push(planner)
  }

  List.filled_by(turns.size, at => PlainStep {
    planner: turns[at],
    value: @error_with(turns[..at]) - @error_with(turns[..at + 1]),
  })
}

fn plain_step_totals(steps: [PlainStep]) -> Text {
  object([
    ("helped", "{steps.count(it => it.value > 0)}"),
    ("hurt", "{steps.count(it => it.value < 0)}"),
    ("no_difference", "{steps.count(it => it.value == 0)}"),
    ("value_added", decimal(steps.sum(it => it.value))),
  ])
}

// The JSON of `orders`, in the row that has these weeks.
pub fn row_orders(weeks: [Played], question: Question) -> Text {
  (all, names) = (orders_in(weeks, question), question.names())
  scored = all.filter(it => it.is_scored())
  sold = scored.sum(it => it.sold())
  errors = List.filled_by(names.size, at => scored.sum(it => it.miss(at).abs()))
  scores = List.filled_by(names.size, at => {
    object(
      who(names, at) + [
        ("surplus", decimal(scored.sum(it => max(it.miss(at), 0)))),
        ("shortfall", decimal(scored.sum(it => max(-it.miss(at), 0)))),
        ("absolute_error", decimal(errors[at])),
        ("error_percent", percent(errors[at], sold)),
        ("gain_over_baseline_percent", gain(names, errors, at)),
      ]
    )
  })

  steps = scored.flat_map(it => it.steps()).sorted_by(it => it.planner)
  by_planner =
    steps.group_by(it => copy it.planner).map((name, own) => (copy name, plain_step_totals(own)))
  object([
    ("scored", "{scored.size}"),
    ("open", "{all.count(it => it.is_open())}"),
    ("excluded", "{all.count(it => it.is_excluded())}"),
    ("sold", "{sold / 100}"),
    ("scores", "[{scores.join(",")}]"),
    (
      "adjustments",
      object([("overall", plain_step_totals(steps)), ("by_planner", object(by_planner))]),
    ),
  ])
}

// The JSON of each order that GET /orders should list, before paging.
pub fn listed_orders(posts: Posts, question: Question, sort: Str) -> List<Text> {
  products = posts.groups.keys().filter(id => {
    if question.product is some(wanted) { return id == wanted }
    question.group.is_empty() or "{posts.groups[id]}/".starts_with("{question.group}/")
  })

  orders_in(products.flat_map(id => posts.weeks_of(id, question)), question)
    .filter(it => it.is_scored())
    .sorted_by(it => (it.first, copy it.product))
    .sorted_by(it => if sort == "error" {
      -it.miss(1).abs()
    } else {
      it.steps().sum(step => step.value)
    })
    .map(it => it.listing(question))
}

fn PlainOrder.listing(self, question: Question) -> Text {
  names = question.names()
  scores = List.filled_by(names.size, at => {
    object(who(names, at) + [("forecast", decimal(@forecast(at))), ("miss", decimal(@miss(at)))])
  })

  object([
    ("product", json.quote(@product)),
    ("from", json.quote(week_name(@first))),
    ("to", json.quote(week_name(@last))),
    ("cutoff", json.encode(question.lead.cutoff(@first))),
    ("weeks", plain_counts(@weeks)),
    ("sold", "{@sold() / 100}"),
    ("value_added", decimal(@steps().sum(it => it.value))),
    ("scores", "[{scores.join(",")}]"),
  ])
}
