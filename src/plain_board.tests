// A slow, plain scoreboard. It's written from README.md and NOTES.md, and calls none of the
// server's code. plain_model.tests compares the two.
import json
import time
import ./plain_orders { row_orders }

const baselines: List<Text> = ["last_week", "average", "last_year"]

// Weeks are counted from the scene's first, and forecasts are in hundredths.
pub data Spot { product: Text, market: Text, week: Int }
pub data Issued { who: Text, is_planner: Bool, batch: Int, at: Moment, hundredths: Int }
pub data Reported { at: Moment, units: Int, out_of_stock: Bool }

// All that the server was sent. `groups` has each product's.
pub data Posts {
  markets: List<Text>,
  groups: Map<Text, Text>,
  forecasts: Map<Spot, List<Issued>> = Map(),
  sales: Map<Spot, List<Reported>> = Map(),
  withdrawn: Map<Int, Moment> = Map(),  // by batch
}

pub data Lead {
  days: Int,
  hour: Int = 0,
  minute: Int = 0,
  order_weeks: Int? = none,
  first_week: Int = 0,
}

// The first and last weeks of the order that `week` is in. Without orders, it's by itself.
pub fn Lead.order_around(self, week: Int) -> (Int, Int) {
  length = @order_weeks else return (week, week)
  var first = @first_week
  while first > week { first -= length }
  while first + length <= week { first += length }

  (first, first + length - 1)
}

pub fn Lead.cutoff(self, week: Int) -> Moment {
  monday(@order_around(week).0) - 24h * @days + 1h * @hour + 1m * @minute
}

// What a reader asks for. `others` are the rivals, and then the baselines.
pub data Question {
  lead: Lead,
  first: Int,
  last: Int,
  model: Text = "stat",
  others: List<Text> = ["last_week", "average"],
  market: Text? = none,
  group: Text = "",
  product: Text? = none,
  depth: Int = 1,
}

pub fn monday(week: Int) -> Moment { Moment.from_seconds(1_803_859_200) + 168h * week }

pub fn week_name(week: Int) -> Text {
  (year, number) = time.date(monday(week)).iso_week()
  "{year}-W{number.zero_pad(2)}"
}

pub fn Question.names(self) -> List<Text> { [@model, "adjusted"] + @others }

pub fn Question.is_refused(self) -> Bool {
  @others.has("last_year") and @lead.days + 7 * ((@lead.order_weeks else 1) - 1) >= 358
}

// The JSON of each row that should answer `question`.
pub fn Posts.rows(self, question: Question) -> List<Text> {
  if question.product is some(product) {
    return [plain_row(@groups[product], product, @weeks_of(product, question), question)]
  }

  @rows_from(question.group, question.depth, question)
}

// A group's row, followed by those of its own products and then of the groups in it.
fn Posts.rows_from(self, group: Str, depth: Int, question: Question) -> List<Text> {
  prefix = if group.is_empty() { "" } else { "{group}/" }
  members = @groups.keys().sorted().filter(id => "{@groups[id]}/".starts_with(prefix))
  weeks = members.flat_map(id => @weeks_of(id, question))
  var rows: List<Text> = [plain_row(group, none, weeks, question)]
  if depth == 0 { return rows }

  var subgroups = List<Text>()
  for id in members {
    if @groups[id] == group {
      rows.push(plain_row(group, id, @weeks_of(id, question), question))
    } else {
      subgroups.push_unique("{prefix}{@groups[id][prefix.size..].cut('/').0}")
    }
  }

  rows + subgroups.sorted().flat_map(subgroup => @rows_from(subgroup, depth - 1, question))
}

// One spot's week, with what each contender had offered by the deadline.
pub data Played {
  product: Text,
  week: Int,
  is_planned: Bool,
  report: Reported?,
  offers: List<Int?>,
  planner: Text?,
  planner_batch: Int?,
}

pub fn Posts.weeks_of(self, product: Str, question: Question) -> List<Played> {
  var weeks = List<Played>()
  for market in @markets {
    if question.market is some(wanted) and wanted != market { continue }
    for week in question.first..=question.last {
      weeks.push(@played(Spot { product, market, week }, question))
    }
  }

  weeks
}

fn Posts.played(self, spot: Spot, question: Question) -> Played {
  deadline = question.lead.cutoff(spot.week)
  var remaining = @forecasts.get(spot)?.filter(it => it.at <= deadline) else []
  remaining.retain(it => not @was_withdrawn(it.batch, deadline))
  adjustment = remaining.last_where(it => it.is_planner)
  demand = @demand_known(spot, deadline)
  recent = demand.values()
  offers = question.names().map(name => match name {
    "adjusted" =>
      adjustment?.hundredths else remaining.last_where(it => it.who == question.model)?.hundredths
    "last_week" => recent.first()
    "average" => recent.first_items(8).sum().mul_div(1, min(recent.size, 8), :half_even)
    "last_year" => demand.get(spot.week - 52)
    else => remaining.last_where(it => it.who == name)?.hundredths
  })

  credited = credited_forecast(remaining.filter(it => it.is_planner))
  Played {
    product: spot.product,
    week: spot.week,
    is_planned: not remaining.is_empty(),
    report: @sales.get(spot)?.last(),
    offers,
    planner: credited?.who,
    planner_batch: credited?.batch,
  }
}

// In the last run of equal units, the last forecast from whoever began it.
fn credited_forecast(adjustments: [Issued]) -> Issued? {
  run = try adjustments.chunks_by(it => it.hundredths).last()
  run.last_where(it => it.who == run[0].who)
}

fn Posts.was_withdrawn(self, batch: Int, deadline: Moment) -> Bool {
  (@withdrawn.get(batch) else return false) <= deadline
}

// The JSON of the forecasts that GET /forecasts should list.
pub fn Posts.listed_forecasts(self, spot: Spot, lead: Lead) -> Text {
  (all, deadline) = (@forecasts.get(spot) else [], lead.cutoff(spot.week))
  remaining = all.filter(it => it.at <= deadline and not @was_withdrawn(it.batch, deadline))
  listed = all.map(issued => {
    status = if issued.at > deadline {
      "late"
    } else if @was_withdrawn(issued.batch, deadline) {
      "withdrawn"
    } else if remaining.any(it => it.who == issued.who and it.batch > issued.batch) {
      "replaced"
    } else {
      "stood"
    }

    var members: List<(Text, Text)> = [
      ("batch", "{issued.batch}"),
      ("source", json.quote(issued.who)),
      ("received_at", json.encode(issued.at)),
      ("units", decimal(issued.hundredths)),
    ]

    if @withdrawn.get(issued.batch) is some(at) { members.push(("withdrawn_at", json.encode(at))) }
    members.push(("status", json.quote(status)))
    object(members)
  })

  "[{listed.join(",")}]"
}

// By week, from the latest back, for the 52 weeks that had ended by the deadline.
fn Posts.demand_known(self, spot: Spot, deadline: Moment) -> Map<Int, Int> {
  var current = spot.week, demand = Map<Int, Int>()
  while monday(current) > deadline { current -= 1 }

  for week in reverse current - 52..current {
    reports = @sales.get(Spot { ..spot, week }) else continue
    report = reports.last_where(it => it.at <= deadline) else continue
    if not report.out_of_stock { demand[week] = report.units * 100 }
  }

  demand
}

fn Played.had_stock(self) -> Bool { @report?.out_of_stock == false }
pub fn Played.is_awaited(self) -> Bool { @report is none and @is_planned }
pub fn Played.is_scored(self) -> Bool { @had_stock() and not @offers.has(none) }
pub fn Played.sold(self) -> Int { 100 * (@report?.units else panic("it was scored")) }
pub fn Played.offer(self, at: Int) -> Int { @offers[at] else panic("it was scored") }
fn Played.miss(self, at: Int) -> Int { @offer(at) - @sold() }

// These write a row's JSON, so that a figure can't be left out of the comparison.
pub fn object(members: [(Text, Text)]) -> Text {
  "\{{members.map(((name, value)) => "\"{name}\":{value}").join(",")}}"
}

pub fn decimal(hundredths: Int) -> Text {
  sign = if hundredths < 0 { "-" } else { "" }
  "{sign}{hundredths.abs() / 100}.{(hundredths.abs() % 100).zero_pad(2)}"
}

fn ratio(hundredths: Int, divisor: Int) -> Text {
  decimal(hundredths.mul_div(1, divisor, :half_even) else return "null")
}

pub fn percent(part: Int, base: Int) -> Text { ratio(part * 10_000, base) }

fn leans_up(weekly_misses: [Int]) -> Bool {
  over = weekly_misses.filter(miss => miss > 0)
  under = weekly_misses.filter(miss => miss < 0)
  is_mostly_over = weekly_misses.size >= 8
    and F64(over.size) >= 0.75 * F64(weekly_misses.size)
    and over.sum() >= -3 * under.sum()

  bias = weekly_misses.sum()
  is_mostly_over or (bias > 0 and bias.pow(2) >= 8 * weekly_misses.sum(miss => miss.pow(2)))
}

pub fn gain(names: [Text], errors: [Int], at: Int) -> Text {
  best_baseline = baselines.filter_map(name => errors.get(try names.find(name))).min()
  best_baseline.map(best => percent(best - errors[at], best)) else "null"
}

pub fn who(names: [Text], at: Int) -> List<(Text, Text)> {
  (name, kind) = match names[at] {
    "adjusted" => (names[0][..], "adjusted")
    else => (names[at][..], if baselines.has(names[at]) { "baseline" } else { "account" })
  }

  [("name", json.quote(name)), ("kind", json.quote(kind))]
}

fn plain_score(weeks: [Played], names: [Text], at: Int) -> Text {
  scored = weeks.filter(it => it.is_scored())
  (sold, bias) = (scored.sum(it => it.sold()), scored.sum(it => it.miss(at)))
  errors = List.filled_by(names.size, each => scored.sum(it => it.miss(each).abs()))
  weekly = scored.group_by(it => it.week).map((_, same) => same.sum(it => it.miss(at)))
  persistent = if leans_up(weekly) {
    `"over"`
  } else if leans_up(weekly.map(miss => -miss)) {
    `"under"`
  } else {
    "null"
  }

  object(
    who(names, at) + [
      ("forecast", decimal(scored.sum(it => it.offer(at)))),
      ("absolute_error", decimal(errors[at])),
      ("mean_absolute_error", ratio(errors[at], scored.size)),
      ("error_percent", percent(errors[at], sold)),
      ("bias", decimal(bias)),
      ("bias_percent", percent(bias, sold)),
      ("weeks_over", "{weekly.count(miss => miss > 0)}"),
      ("weeks_under", "{weekly.count(miss => miss < 0)}"),
      ("persistent_bias", persistent),
      ("gain_over_baseline_percent", gain(names, errors, at)),
      ("missing", "{weeks.count(it => it.had_stock() and it.offers[at] is none)}"),
    ]
  )
}

fn plain_value(adjusted: [Played]) -> Text {
  gains = adjusted.map(it => it.miss(0).abs() - it.miss(1).abs())
  model_error = adjusted.sum(it => it.miss(0).abs())
  object([
    ("helped", "{gains.count(gain => gain > 0)}"),
    ("hurt", "{gains.count(gain => gain < 0)}"),
    ("no_difference", "{gains.count(gain => gain == 0)}"),
    ("model_error", decimal(model_error)),
    ("adjusted_error", decimal(adjusted.sum(it => it.miss(1).abs()))),
    ("value_added", decimal(gains.sum())),
    ("value_added_percent", percent(gains.sum(), model_error)),
  ])
}

pub fn plain_counts(weeks: [Played]) -> Text {
  object([
    ("scored", "{weeks.count(it => it.is_scored())}"),
    ("out_of_stock", "{weeks.count(it => it.report?.out_of_stock == true)}"),
    ("awaiting_sales", "{weeks.count(it => it.is_awaited())}"),
    ("incomplete", "{weeks.count(it => it.had_stock() and it.offers.has(none))}"),
  ])
}

fn plain_row(group: Str, product: Str?, weeks: [Played], question: Question) -> Text {
  (scored, names) = (weeks.filter(it => it.is_scored()), question.names())
  by_planner = Set.of(scored.filter_map(it => it.planner)).keys().sorted().map(planner => {
    (copy planner, plain_value(scored.filter(it => it.planner == planner)))
  })

  overall = plain_value(scored.filter(it => it.planner is not none))
  var members: List<(Text, Text)> = [
    ("group", json.quote(group)),
    ("product", product.map(id => json.quote(id)) else "null"),
    ("weeks", plain_counts(weeks)),
    ("sold", "{scored.sum(it => it.sold()) / 100}"),
    ("scores", "[{List.filled_by(names.size, at => plain_score(weeks, names, at)).join(",")}]"),
    ("adjustments", object([("overall", overall), ("by_planner", object(by_planner))])),
  ]

  if question.lead.order_weeks is not none { members.push(("orders", row_orders(weeks, question))) }
  object(members)
}
