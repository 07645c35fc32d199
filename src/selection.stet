// What a request for scores selects: its contenders and weeks, its products and its markets.
// GET /scoreboard and GET /orders both check those here, in that order.
import error
import server/http
import ./baseline { Baseline, max_lead_days_for_last_year }
import ./catalog
import ./contest { Contest }
import ./deadline { Deadline }
import ./deadlines
import ./group { Group }
import ./hierarchy { Entry, Place, is_tree, places_of }
import ./id { Id }
import ./judge { Contender }
import ./refusal { bad_field }
import ./state { AccountName, State }
import ./week { Week, name_in_refusal }

pub const limits = http.Options { time_limit: 2m }

const max_weeks = 261  // five years
type Rivals = List<AccountName> where it.size <= 10
type Depth = Int where 0 <= it <= 9

pub data Wanted is http.Query {
  deadline: Id,
  from: Week,
  to: Week,
  model: AccountName,
  rival: Rivals = [],
  baseline: List<Text> = [],
  market: Id?,
  group: Group = "",
  product: Id?,
}

pub data Layout is http.Query { depth: Depth = 1 }

pub fn contest_for(state: State, wanted: Wanted) -> Contest {
  // last_year only competes where the week that it repeats has ended by the deadline.
  claim if succeeds and result.contenders.has(:baseline(:last_year)) {
    every week: Week { week.end() - 24h * 7 * 52 <= result.deadline.cutoff(week) }
  }

  // No order is scored on only some of its weeks.
  claim if succeeds { result.has_whole_orders() }

  if not 0 <= wanted.to.number - wanted.from.number < max_weeks {
    fail bad_field("to", "must end a run of 1 to {max_weeks} weeks")
  }

  chosen = contenders(state, wanted)
  deadline = deadlines.find(state, wanted.deadline)
  if chosen.has(:baseline(:last_year))
      and deadline.longest_lead_days() > max_lead_days_for_last_year {
    fail bad_field(
      "baseline",
      "The week a year before hasn't ended at this deadline.",
      code: "baseline_unavailable",
    )
  }

  (first, last) = (wanted.from.number, wanted.to.number)
  if not deadline.begins_order(first) { fail partial_order(deadline, first, "from") }
  if not deadline.begins_order(last + 1) { fail partial_order(deadline, last, "to") }

  Contest { contenders: chosen, deadline, first, last }
}

fn partial_order(deadline: Deadline, week: Int, field: Str) -> error.Error {
  start = deadline.order_start(week)
  (first, last) = (name_in_refusal(start), name_in_refusal(start + deadline.order_length() - 1))
  bad_field(field, "That splits the order from {first} to {last}.", code: "partial_order")
}

// The reader chooses them. If they came from who has posted, a late forecast could bring in a
// contender, and so take weeks out of everyone's score.
fn contenders(state: State, wanted: Wanted) -> List<Contender> {
  if state.accounts.get(wanted.model)?.role != :model {
    fail bad_field("model", "There's no such model.", code: "unknown_model")
  }

  var chosen: List<Contender> = [:account(wanted.model), :adjusted(wanted.model)]
  for rival in wanted.rival {
    if state.accounts.get(rival)?.role is not some(:model | :planner) {
      fail bad_field("rival", "There's no such model or planner.", code: "unknown_rival")
    }

    chosen.push_unique(:account(rival))
  }

  for baseline in baselines(wanted.baseline) { chosen.push_unique(:baseline(baseline)) }

  chosen
}

// last_year has to be asked for, since it would leave out every product that's under a year old.
fn baselines(names: [Text]) -> List<Baseline> {
  if names.is_empty() { return [:last_week, :average] }
  if names == ["none"] { return [] }
  names.map(
    name => error.check_field(
      "baseline",
      Baseline.from_name(name),
      "must be last_week, average or last_year, or else just none",
    )
  )
}

pub fn entries(state: State, wanted: Wanted, depth: Size) -> List<Entry> {
  claim if succeeds {
    is_tree(result) and result.all_distinct(entry => entry.product)
  }

  // A product only counts toward itself and the groups that it's in today.
  claim if succeeds {
    every entry in result {
      state.products.row(entry.product) is some(product) and every place in entry.places {
        Place { group: product.group, product: entry.product }.lineage().has(place)
      }
    }
  }

  // No product in the group is left out.
  claim if succeeds and wanted.product is none {
    every (id, product) in state.products.entries() {
      if Place { group: product.group, product: id }.lineage().has(Place { group: wanted.group }) {
        result.any(
          entry => entry.product == id and entry.places[0] == Place { group: wanted.group }
        )
      }
    }
  }

  if wanted.product is some(id) {
    catalog.check_product(state, id, "product")
    product = state.products.get(id) else panic("it was just checked")
    if places_of(id, product.group, wanted.group, depth).is_empty() {
      fail bad_field("group", "The product isn't in that group.")
    }

    return [Entry { product: id, places: [Place { group: product.group, product: id }] }]
  }

  found = state.products.all().to_list().filter_map(((id, product)) => {
    places = places_of(id, product.group, wanted.group, depth)
    if places.is_empty() { none } else { Entry { product: id, places } }
  })

  if found.is_empty() {
    fail bad_field("group", "That group has no products.", code: "unknown_group")
  }

  found
}

pub fn markets(state: State, wanted: Wanted) -> List<Text> {
  // It's the market that was asked for, or else each one once.
  claim if succeeds {
    result.all_distinct(id => id) and every id: Text {
      result.has(id)
        == (state.markets.row(id) is not none and (wanted.market is none or wanted.market == id))
    }
  }

  market = wanted.market else return state.markets.all().keys()
  catalog.check_market(state, market, "market")
  [market]
}
