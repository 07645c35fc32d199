// Adds up the orders of one part of the hierarchy.
import json { Json }
import ./adjustments { Adjustments, AdjustmentsView, Value }
import ./judge { Contender }
import ./order { Order }
import ./scores { Kind, Percent, gain_percent, least_baseline_error, name_and_kind, percent }
import ./units { Units, whole }

// One contender's misses. The two sides are kept apart, so that they never cancel between orders.
data Misses { surplus: Units = 0, shortfall: Units = 0 }

fn Misses.error(self) -> Units { @surplus + @shortfall }

pub type OrderSums {
  scored: Int = 0,
  open: Int = 0,
  excluded: Int = 0,
  sold: Int = 0,
  misses: List<Misses>,
  adjustments: Adjustments,
}

pub fn OrderSums.new(contenders: Size) -> OrderSums {
  OrderSums { misses: List.filled(contenders, Misses {}), adjustments: Adjustments() }
}

pub fn OrderSums.add(edit self, order: Order) {
  match order.status() {
    :uncounted => {}
    :open => @open += 1
    :excluded => @excluded += 1
    :scored => @add_scored(order)
  }
}

fn OrderSums.add_scored(edit self, order: Order) {
  require order.tally.totals.size == @misses.size

  @scored += 1
  @sold += order.tally.sold
  order.credit_planners(edit @adjustments)
  for at in 0..@misses.size {
    miss = order.miss(at)
    if miss > 0 { @misses[at].surplus += miss } else { @misses[at].shortfall -= miss }
  }
}

pub data OrderScore {
  name: Text,
  kind: Kind,
  surplus: Units,
  shortfall: Units,
  absolute_error: Units,
  error_percent: Percent?,
  gain_over_baseline_percent: Percent?,
}

pub OrderScore is Json { writes_null = true }

// The planners' steps. The errors before and after them aren't shown, since an order with several
// steps would count several times in those.
pub data Credit { helped: Int, hurt: Int, no_difference: Int, value_added: Units }
pub data Credits { overall: Credit, by_planner: Map<Text, Credit> }

fn credit(value: Value) -> Credit {
  Credit {
    helped: value.helped,
    hurt: value.hurt,
    no_difference: value.no_difference,
    value_added: value.value_added,
  }
}

fn credits(view: AdjustmentsView) -> Credits {
  var by_planner = Map<Text, Credit>()
  for planner, value in view.by_planner { by_planner[planner] = credit(value) }

  Credits { overall: credit(view.overall), by_planner }
}

pub data OrdersView {
  scored: Int,
  open: Int,
  excluded: Int,
  sold: Int,
  scores: List<OrderScore>,
  adjustments: Credits,
}

pub fn OrderSums.view(self, contenders: [Contender]) -> OrdersView {
  OrdersView {
    scored: @scored,
    open: @open,
    excluded: @excluded,
    sold: @sold,
    scores: @scores(contenders),
    adjustments: credits(@adjustments.view()),
  }
}

fn OrderSums.scores(self, contenders: [Contender]) -> List<OrderScore> {
  baseline_error = least_baseline_error(contenders, at => @misses[at].error())
  var found = List<OrderScore>()
  for at, misses in @misses {
    (name, kind) = name_and_kind(contenders[at])
    found.push(OrderScore {
      name,
      kind,
      surplus: misses.surplus,
      shortfall: misses.shortfall,
      absolute_error: misses.error(),
      error_percent: percent(misses.error(), whole(@sold)),
      gain_over_baseline_percent: gain_percent(misses.error(), baseline_error),
    })
  }

  found
}
