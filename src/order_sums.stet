// Adds up the orders of one part of the hierarchy.
import json { Json }
import ./adjustments { Adjustments, AdjustmentsView, Value }
import ./judge { Contender }
import ./order { Order }
import ./order_figures { OrderFigure }
import ./scores { Kind, Percent, gain_percent, least_baseline_error, name_and_kind, percent }
import ./units { Units, whole }

// One contender's misses. The two sides are kept apart, so that they never cancel between orders.
data Misses { surplus: Units = 0, shortfall: Units = 0 }

fn Misses.error(self) -> Units { @surplus + @shortfall }

pub type OrderSums {
  scored: Int = 0,
  open: Int = 0,
  excluded: Int = 0,
  sold: Int = 0,
  misses: List<Misses>,
  adjustments: Adjustments,
}

pub spec fn OrderSums.amount(self, figure: OrderFigure) -> Int {
  match figure {
    :scored => @scored
    :open => @open
    :excluded => @excluded
    :sold => 100 * @sold
    :surplus(at) => @misses.get(at)?.surplus.units else 0
    :shortfall(at) => @misses.get(at)?.shortfall.units else 0
    :absolute_error(at) => if @misses.get(at) is some(it) {
      it.surplus.units + it.shortfall.units
    } else {
      0
    }
    :value_added => @adjustments.amount(none, :value_added)
  }
}

pub fn OrderSums.new(contenders: Size) -> OrderSums {
  claim every figure: OrderFigure { result.amount(figure) == 0 }

  OrderSums { misses: List.filled(contenders, Misses {}), adjustments: Adjustments() }
}

pub fn OrderSums.add(edit self, order: Order) {
  claim every figure: OrderFigure {
    @amount(figure) == (old self).amount(figure) + figure.of_order(order)
  }

  match order.status() {
    :uncounted => {}
    :open => @open += 1
    :excluded => @excluded += 1
    :scored => @add_scored(order)
  }
}

fn OrderSums.add_scored(edit self, order: Order) {
  require order.tally.totals.size == @misses.size
  proved require order.status() is :scored
  claim every figure: OrderFigure {
    @amount(figure) == (old self).amount(figure) + figure.of_order(order)
  }

  @scored += 1
  @sold += order.tally.sold
  order.add_steps_to(edit @adjustments)
  for at in 0..@misses.size {
    miss = order.miss(at)
    if miss > 0 { @misses[at].surplus += miss } else { @misses[at].shortfall -= miss }
  }
}

pub data OrderScore {
  name: Text,
  kind: Kind,
  surplus: Units,
  shortfall: Units,
  absolute_error: Units,
  error_percent: Percent?,
  gain_over_baseline_percent: Percent?,
}

pub OrderScore is Json { writes_null = true }

// The planners' steps. The errors before and after them aren't shown, since an order with several
// steps would count several times in those.
pub data StepTotals { helped: Int, hurt: Int, no_difference: Int, value_added: Units }
pub data StepsView { overall: StepTotals, by_planner: Map<Text, StepTotals> }

pub spec fn StepsView.planners_add_up(self) -> Bool {
  each_planner = @by_planner.values()
  @overall.helped == each_planner.sum(it => it.helped)
    and @overall.hurt == each_planner.sum(it => it.hurt)
    and @overall.no_difference == each_planner.sum(it => it.no_difference)
    and @overall.value_added.units == each_planner.sum(it => it.value_added.units)
}

fn step_totals(value: Value) -> StepTotals {
  StepTotals {
    helped: value.helped,
    hurt: value.hurt,
    no_difference: value.no_difference,
    value_added: value.value_added,
  }
}

fn steps_view(view: AdjustmentsView) -> StepsView {
  proved require view.planners_add_up()
  claim result.planners_add_up() and result.overall.value_added == view.overall.value_added

  planners = view.by_planner.entry_list()
  var by_planner = Map<Text, StepTotals>()
  for done, entry in planners {
    invariant by_planner.keys() == planners[..done].map(it => it.key)
    invariant by_planner.values() == planners[..done].map(it => step_totals(it.value))

    by_planner[entry.key] = step_totals(entry.value)
  }

  prove by_planner.values() == view.by_planner.values().map(it => step_totals(it))
  prove view.overall.amount(:helped) == view.by_planner.values().sum(it => it.amount(:helped))
  prove view.overall.amount(:hurt) == view.by_planner.values().sum(it => it.amount(:hurt))
  prove view.overall.amount(:no_difference)
    == view.by_planner.values().sum(it => it.amount(:no_difference))
  prove view.overall.amount(:value_added)
    == view.by_planner.values().sum(it => it.amount(:value_added))
  StepsView { overall: step_totals(view.overall), by_planner }
}

pub data OrdersView {
  scored: Int,
  open: Int,
  excluded: Int,
  sold: Int,
  scores: List<OrderScore>,
  adjustments: StepsView,
}

pub spec fn OrdersView.amount(self, figure: OrderFigure) -> Int {
  match figure {
    :scored => @scored
    :open => @open
    :excluded => @excluded
    :sold => 100 * @sold
    :surplus(at) => @scores.get(at)?.surplus.units else 0
    :shortfall(at) => @scores.get(at)?.shortfall.units else 0
    :absolute_error(at) => @scores.get(at)?.absolute_error.units else 0
    :value_added => @adjustments.overall.value_added.units
  }
}

pub fn OrderSums.view(self, contenders: [Contender]) -> OrdersView {
  claim result.adjustments.planners_add_up()
  claim every figure: OrderFigure { result.amount(figure) == @amount(figure) }

  OrdersView {
    scored: @scored,
    open: @open,
    excluded: @excluded,
    sold: @sold,
    scores: @scores(contenders),
    adjustments: steps_view(@adjustments.view()),
  }
}

fn OrderSums.scores(self, contenders: [Contender]) -> List<OrderScore> {
  claim result.size == @misses.size
  claim every at, score in result {
    score.surplus == @misses[at].surplus
      and score.shortfall == @misses[at].shortfall
      and score.absolute_error.units == score.surplus.units + score.shortfall.units
  }

  baseline_error = least_baseline_error(contenders, at => @misses[at].error())
  var found = List<OrderScore>()
  for at, misses in @misses {
    (name, kind) = name_and_kind(contenders[at])
    found.push(OrderScore {
      name,
      kind,
      surplus: misses.surplus,
      shortfall: misses.shortfall,
      absolute_error: misses.error(),
      error_percent: percent(misses.error(), whole(@sold)),
      gain_over_baseline_percent: gain_percent(misses.error(), baseline_error),
    })
  }

  found
}
