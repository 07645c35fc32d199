// Whether planners' adjustments came closer to sales than the model that they overrode.
import json { Json }
import ./scores { Percent, percent }
import ./tally { one_if }
import ./units { Units, whole }

// The scored weeks in which an adjustment stood, or else the planners' steps in scored orders.
pub data Effect {
  helped: Int = 0,
  hurt: Int = 0,
  no_difference: Int = 0,
  model_error: Units = 0,
  adjusted_error: Units = 0,
}

// The figures of an effect that add up, over weeks and over planners. Claims count units in
// hundredths.
pub type Measure = helped | hurt | no_difference | model_error | adjusted_error | value_added

// What one adjusted week adds to a measure.
pub spec fn Measure.of_week(self, sold: Int, model: Units, adjusted: Units) -> Int {
  model_miss = (model.units - 100 * sold).abs()
  adjusted_miss = (adjusted.units - 100 * sold).abs()
  match self {
    :helped => one_if(adjusted_miss < model_miss)
    :hurt => one_if(adjusted_miss > model_miss)
    :no_difference => one_if(adjusted_miss == model_miss)
    :model_error => model_miss
    :adjusted_error => adjusted_miss
    :value_added => model_miss - adjusted_miss
  }
}

pub spec fn Effect.amount(self, measure: Measure) -> Int {
  match measure {
    :helped => @helped
    :hurt => @hurt
    :no_difference => @no_difference
    :model_error => @model_error.units
    :adjusted_error => @adjusted_error.units
    :value_added => @model_error.units - @adjusted_error.units
  }
}

fn Effect.add(edit self, sold: Int, model: Units, adjusted: Units) {
  claim every measure: Measure {
    @amount(measure) == (old self).amount(measure) + measure.of_week(sold, model, adjusted)
  }

  model_error = (model - whole(sold)).abs()
  adjusted_error = (adjusted - whole(sold)).abs()
  @model_error += model_error
  @adjusted_error += adjusted_error
  if adjusted_error < model_error {
    @helped += 1
  } else if adjusted_error > model_error {
    @hurt += 1
  } else {
    @no_difference += 1
  }
}

pub type Adjustments { overall: Effect = Effect {}, by_planner: Map<Text, Effect> = Map() }
  claim every measure: Measure {
    @overall.amount(measure) == @by_planner.values().sum(effect => effect.amount(measure))
  }

// The amount for one planner, or overall if `planner` is none.
pub spec fn Adjustments.amount(self, planner: Text?, measure: Measure) -> Int {
  name = planner else return @overall.amount(measure)
  @by_planner.get(name)?.amount(measure) else 0
}

pub fn Adjustments.new() -> Adjustments {
  claim every planner: Text? {
    every measure: Measure { result.amount(planner, measure) == 0 }
  }

  Adjustments {}
}

pub fn Adjustments.add(edit self, planner: Str, sold: Int, model: Units, adjusted: Units) {
  // It counts overall and for its own planner, and for no other.
  claim every whose: Text? {
    every measure: Measure {
      @amount(whose, measure)
        == (old self).amount(whose, measure)
          + if whose is some(name) and name != planner {
            0
          } else {
            measure.of_week(sold, model, adjusted)
          }
    }
  }

  @overall.add(sold, model, adjusted)
  @by_planner.get_or_insert(planner, Effect {}).add(sold, model, adjusted)
}

// `value_added` is the error that the adjustments took away, so it's negative if they did harm.
pub data Value {
  helped: Int,
  hurt: Int,
  no_difference: Int,
  model_error: Units,
  adjusted_error: Units,
  value_added: Units,
  value_added_percent: Percent?,
}

pub Value is Json { writes_null = true }

pub spec fn Value.amount(self, measure: Measure) -> Int {
  match measure {
    :helped => @helped
    :hurt => @hurt
    :no_difference => @no_difference
    :model_error => @model_error.units
    :adjusted_error => @adjusted_error.units
    :value_added => @value_added.units
  }
}

pub data AdjustmentsView { overall: Value, by_planner: Map<Text, Value> }

pub spec fn AdjustmentsView.amount(self, planner: Text?, measure: Measure) -> Int {
  name = planner else return @overall.amount(measure)
  @by_planner.get(name)?.amount(measure) else 0
}

pub spec fn AdjustmentsView.planners_add_up(self) -> Bool {
  every measure: Measure {
    @overall.amount(measure) == @by_planner.values().sum(value => value.amount(measure))
  }
}

pub fn Adjustments.view(self) -> AdjustmentsView {
  claim result.planners_add_up()
  claim every planner: Text? {
    every measure: Measure { result.amount(planner, measure) == @amount(planner, measure) }
  }

  effects = @by_planner.entry_list().sorted_by(entry => entry.key)
  prove every j in 0..effects.size {
    every i in 0..j { effects[i].key != effects[j].key }
  }

  var by_planner = Map<Text, Value>()
  for done, entry in effects {
    invariant every name: Text {
      by_planner.has(name) == effects[..done].any(it => it.key == name)
    }

    invariant every name, value in by_planner {
      every measure: Measure { value.amount(measure) == @amount(name, measure) }
    }

    invariant every measure: Measure {
      by_planner.values().sum(value => value.amount(measure))
        == effects[..done].sum(it => it.value.amount(measure))
    }

    by_planner[entry.key] = entry.value.value()
  }

  prove every name: Text { by_planner.has(name) == @by_planner.has(name) }
  prove every measure: Measure {
    effects.sum(it => it.value.amount(measure)) == @overall.amount(measure)
  } by {
    permutation_sum(effects, @by_planner.entry_list(), it => it.value.amount(measure))
  }

  AdjustmentsView { overall: @overall.value(), by_planner }
}

fn Effect.value(self) -> Value {
  claim every measure: Measure { result.amount(measure) == @amount(measure) }

  value_added = @model_error - @adjusted_error
  Value {
    helped: @helped,
    hurt: @hurt,
    no_difference: @no_difference,
    model_error: @model_error,
    adjusted_error: @adjusted_error,
    value_added,
    value_added_percent: percent(value_added, @model_error),
  }
}
