// Whether planners' adjustments came closer to sales than the model that they overrode.
import json { Json }
import ./scores { Percent, percent }
import ./units { ForecastUnits, SoldUnits, Units, whole }

// The scored weeks in which an adjustment stood.
pub data Effect {
  helped: Int = 0,
  hurt: Int = 0,
  no_difference: Int = 0,
  model_error: Units = 0,
  adjusted_error: Units = 0,
}

fn Effect.add(edit self, sold: SoldUnits, model: ForecastUnits, adjusted: ForecastUnits) {
  model_error = (model - whole(sold)).abs()
  adjusted_error = (adjusted - whole(sold)).abs()
  @model_error += model_error
  @adjusted_error += adjusted_error
  if adjusted_error < model_error {
    @helped += 1
  } else if adjusted_error > model_error {
    @hurt += 1
  } else {
    @no_difference += 1
  }
}

pub type Adjustments { overall: Effect = Effect {}, by_planner: Map<Text, Effect> = Map() }

pub fn Adjustments.new() -> Adjustments { Adjustments {} }

pub fn Adjustments.add(
  edit self,
  planner: Str,
  sold: SoldUnits,
  model: ForecastUnits,
  adjusted: ForecastUnits,
) {
  @overall.add(sold, model, adjusted)
  @by_planner.get_or_insert(planner, Effect {}).add(sold, model, adjusted)
}

// `value_added` is the error that the adjustments took away, so it's negative if they did harm.
pub data Value {
  helped: Int,
  hurt: Int,
  no_difference: Int,
  model_error: Units,
  adjusted_error: Units,
  value_added: Units,
  value_added_percent: Percent?,
}

pub Value is Json { writes_null = true }

pub data AdjustmentsView { overall: Value, by_planner: Map<Text, Value> }

pub fn Adjustments.view(self) -> AdjustmentsView {
  planners = @by_planner.keys().sorted()
  by_planner = Map.of(planners, planner => (copy planner, @by_planner[planner].value()))
  AdjustmentsView { overall: @overall.value(), by_planner }
}

fn Effect.value(self) -> Value {
  value_added = @model_error - @adjusted_error
  Value {
    helped: @helped,
    hurt: @hurt,
    no_difference: @no_difference,
    model_error: @model_error,
    adjusted_error: @adjusted_error,
    value_added,
    value_added_percent: percent(value_added, @model_error),
  }
}
