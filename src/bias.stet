// Tells a lasting lean in one direction from a few large misses.
import ./judge { Comparison }
import ./units { Units, whole }

const min_weeks = 8

pub type Direction = over | under
pub data Lean { weeks_over: Int, weeks_under: Int, persistent: Direction? }

// Whether a flag, if there is one, is on the side of a bias that isn't zero.
pub spec fn points_with(flag: Direction?, bias: Int) -> Bool {
  (flag != :over or bias > 0) and (flag != :under or bias < 0)
}

// For each week in which anything was scored, how far each contender's total was above sales.
pub type WeeklyMisses { by_week: Map<Int, List<Units>> = Map() }

// What a contender's misses add up to, in hundredths.
pub spec fn WeeklyMisses.bias(self, contender: Size) -> Int {
  @by_week.values().sum(misses => misses.get(contender)?.units else 0)
}

pub fn WeeklyMisses.new() -> WeeklyMisses {
  claim every contender: Size { result.bias(contender) == 0 }

  WeeklyMisses {}
}

pub fn WeeklyMisses.add(edit self, week: Int, comparison: Comparison) {
  claim every at, forecast in comparison.forecasts {
    @bias(at) == (old self).bias(at) + forecast.units - 100 * comparison.sold
  }

  edit misses =
    @by_week.get_or_insert_by(week, () => List.filled(comparison.forecasts.size, whole(0)))
  for at, forecast in comparison.forecasts { misses[at] += forecast - whole(comparison.sold) }
}

pub fn WeeklyMisses.lean_of(self, contender: Size) -> Lean {
  claim points_with(result.persistent, @bias(contender))

  lean(@by_week.map((_, misses) => misses[contender]))
}

// There are two ways to be flagged. A bias may outweigh the scatter of the weekly misses, as a slow
// seller's can though most weeks have none. Or both the count and the size of the misses may lean.
// That takes both, since a good forecast of a slow seller is a little high in most weeks, and one
// bulk order can outweigh a year of them.
fn lean(misses: [Units]) -> Lean {
  spec bias = misses.sum(miss => miss.units)
  spec is_beyond_scatter =
    bias != 0 and bias * bias >= 8 * misses.sum(miss => miss.units * miss.units)

  claim points_with(result.persistent, bias)

  // Such a bias is flagged however few of the weeks missed, and no other is unless most of them
  // did.
  claim if is_beyond_scatter { result.persistent is not none }
  claim if result.persistent is not none and not is_beyond_scatter {
    misses.size >= 8
      and 4 * misses.count(miss => miss.units.sign() == bias.sign()) >= 3 * misses.size
  }

  weeks_over = misses.count(miss => miss > 0)
  weeks_under = misses.count(miss => miss < 0)
  units_over = misses.sum(miss => max(miss, 0))
  units_under = misses.sum(miss => max(-miss, 0))
  prove bias == units_over.units - units_under.units

  persistent: Direction? = if outweighs_scatter(misses) {
    if units_over > units_under { :over } else { :under }
  } else if misses.size < min_weeks {
    none
  } else if weeks_over * 4 >= misses.size * 3 and units_over >= units_under * 3 {
    :over
  } else if weeks_under * 4 >= misses.size * 3 and units_under >= units_over * 3 {
    :under
  } else {
    none
  }

  Lean { weeks_over, weeks_under, persistent }
}

// It takes `min_weeks` equal misses on one side, or more if they're uneven or some cancel out.
fn outweighs_scatter(misses: [Units]) -> Bool {
  bias = i128(misses.sum(miss => miss.units))
  squares = misses.sum(miss => i128(miss.units) * miss.units)

  // `squares` fits whenever the row's absolute error does, but 8 times it may not. It's a whole
  // number, so dividing the other side loses nothing.
  bias != 0 and bias * bias / min_weeks >= squares
}
