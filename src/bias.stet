// Tells a lasting lean in one direction from a few large misses.
import ./judge { Comparison }
import ./units { Units, whole }

const min_weeks = 8

pub type Direction = over | under
pub data Lean { weeks_over: Int, weeks_under: Int, persistent: Direction? }

// For each week in which anything was scored, how far each contender's total was above sales.
pub type WeeklyMisses { by_week: Map<Int, List<Units>> = Map() }

pub fn WeeklyMisses.new() -> WeeklyMisses { WeeklyMisses {} }

pub fn WeeklyMisses.add(edit self, week: Int, comparison: Comparison) {
  edit misses =
    @by_week.get_or_insert_by(week, () => List.filled(comparison.forecasts.size, whole(0)))
  for at, forecast in comparison.forecasts { misses[at] += forecast - whole(comparison.sold) }
}

pub fn WeeklyMisses.lean_of(self, contender: Size) -> Lean {
  lean(@by_week.map((_, misses) => misses[contender]))
}

// Both the count and the size of the misses have to lean. A good forecast of a slow seller is a
// little high in most weeks, and one bulk order can outweigh a year of them.
fn lean(misses: [Units]) -> Lean {
  weeks_over = misses.count(miss => miss > 0)
  weeks_under = misses.count(miss => miss < 0)
  units_over = misses.sum(miss => max(miss, 0))
  units_under = misses.sum(miss => max(-miss, 0))

  persistent: Direction? = if misses.size < min_weeks {
    none
  } else if weeks_over * 4 >= misses.size * 3 and units_over >= units_under * 3 {
    :over
  } else if weeks_under * 4 >= misses.size * 3 and units_under >= units_over * 3 {
    :under
  } else {
    none
  }

  Lean { weeks_over, weeks_under, persistent }
}
