// Amounts of furniture.

pub const max_weekly_units = 10_000_000

// A total or a difference. A forecast needn't be whole, since slow sellers average under one a
// week.
pub type Units = Decimal(2)

pub fn whole(count: Int) -> Units { Units.units(100 * count) }

// What's forecast for one product in one market and week.
pub type ForecastUnits = Units where 0 <= it <= max_weekly_units

// What sold of one product in one market and week, before any returns.
pub type SoldUnits = Int where 0 <= it <= max_weekly_units
