// Amounts of furniture.

// A total or a difference. A forecast needn't be whole, since slow sellers average under one a
// week.
pub type Units = Decimal(2)

// What's forecast for one product in one market and week.
pub type ForecastUnits = Units where 0 <= it <= 10_000_000

// What sold of one product in one market and week, before any returns.
pub type SoldUnits = Int where 0 <= it <= 10_000_000
