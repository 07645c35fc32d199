import ./units { SoldUnits }

// What the sales system said about one product, market and week. A later report corrects an earlier
// one. `out_of_stock` means that there was no stock for some or all of the week.
pub data SalesReport { received_at: Moment, units: SoldUnits, out_of_stock: Bool }
