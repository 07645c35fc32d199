// Reads some of one product's rows in one market. The tables of forecasts and of sales both have
// keys of this form.
import server/store

// A product, a market, a week or a block of weeks, and a batch.
pub type SeriesKey = (Text, Text, Int, Int)

pub spec fn is_between(key: SeriesKey, product: Str, market: Str, first: Int, last: Int) -> Bool {
  key.0 == product and key.1 == market and first <= key.2 <= last
}

// Gives `rows` one at a time, since there may be more than a request can hold. It has given the
// first `done` of them.
pub type Reader<V: Copy + Owned + store.DiskRow> {
  walk: store.Iter<SeriesKey, V, store.OnDisk>,
  pub readonly rows: ProofOnly<List<(SeriesKey, V)>>,
  pub readonly done: Int = 0,
}
  claim @walk.plan.is_exact and not @walk.plan.is_reversed and not @walk.plan.is_limited
  claim is_in_order(@rows) and 0 <= @done <= @rows.size
  claim every row in @rows { identical(@walk.plan.rows.get(row.0), some(row.1)) }
  claim every key: SeriesKey {
    if @walk.plan.rows.get(key) is not none { @rows.any(row => row.0 == key) }
  }
  claim every at, row in @rows { (@walk.rows_left().get(row.0) is none) == (at < @done) }

pub fn Reader.next(edit self) -> (SeriesKey, V)? {
  claim identical(@rows, old @rows) and identical(result, @rows.get(old @done))
  claim @done == min(old @done + 1, @rows.size)

  row = try @walk.next()
  @done += 1
  (row.key(), row.value())
}

// Reads the rows for the weeks or blocks from `first` to `last`, in the order of their keys.
pub fn between<V: Copy + Owned + store.DiskRow>(
  table: store.Table<SeriesKey, V, store.OnDisk>,
  product: Str,
  market: Str,
  first: Int,
  last: Int,
) -> Reader<V> {
  claim result.done == 0
    and identical(
      result.rows,
      table.entries().filter(row => is_between(row.0, product, market, first, last)),
    )

  (start, end) = (prefix(product, market, first), prefix(product, market, last))
  prove every key: SeriesKey {
    if key.0 == product and key.1 == market {
      start.follows(key) == (key.2 < first)
        and end.follows(key) == (key.2 < last)
        and end.covers(key) == (key.2 == last)
    }
  } by {
    prefixes_are_in_order(product, market, first, key.2, key.3)
    prefixes_are_in_order(product, market, last, key.2, key.3)
  }

  // `under` takes no row away. It tells the proof that no other product lies between the two ends.
  walk = table.all().under((product, market)).from(start).through(end)
  prove every key: SeriesKey {
    identical(
      walk.rows_left().get(key),
      if is_between(key, product, market, first, last) { table.row(key) } else { none },
    )
  }

  proof filter_keeps_order(table.entries(), row => is_between(row.0, product, market, first, last))
  Reader {
    walk,
    rows: proof_only(
      table.entries().filter(row => is_between(row.0, product, market, first, last))
    ),
  }
}

spec fn is_in_order<V: Exact>(rows: [(SeriesKey, V)]) -> Bool {
  every j in 0..rows.size {
    every i in 0..j { rows[i].0 < rows[j].0 }
  }
}

proof fn filter_keeps_order<V: Exact>(rows: [(SeriesKey, V)], keep: fn((SeriesKey, V)) -> Bool) {
  require is_in_order(rows)
  claim is_in_order(rows.filter(keep))
}

fn prefix(product: Str, market: Str, period: Int) -> store.Prefix<SeriesKey> {
  (product, market, period)
}

proof fn prefixes_are_in_order(product: Text, market: Text, period: Int, other: Int, batch: Int) {
  claim prefix(product, market, period).follows((product, market, other, batch)) == (other < period)
  claim prefix(product, market, period).covers((product, market, other, batch)) == (other == period)
}

// Whether each table has all of the other's rows that count.
pub spec fn agree_on<V: Copy + Owned + store.DiskRow>(
  a: store.Table<SeriesKey, V, store.OnDisk>,
  b: store.Table<SeriesKey, V, store.OnDisk>,
  counts: fn(V) -> Bool,
) -> Bool {
  every key: SeriesKey {
    if a.row(key) is some(row) and counts(row) { identical(b.row(key), some(row)) }
  }
    and every key: SeriesKey {
      if b.row(key) is some(row) and counts(row) { identical(a.row(key), some(row)) }
    }
}

// Tables that agree on some rows also have those rows in the same order.
pub proof fn same_rows<V: Copy + Owned + store.DiskRow>(
  a: store.Table<SeriesKey, V, store.OnDisk>,
  b: store.Table<SeriesKey, V, store.OnDisk>,
  counts: fn(V) -> Bool,
) {
  require agree_on(a, b, counts)
  claim identical(
    a.entries().filter(row => counts(row.1)),
    b.entries().filter(row => counts(row.1)),
  )

  spec in_a = a.entries().filter(row => counts(row.1))
  spec in_b = b.entries().filter(row => counts(row.1))
  filter_keeps_order(a.entries(), row => counts(row.1))
  filter_keeps_order(b.entries(), row => counts(row.1))
  same_members_sorted(in_a, in_b, (one, other) => one.0 < other.0)
}
