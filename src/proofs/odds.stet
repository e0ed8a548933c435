// Facts about weighted sums.
part of odds

// Two weighted sums can be taken in either order.
pub proof fn swapped<A: Key + Copy + Owned, B: Key + Copy + Owned>(
  rows: Map<A, Nat>,
  columns: Map<B, Nat>,
  cell: fn(A, B) -> Int,
  row_sum: fn(A) -> Int,
  column_sum: fn(B) -> Int,
) {
  require every row, _ in rows {
    row_sum(row) == weighted(columns, column => cell(row, column))
  }

  require every column, _ in columns {
    column_sum(column) == weighted(rows, row => cell(row, column))
  }

  claim weighted(rows, row_sum) == weighted(columns, column_sum)

  prove every a in rows.entry_list() {
    a.value.value() * row_sum(a.key)
      == columns.entry_list().sum(b => a.value.value() * (b.value.value() * cell(a.key, b.key)))
  } by {
    sum_scaled(
      columns.entry_list(),
      a.value.value(),
      b => b.value.value() * cell(a.key, b.key),
      b => a.value.value() * (b.value.value() * cell(a.key, b.key)),
    )
  }

  prove every b in columns.entry_list() {
    b.value.value() * column_sum(b.key)
      == rows.entry_list().sum(a => a.value.value() * (b.value.value() * cell(a.key, b.key)))
  } by {
    sum_scaled(
      rows.entry_list(),
      b.value.value(),
      a => a.value.value() * cell(a.key, b.key),
      a => a.value.value() * (b.value.value() * cell(a.key, b.key)),
    )
  }

  sum_by_rows_or_columns(
    rows.entry_list(),
    columns.entry_list(),
    (a, b) => a.value.value() * (b.value.value() * cell(a.key, b.key)),
    a => a.value.value() * row_sum(a.key),
    b => b.value.value() * column_sum(b.key),
  )
}

pub spec fn is_certain<T: Key + Copy + Owned>(odds: Odds<T>, outcome: T) -> Bool {
  entries = odds.ways.entry_list()
  entries.size == 1 and entries[0].key == outcome and entries[0].value.value() == 1
}

// What `combine` claims.
pub spec fn is_combined<A: Key + Copy + Owned, B: Key + Copy + Owned, T: Key + Copy + Owned>(
  first: Odds<A>,
  second: Odds<B>,
  both: Odds<T>,
  join: fn(A, B) -> T,
) -> Bool {
  (every outcome: T {
    ways_of(both.ways, outcome) == first.ways.entry_list().sum(
      a => a.value.value() * ways_where(second.ways.entry_list(), b => join(a.key, b) == outcome)
    )
  })
    and (every a, _ in first.ways {
      every b, _ in second.ways { both.ways.has(join(a, b)) }
    })
    and every outcome, _ in both.ways {
      any a, _ in first.ways {
        any b, _ in second.ways { join(a, b) == outcome }
      }
    }
}

// A sum over combined odds is a sum over the pairs that were combined.
pub proof fn over_pairs<A: Key + Copy + Owned, B: Key + Copy + Owned, T: Key + Copy + Owned>(
  first: Odds<A>,
  second: Odds<B>,
  both: Odds<T>,
  join: fn(A, B) -> T,
  worth: fn(T) -> Int,
  row_sum: fn(A) -> Int,
) {
  require is_combined(first, second, both, join)
  require every a, _ in first.ways { row_sum(a) == weighted(second.ways, b => worth(join(a, b))) }
  claim weighted(both.ways, worth) == weighted(first.ways, row_sum)

  seconds = second.ways.entry_list()
  prove every a in first.ways.entry_list() {
    a.value.value() * row_sum(a.key) == both.ways.entry_list().sum(
      t => a.value.value() * (worth(t.key) * ways_where(seconds, b => join(a.key, b) == t.key))
    )
  } by {
    by_outcome(second.ways, both.ways, b => join(a.key, b), worth)
    sum_scaled(
      both.ways.entry_list(),
      a.value.value(),
      t => worth(t.key) * ways_where(seconds, b => join(a.key, b) == t.key),
      t => a.value.value() * (worth(t.key) * ways_where(seconds, b => join(a.key, b) == t.key)),
    )
  }

  prove every t in both.ways.entry_list() {
    t.value.value() * worth(t.key) == first.ways.entry_list().sum(
      a => a.value.value() * (worth(t.key) * ways_where(seconds, b => join(a.key, b) == t.key))
    )
  } by {
    prove ways_of(both.ways, t.key) == t.value.value()
    sum_scaled(
      first.ways.entry_list(),
      worth(t.key),
      a => a.value.value() * ways_where(seconds, b => join(a.key, b) == t.key),
      a => a.value.value() * (worth(t.key) * ways_where(seconds, b => join(a.key, b) == t.key)),
    )
  }

  sum_by_rows_or_columns(
    first.ways.entry_list(),
    both.ways.entry_list(),
    (a, t) => a.value.value() * (worth(t.key) * ways_where(seconds, b => join(a.key, b) == t.key)),
    a => a.value.value() * row_sum(a.key),
    t => t.value.value() * worth(t.key),
  )
}

proof fn by_outcome<B: Key + Copy + Owned, T: Key + Copy + Owned>(
  from: Map<B, Nat>,
  to: Map<T, Nat>,
  lead: fn(B) -> T,
  worth: fn(T) -> Int,
) {
  require every b, _ in from { to.has(lead(b)) }
  claim weighted(from, b => worth(lead(b)))
    == to.entry_list().sum(t => worth(t.key) * ways_where(from.entry_list(), b => lead(b) == t.key))

  prove every b in from.entry_list() {
    b.value.value() * worth(lead(b.key)) == to.entry_list()
      .sum(t => if lead(b.key) == t.key { b.value.value() * worth(t.key) } else { 0 })
  } by {
    just_one(to, lead(b.key), outcome => b.value.value() * worth(outcome))
  }

  prove every t in to.entry_list() {
    worth(t.key) * ways_where(from.entry_list(), b => lead(b) == t.key)
      == from.entry_list()
        .sum(b => if lead(b.key) == t.key { b.value.value() * worth(t.key) } else { 0 })
  } by {
    sum_scaled(
      from.entry_list(),
      worth(t.key),
      b => if lead(b.key) == t.key { b.value.value() } else { 0 },
      b => if lead(b.key) == t.key { b.value.value() * worth(t.key) } else { 0 },
    )
  }

  sum_by_rows_or_columns(
    from.entry_list(),
    to.entry_list(),
    (b, t) => if lead(b.key) == t.key { b.value.value() * worth(t.key) } else { 0 },
    b => b.value.value() * worth(lead(b.key)),
    t => worth(t.key) * ways_where(from.entry_list(), b => lead(b) == t.key),
  )
}

pub proof fn just_one<T: Key + Copy + Owned>(tally: Map<T, Nat>, outcome: T, worth: fn(T) -> Int) {
  claim tally.entry_list().sum(t => if outcome == t.key { worth(t.key) } else { 0 })
    == if tally.has(outcome) { worth(outcome) } else { 0 }

  if tally.position(outcome) is some(at) {
    sum_differs_at(
      tally.entry_list(),
      at,
      t => if outcome == t.key { worth(t.key) } else { 0 },
      _ => 0,
    )
  }
}

// A number as code would hold it. A `join` that's given to `over_pairs` has to have a value for
// any arguments, even those that would overflow.
pub spec fn fitted(number: Int) -> Int {
  claim Int.min_value() <= result <= Int.max_value()

  if Int.min_value() <= number <= Int.max_value() { number } else { 0 }
}
