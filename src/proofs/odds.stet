// Facts about weighted sums.
part of odds

pub proof fn same_worth<T: Key + Copy + Owned>(
  tally: Map<T, Nat>,
  worth: fn(T) -> Int,
  other: fn(T) -> Int,
) {
  require every outcome, _ in tally { worth(outcome) == other(outcome) }
  claim weighted(tally, worth) == weighted(tally, other)
}

// Two weighted sums can be taken in either order.
pub proof fn swapped<A: Key + Copy + Owned, B: Key + Copy + Owned>(
  rows: Map<A, Nat>,
  columns: Map<B, Nat>,
  cell: fn(A, B) -> Int,
  row_sum: fn(A) -> Int,
  column_sum: fn(B) -> Int,
) {
  require every row, _ in rows {
    row_sum(row) == weighted(columns, column => cell(row, column))
  }

  require every column, _ in columns {
    column_sum(column) == weighted(rows, row => cell(row, column))
  }

  claim weighted(rows, row_sum) == weighted(columns, column_sum)

  prove every a in rows.entry_list() {
    a.value.value() * row_sum(a.key)
      == columns.entry_list().sum(b => a.value.value() * (b.value.value() * cell(a.key, b.key)))
  } by {
    sum_scaled(
      columns.entry_list(),
      a.value.value(),
      b => b.value.value() * cell(a.key, b.key),
      b => a.value.value() * (b.value.value() * cell(a.key, b.key)),
    )
  }

  prove every b in columns.entry_list() {
    b.value.value() * column_sum(b.key)
      == rows.entry_list().sum(a => a.value.value() * (b.value.value() * cell(a.key, b.key)))
  } by {
    sum_scaled(
      rows.entry_list(),
      b.value.value(),
      a => a.value.value() * cell(a.key, b.key),
      a => a.value.value() * (b.value.value() * cell(a.key, b.key)),
    )
  }

  sum_by_rows_or_columns(
    rows.entry_list(),
    columns.entry_list(),
    (a, b) => a.value.value() * (b.value.value() * cell(a.key, b.key)),
    a => a.value.value() * row_sum(a.key),
    b => b.value.value() * column_sum(b.key),
  )
}

pub spec fn is_certain<T: Key + Copy + Owned>(odds: Odds<T>, outcome: T) -> Bool {
  entries = odds.ways.entry_list()
  entries.size == 1 and entries[0].key == outcome and entries[0].value.value() == 1
}

// What `combine` claims.
pub spec fn is_combined<A: Key + Copy + Owned, B: Key + Copy + Owned, T: Key + Copy + Owned>(
  first: Odds<A>,
  second: Odds<B>,
  both: Odds<T>,
  join: fn(A, B) -> T,
) -> Bool {
  (every outcome: T {
    ways_of(both.ways, outcome) == first.ways.entry_list().sum(
      a => a.value.value() * ways_where(second.ways.entry_list(), b => join(a.key, b) == outcome)
    )
  })
    and (every a, _ in first.ways {
      every b, _ in second.ways { both.ways.has(join(a, b)) }
    })
    and every outcome, _ in both.ways {
      any a, _ in first.ways {
        any b, _ in second.ways { join(a, b) == outcome }
      }
    }
}

// The `join` that code gives to `combine` may panic, on an overflow for one, but lemmas such as
// `over_pairs` need one that has a value for any arguments. So each caller has such a twin,
// `exact`, and swaps it in with this. They only have to agree on the pairs that were combined, and
// `combine` claims that `join` returned for those.
pub proof fn same_join<A: Key + Copy + Owned, B: Key + Copy + Owned, T: Key + Copy + Owned>(
  first: Odds<A>,
  second: Odds<B>,
  join: pure fn(A, B) -> T uses nothing,
  exact: fn(A, B) -> T,
) {
  require every a, _ in first.ways {
    every b, _ in second.ways {
      joined(a, b, join) returns _ and joined(a, b, join) == exact(a, b)
    }
  }

  claim every outcome: T {
    every a in first.ways.entry_list() {
      ways_where(second.ways.entry_list(), b => join(a.key, b) == outcome)
        == ways_where(second.ways.entry_list(), b => exact(a.key, b) == outcome)
    }
  }
}

// A sum over combined odds is a sum over the pairs that were combined.
pub proof fn over_pairs<A: Key + Copy + Owned, B: Key + Copy + Owned, T: Key + Copy + Owned>(
  first: Odds<A>,
  second: Odds<B>,
  both: Odds<T>,
  join: fn(A, B) -> T,
  worth: fn(T) -> Int,
  row_sum: fn(A) -> Int,
) {
  require is_combined(first, second, both, join)
  require every a, _ in first.ways { row_sum(a) == weighted(second.ways, b => worth(join(a, b))) }
  claim weighted(both.ways, worth) == weighted(first.ways, row_sum)

  prove every a, _ in first.ways {
    row_sum(a) == both.ways.entry_list().sum(t => worth(t.key) * ways_to(second, join, a, t.key))
  } by {
    by_outcome(second, both, join, a, worth)
  }

  prove every t in both.ways.entry_list() {
    t.value.value() == weighted(first.ways, a => ways_to(second, join, a, t.key))
  } by {
    prove ways_of(both.ways, t.key) == t.value.value()
  }

  through(first.ways, both.ways, (a, t) => ways_to(second, join, a, t), worth, row_sum)
}

// What `map` claims.
pub spec fn is_mapped<A: Key + Copy + Owned, T: Key + Copy + Owned>(
  before: Odds<A>,
  after: Odds<T>,
  change: fn(A) -> T,
) -> Bool {
  (every outcome: T {
    ways_of(after.ways, outcome) == ways_where(before.ways.entry_list(), a => change(a) == outcome)
  }) and every a, _ in before.ways { after.ways.has(change(a)) }
}

// A sum over mapped odds is a sum over the outcomes that were mapped.
pub proof fn over_mapped<A: Key + Copy + Owned, T: Key + Copy + Owned>(
  before: Odds<A>,
  after: Odds<T>,
  change: fn(A) -> T,
  worth: fn(T) -> Int,
  worth_before: fn(A) -> Int,
) {
  require is_mapped(before, after, change)
  require every outcome, _ in before.ways { worth_before(outcome) == worth(change(outcome)) }
  claim weighted(after.ways, worth) == weighted(before.ways, worth_before)

  // A change is a join that ignores its first outcome.
  by_outcome(before, after, (_, a) => change(a), 0, worth)
  prove every t in after.ways.entry_list() {
    t.value.value() == ways_to(before, (_, a) => change(a), 0, t.key)
  } by {
    prove ways_of(after.ways, t.key) == t.value.value()
  }
}

// The ways in which the second outcome can go, and make `outcome` when it's joined to `a`.
spec fn ways_to<A: Key + Copy + Owned, B: Key + Copy + Owned, T: Key + Copy + Owned>(
  second: Odds<B>,
  join: fn(A, B) -> T,
  a: A,
  outcome: T,
) -> Int {
  ways_where(second.ways.entry_list(), b => join(a, b) == outcome)
}

proof fn through<A: Key + Copy + Owned, T: Key + Copy + Owned>(
  from: Map<A, Nat>,
  to: Map<T, Nat>,
  ways: fn(A, T) -> Int,
  worth: fn(T) -> Int,
  row_sum: fn(A) -> Int,
) {
  spec (rows, columns) = (from.entry_list(), to.entry_list())

  require every a, _ in from {
    row_sum(a) == columns.sum(t => worth(t.key) * ways(a, t.key))
  }

  require every t in columns { t.value.value() == weighted(from, a => ways(a, t.key)) }

  claim weighted(to, worth) == weighted(from, row_sum)

  prove every a in rows {
    a.value.value() * row_sum(a.key)
      == columns.sum(t => a.value.value() * (worth(t.key) * ways(a.key, t.key)))
  } by {
    prove row_sum(a.key) == columns.sum(t => worth(t.key) * ways(a.key, t.key))
    sum_scaled(
      columns,
      a.value.value(),
      t => worth(t.key) * ways(a.key, t.key),
      t => a.value.value() * (worth(t.key) * ways(a.key, t.key)),
    )
  }

  prove every t in columns {
    t.value.value() * worth(t.key)
      == rows.sum(a => a.value.value() * (worth(t.key) * ways(a.key, t.key)))
  } by {
    sum_scaled(
      rows,
      worth(t.key),
      a => a.value.value() * ways(a.key, t.key),
      a => a.value.value() * (worth(t.key) * ways(a.key, t.key)),
    )
  }

  sum_by_rows_or_columns(
    rows,
    columns,
    (a, t) => a.value.value() * (worth(t.key) * ways(a.key, t.key)),
    a => a.value.value() * row_sum(a.key),
    t => t.value.value() * worth(t.key),
  )
}

proof fn by_outcome<A: Key + Copy + Owned, B: Key + Copy + Owned, T: Key + Copy + Owned>(
  second: Odds<B>,
  both: Odds<T>,
  join: fn(A, B) -> T,
  a: A,
  worth: fn(T) -> Int,
) {
  spec (rows, columns) = (second.ways.entry_list(), both.ways.entry_list())

  require every b, _ in second.ways { both.ways.has(join(a, b)) }

  claim weighted(second.ways, b => worth(join(a, b)))
    == columns.sum(t => worth(t.key) * ways_to(second, join, a, t.key))

  prove every b in rows {
    b.value.value() * worth(join(a, b.key))
      == columns.sum(t => if join(a, b.key) == t.key { b.value.value() * worth(t.key) } else { 0 })
  } by {
    just_one(both.ways, join(a, b.key), outcome => b.value.value() * worth(outcome))
  }

  prove every t in columns {
    worth(t.key) * ways_to(second, join, a, t.key)
      == rows.sum(b => if join(a, b.key) == t.key { b.value.value() * worth(t.key) } else { 0 })
  } by {
    sum_scaled(
      rows,
      worth(t.key),
      b => if join(a, b.key) == t.key { b.value.value() } else { 0 },
      b => if join(a, b.key) == t.key { b.value.value() * worth(t.key) } else { 0 },
    )
  }

  sum_by_rows_or_columns(
    rows,
    columns,
    (b, t) => if join(a, b.key) == t.key { b.value.value() * worth(t.key) } else { 0 },
    b => b.value.value() * worth(join(a, b.key)),
    t => worth(t.key) * ways_to(second, join, a, t.key),
  )
}

pub proof fn just_one<T: Key + Copy + Owned>(tally: Map<T, Nat>, outcome: T, worth: fn(T) -> Int) {
  claim tally.entry_list().sum(t => if outcome == t.key { worth(t.key) } else { 0 })
    == if tally.has(outcome) { worth(outcome) } else { 0 }

  if tally.position(outcome) is some(at) {
    sum_differs_at(
      tally.entry_list(),
      at,
      t => if outcome == t.key { worth(t.key) } else { 0 },
      _ => 0,
    )
  }
}

// A number as code would hold it. A `join` that's given to `over_pairs` has to have a value for
// any arguments, even those that would overflow.
pub spec fn fitted(number: Int) -> Int {
  claim Int.min_value() <= result <= Int.max_value()

  if Int.min_value() <= number <= Int.max_value() { number } else { 0 }
}
