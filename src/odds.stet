// Exact probability distributions.
import big { Nat }
import ./chance { Chance, divide_exactly }

part proofs/odds

// What may happen, and in how many of `total` equally likely ways. Whole numbers over one
// denominator keep the arithmetic exact, with no fractions to reduce.
pub type Odds<T: Key + Copy + Owned> { pub readonly ways: Map<T, Nat>, pub readonly total: Nat }
  claim @total.value() > 0
  // The chances total exactly one.
  claim all_ways(@ways) == @total.value()
  // Only what can happen is listed.
  claim every _, count in @ways { count.value() > 0 }

pub spec fn all_ways<T: Key + Copy + Owned>(tally: Map<T, Nat>) -> Int {
  tally.entry_list().sum(entry => entry.value.value())
}

pub spec fn ways_of<T: Key + Copy + Owned>(tally: Map<T, Nat>, outcome: T) -> Int {
  if tally.get(outcome) is some(ways) { ways.value() } else { 0 }
}

pub spec fn ways_where<T: Key + Copy + Owned>(
  entries: [MapEntry<T, Nat>],
  test: fn(T) -> Bool,
) -> Int {
  entries.sum(entry => if test(entry.key) { entry.value.value() } else { 0 })
}

// Adds up `worth` of each outcome, once for each of its ways.
pub spec fn weighted<T: Key + Copy + Owned>(tally: Map<T, Nat>, worth: fn(T) -> Int) -> Int {
  tally.entry_list().sum(entry => entry.value.value() * worth(entry.key))
}

// Counts more ways for an outcome to happen.
pub fn add_ways<T: Key + Copy + Owned>(edit tally: Map<T, Nat>, outcome: T, more: Nat) {
  claim all_ways(tally) == all_ways(old tally) + more.value()
  claim every other: T {
    ways_of(tally, other)
      == ways_of(old tally, other) + if other == outcome { more.value() } else { 0 }
  }

  claim every other: T {
    tally.has(other) == (other == outcome or (old tally).has(other))
  }

  edit ways = tally.get_or_insert(outcome, Nat.zero())
  ways = ways.add(more)
}

pub fn certainly<T: Key + Copy + Owned>(outcome: T) -> Odds<T> {
  claim ways_of(result.ways, outcome) == result.total.value()
  claim is_certain(result, outcome)

  var ways = Map<T, Nat>()
  add_ways(edit ways, outcome, Nat.from_u64(1))
  Odds { ways, total: Nat.from_u64(1) }
}

// The chances that were given add up to `above / below`, which isn't one.
pub data WrongTotal { above: Nat, below: Nat }

spec fn share_of(chance: Chance, total: Nat) -> Int {
  chance.ways.value() * total.value() / chance.total.value()
}

// Puts the chances over their least common denominator, leaving out what can't happen.
pub fn from_chances<T: Key + Copy + Owned>(chances: Map<T, Chance>) -> Odds<T> {
  // Each outcome has just the chance that was given for it, and nothing else can happen.
  claim if succeeds {
    every outcome, chance in chances {
      ways_of(result.ways, outcome) * chance.total.value()
        == chance.ways.value() * result.total.value()
    }
  }

  claim if succeeds {
    every outcome, _ in result.ways { chances.has(outcome) }
  }

  // They're refused only if they don't total one, and the total that's reported is theirs.
  claim if fails WrongTotal { above, below } {
    above.value() != below.value()
      and (every _, chance in chances {
        chance.ways.value() * below.value() % chance.total.value() == 0
      })
      and above.value() == chances.entry_list().sum(entry => share_of(entry.value, below))
  }

  var total = Nat.from_u64(1)
  for _, chance in chances {
    invariant total.value() > 0

    denominator = divide_exactly(chance.total, chance.ways.gcd(chance.total))
    total = total.mul(divide_exactly(denominator, denominator.gcd(total)))
  }

  var ways = Map<T, Nat>(), sum = Nat.zero()
  spec given = chances.entry_list()
  spec var done = 0
  for outcome, chance in chances {
    invariant all_ways(ways) == sum.value()
    invariant done == given.size - _rest.size()
    invariant sum.value() == given[..done].sum(entry => share_of(entry.value, total))
    invariant every key, _ in ways { chances.has(key) and not _rest.has(key) }
    invariant every key, each in chances {
      _rest.has(key) or ways_of(ways, key) * each.total.value() == each.ways.value() * total.value()
    }

    spec done += 1
    if chance.ways.is_zero() { continue }
    share = divide_exactly(chance.ways.mul(total), chance.total)
    add_ways(edit ways, outcome, share)
    sum = sum.add(share)
  }

  if sum.compare(total) != 0 { fail WrongTotal { above: sum, below: total } }
  Odds { ways, total }
}

// The odds of what `join` makes of two independent outcomes. Callers follow it with
// `proof same_join`, and proofs/odds.stet says why.
pub fn combine<A: Key + Copy + Owned, B: Key + Copy + Owned, T: Key + Copy + Owned>(
  first: Odds<A>,
  second: Odds<B>,
  join: pure fn(A, B) -> T uses nothing,
) -> Odds<T> {
  claim result.total.value() == first.total.value() * second.total.value()

  // Every pair of outcomes is counted once, toward just the outcome that it leads to.
  claim every outcome: T {
    ways_of(result.ways, outcome) == first.ways.entry_list().sum(
      a => a.value.value() * ways_where(second.ways.entry_list(), b => join(a.key, b) == outcome)
    )
  }

  claim every a, _ in first.ways {
    every b, _ in second.ways {
      joined(a, b, join) returns _ and result.ways.has(joined(a, b, join))
    }
  }

  claim every outcome, _ in result.ways {
    any a, _ in first.ways {
      any b, _ in second.ways { joined(a, b, join) == outcome }
    }
  }

  firsts = first.ways.entry_list()
  seconds = second.ways.entry_list()
  var ways = Map<T, Nat>()
  for i, a in firsts {
    invariant all_ways(ways) == firsts[..i].sum(done => done.value.value()) * second.total.value()
    invariant every outcome: T {
      ways_of(ways, outcome) == firsts[..i].sum(
        done => done.value.value() * ways_where(seconds, b => join(done.key, b) == outcome)
      )
    }

    invariant every _, count in ways { count.value() > 0 }
    invariant every outcome, _ in ways {
      any x in firsts {
        any y in seconds { joined(x.key, y.key, join) == outcome }
      }
    }

    invariant every row in 0..i {
      every column in 0..seconds.size {
        joined(firsts[row].key, seconds[column].key, join) returns _
          and ways.has(joined(firsts[row].key, seconds[column].key, join))
      }
    }

    spec before = ways
    for j, b in seconds {
      invariant all_ways(ways)
        == all_ways(before) + a.value.value() * seconds[..j].sum(done => done.value.value())
      invariant every outcome: T {
        ways_of(ways, outcome)
          == ways_of(before, outcome)
            + a.value.value() * ways_where(seconds[..j], done => join(a.key, done) == outcome)
      }

      invariant every _, count in ways { count.value() > 0 }
      invariant every outcome, _ in ways {
        any x in firsts {
          any y in seconds { joined(x.key, y.key, join) == outcome }
        }
      }

      invariant every outcome, _ in before { ways.has(outcome) }
      invariant every column in 0..j {
        joined(a.key, seconds[column].key, join) returns _
          and ways.has(joined(a.key, seconds[column].key, join))
      }

      add_ways(edit ways, joined(a.key, b.key, join), a.value.mul(b.value))
    }
  }

  Odds { ways, total: first.total.mul(second.total) }
}

// This has a name so that a claim can say that the call returned.
fn joined<A, B, T>(a: A, b: B, join: pure fn(A, B) -> T uses nothing) -> T { join(a, b) }

// The odds of what `change` makes of an outcome.
pub fn map<A: Key + Copy + Owned, T: Key + Copy + Owned>(
  odds: Odds<A>,
  change: pure fn(A) -> T uses nothing,
) -> Odds<T> {
  claim is_mapped(odds, result, change)

  entries = odds.ways.entry_list()
  var ways = Map<T, Nat>()
  for at, entry in entries {
    invariant all_ways(ways) == entries[..at].sum(done => done.value.value())
    invariant every outcome: T {
      ways_of(ways, outcome) == ways_where(entries[..at], done => change(done) == outcome)
    }

    add_ways(edit ways, change(entry.key), entry.value)
  }

  Odds { ways, total: odds.total }
}

// The chance of a number that's no more than `limit`.
pub fn chance_by(odds: Odds<Int>, limit: Int) -> Chance {
  claim result.total == odds.total
  claim result.ways.value() == ways_where(odds.ways.entry_list(), outcome => outcome <= limit)

  var sum = Nat.zero()
  for outcome, ways in odds.ways {
    if outcome <= limit { sum = sum.add(ways) }
  }

  Chance { ways: sum, total: odds.total }
}

pub fn highest(odds: Odds<Int>) -> Int {
  claim odds.ways.has(result), every outcome, _ in odds.ways { outcome <= result }

  odds.ways.keys().max() else panic("chances that total one have an outcome")
}

pub fn lowest(odds: Odds<Int>) -> Int {
  claim odds.ways.has(result), every outcome, _ in odds.ways { outcome >= result }

  odds.ways.keys().min() else panic("chances that total one have an outcome")
}

pub fn none_is_negative(durations: [Odds<Int>]) -> Bool {
  claim result == are_durations(durations)

  durations.all(own => lowest(own) >= 0)
}

pub spec fn are_durations(durations: [Odds<Int>]) -> Bool {
  every own in durations {
    every weeks, _ in own.ways { weeks >= 0 }
  }
}
