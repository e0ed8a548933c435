// The chance of finishing in each week, and by it.
import big { Nat }
import ./chance { Chance }
import ./odds { Odds, ways_of }

pub data Week { number: Int, exactly: Chance, by: Chance }

// The weeks in which the project can finish, in order.
pub fn weeks_of(finish: Odds<Int>) -> List<Week> {
  claim every week in result {
    week.exactly.total == finish.total and week.by.total == finish.total
  }

  // Each row has the chance of its own week, and no week in which the project can finish is
  // missing.
  claim every week in result {
    finish.ways.has(week.number) and week.exactly.ways.value() == ways_of(finish.ways, week.number)
  }

  claim every number, _ in finish.ways {
    any week in result { week.number == number }
  }

  // The chances total exactly one.
  claim result.sum(week => week.exactly.ways.value()) == finish.total.value()

  // The chance by a week is the sum of the chances up to it.
  claim every at, week in result {
    week.by.ways.value() == result[..at + 1].sum(earlier => earlier.exactly.ways.value())
  }

  claim every at in 1..result.size { result[at - 1].number < result[at].number }

  entries = finish.ways.entry_list().sorted_by(entry => entry.key)
  var weeks = List<Week>(), so_far = Nat.zero()
  for at, entry in entries {
    invariant weeks.size == at
    invariant every i, week in weeks {
      week.number == entries[i].key and week.exactly.ways == entries[i].value
    }

    invariant so_far.value() == entries[..at].sum(done => done.value.value())
    invariant so_far.value() == weeks.sum(week => week.exactly.ways.value())

    so_far = so_far.add(entry.value)
    weeks.push(Week {
      number: entry.key,
      exactly: Chance { ways: entry.value, total: finish.total },
      by: Chance { ways: so_far, total: finish.total },
    })
  }

  weeks
}
