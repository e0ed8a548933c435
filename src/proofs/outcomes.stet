// Outcomes can be counted a task at a time, in any order.
part of outcomes

pub spec fn Draw.is_open(self, task: Int) -> Bool { 0 <= task < @open.size and @open[task] }

pub spec fn Draw.without(self, task: Int) -> Draw {
  if not 0 <= task < @open.size { return self }
  Draw { durations: @durations, open: @open.with_item_at(task, false) }
}

pub spec fn Draw.allows(self, weeks: [Int]) -> Bool {
  weeks.size == @open.size and every task, own in weeks {
    if @open[task] { @durations[task].ways.has(own) } else { own == 0 }
  }
}

// These durations, but with `own` for one task.
pub spec fn given(weeks: [Int], task: Int, own: Int) -> [Int] {
  if 0 <= task < weeks.size { weeks.with_item_at(task, own) } else { weeks }
}

pub proof fn all_are_allowed(draw: Draw) {
  decreases draw.open.size
  claim every outcome in draw.outcomes() { draw.allows(outcome.weeks) }

  if draw.open.size > 0 { all_are_allowed(draw.but_last()) }
}

pub proof fn same_ways(draw: Draw, test: fn([Int]) -> Bool, other: fn([Int]) -> Bool) {
  require every outcome in draw.outcomes() { test(outcome.weeks) == other(outcome.weeks) }
  claim draw.ways(test) == draw.ways(other)
}

// Any open task can be the first to get its duration.
pub proof fn split_on(draw: Draw, task: Int, test: fn([Int]) -> Bool) {
  require draw.is_open(task)
  claim draw.ways(test) == weighted(
    draw.durations[task].ways,
    own => draw.without(task).ways(weeks => test(given(weeks, task, own))),
  )

  split_before(draw, task, [], test)
  same_ways(draw, test, weeks => test(weeks + []))
  prove every own, _ in draw.durations[task].ways {
    draw.without(task).ways_given([], task, own, test)
      == draw.without(task).ways(weeks => test(given(weeks, task, own)))
  }
}

pub proof fn split_last(draw: Draw, test: fn([Int]) -> Bool) {
  require draw.open.size > 0

  spec last = draw.open.size - 1
  spec first = draw.but_last()
  claim if not draw.open[last] { draw.ways(test) == first.ways(weeks => test(weeks + [0])) }
  claim if draw.open[last] {
    draw.ways(test)
      == weighted(draw.durations[last].ways, own => first.ways(weeks => test(weeks + [own])))
  }

  unfold draw.outcomes() 1
  followed_by_one(first.outcomes(), 0, 1, test)
  followed_by_each(first.outcomes(), draw.durations[last].ways.entry_list(), test)
}

proof fn followed_by_one(before: [Outcome], own: Int, ways: Int, test: fn([Int]) -> Bool) {
  claim passing(followed_by(before, own, ways), test)
    == ways * passing(before, weeks => test(weeks + [own]))
}

proof fn followed_by_each(before: [Outcome], all: [MapEntry<Int, Nat>], test: fn([Int]) -> Bool) {
  decreases all.size
  claim passing(all.flat_map(own => followed_by(before, own.key, own.value.value())), test)
    == all.sum(own => own.value.value() * passing(before, weeks => test(weeks + [own.key])))

  if all.last() is some(own) {
    followed_by_each(before, all[..all.size - 1], test)
    followed_by_one(before, own.key, own.value.value(), test)
  }
}

// The ways for the first tasks, when the rest take `later`. An induction goes by this, so that the
// test stays the same.
spec fn Draw.ways_before(self, later: [Int], test: fn([Int]) -> Bool) -> Int {
  @ways(weeks => test(weeks + later))
}

spec fn Draw.ways_given(self, later: [Int], task: Int, own: Int, test: fn([Int]) -> Bool) -> Int {
  @ways_before(later, weeks => test(given(weeks, task, own)))
}

proof fn step_back(draw: Draw, later: [Int], test: fn([Int]) -> Bool) {
  require draw.open.size > 0

  spec last = draw.open.size - 1
  claim draw.ways_before(later, test)
    == if draw.open[last] {
      weighted(draw.durations[last].ways, own => draw.but_last().ways_before([own] + later, test))
    } else {
      draw.but_last().ways_before([0] + later, test)
    }

  split_last(draw, weeks => test(weeks + later))
}

proof fn split_before(draw: Draw, task: Int, later: [Int], test: fn([Int]) -> Bool) {
  require draw.is_open(task)
  decreases draw.open.size
  claim draw.ways_before(later, test) == weighted(
    draw.durations[task].ways,
    own => draw.without(task).ways_given(later, task, own, test),
  )

  last = draw.open.size - 1
  (first, rest) = (draw.but_last(), draw.without(task))
  (owns, others) = (draw.durations[task].ways, draw.durations[last].ways)
  step_back(draw, later, test)
  if task == last {
    prove identical(rest.but_last(), first)
    prove every own, _ in owns {
      rest.ways_given(later, task, own, test) == first.ways_before([own] + later, test)
    } by {
      step_back(rest, later, weeks => test(given(weeks, task, own)))
      all_are_allowed(first)
      prove every outcome in first.outcomes() {
        given(outcome.weeks + ([0] + later), task, own) == outcome.weeks + ([own] + later)
      }
    }
  } else if draw.open[last] {
    both = first.without(task)
    prove identical(rest.but_last(), both)
    prove every own, _ in owns {
      rest.ways_given(later, task, own, test)
        == weighted(others, other => both.ways_given([other] + later, task, own, test))
    } by {
      step_back(rest, later, weeks => test(given(weeks, task, own)))
    }

    prove every other, _ in others {
      first.ways_before([other] + later, test)
        == weighted(owns, own => both.ways_given([other] + later, task, own, test))
    } by {
      split_before(first, task, [other] + later, test)
    }

    swapped(
      owns,
      others,
      (own, other) => both.ways_given([other] + later, task, own, test),
      own => rest.ways_given(later, task, own, test),
      other => first.ways_before([other] + later, test),
    )
  } else {
    prove identical(rest.but_last(), first.without(task))
    split_before(first, task, [0] + later, test)
    prove every own, _ in owns {
      rest.ways_given(later, task, own, test)
        == first.without(task).ways_given([0] + later, task, own, test)
    } by {
      step_back(rest, later, weeks => test(given(weeks, task, own)))
    }
  }
}

pub proof fn one_outcome(draw: Draw) {
  require every is_open in draw.open { not is_open }
  decreases draw.open.size
  claim draw.outcomes().size == 1 and draw.outcomes()[0].ways == 1

  if draw.open.size > 0 { one_outcome(draw.but_last()) }
}

// The durations of some tasks.
pub spec fn picked(weeks: [Int], tasks: [Int]) -> [Int] {
  opaque

  claim result.size == tasks.size, every at, task in tasks { result[at] == weeks_at(weeks, task) }

  tasks.map(task => weeks_at(weeks, task))
}

pub spec fn are_distinct(tasks: [Int]) -> Bool {
  every first in 0..tasks.size {
    every second in 0..first { tasks[first] != tasks[second] }
  }
}

pub proof fn same_outcomes(first: Draw, second: Draw) {
  require first.open == second.open,
    every task in 0..first.open.size { identical(first.durations[task], second.durations[task]) }
  decreases first.open.size
  claim first.outcomes() == second.outcomes()

  if first.open.size > 0 { same_outcomes(first.but_last(), second.but_last()) }
}

// Whether `other` is these of this draw's tasks, which include all that are open.
pub spec fn Draw.is_renamed(self, other: Draw, tasks: [Int]) -> Bool {
  tasks.size == other.open.size
    and are_distinct(tasks)
    and (every at, task in tasks {
      0 <= task < @open.size
        and @open[task] == other.open[at]
        and identical(@durations[task], other.durations[at])
    })
    and every task, is_open in @open {
      if is_open { tasks.has(task) }
    }
}

pub proof fn renaming_keeps_ways(draw: Draw, other: Draw, tasks: [Int], test: fn([Int]) -> Bool) {
  require draw.is_renamed(other, tasks)
  claim draw.ways(weeks => test(picked(weeks, tasks))) == other.ways(test)

  rename_before(draw, other, tasks, [], test)
}

proof fn rename_before(
  draw: Draw,
  other: Draw,
  tasks: [Int],
  later: [Int],
  test: fn([Int]) -> Bool,
) {
  require draw.is_renamed(other, tasks)
  decreases tasks.size
  claim draw.ways(weeks => test(picked(weeks, tasks) + later)) == other.ways_before(later, test)

  if tasks.last() is some(task) {
    (earlier, rest) = (tasks[..tasks.size - 1], draw.without(task))
    step_back(other, later, test)
    all_are_allowed(rest)
    prove every one in earlier { one != task }
    prove rest.is_renamed(other.but_last(), earlier)
    if draw.open[task] {
      split_on(draw, task, weeks => test(picked(weeks, tasks) + later))
      prove every own, _ in draw.durations[task].ways {
        rest.ways(weeks => test(picked(given(weeks, task, own), tasks) + later))
          == other.but_last().ways_before([own] + later, test)
      } by {
        rename_before(rest, other.but_last(), earlier, [own] + later, test)
        prove every outcome in rest.outcomes() {
          picked(given(outcome.weeks, task, own), tasks) + later
            == picked(outcome.weeks, earlier) + ([own] + later)
        }
      }
    } else {
      prove identical(rest, draw)
      rename_before(draw, other.but_last(), earlier, [0] + later, test)
      prove every outcome in draw.outcomes() {
        picked(outcome.weeks, tasks) + later == picked(outcome.weeks, earlier) + ([0] + later)
      }
    }
  } else {
    one_outcome(draw)
    one_outcome(other)
    all_are_allowed(other)
    prove picked(draw.outcomes()[0].weeks, tasks) == other.outcomes()[0].weeks
  }
}

// The number of ways in which the first `count` tasks can go.
pub spec fn ways_of_first(durations: [Odds<Int>], count: Int) -> Int {
  opaque

  require 0 <= count <= durations.size

  Draw { durations, open: draw_of(durations).open[..count] }.ways(_ => true)
}

pub proof fn totals_multiply(durations: [Odds<Int>], count: Int) {
  require 0 <= count <= durations.size

  spec ways = ways_of_first(durations, count)
  claim ways
    == if count == 0 {
      1
    } else {
      ways_of_first(durations, count - 1) * durations[count - 1].total.value()
    }

  claim if count == durations.size { ways == ways_in_all(durations) }

  first = Draw { durations, open: draw_of(durations).open[..count] }
  unfold ways_of_first(durations, count) 1
  prove if count == durations.size { identical(first, draw_of(durations)) }
  if count == 0 {
    one_outcome(first)
  } else {
    unfold ways_of_first(durations, count - 1) 1
    split_last(first, _ => true)
    prove first.but_last().open == draw_of(durations).open[..count - 1]
    before = ways_of_first(durations, count - 1)
    prove first.but_last().ways(_ => true) == before
    sum_scaled(
      durations[count - 1].ways.entry_list(),
      before,
      own => own.value.value(),
      own => own.value.value() * before,
    )
  }
}
