// Why the odds of a few waits can stand in for some tasks, whatever the rest of the project is.
part of summaries

// Some tasks, and waits that include all of theirs.
pub spec data Part { durations: List<Odds<Int>>, tasks: List<Int>, waits: List<Wait> }

// Any project that a part could be in: all its open tasks, and its other waits.
spec data Whole { draw: Draw, waits: List<Wait>, period: Period }

spec fn Part.is_in(self, whole: Whole) -> Bool {
  identical(whole.draw.durations, @durations)
    and every task in @tasks { whole.draw.is_open(task) and not touch(whole.waits, task) }
}

spec fn all_without(draw: Draw, tasks: [Int]) -> Draw {
  opaque

  claim identical(result.durations, draw.durations), result.open.size == draw.open.size
  claim every task, is_open in result.open { is_open == (draw.open[task] and not tasks.has(task)) }

  open = range_list(0, draw.open.size).map(task => draw.is_open(task) and not tasks.has(task))
  Draw { durations: draw.durations, open }
}

// The ways for the project to finish in its period, if the part leaves these waits.
spec fn Part.ways_after(self, whole: Whole, left: [Wait]) -> Int {
  ways_with(all_without(whole.draw, @tasks), left + whole.waits, whole.period)
}

spec fn Part.keeps_ways(self, summary: Odds<Waits>, whole: Whole) -> Bool {
  opaque

  ways_with(whole.draw, @waits + whole.waits, whole.period)
    == weighted(summary.ways, left => @ways_after(whole, left))
}

spec fn Part.can_leave(self, left: [Wait]) -> Bool {
  every task: Int {
    if touch(left, task) { touch(@waits, task) and not @tasks.has(task) }
  }
}

// Whether drawing from the summary is as good as drawing a duration for each of the part's tasks.
pub spec fn Part.is_summed_by(self, summary: Odds<Waits>) -> Bool {
  opaque

  (every left, _ in summary.ways { @can_leave(left) }) and every whole: Whole {
    if @is_in(whole) { @keeps_ways(summary, whole) }
  }
}

pub proof fn nothing_bypassed(part: Part, summary: Odds<Waits>) {
  spec entries = summary.ways.entry_list()

  require part.tasks.size == 0,
    entries.size == 1,
    entries[0].key == part.waits,
    entries[0].value.value() == 1

  claim part.is_summed_by(summary)

  prove every whole: Whole { part.keeps_ways(summary, whole) } by {
    prove identical(all_without(whole.draw, part.tasks), whole.draw)
  }
}

pub spec fn Part.can_add(self, tasks: [Int], durations: [Odds<Int>]) -> Bool {
  identical(@durations, durations)
    and are_distinct(tasks)
    and every task in tasks { 0 <= task < durations.size and not @tasks.has(task) }
}

pub spec fn Part.plus(self, tasks: [Int]) -> Part { Part { ..self, tasks: @tasks + tasks } }

// `waits.bypass`, with a value for any arguments.
spec fn bypassed(all: Waits, task: Int, own: Int) -> Waits {
  if waits.bypass(all, fitted(task), fitted(own)) returns _ {
    waits.bypass(all, fitted(task), fitted(own))
  } else {
    all
  }
}

spec fn is_bypassed(
  before: Odds<Waits>,
  task: Int,
  durations: Odds<Int>,
  after: Odds<Waits>,
) -> Bool {
  is_combined(before, durations, after, (all, own) => bypassed(all, task, own))
    and every all, _ in before.ways {
      every own, _ in durations.ways { is_bypass(bypassed(all, task, own), all, task, own) }
    }
}

proof fn task_is_bypassed(part: Part, task: Int, before: Odds<Waits>, after: Odds<Waits>) {
  require part.is_summed_by(before), 0 <= task < part.durations.size, not part.tasks.has(task)
  require is_bypassed(before, task, part.durations[task], after)

  spec more = part.plus([task])
  claim more.is_summed_by(after)

  prove every whole: Whole {
    if more.is_in(whole) { more.keeps_ways(after, whole) }
  } by {
    bypass_in_whole(part, task, before, after, whole)
  }
}

proof fn bypass_in_whole(
  part: Part,
  task: Int,
  before: Odds<Waits>,
  after: Odds<Waits>,
  whole: Whole,
) {
  spec more = part.plus([task])

  require part.keeps_ways(before, whole),
    more.is_in(whole),
    0 <= task < part.durations.size,
    not part.tasks.has(task)
  require is_bypassed(before, task, part.durations[task], after)

  claim more.keeps_ways(after, whole)

  (owns, draw) = (part.durations[task], all_without(whole.draw, part.tasks))
  prove whole.draw.is_open(task) and not touch(whole.waits, task)
  prove identical(draw.without(task), all_without(whole.draw, more.tasks))
  prove every all, _ in before.ways {
    part.ways_after(whole, all)
      == weighted(owns.ways, own => more.ways_after(whole, bypassed(all, task, own)))
  } by {
    waits.ways_by_duration(draw, all + whole.waits, whole.period, task)
    prove every own, _ in owns.ways {
      waits.ways_given(draw.without(task), all + whole.waits, whole.period, task, own)
        == more.ways_after(whole, bypassed(all, task, own))
    } by {
      around = bypassed(all, task, own)
      waits.bypass_keeps_ways(
        draw.without(task),
        Bypass { task, own, waits: all, around, rest: whole.waits },
        whole.period,
      )
    }
  }

  over_pairs(
    before,
    owns,
    after,
    (all, own) => bypassed(all, task, own),
    left => more.ways_after(whole, left),
    left => part.ways_after(whole, left),
  )
}

// `waits.both`, with a value for any arguments.
spec fn both_of(first: Waits, second: Waits) -> Waits {
  if waits.both(first, second) returns _ { waits.both(first, second) } else { first }
}

pub spec fn is_joined(first: Odds<Waits>, second: Odds<Waits>, joined: Odds<Waits>) -> Bool {
  is_combined(first, second, joined, (a, b) => both_of(a, b)) and every a, _ in first.ways {
    every b, _ in second.ways { are_both(both_of(a, b), a, b) }
  }
}

// Two parts that touch none of each other's tasks, and the part that they make together.
pub spec data Pair { first: Part, second: Part, both: Part }

pub spec fn Pair.is_sound(self) -> Bool {
  identical(@first.durations, @both.durations)
    and identical(@second.durations, @both.durations)
    and (every task in @first.tasks {
      @both.tasks.has(task) and not @second.tasks.has(task) and not touch(@second.waits, task)
    })
    and (every task in @second.tasks { @both.tasks.has(task) and not touch(@first.waits, task) })
    and (every task in @both.tasks { @first.tasks.has(task) or @second.tasks.has(task) })
    and (every wait in @first.waits { @both.waits.has(wait) })
    and (every wait in @second.waits { @both.waits.has(wait) })
    and every wait in @both.waits { @first.waits.has(wait) or @second.waits.has(wait) }
}

pub proof fn parts_join(pair: Pair, first: Odds<Waits>, second: Odds<Waits>, joined: Odds<Waits>) {
  require pair.is_sound(), pair.first.is_summed_by(first), pair.second.is_summed_by(second)
  require is_joined(first, second, joined)
  claim pair.both.is_summed_by(joined)

  prove every a, _ in first.ways {
    every b, _ in second.ways { pair.both.can_leave(both_of(a, b)) }
  } by {
    both_can_leave(pair, a, b, both_of(a, b))
  }

  prove every whole: Whole {
    if pair.both.is_in(whole) { pair.both.keeps_ways(joined, whole) }
  } by {
    join_in_whole(pair, first, second, joined, whole)
  }
}

proof fn both_can_leave(pair: Pair, first: [Wait], second: [Wait], all: [Wait]) {
  require pair.is_sound(),
    pair.first.can_leave(first),
    pair.second.can_leave(second),
    are_both(all, first, second)
  claim pair.both.can_leave(all)
}

// The second part is in the first one's project, and then what the first leaves is in the second's.
proof fn join_in_whole(
  pair: Pair,
  first: Odds<Waits>,
  second: Odds<Waits>,
  joined: Odds<Waits>,
  whole: Whole,
) {
  require pair.is_sound(), pair.first.is_summed_by(first), pair.second.is_summed_by(second)
  require is_joined(first, second, joined), pair.both.is_in(whole)
  claim pair.both.keeps_ways(joined, whole)

  outer = Whole { ..whole, waits: pair.second.waits + whole.waits }
  unfold pair.first.is_summed_by(first) 1
  prove pair.first.is_in(outer)
  same_ways_with(
    whole.draw,
    pair.both.waits + whole.waits,
    pair.first.waits + outer.waits,
    whole.period,
  )
  prove every a, _ in first.ways {
    pair.first.ways_after(outer, a)
      == weighted(second.ways, b => pair.both.ways_after(whole, both_of(a, b)))
  } by {
    second_in_whole(pair, a, second, whole)
  }

  over_pairs(
    first,
    second,
    joined,
    (a, b) => both_of(a, b),
    left => pair.both.ways_after(whole, left),
    left => pair.first.ways_after(outer, left),
  )
}

proof fn second_in_whole(pair: Pair, left: Waits, second: Odds<Waits>, whole: Whole) {
  require pair.is_sound(),
    pair.first.can_leave(left),
    pair.second.is_summed_by(second),
    pair.both.is_in(whole)
  require every b, _ in second.ways { are_both(both_of(left, b), left, b) }
  claim pair.first.ways_after(Whole { ..whole, waits: pair.second.waits + whole.waits }, left)
    == weighted(second.ways, b => pair.both.ways_after(whole, both_of(left, b)))

  inner = Whole {
    draw: all_without(whole.draw, pair.first.tasks),
    waits: left + whole.waits,
    period: whole.period,
  }

  unfold pair.second.is_summed_by(second) 1
  prove pair.second.is_in(inner)
  same_ways_with(
    inner.draw,
    left + (pair.second.waits + whole.waits),
    pair.second.waits + inner.waits,
    whole.period,
  )
  rest = all_without(whole.draw, pair.both.tasks)
  prove identical(all_without(inner.draw, pair.second.tasks), rest)
  prove every b, _ in second.ways {
    pair.second.ways_after(inner, b) == pair.both.ways_after(whole, both_of(left, b))
  } by {
    same_ways_with(rest, b + inner.waits, both_of(left, b) + whole.waits, whole.period)
  }
}

pub spec fn length_of(left: Waits) -> Int { left.first()?.weeks else 0 }

pub spec fn are_lengths(left: Odds<Waits>, weeks: Odds<Int>) -> Bool {
  (every all, _ in left.ways { all.size == 1 }) and every period: Period {
    weighted(weeks.ways, week => Int(period.has(week)))
      == weighted(left.ways, all => Int(period.has(length_of(all))))
  }
}

proof fn lengths_are_kept(left: Odds<Waits>, weeks: Odds<Int>) {
  require is_mapped(left, weeks, all => length_of(all))
  require every all, _ in left.ways { all.size == 1 }
  claim are_lengths(left, weeks)

  prove every period: Period {
    weighted(weeks.ways, week => Int(period.has(week)))
      == weighted(left.ways, all => Int(period.has(length_of(all))))
  } by {
    over_mapped(
      left,
      weeks,
      all => length_of(all),
      week => Int(period.has(week)),
      all => Int(period.has(length_of(all))),
    )
  }
}

pub proof fn all_are_bypassed(all: Part, left: Odds<Waits>, period: Period) {
  require all.is_summed_by(left), every last, _ in left.ways { last.size == 1 }
  require every task in 0..all.durations.size { all.tasks.has(task) }
  require every task in all.tasks { 0 <= task < all.durations.size }
  claim ways_with(draw_of(all.durations), all.waits, period)
    == weighted(left.ways, last => Int(period.has(length_of(last))))

  whole = Whole { draw: draw_of(all.durations), waits: [], period }
  unfold all.is_summed_by(left) 1
  prove all.is_in(whole)
  prove every last, _ in left.ways {
    all.ways_after(whole, last) == Int(period.has(length_of(last)))
  } by {
    prove touch(last, last[0].from) and touch(last, last[0].to) and last + whole.waits == [last[0]]
    waits.last_wait(all_without(whole.draw, all.tasks), last[0], period)
  }
}
