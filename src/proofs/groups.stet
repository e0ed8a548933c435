// Why joining all the groups and bypassing the hubs counts the whole project, and each task once.
part of groups

pub spec fn Grouping.is_for(self, durations: [Odds<Int>]) -> Bool {
  durations.size == @network.size() and are_durations(durations)
}

spec fn Grouping.place(self, task: Int) -> Int? { try @group_of.get(task) }

spec fn Grouping.part(self, number: Int, share: [Wait], durations: [Odds<Int>]) -> Part {
  tasks = @groups.get(number) else return Part { durations, tasks: [], waits: share }
  Part { durations, tasks, waits: share }
}

spec fn Grouping.are_known(self, known: Summaries, durations: [Odds<Int>]) -> Bool {
  every key, summary in known { @part(key.0, key.1, durations).is_summed_by(summary) }
}

// Whether each group has a share, which touches no other group.
spec fn Grouping.are_shares(self, shares: [Waits]) -> Bool {
  shares.size == @groups.size and every number, share in shares {
    every wait in share {
      (@place(wait.from) else number) == number and (@place(wait.to) else number) == number
    }
  }
}

spec fn are_shared(all: [Wait], shares: [Waits]) -> Bool {
  (every wait in all {
    any share in shares { share.has(wait) }
  })
    and every share in shares {
      every wait in share { all.has(wait) }
    }
}

// The groups that are outside `low..high`.
spec data Scope {
  grouping: Grouping,
  durations: List<Odds<Int>>,
  shares: List<Waits>,
  low: Int,
  high: Int,
}

spec fn Scope.outside(self, low: Int, high: Int) -> Scope { Scope { ..self, low, high } }

spec fn Scope.has(self, number: Int) -> Bool {
  0 <= number < @shares.size and not @low <= number < @high
}

spec fn Scope.has_task(self, task: Int) -> Bool {
  @grouping.place(task) is some(number) and @has(number)
}

spec fn Scope.waits_below(self, end: Int) -> [Wait] {
  opaque

  decreases end
  claim every wait in result {
    any number in 0..end { @has(number) and @shares[number].has(wait) }
  }

  claim every number in 0..end {
    if @has(number) {
      every wait in @shares[number] { result.has(wait) }
    }
  }

  if end <= 0 { return [] }
  before = @waits_below(end - 1)
  if @has(end - 1) { before + @shares[end - 1] } else { before }
}

spec fn Scope.part(self) -> Part {
  opaque

  claim identical(result.durations, @durations), result.waits == @waits_below(@shares.size)
  claim every task in result.tasks { @has_task(task) }
  claim every task in 0..@grouping.group_of.size {
    if @has_task(task) { result.tasks.has(task) }
  }

  tasks = range_list(0, @grouping.group_of.size).filter(task => @has_task(task))
  Part { durations: @durations, tasks, waits: @waits_below(@shares.size) }
}

proof fn no_groups(scope: Scope, nothing: Odds<Waits>) {
  require scope.low == 0, scope.high == scope.shares.size, is_certain(nothing, Waits())
  claim scope.part().is_summed_by(nothing)

  nothing_bypassed(scope.part(), nothing)
}

// Whether `next` has the same groups with the same shares, and one more.
spec fn Scope.grows_to(self, next: Scope, number: Int) -> Bool {
  identical(next.grouping, @grouping)
    and identical(next.durations, @durations)
    and @grouping.are_shares(@shares)
    and @grouping.are_shares(next.shares)
    and next.has(number)
    and not @has(number)
    and every other in 0..@shares.size {
      other == number or (@has(other) == next.has(other) and @shares[other] == next.shares[other])
    }
}

proof fn group_joins(
  scope: Scope,
  next: Scope,
  number: Int,
  before: Odds<Waits>,
  summary: Odds<Waits>,
  after: Odds<Waits>,
) {
  require scope.grows_to(next, number),
    scope.part().is_summed_by(before),
    is_joined(before, summary, after)

  spec group = scope.grouping.part(number, next.shares[number], scope.durations)

  require group.is_summed_by(summary)

  claim next.part().is_summed_by(after)

  prove every task in group.tasks { scope.grouping.place(task) == number }
  pair = Pair { first: scope.part(), second: group, both: next.part() }
  prove pair.is_sound()
  parts_join(pair, before, summary, after)
}

spec fn Scope.are_summaries(self, alone: [Odds<Waits>]) -> Bool {
  alone.size <= @shares.size and every number, summary in alone {
    @grouping.part(number, @shares[number], @durations).is_summed_by(summary)
  }
}

// Whether these are all the other groups joined, for each in `low..high`.
spec fn Scope.are_others(self, others: [Odds<Waits>]) -> Bool {
  others.size == @high - @low and every at, joined in others {
    @outside(@low + at, @low + at + 1).part().is_summed_by(joined)
  }
}

// A project's waits, shared out, with the task that has slipped in them.
spec data Sharing {
  grouping: Grouping,
  durations: List<Odds<Int>>,
  slipped_task: Int?,
  shares: List<Waits>,
}

spec fn Sharing.whole(self) -> Scope {
  Scope {
    grouping: @grouping,
    durations: @durations,
    shares: @shares,
    low: @shares.size,
    high: @shares.size,
  }
}

spec fn Sharing.is_sound(self) -> Bool {
  @grouping.is_for(@durations)
    and @grouping.are_shares(@shares)
    and @has_ways(@whole().part().waits)
}

spec fn Sharing.has_ways(self, all: [Wait]) -> Bool {
  every period: Period {
    ways_with(draw_of(@durations), all, period)
      == paths.ways_if_slipped(@grouping.network, @durations, @slipped_task, period)
  }
}

spec fn Sharing.is_of(self, grouping: Grouping, durations: [Odds<Int>]) -> Bool {
  @is_sound() and identical(@grouping, grouping) and identical(@durations, durations)
}

proof fn sharing_is_sound(sharing: Sharing, all: [Wait]) {
  require sharing.grouping.is_for(sharing.durations), sharing.grouping.are_shares(sharing.shares)
  require are_shared(all, sharing.shares), sharing.has_ways(all)
  claim sharing.is_sound()

  (draw, joined) = (draw_of(sharing.durations), sharing.whole().part().waits)
  prove every period: Period {
    ways_with(draw, joined, period) == ways_with(draw, all, period)
  } by {
    same_ways_with(draw, joined, all, period)
  }
}

proof fn hubs_finish(sharing: Sharing, left: Odds<Waits>, weeks: Odds<Int>) {
  spec (grouping, durations, groups) = (sharing.grouping, sharing.durations, sharing.whole().part())

  require sharing.is_sound(), are_lengths(left, weeks)
  require if groups.can_add(grouping.hubs, durations) {
    groups.plus(grouping.hubs).is_summed_by(left)
  }

  claim are_slipped_odds(weeks, grouping.network, durations, sharing.slipped_task)

  prove groups.can_add(grouping.hubs, durations)
  all = groups.plus(grouping.hubs)
  prove every period: Period {
    ways_with(draw_of(durations), all.waits, period)
      == weighted(left.ways, last => Int(period.has(length_of(last))))
  } by {
    all_are_bypassed(all, left, period)
  }
}
