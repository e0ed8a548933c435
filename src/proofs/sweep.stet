// Why one sweep of merges keeps the finish, whatever the durations are.
part of collapse

// A sweep that has placed the first tasks of the old core `from`. `numbers` has the new task that
// each went into, and `lasts` the last to go into each new task.
spec data Sweep { from: Network, numbers: List<Int>, lasts: List<Int>, needs: List<List<Int>> }

// Whether a task has one need, which nothing else needs.
spec fn is_chained(network: Network, task: Int) -> Bool {
  0 <= task < network.size() and network.needs[task].size == 1 and every next in 0..network.size() {
    if follows(network, next, network.needs[task][0]) { next == task }
  }
}

proof fn chained_by_followers(network: Network, followers: [List<Int>], task: Int) {
  require network.are_followers(followers), 0 <= task < network.size()
  require every need, later in followers {
    every next in 0..network.size() { later.count_of(next) == network.needs[next].count_of(need) }
  }

  spec needs = network.needs[task]
  claim is_chained(network, task) == (needs.size == 1 and followers[needs[0]].size == 1)
}

spec fn follow_alike(network: Network, first: Int, second: Int) -> Bool {
  every next in 0..network.size() {
    follows(network, next, first) == follows(network, next, second)
  }
}

// Whether a task is still at the end of its block, with nothing chained to it.
spec fn Sweep.is_exit(self, task: Int) -> Bool {
  every next in 0..@numbers.size { not (follows(@from, next, task) and is_chained(@from, next)) }
}

spec fn Sweep.is_sound(self) -> Bool {
  opaque

  claim if result { @is_in_range() }

  @is_in_range()
    and (every task, number in @numbers {
      is_chained(@from, task) or are_renumbered(@from.needs[task], @numbers[..task], @needs[number])
    })
    and (every task, number in @numbers {
      if @is_exit(task) { follow_alike(@from, task, @lasts[number]) }
    })
    and every number, last in @lasts { @numbers[last] == number and @is_exit(last) }
}

spec fn Sweep.is_in_range(self) -> Bool {
  @numbers.size <= @from.size()
    and @lasts.size == @needs.size
    and (every number in @numbers { 0 <= number < @lasts.size })
    and every last in @lasts { 0 <= last < @numbers.size }
}

// The weeks from a new task's start to the project's end.
spec fn Sweep.ahead(self, weeks: [Int], lengths: [Int], number: Int) -> Int {
  weeks_at(lengths, number) + longest_after(@from, weeks, weeks_at(@lasts, number))
}

// Whether each new task, if it takes `lengths`, has as much ahead of it as the old ones in it had.
spec fn Sweep.keeps_paths(self, weeks: [Int], lengths: [Int]) -> Bool {
  opaque

  claim if result {
    none_negative(weeks) and none_negative(lengths) and lengths.size == @lasts.size
  }

  none_negative(weeks)
    and none_negative(lengths)
    and lengths.size == @lasts.size
    and (every task, number in @numbers {
      longest_from(@from, weeks, task) <= @ahead(weeks, lengths, number)
    })
    and every number in 0..@lasts.size {
      any task, own in @numbers {
        own == number
          and not is_chained(@from, task)
          and longest_from(@from, weeks, task) == @ahead(weeks, lengths, number)
      }
    }
}

// The next task starts a block of its own.
spec fn Sweep.start(self, needs: [Int]) -> Sweep {
  Sweep {
    from: @from,
    numbers: @numbers + [@lasts.size],
    lasts: @lasts + [@numbers.size],
    needs: @needs + [needs],
  }
}

spec fn Sweep.can_start(self, needs: [Int]) -> Bool {
  task = @numbers.size
  @is_sound()
    and task < @from.size()
    and not is_chained(@from, task)
    and are_renumbered(@from.needs[task], @numbers, needs)
}

// The next task is merged with an earlier one.
spec fn Sweep.join(self, partner: Int) -> Sweep {
  number = weeks_at(@numbers, partner)
  Sweep {
    from: @from,
    numbers: @numbers + [number],
    lasts: given(@lasts, number, @numbers.size),
    needs: @needs,
  }
}

spec fn Sweep.can_join(self, link: Link, partner: Int) -> Bool {
  task = @numbers.size
  @is_sound() and 0 <= partner < task < @from.size() and match link {
    :chain => is_chained(@from, task) and @from.needs[task][0] == partner
    :parallel => not is_chained(@from, task)
      and @from.needs[task] == @from.needs[partner]
      and follow_alike(@from, task, partner)
  }
}

proof fn join_is_sound(sweep: Sweep, link: Link, partner: Int) {
  require sweep.can_join(link, partner)
  claim sweep.join(partner).is_sound()
  claim follow_alike(sweep.from, partner, sweep.lasts[sweep.numbers[partner]])
  claim link is :chain or not is_chained(sweep.from, partner)
}

proof fn same_after(network: Network, weeks: [Int], first: Int, second: Int) {
  require follow_alike(network, first, second), first >= 0, second >= 0
  claim longest_after(network, weeks, first) == longest_after(network, weeks, second)

  paths_from(network, weeks, first)
  paths_from(network, weeks, second)
}

proof fn start_keeps_paths(sweep: Sweep, needs: [Int], weeks: [Int], lengths: [Int]) {
  require sweep.can_start(needs), sweep.keeps_paths(weeks, lengths)

  spec longer = lengths + [weeks_at(weeks, sweep.numbers.size)]
  claim sweep.start(needs).keeps_paths(weeks, longer)
}

proof fn join_keeps_paths(sweep: Sweep, link: Link, partner: Int, weeks: [Int], lengths: [Int]) {
  require sweep.can_join(link, partner), sweep.keeps_paths(weeks, lengths)

  spec (task, number) = (sweep.numbers.size, sweep.numbers[partner])
  spec joined = given(lengths, number, link.exact_length(lengths[number], weeks_at(weeks, task)))
  claim sweep.join(partner).keeps_paths(weeks, joined)

  next = sweep.join(partner)
  same_after(sweep.from, weeks, partner, sweep.lasts[number])
  if link is :chain {
    paths_from(sweep.from, weeks, partner)
    prove follows(sweep.from, task, partner)

    // All that was ahead of the partner's end is the task and what's ahead of that.
    prove longest_after(sweep.from, weeks, partner) == longest_from(sweep.from, weeks, task)
  }

  prove next.ahead(weeks, joined, number)
    == max(sweep.ahead(weeks, lengths, number), longest_from(sweep.from, weeks, task))
}

spec fn Sweep.ends_in(self, core: Network) -> Bool {
  @is_sound() and @numbers.size == @from.size() and identical(core.needs, @needs)
}

proof fn sweep_keeps_finish(sweep: Sweep, core: Network, weeks: [Int], lengths: [Int]) {
  require sweep.ends_in(core), sweep.keeps_paths(weeks, lengths)
  claim finish_week(core, lengths) == finish_week(sweep.from, weeks)

  paths_of(core, lengths)
  paths_of(sweep.from, weeks)
  prove every number in 0..core.size() {
    longest_from(core, lengths, number) == sweep.ahead(weeks, lengths, number)
  } by {
    same_ahead(sweep, core, weeks, lengths, number)
  }
}

proof fn same_ahead(sweep: Sweep, core: Network, weeks: [Int], lengths: [Int], number: Int) {
  require sweep.ends_in(core), sweep.keeps_paths(weeks, lengths), 0 <= number < core.size()
  decreases core.size() - number
  claim longest_from(core, lengths, number) == sweep.ahead(weeks, lengths, number)

  last = sweep.lasts[number]
  paths_from(core, lengths, number)
  paths_from(sweep.from, weeks, last)
  prove every next in 0..core.size() {
    if follows(core, next, number) {
      longest_from(core, lengths, next) == sweep.ahead(weeks, lengths, next)
    }
  } by {
    same_ahead(sweep, core, weeks, lengths, next)
  }

  prove every task, next in sweep.numbers {
    if follows(sweep.from, task, last) {
      follows(core, next, number)
        and longest_from(sweep.from, weeks, task) <= longest_from(core, lengths, next)
    }
  } by {
    prove not is_chained(sweep.from, task)
    same_links(sweep, core, task, number)
  }

  prove every task, next in sweep.numbers {
    if not is_chained(sweep.from, task) and follows(core, next, number) {
      follows(sweep.from, task, last)
    }
  }
}

// One block follows another just if its first tasks followed the other's last.
proof fn same_links(sweep: Sweep, core: Network, task: Int, number: Int) {
  require sweep.ends_in(core),
    0 <= task < sweep.from.size(),
    not is_chained(sweep.from, task),
    0 <= number < core.size()
  claim follows(core, sweep.numbers[task], number) == follows(sweep.from, task, sweep.lasts[number])
}
