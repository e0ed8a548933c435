// What a project's finish and its longest paths are, once each task has a duration. These
// definitions are for claims, and never run.
import ./network { Network }
import ./odds { Odds, are_durations, just_one, ways_of, ways_where, weighted }
import ./outcomes { Outcome, all_are_allowed, draw_of, given, ways_in_all, weeks_at }

part proofs/paths, proofs/slips

// Some tasks, each of which needs the one before it.
pub spec data Path { tasks: List<Int> }

pub spec fn Path.is_in(self, network: Network) -> Bool {
  (every task in @tasks { 0 <= task < network.size() })
    and every at in 1..@tasks.size { network.needs[@tasks[at]].has(@tasks[at - 1]) }
}

pub spec fn Path.length(self, weeks: [Int]) -> Int { @tasks.sum(task => weeks_at(weeks, task)) }

// The week in which the project finishes. `finish_is_longest_path` says what that is.
pub spec fn finish_week(network: Network, weeks: [Int]) -> Int {
  opaque

  greatest(range_list(0, network.size()).map(task => longest_from(network, weeks, task)))
}

// No path takes longer than the project, and some path takes just as long.
pub proof fn finish_is_longest_path(network: Network, weeks: [Int]) {
  spec finish = finish_week(network, weeks)
  claim every path: Path {
    if path.is_in(network) { path.length(weeks) <= finish }
  }

  claim any path: Path { path.is_in(network) and path.length(weeks) == finish }

  prove every path: Path {
    if path.is_in(network) { path.length(weeks) <= finish }
  } by {
    no_path_is_longer(network, weeks, path)
  }

  path = longest_path(network, weeks)
  prove path.is_in(network) and path.length(weeks) == finish
}

// Whether these starts have no task begin before week 0, or before all that it needs has finished.
pub spec fn is_schedule(network: Network, weeks: [Int], starts: [Int]) -> Bool {
  starts.size == weeks.size == network.size() and every task, start in starts {
    start >= 0 and every need in network.needs[task] { starts[need] + weeks[need] <= start }
  }
}

// Whether no task waits any longer than that.
pub spec fn is_prompt(network: Network, weeks: [Int], starts: [Int]) -> Bool {
  is_schedule(network, weeks, starts) and every task, start in starts {
    start == 0 or any need in network.needs[task] { starts[need] + weeks[need] == start }
  }
}

// The same from the project office's side, with no talk of paths. No schedule can beat the finish,
// and if every task starts as soon as it can, none is still running after it.
pub proof fn finish_is_when_work_ends(network: Network, weeks: [Int], starts: [Int]) {
  require is_schedule(network, weeks, starts)

  spec finish = finish_week(network, weeks)
  claim finish == 0 or any task, start in starts { start + weeks[task] >= finish }
  claim if is_prompt(network, weeks, starts) {
    every task, start in starts { start + weeks[task] <= finish }
  }

  prove every task, _ in starts {
    any last, start in starts { start + weeks[last] >= longest_from(network, weeks, task) }
  } by {
    some_task_ends_late(network, weeks, starts, task)
  }

  if is_prompt(network, weeks, starts) {
    prove every task, start in starts { start + weeks[task] <= finish } by {
      prompt_task_is_in_time(network, weeks, starts, task)
    }
  }
}

pub spec fn lies_on_longest_path(network: Network, weeks: [Int], task: Int) -> Bool {
  opaque

  any path: Path {
    path.is_in(network)
      and path.tasks.has(task)
      and path.length(weeks) == finish_week(network, weeks)
  }
}

pub spec fn none_negative(weeks: [Int]) -> Bool {
  every own in weeks { own >= 0 }
}

// Whether two networks finish in the same week, whatever their tasks' durations are.
pub spec fn finish_alike(first: Network, second: Network) -> Bool {
  every outcome: Outcome {
    if none_negative(outcome.weeks) {
      finish_week(first, outcome.weeks) == finish_week(second, outcome.weeks)
    }
  }
}

// The weeks that a question about the finish can ask about.
pub spec type Period = in_week(Int) | by_week(Int) | ever

pub spec fn Period.has(self, week: Int) -> Bool {
  match self {
    :in_week(only) => week == only
    :by_week(last) => week <= last
    :ever => true
  }
}

// Of all the ways in which the tasks can go, those in which the project finishes in this period.
pub spec fn ways_to_finish(network: Network, durations: [Odds<Int>], period: Period) -> Int {
  opaque

  draw_of(durations).ways(weeks => period.has(finish_week(network, weeks)))
}

// Those in which this task lies on a longest path.
pub spec fn ways_on_longest_path(network: Network, durations: [Odds<Int>], task: Int) -> Int {
  opaque

  draw_of(durations).ways(weeks => lies_on_longest_path(network, weeks, task))
}

pub spec fn are_finish_odds(finish: Odds<Int>, network: Network, durations: [Odds<Int>]) -> Bool {
  every period: Period {
    weighted(finish.ways, week => Int(period.has(week)))
      == ways_to_finish(network, durations, period)
  }
}
