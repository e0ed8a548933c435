// Why leaving out shortcuts keeps the finish.
part of network

// Each of a task's ancestors is one of its needs, or an ancestor of one.
pub spec fn Network.are_ancestors(self, ancestors: [BitSet]) -> Bool {
  ancestors.size <= @size() and every task, earlier in ancestors {
    every other: Int {
      if earlier.has(other) {
        0 <= other < task
          and any need in @needs[task] { need == other or ancestors[need].has(other) }
      }
    }
  }
}

spec fn is_thinned(all: [Int], direct: [Int], ancestors: [BitSet]) -> Bool {
  (every need in direct { all.has(need) }) and every need in all {
    direct.has(need)
      or any other in all { 0 <= other < ancestors.size and ancestors[other].has(need) }
  }
}

spec fn Network.thins_to(self, thin: Network, ancestors: [BitSet]) -> Bool {
  @are_ancestors(ancestors)
    and ancestors.size == @size() == thin.size()
    and every task, needs in @needs { is_thinned(needs, thin.needs[task], ancestors) }
}

proof fn thinning_keeps_finish(network: Network, thin: Network, ancestors: [BitSet]) {
  require network.thins_to(thin, ancestors)
  claim finish_alike(network, thin)

  prove every outcome: Outcome {
    if none_negative(outcome.weeks) {
      finish_week(network, outcome.weeks) == finish_week(thin, outcome.weeks)
    }
  } by {
    prove every task in 0..network.size() {
      longest_from(network, outcome.weeks, task) == longest_from(thin, outcome.weeks, task)
    } by {
      same_paths(network, thin, ancestors, outcome.weeks, task)
    }
  }
}

proof fn same_paths(network: Network, thin: Network, ancestors: [BitSet], weeks: [Int], task: Int) {
  require network.thins_to(thin, ancestors), none_negative(weeks), 0 <= task < network.size()
  decreases network.size() - task
  claim longest_from(network, weeks, task) == longest_from(thin, weeks, task)

  paths_from(network, weeks, task)
  paths_from(thin, weeks, task)
  prove every next in 0..network.size() {
    if follows(network, next, task) {
      longest_from(network, weeks, next)
        == longest_from(thin, weeks, next)
        <= longest_after(thin, weeks, task)
    }
  } by {
    same_paths(network, thin, ancestors, weeks, next)
    still_waits(network, thin, ancestors, weeks, task, next)
  }
}

proof fn still_waits(
  network: Network,
  thin: Network,
  ancestors: [BitSet],
  weeks: [Int],
  task: Int,
  next: Int,
) {
  require network.thins_to(thin, ancestors), none_negative(weeks), 0 <= task < next < network.size()
  require network.needs[next].has(task) or ancestors[next].has(task)
  decreases next - task
  claim longest_from(thin, weeks, next) <= longest_after(thin, weeks, task)

  paths_from(thin, weeks, task)
  if network.needs[next].first_where(need => ancestors[need].has(task)) is some(between) {
    still_waits(network, thin, ancestors, weeks, task, between)
    still_waits(network, thin, ancestors, weeks, between, next)
  }
}

// A list that has every number below its size has no room for one twice.
proof fn all_once(numbers: [Int]) {
  require every number in 0..numbers.size { numbers.has(number) }
  claim are_distinct(numbers)

  prove every first in 0..numbers.size {
    every second in 0..first { numbers[first] != numbers[second] }
  } by {
    pigeonhole_in_range(
      range_list(0, numbers.size),
      number => place_without(numbers, number, first),
      0,
      numbers.size - 1,
    )
  }
}

spec fn place_without(numbers: [Int], number: Int, skipped: Int) -> Int {
  at = numbers.find(number) else 0
  if at > skipped { at - 1 } else { at }
}
