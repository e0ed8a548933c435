// Longest paths by recursion, which is how the other proofs reason about them.
part of paths

// The greatest of some numbers and 0.
pub spec fn greatest(numbers: [Int]) -> Int {
  opaque

  claim result >= 0, every number in numbers { number <= result }
  claim result == 0 or any number in numbers { number == result }

  last = numbers.last() else return 0
  max(greatest(numbers[..numbers.size - 1]), last)
}

pub spec fn follows(network: Network, next: Int, task: Int) -> Bool {
  0 <= task < next < network.size() and network.needs[next].has(task)
}

// The weeks from a task's start to the project's end. It's 0 for the end itself.
pub spec fn longest_from(network: Network, weeks: [Int], task: Int) -> Int {
  opaque

  if not 0 <= task < network.size() { return 0 }
  weeks_at(weeks, task) + longest_after(network, weeks, task)
}

// The weeks from a task's end to the project's end.
pub spec fn longest_after(network: Network, weeks: [Int], task: Int) -> Int {
  opaque

  claim result >= 0

  longest_among(network, weeks, task, task + 1)
}

// The same, by way of the followers that are numbered `next` or more.
spec fn longest_among(network: Network, weeks: [Int], task: Int, next: Int) -> Int {
  opaque

  decreases network.size() - next
  claim result >= 0

  if not 0 <= next < network.size() { return 0 }
  others = longest_among(network, weeks, task, next + 1)
  if not follows(network, next, task) { return others }
  max(weeks_at(weeks, next) + longest_among(network, weeks, next, next + 1), others)
}

proof fn paths_among(network: Network, weeks: [Int], task: Int, from: Int) {
  require from >= 0
  decreases network.size() - from

  spec longest = longest_among(network, weeks, task, from)
  claim every next in from..network.size() {
    if follows(network, next, task) { longest_from(network, weeks, next) <= longest }
  }

  claim longest == 0 or any next in from..network.size() {
    follows(network, next, task) and longest_from(network, weeks, next) == longest
  }

  if from < network.size() { paths_among(network, weeks, task, from + 1) }
}

// All that there is to know of one task's longest paths.
pub proof fn paths_from(network: Network, weeks: [Int], task: Int) {
  require task >= 0

  spec after = longest_after(network, weeks, task)
  claim longest_from(network, weeks, task)
    == if 0 <= task < network.size() { weeks_at(weeks, task) + after } else { 0 }
  claim every next in 0..network.size() {
    if follows(network, next, task) { longest_from(network, weeks, next) <= after }
  }

  claim after == 0 or any next in 0..network.size() {
    follows(network, next, task) and longest_from(network, weeks, next) == after
  }

  paths_among(network, weeks, task, task + 1)
}

// The same of the whole project's.
pub proof fn paths_of(network: Network, weeks: [Int]) {
  spec finish = finish_week(network, weeks)
  claim finish >= 0
  claim every task in 0..network.size() { longest_from(network, weeks, task) <= finish }
  claim finish == 0
    or any task in 0..network.size() { longest_from(network, weeks, task) == finish }
}

proof fn no_path_is_longer(network: Network, weeks: [Int], path: Path) {
  require path.is_in(network)
  decreases path.tasks.size
  claim path.length(weeks) <= finish_week(network, weeks)
  claim if path.tasks.size > 0 {
    path.length(weeks) <= longest_from(network, weeks, path.tasks[0])
  }

  paths_of(network, weeks)
  if path.tasks.size > 0 {
    paths_from(network, weeks, path.tasks[0])
    rest = Path { tasks: path.tasks[1..] }
    no_path_is_longer(network, weeks, rest)
  }
}

spec fn path_from(network: Network, weeks: [Int], task: Int) -> Path {
  opaque

  require 0 <= task < network.size()
  decreases network.size() - task
  claim result.is_in(network), result.tasks.size > 0 and result.tasks[0] == task
  claim result.length(weeks) == longest_from(network, weeks, task)

  paths_from(network, weeks, task)
  after = longest_after(network, weeks, task)
  next = range_list(0, network.size()).find_where(
    next => follows(network, next, task) and longest_from(network, weeks, next) == after
  ) else return Path { tasks: [task] }
  Path { tasks: [task] + path_from(network, weeks, next).tasks }
}

spec fn longest_path(network: Network, weeks: [Int]) -> Path {
  opaque

  claim result.is_in(network), result.length(weeks) == finish_week(network, weeks)

  paths_of(network, weeks)
  first = range_list(0, network.size())
      .find_where(task => longest_from(network, weeks, task) == finish_week(network, weeks))
    else return Path { tasks: [] }
  path_from(network, weeks, first)
}

proof fn some_task_ends_late(network: Network, weeks: [Int], starts: [Int], task: Int) {
  require is_schedule(network, weeks, starts), 0 <= task < network.size()
  decreases network.size() - task
  claim any last, start in starts {
    start + weeks[last] >= starts[task] + longest_from(network, weeks, task)
  }

  paths_from(network, weeks, task)
  if range_list(0, network.size()).find_where(
    next => follows(network, next, task)
      and longest_from(network, weeks, next) == longest_after(network, weeks, task)
  ) is some(next) {
    some_task_ends_late(network, weeks, starts, next)
  }
}

proof fn prompt_task_is_in_time(network: Network, weeks: [Int], starts: [Int], task: Int) {
  require is_prompt(network, weeks, starts), 0 <= task < network.size()
  decreases task
  claim starts[task] + longest_from(network, weeks, task) <= finish_week(network, weeks)

  if network.needs[task].first_where(need => starts[need] + weeks[need] == starts[task])
      is some(need) {
    prompt_task_is_in_time(network, weeks, starts, need)
    paths_from(network, weeks, need)
  }
}

// These durations, but with one task slipped. A slip is always of just one week.
pub spec fn slipped(weeks: [Int], task: Int) -> [Int] {
  given(weeks, task, weeks_at(weeks, task) + 1)
}

pub spec fn slip_matters(network: Network, weeks: [Int], task: Int) -> Bool {
  finish_week(network, slipped(weeks, task)) > finish_week(network, weeks)
}

// A task lies on a longest path just if the project would slip with it. So whatever keeps the
// finish for all durations keeps that too.
pub proof fn critical_if_slip_matters(network: Network, weeks: [Int], task: Int) {
  require 0 <= task < weeks.size
  claim lies_on_longest_path(network, weeks, task) == slip_matters(network, weeks, task)

  prove every path: Path {
    if path.is_in(network) and path.tasks.has(task) {
      path.length(weeks) < finish_week(network, slipped(weeks, task))
    }
  } by {
    path_slips(network, weeks, task, path)
    no_path_is_longer(network, slipped(weeks, task), path)
  }

  longest = longest_path(network, slipped(weeks, task))
  path_slips(network, weeks, task, longest)
  no_path_is_longer(network, weeks, longest)
}

proof fn path_slips(network: Network, weeks: [Int], task: Int, path: Path) {
  require 0 <= task < weeks.size, path.is_in(network)
  decreases path.tasks.size
  claim path.length(slipped(weeks, task)) == path.length(weeks) + Int(path.tasks.has(task))
  claim every earlier in path.tasks { earlier <= path.tasks[path.tasks.size - 1] }

  if path.tasks.last() is some(last) {
    before = path.tasks[..path.tasks.size - 1]
    path_slips(network, weeks, task, Path { tasks: before })
  }
}

// A slip adds a week at most to any path.
pub proof fn slip_is_small(network: Network, weeks: [Int], task: Int, from: Int) {
  require 0 <= task < weeks.size, from >= 0

  spec before = longest_from(network, weeks, from)
  claim before <= longest_from(network, slipped(weeks, task), from) <= before + 1

  later = slipped(weeks, task)
  if 0 <= from < network.size() {
    path_slips(network, weeks, task, path_from(network, weeks, from))
    no_path_is_longer(network, later, path_from(network, weeks, from))
    path_slips(network, weeks, task, path_from(network, later, from))
    no_path_is_longer(network, weeks, path_from(network, later, from))
  }
}

pub proof fn read_finish_odds(finish: Odds<Int>, network: Network, durations: [Odds<Int>]) {
  require are_finish_odds(finish, network, durations)
  claim finish.total.value() == ways_in_all(durations)
  claim every week: Int {
    ways_of(finish.ways, week) == ways_to_finish(network, durations, :in_week(week))
  }

  claim every week: Int {
    ways_where(finish.ways.entry_list(), other => other <= week)
      == ways_to_finish(network, durations, :by_week(week))
  }

  unfold ways_to_finish(network, durations, :ever) 1
  prove weighted(finish.ways, week => Int(Period.ever.has(week))) == finish.total.value()
  prove every week: Int {
    weighted(finish.ways, other => Int(Period.in_week(week).has(other)))
      == ways_of(finish.ways, week)
  } by {
    just_one(finish.ways, week, other => ways_of(finish.ways, other))
    sum_same(
      finish.ways.entry_list(),
      entry => entry.value.value() * Int(Period.in_week(week).has(entry.key)),
      entry => if week == entry.key { ways_of(finish.ways, entry.key) } else { 0 },
    )
  }

  prove every week: Int {
    weighted(finish.ways, other => Int(Period.by_week(week).has(other)))
      == ways_where(finish.ways.entry_list(), other => other <= week)
  }
}
