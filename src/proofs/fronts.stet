// Why the times at the gates are all that the passed tasks mean to the finish.
part of steps

// The weeks from a gate to the project's end.
pub spec fn Front.ahead(self, gate: Int, weeks: [Int]) -> Int {
  opaque

  claim result >= 0

  crowd = @crowds.get(gate) else return 0
  greatest(crowd.map(task => longest_from(@network, weeks, task)))
}

// When the project finishes, given the time at each gate and the open tasks' durations.
pub spec fn Front.finish(self, times: [Int], weeks: [Int]) -> Int {
  opaque

  first = weeks_at(times, 0)
  first + greatest(
    range_list(0, @crowds.size).map(gate => weeks_at(times, gate) + @ahead(gate, weeks) - first)
  )
}

pub spec fn Opening.exact_time(self, before: [Int], end: Int) -> Int {
  match self {
    :unchanged(gate) => weeks_at(before, gate)
    :after_task => end
    :after_both(gate) => max(weeks_at(before, gate), end)
  }
}

// The times at a step's gates, if its task takes `own` weeks.
pub spec fn Step.times(self, before: [Int], own: Int) -> [Int] {
  opaque

  claim result.size == @gates.size
  claim every at, gate in @gates {
    result[at] == gate.opening.exact_time(before, weeks_at(before, @gate) + own)
  }

  @gates.map(gate => gate.opening.exact_time(before, weeks_at(before, @gate) + own))
}

pub proof fn latest_gate(front: Front, times: [Int], weeks: [Int]) {
  require 0 < front.crowds.size == times.size
  claim every gate, time in times {
    time + front.ahead(gate, weeks) <= front.finish(times, weeks)
  }

  claim any gate, time in times {
    time + front.ahead(gate, weeks) == front.finish(times, weeks)
  }
}

proof fn longest_at_gate(front: Front, gate: Int, weeks: [Int]) {
  require front.is_sound(), 0 <= gate < front.crowds.size, none_negative(weeks)

  spec ahead = front.ahead(gate, weeks)
  claim every task in front.crowds[gate] {
    front.is_ahead(task) and longest_from(front.network, weeks, task) <= ahead
  }

  claim any task in front.crowds[gate] { longest_from(front.network, weeks, task) == ahead }
}

pub proof fn allowed_are_durations(front: Front, weeks: [Int]) {
  require front.is_sound(), front.draw.allows(weeks)
  claim none_negative(weeks), weeks.size == front.network.size()
}

pub proof fn finish_at_start(front: Front, weeks: [Int]) {
  require front.is_start(front.network, front.draw.durations), none_negative(weeks)
  claim front.finish([0], weeks) == finish_week(front.network, weeks)

  paths_of(front.network, weeks)
  prove every task in 0..front.network.size() {
    longest_from(front.network, weeks, task) <= front.ahead(0, weeks)
  } by {
    starts_at_first_task(front, weeks, task)
  }
}

proof fn starts_at_first_task(front: Front, weeks: [Int], task: Int) {
  require front.is_start(front.network, front.draw.durations),
    none_negative(weeks),
    0 <= task < front.network.size()
  decreases task
  claim longest_from(front.network, weeks, task) <= front.ahead(0, weeks)

  if front.network.needs[task].first() is some(need) {
    starts_at_first_task(front, weeks, need)
    paths_from(front.network, weeks, need)
  }
}

pub proof fn finish_at_end(front: Front, times: [Int], weeks: [Int]) {
  require front.is_end(), times.size == 1, none_negative(weeks)
  claim front.finish(times, weeks) == times[0]
}

// A step changes nothing about the finish, and after it its task's duration isn't needed.
pub proof fn step_keeps_finish(
  front: Front,
  step: Step,
  next: Front,
  times: [Int],
  weeks: [Int],
  own: Int,
) {
  require front.leads_to(step, next), times.size == front.crowds.size
  require weeks.size == front.network.size(), none_negative(weeks), own >= 0
  claim front.finish(times, given(weeks, step.task, own))
    == next.finish(step.times(times, own), weeks)

  all = given(weeks, step.task, own)
  after = step.times(times, own)
  latest_gate(next, after, all)
  prove every gate in 0..after.size { next.ahead(gate, all) == next.ahead(gate, weeks) } by {
    longest_at_gate(next, gate, all)
    longest_at_gate(next, gate, weeks)
    prove every task in next.crowds[gate] {
      longest_from(next.network, all, task) == longest_from(next.network, weeks, task)
    } by {
      passed_is_ignored(next, weeks, step.task, own, task)
    }
  }

  prove every gate, time in after { time + next.ahead(gate, all) <= front.finish(times, all) } by {
    no_later(front, step, next, times, all, gate)
  }

  prove every gate, time in times { time + front.ahead(gate, all) <= next.finish(after, all) } by {
    longest_at_gate(front, gate, all)
    prove every task in front.crowds[gate] {
      time + longest_from(front.network, all, task) <= next.finish(after, all)
    } by {
      no_sooner(front, step, next, times, all, gate, task)
    }
  }
}

proof fn passed_is_ignored(front: Front, weeks: [Int], passed: Int, own: Int, task: Int) {
  require front.is_sound(), not front.draw.is_open(passed), front.is_ahead(task)
  decreases front.network.size() - task

  spec (network, other) = (front.network, given(weeks, passed, own))
  claim longest_from(network, other, task) == longest_from(network, weeks, task)

  paths_from(network, weeks, task)
  paths_from(network, other, task)
  prove every next in 0..network.size() {
    if follows(network, next, task) {
      longest_from(network, other, next) == longest_from(network, weeks, next)
    }
  } by {
    passed_is_ignored(front, weeks, passed, own, next)
  }
}

proof fn no_later(front: Front, step: Step, next: Front, times: [Int], weeks: [Int], gate: Int) {
  require front.leads_to(step, next),
    times.size == front.crowds.size,
    none_negative(weeks),
    0 <= gate < step.gates.size
  claim step.times(times, weeks_at(weeks, step.task))[gate] + next.ahead(gate, weeks)
    <= front.finish(times, weeks)

  opening = step.gates[gate].opening
  latest_gate(front, times, weeks)
  longest_at_gate(next, gate, weeks)
  if opening is :unchanged(before) | :after_both(before) {
    longest_at_gate(front, before, weeks)
    prove every task in next.crowds[gate] { front.crowds[before].has(task) }
  }

  if opening is not :unchanged(_) {
    longest_at_gate(front, step.gate, weeks)
    paths_from(front.network, weeks, step.task)
  }
}

proof fn no_sooner(
  front: Front,
  step: Step,
  next: Front,
  times: [Int],
  weeks: [Int],
  gate: Int,
  task: Int,
) {
  require front.leads_to(step, next), times.size == front.crowds.size, none_negative(weeks)
  require 0 <= gate < times.size, front.crowds[gate].has(task)

  spec after = step.times(times, weeks_at(weeks, step.task))
  claim times[gate] + longest_from(front.network, weeks, task) <= next.finish(after, weeks)

  unfold front.hands_over(step, next) 1
  prove every at, crowd in next.crowds {
    every other in crowd {
      after[at] + longest_from(front.network, weeks, other) <= next.finish(after, weeks)
    }
  }

  if task == step.task {
    one_place(front.crowds, task, gate, step.gate)
    paths_from(front.network, weeks, task)
  }
}

// A gate's span bounds what's ahead of it.
pub proof fn within_span(front: Front, step: Step, next: Front, weeks: [Int], gate: Int) {
  require front.leads_to(step, next), next.draw.allows(weeks), 0 <= gate < step.gates.size

  spec span = step.gates[gate].left
  claim 0 <= span.least <= next.ahead(gate, weeks) <= span.most

  prove every task in next.crowds[gate] {
    next.left[task].least <= longest_from(next.network, weeks, task) <= next.left[task].most
  } by {
    task_within_span(next, weeks, task)
  }
}

proof fn task_within_span(front: Front, weeks: [Int], task: Int) {
  require front.is_sound(), front.draw.allows(weeks), front.is_ahead(task)
  decreases front.network.size() - task

  spec (network, left) = (front.network, front.left)
  claim task < left.size
    and left[task].least <= longest_from(network, weeks, task) <= left[task].most

  paths_from(network, weeks, task)
  if task < network.size() {
    prove every next in 0..network.size() {
      if follows(network, next, task) {
        left[next].least <= longest_from(network, weeks, next) <= left[next].most
      }
    } by {
      task_within_span(front, weeks, next)
    }
  }
}

pub proof fn none_left_at_end(front: Front, step: Step, next: Front) {
  require front.leads_to(step, next), next.is_end()
  claim step.gates[0].left.least == 0
}

pub proof fn slip_ahead(front: Front, gate: Int, weeks: [Int], task: Int) {
  require front.is_sound(),
    0 <= gate < front.crowds.size,
    none_negative(weeks),
    0 <= task < weeks.size
  claim front.ahead(gate, weeks)
    <= front.ahead(gate, slipped(weeks, task))
    <= front.ahead(gate, weeks) + 1

  prove every from in front.crowds[gate] {
    longest_from(front.network, weeks, from)
      <= longest_from(front.network, slipped(weeks, task), from)
      <= longest_from(front.network, weeks, from) + 1
  } by {
    slip_is_small(front.network, weeks, task, from)
  }
}

// Every front of a layout is of the same project.
pub proof fn same_project(layout: Layout, network: Network, durations: [Odds<Int>], at: Int) {
  require layout.is_of(network, durations), 0 <= at <= layout.steps.size
  decreases at
  claim identical(layout.fronts[at].network, network)
    and identical(layout.fronts[at].draw.durations, durations)

  if at > 0 { same_project(layout, network, durations, at - 1) }
}
