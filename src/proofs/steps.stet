// Who stands at which gate, and how each step changes that.
part of steps

spec fn is_project(network: Network, durations: [Odds<Int>]) -> Bool {
  0 < network.size() == durations.size and are_durations(durations)
}

// How things stand between two steps. The tasks that haven't passed are open in `draw`.
pub spec data Front { network: Network, left: List<Span>, draw: Draw, crowds: List<List<Int>> }

pub spec fn Layout.is_of(self, network: Network, durations: [Odds<Int>]) -> Bool {
  @fronts.size == @steps.size + 1
    and @fronts[0].is_start(network, durations)
    and (every at, step in @steps { @fronts[at].leads_to(step, @fronts[at + 1]) })
    and @fronts[@steps.size].is_end()
}

pub spec fn Front.is_start(self, network: Network, durations: [Odds<Int>]) -> Bool {
  @is_sound()
    and identical(@network, network)
    and identical(@draw, draw_of(durations))
    and @crowds.size == 1
    and every task, needs in network.needs {
      if needs.is_empty() { @crowds[0].has(task) }
    }
}

pub spec fn Front.is_end(self) -> Bool {
  @is_sound()
    and @crowds.size == 1
    and @crowds[0].all(task => task == @network.size())
    and @draw.open.all(is_open => not is_open)
}

pub spec fn Front.is_ahead(self, task: Int) -> Bool {
  @draw.is_open(task) or task == @network.size()
}

pub spec fn Front.is_sound(self) -> Bool {
  opaque

  claim if result {
    @crowds.size > 0
      and @draw.open.size == @network.size()
      and is_project(@network, @draw.durations)
  }

  is_project(@network, @draw.durations)
    and @draw.open.size == @network.size()
    and are_spans(@network, @draw.durations, @left)
    and (every next, needs in @network.needs {
      every task in needs {
        if @draw.is_open(task) { @draw.is_open(next) }
      }
    })
    and @crowds.size > 0
    and (every crowd in @crowds {
      crowd.size > 0 and every task in crowd { @is_ahead(task) }
    })
    and every task: Int { places(@crowds, task) <= 1 }
}

pub spec fn Front.leads_to(self, step: Step, next: Front) -> Bool {
  @is_sound()
    and next.is_sound()
    and @draw.is_open(step.task)
    and identical(next.network, @network)
    and identical(next.draw, @draw.without(step.task))
    and 0 <= step.gate < @crowds.size
    and step.gates.size == next.crowds.size
    and (every gate in step.gates { gate.opening.is_among(@crowds.size) })
    and @hands_over(step, next)
}

// Everyone but the step's task keeps their time, and its followers also wait for it.
spec fn Front.hands_over(self, step: Step, next: Front) -> Bool {
  opaque

  0 <= step.gate < @crowds.size
    and step.gates.size == next.crowds.size
    and @crowds[step.gate].has(step.task)
    and (every at, gate in step.gates { is_longest_of(next.crowds[at], next.left, gate.left) })
    and (every at, gate in step.gates {
      every task in next.crowds[at] {
        gate.opening is :unchanged(_)
          or task == @network.size()
          or follows(@network, task, step.task)
      }
    })
    and (every at, gate in step.gates {
      every before, crowd in @crowds {
        if gate.opening.keeps(before) {
          every task in next.crowds[at] { crowd.has(task) }
        }
      }
    })
    and (every before, crowd in @crowds {
      every task in crowd {
        task == step.task
          or any at, gate in step.gates { gate.opening.keeps(before) and next.crowds[at].has(task) }
      }
    })
    and (any gate in step.gates { gate.opening is not :unchanged(_) })
    and every task in 0..@network.size() {
      if follows(@network, task, step.task) {
        any at, gate in step.gates {
          gate.opening is not :unchanged(_) and next.crowds[at].has(task)
        }
      }
    }
}

pub spec fn Opening.keeps(self, gate: Int) -> Bool {
  self is :unchanged(before) | :after_both(before) and before == gate
}

pub spec fn Opening.is_among(self, gates: Int) -> Bool {
  if self is :unchanged(gate) | :after_both(gate) { 0 <= gate < gates } else { true }
}

spec fn Opening.suits(
  self,
  crowd: [Int],
  before: [List<Int>],
  passed: Int,
  followers: [Int],
) -> Bool {
  crowd.size > 0 and @is_among(before.size) and every task in crowd {
    match self {
      :unchanged(gate) => before[gate].has(task) and task != passed
      :after_task => followers.has(task)
      :after_both(gate) => before[gate].has(task) and followers.has(task)
    }
  }
}

// How many times a task stands at any gate.
spec fn places(crowds: [List<Int>], task: Int) -> Int { crowds.sum(crowd => crowd.count_of(task)) }

spec fn is_parted(
  crowd: [Int],
  passed: Int,
  before: Set<Int>,
  after: Set<Int>,
  following: [Int],
  others: [Int],
) -> Bool {
  every task: Int {
    following.has(task) == (crowd.has(task) and before.has(task))
      and after.has(task) == (before.has(task) and not crowd.has(task))
      and (if others.has(task) { crowd.has(task) and task != passed })
      and (if crowd.has(task) { task == passed or following.has(task) or others.has(task) })
      and following.count_of(task) + others.count_of(task) <= crowd.count_of(task)
  }
}

// Whether these are a task's followers, or else the project's end.
spec fn are_next(network: Network, task: Int, followers: [Int]) -> Bool {
  followers.size > 0
    and (every next in followers { next == network.size() or follows(network, next, task) })
    and every next in 0..network.size() {
      if follows(network, next, task) { followers.has(next) }
    }
}

spec fn is_longest_of(tasks: [Int], left: [Span], span: Span) -> Bool {
  span.least >= 0
    and span.most >= 0
    and (every task in tasks { 0 <= task < left.size and left[task].most <= span.most })
    and (span.least == 0 or any task in tasks { left[task].least == span.least })
}

spec fn is_span_from(own: Odds<Int>, followers: [Int], left: [Span], span: Span) -> Bool {
  every weeks, _ in own.ways {
    weeks <= span.most
      and (every next in followers {
        0 <= next < left.size and weeks + left[next].most <= span.most
      })
      and (span.least <= weeks or any next in followers { span.least <= weeks + left[next].least })
  }
}

spec fn are_spans(network: Network, durations: [Odds<Int>], left: [Span]) -> Bool {
  opaque

  left.size == network.size() + 1
    and left[network.size()] == Span { least: 0, most: 0 }
    and durations.size == network.size()
    and every task, own in durations {
      any followers: List<Int> {
        are_next(network, task, followers) and is_span_from(own, followers, left, left[task])
      }
    }
}

pub spec fn Outlook.is_of(self, network: Network, durations: [Odds<Int>]) -> Bool {
  @followers.size == network.size()
    and are_spans(network, durations, @left)
    and every task, followers in @followers { are_next(network, task, followers) }
}

pub spec fn Outlook.is_pass(self, crowds: [List<Int>], step: Step, after: [List<Int>]) -> Bool {
  0 <= step.task < @followers.size
    and 0 <= step.gate < crowds.size
    and crowds[step.gate].has(step.task)
    and step.gates.size == after.size
    and (every at, gate in step.gates { is_longest_of(after[at], @left, gate.left) })
    and (every at, gate in step.gates {
      gate.opening.suits(after[at], crowds, step.task, @followers[step.task])
    })
    and (every before, crowd in crowds {
      every task in crowd {
        task == step.task
          or any at, gate in step.gates { gate.opening.keeps(before) and after[at].has(task) }
      }
    })
    and (every task in @followers[step.task] {
      any at, gate in step.gates { gate.opening is not :unchanged(_) and after[at].has(task) }
    })
    and every task: Int { places(after, task) <= max(places(crowds, task), 1) }
}

proof fn at_first(front: Front) {
  require is_project(front.network, front.draw.durations),
    identical(front.draw, draw_of(front.draw.durations))
  require are_spans(front.network, front.draw.durations, front.left), front.crowds.size == 1
  require front.crowds[0].size > 0,
    every task in front.crowds[0] { 0 <= task < front.network.size() }
  require every task: Int { front.crowds[0].count_of(task) <= 1 }
  claim front.is_sound()
}

proof fn passes(outlook: Outlook, front: Front, step: Step, next: Front) {
  require front.is_sound(),
    outlook.is_of(front.network, front.draw.durations),
    outlook.is_pass(front.crowds, step, next.crowds)
  require front.draw.is_open(step.task),
    every need in front.network.needs[step.task] { not front.draw.is_open(need) }
  require identical(next.network, front.network),
    identical(next.draw, front.draw.without(step.task))
  require identical(next.left, outlook.left)
  claim front.leads_to(step, next)

  followers = outlook.followers[step.task]
  prove are_next(front.network, step.task, followers)

  prove every at, crowd in next.crowds {
    crowd.size > 0 and every task in crowd { next.is_ahead(task) }
  } by {
    prove step.gates[at].opening.suits(crowd, front.crowds, step.task, followers)
  }

  prove front.hands_over(step, next)
}

proof fn at_last(front: Front) {
  require front.is_sound(), every task in 0..front.network.size() { not front.draw.is_open(task) }
  claim front.is_end()

  end = front.network.size()
  if front.crowds.size > 1 { one_place(front.crowds, end, 0, 1) }
}

proof fn one_place(crowds: [List<Int>], task: Int, first: Int, second: Int) {
  require places(crowds, task) <= 1, 0 <= first < crowds.size, 0 <= second < crowds.size
  require crowds[first].has(task), crowds[second].has(task)
  claim first == second
}
