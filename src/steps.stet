// Lays out a pass through a network, one task at a time.
//
// Partway through, all that the passed tasks mean to the rest is when they let those start. Tasks
// that have waited for the same passed tasks share that time, and are said to stand at one gate,
// as its crowd. At first the only gate is the project's start, and at last it's the project's end.
import ./network { Network }
import ./odds { Odds, are_durations, none_is_negative }
import ./outcomes { Draw, draw_of, given, weeks_at }
import ./paths {
  finish_week, follows, greatest, longest_from, none_negative, paths_from, paths_of, slip_is_small,
  slipped,
}

part proofs/steps, proofs/fronts

// Passing `task`, which stood at gate number `gate`, leaves these gates.
pub data Step { task: Int, gate: Int, gates: List<Gate> }

// About how many words of memory it takes to follow this many cases or futures across the step.
// That's the unit of all limits on work.
pub fn Step.work(self, count: Int, durations: Odds<Int>) -> F64 {
  F64(count) * F64(durations.ways.size) * F64(@gates.size + 20)
}

// Where a gate's time comes from: an earlier gate, the end of the step's task, or the later of
// them.
pub type Opening = unchanged(Int) | after_task | after_both(Int)

// A gate's time, given those at the earlier gates and the end of the step's task.
pub fn Opening.time(self, before: [Int], end: Int) -> Int {
  match self {
    :unchanged(gate) => before[gate]
    :after_task => end
    :after_both(gate) => max(before[gate], end)
  }
}

pub data Gate { opening: Opening, left: Span }

// The fewest and the most weeks that there can be from some point to the project's end.
pub data Span { least: Int, most: Int }

// Each gate's crowd, which is the tasks that stand at it.
pub type Crowds = List<List<Int>>

// What lies ahead of each task.
pub type Outlook { followers: List<List<Int>>, left: List<Span> }

pub fn Outlook.new(network: Network, durations: [Odds<Int>]) -> Outlook {
  claim if durations.size == network.size() { result.is_of(network, durations) }

  followers = followers_with_end(network)
  Outlook { left: weeks_left(followers, durations), followers }
}

// The step for a task whose needs have all passed, and who stands where after it.
pub fn Outlook.pass(self, crowds: Crowds, task: Int) -> (Step, Crowds) {
  claim result.0.task == task and @is_pass(crowds, result.0, result.1)

  gate = crowds.find_where(crowd => crowd.has(task)) else panic("all that it needs has passed")
  var gates = List<Gate>(), after = Crowds()
  gathered = gather(crowds, task, @followers[task])
  spec pairs = gathered
  for at, (opening, crowd) in take gathered {
    invariant gates.size == at and after.size == at
    invariant every i in 0..at { gates[i].opening == pairs[i].0 and after[i] == pairs[i].1 }
    invariant every i in 0..at { is_longest_of(after[i], @left, gates[i].left) }

    gates.push(Gate { opening, left: longest_of(crowd, @left) })
    after.push(crowd)
  }

  (Step { task, gate, gates }, after)
}

// The steps of a pass. For proofs, it also has how things stand before, between and after them.
pub type Layout { pub steps: List<Step>, pub fronts: ProofOnly<List<Front>> }

// The steps for an order that has each task once, after all that it needs. Nothing is proved of
// the search for an order, so that's checked here.
pub fn lay_out(network: Network, durations: [Odds<Int>], order: [Int]) -> Layout {
  require 0 < network.size() == durations.size, none_is_negative(durations)
  claim result.is_of(network, durations)

  outlook = Outlook.new(network, durations)
  var crowds: Crowds = [network.first_tasks()]
  var steps = List<Step>(), has_passed = List.filled(network.size(), false)
  spec var fronts: List<Front> = [
    Front { network, left: outlook.left, draw: draw_of(durations), crowds },
  ]
  proof at_first(fronts[0])
  for task in order {
    spec front = fronts[fronts.size - 1]

    invariant fronts.size == steps.size + 1 and fronts[0].is_start(network, durations)
    invariant every at, step in steps { fronts[at].leads_to(step, fronts[at + 1]) }
    invariant front.is_sound()
      and identical(front.crowds, crowds)
      and identical(front.left, outlook.left)
    invariant identical(front.network, network) and identical(front.draw.durations, durations)
    invariant has_passed.size == network.size()
    invariant every other, passed in has_passed { front.draw.is_open(other) == not passed }

    if has_passed[task] or not network.needs[task].all(need => has_passed[need]) {
      panic("a task passes once, after all that it needs")
    }

    (step, after) = outlook.pass(crowds, task)
    spec next = Front { network, left: outlook.left, draw: front.draw.without(task), crowds: after }
    proof passes(outlook, front, step, next)
    spec fronts = fronts + [next]
    has_passed[task] = true
    steps.push(step)
    crowds = after
  }

  if has_passed.has(false) { panic("every task passes") }
  proof at_last(fronts[fronts.size - 1])
  Layout { steps, fronts: proof_only(fronts) }
}

// The project's end counts as one more task, which follows those that nothing else does.
fn followers_with_end(network: Network) -> List<List<Int>> {
  claim result.size == network.size()
  claim every task, followers in result { are_next(network, task, followers) }

  network.followers()
    .map(followers => if followers.is_empty() { [network.size()] } else { followers })
}

// The span from the start of each task, and from the project's end.
fn weeks_left(followers: [List<Int>], durations: [Odds<Int>]) -> List<Span> {
  proved require every task, later in followers {
    every next in later { task < next }
  }

  claim result.size == followers.size + 1
  claim if durations.size == followers.size {
    result[followers.size] == Span { least: 0, most: 0 }
      and every task, own in durations { is_span_from(own, followers[task], result, result[task]) }
  }

  var left = List.filled(followers.size + 1, Span { least: 0, most: 0 })
  for task, own in reverse durations {
    invariant if durations.size == followers.size {
      left[followers.size] == Span { least: 0, most: 0 } and every done in task..durations.size {
        is_span_from(durations[done], followers[done], left, left[done])
      }
    }

    rest = longest_of(followers[task], left)
    left[task] = Span { least: odds.lowest(own) + rest.least, most: odds.highest(own) + rest.most }
  }

  left
}

fn longest_of(tasks: [Int], left: [Span]) -> Span {
  claim is_longest_of(tasks, left, result)

  var span = Span { least: 0, most: 0 }
  for task in tasks {
    span = Span { least: max(span.least, left[task].least), most: max(span.most, left[task].most) }
  }

  span
}

// Who stands together once `passed` has left its gate. Its followers part from the others.
fn gather(crowds: [List<Int>], passed: Int, followers: [Int]) -> List<(Opening, List<Int>)> {
  claim every (opening, crowd) in result { opening.suits(crowd, crowds, passed, followers) }
  claim every gate, crowd in crowds {
    every task in crowd {
      task == passed or any (opening, now) in result { opening.keeps(gate) and now.has(task) }
    }
  }

  claim every task in followers {
    any (opening, now) in result { opening is not :unchanged(_) and now.has(task) }
  }

  claim every task: Int {
    places(result.map(pair => pair.1), task) <= max(places(crowds, task), 1)
  }

  var gathered = List<(Opening, List<Int>)>(), newcomers = Set.of(followers)
  for gate, crowd in crowds {
    invariant every (opening, now) in gathered { opening.suits(now, crowds, passed, followers) }
    invariant every done in 0..gate {
      every task in crowds[done] {
        task == passed or any (opening, now) in gathered { opening.keeps(done) and now.has(task) }
      }
    }

    invariant every task in followers {
      newcomers.has(task)
        or any (opening, now) in gathered { opening is not :unchanged(_) and now.has(task) }
    }

    invariant every task: Int {
      if newcomers.has(task) { followers.has(task) and places(crowds[..gate], task) == 0 }
    }

    invariant every task: Int {
      places(gathered.map(pair => pair.1), task) <= places(crowds[..gate], task)
    }

    (following, others) = part_followers(crowd, passed, edit newcomers)
    if not others.is_empty() { gathered.push((:unchanged(gate), others)) }
    if not following.is_empty() { gathered.push((:after_both(gate), following)) }
  }

  prove every task: Int {
    places(gathered.map(pair => pair.1), task) <= places(crowds, task)
  }

  prove every task: Int {
    newcomers.keys().count_of(task) <= if newcomers.has(task) { 1 } else { 0 }
  }

  if not newcomers.is_empty() { gathered.push((:after_task, newcomers.keys())) }
  gathered
}

// Returns a crowd's followers, which it takes out of `newcomers`, and its others but `passed`.
fn part_followers(crowd: [Int], passed: Int, edit newcomers: Set<Int>) -> (List<Int>, List<Int>) {
  claim is_parted(crowd, passed, old newcomers, newcomers, result.0, result.1)

  var following = List<Int>(), others = List<Int>()
  for at, task in crowd {
    invariant is_parted(crowd[..at], passed, old newcomers, newcomers, following, others)

    if newcomers.swap_remove(task) {
      following.push(task)
    } else if task != passed {
      others.push(task)
    }
  }

  (following, others)
}

test "two branches that share a task stand at one gate until one of them waits for more" {
  network = Network { needs: [[], [], [0], [0, 1]] }
  steps = lay_out(network, [1, 2, 3, 4].map(weeks => odds.certainly(weeks)), [0, 1, 2, 3]).steps
  expect steps.map(step => step.gate) == [0, 0, 0, 0]
  expect steps.map(step => step.gates.map(gate => gate.opening)) == [
    [:unchanged(0), :after_task],
    [:unchanged(1), :after_both(1)],
    [:unchanged(1), :after_task],
    [:after_both(1)],
  ]
  expect steps[0].gates.map(gate => gate.left.most) == [6, 4]
}
