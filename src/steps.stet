// Lays out a pass through a network, one task at a time.
//
// Partway through, all that the passed tasks mean to the rest is when they let those start. Tasks
// that have waited for the same passed tasks share that time, and are said to stand at one gate.
// At first the only gate is the project's start, and at last it's the project's end.
import ./network { Network }
import ./odds { Odds }

// Passing `task`, which stood at gate number `gate`, leaves these gates.
pub data Step { task: Int, gate: Int, gates: List<Gate> }

// Where a gate's time comes from: an earlier gate, the end of the step's task, or the later of
// them.
pub type Opening = unchanged(Int) | after_task | after_both(Int)

// A gate's time, given those at the earlier gates and the end of the step's task.
pub fn Opening.time(self, before: [Int], end: Int) -> Int {
  match self {
    :unchanged(gate) => before[gate]
    :after_task => end
    :after_both(gate) => max(before[gate], end)
  }
}

pub data Gate { opening: Opening, left: Span }

// The fewest and the most weeks that there can be from some point to the project's end.
pub data Span { least: Int, most: Int }

// The tasks that stand at each gate.
pub type Groups = List<List<Int>>

// What lies ahead of each task.
pub type Outlook { followers: List<List<Int>>, left: List<Span> }

pub fn Outlook.new(network: Network, durations: [Odds<Int>]) -> Outlook {
  followers = followers_with_end(network)
  Outlook { left: weeks_left(followers, durations), followers }
}

// The step for a task whose needs have all passed, and who stands where after it.
pub fn Outlook.pass(self, groups: Groups, task: Int) -> (Step, Groups) {
  gate = groups.find_where(group => group.has(task)) else panic("all that it needs has passed")
  var gates = List<Gate>(), after = Groups()
  for (opening, group) in take regroup(groups, task, @followers[task]) {
    gates.push(Gate { opening, left: longest_of(group, @left) })
    after.push(group)
  }

  (Step { task, gate, gates }, after)
}

// The steps for an order that has each task after all that it needs.
pub fn lay_out(network: Network, durations: [Odds<Int>], order: [Int]) -> List<Step> {
  outlook = Outlook.new(network, durations)
  var groups: Groups = [network.first_tasks()]
  var steps = List<Step>()
  for task in order {
    (step, after) = outlook.pass(groups, task)
    steps.push(step)
    groups = after
  }

  steps
}

// The project's end counts as one more task, which follows those that nothing else does.
fn followers_with_end(network: Network) -> List<List<Int>> {
  network.followers()
    .map(followers => if followers.is_empty() { [network.size()] } else { followers })
}

// The span from the start of each task, and from the project's end.
fn weeks_left(followers: [List<Int>], durations: [Odds<Int>]) -> List<Span> {
  var left = List.filled(followers.size + 1, Span { least: 0, most: 0 })
  for task, own in reverse durations {
    rest = longest_of(followers[task], left)
    left[task] = Span { least: odds.lowest(own) + rest.least, most: odds.highest(own) + rest.most }
  }

  left
}

fn longest_of(tasks: [Int], left: [Span]) -> Span {
  var span = Span { least: 0, most: 0 }
  for task in tasks {
    span = Span { least: max(span.least, left[task].least), most: max(span.most, left[task].most) }
  }

  span
}

// Who stands together once `passed` has left its gate. Its followers part from the others.
fn regroup(groups: [List<Int>], passed: Int, followers: [Int]) -> List<(Opening, List<Int>)> {
  var regrouped = List<(Opening, List<Int>)>(), newcomers = Set.of(followers)
  for gate, group in groups {
    var following = List<Int>(), others = List<Int>()
    for task in group {
      if newcomers.swap_remove(task) {
        following.push(task)
      } else if task != passed {
        others.push(task)
      }
    }

    if not others.is_empty() { regrouped.push((:unchanged(gate), others)) }
    if not following.is_empty() { regrouped.push((:after_both(gate), following)) }
  }

  if not newcomers.is_empty() { regrouped.push((:after_task, newcomers.keys())) }
  regrouped
}

test "two branches that share a task stand at one gate until one of them waits for more" {
  network = Network { needs: [[], [], [0], [0, 1]] }
  steps = lay_out(network, [1, 2, 3, 4].map(weeks => odds.certainly(weeks)), [0, 1, 2, 3])
  expect steps.map(step => step.gate) == [0, 0, 0, 0]
  expect steps.map(step => step.gates.map(gate => gate.opening)) == [
    [:unchanged(0), :after_task],
    [:unchanged(1), :after_both(1)],
    [:unchanged(1), :after_task],
    [:after_both(1)],
  ]
  expect steps[0].gates.map(gate => gate.left.most) == [6, 4]
}
