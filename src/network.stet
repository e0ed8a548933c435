// Which tasks wait for which.
import bitset { BitSet }
import graph
import ./outcomes { Outcome, are_distinct }
import ./paths {
  finish_alike, finish_week, follows, longest_after, longest_from, none_negative, paths_from,
  paths_of,
}

part proofs/network

// Tasks are numbered so that each comes after all that it needs, which leaves no room for a circle.
pub data Network { needs: List<List<Int>> }
  where every task, earlier in needs {
    every need in earlier { 0 <= need < task }
  }

pub fn Network.size(self) -> Size { @needs.size }

// Each of these tasks needs the next, and the last needs the first.
pub data Circle { tasks: List<Int> }

pub fn Circle.is_in(self, needs: [List<Int>]) -> Bool {
  @tasks.size > 0 and every at, task in @tasks {
    0 <= task < needs.size and needs[task].has(@tasks[(at + 1) % @tasks.size])
  }
}

// A network, and the number that each of its tasks had before they were put in order.
pub data Arranged { network: Network, originals: List<Int> }

// Whether it has each of these tasks once, and just the links that they had.
pub spec fn Arranged.is_of(self, needs: [List<Int>]) -> Bool {
  @originals.size == needs.size == @network.size()
    and are_distinct(@originals)
    and (every original in 0..needs.size { @originals.has(original) })
    and every task, original in @originals {
      0 <= original < needs.size
        and (every need in @network.needs[task] { needs[original].has(@originals[need]) })
        and every need in needs[original] {
          any earlier in @network.needs[task] { @originals[earlier] == need }
        }
    }
}

// Renumbers tasks that were listed in any order, or fails with a Circle.
pub fn arrange(needs: [List<Int>]) -> Arranged {
  claim if succeeds { result.is_of(needs) }
  claim if fails Circle { tasks } { Circle { tasks }.is_in(needs) }

  order = graph.Graph.of_lists(needs).reverse_toposort() catch cycle {
    // The library claims nothing of the cycle that it finds.
    circle = Circle { tasks: cycle.nodes.map(Int) }
    if not circle.is_in(needs) { panic("a cycle follows the graph's edges") }
    fail circle
  }

  originals = order.map(Int)
  proof all_once(originals)
  var numbers = List.filled(needs.size, 0)
  for number, original in originals {
    invariant numbers.size == needs.size
      and every done in 0..number { numbers[originals[done]] == done }

    numbers[original] = number
  }

  prove every original, number in numbers {
    0 <= number < originals.size and originals[number] == original
  }

  renumbered = originals.map(original => renumber(needs[original], numbers))
  Arranged { network: Network { needs: renumbered }, originals }
}

// The new numbers of some tasks, in order and with no repeats.
pub fn renumber(tasks: [Int], numbers: [Int]) -> List<Int> {
  claim are_renumbered(tasks, numbers, result)

  var renumbered = tasks.map(task => numbers[task]).sorted()
  renumbered.dedup()
  renumbered
}

pub spec fn are_renumbered(tasks: [Int], numbers: [Int], renumbered: [Int]) -> Bool {
  (every task in tasks { 0 <= task < numbers.size and renumbered.has(numbers[task]) })
    and every number in renumbered {
      any task in tasks { numbers[task] == number }
    }
}

// For each task, the tasks that need it, in order.
pub fn Network.followers(self) -> List<List<Int>> {
  claim @are_followers(result)
  claim every task, later in result {
    every next in 0..@size() { later.count_of(next) == @needs[next].count_of(task) }
  }

  var followers = List.filled(@size(), List<Int>())
  for task, needs in @needs {
    for at, need in needs {
      invariant every other, later in followers {
        every next in 0..@size() {
          later.count_of(next)
            == if next < task {
              @needs[next].count_of(other)
            } else if next == task {
              needs[..at].count_of(other)
            } else {
              0
            }
        }
      }

      invariant every other, later in followers {
        every next: Int {
          later.has(next)
            == ((0 <= next < task and @needs[next].has(other))
              or (next == task and needs[..at].has(other)))
        }
      }

      followers[need].push(task)
    }
  }

  followers
}

pub spec fn Network.are_followers(self, followers: [List<Int>]) -> Bool {
  followers.size == @size() and every task, later in followers {
    (every next in later { 0 <= next < @size() and @needs[next].has(task) })
      and every next, needs in @needs {
        if needs.has(task) { later.has(next) }
      }
  }
}

// The tasks that need nothing.
pub fn Network.first_tasks(self) -> List<Int> {
  claim every task in result { 0 <= task < @size() }
  claim every task, needs in @needs { result.has(task) == needs.is_empty() }
  claim every task: Int { result.count_of(task) <= 1 }

  var first = List<Int>()
  for task, needs in @needs {
    invariant every found in first { 0 <= found < task }

    if needs.is_empty() { first.push(task) }
  }

  first
}

// The tasks that nothing needs.
pub fn Network.last_tasks(self) -> List<Int> {
  claim @are_last(result)

  var is_needed = List.filled(@size(), false)
  for needs in @needs {
    for need in needs {
      invariant every task, needed in is_needed {
        not needed or any others in @needs { others.has(task) }
      }

      is_needed[need] = true
    }
  }

  List.filled_by(@size(), task => task).filter(task => not is_needed[task])
}

// Whether these are tasks, and all the others are needed.
pub spec fn Network.are_last(self, tasks: [Int]) -> Bool {
  (every task in tasks { 0 <= task < @size() }) and every task in 0..@size() {
    tasks.has(task) or any needs in @needs { needs.has(task) }
  }
}

// For each task, all that it waits for, directly or not.
pub fn Network.ancestors(self) -> List<BitSet> {
  claim result.size == @size() and @are_ancestors(result)

  var ancestors = List<BitSet>()
  for task, needs in @needs {
    invariant ancestors.size == task and @are_ancestors(ancestors)

    var earlier = BitSet.new()
    for need in needs {
      invariant every other: Int {
        if earlier.has(other) {
          0 <= other < task and any one in needs { one == other or ancestors[one].has(other) }
        }
      }

      earlier.add(need)
      earlier.add_all(ancestors[need])
    }

    ancestors.push(earlier)
  }

  ancestors
}

// Leaves out each need that a task has through another of its needs anyway. No duration is
// negative, so that changes neither the finish nor which tasks lie on a longest path.
pub fn Network.without_shortcuts(self) -> Network {
  claim result.size() == @size() and finish_alike(self, result)

  ancestors = @ancestors()
  thin = Network { needs: @needs.map(needs => direct_needs(needs, ancestors)) }
  proof thinning_keeps_finish(self, thin, ancestors)
  thin
}

fn direct_needs(needs: [Int], ancestors: [BitSet]) -> List<Int> {
  claim is_thinned(needs, result, ancestors)

  var implied = BitSet.new()
  for need in needs {
    invariant every task: Int {
      if implied.has(task) {
        any other in needs { 0 <= other < ancestors.size and ancestors[other].has(task) }
      }
    }

    implied.add_all(ancestors[need])
  }

  needs.filter(need => not implied.has(need))
}
