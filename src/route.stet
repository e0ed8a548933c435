// Chooses the order in which to pass a network's tasks.
//
// Every order gives the same answers, but one that opens many uncertain branches at once can have
// millions of times more cases than another. So this estimates the cases of two orders, and takes
// the better. Its floats never reach an answer.
import bitset { BitSet }
import ./network { Network }
import ./odds { Odds }
import ./steps { Crowds, Layout, Outlook, Step }

// Once this many ways to take the next step have been tried, less promising routes are dropped.
const tries_per_step = 256

// The start of an order. `earliest` and `latest` bound the time at each gate, and `effort`
// estimates the cases so far.
type Route {
  order: List<Int> = [],
  passed: BitSet = BitSet.new(),
  crowds: Crowds,
  earliest: List<Int> = [0],
  latest: List<Int> = [0],
  effort: F64 = 0.0,
}

pub fn choose(network: Network, durations: [Odds<Int>]) -> Layout {
  claim result.is_of(network, durations)

  searched = search(network, durations)
  tidy = branch_by_branch(network, durations)
  steps.lay_out(
    network,
    durations,
    if searched.effort < tidy.effort { searched.order } else { tidy.order },
  )
}

// About what it takes to choose, as `Step.work` counts it.
pub fn work(network: Network) -> F64 { F64(2 * tries_per_step) * F64(network.size()).powi(2) }

// A beam search for the least effort. It usually wins, but on a very wide network it can open many
// branches that each look cheap.
fn search(network: Network, durations: [Odds<Int>]) -> Route {
  outlook = Outlook.new(network, durations)
  var routes: List<Route> = [Route { crowds: [network.first_tasks()] }]
  for _ in 0..network.size() {
    var longer = List<Route>()
    for route in routes {
      for task in route.ready_tasks(network) {
        longer.push(route.then(outlook, task, durations[task]))
      }

      if longer.size >= tries_per_step { break }
    }

    // Routes that have passed the same tasks face the same work, so only the cheapest is kept.
    longer.sort_by(route => route.effort)
    var seen = Set<List<u64>>()
    longer.retain(route => seen.add(route.passed.key()))
    routes = longer
  }

  routes[0]
}

// Always works toward the gate that the fewest tasks would empty.
fn branch_by_branch(network: Network, durations: [Odds<Int>]) -> Route {
  outlook = Outlook.new(network, durations)
  var ancestors = network.ancestors()
  ancestors.push(BitSet.new().complement(network.size()))  // The project's end needs everything.

  var route = Route { crowds: [network.first_tasks()] }
  for _ in 0..network.size() {
    chores = route.crowds.map(crowd => route.tasks_to_pass(crowd, ancestors))
    nearest = chores.min_by(tasks => tasks.count()) else panic("there's always a gate")

    // A task's needs have lower numbers, so the lowest is ready.
    task = nearest.first_from(0) else panic("a gate's tasks haven't passed")
    route = route.then(outlook, task, durations[task])
  }

  route
}

fn Route.tasks_to_pass(self, crowd: [Int], ancestors: [BitSet]) -> BitSet {
  var tasks = BitSet.new()
  for task in crowd {
    tasks.add(task)
    tasks.add_all(ancestors[task])
  }

  tasks.remove_all(@passed)
  tasks
}

fn Route.ready_tasks(self, network: Network) -> List<Int> {
  @crowds
    .flat_map(crowd => crowd)
    .filter(task => task < network.size() and network.needs[task].all(need => @passed.has(need)))
}

fn Route.then(self, outlook: Outlook, task: Int, durations: Odds<Int>) -> Route {
  (step, crowds) = outlook.pass(@crowds, task)
  earliest = times_after(step, @earliest, odds.lowest(durations))
  latest = times_after(step, @latest, odds.highest(durations))
  effort = @effort + estimate_cases(step, earliest, latest)
  var passed = copy @passed
  passed.add(task)
  Route { order: (copy @order) + [task], passed, crowds, earliest, latest, effort }
}

fn times_after(step: Step, before: [Int], weeks: Int) -> List<Int> {
  step.gates.map(gate => gate.opening.time(before, before[step.gate] + weeks))
}

// Supposes that the gates are independent, and that each can have any time that's late enough to
// matter.
fn estimate_cases(step: Step, earliest: [Int], latest: [Int]) -> F64 {
  var finish = 0, cases = 1.0
  for at, gate in step.gates { finish = max(finish, earliest[at] + gate.left.least) }
  for at, gate in step.gates {
    too_early = finish - gate.left.most - 1
    if latest[at] <= too_early { continue }

    // Even a gate whose time is certain may or may not be on a longest path, which doubles the work
    // of going backward.
    cases *= max(F64(latest[at] - max(earliest[at], too_early)) + 1.0, 2.0)
  }

  cases
}
