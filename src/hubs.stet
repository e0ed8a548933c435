// Looks for a few hubs that part a project into small groups (see groups.stet).
//
// Splitting into cases is usually quicker, and its estimates are too rough to tell when it isn't.
// So it goes first, and gives up once it has done about the work that the groups would take. Both
// give the same answers, and the floats here never reach one.
import graph
import ./groups { Grouping }
import ./network { Network }
import ./odds { Odds }
import ./paths { finish_alike }
import ./route
import ./waits { Wait, Waits }

// Beyond these, groups are unlikely to be any quicker. Work is counted as `Step.work` counts it.
const most_hubs = 5
const fewest_groups = 4
const most_tasks_in_group = 24
const most_work_for_group = 1e8
const most_joined_cases = 1e5

// Splitting keeps its cases, so it's given up after a few hundred MB, however slow the groups are.
const most_work_on_cases = 3e7

// The work of the groups is estimated in pairs of outcomes to combine, and this turns those into
// the units of `Step.work`. It's a rough exchange rate: at 8, on plans of 12 to 20 sites, the
// splitting that's given up takes from half to twice as long as the groups then do. With more,
// splitting is given longer, and with less it's given up on more plans that it would soon have
// finished.
const work_per_pair = 8.0

// By groups, the longest paths seldom cost more than this many finishes.
const finishes_per_criticality = 32.0

// Joining keeps only the longest waits, which take few values even if they're spread widely.
const most_values_when_joined = 30.0

// The groups to go by if splitting into cases passes its limit on work, which is `finish_limit` for
// the finish and `criticality_limit` for the longest paths.
pub data Fallback { grouping: Grouping, finish_limit: F64, criticality_limit: F64 }

type Proposal { groups: List<List<Int>>, hubs: List<Int>, work: F64 }

// The shortest and the longest that some waits can be, with estimates of their cases and of the
// work so far.
type Estimate { least: Waits, most: Waits, cases: F64 = 1.0, work: F64 = 0.0 }

// Returns none if no small groups are found. `core` is what's left of the network once it's
// collapsed.
pub fn find(network: Network, durations: [Odds<Int>], core: Network) -> Fallback? {
  claim if result is some(found) {
    found.grouping.network.size() == network.size()
      and finish_alike(network, found.grouping.network)
  }

  if core.size() < 2 * fewest_groups or not has_week_to_spare(durations) { return none }

  thin = network.without_shortcuts()
  touching = waits_by_task(thin, durations)
  busiest = List.filled_by(thin.size(), task => task).sorted_by(task => -touching[task].size)
  proposals = List
    .filled_by(most_hubs + 1, count => count)
    .filter_map(count => propose(busiest.first_items(count), touching, durations))

  // For the longest paths, each hub has all the groups joined again.
  best = try proposals.min_by(proposal => proposal.work * F64(1 + proposal.hubs.size))
  ceiling = route.work(core) + most_work_on_cases
  Fallback {
    grouping: Grouping(thin, best.groups, best.hubs),
    finish_limit: min(best.work, ceiling),
    criticality_limit: min(best.work * finishes_per_criticality, ceiling),
  }
}

// Groups find the longest paths by letting each task slip a week.
fn has_week_to_spare(durations: [Odds<Int>]) -> Bool {
  durations.sum(own => i128(odds.highest(own))) < Int.max_value()
}

fn waits_by_task(network: Network, durations: [Odds<Int>]) -> List<Waits> {
  var touching = List.filled(network.size(), Waits())
  for wait in waits.of(network, durations, none) {
    if wait.from != waits.start { touching[wait.from].push(wait) }
    if wait.to != network.size() { touching[wait.to].push(wait) }
  }

  touching
}

fn propose(hubs: [Int], touching: [Waits], durations: [Odds<Int>]) -> Proposal? {
  found = linked_groups(hubs, touching)
  if found.size < fewest_groups or found.any(group => group.size > most_tasks_in_group) {
    return none
  }

  // The settled tasks have no waits, and make one more group.
  settled = List
    .filled_by(touching.size, task => task)
    .filter(task => touching[task].is_empty() and not hubs.has(task))
  var groups: List<List<Int>> = [settled], joined = Estimate { least: [], most: [] }
  for group in found {
    (order, alone) = order_of(group, touching, durations)
    next = joined.join(alone)
    work = (next.work - joined.work) * F64(group.size)
    if work > most_work_for_group or next.cases > most_joined_cases { return none }

    groups.push(order)
    joined = next
  }

  for hub in hubs { joined = joined.bypass(hub, durations[hub]) }
  Proposal { groups, hubs, work: joined.work }
}

// The tasks that are neither settled nor hubs, by which of them are linked.
fn linked_groups(hubs: [Int], touching: [Waits]) -> List<List<Int>> {
  links = graph.Graph.of_lists(
    touching.map(
      own => own
        .filter(wait => wait.from != waits.start and wait.to != touching.size)
        .filter(wait => not hubs.has(wait.from) and not hubs.has(wait.to))
        .map(wait => wait.from)
    )
  )
  links.connected_components()
    .to_lists()
    .filter(group => not touching[group[0]].is_empty() and not hubs.has(group[0]))
}

// Always bypasses the task that leaves the waits with the fewest values.
fn order_of(group: [Int], touching: [Waits], durations: [Odds<Int>]) -> (List<Int>, Estimate) {
  share = waits.both([], group.flat_map(task => touching[task]))
  var estimate = Estimate { least: share, most: share }, order = List<Int>(), left = copy group
  while left.find_min_by(task => estimate.bypass(task, durations[task]).values()) is some(at) {
    task = left.remove(at)
    estimate = estimate.bypass(task, durations[task])
    order.push(task)
  }

  (order, estimate)
}

fn Estimate.bypass(self, task: Int, own: Odds<Int>) -> Estimate {
  pairs = @cases * F64(own.ways.size)
  var after = Estimate {
    least: waits.bypass(@least, task, odds.lowest(own)),
    most: waits.bypass(@most, task, odds.highest(own)),
    work: @work + work_per_pair * pairs,
  }

  after.cases = min(pairs, after.values())
  after
}

fn Estimate.join(self, group: Estimate) -> Estimate {
  pairs = @cases * group.cases
  var after = Estimate {
    least: waits.both(@least, group.least),
    most: waits.both(@most, group.most),
    work: @work + group.work + work_per_pair * pairs,
  }

  after.cases = min(pairs, after.values(most_values_when_joined))
  after
}

// Supposes that the waits are independent, and that each can have any length within its bounds.
fn Estimate.values(self, most_for_each: F64 = F64.infinity()) -> F64 {
  var count = 1.0
  for at, wait in @least {
    count *= min(F64(@most[at].weeks - wait.weeks) + 1.0, most_for_each)
  }

  count
}
