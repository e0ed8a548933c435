// Answers questions about a project that falls into groups once a few hubs are set aside.
//
// A hub is a task that many groups share, such as one review for all sites. No task of one group
// waits for a task of another, so the groups are independent. All that a group means to the rest is
// the waits that are left when its tasks have been bypassed, which lead from and to the hubs and
// the project's start and end. Those are joined a group at a time, and the hubs are bypassed last.
// So the work doesn't multiply with the number of groups.
import big { Nat }
import ./chance { Chance }
import ./network { Network }
import ./odds { Odds }
import ./waits { Wait, Waits }

// The tasks of each group and the hubs, in the order to bypass them. A hub's `group_of` is none.
pub type Grouping {
  network: Network,
  groups: List<List<Int>>,
  hubs: List<Int>,
  group_of: List<Int?>,
}

// The odds of the waits that a group leaves, by its number and the waits that it began with.
type Summaries = Map<(Int, Waits), Odds<Waits>>

// Nothing is proved of the search for groups, so what it finds is checked here and in `share_out`.
pub fn Grouping.new(
  take network: Network,
  take groups: List<List<Int>>,
  take hubs: List<Int>,
) -> Grouping {
  require groups.size > 0

  var group_of: List<Int?> = List.filled(network.size(), none)
  for number, group in groups {
    for task in group { group_of[task] = number }
  }

  if (groups.flat_map(group => group) + hubs).sorted()
      != List.filled_by(network.size(), task => task) {
    panic("each task is in one group, or is a hub")
  }

  Grouping { network, groups, hubs, group_of }
}

// The odds of each week in which the project may finish.
pub fn Grouping.finish(self, durations: [Odds<Int>]) -> Odds<Int> {
  var known = Summaries()
  shares = @share_out(waits.of(@network, durations, none))
  @finish_from(@join_groups(shares, durations, edit known), durations)
}

// Each task's chance of lying on a longest path. With a week more for a task, the project takes a
// week more in just those outcomes, so their number is what that adds to all the finishes together.
pub fn Grouping.criticality(self, durations: [Odds<Int>]) -> List<Chance> {
  var known = Summaries(), summaries = List<Odds<Waits>>()
  planned = @share_out(waits.of(@network, durations, none))
  for number, share in planned {
    summaries.push(@summary(number, share, durations, edit known))
  }

  others = all_but_each(summaries, 0, summaries.size, odds.certainly(Waits()))
  as_planned = all_weeks(@finish_from(join(others[0], summaries[0]), durations))
  var chances = List<Chance>()
  for task in 0..@network.size() {
    // Only a hub or a settled task can change more than one group.
    shares = @share_out(waits.of(@network, durations, task))
    joined = if only_change(planned, shares) is some(number) {
      join(others[number], @summary(number, shares[number], durations, edit known))
    } else {
      @join_groups(shares, durations, edit known)
    }

    late = @finish_from(joined, durations)
    ways = all_weeks(late).checked_sub(as_planned) else panic("a late task hastens nothing")
    chances.push(Chance { ways, total: late.total })
  }

  chances
}

// A group, if all the others' shares are the same in both.
fn only_change(planned: [Waits], shares: [Waits]) -> Int? {
  var changed: Int? = none
  for number, share in shares {
    if share == planned[number] { continue }
    if changed is not none { return none }
    changed = number
  }

  changed else 0
}

// For each group in `low..high`, all the others joined, given those that are outside that range.
// Halving it takes far fewer joins than starting again for each group.
fn all_but_each(
  summaries: [Odds<Waits>],
  low: Int,
  high: Int,
  outside: Odds<Waits>,
) -> List<Odds<Waits>> {
  if high - low == 1 { return [outside] }

  middle = low + (high - low) / 2
  var with_upper = copy outside, with_lower = copy outside
  for number in reverse middle..high { with_upper = join(with_upper, summaries[number]) }
  for number in low..middle { with_lower = join(with_lower, summaries[number]) }
  all_but_each(summaries, low, middle, with_upper)
    + all_but_each(summaries, middle, high, with_lower)
}

// The sum of the finishes of all the ways in which the project can go.
fn all_weeks(finish: Odds<Int>) -> Nat {
  var sum = Nat.zero()
  for week, ways in finish.ways { sum = sum.add(ways.mul(Nat.from_u64(u64(week)))) }
  sum
}

// Gives each wait to the group that it touches. Any that touch none go to the first.
fn Grouping.share_out(self, all: [Wait]) -> List<Waits> {
  var shares = List.filled(@groups.size, Waits())
  for wait in all {
    (first, second) = (@group_at(wait.from), @group_at(wait.to))
    if first is not none and second is not none and first != second {
      panic("no wait links two groups")
    }

    shares[first else second else 0].push(wait)
  }

  shares
}

fn Grouping.group_at(self, task: Int) -> Int? { try @group_of.get(task) }

fn Grouping.summary(
  self,
  number: Int,
  share: Waits,
  durations: [Odds<Int>],
  edit known: Summaries,
) -> Odds<Waits> {
  if known.get((number, share)) is some(summary) { return summary }
  summary = bypass_all(odds.certainly(share), @groups[number], durations)
  known[(number, share)] = summary
  summary
}

fn Grouping.join_groups(
  self,
  shares: [Waits],
  durations: [Odds<Int>],
  edit known: Summaries,
) -> Odds<Waits> {
  var joined = odds.certainly(Waits())
  for number, share in shares {
    joined = join(joined, @summary(number, share, durations, edit known))
  }

  joined
}

// Takes the odds of all the groups' waits together.
fn Grouping.finish_from(self, take joined: Odds<Waits>, durations: [Odds<Int>]) -> Odds<Int> {
  odds.combine(bypass_all(joined, @hubs, durations), odds.certainly(0), (left, _) => {
    [whole] = left else panic("only the project's start and end are left")
    whole.weeks
  })
}

// A task's duration is chosen once, as it's bypassed, so it's the same on every path.
fn bypass_all(take before: Odds<Waits>, tasks: [Int], durations: [Odds<Int>]) -> Odds<Waits> {
  var left = before
  for task in tasks {
    left = odds.combine(left, durations[task], (all, own) => waits.bypass(all, task, own))
  }

  left
}

fn join(first: Odds<Waits>, second: Odds<Waits>) -> Odds<Waits> {
  odds.combine(first, second, (a, b) => waits.both(a, b))
}
