// Answers questions about a project that falls into groups once a few hubs are set aside.
//
// A hub is a task that many groups share, such as one review for all sites. No task of one group
// waits for a task of another, so the groups are independent. All that a group means to the rest is
// the waits that are left when its tasks have been bypassed, which lead from and to the hubs and
// the project's start and end. Those are joined a group at a time, and the hubs are bypassed last.
// So the work doesn't multiply with the number of groups.
import big { Nat }
import ./chance { Chance }
import ./network { Network }
import ./odds { Odds, are_durations, is_certain, weighted }
import ./outcomes { draw_of, ways_in_all }
import ./paths { Period, are_finish_odds, are_slipped_odds, ways_on_longest_path }
import ./summaries {
  Pair, Part, all_are_bypassed, are_lengths, bypass_all, is_joined, join, length_of, lengths_of,
  nothing_bypassed, parts_join,
}
import ./waits { Wait, Waits, same_ways_with, ways_with }

part proofs/groups

// The tasks of each group and the hubs, in the order to bypass them. A hub's `group_of` is none.
// Nothing is proved of the search for groups, so what it finds is checked here and in `share_out`.
pub type Grouping {
  pub readonly network: Network,
  groups: List<List<Int>>,
  hubs: List<Int>,
  group_of: List<Int?>,
}
  where group_of.size == network.size(),
    groups.size > 0,
    are_placed(hubs, group_of, none),
    every number, group in groups { are_placed(group, group_of, number) },
    every task, place in group_of {
      if place is some(number) {
        0 <= number < groups.size and groups[number].has(task)
      } else {
        hubs.has(task)
      }
    }

// Whether each of these tasks is listed once, and has this place.
fn are_placed(tasks: [Int], group_of: [Int?], place: Int?) -> Bool {
  every at, task in tasks {
    0 <= task < group_of.size and group_of[task] == place and not tasks[..at].has(task)
  }
}

// The odds of the waits that a group leaves, by its number and the waits that it began with.
type Summaries = Map<(Int, Waits), Odds<Waits>>

pub fn Grouping.new(
  take network: Network,
  take groups: List<List<Int>>,
  take hubs: List<Int>,
) -> Grouping {
  claim identical(result.network, network)

  var group_of: List<Int?> = List.filled(network.size(), none)
  for number, group in groups {
    for task in group { group_of[task] = number }
  }

  Grouping { network, groups, hubs, group_of }
}

// The odds of each week in which the project may finish.
pub fn Grouping.finish(self, durations: [Odds<Int>]) -> Odds<Int> {
  proved require @is_for(durations)
  claim are_finish_odds(result, @network, durations)

  var known = Summaries()
  shares = @share_out(durations, none)
  weeks = @finish_from(@join_groups(shares, durations, edit known), durations)
  proof paths.nothing_slips(weeks, @network, durations)
  weeks
}

// Each task's chance of lying on a longest path. If a task slips, which means that it takes a week
// more, the project takes a week more in just those outcomes, so their number is what that adds to
// all the finishes together.
pub fn Grouping.criticality(self, durations: [Odds<Int>]) -> List<Chance> {
  proved require @is_for(durations)
  claim result.size == @network.size()
  claim every task, chance in result {
    chance.total.value() == ways_in_all(durations)
      and chance.ways.value() == ways_on_longest_path(@network, durations, task)
  }

  planned = @share_out(durations, none)
  spec scope = Scope { grouping: self, durations, shares: planned, low: 0, high: planned.size }
  var known = Summaries(), alone = List<Odds<Waits>>()
  for number, share in planned {
    invariant @are_known(known, durations) and alone.size == number and scope.are_summaries(alone)

    alone.push(@summary(number, share, durations, edit known))
  }

  nothing = odds.certainly(Waits())
  proof no_groups(scope, nothing)
  others = all_but_each(alone, 0, alone.size, nothing, proof_only(scope))
  as_planned = @finish_with(none, planned, others, durations, edit known)
  var chances = List<Chance>()
  for task in 0..@network.size() {
    invariant @are_known(known, durations) and chances.size == task

    with_slip = @finish_with(task, planned, others, durations, edit known)
    ways =
      all_weeks(with_slip).checked_sub(all_weeks(as_planned)) else panic("a slip hastens nothing")
    proof paths.slips_add_up(as_planned, with_slip, @network, durations, task)
    chances.push(Chance { ways, total: with_slip.total })
  }

  chances
}

// The finish if a task slips. Unless that's a hub or a settled task, only its own group changes,
// and `others` has all the rest joined already.
fn Grouping.finish_with(
  self,
  slipped_task: Int?,
  planned: [Waits],
  others: [Odds<Waits>],
  durations: [Odds<Int>],
  edit known: Summaries,
) -> Odds<Int> {
  spec scope = Scope { grouping: self, durations, shares: planned, low: 0, high: planned.size }
  proved require @is_for(durations)
    and @are_known(known, durations)
    and @are_shares(planned)
    and scope.are_others(others)
  claim @are_known(known, durations) and are_slipped_odds(result, @network, durations, slipped_task)

  shares = @share_out(durations, slipped_task)
  spec sharing = Sharing { grouping: self, durations, slipped_task, shares }
  joined = if only_change(planned, shares) is some(number) {
    summary = @summary(number, shares[number], durations, edit known)
    all = join(others[number], summary)
    proof group_joins(
      scope.outside(number, number + 1),
      sharing.whole(),
      number,
      others[number],
      summary,
      all,
    )
    all
  } else {
    @join_groups(shares, durations, edit known)
  }

  @finish_from(joined, durations)
}

// A group, if all the others' shares are the same in both.
fn only_change(planned: [Waits], shares: [Waits]) -> Int? {
  claim if result is some(only) {
    every number, share in shares { number == only or share == planned[number] }
  }

  var changed: Int? = none
  for number, share in shares {
    invariant every done in 0..number { changed == done or shares[done] == planned[done] }

    if share == planned[number] { continue }
    if changed is not none { return none }
    changed = number
  }

  changed else 0
}

// For each group in `low..high`, all the others joined, given each group's summary `alone` and
// those outside the range joined. Halving it takes far fewer joins than starting again for each
// group.
fn all_but_each(
  alone: [Odds<Waits>],
  low: Int,
  high: Int,
  outside: Odds<Waits>,
  scope: ProofOnly<Scope>,
) -> List<Odds<Waits>> {
  proved require 0 <= low < high <= alone.size == scope.shares.size,
    scope.grouping.are_shares(scope.shares),
    scope.are_summaries(alone),
    scope.outside(low, high).part().is_summed_by(outside)
  claim scope.outside(low, high).are_others(result)

  if high - low == 1 { return [outside] }

  middle = low + (high - low) / 2
  var with_upper = copy outside, with_lower = copy outside
  for number in reverse middle..high {
    next = join(with_upper, alone[number])
    proof group_joins(
      scope.outside(low, number + 1),
      scope.outside(low, number),
      number,
      with_upper,
      alone[number],
      next,
    )
    with_upper = next
  }

  for number in low..middle {
    next = join(with_lower, alone[number])
    proof group_joins(
      scope.outside(number, high),
      scope.outside(number + 1, high),
      number,
      with_lower,
      alone[number],
      next,
    )
    with_lower = next
  }

  all_but_each(alone, low, middle, with_upper, scope)
    + all_but_each(alone, middle, high, with_lower, scope)
}

// The sum of the finishes of all the ways in which the project can go.
fn all_weeks(finish: Odds<Int>) -> Nat {
  claim result.value() == weighted(finish.ways, week => week),
    every week, _ in finish.ways { week >= 0 }

  var sum = Nat.zero()
  for week, ways in finish.ways { sum = sum.add(ways.mul(Nat.from_u64(u64(week)))) }
  sum
}

// Gives each wait to the group that it touches. Any that touch none go to the first.
fn Grouping.share_out(self, durations: [Odds<Int>], slipped_task: Int?) -> List<Waits> {
  claim if @is_for(durations) {
    Sharing { grouping: self, durations, slipped_task, shares: result }.is_sound()
  }

  all = waits.of(@network, durations, slipped_task)
  var shares = List.filled(@groups.size, Waits())
  for wait in all {
    (first, second) = (@group_at(wait.from), @group_at(wait.to))
    if first is not none and second is not none and first != second {
      panic("no wait links two groups")
    }

    shares[first else second else 0].push(wait)
  }

  proof if @is_for(durations) {
    sharing_is_sound(Sharing { grouping: self, durations, slipped_task, shares }, all)
  }

  shares
}

fn Grouping.group_at(self, task: Int) -> Int? { try @group_of.get(task) }

fn Grouping.summary(
  self,
  number: Int,
  share: Waits,
  durations: [Odds<Int>],
  edit known: Summaries,
) -> Odds<Waits> {
  proved require @is_for(durations) and @are_known(known, durations)
  claim @are_known(known, durations) and @part(number, share, durations).is_summed_by(result)

  if known.get((number, share)) is some(summary) { return summary }
  untouched = odds.certainly(share)
  proof nothing_bypassed(Part { durations, tasks: [], waits: share }, untouched)
  summary = bypass_all(untouched, @groups[number], durations)
  prove Part { durations, tasks: [], waits: share }.plus(@groups[number]).is_summed_by(summary)
  known[(number, share)] = summary
  summary
}

fn Grouping.join_groups(
  self,
  shares: [Waits],
  durations: [Odds<Int>],
  edit known: Summaries,
) -> Odds<Waits> {
  proved require @is_for(durations) and @are_known(known, durations) and @are_shares(shares)
  spec scope = Scope { grouping: self, durations, shares, low: 0, high: shares.size }
  claim @are_known(known, durations)
    and scope.outside(shares.size, shares.size).part().is_summed_by(result)

  var joined = odds.certainly(Waits())
  proof no_groups(scope, joined)
  for number, share in shares {
    summary = @summary(number, share, durations, edit known)
    next = join(joined, summary)
    proof group_joins(
      scope.outside(number, shares.size),
      scope.outside(number + 1, shares.size),
      number,
      joined,
      summary,
      next,
    )
    joined = next
  }

  joined
}

// Takes the odds of all the groups' waits together.
fn Grouping.finish_from(self, joined: Odds<Waits>, durations: [Odds<Int>]) -> Odds<Int> {
  claim every sharing: Sharing {
    if sharing.is_of(self, durations) and sharing.whole().part().is_summed_by(joined) {
      are_slipped_odds(result, @network, durations, sharing.slipped_task)
    }
  }

  left = bypass_all(joined, @hubs, durations)
  weeks = lengths_of(left)
  prove every sharing: Sharing {
    if sharing.is_of(self, durations) and sharing.whole().part().is_summed_by(joined) {
      are_slipped_odds(weeks, @network, durations, sharing.slipped_task)
    }
  } by {
    hubs_finish(sharing, left, weeks)
  }

  weeks
}
