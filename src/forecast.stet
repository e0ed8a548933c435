// Answers questions about a whole project: collapses what it can, and splits the rest into cases.
// If those are too many and the project falls into small groups, it goes by the groups instead.
import ./cases
import ./chance { Chance }
import ./collapse { Blocks }
import ./critical
import ./groups { Grouping }
import ./hubs { Fallback }
import ./network { Network }
import ./odds { Odds, none_is_negative, ways_of, ways_where }
import ./outcomes { ways_in_all }
import ./paths { ways_on_longest_path, ways_to_finish }

// The odds of each week in which the project may finish.
pub fn finish(network: Network, durations: [Odds<Int>]) -> Odds<Int> {
  require durations.size == network.size(), none_is_negative(durations)
  claim result.total.value() == ways_in_all(durations)
  claim every week: Int {
    ways_of(result.ways, week) == ways_to_finish(network, durations, :in_week(week))
  }

  claim every week: Int {
    ways_where(result.ways.entry_list(), finish => finish <= week)
      == ways_to_finish(network, durations, :by_week(week))
  }

  collapsed = collapse.collapse(network)
  lengths = collapsed.block_lengths(durations)
  core_lengths = collapsed.core_blocks.map(block => lengths[block])
  fallback = hubs.find(network, durations, collapsed.core)
  weeks = cases.finish(
    collapsed.core,
    core_lengths,
    fallback?.finish_limit else F64.infinity(),
  ) else {
    grouping = grouping_of(fallback)
    by_groups = grouping.finish(durations)
    proof paths.alike_keeps_ways(network, grouping.network, durations)
    proof paths.read_finish_odds(by_groups, network, durations)
    return by_groups
  }

  proof collapse.collapse_keeps_odds(
    Blocks { network, durations, collapsed, lengths },
    core_lengths,
    weeks,
  )
  proof paths.read_finish_odds(weeks, network, durations)
  weeks
}

// Each task's chance of lying on a longest path.
pub fn criticality(network: Network, durations: [Odds<Int>]) -> List<Chance> {
  require durations.size == network.size(), none_is_negative(durations)
  claim result.size == network.size()
  claim every task, chance in result {
    chance.total.value() == ways_in_all(durations)
      and chance.ways.value() == ways_on_longest_path(network, durations, task)
  }

  collapsed = collapse.collapse(network)
  lengths = collapsed.block_lengths(durations)
  core_lengths = collapsed.core_blocks.map(block => lengths[block])
  fallback = hubs.find(network, durations, collapsed.core)
  limit = fallback?.criticality_limit else F64.infinity()
  core = critical.in_network(collapsed.core, core_lengths, limit) else {
    grouping = grouping_of(fallback)
    proof paths.alike_keeps_ways(network, grouping.network, durations)
    return grouping.criticality(durations)
  }

  ways = critical.in_tasks(
    collapsed,
    lengths,
    core,
    proof_only(Blocks { network, durations, collapsed, lengths }),
    proof_only(core_lengths),
  )
  prove every task, own in ways {
    critical.weighed(own, durations[task]) == ways_on_longest_path(network, durations, task)
  } by {
    critical.weighing_is_right(own, network, durations, task)
  }

  critical.chances(ways, durations)
}

fn grouping_of(take fallback: Fallback?) -> Grouping {
  (fallback else panic("splitting has a limit only if there's a fallback")).grouping
}
