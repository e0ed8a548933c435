// Answers questions about a whole project: collapses what it can, and splits the rest into cases.
import ./cases
import ./chance { Chance }
import ./collapse
import ./critical
import ./network { Network }
import ./odds { Odds }

// The odds of each week in which the project may finish.
pub fn finish(network: Network, durations: [Odds<Int>]) -> Odds<Int> {
  collapsed = collapse.collapse(network)
  lengths = collapsed.block_lengths(durations)
  cases.finish(collapsed.core, collapsed.core_blocks.map(block => lengths[block]))
}

// Each task's chance of lying on a longest path.
pub fn criticality(network: Network, durations: [Odds<Int>]) -> List<Chance> {
  collapsed = collapse.collapse(network)
  lengths = collapsed.block_lengths(durations)
  core = critical.in_network(collapsed.core, collapsed.core_blocks.map(block => lengths[block]))
  critical.chances(critical.in_tasks(collapsed, lengths, core), durations)
}
