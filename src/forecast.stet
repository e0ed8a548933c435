// Answers questions about a whole project: collapses what it can, and splits the rest into cases.
import ./cases
import ./collapse
import ./network { Network }
import ./odds { Odds }

// The odds of each week in which the project may finish.
pub fn finish(network: Network, durations: [Odds<Int>]) -> Odds<Int> {
  collapsed = collapse.collapse(network)
  lengths = collapsed.block_lengths(durations)
  cases.finish(collapsed.core, collapsed.core_blocks.map(block => lengths[block]))
}
