// Collapses chains and parallel branches into blocks, which then act as single tasks.
//
// Two blocks are merged only if the rest of the network can't tell them apart from one task. They
// have no task in common, so their durations are independent.
import ./network { Network, are_renumbered }
import ./odds { Odds, are_durations, fitted, is_combined, over_pairs, weighted }
import ./outcomes {
  Draw, Outcome, all_are_allowed, are_distinct, draw_of, given, picked, renaming_keeps_ways,
  same_outcomes, same_ways, split_last, split_on, weeks_at,
}
import ./paths {
  Period, are_finish_odds, finish_alike, finish_week, follows, longest_after, longest_from,
  none_negative, paths_from, paths_of, ways_to_finish,
}

part proofs/sweep, proofs/blocks, proofs/lengths

pub type Link = chain | parallel

// How long two blocks take together.
pub fn Link.length(self, first: Int, second: Int) -> Int {
  match self {
    :chain => first + second
    :parallel => max(first, second)
  }
}

// The tasks are the first blocks, and each merge makes the next one.
pub data Merge { link: Link, first: Int, second: Int }

// `core` is what can't be collapsed, and `core_blocks` has the block that each of its tasks stands
// for.
pub data Collapsed { merges: List<Merge>, core: Network, core_blocks: List<Int> }

pub fn collapse(network: Network) -> Collapsed {
  claim result.is_of(network)

  var collapsed = Collapsed {
    merges: [],
    core: network.without_shortcuts(),
    core_blocks: List.filled_by(network.size(), task => task),
  }

  loop {
    // Each sweep leaves a core that finishes when the whole network does.
    invariant collapsed.is_of(network)

    size = collapsed.core.size()
    collapsed.merge_neighbors(network)
    if collapsed.core.size() == size { return collapsed }
  }
}

// Makes every merge that's plain to see in the core. That may reveal more.
fn Collapsed.merge_neighbors(edit self, whole: Network) {
  proved require @is_of(whole)
  claim @is_of(whole)

  followers = @core.followers()
  var numbers = List<Int>()  // Where each task of the old core goes in the new one.
  var twins = Map<(List<Int>, List<Int>), Int>()  // The first task that had these neighbors.
  var needs = List<List<Int>>(), blocks = List<Int>()
  spec var progress = no_progress(whole, self)
  proof sweep_begins(whole, self)
  for task, earlier in @core.needs {
    invariant progress.is_sound()
      and identical(progress.network, whole)
      and identical(progress.before, old self)
    invariant identical(progress.merges, @merges) and identical(progress.blocks, blocks)
    invariant identical(progress.sweep.numbers, numbers)
      and identical(progress.sweep.needs, needs)
      and numbers.size == task
    invariant every key, twin in twins {
      0 <= twin < task and key.0 == @core.needs[twin] and key.1 == followers[twin]
    }

    neighbors = (earlier, followers[task])
    proof chained_by_followers(@core, followers, task)
    partner: (Link, Int)? = if earlier is [only] and followers[only].size == 1 {
      (Link.chain, only)
    } else {
      twins.get(neighbors).map(twin => (Link.parallel, twin))
    }

    if partner is some((link, other)) {
      number = numbers[other]
      merge = Merge { link, first: blocks[number], second: @core_blocks[task] }
      proof block_joins(progress, merge, other)
      spec progress = progress.join(merge, other)
      blocks[number] = whole.size() + @merges.size
      @merges.push(merge)
      numbers.push(number)
    } else {
      renumbered = network.renumber(earlier, numbers)
      proof block_starts(progress, renumbered)
      spec progress = progress.start(renumbered)
      twins[neighbors] = task
      needs.push(renumbered)
      numbers.push(blocks.size)
      blocks.push(@core_blocks[task])
    }
  }

  @core = Network { needs }
  @core_blocks = blocks
  proof sweep_ends(progress, self)
}

// The odds of each block's length, given those of the tasks.
pub fn Collapsed.block_lengths(self, durations: [Odds<Int>]) -> List<Odds<Int>> {
  claim @has_lengths(durations, result)

  var lengths = copy durations
  for merge in @merges {
    lengths.push(merge.link.odds(lengths[merge.first], lengths[merge.second]))
  }

  lengths
}

// The odds of how long two independent blocks take together.
fn Link.odds(self, first: Odds<Int>, second: Odds<Int>) -> Odds<Int> {
  claim is_linked(self, first, second, result)

  both = odds.combine(first, second, (a, b) => @length(a, b))
  proof odds.same_join(
    first,
    second,
    (a, b) => @length(a, b),
    (a, b) => fitted(@exact_length(a, b)),
  )
  both
}
