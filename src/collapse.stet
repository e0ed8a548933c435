// Collapses chains and parallel branches into blocks, which then act as single tasks.
//
// Two blocks are merged only if the rest of the network can't tell them apart from one task. They
// have no task in common, so their durations are independent.
import ./network { Network }
import ./odds { Odds }

pub type Link = chain | parallel

// How long two blocks take together.
pub fn Link.length(self, first: Int, second: Int) -> Int {
  match self {
    :chain => first + second
    :parallel => max(first, second)
  }
}

// The tasks are the first blocks, and each merge makes the next one.
pub data Merge { link: Link, first: Int, second: Int }

// `core` is what can't be collapsed, and `core_blocks` has the block that each of its tasks stands
// for.
pub data Collapsed { merges: List<Merge>, core: Network, core_blocks: List<Int> }

pub fn collapse(network: Network) -> Collapsed {
  var collapsed = Collapsed {
    merges: [],
    core: network.without_shortcuts(),
    core_blocks: List.filled_by(network.size(), task => task),
  }

  loop {
    size = collapsed.core.size()
    collapsed.merge_neighbors(network.size())
    if collapsed.core.size() == size { return collapsed }
  }
}

// Makes every merge that's plain to see in the core. That may reveal more.
fn Collapsed.merge_neighbors(edit self, task_count: Int) {
  followers = @core.followers()
  var numbers = List<Int>()  // Where each task of the old core goes in the new one.
  var by_neighbors = Map<(List<Int>, List<Int>), Int>()
  var needs = List<List<Int>>(), blocks = List<Int>()
  for task, earlier in @core.needs {
    neighbors = (earlier, followers[task])
    partner: (Link, Int)? = if earlier is [only] and followers[only].size == 1 {
      (Link.chain, numbers[only])
    } else {
      by_neighbors.get(neighbors).map(twin => (Link.parallel, twin))
    }

    if partner is some((link, number)) {
      @merges.push(Merge { link, first: blocks[number], second: @core_blocks[task] })
      blocks[number] = task_count + @merges.size - 1
      numbers.push(number)
    } else {
      by_neighbors[neighbors] = blocks.size
      needs.push(network.renumber(earlier, numbers))
      numbers.push(blocks.size)
      blocks.push(@core_blocks[task])
    }
  }

  @core = Network { needs }
  @core_blocks = blocks
}

// The odds of each block's length, given those of the tasks.
pub fn Collapsed.block_lengths(self, durations: [Odds<Int>]) -> List<Odds<Int>> {
  var lengths = copy durations
  for merge in @merges {
    lengths.push(
      odds.combine(lengths[merge.first], lengths[merge.second], (a, b) => merge.link.length(a, b))
    )
  }

  lengths
}
