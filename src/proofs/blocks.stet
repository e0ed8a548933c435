// Why the core finishes when the whole network does, and has each task in just one of its blocks.
part of collapse

pub spec fn Link.exact_length(self, first: Int, second: Int) -> Int {
  if self is :chain { first + second } else { max(first, second) }
}

// The blocks' lengths after a merge. Those of its parts no longer matter, and become 0.
pub spec fn Merge.apply(self, weeks: [Int]) -> [Int] {
  opaque

  claim result.size == weeks.size + 1
  claim result[weeks.size] == @link.exact_length(weeks_at(weeks, @first), weeks_at(weeks, @second))
  claim every block in 0..weeks.size {
    result[block] == if block == @first or block == @second { 0 } else { weeks[block] }
  }

  given(given(weeks, @first, 0), @second, 0)
    + [@link.exact_length(weeks_at(weeks, @first), weeks_at(weeks, @second))]
}

pub spec fn after_merges(merges: [Merge], weeks: [Int]) -> [Int] {
  opaque

  claim result.size == weeks.size + merges.size

  last = merges.last() else return weeks
  last.apply(after_merges(merges[..merges.size - 1], weeks))
}

// Whether a block has been made by the first `done` merges, and isn't part of a larger one.
pub spec fn is_whole(task_count: Int, merges: [Merge], done: Int, block: Int) -> Bool {
  0 <= block < task_count + done and every at, merge in merges {
    at >= done or (merge.first != block and merge.second != block)
  }
}

// Whether every task is in just one of these blocks.
pub spec fn are_blocks(task_count: Int, merges: [Merge], blocks: [Int]) -> Bool {
  opaque

  (every at, merge in merges {
    merge.first != merge.second
      and is_whole(task_count, merges, at, merge.first)
      and is_whole(task_count, merges, at, merge.second)
  })
    and are_distinct(blocks)
    and (every block in blocks { is_whole(task_count, merges, merges.size, block) })
    and every block in 0..task_count + merges.size {
      if is_whole(task_count, merges, merges.size, block) { blocks.has(block) }
    }
}

pub spec fn Collapsed.is_of(self, network: Network) -> Bool {
  @core_blocks.size == @core.size()
    and are_blocks(network.size(), @merges, @core_blocks)
    and every outcome: Outcome {
      if is_outcome(network, outcome) {
        finish_week(network, outcome.weeks) == finish_week(@core, @core_lengths(outcome.weeks))
      }
    }
}

pub spec fn is_outcome(network: Network, outcome: Outcome) -> Bool {
  outcome.weeks.size == network.size() and none_negative(outcome.weeks)
}

pub spec fn Collapsed.core_lengths(self, weeks: [Int]) -> [Int] {
  picked(after_merges(@merges, weeks), @core_blocks)
}

proof fn merges_keep_durations(merges: [Merge], weeks: [Int]) {
  require none_negative(weeks)
  decreases merges.size
  claim none_negative(after_merges(merges, weeks))

  if merges.size > 0 { merges_keep_durations(merges[..merges.size - 1], weeks) }
}

// A sweep of `before`, with the merges so far and the block for each new task.
spec data Progress {
  network: Network,
  before: Collapsed,
  sweep: Sweep,
  merges: List<Merge>,
  blocks: List<Int>,
}

spec fn Progress.waiting(self) -> [Int] {
  require @sweep.numbers.size <= @before.core_blocks.size

  @before.core_blocks[@sweep.numbers.size..]
}

spec fn Progress.is_sound(self) -> Bool {
  opaque

  claim if result {
    @sweep.is_sound()
      and @blocks.size == @sweep.lasts.size
      and identical(@sweep.from, @before.core)
      and @before.core_blocks.size == @before.core.size()
  }

  @sweep.is_sound()
    and @blocks.size == @sweep.lasts.size
    and identical(@sweep.from, @before.core)
    and @before.core_blocks.size == @before.core.size()
    and are_blocks(@network.size(), @merges, @blocks + @waiting())
    and every outcome: Outcome {
      if is_outcome(@network, outcome) { @keeps_lengths(outcome.weeks) }
    }
}

spec fn Progress.keeps_lengths(self, weeks: [Int]) -> Bool {
  (old_lengths, lengths) = (@before.core_lengths(weeks), after_merges(@merges, weeks))
  @sweep.keeps_paths(old_lengths, picked(lengths, @blocks))
    and every task, block in @before.core_blocks {
      task < @sweep.numbers.size or weeks_at(lengths, block) == old_lengths[task]
    }
}

spec fn no_progress(network: Network, before: Collapsed) -> Progress {
  sweep = Sweep { from: before.core, numbers: [], lasts: [], needs: [] }
  Progress { network, before, sweep, merges: before.merges, blocks: [] }
}

proof fn sweep_begins(network: Network, before: Collapsed) {
  require before.is_of(network)
  claim no_progress(network, before).is_sound()

  progress = no_progress(network, before)
  prove every outcome: Outcome {
    if is_outcome(network, outcome) { progress.keeps_lengths(outcome.weeks) }
  } by {
    merges_keep_durations(before.merges, outcome.weeks)
  }
}

spec fn Progress.next_block(self) -> Int { weeks_at(@before.core_blocks, @sweep.numbers.size) }

spec fn Progress.start(self, needs: [Int]) -> Progress {
  Progress { ..self, sweep: @sweep.start(needs), blocks: @blocks + [@next_block()] }
}

proof fn block_starts(progress: Progress, needs: [Int]) {
  require progress.is_sound(), progress.sweep.can_start(needs)
  claim progress.start(needs).is_sound()

  next = progress.start(needs)
  prove every outcome: Outcome {
    if is_outcome(progress.network, outcome) { next.keeps_lengths(outcome.weeks) }
  } by {
    (old_lengths, lengths) =
      (progress.before.core_lengths(outcome.weeks), after_merges(progress.merges, outcome.weeks))
    start_keeps_paths(progress.sweep, needs, old_lengths, picked(lengths, progress.blocks))
    prove picked(lengths, next.blocks)
      == picked(lengths, progress.blocks) + [weeks_at(old_lengths, progress.sweep.numbers.size)]
  }
}

spec fn Progress.join(self, merge: Merge, partner: Int) -> Progress {
  blocks = given(@blocks, weeks_at(@sweep.numbers, partner), @network.size() + @merges.size)
  Progress { ..self, sweep: @sweep.join(partner), merges: @merges + [merge], blocks }
}

spec fn Progress.can_join(self, merge: Merge, partner: Int) -> Bool {
  @is_sound()
    and @sweep.can_join(merge.link, partner)
    and merge.first == @blocks[@sweep.numbers[partner]]
    and merge.second == @next_block()
}

proof fn block_joins(progress: Progress, merge: Merge, partner: Int) {
  require progress.can_join(merge, partner)
  claim progress.join(merge, partner).is_sound()

  (next, number) = (progress.join(merge, partner), progress.sweep.numbers[partner])
  all = progress.blocks + progress.waiting()
  join_is_sound(progress.sweep, merge.link, partner)
  blocks_merge(
    progress.network.size(),
    progress.merges,
    all,
    merge,
    number,
    progress.blocks.size,
    next.blocks + next.waiting(),
  )
  prove every outcome: Outcome {
    if is_outcome(progress.network, outcome) { next.keeps_lengths(outcome.weeks) }
  } by {
    join_keeps_lengths(progress, merge, partner, outcome.weeks)
  }
}

proof fn blocks_merge(
  task_count: Int,
  merges: [Merge],
  blocks: [Int],
  merge: Merge,
  first: Int,
  second: Int,
  after: [Int],
) {
  require task_count >= 0,
    are_blocks(task_count, merges, blocks),
    0 <= first < second < blocks.size,
    merge.first == blocks[first],
    merge.second == blocks[second]
  require after.size == blocks.size - 1,
    every at, block in after {
      block
        == if at == first {
          task_count + merges.size
        } else if at < second {
          blocks[at]
        } else {
          blocks[at + 1]
        }
    }

  claim are_blocks(task_count, merges + [merge], after)
}

proof fn join_keeps_lengths(progress: Progress, merge: Merge, partner: Int, weeks: [Int]) {
  require progress.can_join(merge, partner),
    progress.keeps_lengths(weeks),
    weeks.size == progress.network.size()
  claim progress.join(merge, partner).keeps_lengths(weeks)

  (task, number) = (progress.sweep.numbers.size, progress.sweep.numbers[partner])
  (old_lengths, lengths) =
    (progress.before.core_lengths(weeks), after_merges(progress.merges, weeks))
  all = progress.blocks + progress.waiting()
  prove are_distinct(all) and every block in all { 0 <= block < lengths.size }

  prove every at, block in progress.blocks {
    all[at] == block
      and (at == number or weeks_at(merge.apply(lengths), block) == weeks_at(lengths, block))
  }

  own = picked(lengths, progress.blocks)
  join_keeps_paths(progress.sweep, merge.link, partner, old_lengths, own)
}

proof fn sweep_ends(progress: Progress, after: Collapsed) {
  require progress.before.is_of(progress.network),
    progress.is_sound(),
    progress.sweep.ends_in(after.core)
  require after.merges == progress.merges, after.core_blocks == progress.blocks
  claim after.is_of(progress.network)

  prove every outcome: Outcome {
    if is_outcome(progress.network, outcome) {
      finish_week(progress.network, outcome.weeks)
        == finish_week(after.core, after.core_lengths(outcome.weeks))
    }
  } by {
    sweep_keeps_finish(
      progress.sweep,
      after.core,
      progress.before.core_lengths(outcome.weeks),
      after.core_lengths(outcome.weeks),
    )
  }
}
