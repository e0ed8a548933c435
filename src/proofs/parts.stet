// Why a block's critical ways give those of its parts, and at last those of the tasks.
part of critical

spec fn block_slips(blocks: Blocks, done: Int, weeks: [Int], block: Int) -> Bool {
  opaque

  blocks.finish(done, slipped(weeks, block)) > blocks.finish(done, weeks)
}

// The ways in which the other blocks that are whole after `done` merges can go, and leave this one
// critical if it takes `own`.
spec fn block_ways(blocks: Blocks, done: Int, block: Int, own: Int) -> Int {
  opaque

  if not (blocks.is_sound() and 0 <= done <= blocks.collapsed.merges.size) { return 0 }
  blocks.draw(done)
    .without(block)
    .ways(weeks => block_slips(blocks, done, given(weeks, block, own), block))
}

spec fn is_block_counted(critical: CriticalWays, blocks: Blocks, done: Int, block: Int) -> Bool {
  0 <= block < blocks.lengths.size and every own, _ in blocks.lengths[block].ways {
    ways_of(critical, own) == block_ways(blocks, done, block, own)
  }
}

spec fn are_blocks_counted(critical: [CriticalWays], blocks: Blocks, done: Int) -> Bool {
  opaque

  require blocks.is_sound(), 0 <= done <= blocks.collapsed.merges.size
  claim if result { critical.size == blocks.network.size() + done }

  critical.size == blocks.network.size() + done and every block, ways in critical {
    if blocks.draw(done).is_open(block) { is_block_counted(ways, blocks, done, block) }
  }
}

pub spec fn is_core_counted(core: [CriticalWays], blocks: Blocks, lengths: [Odds<Int>]) -> Bool {
  blocks.is_sound()
    and blocks.has_core_lengths(lengths)
    and core.size == lengths.size
    and every task, ways in core { is_counted(ways, blocks.collapsed.core, lengths, task) }
}

proof fn core_is_counted(
  blocks: Blocks,
  lengths: [Odds<Int>],
  core: [CriticalWays],
  critical: [CriticalWays],
) {
  require is_core_counted(core, blocks, lengths), critical.size == blocks.lengths.size
  require every task, block in blocks.collapsed.core_blocks {
    identical(critical[block], core[task])
  }

  spec done = blocks.collapsed.merges.size
  claim are_blocks_counted(critical, blocks, done)

  prove every task, block in blocks.collapsed.core_blocks {
    is_block_counted(critical[block], blocks, done, block)
  } by {
    prove every own, _ in lengths[task].ways {
      block_ways(blocks, done, block, own)
        == critical_ways(blocks.collapsed.core, lengths, task, own)
    } by {
      same_in_core(blocks, lengths, task, own)
    }
  }
}

proof fn same_in_core(blocks: Blocks, lengths: [Odds<Int>], task: Int, own: Int) {
  require blocks.is_sound(), blocks.has_core_lengths(lengths), 0 <= task < lengths.size

  spec (core, names, done) =
    (blocks.collapsed.core, blocks.collapsed.core_blocks, blocks.collapsed.merges.size)
  spec block = weeks_at(names, task)
  claim block_ways(blocks, done, block, own) == critical_ways(core, lengths, task, own)

  others = blocks.draw(done).without(block)
  prove every at, name in names { (name == block) == (at == task) }
  prove others.is_renamed(draw_of(lengths).without(task), names)
  renaming_keeps_ways(
    others,
    draw_of(lengths).without(task),
    names,
    weeks => slip_matters(core, given(weeks, task, own), task),
  )
  all_are_allowed(others)
  prove every outcome in others.outcomes() {
    block_slips(blocks, done, given(outcome.weeks, block, own), block)
      == slip_matters(core, given(picked(outcome.weeks, names), task, own), task)
  } by {
    weeks = given(outcome.weeks, block, own)
    prove picked(weeks, names) == given(picked(outcome.weeks, names), task, own)
    prove picked(slipped(weeks, block), names) == slipped(picked(weeks, names), task)
  }
}

// A merge changes nothing for the blocks that aren't in it.
proof fn same_beside_merge(blocks: Blocks, done: Int, merge: Merge, block: Int, own: Int) {
  require blocks.is_sound(),
    0 <= done < blocks.collapsed.merges.size,
    merge == blocks.collapsed.merges[done]
  require blocks.draw(done).is_open(block), block != merge.first, block != merge.second
  claim block_ways(blocks, done, block, own) == block_ways(blocks, done + 1, block, own)

  others = blocks.draw(done).without(block)
  prove identical(merge.leaves(others), blocks.draw(done + 1).without(block))
  collapse.merge_keeps_ways(
    others,
    merge,
    weeks => block_slips(blocks, done + 1, given(weeks, block, own), block),
  )
  all_are_allowed(others)
  prove every outcome in others.outcomes() {
    block_slips(blocks, done, given(outcome.weeks, block, own), block)
      == block_slips(blocks, done + 1, given(merge.apply(outcome.weeks), block, own), block)
  } by {
    weeks = given(outcome.weeks, block, own)
    collapse.finish_after_merge(blocks, done, weeks)
    prove merge.apply(weeks) == given(merge.apply(outcome.weeks), block, own)
    prove merge.apply(slipped(weeks, block)) == slipped(merge.apply(weeks), block)
  }
}

spec fn is_outrun(link: Link, own: Int, other: Int) -> Bool { link is :parallel and own < other }

// What a part's critical ways get from each way for the other part to take `other`.
spec fn ways_in_whole(whole: CriticalWays, link: Link, own: Int, other: Int) -> Int {
  if is_outrun(link, own, other) {
    0
  } else {
    ways_of(whole, fitted(link.exact_length(own, other)))
  }
}

spec fn is_part_of(
  critical: CriticalWays,
  whole: CriticalWays,
  link: Link,
  part: Odds<Int>,
  other: Odds<Int>,
) -> Bool {
  every own, _ in part.ways {
    ways_of(critical, own)
      == weighted(other.ways, length => ways_in_whole(whole, link, own, length))
  }
}

// One part of a merge, and the other.
spec data Halves { blocks: Blocks, done: Int, merge: Merge, part: Int, other: Int }

spec fn Halves.is_sound(self) -> Bool {
  @blocks.is_sound()
    and 0 <= @done < @blocks.collapsed.merges.size
    and @merge == @blocks.collapsed.merges[@done]
    and ((@part == @merge.first and @other == @merge.second)
      or (@part == @merge.second and @other == @merge.first))
}

proof fn part_slips(halves: Halves, own: Int, length: Int, weeks: [Int]) {
  spec (blocks, done, merge, part, other) =
    (halves.blocks, halves.done, halves.merge, halves.part, halves.other)
  spec made = blocks.network.size() + done

  require halves.is_sound(),
    weeks.size == made,
    weeks_at(weeks, part) == 0,
    weeks_at(weeks, other) == 0

  spec (both, merged) = (
    given(given(weeks, other, length), part, own),
    given(weeks + [0], made, merge.link.exact_length(own, length)),
  )
  claim block_slips(blocks, done, both, part)
    == (not is_outrun(merge.link, own, length) and block_slips(blocks, done + 1, merged, made))

  collapse.draw_after_merge(blocks, done)
  collapse.finish_after_merge(blocks, done, both)
  prove merge.apply(both) == merged
  prove merge.apply(slipped(both, part))
    == if is_outrun(merge.link, own, length) { merged } else { slipped(merged, made) }
}

proof fn part_with_length(halves: Halves, own: Int, length: Int) {
  spec (blocks, done, merge, part, other) =
    (halves.blocks, halves.done, halves.merge, halves.part, halves.other)
  spec (made, total) = (blocks.network.size() + done, merge.link.exact_length(own, length))

  require halves.is_sound()

  spec rest = blocks.draw(done).without(part).without(other)
  claim rest.ways(
    weeks => block_slips(blocks, done, given(given(weeks, other, length), part, own), part)
  )
    == if is_outrun(merge.link, own, length) {
      0
    } else {
      block_ways(blocks, done + 1, made, total)
    }

  all_are_allowed(rest)
  prove every outcome in rest.outcomes() {
    block_slips(blocks, done, given(given(outcome.weeks, other, length), part, own), part)
      == (not is_outrun(merge.link, own, length)
        and block_slips(blocks, done + 1, given(outcome.weeks + [0], made, total), made))
  } by {
    part_slips(halves, own, length, outcome.weeks)
  }

  if not is_outrun(merge.link, own, length) {
    prove identical(blocks.draw(done + 1).without(made).but_last(), rest)
  }
}

proof fn part_is_counted(halves: Halves, whole: CriticalWays, critical: CriticalWays) {
  spec (blocks, done, merge, part, other) =
    (halves.blocks, halves.done, halves.merge, halves.part, halves.other)
  spec made = blocks.network.size() + done

  require halves.is_sound(),
    is_block_counted(whole, blocks, done + 1, made),
    0 <= part < made,
    0 <= other < made
  require is_part_of(critical, whole, merge.link, blocks.lengths[part], blocks.lengths[other])

  claim is_block_counted(critical, blocks, done, part)

  prove every own, _ in blocks.lengths[part].ways {
    block_ways(blocks, done, part, own) == weighted(
      blocks.lengths[other].ways,
      length => ways_in_whole(whole, merge.link, own, length),
    )
  } by {
    length_is_counted(halves, whole, own)
  }
}

proof fn length_is_counted(halves: Halves, whole: CriticalWays, own: Int) {
  spec (blocks, done, merge, part, other) =
    (halves.blocks, halves.done, halves.merge, halves.part, halves.other)
  spec made = blocks.network.size() + done

  require halves.is_sound(),
    is_block_counted(whole, blocks, done + 1, made),
    0 <= part < made,
    0 <= other < made,
    blocks.lengths[part].ways.has(own)

  claim block_ways(blocks, done, part, own)
    == weighted(blocks.lengths[other].ways, length => ways_in_whole(whole, merge.link, own, length))

  collapse.draw_after_merge(blocks, done)
  prove every length, _ in blocks.lengths[other].ways {
    blocks.lengths[made].ways.has(merge.link.exact_length(own, length))
      and fitted(merge.link.exact_length(own, length)) == merge.link.exact_length(own, length)
  } by {
    unfold collapse.is_linked(
      merge.link,
      blocks.lengths[merge.first],
      blocks.lengths[merge.second],
      blocks.lengths[made],
    ) 1
  }

  split_on_other(blocks, done, part, other, own)
  prove every length, _ in blocks.lengths[other].ways {
    pair_ways(blocks, done, part, own, other, length)
      == ways_in_whole(whole, merge.link, own, length)
  } by {
    part_with_length(halves, own, length)
  }
}

// A part's critical ways in which the other part takes `length`.
spec fn pair_ways(blocks: Blocks, done: Int, part: Int, own: Int, other: Int, length: Int) -> Int {
  opaque

  if not (blocks.is_sound() and 0 <= done <= blocks.collapsed.merges.size) { return 0 }
  blocks.draw(done)
    .without(part)
    .without(other)
    .ways(weeks => block_slips(blocks, done, given(given(weeks, other, length), part, own), part))
}

proof fn split_on_other(blocks: Blocks, done: Int, part: Int, other: Int, own: Int) {
  require blocks.is_sound(),
    0 <= done <= blocks.collapsed.merges.size,
    blocks.draw(done).without(part).is_open(other)
  claim block_ways(blocks, done, part, own) == weighted(
    blocks.lengths[other].ways,
    length => pair_ways(blocks, done, part, own, other, length),
  )

  others = blocks.draw(done).without(part)
  unfold block_ways(blocks, done, part, own) 1
  split_on(others, other, weeks => block_slips(blocks, done, given(weeks, part, own), part))
  prove identical(others.durations[other], blocks.lengths[other])
  prove every length, _ in blocks.lengths[other].ways {
    others.without(other).ways(
      weeks => block_slips(blocks, done, given(given(weeks, other, length), part, own), part)
    ) == pair_ways(blocks, done, part, own, other, length)
  } by {
    unfold pair_ways(blocks, done, part, own, other, length) 1
  }
}

proof fn merge_is_undone(
  blocks: Blocks,
  done: Int,
  before: [CriticalWays],
  critical: [CriticalWays],
) {
  require blocks.is_sound(),
    0 <= done < blocks.collapsed.merges.size,
    are_blocks_counted(before, blocks, done + 1)

  spec (merge, made, lengths) =
    (blocks.collapsed.merges[done], blocks.network.size() + done, blocks.lengths)
  spec (first, second) = (merge.first, merge.second)

  require critical.size == made, 0 <= first < made, 0 <= second < made
  require every block, ways in critical {
    block == first or block == second or identical(ways, before[block])
  }

  require is_part_of(critical[first], before[made], merge.link, lengths[first], lengths[second])
  require is_part_of(critical[second], before[made], merge.link, lengths[second], lengths[first])

  claim are_blocks_counted(critical, blocks, done)

  collapse.draw_after_merge(blocks, done)
  part_is_counted(
    Halves { blocks, done, merge, part: first, other: second },
    before[made],
    critical[first],
  )
  part_is_counted(
    Halves { blocks, done, merge, part: second, other: first },
    before[made],
    critical[second],
  )
  prove every block, ways in critical {
    if blocks.draw(done).is_open(block) and block != first and block != second {
      is_block_counted(ways, blocks, done, block)
    }
  } by {
    prove every own, _ in lengths[block].ways {
      block_ways(blocks, done, block, own) == block_ways(blocks, done + 1, block, own)
    } by {
      same_beside_merge(blocks, done, merge, block, own)
    }
  }
}

proof fn tasks_are_counted(blocks: Blocks, critical: [CriticalWays]) {
  require blocks.is_sound(), are_blocks_counted(critical, blocks, 0)
  claim every task, ways in critical { is_counted(ways, blocks.network, blocks.durations, task) }

  collapse.draw_of_tasks(blocks)
  prove every task, ways in critical {
    is_counted(ways, blocks.network, blocks.durations, task)
  } by {
    prove every own, _ in blocks.durations[task].ways {
      block_ways(blocks, 0, task, own) == critical_ways(blocks.network, blocks.durations, task, own)
    } by {
      same_as_task(blocks, task, own)
    }
  }
}

proof fn same_as_task(blocks: Blocks, task: Int, own: Int) {
  require blocks.is_sound(), 0 <= task < blocks.network.size(), own >= 0
  claim block_ways(blocks, 0, task, own)
    == critical_ways(blocks.network, blocks.durations, task, own)

  others = draw_of(blocks.durations).without(task)
  same_outcomes(blocks.draw(0).without(task), others)
  all_are_allowed(others)
  prove every outcome in others.outcomes() {
    block_slips(blocks, 0, given(outcome.weeks, task, own), task)
      == slip_matters(blocks.network, given(outcome.weeks, task, own), task)
  } by {
    weeks = given(outcome.weeks, task, own)
    collapse.finish_of_tasks(blocks, weeks)
    collapse.finish_of_tasks(blocks, slipped(weeks, task))
  }
}

pub spec fn weighed(critical: CriticalWays, durations: Odds<Int>) -> Int {
  weighted(durations.ways, own => ways_of(critical, own))
}

// Weighing a task's critical ways by its own odds counts the outcomes that have it on a longest
// path.
pub proof fn weighing_is_right(
  critical: CriticalWays,
  network: Network,
  durations: [Odds<Int>],
  task: Int,
) {
  require is_counted(critical, network, durations, task)
  claim weighed(critical, durations[task]) == ways_on_longest_path(network, durations, task)

  all = draw_of(durations)
  all_are_allowed(all)
  prove every outcome in all.outcomes() {
    lies_on_longest_path(network, outcome.weeks, task) == slip_matters(network, outcome.weeks, task)
  } by {
    critical_if_slip_matters(network, outcome.weeks, task)
  }

  same_ways(
    all,
    weeks => lies_on_longest_path(network, weeks, task),
    weeks => slip_matters(network, weeks, task),
  )
  split_on(all, task, weeks => slip_matters(network, weeks, task))
  prove every own, _ in durations[task].ways {
    ways_of(critical, own)
      == all.without(task).ways(weeks => slip_matters(network, given(weeks, task, own), task))
  } by {
    unfold critical_ways(network, durations, task, own) 1
  }

  odds.same_worth(
    durations[task].ways,
    own => ways_of(critical, own),
    own => all.without(task).ways(weeks => slip_matters(network, given(weeks, task, own), task)),
  )
  unfold ways_on_longest_path(network, durations, task) 1
}
