// Why drawing a length for each block gives the same odds as drawing a duration for each task.
part of collapse

pub spec fn is_linked(link: Link, first: Odds<Int>, second: Odds<Int>, both: Odds<Int>) -> Bool {
  opaque

  is_combined(first, second, both, (a, b) => fitted(link.exact_length(a, b)))
    and every a, _ in first.ways {
      every b, _ in second.ways { fitted(link.exact_length(a, b)) == link.exact_length(a, b) }
    }
}

pub spec fn Collapsed.has_lengths(self, durations: [Odds<Int>], lengths: [Odds<Int>]) -> Bool {
  lengths.size == durations.size + @merges.size
    and identical(lengths[..durations.size], durations)
    and every at, merge in @merges { merge.has_lengths(lengths, durations.size + at) }
}

pub spec fn Merge.has_lengths(self, lengths: [Odds<Int>], made: Int) -> Bool {
  0 <= @first < made < lengths.size
    and 0 <= @second < made
    and is_linked(@link, lengths[@first], lengths[@second], lengths[made])
}

// A collapsed project, with the odds of each block's length.
pub spec data Blocks {
  network: Network,
  durations: List<Odds<Int>>,
  collapsed: Collapsed,
  lengths: List<Odds<Int>>,
}

pub spec fn Blocks.is_sound(self) -> Bool {
  opaque

  claim if result {
    @lengths.size == @network.size() + @collapsed.merges.size
      and @durations.size == @network.size()
      and @collapsed.core_blocks.size == @collapsed.core.size()
  }

  @durations.size == @network.size()
    and are_durations(@durations)
    and @collapsed.is_of(@network)
    and @collapsed.has_lengths(@durations, @lengths)
}

// The blocks that are whole after `done` merges.
pub spec fn Blocks.draw(self, done: Int) -> Draw {
  opaque

  require @is_sound(), 0 <= done <= @collapsed.merges.size
  claim identical(result.durations, @lengths), result.open.size == @network.size() + done
  claim every block, is_open in result.open {
    is_open == is_whole(@network.size(), @collapsed.merges, done, block)
  }

  open = range_list(0, @network.size() + done)
    .map(block => is_whole(@network.size(), @collapsed.merges, done, block))
  Draw { durations: @lengths, open }
}

// The project's finish, given the lengths of those blocks.
pub spec fn Blocks.finish(self, done: Int, weeks: [Int]) -> Int {
  opaque

  if not 0 <= done <= @collapsed.merges.size { return 0 }
  finish_week(
    @collapsed.core,
    picked(after_merges(@collapsed.merges[done..], weeks), @collapsed.core_blocks),
  )
}

proof fn first_merge(merges: [Merge], weeks: [Int]) {
  require merges.size > 0
  decreases merges.size
  claim after_merges(merges, weeks) == after_merges(merges[1..], merges[0].apply(weeks))

  earlier = merges[..merges.size - 1]
  if merges.size > 1 { first_merge(earlier, weeks) }
}

pub proof fn finish_after_merge(blocks: Blocks, done: Int, weeks: [Int]) {
  require 0 <= done < blocks.collapsed.merges.size

  spec merges = blocks.collapsed.merges
  claim blocks.finish(done, weeks) == blocks.finish(done + 1, merges[done].apply(weeks))

  first_merge(merges[done..], weeks)
}

pub proof fn finish_of_tasks(blocks: Blocks, weeks: [Int]) {
  require blocks.is_sound(), weeks.size == blocks.network.size(), none_negative(weeks)
  claim blocks.finish(0, weeks) == finish_week(blocks.network, weeks)

  unfold blocks.is_sound() 1
  unfold blocks.finish(0, weeks) 1
  outcome = Outcome { weeks, ways: 1 }
  prove is_outcome(blocks.network, outcome)
  prove blocks.collapsed.merges[0..] == blocks.collapsed.merges
}

// Whether a merge's two parts are open in `draw`, and its block is the next to be made.
pub spec fn Merge.fits(self, draw: Draw) -> Bool {
  @first != @second
    and draw.is_open(@first)
    and draw.is_open(@second)
    and @has_lengths(draw.durations, draw.open.size)
}

pub spec fn Merge.leaves(self, draw: Draw) -> Draw {
  require @fits(draw)

  Draw { durations: draw.durations, open: draw.without(@first).without(@second).open + [true] }
}

pub proof fn draw_after_merge(blocks: Blocks, done: Int) {
  require blocks.is_sound(), 0 <= done < blocks.collapsed.merges.size

  spec merge = blocks.collapsed.merges[done]
  claim merge.fits(blocks.draw(done))
    and identical(merge.leaves(blocks.draw(done)), blocks.draw(done + 1))
}

// Two parts can be drawn as one block, if the test only sees them merged.
pub proof fn merge_keeps_ways(draw: Draw, merge: Merge, test: fn([Int]) -> Bool) {
  require merge.fits(draw)
  claim draw.ways(weeks => test(merge.apply(weeks))) == merge.leaves(draw).ways(test)

  rest = draw.without(merge.first).without(merge.second)
  (first, second, both) =
    (draw.durations[merge.first], draw.durations[merge.second], draw.durations[draw.open.size])
  link = merge.link
  unfold is_linked(link, first, second, both) 1
  split_on(draw, merge.first, weeks => test(merge.apply(weeks)))
  prove every a, _ in first.ways {
    draw.without(merge.first).ways(weeks => test(merge.apply(given(weeks, merge.first, a))))
      == weighted(
        second.ways,
        b => rest.ways(weeks => test(weeks + [fitted(link.exact_length(a, b))])),
      )
  } by {
    split_on_second(draw, merge, a, test)
  }

  over_pairs(
    first,
    second,
    both,
    (a, b) => fitted(link.exact_length(a, b)),
    length => rest.ways(weeks => test(weeks + [length])),
    a => draw.without(merge.first).ways(weeks => test(merge.apply(given(weeks, merge.first, a)))),
  )
  split_last(merge.leaves(draw), test)
  prove identical(merge.leaves(draw).but_last(), rest)
}

proof fn split_on_second(draw: Draw, merge: Merge, a: Int, test: fn([Int]) -> Bool) {
  require merge.fits(draw), draw.durations[merge.first].ways.has(a)

  spec (others, link) = (draw.without(merge.first), merge.link)
  spec (rest, second) = (others.without(merge.second), draw.durations[merge.second])
  claim others.ways(weeks => test(merge.apply(given(weeks, merge.first, a)))) == weighted(
    second.ways,
    b => rest.ways(weeks => test(weeks + [fitted(link.exact_length(a, b))])),
  )

  prove every b, _ in second.ways {
    fitted(link.exact_length(a, b)) == link.exact_length(a, b)
  } by {
    unfold is_linked(link, draw.durations[merge.first], second, draw.durations[draw.open.size]) 1
  }

  split_on(others, merge.second, weeks => test(merge.apply(given(weeks, merge.first, a))))
  all_are_allowed(rest)
  prove every b, _ in second.ways {
    rest.ways(weeks => test(merge.apply(given(given(weeks, merge.second, b), merge.first, a))))
      == rest.ways(weeks => test(weeks + [fitted(link.exact_length(a, b))]))
  } by {
    prove every outcome in rest.outcomes() {
      merge.apply(given(given(outcome.weeks, merge.second, b), merge.first, a))
        == outcome.weeks + [fitted(link.exact_length(a, b))]
    }

    same_ways(
      rest,
      weeks => test(merge.apply(given(given(weeks, merge.second, b), merge.first, a))),
      weeks => test(weeks + [fitted(link.exact_length(a, b))]),
    )
  }
}

spec fn Blocks.ways_to_finish(self, done: Int, period: Period) -> Int {
  opaque

  require @is_sound(), 0 <= done <= @collapsed.merges.size

  @draw(done).ways(weeks => period.has(@finish(done, weeks)))
}

pub proof fn draw_of_tasks(blocks: Blocks) {
  require blocks.is_sound()
  claim blocks.draw(0).open == draw_of(blocks.durations).open, are_durations(blocks.durations)
  claim every task, own in blocks.durations { identical(blocks.lengths[task], own) }
}

proof fn merges_keep_ways(blocks: Blocks, done: Int, period: Period) {
  require blocks.is_sound(), 0 <= done <= blocks.collapsed.merges.size
  decreases done
  claim blocks.ways_to_finish(done, period)
    == ways_to_finish(blocks.network, blocks.durations, period)

  if done == 0 {
    tasks = draw_of(blocks.durations)
    same_outcomes(blocks.draw(0), tasks)
    all_are_allowed(tasks)
    prove every outcome in tasks.outcomes() {
      blocks.finish(0, outcome.weeks) == finish_week(blocks.network, outcome.weeks)
    } by {
      finish_of_tasks(blocks, outcome.weeks)
    }
  } else {
    (draw, merge) = (blocks.draw(done - 1), blocks.collapsed.merges[done - 1])
    merges_keep_ways(blocks, done - 1, period)
    unfold blocks.ways_to_finish(done - 1, period) 1
    draw_after_merge(blocks, done - 1)
    merge_keeps_ways(draw, merge, weeks => period.has(blocks.finish(done, weeks)))
    prove every outcome in draw.outcomes() {
      blocks.finish(done - 1, outcome.weeks) == blocks.finish(done, merge.apply(outcome.weeks))
    } by {
      finish_after_merge(blocks, done - 1, outcome.weeks)
    }
  }
}

pub spec fn Blocks.has_core_lengths(self, core: [Odds<Int>]) -> Bool {
  core.size == @collapsed.core_blocks.size and every task, block in @collapsed.core_blocks {
    0 <= block < @lengths.size and identical(core[task], @lengths[block])
  }
}

pub proof fn draw_of_core(blocks: Blocks, core: [Odds<Int>]) {
  require blocks.is_sound(), blocks.has_core_lengths(core)
  claim blocks.draw(blocks.collapsed.merges.size)
    .is_renamed(draw_of(core), blocks.collapsed.core_blocks)
}

pub proof fn collapse_keeps_odds(blocks: Blocks, core: [Odds<Int>], finish: Odds<Int>) {
  require blocks.is_sound(),
    blocks.has_core_lengths(core),
    are_finish_odds(finish, blocks.collapsed.core, core)
  claim are_finish_odds(finish, blocks.network, blocks.durations)

  (collapsed, done) = (blocks.collapsed, blocks.collapsed.merges.size)
  prove every outcome in blocks.draw(done).outcomes() {
    blocks.finish(done, outcome.weeks)
      == finish_week(collapsed.core, picked(outcome.weeks, collapsed.core_blocks))
  }

  prove every period: Period {
    ways_to_finish(collapsed.core, core, period)
      == ways_to_finish(blocks.network, blocks.durations, period)
  } by {
    merges_keep_ways(blocks, done, period)
    unfold blocks.ways_to_finish(done, period) 1
    unfold ways_to_finish(collapsed.core, core, period) 1
    renaming_keeps_ways(
      blocks.draw(done),
      draw_of(core),
      collapsed.core_blocks,
      weeks => period.has(finish_week(collapsed.core, weeks)),
    )
  }
}
