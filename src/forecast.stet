// Answers questions about a whole project, in one of two ways that give the same answers.
//
// It always begins by collapsing what it can, and splitting the rest into cases. If the project
// doesn't fall into small groups, there's no other way, so splitting goes on however long it takes.
// If it does, hubs.stet gives a fallback: splitting gives up at the fallback's limit, its work is
// thrown away, and the answer is worked out by groups.
import ./cases
import ./chance { Chance }
import ./collapse { Blocks, Collapsed }
import ./critical
import ./hubs
import ./network { Network }
import ./odds { Odds, are_durations, none_is_negative, ways_of, ways_where }
import ./outcomes { ways_in_all }
import ./paths { are_finish_odds, ways_on_longest_path, ways_to_finish }

// The odds of each week in which the project may finish.
pub fn finish(network: Network, durations: [Odds<Int>]) -> Odds<Int> {
  require durations.size == network.size(), none_is_negative(durations)
  claim result.total.value() == ways_in_all(durations)
  claim every week: Int {
    ways_of(result.ways, week) == ways_to_finish(network, durations, :in_week(week))
  }

  claim every week: Int {
    ways_where(result.ways.entry_list(), finish => finish <= week)
      == ways_to_finish(network, durations, :by_week(week))
  }

  splitting = Splitting(network, durations)
  weeks = if hubs.find(network, durations, splitting.collapsed.core) is some(fallback) {
    limit = fallback.finish_limit
    splitting.finish(work => give_up_past(limit, work)) catch TooMuchWork {} {
      proof paths.alike_keeps_ways(network, fallback.grouping.network, durations)
      fallback.grouping.finish(durations)
    }
  } else {
    splitting.finish(never_give_up)
  }

  proof paths.read_finish_odds(weeks, network, durations)
  weeks
}

// Each task's chance of lying on a longest path.
pub fn criticality(network: Network, durations: [Odds<Int>]) -> List<Chance> {
  require durations.size == network.size(), none_is_negative(durations)
  claim result.size == network.size()
  claim every task, chance in result {
    chance.total.value() == ways_in_all(durations)
      and chance.ways.value() == ways_on_longest_path(network, durations, task)
  }

  splitting = Splitting(network, durations)
  if hubs.find(network, durations, splitting.collapsed.core) is some(fallback) {
    limit = fallback.criticality_limit
    splitting.criticality(durations, work => give_up_past(limit, work)) catch TooMuchWork {} {
      proof paths.alike_keeps_ways(network, fallback.grouping.network, durations)
      fallback.grouping.criticality(durations)
    }
  } else {
    splitting.criticality(durations, never_give_up)
  }
}

type TooMuchWork {}

fn give_up_past(limit: F64, work: F64) {
  if work > limit { fail TooMuchWork {} }
}

fn never_give_up(_work: F64) {}

// A project that's collapsed and ready to be split, with the odds of the length of each block, and
// of each that's in the core.
type Splitting {
  collapsed: Collapsed,
  lengths: List<Odds<Int>>,
  core_lengths: List<Odds<Int>>,
  blocks: ProofOnly<Blocks>,
}

spec fn Splitting.is_sound(self) -> Bool {
  identical(@blocks.collapsed, @collapsed)
    and identical(@blocks.lengths, @lengths)
    and @blocks.is_sound()
    and @blocks.has_core_lengths(@core_lengths)
}

fn Splitting.new(network: Network, durations: [Odds<Int>]) -> Splitting {
  proved require durations.size == network.size() and are_durations(durations)
  claim result.is_sound()
  claim identical(result.blocks.network, network) and identical(result.blocks.durations, durations)

  collapsed = collapse.collapse(network)
  lengths = collapsed.block_lengths(durations)
  core_lengths = collapsed.core_blocks.map(block => lengths[block])
  spec blocks = Blocks { network, durations, collapsed, lengths }
  Splitting { collapsed, lengths, core_lengths, blocks: proof_only(blocks) }
}

fn Splitting.finish<E>(self, check_work: fn(F64) fails E) -> Odds<Int> {
  proved require @is_sound()
  claim if succeeds { are_finish_odds(result, @blocks.network, @blocks.durations) }

  weeks = cases.finish(@collapsed.core, @core_lengths, check_work)
  proof collapse.collapse_keeps_odds(@blocks, @core_lengths, weeks)
  weeks
}

fn Splitting.criticality<E>(
  self,
  durations: [Odds<Int>],
  check_work: fn(F64) fails E,
) -> List<Chance> {
  spec network = @blocks.network
  proved require @is_sound() and identical(@blocks.durations, durations)
  claim if succeeds {
    result.size == network.size() and every task, chance in result {
      chance.total.value() == ways_in_all(durations)
        and chance.ways.value() == ways_on_longest_path(network, durations, task)
    }
  }

  core = critical.in_network(@collapsed.core, @core_lengths, check_work)
  ways = critical.in_tasks(@collapsed, @lengths, core, @blocks, proof_only(@core_lengths))
  prove every task, own in ways {
    critical.weighed(own, durations[task]) == ways_on_longest_path(network, durations, task)
  } by {
    critical.weighing_is_right(own, network, durations, task)
  }

  critical.chances(ways, durations)
}
