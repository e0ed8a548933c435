// Works out how often each task lies on a longest path.
//
// That depends on what comes after a task as well as before it, so this works backward: from the
// project's end through the cases, and then from each block into its parts.
import big { Nat }
import ./cases {
  Case, Split, advance_keeps_finish, case_at, is_advance, is_case, raising_is_harmless,
  stays_a_case,
}
import ./chance { Chance }
import ./collapse { Blocks, Collapsed, Link, Merge }
import ./network { Network }
import ./odds { Odds, add_ways, fitted, is_certain, is_combined, over_pairs, ways_of, weighted }
import ./outcomes {
  all_are_allowed, draw_of, given, one_outcome, picked, renaming_keeps_ways, same_outcomes,
  same_ways, split_last, split_on, totals_multiply, ways_in_all, ways_of_first, weeks_at,
}
import ./paths {
  critical_if_slip_matters, lies_on_longest_path, none_negative, slip_matters, slipped,
  ways_on_longest_path,
}
import ./route
import ./steps {
  Front, Layout, Opening, Step, allowed_are_durations, finish_at_end, finish_at_start, slip_ahead,
  step_keeps_finish, within_span,
}

part proofs/forward, proofs/backward, proofs/parts

// For each length of a task or a block, the number of ways in which all the other tasks can go and
// leave it on a longest path. A length is missing if there's none.
pub type CriticalWays = Map<Int, Nat>

// For one case, the number of ways in which the tasks still to come can go and have longest paths
// run through just these gates. They're counted by whole sets of gates, so that a task that leads
// to two tied paths is counted once.
type Futures = Map<List<Int>, Nat>

// A step, the cases before it, and how likely those are.
type Stage { step: Step, cases: List<Case>, reached: Odds<Int>, split: Split }

// Before each piece of work, `check_work` is told what the total will then be, and can stop it by
// failing.
pub fn in_network<E>(
  network: Network,
  durations: [Odds<Int>],
  check_work: fn(F64) fails E,
) -> List<CriticalWays> {
  claim if succeeds {
    result.size == network.size()
      and every task, ways in result { is_counted(ways, network, durations, task) }
  }

  var work = route.work(network)
  check_work(work)

  var critical = List.filled(network.size(), CriticalWays())
  layout = route.choose(network, durations)
  spec fronts = layout.fronts
  var stages = stages_of(layout, durations, edit work, check_work)

  // After the last step there's one case, and one gate, at which every longest path ends.
  var at_end = Futures()
  at_end[[0]] = Nat.from_u64(1)
  var futures: List<Futures> = [at_end]
  proof if stages.last() is some(last) {
    futures_at_end(fronts[stages.size], last.split.cases, futures)
  }

  while stages.pop() is some(stage) {
    invariant if stages.last() is some(last) {
      are_futures(fronts[stages.size], last.split.cases, futures)
    }

    invariant every task, ways in critical {
      if fronts[stages.size].draw.is_open(task) { is_counted(ways, network, durations, task) }
    }

    task = stage.step.task
    work += stage.step.work(futures.sum(each => each.size), durations[task])
    check_work(work)

    (before, ways) = stage.go_back(durations[task], futures)
    proof steps.same_project(layout, network, durations, stages.size)
    proof going_back_is_right(
      stage,
      fronts[stages.size],
      fronts[stages.size + 1],
      futures,
      before,
      ways,
    )
    futures = before
    critical[task] = ways
  }

  critical
}

fn stages_of<E>(
  layout: Layout,
  durations: [Odds<Int>],
  edit work: F64,
  check_work: fn(F64) fails E,
) -> List<Stage> {
  spec fronts = layout.fronts
  proved require fronts.size > 0 and layout.is_of(fronts[0].network, durations)
  claim if succeeds {
    result.size == layout.steps.size and are_stages(result, fronts)
  }

  var stages = List<Stage>(), current = cases.at_start, reached = odds.certainly(0)
  proof critical_at_start(fronts[0], current, reached)
  for at, step in layout.steps {
    invariant stages.size == at
      and are_stages(stages, fronts)
      and keeps_critical(fronts[at], current, reached)
    invariant at == 0 or stages[at - 1].split.cases == current

    work += step.work(current.size, durations[step.task])
    check_work(work)

    proof steps.same_project(layout, fronts[0].network, durations, at)
    split = cases.split_cases(current, step, durations[step.task])
    next = reached_after(split, reached, durations[step.task])
    stages.push(Stage {
      step,
      cases: replace(edit current, split.cases),
      reached: replace(edit reached, next),
      split,
    })

    proof critical_after_step(stages[at], fronts[at], fronts[at + 1], reached)
  }

  stages
}

// The odds of each case after a step, given those before it.
fn reached_after(split: Split, reached: Odds<Int>, durations: Odds<Int>) -> Odds<Int> {
  claim is_combined(reached, durations, result, (case, weeks) => split.exact_move(case, weeks).case)

  next = odds.combine(reached, durations, (case, weeks) => split.move(case, weeks).case)
  proof odds.same_join(
    reached,
    durations,
    (case, weeks) => split.move(case, weeks).case,
    (case, weeks) => split.exact_move(case, weeks).case,
  )
  next
}

// Returns the futures of the cases before the step, and the ways in which its task is critical.
fn Stage.go_back(self, durations: Odds<Int>, after: [Futures]) -> (List<Futures>, CriticalWays) {
  claim @goes_back(durations, after, result.0, result.1)

  var before = List<Futures>(), critical = CriticalWays()
  for number in 0..@cases.size {
    invariant before.size == number
    invariant every own, _ in durations.ways {
      ways_of(critical, own)
        == weighted_below(@reached.ways, number, done => @ways_critical(after, done, own))
    }

    before.push(@futures_of(number, durations, after, edit critical))
  }

  (before, critical)
}

// The same for one case.
fn Stage.futures_of(
  self,
  number: Int,
  durations: Odds<Int>,
  after: [Futures],
  edit critical: CriticalWays,
) -> Futures {
  claim @has_futures(durations, after, number, result)
  claim every own, _ in durations.ways {
    ways_of(critical, own)
      == ways_of(old critical, own)
        + ways_of(@reached.ways, number) * @ways_critical(after, number, own)
  }

  var futures = Futures()
  spec owns = durations.ways.entry_list()
  spec var done = 0
  for weeks, own_ways in durations.ways {
    invariant done == owns.size - _rest.size()
    invariant every own, _ in durations.ways {
      _rest.has(own) or @split.exact_move(number, own).case < after.size
    }

    invariant every slip: Slip {
      ways_through(futures, slip)
        == owns[..done].sum(own => own.value.value() * @ways_onward(after, number, own.key, slip))
    }

    invariant every own, _ in durations.ways {
      ways_of(critical, own)
        == ways_of(old critical, own)
          + if _rest.has(own) {
            0
          } else {
            ways_of(@reached.ways, number) * @ways_critical(after, number, own)
          }
    }

    later = after[@split.move(number, weeks).case]
    critical_count = follow_back(@step, @cases[number], weeks, own_ways, later, edit futures)
    if not critical_count.is_zero() {
      add_ways(edit critical, weeks, @reached.ways[number].mul(critical_count))
    }

    spec done += 1
  }

  futures
}

// Adds to a case's futures those in which the step's task takes `weeks`. Returns how many of the
// `later` ones leave it critical.
fn follow_back(
  step: Step,
  case: Case,
  weeks: Int,
  own_ways: Nat,
  later: Futures,
  edit futures: Futures,
) -> Nat {
  claim result.value() == ways_through(later, task_slip(step, case, weeks))
  claim every slip: Slip {
    ways_through(futures, slip)
      == ways_through(old futures, slip)
        + own_ways.value() * ways_through(later, slip.passed_on(step, case, weeks))
  }

  var critical_count = Nat.zero()
  spec all = later.entry_list()
  spec var done = 0
  for gates, later_ways in later {
    invariant done == all.size - _rest.size()
    invariant critical_count.value() == some_through(all[..done], task_slip(step, case, weeks))
    invariant every slip: Slip {
      ways_through(futures, slip)
        == ways_through(old futures, slip)
          + own_ways.value() * some_through(all[..done], slip.passed_on(step, case, weeks))
    }

    (is_critical, earlier_gates) = trace_back(step, case, weeks, gates)
    add_future(edit futures, earlier_gates, own_ways.mul(later_ways))
    if is_critical { critical_count = critical_count.add(later_ways) }
    spec done += 1
  }

  critical_count
}

fn add_future(edit futures: Futures, gates: List<Int>, more: Nat) {
  claim every slip: Slip {
    ways_through(futures, slip)
      == ways_through(old futures, slip) + more.value() * Int(slip.has_any(gates))
  }

  add_ways(edit futures, gates, more)
}

// Follows the longest paths back from these gates, to whatever set their times. Returns whether
// one goes through the step's task, and the earlier gates that they go through.
fn trace_back(step: Step, case: Case, weeks: Int, gates: [Int]) -> (Bool, List<Int>) {
  claim result.0 == task_slip(step, case, weeks).has_any(gates)
  claim every slip: Slip {
    slip.has_any(result.1) == slip.passed_on(step, case, weeks).has_any(gates)
  }

  end = case[step.gate] + weeks
  var is_critical = false, earlier = List<Int>()
  for at, gate in gates {
    invariant is_critical == task_slip(step, case, weeks).has_any(gates[..at])
    invariant every slip: Slip {
      (slip.has_any(earlier) or (is_critical and slip.has(step.gate)))
        == slip.passed_on(step, case, weeks).has_any(gates[..at])
    }

    match step.gates[gate].opening {
      :unchanged(before) => earlier.push(before)
      :after_task => is_critical = true
      :after_both(before) => {
        if end >= case[before] { is_critical = true }
        if case[before] >= end { earlier.push(before) }
      }
    }
  }

  if is_critical { earlier.push(step.gate) }
  earlier.sort()
  earlier.dedup()
  (is_critical, earlier)
}

// Undoes the merges, to get from the ways for the core's blocks to those for the tasks.
pub fn in_tasks(
  collapsed: Collapsed,
  lengths: [Odds<Int>],
  core: [CriticalWays],
  blocks: ProofOnly<Blocks>,
  core_lengths: ProofOnly<List<Odds<Int>>>,
) -> List<CriticalWays> {
  proved require identical(blocks.collapsed, collapsed),
    identical(blocks.lengths, lengths),
    is_core_counted(core, blocks, core_lengths)
  claim result.size == blocks.network.size()
  claim every task, ways in result { is_counted(ways, blocks.network, blocks.durations, task) }

  var critical = List.filled(lengths.size, CriticalWays())
  proof collapse.draw_of_core(blocks, core_lengths)
  for task, block in collapsed.core_blocks { critical[block] = core[task] }

  proof core_is_counted(blocks, core_lengths, core, critical)
  for at, merge in reverse collapsed.merges {
    invariant are_blocks_counted(critical, blocks, at)

    spec before = critical
    whole = critical.pop() else panic("each merge made a block")
    (first, second) = (merge.first, merge.second)
    critical[first] = in_part(whole, merge.link, lengths[first], lengths[second])
    critical[second] = in_part(whole, merge.link, lengths[second], lengths[first])
    proof merge_is_undone(blocks, at, before, critical)
  }

  proof tasks_are_counted(blocks, critical)
  critical
}

fn in_part(whole: CriticalWays, link: Link, part: Odds<Int>, other: Odds<Int>) -> CriticalWays {
  claim is_part_of(result, whole, link, part, other)

  var critical = CriticalWays()
  for length, _ in part.ways {
    invariant every own, _ in part.ways {
      ways_of(critical, own)
        == if _rest.has(own) {
          0
        } else {
          weighted(other.ways, rival => ways_in_whole(whole, link, own, rival))
        }
    }

    ways = at_length(whole, link, length, other)
    if not ways.is_zero() { critical[length] = ways }
  }

  critical
}

// A part is critical when its block is, unless it's the shorter of two parallel branches.
fn at_length(whole: CriticalWays, link: Link, length: Int, other: Odds<Int>) -> Nat {
  claim result.value() == weighted(other.ways, rival => ways_in_whole(whole, link, length, rival))

  var ways = Nat.zero()
  for other_length, other_ways in other.ways {
    if link is :parallel and length < other_length { continue }
    if whole.get(link.length(length, other_length)) is some(outside_ways) {
      ways = ways.add(other_ways.mul(outside_ways))
    }
  }

  ways
}

// Weighs each task's critical ways by its own odds.
pub fn chances(critical: [CriticalWays], durations: [Odds<Int>]) -> List<Chance> {
  require critical.size == durations.size
  claim result.size == durations.size
  claim every task, chance in result {
    chance.total.value() == ways_in_all(durations)
      and chance.ways.value() == weighed(critical[task], durations[task])
  }

  var total = Nat.from_u64(1)
  for at, own in durations {
    invariant total.value() == ways_of_first(durations, at)

    proof totals_multiply(durations, at + 1)
    total = total.mul(own.total)
  }

  List.filled_by(durations.size, task => Chance {
    ways: weigh(critical[task], durations[task]),
    total,
  })
}

fn weigh(critical: CriticalWays, durations: Odds<Int>) -> Nat {
  claim result.value() == weighed(critical, durations)

  var ways = Nat.zero()
  for weeks, own_ways in durations.ways {
    if critical.get(weeks) is some(others) { ways = ways.add(own_ways.mul(others)) }
  }

  ways
}
