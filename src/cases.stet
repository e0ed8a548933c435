// Works out when a network finishes, by splitting into cases.
//
// A case fixes the time at every gate (see steps.stet). A task's duration is chosen once, at its
// step, and goes into the gates of all its followers, so it's the same on every path. Cases that
// have come to the same times are merged, so the work grows with how many branches are open at once
// and not with the length of the project.
import ./network { Network }
import ./odds {
  Odds, fitted, is_certain, is_combined, is_mapped, over_mapped, over_pairs, weighted,
}
import ./outcomes { all_are_allowed, given, one_outcome, same_ways, split_on }
import ./paths { Period, are_finish_odds, finish_week, ways_to_finish }
import ./route
import ./steps {
  Front, Step, allowed_are_durations, finish_at_end, finish_at_start, latest_gate, none_left_at_end,
  step_keeps_finish, within_span,
}

part proofs/cases

// The time at each gate, counted from the earliest week in which the project could still finish.
// So two pasts that differ only by a delay to everything are the same case.
pub type Case = List<Int>

// The one case before any task has started.
pub const at_start: List<Case> = [[0]]

// Where a case leads for one duration: the next case's number, and how much later the earliest
// finish has become.
pub data Move { case: Int, delay: Int }

// The cases after a step, and a move for each duration of each case before it.
pub type Split { pub readonly cases: List<Case>, durations: Set<Int>, moves: List<Move> }

pub fn Split.move(self, case: Int, weeks: Int) -> Move {
  claim result == @exact_move(case, weeks)

  choice = @durations.position(weeks) else panic("the task can take that long")
  @moves[case * @durations.size + choice]
}

pub fn split_cases(cases: [Case], step: Step, durations: Odds<Int>) -> Split {
  claim result.is_of(cases, step, durations)

  choices = Set.of(durations.ways.keys())
  listed = choices.keys()
  var numbers = Map<Case, Int>(), moves = List<Move>()
  for number, case in cases {
    invariant moves.size == number * listed.size
    invariant every at, entry in numbers.entry_list() { entry.value == at }
    invariant every done in 0..number {
      every at, weeks in listed {
        is_move(cases[done], step, weeks, moves[done * listed.size + at], numbers.keys())
      }
    }

    spec (moves_before, cases_before) = (moves, numbers.keys())
    for choice, weeks in listed {
      invariant moves.size == moves_before.size + choice
        and moves_before.is_prefix_of(moves)
        and cases_before.is_prefix_of(numbers.keys())
      invariant every at, entry in numbers.entry_list() { entry.value == at }
      invariant every at in 0..choice {
        is_move(case, step, listed[at], moves[moves_before.size + at], numbers.keys())
      }

      (next, delay) = advance(case, step, weeks)
      unused = numbers.size
      moves.push(Move { case: numbers.get_or_insert(next, unused), delay })
    }
  }

  Split { cases: numbers.keys(), durations: choices, moves }
}

fn advance(case: Case, step: Step, weeks: Int) -> (Case, Int) {
  claim is_advance(case, step, weeks, result.0, result.1)

  end = case[step.gate] + weeks
  var times = List<Int>(), delay = Int.min_value()
  spec exact = step.times(case, weeks)
  for at, gate in step.gates {
    invariant times == exact[..at]
    invariant if at == 0 {
      delay == Int.min_value()
    } else {
      any done in 0..at { delay == exact[done] + step.gates[done].left.least }
    }

    time = gate.opening.time(case, end)
    times.push(time)
    delay = max(delay, time + gate.left.least)
  }

  for at, gate in step.gates {
    // At this time or earlier, no path through the gate can even tie for longest. All such times
    // are one case.
    too_early = delay - gate.left.most - 1
    times[at] = max(times[at], too_early) - delay
  }

  (times, delay)
}

// The odds of each length of the network's longest path. Before each piece of work, `check_work` is
// told what the total will then be, and can stop it by failing.
pub fn finish<E>(
  network: Network,
  durations: [Odds<Int>],
  check_work: fn(F64) fails E,
) -> Odds<Int> {
  claim if succeeds { are_finish_odds(result, network, durations) }

  var work = route.work(network)
  check_work(work)

  layout = route.choose(network, durations)
  spec fronts = layout.fronts
  var cases = at_start
  var reached = odds.certainly(Move { case: 0, delay: 0 })
  proof odds_at_start(fronts[0], cases, reached)
  for at, step in layout.steps {
    invariant identical(fronts[at].network, network)
      and identical(fronts[at].draw.durations, durations)
    invariant keeps_odds(fronts[at], cases, reached)

    work += step.work(reached.ways.size, durations[step.task])
    check_work(work)

    split = split_cases(cases, step, durations[step.task])
    next = split.carry(reached, durations[step.task])
    proof odds_after_step(fronts[at], step, fronts[at + 1], cases, split, reached, next)
    reached = next
    cases = split.cases
  }

  // Only the project's end is left, so its earliest week is its actual one.
  weeks = odds.map(reached, end => end.delay)
  proof odds_at_end(fronts[layout.steps.size], cases, reached, weeks)
  weeks
}

// The odds of each case and delay after the step, given those before it.
fn Split.carry(self, reached: Odds<Move>, durations: Odds<Int>) -> Odds<Move> {
  claim is_combined(reached, durations, result, (so_far, weeks) => @exact_then(so_far, weeks))
  claim every so_far, _ in reached.ways {
    every weeks, _ in durations.ways {
      @exact_then(so_far, weeks).delay == so_far.delay + @exact_move(so_far.case, weeks).delay
    }
  }

  next = odds.combine(reached, durations, (so_far, weeks) => @then(so_far, weeks))

  // Here `same_join` isn't enough by itself, and the prover has to be told that `then` returned.
  prove every so_far, _ in reached.ways {
    every weeks, _ in durations.ways { @then(so_far, weeks) returns _ }
  }

  proof odds.same_join(
    reached,
    durations,
    (so_far, weeks) => @then(so_far, weeks),
    (so_far, weeks) => @exact_then(so_far, weeks),
  )
  next
}

fn Split.then(self, so_far: Move, weeks: Int) -> Move {
  claim result == @exact_then(so_far, weeks)
  claim result.delay == so_far.delay + @exact_move(so_far.case, weeks).delay

  move = @move(so_far.case, weeks)
  Move { case: move.case, delay: so_far.delay + move.delay }
}
