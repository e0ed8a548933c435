// Works out when a network finishes, by splitting into cases.
//
// A case fixes the time at every gate (see steps.stet). A task's duration is chosen once, at its
// step, and goes into the gates of all its followers, so it's the same on every path. Cases that
// have come to the same times are merged, so the work grows with how many branches are open at once
// and not with the length of the project.
import ./network { Network }
import ./odds { Odds }
import ./route
import ./steps { Step }

// The time at each gate, counted from the earliest week in which the project could still finish.
// So two pasts that differ only by a delay to everything are the same case.
pub type Case = List<Int>

// The one case before any task has started.
pub const at_start: List<Case> = [[0]]

// Where a case leads for one duration: the next case's number, and how much later the earliest
// finish has become.
pub data Move { case: Int, delay: Int }

// The cases after a step, and a move for each duration of each case before it.
pub type Split { pub readonly cases: List<Case>, durations: Set<Int>, moves: List<Move> }

pub fn Split.move(self, case: Int, weeks: Int) -> Move {
  choice = @durations.position(weeks) else panic("the task can take that long")
  @moves[case * @durations.size + choice]
}

pub fn split_cases(cases: [Case], step: Step, durations: Odds<Int>) -> Split {
  var numbers = Map<Case, Int>(), moves = List<Move>()
  for case in cases {
    for weeks, _ in durations.ways {
      (next, delay) = advance(case, step, weeks)
      unused = numbers.size
      moves.push(Move { case: numbers.get_or_insert(next, unused), delay })
    }
  }

  Split { cases: numbers.keys(), durations: Set.of(durations.ways.keys()), moves }
}

fn advance(case: Case, step: Step, weeks: Int) -> (Case, Int) {
  end = case[step.gate] + weeks
  var times = List<Int>(), delay = 0
  for gate in step.gates {
    time = gate.opening.time(case, end)
    times.push(time)
    delay = max(delay, time + gate.left.least)
  }

  for at, gate in step.gates {
    // At this time or earlier, no path through the gate can even tie for longest. All such times
    // are one case.
    too_early = delay - gate.left.most - 1
    times[at] = max(times[at], too_early) - delay
  }

  (times, delay)
}

// The odds of each length of the network's longest path.
pub fn finish(network: Network, durations: [Odds<Int>]) -> Odds<Int> {
  var cases = at_start
  var reached = odds.certainly(Move { case: 0, delay: 0 })
  for step in route.choose(network, durations).steps {
    split = split_cases(cases, step, durations[step.task])
    reached = odds.combine(reached, durations[step.task], (so_far, weeks) => {
      move = split.move(so_far.case, weeks)
      Move { case: move.case, delay: so_far.delay + move.delay }
    })

    cases = split.cases
  }

  // Only the project's end is left, so its earliest week is its actual one.
  odds.combine(reached, odds.certainly(0), (end, _) => end.delay)
}
