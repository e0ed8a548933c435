// Why splitting into cases keeps the odds of the finish.
part of cases

pub spec fn is_advance(case: [Int], step: Step, weeks: Int, next: [Int], delay: Int) -> Bool {
  opaque

  times = step.times(case, weeks)
  next.size == times.size
    and (times.size == 0 or any at, gate in step.gates { delay == times[at] + gate.left.least })
    and every at, gate in step.gates {
      next[at] == max(times[at], delay - gate.left.most - 1) - delay
    }
}

pub spec fn case_at(cases: [List<Int>], number: Int) -> [Int] {
  if 0 <= number < cases.size { cases[number] } else { [] }
}

// `Split.move`, with a value for any arguments.
pub spec fn Split.exact_move(self, case: Int, weeks: Int) -> Move {
  opaque

  nowhere = Move { case: 0, delay: 0 }
  choice = @durations.position(fitted(weeks)) else return nowhere
  @moves.get(case * @durations.size + choice) else nowhere
}

pub spec fn Split.next_case(self, case: Int, weeks: Int) -> [Int] {
  case_at(@cases, @exact_move(case, weeks).case)
}

pub spec fn Split.is_of(self, cases: [Case], step: Step, durations: Odds<Int>) -> Bool {
  every number, case in cases {
    every weeks, _ in durations.ways {
      is_move(case, step, weeks, @exact_move(number, weeks), @cases)
    }
  }
}

pub spec fn is_move(case: [Int], step: Step, weeks: Int, move: Move, cases: [Case]) -> Bool {
  0 <= move.case < cases.size and is_advance(case, step, weeks, cases[move.case], move.delay)
}

pub spec fn is_case(front: Front, case: [Int]) -> Bool {
  case.size == front.crowds.size and if front.is_end() { case[0] == 0 } else { true }
}

pub proof fn stays_a_case(
  front: Front,
  step: Step,
  after: Front,
  case: [Int],
  weeks: Int,
  next: [Int],
  delay: Int,
) {
  require front.leads_to(step, after), is_advance(case, step, weeks, next, delay)
  claim is_case(after, next)
}

// Raising a gate that's too early doesn't change the finish, even if one more week is lost on the
// way to it or after it. `slipped_times` and `slipped_next` are the times with that week.
pub proof fn raising_is_harmless(
  front: Front,
  step: Step,
  case: [Int],
  own: Int,
  next: [Int],
  delay: Int,
  slipped_times: [Int],
  slipped_next: [Int],
  weeks: [Int],
) {
  spec times = step.times(case, own)

  require is_advance(case, step, own, next, delay),
    front.crowds.size > 0,
    front.crowds.size == step.gates.size == next.size == slipped_times.size == slipped_next.size
  require every at, gate in step.gates {
    0 <= slipped_times[at] - times[at] == slipped_next[at] - next[at]
      and gate.left.least
        <= front.ahead(at, weeks)
        <= gate.left.most + 1 - (slipped_times[at] - times[at])
  }

  claim front.finish(slipped_times, weeks) == delay + front.finish(slipped_next, weeks)
}

pub proof fn advance_keeps_finish(
  front: Front,
  step: Step,
  after: Front,
  case: [Int],
  own: Int,
  next: [Int],
  delay: Int,
  weeks: [Int],
) {
  require front.leads_to(step, after),
    is_case(front, case),
    is_advance(case, step, own, next, delay)
  require own >= 0, after.draw.allows(weeks)
  claim front.finish(case, given(weeks, step.task, own)) == delay + after.finish(next, weeks)

  step_keeps_finish(front, step, after, case, weeks, own)
  prove every at, gate in step.gates {
    gate.left.least <= after.ahead(at, weeks) <= gate.left.most
  } by {
    within_span(front, step, after, weeks, at)
  }

  raising_is_harmless(after, step, case, own, next, delay, step.times(case, own), next, weeks)
}

// The ways in which the open tasks can go from a case, and finish in one of these weeks.
spec fn ways_from(front: Front, case: [Int], delay: Int, period: Period) -> Int {
  opaque

  front.draw.ways(weeks => period.has(delay + front.finish(case, weeks)))
}

// Whether the ways to finish are the same from these cases as from the start.
spec fn keeps_odds(front: Front, cases: [Case], reached: Odds<Move>) -> Bool {
  opaque

  (every move, _ in reached.ways {
    0 <= move.case < cases.size and is_case(front, cases[move.case])
  })
    and every period: Period {
      ways_to_finish(front.network, front.draw.durations, period) == weighted(
        reached.ways,
        move => ways_from(front, case_at(cases, move.case), move.delay, period),
      )
    }
}

proof fn odds_at_start(front: Front, cases: [Case], reached: Odds<Move>) {
  require front.is_start(front.network, front.draw.durations),
    cases == [[0]],
    is_certain(reached, Move { case: 0, delay: 0 })
  claim keeps_odds(front, cases, reached)

  all_are_allowed(front.draw)
  prove every outcome in front.draw.outcomes() {
    front.finish([0], outcome.weeks) == finish_week(front.network, outcome.weeks)
  } by {
    finish_at_start(front, outcome.weeks)
  }

  prove every period: Period {
    ways_to_finish(front.network, front.draw.durations, period) == ways_from(front, [0], 0, period)
  }
}

spec fn Split.exact_then(self, so_far: Move, weeks: Int) -> Move {
  move = @exact_move(so_far.case, weeks)
  Move { case: move.case, delay: fitted(so_far.delay + move.delay) }
}

proof fn ways_by_duration(
  front: Front,
  step: Step,
  after: Front,
  cases: [Case],
  split: Split,
  so_far: Move,
  period: Period,
) {
  require front.leads_to(step, after), split.is_of(cases, step, front.draw.durations[step.task])
  require 0 <= so_far.case < cases.size, is_case(front, cases[so_far.case])

  spec (case, owns) = (case_at(cases, so_far.case), front.draw.durations[step.task].ways)
  claim ways_from(front, case, so_far.delay, period) == weighted(
    owns,
    own => ways_from(
      after,
      split.next_case(so_far.case, own),
      so_far.delay + split.exact_move(so_far.case, own).delay,
      period,
    ),
  )

  unfold ways_from(front, case, so_far.delay, period) 1
  split_on(front.draw, step.task, weeks => period.has(so_far.delay + front.finish(case, weeks)))
  prove every own, _ in owns {
    front.draw.without(step.task)
        .ways(weeks => period.has(so_far.delay + front.finish(case, given(weeks, step.task, own))))
      == ways_from(
        after,
        split.next_case(so_far.case, own),
        so_far.delay + split.exact_move(so_far.case, own).delay,
        period,
      )
  } by {
    ways_after_move(
      front,
      step,
      after,
      case,
      own,
      split.next_case(so_far.case, own),
      split.exact_move(so_far.case, own).delay,
      so_far.delay,
      period,
    )
  }
}

proof fn ways_after_move(
  front: Front,
  step: Step,
  after: Front,
  case: [Int],
  own: Int,
  next: [Int],
  delay: Int,
  so_far: Int,
  period: Period,
) {
  require front.leads_to(step, after),
    is_case(front, case),
    is_advance(case, step, own, next, delay),
    own >= 0
  claim after.draw.ways(
    weeks => period.has(so_far + front.finish(case, given(weeks, step.task, own)))
  ) == ways_from(after, next, so_far + delay, period)

  all_are_allowed(after.draw)
  prove every outcome in after.draw.outcomes() {
    front.finish(case, given(outcome.weeks, step.task, own))
      == delay + after.finish(next, outcome.weeks)
  } by {
    advance_keeps_finish(front, step, after, case, own, next, delay, outcome.weeks)
  }
}

proof fn odds_after_step(
  front: Front,
  step: Step,
  after: Front,
  cases: [Case],
  split: Split,
  reached: Odds<Move>,
  next: Odds<Move>,
) {
  require front.leads_to(step, after),
    split.is_of(cases, step, front.draw.durations[step.task]),
    keeps_odds(front, cases, reached)

  spec owns = front.draw.durations[step.task]

  require is_combined(reached, owns, next, (so_far, own) => split.exact_then(so_far, own))
  require every so_far, _ in reached.ways {
    every own, _ in owns.ways {
      split.exact_then(so_far, own).delay == so_far.delay + split.exact_move(so_far.case, own).delay
    }
  }

  claim keeps_odds(after, split.cases, next)

  unfold keeps_odds(front, cases, reached) 1
  prove every so_far, _ in reached.ways {
    every own, _ in owns.ways {
      0 <= split.exact_move(so_far.case, own).case < split.cases.size
        and is_case(after, split.next_case(so_far.case, own))
    }
  } by {
    stays_a_case(
      front,
      step,
      after,
      cases[so_far.case],
      own,
      split.next_case(so_far.case, own),
      split.exact_move(so_far.case, own).delay,
    )
  }

  prove every period: Period {
    weighted(
      next.ways,
      move => ways_from(after, case_at(split.cases, move.case), move.delay, period),
    )
      == weighted(
        reached.ways,
        move => ways_from(front, case_at(cases, move.case), move.delay, period),
      )
  } by {
    prove every so_far, _ in reached.ways {
      ways_from(front, case_at(cases, so_far.case), so_far.delay, period) == weighted(
        owns.ways,
        own => ways_from(
          after,
          case_at(split.cases, split.exact_then(so_far, own).case),
          split.exact_then(so_far, own).delay,
          period,
        ),
      )
    } by {
      ways_by_duration(front, step, after, cases, split, so_far, period)
    }

    over_pairs(
      reached,
      owns,
      next,
      (so_far, own) => split.exact_then(so_far, own),
      move => ways_from(after, case_at(split.cases, move.case), move.delay, period),
      move => ways_from(front, case_at(cases, move.case), move.delay, period),
    )
  }
}

proof fn odds_at_end(front: Front, cases: [Case], reached: Odds<Move>, finish: Odds<Int>) {
  require front.is_end(), keeps_odds(front, cases, reached)
  require is_mapped(reached, finish, end => end.delay)
  claim are_finish_odds(finish, front.network, front.draw.durations)

  one_outcome(front.draw)
  all_are_allowed(front.draw)
  weeks = front.draw.outcomes()[0].weeks
  prove every period: Period {
    weighted(finish.ways, week => Int(period.has(week)))
      == ways_to_finish(front.network, front.draw.durations, period)
  } by {
    prove every move, _ in reached.ways {
      ways_from(front, case_at(cases, move.case), move.delay, period) == Int(period.has(move.delay))
    } by {
      unfold ways_from(front, case_at(cases, move.case), move.delay, period) 1
      finish_at_end(front, case_at(cases, move.case), weeks)
    }

    over_mapped(
      reached,
      finish,
      end => end.delay,
      week => Int(period.has(week)),
      move => ways_from(front, case_at(cases, move.case), move.delay, period),
    )
  }
}
