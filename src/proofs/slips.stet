// Why the finishes when a task slips say how often it lies on a longest path.
part of paths

// The ways to finish in a period if the `slipped_task`, if there is one, takes a week more.
pub spec fn ways_if_slipped(
  network: Network,
  durations: [Odds<Int>],
  slipped_task: Int?,
  period: Period,
) -> Int {
  opaque

  draw_of(durations)
    .ways(weeks => period.has(finish_week(network, slipped(weeks, slipped_task else -1))))
}

pub spec fn are_slipped_odds(
  finish: Odds<Int>,
  network: Network,
  durations: [Odds<Int>],
  slipped_task: Int?,
) -> Bool {
  every period: Period {
    weighted(finish.ways, week => Int(period.has(week)))
      == ways_if_slipped(network, durations, slipped_task, period)
  }
}

pub proof fn nothing_slips(finish: Odds<Int>, network: Network, durations: [Odds<Int>]) {
  require are_slipped_odds(finish, network, durations, none)
  claim are_finish_odds(finish, network, durations)

  prove every period: Period {
    ways_if_slipped(network, durations, none, period) == ways_to_finish(network, durations, period)
  }
}

// The sum of the finishes of all the ways in which the tasks can go, with none counted past `cap`.
spec fn finishes_up_to(
  network: Network,
  durations: [Odds<Int>],
  slipped_task: Int,
  cap: Int,
) -> Int {
  draw_of(durations)
    .outcomes()
    .sum(
      outcome => outcome.ways * min(finish_week(network, slipped(outcome.weeks, slipped_task)), cap)
    )
}

// Raising the cap by a week adds one for each way that finishes after it.
proof fn capped_sums_agree(
  finish: Odds<Int>,
  network: Network,
  durations: [Odds<Int>],
  slipped_task: Int?,
  cap: Int,
) {
  require are_slipped_odds(finish, network, durations, slipped_task),
    cap >= 0,
    every week, _ in finish.ways { week >= 0 }
  decreases cap
  claim weighted(finish.ways, week => min(week, cap))
    == finishes_up_to(network, durations, slipped_task else -1, cap)

  (all, task) = (draw_of(durations).outcomes(), slipped_task else -1)
  if cap == 0 {
    prove finishes_up_to(network, durations, task, cap) == 0
  } else {
    capped_sums_agree(finish, network, durations, slipped_task, cap - 1)
    sooner = Period.by_week(cap - 1)
    unfold ways_if_slipped(network, durations, slipped_task, :ever) 1
    unfold ways_if_slipped(network, durations, slipped_task, sooner) 1
    prove weighted(finish.ways, week => min(week, cap))
        + weighted(finish.ways, week => Int(sooner.has(week)))
      == weighted(finish.ways, week => min(week, cap - 1))
        + weighted(finish.ways, week => Int(Period.ever.has(week)))
    prove finishes_up_to(network, durations, task, cap)
        + ways_if_slipped(network, durations, slipped_task, sooner)
      == finishes_up_to(network, durations, task, cap - 1)
        + ways_if_slipped(network, durations, slipped_task, :ever)
  }
}

spec fn all_finishes(network: Network, durations: [Odds<Int>], slipped_task: Int) -> Int {
  draw_of(durations)
    .outcomes()
    .sum(outcome => outcome.ways * finish_week(network, slipped(outcome.weeks, slipped_task)))
}

proof fn sums_agree(
  finish: Odds<Int>,
  network: Network,
  durations: [Odds<Int>],
  slipped_task: Int?,
) {
  require are_slipped_odds(finish, network, durations, slipped_task),
    every week, _ in finish.ways { week >= 0 }

  spec task = slipped_task else -1
  claim weighted(finish.ways, week => week) == all_finishes(network, durations, task)

  all = draw_of(durations).outcomes()
  latest = greatest(all.map(outcome => finish_week(network, slipped(outcome.weeks, task))))
  cap = max(latest, Int.max_value())
  capped_sums_agree(finish, network, durations, slipped_task, cap)
  prove every outcome in all { finish_week(network, slipped(outcome.weeks, task)) <= cap }
}

// A slip adds just a week to the finish if its task lies on a longest path, and else nothing.
proof fn slip_adds_a_week(network: Network, weeks: [Int], task: Int) {
  require 0 <= task < weeks.size
  claim finish_week(network, slipped(weeks, task))
    == finish_week(network, weeks) + Int(lies_on_longest_path(network, weeks, task))

  critical_if_slip_matters(network, weeks, task)
  prove every from in 0..network.size() {
    longest_from(network, weeks, from)
      <= longest_from(network, slipped(weeks, task), from)
      <= longest_from(network, weeks, from) + 1
  } by {
    slip_is_small(network, weeks, task, from)
  }
}

pub proof fn slips_add_up(
  as_planned: Odds<Int>,
  with_slip: Odds<Int>,
  network: Network,
  durations: [Odds<Int>],
  task: Int,
) {
  require are_slipped_odds(as_planned, network, durations, none),
    every week, _ in as_planned.ways { week >= 0 }
  require 0 <= task < durations.size,
    are_slipped_odds(with_slip, network, durations, task),
    every week, _ in with_slip.ways { week >= 0 }
  claim weighted(with_slip.ways, week => week) - weighted(as_planned.ways, week => week)
    == ways_on_longest_path(network, durations, task)
  claim with_slip.total.value() == ways_in_all(durations)

  sums_agree(as_planned, network, durations, none)

  // Both sums are over the same outcomes, so they can be compared one outcome at a time.
  sums_agree(with_slip, network, durations, task)
  all_are_allowed(draw_of(durations))
  prove every outcome in draw_of(durations).outcomes() {
    finish_week(network, slipped(outcome.weeks, task))
      == finish_week(network, slipped(outcome.weeks, -1))
        + Int(lies_on_longest_path(network, outcome.weeks, task))
  } by {
    slip_adds_a_week(network, outcome.weeks, task)
  }

  unfold ways_on_longest_path(network, durations, task) 1
  prove all_finishes(network, durations, task)
    == all_finishes(network, durations, -1) + ways_on_longest_path(network, durations, task)
  unfold ways_if_slipped(network, durations, task, :ever) 1
  prove weighted(with_slip.ways, week => Int(Period.ever.has(week))) == with_slip.total.value()
}

// Networks that finish alike have the same answers.
pub proof fn alike_keeps_ways(network: Network, other: Network, durations: [Odds<Int>]) {
  require finish_alike(network, other), are_durations(durations)
  claim every period: Period {
    ways_to_finish(network, durations, period) == ways_to_finish(other, durations, period)
  }

  claim every task in 0..durations.size {
    ways_on_longest_path(network, durations, task) == ways_on_longest_path(other, durations, task)
  }

  draw = draw_of(durations)
  all_are_allowed(draw)
  prove every outcome in draw.outcomes() { none_negative(outcome.weeks) }
  prove every period: Period {
    ways_to_finish(network, durations, period) == ways_to_finish(other, durations, period)
  } by {
    outcomes.same_ways(
      draw,
      weeks => period.has(finish_week(network, weeks)),
      weeks => period.has(finish_week(other, weeks)),
    )
  }

  prove every task in 0..durations.size {
    ways_on_longest_path(network, durations, task) == ways_on_longest_path(other, durations, task)
  } by {
    prove every outcome in draw.outcomes() {
      lies_on_longest_path(network, outcome.weeks, task)
        == lies_on_longest_path(other, outcome.weeks, task)
    } by {
      with_slip = Outcome { weeks: slipped(outcome.weeks, task), ways: 1 }
      prove none_negative(with_slip.weeks)
      critical_if_slip_matters(network, outcome.weeks, task)
      critical_if_slip_matters(other, outcome.weeks, task)
    }
  }
}
