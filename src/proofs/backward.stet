// Why going back through the cases counts just the ways in which a task is critical.
//
// A longest path runs through one of some gates just if the project would slip when all of those
// do. So futures are right if they say, for any such gates, how often it would.
part of critical

// The gates that have slipped, and so open a week later.
spec data Slip { has_slipped: List<Bool> }

spec fn Slip.has(self, gate: Int) -> Bool { 0 <= gate < @has_slipped.size and @has_slipped[gate] }

spec fn Slip.has_any(self, gates: [Int]) -> Bool {
  any gate in gates { @has(gate) }
}

spec fn Slip.times(self, case: [Int]) -> [Int] {
  opaque

  claim result.size == case.size,
    every gate, time in case { result[gate] == time + Int(@has(gate)) }

  range_list(0, case.size).map(gate => weeks_at(case, gate) + Int(@has(gate)))
}

// The gates that have slipped after a step, if these had before it, and its task slips or doesn't.
spec fn Slip.after(self, step: Step, case: [Int], own: Int, task_slips: Bool) -> Slip {
  opaque

  claim result.has_slipped.size == step.gates.size
  claim every at, gate in step.gates {
    result.has_slipped[at]
      == @delays(gate.opening, case, weeks_at(case, step.gate) + own, task_slips)
  }

  end = weeks_at(case, step.gate) + own
  Slip { has_slipped: step.gates.map(gate => @delays(gate.opening, case, end, task_slips)) }
}

spec fn Slip.delays(self, opening: Opening, case: [Int], end: Int, task_slips: Bool) -> Bool {
  match opening {
    :unchanged(gate) => @has(gate)
    :after_task => task_slips
    :after_both(gate) =>
      (task_slips and end >= weeks_at(case, gate)) or (@has(gate) and weeks_at(case, gate) >= end)
  }
}

spec fn Slip.passed_on(self, step: Step, case: [Int], own: Int) -> Slip {
  @after(step, case, own, @has(step.gate))
}

// The gates that slip if only the step's task does.
spec fn task_slip(step: Step, case: [Int], own: Int) -> Slip {
  Slip { has_slipped: [] }.after(step, case, own, true)
}

// The ways in which the open tasks can go, and have the project slip with these gates.
spec fn ways_to_slip(front: Front, case: [Int], slip: Slip) -> Int {
  opaque

  front.draw.ways(weeks => front.finish(slip.times(case), weeks) > front.finish(case, weeks))
}

// How many of those ways some futures have.
spec fn ways_through(futures: Futures, slip: Slip) -> Int {
  weighted(futures, gates => Int(slip.has_any(gates)))
}

spec fn some_through(futures: [MapEntry<List<Int>, Nat>], slip: Slip) -> Int {
  futures.sum(future => future.value.value() * Int(slip.has_any(future.key)))
}

spec fn ways_at(futures: [Futures], number: Int, slip: Slip) -> Int {
  if 0 <= number < futures.size { ways_through(futures[number], slip) } else { 0 }
}

spec fn are_futures(front: Front, cases: [Case], futures: [Futures]) -> Bool {
  opaque

  every number in 0..min(futures.size, cases.size) {
    every slip: Slip {
      if is_case(front, cases[number]) {
        ways_at(futures, number, slip) == ways_to_slip(front, cases[number], slip)
      }
    }
  }
}

proof fn crossing_passes_slip(crossing: Crossing, slip: Slip, extra: Int, weeks: [Int]) {
  spec (front, step, after) = (crossing.front, crossing.step, crossing.after)
  spec (case, own, next) = (crossing.case, crossing.own, crossing.next)
  spec lost = extra + Int(slip.has(step.gate))

  require crossing.is_sound(), after.draw.allows(weeks), extra >= 0, lost <= 1

  claim front.finish(slip.times(case), given(weeks, step.task, own + extra))
    == crossing.delay + after.finish(slip.after(step, case, own, lost == 1).times(next), weeks)

  (later, slipped_times) =
    (slip.after(step, case, own, lost == 1), step.times(slip.times(case), own + extra))
  step_keeps_finish(front, step, after, slip.times(case), weeks, own + extra)

  prove every at, gate in step.gates {
    gate.left.least <= after.ahead(at, weeks) <= gate.left.most
  } by {
    within_span(front, step, after, weeks, at)
  }

  raising_is_harmless(
    after,
    step,
    case,
    own,
    next,
    crossing.delay,
    slipped_times,
    later.times(next),
    weeks,
  )
}

proof fn crossing_keeps_ways(crossing: Crossing, slip: Slip) {
  spec (front, step, after) = (crossing.front, crossing.step, crossing.after)
  spec (case, own, next) = (crossing.case, crossing.own, crossing.next)
  spec later = slip.passed_on(step, case, own)

  require crossing.is_sound()

  claim after.draw.ways(
    weeks => front.finish(slip.times(case), given(weeks, step.task, own))
      > front.finish(case, given(weeks, step.task, own))
  ) == ways_to_slip(after, next, later)

  all_are_allowed(after.draw)
  prove every outcome in after.draw.outcomes() {
    (front.finish(slip.times(case), given(outcome.weeks, step.task, own))
        > front.finish(case, given(outcome.weeks, step.task, own)))
      == (after.finish(later.times(next), outcome.weeks) > after.finish(next, outcome.weeks))
  } by {
    crossing_passes_slip(crossing, slip, 0, outcome.weeks)
    advance_keeps_finish(front, step, after, case, own, next, crossing.delay, outcome.weeks)
  }
}

proof fn critical_at_crossing(crossing: Crossing) {
  spec (front, step, after) = (crossing.front, crossing.step, crossing.after)
  spec (case, own, next) = (crossing.case, crossing.own, crossing.next)
  spec later = task_slip(step, case, own)

  require crossing.is_sound()

  claim critical_from(front, case, step.task, own) == ways_to_slip(after, next, later)

  all_are_allowed(after.draw)
  on_time = Slip { has_slipped: [] }
  prove every outcome in after.draw.outcomes() {
    slips_from(front, case, given(outcome.weeks, step.task, own), step.task)
      == (after.finish(later.times(next), outcome.weeks) > after.finish(next, outcome.weeks))
  } by {
    prove slipped(given(outcome.weeks, step.task, own), step.task)
      == given(outcome.weeks, step.task, own + 1)
    crossing_passes_slip(crossing, on_time, 1, outcome.weeks)
    advance_keeps_finish(front, step, after, case, own, next, crossing.delay, outcome.weeks)
  }
}

// What the futures after a stage add to those of one of its cases, for one duration.
spec fn Stage.ways_onward(self, later: [Futures], number: Int, own: Int, slip: Slip) -> Int {
  ways_at(
    later,
    @split.exact_move(number, own).case,
    slip.passed_on(@step, case_at(@cases, number), own),
  )
}

// How many of them leave its task critical.
spec fn Stage.ways_critical(self, later: [Futures], number: Int, own: Int) -> Int {
  ways_at(
    later,
    @split.exact_move(number, own).case,
    task_slip(@step, case_at(@cases, number), own),
  )
}

spec fn Stage.has_futures(
  self,
  durations: Odds<Int>,
  later: [Futures],
  number: Int,
  futures: Futures,
) -> Bool {
  (every own, _ in durations.ways { @split.exact_move(number, own).case < later.size })
    and every slip: Slip {
      ways_through(futures, slip)
        == weighted(durations.ways, own => @ways_onward(later, number, own, slip))
    }
}

// What `go_back` works out.
spec fn Stage.goes_back(
  self,
  durations: Odds<Int>,
  later: [Futures],
  before: [Futures],
  critical: CriticalWays,
) -> Bool {
  before.size == @cases.size
    and (every number, futures in before { @has_futures(durations, later, number, futures) })
    and every own, _ in durations.ways {
      ways_of(critical, own)
        == weighted_below(@reached.ways, @cases.size, number => @ways_critical(later, number, own))
    }
}

spec fn weighted_below(tally: Map<Int, Nat>, end: Int, worth: fn(Int) -> Int) -> Int {
  range_list(0, end).sum(number => ways_of(tally, number) * worth(number))
}

proof fn all_are_below(tally: Map<Int, Nat>, end: Int, worth: fn(Int) -> Int) {
  require 0 <= end <= Int.max_value()
  decreases end
  claim weighted_below(tally, end, worth)
    == weighted(tally, number => if 0 <= number < end { worth(number) } else { 0 })

  if end > 0 {
    all_are_below(tally, end - 1, worth)
    if tally.position(end - 1) is some(at) {
      sum_differs_at(
        tally.entry_list(),
        at,
        entry => entry.value.value() * (if 0 <= entry.key < end { worth(entry.key) } else { 0 }),
        entry => entry.value.value()
          * (if 0 <= entry.key < end - 1 { worth(entry.key) } else { 0 }),
      )
    } else {
      sum_same(
        tally.entry_list(),
        entry => entry.value.value() * (if 0 <= entry.key < end { worth(entry.key) } else { 0 }),
        entry => entry.value.value()
          * (if 0 <= entry.key < end - 1 { worth(entry.key) } else { 0 }),
      )
    }
  }
}

proof fn futures_of_next(
  stage: Stage,
  front: Front,
  after: Front,
  later: [Futures],
  number: Int,
  own: Int,
  slip: Slip,
) {
  require stage.is_between(front, after), are_futures(after, stage.split.cases, later)
  require 0 <= number < stage.cases.size,
    is_case(front, stage.cases[number]),
    front.draw.durations[stage.step.task].ways.has(own)

  spec move = stage.split.exact_move(number, own)

  require move.case < later.size

  claim stage.crossing(front, after, number, own).is_sound()
  claim ways_at(later, move.case, slip)
    == ways_to_slip(after, stage.split.next_case(number, own), slip)

  stays_a_case(
    front,
    stage.step,
    after,
    stage.cases[number],
    own,
    stage.split.next_case(number, own),
    move.delay,
  )
}

proof fn futures_of_case(
  stage: Stage,
  front: Front,
  after: Front,
  later: [Futures],
  number: Int,
  futures: Futures,
  slip: Slip,
) {
  require stage.is_between(front, after), are_futures(after, stage.split.cases, later)

  spec (case, task) = (case_at(stage.cases, number), stage.step.task)

  require 0 <= number < stage.cases.size,
    is_case(front, case),
    stage.has_futures(front.draw.durations[task], later, number, futures)

  claim ways_through(futures, slip) == ways_to_slip(front, case, slip)

  unfold ways_to_slip(front, case, slip) 1
  split_on(
    front.draw,
    task,
    weeks => front.finish(slip.times(case), weeks) > front.finish(case, weeks),
  )
  prove every own, _ in front.draw.durations[task].ways {
    front.draw.without(task).ways(
      weeks => front.finish(slip.times(case), given(weeks, task, own))
        > front.finish(case, given(weeks, task, own))
    ) == stage.ways_onward(later, number, own, slip)
  } by {
    futures_of_next(stage, front, after, later, number, own, slip.passed_on(stage.step, case, own))
    crossing_keeps_ways(stage.crossing(front, after, number, own), slip)
  }
}

proof fn going_back_is_right(
  stage: Stage,
  front: Front,
  after: Front,
  later: [Futures],
  before: [Futures],
  critical: CriticalWays,
) {
  require stage.is_between(front, after), are_futures(after, stage.split.cases, later)

  spec (task, durations) = (stage.step.task, front.draw.durations)

  require stage.goes_back(durations[task], later, before, critical)

  claim are_futures(front, stage.cases, before)
    and is_counted(critical, front.network, durations, task)

  prove every number in 0..before.size {
    every slip: Slip {
      if is_case(front, stage.cases[number]) {
        ways_at(before, number, slip) == ways_to_slip(front, stage.cases[number], slip)
      }
    }
  } by {
    futures_of_case(stage, front, after, later, number, before[number], slip)
  }

  prove every own, _ in durations[task].ways {
    ways_of(critical, own) == critical_ways(front.network, durations, task, own)
  } by {
    duration_is_counted(stage, front, after, later, before, critical, own)
  }
}

proof fn duration_is_counted(
  stage: Stage,
  front: Front,
  after: Front,
  later: [Futures],
  before: [Futures],
  critical: CriticalWays,
  own: Int,
) {
  require stage.is_between(front, after), are_futures(after, stage.split.cases, later)

  spec (task, durations) = (stage.step.task, front.draw.durations)

  require stage.goes_back(durations[task], later, before, critical), durations[task].ways.has(own)

  claim ways_of(critical, own) == critical_ways(front.network, durations, task, own)

  unfold keeps_critical(front, stage.cases, stage.reached) 1
  all_are_below(
    stage.reached.ways,
    stage.cases.size,
    number => stage.ways_critical(later, number, own),
  )
  prove every number, _ in stage.reached.ways {
    0 <= number < stage.cases.size
      and stage.ways_critical(later, number, own)
        == critical_from(front, case_at(stage.cases, number), task, own)
  } by {
    prove stage.has_futures(durations[task], later, number, before[number])
    futures_of_next(
      stage,
      front,
      after,
      later,
      number,
      own,
      task_slip(stage.step, stage.cases[number], own),
    )
    critical_at_crossing(stage.crossing(front, after, number, own))
  }
}

proof fn futures_at_end(front: Front, cases: [Case], futures: [Futures]) {
  require front.is_end(), futures.size == 1

  spec entries = futures[0].entry_list()

  require entries.size == 1, entries[0].key == [0], entries[0].value.value() == 1

  claim are_futures(front, cases, futures)

  one_outcome(front.draw)
  all_are_allowed(front.draw)
  weeks = front.draw.outcomes()[0].weeks
  prove every slip: Slip {
    if cases.size > 0 and is_case(front, cases[0]) {
      ways_at(futures, 0, slip) == ways_to_slip(front, cases[0], slip)
    }
  } by {
    unfold ways_to_slip(front, cases[0], slip) 1
    finish_at_end(front, cases[0], weeks)
  }
}
