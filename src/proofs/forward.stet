// Why a task's chance of lying on a longest path can be worked out from the cases at its step.
part of critical

// The ways in which the other tasks can go, and leave this one on a longest path if it takes `own`.
pub spec fn critical_ways(network: Network, durations: [Odds<Int>], task: Int, own: Int) -> Int {
  opaque

  draw_of(durations)
    .without(task)
    .ways(weeks => slip_matters(network, given(weeks, task, own), task))
}

pub spec fn is_counted(
  critical: CriticalWays,
  network: Network,
  durations: [Odds<Int>],
  task: Int,
) -> Bool {
  0 <= task < durations.size and every own, _ in durations[task].ways {
    ways_of(critical, own) == critical_ways(network, durations, task, own)
  }
}

spec fn slips_from(front: Front, case: [Int], weeks: [Int], task: Int) -> Bool {
  opaque

  front.finish(case, slipped(weeks, task)) > front.finish(case, weeks)
}

// The same, for just the open tasks and from one case.
spec fn critical_from(front: Front, case: [Int], task: Int, own: Int) -> Int {
  opaque

  front.draw.without(task).ways(weeks => slips_from(front, case, given(weeks, task, own), task))
}

// Whether each open task is critical as often from these cases as from the start.
spec fn keeps_critical(front: Front, cases: [Case], reached: Odds<Int>) -> Bool {
  opaque

  (every number, _ in reached.ways { 0 <= number < cases.size and is_case(front, cases[number]) })
    and every task, owns in front.draw.durations {
      every own, _ in owns.ways {
        if front.draw.is_open(task) { keeps_task(front, cases, reached, task, own) }
      }
    }
}

spec fn keeps_task(front: Front, cases: [Case], reached: Odds<Int>, task: Int, own: Int) -> Bool {
  critical_ways(front.network, front.draw.durations, task, own)
    == weighted(reached.ways, number => critical_from(front, case_at(cases, number), task, own))
}

proof fn critical_at_start(front: Front, cases: [Case], reached: Odds<Int>) {
  require front.is_start(front.network, front.draw.durations),
    cases == [[0]],
    is_certain(reached, 0)
  claim keeps_critical(front, cases, reached)

  prove every task, owns in front.draw.durations {
    every own, _ in owns.ways {
      critical_ways(front.network, front.draw.durations, task, own)
        == critical_from(front, [0], task, own)
    }
  } by {
    task_at_start(front, task, own)
  }
}

proof fn task_at_start(front: Front, task: Int, own: Int) {
  require front.is_start(front.network, front.draw.durations), front.draw.is_open(task), own >= 0
  claim critical_ways(front.network, front.draw.durations, task, own)
    == critical_from(front, [0], task, own)

  others = front.draw.without(task)
  all_are_allowed(others)
  prove every outcome in others.outcomes() {
    slip_matters(front.network, given(outcome.weeks, task, own), task)
      == slips_from(front, [0], given(outcome.weeks, task, own), task)
  } by {
    finish_at_start(front, given(outcome.weeks, task, own))
    finish_at_start(front, slipped(given(outcome.weeks, task, own), task))
  }
}

// A move from one case to the next, across a step.
spec data Crossing {
  front: Front,
  step: Step,
  after: Front,
  case: List<Int>,
  own: Int,
  next: List<Int>,
  delay: Int,
}

spec fn Crossing.is_sound(self) -> Bool {
  @front.leads_to(@step, @after)
    and is_case(@front, @case)
    and @own >= 0
    and is_advance(@case, @step, @own, @next, @delay)
}

proof fn crossing_keeps_slip(crossing: Crossing, weeks: [Int], task: Int) {
  require crossing.is_sound(), crossing.after.draw.allows(weeks), crossing.after.draw.is_open(task)
  claim slips_from(
    crossing.front,
    crossing.case,
    given(weeks, crossing.step.task, crossing.own),
    task,
  ) == slips_from(crossing.after, crossing.next, weeks, task)

  Crossing { front, step, after, case, own, next, delay } = crossing
  slipped_weeks = slipped(weeks, task)
  advance_keeps_finish(front, step, after, case, own, next, delay, weeks)
  step_keeps_finish(front, step, after, case, slipped_weeks, own)
  prove every at, gate in step.gates {
    gate.left.least <= after.ahead(at, slipped_weeks) <= gate.left.most + 1
  } by {
    within_span(front, step, after, weeks, at)
    slip_ahead(after, at, weeks, task)
  }

  raising_is_harmless(
    after,
    step,
    case,
    own,
    next,
    delay,
    step.times(case, own),
    next,
    slipped_weeks,
  )
}

proof fn crossing_keeps_critical(crossing: Crossing, task: Int, own: Int) {
  spec (front, after) = (crossing.front, crossing.after)

  require crossing.is_sound(), after.draw.is_open(task), after.draw.durations[task].ways.has(own)

  claim after.draw.without(task).ways(
    weeks => slips_from(
      front,
      crossing.case,
      given(given(weeks, crossing.step.task, crossing.own), task, own),
      task,
    )
  ) == critical_from(after, crossing.next, task, own)

  others = after.draw.without(task)
  all_are_allowed(others)
  prove every outcome in others.outcomes() {
    slips_from(
      front,
      crossing.case,
      given(given(outcome.weeks, crossing.step.task, crossing.own), task, own),
      task,
    ) == slips_from(after, crossing.next, given(outcome.weeks, task, own), task)
  } by {
    crossing_keeps_slip(crossing, given(outcome.weeks, task, own), task)
  }
}

// Whether this is the stage between two fronts.
spec fn Stage.is_between(self, front: Front, after: Front) -> Bool {
  front.leads_to(@step, after)
    and @split.is_of(@cases, @step, front.draw.durations[@step.task])
    and keeps_critical(front, @cases, @reached)
}

spec fn Stage.crossing(self, front: Front, after: Front, number: Int, own: Int) -> Crossing {
  Crossing {
    front,
    step: @step,
    after,
    case: case_at(@cases, number),
    own,
    next: @split.next_case(number, own),
    delay: @split.exact_move(number, own).delay,
  }
}

proof fn critical_by_duration(
  stage: Stage,
  front: Front,
  after: Front,
  number: Int,
  task: Int,
  own: Int,
) {
  require stage.is_between(front, after),
    0 <= number < stage.cases.size,
    is_case(front, stage.cases[number])
  require after.draw.is_open(task), after.draw.durations[task].ways.has(own)

  spec (case, passed) = (case_at(stage.cases, number), stage.step.task)
  claim critical_from(front, case, task, own) == weighted(
    front.draw.durations[passed].ways,
    other => critical_from(after, stage.split.next_case(number, other), task, own),
  )

  unfold critical_from(front, case, task, own) 1
  split_on(
    front.draw.without(task),
    passed,
    weeks => slips_from(front, case, given(weeks, task, own), task),
  )
  prove identical(front.draw.without(task).without(passed), after.draw.without(task))
  prove every other, _ in front.draw.durations[passed].ways {
    front.draw
        .without(task)
        .without(passed)
        .ways(weeks => slips_from(front, case, given(given(weeks, passed, other), task, own), task))
      == critical_from(after, stage.split.next_case(number, other), task, own)
  } by {
    crossing_keeps_critical(stage.crossing(front, after, number, other), task, own)
  }
}

proof fn critical_after_step(stage: Stage, front: Front, after: Front, next: Odds<Int>) {
  require stage.is_between(front, after)

  spec (owns, split) = (front.draw.durations[stage.step.task], stage.split)

  require is_combined(
    stage.reached,
    owns,
    next,
    (number, other) => split.exact_move(number, other).case,
  )

  claim keeps_critical(after, split.cases, next)

  unfold keeps_critical(front, stage.cases, stage.reached) 1
  prove every number, _ in stage.reached.ways {
    every other, _ in owns.ways {
      0 <= split.exact_move(number, other).case < split.cases.size
        and is_case(after, split.next_case(number, other))
    }
  } by {
    stays_a_case(
      front,
      stage.step,
      after,
      stage.cases[number],
      other,
      split.next_case(number, other),
      split.exact_move(number, other).delay,
    )
  }

  prove every task, durations in after.draw.durations {
    every own, _ in durations.ways {
      if after.draw.is_open(task) { keeps_task(after, split.cases, next, task, own) }
    }
  } by {
    task_after_step(stage, front, after, next, task, own)
  }
}

proof fn task_after_step(
  stage: Stage,
  front: Front,
  after: Front,
  next: Odds<Int>,
  task: Int,
  own: Int,
) {
  require stage.is_between(front, after),
    after.draw.is_open(task),
    after.draw.durations[task].ways.has(own)

  spec (owns, split) = (front.draw.durations[stage.step.task], stage.split)

  require is_combined(
    stage.reached,
    owns,
    next,
    (number, other) => split.exact_move(number, other).case,
  )

  claim keeps_task(after, split.cases, next, task, own)

  prove every number, _ in stage.reached.ways {
    critical_from(front, case_at(stage.cases, number), task, own) == weighted(
      owns.ways,
      other => critical_from(after, split.next_case(number, other), task, own),
    )
  } by {
    critical_by_duration(stage, front, after, number, task, own)
  }

  over_pairs(
    stage.reached,
    owns,
    next,
    (number, other) => split.exact_move(number, other).case,
    number => critical_from(after, case_at(split.cases, number), task, own),
    number => critical_from(front, case_at(stage.cases, number), task, own),
  )
}

spec fn are_stages(stages: [Stage], fronts: [Front]) -> Bool {
  stages.size < fronts.size
    and (every at, stage in stages { stage.is_between(fronts[at], fronts[at + 1]) })
    and every at in 1..stages.size { stages[at].cases == stages[at - 1].split.cases }
}
