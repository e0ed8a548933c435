// Why bypassing a task doesn't change when a project can finish.
part of waits

// When each task begins, how long it takes, and when the project ends.
pub spec data Schedule { starts: List<Int>, weeks: List<Int>, deadline: Int }

spec fn Schedule.begins(self, task: Int) -> Int { @starts.get(task) else @deadline }

spec fn Schedule.ends(self, task: Int) -> Int { weeks_at(@starts, task) + weeks_at(@weeks, task) }

spec fn Schedule.keeps(self, wait: Wait) -> Bool {
  @ends(wait.from) + wait.weeks <= @begins(wait.to)
}

pub spec fn Schedule.keeps_all(self, waits: [Wait]) -> Bool {
  every wait in waits { @keeps(wait) }
}

spec fn Schedule.is_for(self, waits: [Wait], weeks: [Int], deadline: Int) -> Bool {
  @starts.size == weeks.size and @weeks == weeks and @deadline == deadline and @keeps_all(waits)
}

spec fn can_finish(waits: [Wait], weeks: [Int], deadline: Int) -> Bool {
  opaque

  any schedule: Schedule { schedule.is_for(waits, weeks, deadline) }
}

// Whether the soonest that the project can finish is in this period.
spec fn finishes_in(waits: [Wait], weeks: [Int], period: Period) -> Bool {
  match period {
    :in_week(week) => can_finish(waits, weeks, week) and not can_finish(waits, weeks, week - 1)
    :by_week(week) => can_finish(waits, weeks, week)
    :ever => true
  }
}

spec fn week_of(period: Period) -> Int {
  if period is :in_week(week) | :by_week(week) { week } else { 0 }
}

// The ways in which the open tasks can go, and have it do that.
pub spec fn ways_with(draw: Draw, waits: [Wait], period: Period) -> Int {
  opaque

  draw.ways(weeks => finishes_in(waits, weeks, period))
}

pub spec fn touch(waits: [Wait], task: Int) -> Bool {
  any wait in waits { wait.from == task or wait.to == task }
}

pub spec fn are_both(waits: [Wait], first: [Wait], second: [Wait]) -> Bool {
  (every wait in waits { first.has(wait) or second.has(wait) }) and every schedule: Schedule {
    schedule.keeps_all(waits) == (schedule.keeps_all(first) and schedule.keeps_all(second))
  }
}

pub proof fn same_ways_with(draw: Draw, waits: [Wait], others: [Wait], period: Period) {
  require every schedule: Schedule { schedule.keeps_all(waits) == schedule.keeps_all(others) }
  claim ways_with(draw, waits, period) == ways_with(draw, others, period)

  prove every outcome in draw.outcomes() {
    finishes_in(waits, outcome.weeks, period) == finishes_in(others, outcome.weeks, period)
  }
}

spec fn Schedule.keeps_others(self, waits: [Wait], task: Int) -> Bool {
  every wait in waits { wait.from == task or wait.to == task or @keeps(wait) }
}

// Whether the task has time to take `own` weeks between these two, if they lead into it and out.
spec fn Schedule.has_room(self, before: Wait, task: Int, own: Int, after: Wait) -> Bool {
  before.to != task
    or after.from != task
    or @ends(before.from) + before.weeks + own + after.weeks <= @begins(after.to)
}

// Whether `around` leads only between tasks that `waits` did, and not from or to this one.
pub spec fn avoids(around: [Wait], waits: [Wait], task: Int) -> Bool {
  every wait in around {
    wait.from != task and wait.to != task and touch(waits, wait.from) and touch(waits, wait.to)
  }
}

pub spec fn is_bypass(around: [Wait], waits: [Wait], task: Int, own: Int) -> Bool {
  avoids(around, waits, task) and every schedule: Schedule {
    schedule.keeps_all(around)
      == (schedule.keeps_others(waits, task) and every before in waits {
        every after in waits { schedule.has_room(before, task, own, after) }
      })
  }
}

// A task of a draw, one of its durations, and some waits before and after it's bypassed.
pub spec data Bypass {
  task: Int,
  own: Int,
  waits: List<Wait>,
  around: List<Wait>,
  rest: List<Wait>,
}

pub spec fn Bypass.is_sound(self) -> Bool {
  is_bypass(@around, @waits, @task, @own) and not touch(@rest, @task)
}

pub proof fn bypass_keeps_ways(draw: Draw, bypass: Bypass, period: Period) {
  require bypass.is_sound(), 0 <= bypass.task < draw.open.size
  claim ways_given(draw, bypass.waits + bypass.rest, period, bypass.task, bypass.own)
    == ways_with(draw, bypass.around + bypass.rest, period)

  all_are_allowed(draw)
  prove every outcome in draw.outcomes() {
    finishes_in(bypass.waits + bypass.rest, given(outcome.weeks, bypass.task, bypass.own), period)
      == finishes_in(bypass.around + bypass.rest, outcome.weeks, period)
  } by {
    bypass_keeps_deadline(bypass, outcome.weeks, week_of(period))

    // Finishing in a week also means not finishing by the one before.
    bypass_keeps_deadline(bypass, outcome.weeks, week_of(period) - 1)
  }
}

pub spec fn ways_given(draw: Draw, waits: [Wait], period: Period, task: Int, own: Int) -> Int {
  opaque

  draw.ways(weeks => finishes_in(waits, given(weeks, task, own), period))
}

pub proof fn ways_by_duration(draw: Draw, waits: [Wait], period: Period, task: Int) {
  require draw.is_open(task)
  claim ways_with(draw, waits, period) == odds.weighted(
    draw.durations[task].ways,
    own => ways_given(draw.without(task), waits, period, task, own),
  )

  outcomes.split_on(draw, task, weeks => finishes_in(waits, weeks, period))
}

proof fn bypass_keeps_deadline(bypass: Bypass, weeks: [Int], deadline: Int) {
  require bypass.is_sound(), 0 <= bypass.task < weeks.size

  spec (before, after) = (bypass.waits + bypass.rest, bypass.around + bypass.rest)
  spec all = given(weeks, bypass.task, bypass.own)
  claim can_finish(before, all, deadline) == can_finish(after, weeks, deadline)

  prove every schedule: Schedule {
    if schedule.is_for(before, all, deadline) { can_finish(after, weeks, deadline) }
  } by {
    task_leaves(bypass, schedule, weeks)
  }

  prove every schedule: Schedule {
    if schedule.is_for(after, weeks, deadline) { can_finish(before, all, deadline) }
  } by {
    task_fits_in(bypass, schedule)
  }
}

proof fn task_leaves(bypass: Bypass, schedule: Schedule, weeks: [Int]) {
  require bypass.is_sound(), 0 <= bypass.task < weeks.size
  require schedule.is_for(
    bypass.waits + bypass.rest,
    given(weeks, bypass.task, bypass.own),
    schedule.deadline,
  )
  claim can_finish(bypass.around + bypass.rest, weeks, schedule.deadline)

  prove schedule.keeps_all(bypass.waits) and schedule.keeps_all(bypass.rest)
  prove schedule.keeps_all(bypass.around)

  without = Schedule { ..schedule, weeks }
  prove without.is_for(bypass.around + bypass.rest, weeks, schedule.deadline)
}

// The task begins as soon as all that it waits for allow, or else as late as it has to.
proof fn task_fits_in(bypass: Bypass, schedule: Schedule) {
  spec (task, own, waits) = (bypass.task, bypass.own, bypass.waits)

  require bypass.is_sound(), 0 <= task < schedule.weeks.size
  require schedule.is_for(bypass.around + bypass.rest, schedule.weeks, schedule.deadline)

  spec weeks = given(schedule.weeks, task, own)
  claim can_finish(waits + bypass.rest, weeks, schedule.deadline)

  latest = -paths.greatest(waits.map(after => own + after.weeks - schedule.begins(after.to)))
  begins = latest + paths.greatest(waits.map(before => if before.to == task {
    schedule.ends(before.from) + before.weeks - latest
  } else {
    0
  }))

  with_task = Schedule { ..schedule, starts: given(schedule.starts, task, begins), weeks }
  prove with_task.keeps_all(waits)
}

// Once every task has been bypassed, one wait is the whole project.
pub proof fn last_wait(draw: Draw, wait: Wait, period: Period) {
  require every is_open in draw.open { not is_open }
  require not 0 <= wait.from < draw.open.size, not 0 <= wait.to < draw.open.size
  claim ways_with(draw, [wait], period) == Int(period.has(wait.weeks))

  outcomes.one_outcome(draw)
  all_are_allowed(draw)
  weeks = draw.outcomes()[0].weeks
  only_wait(wait, weeks, week_of(period))

  // Finishing in a week also means not finishing by the one before.
  only_wait(wait, weeks, week_of(period) - 1)
}

proof fn only_wait(wait: Wait, weeks: [Int], deadline: Int) {
  require not 0 <= wait.from < weeks.size, not 0 <= wait.to < weeks.size
  claim can_finish([wait], weeks, deadline) == (wait.weeks <= deadline)

  prove Schedule { starts: weeks, weeks, deadline }.is_for([wait], weeks, deadline)
    == (wait.weeks <= deadline)
}
