// Why a project's waits have it finish just when its network does, with the settled tasks left out.
part of waits

spec fn settled_end(ends: [Int?], task: Int) -> Int? { try ends.get(task) }

spec fn is_settled_by(tasks: [Int], ends: [Int?], week: Int) -> Bool {
  week >= 0
    and (every task in tasks {
      if settled_end(ends, task) is some(end) { end <= week }
    })
    and (week == 0 or any task in tasks { settled_end(ends, task) is some(end) and end == week })
}

spec fn are_ends(
  ends: [Int?],
  network: Network,
  durations: [Odds<Int>],
  slipped_task: Int?,
) -> Bool {
  ends.size <= network.size() and ends.size <= durations.size and every task, known in ends {
    if known is some(end) {
      (every need in network.needs[task] { settled_end(ends, need) is not none })
        and every own, _ in durations[task].ways {
          is_settled_by(network.needs[task], ends, end - own - Int(slipped_task == task))
        }
    }
  }
}

// What `for_needs` asks of a schedule. A task that waits for an unsettled one needn't be told to
// wait for the start too.
spec fn Schedule.waits_for(
  self,
  task: Int,
  needs: [Int],
  ends: [Int?],
  slipped_task: Int?,
) -> Bool {
  begins = @begins(task)
  (begins >= 0 or any need in needs { settled_end(ends, need) is none }) and every need in needs {
    if settled_end(ends, need) is some(end) {
      end <= max(begins, 0)
    } else {
      @ends(need) + Int(slipped_task == need) <= begins
    }
  }
}

// All that the waits are made from.
spec data Project {
  network: Network,
  durations: List<Odds<Int>>,
  slipped_task: Int?,
  ends: List<Int?>,
  lasts: List<Int>,
}

spec fn Project.is_sound(self) -> Bool {
  @ends.size == @durations.size == @network.size()
    and are_durations(@durations)
    and are_ends(@ends, @network, @durations, @slipped_task)
    and @network.are_last(@lasts)
}

// The project's end needs the last tasks.
spec fn Project.needs(self, task: Int) -> [Int] {
  if 0 <= task < @network.size() { @network.needs[task] } else { @lasts }
}

spec fn Project.is_followed(self, schedule: Schedule, count: Int) -> Bool {
  every task in 0..count {
    settled_end(@ends, task) is not none
      or schedule.waits_for(task, @needs(task), @ends, @slipped_task)
  }
}

spec fn Project.has_waits(self, waits: [Wait]) -> Bool {
  @is_sound() and every schedule: Schedule {
    schedule.keeps_all(waits) == @is_followed(schedule, @network.size() + 1)
  }
}

spec fn Project.actual(self, weeks: [Int]) -> [Int] {
  opaque

  claim result.size == weeks.size,
    every task, own in weeks { result[task] == own + Int(@slipped_task == task) }
  claim result == slipped(weeks, @slipped_task else -1)

  slipped(weeks, @slipped_task else -1)
}

proof fn waits_keep_ways(project: Project, waits: [Wait]) {
  require project.has_waits(waits)

  spec (network, draw) = (project.network, draw_of(project.durations))
  claim every period: Period {
    ways_with(draw, waits, period)
      == ways_if_slipped(network, project.durations, project.slipped_task, period)
  }

  all_are_allowed(draw)
  prove every period: Period {
    ways_with(draw, waits, period)
      == ways_if_slipped(network, project.durations, project.slipped_task, period)
  } by {
    prove every outcome in draw.outcomes() {
      finishes_in(waits, outcome.weeks, period)
        == period.has(finish_week(network, slipped(outcome.weeks, project.slipped_task else -1)))
    } by {
      waits_keep_finish(project, waits, outcome.weeks, week_of(period))

      // Finishing in a week also means not finishing by the one before.
      waits_keep_finish(project, waits, outcome.weeks, week_of(period) - 1)
    }
  }
}

proof fn waits_keep_finish(project: Project, waits: [Wait], weeks: [Int], deadline: Int) {
  require project.has_waits(waits), draw_of(project.durations).allows(weeks)

  spec (network, actual) = (project.network, project.actual(weeks))
  claim can_finish(waits, weeks, deadline) == (finish_week(network, actual) <= deadline)

  prove every schedule: Schedule {
    if schedule.is_for(waits, weeks, deadline) { finish_week(network, actual) <= deadline }
  } by {
    prove every task in 0..network.size() { longest_from(network, actual, task) <= deadline } by {
      begins_after_needs(project, schedule, task)
      leaves_time(project, schedule, task)
    }
  }

  if finish_week(network, actual) <= deadline {
    starts =
      range_list(0, network.size()).map(task => deadline - longest_from(network, actual, task))
    latest = Schedule { starts, weeks, deadline }
    prove every task in 0..network.size() + 1 {
      latest.waits_for(task, project.needs(task), project.ends, project.slipped_task)
    } by {
      latest_waits(project, latest, task)
    }
  }
}

spec fn Project.allows(self, schedule: Schedule) -> Bool {
  @is_sound()
    and draw_of(@durations).allows(schedule.weeks)
    and schedule.starts.size == @network.size()
}

// When a task really begins. A schedule's start for one that's settled means nothing.
spec fn Project.begins(self, schedule: Schedule, task: Int) -> Int {
  end = settled_end(@ends, task) else return schedule.begins(task)
  end - weeks_at(@actual(schedule.weeks), task)
}

proof fn begins_after_needs(project: Project, schedule: Schedule, task: Int) {
  require project.allows(schedule), project.is_followed(schedule, project.network.size() + 1)
  require 0 <= task <= project.network.size()
  decreases task
  claim project.begins(schedule, task) >= 0
  claim every need in project.needs(task) {
    project.begins(schedule, need) + weeks_at(project.actual(schedule.weeks), need)
      <= project.begins(schedule, task)
  }

  if settled_end(project.ends, task) is none {
    if project.needs(task).first_where(need => settled_end(project.ends, need) is none)
        is some(need) {
      begins_after_needs(project, schedule, need)
    }
  } else {
    prove project.durations[task].ways.has(schedule.weeks[task])
  }
}

proof fn leaves_time(project: Project, schedule: Schedule, task: Int) {
  spec (network, actual) = (project.network, project.actual(schedule.weeks))

  require project.allows(schedule),
    project.is_followed(schedule, network.size() + 1),
    0 <= task < network.size()
  decreases network.size() - task

  claim project.begins(schedule, task) + longest_from(network, actual, task) <= schedule.deadline

  paths_from(network, actual, task)
  begins_after_needs(project, schedule, network.size())
  prove every next in 0..network.size() {
    if follows(network, next, task) {
      longest_from(network, actual, next) >= 0
        and project.begins(schedule, task) + actual[task] + longest_from(network, actual, next)
          <= schedule.deadline
    }
  } by {
    leaves_time(project, schedule, next)
    begins_after_needs(project, schedule, next)
  }
}

// Whether each task begins as late as it can, for a deadline that can be met.
spec fn Project.is_latest(self, schedule: Schedule) -> Bool {
  actual = @actual(schedule.weeks)
  @allows(schedule)
    and finish_week(@network, actual) <= schedule.deadline
    and every task, begins in schedule.starts {
      begins == schedule.deadline - longest_from(@network, actual, task)
    }
}

proof fn latest_waits(project: Project, latest: Schedule, task: Int) {
  spec (network, actual) = (project.network, project.actual(latest.weeks))

  require project.is_latest(latest), 0 <= task <= network.size()
  decreases task

  claim latest.begins(task) >= 0
    and latest.waits_for(task, project.needs(task), project.ends, project.slipped_task)
  claim if settled_end(project.ends, task) is some(end) {
    end <= latest.begins(task) + weeks_at(actual, task)
  }

  paths_of(network, actual)
  prove every need in project.needs(task) {
    latest.ends(need) + Int(project.slipped_task == need) <= latest.begins(task)
      and if settled_end(project.ends, need) is some(end) {
        end <= latest.begins(task)
      } else {
        true
      }
  } by {
    latest_waits(project, latest, need)
    paths_from(network, actual, need)
  }
}
