// Describes a project by who waits for whom, and for how long.
//
// Unlike a need, a wait can stand for a whole path. So once a task has a duration, it can be
// bypassed, whether or not the tasks before it have theirs.
import ./network { Network }
import ./odds { Odds, are_durations }
import ./outcomes { Draw, all_are_allowed, draw_of, given, weeks_at }
import ./paths {
  Period, finish_week, follows, longest_after, longest_from, none_negative, paths_from, paths_of,
  slipped, ways_if_slipped,
}

part proofs/waits, proofs/settled

// The project's start is numbered before the first task, and its end after the last.
pub const start = -1

// `to` can't begin until this many weeks after `from` has ended.
pub data Wait { from: Int, to: Int, weeks: Int } where from < to

pub type Waits = List<Wait>

// Of two waits between the same tasks, only the longer matters.
fn add(edit waits: Waits, wait: Wait) {
  claim are_both(waits, old waits, [wait])

  if waits.find_where(other => other.from == wait.from and other.to == wait.to) is some(at) {
    if waits[at].weeks < wait.weeks { waits[at] = wait }
  } else {
    waits.push(wait)
  }
}

pub fn both(first: [Wait], second: [Wait]) -> Waits {
  claim are_both(result, first, second)

  var waits = copy first
  for wait in second { add(edit waits, wait) }

  waits
}

// Replaces a task that takes `own` weeks with a wait for each way through it.
pub fn bypass(waits: [Wait], task: Int, own: Int) -> Waits {
  claim is_bypass(result, waits, task, own)

  var around = waits.filter(wait => wait.from != task and wait.to != task)
  for i, before in waits {
    invariant avoids(around, waits, task)
    invariant every schedule: Schedule {
      schedule.keeps_all(around)
        == (schedule.keeps_others(waits, task) and every done in 0..i {
          every after in waits { schedule.has_room(waits[done], task, own, after) }
        })
    }

    if before.to != task { continue }
    spec so_far = around
    for j, after in waits {
      invariant every schedule: Schedule {
        schedule.keeps_all(around)
          == (schedule.keeps_all(so_far)
            and every done in 0..j { schedule.has_room(before, task, own, waits[done]) })
      }

      if after.from != task { continue }
      add(edit around, Wait {
        from: before.from,
        to: after.to,
        weeks: before.weeks + own + after.weeks,
      })
    }
  }

  around
}

// The week in which each task ends, if it's settled: it and all that it waits for are certain, as
// those that are done are. The `slipped_task`, if there is one, takes a week more.
pub fn settled_ends(network: Network, durations: [Odds<Int>], slipped_task: Int?) -> List<Int?> {
  claim result.size == network.size() and are_ends(result, network, durations, slipped_task)

  var ends = List<Int?>()
  for task, needs in network.needs {
    invariant ends.size == task and are_ends(ends, network, durations, slipped_task)

    is_settled = durations[task].ways.size == 1 and needs.all(need => ends[need] is not none)
    ends.push(
      if is_settled {
        settled_by(needs, ends) + odds.lowest(durations[task]) + Int(slipped_task == task)
      } else {
        none
      }
    )
  }

  ends
}

// The week by which those of these tasks that are settled have ended.
fn settled_by(tasks: [Int], ends: [Int?]) -> Int {
  claim is_settled_by(tasks, ends, result)

  var week = 0
  for task in tasks {
    if ends[task] is some(end) { week = max(week, end) }
  }

  week
}

// A whole project's waits. Settled tasks have none, and link nothing: whatever needs one just waits
// that long from the start.
pub fn of(network: Network, durations: [Odds<Int>], slipped_task: Int?) -> Waits {
  claim if durations.size == network.size() and are_durations(durations) {
    every period: Period {
      ways_with(draw_of(durations), result, period)
        == ways_if_slipped(network, durations, slipped_task, period)
    }
  }

  (ends, lasts) = (settled_ends(network, durations, slipped_task), network.last_tasks())
  spec project = Project { network, durations, slipped_task, ends, lasts }
  var waits = Waits()
  for task, needs in network.needs {
    invariant every schedule: Schedule {
      schedule.keeps_all(waits) == project.is_followed(schedule, task)
    }

    if ends[task] is none { waits.append(for_needs(task, needs, ends, slipped_task)) }
  }

  waits.append(for_needs(network.size(), lasts, ends, slipped_task))
  proof if durations.size == network.size() and are_durations(durations) {
    waits_keep_ways(project, waits)
  }

  waits
}

fn for_needs(task: Int, needs: [Int], ends: [Int?], slipped_task: Int?) -> Waits {
  claim every schedule: Schedule {
    schedule.keeps_all(result) == schedule.waits_for(task, needs, ends, slipped_task)
  }

  var waits = needs
    .filter(need => ends[need] is none)
    .map(need => Wait { from: need, to: task, weeks: Int(slipped_task == need) })
  weeks = settled_by(needs, ends)
  if weeks > 0 or waits.is_empty() { waits.push(Wait { from: start, to: task, weeks }) }
  waits
}
