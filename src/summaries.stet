// Sums up part of a project as the odds of the waits that it leaves.
import ./odds { Odds, fitted, is_combined, is_mapped, over_mapped, over_pairs, weighted }
import ./outcomes { Draw, are_distinct, draw_of }
import ./paths { Period }
import ./waits { Bypass, Wait, Waits, are_both, is_bypass, same_ways_with, touch, ways_with }

part proofs/summaries

// The odds of the waits that are left once these tasks have been bypassed.
pub fn bypass_all(before: Odds<Waits>, tasks: [Int], durations: [Odds<Int>]) -> Odds<Waits> {
  claim every part: Part {
    if part.is_summed_by(before) and part.can_add(tasks, durations) {
      part.plus(tasks).is_summed_by(result)
    }
  }

  var left = copy before
  for at, task in tasks {
    invariant every part: Part {
      if part.is_summed_by(before) and part.can_add(tasks, durations) {
        part.plus(tasks[..at]).is_summed_by(left)
      }
    }

    next = bypass(left, task, durations[task])
    prove every part: Part {
      if part.is_summed_by(before) and part.can_add(tasks, durations) {
        part.plus(tasks[..at + 1]).is_summed_by(next)
      }
    } by {
      task_is_bypassed(part.plus(tasks[..at]), task, left, next)
      prove identical(part.plus(tasks[..at]).plus([task]), part.plus(tasks[..at + 1]))
    }

    left = next
  }

  left
}

// A task's duration is chosen once, here, so it's the same on every path.
fn bypass(before: Odds<Waits>, task: Int, durations: Odds<Int>) -> Odds<Waits> {
  claim is_bypassed(before, task, durations, result)

  after = odds.combine(before, durations, (all, own) => waits.bypass(all, task, own))
  proof odds.same_join(
    before,
    durations,
    (all, own) => waits.bypass(all, task, own),
    (all, own) => bypassed(all, task, own),
  )
  after
}

// The odds of two independent sets of waits together.
pub fn join(first: Odds<Waits>, second: Odds<Waits>) -> Odds<Waits> {
  claim is_joined(first, second, result)

  joined = odds.combine(first, second, (a, b) => waits.both(a, b))
  proof odds.same_join(first, second, (a, b) => waits.both(a, b), (a, b) => both_of(a, b))
  joined
}

// The odds of the finish, once all of a project's tasks have been bypassed.
pub fn lengths_of(left: Odds<Waits>) -> Odds<Int> {
  claim are_lengths(left, result)

  for all, _ in left.ways {
    if all.size != 1 { panic("only the project's start and end are left") }
  }

  weeks = odds.map(left, all => all.first()?.weeks else 0)
  proof lengths_are_kept(left, weeks)
  weeks
}
