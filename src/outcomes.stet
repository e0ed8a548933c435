// What a chance means: all the ways in which a project can go, for claims to count.
import big { Nat }
import ./odds { Odds, swapped, weighted }

part proofs/outcomes

// One duration for each task, and the number of equally likely ways to get just those. A task has
// one duration here, so it takes the same time on every path.
pub spec data Outcome { weeks: List<Int>, ways: Int }

pub spec fn weeks_at(weeks: [Int], task: Int) -> Int { weeks.get(task) else 0 }

// Some tasks, of which those that are `open` have yet to get a duration. The others take no time.
pub spec data Draw { durations: List<Odds<Int>>, open: List<Bool> }
  where open.size <= durations.size

// The draw in which every task is open.
pub spec fn draw_of(durations: [Odds<Int>]) -> Draw {
  claim identical(result.durations, durations), result.open.size == durations.size
  claim every task in 0..durations.size { result.open[task] }

  Draw { durations, open: range_list(0, durations.size).map(_ => true) }
}

// Every combination of the open tasks' durations.
pub spec fn Draw.outcomes(self) -> [Outcome] {
  opaque

  decreases @open.size

  if @open.size == 0 { return [Outcome { weeks: [], ways: 1 }] }
  last = @open.size - 1
  before = @but_last().outcomes()
  if not @open[last] { return followed_by(before, 0, 1) }
  @durations[last].ways.entry_list()
    .flat_map(own => followed_by(before, own.key, own.value.value()))
}

pub spec fn Draw.but_last(self) -> Draw {
  require @open.size > 0

  Draw { durations: @durations, open: @open[..@open.size - 1] }
}

spec fn followed_by(before: [Outcome], weeks: Int, ways: Int) -> [Outcome] {
  before.map(outcome => Outcome { weeks: outcome.weeks + [weeks], ways: outcome.ways * ways })
}

// The number of ways to draw durations that pass `test`.
pub spec fn Draw.ways(self, test: fn([Int]) -> Bool) -> Int { passing(@outcomes(), test) }

// The number of equally likely ways in which the tasks can go.
pub spec fn ways_in_all(durations: [Odds<Int>]) -> Int { draw_of(durations).ways(_ => true) }

pub spec fn passing(outcomes: [Outcome], test: fn([Int]) -> Bool) -> Int {
  outcomes.sum(outcome => if test(outcome.weeks) { outcome.ways } else { 0 })
}
