// Checks that a plan's lines fit together, and makes the plan from them.
import ./network { Arranged, Circle }
import ./odds { Odds, is_certain }
import ./packages { max_packages }
import ./plan { Plan, Price, Speedup }

part proofs/draft

// Why a plan is refused.
pub data Mistake { line: Int?, message: Text }

pub fn mistake(line: Int, message: Str) -> Mistake { Mistake { line, message } }

pub data TaskLine { line: Int, needs: List<Text>, durations: Odds<Int> }
pub data SpeedupLine { line: Int, task: Text, price: Price, durations: Odds<Int> }
pub data BudgetLine { line: Int, amount: Price }
pub data DoneLine { line: Int, weeks: Int }

// What the lines have said so far. A line may name a task that's further down.
pub data Draft {
  tasks: Map<Text, TaskLine> = Map(),
  speedups: Map<Text, SpeedupLine> = Map(),
  deadline: Int? = none,
  budget: BudgetLine? = none,
  done: Map<Text, DoneLine> = Map(),
}

// The plan, with its tasks in dependency order, or else the first mistake in it.
pub fn Draft.finish(self) -> Plan {
  claim if succeeds {
    @has_tasks_of(result) and @has_speedups_of(result) and result.deadline == @deadline
  }

  claim if succeeds { result.budget == @budget?.amount }
  claim if succeeds { @are_done_in_order() }

  // No purchase can change a task that's over.
  claim if succeeds {
    every speedup in result.speedups {
      if @done.has(result.names[speedup.task]) { speedup.durations is none }
    }
  }

  if @tasks.is_empty() {
    fail Mistake { line: none, message: "the plan has no tasks" }
  }

  if @deadline is none and @budget is some(budget) {
    fail mistake(budget.line, "a budget needs a `deadline WEEK` line to judge its packages by")
  }

  if @deadline is none and not @speedups.is_empty() {
    fail mistake(
      @speedups.value_at(0).line,
      "a speedup needs a `deadline WEEK` line to be judged by",
    )
  }

  @check_weeks_fit()

  needs = @numbered_needs()
  arranged = network.arrange(needs) catch circle {
    names = @names_around(circle, proof_only(needs))
    fail mistake(@tasks[names[0]].line, "circular dependency: {names.join(" after ")}")
  }

  @check_done_in_order()

  names = arranged.originals.map(task => copy @tasks.key_at(task))
  speedups = @speedups.entry_list().map(offer => @speedup(offer.key, offer.value, arranged))
  if @budget is some(budget) { check_few_packages_fit(budget, speedups) }

  spec in_order = arranged
  plan = Plan {
    names,
    durations: arranged.originals.map(
      task => @known_durations(@tasks.key_at(task), @tasks.value_at(task).durations)
    ),
    network: arranged.network,
    deadline: @deadline,
    speedups,
    budget: @budget?.amount,
  }

  proof tasks_are_kept(self, needs, in_order, plan)
  plan
}

// Whether a plan has each task once, with the durations that are known for it, and just the needs
// that its line gives.
spec fn Draft.has_tasks_of(self, plan: Plan) -> Bool {
  plan.names.size == @tasks.size
    and (every name, _ in @tasks { plan.names.has(name) })
    and every task, name in plan.names {
      @tasks.get(name) is some(written)
        and @are_known(name, written.durations, plan.durations[task])
        and (every need in plan.network.needs[task] { written.needs.has(plan.names[need]) })
        and every other in written.needs {
          any need in plan.network.needs[task] { plan.names[need] == other }
        }
    }
}

// Whether it has the speedups as they were listed, each on the task that its line names.
spec fn Draft.has_speedups_of(self, plan: Plan) -> Bool {
  plan.speedups.size == @speedups.size and every at, speedup in plan.speedups {
    written = @speedups.entry_list()[at]
    speedup.name == written.key
      and speedup.price == written.value.price
      and @has_durations_of(written.value, speedup)
      and plan.names.get(speedup.task) == written.value.task
  }
}

// Whether a speedup has no durations if its task is done, and else those that its line gives.
spec fn Draft.has_durations_of(self, written: SpeedupLine, speedup: Speedup) -> Bool {
  durations = speedup.durations else return @done.has(written.task)
  not @done.has(written.task) and identical(durations, written.durations)
}

// Whether `durations` are just the weeks that the task took if it's done, and else the estimate.
spec fn Draft.are_known(self, task: Str, estimate: Odds<Int>, durations: Odds<Int>) -> Bool {
  done = @done.get(task) else return identical(durations, estimate)
  is_certain(durations, done.weeks)
}

// Whether each `done` line names a task, and all that it's after are done too.
spec fn Draft.are_done_in_order(self) -> Bool {
  every name, _ in @done {
    @tasks.get(name) is some(written) and every need in written.needs { @done.has(need) }
  }
}

fn Draft.check_done_in_order(self) {
  claim succeeds == @are_done_in_order()

  for name, done in @done {
    for need in @task_named(done.line, name).needs {
      if not @done.has(need) {
        fail mistake(done.line, "{name} is done, but it's after {need}, which isn't")
      }
    }
  }
}

// Once a task is done, what it took replaces its estimate.
fn Draft.known_durations(self, task: Str, estimate: Odds<Int>) -> Odds<Int> {
  claim @are_known(task, estimate, result)

  if @done.get(task) is some(done) { odds.certainly(done.weeks) } else { estimate }
}

// Each task's needs, by where they're listed.
fn Draft.numbered_needs(self) -> List<List<Int>> {
  claim if succeeds { @are_numbered(result) }

  @tasks.values().map(task => @positions_of(task))
}

fn Draft.positions_of(self, task: TaskLine) -> List<Int> {
  claim if succeeds { @are_positions(task.needs, result) }

  task.needs.map(need => @position_of(task.line, need))
}

// The names in a circle, with the first again at the end.
fn Draft.names_around(self, circle: Circle, needs: ProofOnly<List<List<Int>>>) -> List<Text> {
  proved require @are_numbered(needs) and circle.is_in(needs)
  claim result.size >= 2 and result[0] == result[result.size - 1]
  claim every at in 1..result.size {
    @tasks.get(result[at - 1]) is some(written) and written.needs.has(result[at])
  }

  around = circle.tasks + circle.tasks[..1]
  prove every at in 1..around.size {
    0 <= around[at - 1] < needs.size and needs[around[at - 1]].has(around[at])
  }

  around.map(task => copy @tasks.key_at(task))
}

fn Draft.speedup(self, name: Str, offer: SpeedupLine, arranged: Arranged) -> Speedup {
  claim if succeeds {
    result.name == name
      and result.price == offer.price
      and @has_durations_of(offer, result)
      and arranged.originals.get(result.task) is some(position)
      and @is_position(offer.task, position)
  }

  task = arranged.originals.find(@position_of(offer.line, offer.task))
    else panic("every task is arranged")
  durations: Odds<Int>? = if @done.has(offer.task) { none } else { offer.durations }
  Speedup { name, task, price: offer.price, durations }
}

fn Draft.position_of(self, line: Int, name: Str) -> Int {
  claim if succeeds { @is_position(name, result) }

  @tasks.position(name) else fail mistake(line, "there's no task named {name}")
}

fn Draft.task_named(self, line: Int, name: Str) -> read TaskLine {
  @tasks.value_at(@position_of(line, name))
}

fn check_few_packages_fit(budget: BudgetLine, speedups: [Speedup]) {
  if packages.fitting(speedups, budget.amount) is none {
    fail mistake(
      budget.line,
      "more than {max_packages.with_commas()} packages fit the budget; lower it or list fewer speedups",
    )
  }
}

// No path is longer than all the tasks and speedups together, so after this no sum of weeks can
// overflow.
fn Draft.check_weeks_fit(self) {
  var total = 0
  for _, task in @tasks { total = plus_longest(total, task.line, task.durations) }
  for _, speedup in @speedups { total = plus_longest(total, speedup.line, speedup.durations) }

  // All the spent estimates come off first, so that the order of the `done` lines doesn't matter.
  for name, done in @done {
    total -= odds.highest(@task_named(done.line, name).durations)
  }

  for _, done in @done {
    total = plus_longest(total, done.line, odds.certainly(done.weeks))
  }
}

fn plus_longest(total: Int, line: Int, durations: Odds<Int>) -> Int {
  total.checked_add(odds.highest(durations))
    else fail mistake(line, "the durations add up to more weeks than can be counted")
}
