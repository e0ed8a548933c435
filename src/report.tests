// Compares whole reports with the model's, from a plan's text to what's printed.
import random
import tasks
import ./model { Answer }
import ./reading

data Speedup { task: Int, price: Int, durations: List<(Int, Int)> }

fn Speedup.line(self, number: Int) -> Text {
  "speedup s{number} on t{@task} costs {@price}: {model.durations_text(@durations)}"
}

// Speedups on any of a project's tasks, at prices that often tie.
fn random_speedups(
  count: Int,
  project: [model.Task],
  edit rng: random.Rng,
  draw_durations: fn(edit random.Rng) -> List<(Int, Int)>,
) -> List<Speedup> {
  List.filled_by(count, _ => Speedup {
    task: rng.below(project.size),
    price: rng.below(3),
    durations: draw_durations(edit rng),
  })
}

fn short_durations(edit rng: random.Rng) -> List<(Int, Int)> { model.random_durations(edit rng, 1) }

// Most of these are certain, so that packages often tie.
fn mostly_certain_durations(edit rng: random.Rng) -> List<(Int, Int)> {
  if rng.below(3) == 0 { model.random_durations(edit rng, 2) } else { [(rng.below(2), 1)] }
}

// A plan's tasks in any order, and then its deadline and speedups. It has no budget or `done` line.
fn plan_lines(
  project: [model.Task],
  offers: [Speedup],
  deadline: Int,
  edit rng: random.Rng,
) -> List<Text> {
  var lines: List<Text> = model.plan_text(project).lines().map(line => copy line)
  rng.shuffle(edit lines)
  lines.push("deadline {deadline}")
  for number, offer in offers { lines.push(offer.line(number)) }
  lines
}

// The examples in main.tests check the spacing.
fn rows_of(printed: Str) -> List<Text> {
  printed.lines().filter(line => not line.is_empty()).map(line => line.words().list().join(" "))
}

fn shown(notation: Notation, above: Int, below: Int) -> Text {
  match notation {
    :fractions => model.fraction(above, below)
    :percentages => model.percent(above, below)
  }
}

fn shown_by(notation: Notation, answer: Answer, week: Int) -> Text {
  shown(notation, answer.ways_by(week), answer.total())
}

fn finish_lines(answer: Answer, notation: Notation) -> List<Text> {
  var lines: List<Text> = ["Chance of finishing", "week in that week by that week"]
  var last: Int? = none
  for week in 0..=answer.latest() {
    ways = answer.ways_by(week) - answer.ways_by(week - 1)
    if ways == 0 { continue }
    if last is some(before) and before < week - 1 {
      gap = if before == week - 2 { "{week - 1}" } else { "{before + 1}-{week - 1}" }
      lines.push("{gap} {shown(notation, 0, 1)} {shown_by(notation, answer, before)}")
    }

    lines.push("{week} {shown(notation, ways, answer.total())} {shown_by(notation, answer, week)}")
    last = week
  }

  lines
}

// Equal tasks may be in any dependency order, so this takes the plan's, once it has checked it.
fn critical_lines(
  project: [model.Task],
  names: [Text],
  answer: Answer,
  notation: Notation,
) -> List<Text> {
  order = names.map(name => model.number_of(name))
  expect order.sorted() == List.filled_by(project.size, task => task)
  for at, task in order {
    expect project[task].needs.all(need => order[..at].has(need))
  }

  var lines: List<Text> = ["Chance of lying on a longest path"]
  for task in order.sorted_by(task => -answer.critical_ways(task)) {
    lines.push("t{task} {shown(notation, answer.critical_ways(task), answer.total())}")
  }

  lines
}

fn speedup_lines(
  project: [model.Task],
  offers: [Speedup],
  deadline: Int,
  notation: Notation,
) -> List<Text> {
  before = model.solve(project)
  var lines: List<Text> = ["Speedups, each bought alone", "speedup task price on time change"]
  var advice: Text = "No speedup improves the deadline odds."
  var most = (before.ways_by(deadline), before.total()), price: Int? = none
  for number, offer in offers {
    var changed = copy project
    changed[offer.task].durations = offer.durations
    after = model.solve(changed)
    (ways, total) = (after.ways_by(deadline), after.total())
    gain = ways * before.total() - before.ways_by(deadline) * total
    sign = if gain > 0 { "+" } else { "-" }
    change: Text = if gain == 0 {
      "none"
    } else {
      sign + shown(notation, gain.abs(), total * before.total())
    }

    lines.push("s{number} t{offer.task} {offer.price}.00 {shown(notation, ways, total)} {change}")

    lead = ways * most.1 - most.0 * total
    if lead > 0 or (lead == 0 and price is some(lowest) and offer.price < lowest) {
      most = (ways, total)
      price = offer.price
      advice = "Best speedup: s{number}, for {offer.price}.00, raises the deadline odds from "
        + "{shown_by(notation, before, deadline)} to {shown(notation, ways, total)}."
    }
  }

  lines + [advice]
}

// All that a report says before it comes to a budget.
fn lines_before_budget(
  project: [model.Task],
  names: [Text],
  offers: [Speedup],
  deadline: Int,
  notation: Notation,
) -> List<Text> {
  answer = model.solve(project)
  var lines = finish_lines(answer, notation) + critical_lines(project, names, answer, notation)
  lines.push(
    "Chance of finishing by the deadline, week {deadline}: {shown_by(notation, answer, deadline)}"
  )
  lines + speedup_lines(project, offers, deadline, notation)
}

test "the report is the model's, in whatever order the tasks are listed" (seed: u64) {
  project = model.random_project(seed)
  var rng = random.new(~seed)
  deadline = max(model.solve(project).latest() - rng.below(5), 0)
  offers = random_speedups(3, project, edit rng, short_durations)

  parsed = reading.parse(plan_lines(project, offers, deadline, edit rng).join("\n"))
  for notation in Notation.all {
    expect rows_of(write(parsed, notation))
      == lines_before_budget(project, parsed.names, offers, deadline, notation)
  }
}

// Some speedups, by number, and how the project goes with them all.
data Bought { numbers: List<Int>, price: Int, answer: Answer }

fn Bought.names(self) -> Text { @numbers.map(number => "s{number}").join(", ") }

// Tries every set of speedups, whatever it costs.
fn every_package(project: [model.Task], offers: [Speedup]) -> List<Bought> {
  var all = List<Bought>()
  for bits in 0..1 << offers.size {
    numbers = List.filled_by(offers.size, n => n).filter(n => (bits >> n) % 2 == 1)
    if Set.of(numbers.map(n => offers[n].task)).size < numbers.size { continue }
    var changed = copy project
    for n in numbers { changed[offers[n].task].durations = offers[n].durations }
    all.push(Bought {
      numbers,
      price: numbers.sum(n => offers[n].price),
      answer: model.solve(changed),
    })
  }

  all
}

// How much likelier the first is to be on time, over the product of their totals.
fn lead_of(a: Answer, b: Answer, deadline: Int) -> Int {
  a.ways_by(deadline) * b.total() - b.ways_by(deadline) * a.total()
}

fn outranks(a: Bought, b: Bought, deadline: Int) -> Bool {
  lead = lead_of(a.answer, b.answer, deadline)
  if lead != 0 { return lead > 0 }
  if a.price != b.price { return a.price < b.price }
  if a.numbers.size != b.numbers.size { return a.numbers.size < b.numbers.size }
  unshared = (a.numbers + b.numbers).filter(n => a.numbers.has(n) != b.numbers.has(n))
  unshared.min() is some(first) and a.numbers.has(first)
}

// The winner for each whole budget up to `most`, without repeats or the empty package.
fn winners(all: [Bought], most: Int, deadline: Int) -> List<Bought> {
  var found = List<Bought>()
  for amount in 0..=most {
    fit = all.filter(bought => bought.price <= amount)
    winner = fit.first_where(a => fit.all(b => a.numbers == b.numbers or outranks(a, b, deadline)))
      else panic("one package outranks the rest")
    if not winner.numbers.is_empty() and found.all(other => other.numbers != winner.numbers) {
      found.push(winner)
    }
  }

  found
}

fn budget_lines(
  project: [model.Task],
  names: [Text],
  rows: [Bought],
  amount: Int,
  deadline: Int,
  notation: Notation,
) -> List<Text> {
  best = rows.last()
    else return ["No package within the budget of {amount}.00 improves the deadline odds."]

  before = model.solve(project)
  var lines: List<Text> = ["What a budget of {amount}.00 can buy", "price on time change speedups"]
  for row in rows {
    gain =
      shown(notation, lead_of(row.answer, before, deadline), row.answer.total() * before.total())
    lines.push("{row.price}.00 {shown_by(notation, row.answer, deadline)} +{gain} {row.names()}")
  }

  lines.push(
    "Best package: {best.names()}, for {best.price}.00, raises the deadline odds from "
      + "{shown_by(notation, before, deadline)} to {shown_by(notation, best.answer, deadline)}."
  )
  for section_lines in [
    finish_lines(best.answer, notation),
    critical_lines(project, names, best.answer, notation),
  ] {
    lines.push("{section_lines[0]} with the best package")
    lines.extend(section_lines[1..])
  }

  lines
}

test "a budget adds the model's packages to the report, and changes nothing before them" (
  seed: u64,
) {
  var project = model.random_project(seed), rng = random.new(~seed)
  project.truncate(5)
  deadline = max(model.solve(project).latest() - 1 - rng.below(4), 0)
  amount = rng.below(7)
  offers = random_speedups(6, project, edit rng, mostly_certain_durations)

  var lines = plan_lines(project, offers, deadline, edit rng)
  without = reading.parse(lines.join("\n"))
  lines.insert(rng.below(lines.size + 1), "budget {amount}")
  parsed = reading.parse(lines.join("\n"))
  rows = winners(every_package(project, offers), amount, deadline)
  for notation in Notation.all {
    printed = write(parsed, notation)
    added = try printed.strip_prefix(write(without, notation))
    expect rows_of(added) == budget_lines(project, parsed.names, rows, amount, deadline, notation)
  }
}

test "with some tasks done, the report is the model's, wherever their lines are" (seed: u64) {
  var project = model.random_project(seed), rng = random.new(~seed)
  project.truncate(6)
  model.mark_some_done(edit project, thirds: 2, most_weeks: 5, edit rng)
  deadline = max(model.solve(project).latest() - 1 - rng.below(3), 0)
  amount = rng.below(5)

  // Speedups fall on any task, done or not.
  offers = random_speedups(5, project, edit rng, short_durations)

  var lines = plan_lines(project, offers, deadline, edit rng)
  lines.push("budget {amount}")
  parsed = reading.parse((lines + model.done_lines(project)).join("\n"))
  for line in model.done_lines(project) { lines.insert(rng.below(lines.size + 1), line) }
  moved = reading.parse(lines.join("\n"))

  rows = winners(every_package(project, offers), amount, deadline)
  for notation in Notation.all {
    printed = write(parsed, notation)
    expect rows_of(printed)
      == lines_before_budget(project, parsed.names, offers, deadline, notation)
        + budget_lines(project, parsed.names, rows, amount, deadline, notation)
    expect write(moved, notation) == printed
  }
}

// What a report says from its budget on, or else why the plan is refused.
fn spending(lines: [Text]) -> Text {
  parsed = reading.parse(lines.join("\n")) catch mistake { return mistake.message }
  sections = write(parsed, :fractions).split_text("\n\n").map(section => copy section)
  first =
    sections.find_where(section => section.contains("budget of")) else panic("it has a budget")
  sections[first..].join("\n\n")
}

test "speedups on tasks that are done never change what a budget buys" (seed: u64) {
  var rng = random.new(seed)
  var lines: List<Text> = ["deadline 3", "budget {rng.below(8)}"]
  for n in 0..4 {
    lines.push("task t{n} after past{n}: 1 1/2, 3 1/2")
    lines.push("speedup s{n} on t{rng.below(4)} costs {rng.below(3)}: {rng.below(4)}")
  }

  for n in 0..20 {
    lines.extend(["task past{n}: 2", "done past{n} took {rng.below(3)}"])
  }

  before = spending(lines)
  for n in 0..rng.below(40) {
    line = "speedup moot{n} on past{rng.below(20)} costs {rng.below(2)}: {rng.below(4)}"
    lines.insert(rng.below(lines.size + 1), line)
  }

  expect spending(lines) == before
}

test "a gain that's too small to show still counts, and is never shown as none" {
  text = """
    task a: 1 1/2, 2 1/2
    deadline 1
    speedup cheap on a costs 1: 1 500001/1000000, 2 499999/1000000
    speedup better on a costs 2: 1 500002/1000000, 2 499998/1000000
    speedup worse on a costs 0: 1 499999/1000000, 2 500001/1000000
    """
  printed = write(reading.parse(text), :percentages)
  expect printed.count("+<0.01%") == 2 and printed.count("-<0.01%") == 1
  expect printed.contains("Best speedup: better,")
}

test "a damaged plan is refused or answered, with no panic or hang" (position: u16, new_byte: u8?) {
  var input = copy """
    task a: 1 12.5%, 3 7/8  # first
    task b: 2
    task c after a: 0 1/2, 4 1/2
    task d after a, b: 1
    deadline 4
    speedup s on c costs 1.50: 0
    speedup t on a costs 2: 0
    budget 3.50
    done b took 3
    """.bytes
  at = Int(position) % input.size
  if new_byte is some(byte) { input[at] = byte } else { input.truncate(at) }
  _ = tasks.isolated(limits: tasks.Limits { cpu: :total(1s) }, () => {
    project = reading.parse(input.utf8_lossy()) catch _ { return 0 }
    write(project, :percentages).size
  })
}

test "the longest durations that can be counted don't overflow" {
  text =
    "task a: 0 1/2, 9223372036854775804 1/2\ntask b: 1\ntask c after a: 1\ntask d after a, b: 1"
  expect write(reading.parse(text), :fractions).contains("3-9223372036854775804")
}

test "a package's durations don't overflow either" {
  text = """
    task a: 1 1/2, 2 1/2
    task b after a: 1 1/2, 2 1/2
    deadline 2
    budget 2
    speedup s on a costs 1: 1 9/10, 4611686018427387901 1/10
    speedup t on b costs 1: 1 9/10, 4611686018427387902 1/10
    """
  expect rows_of(write(reading.parse(text), :fractions)).has("9223372036854775803 1/100 1")
}

test "nor do the most weeks that a task can have taken" {
  most = Int.max_value()
  text = "task a: 1\ntask b after a: 0\ndone a took {most}\ndeadline {most}"
  expect rows_of(write(reading.parse(text), :fractions)).has("{most} 1 1")
}
