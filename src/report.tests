// Compares whole reports with the model's, from a plan's text to what's printed.
import random
import tasks
import ./model { Answer, fraction }
import ./plan

data Speedup { task: Int, price: Int, durations: List<(Int, Int)> }

fn finish_lines(answer: Answer) -> List<Text> {
  var lines: List<Text> = ["Chance of finishing", "week in that week by that week"]
  var last: Int? = none
  for week in 0..=answer.latest() {
    ways = answer.ways_by(week) - answer.ways_by(week - 1)
    if ways == 0 { continue }
    if last is some(before) and before < week - 1 {
      gap = if before == week - 2 { "{week - 1}" } else { "{before + 1}-{week - 1}" }
      lines.push("{gap} 0 {answer.chance_by(before)}")
    }

    lines.push("{week} {fraction(ways, answer.total())} {answer.chance_by(week)}")
    last = week
  }

  lines
}

fn speedup_lines(project: [model.Task], offers: [Speedup], deadline: Int) -> List<Text> {
  before = model.solve(project)
  var lines: List<Text> = ["Speedups, each bought alone", "speedup task price on time change"]
  var advice: Text = "No speedup improves the deadline odds."
  var most = (before.ways_by(deadline), before.total()), price: Int? = none
  for number, offer in offers {
    var changed = copy project
    changed[offer.task].durations = offer.durations
    after = model.solve(changed)
    (ways, total) = (after.ways_by(deadline), after.total())
    gain = ways * before.total() - before.ways_by(deadline) * total
    sign = if gain > 0 { "+" } else { "" }
    change: Text = if gain == 0 { "none" } else { sign + fraction(gain, total * before.total()) }
    lines.push("s{number} t{offer.task} {offer.price}.00 {fraction(ways, total)} {change}")

    lead = ways * most.1 - most.0 * total
    if lead > 0 or (lead == 0 and price is some(lowest) and offer.price < lowest) {
      most = (ways, total)
      price = offer.price
      advice = "Best speedup: s{number}, for {offer.price}.00, raises the deadline odds from "
        + "{before.chance_by(deadline)} to {fraction(ways, total)}."
    }
  }

  lines + [advice]
}

test "the report is the model's, in whatever order the tasks are listed" (seed: u64) {
  project = model.random_project(seed)
  answer = model.solve(project)
  var rng = random.new(~seed)
  deadline = max(answer.latest() - rng.below(5), 0)

  var lines: List<Text> = model.plan_text(project).lines().map(line => copy line)
  rng.shuffle(edit lines)
  lines.push("deadline {deadline}")
  var offers = List<Speedup>()
  for number in 0..3 {
    offer = Speedup {
      task: rng.below(project.size),
      price: rng.below(3),
      durations: model.random_durations(edit rng, 1),
    }

    lines.push(
      "speedup s{number} on t{offer.task} costs {offer.price}: {model.durations_text(offer.durations)}"
    )
    offers.push(offer)
  }

  var expected = finish_lines(answer) + speedup_lines(project, offers, deadline)
  expected.push(
    "Chance of finishing by the deadline, week {deadline}: {answer.chance_by(deadline)}"
  )
  expected.push("Chance of lying on a longest path")
  for task, _ in project {
    expected.push("t{task} {fraction(answer.critical_ways(task), answer.total())}")
  }

  // The examples in main.tests check the spacing and the order.
  printed = write(plan.parse(lines.join("\n")), :fractions)
  rows =
    printed.lines().filter(line => not line.is_empty()).map(line => line.words().list().join(" "))
  expect rows.sorted() == expected.sorted()
}

test "a damaged plan is refused or answered, with no panic or hang" (position: u16, new_byte: u8?) {
  var input = copy """
    task a: 1 12.5%, 3 7/8  # first
    task b: 2
    task c after a: 0 1/2, 4 1/2
    task d after a, b: 1
    deadline 4
    speedup s on c costs 1.50: 0
    """.bytes
  at = Int(position) % input.size
  if new_byte is some(byte) { input[at] = byte } else { input.truncate(at) }
  _ = tasks.isolated(limits: tasks.Limits { cpu: :total(1s) }, () => {
    project = plan.parse(input.utf8_lossy()) catch _ { return 0 }
    write(project, :percentages).size
  })
}

test "the longest durations that can be counted don't overflow" {
  text =
    "task a: 0 1/2, 9223372036854775804 1/2\ntask b: 1\ntask c after a: 1\ntask d after a, b: 1"
  expect write(plan.parse(text), :fractions).contains("3-9223372036854775804")
}
