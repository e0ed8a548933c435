// Writes the answers for people to read.
import unicode
import ./budget
import ./chance { Chance }
import ./forecast
import ./odds { Odds }
import ./packages { Package }
import ./plan { Plan, Price }
import ./speedups
import ./weekly

pub type Notation = percentages | fractions

fn Notation.show(self, chance: Chance) -> Text {
  match self {
    :percentages => chance.percent()
    :fractions => chance.fraction()
  }
}

fn Notation.show_change(self, from: Chance, to: Chance) -> Text {
  match to.compare(from) {
    0 => "none"
    1 => "+{@show(to.minus(from))}"
    else => "-{@show(from.minus(to))}"
  }
}

fn Notation.show_rise(self, from: Chance, to: Chance) -> Text {
  "raises the deadline odds from {@show(from)} to {@show(to)}"
}

const finish_title = "Chance of finishing"
const criticality_title = "Chance of lying on a longest path"

pub fn write(plan: Plan, notation: Notation) -> Text {
  finish = forecast.finish(plan.network, plan.durations)
  var sections: List<Text> = [
    finish_section(finish_title, finish, notation),
    criticality_section(criticality_title, plan, plan.durations, notation),
  ]

  if plan.deadline is some(deadline) {
    on_time = odds.chance_by(finish, deadline)
    sections.push(
      "Chance of finishing by the deadline, week {deadline}: {notation.show(on_time)}\n"
    )
    if not plan.speedups.is_empty() {
      sections.push(speedup_section(plan, deadline, on_time, notation))
    }

    if plan.budget is some(amount) {
      sections.append(budget_sections(plan, amount, deadline, on_time, notation))
    }
  }

  sections.join("\n")
}

// Has every week from the earliest finish to the latest. A run of weeks in which the project can't
// finish shares one row.
fn finish_section(title: Str, finish: Odds<Int>, notation: Notation) -> Text {
  weeks = weekly.weeks_of(finish)
  var rows: List<List<Text>> = [["week", "in that week", "by that week"]]
  for at, week in weeks {
    by = notation.show(week.by)
    rows.push(["{week.number}", notation.show(week.exactly), by])
    if weeks.get(at + 1) is some(next) and next.number > week.number + 1 {
      rows.push([range_text(week.number + 1, next.number - 1), notation.show(Chance.of(0, 1)), by])
    }
  }

  section(title, rows, [:right, :right, :right])
}

fn range_text(first: Int, last: Int) -> Text {
  if first == last { "{first}" } else { "{first}-{last}" }
}

// Has the likeliest tasks first.
fn criticality_section(title: Str, plan: Plan, durations: [Odds<Int>], notation: Notation) -> Text {
  chances = forecast.criticality(plan.network, durations)
  var tasks = List.filled_by(chances.size, task => task)
  tasks.sort_with((a, b) => chances[a].compare(chances[b]) > 0)
  rows: List<List<Text>> = tasks.map(task => [plan.names[task], notation.show(chances[task])])
  section(title, rows, [:left, :right])
}

fn speedup_section(plan: Plan, deadline: Int, as_planned: Chance, notation: Notation) -> Text {
  offers = plan.speedups.map(speedup => speedups.appraise(plan, speedup, deadline))
  var rows: List<List<Text>> = [["speedup", "task", "price", "on time", "change"]]
  for at, speedup in plan.speedups {
    on_time = offers[at].on_time
    rows.push([
      speedup.name,
      plan.names[speedup.task],
      price_text(speedup.price),
      notation.show(on_time),
      notation.show_change(as_planned, on_time),
    ])
  }

  advice = if speedups.best(offers, as_planned) is some(at) {
    best = plan.speedups[at]
    rise = notation.show_rise(as_planned, offers[at].on_time)
    "Best speedup: {best.name}, for {price_text(best.price)}, {rise}."
  } else {
    "No speedup improves the deadline odds."
  }

  "{section("Speedups, each bought alone", rows, [:left, :left, :right, :right, :right])}\n{advice}\n"
}

fn budget_sections(
  plan: Plan,
  amount: Price,
  deadline: Int,
  as_planned: Chance,
  notation: Notation,
) -> List<Text> {
  var purchases = budget.best_purchases(plan, amount, deadline)
  purchases.retain(purchase => not purchase.package.speedups.is_empty())
  best = purchases.last() else return [
    "No package within the budget of {price_text(amount)} improves the deadline odds.\n",
  ]

  var rows: List<List<Text>> = [["price", "on time", "change", "speedups"]]
  for purchase in purchases {
    rows.push([
      price_text(purchase.package.price),
      notation.show(purchase.on_time),
      notation.show_change(as_planned, purchase.on_time),
      package_text(plan, purchase.package),
    ])
  }

  rise = notation.show_rise(as_planned, best.on_time)
  durations = budget.durations_with(plan, best.package)
  finish = forecast.finish(plan.network, durations)
  [
    section("What a budget of {price_text(amount)} can buy", rows, [:right, :right, :right, :left]),
    "Best package: {package_text(plan, best.package)}, for {price_text(best.package.price)}, {rise}.\n",
    finish_section("{finish_title} with the best package", finish, notation),
    criticality_section("{criticality_title} with the best package", plan, durations, notation),
  ]
}

fn package_text(plan: Plan, package: Package) -> Text {
  package.speedups.map(position => plan.speedups[position].name[..]).join(", ")
}

fn price_text(price: Price) -> Text { price.text().with_commas() }

fn section(title: Str, rows: [List<Text>], alignments: [unicode.Align]) -> Text {
  var text = "{title}\n"
  for line in unicode.format_table(rows, alignments).lines() { text.add("  {line}\n") }
  text
}
