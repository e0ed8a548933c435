// Writes the answers for people to read.
import unicode
import ./chance { Chance }
import ./forecast
import ./odds { Odds }
import ./plan { Plan, Price }
import ./speedups
import ./weekly

pub type Notation = percentages | fractions

fn Notation.show(self, chance: Chance) -> Text {
  match self {
    :percentages => chance.percent()
    :fractions => chance.fraction()
  }
}

fn Notation.show_change(self, from: Chance, to: Chance) -> Text {
  match to.compare(from) {
    0 => "none"
    1 => "+{@show(to.minus(from))}"
    else => "-{@show(from.minus(to))}"
  }
}

pub fn write(plan: Plan, notation: Notation) -> Text {
  finish = forecast.finish(plan.network, plan.durations)
  var sections: List<Text> = [finish_section(finish, notation), criticality_section(plan, notation)]
  if plan.deadline is some(deadline) {
    on_time = odds.chance_by(finish, deadline)
    sections.push(
      "Chance of finishing by the deadline, week {deadline}: {notation.show(on_time)}\n"
    )
    if not plan.speedups.is_empty() {
      sections.push(speedup_section(plan, deadline, on_time, notation))
    }
  }

  sections.join("\n")
}

// Has every week from the earliest finish to the latest. A run of weeks in which the project can't
// finish shares one row.
fn finish_section(finish: Odds<Int>, notation: Notation) -> Text {
  weeks = weekly.weeks_of(finish)
  var rows: List<List<Text>> = [["week", "in that week", "by that week"]]
  for at, week in weeks {
    by = notation.show(week.by)
    rows.push(["{week.number}", notation.show(week.exactly), by])
    if weeks.get(at + 1) is some(next) and next.number > week.number + 1 {
      rows.push([range_text(week.number + 1, next.number - 1), notation.show(Chance.of(0, 1)), by])
    }
  }

  section("Chance of finishing", rows, [:right, :right, :right])
}

fn range_text(first: Int, last: Int) -> Text {
  if first == last { "{first}" } else { "{first}-{last}" }
}

// Has the likeliest tasks first.
fn criticality_section(plan: Plan, notation: Notation) -> Text {
  chances = forecast.criticality(plan.network, plan.durations)
  var tasks = List.filled_by(chances.size, task => task)
  tasks.sort_with((a, b) => chances[a].compare(chances[b]) > 0)
  rows: List<List<Text>> = tasks.map(task => [plan.names[task], notation.show(chances[task])])
  section("Chance of lying on a longest path", rows, [:left, :right])
}

fn speedup_section(plan: Plan, deadline: Int, as_planned: Chance, notation: Notation) -> Text {
  offers = plan.speedups.map(speedup => speedups.appraise(plan, speedup, deadline))
  var rows: List<List<Text>> = [["speedup", "task", "price", "on time", "change"]]
  for at, speedup in plan.speedups {
    on_time = offers[at].on_time
    rows.push([
      speedup.name,
      plan.names[speedup.task],
      price_text(speedup.price),
      notation.show(on_time),
      notation.show_change(as_planned, on_time),
    ])
  }

  advice = if speedups.best(offers, as_planned) is some(at) {
    best = plan.speedups[at]
    rise = "from {notation.show(as_planned)} to {notation.show(offers[at].on_time)}"
    "Best speedup: {best.name}, for {price_text(best.price)}, raises the deadline odds {rise}."
  } else {
    "No speedup improves the deadline odds."
  }

  "{section("Speedups, each bought alone", rows, [:left, :left, :right, :right, :right])}\n{advice}\n"
}

fn price_text(price: Price) -> Text { price.text().with_commas() }

fn section(title: Str, rows: [List<Text>], alignments: [unicode.Align]) -> Text {
  var text = "{title}\n"
  for line in unicode.format_table(rows, alignments).lines() { text.add("  {line}\n") }
  text
}
