// Writes the answers for people to read.
import unicode
import ./chance { Chance }
import ./forecast
import ./odds { Odds }
import ./plan { Plan }
import ./weekly

pub type Notation = percentages | fractions

fn Notation.show(self, chance: Chance) -> Text {
  match self {
    :percentages => chance.percent()
    :fractions => chance.fraction()
  }
}

pub fn write(plan: Plan, notation: Notation) -> Text {
  finish = forecast.finish(plan.network, plan.durations)
  [finish_section(finish, notation), criticality_section(plan, notation)].join("\n")
}

// Has every week from the earliest finish to the latest. A run of weeks in which the project can't
// finish shares one row.
fn finish_section(finish: Odds<Int>, notation: Notation) -> Text {
  weeks = weekly.weeks_of(finish)
  var rows: List<List<Text>> = [["week", "in that week", "by that week"]]
  for at, week in weeks {
    by = notation.show(week.by)
    rows.push(["{week.number}", notation.show(week.exactly), by])
    if weeks.get(at + 1) is some(next) and next.number > week.number + 1 {
      rows.push([range_text(week.number + 1, next.number - 1), notation.show(Chance.of(0, 1)), by])
    }
  }

  section("Chance of finishing", rows, [:right, :right, :right])
}

fn range_text(first: Int, last: Int) -> Text {
  if first == last { "{first}" } else { "{first}-{last}" }
}

// Has the likeliest tasks first.
fn criticality_section(plan: Plan, notation: Notation) -> Text {
  chances = forecast.criticality(plan.network, plan.durations)
  var tasks = List.filled_by(chances.size, task => task)
  tasks.sort_with((a, b) => chances[a].compare(chances[b]) > 0)
  rows: List<List<Text>> = tasks.map(task => [plan.names[task], notation.show(chances[task])])
  section("Chance of lying on a longest path", rows, [:left, :right])
}

fn section(title: Str, rows: [List<Text>], alignments: [unicode.Align]) -> Text {
  var text = "{title}\n"
  for line in unicode.format_table(rows, alignments).lines() { text.add("  {line}\n") }
  text
}
