// Reads the file in which a project office describes its project.
import ./chance { Chance, fraction_text }
import ./network { Network }
import ./odds { Odds }

// A task's name and durations are at its number in the network.
pub data Plan { names: List<Text>, durations: List<Odds<Int>>, network: Network }
  where names.size == network.size(), durations.size == network.size()

// Why a plan is refused.
pub data Mistake { line: Int?, message: Text }

type TaskLine { line: Int, name: Text, needs: List<Text>, durations: Odds<Int> }

// What the lines have said so far. A line may name a task that's further down.
type Draft { tasks: Map<Text, TaskLine> = Map() }

pub fn parse(text: Str) -> Plan {
  var draft = Draft {}
  for index, line in text.trim_prefix("\u{feff}").lines() {
    (content, _) = line.cut('#')
    if not content.is_blank() { draft.add_line(index + 1, content) }
  }

  draft.finish()
}

fn mistake(line: Int, message: Str) -> Mistake { Mistake { line, message } }

fn Draft.add_line(edit self, line: Int, content: Str) {
  (heading, durations) = content.cut(':')
  words = heading.replace(",", " ").words().map(word => copy word)
  match words {
    ["task", name] => @add_task(line, name, [], durations)
    ["task", name, "after", _, ..] => @add_task(line, name, words[3..], durations)
    else => fail mistake(
      line,
      "expected `task NAME: DURATIONS` or `task NAME after NAME, NAME: DURATIONS`",
    )
  }
}

fn Draft.add_task(edit self, line: Int, name: Str, needs: [Text], durations: Str?) {
  check_name(line, name)
  if @tasks.get(name) is some(first) {
    fail mistake(line, "task {name} is already on line {first.line}")
  }

  @tasks[name] = TaskLine { line, name, needs, durations: parse_durations(line, durations) }
}

fn check_name(line: Int, name: Str) {
  if name.char_list().any(c => c.is_unsafe_to_print()) {
    fail mistake(line, "a name can't hold a control character")
  }
}

// Reads "3 25%, 4 3/4", or just "3" for a duration that's certain.
fn parse_durations(line: Int, after_colon: Str?) -> Odds<Int> {
  text =
    after_colon else fail mistake(line, "expected a colon and durations, as in `: 3 25%, 4 75%`")
  if text.words().list() is [weeks] { return odds.certainly(parse_weeks(line, weeks)) }

  var chances = Map<Int, Chance>()
  for item in text.split(',') {
    [weeks_text, chance_text] = item.words().list()
      else fail mistake(line, "expected weeks and a chance for each duration, as in `3 25%, 4 75%`")

    weeks = parse_weeks(line, weeks_text)
    if chances.has(weeks) { fail mistake(line, "the duration {weeks} is listed twice") }
    chances[weeks] = Chance.read(chance_text) else fail mistake(
      line,
      "expected a chance of at most one, such as 12.5% or 1/3, but found {chance_text}",
    )
  }

  odds.from_chances(chances) catch sum {
    fail mistake(
      line,
      "the chances total {fraction_text(sum.above, sum.below)}, but have to total exactly 1",
    )
  }
}

fn parse_weeks(line: Int, text: Str) -> Int {
  text.parse_digits(10)
    else fail mistake(line, "expected a whole number of weeks, but found {text}")
}

fn Draft.finish(self) -> Plan {
  tasks = @tasks.values()
  if tasks.is_empty() {
    fail Mistake { line: none, message: "the plan has no tasks" }
  }

  @check_weeks_fit()

  needs = tasks.map(task => task.needs.map(need => @position_of(task.line, need)))
  arranged = network.arrange(needs) catch circle {
    names = (circle.tasks + circle.tasks[..1]).map(task => tasks[task].name)
    fail mistake(tasks[circle.tasks[0]].line, "circular dependency: {names.join(" after ")}")
  }

  Plan {
    names: arranged.originals.map(task => tasks[task].name),
    durations: arranged.originals.map(task => tasks[task].durations),
    network: arranged.network,
  }
}

fn Draft.position_of(self, line: Int, name: Str) -> Int {
  @tasks.position(name) else fail mistake(line, "there's no task named {name}")
}

// No path is longer than all the tasks together, so after this no sum of weeks can overflow.
fn Draft.check_weeks_fit(self) {
  var total = 0
  for _, task in @tasks {
    total = total.checked_add(odds.highest(task.durations))
      else fail mistake(task.line, "the durations add up to more weeks than can be counted")
  }
}
