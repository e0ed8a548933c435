// Reads a plan's text, a line at a time. What takes the whole plan to check is in draft.stet.
import unicode
import ./chance { Chance, fraction_text }
import ./draft { BudgetLine, DoneLine, Draft, Mistake, SpeedupLine, TaskLine, mistake }
import ./odds { Odds }
import ./plan { Plan, Price }

pub fn parse(text: Str) -> Plan {
  var draft = Draft {}

  // `lines` drops the one U+FEFF that may start the plan.
  for index, line in text.lines() {
    check_one_line(index + 1, line)
    (content, _) = line.cut('#')
    check_visible(index + 1, content)
    if not content.is_blank() { add_line(edit draft, index + 1, content) }
  }

  draft.finish()
}

// Editors differ on whether these break a line, so there's no telling whether the text after one is
// part of a comment.
fn check_one_line(line: Int, text: Str) {
  for c in unicode.trim(text).chars {
    if c is '\r' | '\u{b}' | '\u{c}' | '\u{85}' | '\u{2028}' | '\u{2029}' {
      fail mistake(line, "a line has to end with LF or CR LF, but this one is broken by {code(c)}")
    }
  }
}

// These may stand for a space or for nothing. U+200C and U+200D are left alone, since some
// languages need them in names.
fn check_visible(line: Int, content: Str) {
  for c in content.chars {
    if c is '\u{200b}' | '\u{2060}' | '\u{feff}' {
      fail mistake(line, "this line has an invisible character, {code(c)}; retype it")
    }
  }
}

fn code(c: Char) -> Text { "U+{Int(c).hex(4).upper_ascii()}" }

// A line's first word says what kind it is.
table Kind | form: Str {
  task     | "`task NAME: DURATIONS` or `task NAME after NAME, NAME: DURATIONS`"
  speedup  | "`speedup NAME on TASK costs PRICE: DURATIONS`, with no commas in the price"
  deadline | "`deadline WEEK`"
  budget   | "`budget AMOUNT`, with no commas in the amount"
  done     | "`done TASK took WEEKS`"
}

fn add_line(edit draft: Draft, line: Int, content: Str) {
  (heading, durations) = content.cut(':')
  kind = Kind.from_name(first_word(heading)) else fail mistake(
    line,
    "expected a line that begins with task, speedup, deadline, budget or done",
  )

  words = kind.words(heading, content) else fail kind.misshapen(line)
  match words {
    ["task", name] => add_task(edit draft, line, name, [], durations)
    ["task", name, "after", _, ..] => add_task(edit draft, line, name, words[3..], durations)
    ["speedup", name, "on", task, "costs", price] =>
      add_speedup(edit draft, line, name, task, price, durations)
    ["deadline", week] if durations is none => set_deadline(edit draft, line, week)
    ["budget", amount] if durations is none => set_budget(edit draft, line, amount)
    ["done", task, "took", weeks] => add_done(edit draft, line, task, weeks)
    else => fail kind.misshapen(line)
  }
}

fn Kind.misshapen(self, line: Int) -> Mistake { mistake(line, "expected {@form}") }

// The words of a line, without its durations, or none if it may not have the comma that it has.
// This is the one place that says what a comma does in them. A comma beside a number may be a
// decimal mark or stand for a lost digit, so `,5` must never be read as 5.
fn Kind.words(self, heading: Str, content: Str) -> List<Str>? {
  match self {
    // A comma parts words, as a space does.
    :task => split_at_commas_too(heading)

    // So it does here, but the amount, which comes last, keeps its commas and is refused for them.
    :speedup | :budget => {
      var words = split_at_commas_too(heading)
      words[words.size - 1] = try unicode.words(heading).last()
      words
    }

    // No comma is allowed.
    :deadline => if heading.has(',') { none } else { unicode.words(heading) }

    // A comma or a colon stays in its word, which is then no task's name and no number.
    :done => unicode.words(content)
  }
}

fn split_at_commas_too(text: Str) -> List<Str> {
  text.split(',').list().flat_map(piece => unicode.words(piece))
}

// Commas around it don't hide a line's kind, so that a refusal can show the right form.
fn first_word(heading: Str) -> Str {
  (_, rest) = unicode.split_prefix_where(heading, c => c == ',' or c.is_space())
  unicode.split_prefix_where(rest, c => c != ',' and not c.is_space()).0
}

fn add_task(edit draft: Draft, line: Int, name: Str, needs: [Str], durations: Str?) {
  check_name(line, name)
  if draft.tasks.get(name) is some(first) {
    fail mistake(line, "task {name} is already on line {first.line}")
  }

  draft.tasks[name] = TaskLine {
    line,
    needs: needs.map(need => copy need),
    durations: parse_durations(line, durations),
  }
}

fn add_speedup(
  edit draft: Draft,
  line: Int,
  name: Str,
  task: Str,
  price_text: Str,
  durations: Str?,
) {
  check_name(line, name)
  if draft.speedups.get(name) is some(first) {
    fail mistake(line, "speedup {name} is already on line {first.line}")
  }

  price = parse_amount(line, "price", price_text)
  draft.speedups[name] = SpeedupLine {
    line,
    task,
    price,
    durations: parse_durations(line, durations),
  }
}

// `noun` is what a refusal calls the amount.
fn parse_amount(line: Int, noun: Str, text: Str) -> Price {
  amount = read_price(text)
    else fail mistake(line, "expected a {noun} such as 1200 or 99.50, but found {text}")
  if amount < 0 { fail mistake(line, "a {noun} can't be negative") }
  amount
}

// `Price.read` allows more than two places if they're zeros, but 15.000 may mean fifteen thousand.
fn read_price(text: Str) -> Price? {
  (_, after_point) = text.cut('.')
  (places, _) = unicode.split_prefix_where(after_point else "", c => c.is_digit())
  if places.size > 2 { none } else { Price.read(text) }
}

fn set_deadline(edit draft: Draft, line: Int, week: Str) {
  if draft.deadline is not none { fail mistake(line, "the plan already has a deadline") }
  draft.deadline = parse_weeks(line, week)
}

fn set_budget(edit draft: Draft, line: Int, amount: Str) {
  if draft.budget is not none { fail mistake(line, "the plan already has a budget") }
  draft.budget = BudgetLine { line, amount: parse_amount(line, "budget", amount) }
}

fn add_done(edit draft: Draft, line: Int, task: Str, weeks: Str) {
  if draft.done.get(task) is some(first) {
    fail mistake(line, "{task} is already done on line {first.line}")
  }

  draft.done[task] = DoneLine { line, weeks: parse_weeks(line, weeks) }
}

fn check_name(line: Int, name: Str) {
  if name.char_list().any(c => c.is_unsafe_to_print()) {
    fail mistake(line, "a name can't hold a control character")
  }
}

// Reads "3 25%, 4 3/4", or just "3" for a duration that's certain.
fn parse_durations(line: Int, after_colon: Str?) -> Odds<Int> {
  text =
    after_colon else fail mistake(line, "expected a colon and durations, as in `: 3 25%, 4 75%`")
  if unicode.words(text) is [weeks] { return odds.certainly(parse_weeks(line, weeks)) }

  var chances = Map<Int, Chance>()
  for item in text.split(',') {
    [weeks_text, chance_text] = unicode.words(item)
      else fail mistake(line, "expected weeks and a chance for each duration, as in `3 25%, 4 75%`")

    weeks = parse_weeks(line, weeks_text)
    if chances.has(weeks) { fail mistake(line, "the duration {weeks} is listed twice") }
    chances[weeks] = Chance.read(chance_text) else fail mistake(
      line,
      "expected a chance of at most one, such as 12.5% or 1/3, but found {chance_text}",
    )
  }

  odds.from_chances(chances) catch sum {
    fail mistake(
      line,
      "the chances total {fraction_text(sum.above, sum.below)}, but have to total exactly 1",
    )
  }
}

fn parse_weeks(line: Int, text: Str) -> Int {
  text.parse_digits(10)
    else fail mistake(line, "expected a whole number of weeks, but found {text}")
}
