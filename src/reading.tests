// Why a plan is refused, after the number of the line at fault, or else "accepted".
pub fn refusal(text: Str) -> Text {
  _ = parse(text) catch e {
    return if e.line is some(line) { "{line}: {e.message}" } else { e.message }
  }

  "accepted"
}

test "tasks are read in any order, among comments and blank lines" {
  plan = parse(
    "\u{feff}# A bridge\r\ntask open after piers,déck: 0\r\n\r\n task piers : 3 25%, 4 3/4, 9 0% # wet\ntask déck: 2"
  )
  expect plan.names == ["piers", "déck", "open"]
  expect plan.network.needs == [[], [], [0, 1]]
  expect plan.durations.map(each => each.ways.keys()) == [[3, 4], [2], [0]]
  expect odds.chance_by(plan.durations[0], 3).fraction() == "1/4"
}

test "a comment can't swallow the lines after a lone CR" {
  expect refusal("task a: 1 # first\rtask b after a: 9\rdeadline 3\r")
    == "1: a line has to end with LF or CR LF, but this one is broken by U+000D"
}

// What an editor may show as the end of a line. Only those with an LF end one here.
table Ending          | text: Str {
  lf                  | "\n"
  cr_lf               | "\r\n"
  converted_twice     | "\r\r\n"
  new_page            | "\n\u{c}"
  cr                  | "\r"
  vertical_tab        | "\u{b}"
  form_feed           | "\u{c}"
  next_line           | "\u{85}"
  line_separator      | "\u{2028}"
  paragraph_separator | "\u{2029}"
}

data Line { has_task: Bool, has_comment: Bool, ending: Ending }
type Lines = List<Line> where it.size <= 4

test "however lines end, every task counts or the plan is refused at the odd ending" (
  lines: Lines,
) {
  var text = "", names = List<Text>(), first_odd: Int? = none
  for at, line in lines {
    if line.has_task {
      text.add("task t{at}: 1")
      names.push("t{at}")
    }

    if line.has_comment or not line.has_task { text.add(" # a note") }
    text.add(line.ending.text)
    if first_odd is none and not line.ending.text.has('\n') { first_odd = at + 1 }
  }

  text.add("task last: 1")
  names.push("last")
  if first_odd is some(line) {
    expect refusal(text).starts_with("{line}: a line has to end with LF or CR LF")
  } else {
    expect parse(text).names == names
  }
}

test "no-break spaces don't turn a task's needs into part of its name" {
  plan = parse("task a: 5\ntask b\u{a0}after\u{a0}a: 5")
  expect plan.names == ["a", "b"]
  expect plan.network.needs == [[], [0]]
}

test "any kind of space parts words, wherever it is" {
  text = """
    task a : 5
    task b after a : 1 50%, 2 1/2
    deadline 6
    speedup s on a costs 10 : 4
    """
  space = each("\t", "\u{a0}", "\u{2009}", "\u{202f}", "\u{3000}")
  expect parse(text.replace(" ", space)) == parse(text)
}

table Invisible    | text: Str  | code: Str {
  zero_width_space | "\u{200b}" | "U+200B"
  word_joiner      | "\u{2060}" | "U+2060"
  byte_order_mark  | "\u{feff}" | "U+FEFF"
}

const every_kind_of_line = """
  task a: 5 # first

  task b after a: 1 50%, 2 1/2
  # a note
  deadline 6
  speedup s on b costs 10: 1
  budget 10
  done a took 4
  """

test "wherever invisible characters are, the plan is read as it looks or refused at the first" {
  var pasted: List<Invisible> = [each(Invisible.all)]
  if each(false, true) { pasted.push(each(Invisible.all)) }
  for at in 0..=every_kind_of_line.size {
    (before, after) = (every_kind_of_line[..at], every_kind_of_line[at..])
    line = before.count("\n") + 1
    is_in_comment = (try before.split('\n').last()).has('#')
    text = before + pasted.map(mark => mark.text).join("") + after
    seen = if at == 0 and pasted[0] is :byte_order_mark { pasted[1..] } else { pasted[..] }
    if not is_in_comment and seen.first() is some(mark) {
      expect refusal(text) == "{line}: this line has an invisible character, {mark.code}; retype it"
    } else {
      expect parse(text) == parse(every_kind_of_line)
    }
  }
}

test "joiners may be in names, and names that only look alike are different" {
  names: List<Text> = ["ab", "a\u{200c}b", "a\u{200d}b", "caf\u{e9}", "cafe\u{301}"]
  expect parse(names.map(name => "task {name}: 1").join("\n")).names == names
}

test "a task's chances have to total exactly one" {
  expect refusal("task a: 1 33.3%, 2 33.3%, 3 33.3%")
    == "1: the chances total 999/1000, but have to total exactly 1"
  expect refusal("task a: 1 60%, 2 60%") == "1: the chances total 6/5, but have to total exactly 1"
  expect refusal("task a: 1 0%") == "1: the chances total 0, but have to total exactly 1"
  expect refusal("task a: 1 1/3, 2 1/3, 3 1/3") == "accepted"
}

test "other mistakes in tasks" {
  expect refusal(each("", "# nothing\n")) == "the plan has no tasks"
  expect refusal("task a: 1\ntask a: 2") == "2: task a is already on line 1"
  expect refusal("task a after b: 1") == "1: there's no task named b"
  expect refusal("task a\u{1b}: 1") == "1: a name can't hold a control character"
  expect refusal(each("task: 1", "task a b: 1", "task a after: 1"))
    .starts_with("1: expected `task NAME")
  expect refusal(": 1")
    == "1: expected a line that begins with task, speedup, deadline, budget or done"
  expect refusal("task a").starts_with("1: expected a colon and durations")
  expect refusal(each("task a:", "task a: 1, 2", "task a: 1 100%,"))
    .starts_with("1: expected weeks and a chance")
  expect refusal("task a: 1.5") == "1: expected a whole number of weeks, but found 1.5"
  expect refusal("task a: -1 100%") == "1: expected a whole number of weeks, but found -1"
  expect refusal("task a: 1 50%, 1 50%") == "1: the duration 1 is listed twice"
  expect refusal("task a: 1 50, 2 50")
    == "1: expected a chance of at most one, such as 12.5% or 1/3, but found 50"
  expect refusal("task a: 9223372036854775807\ntask b: 1")
    == "2: the durations add up to more weeks than can be counted"
}

test "mistakes in deadlines and speedups" {
  start = "task a: 2\ndeadline 1\n"
  expect refusal(start + "milestone a")
    == "3: expected a line that begins with task, speedup, deadline, budget or done"
  expect refusal(start + "deadline 1") == "3: the plan already has a deadline"
  expect refusal(each("deadline", "deadline: 3", "deadline 3: 4", "deadline 1,000"))
    == "1: expected `deadline WEEK`"
  expect refusal("deadline soon") == "1: expected a whole number of weeks, but found soon"
  expect refusal("task a: 2\nspeedup s on a costs 1: 1")
    == "2: a speedup needs a `deadline WEEK` line to be judged by"
  expect refusal(start + "speedup s on b costs 1: 1") == "3: there's no task named b"
  expect refusal(start + "speedup s on a costs 1,000: 1").starts_with("3: expected `speedup NAME")
  expect refusal(start + "speedup s on a costs -1: 1") == "3: a price can't be negative"
  expect refusal(start + "speedup s on a costs 1.001: 1")
    == "3: expected a price such as 1200 or 99.50, but found 1.001"
  expect refusal(start + "speedup s on a costs 1: 1 50%")
    == "3: the chances total 1/2, but have to total exactly 1"
  expect refusal(start + "speedup s on a costs 1: 1\nspeedup s on a costs 2: 0")
    == "4: speedup s is already on line 3"
  expect refusal(start + "speedup s on a costs 1: 9223372036854775807")
    == "3: the durations add up to more weeks than can be counted"
}

test "commas part words in a task's line, and before an amount" {
  plain = "task a: 1\ntask b after a: 1\nspeedup s on a costs 5: 0\nbudget 5\ndeadline 1"
  (from, to) = each(
    ("task b after a:", ",task,b,after,,a,:"),
    ("speedup s on a costs", ", speedup,s ,on, a costs,"),
    ("costs 5", "costs , 5"),
    ("budget 5", ",budget , 5"),
  )
  expect parse(plain.replace(from, to)) == parse(plain)
}

test "a comma that touches an amount, or follows it, gets the line refused" {
  (rest, found) = each((" ,5", ",5"), (" 5,", "5,"), (" 5 ,", ","))
  expect refusal("budget{rest}") == "1: expected a budget such as 1200 or 99.50, but found {found}"
  expect refusal("speedup s on a costs{rest}: 1")
    == "1: expected a price such as 1200 or 99.50, but found {found}"
  expect refusal("budget,5") == "1: expected a budget such as 1200 or 99.50, but found budget,5"
}

test "a deadline or a done line is refused with a comma anywhere" {
  expect refusal(each(",deadline 5", "deadline , 5", "deadline 5,"))
    == "1: expected `deadline WEEK`"
  expect refusal(each(",done a took 1", "done,a took 1", "done a took , 1"))
    == "1: expected `done TASK took WEEKS`"
  expect refusal("task a: 1\ndone a, took 1") == "2: there's no task named a,"
}

test "a price with a European separator isn't read as some other amount" {
  price = each("15.000", ",50")
  expect refusal("task a: 5\ndeadline 4\nspeedup s on a costs {price}: 4")
    == "3: expected a price such as 1200 or 99.50, but found {price}"
}

type Digits = List<Digit> where it.size <= 4
type Digit = Int where 0 <= it <= 9

test "a price is read as written if it has a point and up to two places, and else refused" (
  whole: u32?,
  places: Digits,
) {
  (before, mark) = (whole.map(units => "{units}") else "", each(".", ","))
  after = places.map(digit => "{digit}").join("")
  text = "task a: 5\ndeadline 4\nspeedup s on a costs {before}{mark}{after}: 4"
  if mark == "." and places.size <= 2 and before + after != "" {
    expect "{parse(text).speedups[0].price}" == "{whole else 0}.{after.pad_end(2, '0')}"
  } else {
    expect refusal(text).starts_with("3: expected ")
  }
}

test "a budget may be on any line, or left out" {
  var lines: List<Text> = ["task a: 2", "deadline 1", "speedup s on a costs 5: 1"]
  expect parse(lines.join("\n")).budget is none
  lines.insert(each(0..=3), "budget\u{a0}99.5 # this year's")
  expect parse(lines.join("\n")).budget == 99.50
}

test "mistakes in budgets" {
  start = "task a: 2\ndeadline 1\n"
  expect refusal(start + "budget 5\nbudget 5") == "4: the plan already has a budget"
  expect refusal(start + "budget -1") == "3: a budget can't be negative"
  expect refusal(start + "budget 15.000")
    == "3: expected a budget such as 1200 or 99.50, but found 15.000"
  expect refusal(start + each("budget", "budget: 5", "budget 5: 1", "budget 1,000", "budget 1 000"))
    == "3: expected `budget AMOUNT`, with no commas in the amount"
  expect refusal("task a: 2\n{each("", "speedup s on a costs 1: 1")}\nbudget 5")
    == "3: a budget needs a `deadline WEEK` line to judge its packages by"
}

table Piece | text: Str {
  zero      | "0"
  five      | "5"
  point     | "."
  comma     | ","
  plus      | "+"
  minus     | "-"
  exponent  | "e"
  space     | " "
  huge      | "92233720368547758"
}

type Pieces = List<Piece> where it.size <= 5

test "a budget is read or refused just as a price is" (pieces: Pieces) {
  amount = pieces.map(piece => piece.text).join("")
  start = "task a: 2\ndeadline 1\n"
  priced = parse("{start}speedup s on a costs {amount}: 1") catch _ {
    expect refusal("{start}budget {amount}").starts_with("3: ")
    return
  }

  expect parse("{start}budget {amount}").budget == priced.speedups[0].price
}

test "a deadline is read as written if it's just digits, and else refused" (pieces: Pieces) {
  (before, between) = (each("", ",", ", "), each(" ", ",", ", "))
  week = pieces.map(piece => piece.text).join("")
  text = "task a: 2\n{before}deadline{between}{week} # at the latest, please"
  if before == "" and between == " " and week.trim().parse_digits(10) is some(number) {
    expect parse(text).deadline == number
  } else {
    expect refusal(text).starts_with("2: expected ")
  }
}

test "a task that's done has just the weeks that it took, wherever that's said" {
  var lines: List<Text> = ["task took after done: 1 1/2, 2 1/2", "task done: 1 1/2, 2 1/2"]
  weeks = each(0, 2, 7)
  lines.insert(each(0..=2), " done\u{a0}done took {weeks} # at last: late, or not")
  plan = parse(lines.join("\n"))
  expect plan.names == ["done", "took"]
  expect plan.durations.map(own => own.ways.keys()) == [[weeks], [1, 2]]
}

test "mistakes in done lines" {
  start = "task a: 2\n"
  expect refusal(start + each("done", "done a", "done a 3", "done a took", "done a takes 3"))
    == "2: expected `done TASK took WEEKS`"
  expect refusal(start + each("done: a took 3", "done a took: 3", "done a took,3"))
    == "2: expected `done TASK took WEEKS`"
  expect refusal(start + "done b took 3") == "2: there's no task named b"
  expect refusal(start + "done a took 2\ndone a took 2") == "3: a is already done on line 2"
  expect refusal("done a took 2") == "the plan has no tasks"
}

test "a done line has one number of weeks, and nothing more" {
  rest = each("3 weeks", "3 100%", "3: 4", ", 3", "3 ,", "1 50%, 2 50%")
  expect refusal("task a: 2\ndone a took {rest}") == "2: expected `done TASK took WEEKS`"
}

test "weeks that were taken are refused in a duration's words" {
  weeks = each("2.5", "-1", "+1", ",5", "2,5", "3,", "3:", "1e3", "9223372036854775808")
  expect refusal("task a: 2\ndone a took {weeks}")
    == "2: expected a whole number of weeks, but found {weeks}"
}

test "weeks that were taken are read or refused just as a duration is" (pieces: Pieces) {
  weeks = pieces.map(piece => piece.text).join("")
  typed_over = parse("task a: {weeks}") catch _ {
    expect refusal("task a: 1\ndone a took {weeks}").starts_with("2: ")
    return
  }

  expect parse("task a: 1\ndone a took {weeks}") == typed_over
}

test "the line of a task that's done is still checked" {
  expect refusal("done a took 1\ntask a: 1 50%")
    == "2: the chances total 1/2, but have to total exactly 1"
  expect refusal("task a: 9223372036854775807\ntask b: 1\ndone a took 1")
    == "2: the durations add up to more weeks than can be counted"
}
