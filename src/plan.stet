// Reads the file in which a project office describes its project.
import unicode
import ./chance { Chance, fraction_text }
import ./network { Arranged, Circle, Network }
import ./odds { Odds, is_certain }
import ./packages { max_packages }

part proofs/plan

// A task's name and durations are at its number in the network. One that's done has just the weeks
// that it took.
pub data Plan {
  names: List<Text>,
  durations: List<Odds<Int>>,
  network: Network,
  deadline: Int?,
  speedups: List<Speedup>,
  budget: Price?,
} where names.size == network.size(), durations.size == network.size()

pub type Price = Decimal(2)

// For its price, a task gets these durations in place of its own. No price changes the past, so a
// speedup on a task that's done is too late, and they're the weeks that it took.
pub data Speedup { name: Text, task: Int, price: Price, durations: Odds<Int>, is_too_late: Bool }

// Why a plan is refused.
pub data Mistake { line: Int?, message: Text }

type TaskLine { line: Int, needs: List<Text>, durations: Odds<Int> }
type SpeedupLine { line: Int, task: Text, price: Price, durations: Odds<Int> }
type BudgetLine { line: Int, amount: Price }
type DoneLine { line: Int, weeks: Int }

// What the lines have said so far. A line may name a task that's further down.
type Draft {
  tasks: Map<Text, TaskLine> = Map(),
  speedups: Map<Text, SpeedupLine> = Map(),
  deadline: Int? = none,
  budget: BudgetLine? = none,
  done: Map<Text, DoneLine> = Map(),
}

pub fn parse(text: Str) -> Plan {
  var draft = Draft {}

  // `lines` drops the one U+FEFF that may start the plan.
  for index, line in text.lines() {
    check_one_line(index + 1, line)
    (content, _) = line.cut('#')
    check_visible(index + 1, content)
    if not content.is_blank() { draft.add_line(index + 1, content) }
  }

  draft.finish()
}

fn mistake(line: Int, message: Str) -> Mistake { Mistake { line, message } }

// Editors differ on whether these break a line, so there's no telling whether the text after one is
// part of a comment.
fn check_one_line(line: Int, text: Str) {
  for c in unicode.trim(text).chars {
    if c is '\r' | '\u{b}' | '\u{c}' | '\u{85}' | '\u{2028}' | '\u{2029}' {
      fail mistake(line, "a line has to end with LF or CR LF, but this one is broken by {code(c)}")
    }
  }
}

// These may stand for a space or for nothing. U+200C and U+200D are left alone, since some
// languages need them in names.
fn check_visible(line: Int, content: Str) {
  for c in content.chars {
    if c is '\u{200b}' | '\u{2060}' | '\u{feff}' {
      fail mistake(line, "this line has an invisible character, {code(c)}; retype it")
    }
  }
}

fn code(c: Char) -> Text { "U+{Int(c).hex(4).upper_ascii()}" }

fn Draft.add_line(edit self, line: Int, content: Str) {
  (heading, durations) = content.cut(':')
  words = unicode.words(heading.replace(",", " ")).map(word => copy word)
  match words {
    ["task", name] => @add_task(line, name, [], durations)
    ["task", name, "after", _, ..] => @add_task(line, name, words[3..], durations)
    ["speedup", name, "on", task, "costs", _] =>
      @add_speedup(line, name, task, amount_in(heading), durations)
    ["deadline", week] if durations is none and not heading.has(',') => @set_deadline(line, week)
    ["budget", _] if durations is none => @set_budget(line, amount_in(heading))
    ["done", ..] => @add_done(line, content)
    else => fail mistake(line, "expected {expected_form(words.first() else "")}")
  }
}

// A heading's last word, with its commas, since one in an amount may be a decimal mark.
fn amount_in(heading: Str) -> Str {
  unicode.words(heading).last() else panic("the heading has words")
}

table expected_form(first_word: Str) -> Str {
  "task"     => "`task NAME: DURATIONS` or `task NAME after NAME, NAME: DURATIONS`"
  "speedup"  => "`speedup NAME on TASK costs PRICE: DURATIONS`, with no commas in the price"
  "deadline" => "`deadline WEEK`"
  "budget"   => "`budget AMOUNT`, with no commas in the amount"
  "done"     => "`done TASK took WEEKS`"
  else       => "a line that begins with task, speedup, deadline, budget or done"
}

fn Draft.add_task(edit self, line: Int, name: Str, needs: [Text], durations: Str?) {
  check_name(line, name)
  if @tasks.get(name) is some(first) {
    fail mistake(line, "task {name} is already on line {first.line}")
  }

  @tasks[name] = TaskLine { line, needs, durations: parse_durations(line, durations) }
}

fn Draft.add_speedup(edit self, line: Int, name: Str, task: Str, price_text: Str, durations: Str?) {
  check_name(line, name)
  if @speedups.get(name) is some(first) {
    fail mistake(line, "speedup {name} is already on line {first.line}")
  }

  price = parse_amount(line, "price", price_text)
  @speedups[name] = SpeedupLine { line, task, price, durations: parse_durations(line, durations) }
}

// `noun` is what a refusal calls the amount.
fn parse_amount(line: Int, noun: Str, text: Str) -> Price {
  amount = read_price(text)
    else fail mistake(line, "expected a {noun} such as 1200 or 99.50, but found {text}")
  if amount < 0 { fail mistake(line, "a {noun} can't be negative") }
  amount
}

// `Price.read` allows more than two places if they're zeros, but 15.000 may mean fifteen thousand.
fn read_price(text: Str) -> Price? {
  (_, after_point) = text.cut('.')
  (places, _) = unicode.split_prefix_where(after_point else "", c => c.is_digit())
  if places.size > 2 { none } else { Price.read(text) }
}

fn Draft.set_deadline(edit self, line: Int, week: Str) {
  if @deadline is not none { fail mistake(line, "the plan already has a deadline") }
  @deadline = parse_weeks(line, week)
}

fn Draft.set_budget(edit self, line: Int, amount: Str) {
  if @budget is not none { fail mistake(line, "the plan already has a budget") }
  @budget = BudgetLine { line, amount: parse_amount(line, "budget", amount) }
}

// This takes the words with their commas, so that `took ,5` isn't read as five weeks.
fn Draft.add_done(edit self, line: Int, content: Str) {
  ["done", task, "took", weeks] =
    unicode.words(content) else fail mistake(line, "expected {expected_form("done")}")
  if @done.get(task) is some(first) {
    fail mistake(line, "{task} is already done on line {first.line}")
  }

  @done[task] = DoneLine { line, weeks: parse_weeks(line, weeks) }
}

fn check_name(line: Int, name: Str) {
  if name.char_list().any(c => c.is_unsafe_to_print()) {
    fail mistake(line, "a name can't hold a control character")
  }
}

// Reads "3 25%, 4 3/4", or just "3" for a duration that's certain.
fn parse_durations(line: Int, after_colon: Str?) -> Odds<Int> {
  text =
    after_colon else fail mistake(line, "expected a colon and durations, as in `: 3 25%, 4 75%`")
  if unicode.words(text) is [weeks] { return odds.certainly(parse_weeks(line, weeks)) }

  var chances = Map<Int, Chance>()
  for item in text.split(',') {
    [weeks_text, chance_text] = unicode.words(item)
      else fail mistake(line, "expected weeks and a chance for each duration, as in `3 25%, 4 75%`")

    weeks = parse_weeks(line, weeks_text)
    if chances.has(weeks) { fail mistake(line, "the duration {weeks} is listed twice") }
    chances[weeks] = Chance.read(chance_text) else fail mistake(
      line,
      "expected a chance of at most one, such as 12.5% or 1/3, but found {chance_text}",
    )
  }

  odds.from_chances(chances) catch sum {
    fail mistake(
      line,
      "the chances total {fraction_text(sum.above, sum.below)}, but have to total exactly 1",
    )
  }
}

fn parse_weeks(line: Int, text: Str) -> Int {
  text.parse_digits(10)
    else fail mistake(line, "expected a whole number of weeks, but found {text}")
}

fn Draft.finish(self) -> Plan {
  claim if succeeds {
    @has_tasks_of(result) and @has_speedups_of(result) and result.deadline == @deadline
  }

  claim if succeeds { result.budget == @budget?.amount }
  claim if succeeds { @are_done_in_order() }

  // No purchase can change a task that's over.
  claim if succeeds {
    every speedup in result.speedups {
      if @done.has(result.names[speedup.task]) {
        identical(speedup.durations, result.durations[speedup.task])
      }
    }
  }

  if @tasks.is_empty() {
    fail Mistake { line: none, message: "the plan has no tasks" }
  }

  if @deadline is none and @budget is some(budget) {
    fail mistake(budget.line, "a budget needs a `deadline WEEK` line to judge its packages by")
  }

  if @deadline is none and not @speedups.is_empty() {
    fail mistake(
      @speedups.value_at(0).line,
      "a speedup needs a `deadline WEEK` line to be judged by",
    )
  }

  @check_weeks_fit()

  needs = @numbered_needs()
  arranged = network.arrange(needs) catch circle {
    names = @names_around(circle, proof_only(needs))
    fail mistake(@tasks[names[0]].line, "circular dependency: {names.join(" after ")}")
  }

  @check_done_in_order()

  names = arranged.originals.map(task => copy @tasks.key_at(task))
  speedups = @speedups.entry_list().map(offer => @speedup(offer.key, offer.value, arranged))
  if @budget is some(budget) { check_few_packages_fit(budget, speedups) }

  spec in_order = arranged
  plan = Plan {
    names,
    durations: arranged.originals.map(
      task => @known_durations(@tasks.key_at(task), @tasks.value_at(task).durations)
    ),
    network: arranged.network,
    deadline: @deadline,
    speedups,
    budget: @budget?.amount,
  }

  proof tasks_are_kept(self, needs, in_order, plan)
  plan
}

// Whether a plan has each task once, with the durations that are known for it, and just the needs
// that its line gives.
spec fn Draft.has_tasks_of(self, plan: Plan) -> Bool {
  plan.names.size == @tasks.size
    and (every name, _ in @tasks { plan.names.has(name) })
    and every task, name in plan.names {
      @tasks.get(name) is some(written)
        and @are_known(name, written.durations, plan.durations[task])
        and (every need in plan.network.needs[task] { written.needs.has(plan.names[need]) })
        and every other in written.needs {
          any need in plan.network.needs[task] { plan.names[need] == other }
        }
    }
}

// Whether it has the speedups as they were listed, each on the task that its line names.
spec fn Draft.has_speedups_of(self, plan: Plan) -> Bool {
  plan.speedups.size == @speedups.size and every at, speedup in plan.speedups {
    written = @speedups.entry_list()[at]
    speedup.name == written.key
      and speedup.price == written.value.price
      and @are_known(written.value.task, written.value.durations, speedup.durations)
      and speedup.is_too_late == @done.has(written.value.task)
      and plan.names.get(speedup.task) == written.value.task
  }
}

// Whether `durations` are just the weeks that the task took if it's done, and else the estimate.
spec fn Draft.are_known(self, task: Str, estimate: Odds<Int>, durations: Odds<Int>) -> Bool {
  done = @done.get(task) else return identical(durations, estimate)
  is_certain(durations, done.weeks)
}

// Whether each `done` line names a task, and all that it's after are done too.
spec fn Draft.are_done_in_order(self) -> Bool {
  every name, _ in @done {
    @tasks.get(name) is some(written) and every need in written.needs { @done.has(need) }
  }
}

fn Draft.check_done_in_order(self) {
  claim succeeds == @are_done_in_order()

  for name, done in @done {
    for need in @task_named(done.line, name).needs {
      if not @done.has(need) {
        fail mistake(done.line, "{name} is done, but it's after {need}, which isn't")
      }
    }
  }
}

// Once a task is done, what it took replaces any estimate for it, its own or a speedup's.
fn Draft.known_durations(self, task: Str, estimate: Odds<Int>) -> Odds<Int> {
  claim @are_known(task, estimate, result)

  if @done.get(task) is some(done) { odds.certainly(done.weeks) } else { estimate }
}

// Each task's needs, by where they're listed.
fn Draft.numbered_needs(self) -> List<List<Int>> {
  claim if succeeds { @are_numbered(result) }

  @tasks.values().map(task => @positions_of(task))
}

fn Draft.positions_of(self, task: TaskLine) -> List<Int> {
  claim if succeeds { @are_positions(task.needs, result) }

  task.needs.map(need => @position_of(task.line, need))
}

// The names in a circle, with the first again at the end.
fn Draft.names_around(self, circle: Circle, needs: ProofOnly<List<List<Int>>>) -> List<Text> {
  proved require @are_numbered(needs) and circle.is_in(needs)
  claim result.size >= 2 and result[0] == result[result.size - 1]
  claim every at in 1..result.size {
    @tasks.get(result[at - 1]) is some(written) and written.needs.has(result[at])
  }

  around = circle.tasks + circle.tasks[..1]
  prove every at in 1..around.size {
    0 <= around[at - 1] < needs.size and needs[around[at - 1]].has(around[at])
  }

  around.map(task => copy @tasks.key_at(task))
}

fn Draft.speedup(self, name: Str, offer: SpeedupLine, arranged: Arranged) -> Speedup {
  claim if succeeds {
    result.name == name
      and result.price == offer.price
      and @are_known(offer.task, offer.durations, result.durations)
      and result.is_too_late == @done.has(offer.task)
      and arranged.originals.get(result.task) is some(position)
      and @is_position(offer.task, position)
  }

  task = arranged.originals.find(@position_of(offer.line, offer.task))
    else panic("every task is arranged")
  durations = @known_durations(offer.task, offer.durations)
  Speedup { name, task, price: offer.price, durations, is_too_late: @done.has(offer.task) }
}

fn Draft.position_of(self, line: Int, name: Str) -> Int {
  claim if succeeds { @is_position(name, result) }

  @tasks.position(name) else fail mistake(line, "there's no task named {name}")
}

fn Draft.task_named(self, line: Int, name: Str) -> read TaskLine {
  @tasks.value_at(@position_of(line, name))
}

fn check_few_packages_fit(budget: BudgetLine, speedups: [Speedup]) {
  if packages.fitting(speedups, budget.amount) is none {
    fail mistake(
      budget.line,
      "more than {max_packages.with_commas()} packages fit the budget; lower it or list fewer speedups",
    )
  }
}

// No path is longer than all the tasks and speedups together, so after this no sum of weeks can
// overflow.
fn Draft.check_weeks_fit(self) {
  var total = 0
  for _, task in @tasks { total = plus_longest(total, task.line, task.durations) }
  for _, speedup in @speedups { total = plus_longest(total, speedup.line, speedup.durations) }

  // All the spent estimates come off first, so that the order of the `done` lines doesn't matter.
  for name, done in @done {
    total -= odds.highest(@task_named(done.line, name).durations)
  }

  for _, done in @done {
    total = plus_longest(total, done.line, odds.certainly(done.weeks))
  }
}

fn plus_longest(total: Int, line: Int, durations: Odds<Int>) -> Int {
  total.checked_add(odds.highest(durations))
    else fail mistake(line, "the durations add up to more weeks than can be counted")
}
