// A slow, plain reading of the spec: try every combination of durations, and measure every path.
// It calls nothing of the program's.
import random

// A task's durations, each with a weight, and the weeks that it took if it's done.
pub data Task { needs: List<Int>, durations: List<(Int, Int)>, took: Int? = none }

// A random project. Its durations are few and small, so that paths often tie.
pub fn random_project(seed: u64) -> List<Task> {
  var rng = random.new(seed), tasks = List<Task>()
  density = 15 + rng.below(50)
  spread = 1 + rng.below(4)
  for task in 0..1 + rng.below(8) {
    var needs = List<Int>()
    for earlier in 0..task {
      if rng.below(100) < density { needs.push(earlier) }
    }

    tasks.push(Task { needs, durations: random_durations(edit rng, spread) })
  }

  tasks
}

pub fn random_durations(edit rng: random.Rng, spread: Int) -> List<(Int, Int)> {
  var durations = List<(Int, Int)>(), weeks = rng.below(spread)
  for _ in 0..1 + rng.below(3) {
    durations.push((weeks, 1 + rng.below(3)))
    weeks += 1 + rng.below(spread)
  }

  rng.shuffle(edit durations)
  durations
}

// Marks a task as done with a chance of `thirds` in three, if all that it needs are done.
pub fn mark_some_done(edit tasks: List<Task>, thirds: Int, most_weeks: Int, edit rng: random.Rng) {
  for task in 0..tasks.size {
    is_ready = tasks[task].needs.all(need => tasks[need].took is not none)
    if is_ready and rng.below(3) < thirds { tasks[task].took = rng.below(most_weeks + 1) }
  }
}

pub const five_task_networks = 1 << 10

// Each bit of `links` says whether one of five tasks needs one before it.
pub fn five_task_project(links: Int, shortest: Int) -> List<Task> {
  var tasks = List<Task>(), bits = links
  for task in 0..5 {
    var needs = List<Int>()
    for earlier in 0..task {
      if bits % 2 == 1 { needs.push(earlier) }
      bits /= 2
    }

    tasks.push(Task { needs, durations: [(shortest, 1), (shortest + 1, 1 + task)] })
  }

  tasks
}

pub fn durations_text(durations: [(Int, Int)]) -> Text {
  total = durations.sum(((_, weight)) => weight)
  durations.map(((weeks, weight)) => "{weeks} {weight}/{total}").join(", ")
}

pub fn plan_text(tasks: [Task]) -> Text {
  var text = ""
  for number, task in tasks {
    needs = task.needs.map(need => "t{need}").join(", ")
    after = if needs.is_empty() { "" } else { " after {needs}" }
    text.add("task t{number}{after}: {durations_text(task.durations)}\n")
  }

  text
}

// The number of the task that `plan_text` gave this name, such as 3 for `t3`.
pub fn number_of(name: Str) -> Int {
  name.trim_prefix("t").to_int() else panic("it's the model's name")
}

pub fn done_lines(tasks: [Task]) -> List<Text> {
  var lines = List<Text>()
  for number, task in tasks {
    if task.took is some(weeks) { lines.push("done t{number} took {weeks}") }
  }

  lines
}

// How the project goes, with every task's duration chosen.
data Outcome { weight: Int, finish: Int, on_longest_path: Set<Int> }

pub data Answer { outcomes: List<Outcome> }

pub fn solve(tasks: [Task]) -> Answer {
  var paths = List<List<Int>>()
  for number, task in tasks {
    longer = paths.filter(path => task.needs.has(path[path.size - 1])).map(path => path + [number])
    paths.append(longer)
    paths.push([number])
  }

  var choices: List<(List<Int>, Int)> = [([], 1)]
  for task in tasks {
    possible: List<(Int, Int)> = if task.took is some(weeks) {
      [(weeks, 1)]
    } else {
      task.durations
    }

    choices = choices.flat_map(
      ((chosen, weight)) => possible.map(((weeks, share)) => (chosen + [weeks], weight * share))
    )
  }

  Answer { outcomes: choices.map(((weeks, weight)) => outcome_of(paths, weeks, weight)) }
}

fn outcome_of(paths: [List<Int>], weeks: [Int], weight: Int) -> Outcome {
  finish = paths.map(path => path.sum(task => weeks[task])).max() else panic("there's a task")
  longest = paths.filter(path => path.sum(task => weeks[task]) == finish)
  Outcome { weight, finish, on_longest_path: Set.of(longest.flat_map(path => path)) }
}

pub fn Answer.total(self) -> Int { @outcomes.sum(outcome => outcome.weight) }

pub fn Answer.ways_by(self, week: Int) -> Int {
  @outcomes.sum(outcome => if outcome.finish <= week { outcome.weight } else { 0 })
}

pub fn Answer.chance_by(self, week: Int) -> Text { fraction(@ways_by(week), @total()) }

pub fn Answer.critical_ways(self, task: Int) -> Int {
  @outcomes.sum(outcome => if outcome.on_longest_path.has(task) { outcome.weight } else { 0 })
}

pub fn Answer.latest(self) -> Int {
  @outcomes.map(outcome => outcome.finish).max() else panic("there's an outcome")
}

pub fn fraction(above: Int, below: Int) -> Text {
  common = above.abs().gcd(below)
  if common == below { "{above / common}" } else { "{above / common}/{below / common}" }
}

// Rounds half up to two places, but never to 0% or 100%.
pub fn percent(above: Int, below: Int) -> Text {
  if above == 0 { return "0%" }
  if above == below { return "100%" }
  scaled = i128(above) * 10_000
  hundredths = Int(scaled / below) + if 2 * (scaled % below) >= below { 1 } else { 0 }
  if hundredths == 0 { return "<0.01%" }
  if hundredths == 10_000 { return ">99.99%" }
  "{hundredths / 100}.{hundredths / 10 % 10}{hundredths % 10}%"
}
