import random
import ./model
import ./plan { Plan }
import ./reading

// Puts each task in one of up to four groups, unless it's drawn as a hub or would link two of them.
// Tasks that are done link nothing.
fn any_grouping(project: Plan, is_done: [Bool], edit rng: random.Rng) -> Grouping {
  var groups = List.filled(1 + rng.below(4), List<Int>()), hubs = List<Int>()
  for task, needs in project.network.needs {
    number = rng.below(groups.size)
    fits = needs.all(need => is_done[need] or hubs.has(need) or groups[number].has(need))
    if fits and rng.below(6) > 0 { groups[number].push(task) } else { hubs.push(task) }
  }

  for edit group in groups { rng.shuffle(edit group) }
  rng.shuffle(edit hubs)
  Grouping(project.network, groups, hubs)
}

fn expect_as_modeled(take planned: List<model.Task>, seed: u64) {
  var tasks = planned, rng = random.new(seed)
  for task in 0..tasks.size {
    is_ready = tasks[task].needs.all(need => tasks[need].took is not none)
    if is_ready and rng.below(3) == 0 { tasks[task].took = rng.below(3) }
  }

  project = reading.parse(model.plan_text(tasks) + model.done_lines(tasks).join("\n"))
  numbers =
    project.names.map(name => name.trim_prefix("t").to_int() else panic("it's the model's name"))
  grouping = any_grouping(project, numbers.map(number => tasks[number].took is not none), edit rng)
  answer = model.solve(tasks)

  weeks = grouping.finish(project.durations)
  for week in -1..=answer.latest() {
    expect odds.chance_by(weeks, week).fraction() == answer.chance_by(week)
  }

  expect grouping.criticality(project.durations).map(chance => chance.fraction())
    == numbers.map(number => model.fraction(answer.critical_ways(number), answer.total()))
}

test "however a random project is grouped, it goes as the model says" (seed: u64) {
  expect_as_modeled(model.random_project(seed), ~seed)
}

test "so does every network of five tasks" {
  for links in 0..model.five_task_networks {
    for shortest in [0, 1] {
      expect_as_modeled(model.five_task_project(links, shortest), u64(2 * links + shortest))
    }
  }
}
