import random
import ./model
import ./modeled { Modeled }
import ./plan { Plan }

// Puts each task in one of up to four groups, unless it's drawn as a hub or would link two of them.
// Tasks that are done link nothing.
fn any_grouping(project: Plan, is_done: [Bool], edit rng: random.Rng) -> Grouping {
  var groups = List.filled(1 + rng.below(4), List<Int>()), hubs = List<Int>()
  for task, needs in project.network.needs {
    number = rng.below(groups.size)
    fits = needs.all(need => is_done[need] or hubs.has(need) or groups[number].has(need))
    if fits and rng.below(6) > 0 { groups[number].push(task) } else { hubs.push(task) }
  }

  for edit group in groups { rng.shuffle(edit group) }
  rng.shuffle(edit hubs)
  Grouping(project.network, groups, hubs)
}

fn try_any_grouping(take planned: List<model.Task>, seed: u64) {
  var tasks = planned, rng = random.new(seed)
  model.mark_some_done(edit tasks, thirds: 1, most_weeks: 2, edit rng)

  modeled = Modeled(tasks)
  is_done = modeled.numbers.map(number => tasks[number].took is not none)
  grouping = any_grouping(modeled.project, is_done, edit rng)
  durations = modeled.project.durations
  modeled.expect_forecast(grouping.finish(durations), grouping.criticality(durations))
}

test "however a random project is grouped, it goes as the model says" (seed: u64) {
  try_any_grouping(model.random_project(seed), ~seed)
}

test "so does every network of five tasks" {
  for links in 0..model.five_task_networks {
    for shortest in [0, 1] {
      try_any_grouping(model.five_task_project(links, shortest), u64(2 * links + shortest))
    }
  }
}
