import ./model
import ./modeled { Modeled }
import ./reading
import ./route

fn try_with_and_without_collapsing(tasks: [model.Task]) {
  modeled = Modeled(tasks)
  (network, durations) = (modeled.project.network, modeled.project.durations)
  modeled.expect_forecast(finish(network, durations), criticality(network, durations))

  // Splitting into cases has to be right by itself too, since few small networks have a large core.
  weeks = cases.finish(network, durations, never_give_up)
  ways = critical.in_network(network, durations, never_give_up)
  modeled.expect_forecast(weeks, critical.chances(ways, durations))
}

test "a shared task takes the same time on both its paths" {
  // Drawing it once for each path would give 1/4.
  project = reading.parse("task a: 1 50%, 5 50%\ntask b after a: 1\ntask c after a: 1")
  expect odds.chance_by(finish(project.network, project.durations), 2).fraction() == "1/2"
}

test "tied paths are all longest, and a task on two of them counts once" {
  project =
    reading.parse("task a: 1 50%, 2 50%\ntask b: 1\ntask c after a: 1\ntask d after a, b: 1")
  expect criticality(project.network, project.durations).map(chance => chance.fraction())
    == ["1", "1/2", "1", "1"]
}

test "random projects go as the model says" (seed: u64) {
  try_with_and_without_collapsing(model.random_project(seed))
}

test "every network of five tasks goes as the model says" {
  for links in 0..model.five_task_networks {
    for shortest in [0, 1] {
      try_with_and_without_collapsing(model.five_task_project(links, shortest))
    }
  }
}

test "splitting gives up at its limit, whether the cases or their futures are too many" {
  // With its parts done, this has few cases, but any of its trials may tie.
  is_done = each(false, true)
  var text = ""
  for a in 0..9 {
    text.add("task part{a}: 2 30%, 3 50%, 5 20%\n")
    if is_done { text.add("done part{a} took 3\n") }
    for b in 0..a {
      for c in 0..b {
        text.add("task trial{a}{b}{c} after part{a}, part{b}, part{c}: 6 30%, 8 50%, 11 20%\n")
      }
    }
  }

  project = reading.parse(text)
  (network, durations) = (project.network, project.durations)
  limit = route.work(network) + 1e6
  if is_done {
    _ = cases.finish(network, durations, work => give_up_past(limit, work))
  } else {
    expect cases.finish(network, durations, work => give_up_past(limit, work)) fails TooMuchWork {}
  }

  expect critical.in_network(
    network,
    durations,
    work => give_up_past(limit, work),
  ) fails TooMuchWork {}
}
