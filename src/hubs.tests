import random
import ./cases
import ./collapse
import ./critical
import ./model
import ./plan { Plan }
import ./reading

fn fallback_for(project: Plan) -> Fallback? {
  find(project.network, project.durations, collapse.collapse(project.network).core)
}

// Sites with one review. Some builds list every design too, which the review implies.
fn sites(count: Int, edit rng: random.Rng) -> List<Text> {
  designs = List.filled_by(count, site => "design{site}").join(", ")
  var headings = List<Text>()
  for site in 0..count {
    implied = if rng.below(4) == 0 { ", {designs}" } else { "" }
    headings.extend([
      "design{site}",
      "order{site} after design{site}",
      "build{site} after order{site}, review{implied}",
    ])
  }

  var lines: List<Text> = ["task review after {designs}: 0 1/3, 2 2/3"]
  for heading in headings {
    lines.push("task {heading}: {model.durations_text(model.random_durations(edit rng, 3))}")
  }

  rng.shuffle(edit lines)
  lines
}

test "the groups that are found give the same answers as splitting" (seed: u64) {
  var rng = random.new(seed)
  project = reading.parse(sites(5, edit rng).join("\n"))
  (network, durations) = (project.network, project.durations)
  grouping = (try fallback_for(project)).grouping
  expect grouping.finish(durations) == cases.finish(network, durations, _ => {})
  expect grouping.criticality(durations)
    == critical.chances(critical.in_network(network, durations, _ => {}), durations)
}

test "a tangle with no small groups is left to splitting, with no limit" {
  var text = "task t0: 1 50%, 2 50%\ntask t1: 1 50%, 3 50%\ntask t2: 1 50%, 4 50%\n"
  for n in 3..200 {
    text.add("task t{n} after t{n - 2}, t{n - 3}: 1 50%, 2 50%\n")
  }

  expect fallback_for(reading.parse(text)) is none
}

test "so is a plan in which a week more couldn't be counted" {
  var text = "task slow: WEEKS\n"
  for n in 0..5 {
    text.add("task a{n}: 0\ntask b{n}: 0\ntask c{n} after a{n}: 0 50%, 1 50%\n")
    text.add("task d{n} after a{n}, b{n}, slow: 0 50%, 1 50%\n")
  }

  most = Int.max_value() - 10
  expect fallback_for(reading.parse(text.replace("WEEKS", "{most}"))) is none
  project = reading.parse(text.replace("WEEKS", "{most - 1}"))
  expect (try fallback_for(project)).grouping.criticality(project.durations)[0].fraction() == "1"
}
