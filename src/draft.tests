import random
import ./reading { parse, refusal }

test "a circle is shown, without the tasks that only lead to it" {
  expect refusal("task a after a: 1") == "1: circular dependency: a after a"
  expect refusal("task end after a: 1\ntask a after c: 1\ntask b after a: 1\ntask c after b: 1")
    == "2: circular dependency: a after c after b after a"
}

// Their order by name isn't the order of their lines.
table Job    | label: Str {
  survey     | "survey"
  deck       | "déck"
  upper_deck | "Déck"
  piers      | "after"
  opening    | "0"
}

type Links = List<(Job, Job)> where it.size <= 8

// Whether some task waits for itself, by following every chain of links.
fn has_circle(links: [(Job, Job)]) -> Bool {
  var waits = Set.of(links)
  for between in Job.all {
    for task in Job.all {
      for need in Job.all {
        if waits.has((task, between)) and waits.has((between, need)) { waits.add((task, need)) }
      }
    }
  }

  Job.all.any(task => waits.has((task, task)))
}

test "the circle that's shown has the plan's own names and links, and its first task's line" (
  links: Links,
  seed: u64,
) {
  var lines: List<Text> = ["", "# task survey after survey: 1", "deadline 3"]
  for job in Job.all {
    needs = links.filter(((task, _)) => task == job).map(((_, need)) => need.label).join(", ")
    lines.push(
      if needs.is_empty() { "task {job.label}: 1" } else { "task {job.label} after {needs}: 1" }
    )
  }

  var rng = random.new(seed)
  rng.shuffle(edit lines)
  message = refusal(lines.join("\n"))
  if not has_circle(links) {
    expect message == "accepted"
    return
  }

  (line, rest) = message.cut_text(": circular dependency: ")
  words = (try rest).words().list()
  expect words.size >= 3 and words.size % 2 == 1 and words[0] == words[words.size - 1]
  var seen = Set<Text>()
  for at in 0..words.size - 1 by 2 {
    expect words[at + 1] == "after" and seen.add(words[at])
    expect links.any(((task, need)) => task.label == words[at] and need.label == words[at + 2])
  }

  expect lines[(try line.to_int()) - 1].starts_with("task {words[0]} after ")
}

test "a speedup stays with its task when the tasks are put in order" {
  plan =
    parse("speedup rush on b costs 99.5: 1 1/2, 2 1/2\ntask b after a: 3\ntask a: 1\ndeadline 3")
  [speedup] = plan.speedups else panic("the plan has one speedup")
  expect (speedup.name, plan.names[speedup.task], "{speedup.price}") == ("rush", "b", "99.50")
  expect (try speedup.durations).ways.keys() == [1, 2]
  expect plan.deadline == 3
}

test "a budget is refused if too many packages fit it, however many speedups there are" {
  var text = "deadline 1\nbudget AMOUNT\n"
  for n in 0..300 { text.add("task t{n}: 2\nspeedup s{n} on t{n} costs 1: 1\n") }
  expect refusal(text.replace("AMOUNT", "1.99")) == "accepted"
  expect refusal(text.replace("AMOUNT", each("2", "300")))
    == "2: more than 4,096 packages fit the budget; lower it or list fewer speedups"
}

test "weeks that were taken count toward the most that can be counted, in place of the estimate" {
  most = Int.max_value()
  expect refusal("done a took {most}\ntask a: 1\ntask b after a: 1")
    == "1: the durations add up to more weeks than can be counted"

  var lines: List<Text> = ["task a: 1", "task b: {most - 1}", "done b took 0"]
  lines.insert(each(0..=3), "done a took {most}")
  expect refusal(lines.join("\n")) == "accepted"
}

test "a task can't be done until all that it's after are, even a milestone" {
  start = "task a: 0\ntask b: 1\ntask c after b, a: 1\ndone c took 1\n"
  expect refusal(start) == "4: c is done, but it's after b, which isn't"
  expect refusal(start + "done b took 1") == "4: c is done, but it's after a, which isn't"
  expect refusal(start + "done b took 1\ndone a took 0") == "accepted"
}

test "the done line that's refused is the one whose own need isn't done" {
  expect refusal("task a: 1\ntask b after a: 1\ntask c after b: 1\ndone c took 1\ndone b took 1")
    == "5: b is done, but it's after a, which isn't"
}

test "a done line hides neither a circle nor a need that's missing" {
  circle = "task a after b: 1\ntask b after a: 1\ndone a took 1\n"
  expect refusal(circle + each("", "done b took 1")) == "1: circular dependency: a after b after a"
  expect refusal("task a after b: 1\ndone a took 1") == "1: there's no task named b"
}

test "a speedup on a task that's done is still checked, but doesn't count toward the packages" {
  expect refusal("task a: 2\ndone a took 2\ndeadline 1\nspeedup s on a costs 1: 1 50%")
    == "4: the chances total 1/2, but have to total exactly 1"

  var text = "deadline 1\nbudget 13\n"
  for n in 0..13 { text.add("task t{n}: 2\nspeedup s{n} on t{n} costs 1: 1\n") }
  expect refusal(text).starts_with("2: more than 4,096 packages fit")
  expect refusal(text + "done t0 took 2") == "accepted"
  expect refusal(text + "done t13 took 2") == "29: there's no task named t13"
}
