type Small = Int where 0 <= it < 6

// Drops tasks whose needs are all gone, until none is left or the rest are stuck.
fn has_circle(needs: [List<Int>]) -> Bool {
  var done = Set<Int>()
  for _ in needs {
    for task, earlier in needs {
      if earlier.all(need => done.has(need)) { done.add(task) }
    }
  }

  done.size < needs.size
}

test "a circle is reported just when there is one, and otherwise no link is lost" (
  links: List<(Small, Small)>,
) {
  var needs = List.filled(6, List<Int>())
  for (task, need) in links.first_items(8) { needs[task].push(need) }

  arranged = arrange(needs) catch circle {
    expect has_circle(needs)
    tasks = circle.tasks
    expect tasks.size > 0 and Set.of(tasks).size == tasks.size
    for at, task in tasks { expect needs[task].has(tasks[(at + 1) % tasks.size]) }
    return
  }

  expect not has_circle(needs)
  expect arranged.originals.sorted() == [0, 1, 2, 3, 4, 5]
  for task, earlier in arranged.network.needs {
    expect Set.of(earlier.map(need => arranged.originals[need]))
      == Set.of(needs[arranged.originals[task]])
  }
}

test "tasks that are in order keep their numbers" {
  arranged = arrange([[], [], [1, 0, 1], [1]])
  expect arranged.originals == [0, 1, 2, 3]
  expect arranged.network.needs == [[], [], [0, 1], [1]]
  expect arranged.network.followers() == [[2], [2, 3], [], []]
}
