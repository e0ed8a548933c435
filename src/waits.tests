import ./reading

fn listed(waits: [Wait]) -> List<(Int, Int, Int)> {
  waits.map(wait => (wait.from, wait.to, wait.weeks)).sorted()
}

fn made(triples: [(Int, Int, Int)]) -> Waits {
  triples.map(((from, to, weeks)) => Wait { from, to, weeks })
}

test "only the longer of two waits between the same tasks is kept" {
  expect listed(both(made([(0, 1, 5), (0, 2, 1)]), made([(0, 2, 3), (0, 1, 4), (1, 2, 0)])))
    == [(0, 1, 5), (0, 2, 3), (1, 2, 0)]
}

test "a task is bypassed from all that it waits for to all that wait for it" {
  waits = made([(start, 1, 2), (0, 1, 0), (1, 2, 1), (1, 3, 0), (0, 3, 20)])
  expect listed(bypass(waits, 1, 10)) == [(start, 2, 13), (start, 3, 12), (0, 2, 11), (0, 3, 20)]
}

test "settled tasks link nothing, and a task that slips delays all that wait for it" {
  project = reading.parse("""
    task a: 1 50%, 2 50%
    task b after a: 2
    task c after b: 1 50%, 2 50%
    task d after a, c: 4
    done a took 3
    """)
  (network, durations) = (project.network, project.durations)
  expect settled_ends(network, durations, none) == [3, 5, none, none]
  expect listed(of(network, durations, none))
    == [(start, 2, 5), (start, 3, 3), (2, 3, 0), (3, 4, 0)]
  expect listed(of(network, durations, 1)) == [(start, 2, 6), (start, 3, 3), (2, 3, 0), (3, 4, 0)]
  expect listed(of(network, durations, 2)) == [(start, 2, 5), (start, 3, 3), (2, 3, 1), (3, 4, 0)]
}
