import ./odds

// Takes each speedup's task and price.
fn offers(listed: [(Int, Price)]) -> List<Speedup> {
  listed.map(((task, price)) => Speedup { name: "s", task, price, durations: odds.certainly(1) })
}

fn sets(listed: [(Int, Price)], budget: Price) -> List<List<Int>>? {
  (try fitting(offers(listed), budget)).map(package => package.speedups).sorted()
}

test "a package fits to the cent, and has one speedup at most for each task" {
  listed: List<(Int, Price)> = [(0, 0.10), (1, 0.20), (0, 0)]
  expect try sets(listed, 0.30) == [[], [0], [0, 1], [1], [1, 2], [2]]
  expect try sets(listed, 0.29) == [[], [0], [1], [1, 2], [2]]
  expect try sets(listed, 0) == [[], [2]]
  expect try sets([], 5) == [[]]
}

test "a sum that's too large to hold doesn't fit" {
  most = Price.units(Int.max_value())
  expect try sets([(0, most), (1, most), (2, 0.01), (3, 0)], most)
    == [[], [0], [0, 3], [1], [1, 3], [2], [2, 3], [3]]
}

test "4,096 packages may fit, counting the empty one, but no more" {
  // The speedups are for different tasks, or all for one.
  for count, tasks in Map.of_pairs([(12, 12), (4095, 1)]) {
    var listed: List<(Int, Price)> = List.filled_by(count, at => (at % tasks, Price.units(100)))
    listed.push((0, 12.01))
    expect sets(listed, 12)?.size == 4096
    listed.push((0, 12))
    expect sets(listed, 12) is none
  }
}
