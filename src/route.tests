import random
import ./chance { Chance }

test "separate parts are taken one at a time, however their tasks are listed" {
  parts = 10
  needs: List<List<Int>> = List.filled_by(4 * parts, task => match task / parts {
    0 | 1 => []
    2 => [task % parts]
    else => [task % parts, parts + task % parts]
  })

  coin = odds.from_chances(Map.of_pairs([(1, Chance.of(1, 2)), (2, Chance.of(1, 2))]))
  route = choose(Network { needs }, List.filled(needs.size, coin)).steps
  expect route.size == needs.size and route.all(step => step.gates.size <= 4)
}

test "a hundred separate parts of different lengths aren't opened all at once" {
  var rng = random.new(1), needs = List<List<Int>>(), durations = List<Odds<Int>>()
  for part in 0..100 {
    needs.append([[], [], [4 * part], [4 * part, 4 * part + 1]])
    for _ in 0..4 {
      weeks = 1 + rng.below(8)
      durations.push(odds.from_chances(Map.of_pairs([
        (weeks, Chance.of(1, 2)),
        (weeks + 4, Chance.of(1, 2)),
      ])))
    }
  }

  expect choose(Network { needs }, durations).steps.all(step => step.gates.size <= 5)
}

test "branches aren't all opened at once just because their first tasks are certain" {
  coin = odds.from_chances(Map.of_pairs([(1, Chance.of(1, 2)), (2, Chance.of(1, 2))]))
  var needs = List<List<Int>>(), durations = List<Odds<Int>>()
  for part in 0..30 {
    needs.append([[], [], [4 * part], [4 * part, 4 * part + 1]])
    durations.append([odds.certainly(1), odds.certainly(1), coin, coin])
  }

  expect choose(Network { needs }, durations).steps.all(step => step.gates.size <= 5)
}
