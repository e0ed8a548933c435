fn die(sides: u64) -> Odds<Int> {
  var chances = Map<Int, Chance>()
  for face in 1..=Int(sides) { chances[face] = Chance.of(1, sides) }
  from_chances(chances)
}

test "the sum and the higher of two dice" {
  expect chance_by(combine(die(6), die(6), (a, b) => a + b), 7).fraction() == "7/12"
  expect chance_by(combine(die(6), die(6), max), 3).fraction() == "1/4"
  expect chance_by(combine(die(6), certainly(4), max), 3).fraction() == "0"
}

test "outcomes that are mapped to the same one share its chance" {
  thirds = map(die(6), face => face / 3)
  expect "{thirds.total}" == "6"
  expect thirds.ways.map((third, ways) => "{third}: {ways}") == ["0: 2", "1: 3", "2: 1"]
}

test "chances get their least denominator, and what can't happen is left out" {
  odds = from_chances(Map.of_pairs([
    (1, Chance.of(50, 100)),
    (2, Chance.of(1, 3)),
    (3, Chance.of(1, 6)),
    (4, Chance.of(0, 7)),
  ]))
  expect "{odds.total}" == "6"
  expect odds.ways.map((week, ways) => "{week}: {ways}") == ["1: 3", "2: 2", "3: 1"]
}

test "chances that don't total one are refused" {
  almost = Chance.of(each(0, 333_333, 333_334), 1_000_000)
  expect from_chances(Map.of_pairs([(1, Chance.of(2, 3)), (2, almost)])) fails WrongTotal { .. }
  expect from_chances(Map<Int, Chance>()) fails WrongTotal { .. }
}
