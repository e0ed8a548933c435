import ./model

test "percentages and fractions are read exactly" {
  expect Chance.read("12.5%")?.fraction() == "1/8"
  expect Chance.read("100%")?.fraction() == "1"
  expect Chance.read("0%")?.fraction() == "0"
  expect Chance.read("2/6")?.fraction() == "1/3"
  expect Chance.read("0.0000000000000000000001%")?.fraction() == "1/1000000000000000000000000"
}

test "anything else isn't a chance" {
  expect Chance.read(each("", "%", "50", "0.5", ".5%", "5.%", "1.2.3%", "-1%", "+1%", "1e1%"))
    is none
  expect Chance.read(each("100.01%", "3/2", "1/0", "0/0", "1/", "/2", "1/2/3", "1/2%")) is none
}

test "a percentage is rounded to the nearest hundredth, but never to 0 or 100" {
  expect Chance.of(0, 7).percent() == "0%"
  expect Chance.of(1, 20_001).percent() == "<0.01%"
  expect Chance.of(1, 20_000).percent() == "0.01%"
  expect Chance.of(1, 3).percent() == "33.33%"
  expect Chance.of(1, 2).percent() == "50.00%"
  expect Chance.of(2, 3).percent() == "66.67%"
  expect Chance.of(9_999, 10_000).percent() == "99.99%"
  expect Chance.of(19_999, 20_000).percent() == ">99.99%"
  expect Chance.of(7, 7).percent() == "100%"
}

test "an exact half goes up, whether the digit before it is odd or even" {
  expect Chance.of(1, 32).percent() == "3.13%"
  expect Chance.of(3, 32).percent() == "9.38%"
  expect Chance.of(21, 20_000).percent() == "0.11%"
}

test "the difference of two chances" {
  expect Chance.of(1, 2).minus(Chance.of(1, 3)).fraction() == "1/6"
  expect Chance.of(1, 2).minus(Chance.of(2, 4)).fraction() == "0"
  expect Chance.of(3, 3).minus(Chance.of(0, 5)).fraction() == "1"
}

test "chances compare by value" {
  expect Chance.of(1, 2).compare(Chance.of(3, 6)) == 0
  expect Chance.of(33, 100).compare(Chance.of(1, 3)) == -1
}

test "a chance is written as the model writes it" (ways: u16, others: u16) {
  total = Int(ways) + others + 1
  for above in [Int(ways), total - ways] {
    chance = Chance.of(u64(above), u64(total))
    expect chance.percent() == model.percent(above, total)
    expect chance.fraction() == model.fraction(above, total)
  }
}

type Places = Int where 0 <= it <= 6

test "any percentage or fraction is read as just what it says, unless it's over one" (
  digits: u32,
  places: Places,
) {
  (above, scale) = (Int(digits), 10.pow(places))
  decimals = if places == 0 { "" } else { ".{(above % scale).zero_pad(places)}" }
  for text in ["{above / scale}{decimals}%", "{above}/{100 * scale}"] {
    if above > 100 * scale {
      expect Chance.read(text) is none
    } else {
      expect Chance.read(text)?.fraction() == model.fraction(above, 100 * scale)
    }
  }
}
