fn offer(price: Price, ways: u64, total: u64) -> Offer {
  Offer { price, on_time: Chance.of(ways, total) }
}

test "the largest gain wins, then the lower price, then the first listed" {
  as_planned = Chance.of(1, 4)
  expect best([offer(1, 1, 3), offer(900, 1, 2)], as_planned) == 1
  expect best([offer(5, 1, 2), offer(4, 2, 4), offer(4, 3, 6)], as_planned) == 1
  expect best([offer(0, 2, 8), offer(0, 1, 5)], as_planned) is none
  expect best([], as_planned) is none
}
