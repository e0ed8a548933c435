import ./reading

// Describes each of the best purchases as "names: price, odds".
fn best_for(text: Str, budget: Price) -> List<Text> {
  project = reading.parse(text)
  deadline = project.deadline else panic("the plan has a deadline")
  best_purchases(project, budget, deadline).map(purchase => {
    names = purchase.package.speedups.map(at => project.speedups[at].name).join(" ")
    "{names}: {purchase.package.price}, {purchase.on_time.fraction()}"
  })
}

test "speedups that only help together are bought together, or not at all" {
  text = """
    task road: 6
    task rail: 6
    deadline 4
    speedup crew on road costs 400: 4
    speedup crane on rail costs 600: 4 75%, 6 25%
    """
  expect best_for(text, 1000) == [": 0.00, 0", "crew crane: 1000.00, 3/4"]
  expect best_for(text, 999.99) == [": 0.00, 0"]
}

test "speedups that save the same week aren't both credited with it" {
  text = """
    task a: 2 1/2, 9 1/2
    task b after a: 2
    deadline 3
    speedup dear on a costs 2: 1 1/2, 9 1/2
    speedup cheap on b costs 1: 1
    speedup idle on b costs 0: 2
    """
  expect best_for(text, 10) == [": 0.00, 0", "cheap: 1.00, 1/2"]
}

test "a speedup that does harm alone is bought if it helps in a package" {
  text = """
    task a: 1 1/2, 9 1/2
    task b after a: 2
    deadline 3
    speedup steady on a costs 1: 2
    speedup quick on b costs 1: 1
    """
  expect best_for(text, 2) == [": 0.00, 1/2", "steady quick: 2.00, 1"]
}

test "at the same odds and price, fewer speedups win, and then the first listed" {
  // It takes a week off d or e, and a week off a or else off both b and c.
  forked = """
    task a: 2
    task b after a: 2
    task c after a: 2
    task d: 2
    task e after d: 2
    deadline 3
    speedup on-c on c costs 1: 1
    speedup on-b on b costs 1: 1
    speedup on-e on e costs 1: 1
    speedup on-d on d costs 1: 1
    """
  expect best_for(forked, 9) == [": 0.00, 0", "on-c on-b on-e: 3.00, 1"]
  expect best_for(forked + "\nspeedup on-a on a costs 2: 1", 9)
    == [": 0.00, 0", "on-e on-a: 3.00, 1"]

  // The first listed wins even though its partner is the last.
  crossed = """
    task a: 3
    task b after a: 3
    deadline 3
    speedup first on a costs 1: 2
    speedup second on a costs 2: 1
    speedup third on b costs 1: 2
    speedup last on b costs 2: 1
    """
  expect best_for(crossed, 3) == [": 0.00, 0", "first last: 3.00, 1"]
}

test "a free speedup that helps takes the place of buying nothing" {
  expect best_for("task a: 2\ndeadline 1\nspeedup favor on a costs 0: 1", 0) == ["favor: 0.00, 1"]
}
