// Chooses what to spend a budget on, by what each package does for the whole project.
import ./chance { Chance, is_less_likely }
import ./forecast
import ./odds { Odds }
import ./outcomes { ways_in_all }
import ./packages { Package, go_together, leave_out, no_price_is_negative }
import ./paths { ways_to_finish }
import ./plan { Plan, Price }

part proofs/budget

// A package, and the chance of meeting the deadline if it's bought.
pub data Purchase { package: Package, on_time: Chance }

// Each task has the durations of the speedup that's held for it, or else its own.
spec fn sped_up(plan: Plan, held: [Int]) -> [Odds<Int>] {
  range_list(0, plan.durations.size).map(task => durations_of(plan, held, task))
}

spec fn durations_of(plan: Plan, held: [Int], task: Int) -> Odds<Int> {
  require 0 <= task < plan.durations.size

  position = held.first_where(position => plan.speedups.get(position)?.task == task)
    else return plan.durations[task]
  plan.speedups[position].durations else plan.durations[task]
}

// What packages are judged by.
spec data Goal { plan: Plan, deadline: Int }

// With a package bought, the whole project is on time in this many of `all_ways`.
spec fn Goal.ways_on_time(self, package: Package) -> Int {
  ways_to_finish(@plan.network, sped_up(@plan, package.speedups), :by_week(@deadline))
}

spec fn Goal.all_ways(self, package: Package) -> Int {
  ways_in_all(sped_up(@plan, package.speedups))
}

spec fn Goal.has_odds_of(self, purchase: Purchase) -> Bool {
  purchase.on_time.ways.value() == @ways_on_time(purchase.package)
    and purchase.on_time.total.value() == @all_ways(purchase.package)
}

spec fn Goal.is_likelier(self, a: Package, b: Package) -> Bool {
  @ways_on_time(a) * @all_ways(b) > @ways_on_time(b) * @all_ways(a)
}

// Higher odds, then a lower price, then fewer speedups, then the first that only one of them holds.
spec fn Goal.prefers(self, a: Package, b: Package) -> Bool {
  if @is_likelier(a, b) or @is_likelier(b, a) { return @is_likelier(a, b) }
  if a.price != b.price { return a.price < b.price }
  if a.speedups.size != b.speedups.size { return a.speedups.size < b.speedups.size }
  holds_first_difference(a.speedups, b.speedups)
}

spec fn holds_first_difference(own: [Int], rival: [Int]) -> Bool {
  any first in own {
    not rival.has(first) and every other in rival { own.has(other) or first < other }
  }
}

// Whether a package fits the budget, and is better than every other that does.
spec fn Goal.is_best(self, package: Package, budget: Price) -> Bool {
  package.fits(@plan.speedups, budget) and every other: Package {
    if other.fits(@plan.speedups, budget) and other != package { @prefers(package, other) }
  }
}

// Whether no package that fits has better odds than this one, or the same for less, and leaving out
// any of its speedups would lower the odds.
spec fn Goal.is_no_waste(self, package: Package, budget: Price) -> Bool {
  (every other: Package {
    if other.fits(@plan.speedups, budget) {
      not @is_likelier(other, package)
        and (other.price >= package.price or @is_likelier(package, other))
    }
  })
    and every at in 0..package.speedups.size {
      any rest: Package {
        rest.speedups == package.speedups.without(at) and @is_likelier(package, rest)
      }
    }
}

// Whether the speedup at `position` offers just the durations that its task has already.
spec fn repeats_estimate(plan: Plan, position: Int) -> Bool {
  plan.speedups.get(position) is some(speedup)
    and speedup.durations is some(offered)
    and plan.durations.get(speedup.task) is some(own)
    and identical(offered, own)
}

spec fn Goal.repeats_no_estimate(self, package: Package) -> Bool {
  every position in package.speedups { not repeats_estimate(@plan, position) }
}

// Every task's durations, once a package has been bought.
pub fn durations_with(plan: Plan, package: Package) -> List<Odds<Int>> {
  claim if go_together(plan.speedups, package.speedups) {
    identical(result, sped_up(plan, package.speedups))
  }

  var durations = plan.durations
  for at, position in package.speedups {
    invariant if go_together(plan.speedups, package.speedups) {
      every task, own in durations {
        identical(own, durations_of(plan, package.speedups[..at], task))
      }
    }

    speedup = plan.speedups[position]
    durations[speedup.task] =
      speedup.durations else panic("no package has a speedup on a done task")
  }

  durations
}

fn appraise(plan: Plan, package: Package, deadline: Int) -> Purchase {
  claim result.package == package
  claim if go_together(plan.speedups, package.speedups) {
    Goal { plan, deadline }.has_odds_of(result)
  }

  finish = forecast.finish(plan.network, durations_with(plan, package))
  Purchase { package, on_time: odds.chance_by(finish, deadline) }
}

// Each package that's the best for some budget from 0 up to this one, cheapest first. The first may
// be the empty one.
pub fn best_purchases(plan: Plan, budget: Price, deadline: Int) -> List<Purchase> {
  spec goal = Goal { plan, deadline }
  claim every purchase in result { goal.has_odds_of(purchase) }

  // Each is the best for a budget of its own price, and none that's ever the best is missing.
  claim every purchase in result {
    purchase.package.price <= budget and goal.is_best(purchase.package, purchase.package.price)
  }

  claim every amount: Price {
    if 0 <= amount <= budget {
      any purchase in result { goal.is_best(purchase.package, amount) }
    }
  }

  claim every at in 1..result.size { result[at - 1].package.price < result[at].package.price }

  // The last is the one to buy, and none of the money that's spent on it is wasted.
  claim result.last() is some(last) and goal.is_best(last.package, budget)
  claim result.last() is some(last) and goal.is_no_waste(last.package, budget)

  // Nobody is offered a speedup for a task that's done, or two for one task.
  claim every purchase in result { go_together(plan.speedups, purchase.package.speedups) }

  // Nor is anybody offered the durations that an unfinished task has anyway, even for free.
  claim every purchase in result { goal.repeats_no_estimate(purchase.package) }

  fitting = packages.fitting(plan.speedups, budget) else panic("a plan with too many is refused")

  // By going up in price, this only has to keep the odds of the packages that it returns.
  by_price = fitting.sorted_by(package => package.price)
  var best = List<Purchase>()
  for at, package in by_price {
    invariant goal.leads(best, by_price[..at])

    purchase = appraise(plan, package, deadline)
    spec before = best
    if best.last() is some(leader) {
      if not purchase.is_better_than(leader) {
        proof leader_stays(goal, best, by_price[..at], purchase)
        continue
      }

      if leader.package.price == package.price { best.truncate(best.size - 1) }
    }

    best.push(purchase)
    proof leader_changes(goal, before, best, by_price[..at], best[best.size - 1])
  }

  proof leaders_are_best(goal, best, by_price, budget)
  prove every purchase in best { goal.repeats_no_estimate(purchase.package) } by {
    best_repeats_no_estimate(goal, purchase.package, purchase.package.price)
  }

  best
}

fn Purchase.is_better_than(self, other: Purchase) -> Bool {
  claim if is_rising(@package.speedups) and is_rising(other.package.speedups) {
    result == beats(self, other)
  }

  order = @on_time.compare(other.on_time)
  if order != 0 { return order > 0 }

  (own, rival) = (@package, other.package)
  if own.price != rival.price { return own.price < rival.price }
  if own.speedups.size != rival.speedups.size { return own.speedups.size < rival.speedups.size }

  // Both are in the order listed, so they first differ at a speedup that only the lesser holds.
  proof list_order(own.speedups, rival.speedups)
  own.speedups < rival.speedups
}
