// Chooses what to spend a budget on, by what each package does for the whole project.
import ./chance { Chance }
import ./forecast
import ./odds { Odds }
import ./packages { Package }
import ./plan { Plan, Price }

// A package, and the chance of meeting the deadline if it's bought.
pub data Purchase { package: Package, on_time: Chance }

// Every task's durations, once a package has been bought.
pub fn durations_with(plan: Plan, package: Package) -> List<Odds<Int>> {
  var durations = plan.durations
  for position in package.speedups {
    speedup = plan.speedups[position]
    durations[speedup.task] = speedup.durations
  }

  durations
}

fn appraise(plan: Plan, package: Package, deadline: Int) -> Purchase {
  finish = forecast.finish(plan.network, durations_with(plan, package))
  Purchase { package, on_time: odds.chance_by(finish, deadline) }
}

// Each package that's the best for some budget from 0 up to this one, cheapest first. The first may
// be the empty one.
pub fn best_purchases(plan: Plan, budget: Price, deadline: Int) -> List<Purchase> {
  fitting = packages.fitting(plan.speedups, budget) else panic("a plan with too many is refused")

  // By going up in price, this only has to keep the odds of the packages that it returns.
  var best = List<Purchase>()
  for package in fitting.sorted_by(package => package.price) {
    purchase = appraise(plan, package, deadline)
    if best.last() is some(leader) {
      if not purchase.is_better_than(leader) { continue }
      if leader.package.price == package.price { best.truncate(best.size - 1) }
    }

    best.push(purchase)
  }

  best
}

fn Purchase.is_better_than(self, other: Purchase) -> Bool {
  order = @on_time.compare(other.on_time)
  if order != 0 { return order > 0 }

  (own, rival) = (@package, other.package)
  if own.price != rival.price { return own.price < rival.price }
  if own.speedups.size != rival.speedups.size { return own.speedups.size < rival.speedups.size }

  // Both are in the order listed, so they first differ at a speedup that only the lesser holds.
  own.speedups < rival.speedups
}
