// Why going through the packages by price, and comparing each with just the leader, finds the best
// for every budget.
part of budget

spec fn is_rising(held: [Int]) -> Bool {
  every second in 0..held.size {
    every first in 0..second { held[first] < held[second] }
  }
}

// `Goal.prefers`, for packages whose odds have been worked out.
spec fn beats(a: Purchase, b: Purchase) -> Bool {
  if is_less_likely(b.on_time, a.on_time) { return true }
  if is_less_likely(a.on_time, b.on_time) { return false }
  (own, rival) = (a.package, b.package)
  if own.price != rival.price { return own.price < rival.price }
  if own.speedups.size != rival.speedups.size { return own.speedups.size < rival.speedups.size }
  holds_first_difference(own.speedups, rival.speedups)
}

proof fn list_order(own: [Int], rival: [Int]) {
  claim if own.size == rival.size and is_rising(own) and is_rising(rival) {
    (own < rival) == holds_first_difference(own, rival)
      and (own == rival or holds_first_difference(own, rival) or holds_first_difference(rival, own))
  }

  if own.size == rival.size and is_rising(own) and is_rising(rival) {
    if range_list(0, own.size).first_where(at => own[at] != rival[at]) is some(at) {
      prove every i in 0..at { own[i] == rival[i] }

      // The lesser of these two is the first that only one list holds.
      prove (own < rival) == (own[at] < rival[at])
    }
  }
}

proof fn preference_is_transitive(goal: Goal, a: Package, b: Package, c: Package) {
  require goal.all_ways(a) > 0, goal.all_ways(b) > 0, goal.all_ways(c) > 0
  require goal.prefers(a, b), goal.prefers(b, c)
  claim goal.prefers(a, c)

  prove if holds_first_difference(a.speedups, b.speedups)
      and holds_first_difference(b.speedups, c.speedups) {
    holds_first_difference(a.speedups, c.speedups)
  }
}

// Whether each of `best` is better than all that were judged and cost less than the next of them.
spec fn Goal.leads(self, best: [Purchase], judged: [Package]) -> Bool {
  (every purchase in best { @has_odds_of(purchase) and judged.has(purchase.package) })
    and (every second in 0..best.size {
      every first in 0..second { best[first].package.price < best[second].package.price }
    })
    and (every other in judged {
      @all_ways(other) > 0 and best.size > 0 and best[0].package.price <= other.price
    })
    and every at, purchase in best {
      every other in judged {
        if other != purchase.package
            and (at == best.size - 1 or other.price < best[at + 1].package.price) {
          @prefers(purchase.package, other)
        }
      }
    }
}

proof fn leader_stays(goal: Goal, best: [Purchase], judged: [Package], next: Purchase) {
  require goal.leads(best, judged), goal.has_odds_of(next), best.size > 0
  require is_rising(next.package.speedups),
    every other in judged {
      is_rising(other.speedups) and other.price <= next.package.price
    }

  require not beats(next, best[best.size - 1])
  claim goal.leads(best, judged + [next.package])

  leader = best[best.size - 1].package
  list_order(leader.speedups, next.package.speedups)
}

proof fn leader_changes(
  goal: Goal,
  before: [Purchase],
  best: [Purchase],
  judged: [Package],
  next: Purchase,
) {
  require goal.leads(before, judged), goal.has_odds_of(next)
  require every other in judged { other.price <= next.package.price }
  require if before.last() is some(leader) { beats(next, leader) }
  require identical(
    best,
    if before.last() is some(leader) and leader.package.price == next.package.price {
      before[..before.size - 1] + [next]
    } else {
      before + [next]
    },
  )
  claim goal.leads(best, judged + [next.package])

  if before.last() is some(leader) {
    prove goal.prefers(next.package, leader.package)
    prove every other in judged { goal.prefers(next.package, other) } by {
      if other != leader.package {
        preference_is_transitive(goal, next.package, leader.package, other)
      }
    }
  }
}

proof fn leaders_are_best(goal: Goal, best: [Purchase], judged: [Package], budget: Price) {
  spec offered = goal.plan.speedups

  require goal.leads(best, judged), budget >= 0, no_price_is_negative(offered)
  require every package in judged { package.fits(offered, budget) }
  require every package: Package {
    if package.fits(offered, budget) { judged.has(package) }
  }

  claim every purchase in best {
    purchase.package.price <= budget and goal.is_best(purchase.package, purchase.package.price)
  }

  claim every amount: Price {
    if 0 <= amount <= budget {
      any purchase in best { goal.is_best(purchase.package, amount) }
    }
  }

  claim best.last() is some(last)
    and goal.is_best(last.package, budget)
    and goal.is_no_waste(last.package, budget)

  // Buying nothing always fits, so even a budget of 0 has a leader.
  prove Package { speedups: [], price: 0 }.fits(offered, budget)
  prove every purchase in best { goal.is_best(purchase.package, purchase.package.price) }
  prove every amount: Price {
    if 0 <= amount <= budget {
      any purchase in best { goal.is_best(purchase.package, amount) }
    }
  } by {
    if best.find_last_where(purchase => purchase.package.price <= amount) is some(at) {
      prove goal.is_best(best[at].package, amount)
    }
  }

  best_is_no_waste(goal, best[best.size - 1].package, budget)
}

proof fn best_is_no_waste(goal: Goal, package: Package, budget: Price) {
  require goal.is_best(package, budget), no_price_is_negative(goal.plan.speedups)
  claim goal.is_no_waste(package, budget)

  prove every at in 0..package.speedups.size {
    any rest: Package {
      rest.speedups == package.speedups.without(at) and goal.is_likelier(package, rest)
    }
  } by {
    rest = leave_out(package, goal.plan.speedups, budget, at)
    prove goal.prefers(package, rest)
    prove goal.is_likelier(package, rest)
  }
}

// Leaving out a speedup that repeats its task's estimate would give the same odds with fewer
// speedups, for no more.
proof fn best_repeats_no_estimate(goal: Goal, package: Package, budget: Price) {
  spec plan = goal.plan

  require goal.is_best(package, budget), no_price_is_negative(plan.speedups)

  claim goal.repeats_no_estimate(package)

  prove every at, position in package.speedups { not repeats_estimate(plan, position) } by {
    rest = leave_out(package, plan.speedups, budget, at)
    if repeats_estimate(plan, position) {
      prove every task in 0..plan.durations.size {
        identical(
          durations_of(plan, package.speedups, task),
          durations_of(plan, rest.speedups, task),
        )
      }

      prove identical(sped_up(plan, package.speedups), sped_up(plan, rest.speedups))
    }
  }
}
