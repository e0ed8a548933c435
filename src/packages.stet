// Lists the sets of speedups that a budget can pay for.
import ./plan { Price, Speedup }

part proofs/packages

// Each package that fits a budget costs one more forecast, so a plan with more than this is
// refused. It counts the empty package, and allows all the combinations of twelve speedups.
pub const max_packages = 4096

// Speedups that are bought together, each by its position in the plan's list, and their price.
pub data Package { speedups: List<Int>, price: Price }

// Whether these are speedups in the order listed, with at most one for each task, and none for a
// task that's done.
pub spec fn go_together(offered: [Speedup], held: [Int]) -> Bool {
  (every position in held {
    0 <= position < offered.size and offered[position].durations is not none
  })
    and every second in 0..held.size {
      every first in 0..second {
        held[first] < held[second] and offered[held[first]].task != offered[held[second]].task
      }
    }
}

pub spec fn cents_for(offered: [Speedup], held: [Int]) -> Int {
  held.sum(position => if offered.get(position) is some(speedup) { speedup.price.units } else { 0 })
}

// Whether this really is a package, with the exact sum of its prices, and that's within the budget.
pub spec fn Package.fits(self, offered: [Speedup], budget: Price) -> Bool {
  go_together(offered, @speedups)
    and @price.units == cents_for(offered, @speedups)
    and @price <= budget
}

// Whether these are packages that fit, with none there twice.
spec fn all_fit(packages: [Package], offered: [Speedup], budget: Price) -> Bool {
  every at, package in packages {
    package.fits(offered, budget)
      and every earlier in 0..at { packages[earlier].speedups != package.speedups }
  }
}

// Every package that fits the budget, or none if too many do.
pub fn fitting(offered: [Speedup], budget: Price) -> List<Package>? {
  require budget >= 0, offered.all(speedup => speedup.price >= 0)
  claim if result is some(listed) {
    listed.size <= 4096 and all_fit(listed, offered, budget) and every package: Package {
      if package.fits(offered, budget) { listed.has(package) }
    }
  }

  claim if result is none {
    any listed: List<Package> { listed.size > 4096 and all_fit(listed, offered, budget) }
  }

  var found: List<Package> = [Package { speedups: [], price: 0 }]
  for position, speedup in offered {
    invariant found.size <= max_packages and are_listed(found, offered, budget, position)

    // Each speedup that gets past this adds a package, so the limit bounds the work too.
    if speedup.is_on_done_task() or speedup.price > budget { continue }

    with_room = found.filter(package => package.has_room_for(speedup, offered, budget))
    larger = with_room.map(package => package.plus(position, speedup.price))
    proof list_grows(found, with_room, larger, offered, budget, position)
    found.append(larger)
    if found.size > max_packages { return none }
  }

  found
}

fn Package.has_room_for(self, speedup: Speedup, offered: [Speedup], budget: Price) -> Bool {
  // This subtracts, since the sum of the prices may be too large to hold.
  speedup.price <= budget - @price and @speedups.all(held => offered[held].task != speedup.task)
}

fn Package.plus(self, position: Int, price: Price) -> Package {
  Package { speedups: @speedups + [position], price: @price + price }
}
