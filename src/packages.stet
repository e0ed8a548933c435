// Lists the sets of speedups that a budget can pay for.
import ./plan { Price, Speedup }

pub const max_packages = 4096  // This limit comes from the ticket, and counts the empty package.

// Speedups that are bought together, each by its position in the plan's list, and their price.
pub data Package { speedups: List<Int>, price: Price }

// Every package that fits the budget, or none if too many do.
pub fn fitting(offered: [Speedup], budget: Price) -> List<Package>? {
  require budget >= 0, offered.all(speedup => speedup.price >= 0)

  var found: List<Package> = [Package { speedups: [], price: 0 }]
  for position, speedup in offered {
    // Each speedup that gets past this adds a package, so the limit bounds the work too.
    if speedup.price > budget { continue }

    larger = found
      .filter(package => package.has_room_for(speedup, offered, budget))
      .map(package => package.plus(position, speedup.price))
    found.append(larger)
    if found.size > max_packages { return none }
  }

  found
}

fn Package.has_room_for(self, speedup: Speedup, offered: [Speedup], budget: Price) -> Bool {
  // This subtracts, since the sum of the prices may be too large to hold.
  speedup.price <= budget - @price and @speedups.all(held => offered[held].task != speedup.task)
}

fn Package.plus(self, position: Int, price: Price) -> Package {
  Package { speedups: @speedups + [position], price: @price + price }
}
