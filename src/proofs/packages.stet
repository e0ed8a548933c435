// Why taking the speedups one at a time finds each package that fits, just once.
part of packages

pub spec fn no_price_is_negative(offered: [Speedup]) -> Bool {
  every speedup in offered { speedup.price >= 0 }
}

spec fn Package.is_before(self, end: Int) -> Bool {
  every position in @speedups { position < end }
}

// Whether these are just the packages that fit, of the speedups before `end`.
spec fn are_listed(found: [Package], offered: [Speedup], budget: Price, end: Int) -> Bool {
  all_fit(found, offered, budget)
    and (every package in found { package.is_before(end) })
    and every package: Package {
      if package.fits(offered, budget) and package.is_before(end) { found.has(package) }
    }
}

spec fn can_add(package: Package, offered: [Speedup], budget: Price, position: Int) -> Bool {
  offered.get(position) is some(speedup)
    and package.price.units + speedup.price.units <= budget.units
    and every held in package.speedups { offered.get(held)?.task != speedup.task }
}

// Leaving a speedup out of a package that fits gives another that fits, for no more.
pub spec fn leave_out(package: Package, offered: [Speedup], budget: Price, at: Int) -> Package {
  require no_price_is_negative(offered),
    package.fits(offered, budget),
    0 <= at < package.speedups.size
  claim result.speedups == package.speedups.without(at) and result.fits(offered, budget)
  claim result.price.units == package.price.units - offered[package.speedups[at]].price.units
  claim 0 <= result.price <= package.price

  rest = package.speedups.without(at)
  prove cents_for(offered, rest) >= 0
  prove cents_for(offered, rest) == package.price.units - offered[package.speedups[at]].price.units
  Package { speedups: rest, price: Price.units(cents_for(offered, rest)) }
}

// A package whose last speedup is at `position` comes from one that was found before.
proof fn comes_from(
  package: Package,
  found: [Package],
  offered: [Speedup],
  budget: Price,
  position: Int,
) {
  require no_price_is_negative(offered), 0 <= position < offered.size
  require are_listed(found, offered, budget, position)
  require package.fits(offered, budget),
    package.is_before(position + 1),
    not package.is_before(position)
  claim any smaller in found {
    smaller.price >= 0
      and can_add(smaller, offered, budget, position)
      and is_grown(package, smaller, offered, position)
  }

  last = package.speedups.size - 1
  prove package.speedups[last] == position
  smaller = leave_out(package, offered, budget, last)
  prove smaller.is_before(position)
  prove found.has(smaller)
  prove can_add(smaller, offered, budget, position)
  prove is_grown(package, smaller, offered, position)
}

spec fn is_grown(larger: Package, smaller: Package, offered: [Speedup], position: Int) -> Bool {
  offered.get(position) is some(speedup)
    and larger.speedups == smaller.speedups + [position]
    and larger.price.units == smaller.price.units + speedup.price.units
}

proof fn list_grows(
  found: [Package],
  with_room: [Package],
  larger: [Package],
  offered: [Speedup],
  budget: Price,
  position: Int,
) {
  require no_price_is_negative(offered), 0 <= position < offered.size
  require are_listed(found, offered, budget, position), offered[position].durations is not none
  require with_room == found.filter(package => can_add(package, offered, budget, position))
  require larger.size == with_room.size,
    every at, package in larger { is_grown(package, with_room[at], offered, position) }
  claim are_listed(found + larger, offered, budget, position + 1)

  prove all_fit(with_room, offered, budget)

  // Only the new packages hold this speedup, so none repeats an old one.
  prove every package in larger { not package.is_before(position) }

  prove every package: Package {
    if package.fits(offered, budget) and package.is_before(position + 1) {
      (found + larger).has(package)
    }
  } by {
    if not package.is_before(position) { comes_from(package, found, offered, budget, position) }
  }
}
