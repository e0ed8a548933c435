// Judges paid speedups by what they do to the whole project's chance of meeting its deadline.
import ./chance { Chance, is_less_likely }
import ./forecast
import ./odds
import ./outcomes { ways_in_all }
import ./paths { ways_to_finish }
import ./plan { Plan, Price, Speedup }

// What a speedup costs, and the chance of meeting the deadline if it alone is bought.
pub data Offer { price: Price, on_time: Chance }

pub fn appraise(plan: Plan, speedup: Speedup, deadline: Int) -> Offer {
  require 0 <= speedup.task < plan.durations.size
  claim result.price == speedup.price

  // The odds are those of the whole project, with only the speedup's own task changed.
  spec sped_up =
    plan.durations.with_item_at(speedup.task, speedup.durations else plan.durations[speedup.task])
  claim result.on_time.total.value() == ways_in_all(sped_up)
  claim result.on_time.ways.value() == ways_to_finish(plan.network, sped_up, :by_week(deadline))

  // One that's on a task that's done, or only repeats its task's durations, gets the plan's own
  // odds.
  claim if speedup.durations is none or identical(speedup.durations, plan.durations[speedup.task]) {
    result.on_time.total.value() == ways_in_all(plan.durations)
      and result.on_time.ways.value()
        == ways_to_finish(plan.network, plan.durations, :by_week(deadline))
  }

  var durations = plan.durations
  if speedup.durations is some(offered) { durations[speedup.task] = offered }
  finish = forecast.finish(plan.network, durations)
  Offer { price: speedup.price, on_time: odds.chance_by(finish, deadline) }
}

// The position of the offer that most improves on the odds `as_planned`, if any does.
pub fn best(offers: [Offer], as_planned: Chance) -> Int? {
  // Nobody is told to pay for nothing, or that nothing helps when something does.
  claim if result is some(chosen) {
    0 <= chosen < offers.size and is_less_likely(as_planned, offers[chosen].on_time)
  }

  claim if result is none {
    every offer in offers { not is_less_likely(as_planned, offer.on_time) }
  }

  // No other offer does more, or as much for less.
  claim if result is some(chosen) {
    every offer in offers { not beats(offer, offers[chosen]) }
  }

  // Of those that do as much for the same price, it's the first.
  claim if result is some(chosen) {
    every earlier in offers[..chosen] { beats(offers[chosen], earlier) }
  }

  var chosen: Int? = none
  for at, offer in offers {
    invariant if chosen is some(leader) {
      0 <= leader < at
        and is_less_likely(as_planned, offers[leader].on_time)
        and (every earlier in offers[..at] { not beats(earlier, offers[leader]) })
        and every earlier in offers[..leader] { beats(offers[leader], earlier) }
    } else {
      every earlier in offers[..at] { not is_less_likely(as_planned, earlier.on_time) }
    }

    if chosen is some(leader) {
      order = offer.on_time.compare(offers[leader].on_time)
      if order > 0 or (order == 0 and offer.price < offers[leader].price) { chosen = at }
    } else if offer.on_time.compare(as_planned) > 0 {
      chosen = at
    }
  }

  chosen
}

spec fn beats(a: Offer, b: Offer) -> Bool {
  is_less_likely(b.on_time, a.on_time)
    or (not is_less_likely(a.on_time, b.on_time) and a.price < b.price)
}
