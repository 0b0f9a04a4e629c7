// Proves that no way of handing out the units serves more than the ceiling of any set of times.

import ../portions { Demand, Draw, Portion, Time }
import ../terms/rules {
  asked_at, ceiling, demanded, drawn, drawn_from, given_to, in_window, is_alike, is_allocation,
  is_most_served, is_reached, reached,
}

spec fn drawn_within_reach(draws: [Draw], times: [Time]) -> Int {
  draws.sum(draw => if is_reached(draw.portion, times) { draw.portion.units } else { 0 })
}

// Takes one window at a time out of both lists.
proof fn no_more_than_reached(parts: [Portion], draws: [Draw], times: [Time]) {
  require every window: Portion { drawn_from(draws, window) <= in_window(parts, window) }
  decreases draws.size

  claim drawn_within_reach(draws, times) <= reached(parts, times)

  if draws.first() is some(first) {
    one = first.portion
    other_draws = draws.filter(draw => not is_alike(draw.portion, one))
    other_parts = parts.filter(part => not is_alike(part, one))
    prove every window: Portion {
      drawn_from(other_draws, window) <= in_window(other_parts, window)
    } by {
      if is_alike(window, one) {
        prove drawn_from(other_draws, window) == 0
      } else {
        prove drawn_from(other_draws, window) == drawn_from(draws, window)
        prove in_window(other_parts, window) == in_window(parts, window)
      }
    }

    no_more_than_reached(other_parts, other_draws, times)
    if is_reached(one, times) {
      prove drawn_within_reach(draws, times)
        == drawn_within_reach(other_draws, times) + drawn_from(draws, one)
      prove reached(parts, times) == reached(other_parts, times) + in_window(parts, one)
    } else {
      prove drawn_within_reach(draws, times) == drawn_within_reach(other_draws, times)
      prove reached(parts, times) == reached(other_parts, times)
    }
  }
}

// The units that the first `count` demands drew at other times than these.
spec fn drawn_elsewhere(draws: [Draw], count: Int, times: [Time]) -> Int {
  draws.sum(draw => if draw.demand < count and not times.has(draw.at) {
    draw.portion.units
  } else {
    0
  })
}

proof fn no_more_than_asked(demands: [Demand], draws: [Draw], count: Int, times: [Time]) {
  require 0 <= count <= demands.size, rules.name_their_demands(demands, draws, [])
  require every index, demand in demands { given_to(draws, index) <= demand.units }
  decreases count

  claim drawn_elsewhere(draws, count, times)
    <= demanded(demands[..count]) - asked_at(demands[..count], times)

  if count > 0 {
    last = count - 1
    no_more_than_asked(demands, draws, last, times)
  }
}

pub proof fn serves_no_more(parts: [Portion], demands: [Demand], most: Int, draws: [Draw]) {
  require is_most_served(parts, demands, most), is_allocation(parts, demands, draws)

  claim drawn(draws) <= most

  prove every times: List<Time> { drawn(draws) <= ceiling(parts, demands, times) } by {
    // A unit that's drawn at one of the times is one that they reach.
    prove drawn(draws)
      <= drawn_within_reach(draws, times) + drawn_elsewhere(draws, demands.size, times)
    no_more_than_reached(parts, draws, times)
    no_more_than_asked(demands, draws, demands.size, times)
  }
}
