// Proves that drawing on what expires soonest serves as much as anything could.
//
// Pick any set of times. The demands at those times can get at most the units that are usable at
// one of them, and the other demands at most what they ask for. That puts a ceiling on every way of
// handing out the units. Drawing soonest first reaches the ceiling of one set, its bottleneck.

import ../portions { Demand, Portion, Time, Units }
import ../terms/rules {
  adds_no_shortage, after_one, asked_at, ceiling, demanded, is_in_order, is_inside, is_most_served,
  is_reached, is_reduced, reached, total, usable,
}

pub spec fn after_all(parts: [Portion], demands: [Demand]) -> [Portion] {
  decreases demands.size

  first = demands.first() else return parts
  after_all(after_one(parts, first.units, first.at), demands[1..])
}

pub proof fn one_more_demand(parts: [Portion], demands: [Demand], last: Demand) {
  decreases demands.size
  claim after_all(parts, demands + [last])
    == after_one(after_all(parts, demands), last.units, last.at)

  if demands.first() is some(first) {
    one_more_demand(after_one(parts, first.units, first.at), demands[1..], last)
  }
}

spec fn served(parts: [Portion], demands: [Demand]) -> Int {
  total(parts) - total(after_all(parts, demands))
}

// How taking units away changes what some times reach.
proof fn reach_after(before: [Portion], after: [Portion], times: [Time]) {
  require is_reduced(before, after)

  claim reached(after, times) <= reached(before, times)
  claim if every i in 0..before.size {
    after[i].units == before[i].units or is_reached(before[i], times)
  } {
    reached(before, times) - reached(after, times) == total(before) - total(after)
  }

  claim if every i in 0..before.size {
    after[i].units == before[i].units or not is_reached(before[i], times)
  } {
    reached(before, times) == reached(after, times)
  }

  if before.size > 0 {
    last = before.size - 1
    reach_after(before[..last], after[..last], times)
  }
}

proof fn under_every_ceiling(parts: [Portion], demands: [Demand], times: [Time]) {
  decreases demands.size
  claim served(parts, demands) <= ceiling(parts, demands, times)

  if demands.first() is some(first) {
    rest = after_one(parts, first.units, first.at)
    under_every_ceiling(rest, demands[1..], times)
    reach_after(parts, rest, times)
  }
}

// Whether every unit that's usable at `at` is also usable at one of the times.
spec fn adds_nothing(parts: [Portion], at: Time, times: [Time]) -> Bool {
  every part in parts {
    part.units == 0 or not is_inside(part, at) or is_reached(part, times)
  }
}

// A demand's time is in the bottleneck if it leaves nothing that the later bottleneck can't reach.
spec fn bottleneck(parts: [Portion], demands: [Demand]) -> [Time] {
  decreases demands.size
  claim result.size <= demands.size
  claim every at in result {
    any demand in demands { demand.at == at }
  }

  first = demands.first() else return []
  rest = after_one(parts, first.units, first.at)
  later = bottleneck(rest, demands[1..])
  if adds_nothing(rest, first.at, later) { later + [first.at] } else { later }
}

pub spec fn is_by_time(demands: [Demand]) -> Bool {
  every j in 0..demands.size {
    every i in 0..j { demands[i].at <= demands[j].at }
  }
}

proof fn reaches_its_bottleneck(parts: [Portion], demands: [Demand]) {
  require is_in_order(parts), is_by_time(demands)
  decreases demands.size

  claim served(parts, demands) >= ceiling(parts, demands, bottleneck(parts, demands))

  if demands.first() is some(first) {
    rest = after_one(parts, first.units, first.at)
    later = bottleneck(rest, demands[1..])
    reaches_its_bottleneck(rest, demands[1..])

    // The first demand is served, and then the others are served from the rest.
    prove served(parts, demands) == total(parts) - total(rest) + served(rest, demands[1..])
    if adds_nothing(rest, first.at, later) {
      times = later + [first.at]
      reach_after(parts, rest, times)
      prove reached(rest, times) == reached(rest, later)
      prove asked_at(demands[1..], times) >= asked_at(demands[1..], later)
      prove asked_at(demands, times) == first.units + asked_at(demands[1..], times)
    } else {
      spare_unit_shields(parts, first.units, first.at, later)
      reach_after(parts, rest, later)
      prove asked_at(demands, later) >= asked_at(demands[1..], later)
    }
  }
}

// If a demand leaves a usable unit that no later time reaches, then it was met in full, from
// portions that expire no later than that unit. So the later times reach none of those either.
proof fn spare_unit_shields(parts: [Portion], units: Int, at: Time, later: [Time]) {
  spec rest = after_one(parts, units, at)

  require is_in_order(parts), units >= 0, every time in later { time >= at }
  require not adds_nothing(rest, at, later)

  claim total(parts) - total(rest) == units
  claim every i in 0..parts.size {
    rest[i].units == parts[i].units or not is_reached(parts[i], later)
  }

  place = rest.find_where(
    part => part.units > 0 and is_inside(part, at) and not is_reached(part, later)
  ) else 0
  prove rest[place].units > 0
    and is_inside(parts[place], at)
    and not is_reached(parts[place], later)
  prove usable(parts[..place + 1], at) > units
  prove every i in place + 1..=parts.size { usable(parts[..i], at) > units }
}

// The bottleneck may have a time for each demand, and has to fit in a list.
pub proof fn serves_the_most(parts: [Portion], demands: [Demand]) {
  require is_in_order(parts), is_by_time(demands), demands.size <= Size.max_items()

  spec units = total(parts) - total(after_all(parts, demands))
  claim is_most_served(parts, demands, units)

  prove every times: List<Time> { units <= ceiling(parts, demands, times) } by {
    under_every_ceiling(parts, demands, times)
  }

  reaches_its_bottleneck(parts, demands)
}

pub proof fn all_served_unless_too_much(parts: [Portion], demands: [Demand], units: Int) {
  require is_most_served(parts, demands, units)

  claim (units == demanded(demands)) == not rules.asks_too_much(parts, demands)

  prove ceiling(parts, demands, []) == demanded(demands)
}

// One more demand raises the ceiling of each set that leaves out its time, and no other.
proof fn ceilings_with(parts: [Portion], known: [Demand], extra: Demand) {
  claim every times: List<Time> {
    ceiling(parts, known + [extra], times)
      == ceiling(parts, known, times) + if times.has(extra.at) { 0 } else { extra.units }
  }
}

// If `before` is served without today's demand and `after` when it asks for everything, then the
// difference is the most that it can ask for at nobody's cost.
pub proof fn difference_is_spare(
  parts: [Portion],
  known: [Demand],
  everything: Demand,
  before: Units,
  after: Units,
  extra: Demand,
) {
  require everything.units == total(parts), extra.at == everything.at, known.size < Size.max_items()
  require is_most_served(parts, known, before), is_most_served(parts, known + [everything], after)

  claim adds_no_shortage(parts, known, extra) == (extra.units <= after - before)

  ceilings_with(parts, known, everything)
  ceilings_with(parts, known, extra)

  // Up to the difference, every ceiling has room for the extra demand. Beyond it, the ceiling that
  // held back `everything` holds this back too, and no more can be served than there is.
  if extra.units > after - before {
    prove ceiling(parts, known + [extra], known.map(demand => demand.at) + [extra.at])
      <= total(parts)
  }
}
