// Proves how the shortage of a list of demands falls on each one of them.

import ../portions { Demand, Portion, Shortfall, Time }
import ../terms/rules {
  adds_no_shortage, ahead_of, asked_at, demanded, excess, is_in_order, missed_by, reached, short_by,
  shortage, total,
}
import ./bottlenecks { after_all, is_by_time }

// The shortage is what goes unserved when the same demands are drawn in time order.
pub proof fn found_by_drawing(parts: [Portion], demands: [Demand], queue: [Demand]) {
  require is_in_order(parts), is_by_time(queue), queue.size <= Size.max_items()
  require every times: List<Time> { asked_at(queue, times) == asked_at(demands, times) }

  spec served = total(parts) - total(after_all(parts, queue))
  claim shortage(parts, demands) == demanded(queue) - served

  bottlenecks.serves_the_most(parts, queue)
}

pub proof fn first_is_earliest(parts: [Portion], demands: [Demand], shortfalls: [Shortfall]) {
  require rules.name_their_demands(demands, [], shortfalls), rules.shortfalls_take_turns(shortfalls)
  require every i in 0..demands.size { missed_by(shortfalls, i) == short_by(parts, demands, i) }

  claim if shortfalls.first() is some(first) { rules.is_first_shortfall(parts, demands, first) }

  if shortfalls.first() is some(first) {
    prove every i, other in demands {
      if rules.is_sooner(other.at, i, first.at, first.demand) { missed_by(shortfalls, i) == 0 }
    }
  }
}

spec fn is_part_of(few: [Demand], all: [Demand]) -> Bool {
  every times: List<Time> { asked_at(few, times) <= asked_at(all, times) }
}

proof fn ahead_is_part(demands: [Demand], index: Int) {
  require 0 <= index < demands.size

  claim is_part_of(ahead_of(demands, index) + [demands[index]], demands)

  prove demands[index..] == [demands[index]] + demands[index + 1..]
  prove every times: List<Time> {
    asked_at(demands, times)
      == asked_at(demands[..index], times)
        + asked_at([demands[index]], times)
        + asked_at(demands[index + 1..], times)
  }
}

spec fn fits_beside(parts: [Portion], demands: [Demand], extra: Demand) -> Bool {
  shortage(parts, demands + [extra]) == shortage(parts, demands)
}

// Whatever two sets of times have in excess, their intersection and their union have between them.
proof fn excess_of_two(
  parts: [Portion],
  few: [Demand],
  all: [Demand],
  extra: Demand,
  a: [Time],
  b: [Time],
) {
  require is_part_of(few, all),
    all.size < Size.max_items(),
    a.size <= Size.max_items(),
    a.has(extra.at)

  claim excess(parts, few + [extra], a) + excess(parts, all, b)
    <= shortage(parts, few) + shortage(parts, all + [extra])

  (both, only_a) = (a.filter(at => b.has(at)), a.filter(at => not b.has(at)))
  either = (all + [extra]).map(demand => demand.at).filter(at => a.has(at) or b.has(at))
  prove every demand in all + [extra] {
    either.has(demand.at) == (a.has(demand.at) or b.has(demand.at))
  }

  prove asked_at(few, a) == asked_at(few, both) + asked_at(few, only_a)
  prove asked_at(all, either) == asked_at(all, b) + asked_at(all, only_a)
  prove reached(parts, both) + reached(parts, either) <= reached(parts, a) + reached(parts, b)

  // Neither the intersection nor the union has more in excess than its shortage.
  proof {
    prove excess(parts, few, both) <= shortage(parts, few)
    prove excess(parts, all + [extra], either) <= shortage(parts, all + [extra])
  }
}

// A demand that adds nothing to the shortage of a list adds nothing to that of any part of it.
proof fn fits_beside_fewer(parts: [Portion], few: [Demand], all: [Demand], extra: Demand) {
  require is_part_of(few, all), all.size < Size.max_items(), fits_beside(parts, all, extra)

  claim fits_beside(parts, few, extra)

  prove every a: List<Time> {
    every b: List<Time> {
      excess(parts, few + [extra], a) + excess(parts, all, b)
        <= shortage(parts, few) + shortage(parts, all)
    }
  } by {
    if a.has(extra.at) {
      excess_of_two(parts, few, all, extra, a, b)
    } else {
      // The extra demand doesn't count in a set that leaves out its time.
      prove excess(parts, few + [extra], a) == excess(parts, few, a)
    }
  }

  prove every times: List<Time> {
    excess(parts, few, times) <= excess(parts, few + [extra], times)
  }
}

proof fn same_shortage(parts: [Portion], a: [Demand], b: [Demand]) {
  require every times: List<Time> { asked_at(a, times) == asked_at(b, times) }

  claim shortage(parts, a) == shortage(parts, b)
}

proof fn ahead_after_inserting(known: [Demand], extra: Demand, place: Int, i: Int) {
  require 0 <= place <= known.size, 0 <= i < known.size

  spec all = known[..place] + [extra] + known[place..]
  spec moved = if i < place { i } else { i + 1 }
  spec is_ahead = rules.is_sooner(extra.at, place, known[i].at, moved)
  claim every times: List<Time> {
    asked_at(ahead_of(all, moved), times)
      == asked_at(ahead_of(known, i), times) + if is_ahead { asked_at([extra], times) } else { 0 }
  }

  at = known[i].at
  if i < place {
    filter_after_inserting(known[i..place], extra, known[place..], other => other.at < at)
  } else {
    // The extra demand is listed first, so it also goes first in a tie.
    filter_after_inserting(known[..place], extra, known[place..i], other => other.at <= at)
  }
}

proof fn filter_after_inserting(
  front: [Demand],
  extra: Demand,
  back: [Demand],
  keep: fn(Demand) -> Bool,
) {
  claim every times: List<Time> {
    asked_at((front + [extra] + back).filter(keep), times)
      == asked_at((front + back).filter(keep), times)
        + if keep(extra) { asked_at([extra], times) } else { 0 }
  }
}

// The extra demand may be ahead of a known one, but fits beside the others that are, with or
// without that one.
proof fn one_is_no_shorter(parts: [Portion], known: [Demand], extra: Demand, place: Int, i: Int) {
  require 0 <= place <= known.size,
    0 <= i < known.size < Size.max_items(),
    fits_beside(parts, known, extra)

  spec all = known[..place] + [extra] + known[place..]
  spec moved = if i < place { i } else { i + 1 }
  claim short_by(parts, all, moved) == short_by(parts, known, i)

  (was, now) = (ahead_of(known, i), ahead_of(all, moved))
  prove all[moved] == known[i]
  ahead_after_inserting(known, extra, place, i)
  if rules.is_sooner(extra.at, place, known[i].at, moved) {
    ahead_is_part(known, i)
    fits_beside_fewer(parts, was, known, extra)
    fits_beside_fewer(parts, was + [known[i]], known, extra)
    same_shortage(parts, now, was + [extra])
    same_shortage(parts, now + [known[i]], was + [known[i]] + [extra])
  } else {
    same_shortage(parts, now, was)
    same_shortage(parts, now + [known[i]], was + [known[i]])
  }
}

pub proof fn nobody_is_shorter(parts: [Portion], known: [Demand], extra: Demand, place: Int) {
  require 0 <= place <= known.size < Size.max_items(), adds_no_shortage(parts, known, extra)

  claim rules.costs_nobody(parts, known, extra, place)

  prove fits_beside(parts, known, extra)

  all = known[..place] + [extra] + known[place..]
  ahead_is_part(all, place)
  fits_beside_fewer(parts, ahead_of(all, place), known, extra)
  prove every i in 0..known.size {
    short_by(parts, all, if i < place { i } else { i + 1 }) == short_by(parts, known, i)
  } by {
    one_is_no_shorter(parts, known, extra, place, i)
  }
}
