// Proves that later demands lose nothing by being drawn from what the earlier ones left.

import ../portions { Demand, Portion, Time }
import ../terms/rules {
  after_one, asked_at, can_resume, come_after, excess, is_in_order, reached, shortage,
}
import ./bottlenecks { after_all, is_by_time }
import ./shortages { found_by_drawing }

pub proof fn drawn_in_two_goes(parts: [Portion], first: [Demand], second: [Demand]) {
  decreases first.size
  claim after_all(parts, first + second) == after_all(after_all(parts, first), second)
  claim rules.is_reduced(parts, after_all(parts, first))

  if first.first() is some(next) {
    drawn_in_two_goes(after_one(parts, next.units, next.at), first[1..], second)
  }
}

proof fn shortages_add_up(parts: [Portion], earlier: [Demand], queue: [Demand], later: [Demand]) {
  require is_in_order(parts), is_by_time(queue), is_permutation(queue, earlier)
  require come_after(later, earlier, Int.min_value())

  claim shortage(parts, earlier) + shortage(after_all(parts, queue), later)
    == shortage(parts, earlier + later)

  next = later.sorted_by(demand => demand.at)
  drawn_in_two_goes(parts, queue, next)
  found_by_drawing(parts, earlier, queue)
  found_by_drawing(after_all(parts, queue), later, next)
  found_by_drawing(parts, earlier + later, queue + next)
}

pub proof fn can_resume_after_drawing(parts: [Portion], earlier: [Demand], queue: [Demand]) {
  require is_in_order(parts), is_by_time(queue), is_permutation(queue, earlier)

  claim can_resume(parts, earlier, after_all(parts, queue), Int.min_value())

  prove every later: List<Demand> {
    if come_after(later, earlier, Int.min_value()) {
      shortage(parts, earlier) + shortage(after_all(parts, queue), later)
        == shortage(parts, earlier + later)
    }
  } by {
    shortages_add_up(parts, earlier, queue, later)
  }
}

// Only the times of the demands count toward their shortage.
proof fn no_shorter_from(a: [Portion], b: [Portion], demands: [Demand], now: Time) {
  require rules.reach_alike_from(a, b, now), every demand in demands { demand.at >= now }
  require demands.size <= Size.max_items()

  claim shortage(a, demands) <= shortage(b, demands)

  prove every times: List<Time> { excess(a, demands, times) <= shortage(b, demands) } by {
    ahead = times.filter(at => at >= now)
    prove asked_at(demands, ahead) == asked_at(demands, times)
    prove reached(b, ahead) == reached(a, ahead)
    prove reached(a, ahead) <= reached(a, times)
    prove excess(b, demands, ahead) <= shortage(b, demands)
  }
}

// Any portions will do in place of those that were left, if times from `now` on reach as many
// units.
pub proof fn can_resume_with_same_reach(
  parts: [Portion],
  earlier: [Demand],
  left: [Portion],
  other: [Portion],
  now: Time,
) {
  require can_resume(parts, earlier, left, Int.min_value())
  require rules.reach_alike_from(left, other, now)

  claim can_resume(parts, earlier, other, now)

  prove every later: List<Demand> {
    if come_after(later, earlier, now) {
      shortage(parts, earlier) + shortage(other, later) == shortage(parts, earlier + later)
    }
  } by {
    // Neither shortage is larger than the other, so they're equal.
    no_shorter_from(left, other, later, now)
    no_shorter_from(other, left, later, now)
  }
}

pub proof fn all_are_met(parts: [Portion], past: [Demand], taken: Demand, planned: [Demand]) {
  require not rules.asks_too_much(parts, past + planned + [taken])

  claim not rules.asks_too_much(parts, past + [taken])
  claim not rules.asks_too_much(parts, past + [taken] + planned)
}

pub proof fn later_are_met(
  parts: [Portion],
  earlier: [Demand],
  left: [Portion],
  later: [Demand],
  now: Time,
) {
  require can_resume(parts, earlier, left, now), come_after(later, earlier, now)
  require not rules.asks_too_much(parts, earlier + later)

  claim not rules.asks_too_much(left, later)
}
