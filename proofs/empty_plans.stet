// Proves that with no carry-overs, the ledger gives the answers of the calls that take none.

import ../portions { Demand, Portion }
import ../terms/carry_rules { asked_on, last_ledger, ledger_at, short_under }
import ../terms/rules {
  after_one, ahead_of, end_of_time, is_most_served, is_stock, is_sum, short_by, total,
  windows_match,
}
import ./bottlenecks { after_all, is_by_time }
import ./one_demand { served_in_two_goes }
import ./remainders
import ./shortages
import ./windows

// With no carry-overs, the ledger is what drawing the demands one by one leaves.
proof fn drawn_one_by_one(parts: [Portion], demands: [Demand], queue: [Demand], at: Int) {
  require at >= Int.min_value(), is_by_time(queue), every demand in queue { demand.at <= at }
  require every time in Int.min_value()..at { asked_on(queue, time) == asked_on(demands, time) }
  decreases at - Int.min_value() + queue.size

  spec stock = ledger_at(parts, demands, [], at).left
  claim after_all(parts, queue) == after_one(stock, asked_on(queue, at), at)

  if queue.last() is some(last) and last.at == at {
    earlier = queue[..queue.size - 1]
    drawn_one_by_one(parts, demands, earlier, at)
    bottlenecks.one_more_demand(parts, earlier, last)
    served_in_two_goes(stock, asked_on(earlier, at), last.units, at)
  } else {
    prove asked_on(queue, at) == 0
    one_demand.nothing_to_draw(stock, 0, at)
    if at > Int.min_value() { drawn_one_by_one(parts, demands, queue, at - 1) }
  }
}

pub proof fn left_with_none(parts: [Portion], demands: [Demand], queue: [Demand]) {
  require is_by_time(queue), is_permutation(queue, demands)

  claim last_ledger(parts, demands, []).left == after_all(parts, queue)

  drawn_one_by_one(parts, demands, queue, end_of_time())
}

proof fn windows_with_none(parts: [Portion], demands: [Demand], at: Int) {
  decreases max(at - Int.min_value(), 0)

  spec ledger = ledger_at(parts, demands, [], at)
  claim is_sum(parts, ledger.used, ledger.left)

  if at > Int.min_value() { windows_with_none(parts, demands, at - 1) }
}

// With no carry-overs, what a demand misses when its turn comes is what it adds to the shortage.
pub proof fn short_with_none(parts: [Portion], demands: [Demand], index: Int) {
  require is_stock(parts), 0 <= index < demands.size <= Size.max_items()

  claim short_under(parts, demands, [], index) == short_by(parts, demands, index)

  (ahead, own, at) = (ahead_of(demands, index), demands[index], demands[index].at)
  queue = ahead.sorted_by(demand => demand.at)
  prove every time in Int.min_value()..at { asked_on(queue, time) == asked_on(demands, time) } by {
    prove asked_on(ahead, time)
      == asked_on(demands[..index], time) + asked_on(demands[index..], time)
  }

  prove asked_on(queue, at) == asked_on(ahead, at)
  prove asked_on(ahead, at) == asked_on(demands[..index], at)
  prove ahead.size < demands.size
  drawn_one_by_one(parts, demands, queue, at)
  served_in_two_goes(ledger_at(parts, demands, [], at).left, asked_on(queue, at), own.units, at)
  bottlenecks.one_more_demand(parts, queue, own)
  shortages.found_by_drawing(parts, ahead, queue)
  shortages.found_by_drawing(parts, ahead + [own], queue + [own])
}

// What `draw_all` claims of the units that are left holds for any list of the ledger's.
pub proof fn leaves_what_it_should(parts: [Portion], demands: [Demand], left: [Portion]) {
  spec ledger = last_ledger(parts, demands, [])

  require is_stock(parts), demands.size <= Size.max_items()
  require windows_match(left, ledger.left), total(left) == total(ledger.left)

  claim rules.can_resume(parts, demands, left, Int.min_value())
  claim is_most_served(parts, demands, total(parts) - total(left))
  claim is_sum(parts, ledger.used, left)

  queue = demands.sorted_by(demand => demand.at)
  left_with_none(parts, demands, queue)
  windows_with_none(parts, demands, end_of_time())
  bottlenecks.serves_the_most(parts, queue)
  remainders.can_resume_after_drawing(parts, demands, queue)
  windows.same_reach(ledger.left, left)
  remainders.can_resume_with_same_reach(parts, demands, ledger.left, left, Int.min_value())
}
