// Proves how the shortage of a list of demands falls on each one of them.

import ./bottlenecks { after_all, after_one, ceiling, is_by_time, is_most_served }
import ./drawing { Demand, Shortfall }
import ./portions { Portion, Time }
import ./rules { asked_at, demanded, excess, is_in_order, missed_by, short_by, shortage, total }

pub proof fn the_rest_is_short(parts: [Portion], demands: [Demand], served: Int) {
  require is_most_served(parts, demands, served)

  claim shortage(parts, demands) == demanded(demands) - served
}

// The shortage is what goes unserved when the same demands are drawn in time order.
pub proof fn found_by_drawing(parts: [Portion], demands: [Demand], queue: [Demand]) {
  require is_in_order(parts), is_by_time(queue), queue.size <= 1 << 48
  require every times: List<Time> { asked_at(queue, times) == asked_at(demands, times) }

  spec served = total(parts) - total(after_all(parts, queue))
  claim shortage(parts, demands) == demanded(queue) - served

  prove shortage(parts, demands) == shortage(parts, queue)
  bottlenecks.serves_the_most(parts, queue)
  the_rest_is_short(parts, queue, served)
}

pub proof fn first_is_earliest(parts: [Portion], demands: [Demand], shortfalls: [Shortfall]) {
  require rules.name_their_demands(demands, [], shortfalls), rules.shortfalls_take_turns(shortfalls)
  require every i in 0..demands.size { missed_by(shortfalls, i) == short_by(parts, demands, i) }

  claim if shortfalls.first() is some(first) { rules.is_first_shortfall(parts, demands, first) }

  if shortfalls.first() is some(first) {
    prove missed_by(shortfalls[1..], first.demand) == 0
    prove every i, other in demands {
      if rules.is_sooner(other.at, i, first.at, first.demand) { missed_by(shortfalls, i) == 0 }
    }
  }
}
