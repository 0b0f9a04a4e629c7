// Proves that jumping from one demand to the next is the same as living through every time between.

import ../carrying { CarryOver, CarryReport }
import ../drawing { Demand, Draw, Shortfall }
import ../portions { Portion, Time }
import ../terms/carry_rules {
  after_carry, asked_on, carry_at, due, is_by_end, is_conserved, last_ledger, ledger_at, report_of,
  short_under,
}
import ../terms/rules {
  after_one, ahead_of, drawn_from, in_window, is_soonest_first, is_stock, missed_by, short_by,
  total, usable,
}
import ./bottlenecks { after_all, is_by_time }
import ./carried
import ./shortages

pub proof fn served_in_two_goes(parts: [Portion], first: Int, second: Int, at: Int) {
  require first >= 0, second >= 0
  decreases parts.size

  claim usable(after_one(parts, first, at), at) == max(usable(parts, at) - first, 0)
  claim after_one(after_one(parts, first, at), second, at) == after_one(parts, first + second, at)

  if parts.size > 0 {
    last = parts.size - 1
    served_in_two_goes(parts[..last], first, second, at)
    prove after_one(parts, first, at)[..last] == after_one(parts[..last], first, at)
  }
}

pub spec fn left_after(parts: [Portion], run: [CarryOver]) -> [Portion] {
  claim if is_stock(parts) { is_stock(result) and total(result) == total(parts) }

  last = run.last() else return parts
  after_carry(last, left_after(parts, run[..run.size - 1]))
}

pub spec fn reports_of(parts: [Portion], run: [CarryOver]) -> [CarryReport] {
  claim result.size == run.size

  last = run.last() else return []
  earlier = run[..run.size - 1]
  reports_of(parts, earlier) + [report_of(last, left_after(parts, earlier))]
}

// Carrying only makes a unit expire later, so no earlier draw comes to have passed over it.
pub proof fn still_soonest_first(draws: [Draw], parts: [Portion], run: [CarryOver]) {
  require is_stock(parts), is_soonest_first(draws, parts)
  require every carry in run {
    every draw in draws { draw.at < carry.ends }
  }

  decreases run.size

  claim is_soonest_first(draws, left_after(parts, run))

  if run.last() is some(last) {
    before = left_after(parts, run[..run.size - 1])
    still_soonest_first(draws, parts, run[..run.size - 1])
    prove every part in after_carry(last, before) {
      every draw in draws { not rules.passes_over(draw, part) }
    } by {
      carried.comes_from(last, before, part)
    }
  }
}

// Whether just the first `count` of the carry-overs end by `at`.
pub spec fn have_ended(schedule: [CarryOver], count: Int, at: Int) -> Bool {
  0 <= count <= schedule.size and every k, carry in schedule { (k < count) == (carry.ends <= at) }
}

// What a pass through time has produced so far.
pub spec data Progress { left: List<Portion>, draws: List<Draw>, reports: List<CarryReport> }

// Whether that's the ledger at `at`, once `asked` units of that time's demands have had their turn.
pub spec fn stands_at(
  parts: [Portion],
  demands: [Demand],
  plan: [CarryOver],
  at: Int,
  asked: Int,
  now: Progress,
) -> Bool {
  opaque

  ledger = ledger_at(parts, demands, plan, at)
  now.left == after_one(ledger.left, asked, at)
    and now.reports == ledger.reports
    and every window: Portion {
      drawn_from(now.draws, window) + in_window(now.left, window)
        == in_window(ledger.used, window) + in_window(ledger.left, window)
    }
}

pub spec fn Progress.carried(self, run: [CarryOver]) -> Progress {
  Progress {
    left: left_after(@left, run),
    draws: @draws,
    reports: @reports + reports_of(@left, run),
  }
}

proof fn one_tick(
  parts: [Portion],
  demands: [Demand],
  plan: [CarryOver],
  at: Int,
  was: Progress,
  now: Progress,
) {
  require at > Int.min_value(),
    stands_at(parts, demands, plan, at - 1, asked_on(demands, at - 1), was)
  require now.draws == was.draws
  require if carry_at(plan, at) is some(carry) {
    now.left == after_carry(carry, was.left)
      and now.reports == was.reports + [report_of(carry, was.left)]
  } else {
    now.left == was.left and now.reports == was.reports
  }

  claim stands_at(parts, demands, plan, at, 0, now)

  (before, ledger) = (ledger_at(parts, demands, plan, at - 1), ledger_at(parts, demands, plan, at))
  prove ledger.left == now.left and ledger.reports == now.reports
  prove every window: Portion {
    drawn_from(now.draws, window) == in_window(ledger.used, window)
  }

  bottlenecks.nothing_to_draw(now.left, 0, at)
}

pub proof fn moves_on(
  parts: [Portion],
  demands: [Demand],
  schedule: [CarryOver],
  from: Int,
  to: Int,
  was: Progress,
  count: Int,
) {
  require Int.min_value() <= from < to, every demand in demands { not (from < demand.at < to) }
  require stands_at(parts, demands, schedule, from, asked_on(demands, from), was)
  require is_by_end(schedule), have_ended(schedule, was.reports.size, from)
  require have_ended(schedule, count, to), was.reports.size <= count
  decreases to - from

  spec now = was.carried(schedule[was.reports.size..count])
  claim stands_at(parts, demands, schedule, to, 0, now)

  start = was.reports.size
  fewer = if carry_at(schedule, to) is none { count } else { count - 1 }
  prove if carry_at(schedule, to) is some(carry) { start < count and carry == schedule[count - 1] }
  if from < to - 1 {
    moves_on(parts, demands, schedule, from, to - 1, was, fewer)
    one_tick(parts, demands, schedule, to, was.carried(schedule[start..fewer]), now)
  } else {
    one_tick(parts, demands, schedule, to, was, now)
  }
}

// With no carry-overs, the ledger is what drawing the demands one by one leaves.
proof fn drawn_one_by_one(parts: [Portion], demands: [Demand], queue: [Demand], at: Int) {
  require at >= Int.min_value(), is_by_time(queue), every demand in queue { demand.at <= at }
  require every time in Int.min_value()..at { asked_on(queue, time) == asked_on(demands, time) }
  decreases at - Int.min_value() + queue.size

  spec stock = ledger_at(parts, demands, [], at).left
  claim after_all(parts, queue) == after_one(stock, asked_on(queue, at), at)

  if queue.last() is some(last) and last.at == at {
    earlier = queue[..queue.size - 1]
    drawn_one_by_one(parts, demands, earlier, at)
    bottlenecks.one_more_demand(parts, earlier, last)
    served_in_two_goes(stock, asked_on(earlier, at), last.units, at)
  } else {
    prove asked_on(queue, at) == 0
    bottlenecks.nothing_to_draw(stock, 0, at)
    if at > Int.min_value() { drawn_one_by_one(parts, demands, queue, at - 1) }
  }
}

pub proof fn left_with_none(parts: [Portion], demands: [Demand], queue: [Demand]) {
  require is_by_time(queue), is_permutation(queue, demands)

  claim last_ledger(parts, demands, []).left == after_all(parts, queue)

  end = Int.max_value() + 1
  drawn_one_by_one(parts, demands, queue, end)
}

pub proof fn windows_with_none(parts: [Portion], demands: [Demand], at: Int) {
  decreases max(at - Int.min_value(), 0)

  spec ledger = ledger_at(parts, demands, [], at)
  claim every window: Portion {
    in_window(ledger.used, window) + in_window(ledger.left, window) == in_window(parts, window)
  }

  if at > Int.min_value() { windows_with_none(parts, demands, at - 1) }
}

// With no carry-overs, what a demand misses when its turn comes is what it adds to the shortage.
pub proof fn short_with_none(parts: [Portion], demands: [Demand], index: Int) {
  require is_stock(parts), 0 <= index < demands.size <= 1 << 48

  claim short_under(parts, demands, [], index) == short_by(parts, demands, index)

  (ahead, own, at) = (ahead_of(demands, index), demands[index], demands[index].at)
  queue = ahead.sorted_by(demand => demand.at)
  prove every time in Int.min_value()..at { asked_on(queue, time) == asked_on(demands, time) } by {
    prove asked_on(ahead, time)
      == asked_on(demands[..index], time) + asked_on(demands[index..], time)
  }

  prove asked_on(queue, at) == asked_on(ahead, at)
  prove asked_on(ahead, at) == asked_on(demands[..index], at)
  prove ahead.size < demands.size
  drawn_one_by_one(parts, demands, queue, at)
  served_in_two_goes(ledger_at(parts, demands, [], at).left, asked_on(queue, at), own.units, at)
  bottlenecks.one_more_demand(parts, queue, own)
  shortages.found_by_drawing(parts, ahead, queue)
  shortages.found_by_drawing(parts, ahead + [own], queue + [own])
}

// Whether two plans have the same carry-over, or none, at each time up to `at`.
pub spec fn agree_until(a: [CarryOver], b: [CarryOver], at: Int) -> Bool {
  (every carry in a { carry.ends > at or b.has(carry) })
    and (every carry in b { carry.ends > at or a.has(carry) })
    and every one in a {
      every other in b { one.ends != other.ends or one == other }
    }
}

pub proof fn same_ledger(
  parts: [Portion],
  a: [Demand],
  b: [Demand],
  plan_a: [CarryOver],
  plan_b: [CarryOver],
  at: Int,
) {
  require agree_until(plan_a, plan_b, at)
  require every time in Int.min_value()..at { asked_on(a, time) == asked_on(b, time) }
  decreases max(at - Int.min_value(), 0)

  claim ledger_at(parts, a, plan_a, at) == ledger_at(parts, b, plan_b, at)

  if at > Int.min_value() {
    same_ledger(parts, a, b, plan_a, plan_b, at - 1)
    prove carry_at(plan_a, at) == carry_at(plan_b, at)
  }
}

pub proof fn same_shortfalls(parts: [Portion], demands: [Demand], a: [CarryOver], b: [CarryOver]) {
  require every demand in demands { agree_until(a, b, demand.at) }

  claim every index in 0..demands.size {
    short_under(parts, demands, a, index) == short_under(parts, demands, b, index)
  } by {
    same_ledger(parts, demands, demands, a, b, demands[index].at)
  }
}

proof fn conserved_until(parts: [Portion], demands: [Demand], plan: [CarryOver], at: Int) {
  require is_stock(parts)
  decreases max(at - Int.min_value(), 0)

  spec ledger = ledger_at(parts, demands, plan, at)
  claim is_conserved(parts, ledger.used + ledger.left, plan, ledger.reports)

  if at > Int.min_value() {
    conserved_until(parts, demands, plan, at - 1)
    was = ledger_at(parts, demands, plan, at - 1)
    left = after_one(was.left, asked_on(demands, at - 1), at - 1)
    used = was.used + carry_rules.taken(was.left, left)
    carried.still_conserved(parts, was.used + was.left, used + left, plan, was.reports)
    if carry_at(plan, at) is some(carry) {
      carried.carrying_conserves(
        parts,
        carry_rules.Ledger { used, left, reports: was.reports },
        plan,
        carry,
      )
    }
  }
}

proof fn reported_until(parts: [Portion], demands: [Demand], plan: [CarryOver], at: Int) {
  decreases max(at - Int.min_value(), 0)

  spec reports = ledger_at(parts, demands, plan, at).reports
  claim every j in 0..reports.size {
    every i in 0..j { reports[i].ends < reports[j].ends }
  }

  claim every carry in plan {
    carry.ends > at or any report in reports { report.ends == carry.ends }
  }

  claim every report in reports {
    report.ends <= at and carry_at(plan, report.ends) is some(carry) and report.carried <= carry.cap
  }

  if at > Int.min_value() { reported_until(parts, demands, plan, at - 1) }
}

// What a caller's list, in any order, gets from the ledger of the sorted one.
pub proof fn in_any_order(
  parts: [Portion],
  demands: [Demand],
  schedule: [CarryOver],
  plan: [CarryOver],
  now: Time,
  after: [Portion],
) {
  spec ledger = last_ledger(parts, demands, due(schedule, now))

  require is_stock(parts), is_by_end(schedule), is_permutation(schedule, plan)
  require every window: Portion {
    in_window(after, window) == in_window(ledger.used + ledger.left, window)
  }

  claim ledger == last_ledger(parts, demands, due(plan, now))
  claim is_conserved(parts, after, due(plan, now), ledger.reports)
  claim carry_rules.reports_each(due(plan, now), ledger.reports)

  end = Int.max_value() + 1
  prove agree_until(schedule, plan, end)
  same_ledger(parts, demands, demands, due(schedule, now), due(plan, now), end)
  conserved_until(parts, demands, due(plan, now), end)
  carried.still_conserved(parts, ledger.used + ledger.left, after, due(plan, now), ledger.reports)
  reported_until(parts, demands, due(plan, now), end)
}

pub proof fn first_is_earliest_under(
  parts: [Portion],
  demands: [Demand],
  plan: [CarryOver],
  shortfalls: [Shortfall],
) {
  require rules.name_their_demands(demands, [], shortfalls), rules.shortfalls_take_turns(shortfalls)
  require every i in 0..demands.size {
    missed_by(shortfalls, i) == short_under(parts, demands, plan, i)
  }

  claim shortfalls.is_empty() == not carry_rules.is_any_short(parts, demands, plan)
  claim if shortfalls.first() is some(first) {
    carry_rules.is_first_shortfall(parts, demands, plan, first)
  }

  if shortfalls.first() is some(first) {
    prove missed_by(shortfalls, first.demand) == first.missing
  }
}
