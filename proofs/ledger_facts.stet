// Proves what a ledger depends on, and that it conserves every unit and reports every carry-over.

import ../carrying { CarryOver }
import ../portions { Demand, Portion, Shortfall, Time }
import ../terms/carry_rules {
  Ledger, asked_on, carry_at, due, is_by_end, is_conserved, last_ledger, ledger_at, shares_an_end,
  short_under,
}
import ../terms/rules { after_one, end_of_time, is_stock, missed_by, windows_match }
import ./carried

// How things stand once the demands at `at` have been served.
pub spec fn closed_at(parts: [Portion], demands: [Demand], plan: [CarryOver], at: Int) -> Ledger {
  was = ledger_at(parts, demands, plan, at)
  left = after_one(was.left, asked_on(demands, at), at)
  Ledger { used: was.used + carry_rules.taken(was.left, left), left, reports: was.reports }
}

pub proof fn ends_differ(plan: [CarryOver]) {
  require not shares_an_end(plan)

  claim every one in plan {
    every other in plan { one.ends != other.ends or one == other }
  }
}

// Whether two plans have the same carry-over, or none, at each time up to `at`.
pub spec fn agree_until(a: [CarryOver], b: [CarryOver], at: Int) -> Bool {
  (every carry in a { carry.ends > at or b.has(carry) })
    and (every carry in b { carry.ends > at or a.has(carry) })
    and every one in a {
      every other in b { one.ends != other.ends or one == other }
    }
}

pub proof fn same_ledger(
  parts: [Portion],
  a: [Demand],
  b: [Demand],
  plan_a: [CarryOver],
  plan_b: [CarryOver],
  at: Int,
) {
  require agree_until(plan_a, plan_b, at)
  require every time in Int.min_value()..at { asked_on(a, time) == asked_on(b, time) }
  decreases max(at - Int.min_value(), 0)

  claim ledger_at(parts, a, plan_a, at) == ledger_at(parts, b, plan_b, at)

  if at > Int.min_value() {
    same_ledger(parts, a, b, plan_a, plan_b, at - 1)
    prove carry_at(plan_a, at) == carry_at(plan_b, at)
  }
}

pub proof fn same_shortfalls(parts: [Portion], demands: [Demand], a: [CarryOver], b: [CarryOver]) {
  require every demand in demands { agree_until(a, b, demand.at) }

  claim every index in 0..demands.size {
    short_under(parts, demands, a, index) == short_under(parts, demands, b, index)
  } by {
    same_ledger(parts, demands, demands, a, b, demands[index].at)
  }
}

proof fn conserved_until(parts: [Portion], demands: [Demand], plan: [CarryOver], at: Int) {
  require is_stock(parts)
  decreases max(at - Int.min_value(), 0)

  spec ledger = ledger_at(parts, demands, plan, at)
  claim is_conserved(parts, ledger.used + ledger.left, plan, ledger.reports)

  if at > Int.min_value() {
    conserved_until(parts, demands, plan, at - 1)
    was = ledger_at(parts, demands, plan, at - 1)
    left = after_one(was.left, asked_on(demands, at - 1), at - 1)
    used = was.used + carry_rules.taken(was.left, left)
    carried.still_conserved(parts, was.used + was.left, used + left, plan, was.reports)
    if carry_at(plan, at) is some(carry) {
      carried.carrying_conserves(parts, Ledger { used, left, reports: was.reports }, plan, carry)
    }
  }
}

proof fn reported_until(parts: [Portion], demands: [Demand], plan: [CarryOver], at: Int) {
  decreases max(at - Int.min_value(), 0)

  spec reports = ledger_at(parts, demands, plan, at).reports
  claim every j in 0..reports.size {
    every i in 0..j { reports[i].ends < reports[j].ends }
  }

  claim every carry in plan {
    carry.ends > at or any report in reports { report.ends == carry.ends }
  }

  claim every report in reports {
    report.ends <= at and carry_at(plan, report.ends) is some(carry) and report.carried <= carry.cap
  }

  if at > Int.min_value() { reported_until(parts, demands, plan, at - 1) }
}

// What a caller's list, in any order, gets from the ledger of the sorted one.
pub proof fn in_any_order(
  parts: [Portion],
  demands: [Demand],
  schedule: [CarryOver],
  plan: [CarryOver],
  now: Time,
  after: [Portion],
) {
  spec ledger = last_ledger(parts, demands, due(schedule, now))

  require is_stock(parts), is_by_end(schedule), is_permutation(schedule, plan)
  require windows_match(after, ledger.used + ledger.left)

  claim ledger == last_ledger(parts, demands, due(plan, now))
  claim is_conserved(parts, after, due(plan, now), ledger.reports)
  claim carry_rules.reports_each(due(plan, now), ledger.reports)

  prove agree_until(schedule, plan, end_of_time())
  same_ledger(parts, demands, demands, due(schedule, now), due(plan, now), end_of_time())
  conserved_until(parts, demands, due(plan, now), end_of_time())
  carried.still_conserved(parts, ledger.used + ledger.left, after, due(plan, now), ledger.reports)
  reported_until(parts, demands, due(plan, now), end_of_time())
}

pub proof fn first_is_earliest_under(
  parts: [Portion],
  demands: [Demand],
  plan: [CarryOver],
  shortfalls: [Shortfall],
) {
  require rules.name_their_demands(demands, [], shortfalls), rules.shortfalls_take_turns(shortfalls)
  require every i in 0..demands.size {
    missed_by(shortfalls, i) == short_under(parts, demands, plan, i)
  }

  claim shortfalls.is_empty() == not carry_rules.is_any_short(parts, demands, plan)
  claim if shortfalls.first() is some(first) {
    carry_rules.is_first_shortfall_under(parts, demands, plan, first)
  }

  if shortfalls.first() is some(first) {
    prove missed_by(shortfalls, first.demand) == first.missing
  }
}
