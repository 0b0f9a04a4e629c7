// Proves that a carry-over that's past moves nothing more, unless something is too late for it.

import ../carrying { CarryOver }
import ../portions { Demand, Portion, Time }
import ../terms/carry_rules {
  after_carry, carry_at, concerns, divide, due, is_missed, is_past, last_ledger, ledger_at, since,
}
import ../terms/rules { end_of_time, is_merged, is_stock }
import ./carried
import ./ledger_facts { closed_at }

pub proof fn same_past(a: Time?, b: Time?) {
  require every ends: Time { is_past(ends, a) == is_past(ends, b) }

  claim a == b

  if a is some(ends) { prove is_past(ends, a) and is_past(ends, b) }
  if b is some(ends) { prove is_past(ends, b) and is_past(ends, a) }
}

proof fn no_new_windows(parts: [Portion], demands: [Demand], plan: [CarryOver], at: Int) {
  require is_stock(parts),
    every carry in plan {
      carry.ends > at or every part in parts { not concerns(carry, part) }
    }

  decreases max(at - Int.min_value(), 0)

  claim every part in ledger_at(parts, demands, plan, at).left {
    any was in parts { rules.is_alike(part, was) }
  }

  if at > Int.min_value() {
    no_new_windows(parts, demands, plan, at - 1)
    left = closed_at(parts, demands, plan, at - 1).left
    prove every part in left {
      any was in parts { rules.is_alike(part, was) }
    }

    if carry_at(plan, at) is some(carry) {
      prove every part in after_carry(carry, left) {
        any was in parts { rules.is_alike(part, was) }
      } by {
        carried.comes_from(carry, left, part)
      }
    }
  }
}

// A past carry-over that concerns none of the units reports zeros. So do all before it, which are
// past too, and so can't have made any for it.
pub proof fn past_moves_nothing(
  parts: [Portion],
  demands: [Demand],
  plan: [CarryOver],
  carried_through: Time?,
  at: Int,
) {
  require is_stock(parts), every carry in plan { not is_missed(carry, carried_through, parts, []) }
  decreases max(at - Int.min_value(), 0)

  claim every report in ledger_at(parts, demands, plan, at).reports {
    if is_past(report.ends, carried_through) { report.carried == 0 and report.lost == 0 }
  }

  if at > Int.min_value() {
    past_moves_nothing(parts, demands, plan, carried_through, at - 1)
    if carry_at(plan, at) is some(carry) and is_past(at, carried_through) {
      no_new_windows(parts, demands, plan, at - 1)
      left = closed_at(parts, demands, plan, at - 1).left
      prove every part in left { not concerns(carry, part) }
      prove since(left, carry.ends, carry.starts) == 0
    }
  }
}

// A call that wasn't too late leaves no units that are. If its `now` was before a past
// carry-over's end, then all that it applied were past too, and moved nothing.
pub proof fn leaves_none_late(
  parts: [Portion],
  demands: [Demand],
  plan: [CarryOver],
  now: Time,
  lapsed: [Portion],
  rest: [Portion],
  before: Time?,
  after: Time?,
) {
  require is_stock(parts), is_merged(rest)
  require divide(lapsed, rest, last_ledger(parts, demands, due(plan, now)), now)
  require carry_rules.goes_through(before, due(plan, now), after)
  require every carry in plan { not is_missed(carry, before, parts, []) }

  claim every carry in plan { not is_missed(carry, after, rest, []) }

  if before is some(last) and last > now {
    no_new_windows(parts, demands, due(plan, now), end_of_time())
  }
}
