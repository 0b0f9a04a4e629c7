// The terms that the claims about carry-overs are written in. Like rules.stet, none of this is
// compiled, and it calls none of the code that it describes.

import ../carrying { CarryOver, CarryReport }
import ../portions { Demand, Portion, Shortfall, Time }
import ./rules {
  after_one, end_of_time, in_window, is_ahead, is_alike, is_merged, is_over, is_stock, is_sum,
  total, windows_match,
}

pub spec fn shares_an_end(plan: [CarryOver]) -> Bool {
  any j in 0..plan.size {
    any i in 0..j { plan[i].ends == plan[j].ends }
  }
}

pub spec fn is_by_end(plan: [CarryOver]) -> Bool {
  every j in 0..plan.size {
    every i in 0..j { plan[i].ends < plan[j].ends }
  }
}

pub spec fn concerns(carry: CarryOver, part: Portion) -> Bool {
  part.expires == carry.ends and part.starts >= carry.starts
}

// The units that have this expiry, and started at or after `from`.
pub spec fn since(parts: [Portion], expiry: Time?, from: Int) -> Int {
  parts.sum(part => if part.expires == expiry and part.starts >= from { part.units } else { 0 })
}

// How many of the units that started at or after `from` carry. Those that started earlier get only
// what these leave of the cap.
pub spec fn carried_since(carry: CarryOver, parts: [Portion], from: Int) -> Int {
  min(carry.cap, since(parts, carry.ends, max(from, carry.starts)))
}

// What an expiry gains when a carry-over moves that many units.
pub spec fn gain(carry: CarryOver, expiry: Time?, units: Int) -> Int {
  if expiry == carry.expires { units } else if expiry == carry.ends { -units } else { 0 }
}

// Whether the units that carry have the new expiry and their old start, and nothing else changed.
pub spec fn is_carried(carry: CarryOver, before: [Portion], after: [Portion]) -> Bool {
  every expiry: Time? {
    every from: Time {
      since(after, expiry, from)
        == since(before, expiry, from) + gain(carry, expiry, carried_since(carry, before, from))
    }
  }
}

pub spec fn is_report(carry: CarryOver, before: [Portion], report: CarryReport) -> Bool {
  concerned = since(before, carry.ends, carry.starts)
  report.ends == carry.ends
    and report.carried == min(carry.cap, concerned)
    and report.lost == concerned - report.carried
}

spec fn inserted(parts: [Portion], new: Portion) -> [Portion] {
  require is_merged(parts), total(parts) + new.units <= Int.max_value()

  claim is_merged(result) and total(result) == total(parts) + new.units
  claim every part in result {
    is_alike(part, new) or any was in parts { is_alike(part, was) }
  }

  claim windows_match(result, parts + [new])

  if new.units == 0 { return parts }
  last = parts.last() else return [new]
  rest = parts[..parts.size - 1]
  if is_alike(last, new) {
    return rest + [Portion { ..last, units: last.units + new.units }]
  }

  if is_ahead(last, new) { parts + [new] } else { inserted(rest, new) + [last] }
}

pub spec fn all_inserted(parts: [Portion]) -> [Portion] {
  require total(parts) <= Int.max_value()

  claim is_merged(result) and total(result) == total(parts)
  claim windows_match(result, parts)

  last = parts.last() else return []
  inserted(all_inserted(parts[..parts.size - 1]), last)
}

// Splits each portion that's concerned into what stays and what carries, starting from the back.
pub spec fn split(carry: CarryOver, parts: [Portion]) -> [Portion] {
  claim total(result) == total(parts)
  claim every at: Time { starting(result, at) == starting(parts, at) }

  last = parts.last() else return []
  rest = parts[..parts.size - 1]
  if not concerns(carry, last) { return split(carry, rest) + [last] }
  units = min(last.units, carry.cap)
  split(CarryOver { ..carry, cap: carry.cap - units }, rest)
    + [Portion { ..last, units: last.units - units }]
    + [Portion { units, starts: last.starts, expires: carry.expires }]
}

// The one merged list that `is_carried` allows, as `only_one_is_carried` shows.
pub spec fn after_carry(carry: CarryOver, parts: [Portion]) -> [Portion] {
  opaque

  claim is_merged(result)
  claim if is_stock(parts) { total(result) == total(parts) }

  if is_stock(parts) { all_inserted(split(carry, parts)) } else { [] }
}

pub spec fn report_of(carry: CarryOver, parts: [Portion]) -> CarryReport {
  claim if is_stock(parts) { is_report(carry, parts, result) }

  concerned = if is_stock(parts) { since(parts, carry.ends, carry.starts) } else { 0 }
  carried = min(carry.cap, concerned)
  CarryReport { ends: carry.ends, carried, lost: concerned - carried }
}

// What was taken from each portion of `before` to leave `after`.
pub spec fn taken(before: [Portion], after: [Portion]) -> [Portion] {
  require rules.is_reduced(before, after)

  claim is_sum(before, result, after)

  last = before.last() else return []
  place = before.size - 1
  taken(before[..place], after[..place])
    + [Portion { ..last, units: last.units - after[place].units }]
}

// What has happened so far. `left` has every unit that isn't used, whether or not it has lapsed.
pub spec data Ledger { used: List<Portion>, left: List<Portion>, reports: List<CarryReport> }

pub spec fn asked_on(demands: [Demand], at: Int) -> Int {
  demands.sum(demand => if demand.at == at { demand.units } else { 0 })
}

pub spec fn carry_at(plan: [CarryOver], at: Int) -> CarryOver? {
  opaque

  claim if result is some(found) { found.ends == at and plan.has(found) }
  claim if result is none {
    every carry in plan { carry.ends != at }
  }

  plan.first_where(carry => carry.ends == at)
}

// How things stand when the demands at `at` are about to be served. It lives through every time
// that an Int can hold. Each has its carry-over, if there is one, and then its demands.
pub spec fn ledger_at(parts: [Portion], demands: [Demand], plan: [CarryOver], at: Int) -> Ledger {
  decreases max(at - Int.min_value(), 0)
  claim if is_stock(parts) { is_stock(result.left) }

  if at <= Int.min_value() { return Ledger { used: [], left: parts, reports: [] } }
  was = ledger_at(parts, demands, plan, at - 1)
  left = after_one(was.left, asked_on(demands, at - 1), at - 1)
  used = was.used + taken(was.left, left)
  carry = carry_at(plan, at) else return Ledger { used, left, reports: was.reports }
  Ledger { used, left: after_carry(carry, left), reports: was.reports + [report_of(carry, left)] }
}

pub spec fn last_ledger(parts: [Portion], demands: [Demand], plan: [CarryOver]) -> Ledger {
  ledger_at(parts, demands, plan, end_of_time())
}

// Whether these are the units that the ledger has left, divided by whether they've expired by
// `now`.
pub spec fn divide(lapsed: [Portion], remaining: [Portion], ledger: Ledger, now: Time) -> Bool {
  is_sum(ledger.left, lapsed, remaining)
    and (every part in lapsed { is_over(part, now) })
    and every part in remaining { not is_over(part, now) }
}

// The units that the demands at `at` can draw on.
pub spec fn on_hand(parts: [Portion], demands: [Demand], plan: [CarryOver], at: Int) -> Int {
  claim result >= 0

  rules.usable(ledger_at(parts, demands, plan, at).left, at)
}

// How short a demand is, once those for the same time that are listed before it have been served.
pub spec fn short_under(parts: [Portion], demands: [Demand], plan: [CarryOver], index: Int) -> Int {
  require 0 <= index < demands.size

  at = demands[index].at
  there = max(on_hand(parts, demands, plan, at) - asked_on(demands[..index], at), 0)
  max(demands[index].units - there, 0)
}

// Whether this says how short its demand is, and none with an earlier turn is short.
pub spec fn is_first_shortfall_under(
  parts: [Portion],
  demands: [Demand],
  plan: [CarryOver],
  short: Shortfall,
) -> Bool {
  rules.name_their_demands(demands, [], [short])
    and short.missing == short_under(parts, demands, plan, short.demand)
    and every index, other in demands {
      if rules.is_sooner(other.at, index, short.at, short.demand) {
        short_under(parts, demands, plan, index) == 0
      }
    }
}

pub spec fn is_any_short(parts: [Portion], demands: [Demand], plan: [CarryOver]) -> Bool {
  any index in 0..demands.size { short_under(parts, demands, plan, index) > 0 }
}

pub spec fn due(plan: [CarryOver], now: Time) -> [CarryOver] {
  plan.filter(carry => carry.ends <= now)
}

pub spec fn is_unsettled(demands: [Demand], plan: [CarryOver], now: Time) -> Bool {
  any carry in plan {
    any demand in demands { now < carry.ends <= demand.at }
  }
}

// Whether a carry-over with this end is past, for an amount with that `carried_through`.
pub spec fn is_past(ends: Time, carried_through: Time?) -> Bool {
  carried_through is some(last) and ends <= last
}

// Whether just those carry-overs are past `after` that were `before`, or that end no later than one
// that was applied.
pub spec fn goes_through(before: Time?, applied: [CarryOver], after: Time?) -> Bool {
  every ends: Time {
    is_past(ends, after) == (is_past(ends, before) or any carry in applied { ends <= carry.ends })
  }
}

// Whether the carry-over is past, and some of the units or demands should have come before it.
pub spec fn is_missed(
  carry: CarryOver,
  carried_through: Time?,
  parts: [Portion],
  demands: [Demand],
) -> Bool {
  is_past(carry.ends, carried_through)
    and ((any part in parts { concerns(carry, part) })
      or any demand in demands { demand.at < carry.ends })
}

// Each carry-over has one report, earliest first, and none carried more than its cap.
pub spec fn reports_each(plan: [CarryOver], reports: [CarryReport]) -> Bool {
  (every j in 0..reports.size {
    every i in 0..j { reports[i].ends < reports[j].ends }
  })
    and (every carry in plan {
      any report in reports { report.ends == carry.ends }
    })
    and every report in reports {
      carry_at(plan, report.ends) is some(carry) and report.carried <= carry.cap
    }
}

pub spec fn starting(parts: [Portion], at: Time) -> Int {
  parts.sum(part => if part.starts == at { part.units } else { 0 })
}

pub spec fn with_expiry(parts: [Portion], expiry: Time?) -> Int {
  since(parts, expiry, Int.min_value())
}

pub spec fn reported_gain(plan: [CarryOver], reports: [CarryReport], expiry: Time?) -> Int {
  reports.sum(report => if carry_at(plan, report.ends) is some(carry) {
    gain(carry, expiry, report.carried)
  } else {
    0
  })
}

// No unit is made or lost, or changes its start. Expiries change by just what's reported as
// carried, and no unit leaves a window that no carry-over concerns.
pub spec fn is_conserved(
  before: [Portion],
  after: [Portion],
  plan: [CarryOver],
  reports: [CarryReport],
) -> Bool {
  opaque

  total(after) == total(before)
    and (every at: Time { starting(after, at) == starting(before, at) })
    and (every expiry: Time? {
      with_expiry(after, expiry)
        == with_expiry(before, expiry) + reported_gain(plan, reports, expiry)
    })
    and every window: Portion {
      in_window(after, window) >= in_window(before, window)
        or any carry in plan { concerns(carry, window) }
    }
}

// Whether one more demand, listed at `place`, is met in full and leaves each of the known ones
// exactly as short as it was.
pub spec fn costs_nobody_under(
  parts: [Portion],
  known: [Demand],
  plan: [CarryOver],
  extra: Demand,
  place: Int,
) -> Bool {
  require 0 <= place <= known.size

  all = known[..place] + [extra] + known[place..]
  short_under(parts, all, plan, place) == 0 and every i in 0..known.size {
    short_under(parts, all, plan, if i < place { i } else { i + 1 })
      == short_under(parts, known, plan, i)
  }
}

// Whether that demand is short itself, or leaves a known one shorter.
pub spec fn costs_somebody(
  parts: [Portion],
  known: [Demand],
  plan: [CarryOver],
  extra: Demand,
  place: Int,
) -> Bool {
  require 0 <= place <= known.size

  all = known[..place] + [extra] + known[place..]
  short_under(parts, all, plan, place) > 0 or any i in 0..known.size {
    short_under(parts, all, plan, if i < place { i } else { i + 1 })
      > short_under(parts, known, plan, i)
  }
}

// Taking up to `spare` today costs nobody, and taking any more costs somebody.
pub spec fn is_spare(
  parts: [Portion],
  known: [Demand],
  plan: [CarryOver],
  today: Time,
  spare: Int,
) -> Bool {
  opaque

  every extra: Demand {
    every place in 0..=known.size {
      extra.at != today
        or if extra.units <= spare {
          costs_nobody_under(parts, known, plan, extra, place)
        } else {
          costs_somebody(parts, known, plan, extra, place)
        }
    }
  }
}

pub spec fn expired_by(parts: [Portion], at: Int) -> Int {
  parts.sum(part => if is_over(part, at) { part.units } else { 0 })
}

// The units that are never used, and whose last expiry is at or before the deadline.
pub spec fn lapsing(parts: [Portion], demands: [Demand], plan: [CarryOver], deadline: Int) -> Int {
  expired_by(last_ledger(parts, demands, plan).left, deadline)
}

// Of all that could be taken today, up to `spare`, `taken` is the fewest units that let the fewest
// lapse by the deadline. That's `saved` fewer than if nothing is taken.
pub spec fn is_reminder(
  parts: [Portion],
  known: [Demand],
  plan: [CarryOver],
  deadline: Time,
  spare: Int,
  taken: Demand,
  saved: Int,
) -> Bool {
  least = lapsing(parts, known + [taken], plan, deadline)
  taken.units <= spare
    and saved == lapsing(parts, known, plan, deadline) - least
    and every other: Demand {
      if other.at == taken.at and other.units <= spare {
        lapsing(parts, known + [other], plan, deadline)
          >= least + if other.units < taken.units { 1 } else { 0 }
      }
    }
}
