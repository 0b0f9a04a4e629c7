// Proves that under carry-overs, taking more today never makes more lapse by any deadline.
//
// More can lapse at one time, since a unit that's gone frees the cap for an older one, which may
// fail to carry again. But that one would otherwise have lapsed already. So the proof compares two
// stories that differ by one unit, and keeps count of how many fewer have lapsed so far.

import ../carrying { CarryOver }
import ../portions { Demand, Portion, Time }
import ../terms/carry_rules {
  after_carry, asked_on, carry_at, expired_by, lapsing, ledger_at, since, with_expiry,
}
import ../terms/rules { after_one, end_of_time, fits_int, is_in_order, is_stock }
import ./carried
import ./ledger_facts
import ./margins { is_by, is_no_better, outlasts, started, usable_by }
import ./one_demand
import ./windows

proof fn lapsed_for_good(
  parts: [Portion],
  demands: [Demand],
  plan: [CarryOver],
  expiry: Time,
  at: Int,
) {
  require is_stock(parts), expiry <= at
  decreases at - expiry

  claim with_expiry(ledger_at(parts, demands, plan, at).left, expiry)
    == with_expiry(ledger_at(parts, demands, plan, expiry).left, expiry)

  if at > expiry {
    lapsed_for_good(parts, demands, plan, expiry, at - 1)
    (was, asked) = (ledger_at(parts, demands, plan, at - 1).left, asked_on(demands, at - 1))
    one_demand.expired_stay(was, asked, at - 1)
    carried.same_since(after_one(was, asked, at - 1), was, expiry, Int.min_value())
    if carry_at(plan, at) is some(carry) {
      carried.after_is_carried(carry, after_one(was, asked, at - 1))
    }
  }
}

proof fn lapses_at(parts: [Portion], demands: [Demand], plan: [CarryOver], at: Int) {
  require is_stock(parts), fits_int(at)

  claim lapsing(parts, demands, plan, at)
    == lapsing(parts, demands, plan, at - 1)
      + with_expiry(ledger_at(parts, demands, plan, at).left, at)

  lapsed_for_good(parts, demands, plan, at, end_of_time())
}

// What lapses by a deadline depends only on the demands before it.
pub proof fn same_lapsing(
  parts: [Portion],
  a: [Demand],
  b: [Demand],
  plan: [CarryOver],
  deadline: Int,
) {
  require is_stock(parts), deadline <= Int.max_value(), carry_rules.is_by_end(plan)
  require every time in Int.min_value()..deadline { asked_on(a, time) == asked_on(b, time) }
  decreases max(deadline - Int.min_value() + 1, 0)

  claim lapsing(parts, a, plan, deadline) == lapsing(parts, b, plan, deadline)

  if deadline >= Int.min_value() {
    same_lapsing(parts, a, b, plan, deadline - 1)

    // The two ledgers are the same at the deadline, so the same units lapse then.
    ledger_facts.same_ledger(parts, a, b, plan, plan, deadline)
    lapses_at(parts, a, plan, deadline)
  } else {
    prove lapsing(parts, a, plan, deadline) == 0
  }
}

spec fn gap(a: [Portion], b: [Portion], expiry: Time?, from: Int) -> Int {
  since(b, expiry, from) - since(a, expiry, from)
}

// Of the units that haven't expired, `a` differs from `b` by at most one, whose expiry is `odd`.
// That one is missing, or if some have been `saved`, may have an older one in its place.
spec fn is_one_behind(a: [Portion], b: [Portion], at: Int, odd: Time?, saved: Int) -> Bool {
  outlasts(odd, at) and saved >= 0 and every expiry: Time? {
    every from: Time {
      if outlasts(expiry, at) {
        0 <= gap(a, b, expiry, from) <= (if expiry == odd { 1 } else { 0 })
          and gap(a, b, expiry, from) <= gap(a, b, expiry, Int.min_value()) + saved
      }
    }
  }
}

proof fn usable_gap(a: [Portion], b: [Portion], at: Int, odd: Time?, saved: Int, limit: Time?) {
  require is_no_better(a, b, at), is_one_behind(a, b, at, odd, saved), fits_int(at)

  claim usable_by(b, limit, at) - usable_by(a, limit, at)
    == if is_by(odd, limit) { gap(a, b, odd, Int.min_value()) } else { 0 }

  other_a = a.filter(part => part.expires != odd)
  other_b = b.filter(part => part.expires != odd)
  prove every expiry: Time? {
    if outlasts(expiry, at) { started(other_a, expiry, at) == started(other_b, expiry, at) }
  } by {
    margins.started_or_not(a, expiry, at)
    margins.started_or_not(b, expiry, at)
  }

  margins.no_more_usable(other_a, other_b, limit, at)
  margins.no_more_usable(other_b, other_a, limit, at)
  margins.started_or_not(a, odd, at)
  margins.started_or_not(b, odd, at)
  if is_by(odd, limit) {
    prove usable_by(a, limit, at) == usable_by(other_a, limit, at) + started(a, odd, at)
    prove usable_by(b, limit, at) == usable_by(other_b, limit, at) + started(b, odd, at)
  } else {
    prove usable_by(a, limit, at) == usable_by(other_a, limit, at)
    prove usable_by(b, limit, at) == usable_by(other_b, limit, at)
  }
}

// The first expiry, from `from` on, by which a demand leaves a usable unit.
spec fn stops_at(parts: [Portion], units: Int, at: Int, from: Time?) -> Time? {
  opaque

  decreases max(Int.max_value() - (from else 0), 0)
  claim if fits_int(from else 0) { fits_int(result else 0) }
  claim is_by(from, result) and (result is none or usable_by(parts, result, at) > units)
  claim every expiry: Time? {
    if is_by(from, expiry) and not is_by(result, expiry) { usable_by(parts, expiry, at) <= units }
  }

  end = from else return none
  if usable_by(parts, end, at) > units { return end }
  if end >= Int.max_value() { none } else { stops_at(parts, units, at, end + 1) }
}

// A demand takes the oldest of an expiry's units, once it has had all that expire sooner.
proof fn takes_the_oldest(parts: [Portion], units: Int, at: Int, expiry: Time?, from: Time) {
  require is_in_order(parts), units >= 0, outlasts(expiry, at), fits_int(at)

  spec rest = max(usable_by(parts, expiry, at) - units, 0)
  spec waiting = since(parts, expiry, at + 1)
  spec late = since(parts, expiry, max(from, at + 1))
  claim 0 <= since(parts, expiry, from) - late <= with_expiry(parts, expiry) - waiting
  claim since(after_one(parts, units, at), expiry, from)
    == min(since(parts, expiry, from), late + rest)
  claim with_expiry(after_one(parts, units, at), expiry)
    == min(with_expiry(parts, expiry), waiting + rest)

  margins.since_after_one(parts, units, at, expiry, from)
  margins.since_after_one(parts, units, at, expiry, Int.min_value())
}

// A demand that's met by one expiry takes nothing with a later one.
proof fn leaves_later_expiries(
  parts: [Portion],
  units: Int,
  at: Int,
  met_by: Time?,
  expiry: Time?,
  from: Time,
) {
  require is_in_order(parts), outlasts(expiry, at), not is_by(expiry, met_by)
  require 0 <= units <= usable_by(parts, met_by, at)

  claim since(after_one(parts, units, at), expiry, from) == since(parts, expiry, from)

  margins.since_after_one(parts, units, at, expiry, from)
  prove usable_by(parts, expiry, at) >= usable_by(parts, met_by, at) + started(parts, expiry, at)
  prove since(parts, expiry, from)
    <= since(parts, expiry, max(from, at + 1)) + started(parts, expiry, at)
}

// The difference moves to where the demand stops. If there's none yet, `a` may give one unit more.
proof fn behind_after_demand(
  a: [Portion],
  b: [Portion],
  more: Int,
  units: Int,
  at: Int,
  odd: Time?,
  saved: Int,
) {
  require is_in_order(a), is_in_order(b), is_no_better(a, b, at), units >= 0
  require fits_int(at), fits_int(at + 1), fits_int(odd else 0)
  require is_one_behind(a, b, at, odd, saved)
  require more == units or (more == units + 1 and a == b and odd is some(end) and end == at + 1)

  spec next_a = after_one(a, more, at)
  spec next_b = after_one(b, units, at)
  spec next = stops_at(b, units, at, odd)
  claim is_one_behind(next_a, next_b, at, next, saved)

  least = Int.min_value()
  prove every expiry: Time? {
    every from: Time {
      if outlasts(expiry, at) {
        0 <= gap(next_a, next_b, expiry, from) <= (if expiry == next { 1 } else { 0 })
          and gap(next_a, next_b, expiry, from) <= gap(next_a, next_b, expiry, least) + saved
      }
    }
  } by {
    if is_by(expiry, next) {
      usable_gap(a, b, at, odd, saved, expiry)
      takes_the_oldest(a, more, at, expiry, from)
      takes_the_oldest(b, units, at, expiry, from)
    } else {
      usable_gap(a, b, at, odd, saved, next)
      leaves_later_expiries(a, more, at, next, expiry, from)
      leaves_later_expiries(b, units, at, next, expiry, from)
      leaves_later_expiries(a, more, at, next, expiry, least)
      leaves_later_expiries(b, units, at, next, expiry, least)
    }
  }
}

proof fn behind_after_carry(a: [Portion], b: [Portion], carry: CarryOver, odd: Time?, saved: Int) {
  require is_stock(a), is_stock(b), is_one_behind(a, b, carry.ends - 1, odd, saved)

  spec next_a = after_carry(carry, a)
  spec next_b = after_carry(carry, b)
  claim is_one_behind(
    next_a,
    next_b,
    carry.ends,
    if odd == carry.ends { carry.expires } else { odd },
    saved + gap(next_a, next_b, carry.ends, Int.min_value()),
  )

  carried.after_is_carried(carry, a)
  carried.after_is_carried(carry, b)
}

proof fn behind_after_lapse(a: [Portion], b: [Portion], at: Int, odd: Time?, saved: Int) {
  require is_one_behind(a, b, at - 1, odd, saved), fits_int(at)

  spec next = if outlasts(odd, at) { odd } else { none }
  claim is_one_behind(a, b, at, next, saved + gap(a, b, at, Int.min_value()))
}

// Two stories that differ by what's taken today.
spec data Stories {
  parts: List<Portion>,
  plan: List<CarryOver>,
  more: List<Demand>,
  fewer: List<Demand>,
  today: Int,
}

spec fn Stories.are_one_apart(self) -> Bool {
  is_stock(@parts) and carry_rules.is_by_end(@plan) and fits_int(@today) and every time: Time {
    asked_on(@more, time) == asked_on(@fewer, time) + if time == @today { 1 } else { 0 }
  }
}

spec fn Stories.saved_by(self, at: Int) -> Int {
  lapsing(@parts, @fewer, @plan, at) - lapsing(@parts, @more, @plan, at)
}

// The expiry of the unit that they differ by, if they still do.
spec fn Stories.odd_at(self, at: Int) -> Time? {
  decreases max(at - @today, 0)
  claim if fits_int(@today + 1) { fits_int(result else 0) }

  if at <= @today { return @today + 1 }
  stock = ledger_at(@parts, @fewer, @plan, at - 1).left
  odd = stops_at(stock, asked_on(@fewer, at - 1), at - 1, @odd_at(at - 1))
  if outlasts(odd, at) { return odd }
  if carry_at(@plan, at) is some(carry) { carry.expires } else { none }
}

spec fn Stories.differ_by_one(self, at: Int) -> Bool {
  a = ledger_at(@parts, @more, @plan, at).left
  b = ledger_at(@parts, @fewer, @plan, at).left
  is_one_behind(a, b, at, @odd_at(at), @saved_by(at))
}

proof fn Stories.next_time(self, at: Int) {
  require @are_one_apart(), @today <= at < Int.max_value(), @differ_by_one(at)

  claim @differ_by_one(at + 1)

  (a, b) = (ledger_at(@parts, @more, @plan, at).left, ledger_at(@parts, @fewer, @plan, at).left)
  (more, units, saved) = (asked_on(@more, at), asked_on(@fewer, at), @saved_by(at))
  margins.stays_no_better(@parts, @more, @fewer, @plan, at)
  if at == @today {
    ledger_facts.same_ledger(@parts, @more, @fewer, @plan, @plan, at)
  }

  behind_after_demand(a, b, more, units, at, @odd_at(at), saved)
  lapses_at(@parts, @more, @plan, at + 1)
  lapses_at(@parts, @fewer, @plan, at + 1)

  (next_a, next_b) = (after_one(a, more, at), after_one(b, units, at))
  odd = stops_at(b, units, at, @odd_at(at))
  if carry_at(@plan, at + 1) is some(carry) {
    behind_after_carry(next_a, next_b, carry, odd, saved)
  } else {
    behind_after_lapse(next_a, next_b, at + 1, odd, saved)
  }
}

proof fn Stories.stay_one_apart(self, at: Int) {
  require @are_one_apart(), @today <= at <= Int.max_value(), @today < Int.max_value()
  decreases at - @today

  claim @differ_by_one(at)

  if at == @today {
    same_lapsing(@parts, @more, @fewer, @plan, at)
  } else {
    @stay_one_apart(at - 1)
    @next_time(at - 1)
  }
}

pub proof fn no_more_lapse(
  parts: [Portion],
  known: [Demand],
  plan: [CarryOver],
  deadline: Time,
  more: Demand,
  fewer: Demand,
) {
  require is_stock(parts), carry_rules.is_by_end(plan)
  require fewer.at == more.at, fewer.units <= more.units, fits_int(deadline)
  decreases more.units

  claim lapsing(parts, known + [more], plan, deadline)
    <= lapsing(parts, known + [fewer], plan, deadline)

  if deadline <= more.at {
    same_lapsing(parts, known + [more], known + [fewer], plan, deadline)
  } else if fewer.units < more.units {
    one_fewer = Demand { ..more, units: more.units - 1 }
    no_more_lapse(parts, known, plan, deadline, one_fewer, fewer)
    Stories {
      parts,
      plan,
      more: known + [more],
      fewer: known + [one_fewer],
      today: more.at,
    }.stay_one_apart(deadline)
  }
}

// The order that carry-overs are listed in makes no difference.
pub proof fn same_lapsing_in_any_order(
  parts: [Portion],
  schedule: [CarryOver],
  plan: [CarryOver],
  deadline: Int,
) {
  require carry_rules.is_by_end(schedule), is_permutation(schedule, plan)

  claim every demands: List<Demand> {
    lapsing(parts, demands, schedule, deadline) == lapsing(parts, demands, plan, deadline)
  } by {
    ledger_facts.same_ledger(parts, demands, demands, schedule, plan, end_of_time())
  }
}

// Where one unit fewer lets more lapse than taking all that's spare does, so do any fewer.
pub proof fn first_is_fewest(
  parts: [Portion],
  known: [Demand],
  plan: [CarryOver],
  deadline: Time,
  spare: Demand,
  taken: Demand,
) {
  spec least = lapsing(parts, known + [spare], plan, deadline)
  spec saved = lapsing(parts, known, plan, deadline) - least

  require is_stock(parts), carry_rules.is_by_end(plan), fits_int(deadline)
  require taken.at == spare.at, taken.units <= spare.units
  require lapsing(parts, known + [taken], plan, deadline) == least
  require taken.units == 0
    or lapsing(parts, known + [Demand { ..taken, units: taken.units - 1 }], plan, deadline) != least

  claim carry_rules.is_reminder(parts, known, plan, deadline, spare.units, taken, saved)
  claim saved >= 0 and (saved == 0) == (taken.units == 0) and (deadline > taken.at or saved == 0)

  prove every other: Demand {
    if other.at == taken.at and other.units <= spare.units {
      lapsing(parts, known + [other], plan, deadline)
        >= least + if other.units < taken.units { 1 } else { 0 }
    }
  } by {
    no_more_lapse(parts, known, plan, deadline, spare, other)
    if other.units < taken.units {
      one_fewer = Demand { ..taken, units: taken.units - 1 }
      no_more_lapse(parts, known, plan, deadline, spare, one_fewer)
      no_more_lapse(parts, known, plan, deadline, one_fewer, other)
    }
  }

  same_lapsing(parts, known, known + [Demand { ..taken, units: 0 }], plan, deadline)
  if deadline <= taken.at { same_lapsing(parts, known, known + [spare], plan, deadline) }
}

pub proof fn counted_from_lapsed(
  lapsed: [Portion],
  remaining: [Portion],
  ledger: carry_rules.Ledger,
  deadline: Time,
) {
  require carry_rules.divide(lapsed, remaining, ledger, Int.max_value()), fits_int(deadline)

  claim expired_by(lapsed, deadline) == expired_by(ledger.left, deadline)

  same_expired(lapsed + remaining, ledger.left, deadline)
}

pub proof fn same_expired(a: [Portion], b: [Portion], deadline: Time) {
  require rules.windows_match(a, b)

  claim expired_by(a, deadline) == expired_by(b, deadline)

  windows.no_more_where(a, b, (_, expires) => not outlasts(expires, deadline))
  windows.no_more_where(b, a, (_, expires) => not outlasts(expires, deadline))
}
