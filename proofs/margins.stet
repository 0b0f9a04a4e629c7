// Proves that under carry-overs, asking for more never leaves more on hand later.
//
// What's left needn't be a part of what would have been, since a unit that's gone frees the cap for
// another. But that one started no later, and so is no likelier to carry again.

import ../carrying { CarryOver }
import ../portions { Demand, Portion, Time }
import ../terms/carry_rules { after_carry, asked_on, carry_at, ledger_at, on_hand, since }
import ../terms/rules { after_one, is_in_order, is_inside, is_stock, usable }
import ./carried

// Whether a unit with this expiry still hasn't expired at `at`.
pub spec fn outlasts(expiry: Time?, at: Int) -> Bool { not (expiry is some(end) and end <= at) }

pub spec fn is_by(expiry: Time?, limit: Time?) -> Bool {
  if limit is some(end) { not outlasts(expiry, end) } else { true }
}

// The usable units that expire no later than `limit`.
pub spec fn usable_by(parts: [Portion], limit: Time?, at: Int) -> Int {
  parts.sum(part => if is_inside(part, at) and is_by(part.expires, limit) { part.units } else { 0 })
}

pub spec fn started(parts: [Portion], expiry: Time?, at: Int) -> Int {
  parts.sum(part => if part.expires == expiry and part.starts <= at { part.units } else { 0 })
}

// For each expiry that's still ahead, `a` has no more units than `b` that started since any time,
// and the same units that haven't started.
pub spec fn is_no_better(a: [Portion], b: [Portion], at: Int) -> Bool {
  every expiry: Time? {
    every from: Time {
      if outlasts(expiry, at) {
        since(a, expiry, from) <= since(b, expiry, from)
          and (from <= at or since(a, expiry, from) == since(b, expiry, from))
      }
    }
  }
}

// Takes one expiry at a time out of both lists.
pub proof fn no_more_usable(a: [Portion], b: [Portion], limit: Time?, at: Int) {
  require every expiry: Time? {
    if outlasts(expiry, at) { started(a, expiry, at) <= started(b, expiry, at) }
  }

  decreases a.size

  claim usable_by(a, limit, at) <= usable_by(b, limit, at)

  if a.first() is some(first) {
    one = first.expires
    other_a = a.filter(part => part.expires != one)
    other_b = b.filter(part => part.expires != one)

    no_more_usable(other_a, other_b, limit, at)
    if outlasts(one, at) and is_by(one, limit) {
      prove usable_by(a, limit, at) == usable_by(other_a, limit, at) + started(a, one, at)
    }
  }
}

pub proof fn started_or_not(parts: [Portion], expiry: Time?, at: Int) {
  claim started(parts, expiry, at) + since(parts, expiry, at + 1)
    == since(parts, expiry, Int.min_value())
  claim at < Int.max_value() or since(parts, expiry, at + 1) == 0
}

pub proof fn no_better_has_no_more(a: [Portion], b: [Portion], limit: Time?, at: Int) {
  require is_no_better(a, b, at), rules.fits_int(at)

  claim usable_by(a, limit, at) <= usable_by(b, limit, at)

  prove every expiry: Time? {
    if outlasts(expiry, at) { started(a, expiry, at) <= started(b, expiry, at) }
  } by {
    started_or_not(a, expiry, at)
  }

  no_more_usable(a, b, limit, at)
}

// Of the usable units that expire by `expiry`, these are the last that a demand reaches.
pub proof fn since_after_one(parts: [Portion], units: Int, at: Int, expiry: Time?, from: Int) {
  require is_in_order(parts), units >= 0, outlasts(expiry, at)
  decreases parts.size

  spec waiting = since(parts, expiry, max(from, at + 1))
  claim since(after_one(parts, units, at), expiry, from)
    == min(since(parts, expiry, from), waiting + max(usable_by(parts, expiry, at) - units, 0))

  if parts.last() is some(last) {
    (place, after) = (parts.size - 1, after_one(parts, units, at))
    rest = parts[..place]
    since_after_one(rest, units, at, expiry, from)
    prove after[..place] == after_one(rest, units, at)
    if last.expires == expiry and last.starts >= from {
      prove since(after, expiry, from) == since(after[..place], expiry, from) + after[place].units
      prove usable_by(rest, expiry, at) == usable(rest, at)
      prove last.starts > at or since(rest, expiry, max(from, at + 1)) == 0
    } else {
      prove if is_by(last.expires, expiry) { since(rest, expiry, from) == 0 }
    }
  }
}

proof fn no_better_after_demand(a: [Portion], b: [Portion], more: Int, fewer: Int, at: Int) {
  require is_in_order(a),
    is_in_order(b),
    is_no_better(a, b, at),
    0 <= fewer <= more,
    rules.fits_int(at)

  spec next_a = after_one(a, more, at)
  spec next_b = after_one(b, fewer, at)
  claim is_no_better(next_a, next_b, at)

  prove every expiry: Time? {
    every from: Time {
      if outlasts(expiry, at) {
        since(next_a, expiry, from) <= since(next_b, expiry, from)
          and (from <= at or since(next_a, expiry, from) == since(next_b, expiry, from))
      }
    }
  } by {
    since_after_one(a, more, at, expiry, from)
    since_after_one(b, fewer, at, expiry, from)
    no_better_has_no_more(a, b, expiry, at)
    started_or_not(a, expiry, at)
  }
}

proof fn no_better_after_carry(a: [Portion], b: [Portion], carry: CarryOver) {
  require is_stock(a), is_stock(b), is_no_better(a, b, carry.ends - 1)

  claim is_no_better(after_carry(carry, a), after_carry(carry, b), carry.ends)

  carried.after_is_carried(carry, a)
  carried.after_is_carried(carry, b)
}

pub proof fn stays_no_better(
  parts: [Portion],
  more: [Demand],
  fewer: [Demand],
  plan: [CarryOver],
  at: Int,
) {
  require is_stock(parts), rules.fits_int(at)
  require every time: Time { asked_on(more, time) >= asked_on(fewer, time) }
  decreases at - Int.min_value()

  claim is_no_better(
    ledger_at(parts, more, plan, at).left,
    ledger_at(parts, fewer, plan, at).left,
    at,
  )

  if at > Int.min_value() {
    was = at - 1
    stays_no_better(parts, more, fewer, plan, was)
    (a, b) = (ledger_at(parts, more, plan, was).left, ledger_at(parts, fewer, plan, was).left)
    no_better_after_demand(a, b, asked_on(more, was), asked_on(fewer, was), was)
    if carry_at(plan, at) is some(carry) {
      no_better_after_carry(
        after_one(a, asked_on(more, was), was),
        after_one(b, asked_on(fewer, was), was),
        carry,
      )
    }
  }
}

pub proof fn no_more_on_hand(parts: [Portion], more: [Demand], fewer: [Demand], plan: [CarryOver]) {
  require is_stock(parts), every time: Time { asked_on(more, time) >= asked_on(fewer, time) }

  claim every at: Time {
    on_hand(parts, more, plan, at) <= on_hand(parts, fewer, plan, at)
  } by {
    (a, b) = (ledger_at(parts, more, plan, at).left, ledger_at(parts, fewer, plan, at).left)
    stays_no_better(parts, more, fewer, plan, at)
    no_better_has_no_more(a, b, none, at)
    prove usable_by(a, none, at) == usable(a, at) and usable_by(b, none, at) == usable(b, at)
  }
}
