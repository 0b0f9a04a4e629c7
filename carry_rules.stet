// The terms that the claims about carry-overs are written in. Like rules.stet, none of this is
// compiled, and it calls none of the code that it describes.

part proofs/carry_rules

import ./carrying { CarryOver, CarryReport }
import ./portions { Portion, Time }
import ./rules { in_window, is_ahead, is_alike, is_in_order, total }

pub spec fn shares_an_end(plan: [CarryOver]) -> Bool {
  any j in 0..plan.size {
    any i in 0..j { plan[i].ends == plan[j].ends }
  }
}

pub spec fn is_by_end(plan: [CarryOver]) -> Bool {
  every j in 0..plan.size {
    every i in 0..j { plan[i].ends < plan[j].ends }
  }
}

pub spec fn concerns(carry: CarryOver, part: Portion) -> Bool {
  part.expires == carry.ends and part.starts >= carry.starts
}

// The units that have this expiry, and started at or after `from`.
pub spec fn since(parts: [Portion], expiry: Time?, from: Int) -> Int {
  parts.sum(part => if part.expires == expiry and part.starts >= from { part.units } else { 0 })
}

// How many of the units that started at or after `from` carry. Those that started earlier get only
// what these leave of the cap.
pub spec fn carried_since(carry: CarryOver, parts: [Portion], from: Int) -> Int {
  min(carry.cap, since(parts, carry.ends, max(from, carry.starts)))
}

// What an expiry gains when a carry-over moves that many units.
pub spec fn gain(carry: CarryOver, expiry: Time?, units: Int) -> Int {
  if expiry == carry.expires { units } else if expiry == carry.ends { -units } else { 0 }
}

// Whether the units that carry have the new expiry and their old start, and nothing else changed.
pub spec fn is_carried(carry: CarryOver, before: [Portion], after: [Portion]) -> Bool {
  every expiry: Time? {
    every from: Time {
      since(after, expiry, from)
        == since(before, expiry, from) + gain(carry, expiry, carried_since(carry, before, from))
    }
  }
}

pub spec fn is_report(carry: CarryOver, before: [Portion], report: CarryReport) -> Bool {
  concerned = since(before, carry.ends, carry.starts)
  report.ends == carry.ends
    and report.carried == min(carry.cap, concerned)
    and report.lost == concerned - report.carried
}

pub spec fn is_merged(parts: [Portion]) -> Bool {
  is_in_order(parts) and every part in parts { part.units > 0 }
}

// Whether the portions could be an amount's, though some may be empty.
pub spec fn is_stock(parts: [Portion]) -> Bool {
  is_in_order(parts) and total(parts) <= Int.max_value()
}

// The one merged list that `is_carried` allows, as `only_one_is_carried` shows.
pub spec fn after_carry(carry: CarryOver, parts: [Portion]) -> [Portion] {
  opaque

  claim is_merged(result)
  claim if is_stock(parts) { total(result) == total(parts) }

  if is_stock(parts) { all_inserted(split(carry, parts)) } else { [] }
}
