// Carry-overs, which give some of the units that are about to lapse a later expiry.

import json { Json }
import ./portions { Portion, Time, Units, is_window }
import ./proofs/carried
import ./terms/carry_rules { carried_since, gain, is_carried, is_report, since }
import ./terms/rules { is_stock, total }

// At `ends`, up to `cap` unused units get the expiry `expires`, or none. It concerns the units that
// expire exactly at `ends`, and that started at or after `starts`.
pub data CarryOver { starts: Time, ends: Time, cap: Units, expires: Time? }
  where starts < ends, "must end after it starts",
    is_window(ends, expires), "must expire after it ends"

// Makes a carry-over from numbers that nothing has checked. It's none if the period is empty, the
// cap is negative, or the new expiry isn't after the period's end.
pub fn CarryOver.of(starts: Time, ends: Time, cap: Int, expires: Time?) -> CarryOver? {
  claim (result is none) == (ends <= starts or cap < 0 or (expires is some(end) and end <= ends))
  claim if result is some(made) {
    made.starts == starts and made.ends == ends and made.cap == cap and made.expires == expires
  }

  if ends <= starts or not is_window(ends, expires) { return none }
  CarryOver { starts, ends, cap: try Units.of(cap), expires }
}

// This belongs with the other refusals in schedules.stet, but has to be declared here. If it moved
// there, or they moved here, a project that records them among its saved types would stop building.
pub data SameEnd is Json { ends: Time }

SameEnd is Shown {
  fn text(self) -> Text { "two carry-overs end at time {@ends}" }
}

// Of the portions that expire by a carry-over's end, the last is the one that it's likeliest to
// concern, so a binary search is enough.
pub fn concerns_any(carry: CarryOver, parts: [Portion]) -> Bool {
  proved require rules.is_in_order(parts)

  claim result == any part in parts { carry_rules.concerns(carry, part) }

  ended = parts.partition_point(part => part.has_expired_by(carry.ends))
  parts[..ended].last() is some(last) and concerns(carry, last)
}

fn concerns(carry: CarryOver, part: Portion) -> Bool {
  part.expires == carry.ends and part.starts >= carry.starts
}

// What a carry-over did with the unused units that it concerned. Those over its cap were `lost`.
pub data CarryReport { ends: Time, carried: Units, lost: Units }

// Returns the portions that a carry-over leaves as they were, and then those that it moves. They
// have to be in the order that they're drawn on, which puts those that started last at the back.
pub fn apply(carry: CarryOver, parts: [Portion]) -> (List<Portion>, List<Portion>, CarryReport) {
  proved require is_stock(parts)

  claim is_carried(carry, parts, result.0 + result.1) and is_report(carry, parts, result.2)
  claim total(result.0) + total(result.1) == total(parts)
  claim every part in result.0 {
    any was in parts { rules.is_alike(part, was) }
  }

  claim every part in result.1 { part.units > 0 and part.starts < carry.ends }

  var kept = copy parts, moved = List<Portion>()
  var report = CarryReport { ends: carry.ends, carried: 0, lost: 0 }
  for place, part in reverse parts {
    invariant rules.is_reduced(parts, kept) and kept[..place] == parts[..place]
    invariant every each in moved { each.units > 0 and each.starts < carry.ends }
    invariant is_report(carry, parts[place..], report)
    invariant total(kept) + total(moved) == total(parts)
    invariant every expiry: Time? {
      every from: Time {
        since(kept, expiry, from) + since(moved, expiry, from)
          == since(parts, expiry, from)
            + gain(carry, expiry, carried_since(carry, parts[place..], from))
      }
    }

    proof carried.one_more_from_back(carry, parts, place)
    if not concerns(carry, part) { continue }

    units = min(part.units, carry.cap - report.carried)
    kept[place].units = part.units - units
    if units > 0 {
      moved.push(Portion { units, starts: part.starts, expires: carry.expires })
    }

    report.carried += units
    report.lost += part.units - units
  }

  (kept.filter(part => part.units > 0), moved, report)
}
