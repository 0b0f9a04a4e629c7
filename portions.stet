// The plain values that amounts are made of and drawn down by.

import json { Json }
import ./terms/rules { is_merged, windows_match }

// A point in time, in whatever unit the caller counts in, such as days or milliseconds.
pub type Time = Int

pub type Units = Int where it >= 0

// Some units that can be used from `starts` until just before `expires`, or for good if that's
// none.
pub data Portion { units: Units, starts: Time, expires: Time? }
  where is_window(starts, expires), "must expire after it starts"

pub fn is_window(starts: Time, expires: Time?) -> Bool {
  if expires is some(end) { starts < end } else { true }
}

// Makes a portion from numbers that nothing has checked. It's none if the units are negative, or if
// the portion wouldn't expire after it starts.
pub fn Portion.of(units: Int, starts: Time, expires: Time?) -> Portion? {
  claim (result is none) == (units < 0 or (expires is some(end) and end <= starts))
  claim if result is some(part) {
    part.units == units and part.starts == starts and part.expires == expires
  }

  if not is_window(starts, expires) { return none }
  Portion { units: try Units.of(units), starts, expires }
}

pub fn Portion.has_expired_by(self, at: Time) -> Bool {
  claim result == rules.is_over(self, at)

  @expires is some(end) and end <= at
}

pub fn Portion.is_usable_at(self, at: Time) -> Bool {
  claim result == rules.is_inside(self, at)

  @starts <= at and not @has_expired_by(at)
}

pub fn Portion.has_same_window(self, other: Portion) -> Bool {
  claim result == rules.is_alike(self, other)

  @starts == other.starts and @expires == other.expires
}

pub fn Portion.expires_before(self, other: Portion) -> Bool {
  claim result == (@expires != other.expires and rules.is_ahead(self, other))

  @expires is some(end) and not other.has_expired_by(end)
}

// The order in which portions are drawn on: the soonest to expire, and then the first to start.
pub fn Portion.goes_before(self, other: Portion) -> Bool {
  claim result == rules.is_ahead(self, other)

  goes_first(self, other)
}

// A heap is given this in place of `goes_before`. If its order had claims, or called code that
// does, users could no longer prove that their calls never panic (see slow/as_a_user.sh).
pub fn goes_first(a: Portion, b: Portion) -> Bool {
  if a.expires == b.expires { return a.starts < b.starts }
  a.expires is some(end) and not (b.expires is some(other_end) and other_end <= end)
}

// Moves the window. It's none if either end would no longer fit in an Int.
pub fn Portion.shifted(self, offset: Int) -> Portion? {
  claim (result is none) == not rules.can_shift(self, offset)
  claim if result is some(moved) { rules.is_shifted(self, moved, offset) }

  starts = try @starts.checked_add(offset)
  end = @expires else return Portion { ..self, starts }
  Portion { ..self, starts, expires: try end.checked_add(offset) }
}

// Puts portions in the order that they're drawn on, with one for each window and none empty.
pub fn merge(parts: [Portion]) -> List<Portion> {
  proved require rules.total(parts) <= Int.max_value()

  claim is_merged(result)
  claim rules.total(result) == rules.total(parts)
  claim windows_match(result, parts)

  var sorted = parts.filter(part => part.units > 0)
  sorted.sort_with((a, b) => a.goes_before(b))

  var merged = List<Portion>()
  for i, part in sorted {
    invariant is_merged(merged)
    invariant if merged.size > 0 {
      i > 0 and merged[merged.size - 1].has_same_window(sorted[i - 1])
    }

    invariant rules.total(merged) == rules.total(sorted[..i])
    invariant windows_match(merged, sorted[..i])

    if merged.last() is some(last) and last.has_same_window(part) {
      // The sum fits, since it's part of the total.
      proof {
        prove last.units <= rules.total(merged)
        prove rules.total(merged) + part.units == rules.total(sorted[..i + 1])
        prove rules.total(sorted[..i + 1]) <= rules.total(sorted) <= Int.max_value()
      }

      merged[merged.size - 1].units += part.units
    } else {
      merged.push(part)
    }
  }

  merged
}

// Some units that are wanted at one time.
pub data Demand { units: Units, at: Time }

// The part of one portion that went to a demand. `demand` is a position in the caller's list.
pub data Draw { demand: Size, at: Time, portion: Portion }

// A demand that couldn't be met in full. `demand` is a position in the caller's list.
pub data Shortfall is Json { demand: Size, at: Time, missing: Units }

Shortfall is Shown {
  fn text(self) -> Text { "demand {@demand}, at time {@at}, is short by {@missing}" }
}
