// Carry-overs, which give some of the units that are about to lapse a later expiry.

import ./portions { Time, Units, is_window }

// At `ends`, up to `cap` unused units get the expiry `expires`, or none. It concerns the units that
// expire exactly at `ends`, and that started at or after `starts`.
pub data CarryOver { starts: Time, ends: Time, cap: Units, expires: Time? }
  where starts < ends, "must end after it starts",
    is_window(ends, expires), "must expire after it ends"

// Makes a carry-over from numbers that nothing has checked. It's none if the period is empty, the
// cap is negative, or the new expiry isn't after the period's end.
pub fn CarryOver.of(starts: Time, ends: Time, cap: Int, expires: Time?) -> CarryOver? {
  claim (result is none) == (ends <= starts or cap < 0 or (expires is some(end) and end <= ends))
  claim if result is some(made) {
    made.starts == starts and made.ends == ends and made.cap == cap and made.expires == expires
  }

  if ends <= starts or not is_window(ends, expires) { return none }
  CarryOver { starts, ends, cap: try Units.of(cap), expires }
}
