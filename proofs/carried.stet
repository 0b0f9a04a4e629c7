// Shows that exactly one list of portions can follow a carry-over, and what that list keeps.

import ../carrying { CarryOver, CarryReport }
import ../portions { Portion, Time }
import ../terms/carry_rules {
  Ledger, after_carry, all_inserted, carried_since, carry_at, concerns, gain, is_carried,
  is_conserved, report_of, since, split, starting, with_expiry,
}
import ../terms/rules {
  end_of_time, in_window, is_in_order, is_merged, is_stock, total, windows_match,
}
import ./windows

pub proof fn same_since(a: [Portion], b: [Portion], expiry: Time?, from: Int) {
  require every window: Portion {
    if window.expires == expiry { in_window(a, window) == in_window(b, window) }
  }

  claim since(a, expiry, from) == since(b, expiry, from)

  windows.no_more_where(a, b, (starts, expires) => expires == expiry and starts >= from)
  windows.no_more_where(b, a, (starts, expires) => expires == expiry and starts >= from)
}

pub proof fn window_by_since(parts: [Portion], window: Portion) {
  claim in_window(parts, window)
    == since(parts, window.expires, window.starts) - since(parts, window.expires, window.starts + 1)
  claim since(parts, window.expires, end_of_time()) == 0
}

pub proof fn same_since_same_list(a: [Portion], b: [Portion]) {
  require is_merged(a), is_merged(b)
  require every expiry: Time? {
    every from: Time { since(a, expiry, from) == since(b, expiry, from) }
  }

  claim a == b

  prove every window: Portion { in_window(a, window) == in_window(b, window) } by {
    window_by_since(a, window)
  }

  windows.same_windows_same_list(a, b)
}

pub proof fn merging_keeps_carried(
  carry: CarryOver,
  before: [Portion],
  loose: [Portion],
  merged: [Portion],
) {
  require is_carried(carry, before, loose)
  require windows_match(merged, loose)

  claim is_carried(carry, before, merged)

  prove every expiry: Time? {
    every from: Time { since(merged, expiry, from) == since(loose, expiry, from) }
  } by {
    same_since(merged, loose, expiry, from)
  }
}

proof fn split_is_carried(carry: CarryOver, parts: [Portion], expiry: Time?, from: Int) {
  require is_in_order(parts)
  decreases parts.size

  claim since(split(carry, parts), expiry, from)
    == since(parts, expiry, from) + gain(carry, expiry, carried_since(carry, parts, from))

  if parts.last() is some(last) {
    rest = parts[..parts.size - 1]
    if concerns(carry, last) {
      units = min(last.units, carry.cap)
      split_is_carried(CarryOver { ..carry, cap: carry.cap - units }, rest, expiry, from)
      prove if last.starts < from { since(rest, carry.ends, max(from, carry.starts)) == 0 }
    } else {
      split_is_carried(carry, rest, expiry, from)
    }
  }
}

pub proof fn after_is_carried(carry: CarryOver, parts: [Portion]) {
  require is_stock(parts)

  claim is_carried(carry, parts, after_carry(carry, parts))

  prove every expiry: Time? {
    every from: Time {
      since(split(carry, parts), expiry, from)
        == since(parts, expiry, from) + gain(carry, expiry, carried_since(carry, parts, from))
    }
  } by {
    split_is_carried(carry, parts, expiry, from)
  }

  merging_keeps_carried(carry, parts, split(carry, parts), after_carry(carry, parts))
}

pub proof fn only_one_is_carried(carry: CarryOver, before: [Portion], after: [Portion]) {
  require is_stock(before), is_merged(after), is_carried(carry, before, after)

  claim after == after_carry(carry, before)

  after_is_carried(carry, before)
  same_since_same_list(after, after_carry(carry, before))
}

// The portion at `place` carries what those behind it leave of the cap.
pub proof fn one_more_from_back(carry: CarryOver, parts: [Portion], place: Int) {
  require is_stock(parts), 0 <= place < parts.size

  spec behind = since(parts[place + 1..], carry.ends, carry.starts)
  spec own = if concerns(carry, parts[place]) { parts[place].units } else { 0 }
  claim since(parts[place..], carry.ends, carry.starts) == behind + own
  claim 0 <= behind and behind + own <= total(parts)
  claim every from: Time {
    carried_since(carry, parts[place..], from)
      == carried_since(carry, parts[place + 1..], from)
        + if parts[place].starts >= from { min(own, max(carry.cap - behind, 0)) } else { 0 }
  }

  prove since(parts[place..], carry.ends, carry.starts) <= total(parts[place..]) <= total(parts)
}

// Units leave a window only if the carry-over concerns it, and enter one only from such a window.
pub proof fn window_after_carry(carry: CarryOver, parts: [Portion], window: Portion) {
  require is_stock(parts)

  spec moved =
    carried_since(carry, parts, window.starts) - carried_since(carry, parts, window.starts + 1)
  claim in_window(after_carry(carry, parts), window)
    == in_window(parts, window) + gain(carry, window.expires, moved)
  claim moved >= 0
  claim if moved > 0 {
    any part in parts {
      part.units > 0 and concerns(carry, part) and part.starts == window.starts
    }
  }

  after_is_carried(carry, parts)
  window_by_since(parts, window)
  window_by_since(after_carry(carry, parts), window)
}

pub proof fn comes_from(carry: CarryOver, parts: [Portion], part: Portion) {
  require is_stock(parts), after_carry(carry, parts).has(part)

  claim any was in parts {
    was.units > 0
      and was.starts == part.starts
      and (was.expires == part.expires or (concerns(carry, was) and part.expires == carry.expires))
  }

  window_after_carry(carry, parts, part)
}

pub proof fn same_starting(a: [Portion], b: [Portion], at: Time) {
  require windows_match(a, b)

  claim starting(a, at) == starting(b, at)

  windows.no_more_where(a, b, (starts, _) => starts == at)
  windows.no_more_where(b, a, (starts, _) => starts == at)
}

pub proof fn still_conserved(
  before: [Portion],
  a: [Portion],
  b: [Portion],
  plan: [CarryOver],
  reports: [CarryReport],
) {
  require is_conserved(before, a, plan, reports)
  require windows_match(a, b)

  claim is_conserved(before, b, plan, reports)

  windows.no_more_where(a, b, (_, _) => true)
  windows.no_more_where(b, a, (_, _) => true)
  prove every at: Time { starting(a, at) == starting(b, at) } by { same_starting(a, b, at) }
  prove every expiry: Time? { with_expiry(a, expiry) == with_expiry(b, expiry) } by {
    same_since(a, b, expiry, Int.min_value())
  }
}

pub proof fn carrying_conserves(
  before: [Portion],
  was: Ledger,
  plan: [CarryOver],
  carry: CarryOver,
) {
  require is_conserved(before, was.used + was.left, plan, was.reports), is_stock(was.left)
  require carry_at(plan, carry.ends) == carry

  spec left = after_carry(carry, was.left)
  spec report = report_of(carry, was.left)
  claim is_conserved(before, was.used + left, plan, was.reports + [report])

  after_is_carried(carry, was.left)
  prove left == all_inserted(split(carry, was.left))
  prove every at: Time { starting(left, at) == starting(was.left, at) } by {
    same_starting(left, split(carry, was.left), at)
  }

  prove every expiry: Time? {
    with_expiry(left, expiry) == with_expiry(was.left, expiry) + gain(carry, expiry, report.carried)
  }

  prove every window: Portion {
    in_window(left, window) >= in_window(was.left, window) or concerns(carry, window)
  } by {
    window_after_carry(carry, was.left, window)
  }
}
