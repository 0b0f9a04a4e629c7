// Proves that two lists with the same units in each window are alike in every other way.

import ../portions { Draw, Portion, Time }
import ../terms/rules { in_window, is_alike, is_merged, is_soonest_first, reached, windows_match }

pub proof fn soonest_first_by_window(draws: [Draw], a: [Portion], b: [Portion]) {
  require is_soonest_first(draws, a), windows_match(a, b)

  claim is_soonest_first(draws, b)
}

// There's only one way to list the same units in order.
pub proof fn same_windows_same_list(a: [Portion], b: [Portion]) {
  require is_merged(a), is_merged(b), windows_match(a, b)

  claim a == b

  if a.size > 0 and b.size > 0 {
    prove a[a.size - 1] == b[b.size - 1]
    same_windows_same_list(a[..a.size - 1], b[..b.size - 1])
  }
}

pub spec fn units_where(parts: [Portion], keep: fn(Time, Time?) -> Bool) -> Int {
  parts.sum(part => if keep(part.starts, part.expires) { part.units } else { 0 })
}

// Takes one window at a time out of both lists.
pub proof fn no_more_where(a: [Portion], b: [Portion], keep: fn(Time, Time?) -> Bool) {
  require every window: Portion {
    if keep(window.starts, window.expires) { in_window(a, window) <= in_window(b, window) }
  }

  decreases a.size

  claim units_where(a, keep) <= units_where(b, keep)

  if a.first() is some(one) {
    other_a = a.filter(part => not is_alike(part, one))
    other_b = b.filter(part => not is_alike(part, one))

    no_more_where(other_a, other_b, keep)
    if keep(one.starts, one.expires) {
      prove units_where(a, keep) == units_where(other_a, keep) + in_window(a, one)
      prove units_where(b, keep) == units_where(other_b, keep) + in_window(b, one)
    } else {
      prove units_where(a, keep) == units_where(other_a, keep)
      prove units_where(b, keep) == units_where(other_b, keep)
    }
  }
}

pub proof fn same_reach(a: [Portion], b: [Portion]) {
  require windows_match(a, b)

  claim every times: List<Time> { reached(a, times) == reached(b, times) } by {
    // Neither reaches more than the other, so they're equal.
    no_more_reached(a, b, times)
    no_more_reached(b, a, times)
  }
}

proof fn no_more_reached(a: [Portion], b: [Portion], times: [Time]) {
  require windows_match(a, b)

  claim reached(a, times) <= reached(b, times)

  no_more_where(a, b, (starts, expires) => any at in times {
    starts <= at and not (expires is some(end) and end <= at)
  })
}
