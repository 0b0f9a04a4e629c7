// Laws about several calls. This file is only here for its proofs, and users can't import it.
import ./expiring { Amount, Portion }
import ./rules { in_window, is_ahead, is_alike, is_in_order }

// Splitting a portion in two gives the very same amount, so no call can tell the difference.
pub fn splitting_changes_nothing(parts: [Portion], place: Size, units: Int) -> Bool {
  require place < parts.size, 0 <= units <= parts[place].units

  claim if succeeds { result }
  claim fails == (parts.sum(part => part.units) > Int.max_value())

  var split = copy parts
  split[place].units -= units
  split.push(Portion { ..parts[place], units })

  (before, after) = (Amount.of(parts), Amount.of(split))
  proof same_windows_same_list(before.portions, after.portions)
  before == after
}

// There's only one way to list the same units in order.
proof fn same_windows_same_list(a: [Portion], b: [Portion]) {
  require is_in_order(a), every part in a { part.units > 0 }
  require is_in_order(b), every part in b { part.units > 0 }
  require every window: Portion { in_window(a, window) == in_window(b, window) }

  claim a == b

  if a.size > 0 and b.size > 0 {
    prove a[a.size - 1] == b[b.size - 1]
    same_windows_same_list(a[..a.size - 1], b[..b.size - 1])
  }
}
