// Proves some plain facts about what one demand leaves.

import ../portions { Portion, Time }
import ../terms/rules { after_one, in_window, is_inside, is_over, usable }

pub proof fn nothing_to_draw(parts: [Portion], units: Int, at: Time) {
  require units == 0 or every part in parts { part.units == 0 or not is_inside(part, at) }

  claim after_one(parts, units, at) == parts
}

pub proof fn served_in_two_goes(parts: [Portion], first: Int, second: Int, at: Int) {
  require first >= 0, second >= 0
  decreases parts.size

  claim usable(after_one(parts, first, at), at) == max(usable(parts, at) - first, 0)
  claim after_one(after_one(parts, first, at), second, at) == after_one(parts, first + second, at)

  if parts.size > 0 {
    last = parts.size - 1
    served_in_two_goes(parts[..last], first, second, at)
    prove after_one(parts, first, at)[..last] == after_one(parts[..last], first, at)
  }
}

// A demand leaves the expired units alone.
pub proof fn expired_stay(parts: [Portion], units: Int, at: Int) {
  decreases parts.size

  claim every window: Portion {
    if is_over(window, at) {
      in_window(after_one(parts, units, at), window) == in_window(parts, window)
    }
  }

  if parts.size > 0 { expired_stay(parts[..parts.size - 1], units, at) }
}
