// Looks for demands that one list of portions can meet and another can't.
//
// Say that a set of times *reaches* the units that are usable at any of them. Demands can all be
// met exactly when no set of times is asked for more than it reaches (Hall's theorem). So our
// portions cover theirs unless some set of times reaches more of their units than of ours. We call
// that difference the set's lead, and search for a set whose lead is positive.

import ./drawing { Demand }
import ./portions { Portion, Time }
import ./scoreboard { Scoreboard }

// Returns demands, none before `now`, that `theirs` can meet and `ours` can't, if there are any.
// Each list's total has to fit in an Int.
pub fn find_gap(ours: [Portion], theirs: [Portion], now: Time) -> List<Demand>? {
  times = try leading_times(still_to_come(ours, now), still_to_come(theirs, now))

  // Asking for every unit that the times reach is more than our portions can give.
  var demands = times.map(at => Demand { units: 0, at })
  for part in theirs {
    first = times.partition_point(at => at < part.starts)
    if times.get(first) is some(at) and part.is_usable_at(at) { demands[first].units += part.units }
  }

  demands.filter(demand => demand.units > 0)
}

// Cuts off the part of each window that's before `now`.
fn still_to_come(parts: [Portion], now: Time) -> List<Portion> {
  parts
    .filter(part => not part.has_expired_by(now))
    .map(part => Portion { ..part, starts: max(part.starts, now) })
}

// A portion starts or expires at `at`, which changes what a later time adds to a set's lead. That's
// so only for the sets whose times are all before `starts`, since the rest have reached it already.
data Edge { at: Time, starts: Time, change: Int }

fn edges_of(parts: [Portion], sign: Int) -> List<Edge> {
  var edges = List<Edge>()
  for part in parts {
    edge = Edge { at: part.starts, starts: part.starts, change: sign * part.units }
    edges.push(edge)
    if part.expires is some(at) { edges.push(Edge { ..edge, at, change: -edge.change }) }
  }

  edges
}

// Returns a set of times with a positive lead, in rising order, if there is one. Nothing changes
// between one edge and the next, so only the edges' times are tried.
fn leading_times(ours: [Portion], theirs: [Portion]) -> List<Time>? {
  var edges = edges_of(theirs, 1) + edges_of(ours, -1)
  edges.sort_by(edge => edge.at)

  // Slot 0 stands for the empty set, and slot i + 1 for the best set that ends at `times[i]`, which
  // adds that time to the set in slot `extends[i]`. A slot's score is the lead that its set would
  // have if the current time were added to it.
  var board = Scoreboard.new(edges.size + 1), times = List<Time>(), extends = List<Size>()
  board.fill(0, 0)
  for step, together in edges.chunks_by(edge => edge.at) {
    invariant times.size == step and board.slots() > edges.size and is_in_use(board, step)

    for edge in together {
      invariant board.slots() > edges.size and is_in_use(board, step)

      board.add_through(times.partition_point(at => at < edge.starts), edge.change)
    }

    best = board.best() else panic("slot 0 is filled")
    times.push(together[0].at)
    extends.push(best.slot)
    if best.score > 0 { return set_in_last_slot(times, extends) }
    board.fill(times.size, best.score)
  }

  none
}

// The slots through `last` are filled, and the rest are untouched.
spec fn is_in_use(board: Scoreboard, last: Int) -> Bool {
  every slot in 0..=board.slots() {
    board.is_filled(slot) == (slot <= last) and (slot <= last or board.added(slot) == 0)
  }
}

fn set_in_last_slot(times: [Time], extends: [Size]) -> List<Time> {
  require extends.size == times.size, every i, earlier in extends { earlier <= i }

  var chosen = List<Time>(), slot = times.size
  while slot > 0 {
    decreases slot

    chosen.push(times[slot - 1])
    slot = extends[slot - 1]
  }

  chosen.reversed()
}
