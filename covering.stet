// Looks for demands that one list of portions can meet and another can't.
//
// Say that a set of times *reaches* the units that are usable at any of them. Demands can all be
// met exactly when no set of times is asked for more than it reaches (Hall's theorem). So our
// portions cover theirs unless some set of times reaches more of their units than of ours. We call
// that difference the set's lead, and search for a set whose lead is positive.

part proofs/covering

import ./portions { Demand, Portion, Time }
import ./scoreboard { Scoreboard }
import ./terms/rules { asked_at, is_gap, is_inside, is_reached, reached, total }

// Returns demands, none before `now`, that `theirs` can meet and `ours` can't, if there are any.
pub fn find_gap(ours: [Portion], theirs: [Portion], now: Time) -> List<Demand>? {
  proved require total(ours) <= Int.max_value() and total(theirs) <= Int.max_value()

  claim (result is none) == rules.covers(ours, theirs, now)
  claim if result is some(gap) {
    is_gap(ours, theirs, now, gap) and every demand in gap { demand.units > 0 }
  }

  times = leading_times(still_to_come(ours, now), still_to_come(theirs, now)) else {
    proof no_lead_no_gap(ours, theirs, now)
    return none
  }

  // Asking for every unit that the times reach is more than our portions can give.
  asking_for_all(theirs, times)
}

// Asks for each unit that the times reach, at the first of them when it's usable.
fn asking_for_all(parts: [Portion], times: [Time]) -> List<Demand> {
  proved require is_rising(times) and total(parts) <= Int.max_value()

  claim every demand in result { demand.units > 0 and times.has(demand.at) }
  claim asked_at(result, times) == reached(parts, times) and not rules.asks_too_much(parts, result)

  var demands = times.map(at => Demand { units: 0, at })
  for done, part in parts {
    invariant demands.size == times.size and every i, demand in demands { demand.at == times[i] }
    invariant asked_at(demands, times) == reached(parts[..done], times)
    invariant every other: List<Time> { asked_at(demands, other) <= reached(parts[..done], other) }

    first = times.partition_point(at => at < part.starts)
    prove is_reached(part, times) == (first < times.size and is_inside(part, times[first]))
    if times.get(first) is some(at) and part.is_usable_at(at) {
      prove demands[first].units <= asked_at(demands, times)
      prove reached(parts[..done], times) + part.units <= total(parts[..done + 1]) <= total(parts)
      demands[first].units += part.units
    }
  }

  demands.filter(demand => demand.units > 0)
}

// Cuts off the part of each window that's before `now`.
fn still_to_come(parts: [Portion], now: Time) -> List<Portion> {
  claim total(result) <= total(parts)
  claim every part in result { part.starts >= now }
  claim every times: List<Time> {
    if every at in times { at >= now } { reached(result, times) == reached(parts, times) }
  }

  parts.filter_map(part => {
    if part.has_expired_by(now) { none } else { Portion { ..part, starts: max(part.starts, now) } }
  })
}

// A portion starts or expires at `at`, which changes what a later time adds to a set's lead. That's
// so only for the sets whose times are all before `starts`, since the rest have reached it already.
data Edge { at: Time, starts: Time, change: Int }

fn edges_of(parts: [Portion], sign: Int) -> List<Edge> {
  require sign == 1 or sign == -1

  claim if sign < 0 { swings_within(result, parts, []) } else { swings_within(result, [], parts) }
  claim is_marked(parts, result.map(edge => edge.at))
  claim every edge in result { edge.starts <= edge.at and starts_by(parts, edge.at) }
  claim every last: Time? {
    every at: Time {
      change_by(result, last, at) == sign * newly_reached(parts, last, at)
    }
  }

  var edges = List<Edge>()
  for done, part in parts {
    invariant if sign < 0 {
      swings_within(edges, parts[..done], [])
    } else {
      swings_within(edges, [], parts[..done])
    }

    invariant is_marked(parts[..done], edges.map(edge => edge.at))
    invariant every edge in edges { edge.starts <= edge.at and starts_by(parts, edge.at) }
    invariant every last: Time? {
      every at: Time {
        change_by(edges, last, at) == sign * newly_reached(parts[..done], last, at)
      }
    }

    edge = Edge { at: part.starts, starts: part.starts, change: sign * part.units }
    edges.push(edge)
    if part.expires is some(at) { edges.push(Edge { ..edge, at, change: -edge.change }) }
  }

  edges
}

fn edges_in_order(ours: [Portion], theirs: [Portion]) -> List<Edge> {
  claim are_edges_of(ours, theirs, result) and swings_within(result, ours, theirs)

  var edges = edges_of(theirs, 1) + edges_of(ours, -1)
  edges.sort_by(edge => edge.at)
  edges
}

// Returns a set of times with a positive lead, in rising order, if there is one. Nothing changes
// between one edge and the next, so only the edges' times are tried.
fn leading_times(ours: [Portion], theirs: [Portion]) -> List<Time>? {
  proved require total(ours) <= Int.max_value() and total(theirs) <= Int.max_value()

  claim if result is none {
    every set: List<Time> { lead(ours, theirs, set) <= 0 }
  }

  claim if result is some(found) {
    is_rising(found)
      and lead(ours, theirs, found) > 0
      and every at in found { starts_by(ours, at) or starts_by(theirs, at) }
  }

  edges = edges_in_order(ours, theirs)

  // Slot 0 stands for the empty set, and slot i + 1 for the best set that ends at `times[i]`, which
  // adds that time to the set in slot `extends[i]`. A slot's score is the lead that its set would
  // have if the current time were added to it, and `leads` has the lead of the set by itself.
  var board = Scoreboard.new(edges.size + 1), times = List<Time>(), extends = List<Size>()
  spec var leads: List<Int> = [0]
  spec var done = 0
  board.fill(0, 0)
  for step, together in edges.chunks_by(edge => edge.at) {
    invariant times.size == step and has_passed(edges, done, times) and board.slots() > edges.size
    invariant shows(board, edges[..done], times, leads)
    invariant is_traced(ours, theirs, times, extends, leads)
    invariant is_unbeaten(ours, theirs, times, leads) and every each in leads { each <= 0 }
    invariant every at in times { starts_by(ours, at) or starts_by(theirs, at) }

    at = together[0].at
    proof next_run(edges, done, times, together)
    for i, edge in together {
      invariant shows(board, edges[..done + i], times, leads) and board.slots() > edges.size

      last = times.partition_point(time => time < edge.starts)

      // The edge counts for just those sets that end before its portion starts.
      prove every slot in 0..=times.size {
        (slot <= last) == is_after(edge.starts, times.get(slot - 1))
      }

      proof leads_are_bounded(ours, theirs, times, extends, leads)
      proof changes_are_bounded(ours, theirs, edges, done + i + 1)
      proof board_has_room(ours, theirs, board, edges[..done + i], edge, times, leads, last)
      board.add_through(last, edge.change)
    }

    spec done += together.size
    prove change(edges[..done], at) == 0
    prove every slot in 0..=step {
      board.score(slot) == leads[slot] + added_lead(ours, theirs, times.get(slot - 1), at)
    } by {
      change_so_far(edges, done, times.get(slot - 1), at)
    }

    best = board.best() else never  // Slot 0 is filled.
    prove best.slot <= step
    times.push(at)
    extends.push(best.slot)
    spec leads += [best.score]
    prove is_traced(ours, theirs, times, extends, leads)
    proof set_has_its_lead(ours, theirs, times, extends, leads, times.size)
    if best.score > 0 { return set_in_last_slot(times, extends) }
    board.fill(times.size, best.score)
  }

  prove done == edges.size
  prove is_marked(ours, times) and is_marked(theirs, times)
  prove every set: List<Time> { lead(ours, theirs, set) <= 0 } by {
    no_set_beats_its_slot(ours, theirs, times, leads, set)
  }

  none
}

fn set_in_last_slot(times: [Time], extends: [Size]) -> List<Time> {
  proved require extends.size == times.size and every i, earlier in extends { earlier <= i }

  claim result == set_in(times, extends, times.size)

  var chosen = List<Time>(), slot = times.size
  for i, at in reverse times {
    invariant 0 <= slot <= i
    invariant set_in(times, extends, slot) + chosen.reversed() == set_in(times, extends, times.size)

    if slot == i + 1 {
      chosen.push(at)
      slot = extends[i]
    }
  }

  chosen.reversed()
}
