// The terms and lemmas that show the search for a leading set of times to be right.

part of covering

spec fn lead(ours: [Portion], theirs: [Portion], times: [Time]) -> Int {
  reached(theirs, times) - reached(ours, times)
}

spec fn is_rising(times: [Time]) -> Bool {
  every j in 0..times.size {
    every i in 0..j { times[i] < times[j] }
  }
}

spec fn starts_by(parts: [Portion], at: Time) -> Bool {
  any part in parts { part.starts <= at }
}

// Throughout, `last` is the latest time in a set, or none if the set is empty.
spec fn is_after(at: Time, last: Time?) -> Bool {
  if last is some(time) { at > time } else { true }
}

spec fn ends_at(set: [Time], last: Time?) -> Bool {
  (if last is some(time) { set.has(time) }) and every at in set { not is_after(at, last) }
}

// The units that `at` reaches, and a set of earlier times doesn't.
spec fn newly_reached(parts: [Portion], last: Time?, at: Time) -> Int {
  parts.sum(part => if is_inside(part, at) and is_after(part.starts, last) {
    part.units
  } else {
    0
  })
}

// What a later time adds to a set's lead.
spec fn added_lead(ours: [Portion], theirs: [Portion], last: Time?, at: Time) -> Int {
  newly_reached(theirs, last, at) - newly_reached(ours, last, at)
}

// A window has no holes, so only the last of a set's times affects what a later one adds.
proof fn one_more_time(parts: [Portion], set: [Time], last: Time?, at: Time) {
  require ends_at(set, last), is_after(at, last)

  claim reached(parts, set + [at]) == reached(parts, set) + newly_reached(parts, last, at)
}

// What all of these edges add to the score of a set.
spec fn change(edges: [Edge], last: Time?) -> Int {
  edges.sum(edge => if is_after(edge.starts, last) { edge.change } else { 0 })
}

// The same, for just the edges up to some time.
spec fn change_by(edges: [Edge], last: Time?, at: Time) -> Int {
  edges.sum(edge => if edge.at <= at and is_after(edge.starts, last) { edge.change } else { 0 })
}

spec fn is_by_time(edges: [Edge]) -> Bool {
  every j in 0..edges.size {
    every i in 0..j { edges[i].at <= edges[j].at }
  }
}

// Whether each start and expiry is one of the times.
spec fn is_marked(parts: [Portion], times: [Time]) -> Bool {
  every part in parts {
    times.has(part.starts) and times.has(part.expires else part.starts)
  }
}

spec fn are_edges_of(ours: [Portion], theirs: [Portion], edges: [Edge]) -> Bool {
  is_by_time(edges)
    and is_marked(ours, edges.map(edge => edge.at))
    and is_marked(theirs, edges.map(edge => edge.at))
    and (every edge in edges {
      edge.starts <= edge.at and (starts_by(ours, edge.at) or starts_by(theirs, edge.at))
    })
    and every last: Time? {
      every at: Time {
        change_by(edges, last, at) == added_lead(ours, theirs, last, at)
      }
    }
}

// Whether the first `done` edges are those up to `last`.
spec fn splits_at(edges: [Edge], done: Int, last: Time?) -> Bool {
  0 <= done <= edges.size and every i, edge in edges { (i >= done) == is_after(edge.at, last) }
}

spec fn runs_of(edges: [Edge]) -> List<List<Edge>> { edges.chunks_by(edge => edge.at) }

// Whether the search has been through the first `done` edges, in a run for each of these times.
spec fn has_passed(edges: [Edge], done: Int, times: [Time]) -> Bool {
  is_rising(times)
    and splits_at(edges, done, times.last())
    and (every i in 0..done { times.has(edges[i].at) })
    and times.size <= runs_of(edges).size
    and runs_of(edges)[times.size..] == runs_of(edges[done..])
}

proof fn next_run(edges: [Edge], done: Int, times: [Time], run: [Edge]) {
  require is_by_time(edges), has_passed(edges, done, times)
  require times.size < runs_of(edges).size and run == runs_of(edges)[times.size]

  claim run.size > 0 and done + run.size <= edges.size and run == edges[done..done + run.size]
  claim has_passed(edges, done + run.size, times + [run[0].at])
}

proof fn change_so_far(edges: [Edge], done: Int, last: Time?, at: Time) {
  require splits_at(edges, done, at)

  claim change(edges[..done], last) == change_by(edges, last, at)
}

// Whether the board has a slot for each lead, with these edges added, and the rest are untouched.
spec fn shows(board: Scoreboard, edges: [Edge], times: [Time], leads: [Int]) -> Bool {
  leads.size == times.size + 1 and leads.size <= board.slots() and every slot in 0..=board.slots() {
    if slot < leads.size {
      board.is_filled(slot)
        and board.base(slot) == leads[slot]
        and board.added(slot) == change(edges, times.get(slot - 1))
    } else {
      not board.is_filled(slot) and board.added(slot) == 0
    }
  }
}

// Whether each slot's lead comes from adding its time to the set that it extends.
spec fn is_traced(
  ours: [Portion],
  theirs: [Portion],
  times: [Time],
  extends: [Size],
  leads: [Int],
) -> Bool {
  extends.size == times.size
    and leads.size == times.size + 1
    and leads[0] == 0
    and every i, earlier in extends {
      earlier <= i
        and leads[i + 1]
          == leads[earlier] + added_lead(ours, theirs, times.get(earlier - 1), times[i])
    }
}

spec fn set_in(times: [Time], extends: [Size], slot: Int) -> [Time] {
  decreases max(slot, 0)

  if not (0 < slot <= min(times.size, extends.size) and extends[slot - 1] < slot) { return [] }
  set_in(times, extends, extends[slot - 1]) + [times[slot - 1]]
}

proof fn set_has_its_lead(
  ours: [Portion],
  theirs: [Portion],
  times: [Time],
  extends: [Size],
  leads: [Int],
  slot: Int,
) {
  require is_traced(ours, theirs, times, extends, leads), is_rising(times), 0 <= slot <= times.size
  decreases slot

  spec set = set_in(times, extends, slot)
  claim is_rising(set) and ends_at(set, times.get(slot - 1)) and every at in set { times.has(at) }
  claim lead(ours, theirs, set) == leads[slot]

  if slot > 0 {
    earlier = extends[slot - 1]
    set_has_its_lead(ours, theirs, times, extends, leads, earlier)

    // The slot's time reaches some more of our units, and some more of theirs.
    proof {
      one_more_time(ours, set_in(times, extends, earlier), times.get(earlier - 1), times[slot - 1])
      one_more_time(
        theirs,
        set_in(times, extends, earlier),
        times.get(earlier - 1),
        times[slot - 1],
      )
    }
  }
}

// Whether no slot's time would have done better by extending some other set.
spec fn is_unbeaten(ours: [Portion], theirs: [Portion], times: [Time], leads: [Int]) -> Bool {
  leads.size == times.size + 1 and leads[0] == 0 and every i, at in times {
    every slot in 0..=i {
      leads[slot] + added_lead(ours, theirs, times.get(slot - 1), at) <= leads[i + 1]
    }
  }
}

spec fn latest(set: [Time]) -> Time? {
  claim ends_at(set, result)

  at = set.last() else return none
  rest = latest(set[..set.size - 1])
  if is_after(at, rest) { at } else { rest }
}

// The slot of the latest of the rising `times` that isn't after `last`.
spec fn slot_for(times: [Time], last: Time?) -> Int {
  require is_rising(times)

  claim 0 <= result <= times.size and every i, at in times { (i >= result) == is_after(at, last) }

  times.find_where(at => is_after(at, last)) else times.size
}

// A time between two marks reaches the same units as the mark before it.
proof fn rounding_down(parts: [Portion], times: [Time], last: Time?, at: Time) {
  require is_rising(times), is_marked(parts, times), is_after(at, last)

  spec earlier = slot_for(times, last)
  spec slot = slot_for(times, at)
  claim earlier <= slot
  claim newly_reached(parts, last, at)
    == if earlier < slot {
      newly_reached(parts, times.get(earlier - 1), times[slot - 1])
    } else {
      0
    }
}

// Any set at all leads by no more than the set in the slot for its latest time.
proof fn no_set_beats_its_slot(
  ours: [Portion],
  theirs: [Portion],
  times: [Time],
  leads: [Int],
  set: [Time],
) {
  require is_rising(times), is_marked(ours, times), is_marked(theirs, times)
  require is_unbeaten(ours, theirs, times, leads)
  decreases set.size

  claim lead(ours, theirs, set) <= leads[slot_for(times, latest(set))]

  if latest(set) is some(at) {
    rest = set.filter(time => time < at)
    no_set_beats_its_slot(ours, theirs, times, leads, rest)
    prove every part: Portion { is_reached(part, set) == is_reached(part, rest + [at]) }
    prove reached(ours, set) == reached(ours, rest + [at])
    prove reached(theirs, set) == reached(theirs, rest + [at])
    one_more_time(ours, rest, latest(rest), at)
    one_more_time(theirs, rest, latest(rest), at)
    rounding_down(ours, times, latest(rest), at)
    rounding_down(theirs, times, latest(rest), at)
  }
}

// If some demands ask too much of our portions at a set of times, they do at its times from `now`
// on, and so they ask too much of theirs.
proof fn no_lead_no_gap(ours: [Portion], theirs: [Portion], now: Time) {
  require every set: List<Time> {
    if every at in set { at >= now } { lead(ours, theirs, set) <= 0 }
  }

  claim rules.covers(ours, theirs, now)

  prove every demands: List<Demand> {
    every set: List<Time> {
      if (every demand in demands { demand.at >= now })
          and asked_at(demands, set) > reached(ours, set) {
        rules.asks_too_much(theirs, demands)
      }
    }
  } by {
    later = set.filter(at => at >= now)
    prove asked_at(demands, later) == asked_at(demands, set)
    prove lead(ours, theirs, later) <= 0
  }
}

// The rest shows that no score overflows, even partway through the edges of one time.

spec fn starting_after(parts: [Portion], last: Time?) -> Int {
  claim 0 <= result <= total(parts)

  parts.sum(part => if is_after(part.starts, last) { part.units } else { 0 })
}

spec fn starts_in(edge: Edge, last: Time?, end: Time) -> Bool {
  is_after(edge.starts, last) and edge.starts <= end
}

// The edges of one time can be in any order. Their total is lowest if all the falls come first.
spec fn lowest(edges: [Edge], last: Time?, end: Time, at: Time) -> Int {
  edges.sum(edge => {
    is_done = edge.at < at or (edge.at == at and edge.change < 0)
    if is_done and starts_in(edge, last, end) { edge.change } else { 0 }
  })
}

spec fn highest(edges: [Edge], last: Time?, end: Time, at: Time) -> Int {
  edges.sum(edge => {
    is_done = edge.at < at or (edge.at == at and edge.change > 0)
    if is_done and starts_in(edge, last, end) { edge.change } else { 0 }
  })
}

// An expiry only undoes its portion's start, so a total never falls by more than our units, or
// rises by more than theirs.
spec fn swings_within(edges: [Edge], ours: [Portion], theirs: [Portion]) -> Bool {
  every last: Time? {
    every end: Time {
      every at: Time {
        lowest(edges, last, end, at) >= -starting_after(ours, last)
          and highest(edges, last, end, at) <= total(theirs)
      }
    }
  }
}

spec fn is_bounded(edges: [Edge], ours: [Portion], theirs: [Portion]) -> Bool {
  every last: Time? {
    every end: Time {
      if is_after(end, last) {
        -starting_after(ours, last) <= change(edges, last) - change(edges, end) <= total(theirs)
      }
    }
  }
}

proof fn changes_are_bounded(ours: [Portion], theirs: [Portion], edges: [Edge], done: Int) {
  require is_by_time(edges), swings_within(edges, ours, theirs), 0 < done <= edges.size

  claim is_bounded(edges[..done], ours, theirs)

  (front, back, at) = (edges[..done], edges[done..], edges[done - 1].at)
  prove every last: Time? {
    every end: Time {
      if is_after(end, last) {
        -starting_after(ours, last) <= change(front, last) - change(front, end) <= total(theirs)
      }
    }
  } by {
    between = change(front, last) - change(front, end)
    prove lowest(front, last, end, at) <= between <= highest(front, last, end, at)
  }
}

// A set reaches none of our units that start after it, which leaves room for their edges.
spec fn leaves_room(ours: [Portion], times: [Time], leads: [Int]) -> Bool {
  every slot, each in leads {
    each >= starting_after(ours, times.get(slot - 1)) - total(ours)
  }
}

proof fn leads_are_bounded(
  ours: [Portion],
  theirs: [Portion],
  times: [Time],
  extends: [Size],
  leads: [Int],
) {
  require is_traced(ours, theirs, times, extends, leads), is_rising(times)

  claim leaves_room(ours, times, leads)

  prove every slot, each in leads {
    each >= starting_after(ours, times.get(slot - 1)) - total(ours)
  } by {
    set = set_in(times, extends, slot)
    set_has_its_lead(ours, theirs, times, extends, leads, slot)
    prove reached(ours, set) + starting_after(ours, times.get(slot - 1)) <= total(ours)
  }
}

proof fn board_has_room(
  ours: [Portion],
  theirs: [Portion],
  board: Scoreboard,
  done: [Edge],
  edge: Edge,
  times: [Time],
  leads: [Int],
  last: Int,
) {
  require total(ours) <= Int.max_value(), total(theirs) <= Int.max_value()
  require shows(board, done, times, leads),
    is_rising(times),
    is_bounded(done + [edge], ours, theirs)
  require leaves_room(ours, times, leads), every each in leads { each <= 0 }
  require 0 <= last <= times.size,
    every slot in 0..=times.size { (slot <= last) == is_after(edge.starts, times.get(slot - 1)) }

  claim board.has_room(last, edge.change)

  prove every end in 0..=board.slots() {
    every first in 0..end {
      added = board.added(first)
        - board.added(end)
        + if first <= last < end { edge.change } else { 0 }
      rules.fits_int(added) and rules.fits_int(board.base(first) + added)
    }
  } by {
    if first <= times.size {
      (from, to) = (times.get(first - 1), times.get(end - 1) else Int.max_value())
      between = change(done + [edge], from) - change(done + [edge], to)
      prove change(done + [edge], Int.max_value()) == 0
      prove -starting_after(ours, from) <= between <= total(theirs)
    }
  }
}
