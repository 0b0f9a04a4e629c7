// The terms that the package's claims are written in. None of this is compiled, and it calls none
// of the code that it describes.
//
// A list in a proof can be any size, but a `List<Time>` that a term ranges over is one that code
// could hold. So a lemma that makes a set of times from some demands, or numbers them, requires
// that there are no more than `Size.max_items()`. Every list that a caller can pass is within that.

import ../portions { Demand, Draw, Portion, Shortfall, Time, Units }

pub spec fn total(parts: [Portion]) -> Int { parts.sum(part => part.units) }

pub spec fn is_alike(a: Portion, b: Portion) -> Bool {
  a.starts == b.starts and a.expires == b.expires
}

// The units whose window is exactly that of `window`.
pub spec fn in_window(parts: [Portion], window: Portion) -> Int {
  parts.sum(part => if is_alike(part, window) { part.units } else { 0 })
}

pub spec fn windows_match(a: [Portion], b: [Portion]) -> Bool {
  every window: Portion { in_window(a, window) == in_window(b, window) }
}

// Whether each window has as many units in `whole` as in the other two together.
pub spec fn is_sum(whole: [Portion], a: [Portion], b: [Portion]) -> Bool {
  every window: Portion {
    in_window(whole, window) == in_window(a, window) + in_window(b, window)
  }
}

pub spec fn is_over(part: Portion, at: Int) -> Bool { part.expires is some(end) and at >= end }

pub spec fn is_inside(part: Portion, at: Int) -> Bool {
  at >= part.starts and not is_over(part, at)
}

pub spec fn usable(parts: [Portion], at: Int) -> Int {
  parts.sum(part => if is_inside(part, at) { part.units } else { 0 })
}

// Whether a expires sooner than b, or they expire together and a starts sooner.
pub spec fn is_ahead(a: Portion, b: Portion) -> Bool {
  if a.expires == b.expires { return a.starts < b.starts }
  a_end = a.expires else return false
  b_end = b.expires else return true
  a_end < b_end
}

// No two of the portions then have the same window.
pub spec fn is_in_order(parts: [Portion]) -> Bool {
  every j in 0..parts.size {
    every i in 0..j { is_ahead(parts[i], parts[j]) }
  }
}

// Whether the portions are as an amount keeps them: in order, and none empty.
pub spec fn is_merged(parts: [Portion]) -> Bool {
  is_in_order(parts) and every part in parts { part.units > 0 }
}

// Whether the portions could be an amount's, though some may be empty.
pub spec fn is_stock(parts: [Portion]) -> Bool {
  is_in_order(parts) and total(parts) <= Int.max_value()
}

pub spec fn fits_int(n: Int) -> Bool { Int.min_value() <= n <= Int.max_value() }

// The first time that an Int can't hold, by which every demand and carry-over has happened.
pub spec fn end_of_time() -> Int { Int.max_value() + 1 }

pub spec fn can_shift(part: Portion, offset: Int) -> Bool {
  fits_int(part.starts + offset) and fits_int((part.expires else part.starts) + offset)
}

pub spec fn is_shifted(before: Portion, after: Portion, offset: Int) -> Bool {
  after.units == before.units
    and after.starts == before.starts + offset
    and if before.expires is some(end) {
      after.expires is some(moved) and moved == end + offset
    } else {
      after.expires is none
    }
}

// Whether `after` has the same windows as `before`, in the same places, and no more units in any.
pub spec fn is_reduced(before: [Portion], after: [Portion]) -> Bool {
  after.size == before.size and every i in 0..before.size {
    is_alike(after[i], before[i]) and after[i].units <= before[i].units
  }
}

// What the portion at `place` gives to a demand, after those ahead of it have given all they can.
spec fn share(parts: [Portion], place: Int, units: Int, at: Time) -> Int {
  require 0 <= place < parts.size

  if not is_inside(parts[place], at) { return 0 }
  min(parts[place].units, max(units - usable(parts[..place], at), 0))
}

// What's left after one demand.
pub spec fn after_one(parts: [Portion], units: Int, at: Time) -> [Portion] {
  claim is_reduced(parts, result)
  claim every i in 0..parts.size {
    result[i].units == parts[i].units - share(parts, i, units, at)
  }

  claim total(result) == total(parts) - min(max(units, 0), usable(parts, at))

  last = parts.last() else return []
  place = parts.size - 1
  after_one(parts[..place], units, at)
    + [Portion { ..last, units: last.units - share(parts, place, units, at) }]
}

// The units that were drawn from portions with the same window as `window`.
pub spec fn drawn_from(draws: [Draw], window: Portion) -> Int {
  draws.sum(draw => if is_alike(draw.portion, window) { draw.portion.units } else { 0 })
}

pub spec fn given_to(draws: [Draw], index: Int) -> Int {
  draws.sum(draw => if draw.demand == index { draw.portion.units } else { 0 })
}

pub spec fn missed_by(shortfalls: [Shortfall], index: Int) -> Int {
  shortfalls.sum(short => if short.demand == index { short.missing } else { 0 })
}

pub spec fn name_their_demands(demands: [Demand], draws: [Draw], shortfalls: [Shortfall]) -> Bool {
  (every draw in draws {
    draw.demand < demands.size and draw.at == demands[draw.demand].at
  })
    and every short in shortfalls {
      short.demand < demands.size and short.at == demands[short.demand].at and short.missing > 0
    }
}

// Each demand got what it asked for, at its own time, apart from what it's said to be short by.
pub spec fn answers(demands: [Demand], draws: [Draw], shortfalls: [Shortfall]) -> Bool {
  name_their_demands(demands, draws, shortfalls) and every index, demand in demands {
    given_to(draws, index) + missed_by(shortfalls, index) == demand.units
  }
}

pub spec fn drawn(draws: [Draw]) -> Int { draws.sum(draw => draw.portion.units) }

// Any way at all of handing out the units. Each goes to a demand inside its window, none is given
// twice, and no demand gets more than it asked for.
pub spec fn is_allocation(parts: [Portion], demands: [Demand], draws: [Draw]) -> Bool {
  name_their_demands(demands, draws, [])
    and (every draw in draws { is_inside(draw.portion, draw.at) })
    and (every window: Portion { drawn_from(draws, window) <= in_window(parts, window) })
    and every index, demand in demands { given_to(draws, index) <= demand.units }
}

// Demands take turns by their times, and then by their positions in the caller's list.
pub spec fn is_sooner(at: Int, index: Int, other_at: Int, other_index: Int) -> Bool {
  at < other_at or (at == other_at and index < other_index)
}

// A demand can have several draws, which are then next to each other.
pub spec fn draws_take_turns(draws: [Draw]) -> Bool {
  every j in 0..draws.size {
    every i in 0..j {
      not is_sooner(draws[j].at, draws[j].demand, draws[i].at, draws[i].demand)
    }
  }
}

// No demand then has two shortfalls.
pub spec fn shortfalls_take_turns(shorts: [Shortfall]) -> Bool {
  every j in 0..shorts.size {
    every i in 0..j {
      is_sooner(shorts[i].at, shorts[i].demand, shorts[j].at, shorts[j].demand)
    }
  }
}

// Whether a draw should have come from this portion instead.
pub spec fn passes_over(draw: Draw, part: Portion) -> Bool {
  part.units > 0 and is_inside(part, draw.at) and is_ahead(part, draw.portion)
}

// Each draw is inside its portion's window. None passes over a unit that was still there, which is
// one that a later draw took or one that's left at the end.
pub spec fn is_soonest_first(draws: [Draw], left: [Portion]) -> Bool {
  (every draw in draws { draw.portion.units > 0 and is_inside(draw.portion, draw.at) })
    and (every j in 0..draws.size {
      every i in 0..j { not passes_over(draws[i], draws[j].portion) }
    })
    and every draw in draws {
      every part in left { not passes_over(draw, part) }
    }
}

pub spec fn demanded(demands: [Demand]) -> Int { demands.sum(demand => demand.units) }

pub spec fn asked_at(demands: [Demand], times: [Time]) -> Int {
  demands.sum(demand => if times.has(demand.at) { demand.units } else { 0 })
}

pub spec fn is_reached(part: Portion, times: [Time]) -> Bool {
  any at in times { is_inside(part, at) }
}

// The units that are usable at one or more of the times.
pub spec fn reached(parts: [Portion], times: [Time]) -> Int {
  parts.sum(part => if is_reached(part, times) { part.units } else { 0 })
}

// Whether the demands at some set of times ask for more than all the units that are usable at any
// of those times. No way of handing out the units could then meet them.
pub spec fn asks_too_much(parts: [Portion], demands: [Demand]) -> Bool {
  any times: List<Time> { asked_at(demands, times) > reached(parts, times) }
}

// The most by which the demands at any set of times exceed what those times reach. At least that
// many units are missing, however they're handed out.
pub spec fn shortage(parts: [Portion], demands: [Demand]) -> Int {
  opaque

  claim result >= 0
  claim every times: List<Time> { excess(parts, demands, times) <= result }
  claim any times: List<Time> { excess(parts, demands, times) == result }

  largest_excess(parts, demands, demanded(demands))
}

pub spec fn excess(parts: [Portion], demands: [Demand], times: [Time]) -> Int {
  asked_at(demands, times) - reached(parts, times)
}

// Counts down from `limit` until some set of times has that excess. The empty set has 0.
spec fn largest_excess(parts: [Portion], demands: [Demand], limit: Int) -> Int {
  claim result >= 0
  claim every times: List<Time> { not (result < excess(parts, demands, times) <= limit) }
  claim any times: List<Time> { excess(parts, demands, times) == result }

  if limit <= 0 { return excess(parts, demands, []) }
  if any times: List<Time> { excess(parts, demands, times) == limit } { return limit }
  largest_excess(parts, demands, limit - 1)
}

// The most that any way of handing out the units could serve. The demands at these times get at
// most the units that they reach, and the others at most what they ask for.
pub spec fn ceiling(parts: [Portion], demands: [Demand], times: [Time]) -> Int {
  reached(parts, times) + demanded(demands) - asked_at(demands, times)
}

// Whether that many units is under every ceiling, and touches one.
pub spec fn is_most_served(parts: [Portion], demands: [Demand], units: Int) -> Bool {
  (every times: List<Time> { units <= ceiling(parts, demands, times) })
    and any times: List<Time> { units == ceiling(parts, demands, times) }
}

// Whether one more demand raises the most that can be served by all that it asks for.
pub spec fn adds_no_shortage(parts: [Portion], known: [Demand], extra: Demand) -> Bool {
  any units: Units {
    is_most_served(parts, known, units)
      and is_most_served(parts, known + [extra], units + extra.units)
  }
}

// The demands whose turns come before that of the one at `index`.
pub spec fn ahead_of(demands: [Demand], index: Int) -> [Demand] {
  require 0 <= index < demands.size

  at = demands[index].at
  demands[..index].filter(other => other.at <= at) + demands[index..].filter(other => other.at < at)
}

// How much the demand at `index` adds to the shortage of those ahead of it.
pub spec fn short_by(parts: [Portion], demands: [Demand], index: Int) -> Int {
  require 0 <= index < demands.size

  ahead = ahead_of(demands, index)
  shortage(parts, ahead + [demands[index]]) - shortage(parts, ahead)
}

// Whether this says how short its demand is, and none with an earlier turn is short.
pub spec fn is_first_shortfall(parts: [Portion], demands: [Demand], short: Shortfall) -> Bool {
  short.demand < demands.size
    and short.at == demands[short.demand].at
    and short.missing > 0
    and short.missing == short_by(parts, demands, short.demand)
    and every index, other in demands {
      if is_sooner(other.at, index, short.at, short.demand) { short_by(parts, demands, index) == 0 }
    }
}

// Whether one more demand, listed at `place`, is met in full and leaves each of the known ones
// exactly as short as it was.
pub spec fn costs_nobody(parts: [Portion], known: [Demand], extra: Demand, place: Int) -> Bool {
  require 0 <= place <= known.size

  all = known[..place] + [extra] + known[place..]
  short_by(parts, all, place) == 0 and every i in 0..known.size {
    short_by(parts, all, if i < place { i } else { i + 1 }) == short_by(parts, known, i)
  }
}

// Whether these are demands, for `now` or later, that their portions can meet and ours can't.
pub spec fn is_gap(ours: [Portion], theirs: [Portion], now: Time, demands: [Demand]) -> Bool {
  (every demand in demands { demand.at >= now })
    and not asks_too_much(theirs, demands)
    and asks_too_much(ours, demands)
}

// Whether our portions can meet every list of demands, for `now` or later, that theirs can.
pub spec fn covers(ours: [Portion], theirs: [Portion], now: Time) -> Bool {
  every demands: List<Demand> { not is_gap(ours, theirs, now, demands) }
}

// Whether none of the later demands is before `now`, or before one of the earlier ones, and one
// list has room for them all.
pub spec fn come_after(later: [Demand], earlier: [Demand], now: Time) -> Bool {
  earlier.size + later.size <= Size.max_items() and every next in later {
    next.at >= now and every done in earlier { next.at >= done.at }
  }
}

// Whether any later demands are just as short on what's left as if they'd been drawn along with
// the earlier ones.
pub spec fn can_resume(parts: [Portion], earlier: [Demand], left: [Portion], now: Time) -> Bool {
  opaque

  every later: List<Demand> {
    if come_after(later, earlier, now) {
      shortage(parts, earlier) + shortage(left, later) == shortage(parts, earlier + later)
    }
  }
}

pub spec fn reach_alike_from(a: [Portion], b: [Portion], now: Time) -> Bool {
  every times: List<Time> {
    if every at in times { at >= now } { reached(a, times) == reached(b, times) }
  }
}
