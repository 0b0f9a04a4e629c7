// Draws a list of demands from a list of portions, in one pass through time.

part proofs/drawing

import json { Json }
import ./bottlenecks { after_one, is_most_served }
import ./carry_rules { asked_on, is_by_end, is_stock, last_ledger, ledger_at, short_under }
import ./carrying { CarryOver, CarryReport }
import ./ledgers { Progress, have_ended, left_after, reports_of, stands_at }
import ./portions { Portion, Time, Units }
import ./remainders
import ./rules {
  drawn_from, given_to, in_window, is_in_order, is_inside, is_reduced, is_sooner, is_soonest_first,
  missed_by, short_by,
}

pub data Demand { units: Units, at: Time }

// The part of one portion that went to a demand. `demand` is a position in the caller's list.
pub data Draw { demand: Size, at: Time, portion: Portion }

// A demand that couldn't be met in full. `demand` is a position in the caller's list.
pub data Shortfall is Json { demand: Size, at: Time, missing: Units }

Shortfall is Shown {
  fn text(self) -> Text { "demand {@demand}, at time {@at}, is short by {@missing}" }
}

// `left` has every unit that wasn't drawn, lapsed or not. If there were no carry-overs, those are
// the original portions in their original places, less what was drawn from each.
pub data Drawn {
  left: List<Portion>,
  draws: List<Draw>,
  shortfalls: List<Shortfall>,
  reports: List<CarryReport>,
}

// Serves the demands from earliest to latest, each with as much as there is for it. The portions
// have to be in the order that they're drawn on.
pub fn draw_all(portions: [Portion], demands: [Demand]) -> Drawn {
  proved require is_stock(portions)

  claim is_reduced(portions, result.left)
  claim is_soonest_first(result.draws, result.left)
  claim rules.carries_on(portions, demands, result.left, Int.min_value())
  claim is_most_served(portions, demands, rules.total(portions) - rules.total(result.left))
  claim result.shortfalls.is_empty()
    == (rules.total(portions) - rules.total(result.left) == rules.demanded(demands))
  claim rules.answers(demands, result.draws, result.shortfalls)
  claim rules.draws_take_turns(result.draws) and rules.shortfalls_take_turns(result.shortfalls)
  claim every index in 0..demands.size {
    missed_by(result.shortfalls, index) == short_by(portions, demands, index)
  } by {
    ledgers.short_with_none(portions, demands, index)
  }

  claim every window: Portion {
    drawn_from(result.draws, window) + in_window(result.left, window) == in_window(portions, window)
  }

  spec queue = demands.sorted_by(demand => demand.at)
  proof ledgers.left_with_none(portions, demands, queue)
  proof ledgers.windows_with_none(portions, demands, Int.max_value() + 1)
  proof bottlenecks.serves_the_most(portions, queue)
  proof remainders.drawn_in_two_goes(portions, queue, [])
  proof remainders.drawing_carries_on(portions, demands, queue)
  draw_under(portions, demands, [])
}

// Like `draw_all`, but each of the carry-overs happens on the way, before any demand at its end.
pub fn draw_under(portions: [Portion], demands: [Demand], schedule: [CarryOver]) -> Drawn {
  proved require is_stock(portions) and is_by_end(schedule)

  spec ledger = last_ledger(portions, demands, schedule)
  claim result.left == ledger.left and result.reports == ledger.reports
  claim every window: Portion {
    drawn_from(result.draws, window) == in_window(ledger.used, window)
  }

  claim rules.drawn(result.draws) + rules.total(result.left) == rules.total(portions)
  claim is_soonest_first(result.draws, result.left)
  claim result.shortfalls.is_empty() == (rules.drawn(result.draws) == rules.demanded(demands))
  claim rules.answers(demands, result.draws, result.shortfalls)
  claim rules.draws_take_turns(result.draws) and rules.shortfalls_take_turns(result.shortfalls)
  claim every index in 0..demands.size {
    missed_by(result.shortfalls, index) == short_under(portions, demands, schedule, index)
  }

  var shelf = Shelf.new(portions), draws = List<Draw>(), shortfalls = List<Shortfall>()
  var reports = List<CarryReport>()
  turns = in_time_order(demands)
  spec queue = turns.map(turn => turn.demand)
  spec pass = Pass { parts: portions, demands, schedule, turns }
  for done, turn in turns {
    invariant pass.has_served(done, Progress { left: shelf.left, draws, reports })
    invariant have_ended(schedule, reports.size, time_after(turns, done))
    invariant rules.drawn(draws) + shortfalls.sum(short => short.missing)
      == rules.demanded(queue[..done])

    // What has been drawn so far follows the rule.
    invariant is_stock(shelf.left) and is_soonest_first(draws, shelf.left)

    // Every unit is either drawn or on the shelf.
    invariant rules.drawn(draws) + rules.total(shelf.left) == rules.total(portions)

    invariant shelf.is_ready_at(time_after(turns, done))
    invariant every draw in draws { draw.at <= time_after(turns, done) }
    invariant rules.name_their_demands(demands, draws, shortfalls)
    invariant every index: Int {
      given_to(draws, index) + missed_by(shortfalls, index) == asked_by(turns[..done], index)
    }

    // Both lists are in order, and ahead of the turns that are still to come.
    invariant rules.draws_take_turns(draws) and rules.shortfalls_take_turns(shortfalls)
    invariant if turns.get(done) is some(next) {
      (every draw in draws { next.follows(draw.at, draw.demand) })
        and every short in shortfalls { next.follows(short.at, short.demand) }
    }

    invariant every k, each in turns {
      missed_by(shortfalls, each.index)
        == if k < done { short_under(portions, demands, schedule, each.index) } else { 0 }
    }

    spec was = Progress { left: shelf.left, draws, reports }
    shelf.carry_up_to(turn.demand.at, schedule, edit reports)
    proof ledgers.still_soonest_first(draws, was.left, schedule[was.reports.size..reports.size])
    spec ready = Progress { left: shelf.left, draws, reports }

    // Only those carry-overs happened between the last turn and this one.
    proof pass.waits(done, turn.demand.at, was, ready)

    shelf.open_up_to(turn.demand.at)
    missing = shelf.serve(turn, edit draws)
    proof pass.serves_turn(done, ready, Progress { left: shelf.left, draws, reports })
    prove queue[..done + 1] == queue[..done] + [turn.demand]
    prove missing == short_under(portions, demands, schedule, turn.index)
    if missing > 0 {
      shortfalls.push(Shortfall { demand: turn.index, at: turn.demand.at, missing })
    }
  }

  spec served = Progress { left: shelf.left, draws, reports }
  shelf.carry_up_to(Int.max_value(), schedule, edit reports)
  proof ledgers.still_soonest_first(draws, served.left, schedule[served.reports.size..reports.size])
  spec last = Progress { left: shelf.left, draws, reports }
  proof pass.waits(turns.size, Int.max_value() + 1, served, last)
  proof pass.finishes(last)
  Drawn { left: shelf.left, draws, shortfalls, reports }
}

// A demand, and its position in the caller's list.
data Turn { index: Size, demand: Demand }

fn in_time_order(demands: [Demand]) -> List<Turn> {
  claim are_in_order(result) and is_permutation(result, numbered(demands))
  claim every turn in result {
    turn.index < demands.size and turn.demand == demands[turn.index]
  }

  claim every index, demand in demands { asked_by(result, index) == demand.units }
  claim is_permutation(result.map(turn => turn.demand), demands)

  var turns = List.filled_by(demands.size, index => Turn { index, demand: demands[index] })

  prove turns.map(turn => turn.demand) == demands
  turns.sort_by(turn => turn.demand.at)
  turns
}

// Both heaps hold positions in `left`. A portion waits in `unopened` until it starts, and is then
// in `open` until it's found to be empty or expired.
type Shelf { left: List<Portion>, unopened: Heap<Opening>, open: Heap<Size> }

data Opening { starts: Time, place: Size }

fn starts_sooner(a: Opening, b: Opening) -> Bool { a.starts < b.starts }

// The portions are in the order that they're drawn on, so the lowest position goes first.
fn is_lower(a: Size, b: Size) -> Bool { a < b }

// Every portion that could still be drawn on is in one of the heaps, and the open ones have
// started.
spec fn Shelf.is_ready_at(self, now: Time) -> Bool {
  is_heap(@open.items(), is_lower)
    and is_heap(@unopened.items(), starts_sooner)
    and (every place in @open.items() { place < @left.size and @left[place].starts <= now })
    and (every next in @unopened.items() {
      next.place < @left.size and @left[next.place].starts == next.starts
    })
    and every place, part in @left {
      part.units == 0
        or rules.is_over(part, now)
        or @open.items().has(place)
        or @unopened.items().has(Opening { starts: part.starts, place })
    }
}

spec fn Shelf.is_open_at(self, now: Time) -> Bool {
  @is_ready_at(now) and every next in @unopened.items() { next.starts > now }
}

fn Shelf.new(portions: [Portion]) -> Shelf {
  claim result.left == portions and result.is_ready_at(Int.min_value())

  openings =
    List.filled_by(portions.size, place => Opening { starts: portions[place].starts, place })
  Shelf { left: copy portions, unopened: Heap.of(openings, starts_sooner), open: Heap() }
}

// Applies the carry-overs that end by `now`, starting from the first that has no report yet.
fn Shelf.carry_up_to(edit self, now: Time, schedule: [CarryOver], edit reports: List<CarryReport>) {
  proved require is_stock(@left) and @is_ready_at(now) and is_by_end(schedule)
  proved require reports.size <= schedule.size
    and every k in 0..reports.size { schedule[k].ends <= now }

  claim @is_ready_at(now) and have_ended(schedule, reports.size, now)
  claim has_carried(schedule, old @left, old reports, @left, reports)

  while schedule.get(reports.size) is some(next) and next.ends <= now {
    decreases schedule.size - reports.size

    (after, report) = carrying.apply(next, @left)
    self = Shelf.new(after)
    reports.push(report)
  }
}

fn Shelf.open_up_to(edit self, now: Time) {
  proved require @is_ready_at(now)

  claim @is_open_at(now) and @left == old @left

  while @unopened.peek() is some(next) and next.starts <= now {
    invariant @is_ready_at(now)
    decreases @unopened.size

    @open.push(next.place, is_lower)
    @unopened.pop(starts_sooner)
  }
}

// Draws as much of a demand as there is, and returns how much is missing.
fn Shelf.serve(edit self, turn: Turn, edit draws: List<Draw>) -> Units {
  proved require @is_open_at(turn.demand.at) and is_in_order(@left)
  proved require is_soonest_first(draws, @left)

  claim is_reduced(old @left, @left) and @is_open_at(turn.demand.at)
  claim is_soonest_first(draws, @left)
  claim @left == after_one(old @left, turn.demand.units, turn.demand.at)
  claim rules.total(old @left) - rules.total(@left) == turn.demand.units - result
  claim rules.drawn(draws) == rules.drawn(old draws) + turn.demand.units - result
  claim has_drawn_for(turn, turn.demand.units - result, old draws, draws)
  claim every window: Portion {
    drawn_from(draws, window) + in_window(@left, window)
      == drawn_from(old draws, window) + in_window(old @left, window)
  }

  var missing = turn.demand.units
  while missing > 0 and @open.peek() is some(place) {
    invariant is_reduced(old @left, @left) and @is_open_at(turn.demand.at)
    invariant is_soonest_first(draws, @left)
    invariant after_one(@left, missing, turn.demand.at)
      == after_one(old @left, turn.demand.units, turn.demand.at)
    invariant rules.total(old @left) - rules.total(@left) == turn.demand.units - missing
    invariant rules.drawn(draws) == rules.drawn(old draws) + turn.demand.units - missing
    invariant has_drawn_for(turn, turn.demand.units - missing, old draws, draws)
    invariant every window: Portion {
      drawn_from(draws, window) + in_window(@left, window)
        == drawn_from(old draws, window) + in_window(old @left, window)
    }

    decreases (missing, @open.size)

    part = @left[place]
    if part.units == 0 or part.has_expired_by(turn.demand.at) {
      @open.pop(is_lower)
    } else {
      prove every i in 0..place {
        @left[i].units == 0 or not is_inside(@left[i], turn.demand.at)
      }

      units = min(missing, part.units)
      draws.push(Draw {
        demand: turn.index,
        at: turn.demand.at,
        portion: Portion { ..part, units },
      })

      spec before = @left
      @left[place].units -= units
      proof bottlenecks.one_draw(before, @left, place, missing, turn.demand.at)
      missing -= units
    }
  }

  proof bottlenecks.nothing_to_draw(@left, missing, turn.demand.at)
  missing
}

// Whether `after` is `before` with some more draws, which give this turn's demand that many units.
spec fn has_drawn_for(turn: Turn, units: Int, before: [Draw], after: [Draw]) -> Bool {
  before.is_prefix_of(after)
    and (every i in before.size..after.size {
      after[i].demand == turn.index and after[i].at == turn.demand.at
    })
    and every index: Int {
      given_to(after, index)
        == given_to(before, index) + if index == turn.index { units } else { 0 }
    }
}
