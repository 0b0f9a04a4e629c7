// Draws a list of demands from a list of portions, in one pass through time.

part proofs/drawing

import ./carrying { CarryOver, CarryReport }
import ./portions { Demand, Draw, Portion, Shortfall, Time, Units }
import ./proofs/bottlenecks
import ./proofs/empty_plans
import ./proofs/jumping { Progress, have_ended, left_after, reports_of, stands_at }
import ./proofs/one_demand
import ./proofs/remainders
import ./proofs/windows
import ./shelves { Shelf }
import ./terms/carry_rules { asked_on, is_by_end, last_ledger, ledger_at, short_under }
import ./terms/rules {
  after_one, drawn_from, given_to, in_window, is_merged, is_most_served, is_sooner,
  is_soonest_first, is_stock, missed_by, short_by, windows_match,
}

// `left` has every unit that wasn't drawn, lapsed or not, in no particular order.
pub data Drawn {
  left: List<Portion>,
  draws: List<Draw>,
  shortfalls: List<Shortfall>,
  reports: List<CarryReport>,
}

// Serves the demands from earliest to latest, each with as much as there is for it. The portions
// have to be in the order that they're drawn on.
pub fn draw_all(portions: [Portion], demands: [Demand]) -> Drawn {
  proved require is_stock(portions) and is_merged(portions)

  claim rules.drawn(result.draws) + rules.total(result.left) == rules.total(portions)
  claim is_soonest_first(result.draws, result.left)
  claim rules.carries_on(portions, demands, result.left, Int.min_value())
  claim is_most_served(portions, demands, rules.total(portions) - rules.total(result.left))
  claim result.shortfalls.is_empty()
    == (rules.total(portions) - rules.total(result.left) == rules.demanded(demands))
  claim rules.answers(demands, result.draws, result.shortfalls)
  claim rules.draws_take_turns(result.draws) and rules.shortfalls_take_turns(result.shortfalls)
  claim every index in 0..demands.size {
    missed_by(result.shortfalls, index) == short_by(portions, demands, index)
  } by {
    empty_plans.short_with_none(portions, demands, index)
  }

  claim every window: Portion {
    drawn_from(result.draws, window) + in_window(result.left, window) == in_window(portions, window)
  }

  spec queue = demands.sorted_by(demand => demand.at)
  proof empty_plans.left_with_none(portions, demands, queue)
  proof empty_plans.windows_with_none(portions, demands, Int.max_value() + 1)
  proof bottlenecks.serves_the_most(portions, queue)
  proof remainders.drawing_carries_on(portions, demands, queue)
  drawn = draw_under(portions, demands, [])
  spec stock = last_ledger(portions, demands, []).left
  proof windows.same_reach(stock, drawn.left)
  proof remainders.lapsing_carries_on(portions, demands, stock, drawn.left, Int.min_value())
  drawn
}

// Like `draw_all`, but each of the carry-overs happens on the way, before any demand at its end.
pub fn draw_under(portions: [Portion], demands: [Demand], schedule: [CarryOver]) -> Drawn {
  proved require is_stock(portions) and is_merged(portions) and is_by_end(schedule)

  spec ledger = last_ledger(portions, demands, schedule)
  claim windows_match(result.left, ledger.left)
    and rules.total(result.left) == rules.total(ledger.left)
  claim result.reports == ledger.reports
  claim every window: Portion {
    drawn_from(result.draws, window) == in_window(ledger.used, window)
  }

  claim rules.drawn(result.draws) + rules.total(result.left) == rules.total(portions)
  claim is_soonest_first(result.draws, result.left)
  claim result.shortfalls.is_empty() == (rules.drawn(result.draws) == rules.demanded(demands))
  claim rules.answers(demands, result.draws, result.shortfalls)
  claim rules.draws_take_turns(result.draws) and rules.shortfalls_take_turns(result.shortfalls)
  claim every index in 0..demands.size {
    missed_by(result.shortfalls, index) == short_under(portions, demands, schedule, index)
  }

  var shelf = Shelf.new(portions), draws = List<Draw>(), shortfalls = List<Shortfall>()
  var reports = List<CarryReport>()
  turns = in_time_order(demands)
  spec queue = turns.map(turn => turn.demand)
  spec pass = Pass { parts: portions, demands, schedule, turns }
  for done, turn in turns {
    invariant pass.has_served(done, Progress { left: shelf.stock, draws, reports })
    invariant have_ended(schedule, reports.size, time_after(turns, done))
    invariant rules.drawn(draws) + shortfalls.sum(short => short.missing)
      == rules.demanded(queue[..done])

    // What has been drawn so far follows the rule.
    invariant is_stock(shelf.stock) and is_soonest_first(draws, shelf.stock)

    // Every unit is either drawn or on the shelf.
    invariant rules.drawn(draws) + rules.total(shelf.stock) == rules.total(portions)

    invariant shelf.is_sound() and shelf.now == time_after(turns, done)
    invariant every draw in draws { draw.at <= time_after(turns, done) }
    invariant rules.name_their_demands(demands, draws, shortfalls)
    invariant every index: Int {
      given_to(draws, index) + missed_by(shortfalls, index) == asked_by(turns[..done], index)
    }

    // Both lists are in order, and ahead of the turns that are still to come.
    invariant rules.draws_take_turns(draws) and rules.shortfalls_take_turns(shortfalls)
    invariant if turns.get(done) is some(next) {
      (every draw in draws { next.follows(draw.at, draw.demand) })
        and every short in shortfalls { next.follows(short.at, short.demand) }
    }

    invariant every k, each in turns {
      missed_by(shortfalls, each.index)
        == if k < done { short_under(portions, demands, schedule, each.index) } else { 0 }
    }

    spec was = Progress { left: shelf.stock, draws, reports }
    carry_up_to(edit shelf, turn.demand.at, schedule, edit reports)
    proof jumping.still_soonest_first(draws, was.left, schedule[was.reports.size..reports.size])
    spec ready = Progress { left: shelf.stock, draws, reports }

    // Only those carry-overs happened between the last turn and this one.
    proof pass.waits(done, turn.demand.at, was, ready)

    shelf.advance_to(turn.demand.at)
    missing = serve(edit shelf, turn, edit draws)
    proof pass.serves_turn(done, ready, Progress { left: shelf.stock, draws, reports })
    prove queue[..done + 1] == queue[..done] + [turn.demand]
    prove missing == short_under(portions, demands, schedule, turn.index)
    if missing > 0 {
      shortfalls.push(Shortfall { demand: turn.index, at: turn.demand.at, missing })
    }
  }

  spec served = Progress { left: shelf.stock, draws, reports }
  carry_up_to(edit shelf, Int.max_value(), schedule, edit reports)
  proof jumping.still_soonest_first(draws, served.left, schedule[served.reports.size..reports.size])
  spec last = Progress { left: shelf.stock, draws, reports }
  proof pass.waits(turns.size, Int.max_value() + 1, served, last)
  proof pass.finishes(last)
  left = shelf.into_list()
  proof windows.soonest_first_by_window(draws, last.left, left)
  Drawn { left, draws, shortfalls, reports }
}

// A demand, and its position in the caller's list.
data Turn { index: Size, demand: Demand }

fn in_time_order(demands: [Demand]) -> List<Turn> {
  claim are_in_order(result) and is_permutation(result, numbered(demands))
  claim every turn in result {
    turn.index < demands.size and turn.demand == demands[turn.index]
  }

  claim every index, demand in demands { asked_by(result, index) == demand.units }
  claim is_permutation(result.map(turn => turn.demand), demands)

  var turns = List.filled_by(demands.size, index => Turn { index, demand: demands[index] })

  prove turns.map(turn => turn.demand) == demands
  turns.sort_by_int(turn => turn.demand.at)
  turns
}

// Applies the carry-overs that end by `now`, starting from the first that has no report yet.
fn carry_up_to(
  edit shelf: Shelf,
  now: Time,
  schedule: [CarryOver],
  edit reports: List<CarryReport>,
) {
  proved require shelf.is_sound() and shelf.now <= now and is_by_end(schedule)
  proved require have_ended(schedule, reports.size, shelf.now)

  claim shelf.is_sound() and shelf.now <= now and have_ended(schedule, reports.size, now)
  claim has_carried(schedule, old shelf.stock, old reports, shelf.stock, reports)

  while schedule.get(reports.size) is some(next) and next.ends <= now {
    decreases schedule.size - reports.size

    reports.push(shelf.carry_over(next))
  }
}

// Draws as much of a demand as there is, and returns how much is missing.
fn serve(edit shelf: Shelf, turn: Turn, edit draws: List<Draw>) -> Units {
  proved require shelf.is_sound() and shelf.is_up_to_date() and shelf.now == turn.demand.at
  proved require is_soonest_first(draws, shelf.stock)

  claim shelf.is_sound() and shelf.now == turn.demand.at
  claim is_soonest_first(draws, shelf.stock)
  claim shelf.stock == after_one(old shelf.stock, turn.demand.units, turn.demand.at)
  claim rules.total(old shelf.stock) - rules.total(shelf.stock) == turn.demand.units - result
  claim rules.drawn(draws) == rules.drawn(old draws) + turn.demand.units - result
  claim has_drawn_for(turn, turn.demand.units - result, old draws, draws)
  claim every window: Portion {
    drawn_from(draws, window) + in_window(shelf.stock, window)
      == drawn_from(old draws, window) + in_window(old shelf.stock, window)
  }

  var missing = turn.demand.units
  while missing > 0 {
    // Drawing what's still missing would leave the same as drawing the whole demand at once.
    invariant after_one(shelf.stock, missing, turn.demand.at)
      == after_one(old shelf.stock, turn.demand.units, turn.demand.at)

    invariant is_soonest_first(draws, shelf.stock)
    invariant rules.total(old shelf.stock) - rules.total(shelf.stock) == turn.demand.units - missing
    invariant every window: Portion {
      drawn_from(draws, window) + in_window(shelf.stock, window)
        == drawn_from(old draws, window) + in_window(old shelf.stock, window)
    }

    decreases missing

    spec before = shelf.stock
    portion = shelf.draw(missing) else break
    proof shelves.first_is_drawn(before, portion, turn.demand.at)
    proof one_demand.served_in_two_goes(
      before,
      portion.units,
      missing - portion.units,
      turn.demand.at,
    )
    draws.push(Draw { demand: turn.index, at: turn.demand.at, portion })
    missing -= portion.units
  }

  proof one_demand.nothing_to_draw(shelf.stock, missing, turn.demand.at)
  missing
}

// Whether `after` is `before` with some more draws, which give this turn's demand that many units.
spec fn has_drawn_for(turn: Turn, units: Int, before: [Draw], after: [Draw]) -> Bool {
  before.is_prefix_of(after)
    and (every i in before.size..after.size {
      after[i].demand == turn.index and after[i].at == turn.demand.at
    })
    and every index: Int {
      given_to(after, index)
        == given_to(before, index) + if index == turn.index { units } else { 0 }
    }
}
