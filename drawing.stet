// Draws a list of demands from a list of portions, in one pass through time.

part proofs/drawing

import ./carrying { CarryOver, CarryReport }
import ./portions { Demand, Draw, Portion, Shortfall, Time, Units }
import ./proofs/empty_plans
import ./proofs/jumping { Progress, have_ended, left_after, reports_of, stands_at }
import ./proofs/one_demand
import ./proofs/windows
import ./shelves { Shelf }
import ./terms/carry_rules { asked_on, is_by_end, last_ledger, ledger_at, short_under }
import ./terms/rules {
  after_one, drawn_from, end_of_time, given_to, in_window, is_merged, is_most_served, is_sooner,
  is_soonest_first, is_stock, missed_by, short_by, windows_match,
}

// `left` has every unit that wasn't drawn, lapsed or not, in no particular order.
pub data Drawn {
  left: List<Portion>,
  draws: List<Draw>,
  shortfalls: List<Shortfall>,
  reports: List<CarryReport>,
}

// Serves the demands from earliest to latest, each with as much as there is for it. Each carry-over
// happens on the way, before any demand at its end. The portions have to be in the order that
// they're drawn on.
pub fn draw_under(portions: [Portion], demands: [Demand], schedule: [CarryOver]) -> Drawn {
  proved require is_stock(portions) and is_merged(portions) and is_by_end(schedule)

  spec ledger = last_ledger(portions, demands, schedule)
  claim windows_match(result.left, ledger.left)
    and rules.total(result.left) == rules.total(ledger.left)
  claim result.reports == ledger.reports
  claim every window: Portion {
    drawn_from(result.draws, window) == in_window(ledger.used, window)
  }

  claim rules.drawn(result.draws) + rules.total(result.left) == rules.total(portions)
  claim is_soonest_first(result.draws, result.left)
  claim result.shortfalls.is_empty() == (rules.drawn(result.draws) == rules.demanded(demands))
  claim rules.answers(demands, result.draws, result.shortfalls)
  claim rules.draws_take_turns(result.draws) and rules.shortfalls_take_turns(result.shortfalls)
  claim every index in 0..demands.size {
    missed_by(result.shortfalls, index) == short_under(portions, demands, schedule, index)
  }

  var shelf = Shelf.new(portions), draws = List<Draw>(), shortfalls = List<Shortfall>()
  var reports = List<CarryReport>()
  turns = in_time_order(demands)
  spec pass = Pass { parts: portions, demands, schedule, turns }
  for done, turn in turns {
    invariant pass.is_on_track(done, Progress { left: shelf.stock, draws, shortfalls, reports })
    invariant shelf.is_sound() and shelf.now == time_after(turns, done)

    spec was = Progress { left: shelf.stock, draws, shortfalls, reports }
    carry_up_to(edit shelf, turn.demand.at, schedule, edit reports)
    shelf.advance_to(turn.demand.at)
    missing = serve(edit shelf, turn, edit draws)
    if missing > 0 {
      shortfalls.push(Shortfall { demand: turn.index, at: turn.demand.at, missing })
    }

    proof pass.takes_turn(done, missing, was, Progress {
      left: shelf.stock,
      draws,
      shortfalls,
      reports,
    })
  }

  spec served = Progress { left: shelf.stock, draws, shortfalls, reports }
  carry_up_to(edit shelf, Int.max_value(), schedule, edit reports)
  left = shelf.into_list()
  proof pass.finishes(served, reports, left)
  Drawn { left, draws, shortfalls, reports }
}

// Like `draw_under`, with no carry-overs. No other way of handing out the units then serves more.
pub fn draw_all(portions: [Portion], demands: [Demand]) -> Drawn {
  proved require is_stock(portions) and is_merged(portions)

  claim rules.drawn(result.draws) + rules.total(result.left) == rules.total(portions)
  claim is_soonest_first(result.draws, result.left)
  claim rules.can_resume(portions, demands, result.left, Int.min_value())
  claim is_most_served(portions, demands, rules.total(portions) - rules.total(result.left))
  claim result.shortfalls.is_empty()
    == (rules.total(portions) - rules.total(result.left) == rules.demanded(demands))
  claim rules.answers(demands, result.draws, result.shortfalls)
  claim rules.draws_take_turns(result.draws) and rules.shortfalls_take_turns(result.shortfalls)
  claim every index in 0..demands.size {
    missed_by(result.shortfalls, index) == short_by(portions, demands, index)
  } by {
    empty_plans.short_with_none(portions, demands, index)
  }

  claim every window: Portion {
    drawn_from(result.draws, window) + in_window(result.left, window) == in_window(portions, window)
  }

  drawn = draw_under(portions, demands, [])
  proof empty_plans.leaves_what_it_should(portions, demands, drawn.left)
  drawn
}

// A demand, and its position in the caller's list.
data Turn { index: Size, demand: Demand }

fn in_time_order(demands: [Demand]) -> List<Turn> {
  claim are_in_order(result) and is_permutation(result, numbered(demands))
  claim every turn in result {
    turn.index < demands.size and turn.demand == demands[turn.index]
  }

  claim every index, demand in demands { asked_by(result, index) == demand.units }
  claim is_permutation(result.map(turn => turn.demand), demands)

  var turns = List.filled_by(demands.size, index => Turn { index, demand: demands[index] })

  prove turns.map(turn => turn.demand) == demands
  turns.sort_by_int(turn => turn.demand.at)
  turns
}

// Applies the carry-overs that end by `now`, starting from the first that has no report yet.
fn carry_up_to(
  edit shelf: Shelf,
  now: Time,
  schedule: [CarryOver],
  edit reports: List<CarryReport>,
) {
  proved require shelf.is_sound() and shelf.now <= now and is_by_end(schedule)
  proved require have_ended(schedule, reports.size, shelf.now)

  claim shelf.is_sound() and shelf.now <= now and have_ended(schedule, reports.size, now)
  claim has_carried(schedule, old shelf.stock, old reports, shelf.stock, reports)

  while schedule.get(reports.size) is some(next) and next.ends <= now {
    decreases schedule.size - reports.size

    reports.push(shelf.carry_over(next))
  }
}

// Draws as much of a demand as there is, and returns how much is missing.
fn serve(edit shelf: Shelf, turn: Turn, edit draws: List<Draw>) -> Units {
  proved require shelf.is_sound() and shelf.is_up_to_date() and shelf.now == turn.demand.at

  claim shelf.is_sound() and shelf.now == turn.demand.at
  claim has_given(turn, turn.demand.units - result, old shelf.stock, old draws, shelf.stock, draws)

  var missing = turn.demand.units
  while missing > 0 {
    // Drawing what's still missing would leave the same as drawing the whole demand at once.
    invariant after_one(shelf.stock, missing, turn.demand.at)
      == after_one(old shelf.stock, turn.demand.units, turn.demand.at)

    invariant if is_soonest_first(old draws, old shelf.stock) {
      is_soonest_first(draws, shelf.stock)
    }

    invariant rules.total(old shelf.stock) - rules.total(shelf.stock) == turn.demand.units - missing
    invariant every window: Portion {
      drawn_from(draws, window) + in_window(shelf.stock, window)
        == drawn_from(old draws, window) + in_window(old shelf.stock, window)
    }

    decreases missing

    spec before = shelf.stock
    portion = shelf.draw(missing) else break
    proof shelves.first_is_drawn(before, portion, turn.demand.at)
    proof one_demand.served_in_two_goes(
      before,
      portion.units,
      missing - portion.units,
      turn.demand.at,
    )
    draws.push(Draw { demand: turn.index, at: turn.demand.at, portion })
    missing -= portion.units
  }

  proof one_demand.nothing_to_draw(shelf.stock, missing, turn.demand.at)
  missing
}
