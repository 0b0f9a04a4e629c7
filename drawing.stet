// Draws a list of demands from a list of portions, in one pass through time.

import ./portions { Portion, Time, Units }
import ./rules { is_reduced }

pub data Demand { units: Units, at: Time }

// The part of one portion that went to a demand. `demand` is a position in the caller's list.
pub data Draw { demand: Size, portion: Portion }

// A demand that couldn't be met in full. `demand` is a position in the caller's list.
pub data Shortfall { demand: Size, at: Time, missing: Units }

Shortfall is Shown {
  fn text(self) -> Text { "demand {@demand}, at time {@at}, is short by {@missing}" }
}

// `left` has the original portions in their original places, less what was drawn from each.
pub data Drawn { left: List<Portion>, draws: List<Draw>, shortfalls: List<Shortfall> }

// Serves the demands from earliest to latest, each with as much as there is for it. The portions
// have to be in the order that they're drawn on.
pub fn draw_all(portions: [Portion], demands: [Demand]) -> Drawn {
  claim is_reduced(portions, result.left)

  var shelf = Shelf.new(portions), draws = List<Draw>(), shortfalls = List<Shortfall>()
  for turn in in_time_order(demands) {
    invariant is_reduced(portions, shelf.left)

    shelf.open_up_to(turn.demand.at)
    missing = shelf.serve(turn, edit draws)
    if missing > 0 {
      shortfalls.push(Shortfall { demand: turn.index, at: turn.demand.at, missing })
    }
  }

  Drawn { left: shelf.left, draws, shortfalls }
}

// A demand, and its position in the caller's list.
data Turn { index: Size, demand: Demand }

fn in_time_order(demands: [Demand]) -> List<Turn> {
  var turns = List.filled_by(demands.size, index => Turn { index, demand: demands[index] })
  turns.sort_by(turn => turn.demand.at)
  turns
}

// Both heaps hold positions in `left`. A portion waits in `unopened` until it starts, and is then
// in `open` until it's found to be empty or expired.
type Shelf { left: List<Portion>, unopened: Heap<Opening>, open: Heap<Size> }

data Opening { starts: Time, place: Size }

fn starts_sooner(a: Opening, b: Opening) -> Bool { a.starts < b.starts }

// The portions are in the order that they're drawn on, so the lowest position goes first.
fn is_lower(a: Size, b: Size) -> Bool { a < b }

fn Shelf.new(portions: [Portion]) -> Shelf {
  openings =
    List.filled_by(portions.size, place => Opening { starts: portions[place].starts, place })
  Shelf { left: copy portions, unopened: Heap.of(openings, starts_sooner), open: Heap() }
}

fn Shelf.open_up_to(edit self, now: Time) {
  while @unopened.peek() is some(next) and next.starts <= now {
    @open.push(next.place, is_lower)
    @unopened.pop(starts_sooner)
  }
}

// Draws as much of a demand as there is, and returns how much is missing.
fn Shelf.serve(edit self, turn: Turn, edit draws: List<Draw>) -> Units {
  claim is_reduced(old @left, @left)

  var missing = turn.demand.units
  while missing > 0 and @open.peek() is some(place) {
    invariant is_reduced(old @left, @left)

    part = @left[place]
    if part.units == 0 or part.has_expired_by(turn.demand.at) {
      @open.pop(is_lower)
    } else {
      units = min(missing, part.units)
      draws.push(Draw { demand: turn.index, portion: Portion { ..part, units } })
      @left[place].units -= units
      missing -= units
    }
  }

  missing
}
