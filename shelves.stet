// Keeps the unused units during a pass through time, so that a demand or a carry-over only touches
// the portions that it's about.

part proofs/shelves

import ./carrying { CarryOver, CarryReport }
import ./portions { Portion, Time, Units, goes_first }
import ./proofs/carried
import ./terms/carry_rules { after_carry, is_carried, report_of, since }
import ./terms/rules {
  after_one, in_window, is_ahead, is_alike, is_in_order, is_inside, is_merged, is_over, is_stock,
  is_sum, total, usable, windows_match,
}

// A portion waits in `by_start` until it's among the first that have been `opened`. It's then in
// `open` until it's used up or has `expired`. A carry-over may give an open portion the same window
// as another, and they're joined when they come to the front.
//
// For proofs, `stock` has the same units in one list, as a ledger does, and `now` is the time that
// the shelf has reached.
pub type Shelf {
  by_start: List<Portion>,
  opened: Size,
  open: Heap<Portion>,
  expired: List<Portion>,
  pub readonly stock: ProofOnly<List<Portion>>,
  pub readonly now: ProofOnly<Time>,
}

spec fn Shelf.waiting(self) -> [Portion] { @by_start[min(@opened, @by_start.size)..] }

pub spec fn Shelf.is_sound(self) -> Bool {
  opaque

  claim if result { is_stock(@stock) }

  is_stock(@stock)
    and @opened <= @by_start.size
    and is_by_start(@by_start)
    and is_open(@open.items(), @now)
    and (every part in @expired { is_over(part, @now) })
    and @holds_its_stock()
}

// Whether the open portions are just the usable ones.
pub spec fn Shelf.is_up_to_date(self) -> Bool {
  opaque

  (every part in @waiting() { part.starts > @now })
    and every part in @open.items() { not is_over(part, @now) }
}

pub fn Shelf.new(parts: [Portion]) -> Shelf {
  proved require is_stock(parts) and is_merged(parts)

  claim result.is_sound() and result.stock == parts and result.now == Int.min_value()

  var by_start = copy parts
  by_start.sort_by_int(part => part.starts)
  Shelf {
    by_start,
    opened: 0,
    open: Heap(),
    expired: [],
    stock: proof_only(parts),
    now: proof_only(Int.min_value()),
  }
}

// Every unit that wasn't drawn, in no particular order.
pub fn Shelf.into_list(take self) -> List<Portion> {
  proved require @is_sound()

  claim windows_match(result, old @stock) and total(result) == total(old @stock)

  var all = take @by_start
  all.remove_range(0, @opened)
  all.extend(@open.unordered())
  all.extend(@expired)
  all
}

// What expires goes on the end of `expired`, in the order that it would have been drawn on.
pub fn Shelf.advance_to(edit self, now: Time) {
  proved require @is_sound() and @now <= now

  claim @is_sound() and @is_up_to_date() and @now == now and @stock == old @stock
  claim (old @expired).is_prefix_of(@expired) and is_in_order(@expired[old @expired.size..])

  @now = proof_only(now)
  while @by_start.get(@opened) is some(next) and next.starts <= now {
    invariant @opened <= @by_start.size and is_open(@open.items(), now)
    invariant @holds_its_stock()
    decreases @by_start.size - @opened

    prove @waiting() == [next] + @by_start[@opened + 1..]
    @open.push(next, goes_first)
    @opened += 1
  }

  while @open.peek() is some(first) and first.has_expired_by(now) {
    invariant @holds_its_stock() and is_open(@open.items(), now)
    invariant every i in old @expired.size..@expired.size {
      every part in @open.items() { is_ahead(@expired[i], part) }
    }

    decreases @open.size

    @expired.push(take_first(edit @open, @now))
  }

  proof top_goes_first(@open.items())
}

pub fn Shelf.carry_over(edit self, carry: CarryOver) -> CarryReport {
  proved require @is_sound() and @now < carry.ends

  claim @is_sound() and @now == carry.ends
  claim @stock == after_carry(carry, old @stock) and result == report_of(carry, old @stock)

  lapsed_before = @expired.size
  @advance_to(carry.ends)
  spec was = self
  ended = @expired.split_off(lapsed_before)
  prove was.expired == @expired + ended and @expired == old @expired
  prove is_sum(@stock, @waiting() + @open.items() + @expired, ended)
  (lapsed, moved, report) = carrying.apply(carry, ended)
  proof carried_from_part(
    carry,
    @stock,
    @waiting() + @open.items() + @expired,
    ended,
    lapsed + moved,
  )

  @expired.append(lapsed)
  for i, part in moved {
    invariant is_open(@open.items(), @now)
      and is_permutation(@open.items(), was.open.items() + moved[..i])

    @open.push(part, goes_first)
  }

  @stock = proof_only(after_carry(carry, @stock))
  prove @holds_its_stock()
  report
}

// A portion with at least one unit. Since each draw is one, a loop of draws plainly ends. If that
// took a claim to see, `stet add` would warn users that it may not (see slow/as_a_user.sh).
pub type NonEmptyPortion = Portion where it.units > 0

// Draws up to `most` units from the usable portion that goes first. It's none if none is usable.
pub fn Shelf.draw(edit self, most: Units) -> NonEmptyPortion? {
  proved require @is_sound() and @is_up_to_date() and most > 0

  claim @is_sound() and @is_up_to_date() and @now == old @now
  claim if result is some(drawn) {
    drawn.units <= most
      and comes_first(drawn, old @stock, @now)
      and @stock == after_one(old @stock, drawn.units, @now)
  } else {
    @stock == old @stock and every part in @stock { part.units == 0 or not is_inside(part, @now) }
  }

  proof @usable_are_open()
  if @open.is_empty() { return none }
  drawn = take_some(edit @open, most, @now)
  proof first_is_drawn(@stock, drawn, @now)
  @stock = proof_only(after_one(@stock, drawn.units, @now))
  prove @holds_its_stock()
  drawn
}

// Whether these are some of the usable units, and no others go before them.
pub spec fn comes_first(drawn: Portion, stock: [Portion], at: Time) -> Bool {
  0 < drawn.units <= in_window(stock, drawn) and is_inside(drawn, at) and every part in stock {
    part.units == 0 or not is_inside(part, at) or not is_ahead(part, drawn)
  }
}

// Takes out up to `most` of the units with the window that goes first.
fn take_some(edit open: Heap<Portion>, most: Units, now: ProofOnly<Time>) -> Portion {
  proved require is_open(open.items(), now) and total(open.items()) <= Int.max_value()
  proved require open.size > 0 and most > 0

  claim is_open(open.items(), now) and is_taken(old open.items(), open.items(), result)
  claim result.units <= most

  // Most demands leave some of the first portion, which can then stay where it is.
  top = open.unordered()[0]
  if top.units > most {
    open.replace_first(Portion { ..top, units: top.units - most }, goes_first)
    return Portion { ..top, units: most }
  }

  first = take_first(edit open, now)
  if first.units <= most { return first }
  open.push(Portion { ..first, units: first.units - most }, goes_first)
  Portion { ..first, units: most }
}

// Takes out all the units with the window that goes first.
fn take_first(edit open: Heap<Portion>, now: ProofOnly<Time>) -> Portion {
  proved require is_open(open.items(), now) and total(open.items()) <= Int.max_value()
  proved require open.size > 0

  claim is_open(open.items(), now) and is_taken(old open.items(), open.items(), result)
  claim open.size < old open.size
  claim every part in open.items() { is_ahead(result, part) }

  proof top_goes_first(open.items())
  var first = open.unordered()[0]
  open.pop(goes_first)
  while open.peek() is some(next) and next.has_same_window(first) {
    invariant is_open(open.items(), now) and is_taken(old open.items(), open.items(), first)
    invariant open.size < old open.size
    decreases open.size

    first.units += next.units
    open.pop(goes_first)
  }

  proof top_goes_first(open.items())
  first
}
