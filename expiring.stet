// Amounts made of portions that are each usable only for a while, such as leave days, prepaid
// minutes or fresh stock. An amount never changes: each call returns a new one.

pub module

part under, schedules, reminders, saving, terms/expiring

must not panic
must terminate

import json { Json }
import ./carrying
import ./covering
import ./drawing
import ./portions
import ./proofs/allocations
import ./proofs/bottlenecks
import ./proofs/lapses
import ./proofs/ledger_facts
import ./proofs/pasts
import ./proofs/remainders
import ./proofs/shortages
import ./proofs/spare_search { is_free }
import ./proofs/windows
import ./terms/carry_rules {
  divide, due, goes_through, is_any_short, is_by_end, is_conserved, is_missed, is_past, is_reminder,
  is_spare, is_unsettled, lapsing, last_ledger, reports_each, shares_an_end, short_under,
}
import ./terms/rules {
  adds_no_shortage, in_window, is_in_order, is_most_served, is_over, is_sum, usable, windows_match,
}

pub type Time = portions.Time
pub type Units = portions.Units
pub type Portion = portions.Portion
pub type Demand = portions.Demand
pub type Draw = portions.Draw
pub type Shortfall = portions.Shortfall
pub type CarryOver = carrying.CarryOver
pub type CarryReport = carrying.CarryReport

// The portions are in the order that they're drawn on, with one for each window and none empty. So
// two amounts are equal if they have the same units in each window, however they were put together.
//
// `latest_end` is what everything else calls `carried_through`. Don't rename it or reword the
// claims below, since a project that records an amount among its saved types would stop building.
pub type Amount { pub readonly portions: List<Portion>, latest_end: Time? = none }
  claim is_in_order(@portions)
  claim every part in @portions { part.units > 0 }
  claim rules.total(@portions) <= Int.max_value()

Amount is Equal {
  fn equals(self, other: Amount) -> Bool {
    claim result == (@portions == other.portions)

    @portions == other.portions
  }
}

// The amount's past: the end of the latest carry-over that it has been through, if there is one.
// Those that end at or before that are past for it. `==` takes no notice of this.
pub fn Amount.carried_through(self) -> Time? { @latest_end }

// The same units, as they are once they've been through a carry-over with that end too.
fn Amount.with_past_up_to(take self, ends: Time?) -> Amount {
  claim result.portions == old @portions
  claim every end: Time {
    is_past(end, result.carried_through())
      == (is_past(end, old @carried_through()) or is_past(end, ends))
  }

  Amount { portions: @portions, latest_end: later_of(@latest_end, ends) }
}

fn later_of(a: Time?, b: Time?) -> Time? {
  first = a else return b
  max(first, b else first)
}

// An amount's total has to fit in an Int.
pub data TooManyUnits is Json {}

TooManyUnits is Shown {
  fn text(self) -> Text { "the amount has more units than an Int can hold" }
}

pub fn Amount.empty() -> Amount {
  claim result.portions.is_empty() and result.carried_through() is none

  Amount { portions: [] }
}

// Makes an amount from portions in any order.
pub fn Amount.of(parts: [Portion]) -> Amount fails TooManyUnits {
  claim fails == (rules.total(parts) > Int.max_value())
  claim if succeeds { rules.total(result.portions) == rules.total(parts) }
  claim if succeeds { result.carried_through() is none }
  claim if succeeds { windows_match(result.portions, parts) }

  var room = Int.max_value()
  for i, part in parts {
    invariant room >= 0 and room == Int.max_value() - rules.total(parts[..i])

    if part.units > room { fail TooManyUnits {} }
    room -= part.units
  }

  Amount { portions: portions.merge(parts) }
}

// The sum has been through every carry-over that either amount has.
pub fn Amount.plus(self, other: Amount) -> Amount fails TooManyUnits {
  claim fails == (rules.total(@portions) + rules.total(other.portions) > Int.max_value())
  claim if succeeds {
    rules.total(result.portions) == rules.total(@portions) + rules.total(other.portions)
  }

  claim if succeeds { is_sum(result.portions, @portions, other.portions) }
  claim if succeeds {
    every ends: Time {
      is_past(ends, result.carried_through())
        == (is_past(ends, @carried_through()) or is_past(ends, other.carried_through()))
    }
  }

  Amount.of(@portions + other.portions)
    .with_past_up_to(later_of(@carried_through(), other.carried_through()))
}

// Counts every unit, whether or not it has started or expired.
pub fn Amount.total(self) -> Units {
  claim result == rules.total(@portions)

  total_of(@portions)
}

fn total_of(parts: [Portion]) -> Units {
  proved require rules.total(parts) <= Int.max_value()

  claim result == rules.total(parts)

  parts.sum(part => part.units)
}

pub fn Amount.usable_at(self, at: Time) -> Units {
  claim result == usable(@portions, at)

  prove every i in 0..=@portions.size { 0 <= usable(@portions[..i], at) <= usable(@portions, at) }
  prove 0 <= usable(@portions, at) <= rules.total(@portions)
  @portions.sum(part => if part.is_usable_at(at) { part.units } else { 0 })
}

// What became of an amount by some time. Its two parts add up to the original.
pub data Aged { lapsed: Amount, remaining: Amount }

// Lets time pass with no demands. Portions that haven't started yet are among those that remain.
pub fn Amount.advance_to(self, now: Time) -> Aged {
  claim is_sum(@portions, result.lapsed.portions, result.remaining.portions)
  claim result.lapsed.portions == @portions.filter(part => is_over(part, now))
  claim result.remaining.portions == @portions.filter(part => not is_over(part, now))
  claim result.remaining.carried_through() == @carried_through()

  Aged {
    lapsed: Amount { portions: @portions.filter(part => part.has_expired_by(now)) },
    remaining: Amount {
      portions: @portions.filter(part => not part.has_expired_by(now)),
      latest_end: @carried_through(),
    },
  }
}

// A start or an expiry has to fit in an Int.
pub data TimeOutOfRange is Json {}

TimeOutOfRange is Shown {
  fn text(self) -> Text {
    "a portion would start or expire at a time that an Int can't hold"
  }
}

// Moves every window later, or earlier if the offset is negative. The result has been through no
// carry-over, since those were for the old windows.
pub fn Amount.shifted(self, offset: Int) -> Amount fails TimeOutOfRange {
  claim fails == any part in @portions { not rules.can_shift(part, offset) }
  claim if succeeds {
    result.portions.size == @portions.size
      and every i, part in @portions { rules.is_shifted(part, result.portions[i], offset) }
  }

  claim if succeeds { result.carried_through() is none }

  var moved = List<Portion>()
  for i, part in @portions {
    invariant moved.size == i
      and every k in 0..i { rules.is_shifted(@portions[k], moved[k], offset) }
    invariant rules.total(moved) == rules.total(@portions[..i])

    moved.push(part.shifted(offset) else fail TimeOutOfRange {})
  }

  Amount { portions: moved }
}

// What became of an amount after some demands. Its three parts add up to the original. `draws` says
// which demand got each of the used units, in the order that they were drawn.
pub data Outcome { used: Amount, lapsed: Amount, remaining: Amount, draws: List<Draw> }

// Draws each demand at its own time, from the usable portions that expire soonest. What no demand
// took has lapsed if it has expired by `now`, and otherwise remains.
//
// The demands can be in any order. If they can't all be met, it fails with the earliest that's
// short.
pub fn Amount.subtract(self, demands: [Demand], now: Time) -> Outcome fails Shortfall {
  claim fails == rules.asks_too_much(@portions, demands)
  claim if fails short { rules.is_first_shortfall(@portions, demands, short) }
  claim if succeeds { result.accounts_for(self, now) }
  claim if succeeds { rules.answers(demands, result.draws, []) }
  claim if succeeds { result.drew_soonest_first() }
  claim if succeeds { result.remaining.carried_through() == @carried_through() }
  claim if succeeds {
    rules.can_resume(@portions, demands, result.remaining.portions, now)
  }

  // It never refuses demands that some way of handing out the units would have met.
  claim if fails {
    every other: List<Draw> {
      if rules.is_allocation(@portions, demands, other) {
        rules.drawn(other) < rules.demanded(demands)
      }
    }
  }

  (outcome, shortfalls) = @subtract_partly(demands, now)
  proof shortages.first_is_earliest(@portions, demands, shortfalls)
  if shortfalls.first() is some(first) { fail first }
  outcome
}

// Like `subtract`, but a demand that can't be met takes what there is. Also returns the demands
// that were left short, from earliest to latest.
pub fn Amount.subtract_partly(self, demands: [Demand], now: Time) -> (Outcome, List<Shortfall>) {
  spec served = rules.total(result.0.used.portions)
  claim result.1.is_empty() == not rules.asks_too_much(@portions, demands)
  claim result.1.is_empty() or served < rules.demanded(demands)
  claim is_most_served(@portions, demands, served)
  claim result.0.accounts_for(self, now)
  claim rules.answers(demands, result.0.draws, result.1)
  claim rules.shortfalls_take_turns(result.1)
  claim every index in 0..demands.size {
    rules.missed_by(result.1, index) == rules.short_by(@portions, demands, index)
  }

  claim result.0.drew_soonest_first()
  claim result.0.remaining.carried_through() == @carried_through()
  claim rules.can_resume(@portions, demands, result.0.remaining.portions, now)

  // The draws are one way of handing out the units, and no other serves more.
  claim rules.is_allocation(@portions, demands, result.0.draws)
  claim every other: List<Draw> {
    if rules.is_allocation(@portions, demands, other) { rules.drawn(other) <= served }
  } by {
    allocations.serves_no_more(@portions, demands, served, other)
  }

  drawn = drawing.draw_all(@portions, demands)
  spec left = drawn.left
  proof bottlenecks.all_served_unless_too_much(
    @portions,
    demands,
    rules.total(@portions) - rules.total(left),
  )
  outcome = Outcome.of(drawn.draws, drawn.left, now, @carried_through())
  proof remainders.can_resume_with_same_reach(
    @portions, demands, left, outcome.remaining.portions, now,
  )
  (outcome, drawn.shortfalls)
}

// Sorts the units into used, lapsed and remaining, given the draws and what they left.
fn Outcome.of(
  take draws: List<Draw>,
  left: [Portion],
  now: Time,
  carried_through: Time?,
) -> Outcome {
  proved require rules.is_soonest_first(draws, left) and rules.draws_take_turns(draws)
  proved require rules.drawn(draws) + rules.total(left) <= Int.max_value()

  claim result.draws == old draws and result.drew_soonest_first()
  claim rules.total(result.used.portions) == rules.drawn(old draws)
  claim rules.total(result.lapsed.portions) + rules.total(result.remaining.portions)
    == rules.total(left)
  claim is_sum(left, result.lapsed.portions, result.remaining.portions)
  claim every part in result.lapsed.portions { is_over(part, now) }
  claim every part in result.remaining.portions { not is_over(part, now) }
  claim rules.reach_alike_from(left, result.remaining.portions, now)
  claim result.remaining.carried_through() == carried_through

  used = Amount { portions: portions.merge(draws.map(draw => draw.portion)) }
  unused = Amount { portions: portions.merge(left), latest_end: carried_through }
  proof windows.soonest_first_by_window(draws, left, unused.portions)
  proof windows.same_reach(left, unused.portions)
  Aged { lapsed, remaining } = unused.advance_to(now)
  prove rules.reach_alike_from(unused.portions, remaining.portions, now)
  Outcome { used, lapsed, remaining, draws }
}

// The most that can be taken today with every one of the known demands still met in full. Known
// demands for today or earlier count too, so leave out any that were already subtracted. Subtract
// the earlier ones before or along with what you take, or it may draw on units that they need.
//
// If they can't all be met even when nothing is taken, it fails with the earliest that's short.
pub fn Amount.spare(self, today: Time, known: [Demand]) -> Units fails Shortfall {
  claim fails == rules.asks_too_much(@portions, known)
  claim if fails short { rules.is_first_shortfall(@portions, known, short) }
  claim if succeeds {
    every units: Units {
      rules.asks_too_much(@portions, known + [Demand { units, at: today }]) == (units > result)
    }
  }

  before = drawing.draw_all(@portions, known)
  proof shortages.first_is_earliest(@portions, known, before.shortfalls)
  if before.shortfalls.first() is some(first) { fail first }

  // The known demands are all met, so adding no shortage means that they still are.
  prove every extra: Demand {
    adds_no_shortage(@portions, known, extra) == not rules.asks_too_much(@portions, known + [extra])
  }

  @extra_served(today, known, before.left)
}

// Like `spare`, but a known demand may be short already. It's then left no shorter.
pub fn Amount.spare_despite_shortfalls(self, today: Time, known: [Demand]) -> Units {
  claim every units: Units {
    adds_no_shortage(@portions, known, Demand { units, at: today }) == (units <= result)
  }

  claim every units: Units {
    every place in 0..=known.size {
      if units <= result {
        rules.costs_nobody(@portions, known, Demand { units, at: today }, place)
      }
    }
  } by {
    shortages.nobody_is_shorter(@portions, known, Demand { units, at: today }, place)
  }

  @extra_served(today, known, drawing.draw_all(@portions, known).left)
}

// Asks for everything today, on top of the known demands, which by themselves leave `left`. A unit
// that today takes from one of them is used either way, so the extra units that get used are
// exactly those that today can have at nobody's cost.
fn Amount.extra_served(self, today: Time, known: [Demand], left: [Portion]) -> Units {
  spec before = rules.total(@portions) - rules.total(left)
  proved require before >= 0 and is_most_served(@portions, known, before)

  claim every units: Units {
    adds_no_shortage(@portions, known, Demand { units, at: today }) == (units <= result)
  }

  everything = Demand { units: @total(), at: today }
  greedy = drawing.draw_all(@portions, known + [everything])
  spec after = rules.total(@portions) - rules.total(greedy.left)
  prove every units: Units {
    adds_no_shortage(@portions, known, Demand { units, at: today }) == (units <= after - before)
  } by {
    bottlenecks.difference_is_spare(@portions, known, everything, before, after, Demand {
      units,
      at: today,
    })
  }

  total_of(left) - total_of(greedy.left)
}

// Whether this amount can meet every list of demands, for `now` or later, that the other can.
pub fn Amount.covers(self, other: Amount, now: Time) -> Bool {
  claim result == rules.covers(@portions, other.portions, now)

  @find_gap(other, now) is none
}

// Shows why this amount doesn't cover the other: some demands, for `now` or later, that the other
// can meet and this one can't. It's none if this one does cover it.
pub fn Amount.find_gap(self, other: Amount, now: Time) -> List<Demand>? {
  claim (result is none) == rules.covers(@portions, other.portions, now)
  claim if result is some(gap) {
    rules.is_gap(@portions, other.portions, now, gap) and every demand in gap { demand.units > 0 }
  }

  covering.find_gap(@portions, other.portions, now)
}

// Two amounts are incomparable if each can meet some demands that the other can't.
pub type Comparison = less | same | more | incomparable

// Compares by what the amounts can still cover, from `now` on.
pub fn Amount.compare(self, other: Amount, now: Time) -> Comparison {
  claim (result is :same | :more) == rules.covers(@portions, other.portions, now)
  claim (result is :same | :less) == rules.covers(other.portions, @portions, now)

  comparison(@covers(other, now), other.covers(self, now))
}

table comparison(covers: Bool, is_covered: Bool) -> Comparison {
  true  | true  => :same
  true  | false => :more
  false | true  => :less
  false | false => :incomparable
}
