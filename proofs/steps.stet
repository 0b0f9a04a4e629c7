// Proves that under carry-overs, going on from what remains is the same as never having stopped.

import ../carrying { CarryOver }
import ../portions { Demand, Portion, Time }
import ../terms/carry_rules {
  Ledger, after_carry, asked_on, carry_at, divide, due, last_ledger, ledger_at, on_hand,
  shares_an_end, short_under, since,
}
import ../terms/rules {
  after_one, end_of_time, in_window, is_merged, is_over, is_stock, is_sum, usable, windows_match,
}
import ./carried
import ./ledger_facts { closed_at, ends_differ }
import ./margins { outlasts, usable_by }
import ./one_demand

spec fn have_same_units(a: Ledger, b: Ledger) -> Bool {
  a.left == b.left and windows_match(a.used, b.used)
}

proof fn nothing_happens(
  parts: [Portion],
  demands: [Demand],
  plan: [CarryOver],
  now: Int,
  at: Int,
) {
  require Int.min_value() <= now < at, every demand in demands { demand.at <= now }
  require every carry in plan { carry.ends <= now }
  decreases at - now

  claim have_same_units(ledger_at(parts, demands, plan, at), closed_at(parts, demands, plan, now))

  prove carry_at(plan, at) is none

  if at - 1 > now {
    nothing_happens(parts, demands, plan, now, at - 1)
    prove asked_on(demands, at - 1) == 0
    one_demand.nothing_to_draw(ledger_at(parts, demands, plan, at - 1).left, 0, at - 1)
  }
}

// With nothing to come after `now`, the last ledger has the units that were there at its close.
proof fn ends_as_it_closed(parts: [Portion], demands: [Demand], plan: [CarryOver], now: Int) {
  require rules.fits_int(now), not shares_an_end(plan), every demand in demands { demand.at <= now }

  claim have_same_units(
    last_ledger(parts, demands, due(plan, now)),
    closed_at(parts, demands, plan, now),
  )

  nothing_happens(parts, demands, due(plan, now), now, end_of_time())
  ledger_facts.same_ledger(parts, demands, demands, due(plan, now), plan, now)
}

// Carry-overs that have already happened find nothing to move.
proof fn nothing_to_redo(rest: [Portion], later: [Demand], plan: [CarryOver], at: Int) {
  require is_stock(rest), is_merged(rest), every part in rest { not is_over(part, at) }
  require every demand in later { demand.at >= at }
  decreases max(at - Int.min_value(), 0)

  claim have_same_units(ledger_at(rest, later, plan, at), Ledger {
    used: [],
    left: rest,
    reports: [],
  })

  if at > Int.min_value() {
    nothing_to_redo(rest, later, plan, at - 1)
    prove asked_on(later, at - 1) == 0
    one_demand.nothing_to_draw(rest, 0, at - 1)
    if carry_at(plan, at) is some(carry) { carried.only_one_is_carried(carry, rest, rest) }
  }
}

spec fn is_lapsed(parts: [Portion], at: Int) -> Bool {
  every part in parts { is_over(part, at) }
}

proof fn lapsed_adds_nothing(
  whole: [Portion],
  lapsed: [Portion],
  rest: [Portion],
  at: Int,
  expiry: Time?,
  from: Int,
) {
  require is_sum(whole, lapsed, rest), is_lapsed(lapsed, at), outlasts(expiry, at)

  claim since(whole, expiry, from) == since(rest, expiry, from)

  carried.same_since(whole, lapsed + rest, expiry, from)
}

proof fn same_usable(whole: [Portion], lapsed: [Portion], rest: [Portion], at: Int, limit: Time?) {
  require is_sum(whole, lapsed, rest), is_lapsed(lapsed, at), rules.fits_int(at)

  claim usable_by(whole, limit, at) == usable_by(rest, limit, at)

  prove every expiry: Time? {
    every from: Time {
      if outlasts(expiry, at) { since(whole, expiry, from) == since(rest, expiry, from) }
    }
  } by {
    lapsed_adds_nothing(whole, lapsed, rest, at, expiry, from)
  }

  margins.no_better_has_no_more(whole, rest, limit, at)
  margins.no_better_has_no_more(rest, whole, limit, at)
}

proof fn sum_after_demand(
  whole: [Portion],
  lapsed: [Portion],
  rest: [Portion],
  units: Int,
  at: Int,
) {
  require is_stock(whole), is_stock(rest), is_sum(whole, lapsed, rest), is_lapsed(lapsed, at)
  require units >= 0, rules.fits_int(at)

  spec next_whole = after_one(whole, units, at)
  spec next_rest = after_one(rest, units, at)
  claim every window: Portion {
    in_window(next_whole, window) == in_window(lapsed, window) + in_window(next_rest, window)
  } by {
    (expiry, from) = (window.expires, window.starts)
    if is_over(window, at) {
      one_demand.expired_stay(whole, units, at)
      one_demand.expired_stay(rest, units, at)
    } else {
      prove in_window(lapsed, window) == 0
      same_after_demand(whole, lapsed, rest, units, at, expiry, from)
      same_after_demand(whole, lapsed, rest, units, at, expiry, from + 1)
      carried.window_by_since(next_whole, window)
      carried.window_by_since(next_rest, window)
    }
  }
}

proof fn same_after_demand(
  whole: [Portion],
  lapsed: [Portion],
  rest: [Portion],
  units: Int,
  at: Int,
  expiry: Time?,
  from: Int,
) {
  require is_stock(whole), is_stock(rest), is_sum(whole, lapsed, rest), is_lapsed(lapsed, at)
  require units >= 0, rules.fits_int(at), outlasts(expiry, at)

  claim since(after_one(whole, units, at), expiry, from)
    == since(after_one(rest, units, at), expiry, from)

  margins.since_after_one(whole, units, at, expiry, from)
  margins.since_after_one(rest, units, at, expiry, from)
  lapsed_adds_nothing(whole, lapsed, rest, at, expiry, from)
  lapsed_adds_nothing(whole, lapsed, rest, at, expiry, max(from, at + 1))
  same_usable(whole, lapsed, rest, at, expiry)
}

proof fn sum_after_carry(whole: [Portion], lapsed: [Portion], rest: [Portion], carry: CarryOver) {
  require is_stock(whole),
    is_stock(rest),
    is_sum(whole, lapsed, rest),
    is_lapsed(lapsed, carry.ends - 1)

  claim every window: Portion {
    in_window(after_carry(carry, whole), window)
      == in_window(lapsed, window) + in_window(after_carry(carry, rest), window)
  } by {
    carried.window_after_carry(carry, whole, window)
    carried.window_after_carry(carry, rest, window)
    lapsed_adds_nothing(
      whole,
      lapsed,
      rest,
      carry.ends - 1,
      carry.ends,
      max(window.starts, carry.starts),
    )
    lapsed_adds_nothing(
      whole,
      lapsed,
      rest,
      carry.ends - 1,
      carry.ends,
      max(window.starts + 1, carry.starts),
    )
  }
}

// A first step, which subtracted `past` at `now`, and left `lapsed` and `rest`.
pub spec data Step {
  parts: List<Portion>,
  plan: List<CarryOver>,
  past: List<Demand>,
  now: Int,
  lapsed: List<Portion>,
  rest: List<Portion>,
}

spec fn Step.ledger(self) -> Ledger { last_ledger(@parts, @past, due(@plan, @now)) }

spec fn Step.comes_before(self, later: [Demand]) -> Bool {
  rules.fits_int(@now)
    and is_stock(@parts)
    and is_stock(@rest)
    and is_merged(@rest)
    and not shares_an_end(@plan)
    and divide(@lapsed, @rest, @ledger(), @now)
    and (every demand in @past { demand.at <= @now })
    and every demand in later { demand.at >= @now }
}

spec fn Step.adds_up(self, second: Ledger, both: Ledger) -> Bool {
  is_sum(both.left, @lapsed, second.left) and is_sum(both.used, @ledger().used, second.used)
}

proof fn Step.same_at_first(self, later: [Demand]) {
  require @comes_before(later)

  claim @adds_up(
    closed_at(@rest, later, @plan, @now),
    closed_at(@parts, @past + later, @plan, @now),
  )
  claim on_hand(@rest, later, @plan, @now)
    == max(on_hand(@parts, @past + later, @plan, @now) - asked_on(@past, @now), 0)

  ends_differ(@plan)
  ends_as_it_closed(@parts, @past, @plan, @now)
  nothing_to_redo(@rest, later, @plan, @now)
  ledger_facts.same_ledger(@parts, @past, @past + later, @plan, @plan, @now)
  stock = ledger_at(@parts, @past, @plan, @now).left
  one_demand.served_in_two_goes(stock, asked_on(@past, @now), asked_on(later, @now), @now)
  sum_after_demand(@ledger().left, @lapsed, @rest, asked_on(later, @now), @now)
  same_usable(@ledger().left, @lapsed, @rest, @now, none)
  prove usable(@ledger().left, @now) == usable(@rest, @now)
}

proof fn Step.same_next_time(self, later: [Demand], at: Int) {
  spec second = closed_at(@rest, later, @plan, at - 1)
  spec both = closed_at(@parts, @past + later, @plan, at - 1)

  require @comes_before(later), at > @now, @adds_up(second, both)

  claim @adds_up(ledger_at(@rest, later, @plan, at), ledger_at(@parts, @past + later, @plan, at))

  if carry_at(@plan, at) is some(carry) { sum_after_carry(both.left, @lapsed, second.left, carry) }
}

proof fn Step.same_ever_after(self, later: [Demand], at: Int) {
  require @comes_before(later), @now <= at <= Int.max_value()
  decreases at - @now

  claim @adds_up(closed_at(@rest, later, @plan, at), closed_at(@parts, @past + later, @plan, at))

  if at == @now {
    @same_at_first(later)
  } else {
    @same_ever_after(later, at - 1)
    @same_next_time(later, at)
    (second, both) =
      (ledger_at(@rest, later, @plan, at), ledger_at(@parts, @past + later, @plan, at))
    prove asked_on(@past, at) == 0
    sum_after_demand(both.left, @lapsed, second.left, asked_on(later, at), at)
  }
}

pub proof fn Step.same_units(self, later: [Demand], end: Int) {
  require @comes_before(later),
    @now <= end <= Int.max_value(),
    every demand in later { demand.at <= end }

  spec applied = due(@plan, end)
  claim @adds_up(last_ledger(@rest, later, applied), last_ledger(@parts, @past + later, applied))

  @same_ever_after(later, end)
  ends_as_it_closed(@rest, later, @plan, end)
  ends_as_it_closed(@parts, @past + later, @plan, end)
}

pub proof fn Step.same_shortfall(self, later: [Demand], index: Int) {
  require @comes_before(later), 0 <= index < later.size

  claim short_under(@rest, later, @plan, index)
    == short_under(@parts, @past + later, @plan, @past.size + index)

  at = later[index].at
  prove (@past + later)[..@past.size + index] == @past + later[..index]
  if at == @now {
    @same_at_first(later)
  } else {
    @same_ever_after(later, at - 1)
    @same_next_time(later, at)
    (second, both) =
      (ledger_at(@rest, later, @plan, at), ledger_at(@parts, @past + later, @plan, at))
    same_usable(both.left, @lapsed, second.left, at, none)
    prove usable(both.left, at) == usable(second.left, at)
  }
}

// Each window's units are all on one side of the divide.
pub proof fn sides(lapsed: [Portion], remaining: [Portion], now: Time) {
  require is_lapsed(lapsed, now), every part in remaining { not is_over(part, now) }

  claim every window: Portion {
    if is_over(window, now) {
      in_window(remaining, window) == 0
    } else {
      in_window(lapsed, window) == 0
    }
  }
}
