// Proves that jumping from one demand to the next is the same as living through every time between.

import ../carrying { CarryOver, CarryReport }
import ../portions { Demand, Draw, Portion, Shortfall }
import ../terms/carry_rules { after_carry, asked_on, carry_at, is_by_end, ledger_at, report_of }
import ../terms/rules { after_one, drawn_from, in_window, is_soonest_first, is_stock, total }
import ./carried
import ./one_demand

pub spec fn left_after(parts: [Portion], run: [CarryOver]) -> [Portion] {
  claim if is_stock(parts) { is_stock(result) and total(result) == total(parts) }

  last = run.last() else return parts
  after_carry(last, left_after(parts, run[..run.size - 1]))
}

pub spec fn reports_of(parts: [Portion], run: [CarryOver]) -> [CarryReport] {
  claim result.size == run.size

  last = run.last() else return []
  earlier = run[..run.size - 1]
  reports_of(parts, earlier) + [report_of(last, left_after(parts, earlier))]
}

// Carrying only makes a unit expire later, so no earlier draw comes to have passed over it.
pub proof fn still_soonest_first(draws: [Draw], parts: [Portion], run: [CarryOver]) {
  require is_stock(parts), is_soonest_first(draws, parts)
  require every carry in run {
    every draw in draws { draw.at < carry.ends }
  }

  decreases run.size

  claim is_soonest_first(draws, left_after(parts, run))

  if run.last() is some(last) {
    before = left_after(parts, run[..run.size - 1])
    still_soonest_first(draws, parts, run[..run.size - 1])
    prove every part in after_carry(last, before) {
      every draw in draws { not rules.passes_over(draw, part) }
    } by {
      carried.comes_from(last, before, part)
    }
  }
}

// Whether just the first `count` of the carry-overs end by `at`.
pub spec fn have_ended(schedule: [CarryOver], count: Int, at: Int) -> Bool {
  0 <= count <= schedule.size and every k, carry in schedule { (k < count) == (carry.ends <= at) }
}

// What a pass through time has produced so far.
pub spec data Progress {
  left: List<Portion>,
  draws: List<Draw>,
  shortfalls: List<Shortfall>,
  reports: List<CarryReport>,
}

// Whether that's the ledger at `at`, once `asked` units of that time's demands have had their turn.
pub spec fn stands_at(
  parts: [Portion],
  demands: [Demand],
  plan: [CarryOver],
  at: Int,
  asked: Int,
  now: Progress,
) -> Bool {
  opaque

  ledger = ledger_at(parts, demands, plan, at)
  now.left == after_one(ledger.left, asked, at)
    and now.reports == ledger.reports
    and every window: Portion {
      drawn_from(now.draws, window) + in_window(now.left, window)
        == in_window(ledger.used, window) + in_window(ledger.left, window)
    }
}

pub spec fn Progress.carried(self, run: [CarryOver]) -> Progress {
  Progress { ..self, left: left_after(@left, run), reports: @reports + reports_of(@left, run) }
}

proof fn one_tick(
  parts: [Portion],
  demands: [Demand],
  plan: [CarryOver],
  at: Int,
  was: Progress,
  now: Progress,
) {
  require at > Int.min_value(),
    stands_at(parts, demands, plan, at - 1, asked_on(demands, at - 1), was)
  require now.draws == was.draws
  require if carry_at(plan, at) is some(carry) {
    now.left == after_carry(carry, was.left)
      and now.reports == was.reports + [report_of(carry, was.left)]
  } else {
    now.left == was.left and now.reports == was.reports
  }

  claim stands_at(parts, demands, plan, at, 0, now)

  ledger = ledger_at(parts, demands, plan, at)
  prove every window: Portion {
    drawn_from(now.draws, window) == in_window(ledger.used, window)
  }

  one_demand.nothing_to_draw(now.left, 0, at)
}

pub proof fn moves_on(
  parts: [Portion],
  demands: [Demand],
  schedule: [CarryOver],
  from: Int,
  to: Int,
  was: Progress,
  count: Int,
) {
  require Int.min_value() <= from < to, every demand in demands { not (from < demand.at < to) }
  require stands_at(parts, demands, schedule, from, asked_on(demands, from), was)
  require is_by_end(schedule), have_ended(schedule, was.reports.size, from)
  require have_ended(schedule, count, to), was.reports.size <= count
  decreases to - from

  spec now = was.carried(schedule[was.reports.size..count])
  claim stands_at(parts, demands, schedule, to, 0, now)

  start = was.reports.size
  fewer = if carry_at(schedule, to) is none { count } else { count - 1 }
  prove if carry_at(schedule, to) is some(carry) { start < count and carry == schedule[count - 1] }
  if from < to - 1 {
    moves_on(parts, demands, schedule, from, to - 1, was, fewer)
    one_tick(parts, demands, schedule, to, was.carried(schedule[start..fewer]), now)
  } else {
    one_tick(parts, demands, schedule, to, was, now)
  }
}
