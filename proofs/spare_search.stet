// Proves that the search for what's spare under carry-overs finds the one right number.

import ../carrying { CarryOver }
import ../portions { Demand, Portion, Shortfall, Time, Units }
import ../terms/carry_rules {
  asked_on, costs_nobody_under, costs_somebody, is_spare, last_ledger, ledger_at, on_hand,
  short_under,
}
import ../terms/rules {
  adds_no_shortage, end_of_time, is_most_served, is_stock, missed_by, name_their_demands,
  shortfalls_take_turns, total,
}
import ./bottlenecks
import ./empty_plans
import ./ledger_facts
import ./margins { no_more_on_hand }
import ./shortages

// What the first `count` demands are short by at one time, between them.
spec fn lack(parts: [Portion], demands: [Demand], plan: [CarryOver], count: Int, at: Int) -> Int {
  require 0 <= count <= demands.size

  max(asked_on(demands[..count], at) - on_hand(parts, demands, plan, at), 0)
}

spec fn missing_on(parts: [Portion], demands: [Demand], plan: [CarryOver], at: Int) -> Int {
  max(asked_on(demands, at) - on_hand(parts, demands, plan, at), 0)
}

// Whether one more demand leaves no more missing at any time.
pub spec fn is_free(parts: [Portion], known: [Demand], plan: [CarryOver], extra: Demand) -> Bool {
  opaque

  every at: Time {
    missing_on(parts, known + [extra], plan, at) <= missing_on(parts, known, plan, at)
  }
}

pub proof fn nothing_is_free(parts: [Portion], known: [Demand], plan: [CarryOver], extra: Demand) {
  require is_stock(parts), extra.units == 0

  claim is_free(parts, known, plan, extra)

  no_more_on_hand(parts, known, known + [extra], plan)
}

pub proof fn fewer_are_free(
  parts: [Portion],
  known: [Demand],
  plan: [CarryOver],
  more: Demand,
  fewer: Demand,
) {
  require is_stock(parts), fewer.at == more.at, fewer.units <= more.units

  claim if is_free(parts, known, plan, more) { is_free(parts, known, plan, fewer) }

  no_more_on_hand(parts, known + [more], known + [fewer], plan)
}

proof fn asked_around(known: [Demand], extra: Demand, place: Int, count: Int, at: Int) {
  require 0 <= place <= known.size, 0 <= count <= known.size + 1

  spec all = known[..place] + [extra] + known[place..]
  claim asked_on(all[..count], at)
    == if count <= place {
      asked_on(known[..count], at)
    } else {
      asked_on(known[..count - 1], at) + asked_on([extra], at)
    }
}

proof fn short_is_within(parts: [Portion], demands: [Demand], plan: [CarryOver], index: Int) {
  require 0 <= index < demands.size

  claim short_under(parts, demands, plan, index)
    <= missing_on(parts, demands, plan, demands[index].at)
}

proof fn listed_anywhere(
  parts: [Portion],
  known: [Demand],
  plan: [CarryOver],
  extra: Demand,
  place: Int,
) {
  require is_stock(parts), 0 <= place <= known.size

  spec all = known[..place] + [extra] + known[place..]
  claim every at: Time {
    asked_on(all, at) == asked_on(known, at) + asked_on([extra], at)
  }

  claim every at: Time {
    on_hand(parts, all, plan, at) <= on_hand(parts, known, plan, at)
  }

  claim every at: Time {
    missing_on(parts, all, plan, at) == missing_on(parts, known + [extra], plan, at)
  }

  no_more_on_hand(parts, all, known, plan)
  no_more_on_hand(parts, all, known + [extra], plan)
  no_more_on_hand(parts, known + [extra], all, plan)
}

proof fn free_costs_nobody(
  parts: [Portion],
  known: [Demand],
  plan: [CarryOver],
  extra: Demand,
  place: Int,
) {
  require is_stock(parts), 0 <= place <= known.size, is_free(parts, known, plan, extra)

  claim costs_nobody_under(parts, known, plan, extra, place)

  all = known[..place] + [extra] + known[place..]
  listed_anywhere(parts, known, plan, extra, place)
  short_is_within(parts, all, plan, place)
  prove every i in 0..known.size {
    short_under(parts, all, plan, if i < place { i } else { i + 1 })
      == short_under(parts, known, plan, i)
  } by {
    (moved, at) = (if i < place { i } else { i + 1 }, known[i].at)
    prove missing_on(parts, all, plan, at) <= missing_on(parts, known, plan, at)
    asked_around(known, extra, place, moved, at)
  }
}

proof fn lacks_no_more(
  parts: [Portion],
  known: [Demand],
  plan: [CarryOver],
  extra: Demand,
  place: Int,
  count: Int,
  at: Int,
) {
  require 0 <= place <= known.size, 0 <= count <= known.size + 1
  require not costs_somebody(parts, known, plan, extra, place)
  decreases count

  spec all = known[..place] + [extra] + known[place..]
  claim lack(parts, all, plan, count, at)
    <= lack(parts, known, plan, if count <= place { count } else { count - 1 }, at)

  if count > 0 {
    last = count - 1
    lacks_no_more(parts, known, plan, extra, place, last, at)
    if last != place {
      i = if last < place { last } else { last - 1 }
      lack_grows(parts, known, plan, i, at)
    }
  }
}

proof fn lack_grows(parts: [Portion], demands: [Demand], plan: [CarryOver], index: Int, at: Int) {
  require 0 <= index < demands.size

  claim lack(parts, demands, plan, index + 1, at)
    == lack(parts, demands, plan, index, at)
      + if demands[index].at == at { short_under(parts, demands, plan, index) } else { 0 }
}

pub proof fn free_or_costly(
  parts: [Portion],
  known: [Demand],
  plan: [CarryOver],
  extra: Demand,
  place: Int,
) {
  require is_stock(parts), 0 <= place <= known.size

  claim if is_free(parts, known, plan, extra) {
    costs_nobody_under(parts, known, plan, extra, place)
  } else {
    costs_somebody(parts, known, plan, extra, place)
  }

  if is_free(parts, known, plan, extra) {
    free_costs_nobody(parts, known, plan, extra, place)
  } else if not costs_somebody(parts, known, plan, extra, place) {
    listed_anywhere(parts, known, plan, extra, place)
    prove every at: Time {
      missing_on(parts, known + [extra], plan, at) <= missing_on(parts, known, plan, at)
    } by {
      lacks_no_more(parts, known, plan, extra, place, known.size + 1, at)
    }
  }
}

pub spec fn are_shortfalls(
  parts: [Portion],
  demands: [Demand],
  plan: [CarryOver],
  shortfalls: [Shortfall],
) -> Bool {
  name_their_demands(demands, [], shortfalls)
    and shortfalls_take_turns(shortfalls)
    and every i in 0..demands.size {
      missed_by(shortfalls, i) == short_under(parts, demands, plan, i)
    }
}

// There's only one way to list the same shortfalls in turn.
proof fn same_missed_same_list(demands: [Demand], a: [Shortfall], b: [Shortfall]) {
  require name_their_demands(demands, [], a), shortfalls_take_turns(a)
  require name_their_demands(demands, [], b), shortfalls_take_turns(b)
  require every i in 0..demands.size { missed_by(a, i) == missed_by(b, i) }
  decreases a.size

  claim a == b

  if a.last() is some(last) { prove missed_by(b, last.demand) > 0 }

  if b.last() is some(last) {
    prove missed_by(a, last.demand) > 0
    same_missed_same_list(demands, a[..a.size - 1], b[..b.size - 1])
  }
}

pub proof fn free_if_same_shortfalls(
  parts: [Portion],
  known: [Demand],
  plan: [CarryOver],
  extra: Demand,
  before: [Shortfall],
  after: [Shortfall],
) {
  require is_stock(parts), are_shortfalls(parts, known, plan, before)
  require are_shortfalls(parts, known + [extra], plan, after)

  claim (after == before) == is_free(parts, known, plan, extra)

  free_or_costly(parts, known, plan, extra, known.size)
  if is_free(parts, known, plan, extra) { same_missed_same_list(known + [extra], after, before) }
}

proof fn served_with_none(parts: [Portion], known: [Demand], extra: Demand, at: Int) {
  require is_free(parts, known, [], extra), is_stock(parts), Int.min_value() <= at <= end_of_time()
  decreases at - Int.min_value()

  claim total(ledger_at(parts, known, [], at).left)
      - total(ledger_at(parts, known + [extra], [], at).left)
    == if extra.at < at { extra.units } else { 0 }

  if at > Int.min_value() {
    served_with_none(parts, known, extra, at - 1)
    no_more_on_hand(parts, known + [extra], known, [])
    prove missing_on(parts, known + [extra], [], at - 1) == missing_on(parts, known, [], at - 1)
  }
}

pub proof fn free_with_none(parts: [Portion], known: [Demand], extra: Demand) {
  require is_stock(parts), known.size < Size.max_items()

  claim is_free(parts, known, [], extra) == adds_no_shortage(parts, known, extra)

  if adds_no_shortage(parts, known, extra) {
    all = known[..0] + [extra] + known[0..]
    shortages.nobody_is_shorter(parts, known, extra, 0)
    prove every i in 0..all.size {
      short_under(parts, all, [], i) == rules.short_by(parts, all, i)
    } by {
      empty_plans.short_with_none(parts, all, i)
    }

    prove not costs_somebody(parts, known, [], extra, 0)
    free_or_costly(parts, known, [], extra, 0)
  } else if is_free(parts, known, [], extra) {
    served_with_none(parts, known, extra, end_of_time())
    most_with_none(parts, known)
    most_with_none(parts, known + [extra])
  }
}

pub proof fn most_with_none(parts: [Portion], demands: [Demand]) {
  require is_stock(parts), demands.size <= Size.max_items()

  spec served = total(parts) - total(last_ledger(parts, demands, []).left)
  claim 0 <= served <= Int.max_value() and is_most_served(parts, demands, served)

  queue = demands.sorted_by(demand => demand.at)
  empty_plans.left_with_none(parts, demands, queue)
  bottlenecks.serves_the_most(parts, queue)
}

pub proof fn last_free_is_spare(
  parts: [Portion],
  known: [Demand],
  plan: [CarryOver],
  most: Demand,
) {
  require is_stock(parts), is_free(parts, known, plan, most)
  require most.units >= total(parts)
    or not is_free(parts, known, plan, Demand { ..most, units: most.units + 1 })

  claim is_spare(parts, known, plan, most.at, most.units)

  prove every extra: Demand {
    every place in 0..=known.size {
      extra.at != most.at
        or if extra.units <= most.units {
          costs_nobody_under(parts, known, plan, extra, place)
        } else {
          costs_somebody(parts, known, plan, extra, place)
        }
    }
  } by {
    if extra.at == most.at {
      free_or_costly(parts, known, plan, extra, place)
      if extra.units <= most.units {
        fewer_are_free(parts, known, plan, most, extra)
      } else if most.units < total(parts) {
        fewer_are_free(parts, known, plan, extra, Demand { ..most, units: most.units + 1 })
      } else {
        never_more_left(parts, known[..place] + [extra] + known[place..], plan, extra.at)
      }
    }
  }
}

proof fn never_more_left(parts: [Portion], demands: [Demand], plan: [CarryOver], at: Int) {
  require is_stock(parts)
  decreases max(at - Int.min_value(), 0)

  claim on_hand(parts, demands, plan, at)
    <= total(ledger_at(parts, demands, plan, at).left)
    <= total(parts)

  if at > Int.min_value() { never_more_left(parts, demands, plan, at - 1) }
}

pub proof fn same_spare(
  parts: [Portion],
  known: [Demand],
  schedule: [CarryOver],
  plan: [CarryOver],
  today: Time,
) {
  require carry_rules.is_by_end(schedule), is_permutation(schedule, plan)

  claim every spare: Units {
    if is_spare(parts, known, schedule, today, spare) { is_spare(parts, known, plan, today, spare) }
  }

  prove every extra: Demand {
    every place in 0..=known.size {
      costs_nobody_under(parts, known, schedule, extra, place)
          == costs_nobody_under(parts, known, plan, extra, place)
        and costs_somebody(parts, known, schedule, extra, place)
          == costs_somebody(parts, known, plan, extra, place)
    }
  } by {
    ledger_facts.same_shortfalls(parts, known, schedule, plan)
    ledger_facts.same_shortfalls(parts, known[..place] + [extra] + known[place..], schedule, plan)
  }
}

pub proof fn spare_is_met(
  parts: [Portion],
  known: [Demand],
  plan: [CarryOver],
  spare: Int,
  extra: Demand,
) {
  require is_spare(parts, known, plan, extra.at, spare), extra.units <= spare
  require not carry_rules.is_any_short(parts, known, plan)

  claim not carry_rules.is_any_short(parts, known + [extra], plan)

  prove costs_nobody_under(parts, known, plan, extra, known.size)
}
