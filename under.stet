// The calls that take a list of carry-overs, in any order. They're apart from those that take none
// so that a caller of those has no more failures to handle.

part of expiring

// Like `advance_to`, but applies the carry-overs that end by `now`, and reports each, earliest
// first.
pub fn Amount.advance_to_under(
  self,
  now: Time,
  carry_overs: [CarryOver],
) -> (Aged, List<CarryReport>) fails SameEnd | TooLate {
  spec applied = due(carry_overs, now)
  spec ledger = last_ledger(@portions, [], applied)
  claim if shares_an_end(carry_overs) {
    fails SameEnd
  } else if @is_too_late([], carry_overs) {
    fails TooLate
  } else {
    succeeds
  }

  claim if fails TooLate(late) { late.is_earliest(self, [], carry_overs) }
  claim if succeeds {
    goes_through(@carried_through(), applied, result.0.remaining.carried_through())
  }

  claim if succeeds {
    divide(result.0.lapsed.portions, result.0.remaining.portions, ledger, now)
  }

  claim if succeeds {
    result.1 == ledger.reports and reports_each(applied, result.1)
  }

  claim if succeeds {
    is_conserved(
      @portions,
      result.0.lapsed.portions + result.0.remaining.portions,
      applied,
      result.1,
    )
  }

  schedule = @schedule_for([], carry_overs)
  (outcome, _, reports) = @settle([], now, schedule)
  prove outcome.draws.is_empty()
  proof ledger_facts.in_any_order(
    @portions,
    [],
    schedule,
    carry_overs,
    now,
    outcome.lapsed.portions + outcome.remaining.portions,
  )
  (Aged { lapsed: outcome.lapsed, remaining: outcome.remaining }, reports)
}

// Like `subtract`, but applies the carry-overs that end by `now`, and reports each, earliest first.
pub fn Amount.subtract_under(
  self,
  demands: [Demand],
  now: Time,
  carry_overs: [CarryOver],
) -> (Outcome, List<CarryReport>) fails SameEnd | TooLate | NotSettled | Shortfall {
  spec applied = due(carry_overs, now)
  spec ledger = last_ledger(@portions, demands, applied)
  claim if shares_an_end(carry_overs) {
    fails SameEnd
  } else if @is_too_late(demands, carry_overs) {
    fails TooLate
  } else if is_unsettled(demands, carry_overs, now) {
    fails NotSettled
  } else if is_any_short(@portions, demands, carry_overs) {
    fails Shortfall
  } else {
    succeeds
  }

  claim if fails TooLate(late) { late.is_earliest(self, demands, carry_overs) }
  claim if fails Shortfall(short) {
    carry_rules.is_first_shortfall_under(@portions, demands, carry_overs, short)
  }

  claim if succeeds {
    goes_through(@carried_through(), applied, result.0.remaining.carried_through())
  }

  claim if succeeds {
    result.0.follows(ledger, now) and result.0.drew_soonest_first()
  }

  claim if succeeds {
    result.1 == ledger.reports and reports_each(applied, result.1)
  }

  claim if succeeds {
    is_conserved(@portions, result.0.all_portions(), applied, result.1)
  }

  claim if succeeds { rules.answers(demands, result.0.draws, []) }

  (outcome, shortfalls, reports) = @subtract_partly_under(demands, now, carry_overs)
  proof ledger_facts.first_is_earliest_under(@portions, demands, carry_overs, shortfalls)
  if shortfalls.first() is some(first) { fail first }
  (outcome, reports)
}

// Like `subtract_under`, but a demand that can't be met takes what there is.
pub fn Amount.subtract_partly_under(
  self,
  demands: [Demand],
  now: Time,
  carry_overs: [CarryOver],
) -> (Outcome, List<Shortfall>, List<CarryReport>) fails SameEnd | TooLate | NotSettled {
  spec applied = due(carry_overs, now)
  spec ledger = last_ledger(@portions, demands, applied)
  claim if shares_an_end(carry_overs) {
    fails SameEnd
  } else if @is_too_late(demands, carry_overs) {
    fails TooLate
  } else if is_unsettled(demands, carry_overs, now) {
    fails NotSettled
  } else {
    succeeds
  }

  claim if fails TooLate(late) { late.is_earliest(self, demands, carry_overs) }
  claim if succeeds {
    goes_through(@carried_through(), applied, result.0.remaining.carried_through())
  }

  claim if succeeds {
    result.0.follows(ledger, now) and result.0.drew_soonest_first()
  }

  claim if succeeds {
    result.2 == ledger.reports and reports_each(applied, result.2)
  }

  claim if succeeds {
    is_conserved(@portions, result.0.all_portions(), applied, result.2)
  }

  claim if succeeds {
    rules.answers(demands, result.0.draws, result.1) and rules.shortfalls_take_turns(result.1)
  }

  claim if succeeds {
    every index in 0..demands.size {
      rules.missed_by(result.1, index) == short_under(@portions, demands, carry_overs, index)
    }
  }

  schedule = @schedule_for(demands, carry_overs)
  check_settled(demands, now, schedule)
  settled = @settle(demands, now, schedule)
  proof ledger_facts.in_any_order(
    @portions,
    demands,
    schedule,
    carry_overs,
    now,
    settled.0.all_portions(),
  )
  proof ledger_facts.same_shortfalls(@portions, demands, due(schedule, now), carry_overs)
  settled
}

// Draws the demands under the carry-overs that end by `now`.
fn Amount.settle(
  self,
  demands: [Demand],
  now: Time,
  schedule: [CarryOver],
) -> (Outcome, List<Shortfall>, List<CarryReport>) {
  proved require is_by_end(schedule)

  spec ledger = last_ledger(@portions, demands, due(schedule, now))
  claim result.0.follows(ledger, now)
    and result.0.drew_soonest_first()
    and result.2 == ledger.reports
  claim goes_through(@carried_through(), due(schedule, now), result.0.remaining.carried_through())
  claim rules.answers(demands, result.0.draws, result.1) and rules.shortfalls_take_turns(result.1)
  claim every index in 0..demands.size {
    rules.missed_by(result.1, index) == short_under(@portions, demands, due(schedule, now), index)
  }

  applied = schedule.filter(carry => carry.ends <= now)
  drawn = drawing.draw_under(@portions, demands, applied)
  outcome =
    Outcome.of(drawn.draws, drawn.left, now, later_of(@carried_through(), applied.last()?.ends))
  (outcome, drawn.shortfalls, drawn.reports)
}

// Like `spare`, but counts every carry-over, past or future. Units that are taken today are no
// longer there to carry, and it allows for that.
pub fn Amount.spare_under(self, today: Time, known: [Demand], carry_overs: [CarryOver]) -> Units
    fails SameEnd | TooLate | Shortfall {
  claim if shares_an_end(carry_overs) {
    fails SameEnd
  } else if @is_too_late(with_today(known, today), carry_overs) {
    fails TooLate
  } else if is_any_short(@portions, known, carry_overs) {
    fails Shortfall
  } else {
    succeeds and is_spare(@portions, known, carry_overs, today, result)
  }

  claim if fails TooLate(late) {
    late.is_earliest(self, with_today(known, today), carry_overs)
  }

  claim if fails Shortfall(short) {
    carry_rules.is_first_shortfall_under(@portions, known, carry_overs, short)
  }

  schedule = @schedule_for(known, carry_overs, today)
  before = drawing.draw_under(@portions, known, schedule)
  proof ledger_facts.same_shortfalls(@portions, known, schedule, carry_overs)
  proof ledger_facts.first_is_earliest_under(@portions, known, carry_overs, before.shortfalls)
  proof spare_search.same_spare(@portions, known, schedule, carry_overs, today)
  if before.shortfalls.first() is some(first) { fail first }
  @search_for_spare(today, known, schedule, before)
}

// Like `spare_under`, but a known demand may be short already. It's then left no shorter.
pub fn Amount.spare_despite_shortfalls_under(
  self,
  today: Time,
  known: [Demand],
  carry_overs: [CarryOver],
) -> Units fails SameEnd | TooLate {
  claim if shares_an_end(carry_overs) {
    fails SameEnd
  } else if @is_too_late(with_today(known, today), carry_overs) {
    fails TooLate
  } else {
    succeeds and is_spare(@portions, known, carry_overs, today, result)
  }

  claim if fails TooLate(late) {
    late.is_earliest(self, with_today(known, today), carry_overs)
  }

  schedule = @schedule_for(known, carry_overs, today)
  proof spare_search.same_spare(@portions, known, schedule, carry_overs, today)
  @search_for_spare(today, known, schedule, drawing.draw_under(@portions, known, schedule))
}

// Finds the most that today can take with the shortfalls staying as they were `before`.
//
// Asking once for everything only works with no carry-overs. With some, today's first unit may be
// one that has to carry, and then none is spare even if the next would lapse. But taking more never
// helps anyone, so a binary search finds the answer.
fn Amount.search_for_spare(
  self,
  today: Time,
  known: [Demand],
  schedule: [CarryOver],
  before: drawing.Drawn,
) -> Units {
  proved require is_by_end(schedule)
    and rules.total(before.left) == rules.total(last_ledger(@portions, known, schedule).left)
  proved require spare_search.are_shortfalls(@portions, known, schedule, before.shortfalls)

  claim is_spare(@portions, known, schedule, today, result)

  if schedule.is_empty() {
    proof spare_search.most_with_none(@portions, known)
    spare = @extra_served(today, known, before.left)
    prove every extra: Demand {
      is_free(@portions, known, [], extra) == adds_no_shortage(@portions, known, extra)
    } by {
      spare_search.free_with_none(@portions, known, extra)
    }

    proof spare_search.last_free_is_spare(@portions, known, [], Demand { units: spare, at: today })
    return spare
  }

  proof spare_search.nothing_is_free(@portions, known, schedule, Demand { units: 0, at: today })
  var low = 0, high = Int(@total())
  while low < high {
    // Taking `low` costs nobody.
    invariant 0 <= low <= high
      and is_free(@portions, known, schedule, Demand { units: low, at: today })

    // Taking one more than `high` costs somebody.
    invariant high >= rules.total(@portions)
      or not is_free(@portions, known, schedule, Demand { units: high + 1, at: today })

    extra = Demand { units: high - (high - low) / 2, at: today }
    after = drawing.draw_under(@portions, known + [extra], schedule)
    proof spare_search.free_if_same_shortfalls(
      @portions, known, schedule, extra, before.shortfalls, after.shortfalls,
    )
    if after.shortfalls == before.shortfalls { low = extra.units } else { high = extra.units - 1 }
  }

  // Since one more than `low` costs somebody, so does any more than that.
  proof spare_search.last_free_is_spare(@portions, known, schedule, Demand {
    units: low,
    at: today,
  })

  low
}
