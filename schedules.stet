// Turns a caller's list of carry-overs into a schedule, which has them in the order that they
// happen, or refuses it. The three refusals are here in the order that they're checked.

part of expiring

// Neither of two carry-overs with the same end would have a better right to go first.
pub type SameEnd = carrying.SameEnd

// Some units or a demand were entered after a carry-over that they should have come before. Going
// on would give the units a second cap, or serve the demand from what has already carried.
pub data TooLate is Json { ends: Time }

TooLate is Shown {
  fn text(self) -> Text {
    "it's too late for units or demands from before the carry-over at time {@ends}"
  }
}

// A demand is at or after the end of a carry-over that hasn't happened yet.
pub data NotSettled is Json { ends: Time }

NotSettled is Shown {
  fn text(self) -> Text {
    "a demand is at or after time {@ends}, and what carries over then isn't settled yet"
  }
}

// Puts carry-overs in the order that they happen.
fn schedule_of(carry_overs: [CarryOver]) -> List<CarryOver> fails SameEnd {
  claim fails == shares_an_end(carry_overs)
  claim if succeeds { is_by_end(result) and is_permutation(result, carry_overs) }

  schedule = carry_overs.sorted_by(carry => carry.ends)
  for i in 1..schedule.size {
    invariant is_by_end(schedule[..min(i, schedule.size)])

    if schedule[i - 1].ends == schedule[i].ends { fail SameEnd { ends: schedule[i].ends } }
  }

  schedule
}

// Like `schedule_of`, unless the amount's units or the demands are too late for one. A question
// also passes its `today`, which can be too late as a demand's time can.
fn Amount.schedule_for(
  self,
  demands: [Demand],
  carry_overs: [CarryOver],
  today: Time? = none,
) -> List<CarryOver> fails SameEnd | TooLate {
  spec entered = if today is some(at) { with_today(demands, at) } else { demands }
  claim if shares_an_end(carry_overs) {
    fails SameEnd
  } else if @is_too_late(entered, carry_overs) {
    fails TooLate
  } else {
    succeeds and is_by_end(result) and is_permutation(result, carry_overs)
  }

  claim if fails TooLate(late) { late.is_earliest(self, entered, carry_overs) }

  schedule = schedule_of(carry_overs)
  carried_through = @carried_through() else return schedule
  earliest = earlier_of(demands.map(demand => demand.at).min(), today)
  missed = schedule.first_where(
    carry => carry.ends <= carried_through
      and ((earliest is some(at) and at < carry.ends) or carrying.concerns_any(carry, @portions))
  )

  if missed is some(carry) { fail TooLate { ends: carry.ends } }
  schedule
}

fn earlier_of(a: Time?, b: Time?) -> Time? {
  first = a else return b
  min(first, b else first)
}

// Refuses any demand that's at or after the next carry-over to end after `now`.
fn check_settled(demands: [Demand], now: Time, schedule: [CarryOver]) fails NotSettled {
  proved require is_by_end(schedule)

  claim fails == is_unsettled(demands, schedule, now)

  next = schedule.first_where(carry => carry.ends > now) else return
  if demands.any(demand => demand.at >= next.ends) { fail NotSettled { ends: next.ends } }
}
