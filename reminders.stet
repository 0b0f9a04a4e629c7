// Says how much to use today so that it doesn't lapse.

part of expiring

// If `to_take` units are taken today, `saved` fewer lapse by the deadline. It can take more than it
// saves, since units that would have carried may be drawn first.
pub data Reminder { to_take: Units, saved: Units }

// The fewest units to take today so that as few as possible lapse by the deadline, which they do if
// they're unused and expire at or before it. It's never more than is `spare`, and fails as that
// does.
pub fn Amount.reminder(self, today: Time, deadline: Time, known: [Demand]) -> Reminder
    fails Shortfall {
  spec taken = Demand { units: result.to_take, at: today }
  claim fails == rules.asks_too_much(@portions, known)
  claim if fails short { rules.is_first_shortfall(@portions, known, short) }
  claim if succeeds {
    is_reminder(@portions, known, [], deadline, @spare(today, known), taken, result.saved)
  }

  claim if succeeds { not rules.asks_too_much(@portions, known + [taken]) }
  claim if succeeds and (deadline <= today or result.saved == 0) { result.is_zero() }

  @search_for_reminder(today, deadline, known, [], @spare(today, known))
}

// Like `reminder`, but counts every carry-over, past or future. A carried unit goes by its new
// expiry. Taking more than is spare might save more, but a known demand would then go short.
pub fn Amount.reminder_under(
  self,
  today: Time,
  deadline: Time,
  known: [Demand],
  carry_overs: [CarryOver],
) -> Reminder fails SameEnd | TooLate | Shortfall {
  spec taken = Demand { units: result.to_take, at: today }
  claim if shares_an_end(carry_overs) {
    fails SameEnd
  } else if @is_too_late(with_today(known, today), carry_overs) {
    fails TooLate
  } else if is_any_short(@portions, known, carry_overs) {
    fails Shortfall
  } else {
    succeeds
  }

  claim if fails TooLate(late) {
    late.is_earliest(self, with_today(known, today), carry_overs)
  }

  claim if fails Shortfall(short) {
    carry_rules.is_first_shortfall_under(@portions, known, carry_overs, short)
  }

  claim if succeeds {
    is_reminder(
      @portions,
      known,
      carry_overs,
      deadline,
      @spare_under(today, known, carry_overs),
      taken,
      result.saved,
    )
  }

  claim if succeeds { not is_any_short(@portions, known + [taken], carry_overs) }
  claim if succeeds and (deadline <= today or result.saved == 0) { result.is_zero() }

  // The schedule comes first so that a user's proof can get past it (see slow/as_a_user.sh).
  schedule = schedule_of(carry_overs)
  spare = @spare_under(today, known, carry_overs)
  reminder = @search_for_reminder(today, deadline, known, schedule, spare)
  proof lapses.same_lapsing_in_any_order(@portions, schedule, carry_overs, deadline)
  proof spare_search.spare_is_met(@portions, known, carry_overs, spare, Demand {
    units: reminder.to_take,
    at: today,
  })

  reminder
}

// Taking more never makes more lapse. So taking all that's spare saves the most, and a binary
// search finds the fewest units that save as much.
fn Amount.search_for_reminder(
  self,
  today: Time,
  deadline: Time,
  known: [Demand],
  schedule: [CarryOver],
  spare: Units,
) -> Reminder {
  proved require is_by_end(schedule)

  claim is_reminder(
    @portions,
    known,
    schedule,
    deadline,
    spare,
    Demand { units: result.to_take, at: today },
    result.saved,
  )
  claim if deadline <= today or result.saved == 0 { result.is_zero() }

  everything = Demand { units: spare, at: today }
  most = @lapsing_by(deadline, known, schedule)
  least = @lapsing_by(deadline, known + [everything], schedule)
  var low = 0, high = Int(spare)
  while low < high {
    invariant 0 <= low <= high <= spare

    // Taking `high` lets the least lapse.
    invariant lapsing(@portions, known + [Demand { units: high, at: today }], schedule, deadline)
      == least

    // Taking one fewer than `low` doesn't.
    invariant low == 0
      or lapsing(@portions, known + [Demand { units: low - 1, at: today }], schedule, deadline)
        != least

    extra = Demand { units: low + (high - low) / 2, at: today }
    if @lapsing_by(deadline, known + [extra], schedule) == least {
      high = extra.units
    } else {
      low = extra.units + 1
    }
  }

  proof lapses.first_is_fewest(@portions, known, schedule, deadline, everything, Demand {
    units: high,
    at: today,
  })

  Reminder { to_take: high, saved: most - least }
}

fn Amount.lapsing_by(self, deadline: Time, demands: [Demand], schedule: [CarryOver]) -> Units {
  proved require is_by_end(schedule)

  claim result == lapsing(@portions, demands, schedule, deadline)

  left = drawing.draw_under(@portions, demands, schedule).left
  proof lapses.same_expired(left, last_ledger(@portions, demands, schedule).left, deadline)
  total_of(left.filter(part => part.has_expired_by(deadline)))
}
