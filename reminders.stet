// Says how much to use today so that it doesn't lapse.

part of expiring

// If `to_take` units are taken today, `saved` fewer lapse by the deadline. It can take more than it
// saves, since units that would have carried may be drawn first.
pub data Reminder { to_take: Units, saved: Units }

// The fewest units to take today so that as few as possible lapse by the deadline, which they do if
// they're unused and expire at or before it. It's never more than is `spare`, and fails as that
// does.
pub fn Amount.reminder(self, today: Time, deadline: Time, known: [Demand]) -> Reminder
    fails Shortfall {
  @search_for_reminder(today, deadline, known, [], @spare(today, known))
}

// Like `reminder`, but counts every carry-over, past or future. A carried unit goes by its new
// expiry. Taking more than is spare might save more, but a known demand would then go short.
pub fn Amount.reminder_under(
  self,
  today: Time,
  deadline: Time,
  known: [Demand],
  carry_overs: [CarryOver],
) -> Reminder fails SameEnd | Shortfall {
  spare = @spare_under(today, known, carry_overs)
  @search_for_reminder(today, deadline, known, carrying.schedule_of(carry_overs), spare)
}

// Taking more never makes more lapse. So taking all that's spare saves the most, and a binary
// search finds the fewest units that save as much.
fn Amount.search_for_reminder(
  self,
  today: Time,
  deadline: Time,
  known: [Demand],
  schedule: [CarryOver],
  spare: Units,
) -> Reminder {
  proved require is_by_end(schedule)

  most = @lapsing_by(deadline, known, schedule)
  least = @lapsing_by(deadline, known + [Demand { units: spare, at: today }], schedule)
  var low = 0, high = Int(spare)
  while low < high {
    extra = Demand { units: low + (high - low) / 2, at: today }
    if @lapsing_by(deadline, known + [extra], schedule) == least {
      high = extra.units
    } else {
      low = extra.units + 1
    }
  }

  Reminder { to_take: high, saved: most - least }
}

fn Amount.lapsing_by(self, deadline: Time, demands: [Demand], schedule: [CarryOver]) -> Units {
  proved require is_by_end(schedule)

  left = drawing.draw_under(@portions, demands, schedule).left
  total_of(left.filter(part => part.has_expired_by(deadline)))
}
