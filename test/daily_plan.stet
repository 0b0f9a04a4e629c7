// Ten years of a data plan, where each day's unused units roll over for one more day.
import expiring { Amount, CarryOver, Demand, Portion, Reminder }
import ./checks { check_within }

const days = 3650
const billion = 1_000_000_000

// Each job takes a small part of this, which leaves room for a busy machine.
const limit = 10s

fn main() {
  amount = Amount.of(List.filled_by(days, day => Portion {
    units: 2 * billion,
    starts: day,
    expires: day + 1,
  }))

  demands = List.filled_by(days, day => Demand { units: billion, at: day })
  plan = List.filled_by(days, day => CarryOver {
    starts: day,
    ends: day + 1,
    cap: 2 * billion,
    expires: day + 2,
  })

  check_within("spare", limit, () => amount.spare_under(1825, demands, plan) == 3 * billion)
  check_within(
    "despite",
    limit,
    () => amount.spare_despite_shortfalls_under(1825, demands, plan) == 3 * billion,
  )
  check_within("reminder", limit, () => {
    amount.reminder_under(1825, days, demands, plan)
      == Reminder { to_take: 3 * billion, saved: 3 * billion }
  })

  check_within("a day at a time", limit, () => {
    var left = amount
    for demand in demands {
      left = left.subtract_under([demand], demand.at + 1, plan).0.remaining
    }

    left.portions == [Portion { units: 2 * billion, starts: days - 1, expires: days + 1 }]
  })
}
