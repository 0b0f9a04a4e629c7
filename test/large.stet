// Runs each call on amounts of 200,000 overlapping portions and as many demands. A call that took
// quadratic time would need minutes.
import expiring { Amount, Demand, Portion }
import random
import ./checks { Wrong, check }

const count = 200_000
const horizon = 1_000_000_000

fn main() {
  var rng = random.new(1), parts = List<Portion>(), demands = List<Demand>()
  for _ in 0..count {
    starts = rng.below(horizon)
    parts.push(Portion {
      units: 1 + rng.below(99),
      starts,
      expires: starts + 1 + rng.below(horizon),
    })

    demands.push(Demand { units: rng.below(20), at: horizon / 10 + rng.below(horizon) })
  }

  (amount, today) = (Amount.of(parts), horizon / 2)
  outcome = amount.subtract(demands, today)
  check("used", outcome.used.total() == demands.sum(demand => demand.units))
  check("parts", outcome.used.plus(outcome.lapsed).plus(outcome.remaining) == amount)

  spare = amount.spare(today, demands)
  (_, with_spare) = amount.subtract_partly(demands + [Demand { units: spare, at: today }], today)
  (_, with_more) = amount.subtract_partly(demands + [Demand { units: spare + 1, at: today }], today)
  check("spare", with_spare.is_empty() and with_more.sum(short => short.missing) == 1)

  deadline = today + horizon / 100
  reminder = amount.reminder(today, deadline, demands)
  booked = amount.subtract(demands + [Demand { units: reminder.to_take, at: today }], deadline)
  ignored = amount.subtract(demands, deadline)
  check("reminder", 0 < reminder.saved == ignored.lapsed.total() - booked.lapsed.total())

  check("less", outcome.remaining.compare(amount, 0) == :less)
  later = amount.shifted(1000)
  gap = amount.find_gap(later, today) else fail Wrong { what: "no gap" }
  check("gap", later.subtract_partly(gap, 0).1.is_empty())
  check("gap", not amount.subtract_partly(gap, 0).1.is_empty())
}
