// A carry-over should cost only the portions that it concerns, however many others there are. This
// runs as many carry-overs as portions, beside a crowd of each kind that they leave alone.
import expiring { Amount, CarryOver, Demand, Portion }
import ./checks { check_within }

fn run(crowd: Str, days: Int, window_of: fn(Int) -> (Int, Int?)) {
  var parts = List<Portion>(), demands = List<Demand>(), plan = List<CarryOver>()
  for day in reverse 0..days {
    (starts, expires) = window_of(day)
    parts.push(Portion { units: 1, starts, expires })
    parts.push(Portion { units: 4, starts: day, expires: day + 1 })
    demands.push(Demand { units: 1, at: day })
    plan.push(CarryOver { starts: day, ends: day + 1, cap: 1, expires: day + 2 })
  }

  // The limit grows only as the input does, and leaves room for a busy machine.
  (amount, limit) = (Amount.of(parts), 2s + 50us * days)
  check_within("subtracting beside {crowd} for {days} days", limit, () => {
    (_, reports) = amount.subtract_under(demands, days, plan)
    reports.sum(report => report.carried) == days
  })

  // These carry-overs are all past, as most are when the same list is passed every time.
  (aged, _) = amount.advance_to_under(days, plan)
  check_within("doing it again beside {crowd} for {days} days", limit, () => {
    (again, reports) = aged.remaining.advance_to_under(days, plan)
    again.remaining == aged.remaining and reports.size == days
  })
}

fn main() {
  // The small size comes first, so that a quadratic call fails in seconds.
  for days in [10_000, 200_000] {
    run("portions that have lapsed", days, day => (-day - 2, -1))
    run("portions that haven't started", days, day => (days + day + 1, none))
    run("portions that are usable", days, day => (-day, none))
    run("older portions that expire with each", days, day => (-1, day + 1))
  }
}
