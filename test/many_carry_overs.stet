// A carry-over should cost only the portions that it concerns, however many others there are. This
// runs as many carry-overs as portions, beside a crowd of each kind that they leave alone.
import expiring { Amount, CarryOver, Demand, Portion }

data Wrong { what: Text }

// The limit grows only as the input does, and leaves room for a busy machine.
fn check<E>(what: Str, days: Int, job: fn() -> Bool fails E) {
  started = Clock.monotonic()
  if not job() { fail Wrong { what } }
  took = Clock.monotonic() - started
  if took > 2s + 50us * days { fail Wrong { what: "{what} took {took} for {days} days" } }
}

fn run(crowd: Str, days: Int, window_of: fn(Int) -> (Int, Int?)) {
  var parts = List<Portion>(), demands = List<Demand>(), plan = List<CarryOver>()
  for day in reverse 0..days {
    (starts, expires) = window_of(day)
    parts.push(Portion { units: 1, starts, expires })
    parts.push(Portion { units: 4, starts: day, expires: day + 1 })
    demands.push(Demand { units: 1, at: day })
    plan.push(CarryOver { starts: day, ends: day + 1, cap: 1, expires: day + 2 })
  }

  amount = Amount.of(parts)
  check("subtracting beside {crowd}", days, () => {
    (_, reports) = amount.subtract_under(demands, days, plan)
    reports.sum(report => report.carried) == days
  })

  // These carry-overs are all past, as most are when the same list is passed every time.
  (aged, _) = amount.advance_to_under(days, plan)
  check("doing it again beside {crowd}", days, () => {
    (again, reports) = aged.remaining.advance_to_under(days, plan)
    again.remaining == aged.remaining and reports.size == days
  })
}

fn main() {
  // The small size comes first, so that a quadratic call fails in seconds.
  for days in [10_000, 200_000] {
    run("portions that have lapsed", days, day => (-day - 2, -1))
    run("portions that haven't started", days, day => (days + day + 1, none))
    run("portions that are usable", days, day => (-day, none))
    run("older portions that expire with each", days, day => (-1, day + 1))
  }
}
