// Runs each call under a carry-over every month, on ten years of daily portions and demands, of
// millions of units each, and prints how long that takes.
import expiring { Amount, CarryOver, Demand, Portion }
import random
import ./checks { check }

const month = 30
const months = 122
const days = month * months
const deadline = days + month
const million = 1_000_000

fn run(name: Str, expiry_of: fn(Int) -> Int, carry_over_at: fn(Int) -> CarryOver) {
  var rng = random.new(1), parts = List<Portion>(), demands = List<Demand>()
  for day in 0..days {
    parts.push(Portion {
      units: 8 * million + rng.below(million),
      starts: day,
      expires: expiry_of(day),
    })

    demands.push(Demand { units: million + rng.below(million), at: day })
  }

  plan = List.filled_by(months, i => carry_over_at((months - i) * month))
  (amount, today, started) = (Amount.of(parts), days / 2, Clock.monotonic())

  (aged, reports) = amount.advance_to_under(days, plan)
  check("reports", reports.size == months)
  check("aged", aged.lapsed.plus(aged.remaining).total() == amount.total())

  (outcome, _) = amount.subtract_under(demands, days, plan)
  check("used", outcome.used.total() == demands.sum(demand => demand.units))

  spare = amount.spare_under(today, demands, plan)
  check("despite", amount.spare_despite_shortfalls_under(today, demands, plan) == spare)
  _ = amount.subtract_under(demands + [Demand { units: spare, at: today }], days, plan)
  one_more = Demand { units: spare + 1, at: today }
  (_, shortfalls, _) = amount.subtract_partly_under(demands + [one_more], days, plan)
  check("spare", shortfalls.sum(short => short.missing) == 1)

  asked = Clock.monotonic()
  reminder = amount.reminder_under(today, deadline, demands, plan)
  Console.print("{name}: {asked - started}, and {Clock.monotonic() - asked} for {reminder}")

  least = lapsed(amount, demands + [Demand { units: reminder.to_take, at: today }], plan)
  one_fewer = Demand { units: reminder.to_take - 1, at: today }
  check("saved", lapsed(amount, demands, plan) - least == reminder.saved)
  check("fewest", lapsed(amount, demands + [one_fewer], plan) > least)
}

fn lapsed(amount: Amount, demands: [Demand], plan: [CarryOver]) -> Int {
  amount.subtract_under(demands, deadline, plan).0.lapsed.total()
}

fn month_end(day: Int) -> Int { (day / month + 1) * month }

fn rolls_once(ends: Int) -> CarryOver {
  CarryOver { starts: ends - month, ends, cap: 100 * million, expires: ends + month }
}

// Nearly every portion is then moved every month.
fn rolls_forever(ends: Int) -> CarryOver {
  CarryOver { starts: 0, ends, cap: Int.max_value(), expires: ends + month }
}

fn main() {
  run("rolling over once", month_end, rolls_once)
  run("rolling over forever", month_end, rolls_forever)
  run("long windows that overlap", day => day + 1 + day * 7919 % days, rolls_forever)
}
