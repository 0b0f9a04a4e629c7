// Helpers for the tests that compare the package with the model.
import expiring { Amount, CarryOver, Demand, Outcome }
import ./model { Modeled }
import ./samples { demand }

// No generated demand or carry-over is after this.
pub const last_day = 9

// Each demand got the units that the model gave it, and the rest have lapsed or remain.
pub fn expect_as_modeled(outcome: Outcome, expected: Modeled, now: Int) {
  given = outcome.draws.flat_map(d => model.singles([d.portion]).map(u => (Int(d.demand), u)))
  expect given == expected.given
  expect outcome.draws.all(draw => draw.portion.units > 0)
  expect outcome.used == Amount.of(expected.given.map(((_, unit)) => unit))
  expect outcome.lapsed == Amount.of(expected.unused.filter(unit => model.end_of(unit) <= now))
  expect outcome.remaining == Amount.of(expected.unused.filter(unit => model.end_of(unit) > now))
}

// Few generated lists can be met in full, so this cuts each demand down to what it would get.
pub fn affordable(amount: Amount, demands: [Demand], plan: [CarryOver]) -> List<Demand> {
  missing = model.day_by_day(amount.portions, demands, plan, last_day).0.missing
  List.filled_by(demands.size, i => demand(demands[i].units - missing[i], demands[i].at))
}
