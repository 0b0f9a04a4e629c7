// The calls that take a list of carry-overs, in any order. They're apart from those that take none
// so that a caller of those has no more failures to handle.

part of expiring

// A demand is at or after the end of a carry-over that hasn't happened yet.
pub data NotSettled { ends: Time }

NotSettled is Shown {
  fn text(self) -> Text {
    "a demand is at or after time {@ends}, and what carries over then isn't settled yet"
  }
}

// Like `advance_to`, but applies the carry-overs that end by `now`, and reports each, earliest
// first.
pub fn Amount.advance_to_under(
  self,
  now: Time,
  carry_overs: [CarryOver],
) -> (Aged, List<CarryReport>) fails SameEnd {
  (outcome, _, reports) = @settle([], now, carrying.schedule_of(carry_overs))
  (Aged { lapsed: outcome.lapsed, remaining: outcome.remaining }, reports)
}

// Like `subtract`, but applies the carry-overs that end by `now`, and reports each, earliest first.
pub fn Amount.subtract_under(
  self,
  demands: [Demand],
  now: Time,
  carry_overs: [CarryOver],
) -> (Outcome, List<CarryReport>) fails SameEnd | NotSettled | Shortfall {
  (outcome, shortfalls, reports) = @subtract_partly_under(demands, now, carry_overs)
  if shortfalls.first() is some(first) { fail first }
  (outcome, reports)
}

// Like `subtract_under`, but a demand that can't be met takes what there is.
pub fn Amount.subtract_partly_under(
  self,
  demands: [Demand],
  now: Time,
  carry_overs: [CarryOver],
) -> (Outcome, List<Shortfall>, List<CarryReport>) fails SameEnd | NotSettled {
  schedule = carrying.schedule_of(carry_overs)
  if schedule.first_where(carry => carry.ends > now) is some(next) {
    if demands.any(demand => demand.at >= next.ends) { fail NotSettled { ends: next.ends } }
  }

  @settle(demands, now, schedule)
}

// Draws the demands under the carry-overs that end by `now`.
fn Amount.settle(
  self,
  demands: [Demand],
  now: Time,
  schedule: [CarryOver],
) -> (Outcome, List<Shortfall>, List<CarryReport>) {
  drawn = drawing.draw_under(@portions, demands, schedule.filter(carry => carry.ends <= now))
  used = Amount { portions: portions.merge(drawn.draws.map(draw => draw.portion)) }
  Aged { lapsed, remaining } = without_empty(drawn.left).advance_to(now)
  (Outcome { used, lapsed, remaining, draws: drawn.draws }, drawn.shortfalls, drawn.reports)
}

// Like `spare`, but counts every carry-over, past or future. Units that are taken today are no
// longer there to carry, and it allows for that.
pub fn Amount.spare_under(self, today: Time, known: [Demand], carry_overs: [CarryOver]) -> Units
    fails SameEnd | Shortfall {
  schedule = carrying.schedule_of(carry_overs)
  before = drawing.draw_under(@portions, known, schedule)
  if before.shortfalls.first() is some(first) { fail first }
  @search_for_spare(today, known, schedule, before)
}

// Like `spare_under`, but a known demand may be short already. It's then left no shorter.
pub fn Amount.spare_despite_shortfalls_under(
  self,
  today: Time,
  known: [Demand],
  carry_overs: [CarryOver],
) -> Units fails SameEnd {
  schedule = carrying.schedule_of(carry_overs)
  @search_for_spare(today, known, schedule, drawing.draw_under(@portions, known, schedule))
}

// Finds the most that today can take with the shortfalls staying as they were `before`.
//
// Asking once for everything only works with no carry-overs. With some, today's first unit may be
// one that has to carry, and then none is spare even if the next would lapse. But taking more never
// helps anyone, so a binary search finds the answer.
fn Amount.search_for_spare(
  self,
  today: Time,
  known: [Demand],
  schedule: [CarryOver],
  before: drawing.Drawn,
) -> Units {
  if schedule.is_empty() { return @extra_served(today, known, before.left) }

  var low = 0, high = Int(@total())
  while low < high {
    units = high - (high - low) / 2
    after = drawing.draw_under(@portions, known + [Demand { units, at: today }], schedule)
    if after.shortfalls == before.shortfalls { low = units } else { high = units - 1 }
  }

  low
}
