// Short ways to write values in tests, small ones to generate, and those that the worked examples
// share.
import expiring { Amount, CarryOver, CarryReport, Demand, Portion }

pub fn portion(units: Int, starts: Int, expires: Int?) -> Portion {
  Portion { units, starts, expires }
}

// With so few times, generated windows often overlap, touch and tie.
pub type Day = Int where 0 <= it <= 7
pub type Few = Int where 0 <= it <= 4

// A portion whose length is 0 never expires.
pub data Sample { units: Few, starts: Day, length: Day }

pub fn portions_of(samples: [Sample]) -> List<Portion> {
  samples.map(
    s => portion(s.units, s.starts, if s.length == 0 { none } else { s.starts + s.length })
  )
}

pub fn amount_of(samples: [Sample]) -> Amount { Amount.of(portions_of(samples)) }

pub fn demand(units: Int, at: Int) -> Demand { Demand { units, at } }

pub data Ask { units: Few, at: Day }

pub fn demands_of(asks: [Ask]) -> List<Demand> { asks.map(ask => demand(ask.units, ask.at)) }

pub fn carry_over(starts: Int, ends: Int, cap: Int, expires: Int?) -> CarryOver {
  CarryOver { starts, ends, cap, expires }
}

pub fn report(ends: Int, carried: Int, lost: Int) -> CarryReport {
  CarryReport { ends, carried, lost }
}

pub const year_end = CarryOver { starts: 0, ends: 365, cap: 5, expires: 455 }
pub const next_year_end = CarryOver { starts: 365, ends: 730, cap: 5, expires: 820 }

pub fn one_year(units: Int) -> Amount { Amount.of([portion(units, 0, 365)]) }

pub fn two_years() -> Amount { Amount.of([portion(25, 0, 365), portion(25, 365, 730)]) }

pub fn december_grant() -> Amount { Amount.of([portion(2, 334, 365)]) }

pub fn after_year_end(units: Int) -> Amount {
  one_year(units).advance_to_under(366, [year_end]).0.remaining
}

pub fn carried_five() -> Amount { after_year_end(8) }

pub fn four_bookings() -> List<Demand> { [100, 200, 300, 360].map(at => demand(5, at)) }

pub fn after_four_bookings() -> Amount {
  one_year(25).subtract_under(four_bookings(), 366, [year_end]).0.remaining
}

// It has no units left, but has been through the year's end.
pub fn emptied() -> Amount {
  after_four_bookings().subtract([demand(5, 368)], 368).remaining
}
