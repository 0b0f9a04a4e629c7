// Short ways to write values in tests, and small ones to generate.
import expiring { Amount, CarryOver, Demand, Portion }

pub fn portion(units: Int, starts: Int, expires: Int?) -> Portion {
  Portion { units, starts, expires }
}

// With so few times, generated windows often overlap, touch and tie.
pub type Day = Int where 0 <= it <= 7
pub type Few = Int where 0 <= it <= 4

// A portion whose length is 0 never expires.
pub data Sample { units: Few, starts: Day, length: Day }

pub fn portions_of(samples: [Sample]) -> List<Portion> {
  samples.map(
    s => portion(s.units, s.starts, if s.length == 0 { none } else { s.starts + s.length })
  )
}

pub fn amount_of(samples: [Sample]) -> Amount { Amount.of(portions_of(samples)) }

pub fn demand(units: Int, at: Int) -> Demand { Demand { units, at } }

pub data Ask { units: Few, at: Day }

pub fn demands_of(asks: [Ask]) -> List<Demand> { asks.map(ask => demand(ask.units, ask.at)) }

pub fn carry_over(starts: Int, ends: Int, cap: Int, expires: Int?) -> CarryOver {
  CarryOver { starts, ends, cap, expires }
}
