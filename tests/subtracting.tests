import expiring { Amount, Draw, Shortfall }
import ./against_model { expect_as_modeled }
import ./model
import ./samples { Ask, Day, Sample, amount_of, demand, demands_of, portion, portions_of }

test "a demand draws on the usable portion that expires soonest" {
  amount = Amount.of([
    portion(9, 0, none),
    portion(2, 0, 8),
    portion(1, 4, 6),
    portion(3, 0, 5),  // This has just expired.
    portion(3, 6, 7),  // This hasn't quite started.
  ])

  outcome = amount.subtract([demand(4, 5)], 5)
  expect outcome.used.portions == [portion(1, 4, 6), portion(2, 0, 8), portion(1, 0, none)]
  expect outcome.lapsed.portions == [portion(3, 0, 5)]
  expect outcome.remaining.portions == [portion(3, 6, 7), portion(8, 0, none)]
}

test "demands are served in time order, and draws name them by their place in the list" {
  amount = Amount.of([portion(2, 1, 9), portion(2, 0, 9)])
  expect amount.subtract([demand(2, 7), demand(1, 3)], 7).draws == [
    Draw { demand: 1, at: 3, portion: portion(1, 0, 9) },
    Draw { demand: 0, at: 7, portion: portion(1, 0, 9) },
    Draw { demand: 0, at: 7, portion: portion(1, 1, 9) },
  ]
}

test "a demand after `now` is drawn too, and nothing lapses early for it" {
  outcome = Amount.of([portion(2, 0, 3), portion(2, 0, 9)]).subtract([demand(1, 5)], 1)
  expect outcome.remaining.portions == [portion(2, 0, 3), portion(1, 0, 9)]
}

test "a shortfall is refused, unless the caller asks for what there is" {
  amount = Amount.of([portion(3, 0, 5)])
  demands = [demand(1, 5), demand(2, 4), demand(3, 4)]
  earliest = Shortfall { demand: 2, at: 4, missing: 2 }
  expect amount.subtract(demands, 5) fails Shortfall { demand: 2, at: 4, missing: 2 }
  expect "{earliest}" == "demand 2, at time 4, is short by 2"

  (outcome, shortfalls) = amount.subtract_partly(demands, 5)
  expect outcome.used == amount
  expect shortfalls == [earliest, Shortfall { demand: 0, at: 5, missing: 1 }]
}

test "an empty amount meets only demands for nothing" {
  expect Amount.empty().subtract([demand(0, 1)], 1).draws.is_empty()
  expect Amount.empty().subtract([demand(1, 1)], 1) fails Shortfall { missing: 1, .. }
}

test "the largest numbers and the furthest times don't overflow" {
  (least, most) = (Int.min_value(), Int.max_value())
  amount = Amount.of([portion(most, least, none)])
  (outcome, shortfalls) = amount.subtract_partly([demand(most, most), demand(most, least)], most)
  expect outcome.used == amount
  expect shortfalls == [Shortfall { demand: 0, at: most, missing: most }]
}

test "subtracting agrees with handing out one unit at a time" (
  samples: List<Sample>,
  asks: List<Ask>,
  now: Day,
) {
  amount = amount_of(samples)
  (outcome, shortfalls) = amount.subtract_partly(demands_of(asks), now)
  expect_as_modeled(outcome, model.soonest_first(portions_of(samples), demands_of(asks)), now)
  expect outcome.used.plus(outcome.lapsed).plus(outcome.remaining) == amount
  expect shortfalls == model.shortfalls(portions_of(samples), demands_of(asks))
}

test "subtracting and sparing fail with the first demand to go short" (
  samples: List<Sample>,
  asks: List<Ask>,
  now: Day,
) {
  (amount, demands) = (amount_of(samples), demands_of(asks))
  if model.shortfalls(portions_of(samples), demands).first() is some(first) {
    expect amount.subtract(demands, now) fails short and short == first
    expect amount.spare(now, demands) fails known and known == first
  } else {
    expect amount.subtract(demands, now) succeeds
    expect amount.spare(now, demands) succeeds
  }
}

// A sort that reorders ties may do so only in a long list.
test "many demands for the same times are served as they were listed" {
  demands = List.filled_by(200, i => demand(1, 1 - i % 2))
  (outcome, shortfalls) = Amount.of([portion(150, 0, none)]).subtract_partly(demands, 0)
  turns = List.filled_by(100, i => 2 * i + 1) + List.filled_by(100, i => 2 * i)
  expect outcome.draws.map(draw => Int(draw.demand)) == turns[..150]
  expect shortfalls.map(short => Int(short.demand)) == turns[150..]
}

test "no other way of handing out the units serves more" (samples: List<Sample>, asks: List<Ask>) {
  (outcome, _) = amount_of(samples).subtract_partly(demands_of(asks), 0)
  expect outcome.used.total() == model.most_served(portions_of(samples), demands_of(asks))
}

test "subtracting as time goes by is the same as subtracting all at once" (
  samples: List<Sample>,
  asks: List<Ask>,
  now: Day,
) {
  (amount, demands) = (amount_of(samples), demands_of(asks))
  (first, _) = amount.subtract_partly(demands.filter(d => d.at <= now), now)
  (second, _) = first.remaining.subtract_partly(demands.filter(d => d.at > now), 8)
  (both, _) = amount.subtract_partly(demands, 8)
  expect first.used.plus(second.used) == both.used
  expect first.lapsed.plus(second.lapsed) == both.lapsed
  expect second.remaining == both.remaining
}
