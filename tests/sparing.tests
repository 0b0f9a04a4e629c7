import expiring { Amount, Demand, Shortfall }
import ./against_model { affordable }
import ./model
import ./samples { Ask, Day, Few, Sample, amount_of, demand, demands_of, portion, portions_of }

test "with no known demands, all that's usable today is spare" {
  amount = Amount.of([portion(1, 0, 2), portion(2, 0, 9), portion(4, 3, 9)])
  expect amount.spare(2, []) == 2
  expect Amount.empty().spare(2, []) == 0
}

test "units are held back only for what nothing else will cover" {
  amount = Amount.of([portion(3, 0, 4), portion(10, 0, 9), portion(4, 5, 7)])
  expect amount.spare(1, [demand(6, 6)]) == 11
  expect amount.spare(1, [demand(6, 7)]) == 7
  expect amount.spare(1, [demand(6, 1)]) == 7
}

test "a later portion can free one that a known demand would have drawn on" {
  amount = Amount.of([portion(5, 0, 4), portion(5, 2, 9)])
  expect amount.spare(0, [demand(5, 3)]) == 5
}

test "a portion that falls between two demands helps neither" {
  amount = Amount.of([portion(1, 0, 10), portion(1, 4, 6)])
  expect amount.spare(0, [demand(1, 9)]) == 0
}

test "a known demand that's short already is reported, unless the caller allows for it" {
  amount = Amount.of([portion(3, 0, 4), portion(2, 0, 9)])
  expect amount.spare(0, [demand(5, 6)]) fails Shortfall { demand: 0, at: 6, missing: 3 }
  expect amount.spare_despite_shortfalls(0, [demand(5, 6)]) == 3
}

test "of several known demands that are short, the earliest is reported, and then the first listed" {
  known = [demand(9, 7), demand(2, 4), demand(3, 4), demand(4, 4), demand(1, 8)]
  expect Amount.of([portion(3, 0, 9)]).spare(each(0, 4, 9), known) fails Shortfall {
    demand: 2,
    at: 4,
    missing: 2,
  }
}

test "the spare units can be nearly the largest Int" {
  most = Int.max_value()
  amount = Amount.of([portion(most, 0, none)])
  expect amount.spare(0, [demand(1, most)]) == most - 1
  expect amount.spare_despite_shortfalls(0, [demand(most, 1), demand(most, 2)]) == 0
}

test "taking the spare units leaves nobody short, and one more does" (
  samples: List<Sample>,
  asks: List<Ask>,
  today: Day,
) {
  (amount, parts) = (amount_of(samples), portions_of(samples))
  if not model.can_meet(parts, demands_of(asks)) {
    expect amount.spare(today, demands_of(asks)) fails Shortfall { .. }
  }

  known = affordable(amount, demands_of(asks), [])
  spare = amount.spare(today, known)
  expect model.can_meet(parts, known + [demand(spare, today)])
  expect not model.can_meet(parts, known + [demand(spare + 1, today)])
}

test "taking the spare units leaves nobody shorter, and one more does" (
  samples: List<Sample>,
  asks: List<Ask>,
  today: Day,
) {
  (parts, known) = (portions_of(samples), demands_of(asks))
  spare = amount_of(samples).spare_despite_shortfalls(today, known)
  as_before = [0] + model.soonest_first(parts, known).missing
  expect model.soonest_first(parts, [demand(spare, today)] + known).missing == as_before
  expect model.soonest_first(parts, [demand(spare + 1, today)] + known).missing != as_before
}

test "nobody is left shorter by less than is spare, wherever today's demand is listed" (
  samples: List<Sample>,
  asks: List<Ask>,
  today: Day,
  fewer: Few,
) {
  (amount, known) = (amount_of(samples), demands_of(asks))
  taken = demand(max(amount.spare_despite_shortfalls(today, known) - fewer, 0), today)
  before = model.shortfalls(portions_of(samples), known)
  for place in 0..=known.size {
    (_, after) = amount.subtract_partly(known[..place] + [taken] + known[place..], today)
    expect after == before.map(short => {
      Shortfall {
        ..short,
        demand: if short.demand < place { short.demand } else { short.demand + 1 },
      }
    })
  }
}

test "a known demand from before today has to be subtracted no later than today's" {
  amount = Amount.of([portion(1, 0, 10), portion(1, 5, 20), portion(1, 0, 30)])
  (past, taken, planned) = (demand(1, 2), demand(1, 6), demand(1, 25))
  expect amount.spare(6, [past, planned]) == taken.units
  expect amount.subtract([past, taken], 6).remaining.subtract([planned], 25) succeeds

  // By itself, today's draws on the unit that the past one would have had.
  rest = amount.subtract([taken], 6).remaining
  expect rest.subtract([past, planned], 25) fails Shortfall { demand: 1, at: 25, missing: 1 }
}

test "a known demand from before today is reported if it's short, though no later one is" {
  (amount, known) = (Amount.of([portion(5, 5, 20)]), [demand(1, 2), demand(2, 9)])
  expect amount.spare(6, known) fails Shortfall { demand: 0, at: 2, missing: 1 }
  expect amount.spare_despite_shortfalls(6, known) == 3
}

test "what remains once the spare units are subtracted leaves no later demand shorter" (
  samples: List<Sample>,
  asks: List<Ask>,
  today: Day,
  fewer: Few,
) {
  (amount, known) = (amount_of(samples), demands_of(asks))
  (past, planned) = (known.filter(d => d.at < today), known.filter(d => d.at >= today))
  taken = demand(max(amount.spare_despite_shortfalls(today, known) - fewer, 0), today)
  (outcome, _) = amount.subtract_partly(past + [taken], today)
  (_, after) = outcome.remaining.subtract_partly(planned, today)
  before = model.shortfalls(portions_of(samples), planned + past)
  expect after == before.filter(short => short.at >= today)
}
