import expiring { Amount, Demand, Portion, Shortfall }
import ./model
import ./samples { Day, Sample, amount_of, demand, portion, portions_of, report, year_end }

test "units that last longer are worth more" {
  (brief, lasting) = (Amount.of([portion(5, 0, 3)]), Amount.of([portion(5, 0, none)]))
  expect lasting.compare(brief, 0) == :more
  expect brief.compare(lasting, 0) == :less
  expect brief.compare(brief, 0) == :same
  expect brief.find_gap(lasting, 0) == [demand(5, 3)].list()
}

test "more units for less time are incomparable, until they expire" {
  (many, few) = (Amount.of([portion(9, 0, 3)]), Amount.of([portion(1, 0, 9)]))
  expect [2, 3, 9].map(now => many.compare(few, now)) == [:incomparable, :less, :same]
}

test "how long ago a portion started makes no difference" {
  (older, newer) = (Amount.of([portion(1, 0, 9)]), Amount.of([portion(1, 4, 9)]))
  expect [3, 4].map(now => older.compare(newer, now)) == [:more, :same]
}

test "two short portions are worth more than a long one, though as much is usable at each time" {
  halves = Amount.of([portion(1, 0, 5), portion(1, 5, 10)])
  expect halves.compare(Amount.of([portion(1, 0, 10)]), 0) == :more
}

test "an amount that's worth more may meet less under a carry-over" {
  (longer, shorter) = (Amount.of([portion(5, 0, 400)]), Amount.of([portion(5, 0, 365)]))
  expect longer.compare(shorter, 0) == :more
  expect longer.subtract_under([demand(5, 420)], 420, [year_end]) fails Shortfall { missing: 5, .. }

  (outcome, reports) = shorter.subtract_under([demand(5, 420)], 420, [year_end])
  expect outcome.used.portions == [portion(5, 0, 455)]
  expect reports == [report(365, 5, 0)]
}

// Every unbroken stretch of time reaches as many of our units as of theirs.
test "a gap can need demands that are far apart" {
  ours = Amount.of([portion(1, 0, 3), portion(1, 1, 2)])
  theirs = Amount.of([portion(1, 0, 1), portion(1, 2, 3)])
  expect ours.find_gap(theirs, 0) == [demand(1, 0), demand(1, 2)].list()
}

test "the largest totals and the furthest times don't overflow" {
  (least, most) = (Int.min_value(), Int.max_value())
  always = Amount.of([portion(most, least, none)])
  nearly = Amount.of([portion(most - 1, least, most), portion(1, least + 1, none)])
  expect always.compare(nearly, each(least, 0, most)) == :more
  expect Amount.empty().compare(always, least) == :less
}

// Tries every list of demands that `theirs` can meet, by giving each of its units a time or leaving
// it out. All the windows in these tests have started or ended by `last`.
fn covers_by_trial(ours: [Portion], theirs: [Portion], now: Int, last: Int) -> Bool {
  var lists: List<List<Demand>> = [[]]
  for unit in model.singles(theirs) {
    var longer = List<List<Demand>>()
    for at in max(now, unit.starts)..min(model.end_of(unit), last + 1) {
      for list in lists { longer.push(list + [demand(1, at)]) }
    }

    lists.append(longer)
  }

  lists.all(list => model.can_meet(ours, list))
}

// Every amount of up to three units, whose windows start at 0, 1 or 2 and end by 3 or never.
fn small_amounts() -> List<Amount> {
  var choices = [portion(0, 0, none)].list(), amounts = List<Amount>()
  for starts in 0..3 {
    choices.push(portion(1, starts, none))
    for expires in starts + 1..=3 { choices.push(portion(1, starts, expires)) }
  }

  for i, a in choices {
    for j, b in choices[..i + 1] {
      for c in choices[..j + 1] { amounts.push(Amount.of([a, b, c])) }
    }
  }

  amounts
}

test "covering means what it says, for every pair of small amounts" {
  (amounts, now) = (small_amounts(), each(0, 1))
  for ours in amounts {
    for theirs in amounts {
      expect ours.covers(theirs, now) == covers_by_trial(ours.portions, theirs.portions, now, 3)
    }
  }
}

fn reached(parts: [Portion], times: [Int]) -> Int {
  parts.filter(p => times.any(at => p.starts <= at < model.end_of(p))).sum(p => p.units)
}

test "a gap is real, and without one no set of times reaches more of their units" (
  first: List<Sample>,
  second: List<Sample>,
  now: Day,
) {
  (ours, theirs) = (portions_of(first), portions_of(second))
  if amount_of(first).find_gap(amount_of(second), now) is some(gap) {
    expect gap.all(d => d.at >= now and d.units > 0)
    expect model.can_meet(theirs, gap) and not model.can_meet(ours, gap)
    return
  }

  // Nothing starts after 7, so of a set's times from then on, only the first reaches anything new.
  for bits in 0..128 {
    early = List.filled_by(7, at => at).filter(at => at >= now and ((bits >> at) & 1) == 1)
    expect reached(ours, early) >= reached(theirs, early)
    for late in 7..=14 {
      expect reached(ours, early + [late]) >= reached(theirs, early + [late])
    }
  }
}

test "adding to an amount never makes it cover less" (
  first: List<Sample>,
  second: List<Sample>,
  now: Day,
) {
  (amount, extra) = (amount_of(first), amount_of(second))
  is_worthless = extra.advance_to(now).remaining == Amount.empty()
  expect amount.plus(extra).compare(amount, now) == if is_worthless { :same } else { :more }
}

// Multiplies the units, and moves the times so that day 0 is at `origin`.
fn stretched(samples: [Sample], factor: Int, origin: Int) -> Amount {
  Amount.of(portions_of(samples).map(p => Portion { ..p, units: p.units * factor })).shifted(origin)
}

test "amounts compare the same with the largest totals, and at either end of time" (
  first: List<Sample>,
  second: List<Sample>,
  now: Day,
) {
  (ours, theirs) = (amount_of(first), amount_of(second))
  factor = Int.max_value() / max(max(ours.total(), theirs.total()), 1)
  for origin in [Int.min_value(), Int.max_value() - 14] {
    expect stretched(first, factor, origin).compare(stretched(second, factor, origin), origin + now)
      == ours.compare(theirs, now)
  }
}
