import expiring { Amount, Portion, TooManyUnits }
import ./samples { Day, Few, Sample, amount_of, portion, portions_of }

test "a portion needs a window, and can't have negative units" {
  expect Portion.of(2, 3, 4) == portion(2, 3, 4)
  expect Portion.of(0, 3, none) == portion(0, 3, none)
  expect Portion.of(2, 3, each(3, 2)) is none
  expect Portion.of(-1, 3, 4) is none
}

test "a portion is usable from its start until just before its expiry" {
  amount = Amount.of([portion(5, 2, 4), portion(1, 3, none)])
  expect [1, 2, 3, 4, Int.max_value()].map(at => amount.usable_at(at)) == [0, 5, 6, 1, 1]
  expect amount.total() == 6
}

test "a portion that expires before another goes before it, whenever it started" {
  (brief, lasting) = (portion(1, 5, 10), portion(1, 0, each(20, none)))
  expect brief.expires_before(lasting) and brief.goes_before(lasting)
  expect not lasting.expires_before(brief) and not lasting.goes_before(brief)
}

test "of two portions that expire together or never, the one that started first goes first" {
  (units, expires): (Int, Int?) = each((9, 10), (1, none))
  (older, newer) = (portion(1, 0, expires), portion(units, 5, expires))
  expect older.goes_before(newer) and not newer.goes_before(older)
  expect not older.expires_before(newer) and not newer.expires_before(older)
  expect not older.has_same_window(newer)
}

test "of two portions with the same window, neither goes first" {
  (one, nine) = (portion(1, 0, 10), portion(9, 0, 10))
  expect one.has_same_window(nine)
  expect not one.goes_before(nine) and not nine.goes_before(one)
}

test "portions are merged by window, and kept in the order that they're drawn on" {
  amount = Amount.of([
    portion(1, 0, none),
    portion(2, 3, 9),
    portion(0, 0, 1),
    portion(3, 1, 9),
    portion(4, 5, 6),
    portion(5, 3, 9),
  ])

  expect amount.portions
    == [portion(4, 5, 6), portion(3, 1, 9), portion(7, 3, 9), portion(1, 0, none)]
}

test "a total may reach the largest Int, but not pass it" {
  one = Amount.of([portion(1, 0, each(1, 2))])
  full = Amount.of([portion(Int.max_value() - 1, 0, 1)]).plus(one)
  expect full.total() == Int.max_value()
  expect full.plus(one) fails TooManyUnits {}
  expect "{TooManyUnits {}}" == "the amount has more units than an Int can hold"
}

test "adding keeps every unit, in any order or grouping" (
  first: List<Sample>,
  second: List<Sample>,
  third: List<Sample>,
  at: Day,
) {
  (a, b, c) = (amount_of(first), amount_of(second), amount_of(third))
  expect a.total() == first.sum(sample => sample.units)
  expect a.plus(b).total() == a.total() + b.total()
  expect a.plus(b).usable_at(at) == a.usable_at(at) + b.usable_at(at)
  expect a.plus(b) == b.plus(a)
  expect a.plus(b).plus(c) == a.plus(b.plus(c))
  expect a.plus(Amount.empty()) == a
}

test "splitting a portion gives the same amount" (others: List<Sample>, one: Sample, more: Few) {
  [half] = portions_of([one]) else panic("one sample makes one portion")
  whole = [Portion { ..half, units: half.units + more }] + portions_of(others)
  split = [half] + portions_of(others) + [Portion { ..half, units: more }]
  expect Amount.of(split) == Amount.of(whole)
}
