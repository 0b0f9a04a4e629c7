import expiring { Amount, TimeOutOfRange }
import ./samples { Day, Sample, amount_of, portion }

test "a portion lapses at its expiry, and one that hasn't started remains" {
  amount = Amount.of([portion(1, 0, 5), portion(2, 0, 6), portion(4, 8, 9), portion(8, 0, none)])
  expect amount.advance_to(4).lapsed == Amount.empty()

  aged = amount.advance_to(5)
  expect aged.lapsed.portions == [portion(1, 0, 5)]
  expect aged.remaining.portions == [portion(2, 0, 6), portion(4, 8, 9), portion(8, 0, none)]
  expect amount.advance_to(Int.max_value()).remaining.portions == [portion(8, 0, none)]
}

test "advancing loses nothing, and two steps are as good as one" (
  samples: List<Sample>,
  now: Day,
  wait: Day,
) {
  amount = amount_of(samples)
  first = amount.advance_to(now)
  expect first.lapsed.plus(first.remaining) == amount

  second = first.remaining.advance_to(now + wait)
  both = amount.advance_to(now + wait)
  expect second.remaining == both.remaining
  expect first.lapsed.plus(second.lapsed) == both.lapsed
}

test "shifting moves what's usable, and can be undone" (
  samples: List<Sample>,
  offset: i8,
  at: Day,
) {
  amount = amount_of(samples)
  moved = amount.shifted(offset)
  expect moved.usable_at(at + offset) == amount.usable_at(at)
  expect moved.shifted(-Int(offset)) == amount
}

test "a shift can't push a window out of range" {
  amount = Amount.of([portion(1, -1, 1)])
  expect amount.shifted(Int.max_value() - 1).portions[0].expires == Int.max_value()
  expect amount.shifted(each(Int.max_value(), Int.min_value())) fails TimeOutOfRange {}
  expect "{TimeOutOfRange {}}" == "a portion would start or expire at a time that an Int can't hold"
}
