// Worked examples of carry-overs.
import expiring { CarryOver }
import ./samples { carry_over }

const year_end = CarryOver { starts: 0, ends: 365, cap: 5, expires: 455 }

test "a carry-over can be made from unchecked numbers" {
  expect CarryOver.of(0, 365, 5, 455) == year_end
  expect CarryOver.of(0, 365, 0, 455) == carry_over(0, 365, 0, 455)
  expect CarryOver.of(364, 365, 5, 366) == carry_over(364, 365, 5, 366)
  expect CarryOver.of(0, 365, 5, none) == carry_over(0, 365, 5, none)

  expect CarryOver.of(0, 365, -1, 455) is none
  expect CarryOver.of(each(365, 366), 365, 5, 455) is none
  expect CarryOver.of(0, 365, 5, each(364, 365)) is none
}
