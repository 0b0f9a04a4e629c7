// Worked examples of reminders.
import expiring { Amount, Reminder, SameEnd, Shortfall }
import ./samples { carry_over, demand, one_year, portion, two_years, year_end }

fn told(to_take: Int, saved: Int) -> Reminder { Reminder { to_take, saved } }

test "in a plain year, a reminder is for what no known demand uses" {
  (amount, known) = (one_year(25), [demand(17, 200), demand(3, 350)])
  expect amount.reminder(300, 365, known) == told(5, 5)
  expect amount.reminder(300, 364, known) == told(0, 0)
}

test "a reminder is only for what won't carry past its deadline" {
  (amount, summer) = (two_years(), demand(17, 200))
  expect amount.spare_under(300, [summer], [year_end]) == 8
  expect amount.reminder_under(300, 365, [summer], [year_end]) == told(3, 3)
  expect amount.reminder_under(300, 455, [summer], [year_end]) == told(8, 8)
  expect amount.reminder_under(300, 455, [summer, demand(2, 380)], [year_end]) == told(6, 6)
}

test "taking units today can save others that haven't started" {
  amount = Amount.of([portion(4, 0, 10), portion(6, 5, 12)])
  expect amount.reminder(2, 12, [demand(7, 6)]) == told(3, 3)
}

test "units that have lapsed, start too late or never expire aren't saved" {
  amount = Amount.of([portion(3, 0, 5), portion(4, 0, 20), portion(6, 12, 20), portion(9, 0, none)])
  expect amount.reminder(10, 20, []) == told(4, 4)
  expect amount.reminder(10, each(10, 9, 5), []) == told(0, 0)
}

test "a reminder takes more than it saves if units that would carry are drawn first" {
  amount = Amount.of([portion(5, 0, 365), portion(3, 300, 370)])
  expect amount.reminder_under(340, 370, [], [year_end]) == told(8, 3)
}

test "a reminder may spend many units that would keep, to save one" {
  amount = Amount.of([portion(25, 0, 365), portion(1, 300, 370)])
  plan = [carry_over(0, 365, 25, none)]
  expect amount.reminder_under(340, 370, [], plan) == told(26, 1)
  expect amount.reminder_under(365, 370, [], plan) == told(1, 1)
}

test "a reminder is refused for the same end, and then for a shortfall, whatever its deadline" {
  (amount, known) = (one_year(25), [demand(26, 350)])
  deadline = each(365, 320, 300, 0)
  expect amount.reminder(300, deadline, known) fails Shortfall { demand: 0, at: 350, missing: 1 }
  expect amount.reminder_under(300, deadline, known, [year_end]) fails Shortfall { missing: 1, .. }

  clash = [year_end, carry_over(100, 365, 5, 455)]
  expect amount.reminder_under(300, deadline, known, clash) fails SameEnd { ends: 365 }
}

test "a reminder doesn't save a unit by leaving a known demand short" {
  (amount, plan) = (Amount.of([portion(1, 0, 10), portion(1, 0, 20)]), [carry_over(0, 10, 1, 30)])
  expect amount.reminder_under(5, 20, [], plan) == told(2, 1)
  expect amount.reminder_under(5, 20, [demand(1, 25)], plan) == told(0, 0)

  // What can be saved at nobody's cost still is.
  more = amount.plus(Amount.of([portion(2, 0, 8)]))
  expect more.reminder_under(5, 20, [demand(1, 25)], plan) == told(2, 2)
}

test "the largest numbers and the furthest times don't overflow in a reminder" {
  (least, most) = (Int.min_value(), Int.max_value())
  amount = Amount.of([portion(most, least, most)])
  expect amount.reminder(least, most, []) == told(most, most)
  expect amount.reminder(most, least, []) == told(0, 0)
  expect amount.reminder_under(0, most, [], [carry_over(least, most, 1, none)])
    == told(most - 1, most - 1)
  expect Amount.empty().reminder(least, most, []) == told(0, 0)
}
