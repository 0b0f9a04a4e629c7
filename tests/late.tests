// Worked examples of entering something after its carry-over has happened.
import expiring { Amount, NotSettled, SameEnd, TooLate }
import ./samples {
  after_four_bookings, after_year_end, carried_five, carry_over, december_grant, demand, emptied,
  four_bookings, next_year_end, one_year, portion, report, two_years, year_end,
}

test "a grant that's posted late doesn't get round the cap" {
  (late, plan) = (after_year_end(23).plus(december_grant()), [year_end])
  expect late.advance_to_under(370, plan) fails TooLate { ends: 365 }
  expect late.subtract_under([], 370, plan) fails TooLate { ends: 365 }
  expect late.subtract_partly_under([], 370, plan) fails TooLate { ends: 365 }
  expect late.spare_under(370, [], plan) fails TooLate { ends: 365 }
  expect late.spare_despite_shortfalls_under(370, [], plan) fails TooLate { ends: 365 }
  expect late.reminder_under(370, 455, [], plan) fails TooLate { ends: 365 }

  in_time = one_year(23).plus(december_grant())
  (aged, reports) = in_time.advance_to_under(370, plan)
  expect aged.remaining.portions == [portion(3, 0, 455), portion(2, 334, 455)]
  expect reports == [report(365, 5, 20)]
}

test "leave that's canceled late doesn't get round the cap" {
  expect emptied() == Amount.empty()

  (left, canceled) = (each(after_four_bookings(), emptied()), one_year(5))
  late = each(left.plus(canceled), canceled.plus(left))
  expect late.spare_under(370, [], [year_end]) fails TooLate { ends: 365 }
}

test "a demand that's entered late doesn't draw on carried units" {
  (five, plan, late) = (carried_five(), [year_end], each(demand(3, 360), demand(0, 364)))
  expect five.subtract_under([late], 370, plan) fails TooLate { ends: 365 }
  expect five.subtract_partly_under([demand(1, 370), late], 370, plan) fails TooLate { ends: 365 }

  (outcome, reports) = five.subtract_under([demand(3, 365)], 370, plan)
  expect outcome.remaining.portions == [portion(2, 0, 455)]
  expect reports == [report(365, 0, 0)]
}

test "a question is too late if today or a known demand is" {
  (five, plan) = (carried_five(), [year_end])
  (today, known) = each((364, demand(0, 370)), (370, demand(3, 360)))
  expect five.spare_under(364, [], plan) fails TooLate { ends: 365 }
  expect five.spare_under(today, [known], plan) fails TooLate { ends: 365 }
  expect five.spare_despite_shortfalls_under(today, [known], plan) fails TooLate { ends: 365 }
  expect five.reminder_under(today, 455, [known], plan) fails TooLate { ends: 365 }
  expect five.spare_under(365, [demand(3, 365)], plan) == 2
}

test "units that a past carry-over doesn't concern aren't too late" {
  more = carried_five().plus(Amount.of([portion(25, 365, 730), portion(2, 334, 360)]))
  (aged, reports) = more.advance_to_under(370, [year_end])
  expect aged.lapsed.portions == [portion(2, 334, 360)]
  expect aged.remaining.total() == 30
  expect reports == [report(365, 0, 0)]

  older = carried_five().plus(Amount.of([portion(2, -1, 365)]))
  expect older.advance_to_under(370, [year_end]).0.remaining == carried_five()
}

test "nothing is too late for a carry-over that isn't in the list" {
  expect carried_five().subtract([demand(3, 360)], 370).remaining.total() == 2
  expect carried_five().subtract_under([demand(3, 360)], 370, []).0.remaining.total() == 2
}

test "an amount that's made from portions or shifted has been through none, and is still equal" {
  fresh = each(Amount.of([portion(5, 0, 455)]), carried_five().shifted(0))
  expect fresh == carried_five()
  expect fresh.plus(december_grant()).advance_to_under(370, [year_end]).0.remaining.total() == 7
}

test "a carry-over is past even if it carried nothing, or only a later one was applied" {
  (aged, _) = Amount.empty().advance_to_under(730, [each(year_end, next_year_end)])
  late = aged.remaining.plus(december_grant())
  expect late.advance_to_under(each(0, 730), [year_end]) fails TooLate { ends: 365 }
}

test "time passing with no carry-over, or an earlier now, changes no amount's past" {
  five = carried_five()
  expect five.carried_through() == 365
  expect five.advance_to(999).remaining.carried_through() == 365
  expect five.advance_to_under(999, []).0.remaining.carried_through() == 365
  expect five.advance_to_under(300, [carry_over(0, 200, 1, 300)]).0.remaining.carried_through()
    == 365

  (aged, reports) = five.advance_to_under(300, [year_end])
  expect aged.remaining.carried_through() == 365 and reports.is_empty()
}

test "what's used or lapsed has been through no carry-over" {
  (outcome, _) = one_year(9).subtract_under([demand(1, 9)], 366, [year_end])
  expect outcome.used.carried_through() is none and outcome.lapsed.carried_through() is none
}

test "used units carry afresh by themselves, and canceling starts again from before the end" {
  (outcome, _) = one_year(25).subtract_under(four_bookings(), 366, [year_end])
  expect outcome.used.advance_to_under(370, [year_end]).1 == [report(365, 5, 15)]

  sum = outcome.used.plus(outcome.remaining)
  expect sum.advance_to_under(370, [year_end]) fails TooLate { ends: 365 }

  (again, reports) = one_year(25).subtract_under(four_bookings()[..2], 370, [year_end])
  expect again.used.total() == 10 and again.lapsed.total() == 10
  expect again.remaining.portions == [portion(5, 0, 455)]
  expect reports == [report(365, 5, 10)]
}

test "a past carry-over that ends after now isn't settled, unless something is too late for it" {
  (five, plan, later) = (carried_five(), [year_end], demand(1, 400))
  expect five.portions == [portion(5, 0, 455)]
  expect five.subtract_under([later], 300, plan) fails NotSettled { ends: 365 }
  expect five.subtract_under([later, demand(1, 360)], 300, plan) fails TooLate { ends: 365 }

  (outcome, reports) = five.subtract_under([later], 365, plan)
  expect outcome.remaining.portions == [portion(4, 0, 455)]
  expect reports == [report(365, 0, 0)]
}

test "too late comes after the same end, and before not settled and a shortfall" {
  (five, demands) = (carried_five(), [demand(9, 360), demand(1, 730)])
  (plan, clash) = ([year_end, next_year_end], [year_end, carry_over(100, 365, 5, 455)])
  expect five.subtract_under(demands, 370, clash) fails SameEnd { ends: 365 }
  expect five.subtract_under(demands, 370, plan) fails TooLate { ends: 365 }
  expect five.subtract_under(demands[1..], 370, plan) fails NotSettled { ends: 730 }
  expect five.spare_under(370, demands, plan) fails TooLate { ends: 365 }

  expect "{TooLate { ends: 365 }}"
    == "it's too late for units or demands from before the carry-over at time 365"
}

test "the refusal names the earliest end that it's too late for" {
  plan = [next_year_end, year_end]
  left = two_years().advance_to_under(730, plan).0.remaining
  expect left.portions == [portion(5, 365, 820)]
  expect left.subtract_under([demand(1, 360)], 730, plan) fails TooLate { ends: 365 }
  expect left.subtract_under([demand(1, 400)], 730, plan) fails TooLate { ends: 730 }

  // The sum has the later past, and its units are too late for an earlier end than the demand is.
  sum = carried_five().plus(left).plus(december_grant())
  expect sum.carried_through() == 730
  expect sum.subtract_under([demand(1, 400)], 730, plan) fails TooLate { ends: 365 }
}
