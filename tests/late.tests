// Worked examples of entering something after its carry-over has happened.
import expiring { Amount, CarryOver }
import ./samples { demand, portion }

const year_end = CarryOver { starts: 0, ends: 365, cap: 5, expires: 455 }

fn after_year_end(units: Int) -> Amount {
  Amount.of([portion(units, 0, 365)]).advance_to_under(366, [year_end]).0.remaining
}

fn after_four_bookings() -> Amount {
  bookings = [100, 200, 300, 360].map(at => demand(5, at))
  Amount.of([portion(25, 0, 365)]).subtract_under(bookings, 366, [year_end]).0.remaining
}

test "a grant that's posted late doesn't get round the cap" {
  late = after_year_end(23).plus(Amount.of([portion(2, 334, 365)]))
  expect late.advance_to_under(370, [year_end]) fails _
}

test "leave that's canceled late doesn't get round the cap" {
  late = after_four_bookings().plus(Amount.of([portion(5, 0, 365)]))
  expect late.spare_under(370, [], [year_end]) fails _
}

test "a demand that's entered late doesn't draw on carried units" {
  expect after_year_end(8).subtract_under([demand(3, 360)], 370, [year_end]) fails _
}
