// A year of one person's leave. Times are day numbers, and a window doesn't include its expiry.
import expiring { Amount, CarryOver, Demand, Portion, Time }
import time { Date, DayNumber }

fn day(text: Str) -> Time {
  (Date.parse(text) else panic("{text} isn't a date")).day_number()
}

fn date(at: Time) -> Date { Date.from_day_number(DayNumber(at)) }

fn describe(part: Portion) -> Text {
  days = part.units.with_noun("day", "days")
  if part.expires is some(end) { "{days} good through {date(end - 1)}" } else { "{days} to keep" }
}

fn show(title: Str, amount: Amount) {
  Console.print("{title}: {amount.portions.map(describe).join(", ")}")
}

fn main() {
  carried_over =
    Amount.of([Portion { units: 5, starts: day("2027-01-01"), expires: day("2027-04-01") }])

  granted = Amount.of([
    Portion { units: 20, starts: day("2027-01-01"), expires: day("2028-01-01") },
    Portion { units: 2, starts: day("2027-09-01"), expires: none },
  ])

  // Subtract what has happened, and keep what's only booked in a list.
  today = day("2027-05-03")
  taken = [Demand { units: 3, at: day("2027-02-15") }, Demand { units: 4, at: day("2027-04-06") }]
  booked = [Demand { units: 8, at: day("2027-08-02") }, Demand { units: 5, at: day("2027-12-20") }]

  outcome = carried_over.plus(granted).subtract(taken, today)
  show("Used", outcome.used)
  show("Lapsed", outcome.lapsed)
  show("Remaining", outcome.remaining)

  leave = outcome.remaining
  spare = leave.spare(today, booked)
  Console.print("Free to take on {date(today)}: {spare} of {leave.usable_at(today)} usable days")

  too_long = Demand { units: spare + 1, at: today }
  _ = leave.subtract(booked + [too_long], today) catch short {
    Console.print("Taking {too_long.units} would leave {date(short.at)} short by {short.missing}")
  }

  offer = Amount.of([Portion { units: 25, starts: today, expires: day("2027-10-01") }])
  Console.print("An offer to swap it all for {describe(offer.portions[0])}:")
  Console.print("  {offer.compare(leave, today)}")
  for demand in offer.find_gap(leave, today) else [] {
    Console.print("  it wouldn't cover {demand.units} days on {date(demand.at)}")
  }

  show_year_end(leave, today, booked)
}

// Up to five unused days carry into the next year, until April.
fn show_year_end(leave: Amount, today: Time, booked: [Demand]) {
  new_year = day("2028-01-01")
  plan = [
    CarryOver { starts: day("2027-01-01"), ends: new_year, cap: 5, expires: day("2028-04-01") },
  ]

  trip = Demand { units: 4, at: day("2028-01-10") }
  spare = leave.spare_under(today, booked + [trip], plan)
  Console.print("Free to take if {trip.units} days are needed on {date(trip.at)}: {spare}")

  last_call = day("2027-12-01")
  reminder = leave.reminder_under(last_call, new_year, [booked[0], trip], plan)
  Console.print("Reminder on {date(last_call)}, if December's trip is called off:")
  Console.print("  Take {reminder.to_take} days today, or lose {reminder.saved} at New Year")

  Console.print("After January's trip, if that's ignored:")
  (outcome, reports) = leave.subtract_under([booked[0], trip], trip.at, plan)
  for report in reports {
    Console.print("  On {date(report.ends)}: {report.carried} days carried, {report.lost} lost")
  }

  show("  Used", outcome.used)
  show("  Lapsed", outcome.lapsed)
  show("  Remaining", outcome.remaining)
}
