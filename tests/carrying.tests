// Worked examples of carry-overs.
import expiring { Amount, CarryOver, Draw, NotSettled, SameEnd, Shortfall, TooLate }
import ./samples {
  carry_over, demand, next_year_end, one_year, portion, report, two_years, year_end,
}

test "a carry-over can be made from unchecked numbers" {
  expect CarryOver.of(0, 365, 5, 455) == year_end
  expect CarryOver.of(0, 365, 0, 455) == carry_over(0, 365, 0, 455)
  expect CarryOver.of(364, 365, 5, 366) == carry_over(364, 365, 5, 366)
  expect CarryOver.of(0, 365, 5, none) == carry_over(0, 365, 5, none)

  expect CarryOver.of(0, 365, -1, 455) is none
  expect CarryOver.of(each(365, 366), 365, 5, 455) is none
  expect CarryOver.of(0, 365, 5, each(364, 365)) is none
}

test "at a year's end, unused days carry over before that day's demand is served" {
  demands = [demand(17, 200), demand(2, 365)]
  (outcome, reports) = two_years().subtract_under(demands, 400, [year_end])
  expect outcome.used.portions == [portion(17, 0, 365), portion(2, 0, 455)]
  expect outcome.lapsed.portions == [portion(3, 0, 365)]
  expect outcome.remaining.portions == [portion(3, 0, 455), portion(25, 365, 730)]
  expect reports == [report(365, 5, 3)]
  expect outcome.draws == [
    Draw { demand: 0, at: 200, portion: portion(17, 0, 365) },
    Draw { demand: 1, at: 365, portion: portion(2, 0, 455) },
  ]

  (later, _) = two_years().subtract_under(demands, 455, [year_end])
  expect later.lapsed.portions == [portion(3, 0, 365), portion(3, 0, 455)]
  expect later.remaining.portions == [portion(25, 365, 730)]
}

test "letting time pass carries over at the period's end, and only once" {
  amount = Amount.of([portion(8, 0, 365), portion(25, 365, 730)])
  (before, none_yet) = amount.advance_to_under(364, [year_end])
  expect before.remaining == amount and before.lapsed == Amount.empty()
  expect none_yet.is_empty()

  (aged, reports) = amount.advance_to_under(365, [year_end])
  expect aged.lapsed.portions == [portion(3, 0, 365)]
  expect aged.remaining.portions == [portion(5, 0, 455), portion(25, 365, 730)]
  expect reports == [report(365, 5, 3)]

  (again, repeated) = aged.remaining.advance_to_under(365, [year_end])
  expect again.remaining == aged.remaining and again.lapsed == Amount.empty()
  expect repeated == [report(365, 0, 0)]
}

test "a carry-over whose end misses the expiry by one carries nothing, and reports nothing lost" {
  (aged, reports) = one_year(25).advance_to_under(366, [carry_over(0, 364, 5, 455)])
  expect aged.lapsed == one_year(25) and aged.remaining == Amount.empty()
  expect reports == [report(364, 0, 0)]
}

test "several portions share one cap, and those that started last carry first" {
  amount =
    Amount.of([portion(4, 0, 30), portion(3, 10, 30), portion(3, 20, 30), portion(2, 10, 29)])
  (aged, reports) = amount.advance_to_under(30, [carry_over(10, 30, 4, none)])
  expect aged.remaining.portions == [portion(1, 10, none), portion(3, 20, none)]
  expect aged.lapsed.portions == [portion(2, 10, 29), portion(4, 0, 30), portion(2, 10, 30)]
  expect reports == [report(30, 4, 2)]
}

test "minutes roll over again only under a period that reaches back to their start" {
  minutes = Amount.of([portion(100, 0, 30), portion(100, 30, 60)])
  (calls, first) = ([demand(60, 10), demand(10, 40)], carry_over(0, 30, 500, 60))

  (once, reports) = minutes.subtract_under(calls, 60, [carry_over(30, 60, 500, 90), first])
  expect once.used.portions == [portion(60, 0, 30), portion(10, 0, 60)]
  expect once.lapsed.portions == [portion(30, 0, 60)]
  expect once.remaining.portions == [portion(100, 30, 90)]
  expect reports == [report(30, 40, 0), report(60, 100, 0)]

  (twice, more) = minutes.subtract_under(calls, 60, [carry_over(0, 60, 500, 90), first])
  expect twice.used == once.used
  expect twice.lapsed == Amount.empty()
  expect twice.remaining.portions == [portion(30, 0, 90), portion(100, 30, 90)]
  expect more == [report(30, 40, 0), report(60, 130, 0)]
}

test "a demand draws on what expires soonest, even if that would have carried" {
  amount = Amount.of([portion(1, 0, 10), portion(1, 0, 20)])
  (demands, plan) = ([demand(1, 5), demand(1, 25)], [carry_over(0, 10, 1, 30)])
  (outcome, shortfalls, reports) = amount.subtract_partly_under(demands, 25, plan)
  expect outcome.used.portions == [portion(1, 0, 10)]
  expect outcome.lapsed.portions == [portion(1, 0, 20)]
  expect outcome.remaining == Amount.empty()
  expect reports == [report(10, 0, 0)]
  expect shortfalls == [Shortfall { demand: 1, at: 25, missing: 1 }]
  expect amount.subtract_under(demands, 25, plan) fails Shortfall { demand: 1, at: 25, missing: 1 }
}

test "carried units join a portion that has their new window" {
  amount = Amount.of([portion(2, 0, 365), portion(3, 0, 455)])
  (outcome, _) = amount.subtract_under([demand(4, 400)], 400, [year_end])
  expect outcome.draws == [Draw { demand: 0, at: 400, portion: portion(4, 0, 455) }]
}

test "a demand isn't subtracted until the carry-overs before it are settled" {
  late = [demand(1, 10), demand(each(0, 1), each(365, 366))]
  expect two_years().subtract_under(late, 300, [year_end]) fails NotSettled { ends: 365 }
  expect two_years().subtract_partly_under(late, 300, [year_end]) fails NotSettled { ends: 365 }

  (outcome, reports) = two_years().subtract_under([demand(1, 364)], 300, [year_end])
  expect outcome.remaining.portions == [portion(24, 0, 365), portion(25, 365, 730)]
  expect reports.is_empty()
}

test "the same end is reported first, and a shortfall last" {
  (demands, clash) = ([demand(99, 10), demand(1, 365)], [year_end, carry_over(100, 365, 5, 455)])
  expect two_years().advance_to_under(300, clash) fails SameEnd { ends: 365 }
  expect two_years().spare_under(300, demands, clash) fails SameEnd { ends: 365 }
  expect two_years().spare_despite_shortfalls_under(300, demands, clash) fails SameEnd { ends: 365 }
  expect two_years().subtract_partly_under(demands, 300, clash) fails SameEnd { ends: 365 }
  expect two_years().subtract_under(demands, 300, clash) fails SameEnd { ends: 365 }
  expect two_years().subtract_under(demands, 300, [year_end]) fails NotSettled { ends: 365 }
  expect two_years().subtract_under(demands, 365, [year_end]) fails Shortfall { missing: 74, .. }

  expect "{SameEnd { ends: 365 }}" == "two carry-overs end at time 365"
  expect "{NotSettled { ends: 365 }}"
    == "a demand is at or after time 365, and what carries over then isn't settled yet"
}

test "a caller can tell the refusals apart, and is told the earliest end that's at fault" {
  (plan, expected): (List<CarryOver>, Text) = each(
    ([next_year_end, year_end, next_year_end, year_end], "same end 365"),
    ([next_year_end, year_end, carry_over(0, 300, 5, 365)], "not settled 365"),
    ([], "short 1"),
  )

  expect two_years().subtract_under([demand(1, 800)], 300, plan) fails e
    and expected == match e {
      SameEnd(same) => "same end {same.ends}"
      TooLate(late) => "too late {late.ends}"
      NotSettled(early) => "not settled {early.ends}"
      Shortfall(short) => "short {short.missing}"
    }
}

test "what's spare allows for the days that a later demand needs to carry" {
  (amount, trip) = (Amount.of([portion(10, 0, 365), portion(2, 365, 730)]), demand(6, 380))
  expect amount.spare_under(300, [trip], [year_end]) == 6
  expect amount.subtract_under([demand(6, 300), trip], 380, [year_end]) succeeds
  expect amount.subtract_under([demand(7, 300), trip], 380, [year_end]) fails Shortfall {
    demand: 1,
    at: 380,
    missing: 1,
  }

  expect amount.spare(300, [trip]) fails Shortfall { missing: 4, .. }
  expect amount.spare_under(300, [trip], []) fails Shortfall { missing: 4, .. }
}

test "a demand that's short even with all that can carry is reported, or left no shorter" {
  (amount, trip) = (Amount.of([portion(10, 0, 365), portion(2, 365, 730)]), demand(8, 380))
  expect amount.spare_under(300, [trip], [year_end]) fails Shortfall { missing: 1, .. }
  expect amount.spare_despite_shortfalls_under(300, [trip], [year_end]) == 5
}

test "a unit that will lapse isn't spare if one that has to carry would be drawn first" {
  amount = Amount.of([portion(1, 0, 10), portion(1, 0, 20)])
  expect amount.spare_under(5, [demand(1, 25)], [carry_over(0, 10, 1, 30)]) == 0
}

test "what's spare counts a carry-over that's past" {
  expect two_years().spare_under(each(365, 400), [demand(22, 100)], [year_end]) == 28
}

test "the largest numbers and the furthest times don't overflow under carry-overs" {
  (least, most) = (Int.min_value(), Int.max_value())
  amount = Amount.of([portion(most, least, least + 1)])
  plan = [carry_over(least, most, most, none), carry_over(least, least + 1, most, most)]
  (aged, reports) = amount.advance_to_under(most, plan)
  expect aged.remaining.portions == [portion(most, least, none)]
  expect reports == [report(least + 1, most, 0), report(most, most, 0)]
  expect amount.spare_under(most, [], plan) == most
  expect amount.spare_under(least, [demand(1, most)], plan) == most - 1
  expect amount.spare_despite_shortfalls_under(0, [demand(most, 1), demand(most, 2)], plan) == 0
}
