// The rules of carry-overs, on generated plans.
import expiring { Amount, CarryOver, Demand, NotSettled, TooLate }
import json { Json }
import random
import ./against_model { affordable, expect_as_modeled, last_day }
import ./model
import ./samples { carry_over, demand, portion }

data Story { amount: Amount, demands: List<Demand>, plan: List<CarryOver>, now: Int }

// Windows are short and carry-overs are frequent, so that units often carry, and carry again.
fn stories(seed: u64) -> List<Story> {
  var rng = random.new(seed), all = List<Story>()
  for _ in 0..20 {
    parts = List.filled_by(rng.below(9), _ => {
      starts = rng.below(6)
      portion(rng.below(5), starts, expiry_after(starts, edit rng))
    })

    var plan = List<CarryOver>()
    for ends in 1..=last_day {
      carry = carry_over(rng.below(ends) / 2, ends, rng.below(6), expiry_after(ends, edit rng))
      if rng.below(2) == 0 { plan.insert(rng.below(plan.size + 1), carry) }
    }

    demands = List.filled_by(rng.below(6), _ => demand(rng.below(4), rng.below(last_day + 1)))
    all.push(Story { amount: Amount.of(parts), demands, plan, now: rng.below(last_day + 1) })
  }

  all
}

fn expiry_after(at: Int, edit rng: random.Rng) -> Int? {
  if rng.below(8) == 0 { none } else { at + 1 + rng.below(4) }
}

test "subtracting under carry-overs agrees with living through each day" (seed: u64) {
  for Story { amount, demands, plan, now } in stories(seed) {
    if plan.any(carry => demands.any(d => now < carry.ends <= d.at)) {
      expect amount.subtract_partly_under(demands, now, plan) fails NotSettled { .. }
    }

    settled = demands.filter(d => not plan.any(carry => now < carry.ends <= d.at))
    (outcome, shortfalls, reports) = amount.subtract_partly_under(settled, now, plan)
    due = plan.filter(carry => carry.ends <= now)
    (expected, expected_reports) = model.day_by_day(amount.portions, settled, due, last_day)

    expect_as_modeled(outcome, expected, now)
    expect reports == expected_reports
    expect shortfalls.size == expected.missing.count(missing => missing > 0)
    expect shortfalls.all(short => short.missing == expected.missing[short.demand])
  }
}

test "letting time pass under carry-overs agrees with living through each day" (seed: u64) {
  for Story { amount, plan, now, .. } in stories(seed) {
    (aged, reports) = amount.advance_to_under(now, plan)
    (expected, expected_reports) = model.day_by_day(amount.portions, [], plan, now)
    expect aged == Amount.of(expected.unused).advance_to(now)
    expect reports == expected_reports
  }
}

test "bringing an amount up to date in steps is the same as doing it in one" (seed: u64) {
  for Story { amount, demands, plan, now } in stories(seed) {
    (past, rest) = (demands.filter(d => d.at <= now), demands.filter(d => d.at > now))
    (first, _, _) = amount.subtract_partly_under(past, now, plan)
    (second, _, _) = first.remaining.subtract_partly_under(rest, last_day, plan)
    (both, _, _) = amount.subtract_partly_under(demands, last_day, plan)
    expect first.used.plus(second.used) == both.used
    expect first.lapsed.plus(second.lapsed) == both.lapsed
    expect second.remaining == both.remaining
  }
}

test "taking up to what's spare leaves nobody shorter, and any more does" (seed: u64) {
  for Story { amount, demands, plan, now } in stories(seed) {
    spare = amount.spare_despite_shortfalls_under(now, demands, plan)
    before = [0] + model.day_by_day(amount.portions, demands, plan, last_day).0.missing
    for units in 0..=spare + 3 {
      (after, _) = model.day_by_day(amount.portions, [demand(units, now)] + demands, plan, last_day)
      expect (every i, missing in after.missing { missing <= before[i] }) == (units <= spare)
    }

    if amount.subtract_partly_under(demands, last_day, plan).1.first() is some(first) {
      expect amount.spare_under(now, demands, plan) fails e and "{e}" == "{first}"
    } else {
      expect amount.spare_under(now, demands, plan) == spare
    }
  }
}

test "what remains once the spare is subtracted leaves no later demand shorter" (seed: u64) {
  for Story { amount, demands, plan, now } in stories(seed) {
    (past, planned) = (demands.filter(d => d.at < now), demands.filter(d => d.at >= now))
    taken = demand(amount.spare_despite_shortfalls_under(now, demands, plan), now)
    (first, _, _) = amount.subtract_partly_under(past, now, plan)
    (second, _) = first.remaining.subtract_under([taken], now, plan)
    (_, after, _) = second.remaining.subtract_partly_under(planned, last_day, plan)
    (_, before, _) = amount.subtract_partly_under(planned + past, last_day, plan)
    expect after == before.filter(short => short.at >= now)
  }
}

test "an empty list of carry-overs, or caps of zero, change no answer" (seed: u64) {
  is_empty = each(true, false)
  for Story { amount, demands, plan, now } in stories(seed) {
    idle: List<CarryOver> = if is_empty { [] } else { plan.map(c => CarryOver { ..c, cap: 0 }) }
    (outcome, shortfalls, _) = amount.subtract_partly_under(demands, last_day, idle)
    expect (outcome, shortfalls) == amount.subtract_partly(demands, last_day)
    expect amount.advance_to_under(now, idle).0 == amount.advance_to(now)
    expect amount.spare_despite_shortfalls_under(now, demands, idle)
      == amount.spare_despite_shortfalls(now, demands)
  }
}

test "a reminder agrees with trying every number of units" (seed: u64) {
  var rng = random.new(seed)
  for Story { amount, demands, plan, now } in stories(seed) {
    deadline = now - 1 + rng.below(8)
    known = affordable(amount, demands, plan)
    expect amount.reminder_under(now, deadline, known, plan)
      == model.reminder(amount.portions, known, plan, now, deadline, last_day)

    plain = affordable(amount, demands, [])
    expected = model.reminder(amount.portions, plain, [], now, deadline, last_day)
    expect amount.reminder(now, deadline, plain) == expected
    expect amount.reminder_under(now, deadline, plain, []) == expected
  }
}

test "booking what a reminder says saves what it said, and leaves nobody short" (seed: u64) {
  for Story { amount, demands, plan, now } in stories(seed) {
    (known, deadline) = (affordable(amount, demands, plan), last_day + 1)
    reminder = amount.reminder_under(now, deadline, known, plan)
    (past, planned) = (known.filter(d => d.at < now), known.filter(d => d.at >= now))
    (booked, _) = amount.subtract_under(past + [demand(reminder.to_take, now)], now, plan)
    (later, _) = booked.remaining.subtract_under(planned, deadline, plan)
    (ignored, _) = amount.subtract_under(known, deadline, plan)
    expect booked.lapsed.total() + later.lapsed.total() == ignored.lapsed.total() - reminder.saved
  }
}

data Account is Json { balance: Amount }

fn saved_and_read(balance: Amount) -> Amount {
  json.decode<Account>(json.encode(Account { balance })).balance
}

// Each step takes a few of another story's portions and demands, so some come late and some don't.
test "an update is refused just when it's too late, and otherwise answers as if afresh" (
  seed: u64,
) {
  var rng = random.new(seed)
  for Story { amount: first, plan, .. } in stories(seed)[..4] {
    var amount = first, applied = List<Int>(), moved = Map<Int, Int>()
    for other in stories(seed +% 1).sorted_by(story => story.now) {
      (added, now) = (Amount.of(other.amount.portions.filter(_ => rng.below(4) == 0)), other.now)
      sum = if rng.below(2) == 0 { amount.plus(added) } else { added.plus(amount) }
      demands = other.demands.filter(d => d.at <= now and rng.below(3) == 0)
      (fresh, times) = (Amount.of(sum.portions), demands.map(d => d.at))

      today = rng.below(last_day + 1)
      if model.too_late_for(sum.portions, times + [today], plan, applied) is some(ends) {
        expect sum.spare_despite_shortfalls_under(today, demands, plan) fails TooLate(late)
          and late.ends == ends
      } else {
        expect sum.spare_despite_shortfalls_under(today, demands, plan)
          == fresh.spare_despite_shortfalls_under(today, demands, plan)
      }

      if model.too_late_for(sum.portions, times, plan, applied) is some(ends) {
        expect sum.subtract_partly_under(demands, now, plan) fails TooLate(late)
          and late.ends == ends
        amount = amount.subtract_partly(demands, now).0.remaining
        continue
      }

      (outcome, shortfalls, reports) = sum.subtract_partly_under(demands, now, plan)
      expect (outcome, shortfalls, reports) == fresh.subtract_partly_under(demands, now, plan)
      for report in reports { moved.get_or_insert(report.ends, 0) += report.carried }
      applied.extend(plan.map(carry => carry.ends).filter(ends => ends <= now))
      amount = saved_and_read(outcome.remaining)
    }

    expect plan.all(carry => (moved.get(carry.ends) else 0) <= carry.cap)
  }
}
