// Laws about several calls. This file is only here for its proofs, and users can't import it.
import json { Json }
import ./expiring { Amount, CarryOver, CarryReport, Demand, Outcome, Portion, Time, TooLate, Units }
import ./proofs/lapses
import ./proofs/ledger_facts
import ./proofs/pasts
import ./proofs/remainders
import ./proofs/spare_search
import ./proofs/steps
import ./proofs/windows { same_windows_same_list }
import ./terms/carry_rules { is_past }
import ./terms/rules { end_of_time, missed_by }

// Splitting a portion in two gives the very same amount, so no call can tell the difference.
pub fn splitting_changes_nothing(parts: [Portion], place: Size, units: Int) -> Bool {
  require place < parts.size, 0 <= units <= parts[place].units

  claim if succeeds { result }
  claim fails == (parts.sum(part => part.units) > Int.max_value())

  var split = copy parts
  split[place].units -= units
  split.push(Portion { ..parts[place], units })

  (before, after) = (Amount.of(parts), Amount.of(split))
  proof same_windows_same_list(before.portions, after.portions)
  before == after
}

// What an amount is saved as is read back as that same amount, with the same past.
pub fn saving_changes_nothing(amount: Amount) -> Bool {
  claim result

  restored = Amount.from_stand_in(amount.stand_in()) else return false
  restored == amount and restored.carried_through() == amount.carried_through()
}

data Account is Json { balance: Amount, planned: List<Demand> }

// A caller's record reads back from its JSON as it was.
pub fn json_reads_back(balance: Amount, planned: [Demand]) -> Bool {
  claim result

  account = Account { balance, planned }
  json.try_decode<Account>(json.encode(account)) == account
}

// One of each value that a call returns or fails with, apart from those that hold amounts.
pub data Answers is Json {
  draw: expiring.Draw,
  report: CarryReport,
  reminder: expiring.Reminder,
  comparison: expiring.Comparison,
  shortfall: expiring.Shortfall,
  same_end: expiring.SameEnd,
  too_late: expiring.TooLate,
  not_settled: expiring.NotSettled,
  too_many_units: expiring.TooManyUnits,
  time_out_of_range: expiring.TimeOutOfRange,
}

// Whatever a caller is told can go in their own record, and reads back as it was.
pub fn answers_read_back(answers: Answers) -> Bool {
  claim result

  json.try_decode<Answers>(json.encode(answers)) == answers
}

// Whoever swaps an amount for one that covers it is never refused what they could have had.
pub fn swapping_costs_nothing(ours: Amount, theirs: Amount, now: Time, demands: [Demand]) -> Bool {
  claim result

  if not ours.covers(theirs, now) or demands.any(demand => demand.at < now) { return true }
  _ = theirs.subtract(demands, now) catch _ { return true }
  _ = ours.subtract(demands, now) catch _ { return false }
  true
}

// Whoever takes no more than is spare can still have all that they planned, from what remains.
pub fn taking_the_spare_costs_nothing(
  amount: Amount,
  past: [Demand],
  taken: Demand,
  planned: [Demand],
) -> Bool {
  require past.all(demand => demand.at <= taken.at), planned.all(demand => demand.at >= taken.at)
  require past.size + planned.size < Size.max_items()

  claim succeeds and result

  today = taken.at
  spare = amount.spare(today, past + planned) catch _ { return true }
  if taken.units > spare { return true }

  proof remainders.all_are_met(amount.portions, past, taken, planned)
  remaining = amount.subtract(past + [taken], today).remaining
  proof remainders.later_are_met(
    amount.portions,
    past + [taken],
    remaining.portions,
    planned,
    today,
  )
  _ = remaining.subtract(planned, today)
  true
}

// Under the same carry-overs, two steps use, lose and leave the same units as one, and each of the
// later demands is just as short.
pub fn steps_change_nothing(
  amount: Amount,
  plan: [CarryOver],
  past: [Demand],
  midway: Time,
  later: [Demand],
  now: Time,
) -> ProofOnly<Bool> {
  require past.all(demand => demand.at <= midway), later.all(demand => midway <= demand.at <= now)
  require midway <= now, past.size + later.size <= Size.max_items()

  // Only what the amount had been through beforehand can make either step too late.
  claim fails == (carry_rules.shares_an_end(plan) or amount.is_too_late(past + later, plan))
  claim if succeeds { result }

  (first, _, _) = amount.subtract_partly_under(past, midway, plan)
  spec step = steps.Step {
    parts: amount.portions,
    plan,
    past,
    now: midway,
    lapsed: first.lapsed.portions,
    rest: first.remaining.portions,
  }

  proof pasts.leaves_none_late(
    amount.portions,
    past,
    plan,
    midway,
    step.lapsed,
    step.rest,
    amount.carried_through(),
    first.remaining.carried_through(),
  )
  (second, shorts, _) = first.remaining.subtract_partly_under(later, now, plan)
  (both, all_shorts, _) = amount.subtract_partly_under(past + later, now, plan)
  (used, lapsed) = (first.used.plus(second.used), first.lapsed.plus(second.lapsed))

  proof {
    step.same_units(later, now)
    steps.sides(first.lapsed.portions, [], now)
    steps.sides(second.lapsed.portions, second.remaining.portions, now)
    steps.sides(both.lapsed.portions, both.remaining.portions, now)
    same_windows_same_list(used.portions, both.used.portions)
    same_windows_same_list(lapsed.portions, both.lapsed.portions)
    same_windows_same_list(second.remaining.portions, both.remaining.portions)
    prove every i in 0..later.size {
      missed_by(shorts, i) == missed_by(all_shorts, past.size + i)
    } by {
      step.same_shortfall(later, i)
    }
  }

  proof_only(
    used == both.used
      and lapsed == both.lapsed
      and second.remaining == both.remaining
      and every i in 0..later.size { missed_by(shorts, i) == missed_by(all_shorts, past.size + i) }
  )
}

// Whoever takes what a reminder says can still have all that they planned, and loses exactly as
// many fewer units as it said. Taking any fewer loses more.
pub fn reminders_come_true(
  amount: Amount,
  plan: [CarryOver],
  known: [Demand],
  fewer: Demand,
  deadline: Time,
) -> Bool {
  require known.size < Size.max_items()

  claim succeeds and result

  reminder = amount.reminder_under(fewer.at, deadline, known, plan) catch _ { return true }
  lost = lost_by(amount, known + [Demand { units: reminder.to_take, at: fewer.at }], plan, deadline)
  if lost_by(amount, known, plan, deadline) - lost != reminder.saved { return false }
  if fewer.units >= reminder.to_take { return true }

  spare = amount.spare_under(fewer.at, known, plan)
  proof spare_search.spare_is_met(amount.portions, known, plan, spare, fewer)
  lost_by(amount, known + [fewer], plan, deadline) > lost
}

// Subtracts the demands once everything has happened, and counts what lapsed by the deadline.
fn lost_by(amount: Amount, demands: [Demand], plan: [CarryOver], deadline: Time) -> Units {
  claim fails
    == (carry_rules.shares_an_end(plan)
      or amount.is_too_late(demands, plan)
      or carry_rules.is_any_short(amount.portions, demands, plan))
  claim if succeeds {
    result == carry_rules.lapsing(amount.portions, demands, plan, deadline)
  }

  (outcome, _) = amount.subtract_under(demands, Int.max_value(), plan)
  prove carry_rules.due(plan, Int.max_value()) == plan
  proof lapses.counted_from_lapsed(
    outcome.lapsed.portions,
    outcome.remaining.portions,
    carry_rules.last_ledger(amount.portions, demands, plan),
    deadline,
  )
  outcome.lapsed.advance_to(deadline).lapsed.total()
}

// Adds some units, and then subtracts some demands. Any of it may be entered late.
pub data Update { added: Amount, demands: List<Demand>, now: Time }

// Returns the outcome, and how many units one of the plan's carry-overs moved. It's none if the
// update is refused.
fn Update.apply_to(self, amount: Amount, plan: [CarryOver], carry: CarryOver) -> (Outcome, Units)? {
  proved require plan.has(carry)

  claim if result is some((outcome, moved)) {
    moved <= carry.cap and (moved == 0 or is_past(carry.ends, outcome.remaining.carried_through()))
  }

  claim if result is some((outcome, moved)) and is_past(carry.ends, amount.carried_through()) {
    moved == 0
      and is_past(carry.ends, outcome.remaining.carried_through())
      and every draw in outcome.draws { draw.at >= carry.ends }
  }

  sum = amount.plus(@added) catch _ { return none }
  (outcome, _, reports) = sum.subtract_partly_under(@demands, @now, plan) catch _ { return none }
  spec applied = carry_rules.due(plan, @now)
  proof ledger_facts.ends_differ(plan)
  proof pasts.past_moves_nothing(
    sum.portions,
    @demands,
    applied,
    sum.carried_through(),
    end_of_time(),
  )
  (outcome, reports.first_where(report => report.ends == carry.ends)?.carried else 0)
}

// However often an amount is updated, a carry-over moves no more than its cap in all.
pub fn cap_holds_in_all(
  start: Amount,
  plan: [CarryOver],
  carry: CarryOver,
  updates: [Update],
) -> Bool {
  require plan.has(carry)

  claim result

  var amount = start, room = Int(carry.cap)
  for update in updates {
    invariant room == carry.cap or (room >= 0 and is_past(carry.ends, amount.carried_through()))

    (outcome, moved) = update.apply_to(amount, plan, carry) else continue
    room -= moved
    if room < 0 { return false }
    amount = outcome.remaining
  }

  true
}

// Once a carry-over has moved any units, no demand from before its end is served again.
pub fn carried_units_are_safe(
  start: Amount,
  plan: [CarryOver],
  carry: CarryOver,
  updates: [Update],
) -> Bool {
  require plan.has(carry)

  claim result

  var amount = start, has_carried = false
  for update in updates {
    invariant if has_carried { is_past(carry.ends, amount.carried_through()) }

    (outcome, moved) = update.apply_to(amount, plan, carry) else continue
    if has_carried and outcome.draws.any(draw => draw.at < carry.ends) { return false }
    if moved > 0 { has_carried = true }
    amount = outcome.remaining
  }

  true
}

// Whoever enters everything before its time has passed is never refused as too late.
pub fn in_time_is_never_too_late(plan: [CarryOver], updates: [Update]) -> Bool {
  claim result

  var amount = Amount.empty(), clock = Int.min_value()
  for update in updates {
    invariant every part in amount.portions { not rules.is_over(part, clock) }
    invariant not (amount.carried_through() is some(last) and last > clock)

    if not update.is_in_time(clock) { continue }
    sum = amount.plus(update.added) catch _ { continue }
    prove every part in sum.portions { not rules.is_over(part, clock) } by {
      prove rules.in_window(sum.portions, part) > 0
    }

    _ = sum.spare_despite_shortfalls_under(update.now, update.demands, plan) catch e {
      if e is TooLate(_) { return false }
    }

    (outcome, _, _) = sum.subtract_partly_under(update.demands, update.now, plan) catch e {
      if e is TooLate(_) { return false }
      continue
    }

    amount = outcome.remaining
    clock = update.now
  }

  true
}

// Whether it adds only new portions, and nothing in it is from before the last update's `now`.
fn Update.is_in_time(self, clock: Time) -> Bool {
  @now >= clock
    and @demands.all(demand => demand.at >= clock)
    and @added.carried_through() is none
    and not @added.portions.any(part => part.has_expired_by(clock))
}
