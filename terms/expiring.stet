// The terms that are about the package's own types, such as an Outcome. Callers can use the public
// ones in their claims.

part of expiring

// Every original unit is used, lapsed or remaining, and still has its window. Those that lapsed
// have expired by `now`, and those that remain haven't.
pub spec fn Outcome.accounts_for(self, original: Amount, now: Time) -> Bool {
  (used, lapsed, remaining) = (@used.portions, @lapsed.portions, @remaining.portions)
  rules.total(used) + rules.total(lapsed) + rules.total(remaining) == rules.total(original.portions)
    and (every window: Portion {
      in_window(used, window) + in_window(lapsed, window) + in_window(remaining, window)
        == in_window(original.portions, window)
    })
    and (every part in lapsed { is_over(part, now) })
    and (every part in remaining { not is_over(part, now) })
}

// The draws are the used units, in the order of their demands' turns, and none passed over a usable
// one that expires sooner.
pub spec fn Outcome.drew_soonest_first(self) -> Bool {
  (every window: Portion {
    rules.drawn_from(@draws, window) == in_window(@used.portions, window)
  })
    and rules.draws_take_turns(@draws)
    and rules.is_soonest_first(@draws, @lapsed.portions)
    and rules.is_soonest_first(@draws, @remaining.portions)
}

// `Outcome.follows` is public, so callers have to be able to name the type that it takes. It's only
// for their claims, and no running code can hold one.
pub type Ledger = carry_rules.Ledger

// The used, lapsed and remaining units are those of the ledger.
pub spec fn Outcome.follows(self, ledger: Ledger, now: Time) -> Bool {
  divide(@lapsed.portions, @remaining.portions, ledger, now)
    and windows_match(@used.portions, ledger.used)
}

pub spec fn Outcome.all_portions(self) -> [Portion] {
  @used.portions + @lapsed.portions + @remaining.portions
}

pub spec fn Amount.is_too_late(self, demands: [Demand], plan: [CarryOver]) -> Bool {
  any carry in plan { is_missed(carry, @carried_through(), @portions, demands) }
}

// Whether this is the earliest end that the units or the demands are too late for.
pub spec fn TooLate.is_earliest(
  self,
  amount: Amount,
  demands: [Demand],
  plan: [CarryOver],
) -> Bool {
  (any carry in plan {
    carry.ends == @ends and is_missed(carry, amount.carried_through(), amount.portions, demands)
  })
    and every carry in plan {
      carry.ends >= @ends
        or not is_missed(carry, amount.carried_through(), amount.portions, demands)
    }
}

// A question counts today as it does the time of a demand.
pub spec fn with_today(known: [Demand], today: Time) -> [Demand] {
  known + [Demand { units: 0, at: today }]
}

pub spec fn Reminder.is_zero(self) -> Bool { @to_take == 0 and @saved == 0 }

spec fn portions_in(entries: [Entry]) -> [Portion] { entries.map(entry => entry.portion()) }

spec fn is_past_in(ends: Time, entries: [Entry]) -> Bool {
  any entry in entries { is_past(ends, entry.carried_through) }
}

// Whether the entries have just this amount's units and its past, in any order.
spec fn Amount.is_saved_as(self, entries: [Entry]) -> Bool {
  rules.total(portions_in(entries)) == rules.total(@portions)
    and windows_match(portions_in(entries), @portions)
    and every ends: Time {
      is_past_in(ends, entries) == is_past(ends, @carried_through())
    }
}
