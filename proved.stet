// Laws about several calls. This file is only here for its proofs, and users can't import it.
import json { Json }
import ./expiring { Amount, Demand, Portion, Time }
import ./remainders
import ./rules { same_windows_same_list }

// Splitting a portion in two gives the very same amount, so no call can tell the difference.
pub fn splitting_changes_nothing(parts: [Portion], place: Size, units: Int) -> Bool {
  require place < parts.size, 0 <= units <= parts[place].units

  claim if succeeds { result }
  claim fails == (parts.sum(part => part.units) > Int.max_value())

  var split = copy parts
  split[place].units -= units
  split.push(Portion { ..parts[place], units })

  (before, after) = (Amount.of(parts), Amount.of(split))
  proof same_windows_same_list(before.portions, after.portions)
  before == after
}

// The portions that an amount is saved as are read back as that same amount.
pub fn saving_changes_nothing(amount: Amount) -> Bool {
  claim result

  restored = Amount.from_stand_in(amount.stand_in()) else return false
  restored == amount
}

data Account is Json { balance: Amount, planned: List<Demand> }

// A caller's record reads back from its JSON as it was.
pub fn json_reads_back(balance: Amount, planned: [Demand]) -> Bool {
  claim result

  account = Account { balance, planned }
  json.try_decode<Account>(json.encode(account)) == account
}

// Whoever swaps an amount for one that covers it is never refused what they could have had.
pub fn swapping_costs_nothing(ours: Amount, theirs: Amount, now: Time, demands: [Demand]) -> Bool {
  claim result

  if not ours.covers(theirs, now) or demands.any(demand => demand.at < now) { return true }
  _ = theirs.subtract(demands, now) catch _ { return true }
  _ = ours.subtract(demands, now) catch _ { return false }
  true
}

// Whoever takes no more than is spare can still have all that they planned, from what remains.
pub fn taking_the_spare_costs_nothing(
  amount: Amount,
  past: [Demand],
  taken: Demand,
  planned: [Demand],
) -> Bool {
  require past.all(demand => demand.at <= taken.at), planned.all(demand => demand.at >= taken.at)
  require past.size + planned.size < Size.max_items()

  claim succeeds and result

  today = taken.at
  spare = amount.spare(today, past + planned) catch _ { return true }
  if taken.units > spare { return true }

  proof remainders.all_are_met(amount.portions, past, taken, planned)
  remaining = amount.subtract(past + [taken], today).remaining
  proof remainders.later_are_met(
    amount.portions,
    past + [taken],
    remaining.portions,
    planned,
    today,
  )
  _ = remaining.subtract(planned, today)
  true
}
