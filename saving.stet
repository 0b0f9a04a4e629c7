// How an amount is saved in a caller's record, in any format.

part of expiring

import ./proofs/windows

// A saved portion. If the amount has been through a carry-over, one more entry with no units says
// so. Amounts used to be saved as plain lists of portions, and this way those still read.
pub data Entry { units: Units, starts: Time, expires: Time?, carried_through: Time? = none }
  where portions.is_window(starts, expires), "must expire after it starts"

fn Entry.of(part: Portion) -> Entry {
  Entry { units: part.units, starts: part.starts, expires: part.expires }
}

fn Entry.portion(self) -> Portion {
  Portion { units: @units, starts: @starts, expires: @expires }
}

// The portions are checked and put in order as they're read.
pub Amount is StandIn {
  rejection = "must have no more units than an Int can hold"

  fn stand_in(self) -> List<Entry> {
    claim @is_saved_as(result)

    var entries = @portions.map(Entry.of)
    if @latest_end is some(ends) {
      entries.push(Entry { units: 0, starts: ends, expires: none, carried_through: ends })
    }

    entries
  }

  fn from_stand_in(take entries: List<Entry>) -> Amount? {
    claim (result is none) == (rules.total(portions_in(old entries)) > Int.max_value())
    claim if result is some(amount) { amount.is_saved_as(old entries) }
    claim every saved: Amount {
      if saved.is_saved_as(old entries) { result is some(amount) and identical(amount, saved) }
    } by {
      if result is some(amount) and saved.is_saved_as(old entries) {
        windows.same_windows_same_list(saved.portions, amount.portions)
        pasts.same_past(saved.carried_through(), amount.carried_through())
      }
    }

    amount = Amount.of(entries.map(entry => entry.portion())) catch _ { return none }
    amount.with_past_up_to(entries.filter_map(entry => entry.carried_through).max())
  }
}
