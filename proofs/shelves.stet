// Relates a shelf's three groups of portions to the one list that a ledger has.

part of shelves

spec fn is_by_start(parts: [Portion]) -> Bool {
  (every part in parts { part.units > 0 }) and every j in 0..parts.size {
    every i in 0..j { parts[i].starts <= parts[j].starts }
  }
}

spec fn is_open(parts: [Portion], now: Time) -> Bool {
  is_heap(parts, goes_first) and every part in parts { part.units > 0 and part.starts <= now }
}

// Whether the three groups have just the stock's units between them.
spec fn Shelf.holds_its_stock(self) -> Bool {
  unexpired = @waiting() + @open.items()
  is_sum(@stock, unexpired, @expired) and total(@stock) == total(unexpired) + total(@expired)
}

// Whether `after` is `before` less some units that have the window of its first portion.
spec fn is_taken(before: [Portion], after: [Portion], taken: Portion) -> Bool {
  before.size > 0
    and is_alike(taken, before[0])
    and taken.units > 0
    and total(after) + taken.units == total(before)
    and is_sum(before, after, [taken])
    and every part in after {
      any was in before { is_alike(part, was) }
    }
}

proof fn top_goes_first(parts: [Portion]) {
  require is_heap(parts, goes_first)

  claim every part in parts { not is_ahead(part, parts[0]) }
}

proof fn Shelf.usable_are_open(self) {
  require @is_sound(), @is_up_to_date()

  claim every part in @stock {
    if part.units > 0 and is_inside(part, @now) {
      any other in @open.items() { is_alike(other, part) }
    }
  }
}

// A demand for no more than the first usable portion has takes them all from that one.
pub proof fn first_is_drawn(stock: [Portion], drawn: Portion, at: Time) {
  require is_in_order(stock), comes_first(drawn, stock, at)

  spec after = after_one(stock, drawn.units, at)
  claim total(after) + drawn.units == total(stock)
  claim any part in stock { part.units > 0 and is_alike(part, drawn) }
  claim is_sum(stock, after, [drawn])

  prove any part in stock { is_alike(part, drawn) }
  place = stock.find_where(part => is_alike(part, drawn)) else 0
  rest = Portion { ..stock[place], units: stock[place].units - drawn.units }
  prove usable(stock[..place], at) == 0
  prove every i in 0..stock.size {
    after[i] == if i == place { rest } else { stock[i] }
  } by {
    if i > place { prove usable(stock[..i], at) >= stock[place].units }
  }

  prove after == stock.with_item_at(place, rest)
}

// A carry-over does the same to the whole stock as to a part that has all that expires at its end.
proof fn carried_from_part(
  carry: CarryOver,
  stock: [Portion],
  rest: [Portion],
  ended: [Portion],
  after: [Portion],
) {
  require is_stock(stock), windows_match(stock, rest + ended), is_carried(carry, ended, after)
  require every part in rest { part.expires != carry.ends }

  claim windows_match(after_carry(carry, stock), rest + after)
  claim since(stock, carry.ends, carry.starts) == since(ended, carry.ends, carry.starts)

  prove every expiry: Time? {
    every from: Time {
      since(stock, expiry, from) == since(rest, expiry, from) + since(ended, expiry, from)
    }
  } by {
    carried.same_since(stock, rest + ended, expiry, from)
  }

  prove every from: Time { since(rest, carry.ends, from) == 0 }

  carried.after_is_carried(carry, stock)
  prove every expiry: Time? {
    every from: Time {
      since(after_carry(carry, stock), expiry, from) == since(rest + after, expiry, from)
    }
  }

  prove every window: Portion {
    in_window(after_carry(carry, stock), window) == in_window(rest + after, window)
  } by {
    carried.window_by_since(after_carry(carry, stock), window)
    carried.window_by_since(rest + after, window)
  }
}
