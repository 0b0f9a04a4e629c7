// Relates the sorted turns to the caller's list of demands.

part of drawing

spec fn Turn.follows(self, at: Int, index: Int) -> Bool { is_sooner(at, index, @demand.at, @index) }

spec fn asked_by(turns: [Turn], index: Int) -> Int {
  turns.sum(turn => if turn.index == index { turn.demand.units } else { 0 })
}

spec fn are_in_order(turns: [Turn]) -> Bool {
  every j in 0..turns.size {
    every i in 0..j { turns[j].follows(turns[i].demand.at, turns[i].index) }
  }
}

spec fn numbered(demands: [Demand]) -> [Turn] {
  require demands.size <= 1 << 48

  claim result.size == demands.size
  claim every index, turn in result { turn.index == index and turn.demand == demands[index] }

  demand = demands.last() else return []
  numbered(demands[..demands.size - 1]) + [Turn { index: demands.size - 1, demand }]
}

// The sorted turns that come before one are the demands that are ahead of it in the caller's list.
proof fn earlier_turns(demands: [Demand], turns: [Turn], done: Int, times: [Time]) {
  require demands.size <= 1 << 48, is_permutation(turns, numbered(demands))
  require are_in_order(turns), 0 <= done < turns.size, turns[done].index < demands.size

  claim asked_at(turns.map(turn => turn.demand)[..done], times)
    == asked_at(ahead_of(demands, turns[done].index), times)

  next = turns[done]
  (listed, index, at) = (numbered(demands), next.index, next.demand.at)
  prove next.demand == demands[index]
  prove asked_ahead(turns[done..], next, times) == 0
  prove asked_ahead(turns[..done], next, times)
    == asked_at(turns.map(turn => turn.demand)[..done], times)
  prove asked_ahead(turns, next, times) == asked_ahead(listed, next, times)
  prove asked_ahead(listed[..index], next, times)
    == asked_at(demands[..index].filter(other => other.at <= at), times)
  prove asked_ahead(listed[index..], next, times)
    == asked_at(demands[index..].filter(other => other.at < at), times)
}

spec fn asked_ahead(turns: [Turn], next: Turn, times: [Time]) -> Int {
  turns.sum(turn => if next.follows(turn.demand.at, turn.index) and times.has(turn.demand.at) {
    turn.demand.units
  } else {
    0
  })
}

// What a demand misses when its turn comes is what it adds to the shortage.
proof fn short_in_turn(parts: [Portion], demands: [Demand], turns: [Turn], done: Int) {
  require is_in_order(parts), demands.size <= 1 << 48, is_permutation(turns, numbered(demands))
  require are_in_order(turns), 0 <= done < turns.size, turns[done].index < demands.size

  spec queue = turns.map(turn => turn.demand)
  spec given =
    rules.total(after_all(parts, queue[..done])) - rules.total(after_all(parts, queue[..done + 1]))
  claim short_by(parts, demands, turns[done].index) == queue[done].units - given

  ahead = ahead_of(demands, turns[done].index)
  prove queue[done] == demands[turns[done].index]
  prove every times: List<Time> { asked_at(queue[..done], times) == asked_at(ahead, times) } by {
    earlier_turns(demands, turns, done, times)
  }

  shortages.found_by_drawing(parts, ahead, queue[..done])
  shortages.found_by_drawing(parts, ahead + [queue[done]], queue[..done + 1])
}
