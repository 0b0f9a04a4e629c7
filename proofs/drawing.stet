// Relates the sorted turns to the caller's list of demands, and the pass through them to the
// ledger.

part of drawing

spec fn Turn.follows(self, at: Int, index: Int) -> Bool { is_sooner(at, index, @demand.at, @index) }

spec fn asked_by(turns: [Turn], index: Int) -> Int {
  turns.sum(turn => if turn.index == index { turn.demand.units } else { 0 })
}

spec fn are_in_order(turns: [Turn]) -> Bool {
  every j in 0..turns.size {
    every i in 0..j { turns[j].follows(turns[i].demand.at, turns[i].index) }
  }
}

spec fn numbered(demands: [Demand]) -> [Turn] {
  require demands.size <= 1 << 48

  claim result.size == demands.size
  claim every index, turn in result { turn.index == index and turn.demand == demands[index] }

  demand = demands.last() else return []
  numbered(demands[..demands.size - 1]) + [Turn { index: demands.size - 1, demand }]
}

// Of the demands at a turn's time, those that come before it are those that are listed before it.
proof fn earlier_turns(demands: [Demand], turns: [Turn], done: Int) {
  require demands.size <= 1 << 48, is_permutation(turns, numbered(demands))
  require are_in_order(turns), 0 <= done < turns.size, turns[done].index < demands.size

  spec next = turns[done]
  claim asked_on(turns.map(turn => turn.demand)[..done], next.demand.at)
    == asked_on(demands[..next.index], next.demand.at)

  (listed, index, at) = (numbered(demands), next.index, next.demand.at)
  prove asked_ahead(turns[done..], next) == 0
  prove asked_ahead(turns[..done], next) == asked_on(turns.map(turn => turn.demand)[..done], at)
  prove asked_ahead(listed[..index], next) == asked_on(demands[..index], at)
  prove asked_ahead(listed[index..], next) == 0
}

spec fn asked_ahead(turns: [Turn], next: Turn) -> Int {
  turns.sum(turn => if turn.demand.at == next.demand.at and turn.index < next.index {
    turn.demand.units
  } else {
    0
  })
}

// Whether the carry-overs that have been reported since `had` turn `was` into `left`.
spec fn has_carried(
  schedule: [CarryOver],
  was: [Portion],
  had: [CarryReport],
  left: [Portion],
  reports: [CarryReport],
) -> Bool {
  had.size <= reports.size <= schedule.size
    and left == left_after(was, schedule[had.size..reports.size])
    and reports == had + reports_of(was, schedule[had.size..reports.size])
}

spec fn time_after(turns: [Turn], done: Int) -> Int {
  if 0 < done <= turns.size { turns[done - 1].demand.at } else { Int.min_value() }
}

// What stays the same throughout a call of `draw_under`.
spec data Pass {
  parts: List<Portion>,
  demands: List<Demand>,
  schedule: List<CarryOver>,
  turns: List<Turn>,
}

spec fn Pass.queue(self) -> [Demand] { @turns.map(turn => turn.demand) }

spec fn Pass.is_valid(self) -> Bool {
  is_by_end(@schedule)
    and @demands.size <= 1 << 48
    and are_in_order(@turns)
    and is_permutation(@turns, numbered(@demands))
    and is_permutation(@queue(), @demands)
    and every turn in @turns {
      turn.index < @demands.size and turn.demand == @demands[turn.index]
    }
}

spec fn Pass.is_at(self, at: Int, done: Int, now: Progress) -> Bool {
  opaque

  @is_valid()
    and 0 <= done <= @turns.size
    and stands_at(@parts, @demands, @schedule, at, asked_on(@queue()[..done], at), now)
}

spec fn Pass.has_served(self, done: Int, now: Progress) -> Bool {
  @is_at(time_after(@turns, done), done, now)
}

// Time passes from the last turn that was served, but not beyond the next.
proof fn Pass.waits(self, done: Int, to: Int, was: Progress, now: Progress) {
  require @has_served(done, was), have_ended(@schedule, was.reports.size, time_after(@turns, done))
  require has_carried(@schedule, was.left, was.reports, now.left, now.reports)
  require now.draws == was.draws, have_ended(@schedule, now.reports.size, to)
  require to == if @turns.get(done) is some(next) { next.demand.at } else { Int.max_value() + 1 }

  claim @is_at(to, done, now)

  prove @is_valid() and 0 <= done <= @turns.size

  (from, queue) = (time_after(@turns, done), @queue())
  prove every k, demand in queue {
    if k < done { demand.at <= from } else { demand.at >= to }
  }

  if from < to {
    prove asked_on(queue[done..], from) == 0 and asked_on(queue[..done], to) == 0
    jumping.moves_on(@parts, @demands, @schedule, from, to, was, now.reports.size)
  } else {
    prove from == to and now.reports.size == was.reports.size
  }
}

proof fn Pass.serves_turn(self, done: Int, was: Progress, now: Progress) {
  require 0 <= done < @turns.size, @is_at(@turns[done].demand.at, done, was)
  require now.left == after_one(was.left, @turns[done].demand.units, @turns[done].demand.at)
  require now.reports == was.reports,
    every window: Portion {
      drawn_from(now.draws, window) + in_window(now.left, window)
        == drawn_from(was.draws, window) + in_window(was.left, window)
    }

  claim @has_served(done + 1, now)
  claim short_under(@parts, @demands, @schedule, @turns[done].index)
    == @turns[done].demand.units - rules.total(was.left) + rules.total(now.left)

  own = @turns[done].demand
  asked = asked_on(@queue()[..done], own.at)
  prove stands_at(@parts, @demands, @schedule, own.at, asked, was)
  prove asked_on(@queue()[..done + 1], own.at) == asked + own.units
  earlier_turns(@demands, @turns, done)
  one_demand.served_in_two_goes(
    ledger_at(@parts, @demands, @schedule, own.at).left,
    asked,
    own.units,
    own.at,
  )
}

proof fn Pass.finishes(self, now: Progress) {
  require @is_at(Int.max_value() + 1, @turns.size, now)

  spec ledger = last_ledger(@parts, @demands, @schedule)
  claim now.left == ledger.left and now.reports == ledger.reports
  claim every window: Portion {
    drawn_from(now.draws, window) == in_window(ledger.used, window)
  }

  prove stands_at(@parts, @demands, @schedule, Int.max_value() + 1, 0, now)
  one_demand.nothing_to_draw(ledger.left, 0, Int.max_value() + 1)
}
