// Relates the sorted turns to the caller's list of demands, and the pass through them to the
// ledger.

part of drawing

spec fn Turn.follows(self, at: Int, index: Int) -> Bool { is_sooner(at, index, @demand.at, @index) }

spec fn asked_by(turns: [Turn], index: Int) -> Int {
  turns.sum(turn => if turn.index == index { turn.demand.units } else { 0 })
}

spec fn are_in_order(turns: [Turn]) -> Bool {
  every j in 0..turns.size {
    every i in 0..j { turns[j].follows(turns[i].demand.at, turns[i].index) }
  }
}

// The limit is so that each position fits in a Turn.
spec fn numbered(demands: [Demand]) -> [Turn] {
  require demands.size <= Size.max_items()

  claim result.size == demands.size
  claim every index, turn in result { turn.index == index and turn.demand == demands[index] }

  demand = demands.last() else return []
  numbered(demands[..demands.size - 1]) + [Turn { index: demands.size - 1, demand }]
}

// Of the demands at a turn's time, those that come before it are those that are listed before it.
proof fn earlier_turns(demands: [Demand], turns: [Turn], done: Int) {
  require demands.size <= Size.max_items(), is_permutation(turns, numbered(demands))
  require are_in_order(turns), 0 <= done < turns.size, turns[done].index < demands.size

  spec next = turns[done]
  claim asked_on(turns.map(turn => turn.demand)[..done], next.demand.at)
    == asked_on(demands[..next.index], next.demand.at)

  (listed, index, at) = (numbered(demands), next.index, next.demand.at)
  prove asked_ahead(turns[done..], next) == 0
  prove asked_ahead(turns[..done], next) == asked_on(turns.map(turn => turn.demand)[..done], at)

  // Both lists have the same turns, so as much is ahead of this one in each.
  prove asked_ahead(listed[..index], next) == asked_on(demands[..index], at)
  prove asked_ahead(listed[index..], next) == 0
}

spec fn asked_ahead(turns: [Turn], next: Turn) -> Int {
  turns.sum(turn => if turn.demand.at == next.demand.at and turn.index < next.index {
    turn.demand.units
  } else {
    0
  })
}

// Whether the carry-overs that have been reported since `had` turn `was` into `left`.
spec fn has_carried(
  schedule: [CarryOver],
  was: [Portion],
  had: [CarryReport],
  left: [Portion],
  reports: [CarryReport],
) -> Bool {
  had.size <= reports.size <= schedule.size
    and left == left_after(was, schedule[had.size..reports.size])
    and reports == had + reports_of(was, schedule[had.size..reports.size])
}

// Whether `after` is `before` with some more draws, which give this turn's demand that many units.
spec fn has_drawn_for(turn: Turn, units: Int, before: [Draw], after: [Draw]) -> Bool {
  before.is_prefix_of(after)
    and (every i in before.size..after.size {
      after[i].demand == turn.index and after[i].at == turn.demand.at
    })
    and every index: Int {
      given_to(after, index)
        == given_to(before, index) + if index == turn.index { units } else { 0 }
    }
}

// Whether a turn's demand has been given that many units, which turned the stock `was` into `left`,
// and the draws that there `had` been into `draws`.
spec fn has_given(
  turn: Turn,
  units: Int,
  was: [Portion],
  had: [Draw],
  left: [Portion],
  draws: [Draw],
) -> Bool {
  left == after_one(was, turn.demand.units, turn.demand.at)
    and rules.total(was) - rules.total(left) == units
    and rules.drawn(draws) == rules.drawn(had) + units
    and has_drawn_for(turn, units, had, draws)
    and (if is_soonest_first(had, was) { is_soonest_first(draws, left) })
    and every window: Portion {
      drawn_from(draws, window) + in_window(left, window)
        == drawn_from(had, window) + in_window(was, window)
    }
}

spec fn time_after(turns: [Turn], done: Int) -> Int {
  if 0 < done <= turns.size { turns[done - 1].demand.at } else { Int.min_value() }
}

// What stays the same throughout a call of `draw_under`.
spec data Pass {
  parts: List<Portion>,
  demands: List<Demand>,
  schedule: List<CarryOver>,
  turns: List<Turn>,
}

spec fn Pass.queue(self) -> [Demand] { @turns.map(turn => turn.demand) }

spec fn Pass.is_valid(self) -> Bool {
  is_by_end(@schedule)
    and @demands.size <= Size.max_items()
    and are_in_order(@turns)
    and is_permutation(@turns, numbered(@demands))
    and is_permutation(@queue(), @demands)
    and every turn in @turns {
      turn.index < @demands.size and turn.demand == @demands[turn.index]
    }
}

spec fn Pass.is_at(self, at: Int, done: Int, now: Progress) -> Bool {
  opaque

  @is_valid()
    and 0 <= done <= @turns.size
    and stands_at(@parts, @demands, @schedule, at, asked_on(@queue()[..done], at), now)
}

spec fn Pass.has_served(self, done: Int, now: Progress) -> Bool {
  @is_at(time_after(@turns, done), done, now)
}

// Every unit is either drawn or left, and what has been drawn follows the rule.
spec fn Pass.keeps_units(self, now: Progress) -> Bool {
  is_stock(now.left)
    and rules.drawn(now.draws) + rules.total(now.left) == rules.total(@parts)
    and is_soonest_first(now.draws, now.left)
}

// The first `done` turns have each got what they asked for, apart from what the ledger says that
// they're short by.
spec fn Pass.has_answered(self, done: Int, now: Progress) -> Bool {
  require @is_valid(), 0 <= done <= @turns.size

  rules.name_their_demands(@demands, now.draws, now.shortfalls)
    and rules.drawn(now.draws) + now.shortfalls.sum(short => short.missing)
      == rules.demanded(@queue()[..done])
    and (every index: Int {
      given_to(now.draws, index) + missed_by(now.shortfalls, index)
        == asked_by(@turns[..done], index)
    })
    and every k, each in @turns {
      missed_by(now.shortfalls, each.index)
        == if k < done { short_under(@parts, @demands, @schedule, each.index) } else { 0 }
    }
}

// The draws and the shortfalls are in order, and ahead of the turns that are still to come.
spec fn Pass.keeps_order(self, done: Int, now: Progress) -> Bool {
  rules.draws_take_turns(now.draws)
    and rules.shortfalls_take_turns(now.shortfalls)
    and (every draw in now.draws { draw.at <= time_after(@turns, done) })
    and if @turns.get(done) is some(next) {
      (every draw in now.draws { next.follows(draw.at, draw.demand) })
        and every short in now.shortfalls { next.follows(short.at, short.demand) }
    }
}

// All that holds between one turn and the next.
spec fn Pass.is_on_track(self, done: Int, now: Progress) -> Bool {
  @is_valid()
    and 0 <= done <= @turns.size
    and @has_served(done, now)
    and have_ended(@schedule, now.reports.size, time_after(@turns, done))
    and @keeps_units(now)
    and @has_answered(done, now)
    and @keeps_order(done, now)
}

// Time passes from the last turn that was served, but not beyond the next.
proof fn Pass.waits(self, done: Int, to: Int, was: Progress, now: Progress) {
  require @has_served(done, was), have_ended(@schedule, was.reports.size, time_after(@turns, done))
  require has_carried(@schedule, was.left, was.reports, now.left, now.reports)
  require now.draws == was.draws, have_ended(@schedule, now.reports.size, to)
  require to == if @turns.get(done) is some(next) { next.demand.at } else { end_of_time() }

  claim @is_at(to, done, now)

  prove @is_valid() and 0 <= done <= @turns.size

  (from, queue) = (time_after(@turns, done), @queue())
  prove every k, demand in queue {
    if k < done { demand.at <= from } else { demand.at >= to }
  }

  if from < to {
    prove asked_on(queue[done..], from) == 0 and asked_on(queue[..done], to) == 0
    jumping.moves_on(@parts, @demands, @schedule, from, to, was, now.reports.size)
  }
}

proof fn Pass.serves_turn(self, done: Int, was: Progress, now: Progress) {
  require 0 <= done < @turns.size, @is_at(@turns[done].demand.at, done, was)
  require now.left == after_one(was.left, @turns[done].demand.units, @turns[done].demand.at)
  require now.reports == was.reports,
    every window: Portion {
      drawn_from(now.draws, window) + in_window(now.left, window)
        == drawn_from(was.draws, window) + in_window(was.left, window)
    }

  claim @has_served(done + 1, now)
  claim short_under(@parts, @demands, @schedule, @turns[done].index)
    == @turns[done].demand.units - rules.total(was.left) + rules.total(now.left)

  own = @turns[done].demand
  asked = asked_on(@queue()[..done], own.at)
  prove stands_at(@parts, @demands, @schedule, own.at, asked, was)
  earlier_turns(@demands, @turns, done)
  one_demand.served_in_two_goes(
    ledger_at(@parts, @demands, @schedule, own.at).left,
    asked,
    own.units,
    own.at,
  )
}

// One turn: first the carry-overs up to its time, and then its demand.
proof fn Pass.takes_turn(self, done: Int, missing: Units, was: Progress, now: Progress) {
  require @is_on_track(done, was), done < @turns.size
  require was.reports.size <= now.reports.size <= @schedule.size

  spec turn = @turns[done]
  spec run = @schedule[was.reports.size..now.reports.size]
  spec ready = was.carried(run)

  require have_ended(@schedule, now.reports.size, turn.demand.at), now.reports == ready.reports
  require has_given(turn, turn.demand.units - missing, ready.left, was.draws, now.left, now.draws)
  require if missing > 0 {
    now.shortfalls
      == was.shortfalls + [Shortfall { demand: turn.index, at: turn.demand.at, missing }]
  } else {
    now.shortfalls == was.shortfalls
  }

  claim @is_on_track(done + 1, now)

  jumping.still_soonest_first(was.draws, was.left, run)
  @waits(done, turn.demand.at, was, ready)
  @serves_turn(done, ready, now)
  prove @queue()[..done + 1] == @queue()[..done] + [turn.demand]
  prove missing == short_under(@parts, @demands, @schedule, turn.index)
  prove @keeps_units(now)
  prove @has_answered(done + 1, now)
  prove @keeps_order(done + 1, now)
}

// After the last turn, the rest of the carry-overs bring the pass to the last ledger.
proof fn Pass.finishes(self, served: Progress, reports: [CarryReport], left: [Portion]) {
  require @is_on_track(@turns.size, served)

  spec run = @schedule[served.reports.size..]
  spec last = served.carried(run)

  require reports == last.reports, windows_match(left, last.left)

  spec ledger = last_ledger(@parts, @demands, @schedule)
  claim last.left == ledger.left and reports == ledger.reports
  claim is_soonest_first(served.draws, left)
  claim every window: Portion {
    drawn_from(served.draws, window) == in_window(ledger.used, window)
  }

  jumping.still_soonest_first(served.draws, served.left, run)
  windows.soonest_first_by_window(served.draws, last.left, left)
  @waits(@turns.size, end_of_time(), served, last)
  prove stands_at(@parts, @demands, @schedule, end_of_time(), 0, last)
  one_demand.nothing_to_draw(ledger.left, 0, end_of_time())
}
