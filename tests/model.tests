// Slow, plain versions of the rules, which handle one unit at a time and call none of the package's
// functions.
import expiring { CarryOver, CarryReport, Demand, Portion, Reminder, Shortfall }

// Breaks portions into portions of one unit.
pub fn singles(parts: [Portion]) -> List<Portion> {
  parts.flat_map(part => List.filled(part.units, Portion { ..part, units: 1 }))
}

// The generated times are all far from the largest Int.
pub fn end_of(unit: Portion) -> Int { unit.expires else Int.max_value() }

fn fits(unit: Portion, at: Int) -> Bool { unit.starts <= at < end_of(unit) }

// `given` has each unit that was used, with the position of the demand that got it.
pub data Modeled { given: List<(Int, Portion)>, unused: List<Portion>, missing: List<Int> }

pub fn soonest_first(parts: [Portion], demands: [Demand]) -> Modeled {
  var unused = singles(parts).sorted_by(unit => (end_of(unit), unit.starts))
  var given = List<(Int, Portion)>(), missing = List.filled(demands.size, 0)
  for index in List.filled_by(demands.size, i => i).sorted_by(i => (demands[i].at, i)) {
    for _ in 0..demands[index].units {
      if unused.find_where(unit => fits(unit, demands[index].at)) is some(found) {
        given.push((index, unused.remove(found)))
      } else {
        missing[index] += 1
      }
    }
  }

  Modeled { given, unused, missing }
}

// The demands that go short, in the order that they're served.
pub fn shortfalls(parts: [Portion], demands: [Demand]) -> List<Shortfall> {
  missing = soonest_first(parts, demands).missing
  List
    .filled_by(demands.size, i => Shortfall { demand: i, at: demands[i].at, missing: missing[i] })
    .filter(short => short.missing > 0)
    .sorted_by(short => (short.at, short.demand))
}

// The most units that any way of handing them out could serve. It knows nothing of which portion
// should go first, and searches for a largest matching by moving units between demands.
pub fn most_served(parts: [Portion], demands: [Demand]) -> Int {
  units = singles(parts)
  var held_for: List<Int?> = List.filled(units.size, none)
  for demand in demands {
    for _ in 0..demand.units {
      var tried = Set<Int>()
      _ = find_unit(units, demand.at, edit held_for, edit tried)
    }
  }

  held_for.count(at => at is not none)
}

fn find_unit(units: [Portion], at: Int, edit held_for: List<Int?>, edit tried: Set<Int>) -> Bool {
  for i, unit in units {
    if not fits(unit, at) or tried.has(i) { continue }
    tried.add(i)
    if held_for[i] is some(rival) and not find_unit(units, rival, edit held_for, edit tried) {
      continue
    }

    held_for[i] = at
    return true
  }

  false
}

pub fn can_meet(parts: [Portion], demands: [Demand]) -> Bool {
  most_served(parts, demands) == demands.sum(demand => demand.units)
}

// Lives through each day from 0 to `last_day`: first its carry-over, and then its demands.
pub fn day_by_day(
  parts: [Portion],
  demands: [Demand],
  plan: [CarryOver],
  last_day: Int,
) -> (Modeled, List<CarryReport>) {
  var unused = singles(parts), given = List<(Int, Portion)>(), reports = List<CarryReport>()
  var missing = List.filled(demands.size, 0)
  for day in 0..=last_day {
    if plan.first_where(carry => carry.ends == day) is some(carry) {
      reports.push(carry_singles(carry, edit unused))
    }

    for index, demand in demands {
      if demand.at != day { continue }
      served = soonest_first(unused, [demand])
      for (_, unit) in served.given { given.push((index, unit)) }
      missing[index] = served.missing[0]
      unused = served.unused
    }
  }

  (Modeled { given, unused, missing }, reports)
}

fn carry_singles(carry: CarryOver, edit unused: List<Portion>) -> CarryReport {
  var carried = 0, lost = 0
  unused.sort_by(unit => -unit.starts)
  for edit unit in unused {
    if end_of(unit) == carry.ends and unit.starts >= carry.starts {
      if carried < carry.cap {
        unit = Portion { ..unit, expires: carry.expires }
        carried += 1
      } else {
        lost += 1
      }
    }
  }

  CarryReport { ends: carry.ends, carried, lost }
}

// Tries every number of units that today could take with nobody going short, and keeps the first
// that lets the fewest lapse. It assumes nothing about what taking one more does.
pub fn reminder(
  parts: [Portion],
  known: [Demand],
  plan: [CarryOver],
  today: Int,
  deadline: Int,
  last_day: Int,
) -> Reminder {
  var best = Reminder { to_take: 0, saved: 0 }, untouched = 0
  for units in 0..=singles(parts).size {
    (after, _) = day_by_day(parts, [Demand { units, at: today }] + known, plan, last_day)
    lapsed = after.unused.count(unit => end_of(unit) <= deadline)
    if units == 0 { untouched = lapsed }
    if after.missing.sum() == 0 and untouched - lapsed > best.saved {
      best = Reminder { to_take: units, saved: untouched - lapsed }
    }
  }

  best
}

// The earliest end that the units or the times are too late for, given the ends of all the
// carry-overs that have ever been applied.
pub fn too_late_for(parts: [Portion], times: [Int], plan: [CarryOver], applied: [Int]) -> Int? {
  plan
    .filter(carry => applied.any(ends => carry.ends <= ends))
    .filter(carry => {
      var units = singles(parts)
      report = carry_singles(carry, edit units)
      report.carried + report.lost > 0 or times.any(at => at < carry.ends)
    })
    .map(carry => carry.ends)
    .min()
}
