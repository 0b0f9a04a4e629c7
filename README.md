# expiring
Amounts made of portions that are each usable only for a while, such as leave days, prepaid minutes or fresh stock. You add them, move them through time, subtract dated demands, and compare them by what they can still cover. An amount never changes: each call returns a new one.

Add the package to a project with `stet add PATH_TO_THIS_FOLDER local/expiring`, and then:

```stet
import local/expiring { Amount, Demand, Portion }

fn main() {
  minutes = Amount.of([
    Portion { units: 30, starts: 0, expires: 7 },
    Portion { units: 100, starts: 0, expires: 31 },
    Portion { units: 50, starts: 20, expires: none },
  ])

  // It's day 10. The call on day 3 drew on the minutes that expired first.
  outcome = minutes.subtract([Demand { units: 25, at: 3 }, Demand { units: 10, at: 9 }], 10)
  Console.print("{outcome.used.total()} used")  // 35
  Console.print("{outcome.lapsed.total()} lapsed")  // 5
  Console.print("{outcome.remaining.total()} remain")  // 140

  // A long call is planned for day 25.
  spare = outcome.remaining.spare(10, [Demand { units: 120, at: 25 }])
  Console.print("{spare} can be used today")  // 20
}
```

Units are whole numbers. A time is any Int, in a unit that you choose and keep to, such as `date.day_number()` or `moment.ms()`. A portion is usable from `starts` until just before `expires`, or for good if that's none. demo/main.stet works through a year of leave with calendar dates.

| Call | What it does |
|-|-|
| `Portion.of(units, starts, expires)` | Makes a portion from unchecked numbers. It's none for negative units or an empty window, where writing `Portion { … }` would panic. |
| `Amount.of(portions)`, `Amount.empty()`, `a.plus(b)` | Make and add amounts. They fail with `TooManyUnits` if the total wouldn't fit in an Int. |
| `a.portions`, `a.total()`, `a.usable_at(time)` | Read an amount. It has one portion for each window, soonest to expire first. |
| `a.advance_to(now)` | Lets time pass, and returns what `lapsed` and what's `remaining`. |
| `a.shifted(offset)` | Moves every window. It fails with `TimeOutOfRange` if one wouldn't fit in an Int. |
| `a.subtract(demands, now)` | Returns what was `used`, what `lapsed` by `now`, what's `remaining`, and the `draws` that say which demand got what. It fails with the earliest `Shortfall` if the demands can't all be met. |
| `a.subtract_partly(demands, now)` | The same, but takes what there is, and returns the shortfalls too. |
| `a.spare(today, known)` | The most that can be taken today with every known demand still met. It fails with a `Shortfall` if one is short already. |
| `a.spare_despite_shortfalls(today, known)` | The most that can be taken today with no known demand left any shorter. |
| `a.covers(b, now)` | Whether a can meet every list of demands, from `now` on, that b can. |
| `a.compare(b, now)` | `:less`, `:same`, `:more` or `:incomparable`, by that measure. |
| `a.find_gap(b, now)` | Some demands that b can meet and a can't, or none if a covers b. |

**Subtract what has happened, and keep what's only planned in a list** to pass to `spare`. An amount doesn't remember a time or its demands. Once a demand is subtracted it keeps the units that it drew, even if an earlier demand turns up that could have used only those.

Amounts can be compared with `==`, and saved in a record of yours that `is Json`. Each call takes O(n log n) time or less for n portions and demands, and 200,000 of each take well under a second.

## What's tested
Subtracting and the spare units are compared with models that hand out one unit at a time. Covering is compared with trying every list of demands, for every pair of small amounts.
