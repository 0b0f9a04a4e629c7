# expiring
Amounts made of portions that are each usable only for a while, such as leave days, prepaid minutes or fresh stock. You add them, move them through time, subtract dated demands, and compare them by what they can still cover. An amount never changes: each call returns a new one.

Add the package to a project with `stet add PATH_TO_THIS_FOLDER local/expiring`, and then:

```stet
import local/expiring { Amount, Demand, Portion }

fn main() {
  minutes = Amount.of([
    Portion { units: 30, starts: 0, expires: 7 },
    Portion { units: 100, starts: 0, expires: 31 },
    Portion { units: 50, starts: 20, expires: none },
  ])

  // It's day 10. The call on day 3 drew on the minutes that expired first.
  outcome = minutes.subtract([Demand { units: 25, at: 3 }, Demand { units: 10, at: 9 }], 10)
  Console.print("{outcome.used.total()} used")  // 35
  Console.print("{outcome.lapsed.total()} lapsed")  // 5
  Console.print("{outcome.remaining.total()} remain")  // 140

  // A long call is planned for day 25.
  spare = outcome.remaining.spare(10, [Demand { units: 120, at: 25 }])
  Console.print("{spare} can be used today")  // 20
}
```

Units are whole numbers. A time is any Int, in a unit that you choose and keep to, such as `date.day_number()` or `moment.ms()`. A portion is usable from `starts` until just before `expires`, or for good if that's none. demo/main.stet works through a year of leave with calendar dates.

| Call | What it does |
|-|-|
| `Portion.of(units, starts, expires)` | Makes a portion from unchecked numbers. It's none for negative units or an empty window, where writing `Portion { … }` would panic. |
| `Units.of(n)` | Checks a number for a `Demand`. It's none if that's negative. |
| `p.is_usable_at(time)`, `p.has_expired_by(time)`, `p.shifted(offset)` | Read or move one portion's window. `shifted` is none if it wouldn't fit in an Int. |
| `p.has_same_window(q)`, `p.expires_before(q)`, `p.goes_before(q)` | Compare two portions' windows. `goes_before` is the order that they're drawn on. |
| `Amount.of(portions)`, `Amount.empty()`, `a.plus(b)` | Make and add amounts. They fail with `TooManyUnits` if the total wouldn't fit in an Int. |
| `a.portions`, `a.total()`, `a.usable_at(time)` | Read an amount. It has one portion for each window, soonest to expire first. |
| `a.advance_to(now)` | Lets time pass, and returns what `lapsed` and what's `remaining`. |
| `a.shifted(offset)` | Moves every window. It fails with `TimeOutOfRange` if one wouldn't fit in an Int. |
| `a.subtract(demands, now)` | Returns what was `used`, what `lapsed` by `now`, what's `remaining`, and the `draws` that say which demand got what. It fails with the earliest `Shortfall` if the demands can't all be met. |
| `a.subtract_partly(demands, now)` | The same, but takes what there is, and returns the shortfalls too. |
| `a.spare(today, known)` | The most that can be taken today with every known demand still met. It fails with the earliest `Shortfall` if one is short already. |
| `a.spare_despite_shortfalls(today, known)` | The most that can be taken today with no known demand left any shorter. |
| `a.covers(b, now)` | Whether a can meet every list of demands, from `now` on, that b can. |
| `a.compare(b, now)` | `:less`, `:same`, `:more` or `:incomparable`, by that measure. |
| `a.find_gap(b, now)` | Some demands that b can meet and a can't, or none if a covers b. |

**Subtract what has happened, and keep what's only planned in a list** to pass to `spare`. An amount doesn't remember its demands, or the `now` of a call. Once a demand is subtracted it keeps the units that it drew, even if an earlier demand turns up that could have used only those. So if your list has demands from before today, subtract them before or along with what you take today. Otherwise even the spare units can leave a known demand short.

Amounts can be compared with `==`, and saved in a record of yours that `is Json`. So can outcomes, shortfalls and the other failures. Read a file that people edit with `json.decode_strict`, since `json.decode` skips a misspelled `expires`, and that portion then never expires.

Each of those calls takes O(n log n) time or less for n portions and demands, and a dozen of them on 200,000 of each take about two seconds. `plus` copies both amounts, so to add many portions, give them all to one `Amount.of`.

## Carrying unused units over
A `CarryOver` has a period from `starts` to `ends`, a `cap`, and a new expiry, `expires`, which is none for never. Here up to five unused days carry into the next year, until April:

```stet
import local/expiring { Amount, CarryOver, Demand, Portion }

fn main() {
  leave = Amount.of([
    Portion { units: 25, starts: 0, expires: 365 },
    Portion { units: 25, starts: 365, expires: 730 },
  ])

  plan = [CarryOver { starts: 0, ends: 365, cap: 5, expires: 455 }]
  summer = Demand { units: 17, at: 200 }

  // It's October. A long trip in January would need three of this year's eight unused days.
  spare = leave.spare_under(300, [summer, Demand { units: 28, at: 380 }], plan)
  Console.print("{spare} can be taken today")  // 5

  // It's February, and in the end only two more days were taken, at New Year.
  (outcome, reports) = leave.subtract_under([summer, Demand { units: 2, at: 365 }], 400, plan)
  Console.print("{reports[0].carried} carried, {reports[0].lost} lost")  // 5 carried, 3 lost
  Console.print("{outcome.remaining.total()} remain")  // 28, of which 3 expire at 455
}
```

| Call | What it does |
|-|-|
| `CarryOver.of(starts, ends, cap, expires)` | Makes a carry-over from unchecked numbers. It's none for a negative cap, an empty period, or an expiry at or before `ends`, where writing `CarryOver { … }` would panic. |
| `a.advance_to_under(now, carry_overs)` | Returns `(aged, reports)`. |
| `a.subtract_under(demands, now, carry_overs)` | Returns `(outcome, reports)`, or fails with the earliest `Shortfall`. |
| `a.subtract_partly_under(demands, now, carry_overs)` | Returns `(outcome, shortfalls, reports)`. |
| `a.spare_under(today, known, carry_overs)`, `a.spare_despite_shortfalls_under(today, known, carry_overs)` | Count every carry-over, past or future, and allow for today's units no longer being there to carry. The first fails with the earliest `Shortfall` if a known demand is short already. |

- A carry-over happens at `ends`, before any demand at that time. It concerns the unused units that expire exactly then, and that started at or after `starts`. Up to `cap` of those, counted together, get the new expiry and keep their start. Those that started last carry first, and the rest lapse. So carried units carry again only under a period that reaches back to their start.
- **Under carry-overs, "short" means short when each demand draws on what expires soonest,** by the expiry that a unit has at the time. Another choice might have carried more. With one unit in 0..10 that could carry until 30, and one in 0..20, a demand at 5 takes the first, and a demand at 25 is then short.
- Draws, used units and lapsed units show the window that they had when they were drawn or lapsed.
- Advancing and subtracting apply the carry-overs that end at or before `now`, and return a `CarryReport { ends, carried, lost }` for each, earliest first. The list can be in any order, and you can pass the same one every time, since a carry-over that has already happened reports zeros. If you've since entered something that should have come before it, the call fails with `TooLate` (see below).
- Every call fails with `SameEnd` if two carry-overs have the same end. Both ways of subtracting fail with `NotSettled` if a carry-over ends after `now` and a demand is at or after that end. The order is `SameEnd`, `TooLate`, `NotSettled`, and a `Shortfall` last.
- Carry-overs can be saved in a record of yours as portions can, and a bad one is refused when it's read.
- Adding, shifting and comparing take no carry-overs, so an amount that `covers` another may not do so under them.

A carry-over takes O(log n) time, and as much again for each portion that it concerns. Asking what's spare repeats the work once for each bit of the amount's total. On ten years of daily portions, demands and carry-overs, of billions of units each, that takes a few hundredths of a second, and subtracting a day at a time under the whole list takes half a second in all. It's slower if the same portions carry again and again: about six seconds to ask what's spare if every day's carry every day for those ten years.

### Entering something late
An amount remembers the end of the latest carry-over that it has been through, even one that carried nothing, and `a.carried_through()` returns it. A carry-over that ends at or before that is **past**. Every call that takes carry-overs fails with `TooLate` if a past one in its list concerns units that the amount holds, or ends after the time of any demand. Known demands count, and so does today in a question. The failure names the earliest such end.

So keep the amount as it was before each end, and what you've entered since. To enter something late, start again from there:

```stet
import local/expiring { Amount, CarryOver, Demand, Portion, TooLate }

fn main() {
  plan = [CarryOver { starts: 0, ends: 365, cap: 5, expires: 455 }]
  before_new_year = Amount.of([Portion { units: 8, starts: 0, expires: 365 }])
  since = [Demand { units: 1, at: 366 }]
  (january, _) = before_new_year.subtract_under(since, 366, plan)

  // It's day 370, and three days from December turn up.
  december = Demand { units: 3, at: 360 }
  (outcome, _) = january.remaining.subtract_under([december], 370, plan) catch TooLate(late) {
    Console.print("Starting again from before {late.ends}")  // 365
    before_new_year.subtract_under(since + [december], 370, plan)
  }

  Console.print("{outcome.remaining.total()} remain")  // 4
}
```
The new outcome and its reports replace all those since that amount. For a late grant, add it to the earlier amount. To cancel a booking, leave it out of the demands, or if it had already been subtracted from the earlier amount, add its units back to that one.

The refusal has limits:
- What remains after any call keeps the past, even if it's empty, or saved and read back. A sum has the later past of its two amounts, and adding is never refused as too late: the next call under that carry-over is.
- **An amount that's made from portions, shifted, or was saved before amounts had a past has been through none.** Nor have the used and lapsed units. So `Amount.of(a.portions)` forgets, and the same carry-over can then move more units with a fresh cap.
- **Only the carry-overs in the list are checked.** A call that takes none, or a list that leaves out the past one, still lets a late demand draw on carried units.
- Only ends are remembered. If you add or change a carry-over that ends at or before the latest one, it's past too.
- `==` ignores the past, so save what remains even if it equals what you had. For the same reason an amount can't be a Map's key or a Set's item, though its `portions` can.
- The past is saved as one more entry in the list of portions, such as `{"units":0,"starts":365,"carried_through":365}`. Amounts that earlier versions saved still read, as JSON or bytes. If your project records its saved types, `stet check` asks you to confirm that with `stet accept` when you upgrade. An earlier version can't read the new bytes, and in JSON it drops the past, or refuses it if it's strict.

## Using units before they lapse
What's spare includes units that would keep. A reminder says how many to take today so that they don't lapse by a deadline:

```stet
import local/expiring { Amount, CarryOver, Demand, Portion }

fn main() {
  leave = Amount.of([
    Portion { units: 25, starts: 0, expires: 365 },
    Portion { units: 25, starts: 365, expires: 730 },
  ])

  plan = [CarryOver { starts: 0, ends: 365, cap: 5, expires: 455 }]
  summer = Demand { units: 17, at: 200 }

  // It's October. Eight days are spare, but five of them will carry.
  reminder = leave.reminder_under(300, 365, [summer], plan)
  Console.print("Take {reminder.to_take} days today, or lose {reminder.saved} at New Year")  // 3, 3

  // The button books them as one more demand.
  booked = [summer, Demand { units: reminder.to_take, at: 300 }]
  (outcome, _) = leave.subtract_under(booked, 365, plan)
  Console.print("{outcome.lapsed.total()} lapsed")  // 0
}
```

| Call | What it does |
|-|-|
| `a.reminder(today, deadline, known)` | Returns a `Reminder { to_take, saved }`: the fewest units to take today so that as few as possible lapse by the deadline, and how many fewer lapse than if none are taken. It fails as `spare` does. |
| `a.reminder_under(today, deadline, known, carry_overs)` | The same, counting every carry-over, past or future. It fails as `spare_under` does. |

- A unit lapses by the deadline if it's unused and expires at or before it. A carried unit goes by its new expiry.
- If nothing can be saved, as for a deadline at or before today, both numbers are zero.
- Under carry-overs, `to_take` can be more than `saved`, since units that would have carried may be drawn first.
- **A reminder never says to take more than is spare.** Under carry-overs, taking more might save more, but a known demand would then go short.
- As with what's spare, subtract any known demands from before today before or along with what you take.

A reminder asks what's spare, and then draws the demands once for each bit of that. It takes about twice as long as asking what's spare on the ten years above, and about two seconds on 200,000 portions and demands with none.

## What's proved
The claims are in expiring.stet, under.stet, reminders.stet, saving.stet, portions.stet, carrying.stet and proved.stet, and most of their terms are in rules.stet and carry_rules.stet. Every call ends, and none panics, whatever the numbers.

Of the calls that take no carry-overs:
- Used, lapsed and remaining units add up to the original, in total and for each window. What lapsed has expired by `now`, and what remains hasn't.
- Demands take turns by time, and then as they were listed. Draws and shortfalls come in that order.
- Each demand gets exactly what it asked for, less any shortfall that's reported. It never draws outside a portion's window, and never passes over a usable unit that expires sooner.
- No other way of handing out the units serves more. A demand is short only by what it couldn't get without taking from those ahead of it.
- `subtract` and `spare` fail exactly when no way of handing out the units would meet every demand. They name the first that's short, and say by how much.
- If you take up to `spare` today, along with the known demands, all of them are met. If you take any more, they aren't.
- If you take up to `spare_despite_shortfalls` today, you get it all, and each known demand is exactly as short as it was. If you take any more, more units are missing in total.
- Subtracting in two steps leaves as many units missing in total as doing it in one, if no demand of the second step is before the first's `now` or any of its demands. So once you've subtracted the past demands and no more than `spare`, what remains meets the planned ones.
- `a.covers(b, now)` is true exactly when every list of demands from `now` on that can be subtracted from b can be subtracted from a. `compare` gives that answer both ways round. `find_gap` is none exactly when a covers b, and is otherwise such a list that b can meet and a can't.
- Splitting a portion's units in two gives an equal amount.
- Adding and advancing keep every unit in its window, and shifting moves each window by the offset.
- `Portion.of` refuses just negative units and empty windows.
- A record that holds an amount and a list of demands reads back from its JSON with the same portions and demands. One that holds a shortfall, any other failure, a draw, a report or a reminder reads back as it was.

Under carry-overs:
- The used, lapsed and remaining units, the reports and the shortfalls are those that you'd get by living through every time in turn: first its carry-over, and then its demands, each drawing on what expires soonest.
- Used, lapsed and remaining units add up to the original. No unit's start changes, and its expiry changes only by a carry-over that's reported.
- Each carry-over that ends by `now` has one report, earliest first. None carries more than its cap.
- If you take up to what's spare today, you get it all, and each known demand is exactly as short as it was. If you take any more, you're short today, or a known demand is shorter.
- Subtracting in two steps, with the same carry-overs, gives the same used, lapsed and remaining units as in one, and leaves each demand of the second step just as short. That's if the first step's demands are at or before its `now`, and the second's are from then up to its own `now`. The steps are too late only if the one call would be.
- Each call fails with `SameEnd`, `TooLate`, `NotSettled` or the first `Shortfall` exactly when it's said to above. `TooLate` names the earliest end.
- `CarryOver.of` refuses just a negative cap, an empty period, and an expiry at or before the end.

Of what's entered late:
- However often you add any amount to what remains and subtract any demands, under the same carry-overs, none moves more than its cap in all. Once one has moved any units, no demand from before its end is served.
- Starting from nothing, you're never too late if `now` never goes back, no demand is from before the last `now`, and what you add has no past and hadn't expired by then. What an amount has been through changes no units, reports or shortfalls in a call that isn't refused.
- What remains has the amount's past, and that of each carry-over that was applied. A sum has the later past, and an amount that's made from portions or shifted has none. The entries that an amount is saved as give back its portions and its past.
- Two amounts are equal exactly when their portions are.

Of reminders, with or without carry-overs:
- If you take `to_take` units today, along with the known demands, exactly `saved` fewer lapse by the deadline than if you take none, and no demand goes short.
- Taking any fewer saves fewer, and taking any more, up to what's spare, saves no more.
- Both numbers are zero if nothing is saved, or the deadline is at or before today.
- A reminder fails with `SameEnd`, `TooLate` or the first `Shortfall` exactly when asking what's spare does.
- The saving from `reminder_under` shows in what `subtract_under` returns as lapsed once every carry-over has happened. Count only the units that expired by the deadline, since taking today's can save later ones too.

## Where the proofs stop
- An amount doesn't remember its demands, so a late one is refused only across a carry-over's end. If you subtract today's units before an earlier demand, even the spare or a reminder's can leave that demand short. The limits under "Entering something late" apply too.
- The proofs take the standard library's claims as given, and don't cover running out of memory.
- Your own code still panics if it writes a `Portion { … }` or a `Demand { … }` with negative units or an empty window, or a `CarryOver { … }` that `CarryOver.of` would refuse.
- To prove that your own function can't panic in these calls, give it `claim never panics`. A `must not panic` line in your file refuses some of them, since their safety rests on the package's claims.

## What's only tested
- That subtracting in two steps with no carry-overs leaves the same demands short as doing it in one.
- The names in the JSON, and reading JSON that the package didn't write, including what earlier versions saved, and refusing a saved portion or shortfall with negative units, or an empty window.
- That an amount's past survives the JSON or the bytes themselves, and that the used and lapsed units have none.
- Saving a carry-over and reading it back, and that an empty list of carry-overs gives the same answers as the calls that take none.
- That a reminder's saving shows in what `subtract` returns as lapsed, or when today's units are subtracted first and the planned demands later.
- Speed, the wording of failures, which end a `SameEnd` or a `NotSettled` names, and the demo.
