# expiring
This package keeps count of things that come in portions, each usable only for a while, such as leave days, prepaid minutes or fresh stock. You subtract dated demands from an amount, and it tells you what was used, what lapsed and what remains. It also says how much you can take today without leaving a later demand short.

## Keeping a balance
Add the package to your project with `stet add PATH_TO_THIS_FOLDER local/expiring`. The first add and build can take a minute or more. This program follows someone's leave across New Year:

```stet
import local/expiring { Amount, CarryOver, Demand, Portion }

fn main() {
  leave = Amount.of([
    Portion { units: 25, starts: 0, expires: 365 },
    Portion { units: 25, starts: 365, expires: 730 },
  ])

  // Up to five unused days carry into the next year, until day 455.
  plan = [CarryOver { starts: 0, ends: 365, cap: 5, expires: 455 }]

  // It's day 300. Subtract what has happened, and keep what's only planned in a list.
  (autumn, _) = leave.subtract_under([Demand { units: 17, at: 200 }], 300, plan)
  var planned: List<Demand> = [Demand { units: 28, at: 380 }]
  Console.print("{autumn.remaining.spare_under(300, planned, plan)} days are spare")

  // Book the days that would lapse at New Year, unless that spends more than it saves.
  reminder = autumn.remaining.reminder_under(300, 365, planned, plan)
  Console.print("Take {reminder.to_take} today to save {reminder.saved}")
  if reminder.to_take <= reminder.saved {
    planned.push(Demand { units: reminder.to_take, at: 300 })
  }

  // It's day 400, and all of that has happened.
  (winter, reports) = autumn.remaining.subtract_under(planned, 400, plan)
  Console.print("{reports[0].carried} carried, and {reports[0].lost} were lost")
  Console.print("{winter.used.total()} more were used, and {winter.remaining.total()} remain")
}
```

```text
5 days are spare
Take 3 today to save 3
5 carried, and 0 were lost
31 more were used, and 2 remain
```

Units are whole numbers, and a time is any Int, in a unit that you choose and keep to. demo/main.stet uses calendar dates. An amount never changes, so each call returns a new one.

A **portion** is usable from `starts` until just before `expires`, or for good if that's none. A **demand** draws on the usable portions that expire soonest. What's still unused when it expires has **lapsed**.

A **carry-over** happens at `ends`, before any demand at that time. It concerns the unused units that expire exactly then, and that started at or after `starts`. Up to `cap` of them get the new expiry, and the rest lapse. You can pass the same list every time, in any order, since one that has already happened reports zeros. If you have no carry-overs, use the calls without `_under`.

## The calls
| Call | What it does |
|-|-|
| `Portion.of`, `CarryOver.of`, `Units.of` | They check your numbers, and return none for negative units or a negative cap, an empty window or period, or a new expiry that isn't after the period's end. Writing such a value out by hand would panic. |
| `p.is_usable_at(time)`, `p.has_expired_by(time)`, `p.shifted(offset)` | They read or move one portion's window. `shifted` returns none if it wouldn't fit in an Int. |
| `p.has_same_window(q)`, `p.expires_before(q)`, `p.goes_before(q)` | They compare two portions' windows. `goes_before` is the order that they're drawn on: soonest to expire, and then first to start. |
| `Amount.of(portions)`, `Amount.empty()`, `a.plus(b)` | They make and add amounts. A total that wouldn't fit in an Int fails with `TooManyUnits`. |
| `a.portions`, `a.total()`, `a.usable_at(time)` | They read an amount. It has one portion for each window, soonest to expire first. |
| `a.shifted(offset)` | It moves every window, or fails with `TimeOutOfRange` if one wouldn't fit in an Int. |
| `a.advance_to(now)` | It lets time pass, and returns what `lapsed` and what's `remaining`. |
| `a.subtract(demands, now)` | It also returns what was `used`, and the `draws` that say which demand got what. If the demands can't all be met, it fails with the earliest `Shortfall`. |
| `a.subtract_partly(demands, now)` | It takes what there is, and returns the shortfalls too. |
| `a.spare(today, known)` | It returns the most that you can take today with every known demand still met. It fails with the earliest `Shortfall` if one is short already. |
| `a.spare_despite_shortfalls(today, known)` | It returns the most that you can take today with no known demand left any shorter. |
| `a.reminder(today, deadline, known)` | It returns the fewest units `to_take` today so that as few as possible lapse by the deadline, and how many that has `saved`. It fails as `spare` does. |
| `a.covers(b, now)`, `a.compare(b, now)`, `a.find_gap(b, now)` | One amount covers another if it can meet every list of demands, from `now` on, that the other can. By that measure it's `:less`, `:same`, `:more` or `:incomparable`. A gap is some demands that b can meet and a can't. |

Each call from `advance_to` to `reminder` has an `_under` form, which takes the carry-overs last. Advancing and subtracting apply those that end by `now`, and return a tuple that ends with their reports, each a `CarryReport { ends, carried, lost }`. Asking what's spare, or for a reminder, counts them all. These forms refuse three more things, in this order, before any `Shortfall`:
- `SameEnd` means that two carry-overs have the same end.
- `TooLate` means that something was entered after a carry-over that it should have come before. An amount remembers its **past**, the end of the latest carry-over that it has been through, which `a.carried_through()` returns. It's too late if a carry-over in the list ends by then, and either concerns units that the amount holds, or ends after a demand's time or a question's `today`.
- `NotSettled` means that you're subtracting a demand at or after the end of a carry-over that ends after `now`.

Amounts, outcomes, carry-overs and failures can all be saved in a record of yours that `is Json`. `stet doc local/expiring` lists every call, and NOTES.md has the finer rules.

## Limits
**Subtract demands in the order that they happened.** An amount doesn't remember its demands, or the `now` of a call, and a subtracted demand keeps the units that it drew. So subtract any known demands from before today before or along with what you take today. Otherwise even the spare units, or a reminder's, can leave one short.

**Keep the amount as it was before each carry-over's end, and what you've entered since.** To enter something late, start again from there: add the late grant or demand, or leave out the canceled one. If a canceled demand had already been subtracted from that earlier amount, add its units back to it. The new outcome and its reports replace all those since.

**`TooLate` can't catch everything.**
- What remains keeps its past, even if it's empty or saved, and a sum has the later past of the two. But used units, lapsed units, and an amount that's shifted or made from portions have none, so they can carry again with a fresh cap.
- Only the carry-overs in the list are checked. A call that takes none, or a list that leaves out the past one, lets a late demand draw on carried units. Adding is never too late, though the next call may be.
- Only ends are remembered. If you add or change a carry-over that ends at or before the latest one, it's past too.
- `==` ignores the past, so save what remains even if it equals what you had. For the same reason an amount can't be a Map's key or a Set's item, though its `portions` can.

**A carry-over has to end exactly when the units expire.** If it misses by one, it carries nothing and reports nothing lost, though they all lapse.

**Under carry-overs, "short" means short when each demand draws on what expires soonest.** Another choice might have carried more. If one unit expires at 10 but could carry until 30, and another expires at 20, a demand at 5 takes the first, and a demand at 25 is then short. Comparing takes no carry-overs, so an amount that covers another may not do so under them.

**Compare a reminder's two numbers before you book it.** Units that would have carried may be drawn first, so it can spend many units that would keep in order to save one. It never says to take more than is spare, even if that would save more.

**Read a file that people edit with `json.decode_strict`.** `json.decode` skips a misspelled `expires`, in a portion or in a carry-over, and those units then never expire.

## Speed
These timings are for native builds.
- With no carry-overs, a call on n portions and demands takes O(n log n) time or less, and a dozen calls on 200,000 of each take about two seconds. `plus` copies both amounts, so give many portions to one `Amount.of`.
- A carry-over takes O(log n) time, and as much again for each portion that it concerns. Subtracting a day at a time through ten years of daily portions, demands and carry-overs takes half a second in all.
- Under carry-overs, asking what's spare repeats the work once for each bit of the amount's total. On those ten years, with billions of units a day, it takes a few hundredths of a second. If every day's portion carries again every day, it takes about six seconds.
- A reminder asks what's spare, and then repeats the work once for each bit of that. It takes about twice as long on those ten years, and about two seconds on 200,000 portions and demands with no carry-overs.

## What's proved
Every call ends, and none panics, whatever the numbers. The claims are on the functions that they describe, and those about several calls are in proved.stet.

With or without carry-overs:
- Used, lapsed and remaining units add up to the original. What lapsed has expired by `now`, and what remains hasn't.
- Demands take turns by time, and then as they were listed. Each gets what it asked for, less any shortfall that's reported. It never draws outside a portion's window, or passes over a usable unit that expires sooner.
- Each call fails exactly when it's said to above, and a `Shortfall` or a `TooLate` names the earliest. `Portion.of` and `CarryOver.of` refuse just what the table says.
- If you take up to what's spare today, along with the known demands, you get it all, and each of them is exactly as short as it was. If you take any more, you or they go shorter.
- If you take what a reminder says, along with the known demands, exactly `saved` fewer units lapse by the deadline, and no demand goes short. Taking any fewer saves fewer, and taking more of what's spare saves no more. Both numbers are zero if nothing is saved, or the deadline is at or before today.

With no carry-overs:
- No other way of handing out the units serves more, so you're refused only if no way would meet every demand.
- No unit changes its window, except that shifting moves each by the offset. Splitting a portion's units in two gives an equal amount, and two amounts are equal exactly when their portions are.
- Subtracting in two steps leaves as many units missing as doing it in one, if no demand of the second step is before the first's `now` or any of its demands.
- `covers`, `compare` and `find_gap` mean exactly what the table says.

Under carry-overs:
- The units, reports and shortfalls are those that you'd get by living through every time in turn. No unit's start changes, and its expiry changes only by a carry-over. Each that ends by `now` has one report.
- Subtracting in two steps with the same carry-overs gives the same units as in one, and leaves the second step's demands just as short. That's if the first step's demands are at or before its `now`, and the second's are from then up to its own `now`.
- However often you add to what remains and subtract from it under the same carry-overs, none moves more than its cap in all. Once one has moved any units, no demand from before its end is served.
- Starting from nothing, you're never too late if `now` never goes back, no demand is from before the last `now`, and what you add has no past and hadn't expired by then.
- What remains keeps the amount's past, and gains that of each carry-over that was applied. A sum has the later past, and an amount that's shifted or made from portions has none. The past changes no answer in a call that isn't refused.

A record of amounts, demands, draws, reports, reminders or failures reads back from its JSON equal to what it was.

The proofs take the standard library's claims as given, and don't cover running out of memory. To prove that your own function can't panic in these calls, give it `claim never panics`. A `must not panic` line in your file refuses some of them, since their safety rests on the package's claims.

## What's only tested
- With no carry-overs, subtracting in two steps leaves the same demands short as doing it in one.
- An empty list of carry-overs gives the same answers as the calls that take none.
- A reminder's saving shows in what plain `subtract` returns as lapsed, as it's proved to for `subtract_under`. It also shows when today's units are subtracted before the planned demands.
- An amount's past survives the JSON or the bytes themselves, and used and lapsed units have none.
- Carry-overs and outcomes read back as they were saved. The names in the JSON don't change, what earlier versions saved still reads, and a saved value that breaks a rule is refused.
- Speed, the wording of failures, the end that a `SameEnd` or a `NotSettled` names, the demo and the example above are only tested too.

If you already use an earlier version, read UPGRADING.md.
