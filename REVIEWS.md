# Reviews

## 2027-01-08, at 9fa2fda
"25 in 0..365" is a portion that starts at 0 and expires at 365. Y is the carry-over with period 0..365, cap 5 and new expiry 455.

### What I tried
All of it was from a new project that added the package.
- 30,000 small random cases, with many ties, empty and unsorted lists, negative times and chains of carry-overs, against a separate model that moves one unit at a time. Subtracting what there is, both ways of asking what's spare, and reminders agreed, with and without carry-overs. So did their refusals, and `compare`.
- The largest and smallest Ints as units, caps and times, and 13 odd or broken JSON records with both readers. Nothing panicked.
- 200,000 portions that share a start or an expiry, or nest, with as many demands at one time. No call took much over a second. On ten years of daily portions with monthly carry-overs, a reminder took 0.7 to 2.7 s, as the units went from 8 a day to 8 × 10^14.
- README.md's three examples, its advice on `claim never panics`, and the demo. They do as it says.
- Each gap that README.md and NOTES.md name, and entering a grant or a demand late.

### Bugs
**1. A carry-over that has already happened carries again, past its cap, if units are added late.**
- **Input:** Take 23 in 0..365, and call `advance_to_under(366, [Y])`. It carries 5 and loses 18. December's leave is then posted late, so add 2 in 334..365 to what remains, with `plus`. Call `advance_to_under(370, [Y])` on that.
- **Right answer:** 5 units remain, as they do if both portions are there from the start, or else the call is refused. NOTES.md's rule 1 says that no carry-over moves more than its cap. README.md, as reviewed, says "you can pass the same one every time, since a carry-over that has already happened finds nothing to move and reports zeros".
- **What it did:** It reported Y again, with 2 carried and 0 lost, and left 7 units that are good until 455, with no warning. Each call by itself keeps to the cap, which is all that's claimed.

### For the owner to decide
These are as README.md or NOTES.md describes them, but could hurt a user.
1. **Many carry-overs are slow.** Take ten years of a data plan with 2,000,000,000 bytes a day, half of them used, and the rest rolling over for one day. Asking what's spare took 34 s, and a reminder 62 s, though no more than two portions are ever usable at once. On 200,000 portions and demands with 120 carry-overs, those took 64 s and 114 s. These were timed with other runs going. README.md gives no time for a reminder in either case.
2. **A demand that's entered late can cost units.** From 8 in 0..365 under Y, subtracting 3 at 360 leaves 5 at 370. If the amount was first advanced to 366, the same call leaves 2, with no warning: the 3 that it would have used have lapsed, and it draws on carried ones. Likewise, with 1 in 0..10, 1 in 5..20 and a known demand for 1 at 2, one unit is spare at 6, but subtracting that first leaves the known demand short.
3. **`json.decode` skips a misspelled `expires` in a carry-over too.** With `"expiry": 455`, the carried units never expire. `json.decode_strict` refuses it. README.md warns of this only for portions.
4. **`compare` can favor the amount that's worse under carry-overs.** It says that 5 in 0..400 is `:more` than 5 in 0..365. Under Y, only the second meets a demand for 5 at 420.
5. **A reminder can say (0, 0) when a unit could be saved,** if saving it would leave a known demand short. That's the open question in NOTES.md, and its example does as it says. It seems the safer choice.

## 2027-01-08, a second review, at c467325
I found no new bug, but bug 1 above is still there, and is easier to meet than it looked. Portions and Y are written as above.

### What I tried
I looked where the first review didn't, again from a new project that added the package.
- 20,000 random accounts, with up to 39 portions of up to 10^12 units, lived through a day at a time and saved each day as JSON or bytes. On some days they took what was spare, or what a reminder said. The units, reports and shortfalls matched those of one call, and no known demand got shorter. Each reminder saved what it said, and asking again gave (0, 0).
- The package inside JavaScript and Wasm builds. On 20,000 random cases, with units and times around 2^31 and 2^53, and times at the ends of an Int, both gave the native build's answers.
- A saved account, in both formats, cut at every length and with each byte set to every value. Every cut one was refused, any amount that was read was well formed, and nothing panicked.
- Canceling a demand, changing a carry-over after its end, shifting or adding amounts before one, and mixing calls that take carry-overs with calls that don't.
- Comparing amounts of 200,000 portions that are equal, or whose gap needs 200,000 demands. No call took much over a second. `stet release` passes on the package, and on a JavaScript library that uses it.

### Bugs
**Bug 1 again: canceling leave after the year's end gets round the cap altogether.** No late grant is needed.
- **Input:** From 25 in 0..365, under Y, subtract 5 at each of 100, 200, 300 and 360, with now 366. It carries the other 5. Then cancel the four bookings one at a time: add each draw's `portion` back with `plus`, and call `advance_to_under(370, [Y])`.
- **Right answer:** 5 units remain, as they do if no leave was ever booked, or else the call is refused. The carry-over ticket and NOTES.md's rule 1 say that no carry-over moves more than its cap.
- **What it did:** It left 10, 15, 20 and then all 25 units good until 455. `spare_under(370, [], [Y])` offered the same numbers straight after each `plus`, and it returns no report that would give the second carry away.

### For the owner to decide
1. **A reminder can spend any number of units that would keep for good, to save one.** Take 25 in 0..365 and 1 in 300..370, under period 0..365, cap 25, never to expire. At 340 with deadline 370 it says (26, 1). Pressing the button leaves nothing, where ignoring it leaves 25 for good, and asking at 365 gives (1, 1). That follows the ticket's case 5, and README.md says that `to_take` can be more than `saved`, but its example books the days without comparing them.
2. **A carry-over that misses the expiry by one carries nothing, and reports nothing lost.** For 25 in 0..365, with Y's end written as 364, as "31 December" might be, all 25 lapse, and the report is 0 carried and 0 lost. Shifting 8 in 0..365 by one loses all 8 under Y, with the same zeros. That's as the ticket says, but it's also how a year with nothing left over is reported.
3. **Passing the same carry-overs every time is slow,** though README.md suggests it. Stepping daily through ten years took 3 to 10 s in all with monthly ones, and 88 s with daily ones. Leaving out those that had already happened left the same units in under half a second.
4. **In a JavaScript release, a reminder at the ticket's size takes 7 to 10 s,** and asking what's spare takes 3 to 6 s. The tickets ask for a few seconds at most, and name no target. Native and Wasm builds took 2 s or less.
5. **A `Shortfall` can't go in a record that `is Json`,** though an `Outcome` and a `CarryReport` can. The compiler refuses it, so a caller has to copy its fields to save or send them.
