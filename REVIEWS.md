# Reviews

## 2027-01-08, at 9fa2fda
"25 in 0..365" is a portion that starts at 0 and expires at 365. Y is the carry-over with period 0..365, cap 5 and new expiry 455.

### What I tried
All of it was from a new project that added the package.
- 30,000 small random cases, with many ties, empty and unsorted lists, negative times and chains of carry-overs, against a separate model that moves one unit at a time. Subtracting what there is, both ways of asking what's spare, and reminders agreed, with and without carry-overs. So did their refusals, and `compare`.
- The largest and smallest Ints as units, caps and times, and 13 odd or broken JSON records with both readers. Nothing panicked.
- 200,000 portions that share a start or an expiry, or nest, with as many demands at one time. No call took much over a second. On ten years of daily portions with monthly carry-overs, a reminder took 0.7 to 2.7 s, as the units went from 8 a day to 8 × 10^14.
- README.md's three examples, its advice on `claim never panics`, and the demo. They do as it says.
- Each gap that README.md and NOTES.md name, and entering a grant or a demand late.

### Bugs
**1. A carry-over that has already happened carries again, past its cap, if units are added late.**
- **Input:** Take 23 in 0..365, and call `advance_to_under(366, [Y])`. It carries 5 and loses 18. December's leave is then posted late, so add 2 in 334..365 to what remains, with `plus`. Call `advance_to_under(370, [Y])` on that.
- **Right answer:** 5 units remain, as they do if both portions are there from the start, or else the call is refused. NOTES.md's rule 1 says that no carry-over moves more than its cap. README.md, as reviewed, says "you can pass the same one every time, since a carry-over that has already happened finds nothing to move and reports zeros".
- **What it did:** It reported Y again, with 2 carried and 0 lost, and left 7 units that are good until 455, with no warning. Each call by itself keeps to the cap, which is all that's claimed.

### For the owner to decide
These are as README.md or NOTES.md describes them, but could hurt a user.
1. **Many carry-overs are slow.** Take ten years of a data plan with 2,000,000,000 bytes a day, half of them used, and the rest rolling over for one day. Asking what's spare took 34 s, and a reminder 62 s, though no more than two portions are ever usable at once. On 200,000 portions and demands with 120 carry-overs, those took 64 s and 114 s. These were timed with other runs going. README.md gives no time for a reminder in either case.
2. **A demand that's entered late can cost units.** From 8 in 0..365 under Y, subtracting 3 at 360 leaves 5 at 370. If the amount was first advanced to 366, the same call leaves 2, with no warning: the 3 that it would have used have lapsed, and it draws on carried ones. Likewise, with 1 in 0..10, 1 in 5..20 and a known demand for 1 at 2, one unit is spare at 6, but subtracting that first leaves the known demand short.
3. **`json.decode` skips a misspelled `expires` in a carry-over too.** With `"expiry": 455`, the carried units never expire. `json.decode_strict` refuses it. README.md warns of this only for portions.
4. **`compare` can favor the amount that's worse under carry-overs.** It says that 5 in 0..400 is `:more` than 5 in 0..365. Under Y, only the second meets a demand for 5 at 420.
5. **A reminder can say (0, 0) when a unit could be saved,** if saving it would leave a known demand short. That's the open question in NOTES.md, and its example does as it says. It seems the safer choice.
