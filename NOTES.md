# Notes

## Open questions about the spec
- Have the used and lapsed units been through the carry-overs too? The ticket says only that what remains keeps its past. So they've been through none, like an amount that's made from their portions, and they're saved as they always were. Adding them back to what remains is still too late, but by themselves they would carry with a fresh cap.

## Rules that must always hold
1. Used, lapsed and remaining units add up to what I had, under any carry-overs. No unit's start changes, its expiry changes only by a carry-over, and no carry-over moves more than its cap.
2. A demand never draws on a portion before it starts or once it has expired.
3. A demand draws first on the usable portion that expires soonest, by the expiry that it has at the time, even where another choice would have carried more.
4. With no carry-overs, I'm never told that I'm short if there was some way to meet all my demands. Under carry-overs, "short" means short when drawing by rule 3.
5. If I take what I'm told I may take today, or what a reminder tells me to, after or along with any known demands from before today, and under the same carry-overs, no known demand goes short. If I take one more than is spare, today's or a known one does.
6. Splitting a portion in two changes no total.
7. If one amount is said to cover another, it can meet any demands that the other can. If it's said not to, there are demands that show it. Both are with no carry-overs, since comparing takes none.
8. Demands are served from earliest to latest, and those for the same time in the order that they were listed. If I'm refused for a shortfall, I'm told of the first that's short.
9. If a known demand is short already, taking what I'm told is spare despite that, under the same carry-overs, leaves no single demand any shorter. Taking one more leaves today's or a known one shorter.
10. No call panics or runs forever, however large the numbers are.
11. Bringing an amount up to date in steps, each with the same carry-overs and the demands since the last step, gives the same used, lapsed and remaining units as doing it in one.
12. If I take what a reminder tells me to, exactly as many fewer units lapse by its deadline as it said I'd save.
13. A reminder never tells me to take more than I need: taking any fewer saves fewer.
14. A reminder never says to take more than is spare, even where taking more would save more.
15. However often I update an amount under the same carry-overs, adding any portions in between, none moves more than its cap in all.
16. Under a list that has the carry-over, a demand from before its end never draws on units that it has already carried.
17. If I enter everything before I let its time pass, I'm never refused as too late, and what the amount has been through changes no answer.

## Other rules that a user would notice
- A window includes its start and not its expiry, so leave that's good through 31 March expires on 1 April.
- An amount moves through time in two ways: by letting time pass, so that portions lapse, and by shifting its windows.
- If a demand can't be met in full, the whole subtraction is refused. A call with another name takes what there is and lists what's missing.
- If a known demand is short already, asking what's spare is refused. A call with another name says how much leaves no demand any shorter.
- A known demand from before today counts like any other, so asking what's spare is refused if it's short.
- One amount covers another if, from a given time on, it can meet every list of demands that the other can. So two amounts may be incomparable.
- To split a portion is to divide its units between two portions with the same window. Cutting the window in two does change what can be covered.
- Of two usable portions that expire together, the one that started first is drawn on first.
- A saved portion that has no `expires` never expires, and nor do the units carried by a saved carry-over that has none. A saved amount with negative units, an empty window or too large a total is refused as it's read.
- If a saved amount's entries give several pasts, the latest counts.
- Two carry-overs with the same end are refused even if they're identical, or end after now. The refusal names the earliest such end.
- A demand for no units is refused as not settled like any other. The refusal names the earliest end that's after now.
- A past carry-over that ends after now is treated as any other that does, unless something is too late for it: it has no report, and a demand at or after its end is refused as not settled.
- A reminder saves as many units as taking anything up to the spare could. If that's none, as for a deadline at or before today, both of its numbers are zero.
- A reminder is refused just as asking what's spare is, even if its deadline has passed, or the demand that's short is after it.
