# Notes

## Rules that must always hold
1. Used, lapsed and remaining units add up to what I had, under any carry-overs. No unit's start changes, and its expiry changes only by a carry-over. No carry-over moves more than its cap in all, however often I update the amount under the same ones, adding any portions in between.
2. A demand never draws on a portion before it starts or once it has expired. Under a list that has the carry-over, a demand from before its end never draws on units that it has already carried.
3. Demands are served from earliest to latest, and those for the same time in the order that they were listed. Each draws first on the usable portion that expires soonest, by the expiry that it has at the time, even where another choice would have carried more.
4. With no carry-overs, I'm never told that I'm short if there was some way to meet all my demands. Under carry-overs, "short" means short when drawing by rule 3. If I'm refused for a shortfall, I'm told of the first that's short.
5. If I take what I'm told is spare today, after or along with any known demands from before today, and under the same carry-overs, I get it all, and no known demand goes short, or any shorter than it was. If I take one more, today's or a known one does. A reminder never says to take more than is spare, even where that would save more.
6. If I take what a reminder tells me to, exactly as many fewer units lapse by its deadline as it said I'd save. Taking any fewer saves fewer.
7. Splitting a portion in two changes no total.
8. If one amount is said to cover another, it can meet any demands that the other can. If it's said not to, there are demands that show it. Both are with no carry-overs, since comparing takes none.
9. Bringing an amount up to date in steps, each with the same carry-overs and the demands since the last step, gives the same used, lapsed and remaining units as doing it in one. If I enter everything before I let its time pass, I'm never refused as too late, and the amount's past changes no answer.
10. No call panics or runs forever, however large the numbers are.

## Other rules that a user would notice
- To split a portion is to divide its units between two portions with the same window. Cutting the window in two does change what can be covered.
- `expires_before` looks only at the expiries. Two portions that never expire count as expiring together, and of two with the same window, neither goes before the other.
- A known demand from before today counts in a question, so asking what's spare is refused if it's short.
- The units that a carry-over concerns share its cap, and those that started last carry first. They keep their start, so they carry again only under a period that reaches back to it.
- Draws, used units and lapsed units show the window that they had when they were drawn or lapsed.
- Reports come earliest first. A carry-over that was applied is past even if it carried nothing.
- Two carry-overs with the same end are refused even if they're identical, or end after now. The refusal names the earliest such end.
- Even a demand for no units can be refused as not settled. The refusal names the earliest end that's after now.
- A past carry-over that ends after now has no report, and a demand at or after its end is refused as not settled, unless something is too late for it.
- For a reminder, a unit lapses by the deadline if it's unused and expires at or before it. A carried unit goes by its new expiry.
- A reminder is refused just as asking what's spare is, even if its deadline has passed, or the demand that's short is after it.
- A saved portion with no `expires` never expires, and nor do the units carried by a saved carry-over with none. A saved amount with negative units, an empty window or too large a total is refused as it's read, and so is a carry-over that `CarryOver.of` would refuse.
- If a saved amount's entries give several pasts, the latest counts.
