# Notes

## Open questions about the spec
- **Is a portion usable at its expiry time?** We say no. A window includes its start and not its expiry, so leave that's good through 31 March expires on 1 April.
- **What does it mean to move an amount through time?** It could be letting time pass, so that portions lapse, or moving the windows. We offer both.
- **What if a demand can't be met in full?** We refuse the whole subtraction. A call with another name takes what there is and lists what's missing.
- **How much may be taken today if a known demand is short already?** No number keeps every demand whole, so we refuse to give one. A call with another name says how much leaves no demand any shorter.
- **What if a known demand is from before today?** The spec speaks only of later ones. We count it like any other, so a caller can keep the original portions and pass every demand. But then no number is given if it's short, and a caller who subtracts today's units before it can leave a later demand short. The alternative is to refuse a list that has such a demand.
- **What does it mean to compare by what amounts can still cover?** One covers another if, from a given time on, it can meet every list of demands that the other can. So two amounts may be incomparable.
- **What is it to split a portion?** We take it to be dividing its units between two portions with the same window. Cutting the window in two does change what can be covered.

## Rules that must always hold
1. Used, lapsed and remaining units add up to what I had, and no unit changes its window on the way.
2. A demand never draws on a portion before it starts or once it has expired.
3. A demand draws first on the usable portion that expires soonest.
4. I'm never told that I'm short if there was some way to meet all my demands.
5. If I take what I'm told I may take today, after or along with any known demands from before today, no known demand goes short. If I take one more, one does.
6. Splitting a portion in two changes no total.
7. If one amount is said to cover another, it can meet any demands that the other can. If it's said not to, there are demands that show it.
8. Demands are served from earliest to latest, and those for the same time in the order that they were listed. If I'm refused, I'm told of the first that's short.
9. If a known demand is short already, taking what I'm told is spare despite that leaves no single demand any shorter.
10. No call panics or runs forever, however large the numbers are.

## Other rules that a user would notice
- Of two usable portions that expire together, the one that started first is drawn on first.
- A saved portion that has no `expires` never expires. A saved amount with negative units, an empty window or too large a total is refused as it's read.
