# Notes

## Open questions
None.

## Rules that must always hold
1. My route is one that I can travel: it goes from my start to my end, and never the wrong way down
   a one-way road.
2. Each of my errands is done exactly once, at a place on the route that offers it.
3. No errand is done before one that I said must come first.
4. No route that keeps the hours and my deadline ends earlier than mine, however far away its places
   are. So passing a place never makes me stop there.
5. The cost that I'm told is what the roads, the waits and the services cost, and what the errands
   add accounts for all of the difference from going straight there. No errand adds less than its
   service costs.
6. If any valid route can keep the hours and my deadline, I get one. If an errand has no place that I
   can reach, I'm told which, unless the trip has a fault that comes first (see the last rule below).
7. I always get a route or a reason that's true. The call never hangs or panics, unless it runs out
   of memory or a total cost doesn't fit in an Int.
8. A program that imports the package can be released, and needn't prove the package's claims unless
   it relies on them.
9. If I'm told that some errands conflict, or that there's no time for them, that's true, and each of
   them is part of the reason.
10. The times that I'm given are the true ones. By them, every stop fits inside one period of its
    place's hours, and I meet my deadline.
11. I set out at my departure time unless I ask to wait at home, and take a cheapest way to each stop
    and to the end. Each stop begins as early as its hours allow once I'm there.
12. Asking to wait at home never changes my roads, my places, their order or when I end.
13. I never set out before my departure time, and my cost is the time from setting out to the end.

## Other rules that a user would notice
- If several routes are cheapest, the same input always gets the same one, but which isn't promised.
- If several lists of errands conflict, or there's no time for several, the same input always gets
  the same one, but which isn't promised, and it needn't be the shortest.
- These limits hold whether or not I wait at home. "Usual" is README.md's city trip with no hours.
  - A night's closing or a lunch break makes that trip take at most about thirty times as long as
    usual, whenever I leave.
  - One kind that opens late makes it take at most about ten times as long, even if one of its places
    is always open.
  - Hours make it take at most about three times as long to name an errand that no place offers. One
    that there's no time for even alone is named within about ten times the usual time.
  - Places that have shut for good make a refusal take at most about three times as long, or ten times
    the usual time if that's more.
  - If every place is open from my departure until my trip would end with no hours, planning it takes
    at most about three times as long as with none.
- Finding the errands to blame doesn't slow a trip that has a route.
- Waiting at home can move a stop into a later period of its place's hours.
- A period may open and close at the same time, and then only a service that costs 0 fits in it.
- A deadline before the departure isn't malformed. It's missed, even with no errands.
- With no deadline, a route may end later than the largest time that a trip or a period can give.
- Every service's hours have to be in order, whether or not a trip would use it.
- An errand is a kind, so a trip that lists one kind twice is refused.
- Kinds are compared exactly, so "Cash" isn't "cash".
- An errand can be done at the start or at the end, and several can be done at one node. A route may
  use a node or a road more than once, and may pass the end before it finishes there.
- Parallel roads, roads from a node to itself, costs of 0 and repeated conditions are all accepted.
- A place that no way from the start to the end passes has no effect on a trip, whatever it charges.
- A trip with several faults gets one failure. A malformed trip comes first, then a circular order,
  then an unreachable end, which names no errand, then unreachable errands, and then a conflict.
  Those all ignore the clock. After them come a deadline that's missed even with no errands, errands
  that there's no time for even alone, and errands that there's no time for together. But for a
  circle, errands are named in the order of the trip's list.
