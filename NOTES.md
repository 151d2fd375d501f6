# Notes

## Open questions
None.

## Rules that must always hold
1. My route is one that I can travel: it goes from my start to my end, and never the wrong way down
   a one-way road.
2. Each of my errands is done exactly once, at a place on the route that offers it, and never before
   one that I said must come first.
3. Every stop fits inside one period of its place's hours, and I meet my deadline. No route that
   does so ends earlier than mine, however far away its places are, so passing a place never makes
   me stop there.
4. I take a cheapest way to each stop and to the end, and each stop begins as early as its hours
   allow once I'm there.
5. The times and costs that I'm told are the true ones. My cost is the time from setting out to the
   end, which is that of the roads, the waits and the services. What the errands add accounts for
   all of the difference from going straight there, and no errand adds less than its service costs.
6. I set out at my departure time, unless I ask to wait at home. Asking never makes me set out
   earlier, and never changes my roads, my places, their order or when I end.
7. If any valid route can keep the hours and my deadline, I get one. Otherwise I get the first true
   reason in README.md's order. It names each errand that has no place I can reach, if that's the
   reason, and never names an errand that isn't part of the reason.
8. The call never hangs or panics, unless it runs out of memory or a total cost doesn't fit in an
   Int.
9. A program that imports the package can be released, and needn't prove the package's claims unless
   it relies on them.

## Other rules that a user would notice
- An errand can be done at the start or at the end, and several can be done at one node. A route may
  use a node or a road more than once, and may pass the end before it finishes there.
- Parallel roads, roads from a node to itself, costs of 0 and repeated conditions are all accepted.
- Kinds are compared exactly, so "Cash" isn't "cash".
- A period may open and close at the same time, and then only a service that costs 0 fits in it.
- Every service's hours have to be in order, whether or not a trip would use it.
- A deadline before the departure isn't malformed. It's missed, even with no errands.
- With no deadline, a route may end later than the largest time that a trip or a period can give.
- Waiting at home can move a stop into a later period of its place's hours.
- A place that no way from the start to the end passes has no effect on a trip, whatever it charges.
- These limits on time hold whether or not I wait at home. "Usual" is the city trip of
  test/shared/cities.stet, with no hours.
  - A night's closing or a lunch break makes that trip take at most about thirty times as long as
    usual, whenever I leave.
  - One kind that opens late makes it take at most about ten times as long, even if one of its
    places is always open.
  - If every place is open from my departure until my trip would end with no hours, planning it
    takes at most about three times as long as with none.
  - A place is hopeless if the travel alone, from the start to there and on to the end, costs more
    than twice my cheapest route. Whatever they charge, hopeless places make a trip take at most
    about three times as long, and so do places that have shut for good before I leave. Shut places
    may make a refusal take ten times the usual time, if that's more.
  - Hours make it take at most about three times as long to name an errand that no place offers. One
    that there's no time for even alone is named within about ten times the usual time.
  - Only a trip that's refused spends any time on finding the errands to blame.
