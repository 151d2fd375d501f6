# Notes

## Open questions
- **What does an errand "add to the trip"?** SPEC.md doesn't say. Here it's the errand's service cost
  plus its detour: how much more travel the trip takes with this stop than it would if the traveler
  went straight to the end after the stop before. These shares add up to the whole extra cost. The
  other reading, what skipping the errand would save, doesn't add up: two errands at one distant
  mall would each seem to add no travel.
- **Can a trip need the same kind twice?** SPEC.md says "one place of each required kind", so an
  errand is a kind, and a trip that lists one twice is refused.
- **How quick does a "small list" have to be?** SPEC.md gives no sizes or times. In a town of 90,000
  nodes, 8 to 10 errands usually take a few seconds at most, but can take 30 to 50 s and gigabytes
  (README.md has the cases). A call has no limit of its own, and up to 64 errands are accepted. The
  alternatives are stronger bounds, which cost more on every easy trip, or a limit on the work, which
  would refuse some trips that have a route.
- **Should more failures name an errand?** SPEC.md says that "an errand with no reachable place is
  named". Here that means no place on any way from the start to the end, whatever the conditions.
  So if one-way roads put the only pharmacy ahead of the cash machine that has to come first, the
  failure is `:conflicting_errands`, which names neither. And if the end itself can't be reached, no
  errand is named, even one that nobody offers. The alternative is to name them in both cases.

## Rules that must always hold
1. My route is one that I can travel: it goes from my start to my end, and never the wrong way down
   a one-way road.
2. Each of my errands is done exactly once, at a place on the route that offers it.
3. No errand is done before one that I said must come first.
4. No valid route is cheaper than mine, so passing a place never makes me stop there.
5. The cost that I'm told is what the roads and the services cost, and what the errands add accounts
   for all of the difference from going straight there. No errand adds less than its service costs.
6. If there's a valid route, I get one. If an errand has no place that I can reach, I'm told which,
   unless the trip has a fault that comes first (see the last rule below).
7. I always get a route or a reason that's true. The call never hangs or panics, unless it runs out
   of memory or a total cost doesn't fit in an Int.
8. A program that imports the package can be released, and needn't prove the package's claims unless
   it relies on them.

## Other rules that a user would notice
- If several routes are cheapest, the same input always gets the same one, but which isn't promised.
- Kinds are compared exactly, so "Cash" isn't "cash".
- An errand can be done at the start or at the end, and several can be done at one node. A route may
  use a node or a road more than once, and may pass the end before it finishes there.
- Parallel roads, roads from a node to itself, costs of 0 and repeated conditions are all accepted.
- A place that no way from the start to the end passes has no effect on a trip, whatever it charges.
- A trip with several faults gets one failure. A malformed trip comes first, then a circular order,
  then an unreachable end, and then unreachable errands, in the order of the trip's list.
