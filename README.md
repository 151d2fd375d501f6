# Errands Along the Way

A Stet package that finds the cheapest route that passes one place of each required kind. It chooses
both the places and their order, under conditions such as "the cash machine before the pharmacy",
and plans around opening hours and a deadline.

Add it to a program with `stet add PATH/TO/THIS/FOLDER local/errands`.

```stet
import local/errands { Before, Road, Service, Town, Trip }

fn main() {
  roads = [
    Road { from: 0, to: 1, cost: 4 },
    Road { from: 1, to: 2, cost: 6 },
    Road { from: 1, to: 3, cost: 2 },
  ]

  services = [
    Service { node: 1, kind: "pharmacy", cost: 3 },
    Service { node: 3, kind: "cash", cost: 1 },
    Service { node: 2, kind: "mailbox" },
  ]

  town = Town.new(4, roads, services)
  trip = Trip {
    start: 0,
    end: 2,
    errands: ["cash", "pharmacy", "mailbox"],
    order: [Before { first: "cash", then: "pharmacy" }],
  }

  route = errands.cheapest_route(town, trip)
  Console.print("{route.nodes} costs {route.cost}, or {route.direct_cost} with no errands")
  for stop in route.stops { Console.print("{stop.errand} at {stop.node} adds {stop.added()}") }
}
```
```text
[0, 1, 3, 1, 2] costs 18, or 10 with no errands
cash at 3 adds 5
pharmacy at 1 adds 3
mailbox at 2 adds 0
```
demo/main.stet is a longer example, with named places and a failure.

## Opening hours and a deadline
Times are in the same unit as costs, and each road and service takes as long as it costs. You may
wait for a place to open. That counts in the cost, so the cheapest route is the one that ends
earliest.

```stet
import local/errands { Period, Road, Service, Town, Trip }

fn main() {
  roads = [
    Road { from: 0, to: 1, cost: 4 },
    Road { from: 1, to: 2, cost: 6 },
    Road { from: 1, to: 3, cost: 2 },
  ]

  hours = [Period { opens: 90, closes: 106 }, Period { opens: 120, closes: 200 }]
  services = [
    Service { node: 1, kind: "pharmacy", cost: 3, hours },
    Service { node: 3, kind: "cash", cost: 1 },
  ]

  town = Town.new(4, roads, services)
  trip = Trip { start: 0, end: 2, errands: ["cash", "pharmacy"], departure: 100, deadline: 130 }
  route = errands.cheapest_route(town, trip)
  for stop in route.stops { Console.print("{stop.errand} at {stop.begins}, waiting {stop.wait}") }
  Console.print("home at {route.ends}")

  _ = errands.cheapest_route(town, Trip { ..trip, deadline: 125 }) catch e { Console.print("{e}") }
}
```
```text
cash at 106, waiting 0
pharmacy at 120, waiting 11
home at 129
there's no time for pharmacy
```
A service without `hours` is always open, and one with an empty list never is. A stop has to fit
inside one period, and may begin just as that opens and finish just as it closes. A trip leaves at 0
unless it gives a `departure`, and reaching the end just at its `deadline` is in time. The route
takes a cheapest way to each stop and to the end, and each stop begins as early as it can.

## Waiting at home
A trip with `waits_at_home: true` sets out later instead of standing at a shut door. It gets the same
roads and stops as it would without asking, and ends at the same time. Time at home costs nothing, so
the cost runs from `sets_out` to `ends`.

```stet
import local/errands { Period, Road, Service, Town, Trip }

fn main() {
  hours = [Period { opens: 120, closes: 200 }]
  pharmacy = Service { node: 1, kind: "pharmacy", cost: 3, hours }
  town = Town.new(2, [Road { from: 0, to: 1, cost: 4 }], [pharmacy])

  for waits_at_home in [false, true] {
    trip = Trip { start: 0, end: 0, errands: ["pharmacy"], departure: 100, waits_at_home }
    route = errands.cheapest_route(town, trip)
    Console.print("out from {route.sets_out} to {route.ends}, which costs {route.cost}")
  }
}
```
```text
out from 100 to 127, which costs 27
out from 116 to 127, which costs 11
```
You set out later by the total of the route's waits, unless that would get you to one of its places
while it's shut. Then you set out as late as those stops allow without ending later, and the rest of
the waiting stays on the route. Other places or another order might let you stay at home for longer,
but asking never changes those. A trip with no route fails just as it would without asking.

## What goes in and comes out
Build a `Town` once, and plan any number of trips in it. Its nodes are numbered from 0. A road goes
both ways unless it has `is_one_way: true`. Roads and services have whole-number costs (`u32`) in one
unit of your choice, such as seconds. The times that you give are `u32` too. A trip can have up to 64
errands.

| A `Route` has | |
|-|-|
| `nodes`, `roads` | The way from start to end. Each road is a position in your list of roads. |
| `stops` | One for each errand, in order, with its `errand`, `node`, `position` in `nodes` and `service` (a position in your list). |
| `stop.begins`, `stop.wait` | When the service begins, and how long you wait there first. |
| `stop.added()` | What the errand adds: its `service_cost`, its `wait`, and its `detour` compared with going straight to the end from the stop before. |
| `cost`, `direct_cost` | The total, and the cost with no errands. The difference is the sum of what the errands add. |
| `sets_out`, `ends` | When you leave the start, and when you reach the end with every errand done. |

| `cheapest_route` fails with | When |
|-|-|
| `:unreachable_errands(kinds)` | These errands have no place on any way from the start to the end. |
| `:unreachable_end` | There's no such way at all. |
| `:conflicting_errands(kinds)` | One-way roads rule out doing all of these errands in a permitted order, even with no others. Leave out any one, and a route can do the rest of them. The trip may have other conflicts too. |
| `:circular_order(kinds)` | The conditions on these errands go in a circle. |
| `:no_such_node(node)`, `:repeated_errand(kind)`, `:unknown_errand(kind)`, `:too_many_errands` | The trip is malformed. An unknown errand is one that only a condition names. |
| `:missed_deadline(time)` | Going straight to the end would get there at this time, which is too late. |
| `:no_time_for_any(kinds)` | None of these errands can be done within its hours and the deadline, even alone. |
| `:no_time_for_all(kinds)` | No route can do all of these errands in time, but one can do the rest of them if any is left out. |

Only those last three heed the clock, and a trip that would fail without it gets one of the others.

`Town.new` fails with `:road_off_the_map(i)` or `:service_off_the_map(i)` if one names a missing
node. Otherwise it fails with `:hours_out_of_order(i)` if one of a service's periods closes before
it opens, or doesn't open later than the one before it closes.

## How long it takes
The search is A* over a node and the errands that are left. Its bounds take up to one pass over the
whole town for each errand, and two more. At worst its time and memory then double with each errand,
so it's for lists of up to about eight. Nothing limits the work, so if strangers choose the errands,
limit how many, or call it inside `tasks.isolated` with limits.

It tries the nearer places first, and takes in further ones only when they might be needed. A place
is *hopeless* if the travel alone, from the start to there and on to the end, costs more than twice
the trip's cheapest route. Whatever such places charge, they don't make a trip take more than about
three times as long, and usually make no difference. Nor do places that have shut for good before
you leave, though they can make a quick refusal take as long as a few trips.

These are the slowest of the three trips that bench/main.stet makes across a grid of streets.

| Nodes | Errands | Places of each kind | Time | Peak memory |
|-:|-:|-:|-:|-:|
| 90,000 | 3 | 100 | 0.06 s | 35 MB |
| 90,000 | 8 | 100 | 0.2 s | 60 MB |
| 90,000 | 12 | 100 | 3 s | 270 MB |
| 90,000 | 8 | 1 | 10 s | 520 MB |
| 90,000 | 10 | 3 | 50 s | 1.8 GB |
| 1,000,000 | 6 | 100 | 1.5 s | 420 MB |

Rare, scattered places aren't the only thing that slows it. These are on the grid of 90,000 nodes.
- **A much cheaper place that's too far away to use, but isn't hopeless.** Eight errands took 6 s
  with one, and 0.25 s without it.
- **Errands that conflict.** It may try every order of the others before it says so, which took 5 s
  for eight. Naming them usually adds about as long as a quick trip takes. But with a long list and
  many one-way forks, that can double with each fork.
- **Conditions that send the route back on itself.** Two of them took ten errands from 0.25 s to 4 s,
  though a fixed order for all of the errands is quick.

### With hours
These are for the city of test/shared/cities.stet, which has 90,000 nodes, 100 places for each of
eight kinds and services that cost from 600 to 899. Its costs are in seconds, and shop hours are
from 9:00 to 17:00 each day. The trip leaves at 0, and has all eight errands unless the row says
otherwise. Waiting at home makes no difference to how long it takes.

| Hours and deadline | Answer | Time | Peak memory |
|-|-|-:|-:|
| None | Costs 8,276 | 0.35 s | 70 MB |
| Shop hours, leaving at noon | Costs 8,276 | 0.35 s | 60 MB |
| Shop hours, leaving at 15:00, 15:30 or 16:00 | Ends the next morning | 8 s | 150 MB |
| A lunch break from 12:30 to 14:00, leaving at 11:00 | Ends at 52,880 | 8 s | 150 MB |
| One kind opens at 20,000 | Costs 21,303 | 0.35 s | 50 MB |
| The same, but one of its places, across town, is always open | Costs 13,905 | 0.9 s | 100 MB |
| The same, but that place is too far away to use | Costs 21,303 | 0.35 s | 50 MB |
| Each place is open for 1,500, at staggered times, and there are five errands | Costs 7,722 | 0.6 s | 60 MB |
| Shop hours, leaving at 15:30, and an errand that no place offers | It's named | 0.2 s | 40 MB |
| Shop hours, leaving at 15:30, and one kind is never open | It's named | 0.4 s | 50 MB |
| A deadline of 8,275 | No time for all eight | 1 s | 60 MB |
| Everything shuts at 7,000 | No time for seven of them | 15 s | 150 MB |
| The staggered hours, with all eight | No time for six of them | 15 s | 150 MB |

- **Hours that never matter** cost next to nothing. If every place is open from your departure until
  the trip ends, it's planned as if there were none. A mall's 24 errands are answered at once, and a
  fixed order of 64 takes 1.2 s either way.
- **One long wait** is quick, since the errands that hours hold up are planned first, and any route
  that fits the others in for no more will do. If a far place would avoid the wait, going there and
  waiting are planned apart.
- **A closing partway through the trip** takes up to about 25 times as long as no hours. Any of the
  errands might be the ones to wait, so the search soon gives up, and one pass over the town is made
  for each set of errands. That doubles with each errand, so ten took 24 s and 420 MB.

These are still slow.
- **A refusal where each errand fits alone, but not all together,** may take those passes again for
  each errand, to see which to name. A conflict that a shut place would have settled took 9 s, against
  7 s without that place.
- **Several kinds that open late, each with a far place that's open,** can take as long as a closing.
- **A mall's errands** aren't done together while one with hours is left, unless they cost nothing
  or the trip ends before any of its places shuts. So hours that matter can make a list of dozens
  too slow.

## What's proved
These hold for every town and trip. The claims are on `cheapest_route` and the lemma after it in
errands.stet, and on `Town.new` in town.stet. Their terms are defined in rules.stet, and by the
`spec fn`s of town.stet and hours.stet.
- Each call of those two functions ends without a panic, unless a total overflows or memory runs out.
- The route goes from the start to the end along the town's roads, and obeys one-way roads.
- Every errand is done exactly once, at a place on the route that offers it, in a permitted order.
- The times are the true ones. By them, each stop fits inside one period of its place's hours, and
  the deadline is met. Once you're at a place, its stop begins as early as the hours allow.
- No valid route that keeps the hours and the deadline ends earlier, including any that passes a
  place without stopping, or waits anywhere. With no hours, no valid route is cheaper.
- The route sets out at the departure time, or no earlier if the trip waits at home. Its `cost` is the
  time from then to the end.
- Asking to wait at home doesn't change the roads, the stops, their order or when the route ends. A
  trip that fails gets the same failure whether or not it asks.
- A trip that asks sets out later by the total of the waits, and has none left, if every stop then
  fits its hours. Either way, you couldn't set out any later on the same roads, make the same stops
  and end as early.
- The route's `cost` and each stop's `service_cost` are the true ones, and `direct_cost` is the cost
  of the cheapest way with no errands.
- Each `detour` is how much more travel it takes to follow the route to that stop and then go
  straight to the end, than to go straight there from the stop before (or the start). It's never
  negative.
- What the errands add is exactly the difference between `cost` and `direct_cost`.
- A well-formed trip gets a route whenever there's a valid one that keeps the hours and the deadline.
- Any other trip gets the first of these failures that's true of it. The first five ignore the clock.
  1. It's malformed. The failure names a fault that it really has.
  2. `:circular_order`. The errands that are named form a circle, in that order and with none twice.
  3. `:unreachable_end`.
  4. `:unreachable_errands`, with exactly those that have no reachable place, in the trip's order.
  5. `:conflicting_errands`, with two or more of its errands, in its order and with none twice. No
     route can do those under the conditions between them, and one can if any of them is left out.
  6. `:missed_deadline`, with the time when the cheapest way with no errands would end.
  7. `:no_time_for_any`, with exactly those that can't be done in time alone, in the trip's order.
  8. `:no_time_for_all`, with errands as for a conflict. No route can do those in time, and one can
     if any of them is left out.
- `Town.new` keeps the roads and services as they're given, and fails just when one is off the map or
  has hours that are out of order. It names the first road that's off the map, or else the first such
  service, or else the first service with such hours.

## Where the proofs stop
- **Totals are checked at run time.** If one doesn't fit in an `Int`, the call panics, so it never
  wraps. That takes a total of over two billion roads and services, even at the highest cost.
- **Nothing limits time or memory.** A call that's proved to end may still take too long, or run out
  of memory first.
- **Waiting at home needn't give the least time away.** What's proved is that the route ends earliest.
  Another that ends at the same time, by other places or in another order, may set out much later and
  so cost much less, or may travel less.
- If a trip is malformed in several ways, or has several circles, conflicts or lists that there's no
  time for, no claim says which one is named.
- A program of yours can rely on the claims, as in `claim terminates` on a function that calls this
  package. But Stet refuses a program that has `must terminate`, which doesn't use them.

## What's only tested
- The words of each failure's message.
- That the way to each stop is a cheapest one. Before a wait, a longer way would end no later, so the
  claims don't rule it out. So it's also only tested that no shorter way to the same stops would let
  you stay at home for longer.
- The shortcuts that keep the search quick: its bounds, following just one of many equally good
  routes, doing a mall's errands together, and setting aside places that are cut off. search.tests
  counts the search's steps for each.
- How little hopeless places, shut places, hours and asking to wait at home slow a trip, and that a
  refusal and its names stay quick. tests/speed.tests measures the work of whole calls.
  test/city.stet, test/shop_hours.stet and slow/closing_time.stet time them on 90,000 nodes.
- That a program which imports the package can be released. Two scripts in test/ add it to new
  programs, three of which are the examples above.

tests/model.tests also compares the routes, their times, what the errands add and the failures of
well-formed trips with a model that tries every order and place, on thousands of small towns, both
with and without waiting at home. It shares nothing with rules.stet, so it's a check on what the
claims say.
