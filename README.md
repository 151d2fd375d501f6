# Errands Along the Way

This Stet package finds the cheapest route that does a short list of errands on the way somewhere.
Say that you need any cash machine, any pharmacy and any mailbox, with the cash before the pharmacy.
It chooses both the places and their order, and it plans around opening hours and a deadline.

## Planning a trip
Add the package to your program with `stet add PATH/TO/THIS/FOLDER local/errands`. Then build a
`Town` once, and plan any number of trips in it.

```stet
import local/errands { Before, Road, Service, Town, Trip }

fn main() {
  roads = [
    Road { from: 0, to: 1, cost: 4 },
    Road { from: 1, to: 2, cost: 6 },
    Road { from: 1, to: 3, cost: 2 },
  ]

  services = [
    Service { node: 1, kind: "pharmacy", cost: 3 },
    Service { node: 3, kind: "cash", cost: 1 },
    Service { node: 2, kind: "mailbox" },
  ]

  town = Town.new(4, roads, services)
  trip = Trip {
    start: 0,
    end: 2,
    errands: ["cash", "pharmacy", "mailbox"],
    order: [Before { first: "cash", then: "pharmacy" }],
  }

  route = errands.cheapest_route(town, trip)
  Console.print("{route.nodes} costs {route.cost}, or {route.direct_cost} with no errands")
  for stop in route.stops { Console.print("{stop.errand} at {stop.node} adds {stop.added()}") }
}
```
```text
[0, 1, 3, 1, 2] costs 18, or 10 with no errands
cash at 3 adds 5
pharmacy at 1 adds 3
mailbox at 2 adds 0
```
Nodes are numbered from 0, and a road goes both ways unless it has `is_one_way: true`. Costs and
times are whole numbers (`u32`) in one unit of your choice, such as seconds. demo/main.stet is a
longer example.

A `Route` lists its `nodes`, its `roads` and its `stops`, and says when it `sets_out` and `ends`.
Each stop says where and when its errand is done. What it adds to the trip is its service, its wait,
and its detour compared with going straight to the end from the stop before. route.stet describes
every field.

### Opening hours and a deadline
Each road and service takes as long as it costs. Waiting for a place to open counts too, so the
cheapest route is the one that ends earliest.

```stet
import local/errands { Period, Road, Service, Town, Trip }

fn main() {
  roads = [
    Road { from: 0, to: 1, cost: 4 },
    Road { from: 1, to: 2, cost: 6 },
    Road { from: 1, to: 3, cost: 2 },
  ]

  hours = [Period { opens: 90, closes: 106 }, Period { opens: 120, closes: 200 }]
  services = [
    Service { node: 1, kind: "pharmacy", cost: 3, hours },
    Service { node: 3, kind: "cash", cost: 1 },
  ]

  town = Town.new(4, roads, services)
  trip = Trip { start: 0, end: 2, errands: ["cash", "pharmacy"], departure: 100, deadline: 130 }
  route = errands.cheapest_route(town, trip)
  for stop in route.stops { Console.print("{stop.errand} at {stop.begins}, waiting {stop.wait}") }
  Console.print("home at {route.ends}")

  _ = errands.cheapest_route(town, Trip { ..trip, deadline: 125 }) catch e { Console.print("{e}") }
}
```
```text
cash at 106, waiting 0
pharmacy at 120, waiting 11
home at 129
there's no time for pharmacy
```
A service without `hours` is always open, and one with an empty list never is. A stop has to fit
inside one period, but it may begin just as that opens and finish just as it closes. A trip leaves
at 0 unless it gives a `departure`, and reaching the end just at the `deadline` is in time.

### Waiting at home
A trip with `waits_at_home: true` sets out later instead of standing at a shut door. It gets the
same roads and stops, and ends at the same time. Time at home costs nothing.

```stet
import local/errands { Period, Road, Service, Town, Trip }

fn main() {
  hours = [Period { opens: 120, closes: 200 }]
  pharmacy = Service { node: 1, kind: "pharmacy", cost: 3, hours }
  town = Town.new(2, [Road { from: 0, to: 1, cost: 4 }], [pharmacy])

  for waits_at_home in [false, true] {
    trip = Trip { start: 0, end: 0, errands: ["pharmacy"], departure: 100, waits_at_home }
    route = errands.cheapest_route(town, trip)
    Console.print("out from {route.sets_out} to {route.ends}, which costs {route.cost}")
  }
}
```
```text
out from 100 to 127, which costs 27
out from 116 to 127, which costs 11
```
You set out later by the total of the waits, unless that would get you to a place while it's shut.
Then you set out as late as your stops allow, and the rest of the waiting stays on the route.

### When there's no route
`cheapest_route` fails with the first of these that's true. Only the last three heed the clock.
Except in a circle, errands are named in the order of your list.

| Failure | What it means |
|-|-|
| `:no_such_node`, `:too_many_errands`, `:repeated_errand`, `:unknown_errand` | The trip is malformed. An unknown errand is one that only a condition names. |
| `:circular_order(kinds)` | The conditions on these errands go in a circle. |
| `:unreachable_end` | No roads lead from the start to the end. |
| `:unreachable_errands(kinds)` | These errands have no place on any way from the start to the end. |
| `:conflicting_errands(kinds)` | One-way roads rule out doing all of these in a permitted order, but a route can do the rest if any one is left out. |
| `:missed_deadline(time)` | Even going straight to the end would get there at this time, which is too late. |
| `:no_time_for_any(kinds)` | None of these errands can be done in time, even alone. |
| `:no_time_for_all(kinds)` | There's no time for all of these, but there is for the rest if any one is left out. |

`Town.new` fails on the first road that's off the map, or else the first such service, or else the
first service whose hours are out of order. A period can't close before it opens, and has to open
later than the one before it closes.

## Limits
- A trip can have up to 64 errands, but the package is meant for about eight.
- Nothing limits a call's time or memory. If strangers choose the errands, limit how many, or call
  it inside `tasks.isolated` with limits.
- If several routes are cheapest, or several lists of errands are to blame, the same input always
  gets the same one. Which one isn't promised, and a list needn't be the shortest.
- Waiting at home doesn't break such ties, so it needn't give the least time away. Another route
  that ends at the same time might let you set out much later, or travel less.
- A call panics if a total doesn't fit in an `Int`, which takes over two billion roads and services.
- Your program can rely on the package's claims, as in `claim terminates`. But Stet refuses a
  program that has `must terminate`, which doesn't use them.

## What's quick and what's slow
In a city of 90,000 nodes with 100 places of each kind, eight errands take under half a second and
about 70 MB. Each further errand can double both.

It stays about that quick if the places are open for the whole trip, or if one kind opens late.
Places that have shut for good, or are much too far away, make little difference. An errand that
can't be done even alone is named quickly too.

A trip in that city can take up to about 20 seconds, and hundreds of megabytes, in these cases.
- The shops close partway through the trip, for the night or for lunch.
- Each kind has only a few places, which are far apart.
- A much cheaper place is a little too far away to use, or several kinds open late and each has a
  far place that's open.
- Conditions send the route back on itself.
- The trip is refused because its errands only fail together.

Dozens of errands can be quick if they're in a fixed order or share a few places, but not if their
hours matter.

## What's proved
These hold for every town and trip. The claims are in errands.stet and town.stet, and most of their
terms are defined in rules.stet.
- The route goes from the start to the end along the town's roads, and obeys one-way roads.
- Every errand is done exactly once, at a place on the route that offers it, in a permitted order.
- Each stop fits its hours and begins as early as it can once you're there, and the deadline is met.
- No other route that keeps those rules ends earlier. With no hours, none is cheaper.
- The route's times, costs and detours are the true ones. No detour is negative, and what the
  errands add is exactly the difference between `cost` and `direct_cost`.
- The route sets out at the departure time unless you wait at home. Asking to do that never changes
  the roads, the stops, the end or a failure, and you couldn't set out any later on that route and
  still end as early. All of the waiting is done at home if every stop then still fits its hours.
- A well-formed trip gets a route whenever there is one. Any other trip gets the first true failure
  in the table above, and the errands that it names are as the table says.
- `Town.new` keeps the roads and services that it's given, and fails just as described above.
- Each call ends without a panic, unless a total overflows or memory runs out.

## What's only tested
- The route takes a cheapest way to each stop. Before a wait, a longer way would end no later, so
  the claims don't rule it out. It's therefore also only tested that no shorter way to the same
  stops would let you stay at home for longer.
- Everything about speed is only measured, and the words of each failure's message are only tested.
- A program that imports the package can be released, and the examples above print what's shown.

The tests also compare routes and failures with a slow model on thousands of small towns. It shares
nothing with the code or the claims, so it's a check on both.

## Working on the package
Start at errands.stet. NOTES.md has the rules that a change has to keep, and `sh .ci/run` runs the
proofs, the tests and the scripts.

| Where | What goes there |
|-|-|
| The top folder | The code is here. Each x.tests tests x.stet, and can see its private parts. |
| proofs/ | These are the lemmas behind the claims. |
| tests/ | These tests use only what a program can import, and cover the clock, the model and the amount of work. |
| test/ | `stet test --scripts` runs these scripts, which time an optimized build or add the package to a new program. |
| test/shared/ | These build the towns that tests and scripts share. |
| slow/, bench/ | These timings take too long for every change, so they're run by hand. |
