// These test how much work the search does, which no claim limits and no route shows.

import random
import ./places
import ./town { Road, Service }
import ./test/shared/builders { grid, one_way, with_more }

// Searches among the places that the planner would give it.
fn attempt(town: Town, trip: Trip, aim: Aim, edit budget: Budget) -> Attempt {
  travel = Travel.new(town, trip)
  usable = places.usable(town, Checklist.new(town, trip), travel)
  plan_to_the_horizon(town, usable, travel, aim, edit budget)
}

// How many states the search reaches on its way to the goal. It's none if that's over the limit.
fn states_to_arrive(limit: Size, town: Town, trip: Trip) -> Int? {
  var budget = Budget.of(limit)
  has_arrived = attempt(town, trip, :cheapest, edit budget) is :settled(some(_))
  if has_arrived and budget.last_spent <= limit { budget.last_spent } else { none }
}

fn arrives_within(limit: Size, town: Town, trip: Trip) -> Bool {
  states_to_arrive(limit, town, trip) is not none
}

// The route that the search finds among all of the town's places, however long that takes.
pub fn searched(town: Town, trip: Trip, aim: Aim = :cheapest) -> Route? {
  var budget = Budget.unlimited()
  (checklist, travel) = (Checklist.new(town, trip), Travel.new(town, trip))
  outcome = plan_to_the_horizon(town, checklist, travel, aim, edit budget)
  :settled(answer) = outcome else panic("it has no limit")
  answer
}

// A grid of 20 by 20 nodes, whose streets all cost the same.
fn even_grid(services: List<Service>) -> Town { Town.new(400, grid(20), services) }

test "of many equally good ways across a grid, the search follows just one" {
  // Every node is on some cheapest route, and one along the edge has 39 nodes, with 36 beside it.
  expect arrives_within(39 + 36, even_grid([]), Trip { start: 0, end: 399 })
}

test "the bounds lead the search straight to an errand that's out of the way" {
  // Each route has 39 nodes and a stop, and the search only looks at the 38 nodes beside it.
  town = even_grid([Service { node: 19, kind: "cash" }])
  expect arrives_within(40 + 38, town, Trip { start: 0, end: 399, errands: ["cash"] })
  expect arrives_within(40 + 38, town, Trip { start: 0, end: 0, errands: ["cash"] })
}

test "of many equally good orders, the search follows just one" {
  // Each errand has a shop of its own off one square, and the roads are free, so all 2^64 sets of
  // errands tie. One order has 65 of those sets, and each can be at any of the 65 nodes.
  errands = List.filled_by(64, number => "errand {number}")
  roads = List.filled_by(64, shop => Road { from: 64, to: shop, cost: 0 })
  town = Town.new(65, roads, List.filled_by(64, node => Service { node, kind: errands[node] }))
  trip = Trip { start: 64, end: 64, errands }
  expect arrives_within(65 * 65, town, trip)
  expect searched(town, trip)?.cost == 0
}

test "the errands at a mall are done together, and not in every combination" {
  // With three malls the bounds are too low, so ties alone don't keep the search on one route. It
  // has 8 sets of malls to try, with 4 nodes and at most 3 × 21 errands for each.
  errands = List.filled_by(63, number => "errand {number}")
  roads = List.filled_by(3, mall => Road { from: 3, to: mall, cost: 10 })
  services = List.filled_by(63, number => Service { node: number % 3, kind: errands[number] })
  expect arrives_within(8 * (4 + 63), Town.new(4, roads, services), Trip {
    start: 3,
    end: 3,
    errands,
  })
}

test "a cheaper mall that can't be reached doesn't split up the errands at one that can" {
  errands = List.filled_by(24, number => "errand {number}")
  here = errands.map(kind => Service { node: 0, kind, cost: 5 })
  on_an_island = errands.map(kind => Service { node: 1, kind, cost: 4 })
  trip = Trip { start: 0, end: 0, errands }
  expect arrives_within(25, Town.new(2, [], here), trip)
  expect arrives_within(25, Town.new(2, [], here + on_an_island), trip)
}

test "places that no route can pass make no difference to the search's work" (seed: Int) {
  var rng = random.new(seed)
  errands = List.filled_by(rng.between(1, 4), number => "errand {number}")
  usable = errands.flat_map(kind => List.filled_by(rng.between(1, 3), _ => Service {
    node: rng.below(400),
    kind,
    cost: u32(rng.below(40)),
  }))

  connected = even_grid(usable)
  trip = Trip { start: rng.below(400), end: rng.below(400), errands }
  states = states_to_arrive(100_000, connected, trip)
  expect states is not none

  // Node 400 has no way out, 401 has no way in, and 402 has neither.
  dead_ends = one_way([(rng.below(400), 400), (401, rng.below(400))])
  for node in 400..403 {
    cut_off = errands.map(kind => Service { node, kind, cost: u32(rng.below(40)) })
    town = with_more(connected, 3, dead_ends, cut_off)
    expect states_to_arrive(100_000, town, trip) == states
  }
}

test "the search stops when a place that was left out might be the better choice" {
  // The way by node 1 costs 20, and its cash machine is left out.
  price = each(19, 20, 21)
  services = [
    Service { node: 0, kind: "cash", cost: u32(price) },
    Service { node: 1, kind: "cash" },
  ]
  town = Town.new(2, [Road { from: 0, to: 1, cost: 10 }], services)
  trip = Trip { start: 0, end: 0, errands: ["cash"] }
  travel = Travel.new(town, trip)
  near = places.near(town, Checklist.new(town, trip), travel, 0)
  var budget = Budget.unlimited()
  outcome = plan_to_the_horizon(town, near, travel, :cheapest, edit budget)
  expect if price < 20 {
    outcome is :settled(some(route)) and route.cost == price
  } else {
    outcome is :settled(none)
  }
}

test "a route that's good enough is found without trying every order" {
  // Each errand has a shop of its own off one square. The bounds only see one at a time, so it
  // would take 2^40 steps to show that no route costs less than 80.
  errands = List.filled_by(40, number => "errand {number}")
  roads = List.filled_by(40, shop => Road { from: 40, to: shop, cost: 1 })
  town = Town.new(41, roads, List.filled_by(40, node => Service { node, kind: errands[node] }))
  trip = Trip { start: 40, end: 40, errands }
  expect searched(town, trip, :good_enough(1000))?.cost == 80
}

test "the search finds a route that's good enough, or else the cheapest" (seed: Int) {
  var rng = random.new(seed)
  errands = List.filled_by(3, number => "errand {number}")
  town = even_grid(List.filled_by(9, number => Service {
    node: rng.below(400),
    kind: errands[number % 3],
    cost: u32(rng.below(40)),
  }))

  trip = Trip { start: rng.below(400), end: rng.below(400), errands }
  cheapest = searched(town, trip) else panic("a grid has a route")
  good_enough = max(cheapest.cost + rng.between(-10, 30), 0)
  expect searched(town, trip, :good_enough(good_enough)) is some(route)
    and cheapest.cost <= route.cost <= max(cheapest.cost, good_enough)
}

test "the search gives up once it has reached more states than its budget covers" {
  town = even_grid([])
  trip = Trip { start: 0, end: 399 }
  var budget = Budget.unlimited()
  expect attempt(town, trip, :cheapest, edit budget) is :settled(some(_))

  var enough = Budget.of(budget.last_spent), too_little = Budget.of(budget.last_spent / 2)
  expect attempt(town, trip, :cheapest, edit enough) is :settled(some(_))
    and enough.states_left == 0
  expect attempt(town, trip, :cheapest, edit too_little) is :gave_up
}
