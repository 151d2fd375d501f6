import ./test/shared/builders { forks, kinds, one_by_one, one_way, with_a_fork, with_more }

// A street of nodes in a row, each 10 from the next.
fn street(node_count: Size, services: List<Service>) -> Town {
  roads = List.filled_by(node_count - 1, from => Road { from, to: from + 1, cost: 10 })
  Town.new(node_count, roads, services)
}

fn at(node: Int, kind: Str, cost: u32 = 0) -> Service { Service { node, kind, cost } }

fn visits(route: Route) -> Text {
  route.stops.map(stop => "{stop.errand}@{stop.node}").join(" ")
}

test "with no errands, the route is the shortest path" {
  roads = [
    Road { from: 0, to: 2, cost: 9 },
    Road { from: 0, to: 1, cost: 5 },
    Road { from: 1, to: 0, cost: 3 },
    Road { from: 1, to: 2, cost: 4 },
  ]

  route = cheapest_route(Town.new(3, roads, []), Trip { start: 0, end: 2 })
  expect route.nodes == [0, 1, 2] and route.roads == [2, 3] and route.cost == 7
}

test "errands are done in the order that suits the route" {
  town = street(4, [at(2, "cash", 1), at(1, "mail", 2)])
  route = cheapest_route(town, Trip { start: 0, end: 3, errands: ["cash", "mail"] })
  expect visits(route) == "mail@1 cash@2" and route.cost == 33
}

test "passing a place doesn't force a stop there" {
  town = street(4, [at(1, "cash", 9), at(2, "cash", 2), at(2, "bread", 50)])
  route = cheapest_route(town, Trip { start: 0, end: 3, errands: ["cash"] })
  expect visits(route) == "cash@2" and route.cost == 32
}

test "a detour is taken only if the service is cheap enough to pay for it" {
  trip = Trip { start: 0, end: 1, errands: ["cash"] }
  expect visits(cheapest_route(street(3, [at(1, "cash", 21), at(2, "cash")]), trip)) == "cash@2"
  expect visits(cheapest_route(street(3, [at(1, "cash", 19), at(2, "cash")]), trip)) == "cash@1"
}

test "a place is used however far away it is, if that's cheapest" {
  // Each node is ten times as far out as the last, and only the furthest has cash for free.
  roads = List.filled_by(8, from => Road { from, to: from + 1, cost: u32(10.pow(from)) })
  dear = List.filled_by(8, node => at(node, "cash", u32(30_000_000 - node)))
  town = Town.new(9, roads, dear + [at(8, "cash")])
  route = cheapest_route(town, Trip { start: 0, end: 0, errands: ["cash"] })
  expect visits(route) == "cash@8" and route.cost == 22_222_222
}

test "a place far away is used if the near ones conflict" {
  roads = one_way([(0, 1)]) + [Road { from: 1, to: 2, cost: 1000 }]
  town = Town.new(3, roads, [at(0, "pharmacy"), at(1, "cash"), at(2, "pharmacy")])
  expect visits(cheapest_route(town, cash_then_pharmacy(1))) == "cash@1 pharmacy@2"
}

test "a round trip can pass a node twice" {
  route = cheapest_route(street(3, [at(2, "mail")]), Trip { start: 0, end: 0, errands: ["mail"] })
  expect route.nodes == [0, 1, 2, 1, 0] and route.stops[0].position == 2
}

test "errands can be done without moving" {
  town = street(1, [at(0, "cash", 3), at(0, "cash", 1), at(0, "mail", 4)])
  route = cheapest_route(town, Trip { start: 0, end: 0, errands: ["cash", "mail"] })
  expect route.nodes == [0] and route.cost == 5
  expect route.stops.map(stop => stop.service).sorted() == [1, 2]
}

test "a one-way road is never taken backward" {
  roads = one_way([(0, 1), (1, 2), (2, 0)])
  expect cheapest_route(Town.new(3, roads, []), Trip { start: 1, end: 0 }).nodes == [1, 2, 0]
}

test "costs add up past 32 bits" {
  most = u32.max_value()
  town = Town.new(2, [Road { from: 0, to: 1, cost: most }], [at(1, "cash", most)])
  expect cheapest_route(town, Trip { start: 0, end: 0, errands: ["cash"] }).cost == 3 * Int(most)
}

fn cash_then_pharmacy(end: Int) -> Trip {
  Trip {
    start: 0,
    end,
    errands: ["pharmacy", "cash"],
    order: [Before { first: "cash", then: "pharmacy" }],
  }
}

test "a condition can make the route pass a place and come back to it" {
  route = cheapest_route(street(4, [at(1, "pharmacy"), at(2, "cash")]), cash_then_pharmacy(3))
  expect route.nodes == [0, 1, 2, 1, 2, 3] and visits(route) == "cash@2 pharmacy@1"
  expect route.stops.map(stop => stop.position) == [2, 3]
}

test "a condition can change which place is best" {
  town = street(4, [at(1, "pharmacy"), at(2, "cash"), at(3, "pharmacy", 5)])
  expect visits(cheapest_route(town, cash_then_pharmacy(3))) == "cash@2 pharmacy@3"
}

test "a condition holds between errands at the same node" {
  town = street(2, [at(1, "pharmacy"), at(1, "cash")])
  expect visits(cheapest_route(town, cash_then_pharmacy(1))) == "cash@1 pharmacy@1"
}

test "there's no route if one-way roads rule out the order" {
  town = Town.new(2, one_way([(0, 1)]), [at(0, "pharmacy"), at(1, "cash")])
  expect cheapest_route(town, cash_then_pharmacy(1)) fails :conflicting_errands([
    "pharmacy", "cash",
  ])
}

test "there's no route if two errands are down different one-way roads" {
  town = with_a_fork(Town.new(1, [], []), 0, errands: ["cash", "mail"])
  expect cheapest_route(town, Trip {
    start: 0,
    end: 3,
    errands: ["cash", "mail"],
  }) fails :conflicting_errands(["cash", "mail"])
}

fn refusal(town: Town, trip: Trip) -> TripError? {
  _ = cheapest_route(town, trip) catch failure { return failure }
  none
}

test "an errand is named in a conflict only if it's part of the reason" {
  services = [at(1, "pharmacy"), at(2, "cash")] + List.filled_by(4, node => at(node, "mail"))
  town = Town.new(4, one_way([(0, 1), (1, 2), (2, 3)]), services)
  var trip = Trip { ..cash_then_pharmacy(3), errands: ["mail", "pharmacy", "cash"] }
  expect cheapest_route(town, trip) fails :conflicting_errands(["pharmacy", "cash"])
  expect refusal(town, trip).map(failure => "{failure}")
    == "no one route can do pharmacy and cash in a permitted order"

  // Without the mail, nothing puts the cash before the pharmacy.
  trip.order = [Before { first: "cash", then: "mail" }, Before { first: "mail", then: "pharmacy" }]
  expect cheapest_route(town, trip) fails :conflicting_errands(["mail", "pharmacy", "cash"])
  expect refusal(town, trip).map(failure => "{failure}")
    == "no one route can do mail and pharmacy and cash in a permitted order"
}

fn refusal_at_a_fork(services: List<Service>) -> TripError? {
  town = Town.new(5, one_way([(0, 1), (0, 2), (0, 3), (1, 4), (2, 4), (3, 4)]), services)
  refusal(town, Trip { start: 0, end: 4, errands: ["d", "a", "b", "c"] })
}

test "three errands can conflict though any two can be done together" {
  services = [at(0, "d"), at(1, "a"), at(1, "b"), at(2, "b"), at(2, "c"), at(3, "a"), at(3, "c")]
  expect refusal_at_a_fork(services) == :conflicting_errands(["a", "b", "c"])
}

test "of several conflicts, just one is named" {
  services = [at(0, "d"), at(1, "a"), at(2, "b"), at(3, "c")]
  expect refusal_at_a_fork(services)
    is some(:conflicting_errands(["a", "b"] | ["a", "c"] | ["b", "c"]))
}

test "a conflict can need every errand of the longest list" {
  set_time_limit(120s)

  // The first can only be done at the end, the last only at the start, and the rest at either.
  errands = List.filled_by(64, number => "errand {number}")
  services = errands[1..].map(kind => at(0, kind)) + errands[..63].map(kind => at(1, kind))
  order = one_by_one(errands)
  trip = Trip { start: 0, end: 1, errands, order }
  expect cheapest_route(Town.new(2, one_way([(0, 1)]), services), trip) fails :conflicting_errands(
    errands
  )
}

test "a conflict that's hard to show is still named with no errand to spare" {
  var errands = kinds(20)
  if each(true, false) { errands.reverse() }
  expect refusal(forks(10), Trip { start: 0, end: 30, errands })
    == :conflicting_errands(errands.filter(kind => kind == "k18" or kind == "k19"))
}

test "a plain conflict is named at once, and not one that would take 2^30 steps to show" {
  town = with_more(forks(31), 0, [], [at(0, "pharmacy"), at(93, "cash")])
  others = kinds(62)
  var trip = cash_then_pharmacy(93)
  trip.errands = if each(true, false) { trip.errands + others } else { others + trip.errands }
  expect cheapest_route(town, trip) fails :conflicting_errands(["pharmacy", "cash"])
}

test "every errand with no reachable place is named" {
  // Node 2 has no way out, and node 3 has no way in. Nobody sells stamps.
  roads = [Road { from: 0, to: 1, cost: 1 }] + one_way([(1, 2), (3, 1)])
  town = Town.new(4, roads, [at(2, "bread"), at(3, "mail"), at(2, "cash"), at(0, "cash")])
  trip = Trip { start: 0, end: 1, errands: ["mail", "cash", "stamps", "bread"] }
  expect cheapest_route(town, trip) fails :unreachable_errands(["mail", "stamps", "bread"])
}

test "an errand isn't blamed for an end that can't be reached" {
  town = Town.new(2, [], [at(0, "cash")])
  expect cheapest_route(town, Trip { start: 0, end: 1, errands: ["cash"] }) fails :unreachable_end
}

test "a town can have no nodes, and then it has no trips" {
  expect refusal(Town.new(0, [], []), Trip { start: 0, end: 0 }).map(failure => "{failure}")
    == "the town has no node 0"
}

test "a trip with several faults is told of them one at a time, in order" {
  town = Town.new(2, [], [at(0, "cash")])
  circle = Before { first: "cash", then: "cash" }
  var trip = Trip {
    start: 0,
    end: 1,
    errands: ["stamps", "cash", "Cash"],
    order: [circle, Before { first: "cash", then: "mail" }],
  }

  expect cheapest_route(town, trip) fails :unknown_errand("mail")
  trip.order = [circle]
  expect cheapest_route(town, trip) fails :circular_order(["cash"])
  trip.order = []
  expect cheapest_route(town, trip) fails :unreachable_end
  trip.end = 0
  expect cheapest_route(town, trip) fails :unreachable_errands(["stamps", "Cash"])
}

test "the longest list is quick when its errands share a few places" {
  // The two ends of the street are malls, and the bounds only see one of them at a time.
  errands = List.filled_by(64, number => "errand {number}")
  services = List.filled_by(64, number => at(number % 2 * 20, errands[number], 1))
  route = cheapest_route(street(21, services), Trip { start: 10, end: 10, errands })
  expect route.cost == 400 + 64 and route.stops.size == 64
}

test "the longest list can be in a fixed order" {
  // Each errand is at the other end of the street from the one before.
  errands = List.filled_by(64, number => "errand {number}")
  services = List.filled_by(64, number => at(number % 2, errands[number]))
  order = one_by_one(errands)
  route = cheapest_route(street(2, services), Trip { start: 0, end: 1, errands, order })
  expect route.cost == 630 and route.stops.map(stop => stop.errand) == errands
}

test "an errand on the way adds only its service, and one off the way adds its detour too" {
  town = street(5, [at(1, "cash", 2), at(4, "mail", 3)])
  route = cheapest_route(town, Trip {
    start: 0,
    end: 2,
    errands: ["cash", "mail"],
    order: [Before { first: "cash", then: "mail" }],
  })

  expect route.stops.map(stop => (stop.detour, stop.added())) == [(0, 2), (40, 43)]
  expect route.direct_cost == 20 and route.cost == 65
}

test "errands that share a detour pay for it once" {
  town = street(3, [at(2, "cash", 1), at(2, "pharmacy", 5)])
  expect cheapest_route(town, cash_then_pharmacy(0)).stops.map(stop => stop.added()) == [41, 5]
}

test "a route can be very long" {
  town = street(50_000, [at(0, "pharmacy"), at(49_999, "cash")])
  route = cheapest_route(town, cash_then_pharmacy(0))
  expect route.nodes.size == 99_999 and route.cost == 999_980
}
