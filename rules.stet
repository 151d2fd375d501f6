// What makes a route valid, and what it costs. The package's claims are written in these terms,
// which call none of its code and are never compiled.

import ./route { Route, Stop }
import ./town { Town }
import ./trip { Before, Trip, TripError }

pub spec fn is_valid(town: Town, trip: Trip, route: Route) -> Bool {
  follows_roads(town, trip.start, route.nodes, route.roads)
    and route.nodes[route.roads.size] == trip.end
    and are_on_the_way(town, route.nodes, route.stops)
    and do_each_errand_once(trip, route.stops)
    and keep_the_order(trip, route.stops)
}

// The nodes begin at the start, and each road leads from one to the next.
pub spec fn follows_roads(town: Town, start: Int, nodes: [Int], roads: [Int]) -> Bool {
  nodes.size == roads.size + 1 and nodes[0] == start and every i in 0..roads.size {
    0 <= roads[i] < town.roads.size and town.roads[roads[i]].leads(nodes[i], nodes[i + 1])
  }
}

// Each stop uses a service of its errand's kind, at a node of the route. The stops are listed in
// the order that the route comes to them.
pub spec fn are_on_the_way(town: Town, nodes: [Int], stops: [Stop]) -> Bool {
  (every stop in stops {
    0 <= stop.position < nodes.size
      and nodes[stop.position] == stop.node
      and 0 <= stop.service < town.services.size
      and town.services[stop.service].node == stop.node
      and town.services[stop.service].kind == stop.errand
  })
    and every j in 0..stops.size {
      every i in 0..j { stops[i].position <= stops[j].position }
    }
}

// Each errand has a stop, each stop is for an errand, and no two are for the same one.
pub spec fn do_each_errand_once(trip: Trip, stops: [Stop]) -> Bool {
  (every errand in trip.errands {
    any stop in stops { stop.errand == errand }
  })
    and (every stop in stops { trip.errands.has(stop.errand) })
    and every j in 0..stops.size {
      every i in 0..j { stops[i].errand != stops[j].errand }
    }
}

pub spec fn keep_the_order(trip: Trip, stops: [Stop]) -> Bool {
  every condition in trip.order {
    every i in 0..stops.size {
      every j in 0..stops.size {
        if stops[i].errand == condition.first and stops[j].errand == condition.then { i < j }
      }
    }
  }
}

// Whether the trip makes sense as a question, whether or not it has an answer.
pub spec fn is_well_formed(town: Town, trip: Trip) -> Bool {
  0 <= trip.start < town.node_count
    and 0 <= trip.end < town.node_count
    and trip.errands.size <= 64
    and has_no_repeats(trip.errands)
    and names_only_errands(trip)
}

pub spec fn has_no_repeats(errands: [Text]) -> Bool {
  every j in 0..errands.size {
    every i in 0..j { errands[i] != errands[j] }
  }
}

pub spec fn names_only_errands(trip: Trip) -> Bool {
  every condition in trip.order {
    trip.errands.has(condition.first) and trip.errands.has(condition.then)
  }
}

// Whether the failure names something that keeps the trip from being well formed.
pub spec fn is_malformed_by(town: Town, trip: Trip, failure: TripError) -> Bool {
  match failure {
    :no_such_node(node) =>
      (node == trip.start or node == trip.end) and not 0 <= node < town.node_count
    :too_many_errands => trip.errands.size > 64
    :repeated_errand(kind) => any at in 0..trip.errands.size {
      trip.errands[at] == kind and trip.errands[..at].has(kind)
    }
    :unknown_errand(kind) => is_unknown(trip, kind)
    else => false
  }
}

pub spec fn is_unknown(trip: Trip, kind: Text) -> Bool {
  not trip.errands.has(kind)
    and any condition in trip.order { condition.first == kind or condition.then == kind }
}

pub spec fn is_possible(town: Town, trip: Trip) -> Bool {
  any route: Route { is_valid(town, trip, route) }
}

// Whether the conditions permit no order of the errands at all, in any town.
pub spec fn permits_no_order(trip: Trip) -> Bool {
  every route: Route {
    not (do_each_errand_once(trip, route.stops) and keep_the_order(trip, route.stops))
  }
}

// Whether a condition puts each of these errands before the next, and the last before the first.
pub spec fn is_circle(trip: Trip, errands: [Text]) -> Bool {
  not errands.is_empty()
    and has_no_repeats(errands)
    and (every i in 1..errands.size { puts_before(trip.order, errands[i - 1], errands[i]) })
    and puts_before(trip.order, errands[errands.size - 1], errands[0])
}

pub spec fn has_circle(trip: Trip) -> Bool {
  any errands: List<Text> { is_circle(trip, errands) }
}

pub spec fn puts_before(order: [Before], first: Text, then: Text) -> Bool {
  any condition in order { condition.first == first and condition.then == then }
}

// Whether the end can be reached with no errands.
pub spec fn can_reach_the_end(town: Town, trip: Trip) -> Bool {
  is_possible(town, Trip { start: trip.start, end: trip.end })
}

// Whether some route between the trip's ends passes a place that offers this errand.
pub spec fn is_reachable(town: Town, trip: Trip, errand: Text) -> Bool {
  is_possible(town, Trip { start: trip.start, end: trip.end, errands: [errand] })
}

// Whether these are the trip's errands that aren't reachable, in its order, and there's at least
// one.
pub spec fn are_the_unreachable(town: Town, trip: Trip, named: [Text]) -> Bool {
  not named.is_empty()
    and (every errand in named { trip.errands.has(errand) })
    and (every errand in trip.errands { named.has(errand) == not is_reachable(town, trip, errand) })
    and named == trip.errands.filter(errand => not is_reachable(town, trip, errand))
}

// Whether no route can do these errands, though one can if any of them is left out. They're two or
// more of the trip's, in its order.
pub spec fn are_in_conflict(town: Town, trip: Trip, named: [Text]) -> Bool {
  named.size >= 2
    and named == trip.errands.filter(errand => named.has(errand))
    and not is_possible(town, with_only(trip, named))
    and every spared in named {
      is_possible(town, with_only(trip, named.filter(errand => errand != spared)))
    }
}

// The trip with just these of its errands, and the conditions between them.
pub spec fn with_only(trip: Trip, errands: [Text]) -> Trip {
  Trip {
    ..trip,
    errands: trip.errands.filter(errand => errands.has(errand)),
    order: trip.order.filter(rule => errands.has(rule.first) and errands.has(rule.then)),
  }
}

// The cost by the town's own figures, whatever the route says of itself.
pub spec fn cost_of(town: Town, route: Route) -> Int {
  route.roads.sum(road => road_cost(town, road))
    + route.stops.sum(stop => service_cost(town, stop.service))
}

// The route gives its true cost, and each stop gives its service's.
pub spec fn states_its_costs(town: Town, route: Route) -> Bool {
  route.cost == cost_of(town, route)
    and every stop in route.stops { stop.service_cost == service_cost(town, stop.service) }
}

// A traveler who followed the route to any stop and then went straight to the end would travel for
// the direct cost plus the detours so far. This fixes each detour, and none is negative.
pub spec fn states_its_detours(town: Town, trip: Trip, route: Route) -> Bool {
  every at, stop in route.stops {
    stop.detour >= 0 and 0 <= stop.position <= route.roads.size and {
      so_far = travel_cost(town, route.roads[..stop.position])
      in_all = route.direct_cost + detours_of(route.stops[..at + 1])
      is_least_travel(town, stop.node, trip.end, in_all - so_far)
    }
  }
}

pub spec fn detours_of(stops: [Stop]) -> Int { stops.sum(stop => stop.detour) }

// Nodes and roads as a route has them, with no stops.
pub spec data Way { nodes: List<Int>, roads: List<Int> }

pub spec fn is_way(town: Town, way: Way, from: Int, to: Int) -> Bool {
  follows_roads(town, from, way.nodes, way.roads) and way.nodes[way.roads.size] == to
}

// Whether this is what it costs to go straight there: some way does, and none costs less.
pub spec fn is_least_travel(town: Town, from: Int, to: Int, cost: Int) -> Bool {
  opaque
  can_travel(town, from, to, cost) and every way: Way {
    if is_way(town, way, from, to) { cost <= travel_cost(town, way.roads) }
  }
}

pub spec fn can_travel(town: Town, from: Int, to: Int, cost: Int) -> Bool {
  opaque
  any way: Way {
    is_way(town, way, from, to) and travel_cost(town, way.roads) == cost
  }
}

pub spec fn travel_cost(town: Town, roads: [Int]) -> Int {
  claim result >= 0

  roads.sum(road => road_cost(town, road))
}

pub spec fn road_cost(town: Town, road: Int) -> Int {
  if 0 <= road < town.roads.size { Int(town.roads[road].cost) } else { 0 }
}

pub spec fn service_cost(town: Town, service: Int) -> Int {
  if 0 <= service < town.services.size { Int(town.services[service].cost) } else { 0 }
}
