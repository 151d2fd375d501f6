// What makes a route valid and in time, and what it costs. The package's claims are written in
// these terms, which call none of its code and are never compiled.

import ./route { Route, Stop }
import ./town { Town }
import ./trip { Before, Trip, TripError }

pub spec fn is_valid(town: Town, trip: Trip, route: Route) -> Bool {
  follows_roads(town, trip.start, route.nodes, route.roads)
    and route.nodes[route.roads.size] == trip.end
    and are_on_the_way(town, route.nodes, route.stops)
    and do_each_errand_once(trip, route.stops)
    and keep_the_order(trip, route.stops)
}

// The nodes begin at the start, and each road leads from one to the next.
pub spec fn follows_roads(town: Town, start: Int, nodes: [Int], roads: [Int]) -> Bool {
  nodes.size == roads.size + 1 and nodes[0] == start and every i in 0..roads.size {
    0 <= roads[i] < town.roads.size and town.roads[roads[i]].leads(nodes[i], nodes[i + 1])
  }
}

// Each stop uses a service of its errand's kind, at a node of the route. The stops are listed in
// the order that the route comes to them.
pub spec fn are_on_the_way(town: Town, nodes: [Int], stops: [Stop]) -> Bool {
  (every stop in stops {
    0 <= stop.position < nodes.size
      and nodes[stop.position] == stop.node
      and 0 <= stop.service < town.services.size
      and town.services[stop.service].node == stop.node
      and town.services[stop.service].kind == stop.errand
  })
    and every j in 0..stops.size {
      every i in 0..j { stops[i].position <= stops[j].position }
    }
}

// Each errand has a stop, each stop is for an errand, and no two are for the same one.
pub spec fn do_each_errand_once(trip: Trip, stops: [Stop]) -> Bool {
  (every errand in trip.errands {
    any stop in stops { stop.errand == errand }
  })
    and (every stop in stops { trip.errands.has(stop.errand) })
    and every j in 0..stops.size {
      every i in 0..j { stops[i].errand != stops[j].errand }
    }
}

pub spec fn keep_the_order(trip: Trip, stops: [Stop]) -> Bool {
  every condition in trip.order {
    every i in 0..stops.size {
      every j in 0..stops.size {
        if stops[i].errand == condition.first and stops[j].errand == condition.then { i < j }
      }
    }
  }
}

// A route, with a time for each of its stops to begin and a time for it to end. The route's own
// times and costs play no part.
pub spec data Plan { route: Route, begins: List<Int>, ends: Int }

pub spec fn plan_of(route: Route) -> Plan {
  Plan { route, begins: route.stops.map(stop => stop.begins), ends: route.ends }
}

// Whether a traveler could keep to the plan, and would be in time.
pub spec fn works(town: Town, trip: Trip, plan: Plan) -> Bool {
  is_valid(town, trip, plan.route)
    and can_be_kept(town, trip.departure, plan)
    and meets_the_deadline(trip, plan.ends)
}

pub spec fn meets_the_deadline(trip: Trip, ends: Int) -> Bool {
  if trip.deadline is some(deadline) { ends <= deadline }
}

// Each stop fits its hours, and there's time to travel between any two of the start, the stops and
// the end. There may be time to spare anywhere.
pub spec fn can_be_kept(town: Town, departure: Int, plan: Plan) -> Bool {
  route = plan.route
  plan.begins.size == route.stops.size
    and departure + travel_after(town, route, 0) <= plan.ends
    and (every at, stop in route.stops {
      is_open_for(town, stop.service, plan.begins[at])
        and departure + travel_between(town, route, 0, stop.position) <= plan.begins[at]
        and plan.begins[at]
            + service_cost(town, stop.service)
            + travel_after(town, route, stop.position)
          <= plan.ends
    })
    and every j in 0..route.stops.size {
      every i in 0..j {
        plan.begins[i]
            + service_cost(town, route.stops[i].service)
            + travel_between(town, route, route.stops[i].position, route.stops[j].position)
          <= plan.begins[j]
      }
    }
}

pub spec fn is_open_for(town: Town, service: Int, begins: Int) -> Bool {
  0 <= service < town.services.size and town.services[service].is_open_for(begins)
}

// Whether any service for the trip's errands has hours.
pub spec fn has_hours(town: Town, trip: Trip) -> Bool {
  any service in town.services { service.hours is not none and trip.errands.has(service.kind) }
}

// Whether the trip makes sense as a question, whether or not it has an answer.
pub spec fn is_well_formed(town: Town, trip: Trip) -> Bool {
  0 <= trip.start < town.node_count
    and 0 <= trip.end < town.node_count
    and trip.errands.size <= 64
    and has_no_repeats(trip.errands)
    and names_only_errands(trip)
}

pub spec fn has_no_repeats(errands: [Text]) -> Bool {
  every j in 0..errands.size {
    every i in 0..j { errands[i] != errands[j] }
  }
}

pub spec fn names_only_errands(trip: Trip) -> Bool {
  every condition in trip.order {
    trip.errands.has(condition.first) and trip.errands.has(condition.then)
  }
}

// Whether the failure names something that keeps the trip from being well formed.
pub spec fn is_malformed_by(town: Town, trip: Trip, failure: TripError) -> Bool {
  match failure {
    :no_such_node(node) =>
      (node == trip.start or node == trip.end) and not 0 <= node < town.node_count
    :too_many_errands => trip.errands.size > 64
    :repeated_errand(kind) => any at in 0..trip.errands.size {
      trip.errands[at] == kind and trip.errands[..at].has(kind)
    }
    :unknown_errand(kind) => is_unknown(trip, kind)
    else => false
  }
}

pub spec fn is_unknown(trip: Trip, kind: Text) -> Bool {
  not trip.errands.has(kind)
    and any condition in trip.order { condition.first == kind or condition.then == kind }
}

// Whether there's a route if the clock is ignored.
pub spec fn is_possible(town: Town, trip: Trip) -> Bool {
  any route: Route { is_valid(town, trip, route) }
}

pub spec fn has_time(town: Town, trip: Trip) -> Bool {
  any plan: Plan { works(town, trip, plan) }
}

// Whether the conditions permit no order of the errands at all, in any town.
pub spec fn permits_no_order(trip: Trip) -> Bool {
  every route: Route {
    not (do_each_errand_once(trip, route.stops) and keep_the_order(trip, route.stops))
  }
}

// Whether a condition puts each of these errands before the next, and the last before the first.
pub spec fn is_circle(trip: Trip, errands: [Text]) -> Bool {
  not errands.is_empty()
    and has_no_repeats(errands)
    and (every i in 1..errands.size { puts_before(trip.order, errands[i - 1], errands[i]) })
    and puts_before(trip.order, errands[errands.size - 1], errands[0])
}

pub spec fn has_circle(trip: Trip) -> Bool {
  any errands: List<Text> { is_circle(trip, errands) }
}

pub spec fn puts_before(order: [Before], first: Text, then: Text) -> Bool {
  any condition in order { condition.first == first and condition.then == then }
}

// Whether the end can be reached with no errands.
pub spec fn can_reach_the_end(town: Town, trip: Trip) -> Bool {
  is_possible(town, Trip { start: trip.start, end: trip.end })
}

// Whether some route between the trip's ends passes a place that offers this errand.
pub spec fn is_reachable(town: Town, trip: Trip, errand: Text) -> Bool {
  is_possible(town, Trip { start: trip.start, end: trip.end, errands: [errand] })
}

// Whether these are the trip's errands that aren't reachable, in its order, and there's at least
// one.
pub spec fn are_the_unreachable(town: Town, trip: Trip, named: [Text]) -> Bool {
  not named.is_empty()
    and (every errand in named { trip.errands.has(errand) })
    and (every errand in trip.errands { named.has(errand) == not is_reachable(town, trip, errand) })
    and named == trip.errands.filter(errand => not is_reachable(town, trip, errand))
}

// Whether no route can do these errands, though one can if any of them is left out. They're two or
// more of the trip's, in its order.
pub spec fn are_in_conflict(town: Town, trip: Trip, named: [Text]) -> Bool {
  named.size >= 2
    and named == trip.errands.filter(errand => named.has(errand))
    and not is_possible(town, with_only(trip, named))
    and every spared in named {
      is_possible(town, with_only(trip, named.filter(errand => errand != spared)))
    }
}

// Whether the failure is the first that's true of a trip with no route.
pub spec fn is_the_first_fault(town: Town, trip: Trip, failure: TripError) -> Bool {
  if not is_well_formed(town, trip) {
    is_malformed_by(town, trip, failure)
  } else if has_circle(trip) {
    failure is :circular_order(named) and is_circle(trip, named)
  } else if not can_reach_the_end(town, trip) {
    failure is :unreachable_end
  } else if trip.errands.any(errand => not is_reachable(town, trip, errand)) {
    failure is :unreachable_errands(named) and are_the_unreachable(town, trip, named)
  } else if not is_possible(town, trip) {
    failure is :conflicting_errands(named) and are_in_conflict(town, trip, named)
  } else {
    is_short_of_time(town, trip, failure)
  }
}

// Whether the failure is the first of those for lack of time that's true of the trip.
pub spec fn is_short_of_time(town: Town, trip: Trip, failure: TripError) -> Bool {
  untimely = trip.errands.filter(errand => not has_time(town, with_only(trip, [errand])))
  if not has_time(town, with_only(trip, [])) {
    failure is :missed_deadline(ends)
      and is_least_travel(town, trip.start, trip.end, ends - trip.departure)
      and not meets_the_deadline(trip, ends)
  } else if not untimely.is_empty() {
    failure is :no_time_for_any(named) and named == untimely
  } else {
    failure is :no_time_for_all(named) and are_too_many(town, trip, named)
  }
}

// The same as `are_in_conflict`, for routes that are in time.
pub spec fn are_too_many(town: Town, trip: Trip, named: [Text]) -> Bool {
  named.size >= 2
    and named == trip.errands.filter(errand => named.has(errand))
    and not has_time(town, with_only(trip, named))
    and every spared in named {
      has_time(town, with_only(trip, named.filter(errand => errand != spared)))
    }
}

// The trip with just these of its errands, and the conditions between them.
pub spec fn with_only(trip: Trip, errands: [Text]) -> Trip {
  Trip {
    ..trip,
    errands: trip.errands.filter(errand => errands.has(errand)),
    order: trip.order.filter(rule => errands.has(rule.first) and errands.has(rule.then)),
  }
}

// What the roads and services cost by the town's own figures, whatever the route says of itself.
pub spec fn cost_of(town: Town, route: Route) -> Int {
  route.roads.sum(road => road_cost(town, road))
    + route.stops.sum(stop => service_cost(town, stop.service))
}

// The route gives its true cost, and each stop gives its service's.
pub spec fn states_its_costs(town: Town, route: Route) -> Bool {
  route.cost == cost_of(town, route) + route.stops.sum(stop => stop.wait)
    and every stop in route.stops { stop.service_cost == service_cost(town, stop.service) }
}

// A traveler who sets out when the route says, and only pauses for the stops' waits and services,
// begins each stop at the time that it gives. That's the first time that fits its hours.
pub spec fn states_its_times(town: Town, route: Route) -> Bool {
  every at, stop in route.stops {
    0 <= stop.position <= route.roads.size and {
      arrival = route.sets_out
        + travel_cost(town, route.roads[..stop.position])
        + stays_of(town, route.stops[..at])
      stop.begins == arrival + stop.wait and is_soonest(town, stop.service, arrival, stop.begins)
    }
  }
}

pub spec fn stays_of(town: Town, stops: [Stop]) -> Int {
  stops.sum(stop => stop.wait + service_cost(town, stop.service))
}

pub spec fn is_soonest(town: Town, service: Int, arrival: Int, begins: Int) -> Bool {
  arrival <= begins
    and is_open_for(town, service, begins)
    and every sooner in arrival..begins { not is_open_for(town, service, sooner) }
}

// Whether two routes have the same roads, the same stops in the same order, and the same end.
pub spec fn differ_only_in_times(route: Route, other: Route) -> Bool {
  other == Route { ..route, stops: other.stops, cost: other.cost, sets_out: other.sets_out }
    and other.stops.size == route.stops.size
    and every at, stop in other.stops {
      stop == Stop { ..route.stops[at], begins: stop.begins, wait: stop.wait }
    }
}

// Nobody who set out any later could make the route's stops within their hours, and end as early.
pub spec fn sets_out_last(town: Town, route: Route) -> Bool {
  every plan: Plan {
    if plan.route == route and plan.ends <= route.ends {
      not can_be_kept(town, route.sets_out + 1, plan)
    }
  }
}

// The later route sets out later by the total of the usual one's waits, and has none of its own,
// unless that would find a place shut.
pub spec fn spends_its_waits_at_home(town: Town, usual: Route, later: Route) -> Bool {
  if fit_without_waits(town, usual.stops) {
    later.sets_out == usual.sets_out + waits_of(usual.stops)
      and every stop in later.stops { stop.wait == 0 }
  }
}

// Whether each stop would still fit its hours if it were put off by all of the waits after it.
pub spec fn fit_without_waits(town: Town, stops: [Stop]) -> Bool {
  every at, stop in stops {
    is_open_for(town, stop.service, stop.begins + waits_of(stops[at + 1..]))
  }
}

pub spec fn waits_of(stops: [Stop]) -> Int { stops.sum(stop => stop.wait) }

// A traveler who followed the route to any stop and then went straight to the end would travel for
// the direct cost plus the detours so far. This fixes each detour, and none is negative.
pub spec fn states_its_detours(town: Town, trip: Trip, route: Route) -> Bool {
  every at, stop in route.stops {
    stop.detour >= 0 and 0 <= stop.position <= route.roads.size and {
      so_far = travel_cost(town, route.roads[..stop.position])
      in_all = route.direct_cost + detours_of(route.stops[..at + 1])
      is_least_travel(town, stop.node, trip.end, in_all - so_far)
    }
  }
}

pub spec fn detours_of(stops: [Stop]) -> Int { stops.sum(stop => stop.detour) }

// Nodes and roads as a route has them, with no stops.
pub spec data Way { nodes: List<Int>, roads: List<Int> }

pub spec fn is_way(town: Town, way: Way, from: Int, to: Int) -> Bool {
  follows_roads(town, from, way.nodes, way.roads) and way.nodes[way.roads.size] == to
}

// Whether this is what it costs to go straight there: some way does, and none costs less.
pub spec fn is_least_travel(town: Town, from: Int, to: Int, cost: Int) -> Bool {
  opaque
  can_travel(town, from, to, cost) and every way: Way {
    if is_way(town, way, from, to) { cost <= travel_cost(town, way.roads) }
  }
}

pub spec fn can_travel(town: Town, from: Int, to: Int, cost: Int) -> Bool {
  opaque
  any way: Way {
    is_way(town, way, from, to) and travel_cost(town, way.roads) == cost
  }
}

pub spec fn travel_cost(town: Town, roads: [Int]) -> Int {
  claim result >= 0

  roads.sum(road => road_cost(town, road))
}

// What the route's roads cost from this position in its nodes to the end.
pub spec fn travel_after(town: Town, route: Route, position: Int) -> Int {
  claim result >= 0

  if 0 <= position <= route.roads.size {
    route.roads[position..].sum(road => road_cost(town, road))
  } else {
    0
  }
}

pub spec fn travel_between(town: Town, route: Route, from: Int, to: Int) -> Int {
  travel_after(town, route, from) - travel_after(town, route, to)
}

pub spec fn road_cost(town: Town, road: Int) -> Int {
  if 0 <= road < town.roads.size { Int(town.roads[road].cost) } else { 0 }
}

pub spec fn service_cost(town: Town, service: Int) -> Int {
  if 0 <= service < town.services.size { Int(town.services[service].cost) } else { 0 }
}
