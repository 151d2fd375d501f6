// Why a route that stops at a node travels for at least the cost of the way by that node, and
// waits for at least as long as it would if it went straight there.

part of travel

pub proof fn stops_cost_their_travel(town: Town, trip: Trip, travel: Travel, route: Route) {
  require travel.is_for(town, trip), rules.is_valid(town, trip, route)
  claim every stop in route.stops {
    travel.least_by_way_of(town.services[stop.service].node) is some(cost)
      and cost <= travel_cost(town, route.roads)
  } by {
    spec way = rules.Way { nodes: route.nodes, roads: route.roads }
    no_way_there_is_cheaper(town, trip, travel, route, stop.position)
    distances.no_way_is_cheaper(town, travel.to_end, way, trip.start, trip.end, stop.position)
  }
}

pub proof fn stops_cost_their_wait(town: Town, trip: Trip, travel: Travel, plan: Plan) {
  require travel.is_for(town, trip), rules.works(town, trip, plan)
  claim every at, stop in plan.route.stops {
    travel.least_to_use(trip, town.services[stop.service]) is some(cost)
      and cost <= plan.ends - trip.departure
  } by {
    spec way = rules.Way { nodes: plan.route.nodes, roads: plan.route.roads }
    no_way_there_is_cheaper(town, trip, travel, plan.route, stop.position)
    distances.no_way_is_cheaper(town, travel.to_end, way, trip.start, trip.end, stop.position)
    if travel.from_start[stop.node] is some(there) {
      none_is_sooner(town.services[stop.service], trip.departure + there, plan.begins[at])
    }
  }
}

proof fn no_way_there_is_cheaper(town: Town, trip: Trip, travel: Travel, route: Route, at: Int) {
  require travel.is_for(town, trip), rules.is_valid(town, trip, route), 0 <= at <= route.roads.size
  decreases at
  claim is_at_most(travel.from_start, route.nodes[at], travel_cost(town, route.roads[..at]))

  if at > 0 {
    no_way_there_is_cheaper(town, trip, travel, route, at - 1)
    spec cost = rules.road_cost(town, route.roads[at - 1])
    prove has_link(town.exits, route.nodes[at - 1], route.nodes[at], cost)
  }
}
