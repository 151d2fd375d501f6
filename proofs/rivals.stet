// Facts about any valid route, for comparing the search's route with all of its rivals.
//
// A point on a route is a pair of numbers: the roads that have been traveled, and the stops that
// have been made.

import ../checklist { Checklist, are_matched }
import ../distances { Cost, has_no_shortcuts, is_at_most }
import ../errand_set { Errand, ErrandSet }
import ../route { Route }
import ../rules { travel_after }
import ../town { Town, has_link }
import ../trip { Trip }

// Whether the route is valid, and uses no service that the checklist has left out.
pub spec fn is_rival(town: Town, checklist: Checklist, route: Route) -> Bool {
  checklist.is_for(town)
    and rules.is_valid(town, checklist.trip, route)
    and are_matched(checklist.errand_of, route.stops)
}

// Whether a traveler can be at this point without having passed the next stop.
pub spec fn is_point(route: Route, roads: Int, stops: Int) -> Bool {
  0 <= roads <= route.roads.size
    and 0 <= stops <= route.stops.size
    and (stops == route.stops.size or roads <= route.stops[stops].position)
}

pub spec fn premiums_after(town: Town, checklist: Checklist, route: Route, stops: Int) -> Int {
  if 0 <= stops <= route.stops.size {
    route.stops[stops..].sum(stop => premium_of(town, checklist, stop.service))
  } else {
    0
  }
}

// What the route costs from a point on, as the search counts it.
pub spec fn cost_after(
  town: Town,
  checklist: Checklist,
  route: Route,
  roads: Int,
  stops: Int,
) -> Int {
  travel_after(town, route, roads) + premiums_after(town, checklist, route, stops)
}

pub spec fn premium_of(town: Town, checklist: Checklist, service: Int) -> Int {
  claim result >= 0

  if checklist.errand_of.get(service) is some(some(errand)) and errand < checklist.errand_count {
    max(rules.service_cost(town, service) - checklist.base_costs[errand], 0)
  } else {
    0
  }
}

// Whether the route does each errand in the set after it has made this many stops.
pub spec fn are_still_to_do(
  checklist: Checklist,
  route: Route,
  stops: Int,
  left: ErrandSet,
) -> Bool {
  stops >= 0 and every errand: Errand {
    if left.has(errand) {
      errand < checklist.errand_count and any later in stops..route.stops.size {
        route.stops[later].errand == checklist.trip.errands[errand]
      }
    }
  }
}

pub proof fn next_road(town: Town, checklist: Checklist, route: Route, roads: Int) {
  require is_rival(town, checklist, route), 0 <= roads < route.roads.size

  spec cost = rules.road_cost(town, route.roads[roads])
  claim has_link(town.exits, route.nodes[roads], route.nodes[roads + 1], cost)
  claim has_link(town.entrances, route.nodes[roads + 1], route.nodes[roads], cost)
  claim travel_after(town, route, roads) == cost + travel_after(town, route, roads + 1)
}

// A table with no shortcuts that doesn't overstate a route's cost from one node doesn't overstate
// it from any before.
pub proof fn holds_further_back(
  town: Town,
  checklist: Checklist,
  route: Route,
  costs: [Cost?],
  earlier: Int,
  later: Int,
  extra: Int,
) {
  require is_rival(town, checklist, route), has_no_shortcuts(town, costs)
  require 0 <= earlier <= later <= route.roads.size
  require is_at_most(costs, route.nodes[later], travel_after(town, route, later) + extra)
  decreases later - earlier
  claim is_at_most(costs, route.nodes[earlier], travel_after(town, route, earlier) + extra)

  if earlier < later {
    holds_further_back(town, checklist, route, costs, earlier + 1, later, extra)
    next_road(town, checklist, route, earlier)
  }
}

// The errand that a route does next is ready, unless it has been done already.
pub proof fn next_errand(
  town: Town,
  checklist: Checklist,
  route: Route,
  stops: Int,
  left: ErrandSet,
  errand: Errand,
) {
  require is_rival(town, checklist, route), 0 <= stops < route.stops.size
  require are_still_to_do(checklist, route, stops, left)
  require checklist.errand_of[route.stops[stops].service] == errand
  claim errand < checklist.errand_count
  claim if left.has(errand) {
    checklist.is_ready(errand, left)
      and are_still_to_do(checklist, route, stops + 1, left.without(errand))
  }

  claim if not left.has(errand) { are_still_to_do(checklist, route, stops + 1, left) }
}

// This is why the search can leave the base costs out.
pub proof fn pays_every_base_cost(town: Town, checklist: Checklist, route: Route) {
  require is_rival(town, checklist, route)
  claim rules.cost_of(town, route)
    == cost_after(town, checklist, route, 0, 0) + checklist.base_costs.sum()

  base_costs_add_up(town, checklist, route, 0)
}

spec fn base_cost_after(checklist: Checklist, route: Route, stops: Int, errand: Int) -> Int {
  is_to_do = stops >= 0
    and 0 <= errand < checklist.errand_count
    and any later in stops..route.stops.size {
      route.stops[later].errand == checklist.trip.errands[errand]
    }

  if is_to_do { Int(checklist.base_costs[errand]) } else { 0 }
}

proof fn base_costs_add_up(town: Town, checklist: Checklist, route: Route, stops: Int) {
  require is_rival(town, checklist, route), 0 <= stops <= route.stops.size
  decreases route.stops.size - stops

  spec errands = range_list(0, checklist.errand_count)
  claim route.stops[stops..].sum(stop => rules.service_cost(town, stop.service))
    == premiums_after(town, checklist, route, stops)
      + errands.sum(errand => base_cost_after(checklist, route, stops, errand))

  if stops < route.stops.size and checklist.errand_of[route.stops[stops].service] is some(next) {
    base_costs_add_up(town, checklist, route, stops + 1)
    prove base_cost_after(checklist, route, stops + 1, next) == 0
    sum_differs_at(
      errands,
      next,
      errand => base_cost_after(checklist, route, stops, errand),
      errand => base_cost_after(checklist, route, stops + 1, errand),
    )
  }
}

// A valid route is still one if it leaves out all of its stops, or all but one.
pub proof fn fewer_errands_are_possible(town: Town, trip: Trip) {
  claim if rules.is_possible(town, trip) {
    rules.can_reach_the_end(town, trip)
      and every errand in trip.errands { rules.is_reachable(town, trip, errand) }
  }

  spec direct = Trip { start: trip.start, end: trip.end }
  prove every route: Route {
    if rules.is_valid(town, trip, route) { rules.can_reach_the_end(town, trip) }
  } by {
    prove rules.is_valid(town, direct, Route { ..route, stops: [] })
  }

  prove every route: Route {
    every stop in route.stops {
      if rules.is_valid(town, trip, route) { rules.is_reachable(town, trip, stop.errand) }
    }
  } by {
    spec alone = Trip { ..direct, errands: [stop.errand] }
    prove rules.is_valid(town, alone, Route { ..route, stops: [stop] })
  }
}
