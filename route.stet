// The answer to a trip.

part proofs/route

import ./checklist { Checklist }
import ./distances { Cost, is_at_least, is_at_most, is_exact }
import ./errand_set { Errand, ErrandSet }
import ./proofs/rivals { premium_of }
import ./rules
import ./sums { plus }
import ./town { Town, none_is_sooner }
import ./trip { Trip }

pub data Route {
  // The nodes from the start to the end. `roads[i]` leads from `nodes[i]` to `nodes[i + 1]`, and is
  // a position in the town's list of roads.
  nodes: List<Int>,
  roads: List<Int>,

  // One for each errand, in the order that they're done.
  stops: List<Stop>,

  // What the roads, the waits and the services cost together. Time at home costs nothing.
  cost: Int,

  // What the trip would cost with no errands. The stops' `added` costs make up the rest.
  direct_cost: Int,

  // The times when it leaves the start, and when it reaches the end with every errand done.
  sets_out: Int,
  ends: Int,
}

pub data Stop {
  errand: Text,
  node: Int,

  // Where the stop comes in the route's `nodes`, which may pass the same node more than once.
  position: Int,

  // The position in the town's list of services, and what that service costs.
  service: Int,
  service_cost: Int,

  // How much more travel it takes to go from the previous stop (or the start) to the end by way of
  // this one than to go straight there.
  detour: Int,

  // The time when the service begins, and how long the traveler waits there before that.
  begins: Int,
  wait: Int,
}

// What the errand adds to the trip.
pub fn Stop.added(self) -> Int {
  claim result == @detour + @wait + @service_cost

  @detour + @wait + @service_cost
}

// A step travels a road, or uses a service to do an errand.
pub type Step = set_out | travel(Size) | serve(Size, Errand)

// Describes the route that takes these steps. `to_end` has each node's least cost to the trip's
// end.
internal fn route_of(town: Town, checklist: Checklist, to_end: [Cost?], steps: [Step]) -> Route {
  proved require checklist.is_for(town) and is_exact(town, to_end, checklist.trip.end)
  spec all = ErrandSet.first(checklist.errand_count)
  proved require finishes(town, checklist, steps, checklist.trip.start, all)
  proved require ends_directly(town, checklist, to_end, steps, checklist.trip.start, all)
  spec ends = end_of(town, steps, checklist.trip.departure)
  proved require ends is not none
  claim never panics except [plus]
  claim is_true(town, checklist.trip, result) and ends == result.ends

  trip = checklist.trip
  proof steps_cost_no_less(town, checklist, to_end, steps, trip.start, all)
  direct_cost = cost_to_end(to_end, trip.start)
  var route = Route {
    nodes: [trip.start],
    roads: [],
    stops: [],
    cost: 0,
    direct_cost,
    sets_out: trip.departure,
    ends: 0,
  }

  // What the trip would cost if it went straight to the end after the stops so far.
  var committed = direct_cost
  spec var left = all
  for at, step in steps {
    invariant rules.follows_roads(town, trip.start, route.nodes, route.roads)
    invariant rules.are_on_the_way(town, route.nodes, route.stops)

    // The stops so far have done exactly the errands that the remaining steps don't.
    invariant leave(checklist, route.stops, left)
    invariant finishes(town, checklist, steps[at..], route.nodes[route.roads.size], left)
    invariant rules.states_its_costs(town, route)
    invariant route.sets_out == trip.departure and rules.states_its_times(town, route)
    invariant end_of(town, steps[at..], trip.departure + route.cost) == ends

    // The detours are right so far, and once the errands are done there's no more to commit to.
    invariant route.cost >= 0 and committed >= 0
    invariant route.direct_cost == direct_cost and rules.states_its_detours(town, trip, route)
    invariant committed
      == direct_cost + route.stops.sum(stop => stop.detour + stop.wait + stop.service_cost)
    invariant is_at_least(to_end, route.nodes[route.roads.size], committed - route.cost)
    invariant if left.is_empty() {
      committed >= route.cost + steps[at..].sum(later => step_cost(town, checklist, later))
    } else {
      ends_directly(town, checklist, to_end, steps[at..], route.nodes[route.roads.size], left)
    }

    position = route.roads.size
    node = route.nodes[position]
    spec before = route
    match step {
      :set_out => {}
      :travel(road) => {
        next = town.roads[road].other_end(node)
        route.roads.push(road)
        route.nodes.push(next)
        route.cost = plus(route.cost, town.roads[road].cost)
        proof steps_cost_no_less(town, checklist, to_end, steps[at + 1..], next, left)
        proof times_stay_true(town, before, route)
        proof after_a_road(
          town,
          trip,
          to_end,
          before,
          route,
          road,
          node,
          next,
          committed - before.cost,
        )
      }
      :serve(service, errand) => {
        service_cost = town.services[service].cost
        detour = plus(route.cost, cost_to_end(to_end, node)) - committed
        arrival = plus(trip.departure, route.cost)
        wait = town.services[service].wait_from(arrival) else panic("the steps are in time")
        route.stops.push(Stop {
          errand: trip.errands[errand],
          node,
          position,
          service,
          service_cost,
          detour,
          begins: plus(arrival, wait),
          wait,
        })

        spec stop = route.stops[before.stops.size]
        proof after_a_stop(checklist, before.stops, left, stop, errand)
        proof after_a_detour(town, trip, to_end, before, route, stop)
        proof after_a_wait(town, before, route, stop)
        spec left = left.without(errand)
        stay = plus(wait, service_cost)
        route.cost = plus(route.cost, stay)
        committed = plus(committed, plus(detour, stay))
      }
    }
  }

  proof when_none_is_left(checklist, route.stops, left)
  route.ends = plus(trip.departure, route.cost)
  route
}

fn cost_to_end(to_end: [Cost?], node: Int) -> Int {
  to_end[node] else panic("the end can be reached from every node of a route")
}

// The claims are written in these terms, which are never compiled.

// Whether the route is valid, and all that it says of its costs and times is true.
pub spec fn is_true(town: Town, trip: Trip, route: Route) -> Bool {
  rules.is_valid(town, trip, route)
    and rules.states_its_costs(town, route)
    and rules.states_its_times(town, route)
    and route.sets_out == trip.departure
    and route.ends == trip.departure + route.cost
    and rules.is_least_travel(town, trip.start, trip.end, route.direct_cost)
    and rules.states_its_detours(town, trip, route)
    and route.cost
      == route.direct_cost + route.stops.sum(stop => stop.detour + stop.wait + stop.service_cost)
}

// When these steps would end, if they were started now. It's none if a place would have shut.
pub spec fn end_of(town: Town, steps: [Step], now: Int) -> Int? {
  decreases steps.size

  if steps.size == 0 { return now }
  match steps[0] {
    :set_out => none
    :travel(road) => end_of(town, steps[1..], now + rules.road_cost(town, road))
    :serve(service, _) => {
      if service >= town.services.size { return none }
      begins = try town.services[service].soonest(now)
      end_of(town, steps[1..], begins + town.services[service].cost)
    }
  }
}

pub spec fn ends_by(town: Town, steps: [Step], now: Int, limit: Int) -> Bool {
  end_of(town, steps, now) is some(ends) and ends <= limit
}

// Whether these steps can be taken from the node, and reach the end having done what's left.
//
// A proof's numbers have no limit, and `other_end` is ordinary code, so the node has to be shown to
// fit in an Int. Without that, the claims still pass here, but not in a program that imports them.
pub spec fn finishes(
  town: Town,
  checklist: Checklist,
  steps: [Step],
  node: Int,
  left: ErrandSet,
) -> Bool {
  decreases steps.size

  if steps.size == 0 { return node == checklist.trip.end and left.is_empty() }
  match steps[0] {
    :set_out => false
    :travel(road) => road < town.roads.size
      and Int.min_value() <= node <= Int.max_value()
      and town.roads[road].leads(node, town.roads[road].other_end(node))
      and finishes(town, checklist, steps[1..], town.roads[road].other_end(node), left)
    :serve(service, errand) => can_serve(town, checklist, service, errand, node, left)
      and finishes(town, checklist, steps[1..], node, left.without(errand))
  }
}

// Whether the steps that follow the last errand cost no more than going straight to the end.
pub spec fn ends_directly(
  town: Town,
  checklist: Checklist,
  to_end: [Cost?],
  steps: [Step],
  node: Int,
  left: ErrandSet,
) -> Bool {
  decreases steps.size

  if left.is_empty() {
    return is_at_least(to_end, node, steps.sum(step => step_cost(town, checklist, step)))
  }

  steps.size > 0 and match steps[0] {
    :set_out => false
    :travel(road) => road < town.roads.size
      and Int.min_value() <= node <= Int.max_value()
      and ends_directly(town, checklist, to_end, steps[1..], town.roads[road].other_end(node), left)
    :serve(_, errand) =>
      ends_directly(town, checklist, to_end, steps[1..], node, left.without(errand))
  }
}

// What the search counts a step as costing, apart from any wait.
pub spec fn step_cost(town: Town, checklist: Checklist, step: Step) -> Int {
  match step {
    :set_out => 0
    :travel(road) => rules.road_cost(town, road)
    :serve(service, _) => premium_of(town, checklist, service)
  }
}

pub spec fn can_serve(
  town: Town,
  checklist: Checklist,
  service: Size,
  errand: Errand,
  node: Int,
  left: ErrandSet,
) -> Bool {
  service < town.services.size
    and town.services[service].node == node
    and service < checklist.errand_of.size
    and checklist.errand_of[service] == errand
    and errand < checklist.errand_count
    and checklist.is_ready(errand, left)
}
