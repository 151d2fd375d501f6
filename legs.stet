// The ways between a route's stops. If a stop has to wait for its hours, a roundabout way there
// ends no later than the cheapest, so finding the earliest end doesn't rule that out.

part proofs/legs

import ./checklist { Checklist }
import ./distances { Cost, is_at_least, is_exact }
import ./errand_set { Errand, ErrandSet, same_errands }
import ./proofs/plans { pace }
import ./proofs/rivals { is_point }
import ./route {
  Route, Step, Stop, end_of, ends_by, ends_directly, finishes, is_true, route_of,
  sooner_is_no_later, step_cost, steps_cost_no_less, stop_before,
}
import ./rules { Plan, Way, travel_after }
import ./search
import ./sums { plus }
import ./town { Town }
import ./travel { Travel }
import ./trip { Trip, TripError }

// Given a route that ends earliest, makes the same stops, and takes a cheapest way to each of them
// and to the end.
internal fn straightened(town: Town, checklist: Checklist, travel: Travel, route: Route) -> Route
    fails TripError {
  proved require checklist.is_whole(town) and travel.is_for(town, checklist.trip)
  proved require is_true(town, checklist.trip, route)
  claim never panics except [plus]
  claim succeeds and is_true(town, checklist.trip, result) and result.ends <= route.ends

  // If each place has been open since the departure, getting there sooner wouldn't have meant a
  // wait. A route that ends earliest can then only take cheapest ways.
  trip = checklist.trip
  if route.stops.all(stop => has_stayed_open(town, trip, stop)) { return route }

  spec plan = rules.plan_of(route)
  proof plans.can_keep_its_times(town, route)
  prove search.is_in_the_running(town, checklist, plan)
  var steps = List<Step>(), next = trip.end
  spec var left = ErrandSet.empty()
  for at, stop in reverse route.stops {
    invariant take_over(
      town,
      checklist,
      travel.to_end,
      plan,
      position_of(route, at),
      at,
      steps,
      left,
    )
    invariant next == route.nodes[position_of(route, at)]

    errand = checklist.errand_of[stop.service] else panic("each stop is for an errand")
    proof a_part_is_a_way(town, trip, route, stop.position, position_of(route, at + 1))
    way = cheapest_way(town, stop.node, next)
    proof after_a_way(town, checklist, travel.to_end, plan, stop.position, at + 1, way, steps, left)
    proof after_a_stop(
      town,
      checklist,
      travel.to_end,
      plan,
      at,
      stop.service,
      errand,
      way + steps,
      left,
    )
    spec left = left.adding(errand)
    steps = [Step.serve(stop.service, errand)] + (way + steps)
    next = stop.node
  }

  proof a_part_is_a_way(town, trip, route, 0, position_of(route, 0))
  way = cheapest_way(town, trip.start, next)
  proof after_a_way(town, checklist, travel.to_end, plan, 0, 0, way, steps, left)
  proof from_the_start(town, checklist, travel.to_end, plan, way + steps, left)
  route_of(town, checklist, travel.to_end, way + steps)
}

// Whether the stop's place is open all the way from the departure until the stop is over.
fn has_stayed_open(town: Town, trip: Trip, stop: Stop) -> Bool {
  proved require 0 <= stop.service < town.services.size
  claim never panics

  service = town.services[stop.service]
  match service.status_at(trip.departure) {
    :always_open => true
    :open_until(closes) => stop.begins <= Int(closes) - service.cost
    :shut => false
  }
}

internal fn cheapest_way(town: Town, start: Int, end: Int) -> List<Step> fails TripError {
  proved require 0 <= start < town.node_count and 0 <= end < town.node_count
  proved require any cost: Int { rules.can_travel(town, start, end, cost) }
  claim never panics except [plus]
  claim succeeds and is_cheapest_way(town, result, start, end)

  proof staying_is_cheapest(town, start)
  if start == end { return [] }
  leg = Trip { start, end }
  way = search.direct_route(town, leg, Travel.new(town, leg))
  steps = way.roads.map(road => Step.travel(road))
  proof its_roads_drive(town, leg, way, steps, 0)
  steps
}
