// Joins a route's stops by cheapest ways.
//
// The sweep chooses only the stops. The search chooses the ways too, but if a stop has to wait for
// its hours, a roundabout way there ends no later than the cheapest, so finding the earliest end
// doesn't rule that out.

part proofs/legs

import ./checklist { Checklist }
import ./distances { Cost, is_at_least, is_exact }
import ./errand_set { Errand, ErrandSet, one_more, same_errands }
import ./proofs/plans
import ./proofs/rivals
import ./route {
  Route, Step, Stop, can_serve, end_of, ends_by, ends_directly, finishes, is_true, route_of,
  sooner_is_no_later, step_cost, steps_cost_no_less, stop_before,
}
import ./rules { Plan, Way, travel_after }
import ./search
import ./sums { plus }
import ./town { Town }
import ./travel { Travel }
import ./trip { Trip, TripError }

// A stop that a route is to make, and a time when it could begin.
pub data Visit { node: Int, service: Size, errand: Errand, begins: Int }

// The route that makes these stops in turn, and takes a cheapest way to each of them and to the
// end. Each stop begins as soon as it can, which may be before its visit's time.
internal fn joined(
  town: Town,
  checklist: Checklist,
  travel: Travel,
  visits: [Visit],
  ends: ProofOnly<Int>,
) -> Route fails TripError {
  proved require checklist.is_for(town) and travel.is_for(town, checklist.trip)
  proved require make_a_trip(town, checklist, visits, ends)
  claim never panics except [plus]
  claim succeeds and is_true(town, checklist.trip, result) and result.ends <= ends

  trip = checklist.trip
  var steps = List<Step>(), next = trip.end
  for at, visit in reverse visits {
    invariant take_over(town, checklist, travel.to_end, steps, visits[at..], ends)
    invariant next == first_node(checklist, visits[at..]) and 0 <= next < town.node_count

    proof the_rest_can_be_made(town, checklist, visits, at, ends)
    way = cheapest_way(town, visit.node, next)
    proof after_a_stop(town, checklist, travel.to_end, visits[at..], way, steps, ends)
    steps = [Step.serve(visit.service, visit.errand)] + (way + steps)
    next = visit.node
  }

  way = cheapest_way(town, trip.start, next)
  proof after_a_way(
    town, checklist, travel.to_end, trip.start, trip.departure, way, steps, visits, ends,
  )
  route_of(town, checklist, travel.to_end, way + steps)
}

// Given a route that ends earliest, makes the same stops, and takes a cheapest way to each of them
// and to the end.
internal fn straightened(town: Town, checklist: Checklist, travel: Travel, route: Route) -> Route
    fails TripError {
  proved require checklist.is_whole(town) and travel.is_for(town, checklist.trip)
  proved require is_true(town, checklist.trip, route)
  claim never panics except [plus]
  claim succeeds and is_true(town, checklist.trip, result) and result.ends <= route.ends

  // If each place has been open since the departure, getting there sooner wouldn't have meant a
  // wait. A route that ends earliest can then only take cheapest ways.
  trip = checklist.trip
  if route.stops.all(stop => has_stayed_open(town, trip, stop)) { return route }

  visits = route.stops.map(stop => visit_for(checklist, stop))
  proof its_stops_make_a_trip(town, checklist, route, visits)
  joined(town, checklist, travel, visits, proof_only(route.ends))
}

fn visit_for(checklist: Checklist, stop: Stop) -> Visit {
  errand = checklist.errand_of[stop.service] else panic("each stop is for an errand")
  Visit { node: stop.node, service: stop.service, errand, begins: stop.begins }
}

// Whether the stop's place is open all the way from the departure until the stop is over.
fn has_stayed_open(town: Town, trip: Trip, stop: Stop) -> Bool {
  proved require 0 <= stop.service < town.services.size
  claim never panics

  service = town.services[stop.service]
  match service.status_at(trip.departure) {
    :always_open => true
    :open_until(closes) => stop.begins <= Int(closes) - service.cost
    :shut => false
  }
}

fn cheapest_way(town: Town, start: Int, end: Int) -> List<Step> fails TripError {
  proved require 0 <= start < town.node_count and 0 <= end < town.node_count
  proved require any cost: Int { rules.can_travel(town, start, end, cost) }
  claim never panics except [plus]
  claim succeeds and is_cheapest_way(town, result, start, end)

  proof staying_is_cheapest(town, start)
  if start == end { return [] }
  leg = Trip { start, end }
  way = search.direct_route(town, leg, Travel.new(town, leg))
  steps = way.roads.map(road => Step.travel(road))
  proof its_roads_drive(town, leg, way, steps, 0)
  steps
}

// The claims are written in these terms, which are never compiled.

// Whether a traveler who sets out at the departure time could do every errand by these visits, and
// end by this time.
pub spec fn make_a_trip(town: Town, checklist: Checklist, visits: [Visit], ends: Int) -> Bool {
  errands_of(visits) == ErrandSet.first(checklist.errand_count)
    and can_get_to_the_first(
      town, checklist, checklist.trip.start, checklist.trip.departure, visits, ends,
    )
    and can_be_made(town, checklist, visits, ends)
}

// Whether a traveler who's in time for the first visit could make them all, and end by this time.
pub spec fn can_be_made(town: Town, checklist: Checklist, visits: [Visit], ends: Int) -> Bool {
  decreases visits.size

  if visits.size == 0 { return true }
  (visit, rest) = (visits[0], visits[1..])
  not errands_of(rest).has(visit.errand)
    and can_serve(town, checklist, visit.service, visit.errand, visit.node, errands_of(visits))
    and rules.is_open_for(town, visit.service, visit.begins)
    and can_get_to_the_first(town, checklist, visit.node, leaves_at(town, visit), rest, ends)
    and can_be_made(town, checklist, rest, ends)
}

// Whether a traveler who leaves this node at this time could be in time for the first visit, or for
// the end if there are none.
pub spec fn can_get_to_the_first(
  town: Town,
  checklist: Checklist,
  node: Int,
  time: Int,
  visits: [Visit],
  ends: Int,
) -> Bool {
  any cost: Int {
    rules.can_travel(town, node, first_node(checklist, visits), cost)
      and time + cost <= first_time(visits, ends)
  }
}

pub spec fn first_node(checklist: Checklist, visits: [Visit]) -> Int {
  if visits.size == 0 { checklist.trip.end } else { visits[0].node }
}

pub spec fn first_time(visits: [Visit], ends: Int) -> Int {
  if visits.size == 0 { ends } else { visits[0].begins }
}

pub spec fn leaves_at(town: Town, visit: Visit) -> Int {
  visit.begins + rules.service_cost(town, visit.service)
}

pub spec fn errands_of(visits: [Visit]) -> ErrandSet {
  decreases visits.size

  if visits.size == 0 {
    ErrandSet.empty()
  } else {
    errands_of(visits[1..]).adding(visits[0].errand)
  }
}
