// The ways between a route's stops. If a stop has to wait for its hours, a roundabout way there
// ends no later than the cheapest, so finding the earliest end doesn't rule that out.

import ./checklist { Checklist }
import ./route { Route, Step, route_of }
import ./search
import ./town { Town }
import ./travel { Travel }
import ./trip { Trip, TripError }

// Makes the same stops, and takes a cheapest way to each of them and to the end.
internal fn straightened(town: Town, checklist: Checklist, travel: Travel, route: Route) -> Route
    fails TripError {
  var steps = List<Step>(), next = checklist.trip.end
  for stop in reverse route.stops {
    errand = checklist.errand_of[stop.service] else panic("each stop is for an errand")
    steps = [Step.serve(stop.service, errand)] + cheapest_way(town, stop.node, next) + steps
    next = stop.node
  }

  route_of(town, checklist, travel.to_end, cheapest_way(town, checklist.trip.start, next) + steps)
}

fn cheapest_way(town: Town, start: Int, end: Int) -> List<Step> fails TripError {
  if start == end { return [] }
  leg = Trip { start, end }
  outcome = search.find_route(town, Checklist.new(town, leg), Travel.new(town, leg))
  :found(way) = outcome else panic("a route already goes that way")
  way.roads.map(road => :travel(road))
}
