// Finds the route that ends earliest by one pass over the town for each set of errands.
//
// If places shut partway through a trip, any of its errands might be the ones to wait, and the
// search's bounds rule next to nothing out. This visits the same states without any bounds, but far
// more quickly, and keeps only the times at the places.

import ./checklist { Checklist }
import ./distances { Cost, Target, costs_from, costs_to }
import ./errand_set { Errand, ErrandSet }
import ./legs
import ./rounds { is_the_answer }
import ./route { Route, Step, route_of }
import ./sums { plus }
import ./town { Town }
import ./travel { Travel }
import ./trip { TripError }

// The traveler can leave this node at this time, having just set out or made a stop there.
data Leaving { node: Size, time: Cost, step: Step }

// For each set of errands that can be left, the stops that can come next, each as early as it can.
type Stops = Map<ErrandSet, List<Leaving>>

// Finds the route among the checklist's places that ends earliest. It's none if there's no time for
// any.
internal fn find_route(town: Town, checklist: Checklist, travel: Travel) -> Route? fails TripError {
  proved require checklist.is_for(town) and travel.is_for(town, checklist.trip)
  claim never panics except [plus]
  claim succeeds and is_the_answer(town, checklist, 0, result)

  // Counting down, each set comes after all of those that have one more errand.
  var stops = Stops(), left = ErrandSet.first(checklist.errand_count)
  while not left.is_empty() {
    decreases left.rank()

    leavings = leavings_with(checklist, stops, left)
    if not leavings.is_empty() {
      stops[left] = next_stops(town, checklist, left, arrivals_after(town, leavings))
    }

    left = left.previous()
  }

  ends = try arrivals_after(town, leavings_with(checklist, stops, left))[checklist.trip.end]
  if checklist.trip.deadline is some(deadline) and ends > deadline { return none }
  route_of(town, checklist, travel.to_end, trace_back(town, checklist, stops, ends))
}

// The ways to have just come down to these errands.
fn leavings_with(checklist: Checklist, stops: Stops, left: ErrandSet) -> List<Leaving> {
  trip = checklist.trip
  if left == ErrandSet.first(checklist.errand_count) {
    return [Leaving { node: trip.start, time: trip.departure, step: :set_out }]
  }

  var leavings = List<Leaving>()
  for errand in 0..checklist.errand_count {
    if not left.has(errand) and stops.get(left.adding(errand)) is some(next) {
      leavings.append(next.filter(leaving => leaving.step is :serve(_, done) and done == errand))
    }
  }

  leavings
}

// For each node, the earliest time that the traveler could be there.
fn arrivals_after(town: Town, leavings: [Leaving]) -> List<Cost?> {
  costs_from(town, leavings.map(leaving => Target { node: leaving.node, cost: leaving.time }))
}

fn next_stops(
  town: Town,
  checklist: Checklist,
  left: ErrandSet,
  arrivals: [Cost?],
) -> List<Leaving> {
  var next = List<Leaving>()
  for index, service in town.services {
    errand = checklist.errand_of[index] else continue
    if not checklist.is_ready(errand, left) { continue }
    arrival = arrivals[service.node] else continue
    begins = plus(arrival, service.wait_from(arrival) else continue)
    next.push(Leaving {
      node: service.node,
      time: plus(begins, service.cost),
      step: :serve(index, errand),
    })
  }

  next
}

// Works back from the end, a stop at a time, and returns the steps in the order that they're taken.
fn trace_back(town: Town, checklist: Checklist, stops: Stops, ends: Cost) -> List<Step>
    fails TripError {
  var steps = List<Step>(), left = ErrandSet.empty()
  var node: Size = checklist.trip.end, time = ends
  loop {
    to_node = costs_to(town, [Target { node, cost: 0 }])
    leavings = leavings_with(checklist, stops, left)
    from = leavings.first_where(
      leaving => to_node[leaving.node] is some(cost) and cost <= time - leaving.time
    ) else panic("each time that was kept can be met")

    steps = legs.cheapest_way(town, from.node, node) + steps
    :serve(service, errand) = from.step else return steps
    steps = [from.step] + steps
    left = left.adding(errand)
    node = from.node
    time = from.time - town.services[service].cost
  }
}
