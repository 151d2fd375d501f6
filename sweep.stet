// Finds the route that ends earliest by one pass over the town for each set of errands.
//
// If places shut partway through a trip, any of its errands might be the ones to wait, and the
// search's bounds rule next to nothing out. This visits the same states without any bounds, but far
// more quickly, and keeps only the times at the places.

part proofs/sweep

import ./attempt { is_the_answer }
import ./checklist { Checklist }
import ./distances {
  Cost, Target, are_attained, costs_from, costs_to, is_at_most, is_exact, is_settled,
}
import ./errand_set { Errand, ErrandSet, one_more, same_errands }
import ./legs {
  Visit, are_all_to_do, can_be_made, errands_of, first_node, first_time, make_a_trip, position_of,
}
import ./proofs/plans { pace }
import ./proofs/rivals { is_rival }
import ./route { Route, Step, can_serve }
import ./rules { Plan, Way, can_travel, travel_after }
import ./sums { plus }
import ./town { Town, none_is_sooner }
import ./travel { Travel }
import ./trip { TripError }

// The traveler can leave this node at this time, having just set out or made a stop there.
data Leaving { node: Size, time: Cost, step: Step }

// For each set of errands that can be left, the stops that can come next, each as early as it can.
type Stops = Map<ErrandSet, List<Leaving>>

// Finds the route among the checklist's places that ends earliest. It's none if there's no time for
// any.
internal fn plan_set_by_set(town: Town, checklist: Checklist, travel: Travel) -> Route?
    fails TripError {
  proved require checklist.is_for(town) and travel.is_for(town, checklist.trip)
  claim never panics except [plus]
  claim succeeds and is_the_answer(town, checklist, :cheapest, result)

  stops = all_stops(town, checklist)
  leavings = leavings_with(checklist, stops, ErrandSet.empty())
  proof are_in_town(town, checklist, stops, ErrandSet.empty(), leavings)
  arrivals = arrivals_after(town, leavings)
  proof none_ends_sooner(town, checklist, stops, leavings, arrivals)
  ends = try arrivals[checklist.trip.end]
  if checklist.trip.deadline is some(deadline) and ends > deadline { return none }

  legs.joined(town, checklist, travel, trace_back(town, checklist, stops, ends), proof_only(ends))
}

fn all_stops(town: Town, checklist: Checklist) -> Stops {
  proved require checklist.is_for(town)
  claim never panics except [plus]
  claim are_sound(town, checklist, result) and are_thorough(town, checklist, result, 0)

  // Counting down, each set comes after all of those that have one more errand.
  var stops = Stops(), left = ErrandSet.first(checklist.errand_count)
  proof none_has_more_left(town, checklist, stops)
  while not left.is_empty() {
    invariant are_sound(town, checklist, stops)
      and are_thorough(town, checklist, stops, left.rank())
    invariant every done, _ in stops { done.rank() > left.rank() }
    decreases left.rank()

    spec before = stops
    leavings = leavings_with(checklist, stops, left)
    if leavings.is_empty() {
      proof no_plan_gets_there(town, checklist, stops, left, leavings)
    } else {
      proof are_in_town(town, checklist, stops, left, leavings)
      arrivals = arrivals_after(town, leavings)
      next = next_stops(town, checklist, left, arrivals)
      proof they_keep_up(town, checklist, stops, left, leavings, arrivals, next)
      proof they_can_come_next(town, checklist, stops, left, leavings, arrivals, next)
      stops[left] = next
      proof stay_sound(town, checklist, before, stops, left)
    }

    proof stay_thorough(town, checklist, before, stops, left)
    left = left.previous()
  }

  stops
}

// The ways to have just come down to these errands.
fn leavings_with(checklist: Checklist, stops: Stops, left: ErrandSet) -> List<Leaving> {
  claim never panics
  claim are_the_leavings(checklist, stops, left, result)

  trip = checklist.trip
  if left == ErrandSet.first(checklist.errand_count) {
    return [Leaving { node: trip.start, time: trip.departure, step: :set_out }]
  }

  var leavings = List<Leaving>()
  for errand in 0..checklist.errand_count {
    invariant every leaving: Leaving {
      leavings.has(leaving)
        == (is_leaving(checklist, stops, left, leaving)
          and leaving.step is :serve(_, done)
          and done < errand)
    }

    if not left.has(errand) and stops.get(left.adding(errand)) is some(next) {
      leavings.append(next.filter(leaving => leaving.step is :serve(_, done) and done == errand))
    }
  }

  leavings
}

// For each node, the earliest time that the traveler could be there.
fn arrivals_after(town: Town, leavings: [Leaving]) -> List<Cost?> {
  proved require every leaving in leavings { leaving.node < town.node_count }
  claim never panics except [plus]
  claim are_the_arrivals(town, leavings, result)

  costs_from(town, leavings.map(leaving => Target { node: leaving.node, cost: leaving.time }))
}

fn next_stops(
  town: Town,
  checklist: Checklist,
  left: ErrandSet,
  arrivals: [Cost?],
) -> List<Leaving> {
  proved require checklist.is_for(town) and arrivals.size == town.node_count
  claim never panics except [plus]
  claim every leaving in result { is_prompt(town, checklist, left, arrivals, leaving) }
  claim every index in 0..town.services.size {
    has_tried(town, checklist, left, arrivals, result, index)
  }

  var next = List<Leaving>()
  for index, service in town.services {
    errand = checklist.errand_of[index] else continue
    if not checklist.is_ready(errand, left) { continue }
    arrival = arrivals[service.node] else continue
    begins = plus(arrival, service.wait_from(arrival) else continue)
    next.push(Leaving {
      node: service.node,
      time: plus(begins, service.cost),
      step: :serve(index, errand),
    })
  }

  next
}

// Works back from the end, a stop at a time, and returns the stops in the order that they're made.
fn trace_back(town: Town, checklist: Checklist, stops: Stops, ends: Cost) -> List<Visit> {
  proved require checklist.is_for(town) and are_sound(town, checklist, stops)
  proved require can_be_at(town, checklist, stops, ErrandSet.empty(), checklist.trip.end, ends)
  claim never panics except [plus]
  claim make_a_trip(town, checklist, result, ends)

  var visits = List<Visit>(), left = ErrandSet.empty()
  var node: Size = checklist.trip.end, time = ends
  loop {
    // The traveler can get here by this time, and the visits so far finish the trip from then on.
    invariant node < town.node_count and can_be_at(town, checklist, stops, left, node, time)
    invariant can_be_made(town, checklist, visits, ends) and left == errands_of(visits)
    invariant node == first_node(checklist, visits) and time == first_time(visits, ends)
    decreases (1 << 64) - left.rank()

    from = leaving_for(town, checklist, stops, left, node, time)
    :serve(service, errand) = from.step else return visits

    proof one_stop_back(town, checklist, stops, from, service, errand, left)
    left = left.adding(errand)
    node = from.node
    time = from.time - town.services[service].cost
    spec later = visits
    visits = [Visit { node, service, errand, begins: time }] + visits
    prove visits[1..] == later
  }
}

// A way to have just come down to these errands, that's in time for this node.
fn leaving_for(
  town: Town,
  checklist: Checklist,
  stops: Stops,
  left: ErrandSet,
  node: Size,
  time: Cost,
) -> Leaving {
  proved require checklist.is_for(town) and are_sound(town, checklist, stops)
  proved require node < town.node_count and can_be_at(town, checklist, stops, left, node, time)
  claim never panics except [plus]
  claim is_leaving(checklist, stops, left, result) and result.node < town.node_count
  claim is_in_time(town, result, node, time)

  leavings = leavings_with(checklist, stops, left)
  to_node = costs_to(town, [Target { node, cost: 0 }])
  proof are_in_town(town, checklist, stops, left, leavings)
  proof distances.one_target_is_exact(town, to_node, node)
  proof the_table_tells(town, to_node, node, time)
  leavings.first_where(
    leaving => to_node[leaving.node] is some(cost) and cost <= time - leaving.time
  ) else panic("each time that was kept can be met")
}
