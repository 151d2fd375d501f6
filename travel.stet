// What the roads alone cost between each node and the two ends of a trip.

part proofs/travel

import ./distances { Cost, Target, costs_from, costs_to, is_at_most, is_exact, is_settled }
import ./route { Route }
import ./rules { Plan, travel_cost }
import ./sums { plus }
import ./town { Service, Town, has_link, none_is_sooner }
import ./trip { Trip }

pub type Travel { pub readonly from_start: List<Cost?>, pub readonly to_end: List<Cost?> }

internal fn Travel.new(town: Town, trip: Trip) -> Travel {
  proved require rules.is_well_formed(town, trip)
  claim never panics except [plus]
  claim result.is_for(town, trip)

  // A trip with no errands has no places to measure, so it's spared a pass over the town.
  from_start = if trip.errands.is_empty() {
    List<Cost?>.filled(town.node_count, 0)
  } else {
    costs_from(town, [Target { node: trip.start, cost: 0 }])
  }

  to_end = costs_to(town, [Target { node: trip.end, cost: 0 }])
  proof distances.one_target_is_exact(town, to_end, trip.end)
  Travel { from_start, to_end }
}

// The cost of going from the start to the end by way of this node. It's none if it's cut off.
internal fn Travel.by_way_of(self, node: Size) -> Cost? {
  proved require node < @from_start.size and node < @to_end.size
  claim never panics except [plus]
  claim result == @least_by_way_of(node)

  plus(try @from_start[node], try @to_end[node])
}

// The earliest time that the traveler could be at this node.
internal fn Travel.arrival_at(self, trip: Trip, node: Size) -> Cost? {
  proved require node < @from_start.size
  claim never panics except [plus]

  plus(trip.departure, try @from_start[node])
}

// How long someone who went straight there would wait. It's none if they couldn't get there before
// it had shut for good.
internal fn Travel.wait_at(self, trip: Trip, service: Service) -> Cost? {
  proved require 0 <= service.node < @from_start.size and service.has_orderly_hours()

  service.wait_from(try @arrival_at(trip, service.node))
}

// What the roads and the wait cost for a trip that uses only this service. It's none if the place
// is cut off, or there's no time for that.
internal fn Travel.cost_to_use(self, trip: Trip, service: Service) -> Cost? {
  proved require 0 <= service.node < @from_start.size and service.node < @to_end.size
  proved require service.has_orderly_hours()
  claim never panics except [plus]
  claim result == @least_to_use(trip, service)

  wait = try @wait_at(trip, service)
  cost = plus(try @by_way_of(service.node), wait)
  if trip.late_cost() is some(late) and cost >= late - service.cost { none } else { cost }
}

// The claims are written in these terms, which are never compiled.

pub spec fn Travel.is_for(self, town: Town, trip: Trip) -> Bool {
  is_settled(town.exits, @from_start)
    and is_at_most(@from_start, trip.start, 0)
    and is_exact(town, @to_end, trip.end)
}

pub spec fn Travel.least_by_way_of(self, node: Int) -> Int? {
  if @from_start.get(node) is some(some(there)) and @to_end.get(node) is some(some(on)) {
    there + on
  } else {
    none
  }
}

pub spec fn Travel.least_to_use(self, trip: Trip, service: Service) -> Int? {
  arrival = trip.departure + (try try @from_start.get(service.node))
  cost = (try @least_by_way_of(service.node)) + (try service.soonest(arrival)) - arrival
  if rules.meets_the_deadline(trip, trip.departure + cost + service.cost) { cost } else { none }
}
