// Decides which of a checklist's places to leave out.

import ./checklist { Checklist, are_matched, is_beyond }
import ./distances { Cost }
import ./errand_set { Errand }
import ./rules { Plan }
import ./sums { plus }
import ./town { Town }
import ./travel { Travel, stops_cost_their_wait }

// Leaves out each place that's cut off, or that there's no time to use even alone. No route that's
// in time is lost.
internal fn usable(town: Town, checklist: Checklist, travel: Travel) -> Checklist {
  proved require checklist.is_whole(town) and travel.is_for(town, checklist.trip)
  claim never panics except [plus]
  claim result.trip == checklist.trip and result.is_for(town) and result.horizon is none
  claim every plan: Plan {
    if rules.works(town, checklist.trip, plan) { result.allows(town, plan) }
  } by {
    stops_cost_their_wait(town, checklist.trip, travel, plan)
  }

  is_usable = town.services.map(service => travel.cost_to_use(checklist.trip, service) is not none)
  checklist.with_places(town, is_usable)
}

// Leaves out those, and also each place for which the travel, from the start to there and on to the
// end, and the wait for it to open cost more than twice `least`. No route that's short of the
// result's horizon is lost.
internal fn near(town: Town, checklist: Checklist, travel: Travel, least: Cost) -> Checklist {
  proved require checklist.is_for(town) and travel.is_for(town, checklist.trip)
  claim never panics except [plus]
  claim result.trip == checklist.trip and result.is_for(town)
  claim keeps_every_stop(town, result, checklist)
  claim if result.horizon is some(horizon) {
    horizon > 2 * least or horizon == checklist.trip.late_cost()
  }

  claim if checklist.trip.late_cost() is some(late) { is_beyond(result.horizon, late) }
  claim is_within(town, result, travel, 2 * least)

  trip = checklist.trip
  var is_near = List.filled(town.services.size, false), horizon = trip.late_cost()
  for index, service in town.services {
    // Each place so far has been kept, or can't be used, or is no nearer than the horizon.
    invariant every other in 0..is_near.size {
      way = travel.least_to_use(trip, town.services[other])
      if is_near[other] {
        way is some(cost) and cost <= 2 * least
      } else if other < index and checklist.errand_of[other] is not none and way is some(cost) {
        is_beyond(horizon, cost)
      }
    }

    invariant if horizon is some(limit) { limit > 2 * least or limit == trip.late_cost() }

    if checklist.errand_of[index] is none { continue }
    cost = travel.cost_to_use(trip, service) else continue
    if cost - least <= least {
      is_near[index] = true
    } else {
      horizon = min(cost, horizon else cost)
    }
  }

  kept = checklist.with_places(town, is_near, horizon)
  prove every plan: Plan {
    if checklist.allows(town, plan) {
      are_matched(kept.errand_of, plan.route.stops)
        or is_beyond(horizon, plan.ends - trip.departure)
    }
  } by {
    stops_cost_their_wait(town, trip, travel, plan)
  }

  kept
}

// Two checklists, which share out the places for this errand between them. A route only uses one of
// those, so each route is kept in one or the other.
internal fn split(
  town: Town,
  checklist: Checklist,
  errand: Errand,
  is_first: [Bool],
) -> (Checklist, Checklist) {
  proved require checklist.is_for(town) and is_first.size == town.services.size
  claim never panics
  claim result.0.trip == checklist.trip and result.0.is_for(town)
  claim result.1.trip == checklist.trip and result.1.is_for(town)
  claim every plan: Plan {
    if checklist.allows(town, plan) { result.0.allows(town, plan) or result.1.allows(town, plan) }
  }

  errand_of = checklist.errand_of
  first = List.filled_by(is_first.size, index => errand_of[index] != errand or is_first[index])
  second = List.filled_by(is_first.size, index => errand_of[index] != errand or not is_first[index])
  (checklist.with_places(town, first), checklist.with_places(town, second))
}

// The claims are written in these terms, which are never compiled.

// Whether the way by each of the checklist's places, with its wait, costs no more than this.
pub spec fn is_within(town: Town, checklist: Checklist, travel: Travel, limit: Int) -> Bool {
  every index, service in town.services {
    if checklist.errand_of.get(index) is some(some(_)) {
      travel.least_to_use(checklist.trip, service) is some(cost) and cost <= limit
    }
  }
}

// Whether none of the wider checklist's services has been left out that a plan could use, short of
// the horizon.
pub spec fn keeps_every_stop(town: Town, checklist: Checklist, wider: Checklist) -> Bool {
  every plan: Plan {
    if wider.allows(town, plan) {
      are_matched(checklist.errand_of, plan.route.stops)
        or is_beyond(checklist.horizon, plan.ends - checklist.trip.departure)
    }
  }
}
