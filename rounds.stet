// Searches among the nearer places first, and takes in further ones only when they might be needed.
//
// The search measures each service against the cheapest of its kind. If that one were too far away
// to use, all the others would have a premium, which weakens the bounds and keeps a mall's errands
// from being done together. So a round only has the places whose travel costs at most twice what
// the trip is already known to cost.

import ./checklist { Checklist }
import ./distances { Cost }
import ./route { Route }
import ./rules
import ./search
import ./sums { plus }
import ./town { Town }
import ./travel { Travel }

// Returns none if there's no route.
internal fn find_route(town: Town, checklist: Checklist, travel: Travel) -> Route? {
  proved require checklist.is_for(town) and checklist.horizon is none
  proved require travel.is_for(town, checklist.trip)
  claim never panics except [plus]
  claim if result is some(route) {
    search.is_the_answer(town, checklist.trip, route)
  } else {
    not rules.is_possible(town, checklist.trip)
  }

  // No route costs less than this.
  var least: Cost = 0
  loop {
    decreases Int.max_value() - least

    near = checklist.narrowed(town, travel, least)
    if near.horizon is some(horizon) {
      // It's far quicker to raise `least` in this way than by a search that comes to nothing.
      rough = min(rough_bound(town, near, travel) else horizon, horizon)
      if rough > least {
        least = rough
        continue
      }
    }

    if search.find_route(town, near, travel) is some(route) { return route }
    least = try near.horizon
  }
}

// No route among the checklist's places costs less. It's none if some errand has no place.
fn rough_bound(town: Town, checklist: Checklist, travel: Travel) -> Cost? {
  proved require checklist.is_for(town) and travel.is_for(town, checklist.trip)

  // For each errand, the least travel and premium for a trip that does only that.
  var alone = List<Cost?>.filled(checklist.errand_count, none)
  for index, service in town.services {
    errand = checklist.errand_of[index] else continue
    cost = plus(travel.by_way_of(service.node) else continue, checklist.premium(service, errand))
    alone[errand] = min(cost, alone[errand] else cost)
  }

  var hardest: Cost = 0
  for cost in alone { hardest = max(hardest, try cost) }
  plus(hardest, checklist.base_total())
}
