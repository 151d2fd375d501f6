// What each errand would cost if it were the trip's only one.

import ./checklist { Checklist }
import ./distances { Cost }
import ./sums { plus }
import ./town { Service, Town }
import ./travel { Travel }
import ./trip { Trip }

// What a place is judged by. Each measure counts the service, and the travel from the start to
// there and on to the end.
pub type Measure =
  // Nothing more, as in the search's bounds.
  | ignoring_hours
  // The wait too. A place doesn't count if there's no time to use it.
  | heeding_hours
  // These two share out the places of `heeding_hours`, by whether there's a wait.
  | with_a_wait
  | without_a_wait

// A position in the town's list of services, and what the whole trip would cost by that place.
pub data Choice { service: Size, cost: Cost }

// For each errand, the first of its places that's cheapest by this measure. It's none if no place
// counts.
internal fn best_places(
  town: Town,
  checklist: Checklist,
  travel: Travel,
  measure: Measure,
) -> List<Choice?> {
  proved require checklist.is_for(town) and travel.is_for(town, checklist.trip)
  claim never panics except [plus]
  claim result.size == checklist.errand_count and are_in_town(town, result)
  claim if measure == :ignoring_hours {
    every service in 0..town.services.size { allow_for(town, checklist, travel, result, service) }
  }

  var best = List<Choice?>.filled(checklist.errand_count, none)
  for index, service in town.services {
    // Each place so far has lowered its errand's cost as far as it can.
    invariant are_in_town(town, best)
      and if measure == :ignoring_hours {
        every done in 0..index { allow_for(town, checklist, travel, best, done) }
      }

    errand = checklist.errand_of[index] else continue
    cost =
      plus(travel_and_wait(checklist.trip, travel, service, measure) else continue, service.cost)
    if best[errand] is some(known) and known.cost <= cost { continue }
    best[errand] = Choice { service: index, cost }
  }

  best
}

fn travel_and_wait(trip: Trip, travel: Travel, service: Service, measure: Measure) -> Cost? {
  proved require 0 <= service.node < travel.from_start.size and service.node < travel.to_end.size
  proved require service.has_orderly_hours()
  claim never panics except [plus]
  claim if measure == :ignoring_hours { result == travel.least_by_way_of(service.node) }

  match measure {
    :ignoring_hours => travel.by_way_of(service.node)
    :with_a_wait if travel.wait_at(trip, service) == 0 => none
    :without_a_wait if travel.wait_at(trip, service) != 0 => none
    :heeding_hours | :with_a_wait | :without_a_wait => travel.cost_to_use(trip, service)
  }
}

// The claims are written in these terms, which are never compiled.

pub spec fn are_in_town(town: Town, choices: [Choice?]) -> Bool {
  every choice in choices {
    if choice is some(place) { place.service < town.services.size }
  }
}

// Whether the service's errand is put at no more than this service and the travel by way of it.
pub spec fn allow_for(
  town: Town,
  checklist: Checklist,
  travel: Travel,
  choices: [Choice?],
  service: Int,
) -> Bool {
  if 0 <= service < town.services.size
      and checklist.errand_of.get(service) is some(some(errand))
      and travel.least_by_way_of(town.services[service].node) is some(cost) {
    costs_at_most(choices, errand, cost + town.services[service].cost)
  }
}

pub spec fn costs_at_most(choices: [Choice?], errand: Int, limit: Int) -> Bool {
  choices.get(errand) is some(some(choice)) and choice.cost <= limit
}
