// Why the rough bound is never too high.

part of rounds

// Whether the service's errand is put at no more than this service's travel and premium.
spec fn allows_for(
  town: Town,
  checklist: Checklist,
  travel: Travel,
  alone: [Cost?],
  service: Int,
) -> Bool {
  if 0 <= service < town.services.size
      and checklist.errand_of.get(service) is some(some(errand))
      and travel.least_by_way_of(town.services[service].node) is some(cost) {
    is_at_most(alone, errand, cost + premium_of(town, checklist, service))
  }
}

proof fn rivals_cost_more(town: Town, checklist: Checklist, travel: Travel, alone: [Cost?]) {
  require travel.is_for(town, checklist.trip)
  require every service in 0..town.services.size {
    allows_for(town, checklist, travel, alone, service)
  }

  claim every route: Route {
    every errand in 0..checklist.errand_count {
      if is_rival(town, checklist, route) {
        is_at_most(alone, errand, rules.cost_of(town, route) - checklist.base_costs.sum())
      }
    }
  } by {
    stops_cost_their_travel(town, checklist.trip, travel, route)
    rivals.pays_every_base_cost(town, checklist, route)
    if route.stops.first_where(stop => stop.errand == checklist.trip.errands[errand])
        is some(stop) {
      prove checklist.errand_of[stop.service] == errand
    }
  }
}
