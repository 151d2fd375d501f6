// Why the rough bound is never too high.

part of rounds

proof fn rivals_cost_more(town: Town, checklist: Checklist, travel: Travel, choices: [Choice?]) {
  require travel.is_for(town, checklist.trip)
  require every service in 0..town.services.size {
    allow_for(town, checklist, travel, choices, service)
  }

  claim every route: Route {
    every errand in 0..checklist.errand_count {
      if is_rival(town, checklist, route) {
        other_bases = checklist.base_costs.sum() - checklist.base_costs[errand]
        costs_at_most(choices, errand, rules.cost_of(town, route) - other_bases)
      }
    }
  } by {
    stops_cost_their_travel(town, checklist.trip, travel, route)
    rivals.pays_every_base_cost(town, checklist, route)
    if route.stops.first_where(stop => stop.errand == checklist.trip.errands[errand])
        is some(stop) {
      prove checklist.errand_of[stop.service] == errand
      spec premium = rivals.premium_of(town, checklist, stop.service)
      prove premium == town.services[stop.service].cost - checklist.base_costs[errand]
      prove premium <= rivals.premiums_after(town, checklist, route, 0)
      prove allow_for(town, checklist, travel, choices, stop.service)
    }
  }
}
