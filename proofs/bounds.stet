// Why a bound never overstates what's left of a valid route.

part of bounds

pub spec fn Bounds.are_sound(self, town: Town, checklist: Checklist) -> Bool {
  has_no_shortcuts(town, @to_end)
    and is_at_most(@to_end, checklist.trip.end, 0)
    and @by_way_of.size == checklist.errand_count
    and every errand in 0..@by_way_of.size {
      // A table is empty until it has been worked out.
      @by_way_of[errand].is_empty() or every route: Route {
        if is_rival(town, checklist, route) {
          never_overstates(
            town,
            checklist,
            route,
            @by_way_of[errand],
            checklist.trip.errands[errand],
          )
        }
      }
    }
}

// Whether every table has been worked out, so that any node can be looked up in it.
pub spec fn Bounds.are_complete(self, town: Town) -> Bool {
  @to_end.size == town.node_count
    and @by_way_of.size <= 64
    and every errand in 0..@by_way_of.size { @has_table(town, errand) }
}

pub spec fn Bounds.can_look_up(self, node: Int, left: ErrandSet) -> Bool {
  node < @to_end.size and @by_way_of.size <= 64 and every errand: Errand {
    if errand < @by_way_of.size and left.has(errand) { node < @by_way_of[errand].size }
  }
}

pub spec fn Bounds.has_table(self, town: Town, errand: Int) -> Bool {
  0 <= errand < @by_way_of.size and @by_way_of[errand].size == town.node_count
}

// Whether the table is a bound at each node that the route passes before it does this errand.
pub spec fn never_overstates(
  town: Town,
  checklist: Checklist,
  route: Route,
  costs: [Cost?],
  errand: Text,
) -> Bool {
  opaque
  every stops in 0..route.stops.size {
    every roads in 0..route.nodes.size {
      if route.stops[stops].errand == errand and roads <= route.stops[stops].position {
        is_at_most(costs, route.nodes[roads], cost_after(town, checklist, route, roads, stops))
      }
    }
  }
}

// Whether the bound comes from one of the tables that apply.
pub spec fn Bounds.include(self, node: Int, left: ErrandSet, bound: Int?) -> Bool {
  gives(@to_end, node, bound) or any errand: Errand {
    errand < @by_way_of.size and left.has(errand) and gives(@by_way_of[errand], node, bound)
  }
}

pub spec fn gives(costs: [Cost?], node: Int, bound: Int?) -> Bool {
  0 <= node < costs.size
    and if costs[node] is some(cost) {
      bound is some(given) and given == cost
    } else {
      bound is none
    }
}

pub proof fn bound_is_low_enough(
  town: Town,
  checklist: Checklist,
  bounds: Bounds,
  route: Route,
  roads: Int,
  stops: Int,
  left: ErrandSet,
  bound: Int?,
) {
  require is_rival(town, checklist, route), bounds.are_sound(town, checklist)
  require is_point(route, roads, stops), are_still_to_do(checklist, route, stops, left)
  require bounds.include(route.nodes[roads], left, bound)
  claim bound is some(rest) and rest <= cost_after(town, checklist, route, roads, stops)

  spec node = route.nodes[roads]
  spec limit = cost_after(town, checklist, route, roads, stops)
  rivals.holds_further_back(town, checklist, route, bounds.to_end, roads, route.roads.size, 0)
  prove every errand: Errand {
    if errand < bounds.by_way_of.size
        and left.has(errand)
        and not bounds.by_way_of[errand].is_empty() {
      is_at_most(bounds.by_way_of[errand], node, limit)
    }
  } by {
    table_is_low_enough(
      town,
      checklist,
      route,
      roads,
      stops,
      bounds.by_way_of[errand],
      checklist.trip.errands[errand],
    )
  }
}

proof fn table_is_low_enough(
  town: Town,
  checklist: Checklist,
  route: Route,
  roads: Int,
  stops: Int,
  costs: [Cost?],
  errand: Text,
) {
  require is_rival(town, checklist, route), is_point(route, roads, stops)
  require never_overstates(town, checklist, route, costs, errand)
  require any later in stops..route.stops.size { route.stops[later].errand == errand }
  decreases route.stops.size - stops
  claim is_at_most(costs, route.nodes[roads], cost_after(town, checklist, route, roads, stops))

  if route.stops[stops].errand != errand {
    table_is_low_enough(town, checklist, route, roads, stops + 1, costs, errand)
  }
}

// Whether the service is among the places, or the bounds rule it out.
spec fn Bounds.account_for(
  self,
  town: Town,
  checklist: Checklist,
  places: [Target],
  service: Int,
  followers: ErrandSet,
) -> Bool {
  0 <= service < town.services.size and {
    node = town.services[service].node
    @include(node, followers, none) or any place in places {
      place.node == node
        and @include(node, followers, some(place.cost - premium_of(town, checklist, service)))
    }
  }
}

// Whether this table was spread from all of an errand's places.
spec fn Bounds.lead_to(
  self,
  town: Town,
  checklist: Checklist,
  errand: Errand,
  places: [Target],
  costs: [Cost?],
) -> Bool {
  has_no_shortcuts(town, costs)
    and (every place in places { is_at_most(costs, place.node, place.cost) })
    and every service in 0..checklist.errand_of.size {
      if checklist.errand_of[service] == errand {
        @account_for(town, checklist, places, service, checklist.followers(errand))
      }
    }
}

proof fn new_table_is_sound(
  town: Town,
  checklist: Checklist,
  bounds: Bounds,
  errand: Errand,
  places: [Target],
  costs: [Cost?],
  route: Route,
) {
  require is_rival(town, checklist, route), bounds.are_sound(town, checklist)
  require errand < checklist.errand_count, bounds.lead_to(town, checklist, errand, places, costs)

  spec kind = checklist.trip.errands[errand]
  claim never_overstates(town, checklist, route, costs, kind)

  prove every stops in 0..route.stops.size {
    every roads in 0..route.nodes.size {
      if route.stops[stops].errand == kind and roads <= route.stops[stops].position {
        is_at_most(costs, route.nodes[roads], cost_after(town, checklist, route, roads, stops))
      }
    }
  } by {
    holds_at_the_stop(town, checklist, bounds, errand, places, costs, route, stops)
    rivals.holds_further_back(
      town,
      checklist,
      route,
      costs,
      roads,
      route.stops[stops].position,
      rivals.premiums_after(town, checklist, route, stops),
    )
  }
}

proof fn holds_at_the_stop(
  town: Town,
  checklist: Checklist,
  bounds: Bounds,
  errand: Errand,
  places: [Target],
  costs: [Cost?],
  route: Route,
  stops: Int,
) {
  require is_rival(town, checklist, route), bounds.are_sound(town, checklist)
  require errand < checklist.errand_count, bounds.lead_to(town, checklist, errand, places, costs)
  require 0 <= stops < route.stops.size, route.stops[stops].errand == checklist.trip.errands[errand]

  spec stop = route.stops[stops]
  claim is_at_most(costs, stop.node, cost_after(town, checklist, route, stop.position, stops))

  spec followers = checklist.followers(errand)
  spec premium = premium_of(town, checklist, stop.service)
  if bounds.include(stop.node, followers, none) {
    bound_is_low_enough(town, checklist, bounds, route, stop.position, stops + 1, followers, none)
  }

  if places.first_where(
    place => place.node == stop.node
      and bounds.include(stop.node, followers, some(place.cost - premium))
  ) is some(place) {
    bound_is_low_enough(
      town,
      checklist,
      bounds,
      route,
      stop.position,
      stops + 1,
      followers,
      some(place.cost - premium),
    )
  }
}
