// Lower bounds on what the rest of a trip costs, which steer the search. Like the search, they
// count only a service's premium, and not its whole cost.

part proofs/bounds

import ./checklist { Checklist }
import ./distances { Cost, Target, capped_costs_to, has_no_shortcuts, is_at_most, is_exact }
import ./errand_set { Errand, ErrandSet }
import ./proofs/rivals { are_still_to_do, cost_after, is_point, is_rival, premium_of }
import ./route { Route }
import ./sums { plus }
import ./town { Town }
import ./travel { Travel }

pub type Bounds {
  // For each node, the cost of going straight to the end.
  pub readonly to_end: List<Cost?>,

  // For each errand and node, a bound on the cost of going to the end by way of that errand and any
  // that have to follow it.
  by_way_of: List<List<Cost?>>,
}

internal fn Bounds.new(town: Town, checklist: Checklist, travel: Travel) -> Bounds {
  proved require checklist.is_for(town) and travel.is_for(town, checklist.trip)
  claim result.are_sound(town, checklist) and is_exact(town, result.to_end, checklist.trip.end)
  claim result.are_complete(town)
  claim never panics except [plus]

  var bounds = Bounds { to_end: travel.to_end, by_way_of: List.filled(checklist.errand_count, []) }

  ceilings = ceilings_for(town, checklist, travel)

  // An errand's bounds build on those of the errands that follow it.
  for at, errand in reverse checklist.in_order {
    invariant bounds.are_sound(town, checklist)
    invariant every done in checklist.in_order[at..] { bounds.has_table(town, done) }

    places = bounds.places_for(town, checklist, errand)
    costs = capped_costs_to(town, places, ceilings)
    prove every route: Route {
      if errand < checklist.errand_count and is_rival(town, checklist, route) {
        never_overstates(town, checklist, route, costs, checklist.trip.errands[errand])
      }
    } by {
      new_table_is_sound(town, checklist, bounds, errand, places, costs, route)
    }

    bounds.by_way_of[errand] = costs
  }

  bounds
}

// For each node, a bound that's high enough to put it beyond the horizon, however it's reached. The
// search stops there, so it has no use for a higher one, and a round among a few near places
// needn't work out bounds for the whole town.
fn ceilings_for(town: Town, checklist: Checklist, travel: Travel) -> List<Cost?> {
  proved require travel.is_for(town, checklist.trip)
  claim has_no_shortcuts(town, result)

  horizon = checklist.horizon else return List.filled(town.node_count, none)
  allowance = max(horizon - checklist.base_total(), 0)
  List<Cost?>.filled_by(
    town.node_count,
    node => max(allowance - (travel.from_start[node] else allowance), 0),
  )
}

// No way of finishing from this node with these errands left costs less. None means that there's no
// way at all.
internal fn Bounds.at(self, node: Size, left: ErrandSet) -> Cost? {
  proved require @can_look_up(node, left)
  claim never panics
  claim @include(node, left, result)

  var bound = try @to_end[node]
  for errand, costs in @by_way_of {
    if left.has(errand) { bound = max(bound, try costs[node]) }
  }

  bound
}

// The places that offer an errand, each with a bound on the cost of doing it there and finishing.
fn Bounds.places_for(self, town: Town, checklist: Checklist, errand: Errand) -> List<Target> {
  proved require checklist.is_for(town) and errand < checklist.errand_count
  proved require @to_end.size == town.node_count and @by_way_of.size == checklist.errand_count
  proved require every other in 0..checklist.errand_count {
    if checklist.prerequisites[other].has(errand) { @has_table(town, other) }
  }

  claim never panics except [plus]
  claim every place in result { place.node < town.node_count }
  claim every service in 0..town.services.size {
    if checklist.errand_of[service] == errand {
      @account_for(town, checklist, result, service, checklist.followers(errand))
    }
  }

  followers = checklist.followers(errand)
  var places = List<Target>()
  for index, service in town.services {
    // Each of the errand's places so far is listed, unless no route can finish from it.
    invariant every done in 0..index {
      if checklist.errand_of[done] == errand {
        @account_for(town, checklist, places, done, followers)
      }
    }

    if checklist.errand_of[index] == errand and @at(service.node, followers) is some(rest) {
      places.push(Target {
        node: service.node,
        cost: plus(checklist.premium(service, errand), rest),
      })
    }
  }

  places
}
