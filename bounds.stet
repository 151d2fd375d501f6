// Lower bounds on what the rest of a trip costs, which steer the search. Like the search, they
// count only a service's premium, and not its whole cost.

import ./checklist { Checklist }
import ./distances { Cost, Target, costs_to }
import ./errand_set { Errand, ErrandSet }
import ./town { Town }

pub type Bounds {
  // For each node, the cost of going straight to the end.
  pub readonly to_end: List<Cost?>,

  // For each errand and node, a bound on the cost of going to the end by way of that errand and any
  // that have to follow it.
  by_way_of: List<List<Cost?>>,
}

pub fn Bounds.new(town: Town, checklist: Checklist) -> Bounds {
  var bounds = Bounds {
    to_end: costs_to(town, [Target { node: checklist.trip.end, cost: 0 }]),
    by_way_of: List.filled(checklist.errand_count, []),
  }

  // An errand's bounds build on those of the errands that follow it.
  for errand in reverse checklist.in_order {
    bounds.by_way_of[errand] = costs_to(town, bounds.places_for(town, checklist, errand))
  }

  bounds
}

// No way of finishing from this node with these errands left costs less. None means that there's no
// way at all.
pub fn Bounds.at(self, node: Size, left: ErrandSet) -> Cost? {
  var bound = try @to_end[node]
  for errand, costs in @by_way_of {
    if left.has(errand) { bound = max(bound, try costs[node]) }
  }

  bound
}

// The places that offer an errand, each with a bound on the cost of doing it there and finishing.
fn Bounds.places_for(self, town: Town, checklist: Checklist, errand: Errand) -> List<Target> {
  followers = checklist.followers(errand)
  var places = List<Target>()
  for index, service in town.services {
    if checklist.errand_of[index] == errand and @at(service.node, followers) is some(rest) {
      places.push(Target { node: service.node, cost: checklist.premium(service, errand) + rest })
    }
  }

  places
}
