// The answer to a trip.

import ./checklist { Checklist }
import ./distances { Cost }
import ./errand_set { Errand }
import ./town { Town }

pub data Route {
  // The nodes from the start to the end. `roads[i]` leads from `nodes[i]` to `nodes[i + 1]`, and is
  // a position in the town's list of roads.
  nodes: List<Int>,
  roads: List<Int>,

  // One for each errand, in the order that they're done.
  stops: List<Stop>,

  // What the roads and the services cost together.
  cost: Int,

  // What the trip would cost with no errands. The stops' `added` costs make up the rest.
  direct_cost: Int,
}

pub data Stop {
  errand: Text,
  node: Int,

  // Where the stop comes in the route's `nodes`, which may pass the same node more than once.
  position: Int,

  // The position in the town's list of services, and what that service costs.
  service: Int,
  service_cost: Int,

  // How much more travel it takes to go from the previous stop (or the start) to the end by way of
  // this one than to go straight there.
  detour: Int,
}

// What the errand adds to the trip.
pub fn Stop.added(self) -> Int { @detour + @service_cost }

// A step travels a road, or uses a service to do an errand.
pub type Step = set_out | travel(Size) | serve(Size, Errand)

// Describes the route that takes these steps. `to_end` has each node's least cost to the trip's
// end.
pub fn route_of(town: Town, checklist: Checklist, to_end: [Cost?], steps: [Step]) -> Route {
  trip = checklist.trip
  direct_cost = cost_to_end(to_end, trip.start)
  var route = Route { nodes: [trip.start], roads: [], stops: [], cost: 0, direct_cost }

  // What the trip would cost if it went straight to the end after the stops so far.
  var committed = direct_cost
  for step in steps {
    position = route.roads.size
    node = route.nodes[position]
    match step {
      :set_out => {}
      :travel(road) => {
        route.roads.push(road)
        route.nodes.push(town.roads[road].other_end(node))
        route.cost += town.roads[road].cost
      }
      :serve(service, errand) => {
        service_cost = town.services[service].cost
        detour = route.cost + cost_to_end(to_end, node) - committed
        route.stops.push(Stop {
          errand: trip.errands[errand],
          node,
          position,
          service,
          service_cost,
          detour,
        })

        route.cost += service_cost
        committed += detour + service_cost
      }
    }
  }

  route
}

fn cost_to_end(to_end: [Cost?], node: Int) -> Int {
  to_end[node] else panic("the end can be reached from every node of a route")
}
