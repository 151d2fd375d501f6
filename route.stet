// The answer to a trip.

pub data Route {
  // The nodes from the start to the end. `roads[i]` leads from `nodes[i]` to `nodes[i + 1]`, and is
  // a position in the town's list of roads.
  nodes: List<Int>,
  roads: List<Int>,

  // One for each errand, in the order that they're done.
  stops: List<Stop>,

  // What the roads and the services cost together.
  cost: Int,
}

pub data Stop {
  errand: Text,
  node: Int,

  // Where the stop comes in the route's `nodes`, which may pass the same node more than once.
  position: Int,

  // The position in the town's list of services, and what that service costs.
  service: Int,
  service_cost: Int,
}
