// The graph, and the services at its nodes.

// A road between two nodes. It costs the same in both directions, unless it's one-way.
pub data Road { from: Int, to: Int, cost: u32, is_one_way: Bool = false }

// One kind of service at one node, and what it costs to stop for it, in the same unit as the roads.
pub data Service { node: Int, kind: Text, cost: u32 = 0 }

// A road as it's seen from one of its ends. `node` is the other end.
pub data Link { road: Size, node: Size, cost: u32 }

// Build a town once, and plan any number of trips in it.
pub type Town {
  pub readonly node_count: Size,
  pub readonly roads: List<Road>,
  pub readonly services: List<Service>,

  // These are indexed by node.
  internal readonly exits: List<List<Link>>,
  internal readonly entrances: List<List<Link>>,
  internal readonly services_at: List<List<Size>>,
}

// Each case has the position of the first road or service that names a node which isn't there.
pub type TownError = road_off_the_map(Int) | service_off_the_map(Int)

TownError is Shown {
  fn text(self) -> Text {
    match self {
      :road_off_the_map(road) => "road {road} has an end that isn't a node of the town"
      :service_off_the_map(service) => "service {service} isn't at a node of the town"
    }
  }
}

// Makes a town whose nodes are numbered from 0. Roads and services are known by their positions in
// these lists.
pub fn Town.new(node_count: Size, take roads: List<Road>, take services: List<Service>) -> Town
    fails TownError {
  if roads.find_where(road => not road.is_within(node_count)) is some(road) {
    fail :road_off_the_map(road)
  }

  if services.find_where(service => not 0 <= service.node < node_count) is some(service) {
    fail :service_off_the_map(service)
  }

  exits = exits_by_node(node_count, roads)
  entrances = exits_by_node(node_count, roads.map(road => road.reversed()))
  services_at = services_by_node(node_count, services)
  Town { node_count, roads, services, exits, entrances, services_at }
}

pub fn Town.has_node(self, node: Int) -> Bool { 0 <= node < @node_count }

// Given one end of the road, returns the other.
internal fn Road.other_end(self, node: Int) -> Int {
  if node == @from { @to } else { @from }
}

fn Road.is_within(self, node_count: Size) -> Bool {
  0 <= @from < node_count and 0 <= @to < node_count
}

fn Road.reversed(self) -> Road { Road { ..self, from: @to, to: @from } }

fn exits_by_node(node_count: Size, roads: [Road]) -> List<List<Link>> {
  var exits = List.filled(node_count, List<Link>())
  for index, road in roads {
    exits[road.from].push(Link { road: index, node: road.to, cost: road.cost })
    if not road.is_one_way {
      exits[road.to].push(Link { road: index, node: road.from, cost: road.cost })
    }
  }

  exits
}

fn services_by_node(node_count: Size, services: [Service]) -> List<List<Size>> {
  var services_at = List.filled(node_count, List<Size>())
  for index, service in services { services_at[service.node].push(index) }
  services_at
}
