// Why a table of distances is neither too low nor too high.

part of distances

// Whether each cost that changed is now that of a road to this node, and of going on from there.
spec fn came_from(links: [List<Link>], from: Target, before: [Cost?], after: [Cost?]) -> Bool {
  after.size == before.size and from.node < links.size and every node in 0..after.size {
    after[node] == before[node] or any link in links[from.node] {
      link.node == node and after[node] is some(cost) and cost == from.cost + link.cost
    }
  }
}

proof fn is_attained_at_the_target(
  town: Town,
  direction: Direction,
  targets: [Target],
  target: Target,
) {
  require targets.has(target)
  claim is_attained(town, direction, targets, target.node, target.cost)

  spec standing = Way { nodes: [Int(target.node)], roads: [] }
  prove is_way(town, standing, target.node, target.node) and travel_cost(town, standing.roads) == 0
  prove can_travel(town, target.node, target.node, 0)
}

proof fn stay_attained(
  town: Town,
  direction: Direction,
  targets: [Target],
  before: [Cost?],
  after: [Cost?],
  from: Target,
) {
  require are_attained(town, direction, targets, before),
    came_from(links_of(town, direction), from, before, after)
  require is_attained(town, direction, targets, from.node, from.cost)
  claim are_attained(town, direction, targets, after)

  if targets.first_where(
    target => can_spread(town, direction, target.node, from.node, from.cost - target.cost)
  ) is some(target) {
    prove every link in links_of(town, direction)[from.node] {
      is_attained(town, direction, targets, link.node, from.cost + link.cost)
    } by {
      spec cost = from.cost - target.cost
      match direction {
        :backward => one_road_further(town, link.road, link.node, from.node, target.node, cost)
        :forward => one_road_on(town, target.node, from.node, link.road, link.node, cost)
      }
    }
  }
}

proof fn one_road_further(town: Town, road: Int, from: Int, next: Int, to: Int, cost: Int) {
  require 0 <= road < town.roads.size, town.roads[road].leads(from, next)
  require can_travel(town, next, to, cost)
  claim can_travel(town, from, to, town.roads[road].cost + cost)

  prove every way: Way {
    if is_way(town, way, next, to) and travel_cost(town, way.roads) == cost {
      can_travel(town, from, to, town.roads[road].cost + cost)
    }
  } by {
    spec longer = Way { nodes: [from] + way.nodes, roads: [road] + way.roads }
    prove is_way(town, longer, from, to)
    prove travel_cost(town, longer.roads) == town.roads[road].cost + cost
  }
}

proof fn one_road_on(town: Town, from: Int, last: Int, road: Int, to: Int, cost: Int) {
  require 0 <= road < town.roads.size, town.roads[road].leads(last, to)
  require can_travel(town, from, last, cost)
  claim can_travel(town, from, to, cost + town.roads[road].cost)

  prove every way: Way {
    if is_way(town, way, from, last) and travel_cost(town, way.roads) == cost {
      can_travel(town, from, to, cost + town.roads[road].cost)
    }
  } by {
    spec longer = Way { nodes: way.nodes + [to], roads: way.roads + [road] }
    prove is_way(town, longer, from, to)
    prove travel_cost(town, longer.roads) == cost + town.roads[road].cost
  }
}

// A road can't lead to a node that's so much cheaper that the table should have taken it.
pub proof fn one_road_back(town: Town, costs: [Cost?], road: Int, from: Int, to: Int, limit: Int) {
  require has_no_shortcuts(town, costs), is_at_most(costs, to, limit)
  require 0 <= road < town.roads.size, town.roads[road].leads(from, to)
  claim is_at_most(costs, from, town.roads[road].cost + limit)
}

pub proof fn no_way_is_cheaper(town: Town, costs: [Cost?], way: Way, from: Int, end: Int, at: Int) {
  require has_no_shortcuts(town, costs), is_at_most(costs, end, 0)
  require is_way(town, way, from, end), 0 <= at <= way.roads.size
  decreases way.roads.size - at
  claim is_at_most(costs, way.nodes[at], travel_cost(town, way.roads[at..]))

  if at < way.roads.size {
    no_way_is_cheaper(town, costs, way, from, end, at + 1)
    spec rest = travel_cost(town, way.roads[at + 1..])
    one_road_back(town, costs, way.roads[at], way.nodes[at], way.nodes[at + 1], rest)
  }
}

pub proof fn one_target_is_exact(town: Town, costs: [Cost?], end: Size) {
  require has_no_shortcuts(town, costs), is_at_most(costs, end, 0)
  require are_attained(town, :backward, [Target { node: end, cost: 0 }], costs)
  claim is_exact(town, costs, end)

  prove every node in 0..costs.size {
    if costs[node] is some(cost) { is_least_travel(town, node, end, cost) }
  } by {
    prove every way: Way {
      if is_way(town, way, node, end) { is_at_most(costs, node, travel_cost(town, way.roads)) }
    } by {
      no_way_is_cheaper(town, costs, way, node, end, 0)
    }
  }
}

// The loop ends because this falls. An entry is only queued when a cost falls by 1 or more, and a
// node that hasn't been reached counts as dearer than any Int.
spec fn Spread.work_left(self) -> Int {
  claim result >= 0

  @queue.items().size
    + @costs.sum(cost => if cost is some(known) { known } else { Int.max_value() + 1 })
}
