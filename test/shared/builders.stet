// Builds the towns, and the parts of towns, that several tests and scripts need.

import errands { Before, Period, Road, Service, Town }
import random

pub fn kinds(count: Size) -> List<Text> { List.filled_by(count, number => "k{number}") }

// The conditions that put these errands in a fixed order.
pub fn one_by_one(errands: [Text]) -> List<Before> {
  List.filled_by(max(errands.size - 1, 0), at => Before {
    first: errands[at],
    then: errands[at + 1],
  })
}

pub fn periods(times: [(Int, Int)]) -> List<Period> {
  times.map(((opens, closes)) => Period { opens: u32(opens), closes: u32(closes) })
}

pub fn one_way(pairs: [(Int, Int)], cost: u32 = 1) -> List<Road> {
  pairs.map(((from, to)) => Road { from, to, cost, is_one_way: true })
}

// The streets of a square grid, whose nodes are numbered row by row. Each costs 1.
pub fn grid(side: Size) -> List<Road> {
  var roads = List<Road>()
  for from in 0..side * side {
    if from % side < side - 1 { roads.push(Road { from, to: from + 1, cost: 1 }) }
    if from + side < side * side { roads.push(Road { from, to: from + side, cost: 1 }) }
  }

  roads
}

// A grid whose streets cost from 1 to 9.
pub fn streets(edit rng: random.Rng, side: Size) -> List<Road> {
  grid(side).map(road => Road { ..road, cost: u32(rng.between(1, 9)) })
}

// A grid of 400 nodes, with ten places for each of eight kinds.
pub fn small_city(seed: Int, hours_of: fn(Text) -> List<Period>?) -> Town {
  var rng = random.new(seed)
  services = kinds(8).flat_map(kind => List.filled_by(10, _ => Service {
    node: rng.below(400),
    kind,
    cost: u32(100 + rng.below(50)),
    hours: hours_of(kind),
  }))

  Town.new(400, streets(edit rng, 20), services)
}

// The town with some more nodes, roads and services after its own.
pub fn with_more(town: Town, nodes: Size, roads: List<Road>, services: List<Service>) -> Town {
  Town.new(town.node_count + nodes, copy town.roads + roads, copy town.services + services)
}

// The town with these hours for each service's position in its list.
pub fn with_hours(town: Town, hours_of: fn(Int) -> List<Period>?) -> Town {
  services =
    List.filled_by(town.services.size, i => Service { ..town.services[i], hours: hours_of(i) })
  Town.new(town.node_count, town.roads, services)
}

pub fn mall(node: Int, errands: [Text], cost: u32, hours: List<Period>? = none) -> List<Service> {
  errands.map(kind => Service { node, kind, cost, hours })
}

// A mall at node 0 has these errands and hours. x and y are down different roads, and have no
// hours.
pub fn mall_town(errands: [Text], hours: List<Period>? = none) -> Town {
  roads = [Road { from: 0, to: 1, cost: 5 }, Road { from: 0, to: 2, cost: 5 }]
  Town.new(3, roads, mall(0, errands, 10, hours) + mall(1, ["x"], 10) + mall(2, ["y"], 10))
}

// The town with three more nodes. One-way roads lead from this node to the last of them, either by
// the first or by the second, and each of those two has an errand of its own.
pub fn with_a_fork(town: Town, from: Int, cost: u32 = 1, errands: [Text] = ["x", "y"]) -> Town {
  (left, right, end) = (town.node_count, town.node_count + 1, town.node_count + 2)
  roads = one_way([(from, left), (from, right), (left, end), (right, end)], cost)
  services = [Service { node: left, kind: errands[0] }, Service { node: right, kind: errands[1] }]
  with_more(town, 3, roads, services)
}

// This many forks in a row from node 0, with a kind for each branch. A mall before the last fork
// has all of the kinds so far, so only the last two conflict, and it takes a long search to show
// it.
pub fn forks(count: Size) -> Town {
  errands = kinds(2 * count)
  var town = Town.new(1, [], [])
  for pair in errands.chunks(2) { town = with_a_fork(town, town.node_count - 1, errands: pair) }
  with_more(town, 0, [], mall(3 * count - 3, errands[..errands.size - 2], 0))
}
