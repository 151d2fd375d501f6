// The least cost from every node to the cheapest of several targets, by Dijkstra's algorithm.
//
// The package `graph` can't do this job, since a target's own cost may not fit in its 32 bits.

import ./town { Town }

pub type Cost = Int where it >= 0

// A node, and what it costs to finish from there.
pub data Target { node: Size, cost: Cost }

type Spread { costs: List<Cost?>, queue: Heap<Target> = Heap() }

// For each node, the least that it costs to travel to a target and pay that target's cost. It's
// none if no target can be reached from there.
pub fn costs_to(town: Town, targets: [Target]) -> List<Cost?> {
  var spread = Spread { costs: List.filled(town.node_count, none) }
  for target in targets { spread.reach(target) }
  while spread.queue.pop(is_cheaper) is some(nearest) {
    // A node is queued again each time that it gets cheaper, and only its last entry counts.
    if spread.costs[nearest.node] != nearest.cost { continue }
    for link in town.entrances[nearest.node] {
      spread.reach(Target { node: link.node, cost: nearest.cost + link.cost })
    }
  }

  spread.costs
}

fn is_cheaper(a: Target, b: Target) -> Bool { a.cost < b.cost }

fn Spread.reach(edit self, target: Target) {
  if @costs[target.node] is some(known) and known <= target.cost { return }
  @costs[target.node] = target.cost
  @queue.push(target, is_cheaper)
}
