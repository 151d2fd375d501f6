// The least costs between every node and the cheapest of several targets, by Dijkstra's algorithm.
//
// The package `graph` can't do this job, since a target's own cost may not fit in its 32 bits.

part proofs/distances

import ./rules { Way, can_travel, is_least_travel, is_way, travel_cost }
import ./sums { plus }
import ./town { Link, Town, has_link }

pub type Cost = Int where it >= 0

// A node, and what it costs to finish from there, or to start from there.
pub data Target { node: Size, cost: Cost }

type Spread { costs: List<Cost?>, queue: Heap<Target> = Heap() }

// Whether costs spread against the roads, toward where a traveler comes from, or along them.
pub type Direction = backward | forward

// For each node, the least that it costs to travel to a target and pay that target's cost. It's
// none if no target can be reached from there.
internal fn costs_to(town: Town, targets: [Target]) -> List<Cost?> {
  proved require every target in targets { target.node < town.node_count }
  claim never panics except [plus]
  claim has_no_shortcuts(town, result)
  claim every target in targets { is_at_most(result, target.node, target.cost) }
  claim are_attained(town, :backward, targets, result)

  spread_from(town, :backward, targets, List.filled(town.node_count, none))
}

// The same, but no cost is above its node's ceiling. That's quicker, since the nodes where the
// ceiling is lower aren't visited.
internal fn capped_costs_to(town: Town, targets: [Target], ceilings: [Cost?]) -> List<Cost?> {
  proved require every target in targets { target.node < town.node_count }
  proved require has_no_shortcuts(town, ceilings)
  claim never panics except [plus]
  claim has_no_shortcuts(town, result)
  claim every target in targets { is_at_most(result, target.node, target.cost) }

  spread_from(town, :backward, targets, copy ceilings)
}

// For each node, the least that it costs to pay a start's cost and travel there from that start.
// It's none if there's no way.
internal fn costs_from(town: Town, starts: [Target]) -> List<Cost?> {
  proved require every start in starts { start.node < town.node_count }
  claim never panics except [plus]
  claim is_settled(town.exits, result)
  claim every start in starts { is_at_most(result, start.node, start.cost) }
  claim are_attained(town, :forward, starts, result)

  spread_from(town, :forward, starts, List.filled(town.node_count, none))
}

fn spread_from(
  town: Town,
  direction: Direction,
  targets: [Target],
  take ceilings: List<Cost?>,
) -> List<Cost?> {
  proved require every target in targets { target.node < town.node_count }
  proved require is_settled(links_of(town, direction), ceilings)
  spec is_uncapped = are_attained(town, direction, targets, old ceilings)
  claim never panics except [plus]
  claim is_settled(links_of(town, direction), result)
  claim every target in targets { is_at_most(result, target.node, target.cost) }
  claim if is_uncapped { are_attained(town, direction, targets, result) }

  links = links_of(town, direction)
  var spread = Spread { costs: ceilings }
  for at, target in targets {
    // Each cost is that of some way, and has been passed on or is queued to be.
    invariant spread.is_of(links) and spread.has_queued_the_rest(links, -1)
    invariant every done in targets[..at] { is_at_most(spread.costs, done.node, done.cost) }
    invariant if is_uncapped { are_attained(town, direction, targets, spread.costs) }
    invariant spread.is_in_order()

    proof is_attained_at_the_target(town, direction, targets, target)
    spread.reach(target)
  }

  while spread.queue.pop(is_cheaper) is some(nearest) {
    // That stays true until the queue is empty, when no road can lower a cost.
    invariant spread.is_of(links) and spread.has_queued_the_rest(links, -1)
    invariant every target in targets { is_at_most(spread.costs, target.node, target.cost) }
    invariant if is_uncapped { are_attained(town, direction, targets, spread.costs) }
    invariant spread.is_in_order()
    decreases spread.work_left()

    // Any order would give the same costs, but another could take exponentially many steps.
    prove every other in spread.queue.items() { nearest.cost <= other.cost }

    // A node is queued again each time that it gets cheaper, and only its last entry counts.
    if spread.costs[nearest.node] != nearest.cost { continue }
    spec before = spread.costs
    spread.pass_on(links, nearest)
    prove if is_uncapped { are_attained(town, direction, targets, spread.costs) } by {
      stay_attained(town, direction, targets, before, spread.costs, nearest)
    }
  }

  spread.costs
}

fn links_of(town: Town, direction: Direction) -> [List<Link>] {
  match direction {
    :backward => town.entrances[..]
    :forward => town.exits[..]
  }
}

fn is_cheaper(a: Target, b: Target) -> Bool { a.cost < b.cost }

fn Spread.pass_on(edit self, links: [List<Link>], from: Target) {
  proved require @is_of(links) and @costs.get(from.node) == some(some(from.cost))
  proved require @has_queued_the_rest(links, from.node)
  claim @is_of(links) and only_fell(old @costs, @costs) and @has_queued_the_rest(links, -1)
  claim came_from(links, from, old @costs, @costs) and @work_left() <= (old self).work_left()
  claim if (old self).is_in_order() { @is_in_order() }

  for at, link in links[from.node] {
    invariant @is_of(links)
      and only_fell(old @costs, @costs)
      and @has_queued_the_rest(links, from.node)
    invariant @costs[from.node] == from.cost and came_from(links, from, old @costs, @costs)
    invariant every done in links[from.node][..at] {
      is_at_most(@costs, done.node, from.cost + done.cost)
    }

    @reach(Target { node: link.node, cost: plus(from.cost, link.cost) })
  }
}

fn Spread.reach(edit self, target: Target) {
  claim only_fell(old @costs, @costs) and is_at_most(@costs, target.node, target.cost)
  claim @work_left() <= (old self).work_left()
  claim if (old self).is_in_order() { @is_in_order() }
  claim every entry in old @queue.items() { @queue.items().has(entry) }
  claim every entry in @queue.items() { entry == target or (old @queue.items()).has(entry) }
  claim every node in 0..@costs.size {
    @costs[node] == (old @costs)[node]
      or (node == target.node and @costs[node] == target.cost and @queue.items().has(target))
  }

  if @costs[target.node] is some(known) and known <= target.cost { return }
  @costs[target.node] = target.cost
  @queue.push(target, is_cheaper)
}

// The claims are written in these terms, which are never compiled.

pub spec fn is_at_most(costs: [Cost?], node: Int, limit: Int) -> Bool {
  0 <= node < costs.size and costs[node] is some(cost) and cost <= limit
}

pub spec fn is_at_least(costs: [Cost?], node: Int, limit: Int) -> Bool {
  0 <= node < costs.size and costs[node] is some(cost) and cost >= limit
}

// Whether no road would lower a cost. No path to a target can then be cheaper than these say.
pub spec fn has_no_shortcuts(town: Town, costs: [Cost?]) -> Bool {
  is_settled(town.entrances, costs)
}

// Whether no cost would be lowered by passing another on along one of these links.
pub spec fn is_settled(links: [List<Link>], costs: [Cost?]) -> Bool {
  costs.size == links.size and every node in 0..costs.size { is_passed_on(links, costs, node) }
}

pub spec fn is_passed_on(links: [List<Link>], costs: [Cost?], node: Int) -> Bool {
  if 0 <= node < costs.size and node < links.size and costs[node] is some(cost) {
    every link in links[node] { is_at_most(costs, link.node, cost + link.cost) }
  }
}

// Whether each cost is that of some way to a target, or from one. None is then too low.
pub spec fn are_attained(
  town: Town,
  direction: Direction,
  targets: [Target],
  costs: [Cost?],
) -> Bool {
  every node in 0..costs.size {
    if costs[node] is some(cost) { is_attained(town, direction, targets, node, cost) }
  }
}

pub spec fn is_attained(
  town: Town,
  direction: Direction,
  targets: [Target],
  node: Int,
  cost: Int,
) -> Bool {
  any target in targets {
    can_spread(town, direction, target.node, node, cost - target.cost)
  }
}

pub spec fn can_spread(town: Town, direction: Direction, from: Int, to: Int, cost: Int) -> Bool {
  match direction {
    :backward => can_travel(town, to, from, cost)
    :forward => can_travel(town, from, to, cost)
  }
}

// Whether the table has each node's least cost to this end, and none if there's no way.
pub spec fn is_exact(town: Town, costs: [Cost?], end: Int) -> Bool {
  has_no_shortcuts(town, costs) and is_at_most(costs, end, 0) and every node in 0..costs.size {
    if costs[node] is some(cost) { is_least_travel(town, node, end, cost) }
  }
}

// Whether the costs are for the nodes of these links, and only those are linked to or queued.
spec fn Spread.is_of(self, links: [List<Link>]) -> Bool {
  @costs.size == links.size
    and (every entry in @queue.items() { entry.node < links.size })
    and every node in 0..links.size {
      every link in links[node] { link.node < links.size }
    }
}

spec fn Spread.is_in_order(self) -> Bool { is_heap(@queue.items(), is_cheaper) }

// Whether each node but the current one has passed its cost on, or is queued to.
spec fn Spread.has_queued_the_rest(self, links: [List<Link>], current: Int) -> Bool {
  every node in 0..@costs.size {
    node == current
      or is_passed_on(links, @costs, node)
      or any entry in @queue.items() { entry.node == node and @costs[node] == entry.cost }
  }
}

spec fn only_fell(before: [Cost?], after: [Cost?]) -> Bool {
  after.size == before.size and every node in 0..before.size {
    if before[node] is some(cost) { is_at_most(after, node, cost) }
  }
}
