// Which nodes a trip could pass: those that can be reached from its start, and lead on to its end.
//
// The package `graph` would need its own copy of the town, and panics if that outgrows 32 bits.

import ./route { Route }
import ./rules
import ./town { Link, Town, has_link }
import ./trip { Trip }

// For each node, whether it's on some way from the trip's start to its end.
internal fn passable_nodes(town: Town, trip: Trip) -> List<Bool> {
  proved require town.has_node(trip.start) and town.has_node(trip.end)
  claim result.size == town.node_count
  claim every route: Route {
    if rules.is_valid(town, trip, route) {
      every node in route.nodes { is_marked(result, node) }
    }
  }

  after_start = reached_by(town.exits, trip.start)
  before_end = reached_by(town.entrances, trip.end)
  prove every route: Route {
    every at in 0..route.nodes.size {
      if rules.is_valid(town, trip, route) {
        is_marked(after_start, route.nodes[at]) and is_marked(before_end, route.nodes[at])
      }
    }
  } by {
    marks_spread_forward(town, trip, route, after_start, at)
    marks_spread_back(town, trip, route, before_end, at)
  }

  List.filled_by(town.node_count, node => after_start[node] and before_end[node])
}

// For each node, whether these links lead to it from the first.
fn reached_by(links: [List<Link>], first: Size) -> List<Bool> {
  proved require first < links.size and stay_within(links)
  claim result.size == links.size and result[first] and is_closed(links, result)

  var is_reached = List.filled(links.size, false), waiting: List<Size> = [first]
  is_reached[first] = true
  while waiting.pop() is some(node) {
    invariant is_reached.size == links.size and is_reached[first]
    invariant every other in waiting { other < links.size }
    invariant every other in 0..links.size {
      waiting.has(other) or has_spread(links, is_reached, other)
    }

    decreases waiting.size + is_reached.count(mark => not mark)

    spec work = waiting.size + is_reached.count(mark => not mark)
    for at, link in links[node] {
      invariant is_reached.size == links.size and is_reached[first]
      invariant every other in waiting { other < links.size }
      invariant every other in 0..links.size {
        other == node or waiting.has(other) or has_spread(links, is_reached, other)
      }

      invariant every done in links[node][..at] { is_marked(is_reached, done.node) }
      invariant waiting.size + is_reached.count(mark => not mark) == work

      if not is_reached[link.node] {
        is_reached[link.node] = true
        waiting.push(link.node)
      }
    }
  }

  is_reached
}

// The claims are written in these terms, which are never compiled.

pub spec fn is_marked(marks: [Bool], node: Int) -> Bool { 0 <= node < marks.size and marks[node] }

spec fn stay_within(links: [List<Link>]) -> Bool {
  every node in 0..links.size {
    every link in links[node] { link.node < links.size }
  }
}

// Whether no link leads from a node that's marked to one that isn't.
spec fn is_closed(links: [List<Link>], marks: [Bool]) -> Bool {
  every node in 0..links.size { has_spread(links, marks, node) }
}

spec fn has_spread(links: [List<Link>], marks: [Bool], node: Int) -> Bool {
  if node < links.size and is_marked(marks, node) {
    every link in links[node] { is_marked(marks, link.node) }
  }
}

proof fn marks_spread_forward(town: Town, trip: Trip, route: Route, marks: [Bool], at: Int) {
  require rules.is_valid(town, trip, route), 0 <= at < route.nodes.size
  require is_closed(town.exits, marks), is_marked(marks, trip.start)
  decreases at
  claim is_marked(marks, route.nodes[at])

  if at > 0 { marks_spread_forward(town, trip, route, marks, at - 1) }
}

proof fn marks_spread_back(town: Town, trip: Trip, route: Route, marks: [Bool], at: Int) {
  require rules.is_valid(town, trip, route), 0 <= at < route.nodes.size
  require is_closed(town.entrances, marks), is_marked(marks, trip.end)
  decreases route.roads.size - at
  claim is_marked(marks, route.nodes[at])

  if at < route.roads.size { marks_spread_back(town, trip, route, marks, at + 1) }
}
