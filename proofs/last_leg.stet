// Why the route goes straight to the end after its last errand, so that the detours account for all
// of its extra travel. The argument is that of cheapest.stet, for a way that has no stops.

part of search

// Whether no state that has done every errand could reach the end for less than this in all.
spec fn none_ends_for_less(labels: Map<State, Label>, to_end: [Cost?], cost: Int) -> Bool {
  every state, label in labels {
    if state.left.is_empty() and to_end.get(state.node) is some(some(rest)) {
      cost <= label.cost + rest
    }
  }
}

// Follows a way to the end from one of its nodes, which the search has reached with nothing left.
proof fn way_meets_the_queue(
  town: Town,
  checklist: Checklist,
  bounds: Bounds,
  labels: Map<State, Label>,
  queue: [Entry],
  way: Way,
  from: Int,
  at: Int,
  state: State,
  cost: Int,
) {
  require is_exact(town, bounds.to_end, checklist.trip.end)
  require is_thorough(town, checklist, bounds, labels, queue), covers(labels, bounds, state, cost)
  require is_way(town, way, from, checklist.trip.end), 0 <= at <= way.roads.size
  require state.node == way.nodes[at], state.left.is_empty()
  decreases way.roads.size - at
  claim any entry in queue {
    entry.state.left.is_empty() and entry.estimate <= cost + travel_cost(town, way.roads[at..])
  }

  distances.no_way_is_cheaper(town, bounds.to_end, way, from, checklist.trip.end, at)
  spec known = labels[state].cost

  // A queued state's estimate is low enough. Otherwise the search has tried the way's next road.
  if not is_queued(queue, bounds, state, known) {
    prove has_tried_steps(town, checklist, bounds, labels, state, known)
    spec road_cost = rules.road_cost(town, way.roads[at])
    prove has_link(town.exits, state.node, way.nodes[at + 1], road_cost)
    if town.exits[state.node].first_where(
      link => link.node == way.nodes[at + 1] and link.cost == road_cost
    ) is some(link) {
      spec next = State { ..state, node: link.node }
      spec reached = known + link.cost
      way_meets_the_queue(town, checklist, bounds, labels, queue, way, from, at + 1, next, reached)
    }
  }
}

proof fn ways_meet_the_queue(
  town: Town,
  checklist: Checklist,
  bounds: Bounds,
  labels: Map<State, Label>,
  queue: [Entry],
  least: Int,
) {
  require is_exact(town, bounds.to_end, checklist.trip.end)
  require is_thorough(town, checklist, bounds, labels, queue)
  require every entry in queue {
    if entry.state.left.is_empty() { least <= entry.estimate }
  }

  claim none_ends_for_less(labels, bounds.to_end, least)

  prove every state, label in labels {
    if state.left.is_empty() and bounds.to_end.get(state.node) is some(some(rest)) {
      least <= label.cost + rest
    }
  } by {
    prove every way: Way {
      if is_way(town, way, state.node, checklist.trip.end) {
        least <= label.cost + travel_cost(town, way.roads)
      }
    } by {
      way_meets_the_queue(
        town,
        checklist,
        bounds,
        labels,
        queue,
        way,
        state.node,
        0,
        state,
        label.cost,
      )
    }
  }
}

proof fn no_way_is_left(
  town: Town,
  checklist: Checklist,
  bounds: Bounds,
  labels: Map<State, Label>,
  queue: [Entry],
) {
  require is_exact(town, bounds.to_end, checklist.trip.end), queue.is_empty()
  require is_thorough(town, checklist, bounds, labels, queue),
    covers(labels, bounds, State.first(checklist), 0)
  claim every way: Way {
    if checklist.errand_count == 0 and is_way(town, way, checklist.trip.start, checklist.trip.end) {
      false
    }
  } by {
    spec first = State.first(checklist)
    way_meets_the_queue(
      town,
      checklist,
      bounds,
      labels,
      queue,
      way,
      checklist.trip.start,
      0,
      first,
      0,
    )
  }
}
