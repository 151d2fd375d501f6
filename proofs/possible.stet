// Why reaching the goal shows that there's a route, and running out of states that there's none.

part of possible

spec fn Tried.is_in_order(self) -> Bool {
  every node in 0..@best_at.size {
    every index in @best_at[node] { index < @states.size and @states[index].node == node }
  }
}

spec fn is_a_step(town: Town, checklist: Checklist, from: State, to: State) -> Bool {
  from.node < town.node_count
    and ((to.left == from.left and any link in town.exits[from.node] { link.node == to.node })
      or (to.node == from.node and any service in town.services_at[from.node] {
        checklist.errand_of.get(service) is some(some(errand))
          and can_serve(town, checklist, service, errand, from.node, from.left)
          and to.left == from.left.without(errand)
      }))
}

// The first part of a route.
spec data Walk { nodes: List<Int>, roads: List<Int>, stops: List<Stop> }

// A route's lists have to fit in memory, so this limits how many steps a walk takes.
spec fn gets_to(town: Town, checklist: Checklist, walk: Walk, state: State, steps: Int) -> Bool {
  rules.follows_roads(town, checklist.trip.start, walk.nodes, walk.roads)
    and walk.nodes[walk.roads.size] == state.node
    and rules.are_on_the_way(town, walk.nodes, walk.stops)
    and leave(checklist, walk.stops, state.left)
    and walk.roads.size + walk.stops.size <= steps
}

spec fn can_get_to(town: Town, checklist: Checklist, state: State, steps: Int) -> Bool {
  state.node < town.node_count and has_a_walk(town, checklist, state, steps)
}

spec fn has_a_walk(town: Town, checklist: Checklist, state: State, steps: Int) -> Bool {
  opaque
  any walk: Walk { gets_to(town, checklist, walk, state, steps) }
}

proof fn can_set_out(town: Town, checklist: Checklist) {
  require checklist.is_for(town)
  claim can_get_to(town, checklist, State.first(checklist), 0)

  spec walk = Walk { nodes: [checklist.trip.start], roads: [], stops: [] }
  prove leave(checklist, walk.stops, State.first(checklist).left)
  prove gets_to(town, checklist, walk, State.first(checklist), 0)
}

proof fn can_go_on(
  town: Town,
  checklist: Checklist,
  waiting: [State],
  state: State,
  next: [State],
  steps: Int,
) {
  require checklist.is_for(town), can_get_to(town, checklist, state, steps), steps <= 1 << 48
  require every other in waiting { can_get_to(town, checklist, other, steps) }
  require every other in next { is_a_step(town, checklist, state, other) }
  claim every other in waiting + next { can_get_to(town, checklist, other, steps + 1) }

  prove every other in next {
    every walk: Walk {
      if gets_to(town, checklist, walk, state, steps) {
        can_get_to(town, checklist, other, steps + 1)
      }
    }
  } by {
    one_step_further(town, checklist, walk, state, other, steps)
  }
}

proof fn one_step_further(
  town: Town,
  checklist: Checklist,
  walk: Walk,
  from: State,
  to: State,
  steps: Int,
) {
  require checklist.is_for(town), gets_to(town, checklist, walk, from, steps), steps <= 1 << 48
  require is_a_step(town, checklist, from, to)
  claim to.node < town.node_count and has_a_walk(town, checklist, to, steps + 1)

  if to.left == from.left
      and town.exits[from.node].first_where(link => link.node == to.node) is some(link) {
    spec longer = Walk {
      ..walk,
      nodes: walk.nodes + [Int(to.node)],
      roads: walk.roads + [Int(link.road)],
    }

    prove gets_to(town, checklist, longer, to, steps + 1)
  } else if town.services_at[from.node].first_where(
    service => checklist.errand_of.get(service) is some(some(errand))
      and can_serve(town, checklist, service, errand, from.node, from.left)
      and to.left == from.left.without(errand)
  ) is some(service) and checklist.errand_of[service] is some(errand) {
    spec stop = Stop {
      errand: checklist.trip.errands[errand],
      node: from.node,
      position: walk.roads.size,
      service,
      service_cost: 0,
      detour: 0,
      begins: 0,
      wait: 0,
    }

    after_a_stop(checklist, walk.stops, from.left, stop, errand)
    prove gets_to(town, checklist, Walk { ..walk, stops: walk.stops + [stop] }, to, steps + 1)
  }
}

proof fn the_goal_has_a_route(town: Town, checklist: Checklist, steps: Int) {
  require has_a_walk(town, checklist, State.goal(checklist), steps), steps < 1 << 48
  claim rules.is_possible(town, checklist.trip)

  prove every walk: Walk {
    if gets_to(town, checklist, walk, State.goal(checklist), steps) {
      rules.is_possible(town, checklist.trip)
    }
  } by {
    when_none_is_left(checklist, walk.stops, State.goal(checklist).left)
    spec route = Route {
      nodes: walk.nodes,
      roads: walk.roads,
      stops: walk.stops,
      cost: 0,
      direct_cost: 0,
      sets_out: 0,
      ends: 0,
    }

    prove rules.is_valid(town, checklist.trip, route)
  }
}

spec fn is_as_good(state: State, other: State) -> Bool {
  state.node == other.node and other.left.has_all(state.left)
}

spec fn is_ready(checklist: Checklist, service: Int, left: ErrandSet) -> Bool {
  checklist.errand_of.get(service) is some(some(errand))
    and errand < checklist.errand_count
    and checklist.is_ready(errand, left)
}

// Whether one of these states has done an errand, or else none was ready and they take every road.
spec fn are_enough(town: Town, checklist: Checklist, state: State, next: [State]) -> Bool {
  opaque
  (any errand: Errand {
    state.left.has(errand) and next.has(State { ..state, left: state.left.without(errand) })
  })
    or (state.node < town.node_count
      and (every service in town.services_at[state.node] {
        not is_ready(checklist, service, state.left)
      })
      and every link in town.exits[state.node] { next.has(State { ..state, node: link.node }) })
}

// Whether the state is waiting or is a dead end, or one that's as good has been tried.
spec fn covers(bounds: Bounds, tried: [State], waiting: [State], state: State) -> Bool {
  waiting.has(state)
    or bounds.include(state.node, state.left, none)
    or any other in tried { is_as_good(other, state) }
}

// A proof's lists may be longer than any List, so `any` has to go over one of these.
spec data Next { states: List<State> }

spec fn has_gone_on(
  town: Town,
  checklist: Checklist,
  bounds: Bounds,
  tried: [State],
  waiting: [State],
  state: State,
) -> Bool {
  state != State.goal(checklist) and any next: Next {
    are_enough(town, checklist, state, next.states)
      and every other in next.states { covers(bounds, tried, waiting, other) }
  }
}

// Whether the first state is covered, and so are enough of those that follow each that was tried.
spec fn is_thorough(
  town: Town,
  checklist: Checklist,
  bounds: Bounds,
  tried: [State],
  waiting: [State],
) -> Bool {
  opaque
  covers(bounds, tried, waiting, State.first(checklist))
    and every state in tried { has_gone_on(town, checklist, bounds, tried, waiting, state) }
}

proof fn stays_thorough_without(
  town: Town,
  checklist: Checklist,
  bounds: Bounds,
  tried: [State],
  waiting: [State],
  state: State,
) {
  require is_thorough(town, checklist, bounds, tried, waiting + [state])
  require covers(bounds, tried, [], state)
  claim is_thorough(town, checklist, bounds, tried, waiting)

  prove every other: State {
    if covers(bounds, tried, waiting + [state], other) { covers(bounds, tried, waiting, other) }
  }
}

proof fn stays_thorough(
  town: Town,
  checklist: Checklist,
  bounds: Bounds,
  tried: [State],
  waiting: [State],
  state: State,
  next: List<State>,
) {
  require is_thorough(town, checklist, bounds, tried, waiting + [state])
  require are_enough(town, checklist, state, next), state != State.goal(checklist)
  claim is_thorough(town, checklist, bounds, tried + [state], waiting + next)

  prove has_gone_on(town, checklist, bounds, tried + [state], waiting + next, state)
}

proof fn no_route_is_left(town: Town, checklist: Checklist, bounds: Bounds, tried: [State]) {
  require checklist.is_for(town), bounds.are_sound(town, checklist)
  require is_thorough(town, checklist, bounds, tried, [])
  claim every rival: Route { not is_rival(town, checklist, rival) }

  prove every rival: Route {
    if is_rival(town, checklist, rival) { false }
  } by {
    rival_is_not_covered(town, checklist, bounds, tried, rival, 0, 0, State.first(checklist))
  }
}

// If a point of a valid route were covered, then so would a later one be, and so on to the goal.
proof fn rival_is_not_covered(
  town: Town,
  checklist: Checklist,
  bounds: Bounds,
  tried: [State],
  rival: Route,
  roads: Int,
  stops: Int,
  state: State,
) {
  require is_rival(town, checklist, rival), bounds.are_sound(town, checklist)
  require is_thorough(town, checklist, bounds, tried, [])
  require is_point(rival, roads, stops), state.node == rival.nodes[roads]
  require are_still_to_do(checklist, rival, stops, state.left)
  decreases (rival.roads.size - roads, rival.stops.size - stops, state.left.rank())
  claim not covers(bounds, tried, [], state)

  if bounds.include(state.node, state.left, none) {
    bound_is_low_enough(town, checklist, bounds, rival, roads, stops, state.left, none)
  } else if tried.first_where(other => is_as_good(other, state)) is some(best) {
    prove has_gone_on(town, checklist, bounds, tried, [], best)
    prove are_still_to_do(checklist, rival, stops, best.left)

    // It can't have done an errand.
    prove every errand: Errand {
      if best.left.has(errand) {
        not covers(bounds, tried, [], State { ..best, left: best.left.without(errand) })
      }
    } by {
      spec ahead = State { ..best, left: best.left.without(errand) }
      rival_is_not_covered(town, checklist, bounds, tried, rival, roads, stops, ahead)
    }

    prove (every service in town.services_at[best.node] {
      not is_ready(checklist, service, best.left)
    })
      and every link in town.exits[best.node] {
        covers(bounds, tried, [], State { ..best, node: link.node })
      }

    if stops < rival.stops.size and rival.stops[stops].position == roads {
      // So if the rival stops here, that's for an errand which has been done already.
      if checklist.errand_of[rival.stops[stops].service] is some(errand) {
        rivals.next_errand(town, checklist, rival, stops, best.left, errand)
        prove not is_ready(checklist, rival.stops[stops].service, best.left)
        rival_is_not_covered(town, checklist, bounds, tried, rival, roads, stops + 1, best)
      }
    } else if roads < rival.roads.size {
      rivals.next_road(town, checklist, rival, roads)
      if town.exits[best.node].first_where(link => link.node == rival.nodes[roads + 1])
          is some(link) {
        spec next = State { ..best, node: link.node }
        rival_is_not_covered(town, checklist, bounds, tried, rival, roads + 1, stops, next)
      }
    } else {
      prove best.left.is_empty()
    }
  }
}
