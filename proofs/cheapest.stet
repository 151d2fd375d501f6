// Why no plan ends earlier than the route that the search finds, unless that's good enough. Each
// state that has been reached is either queued or has had its steps tried. So following any plan
// from the start leads to a queued state whose estimate is no more than that plan's cost, and the
// goal only comes out of the queue ahead of that state if it's at least as cheap, or is hurried.

part of search

// Whether the state has been reached for this cost or less, or the bounds show that it's a dead
// end.
spec fn covers(labels: Map<State, Label>, bounds: Bounds, state: State, cost: Int) -> Bool {
  reaches(labels, state, cost) or bounds.include(state.node, state.left, none)
}

spec fn is_queued(queue: [Entry], bounds: Bounds, state: State, cost: Int) -> Bool {
  any entry in queue {
    entry.state == state
      and entry.cost == cost
      and bounds.include(state.node, state.left, some(entry.estimate - cost))
  }
}

// The errand that a service would do, if that errand is ready.
spec fn ready_errand(checklist: Checklist, service: Int, left: ErrandSet) -> Errand? {
  if checklist.errand_of.get(service) is some(some(errand))
      and errand < checklist.errand_count
      and checklist.is_ready(errand, left) {
    errand
  } else {
    none
  }
}

spec fn has_tried_service(
  town: Town,
  checklist: Checklist,
  bounds: Bounds,
  labels: Map<State, Label>,
  state: State,
  cost: Int,
  service: Int,
) -> Bool {
  now = clock(checklist, state.left, cost)
  if ready_errand(checklist, service, state.left) is some(errand)
      and service < town.services.size
      and town.services[service].soonest(now) is some(begins) {
    covers(
      labels,
      bounds,
      State { ..state, left: state.left.without(errand) },
      cost + begins - now + premium_of(town, checklist, service),
    )
  }
}

spec fn has_tried_link(
  bounds: Bounds,
  labels: Map<State, Label>,
  state: State,
  cost: Int,
  link: Link,
) -> Bool {
  covers(labels, bounds, State { ..state, node: link.node }, cost + link.cost)
}

// Whether an errand has been done from this state for no premium, and at no risk to any hours.
spec fn has_got_ahead(
  checklist: Checklist,
  bounds: Bounds,
  labels: Map<State, Label>,
  state: State,
  cost: Int,
) -> Bool {
  any errand: Errand {
    can_go_first(checklist, state.left, errand)
      and covers(labels, bounds, State { ..state, left: state.left.without(errand) }, cost)
  }
}

spec fn has_tried_steps(
  town: Town,
  checklist: Checklist,
  bounds: Bounds,
  labels: Map<State, Label>,
  state: State,
  cost: Int,
) -> Bool {
  opaque
  has_got_ahead(checklist, bounds, labels, state, cost)
    or (state.left.has_any(checklist.timed)
      and has_missed(checklist, state.left, clock(checklist, state.left, cost)))
    or (state.node < town.node_count
      and not (state.node == checklist.trip.end and state.left.is_empty())
      and (every service in town.services_at[state.node] {
        has_tried_service(town, checklist, bounds, labels, state, cost, service)
      })
      and every link in town.exits[state.node] {
        has_tried_link(bounds, labels, state, cost, link)
      })
}

// Whether the search has left nothing out, given these entries to come back to.
spec fn is_thorough(
  town: Town,
  checklist: Checklist,
  bounds: Bounds,
  labels: Map<State, Label>,
  queue: [Entry],
) -> Bool {
  every state, label in labels {
    is_queued(queue, bounds, state, label.cost)
      or has_tried_steps(town, checklist, bounds, labels, state, label.cost)
  }
}

spec fn Search.is_in_order(self) -> Bool {
  is_heap(@queue.items(), comes_first) and every entry in @queue.items() {
    entry.cost <= entry.estimate
      and entry.haste <= 1 + max_errands
      and if entry.estimate > @good_enough {
        entry.haste == 0
      } else if entry.state.left.is_empty() {
        entry.haste == 1 + max_errands
      }
  }
}

// Whether the search has only gained since then, and has queued each label that's new.
spec fn Search.extends(self, before: Search, bounds: Bounds) -> Bool {
  opaque
  improves(before.labels, @labels)
    and (every entry in before.queue.items() { @queue.items().has(entry) })
    and every state, label in @labels {
      before.labels.get(state) == label or is_queued(@queue.items(), bounds, state, label.cost)
    }
}

proof fn extensions_chain(first: Search, second: Search, third: Search, bounds: Bounds) {
  require second.extends(first, bounds), third.extends(second, bounds)
  claim third.extends(first, bounds)
}

proof fn steps_stay_tried(
  town: Town,
  checklist: Checklist,
  bounds: Bounds,
  before: Map<State, Label>,
  after: Map<State, Label>,
  state: State,
  cost: Int,
) {
  require improves(before, after)
  claim if has_tried_steps(town, checklist, bounds, before, state, cost) {
    has_tried_steps(town, checklist, bounds, after, state, cost)
  }
}

// An entry needn't be kept once its steps have been tried.
proof fn stays_thorough(
  town: Town,
  checklist: Checklist,
  bounds: Bounds,
  before: Search,
  after: Search,
  entry: Entry,
) {
  require is_thorough(town, checklist, bounds, before.labels, before.queue.items() + [entry])
  require after.extends(before, bounds),
    has_tried_steps(town, checklist, bounds, after.labels, entry.state, entry.cost)
  claim is_thorough(town, checklist, bounds, after.labels, after.queue.items())

  prove every state, label in after.labels {
    is_queued(after.queue.items(), bounds, state, label.cost)
      or has_tried_steps(town, checklist, bounds, after.labels, state, label.cost)
  } by {
    steps_stay_tried(town, checklist, bounds, before.labels, after.labels, state, label.cost)
  }
}

// Whether some entry's estimate is no more than what the plan costs.
spec fn meets_the_queue(checklist: Checklist, queue: [Entry], plan: Plan) -> Bool {
  any entry in queue {
    checklist.trip.departure + entry.estimate + checklist.base_costs.sum() <= plan.ends
  }
}

// Follows a plan from one of its points, where the search has a state that's at least as far along.
proof fn rival_meets_the_queue(
  town: Town,
  checklist: Checklist,
  bounds: Bounds,
  labels: Map<State, Label>,
  queue: [Entry],
  plan: Plan,
  roads: Int,
  stops: Int,
  state: State,
  cost: Int,
) {
  spec rival = plan.route

  require is_in_the_running(town, checklist, plan), bounds.are_sound(town, checklist)
  require is_thorough(town, checklist, bounds, labels, queue)
  require is_point(rival, roads, stops), state.node == rival.nodes[roads]
  require are_still_to_do(checklist, rival, stops, state.left), covers(labels, bounds, state, cost)
  require is_in_step(town, checklist, plan, roads, stops, state.left, cost)
  decreases (rival.roads.size - roads, rival.stops.size - stops, state.left.rank())

  claim meets_the_queue(checklist, queue, plan)

  if bounds.include(state.node, state.left, none) {
    // The state can't be a dead end, since the rival finishes from it.
    bound_is_low_enough(town, checklist, bounds, rival, roads, stops, state.left, none)
  } else {
    spec known = labels[state].cost
    if queue.first_where(
      entry => entry.cost == known
        and bounds.include(state.node, state.left, some(entry.estimate - known))
    ) is some(entry) {
      // The state is still queued, and its estimate is low enough.
      bound_is_low_enough(
        town,
        checklist,
        bounds,
        rival,
        roads,
        stops,
        state.left,
        some(entry.estimate - known),
      )
    } else {
      in_step_has_missed_nothing(town, checklist, plan, roads, stops, state.left, known)
      if has_got_ahead(checklist, bounds, labels, state, known) {
        // The search did an errand early, so go on from there with one fewer left.
        prove every errand: Errand {
          if can_go_first(checklist, state.left, errand)
              and covers(
                labels,
                bounds,
                State { ..state, left: state.left.without(errand) },
                known,
              ) {
            meets_the_queue(checklist, queue, plan)
          }
        } by {
          spec next = State { ..state, left: state.left.without(errand) }
          rival_meets_the_queue(
            town, checklist, bounds, labels, queue, plan, roads, stops, next, known,
          )
        }
      } else if stops < rival.stops.size and rival.stops[stops].position == roads {
        // The rival stops here. So did the search, unless it had done that errand already.
        spec service = rival.stops[stops].service
        if checklist.errand_of[service] is some(errand) {
          rivals.next_errand(town, checklist, rival, stops, state.left, errand)
          if state.left.has(errand) {
            prove has_tried_service(town, checklist, bounds, labels, state, known, service)
            in_step_after_a_stop(town, checklist, plan, stops, state.left, known, errand)
            spec now = clock(checklist, state.left, known)
            spec wait = (town.services[service].soonest(now) else now) - now
            spec next = State { ..state, left: state.left.without(errand) }
            spec paid = known + wait + premium_of(town, checklist, service)
            rival_meets_the_queue(
              town,
              checklist,
              bounds,
              labels,
              queue,
              plan,
              roads,
              stops + 1,
              next,
              paid,
            )
          } else {
            in_step_past_a_stop(town, checklist, plan, roads, stops, state.left, known)
            rival_meets_the_queue(
              town,
              checklist,
              bounds,
              labels,
              queue,
              plan,
              roads,
              stops + 1,
              state,
              known,
            )
          }
        }
      } else if roads < rival.roads.size {
        // The rival takes a road, which the search has tried too.
        spec road_cost = rules.road_cost(town, rival.roads[roads])
        if town.exits[state.node].first_where(
          link => link.node == rival.nodes[roads + 1] and link.cost == road_cost
        ) is some(link) {
          spec next = State { ..state, node: link.node }
          rival_meets_the_queue(
            town,
            checklist,
            bounds,
            labels,
            queue,
            plan,
            roads + 1,
            stops,
            next,
            known + link.cost,
          )
        }
      } else {
        // The rival has finished, so this would be the goal, whose steps are never tried.
        prove state.left.is_empty()
      }
    }
  }
}

proof fn rivals_meet_the_queue(
  town: Town,
  checklist: Checklist,
  bounds: Bounds,
  labels: Map<State, Label>,
  queue: [Entry],
) {
  require checklist.is_for(town), bounds.are_sound(town, checklist)
  require is_thorough(town, checklist, bounds, labels, queue),
    covers(labels, bounds, State.first(checklist), 0)
  claim every plan: Plan {
    if is_in_the_running(town, checklist, plan) { meets_the_queue(checklist, queue, plan) }
  } by {
    spec first = State.first(checklist)
    in_step_at_the_start(town, checklist, plan)
    rival_meets_the_queue(town, checklist, bounds, labels, queue, plan, 0, 0, first, 0)
  }
}
