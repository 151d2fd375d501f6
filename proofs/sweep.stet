// Why a traveler could make each stop that the sweep keeps, and why no plan is ever ahead of them.

part of sweep

spec fn is_leaving(checklist: Checklist, stops: Stops, left: ErrandSet, leaving: Leaving) -> Bool {
  if left == ErrandSet.first(checklist.errand_count) {
    leaving.node == checklist.trip.start
      and leaving.time == checklist.trip.departure
      and leaving.step == :set_out
  } else {
    leaving.step is :serve(_, errand)
      and errand < checklist.errand_count
      and not left.has(errand)
      and stops.get(left.adding(errand)) is some(next)
      and next.has(leaving)
  }
}

spec fn are_the_leavings(
  checklist: Checklist,
  stops: Stops,
  left: ErrandSet,
  leavings: [Leaving],
) -> Bool {
  every leaving: Leaving {
    leavings.has(leaving) == is_leaving(checklist, stops, left, leaving)
  }
}

spec fn is_in_time(town: Town, from: Leaving, node: Int, time: Int) -> Bool {
  any cost: Int {
    can_travel(town, from.node, node, cost) and from.time + cost <= time
  }
}

// Whether no road would make any time earlier, and each can be met from one of the leavings.
spec fn are_the_arrivals(town: Town, leavings: [Leaving], arrivals: [Cost?]) -> Bool {
  is_settled(town.exits, arrivals)
    and (every from in leavings { is_at_most(arrivals, from.node, from.time) })
    and every node in 0..arrivals.size {
      if arrivals[node] is some(time) {
        any from in leavings { is_in_time(town, from, node, time) }
      }
    }
}

// Whether it's a stop that begins as soon as it can.
spec fn is_prompt(
  town: Town,
  checklist: Checklist,
  left: ErrandSet,
  arrivals: [Cost?],
  leaving: Leaving,
) -> Bool {
  leaving.step is :serve(service, errand)
    and can_serve(town, checklist, service, errand, leaving.node, left)
    and arrivals.get(leaving.node) is some(some(arrival))
    and town.services[service].soonest(arrival) is some(begins)
    and leaving.time == begins + town.services[service].cost
}

spec fn has_tried(
  town: Town,
  checklist: Checklist,
  left: ErrandSet,
  arrivals: [Cost?],
  next: [Leaving],
  service: Int,
) -> Bool {
  if 0 <= service < town.services.size
      and checklist.errand_of.get(service) is some(some(errand))
      and errand < checklist.errand_count
      and checklist.is_ready(errand, left)
      and arrivals.get(town.services[service].node) is some(some(arrival))
      and town.services[service].soonest(arrival) is some(begins) {
    any leaving in next { is_done_by(town, leaving, service, errand, begins) }
  }
}

// Whether it's as good as a stop for this service that begins at this time.
spec fn is_done_by(
  town: Town,
  leaving: Leaving,
  service: Int,
  errand: Errand,
  begins: Int,
) -> Bool {
  0 <= service < town.services.size
    and leaving.node == town.services[service].node
    and leaving.time <= begins + town.services[service].cost
    and leaving.step is :serve(_, done)
    and done == errand
}

// Each stop that's kept can be made.

spec fn can_be_at(
  town: Town,
  checklist: Checklist,
  stops: Stops,
  left: ErrandSet,
  node: Int,
  time: Int,
) -> Bool {
  opaque
  any from: Leaving {
    is_leaving(checklist, stops, left, from) and is_in_time(town, from, node, time)
  }
}

spec fn can_come_next(
  town: Town,
  checklist: Checklist,
  stops: Stops,
  left: ErrandSet,
  leaving: Leaving,
) -> Bool {
  leaving.step is :serve(service, errand)
    and can_serve(town, checklist, service, errand, leaving.node, left)
    and {
      begins = leaving.time - town.services[service].cost
      begins >= 0
        and rules.is_open_for(town, service, begins)
        and can_be_at(town, checklist, stops, left, leaving.node, begins)
    }
}

spec fn are_sound(town: Town, checklist: Checklist, stops: Stops) -> Bool {
  every left, next in stops {
    every leaving in next { can_come_next(town, checklist, stops, left, leaving) }
  }
}

proof fn are_in_town(
  town: Town,
  checklist: Checklist,
  stops: Stops,
  left: ErrandSet,
  leavings: [Leaving],
) {
  require checklist.is_for(town),
    are_sound(town, checklist, stops),
    are_the_leavings(checklist, stops, left, leavings)
  claim every leaving in leavings { leaving.node < town.node_count }
}

proof fn they_can_come_next(
  town: Town,
  checklist: Checklist,
  stops: Stops,
  left: ErrandSet,
  leavings: [Leaving],
  arrivals: [Cost?],
  next: [Leaving],
) {
  require are_the_leavings(checklist, stops, left, leavings),
    are_the_arrivals(town, leavings, arrivals)
  require every leaving in next { is_prompt(town, checklist, left, arrivals, leaving) }
  claim every leaving in next { can_come_next(town, checklist, stops, left, leaving) }
}

// Whether the stops are the same, but for those with this set left, which had none.
spec fn adds_to(before: Stops, after: Stops, left: ErrandSet) -> Bool {
  not before.has(left)
    and every other: ErrandSet { other == left or after.get(other) == before.get(other) }
}

proof fn stay_sound(
  town: Town,
  checklist: Checklist,
  before: Stops,
  after: Stops,
  left: ErrandSet,
) {
  require are_sound(town, checklist, before), adds_to(before, after, left)
  require after.get(left) is some(next)
    and every leaving in next { can_come_next(town, checklist, before, left, leaving) }
  claim are_sound(town, checklist, after)

  prove every set: ErrandSet {
    every node: Int {
      every time: Int {
        if can_be_at(town, checklist, before, set, node, time) {
          can_be_at(town, checklist, after, set, node, time)
        }
      }
    }
  }
}

// The table has a cost that's low enough for just the leavings that are in time.
proof fn the_table_tells(town: Town, to_node: [Cost?], node: Int, time: Int) {
  require is_exact(town, to_node, node)
  claim every from: Leaving {
    if is_at_most(to_node, from.node, time - from.time) { is_in_time(town, from, node, time) }
  }

  claim every from: Leaving {
    if is_in_time(town, from, node, time) { is_at_most(to_node, from.node, time - from.time) }
  } by {
    prove every way: Way {
      if rules.is_way(town, way, from.node, node) {
        is_at_most(to_node, from.node, rules.travel_cost(town, way.roads))
      }
    } by {
      distances.no_way_is_cheaper(town, to_node, way, from.node, node, 0)
    }
  }
}

proof fn one_stop_back(
  town: Town,
  checklist: Checklist,
  stops: Stops,
  from: Leaving,
  service: Size,
  errand: Errand,
  left: ErrandSet,
) {
  require are_sound(town, checklist, stops), is_leaving(checklist, stops, left, from)
  require from.step == :serve(service, errand)

  spec more = left.adding(errand)
  claim can_come_next(town, checklist, stops, more, from) and left.rank() < more.rank() < 1 << 64
}

// No plan is ahead of the stops that are kept.

// Whether one of these is as good as the next stop of each plan that has just these errands left.
spec fn keep_up(town: Town, checklist: Checklist, left: ErrandSet, next: [Leaving]) -> Bool {
  opaque
  every plan: Plan {
    every at in 0..plan.route.stops.size {
      if checklist.allows(town, plan) and are_all_to_do(checklist, plan.route, at, left) {
        keep_up_with(town, checklist, plan, at, next)
      }
    }
  }
}

spec fn keep_up_with(
  town: Town,
  checklist: Checklist,
  plan: Plan,
  at: Int,
  next: [Leaving],
) -> Bool {
  0 <= at < plan.route.stops.size
    and at < plan.begins.size
    and checklist.errand_of.get(plan.route.stops[at].service) is some(some(errand))
    and any leaving in next {
      is_done_by(town, leaving, plan.route.stops[at].service, errand, plan.begins[at])
    }
}

spec fn is_swept(town: Town, checklist: Checklist, stops: Stops, left: ErrandSet) -> Bool {
  if stops.get(left) is some(next) {
    keep_up(town, checklist, left, next)
  } else {
    keep_up(town, checklist, left, [])
  }
}

// Whether each set above this rank has been swept.
spec fn are_thorough(town: Town, checklist: Checklist, stops: Stops, rank: Int) -> Bool {
  every left: ErrandSet {
    if left.rank() > rank { is_swept(town, checklist, stops, left) }
  }
}

proof fn none_has_more_left(town: Town, checklist: Checklist, stops: Stops) {
  require stops.is_empty()

  spec all = ErrandSet.first(checklist.errand_count)
  claim are_thorough(town, checklist, stops, all.rank())

  prove every left: ErrandSet {
    if left.rank() > all.rank() { keep_up(town, checklist, left, []) }
  } by {
    prove not all.has_all(left)
  }
}

proof fn stay_thorough(
  town: Town,
  checklist: Checklist,
  before: Stops,
  after: Stops,
  left: ErrandSet,
) {
  require are_thorough(town, checklist, before, left.rank()), adds_to(before, after, left)
  require is_swept(town, checklist, after, left)
  claim are_thorough(town, checklist, after, left.rank() - 1)
}

// Whether a traveler who leaves from here could keep to the plan, from its stop at this position.
spec fn is_ahead(town: Town, plan: Plan, at: Int, from: Leaving) -> Bool {
  route = plan.route
  roads = if 0 < at <= route.stops.size { route.stops[at - 1].position } else { 0 }
  0 <= roads < route.nodes.size
    and from.node == route.nodes[roads]
    and from.time + travel_after(town, route, roads) <= pace(town, plan, at)
}

proof fn one_leaves_in_time(
  town: Town,
  checklist: Checklist,
  stops: Stops,
  left: ErrandSet,
  leavings: [Leaving],
  plan: Plan,
  at: Int,
) {
  require checklist.is_for(town), checklist.allows(town, plan), 0 <= at <= plan.route.stops.size
  require are_all_to_do(checklist, plan.route, at, left),
    are_thorough(town, checklist, stops, left.rank())
  require are_the_leavings(checklist, stops, left, leavings)
  claim any from in leavings { is_ahead(town, plan, at, from) }

  spec trip = checklist.trip
  if at == 0 {
    same_errands(left, ErrandSet.first(checklist.errand_count))
    spec first = Leaving { node: trip.start, time: trip.departure, step: :set_out }
    prove leavings.has(first) and is_ahead(town, plan, at, first)
  } else if checklist.errand_of[plan.route.stops[at - 1].service] is some(errand) {
    spec more = left.adding(errand)
    prove not left.has(errand)
    prove are_all_to_do(checklist, plan.route, at - 1, more)
    one_more(left, errand)
    prove is_swept(town, checklist, stops, more)
    plans.next_stop(town, trip.departure, plan, at - 1)
    prove stops.get(more) is some(next) and keep_up_with(town, checklist, plan, at - 1, next)
    spec service = plan.route.stops[at - 1].service
    if stops[more].first_where(from => is_done_by(town, from, service, errand, plan.begins[at - 1]))
        is some(from) {
      prove is_leaving(checklist, stops, left, from)
      prove leavings.has(from) and is_ahead(town, plan, at, from)
    }
  }
}

proof fn holds_further_on(
  town: Town,
  checklist: Checklist,
  route: Route,
  arrivals: [Cost?],
  earlier: Int,
  later: Int,
  ends: Int,
) {
  require is_rival(town, checklist, route), is_settled(town.exits, arrivals)
  require 0 <= earlier <= later <= route.roads.size
  require is_at_most(arrivals, route.nodes[earlier], ends - travel_after(town, route, earlier))
  decreases later - earlier
  claim is_at_most(arrivals, route.nodes[later], ends - travel_after(town, route, later))

  if earlier < later {
    holds_further_on(town, checklist, route, arrivals, earlier, later - 1, ends)
    rivals.next_road(town, checklist, route, later - 1)
  }
}

proof fn arrives_in_time(
  town: Town,
  checklist: Checklist,
  stops: Stops,
  left: ErrandSet,
  leavings: [Leaving],
  arrivals: [Cost?],
  plan: Plan,
  at: Int,
) {
  require checklist.is_for(town), checklist.allows(town, plan), 0 <= at <= plan.route.stops.size
  require are_all_to_do(checklist, plan.route, at, left),
    are_thorough(town, checklist, stops, left.rank())
  require are_the_leavings(checklist, stops, left, leavings),
    are_the_arrivals(town, leavings, arrivals)

  spec route = plan.route
  spec roads = position_of(route, at)
  claim is_at_most(
    arrivals,
    route.nodes[roads],
    pace(town, plan, at) - travel_after(town, route, roads),
  )

  one_leaves_in_time(town, checklist, stops, left, leavings, plan, at)
  spec earlier = if at > 0 { route.stops[at - 1].position } else { 0 }
  holds_further_on(town, checklist, route, arrivals, earlier, roads, pace(town, plan, at))
}

proof fn no_plan_gets_there(
  town: Town,
  checklist: Checklist,
  stops: Stops,
  left: ErrandSet,
  leavings: [Leaving],
) {
  require checklist.is_for(town), are_thorough(town, checklist, stops, left.rank())
  require are_the_leavings(checklist, stops, left, leavings), leavings.is_empty()
  claim keep_up(town, checklist, left, [])

  prove every plan: Plan {
    every at in 0..plan.route.stops.size {
      if checklist.allows(town, plan) and are_all_to_do(checklist, plan.route, at, left) { false }
    }
  } by {
    one_leaves_in_time(town, checklist, stops, left, leavings, plan, at)
  }
}

proof fn they_keep_up(
  town: Town,
  checklist: Checklist,
  stops: Stops,
  left: ErrandSet,
  leavings: [Leaving],
  arrivals: [Cost?],
  next: [Leaving],
) {
  require checklist.is_for(town), are_thorough(town, checklist, stops, left.rank())
  require are_the_leavings(checklist, stops, left, leavings),
    are_the_arrivals(town, leavings, arrivals)
  require every service in 0..town.services.size {
    has_tried(town, checklist, left, arrivals, next, service)
  }

  claim keep_up(town, checklist, left, next)

  prove every plan: Plan {
    every at in 0..plan.route.stops.size {
      if checklist.allows(town, plan) and are_all_to_do(checklist, plan.route, at, left) {
        keep_up_with(town, checklist, plan, at, next)
      }
    }
  } by {
    arrives_in_time(town, checklist, stops, left, leavings, arrivals, plan, at)
    one_keeps_up(town, checklist, left, arrivals, next, plan, at)
  }
}

proof fn one_keeps_up(
  town: Town,
  checklist: Checklist,
  left: ErrandSet,
  arrivals: [Cost?],
  next: [Leaving],
  plan: Plan,
  at: Int,
) {
  require checklist.is_for(town), checklist.allows(town, plan), 0 <= at < plan.route.stops.size

  spec stop = plan.route.stops[at]

  require are_all_to_do(checklist, plan.route, at, left),
    is_at_most(arrivals, stop.node, plan.begins[at])
  require has_tried(town, checklist, left, arrivals, next, stop.service)

  claim keep_up_with(town, checklist, plan, at, next)

  if checklist.errand_of[stop.service] is some(errand) and arrivals[stop.node] is some(arrival) {
    none_is_sooner(town.services[stop.service], arrival, plan.begins[at])
  }
}

proof fn none_ends_sooner(
  town: Town,
  checklist: Checklist,
  stops: Stops,
  leavings: [Leaving],
  arrivals: [Cost?],
) {
  require checklist.is_for(town), are_thorough(town, checklist, stops, 0)
  require are_the_leavings(checklist, stops, ErrandSet.empty(), leavings),
    are_the_arrivals(town, leavings, arrivals)
  claim every plan: Plan {
    if checklist.allows(town, plan) { is_at_most(arrivals, checklist.trip.end, plan.ends) }
  } by {
    arrives_in_time(
      town,
      checklist,
      stops,
      ErrandSet.empty(),
      leavings,
      arrivals,
      plan,
      plan.route.stops.size,
    )
  }
}
