// Why a route is still valid, and ends no later, when each of its legs is a cheapest way.

part of legs

pub spec fn drives(town: Town, steps: [Step], from: Int, to: Int) -> Bool {
  decreases steps.size

  if steps.size == 0 { return from == to }
  steps[0] is :travel(road)
    and road < town.roads.size
    and Int.min_value() <= from <= Int.max_value()
    and town.roads[road].leads(from, town.roads[road].other_end(from))
    and drives(town, steps[1..], town.roads[road].other_end(from), to)
}

pub spec fn length_of(town: Town, steps: [Step]) -> Int {
  steps.sum(step => if step is :travel(road) { rules.road_cost(town, road) } else { 0 })
}

pub spec fn is_cheapest_way(town: Town, steps: [Step], from: Int, to: Int) -> Bool {
  drives(town, steps, from, to) and rules.is_least_travel(town, from, to, length_of(town, steps))
}

proof fn staying_is_cheapest(town: Town, node: Int) {
  claim rules.is_least_travel(town, node, node, 0)

  spec standing = Way { nodes: [node], roads: [] }
  prove rules.is_way(town, standing, node, node) and rules.travel_cost(town, standing.roads) == 0
  prove rules.can_travel(town, node, node, 0)
}

proof fn its_roads_drive(town: Town, leg: Trip, way: Route, steps: [Step], at: Int) {
  require rules.is_valid(town, leg, way), steps.size == way.roads.size, 0 <= at <= steps.size
  require every i in 0..steps.size { steps[i] is :travel(road) and road == way.roads[i] }
  decreases steps.size - at
  claim drives(town, steps[at..], way.nodes[at], leg.end)
  claim length_of(town, steps[at..]) == travel_after(town, way, at)

  if at < steps.size { its_roads_drive(town, leg, way, steps, at + 1) }
}

// The part of a route between two of its positions is a route of its own.
proof fn a_part_is_a_way(town: Town, trip: Trip, route: Route, from: Int, to: Int) {
  require rules.is_valid(town, trip, route), 0 <= from <= to <= route.roads.size
  require 0 <= trip.start < town.node_count

  spec leg = Trip { start: route.nodes[from], end: route.nodes[to] }
  claim rules.is_well_formed(town, leg)
  claim rules.can_travel(town, leg.start, leg.end, rules.travel_between(town, route, from, to))

  spec part = Route {
    ..route,
    nodes: route.nodes[from..to + 1],
    roads: route.roads[from..to],
    stops: [],
  }

  prove rules.works(town, leg, Plan { route: part, begins: [], ends: travel_after(town, part, 0) })
}

pub spec fn position_of(route: Route, stops: Int) -> Int {
  if 0 <= stops < route.stops.size { route.stops[stops].position } else { route.roads.size }
}

// Whether these steps can take over from the plan at one of its points, and end no later.
spec fn take_over(
  town: Town,
  checklist: Checklist,
  to_end: [Cost?],
  plan: Plan,
  roads: Int,
  stops: Int,
  steps: [Step],
  left: ErrandSet,
) -> Bool {
  is_point(plan.route, roads, stops)
    and roads < plan.route.nodes.size
    and finishes(town, checklist, steps, plan.route.nodes[roads], left)
    and ends_directly(town, checklist, to_end, steps, plan.route.nodes[roads], left)
    and ends_by(
      town,
      steps,
      pace(town, plan, stops) - travel_after(town, plan.route, roads),
      plan.ends,
    )
    and are_all_to_do(checklist, plan.route, stops, left)
}

pub spec fn are_all_to_do(checklist: Checklist, route: Route, stops: Int, left: ErrandSet) -> Bool {
  stops >= 0 and every errand: Errand {
    left.has(errand)
      == (errand < checklist.errand_count and any later in stops..route.stops.size {
        route.stops[later].errand == checklist.trip.errands[errand]
      })
  }
}

pub proof fn driving_first(
  town: Town,
  checklist: Checklist,
  to_end: [Cost?],
  way: [Step],
  from: Int,
  to: Int,
  rest: [Step],
  left: ErrandSet,
  now: Int,
) {
  require drives(town, way, from, to), finishes(town, checklist, rest, to, left)
  require ends_directly(town, checklist, to_end, rest, to, left)
  decreases way.size
  claim finishes(town, checklist, way + rest, from, left)
  claim left.is_empty() or ends_directly(town, checklist, to_end, way + rest, from, left)
  claim end_of(town, way + rest, now) == end_of(town, rest, now + length_of(town, way))
  claim way.sum(step => step_cost(town, checklist, step)) == length_of(town, way)

  if way.size > 0 and way[0] is :travel(road) {
    spec next = town.roads[road].other_end(from)
    driving_first(
      town,
      checklist,
      to_end,
      way[1..],
      next,
      to,
      rest,
      left,
      now + town.roads[road].cost,
    )
  }
}

proof fn after_a_way(
  town: Town,
  checklist: Checklist,
  to_end: [Cost?],
  plan: Plan,
  from: Int,
  stops: Int,
  way: [Step],
  rest: [Step],
  left: ErrandSet,
) {
  spec route = plan.route
  spec to = position_of(route, stops)

  require search.is_in_the_running(town, checklist, plan),
    is_exact(town, to_end, checklist.trip.end)
  require take_over(town, checklist, to_end, plan, to, stops, rest, left), 0 <= from <= to
  require is_cheapest_way(town, way, route.nodes[from], route.nodes[to])

  claim take_over(town, checklist, to_end, plan, from, stops, way + rest, left)

  spec now = pace(town, plan, stops) - travel_after(town, route, from)
  spec length = rules.travel_between(town, route, from, to)
  driving_first(town, checklist, to_end, way, route.nodes[from], route.nodes[to], rest, left, now)
  a_part_is_a_way(town, checklist.trip, route, from, to)
  sooner_is_no_later(town, rest, now + length_of(town, way), now + length, plan.ends)
  if left.is_empty() {
    prove stops == route.stops.size

    steps_cost_no_less(town, checklist, to_end, way + rest, route.nodes[from], left)
    prove is_at_least(to_end, route.nodes[from], length_of(town, way))
  }
}

proof fn after_a_stop(
  town: Town,
  checklist: Checklist,
  to_end: [Cost?],
  plan: Plan,
  stops: Int,
  service: Size,
  errand: Errand,
  rest: [Step],
  left: ErrandSet,
) {
  spec route = plan.route

  require search.is_in_the_running(town, checklist, plan), 0 <= stops < route.stops.size

  spec stop = route.stops[stops]

  require service == stop.service, checklist.errand_of[service] == errand
  require take_over(town, checklist, to_end, plan, stop.position, stops + 1, rest, left)

  spec steps = [Step.serve(service, errand)] + rest
  spec more = left.adding(errand)
  claim take_over(town, checklist, to_end, plan, stop.position, stops, steps, more)

  prove not left.has(errand)
  prove more.without(errand) == left
  prove are_all_to_do(checklist, route, stops, more)
  rivals.next_errand(town, checklist, route, stops, more, errand)
  spec begins = plan.begins[stops]
  spec in_time = pace(town, plan, stops + 1) - travel_after(town, route, stop.position)
  sooner_is_no_later(town, rest, begins + town.services[service].cost, in_time, plan.ends)
  stop_before(town, service, errand, rest, begins, begins, plan.ends)
}

proof fn from_the_start(
  town: Town,
  checklist: Checklist,
  to_end: [Cost?],
  plan: Plan,
  steps: [Step],
  left: ErrandSet,
) {
  require search.is_in_the_running(town, checklist, plan)
  require take_over(town, checklist, to_end, plan, 0, 0, steps, left)
  claim left == ErrandSet.first(checklist.errand_count)
  claim ends_by(town, steps, checklist.trip.departure, plan.ends)

  same_errands(left, ErrandSet.first(checklist.errand_count))
  spec in_time = pace(town, plan, 0) - travel_after(town, plan.route, 0)
  sooner_is_no_later(town, steps, checklist.trip.departure, in_time, plan.ends)
}
