// Why joining some visits by cheapest ways makes a valid route that's in time for each, and why any
// true route's stops can be joined in that way.

part of legs

spec fn drives(town: Town, steps: [Step], from: Int, to: Int) -> Bool {
  decreases steps.size

  if steps.size == 0 { return from == to }
  steps[0] is :travel(road)
    and road < town.roads.size
    and Int.min_value() <= from <= Int.max_value()
    and town.roads[road].leads(from, town.roads[road].other_end(from))
    and drives(town, steps[1..], town.roads[road].other_end(from), to)
}

spec fn length_of(town: Town, steps: [Step]) -> Int {
  steps.sum(step => if step is :travel(road) { rules.road_cost(town, road) } else { 0 })
}

spec fn is_cheapest_way(town: Town, steps: [Step], from: Int, to: Int) -> Bool {
  drives(town, steps, from, to) and rules.is_least_travel(town, from, to, length_of(town, steps))
}

proof fn staying_is_cheapest(town: Town, node: Int) {
  claim rules.is_least_travel(town, node, node, 0)

  spec standing = Way { nodes: [node], roads: [] }
  prove rules.is_way(town, standing, node, node) and rules.travel_cost(town, standing.roads) == 0
  prove rules.can_travel(town, node, node, 0)
}

proof fn its_roads_drive(town: Town, leg: Trip, way: Route, steps: [Step], at: Int) {
  require rules.is_valid(town, leg, way), steps.size == way.roads.size, 0 <= at <= steps.size
  require every i in 0..steps.size { steps[i] is :travel(road) and road == way.roads[i] }
  decreases steps.size - at
  claim drives(town, steps[at..], way.nodes[at], leg.end)
  claim length_of(town, steps[at..]) == travel_after(town, way, at)

  if at < steps.size { its_roads_drive(town, leg, way, steps, at + 1) }
}

proof fn driving_first(
  town: Town,
  checklist: Checklist,
  to_end: [Cost?],
  way: [Step],
  from: Int,
  to: Int,
  rest: [Step],
  left: ErrandSet,
  now: Int,
) {
  require drives(town, way, from, to), finishes(town, checklist, rest, to, left)
  require ends_directly(town, checklist, to_end, rest, to, left)
  decreases way.size
  claim finishes(town, checklist, way + rest, from, left)
  claim left.is_empty() or ends_directly(town, checklist, to_end, way + rest, from, left)
  claim end_of(town, way + rest, now) == end_of(town, rest, now + length_of(town, way))
  claim way.sum(step => step_cost(town, checklist, step)) == length_of(town, way)

  if way.size > 0 and way[0] is :travel(road) {
    spec next = town.roads[road].other_end(from)
    driving_first(
      town,
      checklist,
      to_end,
      way[1..],
      next,
      to,
      rest,
      left,
      now + town.roads[road].cost,
    )
  }
}

// Whether a traveler who's in time for the first visit could finish by these steps.
spec fn take_over(
  town: Town,
  checklist: Checklist,
  to_end: [Cost?],
  steps: [Step],
  visits: [Visit],
  ends: Int,
) -> Bool {
  node = first_node(checklist, visits)
  finishes(town, checklist, steps, node, errands_of(visits))
    and ends_directly(town, checklist, to_end, steps, node, errands_of(visits))
    and ends_by(town, steps, first_time(visits, ends), ends)
    and if visits.size == 0 { steps.is_empty() }
}

proof fn the_rest_can_be_made(
  town: Town,
  checklist: Checklist,
  visits: [Visit],
  at: Int,
  ends: Int,
) {
  require can_be_made(town, checklist, visits, ends), 0 <= at <= visits.size
  decreases at
  claim can_be_made(town, checklist, visits[at..], ends)

  if at > 0 { the_rest_can_be_made(town, checklist, visits, at - 1, ends) }
}

proof fn after_a_way(
  town: Town,
  checklist: Checklist,
  to_end: [Cost?],
  from: Int,
  time: Int,
  way: [Step],
  rest: [Step],
  visits: [Visit],
  ends: Int,
) {
  spec (to, left) = (first_node(checklist, visits), errands_of(visits))

  require is_exact(town, to_end, checklist.trip.end),
    take_over(town, checklist, to_end, rest, visits, ends)
  require is_cheapest_way(town, way, from, to),
    can_get_to_the_first(town, checklist, from, time, visits, ends)

  claim finishes(town, checklist, way + rest, from, left)
  claim ends_directly(town, checklist, to_end, way + rest, from, left)
  claim ends_by(town, way + rest, time, ends)

  driving_first(town, checklist, to_end, way, from, to, rest, left, time)
  sooner_is_no_later(town, rest, time + length_of(town, way), first_time(visits, ends), ends)
  if left.is_empty() {
    prove visits.size == 0
    steps_cost_no_less(town, checklist, to_end, way + rest, from, left)
    prove is_at_least(to_end, from, length_of(town, way))
  }
}

proof fn after_a_stop(
  town: Town,
  checklist: Checklist,
  to_end: [Cost?],
  visits: [Visit],
  way: [Step],
  rest: [Step],
  ends: Int,
) {
  require visits.size > 0, can_be_made(town, checklist, visits, ends)

  spec (visit, later) = (visits[0], visits[1..])

  require is_exact(town, to_end, checklist.trip.end),
    take_over(town, checklist, to_end, rest, later, ends)
  require is_cheapest_way(town, way, visit.node, first_node(checklist, later))

  spec steps = [Step.serve(visit.service, visit.errand)] + (way + rest)
  claim take_over(town, checklist, to_end, steps, visits, ends)

  after_a_way(town, checklist, to_end, visit.node, leaves_at(town, visit), way, rest, later, ends)
  one_more(errands_of(later), visit.errand)
  stop_before(town, visit.service, visit.errand, way + rest, visit.begins, visit.begins, ends)
}

// The stops of a true route can be joined.

// The part of a route between two of its positions is a route of its own.
proof fn a_part_is_a_way(town: Town, trip: Trip, route: Route, from: Int, to: Int) {
  require rules.is_valid(town, trip, route), 0 <= from <= to <= route.roads.size
  require 0 <= trip.start < town.node_count

  spec leg = Trip { start: route.nodes[from], end: route.nodes[to] }
  claim rules.is_well_formed(town, leg)
  claim rules.can_travel(town, leg.start, leg.end, rules.travel_between(town, route, from, to))

  spec part = Route {
    ..route,
    nodes: route.nodes[from..to + 1],
    roads: route.roads[from..to],
    stops: [],
  }

  prove rules.works(town, leg, Plan { route: part, begins: [], ends: travel_after(town, part, 0) })
}

pub spec fn position_of(route: Route, stops: Int) -> Int {
  if 0 <= stops < route.stops.size { route.stops[stops].position } else { route.roads.size }
}

pub spec fn are_all_to_do(checklist: Checklist, route: Route, stops: Int, left: ErrandSet) -> Bool {
  stops >= 0 and every errand: Errand {
    left.has(errand)
      == (errand < checklist.errand_count and any later in stops..route.stops.size {
        route.stops[later].errand == checklist.trip.errands[errand]
      })
  }
}

spec fn are_its_stops(checklist: Checklist, route: Route, visits: [Visit]) -> Bool {
  visits.size == route.stops.size and every at, stop in route.stops {
    visits[at].node == stop.node
      and visits[at].service == stop.service
      and visits[at].begins == stop.begins
      and checklist.errand_of.get(stop.service) == some(some(visits[at].errand))
  }
}

proof fn its_stops_make_a_trip(town: Town, checklist: Checklist, route: Route, visits: [Visit]) {
  require checklist.is_whole(town), is_true(town, checklist.trip, route)
  require are_its_stops(checklist, route, visits)
  claim make_a_trip(town, checklist, visits, route.ends)

  plans.can_keep_its_times(town, route)
  its_stops_can_be_made(town, checklist, route, visits, 0)
  same_errands(errands_of(visits), ErrandSet.first(checklist.errand_count))
  a_part_is_a_way(town, checklist.trip, route, 0, position_of(route, 0))
}

proof fn its_stops_can_be_made(
  town: Town,
  checklist: Checklist,
  route: Route,
  visits: [Visit],
  at: Int,
) {
  require rivals.is_rival(town, checklist, route), are_its_stops(checklist, route, visits)
  require rules.can_be_kept(town, checklist.trip.departure, rules.plan_of(route)),
    0 <= at <= visits.size
  decreases visits.size - at
  claim are_all_to_do(checklist, route, at, errands_of(visits[at..]))
  claim can_be_made(town, checklist, visits[at..], route.ends)

  if at < visits.size {
    spec (visit, rest) = (visits[at], visits[at + 1..])
    its_stops_can_be_made(town, checklist, route, visits, at + 1)
    prove not errands_of(rest).has(visit.errand)
    prove errands_of(visits[at..]) == errands_of(rest).adding(visit.errand)
    prove are_all_to_do(checklist, route, at, errands_of(visits[at..]))
    rivals.next_errand(town, checklist, route, at, errands_of(visits[at..]), visit.errand)
    a_part_is_a_way(
      town,
      checklist.trip,
      route,
      route.stops[at].position,
      position_of(route, at + 1),
    )
    prove can_get_to_the_first(
      town,
      checklist,
      visit.node,
      leaves_at(town, visit),
      rest,
      route.ends,
    )
  }
}
