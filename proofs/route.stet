// Why a route that's built from legal steps keeps the rules about errands, times and detours.

part of route

// Whether these stops keep the rules so far, and leave just these errands.
pub spec fn leave(checklist: Checklist, stops: [Stop], left: ErrandSet) -> Bool {
  opaque
  errands = checklist.trip.errands
  (every errand in 0..checklist.errand_count {
    left.has(errand) != is_among(errands[errand], stops)
  })
    and (every stop in stops { errands.has(stop.errand) })
    and (every j in 0..stops.size {
      every i in 0..j { stops[i].errand != stops[j].errand }
    })
    and rules.keep_the_order(checklist.trip, stops)
    and every condition in checklist.trip.order {
      if is_among(condition.then, stops) { is_among(condition.first, stops) }
    }
}

spec fn is_among(errand: Text, stops: [Stop]) -> Bool {
  any stop in stops { stop.errand == errand }
}

pub proof fn after_a_stop(
  checklist: Checklist,
  stops: [Stop],
  left: ErrandSet,
  stop: Stop,
  errand: Errand,
) {
  require leave(checklist, stops, left)
  require errand < checklist.errand_count, checklist.is_ready(errand, left)
  require stop.errand == checklist.trip.errands[errand]
  claim leave(checklist, stops + [stop], left.without(errand))

  prove every condition in checklist.trip.order {
    if condition.then == stop.errand { is_among(condition.first, stops) }
  }

  prove rules.keep_the_order(checklist.trip, stops + [stop])
}

pub proof fn when_none_is_left(checklist: Checklist, stops: [Stop], left: ErrandSet) {
  require leave(checklist, stops, left), left.is_empty()
  claim rules.do_each_errand_once(checklist.trip, stops)
    and rules.keep_the_order(checklist.trip, stops)
}

// The table has a cost for any node that steps can finish from, and it's no more than theirs.
pub proof fn steps_cost_no_less(
  town: Town,
  checklist: Checklist,
  to_end: [Cost?],
  steps: [Step],
  node: Int,
  left: ErrandSet,
) {
  require is_exact(town, to_end, checklist.trip.end), finishes(town, checklist, steps, node, left)
  decreases steps.size
  claim is_at_most(to_end, node, steps.sum(step => step_cost(town, checklist, step)))

  if steps.size > 0 {
    match steps[0] {
      :set_out => {}
      :travel(road) => {
        spec next = town.roads[road].other_end(node)
        spec rest = steps[1..].sum(step => step_cost(town, checklist, step))
        steps_cost_no_less(town, checklist, to_end, steps[1..], next, left)
        distances.one_road_back(town, to_end, road, node, next, rest)
      }
      :serve(_, errand) =>
        steps_cost_no_less(town, checklist, to_end, steps[1..], node, left.without(errand))
    }
  }
}

// Taking a road changes no detour, and brings the end no closer than what the road costs.
proof fn after_a_road(
  town: Town,
  trip: Trip,
  to_end: [Cost?],
  before: Route,
  after: Route,
  road: Int,
  from: Int,
  to: Int,
  least: Int,
) {
  require rules.states_its_detours(town, trip, before), is_exact(town, to_end, trip.end)
  require after.stops == before.stops, after.direct_cost == before.direct_cost
  require after.roads == before.roads + [road]
  require 0 <= road < town.roads.size, town.roads[road].leads(from, to)
  require is_at_least(to_end, from, least), is_at_least(to_end, to, 0)
  claim rules.states_its_detours(town, trip, after)
  claim is_at_least(to_end, to, least - town.roads[road].cost)
}

proof fn after_a_detour(
  town: Town,
  trip: Trip,
  to_end: [Cost?],
  before: Route,
  after: Route,
  stop: Stop,
) {
  require rules.states_its_detours(town, trip, before), rules.states_its_costs(town, before)
  require after.roads == before.roads, after.direct_cost == before.direct_cost
  require after.stops == before.stops + [stop], stop.position == before.roads.size
  require is_exact(town, to_end, trip.end), 0 <= stop.node < to_end.size, stop.detour >= 0

  spec committed =
    before.direct_cost + before.stops.sum(each => each.detour + each.wait + each.service_cost)

  require to_end[stop.node] is some(rest) and stop.detour == before.cost + rest - committed

  claim rules.states_its_detours(town, trip, after)
}

proof fn times_stay_true(town: Town, before: Route, after: Route) {
  require rules.states_its_times(town, before), after.sets_out == before.sets_out
  require after.stops == before.stops, before.roads.is_prefix_of(after.roads)
  claim rules.states_its_times(town, after)
}

proof fn after_a_wait(town: Town, before: Route, after: Route, stop: Stop) {
  require rules.states_its_times(town, before), rules.states_its_costs(town, before)
  require after.roads == before.roads, after.stops == before.stops + [stop]
  require after.sets_out == before.sets_out
  require stop.position == before.roads.size, 0 <= stop.service < town.services.size

  spec service = town.services[stop.service]
  spec arrival = before.sets_out + before.cost

  require service.soonest(arrival) == stop.begins, stop.begins == arrival + stop.wait

  claim rules.states_its_times(town, after)

  prove every sooner in arrival..stop.begins { not service.is_open_for(sooner) }
}

// Nothing is lost by being early, since one can always wait.
pub proof fn sooner_is_no_later(town: Town, steps: [Step], sooner: Int, now: Int, limit: Int) {
  require sooner <= now, ends_by(town, steps, now, limit)
  decreases steps.size
  claim ends_by(town, steps, sooner, limit)

  if steps.size > 0 {
    match steps[0] {
      :set_out => {}
      :travel(road) => {
        spec cost = rules.road_cost(town, road)
        sooner_is_no_later(town, steps[1..], sooner + cost, now + cost, limit)
      }
      :serve(index, _) => {
        spec service = town.services[index]
        if service.soonest(now) is some(begins) {
          spec first = service.soonest(sooner) else begins
          sooner_is_no_later(town, steps[1..], first + service.cost, begins + service.cost, limit)
        }
      }
    }
  }
}

// A stop can go in front of some steps, if it could begin in time for them.
pub proof fn stop_before(
  town: Town,
  service: Size,
  errand: Errand,
  steps: [Step],
  now: Int,
  begins: Int,
  limit: Int,
) {
  require now <= begins, rules.is_open_for(town, service, begins)
  require ends_by(town, steps, begins + town.services[service].cost, limit)
  claim ends_by(town, [Step.serve(service, errand)] + steps, now, limit)

  spec place = town.services[service]
  sooner_is_no_later(
    town,
    steps,
    (place.soonest(now) else begins) + place.cost,
    begins + place.cost,
    limit,
  )
}
