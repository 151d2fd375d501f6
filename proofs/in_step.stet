// How the search keeps up with a plan. While an errand with hours is left, it has to be no later by
// the clock. After that it may do errands early, and only has to be no dearer in the end.

part of search

spec fn is_in_step(
  town: Town,
  checklist: Checklist,
  plan: Plan,
  roads: Int,
  stops: Int,
  left: ErrandSet,
  cost: Int,
) -> Bool {
  rest = cost_after(town, checklist, plan.route, roads, stops) + checklist.base_costs.sum()
  checklist.trip.departure + cost + rest <= plan.ends
    and if left.has_any(checklist.timed) {
      is_no_later(town, plan, roads, stops, clock(checklist, left, cost))
    }
}

// Whether a traveler who's at this point of the plan at this time could keep to it.
spec fn is_no_later(town: Town, plan: Plan, roads: Int, stops: Int, time: Int) -> Bool {
  time + travel_after(town, plan.route, roads) <= pace(town, plan, stops)
}

spec fn can_go_first(checklist: Checklist, left: ErrandSet, errand: Errand) -> Bool {
  left.has(errand)
    and errand < checklist.errand_count
    and (checklist.base_costs[errand] == 0 or not left.has_any(checklist.timed))
}

proof fn services_cover_the_bases(
  town: Town,
  checklist: Checklist,
  route: Route,
  stops: Int,
  left: ErrandSet,
) {
  require is_rival(town, checklist, route), 0 <= stops <= route.stops.size
  require are_still_to_do(checklist, route, stops, left)
  decreases route.stops.size - stops
  claim base_of(checklist, left) + rivals.premiums_after(town, checklist, route, stops)
    <= plans.services_after(town, route, stops)

  if stops == route.stops.size {
    bases_are_within_the_total(checklist, left)
  } else if checklist.errand_of[route.stops[stops].service] is some(errand) {
    if left.has(errand) {
      one_base_less(checklist, left, errand)
      services_cover_the_bases(town, checklist, route, stops + 1, left.without(errand))
    } else {
      services_cover_the_bases(town, checklist, route, stops + 1, left)
    }
  }
}

proof fn in_step_if_no_later(
  town: Town,
  checklist: Checklist,
  plan: Plan,
  roads: Int,
  stops: Int,
  left: ErrandSet,
  cost: Int,
) {
  require is_in_the_running(town, checklist, plan), 0 <= stops <= plan.route.stops.size
  require are_still_to_do(checklist, plan.route, stops, left)
  require is_no_later(town, plan, roads, stops, clock(checklist, left, cost))
  claim is_in_step(town, checklist, plan, roads, stops, left, cost)

  services_cover_the_bases(town, checklist, plan.route, stops, left)
  plans.has_time_for_its_services(town, checklist.trip.departure, plan, stops)
}

proof fn in_step_at_the_start(town: Town, checklist: Checklist, plan: Plan) {
  require is_in_the_running(town, checklist, plan)

  spec all = ErrandSet.first(checklist.errand_count)
  claim is_in_step(town, checklist, plan, 0, 0, all, 0)

  in_step_if_no_later(town, checklist, plan, 0, 0, all, 0)
}

proof fn in_step_past_a_stop(
  town: Town,
  checklist: Checklist,
  plan: Plan,
  roads: Int,
  stops: Int,
  left: ErrandSet,
  cost: Int,
) {
  require is_in_the_running(town, checklist, plan), 0 <= stops < plan.route.stops.size
  require is_in_step(town, checklist, plan, roads, stops, left, cost)
  claim is_in_step(town, checklist, plan, roads, stops + 1, left, cost)
}

proof fn in_step_after_a_stop(
  town: Town,
  checklist: Checklist,
  plan: Plan,
  stops: Int,
  left: ErrandSet,
  cost: Int,
  errand: Errand,
) {
  require is_in_the_running(town, checklist, plan), 0 <= stops < plan.route.stops.size

  spec stop = plan.route.stops[stops]

  require checklist.errand_of[stop.service] == errand, left.has(errand), cost >= 0
  require are_still_to_do(checklist, plan.route, stops + 1, left.without(errand))
  require is_in_step(town, checklist, plan, stop.position, stops, left, cost)

  spec now = clock(checklist, left, cost)
  spec premium = premium_of(town, checklist, stop.service)
  claim town.services[stop.service].soonest(now) is some(begins)
    and is_in_step(
      town,
      checklist,
      plan,
      stop.position,
      stops + 1,
      left.without(errand),
      cost + begins - now + premium,
    )

  if left.has_any(checklist.timed) {
    none_is_sooner(town.services[stop.service], now, plan.begins[stops])
    one_base_less(checklist, left, errand)
    plans.next_stop(town, checklist.trip.departure, plan, stops)
    spec paid = cost + (town.services[stop.service].soonest(now) else now) - now + premium
    in_step_if_no_later(town, checklist, plan, stop.position, stops + 1, left.without(errand), paid)
  } else {
    // The stop would be over before the plan ends, and its place is open until then.
    one_base_less(checklist, left, errand)
    bases_are_within_the_total(checklist, left)
    bases_are_within_the_total(checklist, left.without(errand))
    prove checklist.trip.departure <= now and now + town.services[stop.service].cost <= plan.ends
    none_is_sooner(town.services[stop.service], now, now)
  }
}

// The last of these errands that the plan does ends no sooner than if it did them all at once.
proof fn one_is_done_after(
  town: Town,
  checklist: Checklist,
  plan: Plan,
  roads: Int,
  stops: Int,
  due: ErrandSet,
  time: Int,
) {
  require is_in_the_running(town, checklist, plan), is_point(plan.route, roads, stops)
  require are_still_to_do(checklist, plan.route, stops, due), not due.is_empty()
  require is_no_later(town, plan, roads, stops, time)
  decreases plan.route.stops.size - stops
  claim any errand: Errand {
    due.has(errand) and not shuts_by(checklist, errand, time + base_of(checklist, due) - 1)
  }

  spec stop = plan.route.stops[stops]
  prove time <= plan.begins[stops]
  plans.next_stop(town, checklist.trip.departure, plan, stops)
  if checklist.errand_of[stop.service] is some(errand) {
    rivals.next_errand(town, checklist, plan.route, stops, due, errand)
    if due.has(errand) {
      one_base_less(checklist, due, errand)
      spec done = time + checklist.base_costs[errand]
      if due.without(errand).is_empty() {
        bases_are_within_the_total(checklist, due.without(errand))
        prove not shuts_by(checklist, errand, done - 1)
      } else {
        one_is_done_after(
          town,
          checklist,
          plan,
          stop.position,
          stops + 1,
          due.without(errand),
          done,
        )
      }
    } else {
      one_is_done_after(town, checklist, plan, stop.position, stops + 1, due, time)
    }
  }
}

proof fn in_step_has_missed_nothing(
  town: Town,
  checklist: Checklist,
  plan: Plan,
  roads: Int,
  stops: Int,
  left: ErrandSet,
  cost: Int,
) {
  require is_in_the_running(town, checklist, plan), is_point(plan.route, roads, stops)
  require are_still_to_do(checklist, plan.route, stops, left)
  require is_in_step(town, checklist, plan, roads, stops, left, cost)

  spec now = clock(checklist, left, cost)
  claim not (left.has_any(checklist.timed) and has_missed(checklist, left, now))

  if left.has_any(checklist.timed) {
    prove every due: ErrandSet {
      if left.has_all(due) and not due.is_empty() {
        any errand: Errand {
          due.has(errand) and not shuts_by(checklist, errand, now + base_of(checklist, due) - 1)
        }
      }
    } by {
      one_is_done_after(town, checklist, plan, roads, stops, due, now)
    }
  }
}
