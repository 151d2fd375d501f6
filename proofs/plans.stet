// Facts about any plan that works, and where such plans come from.

import ../route { Route }
import ../rules {
  Plan, can_be_kept, has_time, is_valid, service_cost, stays_of, travel_after, travel_cost, works,
}
import ../town { Town }
import ../trip { Trip }

// When the plan would end if this stop and all after it took no time.
pub spec fn pace(town: Town, plan: Plan, stops: Int) -> Int {
  if 0 <= stops < plan.route.stops.size and stops < plan.begins.size {
    plan.begins[stops] + travel_after(town, plan.route, plan.route.stops[stops].position)
  } else {
    plan.ends
  }
}

pub spec fn services_after(town: Town, route: Route, stops: Int) -> Int {
  if 0 <= stops <= route.stops.size {
    route.stops[stops..].sum(stop => service_cost(town, stop.service))
  } else {
    0
  }
}

pub proof fn next_stop(town: Town, departure: Int, plan: Plan, stops: Int) {
  require can_be_kept(town, departure, plan), 0 <= stops < plan.route.stops.size
  claim pace(town, plan, stops) + service_cost(town, plan.route.stops[stops].service)
    <= pace(town, plan, stops + 1)
}

pub proof fn has_time_for_its_services(town: Town, departure: Int, plan: Plan, stops: Int) {
  require can_be_kept(town, departure, plan), 0 <= stops <= plan.route.stops.size
  decreases plan.route.stops.size - stops
  claim pace(town, plan, stops) + services_after(town, plan.route, stops) <= plan.ends

  if stops < plan.route.stops.size { has_time_for_its_services(town, departure, plan, stops + 1) }
}

pub proof fn all_take_what_they_cost(town: Town, trip: Trip) {
  claim every plan: Plan {
    if works(town, trip, plan) {
      trip.departure <= trip.departure + rules.cost_of(town, plan.route) <= plan.ends
    }
  } by {
    has_time_for_its_services(town, trip.departure, plan, 0)
  }
}

// A route whose times are true makes a plan.
pub proof fn can_keep_its_times(town: Town, route: Route) {
  require rules.states_its_times(town, route), rules.states_its_costs(town, route)
  require route.ends == route.sets_out + route.cost
  claim can_be_kept(town, route.sets_out, rules.plan_of(route))

  spec stays = route.stops.map(stop => stop.wait + service_cost(town, stop.service))
  can_be_kept_by_staying(town, route.sets_out, rules.plan_of(route), stays)
}

// Each stay is how long the traveler is at a stop, which ends with its service.
proof fn can_be_kept_by_staying(town: Town, departure: Int, plan: Plan, stays: [Int]) {
  spec route = plan.route

  require stays.size == route.stops.size, plan.begins.size == route.stops.size
  require every at, stop in route.stops {
    0 <= stop.position <= route.roads.size
      and stays[at] >= service_cost(town, stop.service)
      and rules.is_open_for(town, stop.service, plan.begins[at])
      and plan.begins[at] + service_cost(town, stop.service)
        == departure + travel_cost(town, route.roads[..stop.position]) + stays[..at + 1].sum()
  }

  require plan.ends == departure + travel_cost(town, route.roads) + stays.sum()

  claim can_be_kept(town, departure, plan)

  prove every j in 0..=stays.size {
    every i in 0..=j { 0 <= stays[..i].sum() <= stays[..j].sum() }
  }
}

// With no hours, a valid route needn't wait anywhere.
pub proof fn none_need_waits(town: Town, trip: Trip) {
  claim every route: Route {
    if is_valid(town, trip, route) and not rules.has_hours(town, trip) {
      any plan: Plan {
        plan.route == route
          and can_be_kept(town, trip.departure, plan)
          and plan.ends == trip.departure + rules.cost_of(town, route)
      }
    }
  } by {
    needs_no_waits(town, trip, route)
  }
}

proof fn needs_no_waits(town: Town, trip: Trip, route: Route) {
  require is_valid(town, trip, route), not rules.has_hours(town, trip)
  claim any plan: Plan {
    plan.route == route
      and can_be_kept(town, trip.departure, plan)
      and plan.ends == trip.departure + rules.cost_of(town, route)
  }

  spec stays = route.stops.map(stop => service_cost(town, stop.service))
  spec begins = range_list(0, route.stops.size).map(
    at => trip.departure
      + rules.travel_between(town, route, 0, route.stops[at].position)
      + stays[..at].sum()
  )
  spec plan = Plan { route, begins, ends: trip.departure + rules.cost_of(town, route) }
  can_be_kept_by_staying(town, trip.departure, plan, stays)
}

// Whether a trip is the same as a longer one, but for some of its errands and conditions.
pub spec fn is_part_of(shorter: Trip, longer: Trip) -> Bool {
  shorter == Trip { ..longer, errands: shorter.errands, order: shorter.order }
    and (every errand in shorter.errands { longer.errands.has(errand) })
    and every rule in shorter.order { longer.order.has(rule) }
}

pub spec fn makes_only_its_stops(shorter: Plan, longer: Plan) -> Bool {
  every stop in shorter.route.stops { longer.route.stops.has(stop) }
}

// A plan still works if it passes up the stops that are no longer wanted.
pub proof fn fewer_end_as_early(town: Town, longer: Trip, shorter: Trip, plan: Plan) {
  require is_part_of(shorter, longer), works(town, longer, plan)
  decreases plan.route.stops.size
  claim any other: Plan {
    works(town, shorter, other) and other.ends == plan.ends and makes_only_its_stops(other, plan)
  }

  if plan.route.stops.find_where(stop => not shorter.errands.has(stop.errand)) is some(at) {
    spec spared = plan.route.stops[at].errand
    spec between = Trip { ..longer, errands: longer.errands.filter(errand => errand != spared) }
    spec route = Route { ..plan.route, stops: plan.route.stops.without(at) }
    spec rest = Plan { ..plan, route, begins: plan.begins.without(at) }
    prove rules.do_each_errand_once(between, route.stops)
    prove is_valid(town, between, route)
    prove can_be_kept(town, longer.departure, rest)
    fewer_end_as_early(town, between, shorter, rest)
  }
}

pub proof fn fewer_have_time(town: Town, longer: Trip, shorter: Trip) {
  require is_part_of(shorter, longer)
  claim every plan: Plan {
    if works(town, longer, plan) {
      any other: Plan { works(town, shorter, other) and other.ends == plan.ends }
    }
  } by {
    fewer_end_as_early(town, longer, shorter, plan)
  }
}
