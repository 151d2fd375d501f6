// Why a route that sets out later still keeps its hours and its end, and why none could be later.

part of home

// Whether each stop begins as soon as it can after the traveler gets there.
spec fn are_prompt(town: Town, stops: [Stop]) -> Bool {
  every stop in stops {
    stop.wait <= stop.begins
      and rules.is_soonest(town, stop.service, stop.begins - stop.wait, stop.begins)
  }
}

// How much later the traveler could get to the first of these stops, and finish the last as early.
spec fn slack(town: Town, stops: [Stop]) -> Int {
  decreases stops.size

  stop = stops.first() else return 0
  service = town.services.get(stop.service) else return 0
  latest = service.latest(stop.begins + slack(town, stops[1..])) else return 0
  latest - stop.begins + stop.wait
}

// Whether these are the first of the stops, as they're made by someone who sets out this much
// later.
spec fn are_put_off(town: Town, stops: [Stop], later: [Stop], delay: Int) -> Bool {
  later.size <= stops.size and every at, stop in later {
    arrival =
      stops[at].begins - stops[at].wait + delay + waits_of(later[..at]) - waits_of(stops[..at])
    stop == Stop { ..stops[at], begins: stop.begins, wait: stop.wait }
      and stop.begins == arrival + stop.wait
      and rules.is_soonest(town, stop.service, arrival, stop.begins)
  }
}

proof fn has_slack(town: Town, stops: [Stop]) {
  require are_prompt(town, stops)
  decreases stops.size
  claim slack(town, stops) >= 0

  if stops.first() is some(stop) { has_slack(town, stops[1..]) }
}

// Someone who is no further behind than the slack can make the first stop, and the same is true
// then.
proof fn stays_within_slack(town: Town, stops: [Stop], behind: Int) {
  require are_prompt(town, stops), stops.size > 0, 0 <= behind <= slack(town, stops)

  spec stop = stops[0]
  spec service = town.services[stop.service]
  spec arrival = stop.begins - stop.wait + behind
  claim service.soonest(arrival) is some(begins)
    and rules.is_soonest(town, stop.service, arrival, begins)
    and 0 <= begins - stop.begins <= slack(town, stops[1..])

  has_slack(town, stops[1..])
  spec limit = stop.begins + slack(town, stops[1..])
  none_is_sooner(service, arrival, service.latest(limit) else arrival)
}

proof fn still_keeps_time(town: Town, route: Route, later: Route) {
  spec delay = later.sets_out - route.sets_out

  require keeps_time(town, route), rules.differ_only_in_times(route, later)
  require are_put_off(town, route.stops, later.stops, delay), delay >= 0
  require later.cost == route.cost - delay, waits_of(later.stops) == waits_of(route.stops) - delay

  claim keeps_time(town, later)
}

// From any of its stops on, a plan that ends with the route is no further behind it than the slack.
proof fn keeps_up(town: Town, route: Route, departure: Int, plan: Plan, stops: Int) {
  require keeps_time(town, route),
    are_prompt(town, route.stops),
    rules.differ_only_in_times(route, plan.route)
  require rules.can_be_kept(town, departure, plan), plan.ends <= route.ends
  require 0 <= stops <= route.stops.size
  decreases route.stops.size - stops
  claim pace(town, plan, stops)
    <= route.sets_out
      + rules.travel_cost(town, route.roads)
      + stays_of(town, route.stops[..stops])
      + slack(town, route.stops[stops..])

  if stops < route.stops.size {
    spec stop = route.stops[stops]
    keeps_up(town, route, departure, plan, stops + 1)
    plans.next_stop(town, departure, plan, stops)
    none_is_later(
      town.services[stop.service],
      stop.begins + slack(town, route.stops[stops + 1..]),
      plan.begins[stops],
    )
  }
}

proof fn none_set_out_later(town: Town, route: Route, later: Route) {
  require keeps_time(town, route),
    are_prompt(town, route.stops),
    rules.differ_only_in_times(route, later)
  require later.sets_out == route.sets_out + slack(town, route.stops)
  claim rules.sets_out_last(town, later)

  prove every plan: Plan {
    if plan.route == later
        and plan.ends <= later.ends
        and rules.can_be_kept(town, later.sets_out + 1, plan) {
      false
    }
  } by {
    keeps_up(town, route, later.sets_out + 1, plan, 0)
  }
}

// If no place would be shut, the slack is the whole of the waits.
proof fn all_can_be_spent(town: Town, stops: [Stop]) {
  require are_prompt(town, stops)
  decreases stops.size
  claim if rules.fit_without_waits(town, stops) { slack(town, stops) == waits_of(stops) }

  if stops.size > 0 and rules.fit_without_waits(town, stops) { all_can_be_spent(town, stops[1..]) }
}

// A route is as valid as it was, and has the same detours, if only its times have changed.
pub proof fn stays_true(town: Town, trip: Trip, route: Route, later: Route) {
  require is_true(town, trip, route),
    rules.differ_only_in_times(route, later),
    keeps_time(town, later)
  claim rules.is_valid(town, trip, later) and rules.states_its_detours(town, trip, later)
  claim later.cost
    == later.direct_cost + later.stops.sum(stop => stop.detour + stop.wait + stop.service_cost)
}
