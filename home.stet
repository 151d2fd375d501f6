// Moves a route's waiting to before it sets out.
//
// Setting out later makes each stop before a wait later too, and its place may have shut by then.
// So it isn't always possible to spend the whole of the waits at home.

part proofs/home

import ./distances { Cost }
import ./proofs/plans { pace }
import ./route { Route, Stop, is_true }
import ./rules { Plan, stays_of, waits_of }
import ./sums { plus }
import ./town { Town, none_is_later, none_is_sooner }
import ./trip { Trip }

// The same route, setting out as late as it can without missing any hours or ending later.
internal fn delayed(town: Town, route: Route) -> Route {
  proved require keeps_time(town, route)
  claim never panics except [plus]
  claim keeps_time(town, result) and rules.differ_only_in_times(route, result)
  claim route.sets_out <= result.sets_out and rules.sets_out_last(town, result)
  claim rules.spends_its_waits_at_home(town, route, result)

  delay = longest_delay(town, route.stops)
  later = Route {
    ..route,
    stops: retimed(town, route.stops, delay),
    cost: route.cost - delay,
    sets_out: plus(route.sets_out, delay),
  }

  proof still_keeps_time(town, route, later)
  proof none_set_out_later(town, route, later)
  proof all_can_be_spent(town, route.stops)
  later
}

// Works back from the end, which can't be any later. A stop can be put off by as much as those
// after it allow, if it still fits its hours, and the traveler can be later again by its wait.
fn longest_delay(town: Town, stops: [Stop]) -> Cost {
  proved require are_prompt(town, stops)
  claim never panics except [plus]
  claim result == slack(town, stops) and result <= waits_of(stops)

  var delay: Cost = 0
  for at, stop in reverse stops {
    invariant delay == slack(town, stops[at..]) and delay <= waits_of(stops[at..])

    latest = town.services[stop.service].last_chance_by(plus(stop.begins, delay))
      else panic("the stop fits its hours")
    delay = plus(latest - stop.begins, stop.wait)
  }

  delay
}

// The stops' times and waits for a traveler who sets out this much later.
fn retimed(town: Town, stops: [Stop], delay: Cost) -> List<Stop> {
  proved require are_prompt(town, stops) and delay <= slack(town, stops)
  claim never panics except [plus]
  claim are_put_off(town, stops, result, delay) and result.size == stops.size
  claim waits_of(result) == waits_of(stops) - delay

  var later = List<Stop>(), behind = delay
  for at, stop in stops {
    invariant later.size == at and are_put_off(town, stops, later, delay)
    invariant behind == delay + waits_of(later) - waits_of(stops[..at])

    // The traveler is never too far behind for the remaining stops, and so has caught up by the
    // end.
    invariant 0 <= behind <= slack(town, stops[at..])

    proof stays_within_slack(town, stops[at..], behind)
    arrival = plus(stop.begins - stop.wait, behind)
    wait = town.services[stop.service].wait_from(arrival) else panic("the delay misses no hours")
    begins = plus(arrival, wait)
    later.push(Stop { ..stop, begins, wait })
    behind = begins - stop.begins
  }

  later
}

// The claims are written in these terms, which are never compiled.

// Whether all that the route says of its own cost and times is true.
pub spec fn keeps_time(town: Town, route: Route) -> Bool {
  rules.states_its_costs(town, route)
    and rules.states_its_times(town, route)
    and 0 <= route.sets_out
    and route.ends == route.sets_out + route.cost
}
