// Moves a route's waiting to before it sets out.
//
// Setting out later makes each stop before a wait later too, and its place may have shut by then.
// So it isn't always possible to spend the whole of the waits at home.

import ./distances { Cost }
import ./route { Route, Stop }
import ./sums { plus }
import ./town { Town }

// The same route, setting out as late as it can without missing any hours or ending later.
internal fn delayed(town: Town, route: Route) -> Route {
  delay = longest_delay(town, route.stops)
  Route {
    ..route,
    stops: retimed(town, route.stops, delay),
    cost: route.cost - delay,
    sets_out: plus(route.sets_out, delay),
  }
}

// Works back from the end, which can't be any later. A stop can be put off by as much as those
// after it allow, if it still fits its hours, and the traveler can be later again by its wait.
fn longest_delay(town: Town, stops: [Stop]) -> Cost {
  var delay: Cost = 0
  for stop in reverse stops {
    latest = town.services[stop.service].last_chance_by(plus(stop.begins, delay))
      else panic("the stop fits its hours")
    delay = plus(latest - stop.begins, stop.wait)
  }

  delay
}

// The stops' times and waits for a traveler who sets out this much later.
fn retimed(town: Town, stops: [Stop], delay: Cost) -> List<Stop> {
  var later = List<Stop>(), behind = delay
  for stop in stops {
    arrival = plus(stop.begins - stop.wait, behind)
    wait = town.services[stop.service].wait_from(arrival) else panic("the delay misses no hours")
    begins = plus(arrival, wait)
    later.push(Stop { ..stop, begins, wait })
    behind = begins - stop.begins
  }

  later
}
