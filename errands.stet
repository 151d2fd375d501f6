// Finds the cheapest route that passes one place of each required kind, choosing both the places
// and their order.
//
// This is all that a program imports. A trip is checked by checklist.stet and planned by
// planner.stet. If it has no route, refusal.stet says why, and if it asks to wait at home,
// home.stet puts off its start.

pub module

import ./checklist { Checklist }
import ./home
import ./hours
import ./planner
import ./proofs/plans
import ./proofs/rivals
import ./proofs/selections
import ./refusal
import ./route as routes
import ./rules { Plan }
import ./sums
import ./town as towns
import ./travel { Travel }
import ./trip as trips

pub type Town = towns.Town
pub type Road = towns.Road
pub type Service = towns.Service
pub type Period = hours.Period
pub type TownError = towns.TownError
pub type Trip = trips.Trip
pub type Before = trips.Before
pub type TripError = trips.TripError
pub type Route = routes.Route
pub type Stop = routes.Stop

// Returns the cheapest route from the trip's start to its end that does each of its errands once,
// in an order that meets its conditions, within their hours and by its deadline. Waiting counts in
// the cost, so that's the route which ends earliest. A trip that waits at home gets the same route,
// and sets out on it as late as it can.
pub fn cheapest_route(town: Town, trip: Trip) -> Route fails TripError {
  // The route follows the roads, and does each errand once, at a place that offers it and in a
  // permitted order.
  claim if succeeds { rules.is_valid(town, trip, result) }

  // Its times are the true ones, and each stop begins as soon as it fits inside its place's hours.
  claim if succeeds {
    rules.states_its_times(town, result) and result.ends == result.sets_out + result.cost
  }

  // It sets out at the departure time, or if the trip waits at home, as late after that as it can.
  claim if succeeds {
    if trip.waits_at_home {
      result.sets_out >= trip.departure and rules.sets_out_last(town, result)
    } else {
      result.sets_out == trip.departure
    }
  }

  // A traveler who keeps to those times has time for every road and stop, never finds a place shut,
  // and isn't late.
  claim if succeeds { rules.works(town, trip, rules.plan_of(result)) }
  claim if succeeds {
    rules.can_be_kept(town, result.sets_out, rules.plan_of(result))
  }

  // No route that's in time ends earlier, wherever it waits.
  claim if succeeds {
    every rival: Plan {
      if rules.works(town, trip, rival) { result.ends <= rival.ends }
    }
  }

  // With no hours, no valid route is cheaper.
  claim if succeeds and not rules.has_hours(town, trip) {
    every rival: Route {
      if rules.is_valid(town, trip, rival) { result.cost <= rules.cost_of(town, rival) }
    }
  }

  // It costs what it says.
  claim if succeeds { rules.states_its_costs(town, result) }

  // Its direct cost is that of the cheapest way with no errands.
  claim if succeeds {
    rules.is_least_travel(town, trip.start, trip.end, result.direct_cost)
  }

  // Each stop's detour is the extra travel that it commits the traveler to, and is never negative.
  claim if succeeds { rules.states_its_detours(town, trip, result) }

  // What the errands add makes up the whole difference from the direct cost.
  claim if succeeds {
    result.cost
      == result.direct_cost + result.stops.sum(stop => stop.detour + stop.wait + stop.service_cost)
  }

  // A well-formed trip that has a route in time gets one. With no hours or deadline, any valid
  // route is in time.
  claim succeeds == (rules.is_well_formed(town, trip) and rules.has_time(town, trip))
  claim if trip.deadline is none and not rules.has_hours(town, trip) {
    succeeds == (rules.is_well_formed(town, trip) and rules.is_possible(town, trip))
  }

  // A trip with several faults is told of the first: that it's malformed, that its order is
  // circular, that the end can't be reached, that some errands can't, that they conflict, or else
  // that there isn't time.
  claim if not rules.is_well_formed(town, trip) {
    fails failure and rules.is_malformed_by(town, trip, failure)
  } else if rules.has_circle(trip) {
    fails :circular_order(named) and rules.is_circle(trip, named)
  } else if not rules.can_reach_the_end(town, trip) {
    fails :unreachable_end
  } else if trip.errands.any(errand => not rules.is_reachable(town, trip, errand)) {
    fails :unreachable_errands(named) and rules.are_the_unreachable(town, trip, named)
  } else if not rules.is_possible(town, trip) {
    fails :conflicting_errands(named) and rules.are_in_conflict(town, trip, named)
  } else {
    succeeds or (fails failure and rules.is_short_of_time(town, trip, failure))
  }

  // A trip is never called circular if its errands can be done in some order.
  claim if fails :circular_order(_) { rules.permits_no_order(trip) }

  // Every call ends, and can only panic if a total cost doesn't fit in an Int.
  claim terminates
  claim never panics except [sums.plus]

  proof rivals.fewer_errands_are_possible(town, trip)
  proof plans.none_need_waits(town, trip)
  proof selections.asking_is_ignored(town, trip)
  route = earliest_route(town, Trip { ..trip, waits_at_home: false })
  if not trip.waits_at_home { return route }

  later = home.delayed(town, route)
  proof home.stays_true(town, trip, route, later)
  proof plans.can_keep_its_times(town, later)
  later
}

// Asking to wait at home changes nothing but the times, and doesn't change the end or a failure.
pub proof fn asking_changes_only_the_times(town: Town, trip: Trip) {
  require not trip.waits_at_home

  spec asking = Trip { ..trip, waits_at_home: true }
  claim if cheapest_route(town, trip) returns usual and cheapest_route(town, asking) returns later {
    rules.differ_only_in_times(usual, later) and rules.spends_its_waits_at_home(town, usual, later)
  }

  claim if cheapest_route(town, trip) fails usual and cheapest_route(town, asking) fails asked {
    asked == usual
  }
}

// Finds the route for a traveler who sets out at the departure time.
fn earliest_route(town: Town, trip: Trip) -> Route fails TripError {
  claim if succeeds {
    routes.is_true(town, trip, result)
      and rules.works(town, trip, rules.plan_of(result))
      and every rival: Plan {
        if rules.works(town, trip, rival) { result.ends <= rival.ends }
      }
  }

  claim succeeds == (rules.is_well_formed(town, trip) and rules.has_time(town, trip))
  claim if fails failure { rules.is_the_first_fault(town, trip, failure) }
  claim if rules.has_circle(trip) { fails }
  claim if fails :circular_order(_) { rules.permits_no_order(trip) }
  claim never panics except [sums.plus]

  checklist = Checklist.new(town, trip)
  travel = Travel.new(town, trip)
  route =
    planner.best_route(town, checklist, travel) else fail refusal.why_no_route(town, trip, travel)
  proof plans.can_keep_its_times(town, route)
  route
}
