// Chooses how to look for a route. There are three ways, and each is tried only if the one before
// it gives up.
//
// 1. `rounds.plan_in_rounds` plans as if there were no hours. It gives up once a route would take
//    so long that a place might be shut, so it settles every trip whose hours don't matter.
// 2. A search that heeds the hours, and gives up once it has taken about as long as a sweep would.
//    It has four layers, each of which calls the next:
//    - `dilemma.plan_each_choice` plans once, or twice if an errand can wait or go further.
//    - `waits.plan_in_stages` plans shorter lists of the errands first, and then the whole list.
//    - `rounds.plan_in_rounds` plans among the nearer places first, and then among more of them.
//    - `search.plan_to_the_horizon` is the A* search itself, and makes one such round.
// 3. `sweep.plan_set_by_set` makes a pass over the town for each set of errands, and never gives
//    up.

import ./attempt { Aim, Attempt, Budget, can_settle_for, is_the_answer }
import ./checklist { Checklist }
import ./dilemma
import ./legs
import ./places
import ./proofs/plans
import ./proofs/selections { is_sensible }
import ./rounds
import ./route { Route }
import ./rules
import ./sums { plus }
import ./sweep
import ./town { Town }
import ./travel { Travel }
import ./trip { TripError }

// Finds the route that ends earliest, and takes a cheapest way to each of its stops. It's none if
// there's no time for any.
internal fn best_route(town: Town, checklist: Checklist, travel: Travel) -> Route? fails TripError {
  proved require is_sensible(town, checklist.trip) and checklist.is_whole(town)
  proved require travel.is_for(town, checklist.trip)
  claim never panics except [plus]
  claim succeeds and is_the_answer(town, checklist, :cheapest, result)

  usable = places.usable(town, checklist, travel)
  match try_searching(town, usable, travel, :cheapest) {
    :settled(answer) => legs.straightened(town, checklist, travel, try answer)
    :gave_up => sweep.plan_set_by_set(town, usable, travel)
  }
}

// Finds a route that's in time, which is often far quicker than finding the cheapest. It's none if
// there's no time for any.
internal fn any_route(town: Town, checklist: Checklist, travel: Travel) -> Route? fails TripError {
  proved require is_sensible(town, checklist.trip) and checklist.is_whole(town)
  proved require travel.is_for(town, checklist.trip)
  claim never panics except [plus]
  claim succeeds and (result is not none) == rules.has_time(town, checklist.trip)

  // With no deadline, the search aims for the latest one that a trip could have.
  allowed = Int(checklist.trip.deadline else u32.max_value()) - checklist.trip.departure
  if allowed < 0 { return none }
  usable = places.usable(town, checklist, travel)
  route = try match try_searching(town, usable, travel, :good_enough(allowed)) {
    :settled(answer) => answer
    :gave_up => sweep.plan_set_by_set(town, usable, travel)
  }

  proof plans.can_keep_its_times(town, route)
  route
}

// The first two ways.
fn try_searching(town: Town, checklist: Checklist, travel: Travel, aim: Aim) -> Attempt
    fails TripError {
  proved require is_sensible(town, checklist.trip) and checklist.is_for(town)
  proved require travel.is_for(town, checklist.trip) and can_settle_for(checklist.trip, aim)
  claim never panics except [plus]
  claim succeeds and if result is :settled(answer) { is_the_answer(town, checklist, aim, answer) }

  // Planning the other errands could take far longer than this.
  if checklist.lacks_a_place() { return :settled(none) }

  var budget = Budget.unlimited()
  without_hours = rounds.plan_in_rounds(town, checklist, travel, aim, :ignored, edit budget)
  if without_hours is :settled(_) { return without_hours }

  budget = budget_before_a_sweep(town, checklist)
  dilemma.plan_each_choice(town, checklist, travel, aim, edit budget)
}

// The search may need far less time than a sweep, so it gets about as long as that would take. But
// it's seldom quick once places shut on it, so it gets half as long if any that's open will shut.
fn budget_before_a_sweep(town: Town, checklist: Checklist) -> Budget {
  proved require checklist.is_for(town)
  claim never panics

  // A sweep makes a pass for each set of errands. A short list gets as long as eight errands do,
  // since it's still quick by then.
  passes = 2.checked_pow(max(checklist.errand_count, 8)) else return Budget.unlimited()

  // The search reaches a state in the time that a pass takes for about eight nodes, and a pass has
  // its places and lists too.
  states = passes.saturating_mul(town.node_count / 8 + 64)
  Budget.of(if some_place_will_shut(town, checklist) { states / 2 } else { states })
}

fn some_place_will_shut(town: Town, checklist: Checklist) -> Bool {
  proved require checklist.is_for(town)
  claim never panics

  for index, service in town.services {
    if checklist.errand_of[index] is none { continue }
    if service.status_at(checklist.trip.departure) is :open_until(_) { return true }
  }

  false
}
