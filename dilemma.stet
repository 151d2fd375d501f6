// Decides between waiting for a near place and going to a far one that's open.
//
// The bounds ignore hours, so they take the near place to be usable at once, and the far one hides
// the wait from the shorter lists that are planned first. But a route uses just one place for the
// errand, so each sort of place can be planned for apart, and each of those plans is quick.

import ./alone
import ./attempt { Aim, Attempt, Budget, can_settle_for, is_the_answer }
import ./checklist { Checklist }
import ./distances { Cost }
import ./errand_set { Errand }
import ./places
import ./proofs/selections { is_sensible }
import ./sums { plus }
import ./town { Town }
import ./travel { Travel }
import ./trip { TripError }
import ./waits

// Finds a route among the checklist's places that meets the aim.
internal fn plan_each_choice(
  town: Town,
  checklist: Checklist,
  travel: Travel,
  aim: Aim,
  edit budget: Budget,
) -> Attempt fails TripError {
  proved require is_sensible(town, checklist.trip) and checklist.is_for(town)
  proved require travel.is_for(town, checklist.trip) and can_settle_for(checklist.trip, aim)
  claim never panics except [plus]
  claim succeeds and if result is :settled(answer) { is_the_answer(town, checklist, aim, answer) }

  dilemma = find_dilemma(town, checklist, travel)
    else return waits.plan_in_stages(town, checklist, travel, aim, edit budget)

  is_likelier = town.services.map(service => {
    (travel.wait_at(checklist.trip, service) != 0) == dilemma.is_waiting_likelier
  })

  (likelier, others) = places.split(town, checklist, dilemma.errand, is_likelier)
  attempt = waits.plan_in_stages(town, likelier, travel, aim, edit budget)
  :settled(first) = attempt else return :gave_up
  route = first else return waits.plan_in_stages(town, others, travel, aim, edit budget)
  if route.cost <= aim.enough() { return attempt }

  // The other places only matter if they can beat that, which is usually quick to rule out.
  sooner = if u32.of(route.ends - 1) is some(time) { others.with_deadline(time) } else { others }
  :settled(second) =
    waits.plan_in_stages(town, sooner, travel, aim, edit budget) else return :gave_up

  if second is some(rival) and rival.ends < route.ends { :settled(second) } else { attempt }
}

data Dilemma { errand: Errand, is_waiting_likelier: Bool }

// The errand that takes longest alone, if going further is then better than waiting, and either
// makes the trip over an eighth longer than the bounds or any other errand would. With less than
// that at stake, one plan is quicker than two.
fn find_dilemma(town: Town, checklist: Checklist, travel: Travel) -> Dilemma? {
  proved require checklist.is_for(town) and travel.is_for(town, checklist.trip)
  claim never panics except [plus]

  best = alone.best_places(town, checklist, travel, :heeding_hours)
  hardest = try best.find_max_by(choice => choice?.cost else 0)
  going = try alone.best_places(town, checklist, travel, :without_a_wait)[hardest]?.cost
  if best[hardest]?.cost != going { return none }  // Waiting is better than going further.

  // The bounds expect all of the services, and the longest way that any one errand needs. These are
  // the services of the places that they'd choose, since a base cost may be that of a hopeless
  // place.
  var services: Cost = 0, other_services: Cost = 0, longest_way: Cost = 0
  for errand, choice in alone.best_places(town, checklist, travel, :ignoring_hours) {
    place = try choice
    service_cost = town.services[place.service].cost
    services = plus(services, service_cost)
    if errand != hardest { other_services = plus(other_services, service_cost) }
    longest_way = max(longest_way, place.cost - service_cost)
  }

  var expected = plus(longest_way, services)
  for errand, choice in best {
    if errand != hardest { expected = max(expected, try choice?.cost) }
  }

  // The other errands' services can fill a wait, but only add to a journey.
  journey = plus(going, other_services)
  waiting = alone.best_places(town, checklist, travel, :with_a_wait)[hardest]?.cost
  sooner = min(journey, waiting else journey)
  if sooner - expected <= expected / 8 { return none }
  Dilemma { errand: Errand(hardest), is_waiting_likelier: sooner < journey }
}
