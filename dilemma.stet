// Decides between waiting for a near place and going to a far one that's open.
//
// The bounds ignore hours, so they take the near place to be usable at once, and the far one hides
// the wait from the shorter lists that are planned first. But a route uses just one place for the
// errand, so each sort of place can be planned for apart, and each of those plans is quick.

import ./attempt { Aim, Attempt, Budget, can_settle_for, is_the_answer }
import ./checklist { Checklist }
import ./distances { Cost }
import ./errand_set { Errand }
import ./places
import ./proofs/selections { is_sensible }
import ./sums { plus }
import ./town { Service, Town }
import ./travel { Travel }
import ./trip { TripError }
import ./waits

// Finds a route among the checklist's places that meets the aim.
internal fn plan_each_choice(
  town: Town,
  checklist: Checklist,
  travel: Travel,
  aim: Aim,
  edit budget: Budget,
) -> Attempt fails TripError {
  proved require is_sensible(town, checklist.trip) and checklist.is_for(town)
  proved require travel.is_for(town, checklist.trip) and can_settle_for(checklist.trip, aim)
  claim never panics except [plus]
  claim succeeds and if result is :settled(answer) { is_the_answer(town, checklist, aim, answer) }

  dilemma = find_dilemma(town, checklist, travel)
    else return waits.plan_in_stages(town, checklist, travel, aim, edit budget)

  is_likelier = town.services.map(service => {
    (wait_at(checklist, travel, service) != 0) == dilemma.is_waiting_likelier
  })

  (likelier, others) = places.split(town, checklist, dilemma.errand, is_likelier)
  attempt = waits.plan_in_stages(town, likelier, travel, aim, edit budget)
  :settled(first) = attempt else return :gave_up
  route = first else return waits.plan_in_stages(town, others, travel, aim, edit budget)
  if route.cost <= aim.enough() { return attempt }

  // The other places only matter if they can beat that, which is usually quick to rule out.
  sooner = if u32.of(route.ends - 1) is some(time) { others.with_deadline(time) } else { others }
  :settled(second) =
    waits.plan_in_stages(town, sooner, travel, aim, edit budget) else return :gave_up

  if second is some(rival) and rival.ends < route.ends { :settled(second) } else { attempt }
}

data Dilemma { errand: Errand, is_waiting_likelier: Bool }

// The errand that takes longest alone, if going further is then better than waiting, and either
// makes the trip over an eighth longer than the bounds or any other errand would. With less than
// that at stake, one plan is quicker than two.
fn find_dilemma(town: Town, checklist: Checklist, travel: Travel) -> Dilemma? {
  proved require checklist.is_for(town) and travel.is_for(town, checklist.trip)
  claim never panics except [plus]

  options = options_alone(town, checklist, travel)
  hardest = try options.find_max_by(alone => alone.soonest())
  if options[hardest].waiting < options[hardest].going { return none }

  // The other errands' services can fill a wait, but only add to a journey.
  services = options.sum(alone => Int(alone.service_cost))
  var expected: Cost = 0
  for errand, alone in options {
    expected = max(expected, plus(alone.ignoring_hours, services - alone.service_cost))
    if errand != hardest { expected = max(expected, alone.soonest()) }
  }

  waiting = options[hardest].waiting
  going = plus(options[hardest].going, services - options[hardest].service_cost)
  if min(waiting, going) - expected <= expected / 8 { return none }
  Dilemma { errand: Errand(hardest), is_waiting_likelier: waiting < going }
}

// The least that a trip with just one errand would cost, in each way.
data Options {
  waiting: Cost = Int.max_value(),
  going: Cost = Int.max_value(),
  ignoring_hours: Cost = Int.max_value(),

  // What the service costs in that last way. The base cost may be that of a hopeless place.
  service_cost: u32 = 0,
}

fn Options.soonest(self) -> Cost { min(@waiting, @going) }

fn options_alone(town: Town, checklist: Checklist, travel: Travel) -> List<Options> {
  proved require checklist.is_for(town) and travel.is_for(town, checklist.trip)
  claim never panics except [plus]
  claim result.size == checklist.errand_count

  var options = List.filled(checklist.errand_count, Options {})
  for index, service in town.services {
    errand = checklist.errand_of[index] else continue
    wait = wait_at(checklist, travel, service) else continue
    cost = plus(travel.by_way_of(service.node) else continue, service.cost)
    edit best = options[errand]
    if wait > 0 {
      best.waiting = min(best.waiting, plus(cost, wait))
    } else {
      best.going = min(best.going, cost)
    }

    if cost < best.ignoring_hours {
      best.ignoring_hours = cost
      best.service_cost = service.cost
    }
  }

  options
}

// How long someone who went straight there would wait.
fn wait_at(checklist: Checklist, travel: Travel, service: Service) -> Cost? {
  proved require 0 <= service.node < travel.from_start.size and service.has_orderly_hours()

  service.wait_from(try travel.arrival_at(checklist.trip, service.node))
}
