// Keeps a long wait from slowing the search.
//
// If a trip has to wait, then every way of filling the time before that looks as good as the best,
// and the search would try them all. So the errands that hours hold up are planned first, adding
// one at a time. More errands can't make a trip cheaper, so if a route for the longer list costs no
// more than the shorter list's did, the search can stop there.

import ./alone
import ./attempt { Aim, Attempt, Budget, can_settle_for, is_the_answer }
import ./checklist { Checklist }
import ./hours { next_period }
import ./proofs/selections { is_a_selection, is_sensible }
import ./rounds
import ./rules { Plan }
import ./sums { plus }
import ./town { Service, Town }
import ./travel { Travel }
import ./trip { Trip, TripError }

// Finds a route among the checklist's places that meets the aim.
internal fn plan_in_stages(
  town: Town,
  checklist: Checklist,
  travel: Travel,
  aim: Aim,
  edit budget: Budget,
) -> Attempt fails TripError {
  proved require is_sensible(town, checklist.trip) and checklist.is_for(town)
  proved require travel.is_for(town, checklist.trip) and can_settle_for(checklist.trip, aim)
  claim never panics except [plus]
  claim succeeds and if result is :settled(answer) { is_the_answer(town, checklist, aim, answer) }

  trip = checklist.trip
  var eased = aim
  for errands in stages(town, checklist, travel) {
    // Once the aim has been eased, no route costs less than is enough.
    invariant can_settle_for(trip, eased)
    invariant eased.enough() == aim.enough() or every plan: Plan {
      if checklist.allows(town, plan) { trip.departure + eased.enough() <= plan.ends }
    }

    shorter = checklist.with_errands(town, errands)
    attempt = rounds.plan_in_rounds(town, shorter, travel, eased, :heeded, edit budget)
    :settled(some(route)) = attempt else return attempt
    if route.cost > eased.enough() { eased = :good_enough(route.cost) }
  }

  rounds.plan_in_rounds(town, checklist, travel, eased, :heeded, edit budget)
}

// How hours hold an errand up: the opening that it has to wait for, and the closing after that.
data Squeeze { opens: u32 = 0, closes: Int = Int.max_value() }

// The shorter lists to plan first. They take in the errands that open latest, and then those that
// close soonest.
fn stages(town: Town, checklist: Checklist, travel: Travel) -> List<List<Text>> {
  proved require checklist.is_for(town) and travel.is_for(town, checklist.trip)
  claim every errands in result { is_a_selection(checklist.trip, errands) }

  squeezes = shared_squeezes(checklist, squeezes_alone(town, checklist, travel))
  errands = checklist.trip.errands
  ranked = checklist.in_order.reversed()
    .map(errand => (errands[errand], squeezes[errand]))
    .sorted_by(((_, squeeze)) => (-Int(squeeze.opens), squeeze.closes))

  var lists = List<List<Text>>()
  for count in 1..ranked.size {
    (last, next) = (ranked[count - 1].1, ranked[count].1)
    if last == Squeeze {} { break }

    // An errand that waits for the same opening can't fill the time before it.
    if last.opens > 0 and next.opens == last.opens { continue }
    taken = ranked[..count].map(((kind, _)) => kind)
    proof selections.a_filter_is_a_selection(checklist.trip, kind => taken.has(kind))
    lists.push(errands.filter(kind => taken.has(kind)))
  }

  lists
}

// An errand waits for any that it follows, and has to be done before any that follows it closes.
fn shared_squeezes(checklist: Checklist, take squeezes: List<Squeeze>) -> List<Squeeze> {
  proved require squeezes.size == checklist.errand_count
  claim never panics
  claim result.size == checklist.errand_count

  for then in checklist.in_order {
    for first in 0..checklist.errand_count {
      if checklist.prerequisites[then].has(first) {
        squeezes[then].opens = max(squeezes[then].opens, squeezes[first].opens)
      }
    }
  }

  for then in reverse checklist.in_order {
    for first in 0..checklist.errand_count {
      if checklist.prerequisites[then].has(first) {
        squeezes[first].closes = min(squeezes[first].closes, squeezes[then].closes)
      }
    }
  }

  squeezes
}

// Each errand is judged by the place that would be best if it were the only one. So a place that's
// hopeless or has shut makes no difference.
fn squeezes_alone(town: Town, checklist: Checklist, travel: Travel) -> List<Squeeze> {
  proved require checklist.is_for(town) and travel.is_for(town, checklist.trip)
  claim never panics except [plus]
  claim result.size == checklist.errand_count

  alone.best_places(town, checklist, travel, :heeding_hours).map(choice => {
    place = choice else return Squeeze {}
    squeeze_at(checklist.trip, travel, town.services[place.service]) else Squeeze {}
  })
}

fn squeeze_at(trip: Trip, travel: Travel, service: Service) -> Squeeze? {
  proved require 0 <= service.node < travel.from_start.size and service.has_orderly_hours()

  arrival = try travel.arrival_at(trip, service.node)
  period = try next_period(try service.hours, arrival, service.cost)
  Squeeze { opens: if period.opens > arrival { period.opens } else { 0 }, closes: period.closes }
}
