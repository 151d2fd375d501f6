// Searches among the nearer places first, and takes in further ones only when they might be needed.
//
// The search measures each service against the cheapest of its kind. If that one were too far away
// to use, all the others would have a premium, which weakens the bounds and keeps a mall's errands
// from being done together. So a round only has the places whose travel and wait cost at most twice
// what the trip is already known to cost.

part proofs/rounds

import ./alone { Choice, allow_for, costs_at_most }
import ./attempt { Aim, Attempt, Budget, can_settle_for, is_the_answer }
import ./checklist { Checklist }
import ./distances { Cost }
import ./places
import ./possible
import ./proofs/plans
import ./proofs/rivals { is_rival }
import ./route { Route }
import ./rules { Plan }
import ./search
import ./sums { plus }
import ./town { Town }
import ./travel { Travel, stops_cost_their_travel }

// If hours are ignored, the rounds give up once a route would take so long that a place might be
// shut.
pub type Hours = heeded | ignored

// Finds a route among the checklist's places that meets the aim.
internal fn plan_in_rounds(
  town: Town,
  checklist: Checklist,
  travel: Travel,
  aim: Aim,
  hours: Hours,
  edit budget: Budget,
) -> Attempt {
  proved require checklist.is_for(town) and travel.is_for(town, checklist.trip)
  proved require can_settle_for(checklist.trip, aim)
  claim never panics except [plus]
  claim if result is :settled(answer) { is_the_answer(town, checklist, aim, answer) }

  var least = aim.enough()
  loop {
    invariant least >= aim.enough()

    // Once `least` has been raised, no route costs less, so no round has a hopeless place.
    invariant least == aim.enough() or every plan: Plan {
      if checklist.allows(town, plan) { checklist.trip.departure + least <= plan.ends }
    }

    decreases Int.max_value() - least

    proof plans.all_take_what_they_cost(town, checklist.trip)
    if checklist.trip.late_cost() is some(late) and least >= late { return :settled(none) }
    var near = places.near(town, checklist, travel, least)
    if hours == :ignored { near = near.with_hours_ignored(town) }
    if near.horizon is some(horizon) {
      // Only ignoring the hours can bring the horizon in this far.
      if horizon <= least { return :gave_up }

      // It's far quicker to raise `least` in this way than by a search that comes to nothing.
      rough = min(rough_bound(town, near, travel) else horizon, horizon)
      if rough > least {
        least = rough
        continue
      }
    }

    attempt = search.plan_to_the_horizon(town, near, travel, aim, edit budget)
    if attempt is not :settled(none) { return attempt }
    least = near.horizon else return :settled(none)

    // If there's no route at all, each further round would take as long again. After a long one, a
    // quick try at showing that adds little.
    was_long = budget.last_spent > checklist.errand_count * town.node_count
    if was_long and possible.is_ruled_out(town, checklist, travel, :quick) { return :settled(none) }
  }
}

// No route among the checklist's places costs less. It's none if some errand has no place.
fn rough_bound(town: Town, checklist: Checklist, travel: Travel) -> Cost? {
  proved require checklist.is_for(town) and travel.is_for(town, checklist.trip)
  claim never panics except [plus]
  claim every route: Route {
    if is_rival(town, checklist, route) {
      result is some(bound) and bound <= rules.cost_of(town, route)
    }
  }

  // A route pays every base cost, and at least the travel and premium of its hardest errand alone.
  choices = alone.best_places(town, checklist, travel, :ignoring_hours)
  proof rivals_cost_more(town, checklist, travel, choices)
  var hardest: Cost = 0
  for errand, choice in choices {
    invariant every route: Route {
      if is_rival(town, checklist, route) {
        hardest + checklist.base_costs.sum() <= rules.cost_of(town, route)
      }
    }

    hardest = max(hardest, (try choice).cost - checklist.base_costs[errand])
  }

  plus(hardest, checklist.base_total())
}
