// Finds the errands to blame for a trip that has no route, by leaving out all that aren't needed
// for that.

part proofs/conflict

import ./checklist { Checklist }
import ./possible { Effort }
import ./route { Route }
import ./rules { has_no_repeats, is_possible, with_only }
import ./town { Town }
import ./travel { Travel }
import ./trip { Trip, TripError }
import ./waits

// Whether there's no route at all, or only none that's in time.
pub type Obstacle = roads | clock

internal fn find_conflict(town: Town, trip: Trip, travel: Travel, obstacle: Obstacle) -> List<Text>
    fails TripError {
  proved require is_sensible(town, trip) and travel.is_for(town, trip)
  proved require not is_possible(town, trip) and rules.can_reach_the_end(town, trip)
  proved require every errand in trip.errands { rules.is_reachable(town, trip, errand) }
  claim succeeds and rules.are_in_conflict(town, trip, result)

  // Quick tries come first, so that a plain conflict isn't passed over for one that's hard to show.
  // They leave out many errands at a time, since each try takes a pass over the town for each.
  var named = copy trip.errands
  proof all_are_a_selection(town, trip)
  for size in [32, 16, 8, 4, 2, 1] {
    invariant is_a_selection(trip, named) and not is_possible(town, with_only(trip, named))

    suspects = copy named
    for batch in suspects.chunks(size) {
      invariant is_a_selection(trip, named) and not is_possible(town, with_only(trip, named))

      rest = named.filter(kind => not batch.has(kind))
      proof stays_a_selection(trip, named, kind => not batch.has(kind))
      if rest.size >= 2 and is_ruled_out(town, trip, travel, rest, obstacle, :quick) {
        named = rest
      }
    }
  }

  suspects = copy named
  for at, suspect in suspects {
    invariant is_a_selection(trip, named) and not is_possible(town, with_only(trip, named))

    // An errand that was needed is still needed when others have been left out.
    invariant every errand in named {
      suspects[at..].has(errand) or is_needed(town, trip, named, errand)
    }

    rest = named.filter(kind => kind != suspect)
    proof stays_a_selection(trip, named, kind => kind != suspect)
    proof stay_needed(town, trip, named, suspect)
    if is_ruled_out(town, trip, travel, rest, obstacle, :full) { named = rest }
  }

  proof it_takes_two(town, trip, named)
  named
}

// Whether the trip would have no route if it had only these errands, and the conditions between
// them. A quick try may miss that, and there's no quick way to tell that time is too short.
internal fn is_ruled_out(
  town: Town,
  trip: Trip,
  travel: Travel,
  errands: List<Text>,
  obstacle: Obstacle,
  effort: Effort,
) -> Bool fails TripError {
  proved require is_sensible(town, trip) and travel.is_for(town, trip)
  proved require is_a_selection(trip, errands)
  claim succeeds
  claim if succeeds and result { not is_possible(town, with_only(trip, errands)) }
  claim if succeeds and not result and effort == :full {
    is_possible(town, with_only(trip, errands))
  }

  proof a_selection_is_sensible(town, trip, errands)
  checklist = Checklist.new(town, trip.shortened(errands))
  match obstacle {
    :roads => possible.is_ruled_out(town, checklist, travel, effort)
    :clock => effort == :full and not has_time(town, checklist, travel)
  }
}

// Any route that's in time shows that there is one, so the search needn't find the cheapest.
fn has_time(town: Town, checklist: Checklist, travel: Travel) -> Bool fails TripError {
  allowed = Int(checklist.trip.deadline else u32.max_value()) - checklist.trip.departure
  waits.find_route(town, checklist, travel, max(allowed, 0)) is not none
}
