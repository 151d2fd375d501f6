// Finds the errands to blame for a trip that has no route, by leaving out all that aren't needed
// for that.

part proofs/conflict

import ./checklist { Checklist }
import ./places
import ./planner
import ./possible { Effort }
import ./proofs/plans
import ./proofs/selections { is_a_selection, is_sensible }
import ./route { Route }
import ./rules { is_possible, with_only }
import ./town { Town }
import ./travel { Travel }
import ./trip { Trip, TripError }

pub type Obstacle =
  // There's no route at all.
  | roads
  // There's none in time, and it's likely that every route needs a place which can't be used even
  // alone. That's as quick to show as a conflict.
  | unusable_places
  // There's none in time.
  | clock

internal fn find_conflict(town: Town, trip: Trip, travel: Travel, obstacle: Obstacle) -> List<Text>
    fails TripError {
  proved require is_sensible(town, trip) and travel.is_for(town, trip)
  proved require not can_do(town, trip, obstacle, trip.errands) and can_do(town, trip, obstacle, [])
  proved require every errand in trip.errands { can_do(town, trip, obstacle, [errand]) }
  claim succeeds and match obstacle {
    :roads => rules.are_in_conflict(town, trip, result)
    :unusable_places | :clock => rules.are_too_many(town, trip, result)
  }

  // Quick tries come first, so that a plain conflict isn't passed over for one that's hard to show.
  // They leave out many errands at a time, since each try takes a pass over the town for each.
  var named = copy trip.errands
  proof selections.all_are_a_selection(town, trip)
  for size in [32, 16, 8, 4, 2, 1] {
    invariant is_a_selection(trip, named) and not can_do(town, trip, obstacle, named)

    suspects = copy named
    for batch in suspects.chunks(size) {
      invariant is_a_selection(trip, named) and not can_do(town, trip, obstacle, named)

      rest = named.filter(kind => not batch.has(kind))
      proof selections.stays_a_selection(trip, named, kind => not batch.has(kind))
      if rest.size >= 2 and is_ruled_out(town, trip, travel, rest, obstacle, :quick) {
        named = rest
      }
    }
  }

  suspects = copy named
  for at, suspect in suspects {
    invariant is_a_selection(trip, named) and not can_do(town, trip, obstacle, named)

    // An errand that was needed is still needed when others have been left out.
    invariant every errand in named {
      suspects[at..].has(errand) or is_needed(town, trip, obstacle, named, errand)
    }

    rest = named.filter(kind => kind != suspect)
    proof selections.stays_a_selection(trip, named, kind => kind != suspect)
    proof stay_needed(town, trip, obstacle, named, suspect)
    if is_ruled_out(town, trip, travel, rest, obstacle, :full) { named = rest }
  }

  proof it_takes_two(town, trip, obstacle, named)
  named
}

// Whether the trip would have no route if it had only these errands, and the conditions between
// them. A quick try may miss that, and there's no quick way to tell that time is too short.
internal fn is_ruled_out(
  town: Town,
  trip: Trip,
  travel: Travel,
  errands: List<Text>,
  obstacle: Obstacle,
  effort: Effort,
) -> Bool fails TripError {
  proved require is_sensible(town, trip) and travel.is_for(town, trip)
  proved require is_a_selection(trip, errands)
  claim succeeds
  claim if succeeds and result { not can_do(town, trip, obstacle, errands) }
  claim if succeeds and not result and effort == :full { can_do(town, trip, obstacle, errands) }

  proof selections.a_selection_is_sensible(town, trip, errands)
  checklist = Checklist.new(town, trip.with_errands(errands))
  match obstacle {
    :roads => possible.is_ruled_out(town, checklist, travel, effort)
    :unusable_places => possible.is_ruled_out(
      town,
      places.usable(town, checklist, travel),
      travel,
      effort,
    ) or (effort == :full and not has_time(town, checklist, travel))
    :clock => effort == :full and not has_time(town, checklist, travel)
  }
}

// Any route that's in time shows that there is one, so the search needn't find the cheapest.
fn has_time(town: Town, checklist: Checklist, travel: Travel) -> Bool fails TripError {
  proved require is_sensible(town, checklist.trip) and checklist.is_whole(town)
  proved require travel.is_for(town, checklist.trip)
  claim succeeds and result == rules.has_time(town, checklist.trip)

  allowed = Int(checklist.trip.deadline else u32.max_value()) - checklist.trip.departure
  if allowed < 0 { return false }
  route = planner.plan(town, checklist, travel, :good_enough(allowed)) else return false
  proof plans.can_keep_its_times(town, route)
  true
}
