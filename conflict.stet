// Finds the errands to blame for a trip that has no route, by leaving out all that aren't needed
// for that.

import ./checklist { Checklist }
import ./possible { Effort }
import ./rules
import ./town { Town }
import ./travel { Travel }
import ./trip { Trip, TripError }

internal fn find_conflict(town: Town, trip: Trip, travel: Travel) -> List<Text> fails TripError {
  proved require is_sensible(town, trip, travel) and not rules.is_possible(town, trip)
  proved require rules.can_reach_the_end(town, trip)
    and every errand in trip.errands { rules.is_reachable(town, trip, errand) }
  claim succeeds and rules.are_in_conflict(town, trip, result)

  // Quick tries come first, so that a plain conflict isn't passed over for one that's hard to show.
  // They leave out many errands at a time, since each try takes a pass over the town for each.
  var named = copy trip.errands
  for size in [32, 16, 8, 4, 2, 1] {
    candidates = copy named
    for some_errands in candidates.chunks(size) {
      rest = named.filter(kind => not some_errands.has(kind))
      if rest.size >= 2 and is_ruled_out(town, trip, travel, rest, :quick) { named = rest }
    }
  }

  for errand in copy named {
    rest = named.filter(kind => kind != errand)
    if is_ruled_out(town, trip, travel, rest, :full) { named = rest }
  }

  named
}

// Whether the trip would have no route if it had only these errands, and the conditions between
// them. A quick try may miss that.
fn is_ruled_out(town: Town, trip: Trip, travel: Travel, errands: [Text], effort: Effort) -> Bool
    fails TripError {
  order =
    trip.order.filter(condition => errands.has(condition.first) and errands.has(condition.then))
  shorter = Trip { ..trip, errands, order }
  possible.is_ruled_out(town, Checklist.new(town, shorter), travel, effort)
}

spec fn is_sensible(town: Town, trip: Trip, travel: Travel) -> Bool {
  rules.is_well_formed(town, trip) and not rules.has_circle(trip) and travel.is_for(town, trip)
}
