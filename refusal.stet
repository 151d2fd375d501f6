// Explains why a trip has no route, and finds the errands to blame.

part proofs/refusal

import ./checklist { Checklist }
import ./places
import ./planner
import ./possible { Effort }
import ./proofs/plans
import ./proofs/selections { is_a_selection, is_sensible }
import ./route { Route }
import ./rules { is_possible, with_only }
import ./search
import ./sums { plus }
import ./town { Town }
import ./travel { Travel }
import ./trip { Trip, TripError }

// The roads may allow no route at all, or the clock may allow none that's in time.
type Obstacle = roads | clock

// The first fault of a trip that has no route. Those of the roads come before those of the clock.
internal fn why_no_route(town: Town, trip: Trip, travel: Travel) -> TripError fails TripError {
  proved require is_sensible(town, trip) and travel.is_for(town, trip)
  proved require not rules.has_time(town, trip)
  claim never panics except [plus]
  claim succeeds and rules.is_the_first_fault(town, trip, result)

  proof selections.all_are_a_selection(town, trip)
  proof roads_ignore_the_rest(town, trip)
  if not can_be_done(town, trip, travel, :roads, []) { return :unreachable_end }
  unreachable = ruled_out_alone(town, trip, travel, :roads)
  if not unreachable.is_empty() { return :unreachable_errands(unreachable) }

  // If the clock played no part, the search has already shown that the errands conflict.
  proof plans.none_need_waits(town, trip)
  if not uses_the_clock(town, trip) or not can_be_done(town, trip, travel, :roads, trip.errands) {
    return :conflicting_errands(ruled_out_together(town, trip, travel, :roads))
  }

  why_no_time(town, trip, travel)
}

fn why_no_time(town: Town, trip: Trip, travel: Travel) -> TripError fails TripError {
  proved require is_sensible(town, trip) and travel.is_for(town, trip)
  proved require rules.can_reach_the_end(town, trip) and not rules.has_time(town, trip)
  claim never panics except [plus]
  claim succeeds and rules.is_short_of_time(town, trip, result)

  straight_there = Trip { start: trip.start, end: trip.end, departure: trip.departure }
  direct = search.direct_route(town, straight_there, travel)
  if trip.deadline is some(deadline) and direct.ends > deadline {
    return :missed_deadline(direct.ends)
  }

  prove rules.works(town, with_only(trip, []), rules.plan_of(direct))
  untimely = ruled_out_alone(town, trip, travel, :clock)
  if not untimely.is_empty() { return :no_time_for_any(untimely) }

  proof selections.all_are_a_selection(town, trip)
  :no_time_for_all(ruled_out_together(town, trip, travel, :clock))
}

fn uses_the_clock(town: Town, trip: Trip) -> Bool {
  claim result == (trip.deadline is not none or rules.has_hours(town, trip))

  trip.deadline is not none
    or town.services.any(service => service.hours is not none and trip.errands.has(service.kind))
}

// The errands that can't be done even with no others.
fn ruled_out_alone(town: Town, trip: Trip, travel: Travel, obstacle: Obstacle) -> List<Text>
    fails TripError {
  proved require is_sensible(town, trip) and travel.is_for(town, trip)
  claim never panics except [plus]
  claim succeeds
    and result == trip.errands.filter(errand => not can_do(town, trip, obstacle, [errand]))

  var named = List<Text>()
  for at, kind in trip.errands {
    invariant named
      == trip.errands[..at].filter(errand => not can_do(town, trip, obstacle, [errand]))

    proof selections.one_is_a_selection(trip, kind)
    if not can_be_done(town, trip, travel, obstacle, [kind]) { named.push(kind) }
  }

  named
}

// Some errands that can't all be done, though the rest can if any is left out. It starts with the
// whole list, and leaves out each errand that isn't needed for that.
fn ruled_out_together(town: Town, trip: Trip, travel: Travel, obstacle: Obstacle) -> List<Text>
    fails TripError {
  proved require is_sensible(town, trip) and travel.is_for(town, trip)
  proved require not can_do(town, trip, obstacle, trip.errands) and can_do(town, trip, obstacle, [])
  proved require every errand in trip.errands { can_do(town, trip, obstacle, [errand]) }
  claim never panics except [plus]
  claim succeeds and match obstacle {
    :roads => rules.are_in_conflict(town, trip, result)
    :clock => rules.are_too_many(town, trip, result)
  }

  // A lack of time may be just a conflict among the places that can still be used, which is far
  // quicker to show. That's only looked for in shorter lists if the whole list plainly has one.
  proof selections.all_are_a_selection(town, trip)
  hides_a_conflict =
    obstacle == :clock and shows_a_conflict(town, trip, travel, :clock, trip.errands, :quick)

  suspects = if obstacle == :roads or hides_a_conflict {
    plain_suspects(town, trip, travel, obstacle)
  } else {
    copy trip.errands
  }

  var named = copy suspects
  for at, suspect in suspects {
    invariant is_a_selection(trip, named) and not can_do(town, trip, obstacle, named)

    // An errand that was needed is still needed when others have been left out.
    invariant every errand in named {
      suspects[at..].has(errand) or is_needed(town, trip, obstacle, named, errand)
    }

    rest = named.filter(kind => kind != suspect)
    proof selections.stays_a_selection(trip, named, kind => kind != suspect)
    proof stay_needed(town, trip, obstacle, named, suspect)
    if (hides_a_conflict and shows_a_conflict(town, trip, travel, obstacle, rest, :full))
        or not can_be_done(town, trip, travel, obstacle, rest) {
      named = rest
    }
  }

  proof it_takes_two(town, trip, obstacle, named)
  named
}

// The errands that are left once quick tries have cleared all that they can. Those come first, so
// that a plain conflict isn't passed over for one that's hard to show. They leave out many errands
// at a time, since each try takes a pass over the town for each.
fn plain_suspects(town: Town, trip: Trip, travel: Travel, obstacle: Obstacle) -> List<Text>
    fails TripError {
  proved require is_sensible(town, trip) and travel.is_for(town, trip)
  proved require not can_do(town, trip, obstacle, trip.errands)
  claim never panics except [plus]
  claim succeeds and is_a_selection(trip, result) and not can_do(town, trip, obstacle, result)

  var suspects = copy trip.errands
  proof selections.all_are_a_selection(town, trip)
  for size in [32, 16, 8, 4, 2, 1] {
    // The suspects can never all be done.
    invariant is_a_selection(trip, suspects) and not can_do(town, trip, obstacle, suspects)

    before = copy suspects
    for batch in before.chunks(size) {
      rest = suspects.filter(kind => not batch.has(kind))
      proof selections.stays_a_selection(trip, suspects, kind => not batch.has(kind))
      if rest.size >= 2 and shows_a_conflict(town, trip, travel, obstacle, rest, :quick) {
        suspects = rest
      }
    }
  }

  suspects
}

// Whether the trip could get past the obstacle if it had only these errands, and the conditions
// between them.
fn can_be_done(
  town: Town,
  trip: Trip,
  travel: Travel,
  obstacle: Obstacle,
  errands: List<Text>,
) -> Bool fails TripError {
  proved require is_sensible(town, trip) and travel.is_for(town, trip)
  proved require is_a_selection(trip, errands)
  claim never panics except [plus]
  claim succeeds and result == can_do(town, trip, obstacle, errands)

  proof selections.a_selection_is_sensible(town, trip, errands)
  checklist = Checklist.new(town, trip.with_errands(errands))
  match obstacle {
    :roads => not possible.is_ruled_out(town, checklist, travel, :full)
    :clock => planner.any_route(town, checklist, travel) is not none
  }
}

// A shortcut, which can only show that the errands can't be done. It ignores the time, but for the
// clock it leaves out the places that can't be used even alone.
fn shows_a_conflict(
  town: Town,
  trip: Trip,
  travel: Travel,
  obstacle: Obstacle,
  errands: List<Text>,
  effort: Effort,
) -> Bool fails TripError {
  proved require is_sensible(town, trip) and travel.is_for(town, trip)
  proved require is_a_selection(trip, errands)
  claim never panics except [plus]
  claim succeeds and if result { not can_do(town, trip, obstacle, errands) }

  proof selections.a_selection_is_sensible(town, trip, errands)
  checklist = Checklist.new(town, trip.with_errands(errands))
  match obstacle {
    :roads => possible.is_ruled_out(town, checklist, travel, effort)
    :clock => possible.is_ruled_out(town, places.usable(town, checklist, travel), travel, effort)
  }
}
