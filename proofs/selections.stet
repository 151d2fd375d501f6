// Facts about a trip that has only some of another's errands.

import ../rules { Plan, with_only }
import ../town { Town }
import ../trip { Trip, TripError }

pub spec fn is_sensible(town: Town, trip: Trip) -> Bool {
  rules.is_well_formed(town, trip) and not rules.has_circle(trip)
}

// Whether these are some of the trip's errands, in its order.
pub spec fn is_a_selection(trip: Trip, errands: [Text]) -> Bool {
  errands == trip.errands.filter(errand => errands.has(errand))
}

pub proof fn all_are_a_selection(town: Town, trip: Trip) {
  require rules.is_well_formed(town, trip)
  claim is_a_selection(trip, trip.errands) and with_only(trip, trip.errands) == trip
}

pub proof fn stays_a_selection(trip: Trip, named: [Text], is_kept: fn(Text) -> Bool) {
  require is_a_selection(trip, named)
  claim is_a_selection(trip, named.filter(is_kept))

  filter_twice(trip.errands, errand => named.has(errand), is_kept)
}

proof fn filter_twice(errands: [Text], first: fn(Text) -> Bool, second: fn(Text) -> Bool) {
  decreases errands.size
  claim errands.filter(first).filter(second)
    == errands.filter(errand => first(errand) and second(errand))

  if errands.size > 0 { filter_twice(errands[..errands.size - 1], first, second) }
}

pub proof fn a_selection_is_sensible(town: Town, trip: Trip, errands: [Text]) {
  require is_sensible(town, trip), is_a_selection(trip, errands)
  claim is_sensible(town, with_only(trip, errands))

  prove every circle: List<Text> {
    if rules.is_circle(with_only(trip, errands), circle) { rules.is_circle(trip, circle) }
  }
}

pub proof fn a_filter_is_a_selection(trip: Trip, is_kept: fn(Text) -> Bool) {
  claim is_a_selection(trip, trip.errands.filter(is_kept))

  filter_same(trip.errands, is_kept, errand => trip.errands.filter(is_kept).has(errand))
}

pub proof fn one_is_a_selection(trip: Trip, errand: Text) {
  require rules.has_no_repeats(trip.errands), trip.errands.has(errand)
  claim is_a_selection(trip, [errand])
}

// Waiting at home has no bearing on which plans work, or on why none does.
pub proof fn asking_is_ignored(town: Town, trip: Trip) {
  spec usual = Trip { ..trip, waits_at_home: false }
  claim every plan: Plan {
    rules.works(town, trip, plan) == rules.works(town, usual, plan)
  }

  claim rules.has_time(town, trip) == rules.has_time(town, usual)
  claim every failure: TripError {
    if rules.is_the_first_fault(town, usual, failure) {
      rules.is_the_first_fault(town, trip, failure)
    }
  } by {
    has_the_same_fault(town, trip, failure)
  }
}

proof fn has_the_same_fault(town: Town, trip: Trip, failure: TripError) {
  spec usual = Trip { ..trip, waits_at_home: false }

  require rules.is_the_first_fault(town, usual, failure)

  claim rules.is_the_first_fault(town, trip, failure)

  prove every errands: List<Text> {
    rules.has_time(town, with_only(trip, errands))
      == rules.has_time(town, with_only(usual, errands))
  }

  prove if rules.is_short_of_time(town, usual, failure) {
    rules.is_short_of_time(town, trip, failure)
  }
}
