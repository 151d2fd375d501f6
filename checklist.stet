// A trip that has been checked against a town, with numbers in place of its errands' names.

import ./errand_set { Errand, max_errands }
import ./town { Town }
import ./trip { Trip, TripError }

pub type Checklist {
  pub readonly errand_count: Size,

  // For each of the town's services, the errand that it would do, if the trip has a use for it.
  pub readonly errand_of: List<Errand?>,
}

pub fn Checklist.new(town: Town, trip: Trip) -> Checklist fails TripError {
  if not town.has_node(trip.start) { fail :no_such_node(trip.start) }
  if not town.has_node(trip.end) { fail :no_such_node(trip.end) }
  if trip.errands.size > max_errands { fail :too_many_errands }
  for errand, kind in trip.errands {
    if trip.errands[..errand].has(kind) { fail :repeated_errand(kind) }
  }

  errand_of = town.services.map(service => find_errand(trip, service.kind))
  Checklist { errand_count: trip.errands.size, errand_of }
}

fn find_errand(trip: Trip, kind: Text) -> Errand? { Errand(try trip.errands.find(kind)) }
