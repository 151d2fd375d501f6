// A trip that has been checked against a town, with numbers in place of its errands' names, and the
// places where each may be done. A new checklist has all of those, and places.stet decides which to
// leave out.

part proofs/checklist

import ./distances { Cost }
import ./errand_set { Errand, ErrandSet, max_errands }
import ./hours
import ./ordering { are_prerequisites, is_permitted }
import ./proofs/plans
import ./proofs/selections { is_a_selection, is_sensible }
import ./route { Route, Stop }
import ./rules { Plan, has_no_repeats, names_only_errands }
import ./town { Service, Town }
import ./trip { Trip, TripError }

pub type Checklist {
  pub readonly trip: Trip,
  pub readonly errand_count: Size,

  // For each of the town's services, the errand that it would do, if the trip has a use for it and
  // it hasn't been left out.
  pub readonly errand_of: List<Errand?>,

  // The search stops short of this cost, since the checklist can't answer for a route that costs as
  // much. `places.near` sets it to where a route might use a place that was left out as too far, or
  // would miss the deadline. `with_hours_ignored` brings it in to where a place might be shut. It's
  // none if neither has set a limit.
  pub readonly horizon: Cost?,

  // For each errand, the least that any of those services charges for it.
  pub readonly base_costs: List<u32>,

  // The errands whose hours may matter. The others' places stay open as far as the horizon.
  pub readonly timed: ErrandSet,

  // For each errand, when the last of its places shuts for good. It's none if one is always open.
  pub readonly closings: List<u32?>,

  // For each errand, those that a condition puts before it.
  pub readonly prerequisites: List<ErrandSet>,

  // All of the errands, in one of the orders that the conditions permit.
  pub readonly in_order: List<Errand>,
}
  claim @errand_count == @trip.errands.size and @errand_count <= max_errands
  claim @base_costs.size == @errand_count and @prerequisites.size == @errand_count
  claim @closings.size == @errand_count
  claim Size.of(@trip.start) is not none and Size.of(@trip.end) is not none
  claim has_no_repeats(@trip.errands)
  claim names_only_errands(@trip)
  claim are_prerequisites(@prerequisites, @trip.errands, @trip.order)
  claim is_permitted(@prerequisites, @in_order)
  claim every errand in 0..@errand_count { @in_order.has(errand) }

pub fn Checklist.new(town: Town, trip: Trip) -> Checklist fails TripError {
  claim never panics
  claim if succeeds { result.trip == trip and result.is_whole(town) }

  claim if not rules.is_well_formed(town, trip) {
    fails failure and rules.is_malformed_by(town, trip, failure)
  } else if rules.has_circle(trip) {
    fails :circular_order(named) and rules.is_circle(trip, named) and rules.permits_no_order(trip)
  } else {
    succeeds
  }

  if not town.has_node(trip.start) { fail :no_such_node(trip.start) }
  if not town.has_node(trip.end) { fail :no_such_node(trip.end) }
  if trip.errands.size > max_errands { fail :too_many_errands }
  for errand, kind in trip.errands {
    if trip.errands[..errand].has(kind) { fail :repeated_errand(kind) }
  }

  prerequisites = ordering.prerequisites_of(trip)
  in_order = ordering.put_in_order(trip, prerequisites)
  errand_of = town.services.map(service => trip.errand_for(service.kind))
  base_costs = base_costs_of(town, errand_of, trip.errands.size)
  Checklist {
    trip,
    errand_count: trip.errands.size,
    errand_of,
    horizon: none,
    base_costs,
    timed: timed_errands(town, errand_of),
    closings: closings_of(town, errand_of, trip.errands.size),
    prerequisites,
    in_order,
  }
}

// Whether the errand can be done next.
pub fn Checklist.is_ready(self, errand: Errand, left: ErrandSet) -> Bool {
  left.has(errand) and not @prerequisites[errand].has_any(left)
}

// The errands that a condition puts after this one.
pub fn Checklist.followers(self, errand: Errand) -> ErrandSet {
  claim every other: Errand {
    result.has(other) == (other < @errand_count and @prerequisites[other].has(errand))
  }

  var followers = ErrandSet.empty()
  for other, before in @prerequisites {
    if before.has(errand) { followers = followers.adding(other) }
  }

  followers
}

// How much more a service costs than the cheapest for its errand. Every route pays each errand's
// base cost, so routes can be compared by their roads and premiums alone.
pub fn Checklist.premium(self, service: Service, errand: Errand) -> u32 {
  service.cost - @base_costs[errand]
}

// What every route pays for its services, before their premiums.
internal fn Checklist.base_total(self) -> Cost {
  claim result == @base_costs.sum()

  @base_costs.sum(cost => Int(cost))
}

// Whether some errand has no place left.
internal fn Checklist.lacks_a_place(self) -> Bool {
  claim if result {
    any errand: Errand {
      errand < @errand_count and every matched in @errand_of { matched != errand }
    }
  }

  var placeless = ErrandSet.first(@errand_count)
  for at, matched in @errand_of {
    invariant every errand: Errand {
      if placeless.has(errand) {
        errand < @errand_count and every done in 0..at { @errand_of[done] != errand }
      }
    }

    if matched is some(errand) { placeless = placeless.without(errand) }
  }

  not placeless.is_empty()
}

// The checklist with only the places that are kept, which are given as in the town's list of
// services.
internal fn Checklist.with_places(
  self,
  town: Town,
  is_kept: [Bool],
  horizon: Cost? = none,
) -> Checklist {
  proved require @is_for(town) and is_kept.size == town.services.size
  claim never panics
  claim result.trip == @trip and result.is_for(town) and result.horizon == horizon
  claim every index in 0..town.services.size {
    result.errand_of[index] == if is_kept[index] { @errand_of[index] } else { none }
  }

  var errand_of = copy @errand_of
  for index, keeps in is_kept {
    if not keeps { errand_of[index] = none }
  }

  Checklist {
    ..self,
    errand_of,
    horizon,
    base_costs: base_costs_of(town, errand_of, @errand_count),
    timed: timed_errands(town, errand_of),
    closings: closings_of(town, errand_of, @errand_count),
  }
}

// The checklist for just these of its errands, at the same places.
internal fn Checklist.with_errands(self, town: Town, errands: List<Text>) -> Checklist
    fails TripError {
  proved require is_sensible(town, @trip) and is_a_selection(@trip, errands) and @is_for(town)
  claim never panics
  claim succeeds and result.is_for(town) and result.trip == rules.with_only(@trip, errands)
  claim succeeds and every plan: Plan {
    if @allows(town, plan) {
      any other: Plan { result.allows(town, other) and other.ends == plan.ends }
    }
  }

  proof selections.a_selection_is_sensible(town, @trip, errands)
  whole = Checklist.new(town, @trip.with_errands(errands))
  shorter = whole.with_places(town, @errand_of.map(matched => matched is not none))
  prove every plan: Plan {
    if @allows(town, plan) {
      any other: Plan { shorter.allows(town, other) and other.ends == plan.ends }
    }
  } by {
    fewer_are_allowed(town, self, whole, shorter, plan)
  }

  shorter
}

internal fn Checklist.with_deadline(take self, deadline: u32) -> Checklist {
  Checklist { ..self, trip: Trip { ..@trip, deadline } }
}

// The checklist with no timed errands, and a horizon that's brought in to where one of its places
// might first be shut. Short of that, hours play no part.
internal fn Checklist.with_hours_ignored(take self, town: Town) -> Checklist {
  proved require @is_for(town)
  claim never panics
  claim result.trip == @trip and result.is_for(town) and result.errand_of == @errand_of
  claim if @horizon is some(limit) { is_beyond(result.horizon, limit) }

  var horizon = @horizon
  for index, service in town.services {
    if @errand_of[index] is none { continue }
    shuts_at: Cost = match service.status_at(@trip.departure) {
      :always_open => continue
      :open_until(closes) => Int(closes) - @trip.departure + 1
      :shut => 0
    }

    horizon = min(shuts_at, horizon else shuts_at)
  }

  Checklist { ..self, horizon, timed: ErrandSet.empty() }
}

fn closings_of(town: Town, errand_of: [Errand?], errand_count: Size) -> List<u32?> {
  proved require errand_of.size == town.services.size
  proved require every matched in errand_of {
    if matched is some(errand) { errand < errand_count }
  }

  claim result.size == errand_count and every index, service in town.services {
    if errand_of[index] is some(errand) { has_shut_by(service, result[errand]) }
  }

  var closings = List<u32?>.filled(errand_count, 0)
  for index, service in town.services {
    errand = errand_of[index] else continue
    if service.hours is none { closings[errand] = none }
    if closings[errand] is some(time) and service.hours is some([.., last]) {
      closings[errand] = max(time, last.closes)
    }
  }

  closings
}

fn timed_errands(town: Town, errand_of: [Errand?]) -> ErrandSet {
  proved require errand_of.size == town.services.size
  claim every index, service in town.services {
    if errand_of[index] is some(errand) { service.hours is none or result.has(errand) }
  }

  var timed = ErrandSet.empty()
  for index, service in town.services {
    if errand_of[index] is some(errand) and service.hours is not none {
      timed = timed.adding(errand)
    }
  }

  timed
}

// If no service would do an errand, its cost is never used.
fn base_costs_of(town: Town, errand_of: [Errand?], errand_count: Size) -> List<u32> {
  proved require errand_of.size == town.services.size
  proved require every matched in errand_of {
    if matched is some(errand) { errand < errand_count }
  }

  claim result.size == errand_count and every index, service in town.services {
    if errand_of[index] is some(errand) { result[errand] <= service.cost }
  }

  var costs = List.filled(errand_count, u32.max_value())
  for index, service in town.services {
    if errand_of[index] is some(errand) { costs[errand] = min(costs[errand], service.cost) }
  }

  costs
}

// The claims are written in these terms, which are never compiled.

// Whether the checklist was made for this town.
pub spec fn Checklist.is_for(self, town: Town) -> Bool {
  0 <= @trip.start < town.node_count
    and 0 <= @trip.end < town.node_count
    and @errand_of.size == town.services.size
    and every index, service in town.services {
      if @errand_of[index] is some(errand) {
        errand < @errand_count
          and @trip.errands[errand] == service.kind
          and @base_costs[errand] <= service.cost
          and (@timed.has(errand) or is_never_shut(service, @trip.departure, @horizon))
          and has_shut_by(service, @closings[errand])
      }
    }
}

// Whether it also has every service that a valid route could use.
pub spec fn Checklist.is_whole(self, town: Town) -> Bool {
  @is_for(town) and @horizon is none and every route: Route {
    if rules.is_valid(town, @trip, route) { are_matched(@errand_of, route.stops) }
  }
}

// Whether a route that's short of the horizon can't find the place shut.
pub spec fn is_never_shut(service: Service, departure: Int, horizon: Cost?) -> Bool {
  service.hours is none or (horizon is some(limit) and service.stays_open(departure, limit))
}

pub spec fn has_shut_by(service: Service, closing: u32?) -> Bool {
  if closing is some(time) {
    service.hours is some(periods) and every period in periods { period.closes <= time }
  }
}

// Whether the plan works, and uses only the checklist's places.
pub spec fn Checklist.allows(self, town: Town, plan: Plan) -> Bool {
  rules.works(town, @trip, plan) and are_matched(@errand_of, plan.route.stops)
}

pub spec fn are_matched(errand_of: [Errand?], stops: [Stop]) -> Bool {
  every stop in stops { errand_of.get(stop.service) is some(some(_)) }
}

pub spec fn is_beyond(horizon: Cost?, cost: Int) -> Bool {
  horizon is some(limit) and limit <= cost
}
