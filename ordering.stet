// Puts a trip's errands in an order that its conditions permit, or finds a circle among them.

part proofs/ordering

import ./errand_set { Errand, ErrandSet, max_errands }
import ./route { Route, Stop }
import ./rules { has_no_repeats, names_only_errands, puts_before }
import ./trip { Before, Trip, TripError }

// For each errand, those that a condition puts before it.
internal fn prerequisites_of(trip: Trip) -> List<ErrandSet> fails TripError {
  proved require trip.errands.size <= max_errands and has_no_repeats(trip.errands)
  claim if names_only_errands(trip) {
    succeeds
  } else {
    fails :unknown_errand(kind) and rules.is_unknown(trip, kind)
  }

  claim if succeeds { are_prerequisites(result, trip.errands, trip.order) }

  var prerequisites = List.filled(trip.errands.size, ErrandSet.empty())
  for at, condition in trip.order {
    invariant are_prerequisites(prerequisites, trip.errands, trip.order[..at])

    first = trip.errand_for(condition.first) else fail :unknown_errand(condition.first)
    then = trip.errand_for(condition.then) else fail :unknown_errand(condition.then)
    prerequisites[then] = prerequisites[then].adding(first)
  }

  prerequisites
}

// All of the errands, in one of the orders that the conditions permit.
internal fn put_in_order(trip: Trip, prerequisites: [ErrandSet]) -> List<Errand> fails TripError {
  proved require prerequisites.size <= max_errands
    and are_prerequisites(prerequisites, trip.errands, trip.order)
  proved require has_no_repeats(trip.errands) and names_only_errands(trip)
  claim fails == rules.has_circle(trip)
  claim if succeeds {
    is_permitted(prerequisites, result)
      and every errand in 0..prerequisites.size { result.has(errand) }
  }

  claim if fails {
    fails :circular_order(named) and rules.is_circle(trip, named) and rules.permits_no_order(trip)
  }

  var in_order = List<Errand>(), left = ErrandSet.first(prerequisites.size)
  while not left.is_empty() {
    invariant left.is_within(prerequisites.size)

    // No errand of a circle is ever ready.
    invariant holds_every_circle(trip, left)

    // The order so far keeps the conditions.
    invariant is_permitted(prerequisites, in_order)
    invariant every errand in 0..prerequisites.size { in_order.has(errand) != left.has(errand) }
    invariant every errand in in_order { not prerequisites[errand].has_any(left) }
    decreases left.rank()

    next = first_ready(prerequisites, left) else {
      prove every route: Route {
        not (rules.do_each_errand_once(trip, route.stops)
          and rules.keep_the_order(trip, route.stops))
      } by {
        stuck_errands_wait_forever(trip, prerequisites, left, route.stops, route.stops.size)
      }

      circle = find_circle(prerequisites, left).map(errand => trip.errands[errand])
      prove rules.is_circle(trip, circle)
      fail :circular_order(circle)
    }

    proof circles_stay(trip, prerequisites, left, next)

    // No errand that's in order waits for the next one, and taking that leaves fewer.
    prove every done in in_order { not prerequisites[done].has(next) }
    prove left.has(next) and not prerequisites[next].has(next)
    prove left.without(next).rank() < left.rank()
    in_order.push(next)
    left = left.without(next)
  }

  in_order
}

fn first_ready(prerequisites: [ErrandSet], left: ErrandSet) -> Errand? {
  claim if result is some(errand) {
    errand < prerequisites.size and left.has(errand) and not prerequisites[errand].has_any(left)
  } else {
    are_stuck(prerequisites, left)
  }

  for errand, before in prerequisites {
    if left.has(errand) and not before.has_any(left) { return errand }
  }

  none
}

// Each errand in `stuck` waits for another that's in it, so going from one to what it waits for has
// to come round to an errand for a second time.
fn find_circle(prerequisites: [ErrandSet], stuck: ErrandSet) -> List<Errand> {
  proved require are_stuck(prerequisites, stuck) and not stuck.is_empty()
  proved require stuck.is_within(prerequisites.size)
  claim not result.is_empty() and is_chain(prerequisites, result.reversed())
  claim prerequisites[result[0]].has(result[result.size - 1])

  var chain = List<Errand>(), candidates = stuck
  spec var unseen = ErrandSet.first(max_errands)
  loop {
    invariant is_chain(prerequisites, chain) and not candidates.is_empty()
    invariant every errand: Errand {
      if candidates.has(errand) {
        stuck.has(errand) and (chain.is_empty() or prerequisites[chain[chain.size - 1]].has(errand))
      }
    }

    invariant every errand: Errand { unseen.has(errand) == not chain.has(errand) }
    decreases unseen.rank()

    errand = candidates.lowest() else panic("a stuck errand waits for another")
    if chain.find(errand) is some(at) { return [errand] + chain[at + 1..].reversed() }
    chain.push(errand)
    spec unseen = unseen.without(errand)
    candidates = prerequisites[errand].intersection(stuck)
  }
}

// The claims are written in these terms, which are never compiled.

pub spec fn are_prerequisites(
  prerequisites: [ErrandSet],
  errands: [Text],
  order: [Before],
) -> Bool {
  prerequisites.size == errands.size and every then in 0..errands.size {
    every first: Errand {
      prerequisites[then].has(first)
        == (first < errands.size and puts_before(order, errands[first], errands[then]))
    }
  }
}

// Whether these are errands, and none of them has to come before itself or an earlier one.
pub spec fn is_permitted(prerequisites: [ErrandSet], errands: [Errand]) -> Bool {
  (every errand in errands { errand < prerequisites.size }) and every j in 0..errands.size {
    every i in 0..=j { not prerequisites[errands[i]].has(errands[j]) }
  }
}
