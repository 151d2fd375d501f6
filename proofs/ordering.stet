// Why errands that wait for each other can't be put in any order.

part of ordering

spec fn are_stuck(prerequisites: [ErrandSet], left: ErrandSet) -> Bool {
  every errand: Errand {
    if errand < prerequisites.size and left.has(errand) { prerequisites[errand].has_any(left) }
  }
}

// Whether each of these errands waits for the next, and none is there twice.
spec fn is_chain(prerequisites: [ErrandSet], chain: [Errand]) -> Bool {
  (every errand in chain { errand < prerequisites.size })
    and (every i in 1..chain.size { prerequisites[chain[i - 1]].has(chain[i]) })
    and every j in 0..chain.size {
      every i in 0..j { chain[i] != chain[j] }
    }
}

spec fn holds_every_circle(trip: Trip, left: ErrandSet) -> Bool {
  every circle: List<Text> {
    if rules.is_circle(trip, circle) {
      every errand: Errand {
        if errand < trip.errands.size and circle.has(trip.errands[errand]) { left.has(errand) }
      }
    }
  }
}

// An errand in a circle is never ready, since the one before it is always left too.
proof fn circles_stay(trip: Trip, prerequisites: [ErrandSet], left: ErrandSet, ready: Errand) {
  require are_prerequisites(prerequisites, trip.errands, trip.order), names_only_errands(trip)
  require trip.errands.size <= max_errands, holds_every_circle(trip, left)
  require ready < prerequisites.size, not prerequisites[ready].has_any(left)
  claim holds_every_circle(trip, left.without(ready))

  prove every circle: List<Text> {
    if rules.is_circle(trip, circle) { not circle.has(trip.errands[ready]) }
  }
}

// No stop can be the first to do one of the stuck errands.
proof fn stuck_errands_wait_forever(
  trip: Trip,
  prerequisites: [ErrandSet],
  stuck: ErrandSet,
  stops: [Stop],
  count: Int,
) {
  require are_prerequisites(prerequisites, trip.errands, trip.order),
    are_stuck(prerequisites, stuck)
  require rules.do_each_errand_once(trip, stops),
    rules.keep_the_order(trip, stops),
    0 <= count <= stops.size
  decreases count
  claim every errand: Errand {
    if errand < trip.errands.size and stuck.has(errand) {
      every at in 0..count { stops[at].errand != trip.errands[errand] }
    }
  }

  if count > 0 {
    stuck_errands_wait_forever(trip, prerequisites, stuck, stops, count - 1)
  }
}
