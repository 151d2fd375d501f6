// Why errands that wait for each other can't be put in any order.

part of checklist

spec fn are_stuck(prerequisites: [ErrandSet], left: ErrandSet) -> Bool {
  every errand: Errand {
    if errand < prerequisites.size and left.has(errand) { prerequisites[errand].has_any(left) }
  }
}

// No stop can be the first to do one of the stuck errands.
proof fn stuck_errands_wait_forever(
  trip: Trip,
  prerequisites: [ErrandSet],
  stuck: ErrandSet,
  stops: [Stop],
  count: Int,
) {
  require are_prerequisites(prerequisites, trip.errands, trip.order),
    are_stuck(prerequisites, stuck)
  require rules.do_each_errand_once(trip, stops),
    rules.keep_the_order(trip, stops),
    0 <= count <= stops.size
  decreases count
  claim every errand: Errand {
    if errand < trip.errands.size and stuck.has(errand) {
      every at in 0..count { stops[at].errand != trip.errands[errand] }
    }
  }

  if count > 0 {
    stuck_errands_wait_forever(trip, prerequisites, stuck, stops, count - 1)
  }
}
