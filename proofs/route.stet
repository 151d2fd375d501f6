// Why a route that's built from legal steps keeps the rules about errands.

part of route

// Whether these stops keep the rules so far, and leave just these errands.
spec fn leave(checklist: Checklist, stops: [Stop], left: ErrandSet) -> Bool {
  opaque
  errands = checklist.trip.errands
  (every errand in 0..checklist.errand_count {
    left.has(errand) != is_among(errands[errand], stops)
  })
    and (every stop in stops { errands.has(stop.errand) })
    and (every j in 0..stops.size {
      every i in 0..j { stops[i].errand != stops[j].errand }
    })
    and rules.keep_the_order(checklist.trip, stops)
    and every condition in checklist.trip.order {
      if is_among(condition.then, stops) { is_among(condition.first, stops) }
    }
}

spec fn is_among(errand: Text, stops: [Stop]) -> Bool {
  any stop in stops { stop.errand == errand }
}

proof fn after_a_stop(
  checklist: Checklist,
  stops: [Stop],
  left: ErrandSet,
  stop: Stop,
  errand: Errand,
) {
  require leave(checklist, stops, left)
  require errand < checklist.errand_count, checklist.is_ready(errand, left)
  require stop.errand == checklist.trip.errands[errand]
  claim leave(checklist, stops + [stop], left.without(errand))

  prove every condition in checklist.trip.order {
    if condition.then == stop.errand { is_among(condition.first, stops) }
  }

  prove rules.keep_the_order(checklist.trip, stops + [stop])
}

proof fn when_none_is_left(checklist: Checklist, stops: [Stop], left: ErrandSet) {
  require leave(checklist, stops, left), left.is_empty()
  claim rules.do_each_errand_once(checklist.trip, stops)
    and rules.keep_the_order(checklist.trip, stops)
}
