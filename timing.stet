// Tells the time for the search. Its costs leave out the base cost of each errand that's done, so
// those have to be put back before a cost can be compared with a place's hours.

part proofs/timing

import ./checklist { Checklist }
import ./distances { Cost }
import ./errand_set { Errand, ErrandSet }
import ./sums { plus }

// The time when these errands are left, and the roads, waits and premiums have cost this much.
internal fn time_at(checklist: Checklist, left: ErrandSet, cost: Cost) -> Cost {
  claim never panics except [plus]
  claim result == clock(checklist, left, cost)

  plus(plus(checklist.trip.departure, cost), checklist.base_total() - base_cost_of(checklist, left))
}

// Whether some of these errands can't all be done before their places have shut for good, even with
// no travel.
internal fn is_too_late(checklist: Checklist, left: ErrandSet, time: Cost) -> Bool {
  claim never panics except [plus]
  claim if result { has_missed(checklist, left, time) }

  for errand, closing in checklist.closings {
    if left.has(errand)
        and closing is some(limit)
        and time > limit - base_cost_of(checklist, due_by(checklist, left, limit)) {
      return true
    }
  }

  false
}

// Those of the errands whose places all shut for good by this time.
fn due_by(checklist: Checklist, left: ErrandSet, limit: u32) -> ErrandSet {
  claim every errand: Errand {
    result.has(errand) == (left.has(errand) and shuts_by(checklist, errand, limit))
  }

  var due = ErrandSet.empty()
  for errand, closing in checklist.closings {
    invariant every other: Errand {
      due.has(other) == (other < errand and left.has(other) and shuts_by(checklist, other, limit))
    }

    if left.has(errand) and closing is some(time) and time <= limit { due = due.adding(errand) }
  }

  due
}

// The least that the services for these errands can cost.
fn base_cost_of(checklist: Checklist, errands: ErrandSet) -> Cost {
  claim never panics except [plus]
  claim result == base_of(checklist, errands)

  var total: Cost = 0
  for errand, base_cost in checklist.base_costs {
    if errands.has(errand) { total = plus(total, base_cost) }
  }

  total
}

// The claims are written in these terms, which are never compiled.

pub spec fn shuts_by(checklist: Checklist, errand: Errand, limit: Int) -> Bool {
  errand < checklist.errand_count and checklist.closings[errand] is some(time) and time <= limit
}

pub spec fn base_if_in(checklist: Checklist, errands: ErrandSet, errand: Int) -> Int {
  if 0 <= errand < checklist.errand_count and errands.has(errand) {
    Int(checklist.base_costs[errand])
  } else {
    0
  }
}

pub spec fn base_of(checklist: Checklist, errands: ErrandSet) -> Int {
  opaque
  range_list(0, checklist.errand_count).sum(errand => base_if_in(checklist, errands, errand))
}

pub spec fn clock(checklist: Checklist, left: ErrandSet, cost: Int) -> Int {
  checklist.trip.departure + cost + checklist.base_costs.sum() - base_of(checklist, left)
}

// Whether some of the errands that are left would take until after all of their places have shut.
pub spec fn has_missed(checklist: Checklist, left: ErrandSet, time: Int) -> Bool {
  opaque
  any due: ErrandSet {
    left.has_all(due) and not due.is_empty() and every errand: Errand {
      if due.has(errand) {
        shuts_by(checklist, errand, time + base_of(checklist, due) - 1)
      }
    }
  }
}
