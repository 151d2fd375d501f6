import ./town { Road }
import ./test/shared/builders { periods }

// A round trip from node 0, where the cash opens at 50. The two at node 1 are always open.
fn best_cash(measure: Measure, deadline: u32?) -> Choice? {
  services = [
    Service { node: 0, kind: "cash", cost: 1, hours: periods([(50, 99)]) },
    Service { node: 1, kind: "cash", cost: 2 },
    Service { node: 1, kind: "cash", cost: 2 },
  ]

  town = Town.new(2, [Road { from: 0, to: 1, cost: 10 }], services)
  trip = Trip { start: 0, end: 0, errands: ["cash"], deadline }
  best_places(town, Checklist.new(town, trip), Travel.new(town, trip), measure)[0]
}

test best_cash {
  :ignoring_hours, none => Choice { service: 0, cost: 1 }
  :ignoring_hours, 0    => Choice { service: 0, cost: 1 }
  :heeding_hours, none  => Choice { service: 1, cost: 22 }
  :heeding_hours, 21    => none
  :with_a_wait, 51      => Choice { service: 0, cost: 51 }
  :with_a_wait, 50      => none
  :without_a_wait, none => Choice { service: 1, cost: 22 }
}
