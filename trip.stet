// What a traveler asks for, and why there may be no route.

import ./distances { Cost }
import ./errand_set { Errand, max_errands }

// Each errand is a kind of service, spelled as the town spells it. For a round trip, make `end` the
// same as `start`.
pub data Trip {
  start: Int,
  end: Int,
  errands: List<Text> = [],
  order: List<Before> = [],

  // Times are in the same unit as costs. Reaching the end just at the deadline is in time.
  departure: u32 = 0,
  deadline: u32? = none,

  // Whether to set out later instead of waiting for places to open. The route is otherwise the
  // same.
  waits_at_home: Bool = false,
}

// One errand has to be done before another, though other errands may come between them.
pub data Before { first: Text, then: Text }

pub type TripError =
  // The start or the end isn't a node of the town.
  | no_such_node(Int)
  | too_many_errands
  | repeated_errand(Text)
  // A condition names something that isn't one of the trip's errands.
  | unknown_errand(Text)
  // Each of these errands has to come before the next, and the last before the first.
  | circular_order(List<Text>)
  // No roads lead from the start to the end, even with no errands.
  | unreachable_end
  // These errands have no place that can be reached from the start, and from which the end can be.
  | unreachable_errands(List<Text>)
  // One-way roads keep any route from doing all of these errands in a permitted order, though one
  // could do the rest if any of them were left out. They're in the order of the trip's list.
  | conflicting_errands(List<Text>)
  // Going straight there would end at this time, which is after the deadline.
  | missed_deadline(Int)
  // None of these errands can be done within its hours and the deadline, even alone.
  | no_time_for_any(List<Text>)
  // No route can do all of these errands in time, though one could do the rest if any of them were
  // left out. They're in the order of the trip's list.
  | no_time_for_all(List<Text>)

TripError is Shown {
  fn text(self) -> Text {
    match self {
      :no_such_node(node) => "the town has no node {node}"
      :too_many_errands => "a trip can have at most {max_errands} errands"
      :repeated_errand(kind) => "the errand \"{kind}\" is listed twice"
      :unknown_errand(kind) => "a condition names \"{kind}\", which isn't one of the errands"
      :circular_order(kinds) =>
        "the order goes in a circle: {(kinds + kinds.first_items(1)).join(" before ")}"
      :unreachable_end => "no roads lead from the start to the end"
      :unreachable_errands(kinds) => "no reachable place offers {kinds.join(" or ")}"
      :conflicting_errands(kinds) =>
        "no one route can do {kinds.join(" and ")} in a permitted order"
      :missed_deadline(ends) => "even with no errands, the trip would end at {ends}"
      :no_time_for_any(kinds) => "there's no time for {kinds.join(" or ")}"
      :no_time_for_all(kinds) => "there's no time to do {kinds.join(" and ")} on one trip"
    }
  }
}

// The position of this kind in the list of errands.
internal fn Trip.errand_for(self, kind: Text) -> Errand? {
  proved require @errands.size <= max_errands

  Errand(try @errands.find(kind))
}

// The least cost at which a route would miss the deadline.
internal fn Trip.late_cost(self) -> Cost? { max(Int(try @deadline) - @departure + 1, 0) }

// The trip with just these errands, and the conditions between them.
internal fn Trip.with_errands(self, take errands: List<Text>) -> Trip {
  order = @order.filter(rule => errands.has(rule.first) and errands.has(rule.then))
  Trip { ..self, errands, order }
}
