// What a traveler asks for, and why there may be no route.

import ./errand_set { max_errands }

// Each errand is a kind of service, spelled as the town spells it. For a round trip, make `end` the
// same as `start`.
pub data Trip { start: Int, end: Int, errands: List<Text> = [], order: List<Before> = [] }

// One errand has to be done before another, though other errands may come between them.
pub data Before { first: Text, then: Text }

pub type TripError =
  // The start or the end isn't a node of the town.
  | no_such_node(Int)
  | too_many_errands
  | repeated_errand(Text)
  // A condition names something that isn't one of the trip's errands.
  | unknown_errand(Text)
  // Each of these errands has to come before the next, and the last before the first.
  | circular_order(List<Text>)
  | no_route

TripError is Shown {
  fn text(self) -> Text {
    match self {
      :no_such_node(node) => "the town has no node {node}"
      :too_many_errands => "a trip can have at most {max_errands} errands"
      :repeated_errand(kind) => "the errand \"{kind}\" is listed twice"
      :unknown_errand(kind) => "a condition names \"{kind}\", which isn't one of the errands"
      :circular_order(kinds) =>
        "the order goes in a circle: {(kinds + kinds.first_items(1)).join(" before ")}"
      :no_route => "no route does all of the errands in a permitted order"
    }
  }
}
