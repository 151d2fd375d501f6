// What a traveler asks for, and why there may be no route.

import ./errand_set { max_errands }

// Each errand is a kind of service, spelled as the town spells it. For a round trip, make `end` the
// same as `start`.
pub data Trip { start: Int, end: Int, errands: List<Text> = [] }

pub type TripError =
  // The start or the end isn't a node of the town.
  | no_such_node(Int)
  | too_many_errands
  | repeated_errand(Text)
  | no_route

TripError is Shown {
  fn text(self) -> Text {
    match self {
      :no_such_node(node) => "the town has no node {node}"
      :too_many_errands => "a trip can have at most {max_errands} errands"
      :repeated_errand(kind) => "the errand \"{kind}\" is listed twice"
      :no_route => "no route does all of the errands"
    }
  }
}
