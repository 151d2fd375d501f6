import ./test/shared/builders { periods }

fn corner() -> Town {
  Town.new(2, [], ["mail", "cash", "bread", "cash"].map(kind => Service { node: 0, kind }))
}

test "each service is matched with the errand of its kind" {
  list = Checklist.new(corner(), Trip { start: 0, end: 0, errands: ["cash", "mail"] })
  expect list.errand_of == [1, 0, none, 0]
}

test "the start and the end have to be nodes" {
  node = each(-1, 2, Int.min_value(), Int.max_value())
  expect Checklist.new(corner(), Trip { start: node, end: 0 }) fails :no_such_node(node)
  expect Checklist.new(corner(), Trip { start: 0, end: node }) fails :no_such_node(node)
}

test "an errand can't be listed twice" {
  trip = Trip { start: 0, end: 1, errands: ["cash", "mail", "cash"] }
  expect Checklist.new(corner(), trip) fails :repeated_errand("cash")
}

test "a trip can have 64 errands, and no more" {
  var trip = Trip { start: 0, end: 1, errands: List.filled_by(64, number => "errand {number}") }
  expect Checklist.new(corner(), trip).errand_count == 64
  trip.errands.push("one more")
  expect Checklist.new(corner(), trip) fails :too_many_errands
}

// The horizon for a trip that leaves at 10, when one of its two places has these hours.
fn horizon_with(times: [(Int, Int)]) -> Cost? {
  hours = periods(times)
  services = [Service { node: 0, kind: "a", hours }, Service { node: 0, kind: "a" }]
  town = Town.new(1, [], services)
  list = Checklist.new(town, Trip { start: 0, end: 0, errands: ["a"], departure: 10 })
  list.with_hours_ignored(town).horizon
}

test horizon_with {
  [(10, 30)]          => 21
  [(0, 10), (11, 30)] => 1
  [(0, 9), (10, 30)]  => 21
  [(11, 30)]          => 0
  [(0, 9)]            => 0
}
