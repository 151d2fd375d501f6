fn corner() -> Town {
  Town.new(2, [], ["mail", "cash", "bread", "cash"].map(kind => Service { node: 0, kind }))
}

test "each service is matched with the errand of its kind" {
  list = Checklist.new(corner(), Trip { start: 0, end: 0, errands: ["cash", "mail"] })
  expect list.errand_of == [1, 0, none, 0]
}

test "a service that the trip can't pass is matched with no errand" {
  list = Checklist.new(corner(), Trip { start: 0, end: 1, errands: ["cash", "mail"] })
  expect list.errand_of == [none, none, none, none]
}

test "the start and the end have to be nodes" {
  node = each(-1, 2, Int.min_value(), Int.max_value())
  expect Checklist.new(corner(), Trip { start: node, end: 0 }) fails :no_such_node(node)
  expect Checklist.new(corner(), Trip { start: 0, end: node }) fails :no_such_node(node)
}

test "an errand can't be listed twice" {
  trip = Trip { start: 0, end: 1, errands: ["cash", "mail", "cash"] }
  expect Checklist.new(corner(), trip) fails :repeated_errand("cash")
}

test "a trip can have 64 errands, and no more" {
  var trip = Trip { start: 0, end: 1, errands: List.filled_by(64, number => "errand {number}") }
  expect Checklist.new(corner(), trip).errand_count == 64
  trip.errands.push("one more")
  expect Checklist.new(corner(), trip) fails :too_many_errands
}

fn ordered(conditions: [(Str, Str)]) -> Checklist {
  order = conditions.map(((first, then)) => Before { first, then })
  Checklist.new(corner(), Trip { start: 0, end: 1, errands: ["a", "b", "c", "d"], order })
}

test "errands are put in an order that the conditions permit, even if one is repeated" {
  expect ordered([("d", "b"), ("b", "a"), ("d", "b"), ("c", "d")]).in_order == [2, 3, 1, 0]
}

test "a condition can only name the trip's errands" {
  expect ordered([("cash", "a")]) fails :unknown_errand("cash")
  expect ordered([("a", "A")]) fails :unknown_errand("A")
}

test "a circle of conditions is named, without the errands that only wait for it" {
  expect ordered([("c", "c")]) fails :circular_order(["c"])
  expect ordered([("b", "a"), ("b", "c"), ("c", "d"), ("d", "b")]) fails :circular_order([
    "b", "c", "d",
  ])
}

test "a circle is named even if one of its errands also waits for one that can be done" {
  expect ordered([("a", "b"), ("b", "c"), ("c", "b")]) fails :circular_order(["b", "c"])
}
