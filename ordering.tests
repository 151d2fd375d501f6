fn ordered(conditions: [(Str, Str)]) -> List<Errand> {
  order = conditions.map(((first, then)) => Before { first, then })
  trip = Trip { start: 0, end: 1, errands: ["a", "b", "c", "d"], order }
  put_in_order(trip, prerequisites_of(trip))
}

test "errands are put in an order that the conditions permit, even if one is repeated" {
  expect ordered([("d", "b"), ("b", "a"), ("d", "b"), ("c", "d")]) == [2, 3, 1, 0]
}

test "a condition can only name the trip's errands" {
  expect ordered([("cash", "a")]) fails :unknown_errand("cash")
  expect ordered([("a", "A")]) fails :unknown_errand("A")
}

test "a circle of conditions is named, without the errands that only wait for it" {
  expect ordered([("c", "c")]) fails :circular_order(["c"])
  expect ordered([("b", "a"), ("b", "c"), ("c", "d"), ("d", "b")]) fails :circular_order([
    "b", "c", "d",
  ])
}

test "a circle is named even if one of its errands also waits for one that can be done" {
  expect ordered([("a", "b"), ("b", "c"), ("c", "b")]) fails :circular_order(["b", "c"])
}
