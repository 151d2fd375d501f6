import ./town { Road }

test "a node is passable only if the start leads to it and it leads to the end" {
  // The way is 0, 1, 2, and 3 is a side street. 4 has no way out, 5 no way in, and 6 has neither.
  pairs = [(0, 1), (1, 2), (1, 3), (3, 1), (1, 4), (5, 1)]
  town = Town.new(7, pairs.map(((from, to)) => Road { from, to, cost: 1, is_one_way: true }), [])
  passable = passable_nodes(town, Trip { start: 0, end: 2 })
  expect passable == [true, true, true, true, false, false, false]
  expect not passable_nodes(town, Trip { start: 2, end: 0 }).has(true)
}
