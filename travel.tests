import ./test/shared/builders { one_way }

test "there's a way by a node only if the start leads to it and it leads to the end" {
  // The way is 0, 1, 2, and 3 is a side street. 4 has no way out, 5 no way in, and 6 has neither.
  pairs = [(0, 1), (1, 2), (1, 3), (3, 1), (1, 4), (5, 1)]
  town = Town.new(7, one_way(pairs), [])
  there = Travel.new(town, Trip { start: 0, end: 2, errands: ["cash"] })
  expect List.filled_by(7, node => there.by_way_of(node)) == [2, 2, 2, 4, none, none, none]
  back = Travel.new(town, Trip { start: 2, end: 0, errands: ["cash"] })
  expect List.filled_by(7, node => back.by_way_of(node)).all(cost => cost is none)
}
