import ./town { Road }

test "each node gets the cost of its cheapest target, which may not be the nearest" {
  roads = [
    Road { from: 0, to: 1, cost: 1 },
    Road { from: 1, to: 2, cost: 5 },
    Road { from: 2, to: 3, cost: 1, is_one_way: true },
    Road { from: 4, to: 0, cost: 2, is_one_way: true },
  ]

  town = Town.new(5, roads, [])
  targets = [Target { node: 0, cost: 10 }, Target { node: 2, cost: 0 }]
  expect costs_to(town, targets) == [6, 5, 0, none, 8]
  expect costs_to(town, []).all(cost => cost is none)
}
