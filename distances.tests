import ./town { Road }

test "each node gets the cost of its cheapest target, which may not be the nearest" {
  roads = [
    Road { from: 0, to: 1, cost: 1 },
    Road { from: 1, to: 2, cost: 5 },
    Road { from: 2, to: 3, cost: 1, is_one_way: true },
    Road { from: 4, to: 0, cost: 2, is_one_way: true },
  ]

  town = Town.new(5, roads, [])
  targets = [Target { node: 0, cost: 10 }, Target { node: 2, cost: 0 }]
  expect costs_to(town, targets) == [6, 5, 0, none, 8]
  expect costs_to(town, []).all(cost => cost is none)
  expect costs_from(town, [Target { node: 0, cost: 0 }]) == [0, 1, 6, 7, none]
  expect costs_from(town, targets) == [6, 5, 0, 1, none]
}

test "the nearest node is settled first, or this town would take 2^32 steps" {
  // Each stretch has a dear road, and a free way round by a node of its own. The dear roads halve
  // in cost away from the target, so every choice of them has a different total.
  var roads = List<Road>()
  for stretch in 0..32 {
    (to, middle, from) = (2 * stretch, 2 * stretch + 1, 2 * stretch + 2)
    roads.push(Road { from, to, cost: u32(1) << (31 - stretch), is_one_way: true })
    roads.push(Road { from, to: middle, cost: 0, is_one_way: true })
    roads.push(Road { from: middle, to, cost: 0, is_one_way: true })
  }

  costs = costs_to(Town.new(65, roads, []), [Target { node: 0, cost: 0 }])
  expect costs.all(cost => cost == 0)
}
