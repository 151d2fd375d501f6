import random
import ./town { Road, Service }
import ./trip { Before, Trip }

fn tries(town: Town, trip: Trip, effort: Effort) -> Bool {
  is_ruled_out(town, Checklist.new(town, trip), Travel.new(town, trip), effort)
}

fn one_way(from: Int, to: Int) -> Road { Road { from, to, cost: 1, is_one_way: true } }

test "a trip is ruled out just when the search finds no route" (seed: Int) {
  var rng = random.new(seed)
  roads = List.filled_by(25, _ => {
    from = rng.below(9)
    Road { ..one_way(from, rng.between(from + 1, 9)), is_one_way: rng.chance(0.9) }
  })

  errands: List<Text> = ["a", "b", "c", "d"]
  services =
    List.filled_by(12, number => Service { node: rng.below(10), kind: errands[number % 4] })
  order = errands.flat_map(first => {
    errands.filter(then => first < then and rng.chance(0.2)).map(then => Before { first, then })
  })

  town = Town.new(10, roads, services)
  trip = Trip { start: 0, end: 9, errands, order }
  has_a_route = search.searched(town, trip) is not none
  expect tries(town, trip, :full) != has_a_route
  if has_a_route { expect not tries(town, trip, :quick) }
}

test "errands that can be done in any order aren't tried in every order" {
  // 62 shops are off one square. From there, one way to the end passes x and the other passes y.
  shops = List.filled_by(62, node => Service { node, kind: "errand {node}" })
  roads = List.filled_by(62, to => Road { from: 62, to, cost: 1 })
    + [one_way(62, 63), one_way(62, 64), one_way(63, 65), one_way(64, 65)]

  services = shops + [Service { node: 63, kind: "x" }, Service { node: 64, kind: "y" }]
  trip = Trip { start: 62, end: 65, errands: services.map(service => service.kind) }
  expect tries(Town.new(66, roads, services), trip, :quick)
}

test "a quick try gives up on a puzzle that a full one solves" {
  // The road forks 9 times, and each branch has an errand. A mall then has all but the last two,
  // which are on the branches of one more fork.
  var roads = List<Road>(), services = List<Service>()
  for fork in 0..10 {
    for node in [3 * fork + 1, 3 * fork + 2] {
      roads += [one_way(3 * fork, node), one_way(node, 3 * fork + 3)]
      services.push(Service { node, kind: "errand {node}" })
    }
  }

  errands = services.map(service => service.kind)
  mall = errands[..18].map(kind => Service { node: 27, kind })
  town = Town.new(31, roads, services + mall)
  trip = Trip { start: 0, end: 30, errands }
  expect not tries(town, trip, :quick) and tries(town, trip, :full)
}
