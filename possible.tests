import random
import ./town { Road, Service }
import ./trip { Before, Trip }
import ./test/shared/builders { forks, kinds, with_a_fork }

fn tries(town: Town, trip: Trip, effort: Effort) -> Bool {
  is_ruled_out(town, Checklist.new(town, trip), Travel.new(town, trip), effort)
}

test "a trip is ruled out just when the search finds no route" (seed: Int) {
  var rng = random.new(seed)
  roads = List.filled_by(25, _ => {
    from = rng.below(9)
    Road { from, to: rng.between(from + 1, 9), cost: 1, is_one_way: rng.chance(0.9) }
  })

  errands: List<Text> = ["a", "b", "c", "d"]
  services =
    List.filled_by(12, number => Service { node: rng.below(10), kind: errands[number % 4] })
  order = errands.flat_map(first => {
    errands.filter(then => first < then and rng.chance(0.2)).map(then => Before { first, then })
  })

  town = Town.new(10, roads, services)
  trip = Trip { start: 0, end: 9, errands, order }
  has_a_route = search.searched(town, trip) is not none
  expect tries(town, trip, :full) != has_a_route
  if has_a_route { expect not tries(town, trip, :quick) }
}

test "errands that can be done in any order aren't tried in every order" {
  // 62 shops are off one square. From there, one way to the end passes x and the other passes y.
  shops = List.filled_by(62, node => Service { node, kind: "errand {node}" })
  roads = List.filled_by(62, to => Road { from: 62, to, cost: 1 })
  town = with_a_fork(Town.new(63, roads, shops), 62)
  trip = Trip { start: 62, end: 65, errands: town.services.map(service => service.kind) }
  expect tries(town, trip, :quick)
}

test "a quick try gives up on a puzzle that a full one solves" {
  town = forks(10)
  trip = Trip { start: 0, end: 30, errands: kinds(20) }
  expect not tries(town, trip, :quick) and tries(town, trip, :full)
}
