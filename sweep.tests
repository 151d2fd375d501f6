import random
import ./search
import ./town { Road, Service }
import ./trip { Before, Trip }
import ./test/shared/builders { periods }

fn swept(town: Town, trip: Trip) -> Route? {
  plan_set_by_set(town, Checklist.new(town, trip), Travel.new(town, trip))
}

test "the errand that's left for the morning is the one that then ends soonest" {
  // There's only time for one errand before the shops shut, and the mail is nearer to the end.
  hours = periods([(0, 35), (100, 200)])
  roads = List.filled_by(3, from => Road { from, to: from + 1, cost: 10 })
  services =
    [(2, "mail"), (1, "cash")].map(((node, kind)) => Service { node, kind, cost: 10, hours })
  town = Town.new(4, roads, services)
  trip = Trip { start: 0, end: 3, errands: ["mail", "cash"] }
  route = swept(town, trip) else panic("there's time")
  expect route.stops.map(stop => "{stop.errand} at {stop.begins}") == ["cash at 10", "mail at 100"]
  expect route.nodes == [0, 1, 2, 3] and route.ends == 120
  expect swept(town, Trip { ..trip, deadline: 120 }) == route
  expect swept(town, Trip { ..trip, deadline: 119 }) is none
}

test "it ends when the search's route does, on any small town" (seed: Int) {
  var rng = random.new(seed)
  roads = List.filled_by(rng.between(8, 30), _ => Road {
    from: rng.below(8),
    to: rng.below(8),
    cost: u32(rng.below(5)),
    is_one_way: rng.chance(0.5),
  })

  kinds: List<Text> = ["a", "b", "c", "d"]
  services = List.filled_by(10, number => {
    times = List.filled_by(4, at => 12 * at + rng.below(12))
    hours = periods([(times[0], times[1]), (times[2], times[3])])
    Service {
      node: rng.below(8),
      kind: kinds[number % 4],
      cost: u32(rng.below(4)),
      hours: if rng.chance(0.8) { hours } else { none },
    }
  })

  errands = copy kinds[..rng.below(5)]
  order = errands.flat_map(first => {
    errands.filter(then => first > then and rng.chance(0.2)).map(then => Before { first, then })
  })

  town = Town.new(8, roads, services)
  trip = Trip {
    start: rng.below(8),
    end: rng.below(8),
    errands,
    order,
    departure: u32(rng.below(20)),
  }

  expect swept(town, trip)?.ends == search.searched(town, trip)?.ends
}
