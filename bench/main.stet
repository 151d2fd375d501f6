// Times trips across a grid of streets, each of which costs from 50 to 149.
//
//     bench SIDE PLACES ERRANDS
//
// The grid has SIDE × SIDE nodes and PLACES places of each kind, whose services cost under 100.

import errands { Road, Service, Town, Trip }
import random
import ../test/shared/builders { grid, one_by_one }

fn random_town(side: Size, kinds: [Text], places: Size) -> Town {
  var rng = random.new(1), services = List<Service>()
  node_count = side * side
  roads = grid(side).map(road => Road { ..road, cost: u32(50 + rng.below(100)) })
  for kind in kinds {
    for _ in 0..places {
      services.push(Service { node: rng.below(node_count), kind, cost: u32(rng.below(100)) })
    }
  }

  Town.new(node_count, roads, services)
}

fn time_trip(name: Str, town: Town, trip: Trip) {
  start = Clock.monotonic()
  route = errands.cheapest_route(town, trip)
  Console.print("{name}: costs {route.cost}, found in {(Clock.monotonic() - start).ms()} ms")
}

fn main() -> u8 {
  [some(side), some(places), some(count)] = Env.args().map(arg => Size.of(try arg.to_int())) else {
    Log.line("usage: bench SIDE PLACES ERRANDS")
    return 2
  }

  kinds = List.filled_by(count, number => "kind {number}")
  town = random_town(side, kinds, places)
  across = Trip { start: 0, end: side * side - 1, errands: kinds }
  middle = side / 2 * side + side / 2
  time_trip("corner to corner", town, across)
  time_trip("round trip", town, Trip { ..across, start: middle, end: middle })
  time_trip("in a fixed order", town, Trip { ..across, order: one_by_one(kinds) })
  0
}
