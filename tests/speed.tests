// Tests how much work a whole call does, which no claim limits and no route shows.

import sim
import ../errands { Road, Service, Town, Trip, cheapest_route }

// Time is simulated in a test, so this measures memory instead. The call asks for some for each
// table of distances that it works out, and for each state that it reaches.
fn work_of(town: Town, trip: Trip) -> Int {
  sim.bytes_allocated(() => {
    _ = cheapest_route(town, trip) catch _ {}
  })
}

fn kinds(count: Size) -> List<Text> { List.filled_by(count, number => "k{number}") }

fn mall(node: Int, errands: [Text], cost: u32) -> List<Service> {
  errands.map(kind => Service { node, kind, cost })
}

test "a cheaper mall that's too far away doesn't slow the errands at one that's here" {
  (count, distance) = each((12, 1000), (24, 1000), (64, 10_000))
  trip = Trip { start: 0, end: 0, errands: kinds(count) }
  roads = [Road { from: 0, to: 1, cost: u32(distance) }]
  here = mall(0, trip.errands, 10)
  town = Town.new(2, roads, here + mall(1, trip.errands, 9))
  expect work_of(town, trip) <= 3 * work_of(Town.new(2, roads, here), trip)
  expect cheapest_route(town, trip).cost == 10 * count
}
