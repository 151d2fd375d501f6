import ./town { Road, Service }
import ./errands { cheapest_route }
import ./test/shared/builders { kinds, periods, small_city }

test "time that was spent driving about is spent waiting instead" {
  roads = [
    Road { from: 0, to: 1, cost: 4 },
    Road { from: 0, to: 1, cost: 9 },
    Road { from: 1, to: 2, cost: 6 },
  ]

  services = [
    Service { node: 1, kind: "cash", cost: 1 },
    Service { node: 1, kind: "mail", cost: 2, hours: periods([(30, 40)]) },
  ]

  town = Town.new(3, roads, services)
  trip = Trip { start: 0, end: 2, errands: ["cash", "mail"] }
  checklist = Checklist.new(town, trip)
  travel = Travel.new(town, trip)
  steps: List<Step> = [:travel(1), :serve(0, 0), :travel(2), :travel(2), :serve(1, 1), :travel(2)]
  roundabout = route_of(town, checklist, travel.to_end, steps)
  route = straightened(town, checklist, travel, roundabout)
  expect route.roads == [0, 2] and route.ends == 38 and roundabout.ends == 38
  expect route.stops.map(stop => (stop.begins, stop.wait, stop.detour)) == [(4, 0, 0), (30, 25, 0)]
}

test "a search that's hurried past a long wait still gives a route with no driving about" {
  // In this town, the way that the search finds to one of the stops is a roundabout one.
  town = small_city(3574, kind => match kind {
    "k0" => periods([(20_000, 30_000)])
    "k1" => periods([(0, 205), (25_000, 30_000)])
    "k2" => periods([(228, 657)])
    else => none
  })

  route = cheapest_route(town, Trip { start: 42, end: 310, errands: kinds(5) })
  var position = 0
  for stop in route.stops {
    leg = route.roads[position..stop.position].sum(road => Int(town.roads[road].cost))
    expect leg == cheapest_route(town, Trip { start: route.nodes[position], end: stop.node }).cost
    position = stop.position
  }
}
