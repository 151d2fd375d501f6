import ./town { Road, Service }
import ./test/shared/builders { periods }

test "time that was spent driving about is spent waiting instead" {
  roads = [
    Road { from: 0, to: 1, cost: 4 },
    Road { from: 0, to: 1, cost: 9 },
    Road { from: 1, to: 2, cost: 6 },
  ]

  services = [
    Service { node: 1, kind: "cash", cost: 1 },
    Service { node: 1, kind: "mail", cost: 2, hours: periods([(30, 40)]) },
  ]

  town = Town.new(3, roads, services)
  trip = Trip { start: 0, end: 2, errands: ["cash", "mail"] }
  checklist = Checklist.new(town, trip)
  travel = Travel.new(town, trip)
  steps: List<Step> = [:travel(1), :serve(0, 0), :travel(2), :travel(2), :serve(1, 1), :travel(2)]
  roundabout = route_of(town, checklist, travel.to_end, steps)
  route = straightened(town, checklist, travel, roundabout)
  expect route.roads == [0, 2] and route.ends == 38 and roundabout.ends == 38
  expect route.stops.map(stop => (stop.begins, stop.wait, stop.detour)) == [(4, 0, 0), (30, 25, 0)]
}
