// Tests trips that have a departure time, a deadline or places with hours.

import ../errands { Road, Route, Service, Town, Trip, cheapest_route }

fn village() -> Town {
  roads = [
    Road { from: 0, to: 1, cost: 4 },
    Road { from: 1, to: 2, cost: 6 },
    Road { from: 1, to: 3, cost: 2 },
  ]

  services = [
    Service { node: 1, kind: "pharmacy", cost: 3 },
    Service { node: 3, kind: "cash", cost: 1 },
    Service { node: 2, kind: "mail" },
  ]

  Town.new(4, roads, services)
}

fn village_trip() -> Trip {
  Trip { start: 0, end: 2, errands: ["cash", "pharmacy", "mail"], departure: 100 }
}

fn timetable(route: Route) -> Text {
  route.stops.map(stop => "{stop.errand} at {stop.begins}").join(", ")
}

test "a route tells when each stop begins, and when it ends" {
  route = cheapest_route(village(), village_trip())
  expect timetable(route) == "pharmacy at 104, cash at 109, mail at 118"
  expect route.cost == 18 and route.direct_cost == 10 and route.ends == 118
}

test "a trip leaves at 0 unless it says otherwise" {
  expect cheapest_route(village(), Trip { start: 0, end: 2 }).ends == 10
}

test "a route can end after the latest time that a trip can give" {
  trip = Trip { ..village_trip(), departure: u32.max_value() }
  expect cheapest_route(village(), trip).ends == Int(u32.max_value()) + 18
}
