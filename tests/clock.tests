// Tests trips that have a departure time, a deadline or places with hours.

import ../errands { Before, Road, Route, Service, Town, Trip, cheapest_route }

fn village() -> Town {
  roads = [
    Road { from: 0, to: 1, cost: 4 },
    Road { from: 1, to: 2, cost: 6 },
    Road { from: 1, to: 3, cost: 2 },
  ]

  services = [
    Service { node: 1, kind: "pharmacy", cost: 3 },
    Service { node: 3, kind: "cash", cost: 1 },
    Service { node: 2, kind: "mail" },
  ]

  Town.new(4, roads, services)
}

fn village_trip() -> Trip {
  Trip { start: 0, end: 2, errands: ["cash", "pharmacy", "mail"], departure: 100 }
}

fn timetable(route: Route) -> Text {
  route.stops.map(stop => "{stop.errand} at {stop.begins}").join(", ")
}

test "a route tells when each stop begins, and when it ends" {
  route = cheapest_route(village(), village_trip())
  expect timetable(route) == "pharmacy at 104, cash at 109, mail at 118"
  expect route.cost == 18 and route.direct_cost == 10 and route.ends == 118
}

test "a trip leaves at 0 unless it says otherwise" {
  expect cheapest_route(village(), Trip { start: 0, end: 2 }).ends == 10
}

test "a route can end after the latest time that a trip can give" {
  trip = Trip { ..village_trip(), departure: u32.max_value() }
  expect cheapest_route(village(), trip).ends == Int(u32.max_value()) + 18
}

fn answer(town: Town, trip: Trip) -> Text {
  route = cheapest_route(town, trip) catch failure { return "{failure}" }
  "{route.cost}"
}

fn answer_by(deadline: u32) -> Text { answer(village(), Trip { ..village_trip(), deadline }) }

test answer_by {
  118 => "18"
  117 => "there's no time to do cash and pharmacy on one trip"
  113 => "there's no time for cash"
  112 => "there's no time for cash or pharmacy"
  110 => "there's no time for cash or pharmacy"
  109 => "even with no errands, the trip would end at 110"
  50  => "even with no errands, the trip would end at 110"
}

test "a program can read the time or the errands from a refusal" {
  trip = village_trip()
  expect cheapest_route(village(), Trip { ..trip, deadline: 109 }) fails :missed_deadline(110)
  expect cheapest_route(village(), Trip { ..trip, deadline: 113 }) fails :no_time_for_any(["cash"])
  expect cheapest_route(village(), Trip { ..trip, deadline: 117 }) fails :no_time_for_all([
    "cash", "pharmacy",
  ])
}

test "a trip that takes no time meets a deadline at its departure, but not one before" {
  trip = Trip { start: 2, end: 2, errands: ["mail"], departure: 7, deadline: 7 }
  expect cheapest_route(village(), trip).ends == 7
  expect cheapest_route(village(), Trip { ..trip, deadline: 6 }) fails :missed_deadline(7)
}

test "errands that conflict are named before a deadline that's missed" {
  services = [Service { node: 0, kind: "pharmacy" }, Service { node: 1, kind: "cash" }]
  town = Town.new(2, [Road { from: 0, to: 1, cost: 5, is_one_way: true }], services)
  order = [Before { first: "cash", then: "pharmacy" }]
  trip = Trip { start: 0, end: 1, errands: ["cash", "pharmacy"], order, deadline: 4 }
  expect cheapest_route(town, trip) fails :conflicting_errands(["cash", "pharmacy"])
  expect cheapest_route(town, Trip { ..trip, start: 1, end: 0 }) fails :unreachable_end
}
