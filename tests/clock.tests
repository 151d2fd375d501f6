// Tests trips that have a departure time, a deadline or places with hours.

import ../errands { Before, Period, Road, Route, Service, Town, Trip, cheapest_route }
import ../test/shared/builders { mall, mall_town, one_way, periods, with_a_fork, with_more }

fn village(
  pharmacy_hours: List<Period>? = none,
  more: List<Service> = [],
  cash_hours: List<Period>? = none,
  mail_hours: List<Period>? = none,
) -> Town {
  roads = [
    Road { from: 0, to: 1, cost: 4 },
    Road { from: 1, to: 2, cost: 6 },
    Road { from: 1, to: 3, cost: 2 },
  ]

  services = [
    Service { node: 1, kind: "pharmacy", cost: 3, hours: pharmacy_hours },
    Service { node: 3, kind: "cash", cost: 1, hours: cash_hours },
    Service { node: 2, kind: "mail", hours: mail_hours },
  ]

  Town.new(4, roads, services + more)
}

fn village_trip() -> Trip {
  Trip { start: 0, end: 2, errands: ["cash", "pharmacy", "mail"], departure: 100 }
}

fn timetable(route: Route) -> Text {
  route.stops.map(stop => "{stop.errand} at {stop.begins}").join(", ")
}

test "a route tells when it sets out, when each stop begins, and when it ends" {
  route = cheapest_route(village(), village_trip())
  expect route.sets_out == 100
  expect timetable(route) == "pharmacy at 104, cash at 109, mail at 118"
  expect route.cost == 18 and route.direct_cost == 10 and route.ends == 118
}

test "a trip leaves at 0 unless it says otherwise" {
  expect cheapest_route(village(), Trip { start: 0, end: 2 }).ends == 10
}

test "a route can end after the latest time that a trip can give" {
  trip = Trip { ..village_trip(), departure: u32.max_value() }
  expect cheapest_route(village(), trip).ends == Int(u32.max_value()) + 18
}

fn answer(town: Town, trip: Trip) -> Text {
  route = cheapest_route(town, trip) catch failure { return "{failure}" }
  "{route.cost}"
}

fn answer_by(deadline: u32) -> Text { answer(village(), Trip { ..village_trip(), deadline }) }

test answer_by {
  118 => "18"
  117 => "there's no time to do cash and pharmacy on one trip"
  113 => "there's no time for cash"
  112 => "there's no time for cash or pharmacy"
  110 => "there's no time for cash or pharmacy"
  109 => "even with no errands, the trip would end at 110"
  50  => "even with no errands, the trip would end at 110"
}

test "a program can read the time or the errands from a refusal" {
  trip = village_trip()
  expect cheapest_route(village(), Trip { ..trip, deadline: 109 }) fails :missed_deadline(110)
  expect cheapest_route(village(), Trip { ..trip, deadline: 113 }) fails :no_time_for_any(["cash"])
  expect cheapest_route(village(), Trip { ..trip, deadline: 117 }) fails :no_time_for_all([
    "cash", "pharmacy",
  ])
}

test "a trip that takes no time meets a deadline at its departure, but not one before" {
  trip = Trip { start: 2, end: 2, errands: ["mail"], departure: 7, deadline: 7 }
  expect cheapest_route(village(), trip).ends == 7
  expect cheapest_route(village(), Trip { ..trip, deadline: 6 }) fails :missed_deadline(7)
}

test "errands that conflict are named before a deadline that's missed" {
  services = [Service { node: 0, kind: "pharmacy" }, Service { node: 1, kind: "cash" }]
  town = Town.new(2, one_way([(0, 1)], 5), services)
  order = [Before { first: "cash", then: "pharmacy" }]
  trip = Trip { start: 0, end: 1, errands: ["cash", "pharmacy"], order, deadline: 4 }
  expect cheapest_route(town, trip) fails :conflicting_errands(["cash", "pharmacy"])
  expect cheapest_route(town, Trip { ..trip, start: 1, end: 0 }) fails :unreachable_end
}

fn waits(route: Route) -> List<Int> { route.stops.map(stop => stop.wait) }

test "a stop can finish just as its place closes, and no later" {
  route = cheapest_route(village(periods([(90, 107)])), village_trip())
  expect timetable(route) == "pharmacy at 104, cash at 109, mail at 118"
  expect waits(route) == [0, 0, 0] and route.cost == 18 and route.ends == 118
  expect answer(village(periods([(90, 106)])), village_trip()) == "there's no time for pharmacy"
  expect answer(village(periods([])), village_trip()) == "there's no time for pharmacy"
}

test "a condition can make an errand miss its hours" {
  trip = Trip { ..village_trip(), order: [Before { first: "cash", then: "pharmacy" }] }
  expect answer(village(periods([(90, 107)])), trip)
    == "there's no time to do cash and pharmacy on one trip"
}

test "a wait counts in the cost, and in what its errand adds" {
  route = cheapest_route(village(periods([(90, 106), (120, 200)])), village_trip())
  expect timetable(route) == "cash at 106, pharmacy at 120, mail at 129"
  expect waits(route) == [0, 11, 0] and route.stops.map(stop => stop.added()) == [5, 14, 0]
  expect route.cost == 29 and route.direct_cost == 10 and route.ends == 129
}

test "a dearer place is used if that saves a longer wait" {
  dearer = Service { node: 3, kind: "pharmacy", cost: 9 }
  route = cheapest_route(village(periods([(90, 106), (120, 200)]), [dearer]), village_trip())
  expect route.stops.any(stop => stop.service == 3)
    and route.cost == 24
    and waits(route) == [0, 0, 0]
}

test "a stop has to fit inside one period" {
  route = cheapest_route(village(periods([(104, 106), (107, 109), (111, 114)])), village_trip())
  expect timetable(route) == "cash at 106, pharmacy at 111, mail at 120"
}

test "only a free service fits in a period that opens and closes at the same time" {
  route = cheapest_route(village(mail_hours: periods([(125, 125)])), village_trip())
  expect route.stops.any(stop => stop.errand == "mail" and stop.begins == 125) and route.ends == 125
  expect answer(village(periods([(104, 104)])), village_trip()) == "there's no time for pharmacy"
}

test "an errand that could be done at once is put off for one that's about to close" {
  services = [
    Service { node: 0, kind: "a", cost: 5 },
    Service { node: 0, kind: "b", cost: 5, hours: periods([(0, 5)]) },
    Service { node: 0, kind: "c", cost: 5, hours: periods([(12, 17)]) },
  ]

  town = Town.new(1, [], services)
  var trip = Trip { start: 0, end: 0, errands: ["a", "b", "c"] }
  route = cheapest_route(town, trip)
  expect timetable(route) == "b at 0, a at 5, c at 12" and waits(route) == [0, 0, 2]
  expect route.cost == 17
  trip.order = [Before { first: "a", then: "b" }]
  expect answer(town, trip) == "there's no time to do a and b on one trip"
}

test "an errand with no reachable place is named before any lack of time" {
  trip = Trip { ..village_trip(), errands: village_trip().errands + ["fuel"], deadline: 50 }
  expect answer(village(periods([])), trip) == "no reachable place offers fuel"
}

test "a village whose pharmacy's hours are out of order is refused" {
  muddled = each(periods([(107, 90)]), periods([(90, 106), (106, 200)]))
  var refusal = ""
  _ = village(muddled) catch failure { refusal = "{failure}" }
  expect refusal == "the hours of service 0 are out of order"
}

fn asking(trip: Trip) -> Trip { Trip { ..trip, waits_at_home: true } }

fn span(route: Route) -> Text { "{route.sets_out} to {route.ends} costs {route.cost}" }

fn late_village(cash_hours: List<Period>? = none) -> Town {
  village(periods([(120, 200)]), cash_hours: cash_hours)
}

test "a trip that asks spends its wait at home, which costs nothing" {
  usual = cheapest_route(late_village(), village_trip())
  expect span(usual) == "100 to 129 costs 29" and waits(usual) == [0, 11, 0]

  route = cheapest_route(late_village(), asking(village_trip()))
  expect span(route) == "111 to 129 costs 18" and waits(route) == [0, 0, 0]
  expect timetable(route) == "cash at 117, pharmacy at 120, mail at 129"
  expect route.stops.map(stop => stop.added()) == [5, 3, 0] and route.direct_cost == 10
}

test "several waits are all spent at home" {
  town = late_village(periods([(110, 200)]))
  expect waits(cheapest_route(town, village_trip())) == [4, 7, 0]
  expect cheapest_route(town, asking(village_trip()))
    == cheapest_route(late_village(), asking(village_trip()))
}

test "the waits of errands that have to be done in order are all spent at home" {
  town = late_village(periods([(130, 200)]))
  order = [Before { first: "pharmacy", then: "cash" }]
  trip = Trip { ..village_trip(), errands: ["cash", "pharmacy"], order }
  expect cheapest_route(town, trip).cost == 39

  route = cheapest_route(town, asking(trip))
  expect span(route) == "121 to 139 costs 18" and timetable(route) == "pharmacy at 125, cash at 130"
}

test "a route with no waits sets out at once, however long there is to spare" {
  trip = asking(Trip { ..village_trip(), deadline: 500 })
  expect span(cheapest_route(village(), trip)) == "100 to 118 costs 18"
  expect span(cheapest_route(village(), Trip { ..trip, errands: [] })) == "100 to 110 costs 10"
}

test "waiting at home makes no difference to a deadline" {
  trip = asking(village_trip())
  town = late_village()
  expect cheapest_route(town, Trip { ..trip, deadline: 129 }) == cheapest_route(town, trip)
  expect answer(town, Trip { ..trip, deadline: 128 }) == "there's no time for pharmacy"
  expect answer(town, Trip { ..trip, deadline: 109 })
    == "even with no errands, the trip would end at 110"
}

fn one_node(a_hours: List<Period>?, b_hours: List<Period>) -> Town {
  Town.new(
    1,
    [],
    [
      Service { node: 0, kind: "a", cost: 5, hours: a_hours },
      Service { node: 0, kind: "b", cost: 5, hours: b_hours },
      Service { node: 0, kind: "c", cost: 5, hours: periods([(40, 50)]) },
    ],
  )
}

fn one_node_trip() -> Trip {
  Trip { start: 0, end: 0, errands: ["a", "b", "c"], order: [Before { first: "a", then: "b" }] }
}

test "a trip with no departure time can wait at home, even for errands that are there" {
  town = one_node(none, periods([(12, 100)]))
  expect span(cheapest_route(town, one_node_trip())) == "0 to 45 costs 45"

  route = cheapest_route(town, asking(one_node_trip()))
  expect span(route) == "30 to 45 costs 15" and timetable(route) == "a at 30, b at 35, c at 40"
}

test "a wait stays on the route if spending it at home would find a place shut" {
  route = cheapest_route(late_village(periods([(90, 110)])), asking(village_trip()))
  expect span(route) == "103 to 129 costs 26" and waits(route) == [0, 8, 0]
  expect timetable(route) == "cash at 109, pharmacy at 120, mail at 129"
}

// Without asking, cash is at 106. Spending the whole wait at home would put it at 117.
fn setting_out(cash_periods: [(Int, Int)]) -> Int {
  cheapest_route(late_village(periods(cash_periods)), asking(village_trip())).sets_out
}

test setting_out {
  [(90, 107)]                         => 100
  [(90, 117)]                         => 110
  [(90, 118)]                         => 111
  [(90, 107), (117, 118)]             => 111
  [(90, 107), (118, 200)]             => 100
  [(90, 107), (110, 113), (118, 200)] => 106
  [(90, 108), (115, 115)]             => 101
}

test "a stop that's put off still begins as soon as it can" {
  // Here a has to begin by 3. That gets the traveler to b while it's shut, though it opens twice
  // more.
  town = one_node(periods([(0, 8)]), periods([(5, 10), (15, 20), (30, 35)]))
  route = cheapest_route(town, asking(one_node_trip()))
  expect span(route) == "3 to 45 costs 42" and timetable(route) == "a at 3, b at 15, c at 40"
  expect waits(route) == [0, 7, 20]
}

test "a traveler can wait at home until the latest time that a period can give" {
  last = u32.max_value()
  route = cheapest_route(village(periods([(last - 3, last)])), asking(village_trip()))
  expect route.ends == Int(last) + 6 and route.cost == 18 and route.sets_out == Int(last) - 12
}

fn mall_answer(kinds: List<Text>, closes: Int) -> Text {
  town = mall_town(kinds, periods([(0, closes)]))
  answer(town, Trip { start: 0, end: 0, errands: kinds + ["x", "y"] })
}

test "a mall's errands all have to be done before it shuts" {
  expect mall_answer(["a", "b", "c"], 30) == "70"
  expect mall_answer(["a", "b", "c"], 29) == "there's no time to do a and b and c on one trip"
}

// Adds a place with no hours, on a new node that has a road of this length to node 1.
fn with_a_shop(town: Town, kind: Str, cost: u32, distance: u32) -> Town {
  node = town.node_count
  with_more(town, 1, [Road { from: 1, to: node, cost: distance }], [Service { node, kind, cost }])
}

fn node_for(errand: Str, route: Route) -> Int? {
  route.stops.first_where(stop => stop.errand == errand)?.node
}

test "a far place that's open is used only if that ends sooner than waiting" {
  (distance, node, ends, sets_out) = each((5, 4, 128, 100), (6, 1, 129, 111))
  town = with_a_shop(late_village(), "pharmacy", 3, u32(distance))
  route = cheapest_route(town, village_trip())
  expect node_for("pharmacy", route) == node and route.ends == ends
  expect cheapest_route(town, asking(village_trip())).sets_out == sets_out
}

test "a deadline can be too soon both for waiting and for going further" {
  town = with_a_shop(late_village(), "pharmacy", 3, 6)
  expect answer(town, Trip { ..village_trip(), deadline: 128 })
    == "there's no time to do cash and pharmacy on one trip"
}

test "of two errands that open late, each either waits or goes further" {
  late = periods([(200, 300)])
  town = with_a_shop(village(late, cash_hours: late), "pharmacy", 3, 10)
  near = cheapest_route(with_a_shop(town, "cash", 1, 10), village_trip())
  expect node_for("pharmacy", near) == 4 and node_for("cash", near) == 5 and near.ends == 154

  far = cheapest_route(with_a_shop(town, "cash", 1, 50), village_trip())
  expect node_for("pharmacy", far) == 4 and node_for("cash", far) == 3 and far.ends == 209
  expect far.stops.any(stop => stop.errand == "cash" and stop.begins == 200)
}

test "a place that settles a conflict does so until the moment that it shuts" {
  town = with_a_fork(Town.new(1, [], mall(0, ["y"], 0, periods([(0, 500)]))), 0, 10)
  trip = Trip { start: 0, end: 3, errands: ["x", "y"], departure: 500 }
  route = cheapest_route(town, trip)
  expect node_for("y", route) == 0 and route.ends == 520
  expect answer(town, Trip { ..trip, departure: 501 })
    == "there's no time to do x and y on one trip"
}

test "a place that's never open counts as reachable, and an open one that's cut off doesn't" {
  shut = village(periods([]))
  services = shut.services + [Service { node: 4, kind: "pharmacy" }]
  expect answer(Town.new(5, shut.roads, services), village_trip()) == "there's no time for pharmacy"
  expect answer(Town.new(5, shut.roads, copy services[1..]), village_trip())
    == "no reachable place offers pharmacy"
}
