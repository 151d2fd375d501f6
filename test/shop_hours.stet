// Times the city's trips with ordinary opening hours, against the same trip with none.

import errands { Before, Period, Road, Service, Town, Trip }
import ./shared/cities {
  check_closing, check_time, city_open, city_with_a_fork, nine_to_five, time,
}
import ./shared/builders { kinds, mall_town, one_by_one, periods }

fn check_missing_errands(trip: Trip, usual: Duration) {
  typo = Trip { ..trip, errands: trip.errands + ["florist"] }
  no_florist = "no reachable place offers florist"
  shops = city_open(_ => nine_to_five())
  check_time("a typo", shops, Trip { ..typo, departure: 55_800 }, no_florist, usual * 3)

  rare = shops.services[40..48].map(service => Service { ..service, hours: periods([(0, 86_400)]) })
  few_shops = Town.new(shops.node_count, shops.roads, rare)
  check_time("a typo among rare places", few_shops, typo, no_florist, usual * 3)

  no_k7 = city_open(i => if i % 8 == 7 { List<Period>() } else { nine_to_five() })
  afternoon = Trip { ..trip, departure: 55_800 }
  check_time("never open", no_k7, afternoon, "there's no time for k7", usual * 10)
  check_time("and a typo", no_k7, Trip { ..typo, departure: 55_800 }, no_florist, usual * 3)
}

fn check_an_all_night_shop(trip: Trip, usual: Duration) {
  late = periods([(20_000, 30_000)])
  across_town = city_open(i => if i % 8 == 0 and i != 0 { late } else { none })
  check_time("an all-night shop", across_town, trip, "13905", usual * 10)

  city = city_open(i => if i % 8 == 0 { late } else { none })
  roads = city.roads + [Road { from: 0, to: 90_000, cost: 5000 }]
  services = city.services + [Service { node: 90_000, kind: "k0", cost: 600 }]
  check_time("one that's too far", Town.new(90_001, roads, services), trip, "21303", usual * 10)
}

fn check_a_shut_place(usual: Duration) {
  fork = city_with_a_fork()
  roads = fork.roads
    + List.filled_by(6, i => Road { from: 0, to: 90_003 + i, cost: u32(10_000 * 3.pow(i)) })
  services =
    fork.services + List.filled_by(6, i => Service { node: 90_003 + i, kind: "k0", cost: 600 })
  trip = Trip { start: 30_100, end: 90_002, errands: kinds(6) + ["x", "y"], departure: 1000 }
  conflict = "no one route can do x and y in a permitted order"
  refusing = time("a conflict", Town.new(90_009, roads, services), trip, conflict)

  town = Town.new(
    90_009,
    roads,
    services + [Service { node: 30_100, kind: "y", hours: periods([(0, 500)]) }],
  )
  no_time = "there's no time to do x and y on one trip"
  check_time("with a shut place", town, trip, no_time, max(refusing * 3, usual * 10))
}

fn check_hours_that_never_matter(trip: Trip, usual: Duration) {
  round_trip = Trip { start: 0, end: 0, errands: kinds(22) + ["x", "y"] }
  all_day = mall_town(kinds(22), periods([(0, 100_000)]))
  check_time("a mall", all_day, round_trip, "260", usual / 10)

  city = cities.city()
  shops = List.filled_by(800, i => Service { ..city.services[i], kind: "k{i % 64}" })
  in_order = Trip { ..trip, errands: kinds(64), order: one_by_one(kinds(64)) }
  planning = time("a fixed order", Town.new(city.node_count, city.roads, shops), in_order, "102790")

  open = shops.map(shop => Service { ..shop, hours: periods([(0, 1_000_000)]) })
  town = Town.new(city.node_count, city.roads, open)
  check_time("with long hours", town, in_order, "102790", planning * 3)
}

fn check_trips_that_end_the_next_day(trip: Trip) {
  shops = city_open(_ => nine_to_five())
  order = [Before { first: "k1", then: "k5" }, Before { first: "k2", then: "k7" }]
  _ = time("two conditions", shops, Trip { ..trip, order, departure: 55_800 }, "{121_615 - 55_800}")

  five = Trip { ..trip, errands: kinds(5), departure: 57_600 }
  _ = time("five errands", shops, five, "{120_481 - 57_600}")
  _ = time("just in time", shops, Trip { ..five, deadline: 120_481 }, "{120_481 - 57_600}")
  too_many = "there's no time to do k0 and k1 and k2 and k3 and k4 on one trip"
  _ = time("just too late", shops, Trip { ..five, deadline: 120_480 }, too_many)
}

fn main() {
  trip = Trip { start: 30_100, end: 45_150, errands: kinds(8) }
  usual = time("the city trip", cities.city(), trip, "8276")
  check_missing_errands(trip, usual)
  check_an_all_night_shop(trip, usual)
  check_a_shut_place(usual)
  check_hours_that_never_matter(trip, usual)
  check_trips_that_end_the_next_day(trip)

  // slow/closing_time.stet has more of these.
  check_closing("at 15:30", nine_to_five(), 55_800, 121_280)
}
