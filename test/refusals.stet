// Plans trips in the city that have no route, and checks their reasons and how long they take.

import errands { Period, Road, Service, Town, Trip }
import ./shared/builders { kinds, mall, periods, with_a_fork, with_more }
import ./shared/cities {
  check_time, city, city_open, city_size, city_trip, nine_to_five, time, time_as_usual,
}

fn check_missing_errands(usual: Duration) {
  afternoon = city_trip(departure: 55_800)
  typo = Trip { ..afternoon, errands: afternoon.errands + ["florist"] }
  no_florist = "no reachable place offers florist"
  shops = city_open(_ => nine_to_five())
  check_time("a typo", shops, typo, no_florist, usual * 3)

  rare = shops.services[40..48].map(service => Service { ..service, hours: periods([(0, 86_400)]) })
  few_shops = Town.new(city_size, shops.roads, rare)
  early_typo = Trip { ..typo, departure: 0 }
  check_time("a typo among rare places", few_shops, early_typo, no_florist, usual * 3)

  no_k7 = city_open(i => if i % 8 == 7 { List<Period>() } else { nine_to_five() })
  check_time("never open", no_k7, afternoon, "there's no time for k7", usual * 10)
  check_time("and a typo", no_k7, typo, no_florist, usual * 3)
}

fn check_deadlines(usual: Duration) {
  all_eight = "there's no time to do {kinds(8).join(" and ")} on one trip"
  check_time("a deadline", city(), Trip { ..city_trip(), deadline: 8275 }, all_eight, usual * 10)

  five = Trip { ..city_trip(departure: 57_600), errands: kinds(5), deadline: 120_480 }
  all_five = "there's no time to do k0 and k1 and k2 and k3 and k4 on one trip"
  _ = time("one the next morning", city_open(_ => nine_to_five()), five, all_five)
}

fn check_conflicts(usual: Duration) {
  // One way out of the city passes x, and the other passes y.
  forked = with_a_fork(city(), city_trip().end, 10)
  trip = Trip { ..city_trip(), end: city_size + 2, errands: kinds(6) + ["x", "y"] }
  conflict = "no one route can do x and y in a permitted order"

  // Refusing this took about 24 times as long as the city trip, before errands were named.
  check_time("a conflict", forked, trip, conflict, usual * 48)

  roads = List.filled_by(6, i => Road { from: 0, to: 90_003 + i, cost: u32(10_000 * 3.pow(i)) })
  far = with_more(forked, 6, roads, roads.flat_map(road => mall(road.to, ["k0"], 600)))
  later = Trip { ..trip, departure: 1000 }
  refusing = time("with far places", far, later, conflict)

  shut = with_more(far, 0, [], mall(trip.start, ["y"], 0, periods([(0, 500)])))
  no_time = "there's no time to do x and y on one trip"
  check_time("and a shut one", shut, later, no_time, max(refusing * 3, usual * 10))
}

fn main() {
  usual = time_as_usual(city())
  check_missing_errands(usual)
  check_deadlines(usual)
  check_conflicts(usual)
}
