// Plans trips in a city of 90,000 nodes, and compares how long they take in an optimized build.

import errands { Period, Road, Service, Town, Trip }
import ./shared/cities { Mistake, check_time, city_open, city_size, city_with_a_fork, time }
import ./shared/builders { kinds, periods, with_more }

fn city_with_a_free_mall(from: Int, distance: u32, hours: List<Period>? = none) -> Town {
  road = Road { from, to: city_size, cost: distance }
  with_more(cities.city(), 1, [road], kinds(8)
    .map(kind => Service { node: city_size, kind, hours }))
}

fn main() {
  city = cities.city()
  trip = Trip { start: 30_100, end: 45_150, errands: kinds(8) }
  _ = time("no errands", city, Trip { ..trip, errands: [] }, "1657")
  usual = time("the city trip", city, trip, "8276")
  check_time("a hopeless mall", city_with_a_free_mall(0, 10_000), trip, "8276", usual * 3)
  check_time("a further one", city_with_a_free_mall(0, 100_000), trip, "8276", usual * 3)
  _ = time("a mall nearby", city_with_a_free_mall(30_100, 100), trip, "1857")

  early_mall = city_with_a_free_mall(30_100, 100, periods([(0, 500)]))
  _ = time("a mall that's still open", early_mall, trip, "1857")
  check_time("one that has shut", early_mall, Trip { ..trip, departure: 1000 }, "8276", usual * 3)
  if errands.cheapest_route(early_mall, Trip { ..trip, departure: 1000 }).ends != 9276 {
    fail Mistake { what: "leaving at 1000 doesn't end at 9276" }
  }

  one_late = city_open(i => if i % 8 == 0 { periods([(20_000, 30_000)]) } else { none })
  check_time("one long wait", one_late, trip, "21303", usual * 10)
  waits = errands.cheapest_route(one_late, trip).stops.sum(stop => stop.wait)
  asking = Trip { ..trip, waits_at_home: true }
  check_time("spent at home", one_late, asking, "{21_303 - waits}", usual * 10)

  staggered = city_open(i => periods([(1000 * (i % 7), 1000 * (i % 7) + 1500)]))
  _ = time("short hours", staggered, Trip { ..trip, errands: kinds(5) }, "7722")

  too_many = "there's no time to do {kinds(8).join(" and ")} on one trip"
  check_time("a deadline", city, Trip { ..trip, deadline: 8275 }, too_many, usual * 10)

  // Refusing this took about 24 times as long as the city trip, before errands were named.
  forked = Trip { ..trip, end: 90_002, errands: kinds(6) + ["x", "y"] }
  refusal = "no one route can do x and y in a permitted order"
  check_time("a conflict", city_with_a_fork(), forked, refusal, usual * 48)
}
