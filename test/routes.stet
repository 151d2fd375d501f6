// Plans trips in the city that have a route, and checks their costs and how long they take.

import errands { Before, Period, Road, Service, Town, Trip }
import ./shared/builders { kinds, mall, mall_town, one_by_one, periods, with_hours, with_more }
import ./shared/cities {
  Mistake, check_closing, check_time, city, city_open, city_size, city_trip, nine_to_five, time,
  time_as_usual,
}

fn city_with_a_free_mall(from: Int, distance: u32, hours: List<Period>? = none) -> Town {
  road = Road { from, to: city_size, cost: distance }
  with_more(city(), 1, [road], mall(city_size, kinds(8), 0, hours))
}

fn check_free_malls(usual: Duration) {
  trip = city_trip()
  check_time("a hopeless mall", city_with_a_free_mall(0, 10_000), trip, "8276", usual * 3)
  check_time("a further one", city_with_a_free_mall(0, 100_000), trip, "8276", usual * 3)
  _ = time("a mall nearby", city_with_a_free_mall(trip.start, 100), trip, "1857")

  early_mall = city_with_a_free_mall(trip.start, 100, periods([(0, 500)]))
  _ = time("a mall that's still open", early_mall, trip, "1857")
  check_time("one that has shut", early_mall, city_trip(departure: 1000), "8276", usual * 3)
  if errands.cheapest_route(early_mall, city_trip(departure: 1000)).ends != 9276 {
    fail Mistake { what: "leaving at 1000 doesn't end at 9276" }
  }
}

fn check_hours_that_never_matter(usual: Duration) {
  round_trip = Trip { start: 0, end: 0, errands: kinds(22) + ["x", "y"] }
  all_day = mall_town(kinds(22), periods([(0, 100_000)]))
  check_time("a mall", all_day, round_trip, "260", usual / 10)

  plain = city()
  shops = List.filled_by(800, i => Service { ..plain.services[i], kind: "k{i % 64}" })
  town = Town.new(city_size, plain.roads, shops)
  in_order = Trip { ..city_trip(), errands: kinds(64), order: one_by_one(kinds(64)) }
  planning = time("a fixed order", town, in_order, "102790")
  open = with_hours(town, _ => periods([(0, 1_000_000)]))
  check_time("with long hours", open, in_order, "102790", planning * 3)
}

fn check_a_late_opening(usual: Duration) {
  trip = city_trip()
  late = periods([(20_000, 30_000)])
  one_late = city_open(i => if i % 8 == 0 { late } else { none })
  check_time("one long wait", one_late, trip, "21303", usual * 10)
  waits = errands.cheapest_route(one_late, trip).stops.sum(stop => stop.wait)
  asking = Trip { ..trip, waits_at_home: true }
  check_time("spent at home", one_late, asking, "{21_303 - waits}", usual * 10)

  across_town = city_open(i => if i % 8 == 0 and i != 0 { late } else { none })
  check_time("an all-night shop", across_town, trip, "13905", usual * 10)

  road = Road { from: 0, to: city_size, cost: 5000 }
  too_far = with_more(one_late, 1, [road], mall(city_size, ["k0"], 600))
  check_time("one that's too far", too_far, trip, "21303", usual * 10)
}

fn check_closings() {
  staggered = city_open(i => periods([(1000 * (i % 7), 1000 * (i % 7) + 1500)]))
  _ = time("short hours", staggered, Trip { ..city_trip(), errands: kinds(5) }, "7722")

  shops = city_open(_ => nine_to_five())
  order = [Before { first: "k1", then: "k5" }, Before { first: "k2", then: "k7" }]
  ordered = Trip { ..city_trip(departure: 55_800), order }
  _ = time("two conditions", shops, ordered, "{121_615 - 55_800}")

  five = Trip { ..city_trip(departure: 57_600), errands: kinds(5) }
  _ = time("five errands", shops, five, "{120_481 - 57_600}")
  _ = time("just in time", shops, Trip { ..five, deadline: 120_481 }, "{120_481 - 57_600}")

  // slow/closing_time.stet has more of these.
  check_closing("at 15:30", nine_to_five(), 55_800, 121_280)
}

fn main() {
  _ = time("no errands", city(), Trip { ..city_trip(), errands: [] }, "1657")
  usual = time_as_usual(city())
  check_free_malls(usual)
  check_hours_that_never_matter(usual)
  check_a_late_opening(usual)
  check_closings()
}
