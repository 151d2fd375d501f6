// Times the city's trips with ordinary opening hours, against the same trip with none.

import errands { Period, Service, Town, Trip }
import ./shared/cities { check_time, city_open, city_with, kinds, period, time }

// The same hours on each of seven days, in seconds.
fn daily(hours: [Period]) -> List<Period> {
  List.filled_by(7, day => u32(86_400 * day)).flat_map(midnight => {
    hours.map(open => Period { opens: midnight + open.opens, closes: midnight + open.closes })
  })
}

fn nine_to_five() -> List<Period> { daily(period(32_400, 61_200)) }

fn check_missing_errands(trip: Trip, usual: Duration) {
  typo = Trip { ..trip, errands: trip.errands + ["florist"] }
  no_florist = "no reachable place offers florist"
  shops = city_open(_ => nine_to_five())
  check_time("a typo", shops, Trip { ..typo, departure: 55_800 }, no_florist, usual * 3)

  rare = shops.services[40..48].map(service => Service { ..service, hours: period(0, 86_400) })
  few_shops = Town.new(shops.node_count, shops.roads, rare)
  check_time("a typo among rare places", few_shops, typo, no_florist, usual * 3)

  no_k7 = city_open(i => if i % 8 == 7 { List<Period>() } else { nine_to_five() })
  afternoon = Trip { ..trip, departure: 55_800 }
  check_time("never open", no_k7, afternoon, "there's no time for k7", usual * 10)
  check_time("and a typo", no_k7, Trip { ..typo, departure: 55_800 }, no_florist, usual * 3)
}

fn main() {
  trip = Trip { start: 30_100, end: 45_150, errands: kinds(8) }
  usual = time("the city trip", city_with(0, [], []), trip, "8276")
  check_missing_errands(trip, usual)
}
