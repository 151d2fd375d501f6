// Times city trips that every shop's closing cuts in two, against the same trip with no hours.

import errands { Town, Trip }
import ./shared/cities {
  check_time, city_open, city_with, daily, kinds, nine_to_five, period, time,
}

fn check_end(name: Str, town: Town, trip: Trip, ends: Int, usual: Duration) {
  check_time(name, town, trip, "{ends - trip.departure}", usual * 30)
}

fn main() {
  trip = Trip { start: 30_100, end: 45_150, errands: kinds(8) }
  usual = time("the city trip", city_with(0, [], []), trip, "8276")

  shops = city_open(_ => nine_to_five())
  check_end("at 15:00", shops, Trip { ..trip, departure: 54_000 }, 119_603, usual)
  check_end("at 15:30", shops, Trip { ..trip, departure: 55_800 }, 121_280, usual)
  check_end("at 16:00", shops, Trip { ..trip, departure: 57_600 }, 123_209, usual)

  lunch = city_open(_ => daily(period(32_400, 45_000) + period(50_400, 64_800)))
  check_end("a lunch break", lunch, Trip { ..trip, departure: 39_600 }, 52_880, usual)

  twice = city_open(_ => period(0, 5000) + period(20_000, 30_000))
  check_end("a long break", twice, trip, 22_480, usual)
}
