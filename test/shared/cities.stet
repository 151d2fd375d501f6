// A city of 90,000 nodes, with 100 places for each of eight kinds, and a way to time its trips.

import errands { Period, Road, Service, Town, Trip }
import ./builders { grid, kinds, periods, with_hours }

pub const city_size = 90_000

pub data Mistake { what: Text }

pub fn city() -> Town {
  roads = grid(300).map(road => {
    cost = if road.to == road.from + 1 { 7 * road.from % 31 } else { 11 * road.from % 29 }
    Road { ..road, cost: u32(10 + cost) }
  })

  services = List.filled_by(800, i => Service {
    node: 7919 * i * i % 89_989,
    kind: "k{i % 8}",
    cost: u32(600 + 37 * i % 300),
  })

  Town.new(city_size, roads, services)
}

// The same hours on each of seven days, in seconds.
pub fn daily(hours: [Period]) -> List<Period> {
  List.filled_by(7, day => u32(86_400 * day)).flat_map(midnight => {
    hours.map(open => Period { opens: midnight + open.opens, closes: midnight + open.closes })
  })
}

pub fn nine_to_five() -> List<Period> { daily(periods([(32_400, 61_200)])) }

// The city, with these hours for each service's number.
pub fn city_open(hours_of: fn(Int) -> List<Period>?) -> Town { with_hours(city(), hours_of) }

pub fn city_trip(departure: u32 = 0) -> Trip {
  Trip { start: 30_100, end: 45_150, errands: kinds(8), departure }
}

fn answer(town: Town, trip: Trip) -> Text {
  route = errands.cheapest_route(town, trip) catch e { return "{e}" }
  "{route.cost}"
}

// Checks the answer, and returns how long it took.
pub fn time(name: Str, town: Town, trip: Trip, expected: Str) -> Duration {
  start = Clock.monotonic()
  given = answer(town, trip)
  taken = Clock.monotonic() - start
  if given != expected { fail Mistake { what: "{name}: {given}, and not {expected}" } }
  Console.print("{name}: {expected}, in {taken.ms()} ms")
  taken
}

// How long the city trip takes in the city with no hours, which other times are measured against.
pub fn time_as_usual(always_open: Town) -> Duration {
  time("the city trip", always_open, city_trip(), "8276")
}

// It gets three runs, since other work on the machine may slow any one.
pub fn check_time(name: Str, town: Town, trip: Trip, expected: Str, limit: Duration) {
  for _ in 0..3 {
    if time(name, town, trip, expected) <= limit { return }
  }

  fail Mistake { what: "{name}: over {limit}" }
}

// With these hours everywhere, the city trip may take thirty times as long as with none. Each run
// is so long that the machine's load can change, so the usual trip is timed on both sides of it.
pub fn check_closing(name: Str, hours: List<Period>, departure: u32, ends: Int) {
  trip = city_trip(departure)
  (always_open, shops) = (city(), city_open(_ => hours))
  for _ in 0..3 {
    before = time("with no hours", always_open, trip, "8276")
    taken = time(name, shops, trip, "{ends - departure}")
    after = time("with no hours", always_open, trip, "8276")
    if taken <= (before + after) * 15 { return }
  }

  fail Mistake { what: "{name}: over thirty times as long as with no hours" }
}
