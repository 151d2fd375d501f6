// Tests how much work a whole call does, which no claim limits and no route shows.

import random
import sim
import ../errands { Before, Period, Road, Service, Town, Trip, cheapest_route }
import ../test/shared/builders {
  kinds, mall, mall_town, one_by_one, periods, small_city, streets, with_a_fork, with_hours,
  with_more,
}

// Time is simulated in a test, so this measures memory instead. The call asks for some for each
// table of distances that it works out, and for each state that it reaches.
fn work_of(town: Town, trip: Trip) -> Int {
  sim.bytes_allocated(() => {
    _ = cheapest_route(town, trip) catch _ {}
  })
}

// The work of this many city trips, scaled to the town. In test/shared's city, eight errands with
// no hours take as long as about 20 trips with no errands.
fn city_trips(count: Int, town: Town) -> Int {
  count * 20 * work_of(town, Trip { start: 0, end: 0 })
}

test "a cheaper mall that's too far away doesn't slow the errands at one that's here" {
  (count, distance) = each((12, 1000), (24, 1000), (64, 10_000))
  trip = Trip { start: 0, end: 0, errands: kinds(count) }
  roads = [Road { from: 0, to: 1, cost: u32(distance) }]
  here = mall(0, trip.errands, 10)
  town = Town.new(2, roads, here + mall(1, trip.errands, 9))
  expect work_of(town, trip) <= 3 * work_of(Town.new(2, roads, here), trip)
  expect cheapest_route(town, trip).cost == 10 * count
}

test "a cheaper mall that's shut, or opens much later, doesn't slow the errands at an open one" {
  errands = kinds(each(12, 24, 64))
  trip = Trip { start: 0, end: 0, errands, departure: 1000 }
  hours: List<Period> =
    each([], periods([(0, 999)]), periods([(0, 1008)]), periods([(0, 999), (9000, 20_000)]))

  here = mall(0, errands, 10)
  town = Town.new(1, [], here + mall(0, errands, 9, hours))
  expect work_of(town, trip) <= 3 * work_of(Town.new(1, [], here), trip)
  expect cheapest_route(town, trip).cost == 10 * errands.size
}

fn travel(town: Town, start: Int, end: Int) -> Int {
  cheapest_route(town, Trip { start, end }).cost
}

test "hopeless places, whatever they charge, don't triple a trip's work" (seed: Int) {
  var rng = random.new(seed)
  errands = kinds(rng.between(1, 7))
  order = errands.flat_map(first => {
    errands.filter(then => first < then and rng.chance(0.1)).map(then => Before { first, then })
  })

  start = rng.below(100)
  trip = Trip { start, end: if rng.chance(0.5) { start } else { rng.below(100) }, errands, order }
  least_price = [0, 5, 100][rng.below(3)]
  usable = errands.flat_map(kind => List.filled_by(rng.between(1, 8), _ => Service {
    node: rng.below(100),
    kind,
    cost: u32(least_price + rng.below(10)),
  }))

  var roads = streets(edit rng, 10), hopeless = List<Service>()
  grid = Town.new(100, roads, usable)
  cost = cheapest_route(grid, trip).cost

  // Each of the nodes from 100 up has a road of its own. The way by the first costs just over twice
  // what the trip does, and the others are further and further out.
  for node in 100..108 {
    from = rng.below(100)
    by_way_of = travel(grid, trip.start, from) + travel(grid, from, trip.end)
    length = (max(cost - by_way_of / 2, 0) + 1) * 3.pow(node - 100)
    roads.push(Road { from, to: node, cost: u32(length) })
    for kind in errands {
      price = rng.below(least_price + 20) >> rng.below(8)
      if rng.chance(0.7) { hopeless.push(Service { node, kind, cost: u32(price) }) }
    }
  }

  town = Town.new(108, roads, usable + hopeless)
  expect work_of(town, trip) <= 3 * work_of(Town.new(108, roads, usable), trip)
  expect cheapest_route(town, trip).cost == cost
}

// One way out of a grid passes x, and the other passes y. The nodes from 103 up are further and
// further out.
fn forked_town(seed: Int, more: List<Service>) -> Town {
  var rng = random.new(seed)
  roads = streets(edit rng, 10)
  usable = kinds(7).flat_map(kind => List.filled_by(3, _ => Service { node: rng.below(100), kind }))
  far = List.filled_by(10, at => Road { from: 0, to: 103 + at, cost: u32(1000 * 3.pow(at)) })
  with_more(with_a_fork(Town.new(100, roads, usable), 0), 10, far, more)
}

fn far_away() -> List<Service> {
  List.filled_by(10, at => Service { node: 103 + at, kind: "k0" })
}

fn forked_trip() -> Trip { Trip { start: 55, end: 102, errands: kinds(7) + ["x", "y"] } }

test "a refusal isn't worked out all over again for each place that's further away" {
  trip = forked_trip()
  town = forked_town(1, far_away())
  expect cheapest_route(town, trip) fails :conflicting_errands(["x", "y"])
  expect work_of(town, trip) <= 2 * work_of(forked_town(1, []), trip)
}

test "a shut place that would have settled a conflict doesn't triple the work of the refusal" {
  trip = Trip { ..forked_trip(), departure: 1000 }
  shut = Service { node: 55, kind: "y", hours: periods([(0, 500)]) }
  town = forked_town(1, far_away() + [shut])
  expect cheapest_route(town, trip) fails :no_time_for_all(["x", "y"])
  expect work_of(town, trip) <= 3 * work_of(forked_town(1, far_away()), trip)
}

test "places that have shut for good don't triple the work of any refusal" (seed: Int) {
  var rng = random.new(seed)
  var trip = Trip { ..forked_trip(), departure: 1000, waits_at_home: rng.chance(0.5) }
  trip.errands.remove_range(0, rng.below(3))
  rng.shuffle(edit trip.errands)

  // The trip may have another fault too, which comes before or after its conflict.
  if rng.chance(0.2) { trip.errands.push("florist") }
  if rng.chance(0.3) { trip.deadline = u32(rng.between(1000, 1400)) }
  far = far_away().filter(_ => rng.chance(0.5)).map(place => Service { ..place, kind: "k3" })
  shut = trip.errands.filter(_ => rng.chance(0.5)).map(kind => Service {
    node: rng.below(113),
    kind,
    hours: List.filled(rng.below(2), Period { opens: 0, closes: 999 }),
  })

  usual = forked_town(seed, far)
  limit = max(3 * work_of(usual, trip), city_trips(10, usual))
  expect work_of(forked_town(seed, far + shut), trip) <= limit
}

// Long after the small city's trips would otherwise have ended.
fn late() -> List<Period> { periods([(20_000, 30_000)]) }

// The small city, where k0 has these hours.
fn city_with_k0_open(hours: List<Period>, seed: Int) -> Town {
  small_city(seed, kind => if kind == "k0" { hours } else { none })
}

fn small_trip() -> Trip { Trip { start: 42, end: 310, errands: kinds(8) } }

fn before(first: Text, then: Text) -> Before { Before { first, then } }

test "one long wait doesn't take ten times the work, whatever has to come after it" {
  seed = each(0..5)
  late_kinds: List<Text> = each(["k0"], ["k5"], ["k0", "k7"], kinds(8))
  order: List<Before> = each(
    [],
    [before("k0", "k4")],
    [before("k0", "k4"), before("k0", "k6")],
    kinds(8)[1..].map(kind => before(kind, "k0")),
  )

  trip = Trip { ..small_trip(), order }
  town = small_city(seed, kind => if late_kinds.has(kind) { late() } else { none })
  expect cheapest_route(town, trip).stops.any(stop => stop.wait > 18_000)
  expect work_of(town, trip) <= 10 * work_of(small_city(seed, _ => none), trip)
}

test "one long wait doesn't take ten times the work if another errand has to be done early" {
  seed = each(0..5)
  trip = small_trip()
  town = small_city(seed, kind => match kind {
    "k0" => late()
    "k2" => periods([(0, 200)])
    else => none
  })

  expect cheapest_route(town, trip).stops[0].errand == "k2"
  expect work_of(town, trip) <= 10 * work_of(small_city(seed, _ => none), trip)
}

test "asking to wait at home adds next to no work" {
  town = city_with_k0_open(late(), each(0..5))
  trip = small_trip()
  asking = Trip { ..trip, waits_at_home: true }
  expect cheapest_route(town, asking).sets_out > 18_000
  expect work_of(town, asking) <= work_of(town, trip) * 101 / 100
}

test "places that are hopeless or have shut don't triple the work of a trip with hours" (
  seed: Int,
) {
  var rng = random.new(seed)
  trip = Trip { start: rng.below(400), end: rng.below(400), errands: kinds(5), departure: 1000 }
  city = city_with_k0_open(periods([(rng.below(3000), 30_000)]), seed)
  cost = cheapest_route(city, trip).cost

  // Node 400 is hopeless, and its mall is always open.
  roads = city.roads + [Road { from: rng.below(400), to: 400, cost: u32(cost + 1) }]
  shut = mall(rng.below(400), trip.errands, 0, periods([(0, 999)]))
  town = Town.new(401, roads, city.services + shut + mall(400, trip.errands, 0))
  expect work_of(town, trip) <= 3 * work_of(Town.new(401, roads, city.services), trip)
  expect cheapest_route(town, trip).cost == cost
}

// Five of the small city's errands fit in before 650, and the rest have to wait.
fn overnight(closes: Int = 650) -> List<Period> { periods([(0, closes)]) + late() }

test "a night's closing doesn't triple the work of naming an errand that no place offers" {
  trip = Trip { ..small_trip(), errands: kinds(8) + ["florist"] }
  town = small_city(0, _ => overnight())
  expect cheapest_route(town, trip) fails :unreachable_errands(["florist"])
  expect work_of(town, trip) <= 3 * work_of(small_city(0, _ => none), trip)
}

// The small city, where each kind has no hours, or opens late, or shuts for the night.
fn city_with_any_hours(edit rng: random.Rng) -> Town {
  night = overnight(rng.between(300, 900))
  timetables: List<List<Period>?> = [night, night, night, late(), none]
  by_kind = Map.of(kinds(8), kind => (kind, timetables[rng.below(timetables.size)]))
  small_city(rng.below(1000), kind => by_kind[kind])
}

fn without_hours(town: Town) -> Town { with_hours(town, _ => none) }

test "an errand that can't be done even alone is named quickly, whatever the others' hours" (
  seed: Int,
) {
  var rng = random.new(seed)
  city = city_with_any_hours(edit rng)
  usual = Trip { start: rng.below(400), end: rng.below(400), errands: kinds(8) }
  var trip = Trip { ..usual, deadline: 25_000, waits_at_home: rng.chance(0.5) }
  trip.errands.insert(rng.below(9), "x")

  // Node 400 is cut off. The other places are never open, or not for long enough, or too late.
  cut_off = List.filled(rng.below(2), Service { node: 400, kind: "x" })
  timetables: List<List<Period>> = [[], periods([(0, 9)]), periods([(24_991, 30_000)])]

  untimely = timetables
    .filter(_ => rng.chance(0.3))
    .map(hours => Service { node: rng.below(400), kind: "x", cost: 10, hours })

  town = with_more(city, 1, [], cut_off + untimely)
  if untimely.is_empty() {
    expect cheapest_route(town, trip) fails :unreachable_errands(["x"])
    expect work_of(town, trip) <= 3 * work_of(without_hours(town), Trip { ..trip, deadline: none })
  } else {
    expect cheapest_route(town, trip) fails :no_time_for_any(["x"])
    expect work_of(town, trip) <= 10 * work_of(without_hours(city), usual)
  }
}

fn open_all_day(town: Town) -> Town { with_hours(town, _ => periods([(0, 100_000)])) }

test "a mall that's open all day doesn't triple the work of its errands" {
  trip = Trip { start: 0, end: 0, errands: kinds(14) + ["x", "y"] }
  town = mall_town(kinds(14))
  expect work_of(open_all_day(town), trip) <= 3 * work_of(town, trip)
}

test "hours that last all day don't triple the work of a fixed order" {
  var rng = random.new(1)
  services = List.filled_by(128, i => Service { node: rng.below(100), kind: "k{i % 64}", cost: 10 })
  town = Town.new(100, streets(edit rng, 10), services)
  trip = Trip { start: 0, end: 99, errands: kinds(64), order: one_by_one(kinds(64)) }
  expect work_of(open_all_day(town), trip) <= 3 * work_of(town, trip)
}

test "hours that last until the trip would end anyway don't triple its work" (seed: Int) {
  var rng = random.new(seed)

  // A long list is at a few malls, or is in a fixed order. A short one can be anywhere.
  (count, nodes, is_fixed) = [(14, 3, false), (24, 100, true), (6, 100, false)][rng.below(3)]
  errands = kinds(rng.between(1, count))
  spots = List.filled_by(nodes, _ => rng.below(100))
  spread = if nodes == 3 { 1 } else { 10 }
  services = errands.flat_map(kind => List.filled_by(rng.between(1, 3), _ => Service {
    node: spots[rng.below(nodes)],
    kind,
    cost: u32(10 + rng.below(spread)),
  }))

  roads = streets(edit rng, 10)
  trip = Trip {
    start: rng.below(100),
    end: rng.below(100),
    errands,
    order: if is_fixed { one_by_one(errands) } else { [] },
    departure: 1000,
    waits_at_home: rng.chance(0.5),
  }

  always_open = Town.new(100, roads, services)
  ends = cheapest_route(always_open, trip).ends
  town = with_hours(always_open, _ => {
    opens = 1000 - rng.below(2) * rng.below(900)
    periods([(0, 50), (opens, ends + rng.below(2) * rng.below(900))])
  })

  expect cheapest_route(town, trip).ends == ends
  expect work_of(town, trip) <= 3 * work_of(always_open, trip)
}

test "a night's closing partway through doesn't take the work of thirty city trips" {
  town = small_city(0, _ => overnight())
  trip = small_trip()
  expect cheapest_route(town, trip).ends > 20_000
  expect work_of(town, trip) <= city_trips(30, town)
}

test "no break in the hours takes the work of thirty city trips, whenever the trip leaves" (
  seed: Int,
) {
  set_time_limit(120s)
  var rng = random.new(seed)

  // Every place shuts for a break, or each kind or each place has a break of its own.
  (closes, gap) = (rng.between(1000, 2000), [300, 1000, 20_000][rng.below(3)])
  timetables = List.filled_by([1, 1, 8, 80][rng.below(4)], _ => {
    shuts = closes + rng.below(100)
    periods([(0, shuts), (shuts + gap, 50_000)])
  })

  city = small_city(rng.below(1000), _ => none)
  town = with_hours(city, i => timetables[i * timetables.size / 80])
  trip = Trip {
    start: rng.below(400),
    end: rng.below(400),
    errands: kinds(8),
    departure: u32(closes - rng.below(1000)),
    waits_at_home: rng.chance(0.5),
  }

  expect work_of(town, trip) <= city_trips(30, town)
}

// The small city, where k0 opens late, but for one more place that's down a road of its own.
fn city_with_an_all_night_shop(seed: Int, from: Int, distance: Int) -> Town {
  road = Road { from, to: 400, cost: u32(distance) }
  with_more(city_with_k0_open(late(), seed), 1, [road], mall(400, ["k0"], 100))
}

test "one all-night shop doesn't make a long wait take the work of ten city trips" {
  // The route goes to the nearer one, and waits if there's only the further.
  (distance, waits) = each((5000, false), (9800, true))
  town = city_with_an_all_night_shop(4, 0, distance)
  trip = small_trip()
  expect cheapest_route(town, trip).stops.any(stop => stop.wait > 0) == waits
  expect work_of(town, trip) <= city_trips(10, town)
}

test "a long wait stays quick wherever an all-night shop is, and whatever the order" (seed: Int) {
  var rng = random.new(seed)

  // At a little under 10,000, going there and waiting end at about the same time.
  distance = if rng.chance(0.5) { rng.below(11_000) } else { rng.between(9300, 10_100) }
  town = city_with_an_all_night_shop(rng.below(5), rng.below(400), distance)
  order = kinds(8)[1..].filter(_ => rng.chance(0.2)).map(kind => {
    if rng.chance(0.5) { before("k0", kind) } else { before(kind, "k0") }
  })

  trip = Trip { ..small_trip(), order, waits_at_home: rng.chance(0.5) }
  limit = max(10 * work_of(without_hours(town), trip), city_trips(10, town))
  expect work_of(town, trip) <= limit
}

test "a hopeless mall doesn't triple the work of choosing between an all-night shop and a wait" {
  town = city_with_an_all_night_shop(each(0..5), 0, each(5000, 9800))
  trip = small_trip()
  roads = town.roads + [Road { from: 0, to: 401, cost: 30_000 }]
  with_a_mall = Town.new(402, roads, town.services + mall(401, kinds(8), 0))
  expect work_of(with_a_mall, trip) <= 3 * work_of(Town.new(402, roads, town.services), trip)
}
