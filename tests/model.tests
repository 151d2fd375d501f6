// Compares the package with a slow model, which tries every order of the errands and every place
// for each. It's written from SPEC.md and NOTES.md, and calls nothing of the package's.

import random
import ../errands { Before, Period, Road, Route, Service, Town, Trip, TripError, cheapest_route }
import ../test/shared/builders { grid }

data Case { node_count: Size, roads: List<Road>, services: List<Service>, trip: Trip }

// The least cost from each node to each other, by Floyd and Warshall's method.
type Distances = List<List<Int?>>

fn distances_in(case: Case) -> Distances {
  count = case.node_count
  var between: Distances = List.filled(count, List<Int?>.filled(count, none))
  for node in 0..count { between[node][node] = 0 }
  for road in case.roads {
    between[road.from][road.to] = least(between[road.from][road.to], Int(road.cost))
    if not road.is_one_way {
      between[road.to][road.from] = least(between[road.to][road.from], Int(road.cost))
    }
  }

  for middle in 0..count {
    for from in 0..count {
      for to in 0..count {
        between[from][to] =
          least(between[from][to], plus(between[from][middle], between[middle][to]))
      }
    }
  }

  between
}

fn least(a: Int?, b: Int?) -> Int? {
  if a is some(x) and b is some(y) { min(x, y) } else { a else b }
}

fn plus(a: Int?, b: Int?) -> Int? { (try a) + (try b) }

// The least cost of going from `node` to the end, and doing the errands in `left` on the way.
fn least_cost(case: Case, between: Distances, node: Int, left: [Text]) -> Int? {
  if left.is_empty() { return between[node][case.trip.end] }

  var best: Int? = none
  for service in case.services {
    others = left.filter(kind => kind != service.kind)
    must_wait = case.trip.order.any(rule => rule.then == service.kind and others.has(rule.first))
    if left.has(service.kind) and not must_wait {
      so_far = plus(between[node][service.node], Int(service.cost))
      best = least(best, plus(so_far, least_cost(case, between, service.node, others)))
    }
  }

  best
}

// The earliest that a stop can begin, by trying the arrival and each opening after it.
fn begin(service: Service, arrival: Int) -> Int? {
  periods = service.hours else return arrival
  times = [arrival].list() + periods.map(period => Int(period.opens))
  times
    .filter(time => {
      time >= arrival
        and periods.any(period => period.opens <= time and time + service.cost <= period.closes)
    })
    .min()
}

// The same as `least_cost`, but it heeds the clock, and gives the time when the trip would end.
fn earliest_end(case: Case, between: Distances, node: Int, now: Int, left: [Text]) -> Int? {
  if left.is_empty() {
    ends = now + (try between[node][case.trip.end])
    return if case.trip.deadline is some(deadline) and ends > deadline { none } else { ends }
  }

  var best: Int? = none
  for service in case.services {
    others = left.filter(kind => kind != service.kind)
    must_wait = case.trip.order.any(rule => rule.then == service.kind and others.has(rule.first))
    if left.has(service.kind) and not must_wait {
      begins = begin(service, now + (between[node][service.node] else continue)) else continue
      best = least(best, earliest_end(case, between, service.node, begins + service.cost, others))
    }
  }

  best
}

fn has_time(case: Case, between: Distances, errands: [Text]) -> Bool {
  earliest_end(case, between, case.trip.start, case.trip.departure, errands) is not none
}

// Whether any order of these errands meets the conditions among them.
fn has_an_order(trip: Trip, left: [Text]) -> Bool {
  left.is_empty() or left.any(kind => {
    not trip.order.any(rule => rule.then == kind and left.has(rule.first))
      and has_an_order(trip, left.filter(other => other != kind))
  })
}

// Small costs make ties and free roads common, and few roads leave parts of the town cut off. The
// conditions never go in a circle, until `with_stray_conditions` adds some.
fn random_case(seed: Int) -> Case {
  var rng = random.new(seed)
  node_count = rng.between(1, 12)
  costs = [1, 4, 30, 1 << 32][rng.below(4)]
  one_way_share = [0.0, 0.5, 1.0][rng.below(3)]
  var roads = List.filled_by(rng.below(4 * node_count), _ => Road {
    from: rng.below(node_count),
    to: rng.below(node_count),
    cost: u32(rng.below(costs)),
    is_one_way: rng.chance(one_way_share),
  })

  // With no way back, errands often conflict.
  is_downhill = rng.chance(0.25)
  if is_downhill {
    roads = roads.map(road => Road {
      ..road,
      from: min(road.from, road.to),
      to: max(road.from, road.to),
      is_one_way: true,
    })
  }

  var kinds: List<Text> = ["cash", "mail", "pharmacy", "bread", "fuel"]
  services = List.filled_by(rng.between(4, 14), index => Service {
    node: rng.below(node_count),
    kind: kinds[if index < kinds.size { index } else { rng.below(kinds.size) }],
    cost: u32(rng.below(costs)),
  })

  rng.shuffle(edit kinds)
  kinds.truncate(rng.below(kinds.size + 1))
  var order = List<Before>()
  for at, then in kinds {
    for first in kinds[..at] {
      if rng.chance(0.3) { order.push(Before { first, then }) }
    }
  }

  rng.shuffle(edit kinds)
  (start, end) = if is_downhill {
    (0, node_count - 1)
  } else {
    (rng.below(node_count), rng.below(node_count))
  }

  Case { node_count, roads, services, trip: Trip { start, end, errands: kinds, order } }
}

// Adds conditions between any two errands, which often close a circle.
fn with_stray_conditions(case: Case, seed: Int) -> Case {
  var rng = random.new(seed), trip = case.trip
  for first in case.trip.errands {
    for then in case.trip.errands {
      if rng.chance(if first == then { 0.03 } else { 0.2 }) {
        trip.order.push(Before { first, then })
      }
    }
  }

  rng.shuffle(edit trip.order)
  Case { ..case, trip }
}

// Adds a departure, and often hours and a deadline, on about the scale of the town's costs. Some
// kinds open late everywhere, which leaves time to spare.
fn with_a_clock(case: Case, seed: Int) -> Case {
  var rng = random.new(seed), services = case.services
  dearest = case.services.map(service => Int(service.cost)).max() else 0
  scale = min((dearest + 1) * [1, 2, 4][rng.below(3)], 1 << 28)
  share = [0.0, 0.3, 0.7, 1.0][rng.below(4)]
  late = case.trip.errands.filter(_ => rng.chance(0.2))
  for edit service in services {
    if not late.has(service.kind) and not rng.chance(share) { continue }
    var periods = List<Period>(), closes = if late.has(service.kind) { 4 * scale } else { -1 }
    for _ in 0..[0, 1, 1, 1, 1, 2, 2, 3][rng.below(8)] {
      opens = closes + 1 + rng.below(scale)
      closes = opens + rng.below(2 * scale)
      periods.push(Period { opens: u32(opens), closes: u32(closes) })
    }

    service.hours = periods
  }

  deadline: u32? = if rng.chance(0.4) { u32(rng.below(8 * scale)) } else { none }
  trip = Trip { ..case.trip, departure: u32(rng.below(scale)), deadline }
  Case { ..case, services, trip }
}

fn expect_circle(town: Town, trip: Trip) {
  var named = List<Text>()
  _ = cheapest_route(town, trip) catch :circular_order(kinds) { named = kinds }
  expect not named.is_empty() and Set.of(named).size == named.size
  for at, first in named {
    expect trip.order.has(Before { first, then: named[(at + 1) % named.size] })
  }
}

// The model only heeds a condition while both of its errands are left.
fn expect_conflict(case: Case, between: Distances, town: Town) {
  trip = case.trip
  var named = List<Text>()
  _ = cheapest_route(town, trip) catch :conflicting_errands(kinds) { named = kinds }
  expect named.size >= 2 and named == trip.errands.filter(kind => named.has(kind))
  expect least_cost(case, between, trip.start, named) is none
  for spared in named {
    expect least_cost(case, between, trip.start, named.filter(kind => kind != spared)) is not none
  }

  expect cheapest_route(town, trip) fails :conflicting_errands(named)
}

fn expect_valid(case: Case, route: Route) {
  trip = case.trip
  expect route.nodes.first() == trip.start and route.nodes.last() == trip.end
  expect route.roads.size == route.nodes.size - 1
  for at, number in route.roads {
    road = case.roads[number]
    ends = (route.nodes[at], route.nodes[at + 1])
    expect ends == (road.from, road.to) or (not road.is_one_way and ends == (road.to, road.from))
  }

  done = route.stops.map(stop => stop.errand)
  expect done.sorted() == trip.errands.sorted()
  expect route.stops.map(stop => stop.position).is_sorted()
  for rule in trip.order {
    expect (done.find(rule.first) else 99) < (done.find(rule.then) else -1)
  }

  for stop in route.stops {
    service = case.services[stop.service]
    expect service.kind == stop.errand and service.cost == stop.service_cost
    expect service.node == stop.node and route.nodes[stop.position] == stop.node
  }

  travel = route.roads.sum(road => Int(case.roads[road].cost))
  expect route.cost == travel + route.stops.sum(stop => stop.wait + stop.service_cost)
}

fn travel_between(case: Case, route: Route, from: Int, to: Int) -> Int {
  route.roads[from..to].sum(road => Int(case.roads[road].cost))
}

// Follows the route with a watch. Each leg is a cheapest way, and each stop begins when it can.
fn expect_times(case: Case, between: Distances, route: Route) {
  var now = route.sets_out, position = 0
  for stop in route.stops {
    leg = travel_between(case, route, position, stop.position)
    expect between[route.nodes[position]][stop.node] == leg
    expect begin(case.services[stop.service], now + leg) == stop.begins
    expect stop.wait == stop.begins - (now + leg)
    now = stop.begins + stop.service_cost
    position = stop.position
  }

  last_leg = travel_between(case, route, position, route.roads.size)
  expect between[route.nodes[position]][case.trip.end] == last_leg
  expect route.ends == now + last_leg and route.cost == route.ends - route.sets_out
}

// An errand adds the difference between going to the end after it, and after the stop before.
fn expect_shares(case: Case, between: Distances, route: Route) {
  end = case.trip.end
  var previous = case.trip.start
  expect between[previous][end] == route.direct_cost
  for stop in route.stops {
    by_way_of_stop = plus(between[previous][stop.node], between[stop.node][end])
    expect by_way_of_stop == plus(between[previous][end], stop.detour)
    previous = stop.node
  }

  expect route.cost == route.direct_cost + route.stops.sum(stop => stop.added())
}

// When someone who sets out at this time would end, by the same roads and stops as the route.
fn end_from(case: Case, route: Route, sets_out: Int) -> Int? {
  var now = sets_out, position = 0
  for stop in route.stops {
    arrival = now + travel_between(case, route, position, stop.position)
    now = (try begin(case.services[stop.service], arrival)) + stop.service_cost
    position = stop.position
  }

  now + travel_between(case, route, position, route.roads.size)
}

// Asks to wait at home, for a trip that otherwise gets the usual route.
fn compare_at_home(case: Case, between: Distances, town: Town, usual: Route) -> Outcome {
  route = cheapest_route(town, Trip { ..case.trip, waits_at_home: true })
  expect route.nodes == usual.nodes and route.roads == usual.roads and route.ends == usual.ends
  expect route.stops.map(stop => (stop.service, stop.position))
    == usual.stops.map(stop => (stop.service, stop.position))
  expect_valid(case, route)
  expect_times(case, between, route)
  expect_shares(case, between, route)

  waits = usual.stops.sum(stop => stop.wait)
  if end_from(case, usual, case.trip.departure + waits) == usual.ends {
    expect route.sets_out == case.trip.departure + waits and route.stops.all(stop => stop.wait == 0)
    return if waits == 0 { :routed } else { :waited }
  }

  // A place would be shut. Setting out any later than this would miss it, or end later.
  expect case.trip.departure <= route.sets_out < case.trip.departure + waits
  expect end_from(case, usual, route.sets_out + 1) != usual.ends
  :waited_on_the_way
}

type Outcome =
  | routed
  | waited
  // Not all of the waiting can be done at home.
  | waited_on_the_way
  | circular_order
  | unreachable_end
  | unreachable_errands
  | conflicting_errands
  | missed_deadline
  | no_time_for_any
  | no_time_for_all

// The trip would have a route if it weren't for the clock.
fn compare_times(case: Case, between: Distances, town: Town) -> Outcome {
  trip = case.trip
  if earliest_end(case, between, trip.start, trip.departure, trip.errands) is some(ends) {
    route = cheapest_route(town, trip)
    expect route.ends == ends and route == cheapest_route(town, trip)
    expect route.sets_out == trip.departure
    expect_valid(case, route)
    expect_times(case, between, route)
    expect_shares(case, between, route)
    return compare_at_home(case, between, town, route)
  }

  if not has_time(case, between, []) {
    direct = between[trip.start][trip.end] else panic("the trip has a route")
    expect cheapest_route(town, trip) fails :missed_deadline(direct + trip.departure)
    return :missed_deadline
  }

  untimely = trip.errands.filter(kind => not has_time(case, between, [kind]))
  if not untimely.is_empty() {
    expect cheapest_route(town, trip) fails :no_time_for_any(untimely)
    return :no_time_for_any
  }

  var named = List<Text>()
  _ = cheapest_route(town, trip) catch :no_time_for_all(kinds) { named = kinds }
  expect named.size >= 2 and named == trip.errands.filter(kind => named.has(kind))
  expect not has_time(case, between, named)
  for spared in named {
    expect has_time(case, between, named.filter(kind => kind != spared))
  }

  expect cheapest_route(town, trip) fails :no_time_for_all(named)
  :no_time_for_all
}

fn failure_of(town: Town, trip: Trip) -> TripError? {
  _ = cheapest_route(town, trip) catch failure { return failure }
  none
}

fn compare(case: Case) -> Outcome {
  town = Town.new(case.node_count, case.roads, case.services)
  trip = case.trip
  expect failure_of(town, Trip { ..trip, waits_at_home: true }) == failure_of(town, trip)
  if not has_an_order(trip, trip.errands) {
    expect_circle(town, trip)
    return :circular_order
  }

  between = distances_in(case)
  if least_cost(case, between, trip.start, trip.errands) is some(cost) {
    if trip.deadline is none and case.services.all(service => service.hours is none) {
      expect cheapest_route(town, trip).cost == cost
    }

    return compare_times(case, between, town)
  }

  if between[trip.start][trip.end] is none {
    expect cheapest_route(town, trip) fails :unreachable_end
    return :unreachable_end
  }

  unreachable = trip.errands.filter(kind => least_cost(case, between, trip.start, [kind]) is none)
  if unreachable.is_empty() {
    expect_conflict(case, between, town)
    return :conflicting_errands
  }

  expect cheapest_route(town, trip) fails :unreachable_errands(unreachable)
  :unreachable_errands
}

test "it agrees with the model on any small town" (seed: Int) { _ = compare(random_case(seed)) }

test "it agrees with the model on any conditions" (seed: Int, stray_seed: Int) {
  _ = compare(with_stray_conditions(random_case(seed), stray_seed))
}

test "it agrees with the model on any hours and deadline" (seed: Int, clock_seed: Int) {
  _ = compare(with_a_clock(random_case(seed), clock_seed))
}

test "it agrees with the model on 6,000 towns with a clock, which have every outcome of that" {
  set_time_limit(120s)
  outcomes = List.filled_by(6000, seed => compare(with_a_clock(random_case(seed), -seed)))
  for outcome in Outcome.all {
    if outcome != :circular_order { expect outcomes.count(each => each == outcome) >= 20 }
  }
}

test "it agrees with the model on 4,000 towns with no clock, which have every other outcome" {
  set_time_limit(120s)
  outcomes = List.filled_by(3000, seed => compare(random_case(seed)))
    + List.filled_by(1000, seed => compare(with_stray_conditions(random_case(seed), -seed)))
  of_the_clock: List<Outcome> = [
    :waited,
    :waited_on_the_way,
    :missed_deadline,
    :no_time_for_any,
    :no_time_for_all,
  ]
  for outcome in Outcome.all {
    count = outcomes.count(each => each == outcome)
    expect if of_the_clock.has(outcome) { count == 0 } else { count >= 20 }
  }
}

test "it agrees with the model on every set of conditions among three errands" {
  errands: List<Text> = ["a", "b", "c"]
  pairs = errands.flat_map(first => errands.map(then => Before { first, then }))
  services = errands.map(kind => Service { node: 0, kind })
  for chosen in 0..512 {
    var trip = Trip { start: 0, end: 0, errands }
    for bit, pair in pairs {
      if (chosen >> bit) & 1 == 1 { trip.order.push(pair) }
    }

    _ = compare(Case { node_count: 1, roads: [], services, trip })
  }
}

// A grid of 100 nodes. With seven errands, that's enough for the search to give up and leave the
// trip to the sweep. Its places shut for a break, or open late, or never shut.
fn larger_case(seed: Int, errand_count: Size) -> Case {
  var rng = random.new(seed)
  roads =
    grid(10).map(road => Road { ..road, cost: u32(rng.below(9)), is_one_way: rng.chance(0.1) })
  morning = Period { opens: 0, closes: u32(rng.between(60, 200)) }
  evening = Period { opens: u32(rng.between(250, 400)), closes: u32(rng.between(450, 700)) }
  kinds: List<Text> = ["cash", "mail", "pharmacy", "bread", "fuel", "milk", "books"]
  errands = copy kinds[..errand_count]
  services = List.filled_by(10, index => {
    timetables: List<List<Period>?> = [[morning, evening], [morning, evening], [evening], none]
    Service {
      node: rng.below(100),
      kind: errands[index % errand_count],
      cost: u32(rng.between(20, 40)),
      hours: timetables[rng.below(4)],
    }
  })

  order = List.filled(rng.below(2), Before { first: "cash", then: "pharmacy" })
  deadline: u32? = if rng.chance(0.2) { u32(rng.between(200, 500)) } else { none }
  trip = Trip { start: rng.below(100), end: rng.below(100), errands, order, deadline }
  Case { node_count: 100, roads, services, trip }
}

test "it agrees with the model on 100 larger towns, whose hours often make the search give up" {
  set_time_limit(120s)
  _ = compare(larger_case(each(0..100), 7))
}

// One kind opens late, but for a place down a road of its own. Going there ends at about the same
// time as waiting.
fn with_an_all_night_shop(case: Case, seed: Int) -> Case {
  var rng = random.new(seed)
  late = [Period { opens: 1000, closes: 2000 }].list()
  services = case.services.map(service => Service {
    ..service,
    hours: if service.kind == "cash" { late } else { none },
  })

  road = Road { from: rng.below(100), to: 100, cost: u32(rng.between(380, 490)) }
  deadline: u32? = if rng.chance(0.3) { u32(rng.between(1000, 1150)) } else { none }
  Case {
    node_count: 101,
    roads: case.roads + [road],
    services: services + [Service { node: 100, kind: "cash", cost: 30 }],
    trip: Trip { ..case.trip, deadline },
  }
}

test "it agrees with the model on whether to wait, or go to a far place that's open" {
  set_time_limit(120s)
  outcomes =
    List.filled_by(100, seed => compare(with_an_all_night_shop(larger_case(seed, 5), -seed)))
  expect outcomes.count(each => each == :routed) >= 20
  expect outcomes.count(each => each == :waited) >= 20
}
