// Why leaving out one errand at a time ends with a conflict from which none can be spared.

part of conflict

spec fn is_sensible(town: Town, trip: Trip) -> Bool {
  rules.is_well_formed(town, trip) and not rules.has_circle(trip)
}

// Whether these are some of the trip's errands, in its order.
spec fn is_a_selection(trip: Trip, errands: [Text]) -> Bool {
  errands == trip.errands.filter(errand => errands.has(errand))
}

spec fn is_needed(town: Town, trip: Trip, named: [Text], spared: Text) -> Bool {
  is_possible(town, with_only(trip, named.filter(errand => errand != spared)))
}

proof fn all_are_a_selection(town: Town, trip: Trip) {
  require rules.is_well_formed(town, trip)
  claim is_a_selection(trip, trip.errands) and with_only(trip, trip.errands) == trip
}

proof fn stays_a_selection(trip: Trip, named: [Text], is_kept: fn(Text) -> Bool) {
  require is_a_selection(trip, named)
  claim is_a_selection(trip, named.filter(is_kept))

  filter_twice(trip.errands, errand => named.has(errand), is_kept)
}

proof fn filter_twice(errands: [Text], first: fn(Text) -> Bool, second: fn(Text) -> Bool) {
  decreases errands.size
  claim errands.filter(first).filter(second)
    == errands.filter(errand => first(errand) and second(errand))

  if errands.size > 0 { filter_twice(errands[..errands.size - 1], first, second) }
}

proof fn a_selection_is_sensible(town: Town, trip: Trip, errands: [Text]) {
  require is_sensible(town, trip), is_a_selection(trip, errands)
  claim is_sensible(town, with_only(trip, errands))

  prove every circle: List<Text> {
    if rules.is_circle(with_only(trip, errands), circle) { rules.is_circle(trip, circle) }
  }
}

proof fn stay_needed(town: Town, trip: Trip, named: [Text], spared: Text) {
  spec rest = named.filter(errand => errand != spared)
  claim every errand in rest {
    if is_needed(town, trip, named, errand) { is_needed(town, trip, rest, errand) }
  } by {
    spec longer = with_only(trip, named.filter(other => other != errand))
    spec shorter = with_only(trip, rest.filter(other => other != errand))
    one_fewer_is_possible(town, longer, shorter, spared)
  }
}

// Whether a trip is the same as a longer one but for this errand, and has no new conditions.
spec fn is_shorter_by(longer: Trip, shorter: Trip, spared: Text) -> Bool {
  shorter.start == longer.start
    and shorter.end == longer.end
    and (every errand: Text {
      shorter.errands.has(errand) == (longer.errands.has(errand) and errand != spared)
    })
    and every rule in shorter.order { longer.order.has(rule) }
}

// A valid route is still one if it passes up a stop that's no longer wanted.
proof fn one_fewer_is_possible(town: Town, longer: Trip, shorter: Trip, spared: Text) {
  require is_shorter_by(longer, shorter, spared), is_possible(town, longer)
  claim is_possible(town, shorter)

  prove every route: Route {
    if rules.is_valid(town, longer, route) { is_possible(town, shorter) }
  } by {
    if route.stops.find_where(stop => stop.errand == spared) is some(at) {
      spec stops = route.stops.without(at)
      prove rules.do_each_errand_once(shorter, stops)
      prove rules.is_valid(town, shorter, Route { ..route, stops })
    }
  }
}

// Each errand can be done alone, since no condition puts one before itself.
proof fn it_takes_two(town: Town, trip: Trip, named: [Text]) {
  require not rules.has_circle(trip), rules.can_reach_the_end(town, trip)
  require every errand in trip.errands { rules.is_reachable(town, trip, errand) }
  require is_a_selection(trip, named), not is_possible(town, with_only(trip, named))
  claim named.size >= 2
}
