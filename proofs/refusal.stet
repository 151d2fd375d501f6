// Why leaving out one errand at a time ends with a conflict from which none can be spared.

part of refusal

// Whether the trip could get past the obstacle with only these errands.
spec fn can_do(town: Town, trip: Trip, obstacle: Obstacle, errands: [Text]) -> Bool {
  match obstacle {
    :roads => is_possible(town, with_only(trip, errands))
    :clock => rules.has_time(town, with_only(trip, errands))
  }
}

spec fn is_needed(town: Town, trip: Trip, obstacle: Obstacle, named: [Text], spared: Text) -> Bool {
  can_do(town, trip, obstacle, named.filter(errand => errand != spared))
}

proof fn stay_needed(town: Town, trip: Trip, obstacle: Obstacle, named: [Text], spared: Text) {
  spec rest = named.filter(errand => errand != spared)
  claim every errand in rest {
    if is_needed(town, trip, obstacle, named, errand) {
      is_needed(town, trip, obstacle, rest, errand)
    }
  } by {
    spec longer = with_only(trip, named.filter(other => other != errand))
    spec shorter = with_only(trip, rest.filter(other => other != errand))
    prove plans.is_part_of(shorter, longer)
    prove every other: Text {
      shorter.errands.has(other) == (longer.errands.has(other) and other != spared)
    }

    match obstacle {
      :roads => one_fewer_is_possible(town, longer, shorter, spared)
      :clock => plans.fewer_have_time(town, longer, shorter)
    }
  }
}

// Whether a trip is the same as a longer one but for this errand, and has no new conditions.
spec fn is_shorter_by(longer: Trip, shorter: Trip, spared: Text) -> Bool {
  shorter.start == longer.start
    and shorter.end == longer.end
    and (every errand: Text {
      shorter.errands.has(errand) == (longer.errands.has(errand) and errand != spared)
    })
    and every rule in shorter.order { longer.order.has(rule) }
}

// A valid route is still one if it passes up a stop that's no longer wanted.
proof fn one_fewer_is_possible(town: Town, longer: Trip, shorter: Trip, spared: Text) {
  require is_shorter_by(longer, shorter, spared), is_possible(town, longer)
  claim is_possible(town, shorter)

  prove every route: Route {
    if rules.is_valid(town, longer, route) { is_possible(town, shorter) }
  } by {
    if route.stops.find_where(stop => stop.errand == spared) is some(at) {
      spec stops = route.stops.without(at)
      prove rules.do_each_errand_once(shorter, stops)
      prove rules.is_valid(town, shorter, Route { ..route, stops })
    }
  }
}

proof fn it_takes_two(town: Town, trip: Trip, obstacle: Obstacle, named: [Text]) {
  require can_do(town, trip, obstacle, [])
  require every errand in trip.errands { can_do(town, trip, obstacle, [errand]) }
  require is_a_selection(trip, named), not can_do(town, trip, obstacle, named)
  claim named.size >= 2
}

// The clock makes no difference to what's reachable, and no condition puts an errand before itself.
proof fn roads_ignore_the_rest(town: Town, trip: Trip) {
  require not rules.has_circle(trip)
  claim can_do(town, trip, :roads, []) == rules.can_reach_the_end(town, trip)
  claim every errand in trip.errands {
    can_do(town, trip, :roads, [errand]) == rules.is_reachable(town, trip, errand)
  }
}
