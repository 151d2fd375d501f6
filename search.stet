// The search for the cheapest route, by A*. Its states pair a node with the errands that are left,
// so stopping for a service is a step like any other, which the search may take or pass up. Its
// costs count roads and waits, but only a service's premium. Nothing is gained by getting to a
// state later, since one can always wait, so it keeps just the cheapest way to each.

part proofs/search, proofs/cheapest, proofs/in_step, proofs/last_leg

import ./attempt { Aim, Attempt, Budget }
import ./bounds { Bounds, bound_is_low_enough }
import ./checklist { Checklist, is_beyond }
import ./distances { Cost, is_exact }
import ./errand_set { Errand, ErrandSet, max_errands }
import ./proofs/plans { pace }
import ./proofs/rivals { are_still_to_do, cost_after, is_point, is_rival, premium_of }
import ./route {
  Route, Step, can_serve, ends_by, ends_directly, finishes, is_true, route_of, sooner_is_no_later,
  step_cost, steps_cost_no_less, stop_before,
}
import ./rules { Plan, Way, is_way, travel_after, travel_cost }
import ./sums { plus }
import ./timing {
  base_of, bases_are_within_the_total, clock, has_missed, is_too_late, one_base_less, shuts_by,
  time_at,
}
import ./town { Link, Town, has_link, none_is_sooner }
import ./travel { Travel }
import ./trip { Trip, TripError }

pub data State { node: Size, left: ErrandSet }

// The cheapest way to a state that has been found so far: its cost and its last step. Only the
// proofs need its depth, which is how many steps it took.
data Label { cost: Cost, step: Step, depth: ProofOnly<Depth> = proof_only(Depth { steps: 0 }) }

// A state that's waiting for its steps to be tried. The estimate is the cost of reaching it, plus
// the bound on what remains. Entries with more haste go first, whatever their estimates.
data Entry { haste: Size, estimate: Int, cost: Cost, state: State }

type Search {
  labels: Map<State, Label> = Map(),
  queue: Heap<Entry> = Heap(),

  // What's enough for the aim, less the base costs, which the search doesn't count.
  good_enough: Int = 0,

  // How many entries have been hurried that have errands left.
  hurried: Int = 0,
}

// Finds a route that meets the aim. It settles on none if no route costs less
// than the checklist's horizon, and gives up once it has reached more states than the budget
// covers.
//
// Every importer would have to prove the `proved require` of a `pub` function, along with all the
// claims behind it. So in this package, a function that has one is `internal`.
internal fn plan_to_the_horizon(
  town: Town,
  checklist: Checklist,
  travel: Travel,
  aim: Aim,
  edit budget: Budget,
) -> Attempt {
  proved require checklist.is_for(town) and travel.is_for(town, checklist.trip)
  proved require not is_beyond(checklist.horizon, aim.enough())
  claim never panics except [plus]
  claim if result is :gave_up { (old budget).states_left is not none }
  claim if result is :settled(some(route)) {
    is_true(town, checklist.trip, route) and not is_beyond(checklist.horizon, route.cost)
  }

  claim every rival: Plan {
    if is_in_the_running(town, checklist, rival) {
      if result is :settled(some(route)) {
        route.cost <= aim.enough() or route.ends <= rival.ends
      } else {
        result is :gave_up
      }
    }
  }

  // A way may be longer than any route, since it needn't fit in memory.
  claim if checklist.errand_count == 0 and checklist.horizon is none and result is :settled(none) {
    every way: Way {
      not is_way(town, way, checklist.trip.start, checklist.trip.end)
    }
  }

  bounds = Bounds.new(town, checklist, travel)
  base_total = checklist.base_total()
  var search = Search { good_enough: aim.enough() - base_total }
  proof bases_are_within_the_total(checklist, State.first(checklist).left)
  search.reach(bounds, State.first(checklist), Label { cost: 0, step: :set_out })
  while search.queue.pop(comes_first) is some(entry) {
    invariant search.is_sound(town, checklist) and search.is_in_order()
    invariant is_thorough(town, checklist, bounds, search.labels, search.queue.items())
    invariant covers(search.labels, bounds, State.first(checklist), 0)
    invariant search.good_enough == aim.enough() - base_total
    decreases search.work_left()

    prove is_thorough(town, checklist, bounds, search.labels, search.queue.items() + [entry])
    if search.labels[entry.state].cost < entry.cost { continue }

    prove entry.estimate <= search.good_enough
      or every other in search.queue.items() + [entry] { entry.estimate <= other.estimate }
    proof rivals_meet_the_queue(
      town,
      checklist,
      bounds,
      search.labels,
      search.queue.items() + [entry],
    )

    // From here on, a place that was left out might be the better choice, or the deadline is
    // missed.
    if checklist.horizon is some(horizon) and entry.estimate >= horizon - base_total {
      budget.spend(search.labels.size)
      return :settled(none)
    }

    if entry.state == State.goal(checklist) {
      prove every other in search.queue.items() + [entry] {
        if other.state.left.is_empty() { entry.cost <= other.estimate }
      }

      proof ways_meet_the_queue(
        town,
        checklist,
        bounds,
        search.labels,
        search.queue.items() + [entry],
        entry.cost,
      )
      steps = trace_back(town, checklist, search.labels, proof_only(bounds.to_end))
      budget.spend(search.labels.size)
      return :settled(route_of(town, checklist, bounds.to_end, steps))
    }

    if not budget.covers(search.labels.size) { return :gave_up }
    spec before = search
    search.try_steps(town, checklist, bounds, entry.state, entry.cost)
    proof stays_thorough(town, checklist, bounds, before, search, entry)
  }

  proof rivals_meet_the_queue(town, checklist, bounds, search.labels, search.queue.items())
  proof no_way_is_left(town, checklist, bounds, search.labels, search.queue.items())
  budget.spend(search.labels.size)
  :settled(none)
}

// The cheapest route for a trip that has no errands, and whose end can be reached.
internal fn direct_route(town: Town, trip: Trip, travel: Travel) -> Route fails TripError {
  proved require trip.errands.is_empty() and trip.order.is_empty()
  proved require rules.is_well_formed(town, trip) and travel.is_for(town, trip)
  proved require any way: Way { is_way(town, way, trip.start, trip.end) }
  claim never panics except [plus]
  claim succeeds and is_true(town, trip, result) and result.stops.is_empty()

  var budget = Budget.unlimited()
  attempt = plan_to_the_horizon(town, Checklist.new(town, trip), travel, :cheapest, edit budget)
  :settled(some(route)) = attempt else panic("the end can be reached")
  route
}

pub fn State.first(checklist: Checklist) -> State {
  State { node: checklist.trip.start, left: ErrandSet.first(checklist.errand_count) }
}

pub fn State.goal(checklist: Checklist) -> State {
  State { node: checklist.trip.end, left: ErrandSet.empty() }
}

// A tie goes to the state that's further along, so that the search follows one of many equally good
// routes to its end, and doesn't advance all of them together.
fn comes_first(a: Entry, b: Entry) -> Bool {
  (b.haste, a.estimate, a.state.left, b.cost) < (a.haste, b.estimate, b.state.left, a.cost)
}

fn Search.try_steps(
  edit self,
  town: Town,
  checklist: Checklist,
  bounds: Bounds,
  state: State,
  cost: Cost,
) {
  proved require checklist.is_for(town) and state != State.goal(checklist)
  proved require @is_sound(town, checklist) and @is_in_order() and reaches(@labels, state, cost)
  proved require bounds.are_complete(town)

  // Trying the steps from a way that has since been beaten would only waste time.
  proved require @labels[state].cost == cost
  claim never panics except [plus]
  claim @is_sound(town, checklist) and @is_in_order() and @good_enough == old @good_enough
  claim @extends(old self, bounds) and improves(old @labels, @labels)
  claim @work_left() <= (old self).work_left()
  claim has_tried_steps(town, checklist, bounds, @labels, state, cost)

  spec depth = Depth { steps: @labels[state].depth.steps + 1 }
  has_hours_ahead = state.left.has_any(checklist.timed)
  if has_hours_ahead and is_too_late(checklist, state.left, time_at(checklist, state.left, cost)) {
    return
  }

  services = town.services_at[state.node]
  for at, service in services {
    // Trying a step only adds to what the search knows.
    invariant @is_sound(town, checklist) and @is_in_order() and @good_enough == old @good_enough

    // Each label that it lowers is queued, and the search comes no further from its end.
    invariant @extends(old self, bounds) and improves(old @labels, @labels)
    invariant @work_left() <= (old self).work_left()
    invariant leads_back_to(@labels, state, cost, depth)
    invariant every tried in services[..at] {
      has_tried_service(town, checklist, bounds, @labels, state, cost, tried)
    }

    errand = checklist.errand_of[service] else continue
    if not checklist.is_ready(errand, state.left) { continue }
    place = town.services[service]
    wait = place.wait_from(time_at(checklist, state.left, cost)) else continue
    extra = plus(wait, checklist.premium(place, errand))
    label = Label {
      cost: plus(cost, extra),
      step: :serve(service, errand),
      depth: proof_only(depth),
    }

    next = State { ..state, left: state.left.without(errand) }
    spec before = self
    @reach(bounds, next, label)
    proof stay_traceable(town, checklist, before.labels, @labels, next, label)
    proof extensions_chain(old self, before, self, bounds)

    // Nothing is gained by putting off an errand that's ready and is no cheaper elsewhere, unless
    // the time that it takes could make another miss its hours. Without this, a mall with n such
    // errands would be left with each of their 2^n subsets.
    if extra == 0 and (place.cost == 0 or not has_hours_ahead) { return }
  }

  links = town.exits[state.node]
  for at, link in links {
    // The same goes for the roads, and the services stay tried.
    invariant @is_sound(town, checklist) and @is_in_order() and @good_enough == old @good_enough
    invariant @extends(old self, bounds) and improves(old @labels, @labels)
    invariant @work_left() <= (old self).work_left()
    invariant leads_back_to(@labels, state, cost, depth)
    invariant every tried in services {
      has_tried_service(town, checklist, bounds, @labels, state, cost, tried)
    }

    invariant every tried in links[..at] { has_tried_link(bounds, @labels, state, cost, tried) }

    label = Label {
      cost: plus(cost, link.cost),
      step: :travel(link.road),
      depth: proof_only(depth),
    }

    next = State { ..state, node: link.node }
    spec before = self
    @reach(bounds, next, label)
    proof stay_traceable(town, checklist, before.labels, @labels, next, label)
    proof extensions_chain(old self, before, self, bounds)
  }
}

// Keeps this way to the state if it's cheaper than any before. It has to be strictly cheaper, or
// roads that cost nothing could lead the labels round in a circle.
fn Search.reach(edit self, bounds: Bounds, state: State, label: Label) {
  proved require bounds.can_look_up(state.node, state.left)
  claim never panics except [plus]
  claim improves(old @labels, @labels) and @work_left() <= (old self).work_left()
  claim every other, kept in @labels {
    (old @labels).get(other) == kept or (other == state and kept == label)
  }

  claim if (old self).queues_only_reached() { @queues_only_reached() }
  claim @good_enough == old @good_enough and if (old self).is_in_order() { @is_in_order() }
  claim @extends(old self, bounds) and covers(@labels, bounds, state, label.cost)

  if @labels.get(state) is some(known) and known.cost <= label.cost { return }
  rest = bounds.at(state.node, state.left) else return
  @labels[state] = label
  estimate = plus(label.cost, rest)
  haste = @haste_for(state.left, estimate)
  if haste > 0 and not state.left.is_empty() { @hurried += 1 }
  @queue.push(Entry { haste, estimate, cost: label.cost, state }, comes_first)
}

// A state that may lead to a route that's good enough is hurried, and the more so the fewer errands
// it has left. That gets to the end without trying every way to fill the time. But it may come back
// to the same states again and again, so only a few entries are hurried for each state.
fn Search.haste_for(self, left: ErrandSet, estimate: Cost) -> Size {
  may_hurry = left.is_empty() or @hurried <= 4 * @labels.size
  if may_hurry and estimate <= @good_enough { 1 + max_errands - left.count() } else { 0 }
}

// Follows the labels back from the goal, and returns their steps in the order that they're taken.
fn trace_back(
  town: Town,
  checklist: Checklist,
  labels: Map<State, Label>,
  to_end: ProofOnly<List<Cost?>>,
) -> List<Step> {
  proved require checklist.is_for(town) and are_traceable(town, checklist, labels)
  proved require labels.has(State.goal(checklist))
  spec cost = labels[State.goal(checklist)].cost
  spec all = ErrandSet.first(checklist.errand_count)
  proved require is_exact(town, to_end, checklist.trip.end)
    and none_ends_for_less(labels, to_end, cost)
  claim never panics
  claim finishes(town, checklist, result, checklist.trip.start, all)
  claim ends_directly(town, checklist, to_end, result, checklist.trip.start, all)
  spec limit = checklist.trip.departure + cost + checklist.base_costs.sum()
  claim ends_by(town, result, checklist.trip.departure, limit)

  var steps = List<Step>(), state = State.goal(checklist)
  proof bases_are_within_the_total(checklist, state.left)
  proof bases_are_within_the_total(checklist, all)
  loop {
    invariant finishes(town, checklist, steps.reversed(), state.node, state.left)
    invariant ends_directly(town, checklist, to_end, steps.reversed(), state.node, state.left)
    invariant reaches(labels, state, cost - steps.sum(taken => step_cost(town, checklist, taken)))
    invariant ends_by(
      town,
      steps.reversed(),
      clock(checklist, state.left, labels[state].cost),
      limit,
    )
    decreases (labels[state].cost, labels[state].depth.steps)

    step = labels[state].step
    spec (later, rest) = (state, steps.reversed())
    match step {
      :set_out => return steps.reversed()
      :travel(road) => state.node = town.roads[road].other_end(state.node)
      :serve(_, errand) => state.left = state.left.adding(errand)
    }

    proof step_is_in_time(town, checklist, labels, state, later, rest, limit)
    steps.push(step)
    prove steps.reversed() == [step] + rest
    proof steps_cost_no_less(town, checklist, to_end, steps.reversed(), state.node, state.left)
  }
}

// The claims are written in these terms, which are never compiled.

// Whether the plan's route is valid, uses only the checklist's places, keeps their hours and ends
// short of the horizon.
pub spec fn is_in_the_running(town: Town, checklist: Checklist, plan: Plan) -> Bool {
  is_rival(town, checklist, plan.route)
    and rules.can_be_kept(town, checklist.trip.departure, plan)
    and not is_beyond(checklist.horizon, plan.ends - checklist.trip.departure)
}
