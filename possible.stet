// Whether a trip has any route at all, which is far quicker to tell than which is cheapest. With no
// costs to compare, an errand is done as soon as it can be, and there's no point in coming back to
// a node with the same errands left and more besides.

part proofs/possible

import ./bounds { Bounds, bound_is_low_enough }
import ./checklist { Checklist }
import ./errand_set { Errand, ErrandSet }
import ./proofs/rivals { are_still_to_do, is_point, is_rival }
import ./route { Route, Stop, after_a_stop, can_serve, leave, when_none_is_left }
import ./rules
import ./search { State }
import ./sums { plus }
import ./town { Town, has_link }
import ./travel { Travel }

// One-way roads can make this as hard as any puzzle. A quick try gives up after about as long as it
// took to work out the bounds.
pub type Effort = quick | full

// The states whose steps have been tried. For each node, it has the positions of those that are
// there and haven't been bettered.
type Tried { states: List<State> = [], best_at: List<List<Size>> }

// Whether the trip has no route among the checklist's places. A quick try may miss that.
internal fn is_ruled_out(town: Town, checklist: Checklist, travel: Travel, effort: Effort) -> Bool {
  proved require checklist.is_for(town)
  proved require travel.is_for(town, checklist.trip)
  claim never panics except [plus]
  claim if result {
    every route: Route { not is_rival(town, checklist, route) }
  }

  claim if effort == :full and not result { rules.is_possible(town, checklist.trip) }

  bounds = Bounds.new(town, checklist, travel)
  var tried = Tried { best_at: List.filled(town.node_count, []) }
  var comparisons_left = 16 * checklist.errand_count * (town.exits.size + town.roads.size)

  // Taking the newest state first carries the fewest errands as far as they'll go, and that makes
  // most of the older ones pointless.
  var waiting: List<State> = [State.first(checklist)]
  proof can_set_out(town, checklist)
  while waiting.pop() is some(state) {
    // A traveler could get to each state that's waiting, and none that matters has been left out.
    invariant tried.is_in_order() and tried.best_at.size == town.node_count
    invariant every other in waiting { can_get_to(town, checklist, other, tried.states.size) }
    invariant is_thorough(town, checklist, bounds, tried.states, waiting)

    // A list has room for no more than 2^48 items.
    decreases ((1 << 48) - tried.states.size, waiting.size)

    spec before = tried.states
    spec rest = waiting
    prove is_thorough(town, checklist, bounds, before, rest + [state])
    prove can_get_to(town, checklist, state, before.size)
    prove state.node < town.node_count
    if effort == :quick {
      if comparisons_left < 0 { return false }
      comparisons_left -= 1 + tried.best_at[state.node].size
    }

    if tried.has_one_as_good_as(state) or bounds.at(state.node, state.left) is none {
      proof stays_thorough_without(town, checklist, bounds, before, rest, state)
      continue
    }

    tried.add(state)
    if state == State.goal(checklist) {
      proof the_goal_has_a_route(town, checklist, before.size)
      return false
    }

    next = next_states(town, checklist, state)
    proof stays_thorough(town, checklist, bounds, before, rest, state, next)
    proof can_go_on(town, checklist, rest, state, next, before.size)
    waiting.append(next)
  }

  proof no_route_is_left(town, checklist, bounds, tried.states)
  true
}

fn Tried.has_one_as_good_as(self, state: State) -> Bool {
  proved require @is_in_order() and state.node < @best_at.size
  claim if result {
    any other in @states { is_as_good(other, state) }
  }

  @best_at[state.node].any(index => state.left.has_all(@states[index].left))
}

fn Tried.add(edit self, state: State) {
  proved require @is_in_order() and state.node < @best_at.size
  claim @is_in_order() and @best_at.size == (old @best_at).size
  claim @states == old @states + [state]

  @best_at[state.node].retain(index => not @states[index].left.has_all(state.left))
  @best_at[state.node].push(@states.size)
  @states.push(state)
}

// Does an errand if one is ready here, and otherwise takes each road.
fn next_states(town: Town, checklist: Checklist, state: State) -> List<State> {
  proved require checklist.is_for(town) and state.node < town.node_count
  claim every next in result { is_a_step(town, checklist, state, next) }
  claim are_enough(town, checklist, state, result)

  for service in town.services_at[state.node] {
    if checklist.errand_of[service] is some(errand) and checklist.is_ready(errand, state.left) {
      return [State { ..state, left: state.left.without(errand) }]
    }
  }

  town.exits[state.node].map(link => State { ..state, node: link.node })
}
