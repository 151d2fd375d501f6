// Whether a trip has any route at all, which is far quicker to tell than which is cheapest. With no
// costs to compare, an errand is done as soon as it can be, and there's no point in coming back to
// a node with the same errands left and more besides.

import ./bounds { Bounds }
import ./checklist { Checklist }
import ./rules
import ./search { State }
import ./sums { plus }
import ./town { Town }
import ./travel { Travel }

// One-way roads can make this as hard as any puzzle. A quick try gives up after about as long as it
// took to work out the bounds.
pub type Effort = quick | full

// The states whose steps have been tried. For each node, it has the positions of those that are
// there and haven't been bettered.
type Tried { states: List<State> = [], best_at: List<List<Size>> }

// Whether the trip has no route. A quick try may miss that.
internal fn is_ruled_out(town: Town, checklist: Checklist, travel: Travel, effort: Effort) -> Bool {
  proved require checklist.is_for(town) and checklist.horizon is none
  proved require travel.is_for(town, checklist.trip)
  claim never panics except [plus]
  claim if result { not rules.is_possible(town, checklist.trip) }
  claim if effort == :full and not result { rules.is_possible(town, checklist.trip) }

  bounds = Bounds.new(town, checklist, travel)
  var tried = Tried { best_at: List.filled(town.node_count, []) }
  var comparisons_left = 16 * checklist.errand_count * (town.exits.size + town.roads.size)

  // Taking the newest state first carries the fewest errands as far as they'll go, and that makes
  // most of the older ones pointless.
  var waiting: List<State> = [State.first(checklist)]
  while waiting.pop() is some(state) {
    if effort == :quick {
      if comparisons_left < 0 { return false }
      comparisons_left -= 1 + tried.best_at[state.node].size
    }

    if tried.has_one_as_good_as(state) or bounds.at(state.node, state.left) is none { continue }
    tried.add(state)
    if state == State.goal(checklist) { return false }
    waiting.append(next_states(town, checklist, state))
  }

  true
}

fn Tried.has_one_as_good_as(self, state: State) -> Bool {
  @best_at[state.node].any(index => state.left.has_all(@states[index].left))
}

fn Tried.add(edit self, state: State) {
  @best_at[state.node].retain(index => not @states[index].left.has_all(state.left))
  @best_at[state.node].push(@states.size)
  @states.push(state)
}

// Does an errand if one is ready here, and otherwise takes each road.
fn next_states(town: Town, checklist: Checklist, state: State) -> List<State> {
  for service in town.services_at[state.node] {
    if checklist.errand_of[service] is some(errand) and checklist.is_ready(errand, state.left) {
      return [State { ..state, left: state.left.without(errand) }]
    }
  }

  town.exits[state.node].map(link => State { ..state, node: link.node })
}
