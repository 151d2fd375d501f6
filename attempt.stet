// What the ways of planning have in common: what they aim for, how much work they may do, and what
// they answer. planner.stet says which of them is used when.

import ./checklist { Checklist }
import ./distances { Cost }
import ./route { Route, is_true }
import ./rules { Plan }
import ./town { Town }
import ./trip { Trip }

// Which route will do. It has to be in time either way.
pub type Aim =
  | cheapest
  // Any route that costs no more than this, or the cheapest if they all cost more.
  | good_enough(Cost)

// A route that costs no more than this can be taken without looking for a cheaper one.
pub fn Aim.enough(self) -> Cost {
  match self {
    :cheapest => 0  // Nothing is cheaper than a route that's free.
    :good_enough(cost) => cost
  }
}

// A way of planning that always finishes returns a `Route?`, which is none if there's no route. One
// that may give up returns this.
pub type Attempt = settled(Route?) | gave_up

// A limit on work, which several searches can share. It counts the states that they reach.
pub type Budget {
  // It's none if there's no limit.
  pub readonly states_left: Int?,

  // How many states the latest search reached.
  pub readonly last_spent: Size = 0,
}

pub fn Budget.unlimited() -> Budget { Budget { states_left: none } }

pub fn Budget.of(states: Int) -> Budget { Budget { states_left: states } }

pub fn Budget.covers(self, states: Size) -> Bool { states <= (@states_left else states) }

pub fn Budget.spend(edit self, states: Size) {
  if @states_left is some(left) { @states_left = max(left, states) - states }
  @last_spent = states
}

// The claims are written in these terms, which are never compiled.

// Whether any route that's good enough would be in time.
pub spec fn can_settle_for(trip: Trip, aim: Aim) -> Bool {
  if aim is :good_enough(cost) { rules.meets_the_deadline(trip, trip.departure + cost) }
}

// Whether it's a true route that's in time, and is good enough or ends no later than any plan that
// the checklist allows, or it's none and there's no such plan.
pub spec fn is_the_answer(town: Town, checklist: Checklist, aim: Aim, answer: Route?) -> Bool {
  if answer is some(route) {
    is_true(town, checklist.trip, route)
      and rules.meets_the_deadline(checklist.trip, route.ends)
      and (route.cost <= aim.enough() or every rival: Plan {
        if checklist.allows(town, rival) { route.ends <= rival.ends }
      })
  } else {
    every rival: Plan { not checklist.allows(town, rival) }
  }
}
