// What the search keeps true as it goes, and why that makes its answer right.

part of search

// Whether the state has been reached for this cost or less.
spec fn reaches(labels: Map<State, Label>, state: State, cost: Int) -> Bool {
  labels.get(state) is some(label) and label.cost <= cost
}

spec data Depth { steps: Int }

// Whether the state has been reached for less than this, or for the same in fewer steps. Following
// labels back can't then go round in a circle, even by roads that cost nothing.
spec fn leads_back_to(labels: Map<State, Label>, state: State, cost: Int, depth: Depth) -> Bool {
  labels.get(state) is some(label)
    and (label.cost < cost or (label.cost == cost and 0 <= label.depth.steps < depth.steps))
}

// The search ends because this falls. An entry is only queued when a label's cost falls by 1 or
// more, and each free place in the Map, which has fewer than 2^32, counts as dearer than any Int.
spec fn Search.work_left(self) -> Int {
  claim result >= 0

  @queue.items().size
    + @labels.values().sum(label => label.cost)
    + ((1 << 32) - @labels.size) * (Int.max_value() + 1)
}

// Each state has kept its label, or got a cheaper one.
spec fn improves(before: Map<State, Label>, after: Map<State, Label>) -> Bool {
  every state, label in before {
    after.get(state) is some(now) and (now == label or now.cost < label.cost)
  }
}

spec fn Search.is_sound(self, town: Town, checklist: Checklist) -> Bool {
  are_traceable(town, checklist, @labels) and @queues_only_reached()
}

spec fn Search.queues_only_reached(self) -> Bool {
  every entry in @queue.items() { reaches(@labels, entry.state, entry.cost) }
}

spec fn are_traceable(town: Town, checklist: Checklist, labels: Map<State, Label>) -> Bool {
  every state, label in labels { is_traceable(town, checklist, labels, state, label) }
}

// Whether the label's step is a legal one, from a state that has been reached cheaply enough.
spec fn is_traceable(
  town: Town,
  checklist: Checklist,
  labels: Map<State, Label>,
  state: State,
  label: Label,
) -> Bool {
  label.depth.steps >= 0 and match label.step {
    :set_out => state.node == checklist.trip.start
      and state.left == ErrandSet.first(checklist.errand_count)
      and label.cost == 0
    :travel(road) => road < town.roads.size and {
      from = town.roads[road].other_end(state.node)
      town.roads[road].leads(from, state.node)
        and leads_back_to(
          labels,
          State { ..state, node: from },
          label.cost - town.roads[road].cost,
          label.depth,
        )
    }
    :serve(service, errand) => {
      left = state.left.adding(errand)
      can_serve(town, checklist, service, errand, state.node, left)
        and left.without(errand) == state.left
        and checklist.base_costs[errand] <= town.services[service].cost
        and {
          at_the_start = label.cost - premium_of(town, checklist, service)
          leads_back_to(labels, State { ..state, left }, at_the_start, label.depth)
            and rules.is_open_for(town, service, clock(checklist, left, at_the_start))
        }
    }
  }
}

proof fn stay_traceable(
  town: Town,
  checklist: Checklist,
  before: Map<State, Label>,
  after: Map<State, Label>,
  state: State,
  label: Label,
) {
  require are_traceable(town, checklist, before), improves(before, after)
  require is_traceable(town, checklist, before, state, label)
  require every other, kept in after {
    before.get(other) == kept or (other == state and kept == label)
  }

  claim are_traceable(town, checklist, after)
}

// The state that a label's step is from may have been reached sooner since, which does no harm.
proof fn step_is_in_time(
  town: Town,
  checklist: Checklist,
  labels: Map<State, Label>,
  from: State,
  to: State,
  rest: [Step],
  limit: Int,
) {
  require checklist.is_for(town),
    labels.has(to),
    is_traceable(town, checklist, labels, to, labels[to])
  require match labels[to].step {
    :set_out => false
    :travel(road) => from == State { ..to, node: town.roads[road].other_end(to.node) }
    :serve(_, errand) => from == State { ..to, left: to.left.adding(errand) }
  }

  require ends_by(town, rest, clock(checklist, to.left, labels[to].cost), limit)
  claim labels.has(from)
    and ends_by(
      town,
      [labels[to].step] + rest,
      clock(checklist, from.left, labels[from].cost),
      limit,
    )

  spec label = labels[to]
  spec now = clock(checklist, from.left, labels[from].cost)
  match label.step {
    :set_out => {}
    :travel(road) => sooner_is_no_later(
      town,
      rest,
      now + town.roads[road].cost,
      clock(checklist, to.left, label.cost),
      limit,
    )
    :serve(service, errand) => {
      one_base_less(checklist, from.left, errand)
      spec begins = clock(checklist, from.left, label.cost - premium_of(town, checklist, service))
      stop_before(town, service, errand, rest, now, begins, limit)
    }
  }
}
