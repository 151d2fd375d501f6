import ./hours { Period }
import ./town { Road }

fn corner() -> Town {
  Town.new(2, [], ["mail", "cash", "bread", "cash"].map(kind => Service { node: 0, kind }))
}

test "each service is matched with the errand of its kind" {
  list = Checklist.new(corner(), Trip { start: 0, end: 0, errands: ["cash", "mail"] })
  expect list.errand_of == [1, 0, none, 0]
}

test "a service that the trip can't pass is matched with no errand" {
  trip = Trip { start: 0, end: 1, errands: ["cash", "mail"] }
  list = Checklist.new(corner(), trip).narrowed(corner(), Travel.new(corner(), trip), 100)
  expect list.errand_of == [none, none, none, none] and list.horizon is none
}

test "a place that's too far is left out, and sets the horizon in place of a base cost" {
  // The ways by the three cash machines cost 0, 20 and 40.
  roads = List.filled_by(2, from => Road { from, to: from + 1, cost: 10 })
  town = Town.new(3, roads, List.filled_by(3, node => Service {
    node,
    kind: "cash",
    cost: u32(7 - node),
  }))

  trip = Trip { start: 0, end: 0, errands: ["cash"] }
  (least, base_cost, horizon) = each((9, 7, some(20)), (10, 6, some(40)), (20, 5, none))
  list = Checklist.new(town, trip).narrowed(town, Travel.new(town, trip), least)
  expect list.base_costs == [u32(base_cost)] and list.horizon == horizon
}

test "the start and the end have to be nodes" {
  node = each(-1, 2, Int.min_value(), Int.max_value())
  expect Checklist.new(corner(), Trip { start: node, end: 0 }) fails :no_such_node(node)
  expect Checklist.new(corner(), Trip { start: 0, end: node }) fails :no_such_node(node)
}

test "an errand can't be listed twice" {
  trip = Trip { start: 0, end: 1, errands: ["cash", "mail", "cash"] }
  expect Checklist.new(corner(), trip) fails :repeated_errand("cash")
}

test "a trip can have 64 errands, and no more" {
  var trip = Trip { start: 0, end: 1, errands: List.filled_by(64, number => "errand {number}") }
  expect Checklist.new(corner(), trip).errand_count == 64
  trip.errands.push("one more")
  expect Checklist.new(corner(), trip) fails :too_many_errands
}

// The horizon for a trip that leaves at 10, when one of its two places has these hours.
fn horizon_with(periods: [(u32, u32)]) -> Cost? {
  hours = periods.map(((opens, closes)) => Period { opens, closes })
  services = [Service { node: 0, kind: "a", hours }, Service { node: 0, kind: "a" }]
  town = Town.new(1, [], services)
  list = Checklist.new(town, Trip { start: 0, end: 0, errands: ["a"], departure: 10 })
  list.while_all_are_open(town).horizon
}

test horizon_with {
  [(10, 30)]          => 21
  [(0, 10), (11, 30)] => 1
  [(0, 9), (10, 30)]  => 21
  [(11, 30)]          => 0
  [(0, 9)]            => 0
}
