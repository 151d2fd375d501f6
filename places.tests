import ./town { Road, Service }
import ./trip { Trip }

test "a service that the trip can't pass is matched with no errand" {
  town = Town.new(2, [], ["mail", "cash", "bread", "cash"].map(kind => Service { node: 0, kind }))
  trip = Trip { start: 0, end: 1, errands: ["cash", "mail"] }
  list = near(town, Checklist.new(town, trip), Travel.new(town, trip), 100)
  expect list.errand_of == [none, none, none, none] and list.horizon is none
}

test "a place that's too far is left out, and sets the horizon in place of a base cost" {
  // The ways by the three cash machines cost 0, 20 and 40.
  roads = List.filled_by(2, from => Road { from, to: from + 1, cost: 10 })
  town = Town.new(3, roads, List.filled_by(3, node => Service {
    node,
    kind: "cash",
    cost: u32(7 - node),
  }))

  trip = Trip { start: 0, end: 0, errands: ["cash"] }
  (least, base_cost, horizon) = each((9, 7, some(20)), (10, 6, some(40)), (20, 5, none))
  list = near(town, Checklist.new(town, trip), Travel.new(town, trip), least)
  expect list.base_costs == [u32(base_cost)] and list.horizon == horizon
}
