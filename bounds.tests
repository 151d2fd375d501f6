import ./places
import ./town { Road, Service }
import ./trip { Before, Trip }

// A street from 0 to 3, with a pharmacy at 1 and cash machines at 2 and 3. No road leads to 4.
fn bounds_for(order: List<Before>) -> Bounds {
  roads = List.filled_by(3, from => Road { from, to: from + 1, cost: 10 })
  services = [
    Service { node: 1, kind: "pharmacy", cost: 7 },
    Service { node: 2, kind: "cash", cost: 5 },
    Service { node: 3, kind: "cash", cost: 2 },
  ]

  town = Town.new(5, roads, services)
  trip = Trip { start: 0, end: 3, errands: ["cash", "pharmacy"], order }
  Bounds.new(town, Checklist.new(town, trip), Travel.new(town, trip))
}

test "the bound is that of the hardest errand left" {
  bounds = bounds_for([])
  expect bounds.at(2, ErrandSet.empty()) == 10
  expect bounds.at(2, ErrandSet.first(1)) == 10
  expect bounds.at(2, ErrandSet.first(2)) == 30
  expect bounds.at(4, ErrandSet.empty()) is none
}

test "the bound knows that a condition means going back" {
  expect bounds_for([]).at(0, ErrandSet.first(2)) == 30
  expect bounds_for([Before { first: "cash", then: "pharmacy" }]).at(0, ErrandSet.first(2)) == 53
}

test "there's no bound if an errand that's left is out of reach, so the search goes no further" {
  road = Road { from: 0, to: 1, cost: 10, is_one_way: true }
  town = Town.new(2, [road], [Service { node: 0, kind: "cash" }])
  trip = Trip { start: 0, end: 1, errands: ["cash"] }
  bounds = Bounds.new(town, Checklist.new(town, trip), Travel.new(town, trip))
  expect bounds.at(0, ErrandSet.first(1)) == 10
  expect bounds.at(1, ErrandSet.first(1)) is none
}

test "a bound is no higher than it takes to put a node beyond the horizon" {
  // A street from 0 to 9, with a cash machine at each end. The way by the far one costs 180.
  roads = List.filled_by(9, from => Road { from, to: from + 1, cost: 10 })
  town = Town.new(10, roads, [0, 9].list().map(node => Service { node, kind: "cash", cost: 30 }))
  trip = Trip { start: 0, end: 0, errands: ["cash"] }
  travel = Travel.new(town, trip)
  bounds = Bounds.new(town, places.near(town, Checklist.new(town, trip), travel, 0), travel)
  expect bounds.by_way_of[0] == [0, 10, 20, 30, 40, 50, 60, 70, 70, 60]
}
