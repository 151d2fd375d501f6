import ./town { Service, Town }
import ./trip { Trip }
import ./test/shared/builders { periods }

test "it's too late once the errands that shut first can't all fit in before then" {
  services = [("a", 20), ("b", 25), ("c", 100)].map(((kind, closes)) => Service {
    node: 0,
    kind,
    cost: 10,
    hours: periods([(0, closes)]),
  })

  town = Town.new(1, [], services + [Service { node: 0, kind: "d", cost: 1000 }])
  list = Checklist.new(town, Trip { start: 0, end: 0, errands: ["a", "b", "c", "d"] })
  all = ErrandSet.first(4)
  (left, last_chance) = each((all, 5), (all.without(0), 15), (all.without(0).without(1), 90))
  expect not is_too_late(list, left, last_chance) and is_too_late(list, left, last_chance + 1)
}
