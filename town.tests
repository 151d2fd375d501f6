import ./test/shared/builders { periods }

test "a road goes both ways unless it's one-way" {
  town = Town.new(
    3,
    [Road { from: 0, to: 1, cost: 4 }, Road { from: 1, to: 2, cost: 7, is_one_way: true }],
    [],
  )

  expect town.exits.map(links => links.map(link => Int(link.node))) == [[1].list(), [0, 2], []]
  expect town.entrances.map(links => links.map(link => Int(link.node))) == [[1].list(), [0], [1]]
  expect town.entrances[2] == [Link { road: 1, node: 1, cost: 7 }]
}

test "a node can offer several services" {
  town = Town.new(2, [], [Service { node: 1, kind: "cash" }, Service { node: 1, kind: "mail" }])
  expect town.services_at[0].is_empty() and town.services_at[1] == [0, 1]
}

test "a road or a service at a node that isn't there is refused" {
  outside = each(-1, 2, Int.min_value(), Int.max_value())
  road = Road { from: 0, to: 1, cost: 1 }
  expect Town.new(2, [road, Road { ..road, from: outside }], []) fails :road_off_the_map(1)
  expect Town.new(2, [Road { ..road, to: outside }], []) fails :road_off_the_map(0)
  expect Town.new(2, [], [Service { node: outside, kind: "cash" }]) fails :service_off_the_map(0)
}

fn cash(times: [(Int, Int)]) -> Service { Service { node: 0, kind: "cash", hours: periods(times) } }

test "hours may be empty, last no time at all, or have the shortest gap" {
  services = [cash([]), cash([(5, 5)]), cash([(0, 106), (107, u32.max_value())])]
  expect Town.new(1, [], services).services == services
}

fn status_at_10(times: [(Int, Int)]) -> Status { cash(times).status_at(10) }

test status_at_10 {
  [(10, 30)]          => :open_until(30)
  [(0, 10), (11, 30)] => :open_until(10)
  [(0, 9), (11, 30)]  => :shut
  [(0, 9)]            => :shut
  []                  => :shut
}

expect Service { node: 0, kind: "cash" }.status_at(10) == :always_open

test "the first service whose hours are out of order is named" {
  muddled = each(
    cash([(107, 90)]),
    cash([(90, 106), (106, 200)]),
    cash([(120, 200), (90, 106)]),
    cash([(0, 1), (2, 3), (5, 4)]),
  )

  expect Town.new(1, [], [muddled]) fails :hours_out_of_order(0)
  expect Town.new(1, [], [cash([(1, 2)]), muddled, muddled]) fails :hours_out_of_order(1)
}

test "anything off the map is reported before hours that are out of order" {
  services = [cash([(107, 90)]), Service { node: 1, kind: "mail" }]
  expect Town.new(1, [], services) fails :service_off_the_map(1)
  expect Town.new(1, [Road { from: 0, to: 1, cost: 1 }], services) fails :road_off_the_map(0)
}

expect "{TownError.road_off_the_map(3)}" == "road 3 has an end that isn't a node of the town"
expect "{TownError.service_off_the_map(5)}" == "service 5 isn't at a node of the town"
expect "{TownError.hours_out_of_order(2)}" == "the hours of service 2 are out of order"
