// The graph, and the services at its nodes.

import ./distances { Cost }
import ./hours { Period, are_in_order, is_a_timetable, last_period, next_period }

// A road between two nodes. It costs the same in both directions, unless it's one-way.
pub data Road { from: Int, to: Int, cost: u32, is_one_way: Bool = false }

// One kind of service at one node, and what it costs to stop for it, in the same unit as the roads.
// Without hours it's always open, and with an empty list it never is.
pub data Service { node: Int, kind: Text, cost: u32 = 0, hours: List<Period>? = none }

// A road as it's seen from one of its ends. `node` is the other end.
pub data Link { road: Size, node: Size, cost: u32 }

// Build a town once, and plan any number of trips in it.
pub type Town {
  pub readonly node_count: Size,
  pub readonly roads: List<Road>,
  pub readonly services: List<Service>,

  // These are indexed by node.
  internal readonly exits: List<List<Link>>,
  internal readonly entrances: List<List<Link>>,
  internal readonly services_at: List<List<Size>>,
}
  claim @exits.size == @node_count
    and @entrances.size == @node_count
    and @services_at.size == @node_count
  claim every road in @roads { 0 <= road.from < @node_count and 0 <= road.to < @node_count }
  claim every service in @services { 0 <= service.node < @node_count }
  claim every service in @services { service.has_orderly_hours() }
  claim has_only_roads(@exits, @roads, false)
  claim has_only_roads(@entrances, @roads, true)
  claim has_every_road(@exits, @roads, false)
  claim has_every_road(@entrances, @roads, true)
  claim lists_services(@services_at, @services)

// Each case has the position of the first road or service that's at fault.
pub type TownError = road_off_the_map(Int) | service_off_the_map(Int) | hours_out_of_order(Int)

TownError is Shown {
  fn text(self) -> Text {
    match self {
      :road_off_the_map(road) => "road {road} has an end that isn't a node of the town"
      :service_off_the_map(service) => "service {service} isn't at a node of the town"
      :hours_out_of_order(service) => "the hours of service {service} are out of order"
    }
  }
}

// Makes a town whose nodes are numbered from 0. Roads and services are known by their positions in
// these lists.
pub fn Town.new(node_count: Size, take roads: List<Road>, take services: List<Service>) -> Town
    fails TownError {
  claim never panics
  claim terminates
  claim succeeds
    == ((every road in old roads { 0 <= road.from < node_count and 0 <= road.to < node_count })
      and (every service in old services { 0 <= service.node < node_count })
      and every service in old services { service.has_orderly_hours() })

  // A failure names the first road that's off the map, or if there's none, the first such service,
  // or else the first service whose hours are out of order.
  spec stray_road =
    (old roads).find_where(road => not (0 <= road.from < node_count and 0 <= road.to < node_count))

  spec stray_service = (old services).find_where(service => not 0 <= service.node < node_count)
  claim if fails :road_off_the_map(road) { stray_road == road }
  claim if fails :service_off_the_map(service) { stray_road is none and stray_service == service }
  claim if fails :hours_out_of_order(index) {
    stray_road is none
      and stray_service is none
      and (old services).find_where(service => not service.has_orderly_hours()) == index
  }

  claim if succeeds {
    result.node_count == node_count
      and result.roads == old roads
      and result.services == old services
  }

  if roads.find_where(road => not road.is_within(node_count)) is some(road) {
    fail :road_off_the_map(road)
  }

  if services.find_where(service => not 0 <= service.node < node_count) is some(service) {
    fail :service_off_the_map(service)
  }

  for index, service in services {
    if service.hours is some(periods) and not are_in_order(periods) {
      fail :hours_out_of_order(index)
    }
  }

  exits = exits_by_node(node_count, roads)
  entrances = exits_by_node(node_count, roads.map(road => road.reversed()))
  services_at = services_by_node(node_count, services)
  Town { node_count, roads, services, exits, entrances, services_at }
}

pub fn Town.has_node(self, node: Int) -> Bool { 0 <= node < @node_count }

// How long someone who arrives at this time has to wait. It's none if it's too late.
internal fn Service.wait_from(self, arrival: Cost) -> Cost? {
  proved require @has_orderly_hours()
  claim never panics
  claim if result is some(wait) {
    @soonest(arrival) == arrival + wait
  } else {
    @soonest(arrival) is none
  }

  periods = @hours else return 0
  period = try next_period(periods, arrival, @cost)
  max(period.opens - arrival, 0)
}

// A place that's shut may have yet to open, or may have shut for good.
pub type Status = always_open | open_until(u32) | shut

internal fn Service.status_at(self, time: u32) -> Status {
  proved require @has_orderly_hours()
  claim never panics
  claim match result {
    :always_open => @hours is none
    :open_until(closes) => time <= closes and @stays_open(time, closes - time + 1)
    :shut => true
  }

  periods = @hours else return :always_open
  period = next_period(periods, time, 0) else return :shut
  if period.opens <= time { :open_until(period.closes) } else { :shut }
}

// The latest that a stop could begin, if it has to begin by this time. It's none if that's too
// soon.
internal fn Service.last_chance_by(self, time: Cost) -> Cost? {
  proved require @has_orderly_hours()
  claim never panics
  claim result == @latest(time)

  periods = @hours else return time
  period = try last_period(periods, time, @cost)
  min(time, Int(period.closes) - @cost)
}

// Given one end of the road, returns the other.
internal fn Road.other_end(self, node: Int) -> Int {
  if node == @from { @to } else { @from }
}

fn Road.is_within(self, node_count: Size) -> Bool {
  0 <= @from < node_count and 0 <= @to < node_count
}

fn Road.reversed(self) -> Road { Road { ..self, from: @to, to: @from } }

fn exits_by_node(node_count: Size, roads: [Road]) -> List<List<Link>> {
  claim result.size == node_count
  claim has_only_roads(result, roads, false)
  claim has_every_road(result, roads, false)

  var exits = List.filled(node_count, List<Link>())
  for index, road in roads {
    exits[road.from].push(Link { road: index, node: road.to, cost: road.cost })
    if not road.is_one_way {
      exits[road.to].push(Link { road: index, node: road.from, cost: road.cost })
    }
  }

  exits
}

fn services_by_node(node_count: Size, services: [Service]) -> List<List<Size>> {
  claim result.size == node_count and lists_services(result, services)

  var services_at = List.filled(node_count, List<Size>())
  for index, service in services { services_at[service.node].push(index) }
  services_at
}

// The claims are written in these terms, which are never compiled.

// Whether a traveler may take this road from one node to the other.
pub spec fn Road.leads(self, from: Int, to: Int) -> Bool {
  (@from == from and @to == to) or (not @is_one_way and @from == to and @to == from)
}

pub spec fn Service.has_orderly_hours(self) -> Bool {
  if @hours is some(periods) { is_a_timetable(periods) }
}

// Whether a stop that begins at this time would fit inside one period of the hours, if it has any.
pub spec fn Service.is_open_for(self, begins: Int) -> Bool {
  if @hours is some(periods) {
    any period in periods { period.opens <= begins and begins + @cost <= period.closes }
  }
}

// Whether it's open all through any route that sets out at this time, and costs less than the
// limit.
pub spec fn Service.stays_open(self, departure: Int, limit: Int) -> Bool {
  if @hours is some(periods) and limit > 0 {
    any period in periods {
      period.opens <= departure and departure + limit - 1 <= period.closes
    }
  }
}

// When a stop would begin for someone who arrives at this time.
pub spec fn Service.soonest(self, arrival: Int) -> Int? {
  claim if result is some(begins) { arrival <= begins and @is_open_for(begins) }

  periods = @hours else return arrival
  next = try periods.first_where(period => max(arrival, period.opens) + @cost <= period.closes)
  max(arrival, next.opens)
}

pub proof fn none_is_sooner(service: Service, arrival: Int, begins: Int) {
  require service.has_orderly_hours(), arrival <= begins, service.is_open_for(begins)
  claim service.soonest(arrival) is some(soonest) and soonest <= begins
}

// The last time that a stop could begin, if it has to begin by this one.
pub spec fn Service.latest(self, time: Int) -> Int? {
  claim if result is some(begins) { begins <= time and @is_open_for(begins) }

  periods = @hours else return time
  last = try periods.last_where(period => period.opens <= min(time, period.closes - @cost))
  min(time, last.closes - @cost)
}

pub proof fn none_is_later(service: Service, time: Int, begins: Int) {
  require service.has_orderly_hours(), begins <= time, service.is_open_for(begins)
  claim service.latest(time) is some(latest) and begins <= latest
}

pub spec fn has_only_roads(links: [List<Link>], roads: [Road], is_backward: Bool) -> Bool {
  every node in 0..links.size {
    every link in links[node] {
      link.road < roads.size
        and (if not is_backward { roads[link.road].leads(node, link.node) })
        and (if is_backward { roads[link.road].leads(link.node, node) })
        and link.cost == roads[link.road].cost
    }
  }
}

pub spec fn has_every_road(links: [List<Link>], roads: [Road], is_backward: Bool) -> Bool {
  every index in 0..roads.size { has_road(links, roads[index], is_backward) }
}

pub spec fn has_road(links: [List<Link>], road: Road, is_backward: Bool) -> Bool {
  (if not is_backward or not road.is_one_way { has_link(links, road.from, road.to, road.cost) })
    and (if is_backward or not road.is_one_way { has_link(links, road.to, road.from, road.cost) })
}

pub spec fn has_link(links: [List<Link>], from: Int, to: Int, cost: Int) -> Bool {
  0 <= from < links.size and any link in links[from] { link.node == to and link.cost == cost }
}

pub spec fn lists_services(services_at: [List<Size>], services: [Service]) -> Bool {
  (every node in 0..services_at.size {
    every index in services_at[node] { index < services.size and services[index].node == node }
  })
    and every index in 0..services.size {
      0 <= services[index].node < services_at.size and services_at[services[index].node].has(index)
    }
}
