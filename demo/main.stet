// The way home from the office, with three errands. Costs are in minutes.

import errands { Before, Road, Service, Town, Trip }

table Place | label: Str {
  office    | "the office"
  station   | "the station"
  square    | "the square"
  park      | "the park"
  mall      | "the mall"
  home      | "home"
}

fn street(from: Place, to: Place, minutes: u32) -> Road {
  Road { from: Int(from), to: Int(to), cost: minutes }
}

fn offer(place: Place, kind: Str, minutes: u32) -> Service {
  Service { node: Int(place), kind, cost: minutes }
}

fn small_town() -> Town {
  roads = [
    street(:office, :station, 4),
    street(:station, :square, 3),
    street(:square, :home, 6),
    street(:square, :mall, 4),
    street(:station, :park, 5),
    Road { ..street(:mall, :home, 5), is_one_way: true },
    street(:park, :home, 7),
  ]

  services = [
    offer(:station, "pharmacy", 3),
    offer(:station, "cash machine", 12),
    offer(:square, "cash machine", 2),
    offer(:square, "mailbox", 1),
    offer(:park, "mailbox", 1),
    offer(:mall, "pharmacy", 4),
  ]

  Town.new(Place.all.size, roads, services)
}

fn main() {
  town = small_town()
  trip = Trip {
    start: Int(Place.office),
    end: Int(Place.home),
    errands: ["pharmacy", "cash machine", "mailbox"],
    order: [Before { first: "cash machine", then: "pharmacy" }],
  }

  route = errands.cheapest_route(town, trip)
  Console.print(route.nodes.map(node => Place.all[node].label).join(" -> "))
  for stop in route.stops {
    Console.print("  {stop.errand} at {Place.all[stop.node].label}: +{stop.added()} min")
  }

  Console.print("{route.cost} min in all, or {route.direct_cost} with no errands")

  _ = errands.cheapest_route(town, Trip { ..trip, errands: trip.errands + ["florist"] }) catch e {
    Console.print("With flowers too: {e}")
  }
}
