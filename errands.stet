// Finds the cheapest route that passes one place of each required kind, choosing both the places
// and their order.

pub module

import ./checklist { Checklist }
import ./route as routes
import ./search
import ./town as towns
import ./trip as trips

pub type Town = towns.Town
pub type Road = towns.Road
pub type Service = towns.Service
pub type TownError = towns.TownError
pub type Trip = trips.Trip
pub type Before = trips.Before
pub type TripError = trips.TripError
pub type Route = routes.Route
pub type Stop = routes.Stop

// Returns the cheapest route from the trip's start to its end that does each of its errands once,
// in an order that meets its conditions.
pub fn cheapest_route(town: Town, trip: Trip) -> Route fails TripError {
  checklist = Checklist.new(town, trip)
  search.find_route(town, trip, checklist) else fail :no_route
}
