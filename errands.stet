// Finds the cheapest route that passes one place of each required kind, choosing both the places
// and their order.

pub module

import ./town as towns

pub type Town = towns.Town
pub type Road = towns.Road
pub type Service = towns.Service
pub type TownError = towns.TownError
