// Shares the spare seats among the parties.

import ./request { Party }
import ./search { Network, Route }

pub data Seating {
  // The route for each party, which is empty if the party is stranded.
  routes: List<Route>,
  // What remains on each flight.
  seats_left: List<Int>,
}

pub fn seat(network: Network, parties: [Party]) -> Seating {
  // Large parties go before small ones, which can fill the gaps that they leave.
  var order = List.filled_by(parties.size, index => index)
  order.sort_with((a, b) => rank(parties[a]) > rank(parties[b]))

  seat_in_order(network, parties, order)
}

fn rank(party: Party) -> (Int, Int) { (party.priority, party.travelers.size) }

// Gives each party in turn the earliest route that still has room for all of it.
fn seat_in_order(network: Network, parties: [Party], order: [Int]) -> Seating {
  var routes = List<Route>.filled(parties.size, [])
  var seats_left: List<Int> = network.timetable.flights.map(flight => Int(flight.spare_seats))
  for turn in order {
    party = parties[turn]
    size = party.travelers.size
    route = network.earliest_workable(party, index => seats_left[index] >= size) else continue

    for index in route { seats_left[index] -= size }
    routes[turn] = route
  }

  Seating { routes, seats_left }
}
