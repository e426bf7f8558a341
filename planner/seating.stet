// Shares the spare seats among the parties.

import ./request { Party }
import ./search { Network, Route }

pub data Seating {
  // The route for each party, which is empty if the party is stranded.
  routes: List<Route>,
  // What remains on each flight.
  seats_left: List<Int>,
}

// Each priority is settled before the next, so nobody is delayed for a party with a lower one.
pub fn seat(network: Network, parties: [Party]) -> Seating {
  // Large parties go before small ones, which can fill the gaps that they leave.
  var order = List.filled_by(parties.size, index => index)
  order.sort_with((a, b) => rank(parties[a]) > rank(parties[b]))

  var seating = Seating {
    routes: List<Route>.filled(parties.size, []),
    seats_left: network.timetable.flights.map(flight => Int(flight.spare_seats)),
  }

  for equals in order.chunks_by(index => parties[index].priority) {
    seating = seat_equals(network, parties, seating, equals)
  }

  seating
}

fn rank(party: Party) -> (Int, Int) { (party.priority, party.travelers.size) }

// Seats parties that have the same priority. One may take the seats that were another's only hope,
// when it had other choices itself. So each stranded party gets a try at choosing first, and that
// order is kept if it strands fewer people.
fn seat_equals(network: Network, parties: [Party], before: Seating, equals: [Int]) -> Seating {
  var order = copy equals
  var best = seat_in_order(network, parties, before, order)
  for hopeful in equals {
    if not best.routes[hopeful].is_empty() { continue }
    if before.route_for(network, parties[hopeful]) is none { continue }

    new_order = [hopeful] + order.filter(other => other != hopeful)
    attempt = seat_in_order(network, parties, before, new_order)
    if attempt.people_seated(parties) > best.people_seated(parties) {
      best = attempt
      order = new_order
    }
  }

  best
}

// Gives each party in turn the earliest route that still has room for all of it.
fn seat_in_order(network: Network, parties: [Party], before: Seating, order: [Int]) -> Seating {
  var seating = copy before
  for turn in order {
    route = seating.route_for(network, parties[turn]) else continue
    for index in route { seating.seats_left[index] -= parties[turn].travelers.size }
    seating.routes[turn] = route
  }

  seating
}

fn Seating.route_for(self, network: Network, party: Party) -> Route? {
  network.earliest_workable(party, index => @seats_left[index] >= party.travelers.size)
}

fn Seating.people_seated(self, parties: [Party]) -> Int {
  var people = 0
  for index, route in @routes {
    if not route.is_empty() { people += parties[index].travelers.size }
  }

  people
}
