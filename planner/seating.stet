// Shares the spare seats among the parties.

import ./request { Party }
import ./search { Network, Route }

pub data Seating {
  // The route for each party, which is empty if the party is stranded.
  routes: List<Route>,
  // What remains on each flight.
  seats_left: List<Int>,
}

pub spec fn Seating.is_sound(self, network: Network, parties: [Party]) -> Bool {
  @routes.size == parties.size and every index, route in @routes {
    route.size == 0 or network.is_workable(parties[index], route)
  }
}

// Each priority is settled before the next, so nobody is delayed for a party with a lower one.
pub fn seat(network: Network, parties: [Party]) -> Seating {
  claim result.is_sound(network, parties)

  // Large parties go before small ones, which can fill the gaps that they leave.
  var order = List.filled_by(parties.size, index => index)
  order.sort_with((a, b) => rank(parties[a]) > rank(parties[b]))

  var seating = Seating {
    routes: List<Route>.filled(parties.size, []),
    seats_left: network.timetable.flights.map(flight => Int(flight.spare_seats)),
  }

  for equals in order.chunks_by(index => parties[index].priority) {
    invariant seating.is_sound(network, parties)

    seating = seat_equals(network, parties, seating, equals)
  }

  seating
}

fn rank(party: Party) -> (Int, Int) { (party.priority, party.travelers.size) }

// Seats parties that have the same priority. One may take the seats that were another's only hope,
// when it had other choices itself. So each stranded party gets a try at choosing first, and that
// order is kept if it strands fewer people.
fn seat_equals(network: Network, parties: [Party], before: Seating, equals: [Int]) -> Seating {
  proved require before.is_sound(network, parties)
  claim result.is_sound(network, parties)

  var order = copy equals
  var best = seat_in_order(network, parties, before, order)
  for hopeful in equals {
    invariant best.is_sound(network, parties)

    if not best.routes[hopeful].is_empty() { continue }
    if before.route_for(network, parties[hopeful]) is none { continue }

    new_order = [hopeful] + order.filter(other => other != hopeful)
    attempt = seat_in_order(network, parties, before, new_order)
    if attempt.people_seated(parties) > best.people_seated(parties) {
      best = attempt
      order = new_order
    }
  }

  best
}

// Gives each party in turn the earliest route that still has room for all of it.
fn seat_in_order(network: Network, parties: [Party], before: Seating, order: [Int]) -> Seating {
  proved require before.is_sound(network, parties)
  claim result.is_sound(network, parties)

  var seating = copy before
  for turn in order {
    invariant seating.is_sound(network, parties)

    route = seating.route_for(network, parties[turn]) else continue
    for index in route { seating.seats_left[index] -= parties[turn].travelers.size }
    seating.routes[turn] = route
  }

  seating
}

fn Seating.route_for(self, network: Network, party: Party) -> Route? {
  network.earliest_workable(party, index => @seats_left[index] >= party.travelers.size)
}

fn Seating.people_seated(self, parties: [Party]) -> Int {
  var people = 0
  for index, route in @routes {
    if not route.is_empty() { people += parties[index].travelers.size }
  }

  people
}
