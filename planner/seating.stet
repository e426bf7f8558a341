// Shares the spare seats among the parties.

import ./request { Party }
import ./search { Network, Route }

pub data Seating {
  // The route for each party, which is empty if the party is stranded.
  routes: List<Route>,
  // What remains on each flight.
  seats_left: List<Int>,
}

// The seats that one party takes on one flight.
pub spec fn Seating.seats_taken(self, parties: [Party], party: Int, flight: Int) -> Int {
  is_aboard = 0 <= party < min(parties.size, @routes.size)
    and any index in @routes[party] { index == flight }
  if is_aboard { parties[party].travelers.size } else { 0 }
}

pub spec fn Seating.people_on(self, parties: [Party], flight: Int) -> Int {
  range_list(0, parties.size).sum(party => @seats_taken(parties, party, flight))
}

// Whether every route is workable, no flight is overfull, and the seats left are really free.
pub spec fn Seating.is_sound(self, network: Network, parties: [Party]) -> Bool {
  flights = network.timetable.flights
  @routes.size == parties.size
    and @seats_left.size == flights.size
    and (every index, route in @routes {
      route.size == 0 or network.is_workable(parties[index], route)
    })
    and every index, flight in flights {
      @people_on(parties, index) + max(@seats_left[index], 0) <= flight.spare_seats
    }
}

// Each priority is settled before the next, so nobody is delayed for a party with a lower one.
pub fn seat(network: Network, parties: [Party]) -> Seating {
  claim result.is_sound(network, parties)

  // Large parties go before small ones, which can fill the gaps that they leave.
  var order = List.filled_by(parties.size, index => index)
  order.sort_with((a, b) => rank(parties[a]) > rank(parties[b]))

  var seating = Seating {
    routes: List<Route>.filled(parties.size, []),
    seats_left: network.timetable.flights.map(flight => Int(flight.spare_seats)),
  }

  for equals in order.chunks_by(index => parties[index].priority) {
    invariant seating.is_sound(network, parties)

    seating = seat_equals(network, parties, seating, equals)
  }

  seating
}

fn rank(party: Party) -> (Int, Int) { (party.priority, party.travelers.size) }

// Seats parties that have the same priority. One may take the seats that were another's only hope,
// when it had other choices itself. So each stranded party gets a try at choosing first, and that
// order is kept if it strands fewer people.
fn seat_equals(network: Network, parties: [Party], before: Seating, equals: [Int]) -> Seating {
  proved require before.is_sound(network, parties)
  claim result.is_sound(network, parties)

  var order = copy equals
  var best = seat_in_order(network, parties, before, order)
  for hopeful in equals {
    if not best.routes[hopeful].is_empty() { continue }
    if before.route_for(network, parties[hopeful]) is none { continue }

    new_order = [hopeful] + order.filter(other => other != hopeful)
    attempt = seat_in_order(network, parties, before, new_order)
    if attempt.people_seated(parties) > best.people_seated(parties) {
      best = attempt
      order = new_order
    }
  }

  best
}

// Gives each party in turn the earliest route that still has room for all of it.
fn seat_in_order(network: Network, parties: [Party], before: Seating, order: [Int]) -> Seating {
  proved require before.is_sound(network, parties)
  claim result.is_sound(network, parties)

  var seating = copy before
  for turn in order {
    invariant seating.is_sound(network, parties)

    route = seating.route_for(network, parties[turn]) else continue
    seating.board(parties, turn, route)
  }

  seating
}

fn Seating.board(edit self, parties: [Party], party: Int, take route: Route) {
  proved require @routes.size == parties.size
  claim @routes.size == parties.size and @seats_left.size == (old @seats_left).size
  claim every index, now in @routes {
    now == if index == party { old route } else { (old @routes)[index] }
  }

  claim every flight, left in @seats_left {
    taken = if any index in old route { index == flight } {
      parties[party].travelers.size
    } else {
      0
    }

    left <= (old @seats_left)[flight] - taken
      and @people_on(parties, flight) <= (old self).people_on(parties, flight) + taken
  }

  size = parties[party].travelers.size
  for index in route { @seats_left[index] -= size }

  @routes[party] = route
  prove every flight in 0..@seats_left.size {
    @people_on(parties, flight) - @seats_taken(parties, party, flight)
      == (old self).people_on(parties, flight) - (old self).seats_taken(parties, party, flight)
  } by {
    sum_differs_at(
      range_list(0, parties.size),
      party,
      other => @seats_taken(parties, other, flight),
      other => (old self).seats_taken(parties, other, flight),
    )
  }
}

fn Seating.route_for(self, network: Network, party: Party) -> Route? {
  network.earliest(party, :connections_and_seats(@seats_left))
}

fn Seating.people_seated(self, parties: [Party]) -> Int {
  var people = 0
  for index, route in @routes {
    if not route.is_empty() { people += parties[index].travelers.size }
  }

  people
}
