// Remembers a party's best route. Each try seats every party again, and leaves most of them
// where they were, so searching again for all would take minutes when thousands are short of seats.

import ./comfort { best_route, is_as_good }
import ./request { Party }
import ./search { Limits, Network, Route }

// The best route if just the flights in `full` have filled up. So it's the one to take whenever
// those are full and it has room, whatever has happened on other flights.
pub type Choice { full: List<Size>, route: Route? }

// Whether the party fits on each flight of the route, if just those in `full` have filled up.
spec fn is_open(network: Network, party: Party, full: [Size], route: [Size]) -> Bool {
  every index in route {
    not full.has(index)
      and network.timetable.flights.get(index) is some(flight)
      and flight.spare_seats >= party.seats()
  }
}

// Whether the party can make the route, and no open one is better.
pub spec fn Choice.is_for(self, network: Network, party: Party) -> Bool {
  (if @route is some(route) { network.is_workable(party, route) } else { true })
    and (every index in @full { index < network.timetable.flights.size })
    and every rival: Route {
      if network.is_workable(party, rival) and is_open(network, party, @full, rival) {
        @route is some(route) and is_as_good(network, party, route, rival)
      }
    }
}

pub fn Choice.new(network: Network, party: Party, take full: List<Size> = []) -> Choice {
  proved require every index in full { index < network.timetable.flights.size }
  claim result.is_for(network, party)

  flights = network.timetable.flights
  var seats = flights.map(flight => Int(flight.spare_seats))
  for index in full {
    invariant every at, flight in flights { full.has(at) or seats[at] == flight.spare_seats }

    seats[index] = 0
  }

  Choice { full, route: best_route(network, party, seats) }
}

// Returns the best route that has room for the whole party.
pub fn Choice.route_for(edit self, network: Network, party: Party, seats_left: [Int]) -> Route? {
  spec flights = network.timetable.flights
  spec limits = Limits.connections_and_seats(seats_left)
  proved require @is_for(network, party) and seats_left.size == flights.size
  proved require every index, flight in flights { seats_left[index] <= flight.spare_seats }
  claim @is_for(network, party)
  claim if result is some(route) {
    network.reaches(party, route) and network.allows(party, route, limits)
  }

  claim every rival: Route {
    if network.reaches(party, rival) and network.allows(party, rival, limits) {
      result is some(route) and is_as_good(network, party, route, rival)
    }
  }

  if not @holds(party, seats_left) {
    // One search learns one more reason why the party can't do better. Learning them all at once
    // could take hundreds, which would be wasted if there were few tries.
    suspects = @full + (@route else [])
    self = Choice(network, party, suspects.filter(index => seats_left[index] < party.seats()))
  }

  if @holds(party, seats_left) { return @route }
  best_route(network, party, seats_left)
}

fn Choice.holds(self, party: Party, seats_left: [Int]) -> Bool {
  size = party.seats()
  @full.all(index => seats_left[index] < size)
    and (@route is not some(route) or route.all(index => seats_left[index] >= size))
}
