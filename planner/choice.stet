// Remembers a party's best route. Each try seats every party again, and leaves most of them
// where they were, so searching again for all would take minutes when thousands are short of seats.

import ./booking { with_held }
import ./comfort { best_route, is_as_good }
import ./request { Party, SeatCount }
import ./search { Network, Route }

// The best route if just the flights in `full` have filled up. So it's the one to take whenever
// those are full and it has room, whatever has happened on other flights.
pub type Choice { is_made: Bool, full: List<Size>, route: Route? }

// The first search waits for the party's turn, which never comes if it keeps its booking.
pub fn Choice.unmade() -> Choice { Choice { is_made: false, full: [], route: none } }

// Whether the party holds its seats on each flight of the route, or fits in those that are there.
pub spec fn fits(party: Party, held: [Size], seats: [SeatCount], route: [Size]) -> Bool {
  every index in route {
    held.has(index) or (seats.get(index) is some(left) and left >= party.seats())
  }
}

// Whether the party can make the route, and none is better that it fits on if just the flights in
// `full` have filled up.
pub spec fn Choice.is_for(
  self,
  network: Network,
  party: Party,
  held: [Size],
  spare: [SeatCount],
) -> Bool {
  if not @is_made { return true }
  (if @route is some(route) { network.is_workable(party, route) } else { true })
    and (every index in @full {
      index < network.timetable.flights.size and not held.has(index)
    })
    and every rival: Route {
      is_open = fits(party, held, spare, rival) and every index in rival { not @full.has(index) }
      if network.is_workable(party, rival) and is_open {
        @route is some(route) and is_as_good(network, party, route, rival)
      }
    }
}

pub fn Choice.new(
  network: Network,
  party: Party,
  held: [Size],
  spare: [SeatCount],
  take full: List<Size> = [],
) -> Choice {
  proved require spare.size == network.timetable.flights.size
  proved require every index in held { index < spare.size }
  proved require every index in full { index < spare.size and not held.has(index) }
  claim result.is_made and result.is_for(network, party, held, spare)

  var seats = with_held(spare, party, held)
  spec before = seats
  for index in full {
    invariant seats.size == before.size
      and every at, left in before { full.has(at) or seats[at] == left }

    seats[index] = 0
  }

  Choice { is_made: true, full, route: best_route(network, party, seats) }
}

// Returns the best route that has room for the whole party.
pub fn Choice.route_for(
  edit self,
  network: Network,
  party: Party,
  held: [Size],
  spare: [SeatCount],
  seats_left: [SeatCount],
) -> Route? {
  proved require @is_for(network, party, held, spare)
  proved require spare.size == network.timetable.flights.size and seats_left.size == spare.size
  proved require every index in held { index < spare.size }
  proved require every index, left in seats_left { left <= spare[index] }
  claim @is_for(network, party, held, spare)
  claim if result is some(route) {
    network.is_workable(party, route) and fits(party, held, seats_left, route)
  }

  claim every rival: Route {
    if network.is_workable(party, rival) and fits(party, held, seats_left, rival) {
      result is some(route) and is_as_good(network, party, route, rival)
    }
  }

  if not @is_made { self = Choice(network, party, held, spare) }
  if not @still_applies(party, held, seats_left) {
    // One search learns one more reason why the party can't do better. Learning them all at once
    // could take hundreds, which would be wasted if there were few tries.
    suspects = @full + (@route else [])
    full = suspects.filter(index => seats_left[index] < party.seats() and not held.has(index))
    self = Choice(network, party, held, spare, full)
  }

  if @still_applies(party, held, seats_left) { return @route }
  best_route(network, party, with_held(seats_left, party, held))
}

fn Choice.still_applies(self, party: Party, held: [Size], seats_left: [SeatCount]) -> Bool {
  size = party.seats()
  @full.all(index => seats_left[index] < size)
    and (@route is not some(route)
      or route.all(index => seats_left[index] >= size or held.has(index)))
}
