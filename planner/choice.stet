// Remembers a party's best route. Each try seats every party again, and leaves most of them
// where they were, so searching again for all would take minutes when thousands are short of seats.

import ./comfort { best_route, is_as_good }
import ./request { SeatCount }
import ./search { Route }
import ./situation { Situation }

// The best route if just the flights in `full` have filled up. So it's the one to take whenever
// those are full and it has room, whatever has happened on other flights.
pub type Choice { is_made: Bool, full: List<Size>, route: Route? }

// The first search waits for the party's turn, which never comes if it keeps its booking.
pub fn Choice.unmade() -> Choice { Choice { is_made: false, full: [], route: none } }

// Whether the party holds its seats on each flight of the route, or fits in those that are there.
pub spec fn fits(situation: Situation, party: Int, seats: [SeatCount], route: [Size]) -> Bool {
  situation.has_party(party) and every index in route {
    situation.holds(party, index)
      or (seats.get(index) is some(left) and left >= situation.parties[party].seats())
  }
}

// Whether the party can make the route, and none is better that it fits on if just the flights in
// `full` have filled up.
pub spec fn Choice.is_for(self, situation: Situation, party: Int) -> Bool {
  network = situation.network
  chooser = situation.parties.get(party) else return false
  if not @is_made { return true }
  (if @route is some(route) { network.is_workable(chooser, route) } else { true })
    and (every index in @full {
      index < network.timetable.flights.size and not situation.holds(party, index)
    })
    and every rival: Route {
      is_open = fits(situation, party, situation.bookings.spare_seats, rival)
        and every index in rival { not @full.has(index) }
      if network.is_workable(chooser, rival) and is_open {
        @route is some(route) and is_as_good(network, chooser, route, rival)
      }
    }
}

fn Choice.new(situation: Situation, party: Int, take full: List<Size> = []) -> Choice {
  proved require situation.has_party(party)
  proved require every index in full {
    index < situation.network.timetable.flights.size and not situation.holds(party, index)
  }

  claim result.is_made and result.is_for(situation, party)

  var seats = situation.with_held(party, situation.bookings.spare_seats)
  spec before = seats
  for index in full {
    invariant seats.size == before.size
      and every at, left in before { full.has(at) or seats[at] == left }

    seats[index] = 0
  }

  route = best_route(situation.network, situation.parties[party], seats)
  Choice { is_made: true, full, route }
}

// Returns the best route that has room for the whole party.
pub fn Choice.route_for(
  edit self,
  situation: Situation,
  party: Int,
  seats_left: [SeatCount],
) -> Route? {
  proved require @is_for(situation, party) and situation.has_counts(seats_left)
  proved require every index, left in seats_left { left <= situation.bookings.spare_seats[index] }
  spec network = situation.network
  spec chooser = situation.parties[party]
  claim @is_for(situation, party)
  claim if result is some(route) {
    network.is_workable(chooser, route) and fits(situation, party, seats_left, route)
  }

  claim every rival: Route {
    if network.is_workable(chooser, rival) and fits(situation, party, seats_left, rival) {
      result is some(route) and is_as_good(network, chooser, route, rival)
    }
  }

  size = situation.parties[party].seats()
  held = situation.held_by(party)
  if not @is_made { self = Choice(situation, party) }
  if not @still_applies(size, held, seats_left) {
    // One search learns one more reason why the party can't do better. Learning them all at once
    // could take hundreds, which would be wasted if there were few tries.
    suspects = @full + (@route else [])
    full = suspects.filter(index => seats_left[index] < size and not held.has(index))
    self = Choice(situation, party, full)
  }

  if @still_applies(size, held, seats_left) { return @route }
  best_route(situation.network, situation.parties[party], situation.with_held(party, seats_left))
}

fn Choice.still_applies(self, size: Size, held: [Size], seats_left: [SeatCount]) -> Bool {
  @full.all(index => seats_left[index] < size)
    and (@route is not some(route)
      or route.all(index => seats_left[index] >= size or held.has(index)))
}
