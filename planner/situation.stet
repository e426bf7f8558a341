// All that stays the same while the seats are shared out. From here on, a party is named by its
// position in the request.

import ./booking { BadBooking, Bookings }
import ./request { Party, Request, SeatCount }
import ./rules { has_good_booking, is_unambiguous }
import ./search { Network }

pub type Situation {
  pub readonly network: Network,
  pub readonly parties: [Party],
  pub readonly bookings: Bookings,
}
  claim @bookings.fit(@parties, @network.timetable.flights.size)

pub fn Situation.new(request: Request) -> Situation fails BadBooking {
  proved require is_unambiguous(request)
  claim succeeds == every party in request.parties { has_good_booking(request, party) }
  claim if succeeds { result.is_for(request) }

  network = Network(request)
  bookings = Bookings(network.timetable, request.parties)
  Situation { network, parties: request.parties, bookings }
}

pub spec fn Situation.is_for(self, request: Request) -> Bool {
  @network.is_for(request) and @parties == request.parties and @bookings.are_for(request)
}

pub spec fn Situation.has_party(self, party: Int) -> Bool { 0 <= party < @parties.size }

// Whether there's a count of seats for each flight.
pub spec fn Situation.has_counts(self, seats: [SeatCount]) -> Bool {
  seats.size == @network.timetable.flights.size
}

// Returns the flights on which the party's seats are its own.
pub fn Situation.held_by(self, party: Int) -> [Size] {
  proved require @has_party(party)

  @bookings.by_party[party].held
}

pub spec fn Situation.holds(self, party: Int, flight: Int) -> Bool {
  @bookings.by_party.get(party) is some(booking) and any index in booking.held { index == flight }
}

// Returns the seats on each flight as one party sees them, with room for it wherever it holds its
// own.
pub fn Situation.with_held(self, party: Int, seats: [SeatCount]) -> List<SeatCount> {
  proved require @has_party(party) and @has_counts(seats)
  claim result.size == seats.size and every index, open in result {
    open == if @holds(party, index) { @parties[party].seats() } else { seats[index] }
  }

  var seen = copy seats
  for index in @held_by(party) { seen[index] = @parties[party].seats() }
  seen
}
