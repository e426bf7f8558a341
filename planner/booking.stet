// The seats that parties already hold.

part proofs/booking

import ./request { Party, Request, SeatCount, Stop }
import ./rules {
  booked_flight, booked_landing, booking_stands, can_connect, gives_up, has_good_booking, holds,
  is_booked_through, is_missed_rightly, lacks_a_time, makes_booked, position_of, seats_given_up,
  seats_to_give,
}
import ./search { Route }
import ./timetable { Obstacle, Timetable }

// The first flight of a booking that the party can't take.
pub data Missed { flight: Text, obstacle: Obstacle }

// A party that has no booking has no flights here.
pub data Booking {
  flights: Route,
  missed: Missed?,
  // The first flight, if that's the one that it missed. Its seats there become spare.
  given_up: Size?,
  // The other flights, on which the seats stay its own.
  held: List<Size>,
}

pub data Bookings {
  by_party: List<Booking>,
  // The seats that each flight can give out, with those that are given up.
  spare_seats: List<SeatCount>,
}

pub fn Booking.stands(self) -> Bool { not @flights.is_empty() and @missed is none }

// Whether these are bookings for the parties, on a timetable with this many flights.
pub spec fn Bookings.fit(self, parties: [Party], flights: Int) -> Bool {
  @by_party.size == parties.size
    and @spare_seats.size == flights
    and (every spare in @spare_seats { spare >= 0 })
    and every booking in @by_party {
      every index in booking.held { index < flights }
    }
}

// A booking that can't be followed, so that a plan around it would be a guess.
pub data BadBooking { party: Text, flaw: Flaw }

pub type Flaw =
  | unlisted(Text)
  | repeated(Text)
  // The flight doesn't leave from the airport that the party has reached.
  | gap(flight: Text, airport: Text)
  | ends_at(Text)
  | no_connection_time(landing: Stop, departure: Stop)

pub BadBooking is Shown {
  fn text(self) -> Text {
    "the booking of party {@party} " + match @flaw {
      :unlisted(id) => "has flight {id}, which isn't listed"
      :repeated(id) => "has flight {id} twice"
      :gap(id, airport) => "has flight {id}, which doesn't leave from {airport}, where they land"
      :ends_at(airport) => "ends at {airport}, which isn't their destination"
      :no_connection_time(landing, departure) => "has no connection time at {landing.airport} "
        + "from terminal \"{landing.terminal}\" to \"{departure.terminal}\""
    }
  }
}

pub fn Bookings.new(timetable: Timetable, parties: [Party]) -> Bookings fails BadBooking {
  spec request = timetable.request
  proved require parties == request.parties
  claim succeeds == every party in parties { has_good_booking(request, party) }
  claim if succeeds { result.are_for(request) }
  claim never panics

  positions = positions_by_id(timetable)
  var by_party = List<Booking>()
  for at, party in parties {
    invariant by_party.size == at
      and every index, booking in by_party { booking.is_for(request, parties[index]) }

    // A bad booking would have ended the call.
    invariant every earlier in parties[..at] { has_good_booking(request, earlier) }

    booked = booked_route(timetable, positions, party)
    refuse_missing_times(timetable, party, booked)
    by_party.push(Booking(timetable, party, booked))
  }

  spare_seats = count_spare_seats(timetable, parties, by_party)
  Bookings { by_party, spare_seats }
}

fn positions_by_id(timetable: Timetable) -> Map<Text, Size> {
  claim every id: Text { result.get(id) == position_of(timetable.request, id) }

  var positions = Map<Text, Size>()
  for index, flight in timetable.flights {
    invariant every id: Text {
      positions.get(id) == timetable.flights[..index].find_where(done => done.id == id)
    }

    positions[flight.id] = index
  }

  positions
}

// Returns the party's booked flights by their positions.
fn booked_route(timetable: Timetable, positions: Map<Text, Size>, party: Party) -> Route
    fails BadBooking {
  spec request = timetable.request
  proved require every id: Text { positions.get(id) == position_of(request, id) }
  claim succeeds == is_booked_through(request, party)
  claim if succeeds {
    result.size == party.booked.size and is_as_booked(request, party, result)
  }

  claim never panics

  var route = Route()
  for step, id in party.booked {
    invariant route.size == step and is_as_booked(request, party, route)
    invariant every done, index in route { position_of(request, party.booked[done]) == index }
    invariant party.booked[..step].all_distinct(done => done)
    invariant every done, index in route {
      request.flights[index].departure.airport == booked_landing(request, party, done).airport
    }

    index = positions.get(id) else fail BadBooking { party: party.id, flaw: :unlisted(id) }
    if route.has(index) { fail BadBooking { party: party.id, flaw: :repeated(id) } }

    landing = timetable.end_of(party, route)
    if timetable.flights[index].departure.airport != landing.airport {
      fail BadBooking { party: party.id, flaw: :gap(id, landing.airport) }
    }

    route.push(index)
  }

  end = timetable.end_of(party, route)
  if not route.is_empty() and end.airport != party.destination {
    fail BadBooking { party: party.id, flaw: :ends_at(end.airport) }
  }

  route
}

// A booked connection with no time is likelier a slip in the request than a way that can't be
// taken. One that's to or from a cancelled flight needs none.
fn refuse_missing_times(timetable: Timetable, party: Party, booked: [Size]) fails BadBooking {
  spec request = timetable.request
  proved require booked.size == party.booked.size and is_as_booked(request, party, booked)
  claim succeeds == every step in 0..booked.size { not lacks_a_time(request, party, step) }
  claim never panics

  flights = timetable.flights
  for step, index in booked {
    invariant every done in 0..step { not lacks_a_time(request, party, done) }

    if flights[index].cancelled or (step > 0 and flights[booked[step - 1]].cancelled) { continue }

    landing = timetable.end_of(party, booked[..step])
    departure = flights[index].departure
    if timetable.connection_time(landing, departure) is none {
      fail BadBooking { party: party.id, flaw: :no_connection_time(landing, departure) }
    }
  }
}

fn Booking.new(timetable: Timetable, party: Party, take flights: Route) -> Booking {
  spec request = timetable.request
  proved require has_good_booking(request, party)
  proved require flights.size == party.booked.size and is_as_booked(request, party, flights)
  claim result.is_for(request, party) and result.flights == old flights
  claim never panics

  missed = first_missed(timetable, party, flights)
  if missed is some(first) and first.flight == party.booked[0] {
    Booking { missed, given_up: flights[0], held: flights[1..], flights }
  } else {
    Booking { missed, given_up: none, held: flights, flights }
  }
}

// Follows the booked flights as far as the first that the party can't take.
pub fn first_missed(timetable: Timetable, party: Party, booked: [Size]) -> Missed? {
  spec request = timetable.request
  proved require has_good_booking(request, party)
  proved require booked.size == party.booked.size and is_as_booked(request, party, booked)
  claim is_missed_rightly(request, party, result)
  claim never panics

  for step, index in booked {
    invariant every done in 0..step { makes_booked(request, party, done) }

    landing = timetable.end_of(party, booked[..step])
    flight = timetable.flights[index]
    if timetable.obstacle_to_booked(party, landing, flight) is some(obstacle) {
      prove not makes_booked(request, party, step)
      return Missed { flight: flight.id, obstacle }
    }
  }

  none
}

// Returns the seats that each flight has spare or given up.
fn count_spare_seats(
  timetable: Timetable,
  parties: [Party],
  by_party: [Booking],
) -> List<SeatCount> {
  spec request = timetable.request
  proved require parties == request.parties and by_party.size == parties.size
  proved require every index, booking in by_party { booking.is_for(request, parties[index]) }
  claim result.size == request.flights.size and every index, flight in request.flights {
    result[index] >= 0 and result[index] == seats_to_give(request, flight)
  }

  claim never panics

  var spare_seats = timetable.flights.map(flight => SeatCount(flight.spare_seats))
  for at, party in parties {
    spec done = parties[..at]

    invariant every index, flight in request.flights {
      spare_seats[index]
        == flight.spare_seats + done.sum(earlier => seats_given_up(request, earlier, flight.id))
    }

    // Each party adds at most a Size, so no count can overflow.
    invariant every spare in spare_seats { 0 <= spare <= (at + 1) * (1 << 56) }

    if by_party[at].given_up is some(index) { spare_seats[index] += party.seats() }
  }

  spare_seats
}
