// The seats that parties already hold.

part proofs/booking

import ./request { Flight, Party, Request, SeatCount, Stop }
import ./rules {
  booked_flight, booked_landing, booking_stands, can_connect, gives_up, has_good_booking, holds,
  is_booked_through, is_missed_rightly, lacks_a_time, makes_booked, position_of, seats_given_up,
  seats_to_give,
}
import ./search { Route }
import ./timetable { Obstacle, Timetable }

// The first flight of a booking that the party can't take.
pub data Missed { flight: Text, obstacle: Obstacle }

// A party that has no booking has no flights here.
pub data Booking {
  flights: Route,
  missed: Missed?,
  // The flights on which the seats stay the party's own. That's all but a first one that it missed.
  held: List<Size>,
}

pub data Bookings {
  by_party: List<Booking>,
  // The seats that each flight can give out, with those that are given up.
  spare_seats: List<SeatCount>,
}

pub fn Booking.stands(self) -> Bool { not @flights.is_empty() and @missed is none }

// Whether these are bookings for the parties, on a timetable with this many flights.
pub spec fn Bookings.fit(self, parties: [Party], flights: Int) -> Bool {
  @by_party.size == parties.size
    and @spare_seats.size == flights
    and (every spare in @spare_seats { spare >= 0 })
    and every booking in @by_party {
      every index in booking.held { index < flights }
    }
}

pub spec fn Bookings.holds(self, party: Int, flight: Int) -> Bool {
  @by_party.get(party) is some(booking) and any index in booking.held { index == flight }
}

// Returns the seats on each flight as one party sees them, with room for it wherever it holds its
// own.
pub fn with_held(seats: [SeatCount], party: Party, held: [Size]) -> List<SeatCount> {
  proved require every index in held { index < seats.size }
  claim result.size == seats.size and every index, open in result {
    open == if held.has(index) { party.seats() } else { seats[index] }
  }

  var seen = copy seats
  for index in held { seen[index] = party.seats() }
  seen
}

// A booking that can't be followed, so that a plan around it would be a guess.
pub data BadBooking { party: Text, flaw: Flaw }

pub type Flaw =
  | unlisted(Text)
  | repeated(Text)
  // The flight doesn't leave from the airport that the party has reached.
  | gap(flight: Text, airport: Text)
  | ends_at(Text)
  | no_connection_time(landing: Stop, departure: Stop)

pub BadBooking is Shown {
  fn text(self) -> Text {
    "the booking of party {@party} " + match @flaw {
      :unlisted(id) => "has flight {id}, which isn't listed"
      :repeated(id) => "has flight {id} twice"
      :gap(id, airport) => "has flight {id}, which doesn't leave from {airport}, where they land"
      :ends_at(airport) => "ends at {airport}, which isn't their destination"
      :no_connection_time(landing, departure) => "has no connection time at {landing.airport} "
        + "from terminal \"{landing.terminal}\" to \"{departure.terminal}\""
    }
  }
}

pub fn Bookings.new(request: Request, timetable: Timetable) -> Bookings fails BadBooking {
  proved require request.flights.all_distinct(flight => flight.id)
  proved require is_timetable_of(timetable, request)
  claim succeeds == every party in request.parties { has_good_booking(request, party) }
  claim if succeeds { result.are_for(request) }
  claim never panics

  var positions = Map<Text, Size>()
  for index, flight in request.flights {
    invariant every id: Text {
      positions.get(id) == request.flights[..index].find_where(done => done.id == id)
    }

    positions[flight.id] = index
  }

  var by_party = List<Booking>()
  var spare_seats = request.flights.map(flight => SeatCount(flight.spare_seats))
  for at, party in request.parties {
    spec done = request.parties[..at]

    // A bad booking would have ended the call.
    invariant every earlier in done { has_good_booking(request, earlier) }
    invariant Bookings { by_party, spare_seats }.fit(done, request.flights.size)
    invariant every index, booking in by_party { booking.is_for(request, request.parties[index]) }
    invariant every index, flight in request.flights {
      spare_seats[index]
        == flight.spare_seats + done.sum(earlier => seats_given_up(request, earlier, flight.id))
    }

    // Each party adds at most a Size, so no count can overflow.
    invariant every spare in spare_seats { spare <= (at + 1) * (1 << 56) }

    route = booked_route(request, positions, party)
    refuse_missing_times(request, timetable, party, route)
    booking = Booking(request, timetable, party, route)
    gives_up_first = booking.held.size < booking.flights.size
    if gives_up_first { spare_seats[booking.flights[0]] += party.seats() }

    by_party.push(booking)
  }

  Bookings { by_party, spare_seats }
}

// Returns the party's booked flights by their positions.
fn booked_route(request: Request, positions: Map<Text, Size>, party: Party) -> Route
    fails BadBooking {
  proved require every id: Text { positions.get(id) == position_of(request, id) }
  claim succeeds == is_booked_through(request, party)
  claim if succeeds {
    result.size == party.booked.size and is_as_booked(request, party, result)
  }

  claim never panics

  var route = Route(), airport = copy party.arrival.airport
  for step, id in party.booked {
    invariant route.size == step and is_as_booked(request, party, route)
    invariant every done, index in route { position_of(request, party.booked[done]) == index }
    invariant party.booked[..step].all_distinct(done => done)
    invariant airport == booked_landing(request, party, step).airport
    invariant every done, index in route {
      request.flights[index].departure.airport == booked_landing(request, party, done).airport
    }

    index = positions.get(id) else fail BadBooking { party: party.id, flaw: :unlisted(id) }
    flight = request.flights[index]
    if route.has(index) { fail BadBooking { party: party.id, flaw: :repeated(id) } }
    if flight.departure.airport != airport {
      fail BadBooking { party: party.id, flaw: :gap(id, airport) }
    }

    route.push(index)
    airport = flight.arrival.airport
  }

  if not route.is_empty() and airport != party.destination {
    fail BadBooking { party: party.id, flaw: :ends_at(airport) }
  }

  route
}

// A booked connection with no time is likelier a slip in the request than a way that can't be
// taken.
fn refuse_missing_times(request: Request, timetable: Timetable, party: Party, booked: [Size])
    fails BadBooking {
  proved require is_timetable_of(timetable, request)
  proved require booked.size == party.booked.size and is_as_booked(request, party, booked)
  claim succeeds == every step in 0..booked.size { not lacks_a_time(request, party, step) }
  claim never panics

  for step, index in booked {
    invariant every done in 0..step { not lacks_a_time(request, party, done) }

    flight = request.flights[index]
    if flight.cancelled or (step > 0 and request.flights[booked[step - 1]].cancelled) { continue }

    landing = if step == 0 { party.arrival } else { request.flights[booked[step - 1]].arrival }
    if timetable.connection_time(landing, flight.departure) is none {
      fail BadBooking { party: party.id, flaw: :no_connection_time(landing, flight.departure) }
    }
  }
}

// Follows the booked flights as far as the first that the party can't take.
fn Booking.new(request: Request, timetable: Timetable, party: Party, flights: [Size]) -> Booking {
  proved require request.flights.all_distinct(flight => flight.id)
  proved require is_timetable_of(timetable, request) and has_good_booking(request, party)
  proved require flights.size == party.booked.size and is_as_booked(request, party, flights)
  claim result.is_for(request, party) and result.flights == flights
  claim every index in result.held { index < request.flights.size }
  claim every index, flight in request.flights {
    gives_up(request, party, flight.id) == (result.held.size < flights.size and flights[0] == index)
  }

  claim never panics

  for step, index in flights {
    invariant every done in 0..step { makes_booked(request, party, done) }

    flight = timetable.flights[index]
    landing = if step == 0 { party.arrival } else { timetable.flights[flights[step - 1]].arrival }
    if timetable.obstacle_to_booked(party, landing, flight) is some(obstacle) {
      prove not makes_booked(request, party, step)
      missed = Missed { flight: flight.id, obstacle }
      return Booking { flights, missed, held: if step == 0 { flights[1..] } else { flights } }
    }
  }

  Booking { flights, missed: none, held: flights }
}
