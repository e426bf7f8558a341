// The seats that parties already hold.

import ./request { Flight, Party, Request, Stop }
import ./rules { has_good_booking, position_of }
import ./search { Route }
import ./timetable { Obstacle, Timetable }

// The first flight of a booking that the party can't take.
pub data Missed { flight: Text, obstacle: Obstacle }

// A party that has no booking has no flights here.
pub data Booking {
  flights: Route,
  missed: Missed?,
  // The flights on which the seats stay the party's own. That's all but a first one that it missed.
  held: List<Size>,
}

pub data Bookings {
  by_party: List<Booking>,
  // The seats that each flight can give out, with those that are given up.
  spare_seats: List<Int>,
}

pub fn Booking.stands(self) -> Bool { not @flights.is_empty() and @missed is none }

// Whether these are bookings for the parties, on a timetable with this many flights.
pub spec fn Bookings.fit(self, parties: [Party], flights: Int) -> Bool {
  @by_party.size == parties.size
    and @spare_seats.size == flights
    and (every spare in @spare_seats { spare >= 0 })
    and every booking in @by_party {
      every index in booking.held { index < flights }
    }
}

pub spec fn Bookings.holds(self, party: Int, flight: Int) -> Bool {
  @by_party.get(party) is some(booking) and any index in booking.held { index == flight }
}

// Returns the seats on each flight as one party sees them, with room for it wherever it holds its
// own.
pub fn with_held(seats: [Int], party: Party, held: [Size]) -> List<Int> {
  proved require every index in held { index < seats.size }
  claim result.size == seats.size and every index, open in result {
    open == if held.has(index) { party.seats() } else { seats[index] }
  }

  var seen = copy seats
  for index in held { seen[index] = party.seats() }
  seen
}

// A booking that can't be followed, so that a plan around it would be a guess.
pub data BadBooking { party: Text, flaw: Flaw }

pub type Flaw =
  | unlisted(Text)
  | repeated(Text)
  // The flight doesn't leave from the airport that the party has reached.
  | gap(flight: Text, airport: Text)
  | ends_at(Text)

pub BadBooking is Shown {
  fn text(self) -> Text {
    "the booking of party {@party} " + match @flaw {
      :unlisted(id) => "has flight {id}, which isn't listed"
      :repeated(id) => "has flight {id} twice"
      :gap(id, airport) => "has flight {id}, which doesn't leave from {airport}, where they land"
      :ends_at(airport) => "ends at {airport}, which isn't their destination"
    }
  }
}

pub fn Bookings.new(request: Request, timetable: Timetable) -> Bookings fails BadBooking {
  proved require request.flights.all_distinct(flight => flight.id)
  claim succeeds == every party in request.parties { has_good_booking(request, party) }

  var positions = Map<Text, Size>()
  for index, flight in request.flights { positions[flight.id] = index }

  var by_party = List<Booking>()
  var spare_seats = request.flights.map(flight => Int(flight.spare_seats))
  for party in request.parties {
    flights = booked_route(request, positions, party)
    missed = first_missed(timetable, party, flights)
    gives_up = missed is some(first) and first.flight == party.booked[0]
    if gives_up { spare_seats[flights[0]] += party.seats() }
    by_party.push(Booking { flights, missed, held: if gives_up { flights[1..] } else { flights } })
  }

  Bookings { by_party, spare_seats }
}

fn booked_route(request: Request, positions: Map<Text, Size>, party: Party) -> Route
    fails BadBooking {
  proved require every id: Text { positions.get(id) == position_of(request, id) }
  claim succeeds == has_good_booking(request, party)

  var route = Route(), airport = copy party.arrival.airport
  for id in party.booked {
    index = positions.get(id) else fail BadBooking { party: party.id, flaw: :unlisted(id) }
    flight = request.flights[index]
    if route.has(index) { fail BadBooking { party: party.id, flaw: :repeated(id) } }
    if flight.departure.airport != airport {
      fail BadBooking { party: party.id, flaw: :gap(id, airport) }
    }

    route.push(index)
    airport = flight.arrival.airport
  }

  if not route.is_empty() and airport != party.destination {
    fail BadBooking { party: party.id, flaw: :ends_at(airport) }
  }

  route
}

fn first_missed(timetable: Timetable, party: Party, route: [Size]) -> Missed? {
  for step, index in route {
    flight = timetable.flights[index]
    landing = if step == 0 { party.arrival } else { timetable.flights[route[step - 1]].arrival }
    if obstacle_to_booked(timetable, party, landing, flight) is some(obstacle) {
      return Missed { flight: flight.id, obstacle }
    }
  }

  none
}

fn obstacle_to_booked(
  timetable: Timetable,
  party: Party,
  landing: Stop,
  flight: Flight,
) -> Obstacle? {
  if flight.cancelled { return :cancelled }

  // People and bags have been moving since they landed, but that's no help once a flight has left.
  has_left = flight.departure.time < timetable.now
  planned = if has_left { timetable.now } else { party.arrival.time }
  timetable.obstacle_as_of(planned, party, landing, flight.departure)
}
