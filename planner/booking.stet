// The seats that parties already hold.

import ./request { Flight, Party, Request, Stop }
import ./rules { has_good_booking, position_of }
import ./search { Route }
import ./timetable { Obstacle, Timetable }

// The first flight of a booking that the party can't take.
pub data Missed { flight: Text, obstacle: Obstacle }

// A party that has no booking has no flights here.
pub data Booking { flights: Route, missed: Missed? }

pub fn Booking.stands(self) -> Bool { not @flights.is_empty() and @missed is none }

// A booking that can't be followed, so that a plan around it would be a guess.
pub data BadBooking { party: Text, flaw: Flaw }

pub type Flaw =
  | unlisted(Text)
  | repeated(Text)
  // The flight doesn't leave from the airport that the party has reached.
  | gap(flight: Text, airport: Text)
  | ends_at(Text)

pub BadBooking is Shown {
  fn text(self) -> Text {
    "the booking of party {@party} " + match @flaw {
      :unlisted(id) => "has flight {id}, which isn't listed"
      :repeated(id) => "has flight {id} twice"
      :gap(id, airport) => "has flight {id}, which doesn't leave from {airport}, where they land"
      :ends_at(airport) => "ends at {airport}, which isn't their destination"
    }
  }
}

// Returns each party's booking.
pub fn read_bookings(request: Request, timetable: Timetable) -> List<Booking> fails BadBooking {
  proved require request.flights.all_distinct(flight => flight.id)
  claim succeeds == every party in request.parties { has_good_booking(request, party) }

  var positions = Map<Text, Size>()
  for index, flight in request.flights { positions[flight.id] = index }

  request.parties.map(party => {
    flights = booked_route(request, positions, party)
    Booking { flights, missed: first_missed(timetable, party, flights) }
  })
}

fn booked_route(request: Request, positions: Map<Text, Size>, party: Party) -> Route
    fails BadBooking {
  proved require every id: Text { positions.get(id) == position_of(request, id) }
  claim succeeds == has_good_booking(request, party)

  var route = Route(), airport = copy party.arrival.airport
  for id in party.booked {
    index = positions.get(id) else fail BadBooking { party: party.id, flaw: :unlisted(id) }
    flight = request.flights[index]
    if route.has(index) { fail BadBooking { party: party.id, flaw: :repeated(id) } }
    if flight.departure.airport != airport {
      fail BadBooking { party: party.id, flaw: :gap(id, airport) }
    }

    route.push(index)
    airport = flight.arrival.airport
  }

  if not route.is_empty() and airport != party.destination {
    fail BadBooking { party: party.id, flaw: :ends_at(airport) }
  }

  route
}

fn first_missed(timetable: Timetable, party: Party, route: [Size]) -> Missed? {
  for step, index in route {
    flight = timetable.flights[index]
    landing = if step == 0 { party.arrival } else { timetable.flights[route[step - 1]].arrival }
    if obstacle_to_booked(timetable, party, landing, flight) is some(obstacle) {
      return Missed { flight: flight.id, obstacle }
    }
  }

  none
}

fn obstacle_to_booked(
  timetable: Timetable,
  party: Party,
  landing: Stop,
  flight: Flight,
) -> Obstacle? {
  if flight.cancelled { return :cancelled }

  // People and bags have been moving since they landed, but that's no help once a flight has left.
  has_left = flight.departure.time < timetable.now
  planned = if has_left { timetable.now } else { party.arrival.time }
  timetable.obstacle_as_of(planned, party, landing, flight.departure)
}
