// What the transfer desk passes in.

import json { Json }
import ./rules { after_delay, is_unambiguous, may_wait, seats_for }

pub type Id = Text where not it.is_empty(), "can't be blank"

// Codes are compared exactly, so "doh" is refused rather than taken for another airport than "DOH".
pub type Airport = Text where is_airport_code(it), "must be a code in capitals, such as DOH"

pub type Minutes = u32

// Go sends 0 for a field that was forgotten, which mustn't pass for a connection that takes no
// time.
pub type SomeMinutes = Int where 1 <= it <= 0xFFFF_FFFF

pub type DelayLimit = Int where it >= 0

// The seats that a flight has to give. It's wide enough for every party to give up its own there.
pub type SeatCount = i128

// Where and when a flight leaves or lands. An airport with one terminal can leave its name blank.
pub data Stop { airport: Airport, terminal: Text = "", time: Moment }

pub data Flight {
  id: Id,
  departure: Stop,
  arrival: Stop,
  spare_seats: Size,
  cancelled: Bool = false,
  // The longest that it may wait for a party that's booked on it.
  max_delay_minutes: DelayLimit = 0,
} where departure.time < arrival.time, "must arrive after it departs"

pub data Traveler {
  name: Id,
  // The airports that this person may leave through passport control.
  may_enter_at: List<Airport> = [],
  // An infant on a lap has no seat, meal or bed of its own, but has to be able to enter.
  on_lap: Bool = false,
}

// People who travel together.
pub data Party {
  id: Id,
  travelers: List<Traveler>,
  // Where and when their late flight lands.
  arrival: Stop,
  destination: Airport,
  checked_bags: Size,
  // How much longer than others they need at each connection, as with a wheelchair.
  extra_minutes: Minutes = 0,
  // Parties with a higher priority choose first.
  priority: Int = 0,
  // The ids of the onward flights on which it holds its seats, in order. Those seats aren't spare.
  booked: List<Text> = [],
}
  where not travelers.is_empty(), "must have a traveler",
    travelers.count(traveler => traveler.on_lap)
      <= travelers.count(traveler => not traveler.on_lap),
    "has more infants than seated travelers, and each infant needs a lap of its own",
    arrival.airport != destination, "is already at its destination"

// The least time from landing at one terminal to leaving from another, or from the same one.
pub data ConnectionTime {
  airport: Airport,
  from_terminal: Text = "",
  to_terminal: Text = "",
  people_minutes: SomeMinutes,
  bag_minutes: SomeMinutes,
  // Whether the way leads through passport control.
  needs_entry: Bool = false,
}

pub data Policy {
  // The most flights that one route may have.
  max_flights: Int where it >= 1,
  // A wait this long earns a meal, and then another for each interval after that.
  first_meal_minutes: SomeMinutes,
  meal_interval_minutes: SomeMinutes,
  // A wait this long earns a hotel, or else a place inside the terminal.
  rest_after_minutes: SomeMinutes,
  // The trip between the terminal and a hotel, each way, with passport control and security.
  hotel_trip_minutes: SomeMinutes,
  // The shortest stay that's worth the trip.
  shortest_stay_minutes: SomeMinutes,
  guests_per_room: Int where it >= 1,
  // How far ahead to arrange care for a party that has no route.
  stranded_care_minutes: SomeMinutes,
}

pub data Request {
  // No connection is counted as starting before this, but for one to a party's first booked flight.
  now: Moment,
  parties: List<Party> = [],
  flights: List<Flight> = [],
  connection_times: List<ConnectionTime> = [],
  policy: Policy,
}

pub Request is Json

// Two entries that can't be told apart, so that a plan would be ambiguous.
pub type Duplicate = party(Text) | flight(Text) | connection_time(ConnectionTime)

pub Duplicate is Shown {
  fn text(self) -> Text {
    match self {
      :party(id) => "party {id} is listed twice"
      :flight(id) => "flight {id} is listed twice"
      :connection_time(row) => "the connection time at {row.airport} from terminal "
        + "\"{row.from_terminal}\" to \"{row.to_terminal}\" is listed twice"
    }
  }
}

fn is_airport_code(code: Str) -> Bool {
  not code.is_empty() and code.bytes.all(byte => byte is 'A'..='Z' | '0'..='9')
}

// Whether the delay is within the flight's limit, and it would land at a time that a Moment can
// hold.
pub fn Flight.can_wait(self, minutes: Size) -> Bool {
  claim result == may_wait(self, minutes)

  minutes <= @max_delay_minutes and @arrival.later(minutes).time - @arrival.time == minutes * 1m
}

// Returns the flight at its new times, with what's left of its limit.
pub fn Flight.delayed_by(self, minutes: Size) -> Flight {
  proved require may_wait(self, minutes)
  claim result == after_delay(self, minutes)
  claim never panics

  Flight {
    ..self,
    departure: @departure.later(minutes),
    arrival: @arrival.later(minutes),
    max_delay_minutes: @max_delay_minutes - minutes,
  }
}

pub fn Stop.later(self, minutes: Size) -> Stop { Stop { ..self, time: @time + minutes * 1m } }

// This is the party's size for everything but entry.
pub fn Party.seats(self) -> Size {
  claim result == seats_for(self) and result >= 1

  @travelers.count(traveler => not traveler.on_lap)
}

pub fn Party.can_enter(self, airport: Str) -> Bool {
  @travelers.all(traveler => traveler.can_enter(airport))
}

pub fn Traveler.can_enter(self, airport: Str) -> Bool {
  @may_enter_at.any(allowed => allowed == airport)
}

pub fn Request.refuse_duplicates(self) fails Duplicate {
  claim succeeds == is_unambiguous(self)

  var parties = Set<Text>(), flights = Set<Text>(), ways = Set<(Text, Text, Text)>()
  for party in @parties {
    if not parties.add(party.id) { fail :party(party.id) }
  }

  for flight in @flights {
    if not flights.add(flight.id) { fail :flight(flight.id) }
  }

  for row in @connection_times {
    if not ways.add((row.airport, row.from_terminal, row.to_terminal)) {
      fail :connection_time(row)
    }
  }
}
