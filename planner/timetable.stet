// The flights and connection times of a request, and the rule for changing between flights.

import ./care { FreeTime }
import ./request { ConnectionTime, Flight, Party, Request, Stop }
import ./rules { can_connect, has_no_way_twice, has_time_for, is_row_for }

// Why a party can't take a flight.
pub type Obstacle =
  // This is only said of a booked flight.
  | cancelled
  | no_connection_time
  | needs_entry
  | too_soon_for_people
  | too_soon_for_bags
  | too_few_seats

pub type Timetable {
  pub readonly now: Moment,
  pub readonly flights: List<Flight>,
  pub readonly connection_times: List<ConnectionTime>,
  times_by_airport: Map<Text, List<ConnectionTime>>,
}
  claim every airport, rows in @times_by_airport {
    every row in rows { row.airport == airport and @connection_times.has(row) }
  }
  claim every row in @connection_times {
    @times_by_airport.get(row.airport) is some(rows) and rows.has(row)
  }
  claim has_no_way_twice(@connection_times)

pub fn Timetable.new(request: Request) -> Timetable {
  proved require has_no_way_twice(request.connection_times)

  Timetable {
    now: request.now,
    flights: request.flights,
    connection_times: request.connection_times,
    times_by_airport: request.connection_times.group_by(row => copy row.airport),
  }
}

// Returns the connection time between two terminals of one airport, if the caller gave one.
pub fn Timetable.connection_time(self, landing: Stop, departure: Stop) -> read ConnectionTime? {
  claim if result is some(found) {
    @connection_times.has(found) and is_row_for(found, landing, departure)
  }

  claim every row in @connection_times {
    if is_row_for(row, landing, departure) { result is some(found) and found == row }
  }

  if landing.airport != departure.airport { return none }

  rows = try @times_by_airport.get(landing.airport)
  rows.first_where(row => {
    row.from_terminal == landing.terminal and row.to_terminal == departure.terminal
  })
}

// A party that has already landed can't set off, or have its bags retagged, until it has a plan.
pub fn ready_at(landing: Stop, planned: Moment) -> Moment { max(landing.time, planned) }

// Returns what stops a party that lands at one stop from leaving at another, seats aside.
pub fn Timetable.obstacle(self, party: Party, landing: Stop, departure: Stop) -> Obstacle? {
  claim (result is none) == can_connect(@connection_times, @now, party, landing, departure)

  @obstacle_as_of(@now, party, landing, departure)
}

// The same for a connection that was planned at some other time than now.
pub fn Timetable.obstacle_as_of(
  self,
  planned: Moment,
  party: Party,
  landing: Stop,
  departure: Stop,
) -> Obstacle? {
  claim (result is none) == can_connect(@connection_times, planned, party, landing, departure)

  row = @connection_time(landing, departure) else return :no_connection_time
  available = departure.time - ready_at(landing, planned)

  if available < time_for_people(party, row) { return :too_soon_for_people }
  if party.checked_bags > 0 and available < row.bag_minutes * 1m { return :too_soon_for_bags }
  if row.needs_entry and not party.can_enter(landing.airport) { return :needs_entry }
  none
}

// Returns what stops a party from taking a flight on a new route, seats aside. It has been on its
// way to its first booked flight since it landed, so it needs no plan to make that one.
pub fn Timetable.obstacle_to(self, party: Party, landing: Stop, flight: Flight) -> Obstacle? {
  claim (result is none) == @connects(party, landing, flight)

  is_as_booked = party.booked.first() == flight.id
    and flight.departure.time >= @now
    and @obstacle_as_of(landing.time, party, landing, flight.departure) is none
  if is_as_booked { none } else { @obstacle(party, landing, flight.departure) }
}

pub spec fn Timetable.connects(self, party: Party, landing: Stop, flight: Flight) -> Bool {
  is_on_its_way = party.booked.first() == flight.id and flight.departure.time >= @now
  start = if is_on_its_way { landing.time } else { @now }
  can_connect(@connection_times, start, party, landing, flight.departure)
}

pub fn Timetable.connection_on_route(self, landing: Stop, departure: Stop) -> read ConnectionTime {
  proved require has_time_for(@connection_times, landing, departure)
  claim never panics

  @connection_time(landing, departure) else panic("a route has a connection with no time")
}

// Returns when the party is free during a connection. If it's already on its way to its gate, that
// ends before it begins.
pub fn Timetable.free_time(
  self,
  planned: Moment,
  party: Party,
  landing: Stop,
  departure: Stop,
) -> FreeTime {
  proved require has_time_for(@connection_times, landing, departure)
  claim never panics

  to_gate = time_for_people(party, @connection_on_route(landing, departure))
  FreeTime { from: ready_at(landing, planned), until: departure.time - to_gate }
}

// Returns the whole minutes that the party and its bags need beyond the time that's available.
pub fn minutes_short(party: Party, row: ConnectionTime, available: Duration) -> Int {
  for_people = time_for_people(party, row) / 1m
  needed = if party.checked_bags > 0 { max(for_people, row.bag_minutes) } else { for_people }
  needed - available.micros().floor_div(1m.micros())
}

fn time_for_people(party: Party, row: ConnectionTime) -> Duration {
  (row.people_minutes + party.extra_minutes) * 1m
}
