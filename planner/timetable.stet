// The flights and connection times of a request, and the rules for changing between flights.

import ./care { FreeTime }
import ./request { ConnectionTime, Flight, Party, Request, Stop }
import ./rules { can_connect, has_no_way_twice, is_row_for, is_time_listed, is_unambiguous }

// Why a party can't take a flight.
pub type Obstacle =
  // This is only said of a booked flight.
  | cancelled
  | no_connection_time
  | needs_entry
  | too_soon_for_people
  | too_soon_for_bags
  | too_few_seats

pub type Timetable {
  pub readonly now: Moment,
  pub readonly flights: List<Flight>,
  pub readonly connection_times: List<ConnectionTime>,
  times_by_airport: Map<Text, List<ConnectionTime>>,
  // The request that lists all this. The rules are stated in its terms, and only claims can read
  // it.
  pub readonly request: ProofOnly<Request>,
}
  claim @now == @request.now
    and @flights == @request.flights
    and @connection_times == @request.connection_times
  claim @flights.all_distinct(flight => flight.id)
  claim every airport, rows in @times_by_airport {
    every row in rows { row.airport == airport and @connection_times.has(row) }
  }
  claim every row in @connection_times {
    @times_by_airport.get(row.airport) is some(rows) and rows.has(row)
  }
  claim has_no_way_twice(@connection_times)

pub fn Timetable.new(request: Request) -> Timetable {
  proved require is_unambiguous(request)
  claim result.request == request

  Timetable {
    now: request.now,
    flights: request.flights,
    connection_times: request.connection_times,
    times_by_airport: request.connection_times.group_by(row => copy row.airport),
    request: proof_only(request),
  }
}

// Lists the flight at this position anew, as at other times.
pub fn Timetable.relist(edit self, index: Size, take flight: Flight) {
  proved require index < @flights.size and flight.id == @flights[index].id
  claim @flights == (old @flights).with_item_at(index, old flight)
  claim @request == Request { ..old @request, flights: @flights }

  @flights[index] = flight
  @request = proof_only(Request { ..@request, flights: @flights })
}

// Returns where and when the party lands, once it has taken these flights.
pub fn Timetable.end_of(self, party: Party, route: [Size]) -> read Stop {
  last = route.last() else return party.arrival
  @flights[last].arrival
}

// Returns the connection time between two terminals of one airport, if the caller gave one.
pub fn Timetable.connection_time(self, landing: Stop, departure: Stop) -> read ConnectionTime? {
  claim if result is some(found) {
    @connection_times.has(found) and is_row_for(found, landing, departure)
  }

  claim every row in @connection_times {
    if is_row_for(row, landing, departure) { result is some(found) and found == row }
  }

  if landing.airport != departure.airport { return none }

  rows = try @times_by_airport.get(landing.airport)
  rows.first_where(row => {
    row.from_terminal == landing.terminal and row.to_terminal == departure.terminal
  })
}

pub fn Timetable.connection_on_route(self, landing: Stop, departure: Stop) -> read ConnectionTime {
  proved require is_time_listed(@connection_times, landing, departure)
  claim never panics

  @connection_time(landing, departure) else panic("a route has a connection with no time")
}

// When a connection starts

// Returns when the party and its bags set off for a flight of a route. They've been on their way to
// their first booked flight since they landed, unless they miss it. Any other has to wait for a
// plan.
pub fn Timetable.connection_start(self, party: Party, landing: Stop, flight: Flight) -> Moment {
  is_on_its_way =
    party.booked.first() == flight.id and @obstacle_to_booked(party, landing, flight) is none
  if is_on_its_way { landing.time } else { @ready_at(landing) }
}

// Returns when a party can act on a new plan, which is once it has landed, and no sooner than now.
pub fn Timetable.ready_at(self, landing: Stop) -> Moment { max(landing.time, @now) }

// Returns when the party is free during a connection. Only one that keeps its booking could have
// gone to a hotel before this plan. If it's already on its way to its gate, this ends before it
// begins.
pub fn Timetable.free_time(
  self,
  party: Party,
  landing: Stop,
  departure: Stop,
  keeps_booking: Bool,
) -> FreeTime {
  proved require is_time_listed(@connection_times, landing, departure)
  claim never panics

  FreeTime {
    from: if keeps_booking { landing.time } else { @ready_at(landing) },
    until: departure.time - time_for_people(party, @connection_on_route(landing, departure)),
  }
}

// Whether it can be made

// Returns what stops a party from taking a flight on a new route, seats aside.
pub fn Timetable.obstacle_to(self, party: Party, landing: Stop, flight: Flight) -> Obstacle? {
  claim (result is none) == @connects(party, landing, flight)

  @obstacle_from(@connection_start(party, landing, flight), party, landing, flight.departure)
}

pub spec fn Timetable.connects(self, party: Party, landing: Stop, flight: Flight) -> Bool {
  is_on_its_way =
    party.booked.first() == flight.id and not flight.cancelled and flight.departure.time >= @now
  start = if is_on_its_way { landing.time } else { @now }
  can_connect(@connection_times, start, party, landing, flight.departure)
}

// Returns what stops a party that heads for a flight of its booking as soon as it lands.
pub fn Timetable.obstacle_to_booked(
  self,
  party: Party,
  landing: Stop,
  flight: Flight,
) -> Obstacle? {
  claim (result == :cancelled) == flight.cancelled
  claim (result is none)
    == (not flight.cancelled
      and flight.departure.time >= @now
      and can_connect(@connection_times, landing.time, party, landing, flight.departure))

  if flight.cancelled { return :cancelled }
  if @has_left(flight) { return :too_soon_for_people }
  @obstacle_from(landing.time, party, landing, flight.departure)
}

pub fn Timetable.has_left(self, flight: Flight) -> Bool { flight.departure.time < @now }

// Returns what stops a party that sets off at `start` from getting from one stop to the other.
fn Timetable.obstacle_from(
  self,
  start: Moment,
  party: Party,
  landing: Stop,
  departure: Stop,
) -> Obstacle? {
  proved require start >= landing.time
  claim (result is none) == can_connect(@connection_times, start, party, landing, departure)

  row = @connection_time(landing, departure) else return :no_connection_time
  available = departure.time - start

  if available < time_for_people(party, row) { return :too_soon_for_people }
  if party.checked_bags > 0 and available < row.bag_minutes * 1m { return :too_soon_for_bags }
  if row.needs_entry and not party.can_enter(landing.airport) { return :needs_entry }
  none
}

// Returns the whole minutes that the party and its bags need beyond the time that's available.
pub fn minutes_short(party: Party, row: ConnectionTime, available: Duration) -> Int {
  for_people = time_for_people(party, row) / 1m
  needed = if party.checked_bags > 0 { max(for_people, row.bag_minutes) } else { for_people }
  needed - available.micros().floor_div(1m.micros())
}

fn time_for_people(party: Party, row: ConnectionTime) -> Duration {
  (row.people_minutes + party.extra_minutes) * 1m
}
