// A slow, plain model of the rules for connections, bookings, routes and seats. It lists every
// possible route, and shares no logic with the planner or with its claims.

import /planner/booking { Missed }
import /planner/proposal { Proposal }
import /planner/reasons { PassedOver }
import /planner/request { Airport, ConnectionTime, Flight, Party, Request, Stop }
import /planner/timetable { Obstacle }

// Parties and flights

pub fn seats_of(party: Party) -> Int {
  party.travelers.filter(traveler => not traveler.on_lap).size
}

pub fn all_may_enter(party: Party, airport: Airport) -> Bool {
  party.travelers.count(traveler => traveler.may_enter_at.has(airport)) == party.travelers.size
}

pub fn ids_of(route: [Flight]) -> List<Text> { route.map(flight => Text(flight.id)) }

pub fn flights_with(given: Request, ids: [Text]) -> List<Flight> {
  ids.flat_map(id => given.flights.filter(flight => flight.id == id))
}

// Connections

fn is_row_for(row: ConnectionTime, from: Stop, to: Stop) -> Bool {
  (row.airport, row.from_terminal, row.to_terminal) == (from.airport, from.terminal, to.terminal)
}

// Returns the connection time for a change that the party can make.
pub fn row_for(given: Request, from: Stop, to: Stop) -> read ConnectionTime {
  given.connection_times.first_where(row => is_row_for(row, from, to)) else panic("no such row")
}

pub fn can_change(given: Request, party: Party, from: Stop, to: Stop) -> Bool {
  from.airport == to.airport and given.connection_times.any(row => {
    bag_minutes = if party.checked_bags == 0 { 0 } else { Int(row.bag_minutes) }
    needed = max(row.people_minutes + party.extra_minutes, bag_minutes) * 1m
    is_row_for(row, from, to)
      and from.time + needed <= to.time
      and given.now + needed <= to.time
      and (all_may_enter(party, from.airport) or not row.needs_entry)
  })
}

// Returns what stops the party from making a change that would work on paper.
fn obstacle_to(given: Request, party: Party, from: Stop, to: Stop) -> Obstacle? {
  if can_change(given, party, from, to) { return none }
  if not given.connection_times.any(row => is_row_for(row, from, to)) { return :no_connection_time }

  row = row_for(given, from, to)
  start = max(from.time, given.now)
  if start + row.people_minutes * 1m + party.extra_minutes * 1m > to.time {
    :too_soon_for_people
  } else if party.checked_bags > 0 and start + row.bag_minutes * 1m > to.time {
    :too_soon_for_bags
  } else {
    :needs_entry
  }
}

// Bookings

// Returns the two ends of each booked connection that needs a connection time, and has none.
pub fn untimed(given: Request, party: Party) -> List<(Stop, Stop)> {
  var changes = List<(Stop, Stop)>(), landing: Stop? = party.arrival
  for flight in flights_with(given, party.booked) {
    if landing is some(from) and not flight.cancelled { changes.push((from, flight.departure)) }
    landing = if flight.cancelled { none } else { flight.arrival }
  }

  changes.filter(((from, to)) => not given.connection_times.any(row => is_row_for(row, from, to)))
}

// Returns the request as it was when the party landed.
pub fn at_landing(given: Request, party: Party) -> Request {
  Request { ..given, now: party.arrival.time }
}

pub fn missed_by(given: Request, party: Party) -> Missed? {
  var from = party.arrival
  for step, flight in flights_with(given, party.booked) {
    if flight.cancelled { return Missed { flight: flight.id, obstacle: :cancelled } }

    as_of = if step == 0 { at_landing(given, party) } else { given }
    var obstacle = obstacle_to(as_of, party, from, flight.departure)
    if step == 0 and flight.departure.time < given.now and obstacle != :no_connection_time {
      obstacle = :too_soon_for_people
    }

    if obstacle is some(found) { return Missed { flight: flight.id, obstacle: found } }
    from = flight.arrival
  }

  none
}

pub fn keeps(given: Request, party: Party) -> Bool {
  not party.booked.is_empty() and missed_by(given, party) is none
}

// Whether this is the change from the party's arrival to a first booked flight that it didn't miss.
pub fn is_as_booked(given: Request, party: Party, from: Stop, flight: Str) -> Bool {
  from == party.arrival
    and party.booked.first() == flight
    and missed_by(given, party)?.flight != flight
}

fn gives_up(given: Request, party: Party, flight: Flight) -> Bool {
  party.booked.find(flight.id) == 0 and missed_by(given, party)?.flight == flight.id
}

fn holds(given: Request, party: Party, flight: Flight) -> Bool {
  party.booked.has(flight.id) and not gives_up(given, party, flight)
}

// Routes

pub fn every_route(
  given: Request,
  party: Party,
  from: Stop,
  flights_left: Int,
  connects: fn(Stop, Flight) -> Bool,
) -> List<List<Flight>> {
  if from.airport == party.destination { return [[]] }
  if flights_left == 0 { return [] }

  onward = given.flights.filter(flight => not flight.cancelled and connects(from, flight))
  onward.flat_map(flight => {
    every_route(given, party, flight.arrival, flights_left - 1, connects)
      .map(rest => [flight] + rest)
  })
}

pub fn workable_routes(given: Request, party: Party) -> List<List<Flight>> {
  every_route(given, party, party.arrival, given.policy.max_flights, (from, flight) => {
    is_as_booked(given, party, from, flight.id) or can_change(given, party, from, flight.departure)
  })
}

// These would work if connections took no time.
pub fn paper_routes(given: Request, party: Party) -> List<List<Flight>> {
  every_route(given, party, party.arrival, given.policy.max_flights, (from, flight) => {
    to = flight.departure
    from.airport == to.airport and from.time <= to.time and given.now <= to.time
  })
}

pub fn arrival_of(route: [Flight]) -> Moment { route[route.size - 1].arrival.time }

// Returns the routes that tie for the earliest arrival, and then for the fewest flights.
pub fn best_of(routes: [List<Flight>]) -> List<List<Flight>> {
  best = routes.map(route => (arrival_of(route), route.size)).min() else return []
  routes.filter(route => (arrival_of(route), route.size) == best)
}

// Returns the total length of the waits for which the party would get places in the terminal.
pub fn time_inside(given: Request, party: Party, route: [Flight]) -> Duration {
  care = given.policy
  var total = 0s, from = party.arrival
  for flight in route {
    to = flight.departure
    to_gate = row_for(given, from, to).people_minutes + party.extra_minutes
    check_in = max(from.time, given.now) + care.hotel_trip_minutes * 1m
    check_out = to.time - to_gate * 1m - care.hotel_trip_minutes * 1m
    has_hotel =
      all_may_enter(party, from.airport) and check_in + care.shortest_stay_minutes * 1m <= check_out
    if from.time + care.rest_after_minutes * 1m <= to.time and not has_hotel {
      total += to.time - from.time
    }

    from = flight.arrival
  }

  total
}

// Seats

pub fn seats_to_give(given: Request, flight: Flight) -> Int {
  flight.spare_seats + given.parties.filter(party => gives_up(given, party, flight)).sum(seats_of)
}

fn is_on(proposal: Proposal, flight: Flight) -> Bool {
  proposal.legs.any(leg => leg.flight == flight.id)
}

// Returns how many people get new seats on a flight, from the parties that `counts` accepts.
pub fn people_on(
  given: Request,
  proposals: [Proposal],
  flight: Flight,
  counts: fn(Party) -> Bool,
) -> Int {
  var people = 0
  for index, party in given.parties {
    is_new = is_on(proposals[index], flight) and not holds(given, party, flight)
    if counts(party) and is_new { people += seats_of(party) }
  }

  people
}

// Seats that are empty, its own or given to a lower priority were the party's for the asking.
pub fn is_open_to(given: Request, proposals: [Proposal], party: Party, flight: Flight) -> Bool {
  others = people_on(given, proposals, flight, other => {
    other.id != party.id and other.priority >= party.priority
  })

  holds(given, party, flight) or others + seats_of(party) <= seats_to_give(given, flight)
}

// Names the first change that the party can't make, or else the first flight that isn't open.
pub fn blame(given: Request, proposals: [Proposal], party: Party, route: [Flight]) -> PassedOver {
  flights = ids_of(route)
  var from = party.arrival
  for flight in route {
    if not is_as_booked(given, party, from, flight.id)
        and obstacle_to(given, party, from, flight.departure) is some(obstacle) {
      return PassedOver { flights, blocked_flight: flight.id, obstacle }
    }

    from = flight.arrival
  }

  full = route.first_where(flight => { not is_open_to(given, proposals, party, flight) })
    else panic("{flights} was open")

  PassedOver { flights, blocked_flight: full.id, obstacle: :too_few_seats }
}
