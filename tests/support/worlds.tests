// Draws small, crowded requests from a seed.

import random
import /planner/request { Airport, ConnectionTime, Flight, Party, Policy, Request, Stop, Traveler }
import /planner/samples { at, connection, policy, request_with, stop, with_infants }
import ./model { every_route, flights_with, ids_of, paper_routes, untimed, workable_routes }

const airports: List<Airport> = ["DOH", "FRA", "IST", "LHR"]
const terminals: List<Text> = ["1", "2"]

// Times are multiples of half an hour, so that ties and exact fits are common.
pub fn world(seed: u32) -> Request {
  var rng = random.new(seed), flights = List<Flight>(), parties = List<Party>()
  for number in 0..rng.below(30) {
    from = if rng.below(3) == 0 { 0 } else { rng.below(4) }
    departs = 30 * rng.below(32)
    flights.push(Flight {
      id: "F{number}",
      departure: some_stop(edit rng, airports[from], departs),
      arrival: some_stop(edit rng, airports[rng.below(4)], departs + 30 * (1 + rng.below(4))),
      spare_seats: rng.below(7),
    })
  }

  for number in 0..rng.below(7) { parties.push(some_party(edit rng, number)) }

  var connection_times = List<ConnectionTime>()
  for airport in airports {
    for (from_terminal, to_terminal) in [("1", "1"), ("1", "2"), ("2", "1"), ("2", "2")] {
      if rng.below(8) == 0 { continue }
      connection_times.push(ConnectionTime {
        airport,
        from_terminal,
        to_terminal,
        people_minutes: 30 * (1 + rng.below(3)),
        bag_minutes: 30 * (1 + rng.below(3)),
        needs_entry: rng.below(6) == 0,
      })
    }
  }

  care = Policy {
    ..policy(),
    max_flights: 1 + rng.below(4),
    rest_after_minutes: 30 * (1 + rng.below(16)),
  }

  Request { now: at(30 * rng.below(4)), parties, flights, connection_times, policy: care }
}

// Returns a world with longer routes, times that are just off the minute, a policy of its own, more
// priorities, and parties that land at other airports.
pub fn rough_world(seed: u32) -> Request {
  var given = world(seed), rng = random.new(~seed)
  given.flights.extend(world(~seed).flights.map(flight => Flight { ..flight, id: "{flight.id}b" }))
  if rng.below(2) == 0 { given.flights.retain(flight => is_short_hop(flight)) }

  given.now += nudge(edit rng) + 30m * rng.below(4)
  for edit flight in given.flights {
    departure = Stop { ..flight.departure, time: flight.departure.time + nudge(edit rng) }
    arrival = Stop { ..flight.arrival, time: flight.arrival.time + nudge(edit rng) }
    flight = Flight { ..flight, departure, arrival }
  }

  for edit party in given.parties {
    airport = if rng.below(4) == 0 { airports[rng.below(4)] } else { "DOH" }
    if airport == party.destination { continue }
    arrival = Stop { ..party.arrival, airport, time: party.arrival.time + nudge(edit rng) }
    party = Party { ..party, arrival, priority: rng.below(3) - 1 }
  }

  given.policy = Policy {
    ..given.policy,
    first_meal_minutes: 30 * (1 + rng.below(8)),
    meal_interval_minutes: 30 * (1 + rng.below(8)),
    hotel_trip_minutes: 15 * (1 + rng.below(4)),
    shortest_stay_minutes: 30 * (1 + rng.below(8)),
    guests_per_room: 1 + rng.below(3),
    stranded_care_minutes: 30 * (1 + rng.below(24)),
  }

  given
}

// Returns a world in which many routes tie, since they all end on one of a few late flights.
pub fn tied_world(seed: u32) -> Request {
  var given = rough_world(seed), rng = random.new(seed ^ 1)
  given.flights.retain(flight => flight.arrival.airport != "LHR" and is_short_hop(flight))
  for number in 0..=rng.below(3) {
    given.flights.push(Flight {
      id: "L{number}",
      departure: some_stop(
        edit rng,
        if rng.below(4) == 0 { "FRA" } else { "IST" },
        30 * (30 + rng.below(10)),
      ),
      arrival: some_stop(edit rng, "LHR", 1200 + 30 * rng.below(2)),
      spare_seats: 4 + rng.below(9),
    })
  }

  for edit party in given.parties {
    if party.arrival.airport != "LHR" { party.destination = "LHR" }
  }

  given
}

// Returns one of those worlds some time after most of its parties were booked, with few seats
// spare.
pub fn booked_world(seed: u32) -> Request { with_booked_times(carelessly_booked_world(seed)) }

// The same, but a booked connection may have no connection time.
pub fn carelessly_booked_world(seed: u32) -> Request {
  var given = [world(seed), rough_world(seed), tied_world(seed)][Int(seed) % 3]
  var rng = random.new(seed ^ 3)
  for index in 0..given.parties.size {
    party = given.parties[index]
    routes = match rng.below(4) {
      0 => List<List<Flight>>()
      1 => workable_routes(given, party)
      2 => paper_routes(given, party)
      else => every_route(given, party, party.arrival, 2, (from, flight) => {
        from.airport == flight.departure.airport
      })
    }

    if rng.choice(routes) is some(route) { given.parties[index].booked = ids_of(route) }
  }

  for edit flight in given.flights {
    if rng.below(4) == 0 { flight.spare_seats = 0 }
  }

  if rng.below(2) == 0 { given.now += 30m * rng.below(12) }
  if rng.below(4) == 0 { given.policy.max_flights = 1 + rng.below(2) }
  if rng.below(2) == 0 { with_cancellations(given, seed) } else { given }
}

// Returns a world in which flights have limits, and some parties land just too late for part of
// another's booking.
pub fn late_world(seed: u32) -> Request {
  var given = booked_world(seed), rng = random.new(seed ^ 4)
  for edit flight in given.flights { flight.max_delay_minutes = [0, 30, 61, 120][rng.below(4)] }
  for party in copy given.parties {
    route = flights_with(given, party.booked)
    for number in 0..2 * route.size {
      first = number / 2
      last = max(first, route.size - 1 - rng.below(2))
      leaves = route[first].departure
      destination = route[last].arrival.airport
      if leaves.airport == destination or rng.below(3) == 0 { continue }

      arrival = Stop { ..leaves, time: leaves.time - 30m * rng.below(3) + nudge(edit rng) }
      booked = party.booked[first..last + 1]
      given.parties.push(Party { ..party, id: "{party.id}-{number}", arrival, destination, booked })
    }
  }

  with_booked_times(given)
}

// Returns a world whose flights go along one line of airports, with little time between them, so
// that one party's delay often costs another its connection.
pub fn tight_world(seed: u32) -> Request {
  line: List<Airport> = ["DOH", "FRA", "IST", "LHR"]
  starts = [0, 150, 260]
  var given = request_with([], []), rng = random.new(seed)
  for hop in 0..3 {
    for number in 0..2 {
      departs = 60 + starts[hop] + 5 * rng.below(3) + 30 * number * rng.below(2)
      listed = samples.flight(
        "F{hop}{number}",
        line[hop],
        departs,
        line[hop + 1],
        departs + 60,
        rng.below(3),
      )
      given.flights.push(Flight { ..listed, max_delay_minutes: 20 + 10 * rng.below(4) })
    }
  }

  for number in 0..3 + rng.below(4) {
    from = [0, 0, 1, 1, 2][rng.below(5)]
    to = if from == 0 and rng.below(3) > 0 { 3 } else { from + 1 + rng.below(3 - from) }
    given.parties.push(Party {
      ..samples.party("P{number}", 1 + rng.below(2), line[to]),
      arrival: stop(line[from], starts[from] + 5 * (2 + rng.below(6))),
      checked_bags: rng.below(2),
      booked: List.filled_by(to - from, step => "F{from + step}{rng.below(4) / 3}"),
    })
  }

  given
}

// Returns a world whose flights are nonstop, never tie and are listed in order of arrival. Every
// party is in time for all of them, and has a priority of 0 or 1.
pub fn nonstop_world(seed: u32) -> Request {
  destinations: List<Airport> = ["FRA", "IST", "LHR"]
  var rng = random.new(seed), given = request_with([], [])
  for number in 0..rng.below(7) {
    to = destinations[rng.below(3)]
    given.flights.push(samples.flight("F{number}", "DOH", 60, to, 400 + number, 3 + rng.below(6)))
  }

  for number in 0..rng.below(21) {
    // Lone travelers fill every gap, so with many of them a try would seldom help.
    size = if rng.below(12) == 0 { 1 } else { 2 + rng.below(3) }
    infants = if rng.below(3) == 0 { 1 + rng.below(size) } else { 0 }
    travelers = with_infants(samples.party("P{number}", size, destinations[rng.below(3)]), infants)
    given.parties.push(Party { ..travelers, priority: rng.below(8) / 7 })
  }

  given
}

pub fn with_cancellations(take given: Request, seed: u32) -> Request {
  var rng = random.new(seed ^ 2)
  for edit flight in given.flights { flight.cancelled = rng.below(6) == 0 }
  given
}

// Gives each booked connection that has no connection time one that's too long for anyone.
pub fn with_booked_times(take given: Request) -> Request {
  for party in copy given.parties {
    while untimed(given, party) is [(from, to), ..] {
      given.connection_times.push(ConnectionTime {
        ..connection(from.airport, people: 2_000),
        from_terminal: from.terminal,
        to_terminal: to.terminal,
      })
    }
  }

  given
}

// With only these, it takes three flights to get from DOH to LHR.
fn is_short_hop(flight: Flight) -> Bool {
  not ["DOH-IST", "DOH-LHR", "FRA-LHR"].has("{flight.departure.airport}-{flight.arrival.airport}")
}

fn nudge(edit rng: random.Rng) -> Duration { [0s, 0s, 0s, 1us, -1us, 31s][rng.below(6)] }

fn some_stop(edit rng: random.Rng, airport: Airport, minute: Int) -> Stop {
  Stop { airport, terminal: terminals[rng.below(2)], time: at(minute) }
}

fn some_party(edit rng: random.Rng, number: Int) -> Party {
  var travelers = List<Traveler>()
  for seat in 0..=rng.below(4) {
    travelers.push(Traveler {
      name: "T{seat}",
      may_enter_at: airports.filter(_ => rng.below(6) > 0),
    })

    if rng.below(5) == 0 {
      may_enter_at = airports.filter(_ => rng.below(3) > 0)
      travelers.push(Traveler { name: "I{seat}", may_enter_at, on_lap: true })
    }
  }

  rng.shuffle(edit travelers)

  Party {
    id: "P{number}",
    travelers,
    arrival: some_stop(edit rng, "DOH", 30 * rng.below(4)),
    destination: airports[1 + rng.below(3)],
    checked_bags: rng.below(3),
    extra_minutes: u32(30 * rng.below(2)),
    priority: rng.below(4) / 3,
  }
}
