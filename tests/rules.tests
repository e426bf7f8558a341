// Checks plans for small, crowded worlds against the rules in NOTES.md. The model here lists every
// possible route, and shares no logic with the planner.

import json
import random
import ../recovery { plan, plan_json }
import ../planner/booking { Missed }
import ../planner/care { Wait }
import ../planner/proposal { BagTransfer, Leg, Proposal }
import ../planner/reasons { PassedOver, Reason }
import ../planner/request {
  Airport, ConnectionTime, Flight, Party, Policy, Request, Stop, Traveler,
}
import ../planner/samples { at, connection, policy }
import ../planner/timetable { Obstacle }

const airports: List<Airport> = ["DOH", "FRA", "IST", "LHR"]
const terminals: List<Text> = ["1", "2"]

// Times are multiples of half an hour, so that ties and exact fits are common.
fn world(seed: u32) -> Request {
  var rng = random.new(seed), flights = List<Flight>(), parties = List<Party>()
  for number in 0..rng.below(30) {
    from = if rng.below(3) == 0 { 0 } else { rng.below(4) }
    departs = 30 * rng.below(32)
    flights.push(Flight {
      id: "F{number}",
      departure: some_stop(edit rng, airports[from], departs),
      arrival: some_stop(edit rng, airports[rng.below(4)], departs + 30 * (1 + rng.below(4))),
      spare_seats: rng.below(7),
    })
  }

  for number in 0..rng.below(7) { parties.push(some_party(edit rng, number)) }

  var connection_times = List<ConnectionTime>()
  for airport in airports {
    for (from_terminal, to_terminal) in [("1", "1"), ("1", "2"), ("2", "1"), ("2", "2")] {
      if rng.below(8) == 0 { continue }
      connection_times.push(ConnectionTime {
        airport,
        from_terminal,
        to_terminal,
        people_minutes: 30 * (1 + rng.below(3)),
        bag_minutes: 30 * (1 + rng.below(3)),
        needs_entry: rng.below(6) == 0,
      })
    }
  }

  care = Policy {
    ..policy(),
    max_flights: 1 + rng.below(4),
    rest_after_minutes: 30 * (1 + rng.below(16)),
  }

  Request { now: at(30 * rng.below(4)), parties, flights, connection_times, policy: care }
}

// Returns a world with longer routes, times that are just off the minute, a policy of its own, more
// priorities, and parties that land at other airports.
fn rough_world(seed: u32) -> Request {
  var given = world(seed), rng = random.new(~seed)
  given.flights.extend(world(~seed).flights.map(flight => Flight { ..flight, id: "{flight.id}b" }))
  if rng.below(2) == 0 { given.flights.retain(flight => is_short_hop(flight)) }

  given.now += nudge(edit rng) + 30m * rng.below(4)
  for edit flight in given.flights {
    departure = Stop { ..flight.departure, time: flight.departure.time + nudge(edit rng) }
    arrival = Stop { ..flight.arrival, time: flight.arrival.time + nudge(edit rng) }
    flight = Flight { ..flight, departure, arrival }
  }

  for edit party in given.parties {
    airport = if rng.below(4) == 0 { airports[rng.below(4)] } else { "DOH" }
    if airport == party.destination { continue }
    arrival = Stop { ..party.arrival, airport, time: party.arrival.time + nudge(edit rng) }
    party = Party { ..party, arrival, priority: rng.below(3) - 1 }
  }

  given.policy = Policy {
    ..given.policy,
    first_meal_minutes: 30 * (1 + rng.below(8)),
    meal_interval_minutes: 30 * (1 + rng.below(8)),
    hotel_trip_minutes: 15 * (1 + rng.below(4)),
    shortest_stay_minutes: 30 * (1 + rng.below(8)),
    guests_per_room: 1 + rng.below(3),
    stranded_care_minutes: 30 * (1 + rng.below(24)),
  }

  given
}

// Returns a world in which many routes tie, since they all end on one of a few late flights.
fn tied_world(seed: u32) -> Request {
  var given = rough_world(seed), rng = random.new(seed ^ 1)
  given.flights.retain(flight => flight.arrival.airport != "LHR" and is_short_hop(flight))
  for number in 0..=rng.below(3) {
    given.flights.push(Flight {
      id: "L{number}",
      departure: some_stop(
        edit rng,
        if rng.below(4) == 0 { "FRA" } else { "IST" },
        30 * (30 + rng.below(10)),
      ),
      arrival: some_stop(edit rng, "LHR", 1200 + 30 * rng.below(2)),
      spare_seats: 4 + rng.below(9),
    })
  }

  for edit party in given.parties {
    if party.arrival.airport != "LHR" { party.destination = "LHR" }
  }

  given
}

fn with_cancellations(take given: Request, seed: u32) -> Request {
  var rng = random.new(seed ^ 2)
  for edit flight in given.flights { flight.cancelled = rng.below(6) == 0 }
  given
}

// Returns one of those worlds some time after most of its parties were booked, with few seats
// spare.
pub fn booked_world(seed: u32) -> Request { with_booked_times(carelessly_booked_world(seed)) }

// The same, but a booked connection may have no connection time.
fn carelessly_booked_world(seed: u32) -> Request {
  var given = [world(seed), rough_world(seed), tied_world(seed)][Int(seed) % 3]
  var rng = random.new(seed ^ 3)
  for index in 0..given.parties.size {
    party = given.parties[index]
    routes = match rng.below(4) {
      0 => List<List<Flight>>()
      1 => workable_routes(given, party)
      2 => paper_routes(given, party)
      else => every_route(given, party, party.arrival, 2, (from, flight) => {
        from.airport == flight.departure.airport
      })
    }

    if rng.choice(routes) is some(route) { given.parties[index].booked = ids_of(route) }
  }

  for edit flight in given.flights {
    if rng.below(4) == 0 { flight.spare_seats = 0 }
  }

  if rng.below(2) == 0 { given.now += 30m * rng.below(12) }
  if rng.below(4) == 0 { given.policy.max_flights = 1 + rng.below(2) }
  if rng.below(2) == 0 { with_cancellations(given, seed) } else { given }
}

// Returns the two ends of each booked connection that needs a connection time, and has none.
fn untimed(given: Request, party: Party) -> List<(Stop, Stop)> {
  var changes = List<(Stop, Stop)>(), landing: Stop? = party.arrival
  for flight in flights_with(given, party.booked) {
    if landing is some(from) and not flight.cancelled { changes.push((from, flight.departure)) }
    landing = if flight.cancelled { none } else { flight.arrival }
  }

  changes.filter(((from, to)) => not given.connection_times.any(row => is_row_for(row, from, to)))
}

// Gives each of those a time that's too long for anyone.
pub fn with_booked_times(take given: Request) -> Request {
  for party in copy given.parties {
    while untimed(given, party) is [(from, to), ..] {
      given.connection_times.push(ConnectionTime {
        ..connection(from.airport, people: 2_000),
        from_terminal: from.terminal,
        to_terminal: to.terminal,
      })
    }
  }

  given
}

fn ids_of(route: [Flight]) -> List<Text> { route.map(flight => Text(flight.id)) }

pub fn flights_with(given: Request, ids: [Text]) -> List<Flight> {
  ids.flat_map(id => given.flights.filter(flight => flight.id == id))
}

// With only these, it takes three flights to get from DOH to LHR.
fn is_short_hop(flight: Flight) -> Bool {
  not ["DOH-IST", "DOH-LHR", "FRA-LHR"].has("{flight.departure.airport}-{flight.arrival.airport}")
}

pub fn nudge(edit rng: random.Rng) -> Duration { [0s, 0s, 0s, 1us, -1us, 31s][rng.below(6)] }

fn some_stop(edit rng: random.Rng, airport: Airport, minute: Int) -> Stop {
  Stop { airport, terminal: terminals[rng.below(2)], time: at(minute) }
}

fn some_party(edit rng: random.Rng, number: Int) -> Party {
  var travelers = List<Traveler>()
  for seat in 0..=rng.below(4) {
    travelers.push(Traveler {
      name: "T{seat}",
      may_enter_at: airports.filter(_ => rng.below(6) > 0),
    })

    if rng.below(5) == 0 {
      may_enter_at = airports.filter(_ => rng.below(3) > 0)
      travelers.push(Traveler { name: "I{seat}", may_enter_at, on_lap: true })
    }
  }

  rng.shuffle(edit travelers)

  Party {
    id: "P{number}",
    travelers,
    arrival: some_stop(edit rng, "DOH", 30 * rng.below(4)),
    destination: airports[1 + rng.below(3)],
    checked_bags: rng.below(3),
    extra_minutes: u32(30 * rng.below(2)),
    priority: rng.below(4) / 3,
  }
}

fn seats_of(party: Party) -> Int { party.travelers.filter(traveler => not traveler.on_lap).size }

fn all_may_enter(party: Party, airport: Airport) -> Bool {
  party.travelers.count(traveler => traveler.may_enter_at.has(airport)) == party.travelers.size
}

fn is_row_for(row: ConnectionTime, from: Stop, to: Stop) -> Bool {
  (row.airport, row.from_terminal, row.to_terminal) == (from.airport, from.terminal, to.terminal)
}

fn can_change(given: Request, party: Party, from: Stop, to: Stop) -> Bool {
  from.airport == to.airport and given.connection_times.any(row => {
    bag_minutes = if party.checked_bags == 0 { 0 } else { Int(row.bag_minutes) }
    needed = max(row.people_minutes + party.extra_minutes, bag_minutes) * 1m
    is_row_for(row, from, to)
      and from.time + needed <= to.time
      and given.now + needed <= to.time
      and (all_may_enter(party, from.airport) or not row.needs_entry)
  })
}

fn every_route(
  given: Request,
  party: Party,
  from: Stop,
  flights_left: Int,
  connects: fn(Stop, Flight) -> Bool,
) -> List<List<Flight>> {
  if from.airport == party.destination { return [[]] }
  if flights_left == 0 { return [] }

  onward = given.flights.filter(flight => not flight.cancelled and connects(from, flight))
  onward.flat_map(flight => {
    every_route(given, party, flight.arrival, flights_left - 1, connects)
      .map(rest => [flight] + rest)
  })
}

fn workable_routes(given: Request, party: Party) -> List<List<Flight>> {
  every_route(given, party, party.arrival, given.policy.max_flights, (from, flight) => {
    is_as_booked(given, party, from, flight.id) or can_change(given, party, from, flight.departure)
  })
}

// These would work if connections took no time.
fn paper_routes(given: Request, party: Party) -> List<List<Flight>> {
  every_route(given, party, party.arrival, given.policy.max_flights, (from, flight) => {
    to = flight.departure
    from.airport == to.airport and from.time <= to.time and given.now <= to.time
  })
}

fn arrival_of(route: [Flight]) -> Moment { route[route.size - 1].arrival.time }

// Returns the total length of the waits for which the party would get places in the terminal.
fn time_inside(given: Request, party: Party, route: [Flight]) -> Duration {
  care = given.policy
  var total = 0s, from = party.arrival
  for flight in route {
    to = flight.departure
    to_gate = row_for(given, from, to).people_minutes + party.extra_minutes
    check_in = max(from.time, given.now) + care.hotel_trip_minutes * 1m
    check_out = to.time - to_gate * 1m - care.hotel_trip_minutes * 1m
    has_hotel =
      all_may_enter(party, from.airport) and check_in + care.shortest_stay_minutes * 1m <= check_out
    if from.time + care.rest_after_minutes * 1m <= to.time and not has_hotel {
      total += to.time - from.time
    }

    from = flight.arrival
  }

  total
}

fn is_on(proposal: Proposal, flight: Flight) -> Bool {
  proposal.legs.any(leg => leg.flight == flight.id)
}

// Returns the request as it was when the party landed.
fn at_landing(given: Request, party: Party) -> Request {
  Request { ..given, now: party.arrival.time }
}

// Whether this is the change from the party's arrival to a first booked flight that it didn't miss.
fn is_as_booked(given: Request, party: Party, from: Stop, flight: Str) -> Bool {
  from == party.arrival
    and party.booked.first() == flight
    and missed_by(given, party)?.flight != flight
}

fn missed_by(given: Request, party: Party) -> Missed? {
  var from = party.arrival
  for step, flight in flights_with(given, party.booked) {
    if flight.cancelled { return Missed { flight: flight.id, obstacle: :cancelled } }

    as_of = if step == 0 { at_landing(given, party) } else { given }
    var obstacle = obstacle_to(as_of, party, from, flight.departure)
    if step == 0 and flight.departure.time < given.now and obstacle != :no_connection_time {
      obstacle = :too_soon_for_people
    }

    if obstacle is some(found) { return Missed { flight: flight.id, obstacle: found } }
    from = flight.arrival
  }

  none
}

pub fn keeps(given: Request, party: Party) -> Bool {
  not party.booked.is_empty() and missed_by(given, party) is none
}

fn gives_up(given: Request, party: Party, flight: Flight) -> Bool {
  party.booked.find(flight.id) == 0 and missed_by(given, party)?.flight == flight.id
}

fn holds(given: Request, party: Party, flight: Flight) -> Bool {
  party.booked.has(flight.id) and not gives_up(given, party, flight)
}

fn seats_to_give(given: Request, flight: Flight) -> Int {
  flight.spare_seats + given.parties.filter(party => gives_up(given, party, flight)).sum(seats_of)
}

// Returns how many people get new seats on a flight, from the parties that `counts` accepts.
fn people_on(
  given: Request,
  proposals: [Proposal],
  flight: Flight,
  counts: fn(Party) -> Bool,
) -> Int {
  var people = 0
  for index, party in given.parties {
    is_new = is_on(proposals[index], flight) and not holds(given, party, flight)
    if counts(party) and is_new { people += seats_of(party) }
  }

  people
}

// Seats that are empty, its own or given to a lower priority were the party's for the asking.
fn is_open_to(given: Request, proposals: [Proposal], party: Party, flight: Flight) -> Bool {
  others = people_on(given, proposals, flight, other => {
    other.id != party.id and other.priority >= party.priority
  })

  holds(given, party, flight) or others + seats_of(party) <= seats_to_give(given, flight)
}

fn check_route(given: Request, proposals: [Proposal], party: Party, proposal: Proposal) {
  routes = workable_routes(given, party)
  taken = proposal.legs.map(leg => (leg.flight, leg.departure, leg.arrival))
  expect taken.is_empty()
    or routes.any(
      route => route.map(flight => (Text(flight.id), flight.departure, flight.arrival)) == taken
    )

  landing = proposal.legs.last()?.arrival.time else at(1_000_000)
  var inside = 0s
  for wait in proposal.waits {
    if wait.shelter is :terminal(_) { inside += wait.until - wait.from }
  }

  for route in routes {
    if route.all(flight => is_open_to(given, proposals, party, flight)) {
      expect (landing, taken.size, inside)
        <= (arrival_of(route), route.size, time_inside(given, party, route))
    }
  }
}

// Returns what stops the party from making a change that would work on paper.
fn obstacle_to(given: Request, party: Party, from: Stop, to: Stop) -> Obstacle? {
  if can_change(given, party, from, to) { return none }
  if not given.connection_times.any(row => is_row_for(row, from, to)) { return :no_connection_time }

  row = row_for(given, from, to)
  start = max(from.time, given.now)
  if start + row.people_minutes * 1m + party.extra_minutes * 1m > to.time {
    :too_soon_for_people
  } else if party.checked_bags > 0 and start + row.bag_minutes * 1m > to.time {
    :too_soon_for_bags
  } else {
    :needs_entry
  }
}

// Names the first change that the party can't make, or else the first flight that isn't open.
fn blame(given: Request, proposals: [Proposal], party: Party, route: [Flight]) -> PassedOver {
  flights = ids_of(route)
  var from = party.arrival
  for flight in route {
    if not is_as_booked(given, party, from, flight.id)
        and obstacle_to(given, party, from, flight.departure) is some(obstacle) {
      return PassedOver { flights, blocked_flight: flight.id, obstacle }
    }

    from = flight.arrival
  }

  full = route.first_where(flight => { not is_open_to(given, proposals, party, flight) })
    else panic("{flights} was open")

  PassedOver { flights, blocked_flight: full.id, obstacle: :too_few_seats }
}

// Returns the routes that tie for the earliest arrival, and then for the fewest flights.
fn best_of(routes: [List<Flight>]) -> List<List<Flight>> {
  best = routes.map(route => (arrival_of(route), route.size)).min() else return []
  routes.filter(route => (arrival_of(route), route.size) == best)
}

fn check_reasons(given: Request, proposals: [Proposal], party: Party, proposal: Proposal) {
  landing = proposal.legs.last()?.arrival.time else at(1_000_000)
  workable = workable_routes(given, party).filter(route => arrival_of(route) < landing)
  on_paper = paper_routes(given, party).filter(route => arrival_of(route) < landing)

  reason: Reason = if not proposal.legs.is_empty() {
    if workable.is_empty() { :earliest } else { :earlier_routes_full }
  } else if not workable.is_empty() {
    :no_room
  } else {
    if on_paper.is_empty() { :no_flights } else { :no_workable_route }
  }

  expect proposal.reason == reason

  listed = proposal.passed_over.map(other => flights_with(given, other.flights))

  expect proposal.passed_over == listed.map(route => blame(given, proposals, party, route))
  expect listed.map(arrival_of).is_sorted()
  expect listed.all(route => listed.count(other => other == route) == 1)

  // It has every nonstop, one of the best of each kind, and nothing else.
  nonstops = on_paper.filter(route => route.size == 1)
  kinds = [best_of(workable), best_of(on_paper)]
  expect nonstops.all(route => listed.has(route))
  expect kinds.all(best => best.is_empty() or best.any(route => listed.has(route)))
  expect listed.all(route => nonstops.has(route) or kinds.any(best => best.has(route)))
  expect listed.size <= nonstops.size + 2
}

// Returns the connection time for a change that the party can make.
fn row_for(given: Request, from: Stop, to: Stop) -> read ConnectionTime {
  given.connection_times.first_where(row => is_row_for(row, from, to)) else panic("no such row")
}

// `free_until` is when the party has to set off for its gate, or when a stranded one's care ends.
fn check_wait(given: Request, party: Party, wait: Wait, free_until: Moment) {
  care = given.policy
  size = seats_of(party)
  var meals = 0, mealtime = wait.from + care.first_meal_minutes * 1m
  while mealtime <= wait.until {
    meals += size
    mealtime += care.meal_interval_minutes * 1m
  }

  expect wait.meals == meals
  expect (wait.shelter is :not_needed) == (wait.until < wait.from + care.rest_after_minutes * 1m)

  check_in = max(wait.from, given.now) + care.hotel_trip_minutes * 1m
  check_out = free_until - care.hotel_trip_minutes * 1m
  is_worth_the_trip = check_in + care.shortest_stay_minutes * 1m <= check_out
  match wait.shelter {
    :not_needed => {}
    :hotel(hotel) => {
      expect all_may_enter(party, wait.airport)
      expect (hotel.rooms - 1) * care.guests_per_room < size <= hotel.rooms * care.guests_per_room
      expect hotel.check_in == check_in and hotel.check_out == check_out and is_worth_the_trip
    }
    :terminal(place) => {
      barred = party.travelers.filter(traveler => not traveler.may_enter_at.has(wait.airport))
      expect place.places == size
      expect place.cannot_enter == barred.map(traveler => Text(traveler.name))
      expect (place.why_no_hotel is :too_little_time) == all_may_enter(party, wait.airport)
      expect not (all_may_enter(party, wait.airport) and is_worth_the_trip)
    }
  }
}

fn check_waits(given: Request, party: Party, proposal: Proposal) {
  expect proposal.waits.size == max(proposal.legs.size, 1)
  var landing = party.arrival
  for step, wait in proposal.waits {
    expect wait.airport == landing.airport and wait.from == landing.time
    leg = proposal.legs.get(step) else {
      expect wait.until == max(landing.time, given.now) + given.policy.stranded_care_minutes * 1m
      check_wait(given, party, wait, wait.until)
      break
    }

    expect wait.until == leg.departure.time
    to_gate = row_for(given, landing, leg.departure).people_minutes + party.extra_minutes
    check_wait(given, party, wait, wait.until - to_gate * 1m)
    if wait.shelter is :hotel(hotel) {
      // Back from the hotel, the people can still make the flight. Their bags went ahead.
      back = Stop { ..landing, time: hotel.check_out + given.policy.hotel_trip_minutes * 1m }
      expect can_change(given, Party { ..party, checked_bags: 0 }, back, leg.departure)
    }

    landing = leg.arrival
  }
}

fn check_bags(given: Request, party: Party, proposal: Proposal) {
  var transfers = List<BagTransfer>(), from = party.arrival
  for leg in proposal.legs {
    to = leg.departure
    is_moving = is_as_booked(given, party, from, leg.flight)
    start = if is_moving { from.time } else { max(from.time, given.now) }
    loaded = start + row_for(given, from, to).bag_minutes * 1m
    var spare_minutes = 0
    while loaded + (spare_minutes + 1) * 1m <= to.time { spare_minutes += 1 }

    bags = party.checked_bags
    if bags > 0 {
      transfers.push(BagTransfer { bags, to_flight: leg.flight, from, to, spare_minutes })
    }

    from = leg.arrival
  }

  expect proposal.bag_transfers == transfers
}

fn check_booking(given: Request, party: Party, proposal: Proposal) {
  flown = proposal.legs.map(leg => leg.flight)
  expect proposal.missed == missed_by(given, party)
  expect proposal.release == party.booked.filter(id => not flown.has(id))
  expect proposal.legs.all(leg => leg.held == party.booked.has(leg.flight))
  if keeps(given, party) {
    expect proposal.reason == :keeps_booking and proposal.passed_over.is_empty()
    expect proposal.legs.map(leg => (leg.flight, leg.departure, leg.arrival))
      == flights_with(given, party.booked)
        .map(flight => (Text(flight.id), flight.departure, flight.arrival))
  }
}

pub fn checked_plan(given: Request) -> List<Proposal> {
  proposals = plan(given)
  expect proposals.size == given.parties.size
  for index, party in given.parties {
    proposal = proposals[index]
    expect proposal.party == party.id and proposal.seats == seats_of(party)
    expect proposal.infants == party.travelers.size - seats_of(party)
    check_booking(given, party, proposal)
    if keeps(given, party) {
      check_waits(at_landing(given, party), party, proposal)
      check_bags(at_landing(given, party), party, proposal)
    } else {
      check_route(given, proposals, party, proposal)
      check_reasons(given, proposals, party, proposal)
      check_waits(given, party, proposal)
      check_bags(given, party, proposal)
    }
  }

  for flight in given.flights {
    expect people_on(given, proposals, flight, _ => true) <= seats_to_give(given, flight)
  }

  proposals
}

test "any plan keeps the rules" (seed: u32) {
  _ = checked_plan(world(seed))
  _ = checked_plan(rough_world(seed))
  _ = checked_plan(tied_world(seed))
  _ = checked_plan(booked_world(seed))
}

test "2,000 plans keep the rules, and between them reach every outcome" { check_worlds(world) }

test "so do 2,000 with odd times and policies" { check_worlds(rough_world) }

test "so do 2,000 in which routes of two and of three flights often differ just in time inside" {
  var ties = Map<Int, Int>()
  for seed in 0..2_000 {
    given = tied_world(u32(seed))
    _ = checked_plan(given)
    for party in given.parties {
      best = best_of(workable_routes(given, party))
      if Set.of(best.map(route => time_inside(given, party, route))).size > 1 {
        ties.increment(best[0].size)
      }
    }
  }

  expect ties[2] >= 100 and ties[3] >= 100
}

test "in 1,500 plans, a cancelled flight is as good as unlisted" {
  for seed in 0..500 {
    for drawn in [world(u32(seed)), rough_world(u32(seed)), tied_world(u32(seed))] {
      given = with_cancellations(drawn, u32(seed))
      flights = given.flights.filter(flight => not flight.cancelled)
      expect checked_plan(given) == plan(Request { ..given, flights })
    }
  }
}

test "3,000 plans around bookings keep the rules, and between them reach every outcome" {
  var seen = Set<Text>()
  for seed in 0..3_000 {
    given = booked_world(u32(seed))
    for proposal in checked_plan(given) {
      if proposal.legs.size > given.policy.max_flights { seen.add("over the limit") }
      missed = proposal.missed else continue
      seen.extend([missed.obstacle.name, proposal.reason.name])
      for leg in proposal.legs {
        if leg.held {
          seen.add(if leg.flight == missed.flight { "caught up" } else { "held" })
        }
      }
    }
  }

  // That's 4 obstacles and 5 reasons for a broken booking, and the 3 above.
  expect seen.size == 12 and not seen.has("no_connection_time")
}

test "of 2,000 requests, just those in which a booking lacks a connection time are refused" {
  var refused = 0
  for seed in 0..2_000 {
    given = carelessly_booked_world(u32(seed))
    party = given.parties.first_where(party => not untimed(given, party).is_empty()) else {
      expect plan(given).all(proposal => proposal.missed?.obstacle != :no_connection_time)
      continue
    }

    (from, to) = untimed(given, party)[0]
    answer = plan_json(json.encode(given)) catch e { e.message }
    expect answer
      == "the booking of party {party.id} has no connection time at {from.airport} "
        + "from terminal \"{from.terminal}\" to \"{to.terminal}\""
    refused += 1
  }

  expect 200 <= refused <= 1_800
}

test "in 3,000 worlds, a route that begins as booked is just as good until that flight leaves" {
  var rerouted = 0
  for seed in 0..3_000 {
    drawn = booked_world(u32(seed))
    for party in drawn.parties {
      var alone = Request { ..at_landing(drawn, party), parties: [party] }
      for edit flight in alone.flights { flight.cancelled = party.booked.last() == flight.id }

      alone = with_booked_times(alone)
      early = plan(alone)[0]
      first = early.legs.first() else continue
      if early.missed is none or party.booked[0] != first.flight { continue }

      late = checked_plan(Request { ..alone, now: first.departure.time })[0]
      expect late.legs.last()?.arrival.time == early.legs.last()?.arrival.time
      rerouted += 1
    }
  }

  expect rerouted >= 50
}

// Returns the request once the desk has booked the legs that aren't held, and made the releases.
pub fn after_booking(take given: Request, proposals: [Proposal]) -> Request {
  for edit flight in given.flights {
    var spare = Int(flight.spare_seats)
    for proposal in proposals {
      if proposal.release.has(flight.id) { spare += proposal.seats }
      if proposal.legs.any(leg => leg.flight == flight.id and not leg.held) {
        spare -= proposal.seats
      }
    }

    expect spare >= 0
    flight.spare_seats = spare
  }

  for index, proposal in proposals {
    given.parties[index].booked = proposal.legs.map(leg => leg.flight)
  }

  given
}

test "3,000 plans can be booked as they say, and then asking again moves nobody" {
  for seed in 0..3_000 {
    given = booked_world(u32(seed))
    first = plan(given)
    for index, again in plan(after_booking(given, first)) {
      if first[index].legs.is_empty() { continue }
      expect again.reason == :keeps_booking and again.release.is_empty()
      expect again.legs == first[index].legs.map(leg => Leg { ..leg, held: true })
    }
  }
}

fn check_worlds(world_for: fn(u32) -> Request) {
  var seen = Set<Text>()
  for seed in 0..2_000 {
    for proposal in checked_plan(world_for(u32(seed))) {
      seen.extend(["{proposal.legs.size} legs", "{proposal.reason}"])
      for other in proposal.passed_over { seen.add(other.obstacle.name) }
      for wait in proposal.waits {
        seen.add(match wait.shelter {
          :not_needed => "no rest"
          :hotel(_) => "hotel"
          :terminal(place) => place.why_no_hotel.name
        })
      }
    }
  }

  // That's 0 to 3 legs, 5 reasons, 5 obstacles and 4 kinds of rest.
  expect seen.size == 18
}

test "the call in JSON gives the same plan" (seed: u32) {
  for given in [rough_world(seed), booked_world(seed)] {
    expect json.decode_strict<List<Proposal>>(plan_json(json.encode(given))) == plan(given)
  }
}
