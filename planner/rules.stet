// The terms for stating the rules in NOTES.md as claims. They share no logic with the planner.

import ./booking { Missed }
import ./care { Wait }
import ./proposal { BagTransfer, Leg, Proposal }
import ./request { ConnectionTime, Flight, Party, Policy, Request, Stop }

pub spec fn in_micros(minutes: Int) -> Int { minutes * 60_000_000 }

// Whether no party, flight or connection time is listed twice.
pub spec fn is_unambiguous(request: Request) -> Bool {
  request.parties.all_distinct(party => party.id)
    and request.flights.all_distinct(flight => flight.id)
    and has_no_way_twice(request.connection_times)
}

pub spec fn has_no_way_twice(times: [ConnectionTime]) -> Bool {
  times.all_distinct(row => (row.airport, row.from_terminal, row.to_terminal))
}

// Where the request lists the flight with this id.
pub spec fn position_of(request: Request, id: Str) -> Size? {
  request.flights.find_where(flight => flight.id == id)
}

// The flight at this step of the party's booking, if there's such a step and the flight is listed.
pub spec fn booked_flight(request: Request, party: Party, step: Int) -> Flight? {
  request.flights.get(try position_of(request, try party.booked.get(step)))
}

// Where and when the party would land before this step of its booking.
pub spec fn booked_landing(request: Request, party: Party, step: Int) -> Stop {
  if booked_flight(request, party, step - 1) is some(flight) {
    flight.arrival
  } else {
    party.arrival
  }
}

pub spec fn has_good_booking(request: Request, party: Party) -> Bool {
  is_booked_through(request, party)
    and every step in 0..party.booked.size { not lacks_a_time(request, party, step) }
}

// Whether the connection before this step of the party's booking has no connection time, and is
// neither to nor from a cancelled flight.
pub spec fn lacks_a_time(request: Request, party: Party, step: Int) -> Bool {
  landing = booked_landing(request, party, step)
  booked_flight(request, party, step) is some(flight)
    and not flight.cancelled
    and booked_flight(request, party, step - 1)?.cancelled != true
    and not is_time_listed(request.connection_times, landing, flight.departure)
}

// Whether the party has no booking, or one of listed flights that leads from where it lands to its
// destination, with none twice.
pub spec fn is_booked_through(request: Request, party: Party) -> Bool {
  size = party.booked.size
  party.booked.all_distinct(id => id)
    and (size == 0 or booked_landing(request, party, size).airport == party.destination)
    and every step in 0..size {
      booked_flight(request, party, step) is some(flight)
        and flight.departure.airport == booked_landing(request, party, step).airport
    }
}

// Whether the flight at this step of the party's booking is still to leave, and the party can make
// it, counting from when it lands.
pub spec fn makes_booked(request: Request, party: Party, step: Int) -> Bool {
  landing = booked_landing(request, party, step)
  booked_flight(request, party, step) is some(flight)
    and not flight.cancelled
    and flight.departure.time >= request.now
    and can_connect(request.connection_times, party.arrival.time, party, landing, flight.departure)
}

pub spec fn booking_stands(request: Request, party: Party) -> Bool {
  party.booked.size > 0
    and every step in 0..party.booked.size { makes_booked(request, party, step) }
}

// Whether the proposal has exactly the party's booked flights, and passes nothing over.
pub spec fn keeps_booking(party: Party, proposal: Proposal) -> Bool {
  proposal.passed_over.size == 0
    and proposal.legs.size == party.booked.size
    and every step, leg in proposal.legs { leg.flight == party.booked[step] }
}

// The party isn't free to go to a hotel before this.
pub spec fn now_for(request: Request, party: Party) -> Moment {
  if booking_stands(request, party) { party.arrival.time } else { request.now }
}

// No connection starts before this, on a route that begins with the flight with this id.
pub spec fn counted_from(request: Request, party: Party, first: Str) -> Moment {
  is_as_booked =
    party.booked.size > 0 and party.booked[0] == first and makes_booked(request, party, 0)
  if is_as_booked { party.arrival.time } else { request.now }
}

pub spec fn legs_counted_from(request: Request, party: Party, legs: [Leg]) -> Moment {
  if legs.size > 0 { counted_from(request, party, legs[0].flight) } else { request.now }
}

// Whether this is the first flight of the party's booking, and the party can't make it.
pub spec fn gives_up(request: Request, party: Party, flight: Str) -> Bool {
  party.booked.size > 0 and party.booked[0] == flight and not makes_booked(request, party, 0)
}

// Whether the party's seats on the flight with this id are its own.
pub spec fn holds(request: Request, party: Party, flight: Str) -> Bool {
  (any id in party.booked { id == flight }) and not gives_up(request, party, flight)
}

pub spec fn seats_given_up(request: Request, party: Party, flight: Str) -> Int {
  if gives_up(request, party, flight) { seats_for(party) } else { 0 }
}

// The seats that a flight has spare or given up.
pub spec fn seats_to_give(request: Request, flight: Flight) -> Int {
  flight.spare_seats + request.parties.sum(party => seats_given_up(request, party, flight.id))
}

// Whether just a broken booking has a missed flight, and it's the first that the party can't make.
// It's said to be cancelled just if it is, and never to lack a connection time.
pub spec fn is_missed_rightly(request: Request, party: Party, missed: Missed?) -> Bool {
  some(first) = missed else return party.booked.size == 0 or booking_stands(request, party)
  any step, id in party.booked {
    first.flight == id
      and not makes_booked(request, party, step)
      and booked_flight(request, party, step)?.cancelled == (first.obstacle is :cancelled)
      and first.obstacle != :no_connection_time
      and every earlier in 0..step { makes_booked(request, party, earlier) }
  }
}

// Whether the legs that are booked are held, and the other booked flights are released in order.
pub spec fn settles_booking(party: Party, proposal: Proposal) -> Bool {
  (every leg in proposal.legs { leg.held == party.booked.has(leg.flight) })
    and proposal.release
      == party.booked.filter(id => not proposal.legs.any(leg => leg.flight == id))
}

// Whether this is the connection time from one stop to the other.
pub spec fn is_row_for(row: ConnectionTime, landing: Stop, departure: Stop) -> Bool {
  row.airport == landing.airport
    and row.airport == departure.airport
    and row.from_terminal == landing.terminal
    and row.to_terminal == departure.terminal
}

pub spec fn is_time_listed(times: [ConnectionTime], landing: Stop, departure: Stop) -> Bool {
  any row in times { is_row_for(row, landing, departure) }
}

// Each traveler needs a seat, except an infant on a lap.
pub spec fn seats_for(party: Party) -> Int {
  party.travelers.count(traveler => not traveler.on_lap)
}

// This includes any infants.
pub spec fn all_may_enter(party: Party, airport: Str) -> Bool {
  every traveler in party.travelers {
    any allowed in traveler.may_enter_at { allowed == airport }
  }
}

// Whether the wait has the meals and the place to rest that the policy gives for its length.
pub spec fn is_cared_for(policy: Policy, party: Party, wait: Wait) -> Bool {
  minutes = (wait.until.micros() - wait.from.micros()) / in_micros(1)
  people = seats_for(party)
  meals_each = if minutes < policy.first_meal_minutes {
    0
  } else {
    1 + (minutes - policy.first_meal_minutes) / policy.meal_interval_minutes
  }

  wait.meals == meals_each * people and match wait.shelter {
    :not_needed => minutes < policy.rest_after_minutes
    :hotel(hotel) => minutes >= policy.rest_after_minutes
      and (hotel.rooms - 1) * policy.guests_per_room < people
      and hotel.rooms * policy.guests_per_room >= people
    :terminal(place) => minutes >= policy.rest_after_minutes and place.places == people
  }
}

// Whether a party that needs rest gets a hotel just if it may enter and a stay is worth the trip.
// It's free to be away from `from` to `until`, which are in microseconds.
pub spec fn is_sheltered(policy: Policy, party: Party, wait: Wait, from: Int, until: Int) -> Bool {
  check_in = from + in_micros(policy.hotel_trip_minutes)
  check_out = until - in_micros(policy.hotel_trip_minutes)
  may_enter = all_may_enter(party, wait.airport)
  is_due_a_hotel = may_enter and check_out - check_in >= in_micros(policy.shortest_stay_minutes)

  match wait.shelter {
    :not_needed => true
    :hotel(hotel) => is_due_a_hotel
      and hotel.check_in.micros() == check_in
      and hotel.check_out.micros() == check_out
    :terminal(place) => not is_due_a_hotel and (place.why_no_hotel is :too_little_time) == may_enter
  }
}

// When a connection starts, in microseconds.
pub spec fn start_of(landing: Stop, now: Moment) -> Int { max(landing.time.micros(), now.micros()) }

// Whether the shelter is right for the time until the party has to set off for its gate.
pub spec fn is_sheltered_between(
  times: [ConnectionTime],
  now: Moment,
  policy: Policy,
  party: Party,
  wait: Wait,
  landing: Stop,
  departure: Stop,
) -> Bool {
  any row in times {
    set_off = departure.time.micros() - in_micros(row.people_minutes + party.extra_minutes)
    is_row_for(row, landing, departure)
      and is_sheltered(policy, party, wait, start_of(landing, now), set_off)
  }
}

// The latest time that a Moment can hold, some 18,000 years from now.
const last_micros = 1 << 59

// Whether a stranded party's wait is as long as the policy says, with the right shelter for that.
pub spec fn is_stranded_wait(now: Moment, policy: Policy, party: Party, wait: Wait) -> Bool {
  from = start_of(party.arrival, now)
  until = min(from + in_micros(policy.stranded_care_minutes), last_micros)
  wait.until.micros() == until and is_sheltered(policy, party, wait, from, until)
}

// Whether the caller's connection times let the party and its bags get from one flight to the next.
pub spec fn can_connect(
  times: [ConnectionTime],
  now: Moment,
  party: Party,
  landing: Stop,
  departure: Stop,
) -> Bool {
  available = departure.time.micros() - start_of(landing, now)
  any row in times {
    is_row_for(row, landing, departure)
      and available >= in_micros(row.people_minutes + party.extra_minutes)
      and (party.checked_bags == 0 or available >= in_micros(row.bag_minutes))
      and (not row.needs_entry or all_may_enter(party, landing.airport))
  }
}

// Whether the legs are flights of the request that take the party all the way, or there are none.
// Only a booking that stands may pass the policy's limit.
pub spec fn is_workable(request: Request, party: Party, legs: [Leg]) -> Bool {
  (legs.size <= request.policy.max_flights or booking_stands(request, party))
    and (legs.size == 0 or legs[legs.size - 1].arrival.airport == party.destination)
    and every step, leg in legs {
      landing = if step == 0 { party.arrival } else { legs[step - 1].arrival }
      start = legs_counted_from(request, party, legs)
      can_connect(request.connection_times, start, party, landing, leg.departure)
        and any flight in request.flights {
          flight.id == leg.flight
            and flight.departure == leg.departure
            and flight.arrival == leg.arrival
        }
    }
}

// Whether none of the legs is on a flight that's cancelled or has left.
pub spec fn are_still_to_leave(request: Request, legs: [Leg]) -> Bool {
  every leg in legs {
    leg.departure.time >= request.now
      and every flight in request.flights { not (flight.cancelled and flight.id == leg.flight) }
  }
}

// Whether there's a wait from each landing to the next departure, or one for a stranded party.
pub spec fn has_every_wait(party: Party, proposal: Proposal) -> Bool {
  legs = proposal.legs
  proposal.waits.size == max(legs.size, 1) and every step, wait in proposal.waits {
    landing = if step == 0 { party.arrival } else { legs[step - 1].arrival }
    wait.airport == landing.airport
      and wait.from == landing.time
      and (legs.size == 0 or wait.until == legs[step].departure.time)
  }
}

// The seats that a proposal asks for on the flight with this id.
pub spec fn seats_on(proposal: Proposal, flight: Str) -> Int {
  if any leg in proposal.legs { leg.flight == flight } { proposal.seats } else { 0 }
}

// The same for the party at this position, but for seats that it already holds.
pub spec fn new_seats_on(request: Request, proposals: [Proposal], party: Int, flight: Str) -> Int {
  is_new = 0 <= party < min(request.parties.size, proposals.size)
    and not holds(request, request.parties[party], flight)
  if is_new { seats_on(proposals[party], flight) } else { 0 }
}

// Whether a party that leaves its hotel on time can get back to the airport and to its gate.
pub spec fn is_back_in_time(
  times: [ConnectionTime],
  policy: Policy,
  party: Party,
  wait: Wait,
  landing: Stop,
  departure: Stop,
) -> Bool {
  :hotel(hotel) = wait.shelter else return true
  any row in times {
    row.airport == departure.airport
      and row.from_terminal == landing.terminal
      and row.to_terminal == departure.terminal
      and departure.time.micros() - hotel.check_out.micros()
        >= in_micros(policy.hotel_trip_minutes + row.people_minutes + party.extra_minutes)
  }
}

// Whether all of a party's checked bags are moved to each leg, from where they landed before it.
// The time to spare is the whole minutes that are left after the connection time for bags.
pub spec fn moves_every_bag(
  times: [ConnectionTime],
  now: Moment,
  party: Party,
  legs: [Leg],
  transfers: [BagTransfer],
) -> Bool {
  transfers.size == (if party.checked_bags == 0 { 0 } else { legs.size })
    and every step, transfer in transfers {
      landing = if step == 0 { party.arrival } else { legs[step - 1].arrival }
      available = legs[step].departure.time.micros() - start_of(landing, now)
      transfer.bags == party.checked_bags
        and transfer.to_flight == legs[step].flight
        and transfer.from == landing
        and transfer.to == legs[step].departure
        and transfer.spare_minutes >= 0
        and any row in times {
          used = in_micros(row.bag_minutes + transfer.spare_minutes)
          is_row_for(row, landing, legs[step].departure) and used <= available < used + in_micros(1)
        }
    }
}

// Whether the flights at these positions of the request lead to the party's destination, within the
// policy's limit. None is cancelled, and each `connects` with the landing before it.
pub spec fn leads_there(
  request: Request,
  party: Party,
  route: [Size],
  connects: fn(Stop, Stop) -> Bool,
) -> Bool {
  flights = request.flights
  0 < route.size <= request.policy.max_flights
    and (every index in route { index < flights.size and not flights[index].cancelled })
    and flights[route[route.size - 1]].arrival.airport == party.destination
    and every step, index in route {
      landing = if step == 0 { party.arrival } else { flights[route[step - 1]].arrival }
      connects(landing, flights[index].departure)
    }
}

// Whether the party could take the route, if there were seats.
pub spec fn could_take(request: Request, party: Party, route: [Size]) -> Bool {
  if route.size == 0 or route[0] >= request.flights.size { return false }
  start = counted_from(request, party, request.flights[route[0]].id)
  leads_there(request, party, route, (landing, departure) => {
    can_connect(request.connection_times, start, party, landing, departure)
  })
}

// The new seats on a flight that went to other parties, whose priority is no lower than this one's.
pub spec fn seats_ahead(request: Request, proposals: [Proposal], party: Int, flight: Str) -> Int {
  parties = request.parties
  range_list(0, parties.size).sum(other => {
    counts = 0 <= other < min(parties.size, proposals.size)
      and 0 <= party < parties.size
      and other != party
      and parties[other].priority >= parties[party].priority
    if counts { new_seats_on(request, proposals, other, flight) } else { 0 }
  })
}

// Whether the party fits on the flight, in seats that are its own, empty or went to a lower
// priority. Seats that another party holds are none of those.
pub spec fn has_room_for(
  request: Request,
  proposals: [Proposal],
  party: Int,
  flight: Flight,
) -> Bool {
  request.parties.get(party) is some(asking)
    and (holds(request, asking, flight.id)
      or seats_ahead(request, proposals, party, flight.id) + seats_for(asking)
        <= seats_to_give(request, flight))
}

// The length of a wait in microseconds, if it's spent in places inside the terminal.
pub spec fn time_inside_during(wait: Wait) -> Int {
  if wait.shelter is :terminal(_) { wait.until.micros() - wait.from.micros() } else { 0 }
}

// The same for the wait that the party would have between these stops.
pub spec fn time_inside_between(
  times: [ConnectionTime],
  now: Moment,
  policy: Policy,
  party: Party,
  landing: Stop,
  departure: Stop,
) -> Int {
  length = departure.time.micros() - landing.time.micros()
  gets_a_hotel = all_may_enter(party, landing.airport) and any row in times {
    set_off = departure.time.micros() - in_micros(row.people_minutes + party.extra_minutes)
    is_row_for(row, landing, departure)
      and set_off - start_of(landing, now)
        >= in_micros(2 * policy.hotel_trip_minutes + policy.shortest_stay_minutes)
  }

  if length >= in_micros(policy.rest_after_minutes) and not gets_a_hotel { length } else { 0 }
}

// The total of those, if the party took the flights at these positions after this landing.
pub spec fn time_inside_on(
  flights: [Flight],
  times: [ConnectionTime],
  now: Moment,
  policy: Policy,
  party: Party,
  landing: Stop,
  route: [Size],
) -> Int {
  claim result >= 0

  if route.size == 0 or route[0] >= flights.size { return 0 }
  flight = flights[route[0]]
  time_inside_between(times, now, policy, party, landing, flight.departure)
    + time_inside_on(flights, times, now, policy, party, flight.arrival, route[1..])
}

// Whether the proposal has no more time inside than the party would have on this route.
pub spec fn is_as_kind(request: Request, party: Party, proposal: Proposal, route: [Size]) -> Bool {
  proposal.waits.sum(wait => time_inside_during(wait)) <= time_inside_on(
    request.flights, request.connection_times, request.now, request.policy, party, party.arrival,
    route,
  )
}

// Whether the party travels if any route has such room for it. No such route may arrive sooner than
// its own, or as soon on fewer flights, or tie on both with less time inside.
pub spec fn is_treated_fairly(request: Request, proposals: [Proposal], party: Int) -> Bool {
  0 <= party < min(request.parties.size, proposals.size) and every route: List<Size> {
    is_open = could_take(request, request.parties[party], route) and every index in route {
      has_room_for(request, proposals, party, request.flights[index])
    }

    legs = proposals[party].legs
    if is_open {
      legs.size > 0 and {
        time = legs[legs.size - 1].arrival.time
        other_time = request.flights[route[route.size - 1]].arrival.time
        (time < other_time or (time == other_time and legs.size <= route.size))
          and if time == other_time and legs.size == route.size {
            is_as_kind(request, request.parties[party], proposals[party], route)
          }
      }
    }
  }
}

// Whether each flight that's blamed for too few seats would still have too few for the party, with
// the seats that are empty, its own or given to a lower priority.
pub spec fn blames_only_full_flights(request: Request, proposals: [Proposal], party: Int) -> Bool {
  0 <= party < min(request.parties.size, proposals.size)
    and every route in proposals[party].passed_over {
      if route.obstacle is :too_few_seats {
        route.flights.has(route.blocked_flight) and any flight in request.flights {
          flight.id == route.blocked_flight and not has_room_for(request, proposals, party, flight)
        }
      }
    }
}

// Whether the party could take the route, if there were seats and connections took no time.
pub spec fn works_on_paper(request: Request, party: Party, route: [Size]) -> Bool {
  leads_there(request, party, route, (landing, departure) => {
    departure.airport == landing.airport
      and departure.time.micros() >= start_of(landing, request.now)
  })
}

// Whether the reason tells the desk the truth about the routes that the party didn't get.
pub spec fn has_true_reason(request: Request, party: Party, proposal: Proposal) -> Bool {
  legs = proposal.legs
  has_flights = any route: List<Size> { works_on_paper(request, party, route) }
  could_do_better = any route: List<Size> {
    could_take(request, party, route)
      and (legs.size == 0
        or request.flights[route[route.size - 1]].arrival.time < legs[legs.size - 1].arrival.time)
  }

  if booking_stands(request, party) { return proposal.reason == :keeps_booking }
  match proposal.reason {
    :keeps_booking => false
    :earliest => legs.size > 0 and not could_do_better
    :earlier_routes_full => legs.size > 0 and could_do_better
    :no_room => legs.size == 0 and could_do_better
    :no_workable_route => legs.size == 0 and not could_do_better and has_flights
    :no_flights => legs.size == 0 and not could_do_better and not has_flights
  }
}

// Whether the delay is within the flight's limit, and leaves its landing at a time that there is.
pub spec fn may_wait(flight: Flight, minutes: Size) -> Bool {
  minutes <= flight.max_delay_minutes
    and flight.arrival.time.micros() + in_micros(minutes) <= last_micros
}

pub spec fn later_by(stop: Stop, minutes: Size) -> Stop {
  Stop { ..stop, time: stop.time + minutes * 1m }
}

// The flight at its new times, with what's left of its limit.
pub spec fn after_delay(flight: Flight, minutes: Size) -> Flight {
  if not may_wait(flight, minutes) { return flight }
  Flight {
    ..flight,
    departure: later_by(flight.departure, minutes),
    arrival: later_by(flight.arrival, minutes),
    max_delay_minutes: flight.max_delay_minutes - minutes,
  }
}

// Whether the party would make this step of its booking, if it landed and left this much later.
pub spec fn would_make(
  request: Request,
  party: Party,
  step: Int,
  lands: Size,
  leaves: Size,
) -> Bool {
  flight = booked_flight(request, party, step) else return false
  landing = later_by(booked_landing(request, party, step), lands)
  departure = later_by(flight.departure, leaves)
  not flight.cancelled
    and departure.time >= request.now
    and can_connect(request.connection_times, party.arrival.time, party, landing, departure)
}

// The delay of the flight at this step of the party's booking, or 0 if there's none.
pub spec fn booked_delay(request: Request, party: Party, delays: [Size], step: Int) -> Size {
  id = party.booked.get(step) else return 0
  at = position_of(request, id) else return 0
  delays.get(at) else 0
}

// Whether the party's booking would stand with all of these delays.
pub spec fn stands_with(request: Request, party: Party, delays: [Size]) -> Bool {
  opaque
  party.booked.size > 0 and every step in 0..party.booked.size {
    lands = booked_delay(request, party, delays, step - 1)
    would_make(request, party, step, lands, booked_delay(request, party, delays, step))
  }
}

pub spec fn break_no_booking(request: Request, delays: [Size]) -> Bool {
  every party in request.parties {
    if booking_stands(request, party) { stands_with(request, party, delays) }
  }
}

// Whether the party asks the flight at this position to wait just this long, when the other flights
// have these delays.
pub spec fn asks_for(
  request: Request,
  delays: [Size],
  party: Party,
  at: Int,
  minutes: Size,
) -> Bool {
  opaque
  flight = request.flights.get(at) else return false
  at < delays.size
    and booked_flight(request, party, 0) == flight
    and not booking_stands(request, party)
    and flight.departure.time >= request.now
    and may_wait(flight, minutes)
    and stands_with(request, party, delays.with_item_at(at, minutes))
    and every fewer: Size {
      fewer >= minutes or not stands_with(request, party, delays.with_item_at(at, fewer))
    }
}

// Whether each flight's delay is 0, or within its limit and just what some party asks for.
pub spec fn are_asked(request: Request, delays: [Size]) -> Bool {
  delays.size == request.flights.size and every at, flight in request.flights {
    may_wait(flight, delays[at])
      and (delays[at] == 0
        or any party in request.parties { asks_for(request, delays, party, at, delays[at]) })
  }
}

// Whether any longer delay that a party asks for would break a booking that stands.
pub spec fn are_most_asked(request: Request, delays: [Size]) -> Bool {
  every at, granted in delays {
    every party in request.parties {
      every minutes: Size {
        if minutes > granted and asks_for(request, delays, party, at, minutes) {
          not break_no_booking(request, delays.with_item_at(at, minutes))
        }
      }
    }
  }
}

// The delay on the first leg that has the flight with this id, or 0 if nobody takes it.
pub spec fn delay_in(proposals: [Proposal], flight: Str) -> Size {
  aboard =
    proposals.first_where(proposal => proposal.legs.any(leg => leg.flight == flight)) else return 0
  aboard.legs.first_where(leg => leg.flight == flight)?.delay_minutes else 0
}

pub spec fn delays_in(request: Request, proposals: [Proposal]) -> [Size] {
  request.flights.map(flight => delay_in(proposals, flight.id))
}

// The request with each flight listed at the times that the proposals give it.
pub spec fn as_flown(request: Request, proposals: [Proposal]) -> Request {
  flights = request.flights.map(flight => after_delay(flight, delay_in(proposals, flight.id)))
  Request { ..request, flights }
}

// Whether each leg has its flight's one delay, and leaves and lands that much later than listed.
pub spec fn has_new_times(request: Request, delays: [Size], proposal: Proposal) -> Bool {
  delays.size == request.flights.size and every leg in proposal.legs {
    any at, flight in request.flights {
      flight.id == leg.flight
        and leg.delay_minutes == delays[at]
        and leg.departure == later_by(flight.departure, delays[at])
        and leg.arrival == later_by(flight.arrival, delays[at])
    }
  }
}

pub spec fn agree_on_times(one: Proposal, other: Proposal) -> Bool {
  every a in one.legs {
    every b in other.legs {
      if a.flight == b.flight { a.departure == b.departure and a.arrival == b.arrival }
    }
  }
}

pub spec fn booked_on(party: Party, proposal: Proposal) -> Party {
  Party { ..party, booked: proposal.legs.map(leg => leg.flight) }
}
