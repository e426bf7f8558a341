// Decides how long each flight waits for the parties that are booked on it.

part proofs/delay

import ./booking { Booking, Bookings, is_as_booked }
import ./request { Party, Request }
import ./rules {
  after_delay, are_asked, are_most_asked, asks_for, booked_delay, booked_flight, booked_landing,
  booking_stands, break_no_booking, has_good_booking, in_micros, later_by, makes_booked, may_wait,
  position_of, stands_with, would_make,
}
import ./timetable { Timetable, minutes_short }

// A party would just make the flight at this position if it waited this long, until `leaves`.
data Need { flight: Size, minutes: Size, leaves: Moment }

// Returns the minutes by which each flight is delayed.
pub fn delays_for(request: Request, timetable: Timetable, bookings: Bookings) -> List<Size> {
  proved require request.flights.all_distinct(flight => flight.id)
  proved require timetable.request == request and bookings.are_for(request)
  claim are_asked(request, result) and are_most_asked(request, result)
  claim break_no_booking(request, result)
  claim never panics

  needs = List.filled_by(request.parties.size, index => {
    need_of(request, timetable, request.parties[index], bookings.by_party[index].flights)
  })

  passengers = parties_by_flight(request, bookings)
  var delays = List<Size>.filled(request.flights.size, 0)

  // Whether a need is met depends just on the flights that leave after it, so those go first.
  in_order = latest_first(needs)
  for at, need in in_order {
    invariant has_weighed(request, delays, in_order[..at])

    proof weighs_one_more(request, delays, in_order, at)
    if delays[need.flight] > 0 { continue }

    delays[need.flight] = need.minutes
    if not is_granted(request, timetable, bookings, needs, passengers[need.flight], need, delays) {
      delays[need.flight] = 0
    }
  }

  proof all_are_weighed(request, delays, in_order)
  delays
}

// Returns the delay that a party needs to make its first booked flight, if that may wait so long.
fn need_of(request: Request, timetable: Timetable, party: Party, booked: [Size]) -> Need? {
  proved require request.flights.all_distinct(flight => flight.id)
  proved require timetable.request == request
  proved require booked.size == party.booked.size and is_as_booked(request, party, booked)
  claim is_need_of(request, party, result)
  claim never panics

  first = request.flights[try booked.first()]
  row = try timetable.connection_time(party.arrival, first.departure)
  minutes = minutes_short(party, row, first.departure.time - party.arrival.time)
  if minutes <= 0 or timetable.has_left(first) or not first.can_wait(minutes) { return none }

  Need { flight: booked[0], minutes, leaves: first.departure.later(minutes).time }
}

// Lists each need once, however many parties have it.
fn latest_first(needs: [Need?]) -> List<Need> {
  claim every need in result { needs.has(need) }
  claim every wanted in needs {
    if wanted is some(need) { result.has(need) }
  }

  claim is_latest_first(result)

  var distinct = Set.of(needs.filter_map(need => need)).keys()
  distinct.sort_with((a, b) => a.leaves > b.leaves)
  distinct
}

// Returns the positions of the parties that are booked on each flight.
fn parties_by_flight(request: Request, bookings: Bookings) -> List<List<Size>> {
  proved require bookings.are_for(request)
  claim result.size == request.flights.size
  claim every flight, aboard in result { are_all_on(bookings.by_party, flight, aboard) }
  claim never panics

  var parties = List<List<Size>>.filled(request.flights.size, [])
  for party, booking in bookings.by_party {
    invariant every flight, aboard in parties {
      are_all_on(bookings.by_party[..party], flight, aboard)
    }

    spec before = parties
    for step, flight in booking.flights {
      invariant parties.size == before.size and every at, aboard in parties {
        (every index in aboard { index <= party })
          and (every index in before[at] { aboard.has(index) })
      }

      invariant every done in booking.flights[..step] { parties[done].has(party) }

      parties[flight].push(party)
    }
  }

  parties
}

// Whether `delays`, which meet the need, save the booking of a party that has it, and break none
// that stands. `passengers` are the parties that are booked on its flight.
fn is_granted(
  request: Request,
  timetable: Timetable,
  bookings: Bookings,
  needs: [Need?],
  passengers: [Size],
  need: Need,
  delays: [Size],
) -> Bool {
  proved require request.flights.all_distinct(flight => flight.id)
  proved require timetable.request == request and bookings.are_for(request)
  proved require needs.size == request.parties.size
    and every index, party in request.parties { is_need_of(request, party, needs[index]) }
  proved require are_all_on(bookings.by_party, need.flight, passengers) and need.is_in(request)
  proved require are_allowed(request, delays) and delays[need.flight] == need.minutes
  proved require break_no_booking(request, delays.with_item_at(need.flight, 0))
  claim result == can_be_granted(request, delays, need.flight)
  claim never panics

  prove every index, party in request.parties {
    if not passengers.has(index) {
      not needs_just(request, party, need.flight, need.minutes)
        and if booking_stands(request, party) { stands_with(request, party, delays) }
    }
  } by {
    is_unaffected(request, party, bookings.by_party[index].flights, delays, need.flight)
  }

  var is_asked = false
  for at, index in passengers {
    invariant every done in passengers[..at] {
      party = request.parties[done]
      if booking_stands(request, party) { stands_with(request, party, delays) }
    }

    invariant is_asked == any done in passengers[..at] {
      is_saved(request, delays, request.parties[done], need.flight)
    }

    booking = bookings.by_party[index]
    prove booking.is_for(request, request.parties[index])
    stands = stands_after(request, timetable, request.parties[index], booking.flights, delays)
    if booking.stands() and not stands { return false }
    if stands and needs[index] == need { is_asked = true }
  }

  is_asked
}

fn stands_after(
  request: Request,
  timetable: Timetable,
  party: Party,
  booked: [Size],
  delays: [Size],
) -> Bool {
  proved require request.flights.all_distinct(flight => flight.id)
  proved require timetable.request == request and are_allowed(request, delays)
  proved require booked.size == party.booked.size and is_as_booked(request, party, booked)
  claim result == stands_with(request, party, delays)
  claim never panics

  prove every step, index in booked { booked_delay(request, party, delays, step) == delays[index] }
  var landing = copy party.arrival
  for step, index in booked {
    invariant landing == later_by(
      booked_landing(request, party, step),
      booked_delay(request, party, delays, step - 1),
    )
    invariant every done in 0..step { makes_with(request, party, delays, done) }

    flight = request.flights[index].delayed_by(delays[index])
    if timetable.obstacle_to_booked(party, landing, flight) is not none { return false }
    landing = flight.arrival
  }

  not booked.is_empty()
}

// Returns the request with each flight listed at its new times.
pub fn with_delays(request: Request, delays: [Size]) -> Request {
  proved require are_asked(request, delays)
  claim is_delayed(request, delays, result)
  claim never panics

  flights = List.filled_by(request.flights.size, index => {
    request.flights[index].delayed_by(delays[index])
  })

  Request { ..request, flights }
}
