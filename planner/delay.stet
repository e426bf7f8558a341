// Decides how long each flight waits for the parties that are booked on it.

part proofs/delay

import ./booking { BadBooking, Booking, Bookings, first_missed, is_as_booked }
import ./request { Party, Request }
import ./rules {
  after_delay, are_asked, are_most_asked, asks_for, booked_delay, booked_flight, booked_landing,
  booking_stands, break_no_booking, has_good_booking, in_micros, is_unambiguous, later_by, may_wait,
  position_of, stands_with, would_make,
}
import ./timetable { Timetable, minutes_short }

// A party would just make the flight at this position, which is its first, if it waited this long,
// until `leaves`.
//
// A need looks at the time for that one connection, so it's known before any delay is. README.md's
// "ask" is a need with which the party's whole booking would stand. That depends on the delays of
// its later flights, so it's left for `is_granted` to find out.
data Need { flight: Size, minutes: Size, leaves: Moment }

// Returns the minutes by which each flight is delayed.
pub fn delays_for(request: Request) -> List<Size> fails BadBooking {
  proved require is_unambiguous(request)
  claim succeeds == every party in request.parties { has_good_booking(request, party) }
  claim if succeeds {
    are_asked(request, result) and are_most_asked(request, result)
  }

  claim if succeeds { break_no_booking(request, result) }
  claim never panics

  // Each delay is tried out on the timetable. The bookings stay as they were at the listed times.
  parties = request.parties
  var timetable = Timetable(request)
  bookings = Bookings(timetable, parties)
  needs = List.filled_by(parties.size, index => {
    need_of(timetable, parties[index], bookings.by_party[index].flights)
  })

  passengers = parties_by_flight(timetable, bookings)
  var delays = List<Size>.filled(timetable.flights.size, 0)

  // Whether a need is met depends just on the flights that leave after it, so those go first.
  in_order = latest_first(needs)
  for at, need in in_order {
    invariant has_weighed(request, delays, in_order[..at])
    invariant is_delayed(request, delays, timetable.request)

    proof weighs_one_more(request, delays, in_order, at)
    if delays[need.flight] > 0 { continue }

    listed = timetable.flights[need.flight]
    timetable.relist(need.flight, listed.delayed_by(need.minutes))
    aboard = passengers[need.flight]
    proof passengers_decide(request, delays, timetable.request, bookings, needs, aboard, need)
    if is_granted(timetable, parties, bookings, needs, aboard, need) {
      delays[need.flight] = need.minutes
    } else {
      timetable.relist(need.flight, listed)
    }
  }

  proof all_are_weighed(request, delays, in_order)
  delays
}

// Returns the delay that a party needs to make its first booked flight, if that may wait so long.
fn need_of(timetable: Timetable, party: Party, booked: [Size]) -> Need? {
  spec request = timetable.request
  proved require booked.size == party.booked.size and is_as_booked(request, party, booked)
  claim is_need_of(request, party, result)
  claim never panics

  first = timetable.flights[try booked.first()]
  row = try timetable.connection_time(party.arrival, first.departure)
  minutes = minutes_short(party, row, first.departure.time - party.arrival.time)
  if minutes <= 0 or timetable.has_left(first) or not first.can_wait(minutes) { return none }

  Need { flight: booked[0], minutes, leaves: first.departure.later(minutes).time }
}

// Lists each need once, however many parties have it.
fn latest_first(needs: [Need?]) -> List<Need> {
  claim every need in result { needs.has(need) }
  claim every wanted in needs {
    if wanted is some(need) { result.has(need) }
  }

  claim is_latest_first(result)

  var distinct = Set.of(needs.filter_map(need => need)).keys()
  distinct.sort_with((a, b) => a.leaves > b.leaves)
  distinct
}

// Returns the positions of the parties that are booked on each flight.
fn parties_by_flight(timetable: Timetable, bookings: Bookings) -> List<List<Size>> {
  spec request = timetable.request
  proved require bookings.are_for(request)
  claim result.size == request.flights.size
  claim every flight, aboard in result { are_all_on(bookings.by_party, flight, aboard) }
  claim never panics

  var parties = List<List<Size>>.filled(timetable.flights.size, [])
  for party, booking in bookings.by_party {
    invariant every flight, aboard in parties {
      are_all_on(bookings.by_party[..party], flight, aboard)
    }

    spec before = parties
    for step, flight in booking.flights {
      invariant parties.size == before.size and every at, aboard in parties {
        (every index in aboard { index <= party })
          and (every index in before[at] { aboard.has(index) })
      }

      invariant every done in booking.flights[..step] { parties[done].has(party) }

      parties[flight].push(party)
    }
  }

  parties
}

// Whether a timetable that meets the need saves the booking of a party that has it, and breaks none
// that stood. `passengers` are the parties that are booked on its flight.
fn is_granted(
  timetable: Timetable,
  parties: [Party],
  bookings: Bookings,
  needs: [Need?],
  passengers: [Size],
  need: Need,
) -> Bool {
  spec flown = timetable.request
  proved require parties == flown.parties and can_be_followed(flown, bookings)
  proved require needs.size == parties.size and every index in passengers { index < parties.size }
  claim result
    == (all_still_stand(flown, bookings, passengers) and one_asks(flown, needs, passengers, need))
  claim never panics

  var is_asked = false
  for at, index in passengers {
    invariant all_still_stand(flown, bookings, passengers[..at])

    booking = bookings.by_party[index]
    stands = first_missed(timetable, parties[index], booking.flights) is none
    if booking.stands() and not stands { return false }
    if stands and needs[index] == need { is_asked = true }
  }

  is_asked
}

// Returns the request with each flight listed at its new times.
pub fn with_delays(request: Request, delays: [Size]) -> Request {
  proved require are_asked(request, delays)
  claim is_delayed(request, delays, result)
  claim never panics

  flights = List.filled_by(request.flights.size, index => {
    request.flights[index].delayed_by(delays[index])
  })

  Request { ..request, flights }
}
