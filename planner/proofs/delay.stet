// Why one pass settles the delays.
//
// The flights of a booking that stands leave in order. So whether a delay can be granted depends
// just on the flights that leave after it, and granting one can't change the answer for a later
// one.

part of delay

pub spec fn are_allowed(request: Request, delays: [Size]) -> Bool {
  delays.size == request.flights.size
    and every at, flight in request.flights { may_wait(flight, delays[at]) }
}

// When the flight at this position leaves, in microseconds.
pub spec fn leaves_at(request: Request, delays: [Size], at: Int) -> Int {
  flight = request.flights.get(at) else return 0
  flight.departure.time.micros() + in_micros(delays.get(at) else 0)
}

// The position of the flight at this step of the party's booking, or -1 if there's none.
spec fn booked_at(request: Request, party: Party, step: Int) -> Int {
  id = party.booked.get(step) else return -1
  at = position_of(request, id) else return -1
  at
}

pub spec fn makes_with(request: Request, party: Party, delays: [Size], step: Int) -> Bool {
  lands = booked_delay(request, party, delays, step - 1)
  would_make(request, party, step, lands, booked_delay(request, party, delays, step))
}

// Whether this is the least delay with which the party makes its first flight, at this position.
pub spec fn needs_just(request: Request, party: Party, at: Int, minutes: Size) -> Bool {
  opaque
  flight = request.flights.get(at) else return false
  booked_at(request, party, 0) == at
    and minutes > 0
    and flight.departure.time >= request.now
    and may_wait(flight, minutes)
    and would_make(request, party, 0, 0, minutes)
    and not would_make(request, party, 0, 0, minutes - 1)
}

spec fn is_need_of(request: Request, party: Party, found: Need?) -> Bool {
  opaque
  (every at in 0..request.flights.size {
    every minutes: Size {
      needs_just(request, party, at, minutes)
        == (found is some(need)
          and need.flight == at
          and need.minutes == minutes
          and would_make(request, party, 0, 0, minutes))
    }
  })
    and if found is some(need) {
      booked_at(request, party, 0) == need.flight and need.is_in(request)
    }
}

spec fn Need.is_in(self, request: Request) -> Bool {
  request.flights.get(@flight) is some(flight)
    and @minutes > 0
    and may_wait(flight, @minutes)
    and @leaves.micros() == flight.departure.time.micros() + in_micros(@minutes)
}

spec fn is_latest_first(needs: [Need]) -> Bool {
  every at, need in needs {
    every earlier in needs[..at] { earlier.leaves >= need.leaves }
  }
}

// Whether these parties include all that are booked on the flight.
spec fn are_all_on(bookings: [Booking], flight: Int, parties: [Size]) -> Bool {
  (every party in parties { party < bookings.size }) and every party, booking in bookings {
    if any index in booking.flights { index == flight } { parties.has(party) }
  }
}

// Whether the party needs all of this flight's delay, and its booking then stands.
pub spec fn is_saved(request: Request, delays: [Size], party: Party, at: Int) -> Bool {
  delays.get(at) is some(minutes)
    and needs_just(request, party, at, minutes)
    and stands_with(request, party, delays)
}

spec fn can_be_granted(request: Request, delays: [Size], at: Int) -> Bool {
  opaque
  break_no_booking(request, delays)
    and any party in request.parties { is_saved(request, delays, party, at) }
}

// Whether each delay meets one of these needs, and none that's longer can be granted.
spec fn has_weighed(request: Request, delays: [Size], done: [Need]) -> Bool {
  are_allowed(request, delays)
    and break_no_booking(request, delays)
    and (every at, minutes in delays {
      minutes == 0
        or (can_be_granted(request, delays, at)
          and any need in done { need.flight == at and need.minutes == minutes })
    })
    and every need in done {
      need.flight < delays.size
        and if need.minutes > delays[need.flight] {
          not can_be_granted(request, delays.with_item_at(need.flight, need.minutes), need.flight)
        }
    }
}

// No less would do for the first connection, and more would only take time from the second.
pub proof fn asks_what_it_needs(
  request: Request,
  delays: [Size],
  party: Party,
  at: Int,
  minutes: Size,
) {
  require request.flights.all_distinct(flight => flight.id)
  require are_allowed(request, delays) and 0 <= at < delays.size and minutes > 0

  spec granted = delays.with_item_at(at, minutes)
  spec shorter = delays.with_item_at(at, minutes - 1)

  claim asks_for(request, delays, party, at, minutes) == is_saved(request, granted, party, at)

  prove (booked_flight(request, party, 0) == request.flights[at])
    == (booked_at(request, party, 0) == at)
  if booked_at(request, party, 0) == at
      and may_wait(request.flights[at], minutes)
      and stands_with(request, party, granted) {
    prove makes_with(request, party, granted, 0)
    if would_make(request, party, 0, 0, minutes - 1) {
      leave_in_order(request, granted, party)
      prove every step in 0..party.booked.size { makes_with(request, party, shorter, step) } by {
        prove makes_with(request, party, granted, step)
      }

      prove stands_with(request, party, shorter)
    }
  }
}

proof fn is_unaffected(request: Request, party: Party, booked: [Size], delays: [Size], at: Size) {
  require request.flights.all_distinct(flight => flight.id)
  require booked.size == party.booked.size and is_as_booked(request, party, booked)
  require at < delays.size and not booked.has(at)
  claim stands_with(request, party, delays)
    == stands_with(request, party, delays.with_item_at(at, 0))
  claim not needs_just(request, party, at, delays[at])
}

// Whether each booking is a good one of the request's flights, whatever their times.
spec fn can_be_followed(request: Request, bookings: Bookings) -> Bool {
  bookings.by_party.size == request.parties.size and every index, party in request.parties {
    booked = bookings.by_party[index].flights
    has_good_booking(request, party)
      and booked.size == party.booked.size
      and is_as_booked(request, party, booked)
  }
}

spec fn misses_nothing(flown: Request, index: Int) -> Bool {
  flown.parties.get(index) is some(party)
    and (party.booked.size == 0 or booking_stands(flown, party))
}

spec fn all_still_stand(flown: Request, bookings: Bookings, passengers: [Size]) -> Bool {
  every index in passengers {
    if bookings.by_party.get(index) is some(booking) and booking.stands() {
      misses_nothing(flown, index)
    }
  }
}

spec fn one_asks(flown: Request, needs: [Need?], passengers: [Size], need: Need) -> Bool {
  any index in passengers {
    index < needs.size and needs[index] == need and misses_nothing(flown, index)
  }
}

// To judge a need, it's enough to follow the bookings on its flight, at the times in `flown`.
proof fn passengers_decide(
  request: Request,
  delays: [Size],
  flown: Request,
  bookings: Bookings,
  needs: [Need?],
  passengers: [Size],
  need: Need,
) {
  require request.flights.all_distinct(flight => flight.id) and bookings.are_for(request)
  require needs.size == request.parties.size
    and every index, party in request.parties { is_need_of(request, party, needs[index]) }
  require are_all_on(bookings.by_party, need.flight, passengers) and need.is_in(request)
  require are_allowed(request, delays) and delays[need.flight] == 0
  require break_no_booking(request, delays)

  spec granted = delays.with_item_at(need.flight, need.minutes)

  require is_delayed(request, granted, flown)

  claim can_be_followed(flown, bookings)
  claim can_be_granted(request, granted, need.flight)
    == (all_still_stand(flown, bookings, passengers) and one_asks(flown, needs, passengers, need))

  same_ids(request, flown)
  all_stand_when_flown(request, granted, flown)
  prove every index, party in request.parties {
    booking = bookings.by_party[index]
    booking.stands() == booking_stands(request, party)
      and has_good_booking(request, party)
      and booking.flights.size == party.booked.size
      and is_as_booked(request, party, booking.flights)
  }

  prove every index, party in request.parties {
    if not passengers.has(index) {
      not needs_just(request, party, need.flight, need.minutes)
        and if booking_stands(request, party) { stands_with(request, party, granted) }
    }
  } by {
    is_unaffected(request, party, bookings.by_party[index].flights, granted, need.flight)
  }

  prove every index, party in request.parties {
    is_saved(request, granted, party, need.flight)
      == (needs[index] == need and misses_nothing(flown, index))
  }
}

proof fn leave_in_order(request: Request, delays: [Size], party: Party) {
  require are_allowed(request, delays) and stands_with(request, party, delays)
  claim every step in 0..party.booked.size {
    every earlier in 0..step {
      leaves_at(request, delays, booked_at(request, party, earlier))
        < leaves_at(request, delays, booked_at(request, party, step))
    }
  }

  spec times = range_list(0, party.booked.size)
    .map(step => leaves_at(request, delays, booked_at(request, party, step)))
  prove every step in 1..times.size { times[step - 1] < times[step] }
}

// Whether `one` has the same delays as `other`, for this flight and those that leave after it.
spec fn agree_from(request: Request, one: [Size], other: [Size], at: Int) -> Bool {
  one.size == other.size and every next, minutes in other {
    if next == at or leaves_at(request, other, next) > leaves_at(request, other, at) {
      one[next] == minutes
    }
  }
}

// From this flight on, a booking works as it does with `other`. Before it, it works as it did.
proof fn stands_alike(request: Request, delays: [Size], other: [Size], party: Party, at: Int) {
  require are_allowed(request, delays) and are_allowed(request, other) and 0 <= at < delays.size

  spec granted = delays.with_item_at(at, other[at])

  require delays[at] <= other[at] and agree_from(request, granted, other, at)

  claim if stands_with(request, party, other)
      and (booked_at(request, party, 0) == at or stands_with(request, party, delays)) {
    stands_with(request, party, granted)
  }

  if stands_with(request, party, other) {
    leave_in_order(request, other, party)
    if booked_at(request, party, 0) != at and stands_with(request, party, delays) {
      prove every step in 0..party.booked.size { makes_with(request, party, granted, step) } by {
        prove makes_with(request, party, delays, step) and makes_with(request, party, other, step)
      }
    }
  }
}

// A delay that can be granted among some others can be among any that agree on the later flights.
pub proof fn granted_alike(request: Request, delays: [Size], other: [Size], at: Int) {
  require are_allowed(request, delays) and are_allowed(request, other) and 0 <= at < delays.size

  spec granted = delays.with_item_at(at, other[at])

  require delays[at] <= other[at] and agree_from(request, granted, other, at)
  require break_no_booking(request, delays)

  claim if can_be_granted(request, other, at) { can_be_granted(request, granted, at) }

  prove every party in request.parties {
    if stands_with(request, party, other)
        and (needs_just(request, party, at, other[at]) or stands_with(request, party, delays)) {
      stands_with(request, party, granted)
    }
  } by {
    stands_alike(request, delays, other, party, at)
  }
}

proof fn weighs_one_more(request: Request, delays: [Size], needs: [Need], at: Size) {
  require at < needs.size and is_latest_first(needs) and every need in needs { need.is_in(request) }
  require has_weighed(request, delays, needs[..at])

  spec next = needs[at]
  spec granted = delays.with_item_at(next.flight, next.minutes)
  spec is_met = delays[next.flight] == 0 and can_be_granted(request, granted, next.flight)

  claim if is_met {
    has_weighed(request, granted, needs[..at + 1])
  } else {
    has_weighed(request, delays, needs[..at + 1])
  }

  if is_met {
    // The delays that were granted still can be,
    prove every flight, minutes in delays {
      if minutes > 0 { can_be_granted(request, granted, flight) }
    } by {
      granted_alike(request, granted, delays, flight)
    }

    // and those that were turned down still can't.
    prove every need in needs[..at] {
      if need.minutes > granted[need.flight] {
        not can_be_granted(request, granted.with_item_at(need.flight, need.minutes), need.flight)
      }
    } by {
      // If one could be now, it could have been before.
      granted_alike(request, delays, granted.with_item_at(need.flight, need.minutes), need.flight)
    }
  }
}

proof fn all_are_weighed(request: Request, delays: [Size], needs: [Need]) {
  require request.flights.all_distinct(flight => flight.id) and has_weighed(request, delays, needs)
  require every party in request.parties {
    every at in 0..delays.size {
      every minutes: Size {
        if needs_just(request, party, at, minutes) {
          any need in needs { need.flight == at and need.minutes == minutes }
        }
      }
    }
  }

  claim are_asked(request, delays) and are_most_asked(request, delays)

  asks_are_needs(request, delays)
}

pub proof fn asks_are_needs(request: Request, delays: [Size]) {
  require request.flights.all_distinct(flight => flight.id) and are_allowed(request, delays)
  claim every at in 0..delays.size {
    every party in request.parties {
      every minutes: Size {
        if minutes > 0 {
          asks_for(request, delays, party, at, minutes)
            == is_saved(request, delays.with_item_at(at, minutes), party, at)
        }
      }
    }
  } by {
    asks_what_it_needs(request, delays, party, at, minutes)
  }

  claim every at, minutes in delays { delays.with_item_at(at, minutes) == delays }
}

// Whether `flown` is the request with its flights listed at their times after these delays.
pub spec fn is_delayed(request: Request, delays: [Size], flown: Request) -> Bool {
  flown == Request { ..request, flights: flown.flights }
    and flown.flights.size == request.flights.size
    and delays.size == request.flights.size
    and every at, flight in request.flights {
      may_wait(flight, delays[at]) and flown.flights[at] == after_delay(flight, delays[at])
    }
}

pub proof fn same_ids(request: Request, other: Request) {
  require other.flights.size == request.flights.size
  require every at, flight in request.flights { other.flights[at].id == flight.id }
  claim every id: Text { position_of(other, id) == position_of(request, id) }
  claim other.flights.all_distinct(flight => flight.id)
    == request.flights.all_distinct(flight => flight.id)
}

pub proof fn stands_when_flown(request: Request, delays: [Size], flown: Request, party: Party) {
  require is_delayed(request, delays, flown)
  claim booking_stands(flown, party) == stands_with(request, party, delays)
  claim has_good_booking(flown, party) == has_good_booking(request, party)

  prove every step in -1..party.booked.size {
    minutes = booked_delay(request, party, delays, step)
    if booked_flight(request, party, step) is some(flight) {
      may_wait(flight, minutes)
        and booked_flight(flown, party, step) == after_delay(flight, minutes)
    } else {
      booked_flight(flown, party, step) is none and minutes == 0
    }
  }

  prove every step in 0..party.booked.size + 1 {
    booked_landing(flown, party, step) == later_by(
      booked_landing(request, party, step),
      booked_delay(request, party, delays, step - 1),
    )
  }
}

pub proof fn all_stand_when_flown(request: Request, delays: [Size], flown: Request) {
  require is_delayed(request, delays, flown)
  claim every party in request.parties {
    booking_stands(flown, party) == stands_with(request, party, delays)
      and has_good_booking(flown, party) == has_good_booking(request, party)
  } by {
    stands_when_flown(request, delays, flown, party)
  }
}
