// Why booking a plan and asking again moves nobody.
//
// Once a plan is booked, the delays that are still to be agreed suit everyone. A request for which
// some delays suit everyone gets just those. So every booking stands, and `plan` keeps any that
// does.

part of recovery

spec fn every_booking_stands(request: Request) -> Bool {
  every party in request.parties { party.booked.size == 0 or booking_stands(request, party) }
}

// Whether every booking stands with these delays, and each of them is needed in full.
spec fn suit_everyone(request: Request, delays: [Size]) -> Bool {
  are_allowed(request, delays)
    and (every party in request.parties {
      party.booked.size == 0 or stands_with(request, party, delays)
    })
    and every at, minutes in delays {
      minutes == 0 or any party in request.parties { is_saved(request, delays, party, at) }
    }
}

// `moves_nobody` uses this lemma and the next. What they require of a plan is among `plan`'s
// claims.
proof fn new_bookings_stand(
  request: Request,
  first: [Proposal],
  listed: Request,
  again: Request,
  second: [Proposal],
) {
  spec flown = as_flown(request, first)
  spec delays = delays_in(request, first)

  require is_partly_agreed(request, flown, listed) and is_booked(listed, first, again)
  require is_unambiguous(request) and are_asked(request, delays)
  require every index, party in request.parties {
    is_workable(flown, party, first[index].legs)
      and are_still_to_leave(flown, first[index].legs)
      and if booking_stands(flown, party) { keeps_booking(party, first[index]) }
  }

  require is_unambiguous(again) and has_right_delays(again, second)

  claim every_booking_stands(as_flown(again, second))

  spec to_agree = range_list(0, delays.size).map(at => {
    if listed.flights.get(at) == request.flights.get(at) { delays.get(at) else 0 } else { 0 }
  })

  suit_once_booked(request, delays, flown, first, again, to_agree)
  all_stand(again, to_agree, second)
}

proof fn new_bookings_are_kept(
  listed: Request,
  first: [Proposal],
  again: Request,
  second: [Proposal],
) {
  require is_booked(listed, first, again) and second.size == again.parties.size
  require every index, party in again.parties {
    settles_booking(party, second[index])
      and (party.booked.size == 0 or keeps_booking(party, second[index]))
  }

  claim keep_their_flights(first, second)
}

// The delays that are still to be agreed suit everyone

// Once a plan is booked, every booking stands with its delays, and those who asked still need them.
proof fn suit_once_booked(
  request: Request,
  delays: [Size],
  flown: Request,
  proposals: [Proposal],
  again: Request,
  to_agree: [Size],
) {
  require is_unambiguous(request)
    and is_delayed(request, delays, flown)
    and are_asked(request, delays)
  require is_relisted(request, delays, again, to_agree)
  require proposals.size == request.parties.size and again.parties.size == proposals.size
  require every index, party in request.parties {
    again.parties[index] == booked_on(party, proposals[index])
      and is_workable(flown, party, proposals[index].legs)
      and are_still_to_leave(flown, proposals[index].legs)
      and if booking_stands(flown, party) { keeps_booking(party, proposals[index]) }
  }

  claim suit_everyone(again, to_agree)

  prove every index, party in again.parties {
    party.booked.size == 0 or stands_with(again, party, to_agree)
  } by {
    booked_route_stands(flown, request.parties[index], proposals[index])
    stands_when_flown(request, delays, flown, party)
    same_when_relisted(request, delays, again, to_agree, party)
  }

  prove every at, minutes in to_agree {
    every index, party in request.parties {
      if minutes > 0 and asks_for(request, delays, party, at, delays[at]) {
        is_saved(again, to_agree, again.parties[index], at)
      }
    }
  } by {
    prove delays.with_item_at(at, minutes) == delays
    asks_what_it_needs(request, delays, party, at, minutes)
    stands_when_flown(request, delays, flown, party)
    prove again.parties[index] == party
    same_when_relisted(request, delays, again, to_agree, party)
  }
}

// A route that can be made from now can be made from landing.
proof fn booked_route_stands(request: Request, unbooked: Party, proposal: Proposal) {
  spec legs = proposal.legs
  spec party = booked_on(unbooked, proposal)

  require request.flights.all_distinct(flight => flight.id)
  require is_workable(request, unbooked, legs) and are_still_to_leave(request, legs)

  claim legs.size == 0 or booking_stands(request, party)
  claim has_good_booking(request, party)

  prove every step, leg in legs {
    booked_flight(request, party, step) is some(flight)
      and flight.departure == leg.departure
      and flight.arrival == leg.arrival
      and not flight.cancelled
  }

  prove every step in 0..legs.size {
    party.arrival.time <= booked_landing(request, party, step).time
  }

  // No flight comes twice, since each lands later than those before it.
  prove every step in 0..legs.size {
    every earlier in 0..step { legs[earlier].arrival.time < legs[step].arrival.time }
  }
}

// Whether `again` lists each flight as `request` does, with its delay still `to_agree`, or else at
// its new times.
spec fn is_relisted(request: Request, delays: [Size], again: Request, to_agree: [Size]) -> Bool {
  again.now == request.now
    and again.connection_times == request.connection_times
    and are_allowed(request, delays)
    and again.flights.size == delays.size
    and to_agree.size == delays.size
    and every at, flight in again.flights {
      (to_agree[at] == 0 or to_agree[at] == delays[at])
        and flight == Flight {
          ..after_delay(request.flights[at], delays[at] - to_agree[at]),
          spare_seats: flight.spare_seats,
        }
    }
}

// Either way, a party has the same flights at the same times.
proof fn same_when_relisted(
  request: Request,
  delays: [Size],
  again: Request,
  to_agree: [Size],
  party: Party,
) {
  require is_relisted(request, delays, again, to_agree)
  claim stands_with(again, party, to_agree) == stands_with(request, party, delays)
  claim every at, minutes in to_agree {
    if minutes > 0 and needs_just(request, party, at, minutes) {
      needs_just(again, party, at, minutes)
    }
  }

  same_ids(request, again)
  prove every step in -1..party.booked.size {
    was = booked_delay(request, party, delays, step)
    left = booked_delay(again, party, to_agree, step)
    if booked_flight(request, party, step) is some(flight) {
      booked_flight(again, party, step) is some(listed)
        and listed.cancelled == flight.cancelled
        and later_by(listed.departure, left) == later_by(flight.departure, was)
        and later_by(listed.arrival, left) == later_by(flight.arrival, was)
    } else {
      booked_flight(again, party, step) is none and was == 0 and left == 0
    }
  }
}

// A request gets the delays that suit everyone

// If some delays suit everyone, a plan has those, and so every booking stands.
proof fn all_stand(request: Request, suiting: [Size], proposals: [Proposal]) {
  spec delays = delays_in(request, proposals)
  spec flown = as_flown(request, proposals)

  require is_unambiguous(request) and suit_everyone(request, suiting)
  require are_asked(request, delays) and are_most_asked(request, delays)
  require every party in request.parties {
    if booking_stands(request, party) { booking_stands(flown, party) }
  }

  claim every_booking_stands(flown)

  all_stand_when_flown(request, delays, flown)
  prove every at, minutes in delays { minutes == suiting[at] } by {
    get_what_suits(request, suiting, delays, at)
  }
}

// Nobody asks for more than such delays, and each is granted if those after it are.
proof fn get_what_suits(request: Request, suiting: [Size], delays: [Size], at: Int) {
  require request.flights.all_distinct(flight => flight.id) and suit_everyone(request, suiting)
  require are_asked(request, delays) and are_most_asked(request, delays)
  require break_no_booking(request, delays) and 0 <= at < delays.size
  decreases last_micros - leaves_at(request, suiting, at)
  claim delays[at] == suiting[at]

  asks_are_needs(request, delays)
  prove every party in request.parties {
    if needs_just(request, party, at, delays[at]) { delays[at] <= suiting[at] }
  } by {
    prove makes_with(request, party, suiting, 0)
  }

  prove every next, minutes in suiting {
    if leaves_at(request, suiting, next) > leaves_at(request, suiting, at) {
      delays[next] == minutes
    }
  } by {
    get_what_suits(request, suiting, delays, next)
  }

  granted_alike(request, delays, suiting, at)
}
