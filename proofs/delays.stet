// Why the delays that the legs show are right, and why booking a plan doesn't change them.

part of recovery

// Whether each leg is a flight of the request, and has that flight's delay.
spec fn shows_delays(request: Request, delays: [Size], proposal: Proposal) -> Bool {
  opaque
  delays.size == request.flights.size and every leg in proposal.legs {
    any at, flight in request.flights {
      flight.id == leg.flight
        and leg.delay_minutes == delays[at]
        and leg.departure == flight.departure
        and leg.arrival == flight.arrival
    }
  }
}

// What `plan` claims of the delays.
spec fn has_right_delays(request: Request, proposals: [Proposal]) -> Bool {
  opaque
  delays = delays_in(request, proposals)
  are_asked(request, delays)
    and are_most_asked(request, delays)
    and (every proposal in proposals {
      has_new_times(request, delays, proposal)
        and every other in proposals { agree_on_times(proposal, other) }
    })
    and every party in request.parties {
      if booking_stands(request, party) { booking_stands(as_flown(request, proposals), party) }
    }
}

proof fn stays_acceptable(request: Request, delays: [Size], flown: Request) {
  require is_unambiguous(request) and is_delayed(request, delays, flown)
  require every party in request.parties { has_good_booking(request, party) }
  claim is_unambiguous(flown)
  claim every party in flown.parties { has_good_booking(flown, party) } by {
    stands_when_flown(request, delays, flown, party)
  }
}

// Each delayed flight is on the route of a party that asked, so the legs show every delay.
proof fn legs_show_all(request: Request, delays: [Size], flown: Request, proposals: [Proposal]) {
  require is_unambiguous(request) and is_delayed(request, delays, flown)
  require are_asked(request, delays) and proposals.size == request.parties.size
  require every index, party in request.parties {
    if stands_with(request, party, delays) { keeps_booking(party, proposals[index]) }
  }

  require every proposal in proposals { shows_delays(flown, delays, proposal) }
  claim delays_in(request, proposals) == delays and as_flown(request, proposals) == flown
  claim every proposal in proposals {
    has_new_times(request, delays, proposal)
      and every other in proposals { agree_on_times(proposal, other) }
  }

  prove every proposal in proposals { has_new_times(request, delays, proposal) }
  prove every at, flight in request.flights {
    every index, party in request.parties {
      if asks_for(request, delays, party, at, delays[at]) {
        proposals[index].legs.size > 0 and proposals[index].legs[0].flight == flight.id
      }
    }
  }

  prove every at, flight in request.flights { delay_in(proposals, flight.id) == delays[at] }
}

proof fn delays_are_right(request: Request, delays: [Size], flown: Request, proposals: [Proposal]) {
  require is_unambiguous(request) and is_delayed(request, delays, flown)
  require are_asked(request, delays) and are_most_asked(request, delays)
  require break_no_booking(request, delays) and is_right_plan(flown, proposals)
  require every proposal in proposals { shows_delays(flown, delays, proposal) }
  claim has_right_delays(request, proposals) and as_flown(request, proposals) == flown

  all_stand_when_flown(request, delays, flown)
  legs_show_all(request, delays, flown, proposals)
}

// Whether `again` lists each flight as `request` does, with its delay still `to_agree`, or else at
// its new times.
spec fn is_relisted(request: Request, delays: [Size], again: Request, to_agree: [Size]) -> Bool {
  again.now == request.now
    and again.connection_times == request.connection_times
    and are_allowed(request, delays)
    and again.flights.size == delays.size
    and to_agree.size == delays.size
    and every at, flight in again.flights {
      (to_agree[at] == 0 or to_agree[at] == delays[at])
        and flight == Flight {
          ..after_delay(request.flights[at], delays[at] - to_agree[at]),
          spare_seats: flight.spare_seats,
        }
    }
}

// Either way, a party has the same flights at the same times.
proof fn same_when_relisted(
  request: Request,
  delays: [Size],
  again: Request,
  to_agree: [Size],
  party: Party,
) {
  require is_relisted(request, delays, again, to_agree)
  claim stands_with(again, party, to_agree) == stands_with(request, party, delays)
  claim every at, minutes in to_agree {
    if minutes > 0 and needs_just(request, party, at, minutes) {
      needs_just(again, party, at, minutes)
    }
  }

  same_ids(request, again)
  prove every step in -1..party.booked.size {
    was = booked_delay(request, party, delays, step)
    left = booked_delay(again, party, to_agree, step)
    if booked_flight(request, party, step) is some(flight) {
      booked_flight(again, party, step) is some(listed)
        and listed.cancelled == flight.cancelled
        and later_by(listed.departure, left) == later_by(flight.departure, was)
        and later_by(listed.arrival, left) == later_by(flight.arrival, was)
    } else {
      booked_flight(again, party, step) is none and was == 0 and left == 0
    }
  }
}

// Once a plan is booked, every booking stands with its delays, and those who asked still need them.
proof fn suit_once_booked(
  request: Request,
  delays: [Size],
  flown: Request,
  proposals: [Proposal],
  again: Request,
  to_agree: [Size],
) {
  require is_unambiguous(request)
    and is_delayed(request, delays, flown)
    and are_asked(request, delays)
  require is_relisted(request, delays, again, to_agree)
  require proposals.size == request.parties.size and again.parties.size == proposals.size
  require every index, party in request.parties {
    again.parties[index] == booked_on(party, proposals[index])
      and is_workable(flown, party, proposals[index].legs)
      and are_still_to_leave(flown, proposals[index].legs)
      and if booking_stands(flown, party) { keeps_booking(party, proposals[index]) }
  }

  claim suit_everyone(again, to_agree)

  prove every index, party in again.parties {
    party.booked.size == 0 or stands_with(again, party, to_agree)
  } by {
    booked_route_stands(flown, request.parties[index], proposals[index])
    stands_when_flown(request, delays, flown, party)
    same_when_relisted(request, delays, again, to_agree, party)
  }

  prove every at, minutes in to_agree {
    every index, party in request.parties {
      if minutes > 0 and asks_for(request, delays, party, at, delays[at]) {
        is_saved(again, to_agree, again.parties[index], at)
      }
    }
  } by {
    prove delays.with_item_at(at, minutes) == delays
    asks_what_it_needs(request, delays, party, at, minutes)
    stands_when_flown(request, delays, flown, party)
    prove again.parties[index] == party
    same_when_relisted(request, delays, again, to_agree, party)
  }
}

// If some delays suit everyone, a plan has those, and so every booking stands.
proof fn all_stand(request: Request, suiting: [Size], proposals: [Proposal]) {
  spec delays = delays_in(request, proposals)
  spec flown = as_flown(request, proposals)

  require is_unambiguous(request) and suit_everyone(request, suiting)
  require are_asked(request, delays) and are_most_asked(request, delays)
  require every party in request.parties {
    if booking_stands(request, party) { booking_stands(flown, party) }
  }

  claim every party in request.parties { party.booked.size == 0 or booking_stands(flown, party) }

  all_stand_when_flown(request, delays, flown)
  prove every at, minutes in delays { minutes == suiting[at] } by {
    get_what_suits(request, suiting, delays, at)
  }
}
