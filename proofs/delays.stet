// Why the delays that the legs show are right, and why booking a plan doesn't change them.

part of recovery

// Whether each leg is a flight of the request, and has that flight's delay.
spec fn shows_delays(request: Request, delays: [Size], proposal: Proposal) -> Bool {
  opaque
  delays.size == request.flights.size and every leg in proposal.legs {
    any at, flight in request.flights {
      flight.id == leg.flight
        and leg.delay_minutes == delays[at]
        and leg.departure == flight.departure
        and leg.arrival == flight.arrival
    }
  }
}

// What `plan` claims of the delays.
spec fn has_right_delays(request: Request, proposals: [Proposal]) -> Bool {
  opaque
  delays = delays_in(request, proposals)
  are_asked(request, delays)
    and are_asked_again(request, delays, proposals)
    and (every most: List<Size> {
      if are_most_asked(request, most) and are_harmless(request, most) { delays == most }
    })
    and (every proposal in proposals {
      has_new_times(request, delays, proposal)
        and every other in proposals { agree_on_times(proposal, other) }
    })
    and every party in request.parties {
      if booking_stands(request, party) { booking_stands(as_flown(request, proposals), party) }
    }
}

// Whether each route would be accepted as a booking, and would stand with these delays.
spec fn are_bookable(request: Request, delays: [Size], proposals: [Proposal]) -> Bool {
  proposals.size == request.parties.size and every index, proposal in proposals {
    party = booked_on(request.parties[index], proposal)
    has_good_booking(request, party)
      and (party.booked.size == 0 or stands_with(request, party, delays))
  }
}

proof fn stays_acceptable(request: Request, delays: [Size], flown: Request) {
  require is_unambiguous(request) and is_delayed(request, delays, flown)
  require every party in request.parties { has_good_booking(request, party) }
  claim is_unambiguous(flown)
  claim every party in flown.parties { has_good_booking(flown, party) } by {
    stands_when_flown(request, delays, flown, party)
  }
}

proof fn can_be_booked(request: Request, delays: [Size], flown: Request, proposals: [Proposal]) {
  require is_unambiguous(flown) and is_delayed(request, delays, flown)
  require proposals.size == request.parties.size and every index, party in request.parties {
    is_workable(flown, party, proposals[index].legs)
      and are_still_to_leave(flown, proposals[index].legs)
  }

  claim are_bookable(request, delays, proposals)

  prove every index, proposal in proposals {
    party = booked_on(request.parties[index], proposal)
    has_good_booking(request, party)
      and (party.booked.size == 0 or stands_with(request, party, delays))
  } by {
    booked_route_stands(flown, request.parties[index], proposal)
    stands_when_flown(request, delays, flown, booked_on(request.parties[index], proposal))
  }
}

// A party that keeps its booking asks for the same delay again.
proof fn harmless_are_asked_again(
  request: Request,
  delays: [Size],
  flown: Request,
  proposals: [Proposal],
) {
  require is_delayed(request, delays, flown) and is_right_plan(flown, proposals)
  claim if are_harmless(request, delays) { are_asked_again(request, delays, proposals) }

  prove every index, party in request.parties {
    if stands_with(request, party, delays) { booked_on(party, proposals[index]) == party }
  } by {
    stands_when_flown(request, delays, flown, party)
  }
}

// What a party asks for doesn't depend on spare seats, or on the other parties.
proof fn same_asks(request: Request, again: Request, party: Party, delays: [Size]) {
  require has_same_timetable(request, again)
  claim has_good_booking(again, party) == has_good_booking(request, party)
  claim booking_stands(again, party) == booking_stands(request, party)
  claim stands_with(again, party, delays) == stands_with(request, party, delays)
  claim if request.flights.all_distinct(flight => flight.id) {
    every at, flight in request.flights {
      every minutes: Size {
        asks_for(again, party, again.flights[at], minutes)
          == asks_for(request, party, flight, minutes)
      }
    }
  }

  same_ids(request, again)
  prove every step in 0..party.booked.size + 1 {
    booked_landing(again, party, step) == booked_landing(request, party, step)
  }

  prove every step in 0..party.booked.size {
    makes_booked(again, party, step) == makes_booked(request, party, step)
  }

  prove every step in 0..party.booked.size + 1 {
    every lands: Size {
      every leaves: Size {
        would_make(again, party, step, lands, leaves)
          == would_make(request, party, step, lands, leaves)
      }
    }
  }

  prove every minutes: Size {
    would_stand(again, party, minutes) == would_stand(request, party, minutes)
  }
}

// Every route works with the delays, so once they're booked nobody asks for more.
proof fn nobody_asks_more(
  request: Request,
  delays: [Size],
  proposals: [Proposal],
  again: Request,
  index: Int,
  at: Int,
  minutes: Size,
) {
  require is_unambiguous(request) and is_booked(request, proposals, again)
  require delays.size == request.flights.size and are_bookable(request, delays, proposals)
  require 0 <= index < proposals.size and 0 <= at < delays.size

  spec party = again.parties[index]
  spec asks = asks_for(again, party, again.flights[at], minutes)

  claim asks == asks_for(
    request,
    booked_on(request.parties[index], proposals[index]),
    request.flights[at],
    minutes,
  )
  claim if asks { minutes <= delays[at] and stands_with(again, party, delays) }

  same_asks(request, again, party, delays)
  if asks {
    prove asks_for(request, party, request.flights[at], minutes)
    prove party.booked.size > 0 and stands_with(request, party, delays)
    prove booked_delay(request, party, delays, 0) == delays[at]
    asks_no_more(request, party, request.flights[at], minutes, delays[at])
  }
}

proof fn asks_once_booked(request: Request, delays: [Size], proposals: [Proposal], again: Request) {
  require is_unambiguous(request) and is_booked(request, proposals, again)
  require delays.size == request.flights.size and are_bookable(request, delays, proposals)

  claim every at, flight in again.flights {
    every index, party in again.parties {
      every minutes: Size {
        asks = asks_for(again, party, flight, minutes)
        asks == asks_for(
          request,
          booked_on(request.parties[index], proposals[index]),
          request.flights[at],
          minutes,
        ) and if asks { minutes <= delays[at] and stands_with(again, party, delays) }
      }
    }
  } by {
    nobody_asks_more(request, delays, proposals, again, index, at, minutes)
  }
}

proof fn asked_again(
  request: Request,
  delays: [Size],
  proposals: [Proposal],
  again: Request,
  most: [Size],
) {
  require is_unambiguous(request) and is_booked(request, proposals, again)
  require delays.size == request.flights.size and are_bookable(request, delays, proposals)
  require are_most_asked(again, most)
  claim are_asked_again(request, delays, proposals)
    == every at, minutes in delays { most[at] >= minutes }

  asks_once_booked(request, delays, proposals, again)
}

// Once a plan is booked, its delays are the most that's asked, and they do no harm.
proof fn same_delays_again(request: Request, proposals: [Proposal], again: Request) {
  spec delays = delays_in(request, proposals)
  spec flown = as_flown(request, proposals)

  require is_unambiguous(request) and is_booked(request, proposals, again)
  require are_asked(request, delays) and are_asked_again(request, delays, proposals)
  require every index, party in request.parties {
    is_workable(flown, party, proposals[index].legs)
      and are_still_to_leave(flown, proposals[index].legs)
  }

  claim are_most_asked(again, delays) and are_harmless(again, delays)

  can_be_booked(request, delays, flown, proposals)
  asks_once_booked(request, delays, proposals, again)
  prove every party in again.parties {
    party.booked.size == 0 or stands_with(again, party, delays)
  } by {
    same_asks(request, again, party, delays)
  }
}

// Each delayed flight is on somebody's route, so the legs show every delay.
proof fn legs_show_all(request: Request, delays: [Size], flown: Request, proposals: [Proposal]) {
  require is_unambiguous(request) and is_delayed(request, delays, flown)
  require are_asked_again(request, delays, proposals)
  require every proposal in proposals { shows_delays(flown, delays, proposal) }
  claim delays_in(request, proposals) == delays and as_flown(request, proposals) == flown
  claim every proposal in proposals {
    has_new_times(request, delays, proposal)
      and every other in proposals { agree_on_times(proposal, other) }
  }

  prove every proposal in proposals { has_new_times(request, delays, proposal) }
  prove every at, flight in request.flights {
    every index, party in request.parties {
      if asks_for(request, booked_on(party, proposals[index]), flight, delays[at]) {
        proposals[index].legs.size > 0 and proposals[index].legs[0].flight == flight.id
      }
    }
  }

  prove every at, flight in request.flights { delay_in(proposals, flight.id) == delays[at] }
}

proof fn delays_are_right(
  request: Request,
  most: [Size],
  delays: [Size],
  flown: Request,
  proposals: [Proposal],
) {
  require is_unambiguous(request) and is_delayed(request, delays, flown)
  require are_asked(request, delays) and are_asked_again(request, delays, proposals)
  require break_no_booking(request, delays)
  require are_most_asked(request, most) and (delays == most or not are_harmless(request, most))
  require every proposal in proposals { shows_delays(flown, delays, proposal) }
  claim has_right_delays(request, proposals) and as_flown(request, proposals) == flown

  legs_show_all(request, delays, flown, proposals)
  prove every other: List<Size> {
    if are_most_asked(request, other) { other == most }
  }

  prove every party in request.parties {
    if booking_stands(request, party) { booking_stands(flown, party) }
  } by {
    stands_when_flown(request, delays, flown, party)
  }
}
