// Why the delays that the legs show are right, and why booking a plan doesn't change them.

part of recovery

// Whether each leg is a flight of the request, and has that flight's delay.
spec fn shows_delays(request: Request, delays: [Size], proposal: Proposal) -> Bool {
  opaque
  delays.size == request.flights.size and every leg in proposal.legs {
    any at, flight in request.flights {
      flight.id == leg.flight
        and leg.delay_minutes == delays[at]
        and leg.departure == flight.departure
        and leg.arrival == flight.arrival
    }
  }
}

// What `plan` claims of the delays.
spec fn has_right_delays(request: Request, proposals: [Proposal]) -> Bool {
  opaque
  delays = delays_in(request, proposals)
  are_asked(request, delays)
    and are_most_asked(request, delays)
    and (every proposal in proposals {
      has_new_times(request, delays, proposal)
        and every other in proposals { agree_on_times(proposal, other) }
    })
    and every party in request.parties {
      if booking_stands(request, party) { booking_stands(as_flown(request, proposals), party) }
    }
}

proof fn stays_acceptable(request: Request, delays: [Size], flown: Request) {
  require is_unambiguous(request) and is_delayed(request, delays, flown)
  require every party in request.parties { has_good_booking(request, party) }
  claim is_unambiguous(flown)
  claim every party in flown.parties { has_good_booking(flown, party) } by {
    stands_when_flown(request, delays, flown, party)
  }
}
