// Why the delays that the legs show are right.

part of recovery

// Whether each leg is a flight of the request, and has that flight's delay.
spec fn shows_delays(request: Request, delays: [Size], proposal: Proposal) -> Bool {
  opaque
  delays.size == request.flights.size and every leg in proposal.legs {
    any at, flight in request.flights {
      flight.id == leg.flight
        and leg.delay_minutes == delays[at]
        and leg.departure == flight.departure
        and leg.arrival == flight.arrival
    }
  }
}

// What `plan` claims of the delays.
spec fn has_right_delays(request: Request, proposals: [Proposal]) -> Bool {
  opaque
  delays = delays_in(request, proposals)
  are_asked(request, delays)
    and are_most_asked(request, delays)
    and (every proposal in proposals {
      has_new_times(request, delays, proposal)
        and every other in proposals { agree_on_times(proposal, other) }
    })
    and every party in request.parties {
      if booking_stands(request, party) { booking_stands(as_flown(request, proposals), party) }
    }
}

proof fn stays_acceptable(request: Request, delays: [Size], flown: Request) {
  require is_unambiguous(request) and is_delayed(request, delays, flown)
  require every party in request.parties { has_good_booking(request, party) }
  claim is_unambiguous(flown)
  claim every party in flown.parties { has_good_booking(flown, party) } by {
    stands_when_flown(request, delays, flown, party)
  }
}

// Each delayed flight is on the route of a party that asked, so the legs show every delay.
proof fn legs_show_all(request: Request, delays: [Size], flown: Request, proposals: [Proposal]) {
  require is_unambiguous(request) and is_delayed(request, delays, flown)
  require are_asked(request, delays) and proposals.size == request.parties.size
  require every index, party in request.parties {
    if stands_with(request, party, delays) { keeps_booking(party, proposals[index]) }
  }

  require every proposal in proposals { shows_delays(flown, delays, proposal) }
  claim delays_in(request, proposals) == delays and as_flown(request, proposals) == flown
  claim every proposal in proposals {
    has_new_times(request, delays, proposal)
      and every other in proposals { agree_on_times(proposal, other) }
  }

  prove every proposal in proposals { has_new_times(request, delays, proposal) }
  prove every at, flight in request.flights {
    every index, party in request.parties {
      if asks_for(request, delays, party, at, delays[at]) {
        proposals[index].legs.size > 0 and proposals[index].legs[0].flight == flight.id
      }
    }
  }

  prove every at, flight in request.flights { delay_in(proposals, flight.id) == delays[at] }
}

proof fn delays_are_right(request: Request, delays: [Size], flown: Request, proposals: [Proposal]) {
  require is_unambiguous(request) and is_delayed(request, delays, flown)
  require are_asked(request, delays) and are_most_asked(request, delays)
  require break_no_booking(request, delays) and is_right_plan(flown, proposals)
  require every proposal in proposals { shows_delays(flown, delays, proposal) }
  claim has_right_delays(request, proposals) and as_flown(request, proposals) == flown

  all_stand_when_flown(request, delays, flown)
  legs_show_all(request, delays, flown, proposals)
}
