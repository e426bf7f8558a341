// When a booking stands, and what the desk is told about it.

part of rules

// Where the request lists the flight with this id.
pub spec fn position_of(request: Request, id: Str) -> Size? {
  request.flights.find_where(flight => flight.id == id)
}

// The flight at this step of the party's booking, if there's such a step and the flight is listed.
pub spec fn booked_flight(request: Request, party: Party, step: Int) -> Flight? {
  request.flights.get(try position_of(request, try party.booked.get(step)))
}

// Where and when the party would land before this step of its booking.
pub spec fn booked_landing(request: Request, party: Party, step: Int) -> Stop {
  if booked_flight(request, party, step - 1) is some(flight) {
    flight.arrival
  } else {
    party.arrival
  }
}

// Whether the flight at this step of the party's booking is still to leave, and the party can make
// it, counting from when it lands.
pub spec fn makes_booked(request: Request, party: Party, step: Int) -> Bool {
  landing = booked_landing(request, party, step)
  booked_flight(request, party, step) is some(flight)
    and not flight.cancelled
    and flight.departure.time >= request.now
    and can_connect(request.connection_times, party.arrival.time, party, landing, flight.departure)
}

pub spec fn booking_stands(request: Request, party: Party) -> Bool {
  party.booked.size > 0
    and every step in 0..party.booked.size { makes_booked(request, party, step) }
}

// Whether the proposal has exactly the party's booked flights, and passes nothing over.
pub spec fn keeps_booking(party: Party, proposal: Proposal) -> Bool {
  proposal.passed_over.size == 0
    and proposal.legs.size == party.booked.size
    and every step, leg in proposal.legs { leg.flight == party.booked[step] }
}

// Whether just a broken booking has a missed flight, and it's the first that the party can't make.
// It's said to be cancelled just if it is, and never to lack a connection time.
pub spec fn is_missed_rightly(request: Request, party: Party, missed: Missed?) -> Bool {
  some(first) = missed else return party.booked.size == 0 or booking_stands(request, party)
  any step, id in party.booked {
    first.flight == id
      and not makes_booked(request, party, step)
      and booked_flight(request, party, step)?.cancelled == (first.obstacle is :cancelled)
      and first.obstacle != :no_connection_time
      and every earlier in 0..step { makes_booked(request, party, earlier) }
  }
}

// Whether the legs that are booked are held, and the other booked flights are released in order.
pub spec fn settles_booking(party: Party, proposal: Proposal) -> Bool {
  (every leg in proposal.legs { leg.held == party.booked.has(leg.flight) })
    and proposal.release
      == party.booked.filter(id => not proposal.legs.any(leg => leg.flight == id))
}
