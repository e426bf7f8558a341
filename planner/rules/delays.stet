// What parties ask for, how long a flight waits, and the times that a plan then shows.

part of rules

// Whether the delay is within the flight's limit, and leaves its landing at a time that there is.
pub spec fn may_wait(flight: Flight, minutes: Size) -> Bool {
  minutes <= flight.max_delay_minutes
    and flight.arrival.time.micros() + in_micros(minutes) <= last_micros
}

pub spec fn later_by(stop: Stop, minutes: Size) -> Stop {
  Stop { ..stop, time: stop.time + minutes * 1m }
}

// The flight at its new times, with what's left of its limit.
pub spec fn after_delay(flight: Flight, minutes: Size) -> Flight {
  if not may_wait(flight, minutes) { return flight }
  Flight {
    ..flight,
    departure: later_by(flight.departure, minutes),
    arrival: later_by(flight.arrival, minutes),
    max_delay_minutes: flight.max_delay_minutes - minutes,
  }
}

// Whether the party would make this step of its booking, if it landed and left this much later.
pub spec fn would_make(
  request: Request,
  party: Party,
  step: Int,
  lands: Size,
  leaves: Size,
) -> Bool {
  flight = booked_flight(request, party, step) else return false
  landing = later_by(booked_landing(request, party, step), lands)
  departure = later_by(flight.departure, leaves)
  not flight.cancelled
    and departure.time >= request.now
    and can_connect(request.connection_times, party.arrival.time, party, landing, departure)
}

// The delay of the flight at this step of the party's booking, or 0 if there's none.
pub spec fn booked_delay(request: Request, party: Party, delays: [Size], step: Int) -> Size {
  id = party.booked.get(step) else return 0
  at = position_of(request, id) else return 0
  delays.get(at) else 0
}

// Whether the party's booking would stand with all of these delays.
pub spec fn stands_with(request: Request, party: Party, delays: [Size]) -> Bool {
  opaque
  party.booked.size > 0 and every step in 0..party.booked.size {
    lands = booked_delay(request, party, delays, step - 1)
    would_make(request, party, step, lands, booked_delay(request, party, delays, step))
  }
}

pub spec fn break_no_booking(request: Request, delays: [Size]) -> Bool {
  every party in request.parties {
    if booking_stands(request, party) { stands_with(request, party, delays) }
  }
}

// Whether the party asks the flight at this position to wait just this long, when the other flights
// have these delays.
pub spec fn asks_for(
  request: Request,
  delays: [Size],
  party: Party,
  at: Int,
  minutes: Size,
) -> Bool {
  opaque
  flight = request.flights.get(at) else return false
  at < delays.size
    and booked_flight(request, party, 0) == flight
    and not booking_stands(request, party)
    and flight.departure.time >= request.now
    and may_wait(flight, minutes)
    and stands_with(request, party, delays.with_item_at(at, minutes))
    and every fewer: Size {
      fewer >= minutes or not stands_with(request, party, delays.with_item_at(at, fewer))
    }
}

// Whether each flight's delay is 0, or within its limit and just what some party asks for.
pub spec fn are_asked(request: Request, delays: [Size]) -> Bool {
  delays.size == request.flights.size and every at, flight in request.flights {
    may_wait(flight, delays[at])
      and (delays[at] == 0
        or any party in request.parties { asks_for(request, delays, party, at, delays[at]) })
  }
}

// Whether any longer delay that a party asks for would break a booking that stands.
pub spec fn are_most_asked(request: Request, delays: [Size]) -> Bool {
  every at, granted in delays {
    every party in request.parties {
      every minutes: Size {
        if minutes > granted and asks_for(request, delays, party, at, minutes) {
          not break_no_booking(request, delays.with_item_at(at, minutes))
        }
      }
    }
  }
}

// The delay on the first leg that has the flight with this id, or 0 if nobody takes it.
pub spec fn delay_in(proposals: [Proposal], flight: Str) -> Size {
  aboard =
    proposals.first_where(proposal => proposal.legs.any(leg => leg.flight == flight)) else return 0
  aboard.legs.first_where(leg => leg.flight == flight)?.delay_minutes else 0
}

pub spec fn delays_in(request: Request, proposals: [Proposal]) -> [Size] {
  request.flights.map(flight => delay_in(proposals, flight.id))
}

// The request with each flight listed at the times that the proposals give it.
pub spec fn as_flown(request: Request, proposals: [Proposal]) -> Request {
  flights = request.flights.map(flight => after_delay(flight, delay_in(proposals, flight.id)))
  Request { ..request, flights }
}

// Whether each leg has its flight's one delay, and leaves and lands that much later than listed.
pub spec fn has_new_times(request: Request, delays: [Size], proposal: Proposal) -> Bool {
  delays.size == request.flights.size and every leg in proposal.legs {
    any at, flight in request.flights {
      flight.id == leg.flight
        and leg.delay_minutes == delays[at]
        and leg.departure == later_by(flight.departure, delays[at])
        and leg.arrival == later_by(flight.arrival, delays[at])
    }
  }
}

pub spec fn agree_on_times(one: Proposal, other: Proposal) -> Bool {
  every a in one.legs {
    every b in other.legs {
      if a.flight == b.flight { a.departure == b.departure and a.arrival == b.arrival }
    }
  }
}
