// What the delays are in the request's terms.

part of delay

// Whether `flown` is the request with its flights listed at their times after these delays.
pub spec fn is_delayed(request: Request, delays: [Size], flown: Request) -> Bool {
  flown == Request { ..request, flights: flown.flights }
    and flown.flights.size == request.flights.size
    and delays.size == request.flights.size
    and every at, flight in request.flights {
      may_wait(flight, delays[at]) and flown.flights[at] == after_delay(flight, delays[at])
    }
}

pub proof fn same_ids(request: Request, other: Request) {
  require other.flights.size == request.flights.size
  require every at, flight in request.flights { other.flights[at].id == flight.id }
  claim every id: Text { position_of(other, id) == position_of(request, id) }
  claim other.flights.all_distinct(flight => flight.id)
    == request.flights.all_distinct(flight => flight.id)
}

pub proof fn stands_when_flown(request: Request, delays: [Size], flown: Request, party: Party) {
  require is_delayed(request, delays, flown)
  claim booking_stands(flown, party) == stands_with(request, party, delays)
  claim has_good_booking(flown, party) == has_good_booking(request, party)

  prove every step in -1..party.booked.size {
    minutes = booked_delay(request, party, delays, step)
    if booked_flight(request, party, step) is some(flight) {
      may_wait(flight, minutes)
        and booked_flight(flown, party, step) == after_delay(flight, minutes)
    } else {
      booked_flight(flown, party, step) is none and minutes == 0
    }
  }

  prove every step in 0..party.booked.size + 1 {
    booked_landing(flown, party, step) == later_by(
      booked_landing(request, party, step),
      booked_delay(request, party, delays, step - 1),
    )
  }
}
