// What the delays are in the request's terms.

part of delay

spec fn is_longest(asks: [Ask], minutes: [Size]) -> Bool {
  (every ask in asks {
    ask.flight < minutes.size and ask.minutes <= minutes[ask.flight]
  })
    and every at, most in minutes {
      most == 0 or any ask in asks { ask.flight == at and ask.minutes == most }
    }
}

spec fn Ask.is_in(self, request: Request) -> Bool {
  request.flights.get(@flight) is some(flight)
    and may_wait(flight, @minutes)
    and any party in request.parties { asks_for(request, party, flight, @minutes) }
}

pub spec fn Delays.are_for(self, request: Request) -> Bool {
  @minutes.size == request.flights.size and every ask in @asks { ask.is_in(request) }
}

// Whether the party would make this step of its booking, if just its first flight waited this long.
spec fn makes_after(request: Request, party: Party, minutes: Size, step: Int) -> Bool {
  lands = if step == 1 { minutes } else { 0 }
  would_make(request, party, step, lands, if step == 0 { minutes } else { 0 })
}

// Whether `flown` is the request with its flights listed at their times after these delays.
pub spec fn is_delayed(request: Request, delays: [Size], flown: Request) -> Bool {
  flown == Request { ..request, flights: flown.flights }
    and flown.flights.size == request.flights.size
    and delays.size == request.flights.size
    and every at, flight in request.flights {
      may_wait(flight, delays[at]) and flown.flights[at] == after_delay(flight, delays[at])
    }
}

pub proof fn same_ids(request: Request, other: Request) {
  require other.flights.size == request.flights.size
  require every at, flight in request.flights { other.flights[at].id == flight.id }
  claim every id: Text { position_of(other, id) == position_of(request, id) }
  claim other.flights.all_distinct(flight => flight.id)
    == request.flights.all_distinct(flight => flight.id)
}

pub proof fn stands_when_flown(request: Request, delays: [Size], flown: Request, party: Party) {
  require is_delayed(request, delays, flown)
  claim booking_stands(flown, party) == stands_with(request, party, delays)
  claim has_good_booking(flown, party) == has_good_booking(request, party)

  prove every step in -1..party.booked.size {
    minutes = booked_delay(request, party, delays, step)
    if booked_flight(request, party, step) is some(flight) {
      may_wait(flight, minutes)
        and booked_flight(flown, party, step) == after_delay(flight, minutes)
    } else {
      booked_flight(flown, party, step) is none and minutes == 0
    }
  }

  prove every step in 0..party.booked.size + 1 {
    booked_landing(flown, party, step) == later_by(
      booked_landing(request, party, step),
      booked_delay(request, party, delays, step - 1),
    )
  }
}

// A party asks for no more than any delay with which it would make its first flight.
pub proof fn asks_no_more(
  request: Request,
  party: Party,
  flight: Flight,
  minutes: Size,
  enough: Size,
) {
  require asks_for(request, party, flight, minutes) and would_make(request, party, 0, 0, enough)
  claim minutes <= enough

  prove if enough < minutes { would_stand(request, party, enough) }
}
