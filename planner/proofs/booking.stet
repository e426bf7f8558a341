// What the bookings are in the request's terms, which name a flight by its id.

part of booking

// Whether the route has the positions of the party's first booked flights.
pub spec fn is_as_booked(request: Request, party: Party, route: [Size]) -> Bool {
  route.size <= party.booked.size and every step, index in route {
    index < request.flights.size
      and request.flights[index].id == party.booked[step]
      and booked_flight(request, party, step) == request.flights[index]
  }
}

pub spec fn Booking.is_for(self, request: Request, party: Party) -> Bool {
  opaque
  @flights.size == party.booked.size
    and is_as_booked(request, party, @flights)
    and has_good_booking(request, party)
    and is_missed_rightly(request, party, @missed)
    and @stands() == booking_stands(request, party)
    and (every index in @held { index < request.flights.size })
    and (@given_up is not some(first) or first < request.flights.size)
    and every index, flight in request.flights {
      @held.has(index) == holds(request, party, flight.id)
        and (@given_up == index) == gives_up(request, party, flight.id)
    }
}

pub spec fn Bookings.are_for(self, request: Request) -> Bool {
  @fit(request.parties, request.flights.size)
    and (every index, party in request.parties { @by_party[index].is_for(request, party) })
    and every index, flight in request.flights {
      @spare_seats[index] == seats_to_give(request, flight)
    }
}

// A booking that stands is a route that the party can take, counting from when it lands.
pub proof fn can_be_kept(request: Request, party: Party, booking: Booking) {
  spec flights = request.flights
  spec route = booking.flights

  require booking.is_for(request, party)

  claim booking.stands() == booking_stands(request, party)
  claim is_missed_rightly(request, party, booking.missed)
  claim route.size == party.booked.size and every step, index in route {
    index < flights.size and flights[index].id == party.booked[step]
  }

  claim if booking.stands() {
    flights[route[route.size - 1]].arrival.airport == party.destination
      and every step, index in route {
        landing = if step == 0 { party.arrival } else { flights[route[step - 1]].arrival }
        not flights[index].cancelled
          and flights[index].departure.time >= request.now
          and can_connect(
            request.connection_times,
            party.arrival.time,
            party,
            landing,
            flights[index].departure,
          )
      }
  }
}
