// Which requests get a plan.

part of rules

// Whether no party, flight or connection time is listed twice.
pub spec fn is_unambiguous(request: Request) -> Bool {
  request.parties.all_distinct(party => party.id)
    and request.flights.all_distinct(flight => flight.id)
    and has_no_way_twice(request.connection_times)
}

pub spec fn has_no_way_twice(times: [ConnectionTime]) -> Bool {
  times.all_distinct(row => (row.airport, row.from_terminal, row.to_terminal))
}

pub spec fn has_good_booking(request: Request, party: Party) -> Bool {
  is_booked_through(request, party)
    and every step in 0..party.booked.size { not lacks_a_time(request, party, step) }
}

// Whether the party has no booking, or one of listed flights that leads from where it lands to its
// destination, with none twice.
pub spec fn is_booked_through(request: Request, party: Party) -> Bool {
  size = party.booked.size
  party.booked.all_distinct(id => id)
    and (size == 0 or booked_landing(request, party, size).airport == party.destination)
    and every step in 0..size {
      booked_flight(request, party, step) is some(flight)
        and flight.departure.airport == booked_landing(request, party, step).airport
    }
}

// Whether the connection before this step of the party's booking has no connection time, and is
// neither to nor from a cancelled flight.
pub spec fn lacks_a_time(request: Request, party: Party, step: Int) -> Bool {
  landing = booked_landing(request, party, step)
  booked_flight(request, party, step) is some(flight)
    and not flight.cancelled
    and booked_flight(request, party, step - 1)?.cancelled != true
    and not is_time_listed(request.connection_times, landing, flight.departure)
}
