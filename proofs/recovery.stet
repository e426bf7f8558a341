// Carries what's proved of the planner's parts over to the request and the proposals.

part of recovery

proof fn same_routes(request: Request, network: Network, party: Party, route: [Size]) {
  require network.is_for(request)
  claim could_take(request, party, route) == network.is_workable(party, route)
  claim works_on_paper(request, party, route)
    == (network.reaches(party, route) and network.allows(party, route, :on_paper))
}

// The waits before a route's flights have the time inside that the search counted for it.
proof fn waits_add_up(network: Network, party: Party, start: Stop, route: [Size], waits: [Wait]) {
  spec flights = network.timetable.flights
  spec times = network.timetable.connection_times

  require waits.size >= route.size and every index in route { index < flights.size }
  require every step, index in route {
    landing = if step == 0 { start } else { flights[route[step - 1]].arrival }
    time_inside_during(waits[step]) == time_inside_between(
      times,
      network.timetable.now,
      network.policy,
      party,
      landing,
      flights[index].departure,
    )
  }

  decreases route.size

  claim if waits.size == route.size {
    waits.sum(wait => time_inside_during(wait)) == inside_after(network, party, start, route)
  }

  if route.size > 0 {
    waits_add_up(network, party, flights[route[0]].arrival, route[1..], waits[1..])
  }
}

proof fn fair_seating_is_fair_plan(
  request: Request,
  network: Network,
  bookings: Bookings,
  seating: Seating,
  proposals: [Proposal],
  party: Int,
) {
  spec parties = request.parties

  require network.is_for(request) and seating.is_sound(network, parties, bookings)
  require proposals.size == parties.size and seating.is_fair_to(network, parties, bookings, party)
  require every at, flight in request.flights {
    every index in 0..proposals.size {
      new_seats_on(request, proposals, index, flight.id)
        == seating.seats_taken(parties, bookings, index, at)
    }
  }

  require proposals[party].legs.size == seating.routes[party].size
  require every step, leg in proposals[party].legs {
    leg.arrival == request.flights[seating.routes[party][step]].arrival
  }

  require if seating.routes[party].size > 0 {
    proposals[party].waits.sum(wait => time_inside_during(wait))
      == inside_after(network, parties[party], parties[party].arrival, seating.routes[party])
  }

  claim is_treated_fairly(request, proposals, party)

  prove every at, flight in request.flights {
    seats_ahead(request, proposals, party, flight.id)
      == seating.people_ahead(parties, bookings, party, at)
  }

  prove every route: List<Size> {
    could_take(request, parties[party], route) == network.is_workable(parties[party], route)
  } by {
    same_routes(request, network, parties[party], route)
  }
}

spec fn blames_rightly(
  network: Network,
  parties: [Party],
  bookings: Bookings,
  seating: Seating,
  party: Int,
  routes: [PassedOver],
) -> Bool {
  opaque
  0 <= party < parties.size and every route in routes {
    is_blamed_rightly(network, route, index => {
      not seating.has_room_for(parties, bookings, party, index)
    })
  }
}

proof fn blame_stays_right(
  request: Request,
  network: Network,
  bookings: Bookings,
  seating: Seating,
  proposals: [Proposal],
  party: Int,
) {
  spec parties = request.parties

  require network.is_for(request) and proposals.size == parties.size and 0 <= party < parties.size
  require blames_rightly(network, parties, bookings, seating, party, proposals[party].passed_over)
  require every at, flight in request.flights {
    every index in 0..proposals.size {
      new_seats_on(request, proposals, index, flight.id)
        == seating.seats_taken(parties, bookings, index, at)
    }
  }

  claim blames_only_full_flights(request, proposals, party)
}

proof fn reason_stays_true(
  request: Request,
  network: Network,
  party: Party,
  given: [Size],
  proposal: Proposal,
) {
  require network.is_for(request) and is_true_reason(network, party, given, proposal.reason)
  require proposal.legs.size == given.size
  require every step, leg in proposal.legs {
    given[step] < request.flights.size and leg.arrival == request.flights[given[step]].arrival
  }

  claim has_true_reason(request, party, proposal)

  prove every route: List<Size> {
    could_take(request, party, route) == network.is_workable(party, route)
      and works_on_paper(request, party, route)
        == (network.reaches(party, route) and network.allows(party, route, :on_paper))
  }
}
