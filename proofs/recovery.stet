// Carries what's proved of the planner's parts over to the request and the proposals.

part of recovery

// The search takes one connection at a time, where the rules count a whole route from one time.
// They agree, since only the first connection can start before now.
proof fn same_connections(request: Request, network: Network, party: Party, route: [Size]) {
  spec flights = request.flights

  require network.is_for(request) and flights.all_distinct(flight => flight.id)
  require every index in route { index < flights.size }
  decreases route.size

  spec start = if route.size > 0 {
    counted_from(request, party, flights[route[0]].id)
  } else {
    request.now
  }

  spec is_allowed = network.allows(party, route, :connections)

  claim is_allowed == every step, index in route {
    landing = if step == 0 { party.arrival } else { flights[route[step - 1]].arrival }
    not flights[index].cancelled
      and can_connect(request.connection_times, start, party, landing, flights[index].departure)
  }

  claim if is_allowed and route.size > 0 {
    flights[route[route.size - 1]].arrival.time >= max(request.now, party.arrival.time)
      and if party.booked.first() == flights[route[0]].id { makes_booked(request, party, 0) }
  }

  if route.size > 1 {
    same_connections(request, network, party, route[..route.size - 1])
  }
}

proof fn same_routes(request: Request, network: Network, party: Party, route: [Size]) {
  require network.is_for(request) and request.flights.all_distinct(flight => flight.id)
  claim could_take(request, party, route) == network.is_workable(party, route)
  claim works_on_paper(request, party, route)
    == (network.reaches(party, route) and network.allows(party, route, :on_paper))

  if every index in route { index < request.flights.size } {
    same_connections(request, network, party, route)
  }
}

// The waits before a route's flights have the time inside that the search counted for it.
proof fn waits_add_up(network: Network, party: Party, start: Stop, route: [Size], waits: [Wait]) {
  spec flights = network.timetable.flights
  spec times = network.timetable.connection_times

  require waits.size >= route.size and every index in route { index < flights.size }
  require every step, index in route {
    landing = if step == 0 { start } else { flights[route[step - 1]].arrival }
    time_inside_during(waits[step]) == time_inside_between(
      times,
      network.timetable.now,
      network.policy,
      party,
      landing,
      flights[index].departure,
    )
  }

  decreases route.size

  claim if waits.size == route.size {
    waits.sum(wait => time_inside_during(wait)) == inside_after(network, party, start, route)
  }

  if route.size > 0 {
    waits_add_up(network, party, flights[route[0]].arrival, route[1..], waits[1..])
  }
}

// Whether these are the situation and the seating for the request.
spec fn is_seated(request: Request, situation: Situation, seating: Seating) -> Bool {
  situation.is_for(request)
    and request.flights.all_distinct(flight => flight.id)
    and seating.is_sound(situation)
    and every party, booking in situation.bookings.by_party {
      if booking.stands() {
        seating.routes[party].size == 0
      } else {
        seating.is_fair_to(situation, party)
      }
    }
}

// What `plan` claims of each proposal by itself.
spec fn is_right_for(request: Request, party: Party, proposal: Proposal) -> Bool {
  times = request.connection_times
  now = now_for(request, party)
  legs = proposal.legs
  proposal.party == party.id
    and proposal.seats == seats_for(party)
    and proposal.seats + proposal.infants == party.travelers.size
    and is_workable(request, party, legs)
    and (if booking_stands(request, party) { keeps_booking(party, proposal) } else { true })
    and is_missed_rightly(request, party, proposal.missed)
    and settles_booking(party, proposal)
    and are_still_to_leave(request, legs)
    and has_true_reason(request, party, proposal)
    and has_every_wait(party, proposal)
    and moves_every_bag(
      times,
      legs_counted_from(request, party, legs),
      party,
      legs,
      proposal.bag_transfers,
    )
    and (every wait in proposal.waits {
      is_cared_for(request.policy, party, wait)
        and (wait.shelter is not :hotel(_) or all_may_enter(party, wait.airport))
    })
    and (legs.size > 0 or is_stranded_wait(request.now, request.policy, party, proposal.waits[0]))
    and every step, leg in legs {
      landing = if step == 0 { party.arrival } else { legs[step - 1].arrival }
      wait = proposal.waits[step]
      is_sheltered_between(times, now, request.policy, party, wait, landing, leg.departure)
        and is_back_in_time(times, request.policy, party, wait, landing, leg.departure)
    }
}

// What `plan` claims of a request that lists its flights at their new times.
spec fn is_right_plan(request: Request, proposals: [Proposal]) -> Bool {
  opaque
  proposals.size == request.parties.size
    and (every index, party in request.parties { is_right_for(request, party, proposals[index]) })
    and (every index, party in request.parties {
      booking_stands(request, party) or is_treated_fairly(request, proposals, index)
    })
    and (every party in 0..request.parties.size {
      blames_only_full_flights(request, proposals, party)
    })
    and every flight in request.flights {
      range_list(0, proposals.size).sum(party => new_seats_on(request, proposals, party, flight.id))
        <= seats_to_give(request, flight)
    }
}

// Whether the proposal has the route, the time inside and the blame that the seating gives it.
spec fn follows_seating(
  request: Request,
  situation: Situation,
  seating: Seating,
  index: Int,
  proposal: Proposal,
) -> Bool {
  opaque
  party = request.parties.get(index) else return false
  route = seating.routes.get(index) else return false
  if booking_stands(request, party) { return route.size == 0 and keeps_booking(party, proposal) }

  proposal.seats == seats_for(party)
    and proposal.legs.size == route.size
    and (every step, leg in proposal.legs {
      request.flights.get(route[step]) is some(flight)
        and leg.flight == flight.id
        and leg.arrival == flight.arrival
    })
    and blames_rightly(situation, seating, index, proposal.passed_over)
    and seating.is_fair_to(situation, index)
    and if route.size > 0 {
      proposal.waits.sum(wait => time_inside_during(wait))
        == inside_after(situation.network, party, party.arrival, route)
    }
}

spec fn has_same_room(
  request: Request,
  situation: Situation,
  seating: Seating,
  proposals: [Proposal],
  party: Int,
) -> Bool {
  every at, flight in request.flights {
    has_room_for(request, proposals, party, flight) == seating.has_room_for(situation, party, at)
  }
}

// Ids are unique, so counting a flight's seats by its id is the same as by its position.
proof fn same_seats(
  request: Request,
  situation: Situation,
  seating: Seating,
  proposals: [Proposal],
) {
  spec parties = request.parties

  require is_seated(request, situation, seating) and proposals.size == parties.size
  require every index, proposal in proposals {
    follows_seating(request, situation, seating, index, proposal)
  }

  claim every party in 0..parties.size {
    has_same_room(request, situation, seating, proposals, party)
  }

  claim every flight in request.flights {
    range_list(0, proposals.size).sum(party => new_seats_on(request, proposals, party, flight.id))
      <= seats_to_give(request, flight)
  }

  prove every at, flight in request.flights {
    every index, party in parties {
      situation.holds(index, at) == holds(request, party, flight.id)
    }
  } by {
    prove situation.bookings.by_party[index].is_for(request, party)
  }

  prove every at, flight in request.flights {
    every index in 0..parties.size {
      new_seats_on(request, proposals, index, flight.id)
        == seating.seats_taken(situation, index, at)
    }
  } by {
    prove follows_seating(request, situation, seating, index, proposals[index])
  }

  prove every at, flight in request.flights {
    every party in 0..parties.size {
      seats_ahead(request, proposals, party, flight.id)
        == seating.people_ahead(situation, party, at)
    }
  }
}

proof fn fair_seating_is_fair_plan(
  request: Request,
  situation: Situation,
  seating: Seating,
  proposals: [Proposal],
  party: Int,
) {
  spec parties = request.parties

  require situation.is_for(request) and proposals.size == parties.size and 0 <= party < parties.size
  require not booking_stands(request, parties[party])
  require follows_seating(request, situation, seating, party, proposals[party])
  require has_same_room(request, situation, seating, proposals, party)

  claim is_treated_fairly(request, proposals, party)

  prove every route: List<Size> {
    could_take(request, parties[party], route)
      == situation.network.is_workable(parties[party], route)
  } by {
    same_routes(request, situation.network, parties[party], route)
  }

  // A route that's open by the rules is open in the seating, so the party's own is as good.
  spec own = seating.routes[party]
  prove every route: List<Size> {
    is_open = could_take(request, parties[party], route) and every index in route {
      has_room_for(request, proposals, party, request.flights[index])
    }

    if is_open {
      own.size > 0 and is_as_good(situation.network, parties[party], own, route)
    }
  }
}

spec fn blames_rightly(
  situation: Situation,
  seating: Seating,
  party: Int,
  routes: [PassedOver],
) -> Bool {
  opaque
  situation.has_party(party) and every route in routes {
    is_blamed_rightly(situation.network, route, index => {
      not seating.has_room_for(situation, party, index)
    })
  }
}

proof fn blame_stays_right(
  request: Request,
  situation: Situation,
  seating: Seating,
  proposals: [Proposal],
  party: Int,
) {
  spec parties = request.parties

  require situation.is_for(request) and proposals.size == parties.size and 0 <= party < parties.size
  require follows_seating(request, situation, seating, party, proposals[party])
  require has_same_room(request, situation, seating, proposals, party)

  claim blames_only_full_flights(request, proposals, party)
}

proof fn reason_stays_true(
  request: Request,
  network: Network,
  party: Party,
  given: [Size],
  proposal: Proposal,
) {
  require network.is_for(request) and is_true_reason(network, party, given, proposal.reason)
  require request.flights.all_distinct(flight => flight.id)
  require proposal.legs.size == given.size and not booking_stands(request, party)
  require every step, leg in proposal.legs {
    given[step] < request.flights.size and leg.arrival == request.flights[given[step]].arrival
  }

  claim has_true_reason(request, party, proposal)

  prove every route: List<Size> {
    could_take(request, party, route) == network.is_workable(party, route)
      and works_on_paper(request, party, route)
        == (network.reaches(party, route) and network.allows(party, route, :on_paper))
  } by {
    same_routes(request, network, party, route)
  }
}
