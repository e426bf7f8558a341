// Which routes a party could take, which of them it's due, and the reasons that it's given.

part of rules

// Whether the legs are flights of the request that take the party all the way, or there are none.
// Only a booking that stands may pass the policy's limit.
pub spec fn is_workable(request: Request, party: Party, legs: [Leg]) -> Bool {
  (legs.size <= request.policy.max_flights or booking_stands(request, party))
    and (legs.size == 0 or legs[legs.size - 1].arrival.airport == party.destination)
    and every step, leg in legs {
      landing = if step == 0 { party.arrival } else { legs[step - 1].arrival }
      start = legs_counted_from(request, party, legs)
      can_connect(request.connection_times, start, party, landing, leg.departure)
        and any flight in request.flights {
          flight.id == leg.flight
            and flight.departure == leg.departure
            and flight.arrival == leg.arrival
        }
    }
}

// Whether none of the legs is on a flight that's cancelled or has left.
pub spec fn are_still_to_leave(request: Request, legs: [Leg]) -> Bool {
  every leg in legs {
    leg.departure.time >= request.now
      and every flight in request.flights { not (flight.cancelled and flight.id == leg.flight) }
  }
}

// Whether the flights at these positions of the request lead to the party's destination, within the
// policy's limit. None is cancelled, and each `connects` with the landing before it.
pub spec fn leads_there(
  request: Request,
  party: Party,
  route: [Size],
  connects: fn(Stop, Stop) -> Bool,
) -> Bool {
  flights = request.flights
  0 < route.size <= request.policy.max_flights
    and (every index in route { index < flights.size and not flights[index].cancelled })
    and flights[route[route.size - 1]].arrival.airport == party.destination
    and every step, index in route {
      landing = if step == 0 { party.arrival } else { flights[route[step - 1]].arrival }
      connects(landing, flights[index].departure)
    }
}

// Whether the party could take the route, if there were seats.
pub spec fn could_take(request: Request, party: Party, route: [Size]) -> Bool {
  if route.size == 0 or route[0] >= request.flights.size { return false }
  start = counted_from(request, party, request.flights[route[0]].id)
  leads_there(request, party, route, (landing, departure) => {
    can_connect(request.connection_times, start, party, landing, departure)
  })
}

// Whether the party could take the route, if there were seats and connections took no time.
pub spec fn works_on_paper(request: Request, party: Party, route: [Size]) -> Bool {
  leads_there(request, party, route, (landing, departure) => {
    departure.airport == landing.airport
      and departure.time.micros() >= start_of(landing, request.now)
  })
}

// Whether the party travels if any route has such room for it. No such route may arrive sooner than
// its own, or as soon on fewer flights, or tie on both with less time inside.
pub spec fn is_treated_fairly(request: Request, proposals: [Proposal], party: Int) -> Bool {
  0 <= party < min(request.parties.size, proposals.size) and every route: List<Size> {
    is_open = could_take(request, request.parties[party], route) and every index in route {
      has_room_for(request, proposals, party, request.flights[index])
    }

    legs = proposals[party].legs
    if is_open {
      legs.size > 0 and {
        time = legs[legs.size - 1].arrival.time
        other_time = request.flights[route[route.size - 1]].arrival.time
        (time < other_time or (time == other_time and legs.size <= route.size))
          and if time == other_time and legs.size == route.size {
            is_as_kind(request, request.parties[party], proposals[party], route)
          }
      }
    }
  }
}

// Whether the proposal has no more time inside than the party would have on this route.
pub spec fn is_as_kind(request: Request, party: Party, proposal: Proposal, route: [Size]) -> Bool {
  proposal.waits.sum(wait => time_inside_during(wait)) <= time_inside_on(
    request.flights, request.connection_times, request.now, request.policy, party, party.arrival,
    route,
  )
}

// Whether the reason tells the desk the truth about the routes that the party didn't get.
pub spec fn has_true_reason(request: Request, party: Party, proposal: Proposal) -> Bool {
  legs = proposal.legs
  has_flights = any route: List<Size> { works_on_paper(request, party, route) }
  could_do_better = any route: List<Size> {
    could_take(request, party, route)
      and (legs.size == 0
        or request.flights[route[route.size - 1]].arrival.time < legs[legs.size - 1].arrival.time)
  }

  if booking_stands(request, party) { return proposal.reason == :keeps_booking }
  match proposal.reason {
    :keeps_booking => false
    :earliest => legs.size > 0 and not could_do_better
    :earlier_routes_full => legs.size > 0 and could_do_better
    :no_room => legs.size == 0 and could_do_better
    :no_workable_route => legs.size == 0 and not could_do_better and has_flights
    :no_flights => legs.size == 0 and not could_do_better and not has_flights
  }
}

// Whether each flight that's blamed for too few seats would still have too few for the party, with
// the seats that are empty, its own or given to a lower priority.
pub spec fn blames_only_full_flights(request: Request, proposals: [Proposal], party: Int) -> Bool {
  0 <= party < min(request.parties.size, proposals.size)
    and every route in proposals[party].passed_over {
      if route.obstacle is :too_few_seats {
        route.flights.has(route.blocked_flight) and any flight in request.flights {
          flight.id == route.blocked_flight and not has_room_for(request, proposals, party, flight)
        }
      }
    }
}
