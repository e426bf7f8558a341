// The rule that booking a plan and asking again moves nobody. It's about two plans, so it can't be
// a claim of `plan` itself.

part of recovery

// Nothing calls this. It's here for its claim. `listed` is the request once operations have agreed
// to some of its delays, and `again` is that once the plan is booked.
pub fn moves_nobody(request: Request, listed: Request, again: Request) -> ProofOnly<Bool> {
  // If a plan is booked, and asked for again with nothing else changed, nobody who had a route is
  // moved, whichever of its delayed flights are now listed at their new times.
  claim if succeeds { result }

  first = plan(request)
  second = plan(again)
  spec is_asked_again =
    is_partly_agreed(request, as_flown(request, first), listed) and is_booked(listed, first, again)

  prove if is_asked_again { keep_their_flights(first, second) } by {
    new_bookings_stand(request, first, listed, again, second)
    new_bookings_are_kept(listed, first, again, second)
  }

  proof_only(not is_asked_again or keep_their_flights(first, second))
}

// Whether `listed` is the request with any of its flights at the times at which they're flown.
spec fn is_partly_agreed(request: Request, flown: Request, listed: Request) -> Bool {
  listed == Request { ..request, flights: listed.flights }
    and listed.flights.size == request.flights.size
    and every at, flight in listed.flights {
      flight == request.flights[at] or flown.flights.get(at) == flight
    }
}

// Whether `again` is the request once the proposals are booked. Any seats may then be spare.
spec fn is_booked(request: Request, proposals: [Proposal], again: Request) -> Bool {
  has_same_timetable(request, again)
    and again.parties.size == request.parties.size
    and proposals.size == request.parties.size
    and every index, party in again.parties {
      party == booked_on(request.parties[index], proposals[index])
    }
}

spec fn has_same_timetable(request: Request, again: Request) -> Bool {
  again.now == request.now
    and again.connection_times == request.connection_times
    and again.flights.size == request.flights.size
    and every index, flight in again.flights {
      flight == Flight { ..request.flights[index], spare_seats: flight.spare_seats }
    }
}

spec fn booked_on(party: Party, proposal: Proposal) -> Party {
  Party { ..party, booked: proposal.legs.map(leg => leg.flight) }
}

// Whether everyone who has a route in the first plan has the same flights in the second, all held.
spec fn keep_their_flights(first: [Proposal], second: [Proposal]) -> Bool {
  second.size == first.size and every index, proposal in first {
    legs = second[index].legs
    proposal.legs.size == 0
      or (legs.size == proposal.legs.size
        and every step, leg in legs { leg.flight == proposal.legs[step].flight and leg.held })
  }
}
