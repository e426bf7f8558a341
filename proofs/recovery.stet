// Carries what's proved of the planner's parts over to the request and the proposals.

part of recovery

proof fn same_routes(request: Request, network: Network, party: Party, route: [Size]) {
  require network.is_for(request)
  claim could_take(request, party, route) == network.is_workable(party, route)
  claim works_on_paper(request, party, route)
    == (network.reaches(party, route) and network.allows(party, route, :on_paper))
}

proof fn fair_seating_is_fair_plan(
  request: Request,
  network: Network,
  seating: Seating,
  proposals: [Proposal],
  party: Int,
) {
  spec parties = request.parties

  require network.is_for(request) and seating.is_sound(network, parties)
  require proposals.size == parties.size and seating.is_fair_to(network, parties, party)
  require every at, flight in request.flights {
    every index, proposal in proposals {
      seats_on(proposal, flight.id) == seating.seats_taken(parties, index, at)
    }
  }

  require proposals[party].legs.size == seating.routes[party].size
  require every step, leg in proposals[party].legs {
    leg.arrival == request.flights[seating.routes[party][step]].arrival
  }

  claim is_treated_fairly(request, proposals, party)

  prove every at, flight in request.flights {
    seats_ahead(parties, proposals, party, flight.id) == seating.people_ahead(parties, party, at)
  }

  prove every route: List<Size> {
    could_take(request, parties[party], route) == network.is_workable(parties[party], route)
  } by {
    same_routes(request, network, parties[party], route)
  }
}

proof fn reason_stays_true(
  request: Request,
  network: Network,
  party: Party,
  given: [Size],
  proposal: Proposal,
) {
  require network.is_for(request) and is_true_reason(network, party, given, proposal.reason)
  require proposal.legs.size == given.size
  require every step, leg in proposal.legs {
    given[step] < request.flights.size and leg.arrival == request.flights[given[step]].arrival
  }

  claim has_true_reason(request, party, proposal)

  prove every route: List<Size> {
    could_take(request, party, route) == network.is_workable(party, route)
      and works_on_paper(request, party, route)
        == (network.reaches(party, route) and network.allows(party, route, :on_paper))
  }
}
