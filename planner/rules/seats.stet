// Whose the seats on a flight are, and which of them are open to a party.

part of rules

// Whether this is the first flight of the party's booking, and the party can't make it.
pub spec fn gives_up(request: Request, party: Party, flight: Str) -> Bool {
  party.booked.size > 0 and party.booked[0] == flight and not makes_booked(request, party, 0)
}

// Whether the party's seats on the flight with this id are its own.
pub spec fn holds(request: Request, party: Party, flight: Str) -> Bool {
  (any id in party.booked { id == flight }) and not gives_up(request, party, flight)
}

pub spec fn seats_given_up(request: Request, party: Party, flight: Str) -> Int {
  if gives_up(request, party, flight) { seats_for(party) } else { 0 }
}

// The seats that a flight has spare or given up.
pub spec fn seats_to_give(request: Request, flight: Flight) -> Int {
  flight.spare_seats + request.parties.sum(party => seats_given_up(request, party, flight.id))
}

// The seats that a proposal asks for on the flight with this id.
pub spec fn seats_on(proposal: Proposal, flight: Str) -> Int {
  if any leg in proposal.legs { leg.flight == flight } { proposal.seats } else { 0 }
}

// The same for the party at this position, but for seats that it already holds.
pub spec fn new_seats_on(request: Request, proposals: [Proposal], party: Int, flight: Str) -> Int {
  is_new = 0 <= party < min(request.parties.size, proposals.size)
    and not holds(request, request.parties[party], flight)
  if is_new { seats_on(proposals[party], flight) } else { 0 }
}

// The new seats on a flight that went to other parties, whose priority is no lower than this one's.
pub spec fn seats_ahead(request: Request, proposals: [Proposal], party: Int, flight: Str) -> Int {
  parties = request.parties
  range_list(0, parties.size).sum(other => {
    counts = 0 <= other < min(parties.size, proposals.size)
      and 0 <= party < parties.size
      and other != party
      and parties[other].priority >= parties[party].priority
    if counts { new_seats_on(request, proposals, other, flight) } else { 0 }
  })
}

// Whether the party fits on the flight, in seats that are its own, empty or went to a lower
// priority. Seats that another party holds are none of those.
pub spec fn has_room_for(
  request: Request,
  proposals: [Proposal],
  party: Int,
  flight: Flight,
) -> Bool {
  request.parties.get(party) is some(asking)
    and (holds(request, asking, flight.id)
      or seats_ahead(request, proposals, party, flight.id) + seats_for(asking)
        <= seats_to_give(request, flight))
}
