// Finds onward journeys for the passengers of a late flight.

import json
import ./planner/proposal { Proposal, propose }
import ./planner/reasons { explain }
import ./planner/request { Duplicate, Request }
import ./planner/search { Network }
import ./planner/seating { seat }

// Returns a proposal for each party, in the order that they were given.
pub fn plan(request: Request) -> List<Proposal> fails Duplicate {
  request.refuse_duplicates()

  network = Network(request)
  seating = seat(network, request.parties)
  List.filled_by(request.parties.size, index => {
    party = request.parties[index]
    route = seating.routes[index]
    propose(
      network,
      request.policy,
      party,
      route,
      explain(network, party, route, seating.seats_left),
    )
  })
}

// What's wrong with a request, in words for the caller.
pub data Refusal { message: Text }

// Does the same as `plan`, with the request and the proposals in JSON.
export fn plan_json(request_json: [u8]) -> Text fails Refusal {
  proposals = plan(json.decode_strict<Request>(request_json)) catch e {
    fail Refusal { message: "{e}" }
  }

  json.encode(proposals)
}
