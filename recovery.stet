// Finds onward journeys for the passengers of a late flight.

import json
import ./planner/proposal { Proposal, propose }
import ./planner/request { Duplicate, Request }
import ./planner/search { Network }
import ./planner/seating { assign_routes }

// Returns a proposal for each party, in the order that they were given.
pub fn plan(request: Request) -> List<Proposal> fails Duplicate {
  request.refuse_duplicates()

  network = Network(request)
  routes = assign_routes(network, request.parties)
  List.filled_by(routes.size, index => {
    propose(network, request.policy, request.parties[index], routes[index])
  })
}

// What's wrong with a request, in words for the caller.
pub data Refusal { message: Text }

// Does the same as `plan`, with the request and the proposals in JSON.
export fn plan_json(request_json: [u8]) -> Text fails Refusal {
  proposals = plan(json.decode_strict<Request>(request_json)) catch e {
    fail Refusal { message: "{e}" }
  }

  json.encode(proposals)
}
