// Routes that tie on their arrival and their number of flights.

import ../recovery { plan }
import ../planner/care { Hotel, Shelter, TerminalPlace }
import ../planner/request { Airport, Party, Policy, Request }
import ../planner/samples { at, flight, party, policy, request_with }

// The Nassers can wait 13 and a half hours at FRA after QR1, or 13 hours at DOH before QR3.
fn to_stockholm(may_enter_at: [Airport], later_seats: Size = 9) -> Request {
  var family = Party { ..party("Nasser", 4, "ARN"), checked_bags: 0 }
  for edit traveler in family.travelers { traveler.may_enter_at = may_enter_at }

  flights = [
    flight("QR1", "DOH", 120, "FRA", 480),
    flight("QR3", "DOH", 780, "FRA", 1140, later_seats),
    flight("LH5", "FRA", 1290, "ARN", 1410),
  ]
  Request { ..request_with([family], flights), policy: Policy { ..policy(), max_flights: 2 } }
}

// Returns each flight of the first party, with its rest before that flight.
fn journey(given: Request) -> List<(Text, Shelter)> {
  proposal = plan(given)[0]
  expect proposal.reason == :earliest and proposal.passed_over.is_empty()
  List.filled_by(proposal.legs.size, step => {
    (proposal.legs[step].flight, proposal.waits[step].shelter)
  })
}

fn hotel(check_in: Int, check_out: Int) -> Shelter {
  :hotel(Hotel { rooms: 2, check_in: at(check_in), check_out: at(check_out) })
}

fn barred() -> Shelter {
  cannot_enter: List<Text> = ["Nasser 1", "Nasser 2", "Nasser 3", "Nasser 4"]
  :terminal(TerminalPlace { places: 4, why_no_hotel: :cannot_enter, cannot_enter })
}

test "a family has its long wait where it can get a hotel" {
  expect journey(to_stockholm(["DOH"])) == [("QR3", hotel(60, 675)), ("LH5", :not_needed)]
  expect journey(to_stockholm(["FRA"])) == [("QR1", :not_needed), ("LH5", hotel(540, 1185))]
}

test "a family that may enter nowhere gets the shorter wait inside" {
  expect journey(to_stockholm([])) == [("QR3", barred()), ("LH5", :not_needed)]
}

test "a kinder route that hasn't room isn't taken, or listed as passed over" {
  expect journey(to_stockholm(["DOH"], later_seats: 3)) == [("QR1", :not_needed), ("LH5", barred())]
}

test "a wait with too little time for a hotel counts as inside, from landing" {
  // DOH's wait is 13 hours, though just 3 are left. That's more than the 12 hours at FRA after QR1.
  var given = Request { ..to_stockholm(["DOH"]), now: at(600) }
  given.flights[0] = flight("QR1", "DOH", 660, "FRA", 720)
  given.flights[2] = flight("LH5", "FRA", 1440, "ARN", 1560)
  given.policy.rest_after_minutes = 720
  expect journey(given) == [("QR1", :not_needed), ("LH5", barred())]
}

test "less time inside doesn't make up for a later arrival, or for another flight" {
  var given = to_stockholm(["DOH"], later_seats: 0)
  given.policy.max_flights = 3
  given.flights.extend([
    flight("later", "DOH", 900, "ARN", 1411),
    flight("out", "DOH", 600, "IST", 840),
    flight("across", "IST", 960, "FRA", 1140),
  ])
  expect journey(given) == [("QR1", :not_needed), ("LH5", barred())]
}
