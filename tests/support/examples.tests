// The parties and flights that the examples share, and ways to read their plans at a glance.

import /recovery { plan }
import /planner/proposal { Proposal }
import /planner/request { Airport, Flight, Id, Minutes, Party, Request, Stop }
import /planner/samples { flight, party, request_with, stop }

pub fn raos(booked: [Text]) -> Party { Party { ..party("Rao", 2), booked } }

pub fn nassers(booked: [Text]) -> Party {
  Party { ..party("Nasser", 4, "ARN"), checked_bags: 0, booked }
}

// One traveler with no checked bags.
pub fn alone(
  id: Id,
  destination: Airport,
  booked: [Text] = [],
  arrival: Stop = stop("DOH", 0),
  priority: Int = 0,
  extra_minutes: Minutes = 0,
) -> Party {
  Party { ..party(id, 1, destination), checked_bags: 0, booked, arrival, priority, extra_minutes }
}

pub fn qr1(seats: Size = 0) -> Flight { flight("QR1", "DOH", 30, "FRA", 390, seats) }
pub fn qr3() -> Flight { flight("QR3", "DOH", 50, "LHR", 470, 0) }
pub fn qr7() -> Flight { flight("QR7", "DOH", 180, "LHR", 600, 0) }
pub fn qr9(seats: Size = 0) -> Flight { flight("QR9", "DOH", 120, "FRA", 480, seats) }
pub fn qr15() -> Flight { flight("QR15", "DOH", 720, "LHR", 1140) }
pub fn lh5(seats: Size = 0) -> Flight { flight("LH5", "FRA", 600, "ARN", 720, seats) }
pub fn lh7() -> Flight { flight("LH7", "FRA", 840, "ARN", 960, 4) }

pub fn two_flights(first_seats: Size, second_seats: Size) -> List<Flight> {
  [
    flight("QR1", "DOH", 60, "LHR", 480, first_seats),
    flight("QR3", "DOH", 300, "LHR", 720, second_seats),
  ]
}

pub fn limited(listed: Flight, max_delay_minutes: Int = 20) -> Flight {
  Flight { ..listed, max_delay_minutes }
}

// Returns a line such as "earliest, missed QR1 cancelled, release QR1, fly QR9 5 late, hold LH5".
pub fn summary(proposal: Proposal) -> Text {
  var parts: List<Text> = [proposal.reason.name]
  if proposal.missed is some(missed) { parts.push("missed {missed.flight} {missed.obstacle.name}") }
  for id in proposal.release { parts.push("release {id}") }
  for leg in proposal.legs {
    late = if leg.delay_minutes > 0 { " {leg.delay_minutes} late" } else { "" }
    parts.push("{if leg.held { "hold" } else { "fly" }} {leg.flight}{late}")
  }

  parts.join(", ")
}

pub fn summaries(given: Request) -> List<Text> { plan(given).map(summary) }

// Returns each party's flights, as in "Rao: QR1 BA2".
pub fn routes_for(parties: [Party], flights: [Flight]) -> List<Text> {
  plan(request_with(parties, flights)).map(proposal => {
    ids = proposal.legs.map(leg => leg.flight).join(" ")
    "{proposal.party}: {if ids.is_empty() { "stranded" } else { ids }}"
  })
}
