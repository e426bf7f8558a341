import ./planner/care { Hotel, TerminalPlace, Wait }
import ./planner/proposal { BagTransfer }
import ./planner/request { Flight, Party }
import ./planner/samples { at, flight, party, request_with, stop }
import ./tests/support/examples { alone, routes_for, two_flights }

test "no parties get no proposals" { expect routes_for([], two_flights(1, 1)).is_empty() }

test "a family waits for a flight that takes all of it" {
  expect routes_for([party("Rao", 4)], two_flights(3, 4)) == ["Rao: QR3"]
  expect routes_for([party("Rao", 4)], two_flights(3, 3)) == ["Rao: stranded"]
}

test "every leg needs room, and a stranded party holds no seats" {
  flights = [flight("out", "DOH", 60, "FRA", 400, 3), flight("on", "FRA", 460, "LHR", 560, 2)]
  parties = [party("Rao", 3), party("Ali", 2), party("Kim", 1), party("Ito", 1, "FRA")]
  expect routes_for(parties, flights)
    == ["Rao: stranded", "Ali: out on", "Kim: stranded", "Ito: out"]
}

test "a flight that's listed twice is refused, so that its seats aren't counted twice" {
  expect plan(request_with([], two_flights(1, 1) + two_flights(1, 1))) fails :flight("QR1")
}

test "each wait has its own care, and entry at the hub isn't entry elsewhere" {
  flights = [flight("out", "DOH", 600, "FRA", 960), flight("on", "FRA", 1500, "LHR", 1600)]
  slow = Party { ..party("Rao", 2), extra_minutes: 20 }
  [at_hub, abroad] = plan(request_with([slow], flights))[0].waits else panic("expected two waits")

  // They leave the hotel in time for a trip of 60 minutes, a connection of 45 and their own 20.
  hotel = Hotel { rooms: 1, check_in: at(60), check_out: at(475) }
  expect at_hub
    == Wait { airport: "DOH", from: at(0), until: at(600), meals: 4, shelter: :hotel(hotel) }

  inside = TerminalPlace {
    places: 2,
    why_no_hotel: :cannot_enter,
    cannot_enter: ["Rao 1", "Rao 2"],
  }

  expect abroad
    == Wait { airport: "FRA", from: at(960), until: at(1500), meals: 4, shelter: :terminal(inside) }
}

test "a stranded party is cared for too, and the time it has already waited counts" {
  given = Request { ..request_with([party("Rao", 1)], []), now: at(180) }
  hotel = Hotel { rooms: 1, check_in: at(240), check_out: at(1560) }
  expect plan(given)[0].waits
    == [Wait { airport: "DOH", from: at(0), until: at(1620), meals: 6, shelter: :hotel(hotel) }]
}

test "checked bags are moved before each leg" {
  flights = [flight("out", "DOH", 90, "FRA", 400), flight("on", "FRA", 460, "LHR", 560)]
  parties = [party("Rao", 3), alone("Kim", "LHR"), party("Ito", 1, "NRT")]
  proposals = plan(Request { ..request_with(parties, flights), now: at(10) })

  expect proposals[0].bag_transfers == [
    BagTransfer {
      bags: 3,
      to_flight: "out",
      from: stop("DOH", 0),
      to: stop("DOH", 90),
      spare_minutes: 20,
    },
    BagTransfer {
      bags: 3,
      to_flight: "on",
      from: stop("FRA", 400),
      to: stop("FRA", 460),
      spare_minutes: 0,
    },
  ]
  expect proposals[1].legs.size == 2 and proposals[1].bag_transfers.is_empty()
  expect proposals[2].bag_transfers.is_empty()
}

// Returns the first party's reason, and then a line for each route that was passed over.
fn reasons_for(parties: [Party], flights: [Flight]) -> List<Text> {
  proposal = plan(request_with(parties, flights))[0]
  [Text(proposal.reason.name)] + proposal.passed_over.map(other => {
    "{other.flights.join("+")}: {other.blocked_flight} {other.obstacle.name}"
  })
}

test "each earlier nonstop that's still to leave is explained, in order of arrival" {
  flights = [
    flight("bags", "DOH", 50, "LHR", 470),
    flight("people", "DOH", 20, "LHR", 440),
    flight("gone", "DOH", -1, "LHR", 420),
  ]
  given = flights + two_flights(2, 3)
  too_soon: List<Text> = ["people: people too_soon_for_people", "bags: bags too_soon_for_bags"]

  expect reasons_for([party("Rao", 2)], given) == ["earliest"] + too_soon
  expect reasons_for([party("Rao", 3)], given)
    == ["earlier_routes_full"] + too_soon + ["QR1: QR1 too_few_seats"]
  expect reasons_for([party("Rao", 2)], flights) == ["no_workable_route"] + too_soon
  expect reasons_for([party("Rao", 2)], flights[2..]) == ["no_flights"]
}

test "seats that went to another party are a lack of room" {
  expect reasons_for([party("Ali", 2), party("Rao", 3)], two_flights(4, 1))
    == ["no_room", "QR1: QR1 too_few_seats", "QR3: QR3 too_few_seats"]
}

test "a cancelled flight isn't taken, or listed as passed over" {
  var flights = two_flights(9, 9)
  flights[0].cancelled = true
  expect routes_for([party("Rao", 1)], flights) == ["Rao: QR3"]
  expect reasons_for([party("Rao", 1)], flights) == ["earliest"]
  expect reasons_for([party("Rao", 1)], flights[..1]) == ["no_flights"]
}

test "a missing connection time further on is named" {
  flights = [flight("out", "DOH", 60, "CDG", 400), flight("on", "CDG", 600, "LHR", 660)]
  expect reasons_for([party("Rao", 1)], flights)
    == ["no_workable_route", "out+on: on no_connection_time"]
}

test "a flight that the party itself filled isn't blamed" {
  flights = [
    flight("out", "DOH", 60, "FRA", 400, 2),
    flight("small", "FRA", 460, "LHR", 560, 1),
    flight("large", "FRA", 600, "LHR", 700, 2),
  ]
  expect reasons_for([party("Rao", 2)], flights)
    == ["earlier_routes_full", "out+small: small too_few_seats"]
}

test "a flight whose seats went to a lower priority isn't blamed" {
  flights = [
    flight("QR1", "DOH", 120, "FRA", 480, 1),
    flight("LH5", "FRA", 600, "ARN", 720, 0),
    flight("QR9", "DOH", 420, "ARN", 840, 5),
  ]
  gold = alone("Gold", "ARN", priority: 1)
  low = alone("Low", "FRA")

  expect routes_for([gold, low], flights) == ["Gold: QR9", "Low: QR1"]
  expect reasons_for([gold, low], flights) == ["earlier_routes_full", "QR1+LH5: LH5 too_few_seats"]

  // An equal's seat isn't Gold's for the asking.
  expect reasons_for([gold, Party { ..low, priority: 1 }], flights)
    == ["earlier_routes_full", "QR1+LH5: QR1 too_few_seats"]
}

test "a flight that left after the party landed, but before now, is gone" {
  given = request_with([party("Rao", 1)], [flight("QR1", "DOH", 90, "LHR", 510)])

  leaving = plan(Request { ..given, now: at(90) })[0]
  expect leaving.reason == :no_workable_route and leaving.passed_over.size == 1

  gone = plan(Request { ..given, now: at(90) + 1us })[0]
  expect gone.reason == :no_flights and gone.passed_over.is_empty()
}

test "a flight with exactly enough seats isn't blamed" {
  flights = [flight("out", "DOH", 60, "FRA", 400, 2), flight("on", "FRA", 460, "LHR", 560, 1)]
  expect reasons_for([party("Rao", 2)], flights) == ["no_room", "out+on: on too_few_seats"]
}

test "a part of a minute isn't counted as time to spare for bags" {
  given = request_with([party("Rao", 1)], [flight("QR1", "DOH", 62, "LHR", 480)])
  for (late_by, spare_minutes) in [(0s, 2), (1us, 1), (60s, 1), (61s, 0), (120s, 0)] {
    proposal = plan(Request { ..given, now: at(0) + late_by })[0]
    expect proposal.bag_transfers[0].spare_minutes == spare_minutes
  }
}

// `stet test --thorough` runs this again with the JSON damaged, and fails if the library panics.
test "a request in JSON gets its plan, or a refusal in words" {
  flights = [flight("out", "DOH", 600, "FRA", 960, 2), flight("on", "FRA", 1500, "LHR", 1600)]
  given = request_with([party("Rao", 2), party("Kim", 1)], flights)
  text = json.encode(given)

  expect plan_json(text) == json.encode(plan(given))
  expect plan_json(text.replace(`"id":"Kim"`, `"id":"Rao"`)) fails Refusal {
    message: "party Rao is listed twice",
  }
}
