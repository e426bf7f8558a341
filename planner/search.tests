import ./request { ConnectionTime, Flight, Policy }
import ./samples { connection, flight, party, policy, request_with, stop }

// Returns the ids of the flights that the request's first party would take.
fn found(given: Request) -> Text {
  seats = given.flights.map(flight => SeatCount(flight.spare_seats))
  route = Network(given).earliest(given.parties[0], :connections_and_seats(seats))

  (route else return "none").map(index => given.flights[index].id).join(" ")
}

fn found_among(flights: [Flight]) -> Text { found(request_with([party("Rao", 1)], flights)) }

test "the first to arrive wins, whenever it leaves and wherever it's listed" {
  expect found_among([
    flight("slow", "DOH", 60, "LHR", 600),
    flight("fast", "DOH", 120, "LHR", 540),
    flight("late", "DOH", 300, "LHR", 720),
  ]) == "fast"
}

test "a flight that's too soon, full or going elsewhere isn't taken" {
  expect found_among([]) == "none"
  expect found_among([
    flight("soon", "DOH", 59, "LHR", 480),
    flight("full", "DOH", 120, "LHR", 540, seats: 0),
    flight("other", "DOH", 120, "FRA", 500),
    flight("nearby", "DXB", 120, "LHR", 540),
  ]) == "none"
}

test "a change of flights has to save time, and has to be one that can be made" {
  flights = [
    flight("out", "DOH", 60, "FRA", 400),
    flight("tight", "FRA", 459, "LHR", 550),
    flight("on", "FRA", 460, "LHR", 560),
  ]

  expect found_among(flights + [flight("direct", "DOH", 140, "LHR", 561)]) == "out on"
  expect found_among(flights + [flight("direct", "DOH", 140, "LHR", 560)]) == "direct"
}

test "the policy limits the number of flights" {
  flights = [
    flight("a", "DOH", 60, "IST", 200),
    flight("b", "IST", 260, "FRA", 400),
    flight("c", "FRA", 460, "LHR", 560),
    flight("d", "DOH", 300, "FRA", 600),
    flight("e", "FRA", 660, "LHR", 760),
  ]

  for (max_flights, expected) in [
    (1, "none"),
    (2, "d e"),
    (3, "a b c"),
    (Int.max_value(), "a b c"),
  ] {
    given = request_with([party("Rao", 1)], flights)
    expect found(Request { ..given, policy: Policy { ..policy(), max_flights } }) == expected
  }
}

test "a later landing is used if it's at a better terminal" {
  var given = request_with(
    [party("Rao", 1)],
    [
      Flight { ..flight("far", "DOH", 60, "FRA", 400), arrival: stop("FRA", 400, "2") },
      flight("near", "DOH", 80, "FRA", 420),
      flight("on", "FRA", 480, "LHR", 580),
    ],
  )
  given.connection_times.push(ConnectionTime { ..connection("FRA", 120), from_terminal: "2" })

  expect found(given) == "near on"
}
