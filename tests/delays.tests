// Flights that wait for their booked passengers. Everyone lands at DOH at minute 0, unless a test
// says otherwise, and may enter only there.

import json
import ../recovery { plan, plan_json }
import ../planner/proposal { Leg }
import ../planner/request { Flight, Party, Request, Stop }
import ../planner/samples { at, connection, flight, party, request_with, stop }
import ./support/examples { alone, lh5, limited, nassers, qr1, qr15, qr3, raos, summaries }

fn to_london(parties: [Party], limit: Int = 20) -> Request {
  request_with(parties, [limited(qr3(), limit), qr15()])
}

fn on_qr3(delay_minutes: Size, held: Bool = true) -> List<Leg> {
  departure = stop("DOH", 50 + delay_minutes)
  [Leg { flight: "QR3", departure, arrival: stop("LHR", 470 + delay_minutes), held, delay_minutes }]
}

test "a flight waits for a party's bags, if that's within its limit" {
  given = to_london([raos(["QR3"])], limit: each(10, 20, Int.max_value()))
  expect summaries(given) == ["keeps_booking, hold QR3 10 late"]
  expect plan(given)[0].legs == on_qr3(10)
  expect plan(given)[0].bag_transfers[0].spare_minutes == 0
}

test "a flight that can't wait long enough doesn't wait at all" {
  expect summaries(to_london([raos(["QR3"])], limit: each(0, 9)))
    == ["earliest, missed QR3 too_soon_for_bags, release QR3, fly QR15"]
}

test "a limit that's left out is 0, and one that's negative or not whole is refused" {
  text = json.encode(to_london([raos(["QR3"])]))
  expect plan_json(text.replace(`,"max_delay_minutes":20`, ""))
    == json.encode(plan(to_london([raos(["QR3"])], limit: 0)))

  bad = text.replace(`"max_delay_minutes":20`, `"max_delay_minutes":` + each("-1", "1.5"))
  answer = plan_json(bad) catch e { e.message }
  expect answer.contains("flights[0].max_delay_minutes")
}

test "a flight waits for the most that's asked, and one who needs too much doesn't ask" {
  both = to_london([raos(["QR3"]), alone("Kim", "LHR", ["QR3"], extra_minutes: 20)])
  expect plan(both).all(kept => kept.reason == :keeps_booking and kept.legs == on_qr3(15))
  expect plan(both)[0].bag_transfers[0].spare_minutes == 5

  expect summaries(to_london([raos(["QR3"]), alone("Kim", "LHR", ["QR3"], extra_minutes: 30)])) == [
    "keeps_booking, hold QR3 10 late",
    "earliest, missed QR3 too_soon_for_people, release QR3, fly QR15",
  ]
}

test "others may take a delayed flight's spare seats, but it doesn't wait for them" {
  var given = to_london([party("Gold", 1), raos(["QR3"])])
  given.flights[0].spare_seats = 1
  expect summaries(given) == ["earliest, fly QR3 10 late", "keeps_booking, hold QR3 10 late"]
  expect plan(given)[0].legs == on_qr3(10, held: false)

  given.parties.truncate(1)
  expect summaries(given) == ["earliest, fly QR15"]
}

test "a flight that has left or is cancelled doesn't wait" {
  var given = to_london([raos(["QR3"])])
  expect plan(Request { ..given, now: at(50) }) == plan(given)
  expect summaries(Request { ..given, now: at(50) + each(1us, 1m) })
    == ["earliest, missed QR3 too_soon_for_people, release QR3, fly QR15"]

  given.flights[0].cancelled = true
  expect summaries(given) == ["earliest, missed QR3 cancelled, release QR3, fly QR15"]
}

test "a party whose next flight is cancelled doesn't ask, but can use another's delay" {
  family = nassers(["QR1", "LH5"])
  flights = [
    limited(qr1()),
    Flight { ..lh5(), cancelled: true },
    flight("SK2", "FRA", 660, "ARN", 780, 4),
  ]
  given = Request { ..request_with([family, alone("Kim", "FRA", ["QR1"])], flights), now: at(30) }
  expect summaries(given) == [
    "earliest, missed LH5 cancelled, release LH5, hold QR1 15 late, fly SK2",
    "keeps_booking, hold QR1 15 late",
  ]
  expect summaries(Request { ..given, parties: [family] })
    == ["no_workable_route, missed QR1 too_soon_for_people, release QR1, release LH5"]
}

test "a flight beyond passport control waits just for a party that may enter" {
  var given = request_with([alone("Kim", "FRA", ["QR1"])], [limited(qr1())])
  given.connection_times[0].needs_entry = true
  expect summaries(given) == ["keeps_booking, hold QR1 15 late"]

  given.parties[0].travelers[0].may_enter_at = []
  expect summaries(given) == ["no_workable_route, missed QR1 too_soon_for_people, release QR1"]
  wait = plan(given)[0].waits[0]
  expect wait.meals == 5 and wait.shelter is :terminal(place) and place.places == 1
}

test "a party that didn't ask is given the new times too" {
  with_raos = plan(to_london([alone("Silva", "LHR", ["QR3"]), raos(["QR3"])]))[0]
  expect with_raos.reason == :keeps_booking and with_raos.legs == on_qr3(10)

  without = plan(to_london([alone("Silva", "LHR", ["QR3"])]))[0]
  expect without.reason == :keeps_booking and without.legs == on_qr3(0)
}

test "a delay for one party can earn another a meal" {
  silva = alone("Silva", "LHR", ["QR3"])
  late = Party { ..raos(["QR3"]), arrival: stop("DOH", 60) }
  given = request_with([silva, late], [limited(flight("QR3", "DOH", 110, "LHR", 530, 0))])
  expect summaries(given) == ["keeps_booking, hold QR3 10 late", "keeps_booking, hold QR3 10 late"]
  expect plan(given).map(proposal => proposal.waits[0].meals) == [1, 0]
  expect plan(Request { ..given, parties: [silva] })[0].waits[0].meals == 0
}

test "the wait after a delayed flight starts when it now lands" {
  given = request_with([nassers(["QR1", "LH5"])], [limited(qr1()), lh5()])
  expect summaries(given) == ["keeps_booking, hold QR1 15 late, hold LH5"]

  kept = plan(given)[0]
  expect (kept.legs[0].departure.time, kept.legs[0].arrival.time) == (at(45), at(405))
  expect (kept.waits[1].from, kept.waits[1].until, kept.waits[1].meals) == (at(405), at(600), 4)
}

test "a part of a minute is asked for as a whole one" {
  for (late_by, minutes) in [(-1m, 9), (-1us, 10), (1us, 11), (1m, 11), (55m + 1s, 66)] {
    var family = raos(["QR3"])
    family.arrival.time += late_by
    expect plan(to_london([family], limit: 90))[0].legs == on_qr3(minutes)
  }
}

test "a party doesn't ask for a delay that would cost it its next flight" {
  given = request_with([nassers(["QR1", "tight"])], [limited(qr1()), tight(to_spare: 14)])
  expect summaries(given)
    == ["no_workable_route, missed QR1 too_soon_for_people, release QR1, release tight"]
}

// People who come in on QR1 at its listed time have this many minutes to spare.
fn tight(to_spare: Int) -> Flight { flight("tight", "FRA", 435 + to_spare, "ARN", 570, 0) }

test "a flight isn't delayed beyond the last time that there is" {
  last = Moment.checked_from_micros(1 << 59) else panic("that's in range")
  var given = to_london([raos(["QR3"])])
  given.flights[0].arrival.time = last - 10m
  expect plan(given)[0].legs[0].arrival.time == last

  given.flights[0].arrival.time += 1us
  expect summaries(given) == ["earliest, missed QR3 too_soon_for_bags, release QR3, fly QR15"]
}

// The Nassers ask QR1 for 15 minutes and Kim for 20. Berg landed early, and goes on from FRA.
fn with_onward(onward: Flight) -> Request {
  parties = [
    alone("Berg", "ARN", ["QR1", onward.id], arrival: stop("DOH", -60)),
    Party { ..nassers(["QR1"]), destination: "FRA" },
    alone("Kim", "FRA", ["QR1"], extra_minutes: 5),
  ]
  request_with(parties, [limited(qr1()), onward])
}

// Lund lands so late that the flight would have to wait this long.
fn asking(wanted: Flight, minutes: Int) -> Party {
  arrival = Stop { ..wanted.departure, time: wanted.departure.time - 45m + minutes * 1m }
  alone("Lund", wanted.arrival.airport, [wanted.id], arrival)
}

test "a flight waits for the most that's asked that breaks no booking that stands" {
  missed = "no_workable_route, missed QR1 too_soon_for_people, release QR1"
  expect summaries(with_onward(tight(to_spare: 20))) == [
    "keeps_booking, hold QR1 20 late, hold tight",
    "keeps_booking, hold QR1 20 late",
    "keeps_booking, hold QR1 20 late",
  ]
  expect summaries(with_onward(tight(to_spare: each(15, 19))))
    == ["keeps_booking, hold QR1 15 late, hold tight", "keeps_booking, hold QR1 15 late", missed]
  expect summaries(with_onward(tight(to_spare: 14)))
    == ["keeps_booking, hold QR1, hold tight", missed, missed]
}

test "a delay breaks no connection if the next flight waits too, as long as that one may" {
  var given = with_onward(limited(tight(to_spare: 10)))
  given.parties.push(asking(given.flights[1], 10))
  expect summaries(given)[0] == "keeps_booking, hold QR1 20 late, hold tight 10 late"

  // Ek has no time to spare at ARN, so neither flight can wait.
  given.flights.push(flight("last", "ARN", 615, "LHR", 700))
  given.connection_times.push(connection("ARN"))
  given.parties.push(alone("Ek", "LHR", ["tight", "last"], arrival: stop("FRA", 0)))
  expect summaries(given)[0] == "keeps_booking, hold QR1, hold tight"
  expect summaries(given)[4] == "keeps_booking, hold tight, hold last"
}

test "a longer ask wins, even if it costs another party that asked its next flight" {
  var given = with_onward(tight(to_spare: 15))
  given.parties[0].arrival.time = at(0)
  expect summaries(given) == [
    "no_workable_route, missed tight too_soon_for_people, release QR1, release tight",
    "keeps_booking, hold QR1 20 late",
    "keeps_booking, hold QR1 20 late",
  ]
}

test "a party doesn't ask if another delay would cost it its booking anyway" {
  // The Nassers would miss their third flight, since their second waits for Lund.
  second = Flight { ..limited(tight(to_spare: 15)), spare_seats: 1 }
  family = Party { ..nassers(["QR1", "tight", "last"]), destination: "LHR" }

  // Gold could use both delays, but has no booking.
  gold = Party { ..party("Gold", 1, "ARN"), arrival: stop("DOH", -15) }
  var given = request_with(
    [family, asking(second, 15), gold],
    [limited(qr1(1)), second, flight("last", "ARN", 615, "LHR", 700)],
  )
  given.now = gold.arrival.time
  given.connection_times.push(connection("ARN"))
  expect summaries(given) == [
    "no_workable_route, missed QR1 too_soon_for_people, release QR1, release tight, release last",
    "keeps_booking, hold tight 15 late",
    "no_workable_route",
  ]

  // It's their booking that has to stand, so another way on from ARN changes nothing.
  before = summaries(given)
  given.flights.push(flight("next", "ARN", 700, "LHR", 800))
  expect summaries(given) == before
}

fn a() -> Flight { limited(flight("A", "DOH", 30, "FRA", 390, 0)) }
fn b() -> Flight { limited(flight("B", "FRA", 450, "ARN", 570, 0)) }
fn c() -> Flight { limited(flight("C", "ARN", 615, "HEL", 675, 0)) }

// The Nassers are booked on A, B and C.
fn northbound(others: [Party], flights: [Flight]) -> Request {
  family = Party { ..nassers(["A", "B", "C"]), destination: "HEL" }
  var given = request_with([family] + others, flights)
  given.connection_times.extend([connection("ARN"), connection("OSL")])
  given
}

test "it doesn't matter which delays operations have agreed to so far" {
  others = [
    alone("Lund", "ARN", ["B"], arrival: stop("FRA", 420)),
    alone("Ek", "HEL", ["C"], arrival: stop("ARN", 585)),
  ]
  var given = northbound(others, [a(), b(), c()])
  expect summaries(given) == [
    "keeps_booking, hold A 15 late, hold B 15 late, hold C 15 late",
    "keeps_booking, hold B 15 late",
    "keeps_booking, hold C 15 late",
  ]

  var expected = plan(given)
  for edit listed in given.flights {
    if each(false, true) { continue }

    listed = listed.delayed_by(15)
    for edit proposal in expected {
      for edit leg in proposal.legs {
        if leg.flight == listed.id { leg.delay_minutes = 0 }
      }
    }
  }

  expect plan(given) == expected
}

test "a party isn't stranded for the sake of a delay that isn't granted" {
  others = [
    alone("Lund", "TOS", ["B", "D", "E"], arrival: stop("FRA", 420)),
    alone("Ek", "OSL", ["D"], arrival: stop("ARN", 600)),
  ]
  beyond = [limited(flight("D", "ARN", 630, "OSL", 690, 0)), flight("E", "OSL", 735, "TOS", 840, 0)]
  expect summaries(northbound(others, [a(), b(), limited(c(), 0)] + beyond)) == [
    "keeps_booking, hold A 15 late, hold B, hold C",
    "no_workable_route, missed B too_soon_for_people, release B, release D, release E",
    "keeps_booking, hold D 15 late",
  ]
}

test "a party asks if its next flight waits long enough for someone else" {
  onward = limited(flight("B", "FRA", 435, "ARN", 555, 0))
  var given = request_with([nassers(["A", "B"]), asking(onward, 15)], [a(), onward])
  expect summaries(given)
    == ["keeps_booking, hold A 15 late, hold B 15 late", "keeps_booking, hold B 15 late"]

  given.parties.truncate(1)
  expect summaries(given)
    == ["no_workable_route, missed A too_soon_for_people, release A, release B"]
}
