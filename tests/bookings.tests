// Parties that already hold seats. Everyone landed at DOH at minute 0, and may enter only there.

import json
import ../recovery { Refusal, plan, plan_json }
import ../planner/booking { BadBooking, Missed }
import ../planner/care { Hotel }
import ../planner/proposal { Proposal }
import ../planner/reasons { PassedOver }
import ../planner/request { ConnectionTime, Flight, Party, Request }
import ../planner/samples { at, connection, flight, party, request_with, with_infants }
import ./support/examples {
  alone, lh5, lh7, nassers, qr1, qr15, qr3, qr7, qr9, raos, summaries, summary,
}

fn expect_refusal(booked: [Text], words: Str) {
  back = flight("QR2", "FRA", 500, "DOH", 900)
  given = request_with([party("Kim", 1), nassers(booked)], [qr1(), lh5(), qr9(5), back])
  answer = plan_json(json.encode(given)) catch e { e.message }
  expect answer == "the booking of party Nasser {words}"
}

test "a booking that can't be followed refuses the request, and names the party" {
  expect_refusal(["QR9", "LH99"], "has flight LH99, which isn't listed")
  expect_refusal([""], "has flight , which isn't listed")
  expect_refusal(["QR9"], "ends at FRA, which isn't their destination")
  expect_refusal(["LH5", "QR9"], "has flight LH5, which doesn't leave from DOH, where they land")
  expect_refusal(
    ["QR1", "QR9", "LH5"],
    "has flight QR9, which doesn't leave from FRA, where they land",
  )
  expect_refusal(["QR9", "QR2", "QR9", "LH5"], "has flight QR9 twice")
}

// The only connection time is at DOH, from terminal 1 to 1, which is where the Silvas land.
fn landing_at(terminal: Str) -> Request {
  family = Party { ..nassers(["QR9"]), destination: "FRA" }
  var given = request_with([family, Party { ..family, id: "Silva", booked: [] }], [qr9()])
  given.parties[0].arrival.terminal = terminal
  given.parties[1].arrival.terminal = "1"
  given.flights[0].departure.terminal = "1"
  given.connection_times = [
    ConnectionTime { ..connection("DOH"), from_terminal: "1", to_terminal: "1" },
  ]
  given
}

test "a booked connection that has no time refuses the request, and a blank terminal shows" {
  answer = plan_json(json.encode(landing_at(""))) catch e { e.message }
  expect answer
    == `the booking of party Nasser has no connection time at DOH from terminal "" to "1"`
  expect summaries(landing_at("1")) == ["keeps_booking, hold QR9", "no_room"]
}

test "a missing time is just an obstacle to a new route, and a cancelled flight needs none" {
  var given = landing_at("")
  given.parties[0].booked = []
  expect summaries(given) == ["no_workable_route", "no_room"]

  given = landing_at("")
  given.flights[0].cancelled = true
  expect summaries(given)[0] == "no_flights, missed QR9 cancelled, release QR9"
}

test "a booking needs no time to or from a cancelled flight, but does for the connections after" {
  family = Party { ..nassers(["QR9", "LH5", "AY2"]), destination: "HEL" }
  flights = [Flight { ..qr9(), cancelled: true }, lh5(), flight("AY2", "ARN", 840, "HEL", 900, 0)]
  var given = request_with([family], flights)

  given.connection_times = [connection("ARN")]
  expect summaries(given)
    == ["no_flights, missed QR9 cancelled, release QR9, release LH5, release AY2"]

  given.connection_times = [connection("DOH"), connection("FRA")]
  expect plan_json(json.encode(given)) fails Refusal {
    message: `the booking of party Nasser has no connection time at ARN from terminal "" to ""`,
  }
}

test "a booking that stands is kept, whoever wants its seats and whatever else has room" {
  parties = [raos(["QR7"]), alone("Gold", "LHR", priority: 1)]
  expect summaries(request_with(parties, [qr7()])) == ["keeps_booking, hold QR7", "no_room"]
  kept = plan(request_with(parties, [qr7()]))[0]
  expect kept.waits[0].meals == 2 and kept.bag_transfers[0].spare_minutes == 120

  with_sooner = request_with(parties, [qr7(), flight("QR5", "DOH", 90, "LHR", 510)])
  expect summaries(with_sooner) == ["keeps_booking, hold QR7", "earliest, fly QR5"]
  expect plan(with_sooner)[0] == kept and kept.passed_over.is_empty()
}

test "a booking stands until its first flight has left" {
  given = request_with([raos(["QR7"])], [qr7(), qr15()])
  expect plan(Request { ..given, now: at(180) }) == plan(given)
  expect plan(Request { ..given, now: at(180) + 1us })[0].missed is not none

  moved = plan(Request { ..given, now: at(181) })[0]
  expect summary(moved) == "earliest, missed QR7 too_soon_for_people, release QR7, fly QR15"
  expect moved.waits[0].meals == 6
  expect moved.waits[0].shelter == :hotel(Hotel { rooms: 1, check_in: at(241), check_out: at(615) })
}

test "a party that keeps its booking has its care and its bags counted from landing" {
  kept = plan(Request { ..request_with([raos(["QR15"])], [qr7(), qr15()]), now: at(420) })[0]
  expect summary(kept) == "keeps_booking, hold QR15"
  expect kept.waits[0].meals == 6 and kept.bag_transfers[0].spare_minutes == 660
  expect kept.waits[0].shelter == :hotel(Hotel { rooms: 1, check_in: at(60), check_out: at(615) })
}

test "a booking may pass the policy's limit on flights, but not passport control" {
  var given = request_with([nassers(["QR9", "LH5"])], [qr9(), lh5(), lh7()])
  given.policy.max_flights = each(1, 2)
  expect summaries(given) == ["keeps_booking, hold QR9, hold LH5"]

  given.policy.max_flights = 2
  given.connection_times[1].needs_entry = true
  expect summaries(given) == ["no_workable_route, missed LH5 needs_entry, release QR9, release LH5"]
}

test "a missed flight is named for being cancelled, and then for the usual obstacles in order" {
  // QR3 has left, and was too soon for their bags anyway.
  var given = Request { ..request_with([raos(["QR3"])], [qr3()]), now: at(51) }
  expect plan(given)[0].missed == Missed { flight: "QR3", obstacle: :too_soon_for_people }

  given.connection_times = []
  expect plan(given) fails BadBooking { party: "Rao", .. }

  given.flights[0].cancelled = true
  expect plan(given)[0].missed == Missed { flight: "QR3", obstacle: :cancelled }
}

test "seats on a first flight that's missed go to others in the same plan" {
  kims = Party { ..party("Kim", 2), checked_bags: 0 }
  moved = "earliest, missed QR3 too_soon_for_bags, release QR3, fly QR15"
  expect summaries(request_with([raos(["QR3"]), kims], [qr3(), qr15()]))
    == [moved, "earliest, fly QR3"]

  // An infant has no seat to give up.
  with_infant = with_infants(Party { ..party("Rao", 1), checked_bags: 2, booked: ["QR3"] }, 1)
  expect summaries(request_with([with_infant, kims], [qr3(), qr15()]))
    == [moved, "earlier_routes_full, fly QR15"]
}

test "a party's other booked seats stay its own, and a higher priority can't have them" {
  given = request_with(
    [nassers(["QR1", "LH5"]), alone("Gold", "ARN", priority: 1)],
    [qr1(), lh5(), qr9(5)],
  )
  expect summaries(given)
    == ["earliest, missed QR1 too_soon_for_people, release QR1, fly QR9, hold LH5", "no_room"]
  expect plan(given)[1].passed_over
    .has(PassedOver { flights: ["QR9", "LH5"], blocked_flight: "LH5", obstacle: :too_few_seats })
}

test "held seats that go unused are only free once they're released" {
  expect summaries(
    request_with(
      [nassers(["QR1", "LH5"]), alone("Gold", "ARN", priority: 1)],
      [qr1(), lh5(), qr9(3)],
    )
  ) == ["no_room, missed QR1 too_soon_for_people, release QR1, release LH5", "no_room"]
  expect summaries(
    request_with([nassers([]), alone("Gold", "ARN", priority: 1)], [qr1(4), lh5(4), qr9(3)])
  ) == ["no_room", "earliest, fly QR9, fly LH5"]
}

test "a party whose later flight is cancelled still holds its first" {
  family = nassers(["QR9", "LH5"])
  flights = [qr9(), Flight { ..lh5(), cancelled: true }, lh7()]
  moved = plan(request_with([family], flights))[0]
  expect summary(moved) == "earliest, missed LH5 cancelled, release LH5, hold QR9, fly LH7"
  expect moved.passed_over.is_empty()

  expect summaries(request_with([family], flights[..2]))
    == ["no_flights, missed LH5 cancelled, release QR9, release LH5"]
}

// The Nassers can make QR9, but their flight on from FRA is cancelled.
fn at_the_gate(now: Moment) -> Request {
  family = Party { ..nassers(["QR9", "LH5"]), checked_bags: 4 }
  others = [flight("SK2", "FRA", 660, "ARN", 780, 4), flight("QR7", "DOH", 120, "ARN", 540, 4)]
  Request { ..request_with([family], [qr9(), Flight { ..lh5(), cancelled: true }] + others), now }
}

test "a new route may begin with the first booked flight until it leaves" {
  moved = plan(at_the_gate(at(each(80, 120))))[0]
  expect summary(moved) == "earliest, missed LH5 cancelled, release LH5, hold QR9, fly SK2"
  expect moved.bag_transfers.map(transfer => transfer.spare_minutes) == [60, 120]
  expect moved.waits.map(wait => wait.meals) == [4, 4]
  expect moved.passed_over
    == [PassedOver { flights: ["QR7"], blocked_flight: "QR7", obstacle: :too_soon_for_people }]

  expect summaries(at_the_gate(at(120) + each(1us, 1m)))
    == ["no_flights, missed QR9 too_soon_for_people, release QR9, release LH5"]
}

test "on a route that begins as booked, reasons count from landing, but a hotel stay from now" {
  var given = at_the_gate(at(80))
  given.flights[2].spare_seats = 3
  expect summaries(given) == ["no_room, missed LH5 cancelled, release QR9, release LH5"]
  expect plan(given)[0].passed_over
    .has(PassedOver { flights: ["QR9", "SK2"], blocked_flight: "SK2", obstacle: :too_few_seats })

  given = at_the_gate(at(80))
  given.parties[0].arrival.time = at(-600)
  expect plan(given)[0].waits[0].shelter is :terminal(place)
    and place.why_no_hotel == :too_little_time
  expect plan(given)[0].bag_transfers[0].spare_minutes == 660
}

// The Nassers have waited three hours so far, and QR11 leaves in nine more.
fn long_wait(booked: [Text], is_lh9_cancelled: Bool) -> Request {
  flights = [
    flight("QR11", "DOH", 720, "FRA", 1080, 4),
    flight("SK4", "FRA", 1200, "ARN", 1320, 4),
    Flight { ..flight("LH9", "FRA", 1170, "ARN", 1290, 0), cancelled: is_lh9_cancelled },
  ]
  Request { ..request_with([Party { ..nassers(booked), checked_bags: 4 }], flights), now: at(180) }
}

fn expect_stay_at_doh(proposal: Proposal, check_in: Moment, bags_to_spare: Int) {
  expect proposal.waits[0].airport == "DOH" and proposal.waits[0].meals == 12
  expect proposal.waits[0].shelter == :hotel(Hotel { rooms: 2, check_in, check_out: at(615) })
  expect proposal.bag_transfers[0].spare_minutes == bags_to_spare
}

test "on a booking that stands, the hotel stay and the bags both count from landing" {
  kept = plan(long_wait(["QR11", "LH9"], is_lh9_cancelled: false))[0]
  expect summary(kept) == "keeps_booking, hold QR11, hold LH9"
  expect_stay_at_doh(kept, check_in: at(60), bags_to_spare: 660)
}

test "on a new route that begins as booked, the stay counts from now and the bags from landing" {
  moved = plan(long_wait(["QR11", "LH9"], is_lh9_cancelled: true))[0]
  expect summary(moved) == "earliest, missed LH9 cancelled, release LH9, hold QR11, fly SK4"
  expect_stay_at_doh(moved, check_in: at(240), bags_to_spare: 660)
}

test "with no booking, the hotel stay and the bags both count from now" {
  routed = plan(long_wait([], is_lh9_cancelled: true))[0]
  expect summary(routed) == "earliest, fly QR11, fly SK4"
  expect_stay_at_doh(routed, check_in: at(240), bags_to_spare: 480)
}

test "a later flight that's missed isn't given up, and can be reached another way" {
  flights = [flight("late", "DOH", 200, "FRA", 590, 0), lh5(), qr9(5)]
  expect summaries(
    request_with([nassers(["late", "LH5"]), alone("Gold", "ARN", priority: 1)], flights)
  ) == ["earliest, missed LH5 too_soon_for_people, release late, fly QR9, hold LH5", "no_room"]
}

test "a party that comes back round to the flight that it gave up needs spare seats there" {
  // They land at a terminal from which it takes too long to reach QR15's, but by way of IST.
  var family = raos(["QR15"])
  family.arrival.terminal = "B"
  var flights = [
    flight("out", "DOH", 60, "IST", 200),
    flight("back", "IST", 300, "DOH", 500),
    Flight { ..qr15(), spare_seats: 0 },
  ]
  flights[0].departure.terminal = "B"
  var given = request_with([family], flights)
  given.connection_times.push(ConnectionTime {
    ..connection("DOH"),
    from_terminal: "B",
    to_terminal: "B",
  })

  given.connection_times.push(ConnectionTime { ..connection("DOH", 721), from_terminal: "B" })
  missed = "missed QR15 too_soon_for_people"
  expect summaries(given) == ["earliest, {missed}, fly out, fly back, hold QR15"]

  given.parties.push(alone("Gold", "LHR", priority: 1))
  expect summaries(given) == ["no_room, {missed}, release QR15", "earliest, fly QR15"]
}

test "a stranded party's try counts the seats that it holds" {
  // The Alis take QR9 at first, though they could wait for the later flight to FRA.
  parties = [party("Ali", 5, "FRA"), nassers(["QR1", "LH5"])]
  flights = [qr1(), lh5(), qr9(5), flight("later", "DOH", 600, "FRA", 960)]
  expect summaries(request_with(parties, flights)) == [
    "earlier_routes_full, fly later",
    "earliest, missed QR1 too_soon_for_people, release QR1, fly QR9, hold LH5",
  ]
}

test "seats can be given up on a flight that has as many spare as a request can say" {
  flights = [Flight { ..qr3(), spare_seats: 1 << 56 }]
  expect summaries(request_with([raos(["QR3"]), alone("Gold", "LHR", priority: 1)], flights))[1]
    == "earliest, fly QR3"
}
