// Parties that already hold seats. Everyone landed at DOH at minute 0, and may enter only there.

import json
import ../recovery { Refusal, plan, plan_json }
import ../planner/request { Flight, Party, Policy, Request }
import ../planner/samples { flight, party, policy, request_with }

fn night(parties: [Party], flights: [Flight]) -> Request {
  Request { ..request_with(parties, flights), policy: Policy { ..policy(), max_flights: 2 } }
}

fn nassers(booked: [Text]) -> Party {
  Party { ..party("Nasser", 4, "ARN"), checked_bags: 0, booked }
}

fn qr1(seats: Size = 0) -> Flight { flight("QR1", "DOH", 30, "FRA", 390, seats) }
fn qr9(seats: Size = 0) -> Flight { flight("QR9", "DOH", 120, "FRA", 480, seats) }
fn lh5(seats: Size = 0) -> Flight { flight("LH5", "FRA", 600, "ARN", 720, seats) }

fn expect_refusal(booked: [Text], words: Str) {
  back = flight("QR2", "FRA", 500, "DOH", 900)
  given = night([party("Kim", 1), nassers(booked)], [qr1(), lh5(), qr9(5), back])
  answer = plan_json(json.encode(given)) catch e { e.message }
  expect answer == "the booking of party Nasser {words}"
}

test "a booking that can't be followed refuses the request, and names the party" {
  expect_refusal(["QR9", "LH99"], "has flight LH99, which isn't listed")
  expect_refusal([""], "has flight , which isn't listed")
  expect_refusal(["QR9"], "ends at FRA, which isn't their destination")
  expect_refusal(["LH5", "QR9"], "has flight LH5, which doesn't leave from DOH, where they land")
  expect_refusal(
    ["QR1", "QR9", "LH5"],
    "has flight QR9, which doesn't leave from FRA, where they land",
  )
  expect_refusal(["QR9", "QR2", "QR9", "LH5"], "has flight QR9 twice")
}
