// The order in which parties choose, and the tries for stranded ones.

import ../recovery { plan }
import ../planner/proposal { Proposal }
import ../planner/request { Airport, Party, Request }
import ../planner/samples { flight, party, request_with, with_infants }
import ./support/examples { alone, qr9, routes_for, two_flights }
import ./support/tries_model { choose, order_after_tries }
import ./support/worlds { nonstop_world }

// Examples

test "larger parties choose first, and smaller ones fill the gaps" {
  parties = [party("Kim", 1), party("Ali", 2), party("Rao", 3)]
  expect routes_for(parties, two_flights(4, 2)) == ["Kim: QR1", "Ali: QR3", "Rao: QR1"]
}

test "priority comes before size, and a tie goes to the party listed first" {
  parties = [party("Rao", 2), party("Ali", 2), Party { ..party("Kim", 1), priority: 1 }]
  expect routes_for(parties, two_flights(2, 2)) == ["Rao: QR3", "Ali: stranded", "Kim: QR1"]
}

test "a party with another way to go makes room for one with none, unless it has priority" {
  flights = [
    flight("out", "DOH", 60, "FRA", 400, 3),
    flight("on", "FRA", 460, "LHR", 560, 3),
    flight("direct", "DOH", 300, "LHR", 720, 3),
  ]
  ito = party("Ito", 2, "FRA")

  expect routes_for([party("Rao", 3), ito], flights) == ["Rao: direct", "Ito: out"]
  expect routes_for([Party { ..party("Rao", 3), priority: 1 }, ito], flights)
    == ["Rao: out on", "Ito: stranded"]
}

test "a party gives up its only route just if more people then travel" {
  parties = [party("Rao", 3), party("Ali", 2), party("Ito", 2)]
  expect routes_for(parties, two_flights(4, 0)) == ["Rao: stranded", "Ali: QR1", "Ito: QR1"]
  expect routes_for(parties + [party("Kim", 1)], two_flights(4, 0))
    == ["Rao: QR1", "Ali: stranded", "Ito: stranded", "Kim: QR1"]
}

test "a try at choosing first builds on the earlier tries that helped" {
  flights = [flight("QR1", "DOH", 60, "LHR", 480, 4), flight("QR67", "DOH", 60, "FRA", 400, 4)]
  to_london = [party("Rao", 3), party("Ali", 2), party("Ito", 2)]
  to_frankfurt = [party("Kim", 3, "FRA"), party("Roy", 2, "FRA"), party("Lee", 2, "FRA")]
  expect routes_for(to_london[..] + to_frankfurt, flights)
    == ["Rao: stranded", "Ali: QR1", "Ito: QR1", "Kim: stranded", "Roy: QR67", "Lee: QR67"]
}

test "a party that's stranded by another's try gets a try too" {
  // Ito's try puts Rao on QR3, where Ali was. With Ali first, one more person travels.
  parties = [party("Rao", 5), party("Ali", 4), party("Ito", 3), party("Kim", 2), party("Lee", 2)]
  expect routes_for(parties, two_flights(6, 5))
    == ["Rao: stranded", "Ali: QR1", "Ito: QR3", "Kim: QR1", "Lee: QR3"]
}

// Drawn worlds

// Returns how many tries helped.
fn check_plan(given: Request) -> Int {
  (order, helped) = order_after_tries(given)
  chosen = choose(given, order)
  for proposal in plan(given) {
    expect (proposal.legs.first()?.flight else "none") == (chosen.get(proposal.party) else "none")
  }

  helped
}

test "any parties choose in the model's order" (seed: u32) { _ = check_plan(nonstop_world(seed)) }

test "parties choose in the model's order in 5,000 worlds, in some of which several tries help" {
  var with_several = 0
  for seed in 0..5_000 {
    if check_plan(nonstop_world(u32(seed))) > 1 { with_several += 1 }
  }

  expect with_several >= 10
}

test "parties that keep their bookings change nothing for the others" (seed: u32) {
  given = nonstop_world(seed)
  keepers = given.flights.map(booked => {
    Party { ..party("on {booked.id}", 3, booked.arrival.airport), booked: [booked.id] }
  })

  expect plan(Request { ..given, parties: keepers + given.parties })[keepers.size..] == plan(given)
}

// Where the tries are cut short

// Each of 60 flights has 4 seats for parties of 3, 2 and 2, so each try seats one more. The rest of
// the people travel alone, to a place that has no flights.
fn crowd(people: Int) -> Request {
  var given = request_with([], [])
  for number in 0..60 {
    to: Airport = "A{number}"
    given.flights.push(flight("F{number}", "DOH", 60, to, 420, 4))
    for index, size in [3, 2, 2] { given.parties.push(party("{to}-{index}", size, to)) }
  }

  for number in 420..people { given.parties.push(party("P{number}", 1)) }
  given
}

fn tries_that_helped(given: Request) -> Int {
  plan(given).count(proposal => proposal.seats == 3 and proposal.reason == :no_room)
}

fn people_flying(proposals: [Proposal]) -> Int {
  proposals.filter(proposal => not proposal.legs.is_empty()).sum(proposal => proposal.seats)
}

test "600 people have all of their tries, and more have 20,000 divided by the parties" {
  expect tries_that_helped(crowd(600)) == 60
  expect tries_that_helped(crowd(601)) == 20_000 / 361
  expect tries_that_helped(crowd(2_240)) == 10

  var given = crowd(600)
  given.parties[0] = with_infants(given.parties[0], 1)
  expect tries_that_helped(given) == 60
}

test "each priority has its own limit on tries, and a party that couldn't fly anyway uses none" {
  var given = crowd(2_240)
  for edit next in given.parties[..90] { next.priority = 1 }
  for edit next in given.parties[180..200] { next = party(next.id, 4) }
  expect tries_that_helped(given) == 20
}

test "a crowd that keeps its bookings leaves a few others all of their tries" {
  var given = crowd(2_240)
  given.flights.push(flight("kept", "DOH", 60, "LHR", 400, 0))
  for edit next in given.parties[180..] { next.booked = ["kept"] }
  expect tries_that_helped(given) == 60
}

test "one who keeps a booking counts toward the 600, and the last in order lose their tries" {
  var given = crowd(600)
  given.flights.push(qr9())
  expect people_flying(plan(given)) == 240

  given.parties.push(alone("Kim", "FRA", ["QR9"]))
  var others = plan(given)
  expect others.pop()?.reason == :keeps_booking
  expect people_flying(others) == 235
  for number in 0..60 {
    flies = others[3 * number..3 * number + 3].map(proposal => not proposal.legs.is_empty())
    expect flies == if number < 55 { [false, true, true] } else { [true, false, false] }
  }
}
