// Checks the order in which parties choose, and the tries for stranded ones, against a model of
// README.md's "How it chooses". Flights are nonstop and never tie, so there's just one right plan.

import random
import ../recovery { plan }
import ../planner/request { Airport, Party, Request }
import ../planner/samples { flight, party, request_with, with_infants }
import ./support/model { seats_of }

const destinations: List<Airport> = ["FRA", "IST", "LHR"]

// The flights are listed in order of arrival, and every party is in time for all of them.
fn world(seed: u32) -> Request {
  var rng = random.new(seed), given = request_with([], [])
  for number in 0..rng.below(7) {
    to = destinations[rng.below(3)]
    given.flights.push(flight("F{number}", "DOH", 60, to, 400 + number, 3 + rng.below(6)))
  }

  for number in 0..rng.below(21) {
    // Lone travelers fill every gap, so with many of them a try would seldom help.
    size = if rng.below(12) == 0 { 1 } else { 2 + rng.below(3) }
    infants = if rng.below(3) == 0 { 1 + rng.below(size) } else { 0 }
    travelers = with_infants(party("P{number}", size, destinations[rng.below(3)]), infants)
    given.parties.push(Party { ..travelers, priority: rng.below(8) / 7 })
  }

  given
}

// Returns the flight of each party that gets one, by their ids, if they choose in this order.
fn choose(given: Request, order: [Party]) -> Map<Text, Text> {
  var flights = copy given.flights, chosen = Map<Text, Text>()
  for next in order {
    size = seats_of(next)
    index = flights.find_where(flight => {
      flight.arrival.airport == next.destination and flight.spare_seats >= size
    }) else continue

    flights[index].spare_seats -= size
    chosen[next.id] = flights[index].id
  }

  chosen
}

fn people_flying(given: Request, order: [Party]) -> Int {
  chosen = choose(given, order)
  order.filter(next => chosen.has(next.id)).sum(next => seats_of(next))
}

fn stranded(given: Request, order: [Party]) -> List<Party> {
  chosen = choose(given, order)
  order.filter(next => not chosen.has(next.id))
}

// Returns how many tries helped.
fn check_plan(given: Request) -> Int {
  var settled = List<Party>(), helped = 0
  for priority in [1, 0] {
    equals =
      given.parties.filter(next => next.priority == priority).sorted_by(next => -seats_of(next))

    // A try can strand a party that was passed by, so go round until none is left without one.
    var order = copy equals, tried = Set<Text>()
    while stranded(given, settled + order)
        .any(next => equals.has(next) and not tried.has(next.id)) {
      for hopeful in equals {
        if choose(given, settled + order).has(hopeful.id) or not tried.add(hopeful.id) { continue }

        other_order = [hopeful] + order.filter(next => next.id != hopeful.id)
        if people_flying(given, settled + other_order) > people_flying(given, settled + order) {
          order = other_order
          helped += 1
        }
      }
    }

    settled.extend(order)
  }

  chosen = choose(given, settled)
  for proposal in plan(given) {
    expect (proposal.legs.first()?.flight else "none") == (chosen.get(proposal.party) else "none")
  }

  helped
}

test "any parties choose in the model's order" (seed: u32) { _ = check_plan(world(seed)) }

test "so do those of 5,000 worlds, in some of which several tries help" {
  var with_several = 0
  for seed in 0..5_000 {
    if check_plan(world(u32(seed))) > 1 { with_several += 1 }
  }

  expect with_several >= 10
}

test "parties that keep their bookings change nothing for the others" (seed: u32) {
  given = world(seed)
  keepers = given.flights.map(booked => {
    Party { ..party("on {booked.id}", 3, booked.arrival.airport), booked: [booked.id] }
  })

  expect plan(Request { ..given, parties: keepers + given.parties })[keepers.size..] == plan(given)
}

// Each of 60 flights has 4 seats for parties of 3, 2 and 2, so each try seats one more. The rest of
// the people travel alone, to a place that has no flights.
fn crowd(people: Int) -> Request {
  var given = request_with([], [])
  for number in 0..60 {
    to: Airport = "A{number}"
    given.flights.push(flight("F{number}", "DOH", 60, to, 400, 4))
    for index, size in [3, 2, 2] { given.parties.push(party("{to}-{index}", size, to)) }
  }

  for number in 420..people { given.parties.push(party("P{number}", 1)) }
  given
}

fn tries_that_helped(given: Request) -> Int {
  plan(given).count(proposal => proposal.seats == 3 and proposal.reason == :no_room)
}

test "600 people have all of their tries, and more have 20,000 divided by the parties" {
  expect tries_that_helped(crowd(600)) == 60
  expect tries_that_helped(crowd(601)) == 20_000 / 361
  expect tries_that_helped(crowd(2_240)) == 10

  var given = crowd(600)
  given.parties[0] = with_infants(given.parties[0], 1)
  expect tries_that_helped(given) == 60
}

test "each priority has that many, and a party that couldn't fly anyway uses none" {
  var given = crowd(2_240)
  for edit next in given.parties[..90] { next.priority = 1 }
  for edit next in given.parties[180..200] { next = party(next.id, 4) }
  expect tries_that_helped(given) == 20
}

test "a crowd that keeps its bookings leaves a few others all of their tries" {
  var given = crowd(2_240)
  given.flights.push(flight("kept", "DOH", 60, "LHR", 400, 0))
  for edit next in given.parties[180..] { next.booked = ["kept"] }
  expect tries_that_helped(given) == 60
}
