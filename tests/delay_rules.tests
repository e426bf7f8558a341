// Checks the delays in small worlds against NOTES.md. The model here tries every minute for each
// party, and every way of granting what's asked.

import random
import ../recovery { plan }
import ../planner/proposal { Leg, Proposal }
import ../planner/request { Airport, Flight, Party, Request, Stop }
import ../planner/samples { request_with, stop }
import ./rules {
  after_booking, booked_world, checked_plan, flights_with, keeps, nudge, with_booked_times,
}

// Returns a world in which flights have limits, and some parties land just too late for part of
// another's booking.
fn late_world(seed: u32) -> Request {
  var given = booked_world(seed), rng = random.new(seed ^ 4)
  for edit flight in given.flights { flight.max_delay_minutes = [0, 30, 61, 120][rng.below(4)] }
  for party in copy given.parties {
    route = flights_with(given, party.booked)
    for number in 0..2 * route.size {
      first = number / 2
      last = max(first, route.size - 1 - rng.below(2))
      leaves = route[first].departure
      destination = route[last].arrival.airport
      if leaves.airport == destination or rng.below(3) == 0 { continue }

      arrival = Stop { ..leaves, time: leaves.time - 30m * rng.below(3) + nudge(edit rng) }
      booked = party.booked[first..last + 1]
      given.parties.push(Party { ..party, id: "{party.id}-{number}", arrival, destination, booked })
    }
  }

  with_booked_times(given)
}

// Returns a world whose flights go along one line of airports, with little time between them, so
// that one party's delay often costs another its connection.
fn tight_world(seed: u32) -> Request {
  line: List<Airport> = ["DOH", "FRA", "IST", "LHR"]
  starts = [0, 150, 260]
  var given = request_with([], []), rng = random.new(seed)
  for hop in 0..3 {
    for number in 0..2 {
      departs = 60 + starts[hop] + 5 * rng.below(3) + 30 * number * rng.below(2)
      listed = samples.flight(
        "F{hop}{number}",
        line[hop],
        departs,
        line[hop + 1],
        departs + 60,
        rng.below(3),
      )
      given.flights.push(Flight { ..listed, max_delay_minutes: 20 + 10 * rng.below(4) })
    }
  }

  for number in 0..3 + rng.below(4) {
    from = [0, 0, 1, 1, 2][rng.below(5)]
    to = if from == 0 and rng.below(3) > 0 { 3 } else { from + 1 + rng.below(3 - from) }
    given.parties.push(Party {
      ..samples.party("P{number}", 1 + rng.below(2), line[to]),
      arrival: stop(line[from], starts[from] + 5 * (2 + rng.below(6))),
      checked_bags: rng.below(2),
      booked: List.filled_by(to - from, step => "F{from + step}{rng.below(4) / 3}"),
    })
  }

  given
}

fn relisted(take given: Request, delays: [Int]) -> Request {
  for index, minutes in delays {
    edit flight = given.flights[index]
    flight.arrival.time += minutes * 1m
    flight.departure.time += minutes * 1m
    flight.max_delay_minutes -= minutes
  }

  given
}

fn ask_of(given: Request, party: Party, flight: Flight) -> Int? {
  if party.booked.find(flight.id) != 0 or flight.departure.time < given.now { return none }
  if keeps(given, party) { return none }

  own = Request { ..given, parties: [], flights: flights_with(given, party.booked) }
  for minutes in 1..=flight.max_delay_minutes {
    if keeps(relisted(own, [minutes]), party) { return minutes }
  }

  none
}

// Returns 0 and each delay that's asked, for each flight, in rising order.
fn choices_in(given: Request) -> List<List<Int>> {
  given.flights.map(flight => {
    Set.of([0] + given.parties.filter_map(party => ask_of(given, party, flight))).keys().sorted()
  })
}

fn most_of(choices: [List<Int>]) -> List<Int> { choices.map(asked => asked[asked.size - 1]) }

fn every_pick(choices: [List<Int>]) -> List<List<Int>> {
  var picks: List<List<Int>> = [[]]
  for asked in choices {
    picks = picks.flat_map(pick => asked.map(minutes => pick + [minutes]))
  }

  picks
}

fn longest_harmless(given: Request, choices: [List<Int>]) -> List<Int> {
  standing = given.parties.filter(party => keeps(given, party))
  longest_first = every_pick(choices).sorted_by(pick => -pick.sum())
  longest_first.first_where(pick => {
    flown = relisted(given, pick)
    standing.all(party => keeps(flown, party))
  }) else panic("no delay at all is harmless")
}

// Plans the flights at their new times with no limits, which the other model checks.
fn plan_with(given: Request, delays: [Int]) -> List<Proposal> {
  var flown = relisted(given, delays)
  for edit flight in flown.flights { flight.max_delay_minutes = 0 }

  var proposals = checked_plan(flown)
  for edit proposal in proposals {
    for edit leg in proposal.legs {
      index = given.flights.find_where(flight => flight.id == leg.flight) else panic("unlisted")
      leg.delay_minutes = delays[index]
    }
  }

  proposals
}

// Returns the last rule that had a say in the delays.
fn check_delays(given: Request) -> Text {
  var choices = choices_in(given)
  var rule = if most_of(choices).sum() == 0 { "nobody asks" } else { "the most that's asked" }
  loop {
    delays = longest_harmless(given, choices)
    if delays != most_of(choices) { rule = "a booking stands" }

    expected = plan_with(given, delays)
    again = most_of(choices_in(after_booking(given, expected)))
    if again == delays {
      expect plan(given) == expected
      expect_nobody_moves(given, expected, leg => Leg { ..leg, held: true })
      expect_nobody_moves(relisted(given, delays), expected, leg => {
        Leg { ..leg, held: true, delay_minutes: 0 }
      })

      return rule
    }

    rule = "nobody would ask again"
    for index, minutes in delays {
      if again[index] != minutes { choices[index].retain(asked => asked < minutes) }
    }
  }
}

fn expect_nobody_moves(given: Request, first: [Proposal], as_booked: fn(Leg) -> Leg) {
  for index, again in plan(after_booking(given, first)) {
    if first[index].legs.is_empty() { continue }
    expect again.reason == :keeps_booking and again.legs == first[index].legs.map(as_booked)
  }
}

test "any plan has the model's delays, and booking it moves nobody" (seed: u32) {
  _ = check_delays(late_world(seed))
  _ = check_delays(tight_world(seed))
}

test "so do 3,000, in which each rule often has the last word" {
  set_time_limit(120s)

  var seen = Map<Text, Int>()
  for seed in 0..1_500 {
    seen.increment(check_delays(late_world(u32(seed))))
    seen.increment(check_delays(tight_world(u32(seed))))
  }

  expect seen.size == 4 and seen.values().all(times => times >= 30)
}
