// Checks the delays in small worlds against NOTES.md. The model here tries every minute for each
// party, with the other flights at the times that the plan gives them.

import random
import ../recovery { plan }
import ../planner/proposal { Leg, Proposal }
import ../planner/request { Airport, Flight, Party, Request, Stop }
import ../planner/samples { request_with, stop }
import ./rules {
  after_booking, booked_world, checked_plan, flights_with, keeps, nudge, with_booked_times,
}

// Returns a world in which flights have limits, and some parties land just too late for part of
// another's booking.
fn late_world(seed: u32) -> Request {
  var given = booked_world(seed), rng = random.new(seed ^ 4)
  for edit flight in given.flights { flight.max_delay_minutes = [0, 30, 61, 120][rng.below(4)] }
  for party in copy given.parties {
    route = flights_with(given, party.booked)
    for number in 0..2 * route.size {
      first = number / 2
      last = max(first, route.size - 1 - rng.below(2))
      leaves = route[first].departure
      destination = route[last].arrival.airport
      if leaves.airport == destination or rng.below(3) == 0 { continue }

      arrival = Stop { ..leaves, time: leaves.time - 30m * rng.below(3) + nudge(edit rng) }
      booked = party.booked[first..last + 1]
      given.parties.push(Party { ..party, id: "{party.id}-{number}", arrival, destination, booked })
    }
  }

  with_booked_times(given)
}

// Returns a world whose flights go along one line of airports, with little time between them, so
// that one party's delay often costs another its connection.
fn tight_world(seed: u32) -> Request {
  line: List<Airport> = ["DOH", "FRA", "IST", "LHR"]
  starts = [0, 150, 260]
  var given = request_with([], []), rng = random.new(seed)
  for hop in 0..3 {
    for number in 0..2 {
      departs = 60 + starts[hop] + 5 * rng.below(3) + 30 * number * rng.below(2)
      listed = samples.flight(
        "F{hop}{number}",
        line[hop],
        departs,
        line[hop + 1],
        departs + 60,
        rng.below(3),
      )
      given.flights.push(Flight { ..listed, max_delay_minutes: 20 + 10 * rng.below(4) })
    }
  }

  for number in 0..3 + rng.below(4) {
    from = [0, 0, 1, 1, 2][rng.below(5)]
    to = if from == 0 and rng.below(3) > 0 { 3 } else { from + 1 + rng.below(3 - from) }
    given.parties.push(Party {
      ..samples.party("P{number}", 1 + rng.below(2), line[to]),
      arrival: stop(line[from], starts[from] + 5 * (2 + rng.below(6))),
      checked_bags: rng.below(2),
      booked: List.filled_by(to - from, step => "F{from + step}{rng.below(4) / 3}"),
    })
  }

  given
}

fn relisted(take given: Request, delays: [Int]) -> Request {
  for index, minutes in delays {
    edit flight = given.flights[index]
    flight.arrival.time += minutes * 1m
    flight.departure.time += minutes * 1m
    flight.max_delay_minutes -= minutes
  }

  given
}

fn with_one(delays: [Int], index: Int, minutes: Int) -> List<Int> {
  List.filled_by(delays.size, at => if at == index { minutes } else { delays[at] })
}

fn keeps_with(given: Request, party: Party, delays: [Int]) -> Bool {
  var own = Request { ..given, parties: [], flights: [] }, own_delays = List<Int>()
  for index, flight in given.flights {
    if not party.booked.has(flight.id) { continue }
    own.flights.push(flight)
    own_delays.push(delays[index])
  }

  keeps(relisted(own, own_delays), party)
}

fn ask_of(given: Request, delays: [Int], party: Party, index: Int) -> Int? {
  flight = given.flights[index]
  if party.booked.find(flight.id) != 0 or flight.departure.time < given.now { return none }
  if keeps(given, party) { return none }

  for minutes in 0..=flight.max_delay_minutes {
    if keeps_with(given, party, with_one(delays, index, minutes)) { return minutes }
  }

  none
}

fn delays_in(given: Request, proposals: [Proposal]) -> List<Int> {
  legs = proposals.flat_map(proposal => proposal.legs)
  given.flights.map(
    flight => Int(legs.first_where(leg => leg.flight == flight.id)?.delay_minutes else 0)
  )
}

// Returns every way for operations to have agreed to some of the delays.
fn every_part_of(delays: [Int]) -> List<List<Int>> {
  var parts: List<List<Int>> = [[]]
  for minutes in delays {
    parts = parts.flat_map(agreed => Set.of([0, minutes]).map(next => agreed + [next]))
  }

  parts
}

// Plans the flights at their new times with no limits, which the other model checks.
fn plan_with(given: Request, delays: [Int]) -> List<Proposal> {
  var flown = relisted(given, delays)
  for edit flight in flown.flights { flight.max_delay_minutes = 0 }

  var proposals = checked_plan(flown)
  for edit proposal in proposals {
    for edit leg in proposal.legs {
      index = given.flights.find_where(flight => flight.id == leg.flight) else panic("unlisted")
      leg.delay_minutes = delays[index]
    }
  }

  proposals
}

// Returns the rules that had a say in the delays.
fn check_delays(given: Request) -> Set<Text> {
  proposals = plan(given)
  delays = delays_in(given, proposals)
  expect proposals == plan_with(given, delays)
  for agreed in every_part_of(delays) { expect_nobody_moves(given, proposals, agreed) }

  standing = given.parties.filter(party => keeps(given, party))
  as_listed = delays.map(_ => 0)
  var rules = Set<Text>()
  for index, minutes in delays {
    asks = given.parties.filter_map(party => ask_of(given, delays, party, index))
    harmless = asks.filter(asked => {
      standing.all(party => keeps_with(given, party, with_one(delays, index, asked)))
    })

    expect minutes == (harmless.max() else 0)

    most = asks.max() else 0
    by_itself =
      given.parties.filter_map(party => ask_of(given, as_listed, party, index)).max() else 0
    if most > 0 {
      rules.add(if minutes == most { "the most that's asked" } else { "a booking stands" })
    }

    if most > by_itself { rules.add("a later delay allows an ask") }
    if most < by_itself { rules.add("a later delay ends an ask") }
  }

  if rules.is_empty() { rules.add("nobody asks") }
  rules
}

fn expect_nobody_moves(given: Request, first: [Proposal], agreed: [Int]) {
  for index, again in plan(after_booking(relisted(given, agreed), first)) {
    if first[index].legs.is_empty() { continue }

    as_booked = first[index].legs.map(leg => {
      at = given.flights.find_where(flight => flight.id == leg.flight) else panic("unlisted")
      Leg { ..leg, held: true, delay_minutes: leg.delay_minutes - agreed[at] }
    })

    expect again.reason == :keeps_booking and again.legs == as_booked
  }
}

test "any plan has the right delays, and booking it moves nobody, whichever are agreed" (
  seed: u32,
) {
  _ = check_delays(late_world(seed))
  _ = check_delays(tight_world(seed))
}

test "so do 3,000, in which each rule often has a say" {
  set_time_limit(120s)

  var seen = Map<Text, Int>()
  for seed in 0..1_500 {
    for given in [late_world(u32(seed)), tight_world(u32(seed))] {
      for rule in check_delays(given) { seen.increment(rule) }
    }
  }

  expect seen.size == 5 and seen.values().all(times => times >= 30)
}
