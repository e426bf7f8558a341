// Checks the plans for drawn worlds against the model. No flight waits in these.

import json
import ../recovery { plan, plan_json }
import ../planner/proposal { Proposal }
import ../planner/request { Request }
import ./support/checks { checked_plan, expect_nobody_moves }
import ./support/model { at_landing, best_of, time_inside, untimed, workable_routes }
import ./support/worlds {
  booked_world, carelessly_booked_world, rough_world, tied_world, with_booked_times,
  with_cancellations, world,
}

test "any plan keeps the rules" (seed: u32) {
  _ = checked_plan(world(seed))
  _ = checked_plan(rough_world(seed))
  _ = checked_plan(tied_world(seed))
  _ = checked_plan(booked_world(seed))
}

fn check_worlds(world_for: fn(u32) -> Request) {
  var seen = Set<Text>()
  for seed in 0..2_000 {
    for proposal in checked_plan(world_for(u32(seed))) {
      seen.extend(["{proposal.legs.size} legs", "{proposal.reason}"])
      for other in proposal.passed_over { seen.add(other.obstacle.name) }
      for wait in proposal.waits {
        seen.add(match wait.shelter {
          :not_needed => "no rest"
          :hotel(_) => "hotel"
          :terminal(place) => place.why_no_hotel.name
        })
      }
    }
  }

  // That's 0 to 3 legs, 5 reasons, 5 obstacles and 4 kinds of rest.
  expect seen.size == 18
}

test "2,000 plans keep the rules, and between them reach every outcome" { check_worlds(world) }

test "2,000 plans with odd times and policies keep the rules, and reach every outcome" {
  check_worlds(rough_world)
}

test "2,000 plans keep the rules where routes often differ just in time inside" {
  var ties = Map<Int, Int>()
  for seed in 0..2_000 {
    given = tied_world(u32(seed))
    _ = checked_plan(given)
    for party in given.parties {
      best = best_of(workable_routes(given, party))
      if Set.of(best.map(route => time_inside(given, party, route))).size > 1 {
        ties.increment(best[0].size)
      }
    }
  }

  expect ties[2] >= 100 and ties[3] >= 100
}

test "in 1,500 plans, a cancelled flight is as good as unlisted" {
  for seed in 0..500 {
    for drawn in [world(u32(seed)), rough_world(u32(seed)), tied_world(u32(seed))] {
      given = with_cancellations(drawn, u32(seed))
      flights = given.flights.filter(flight => not flight.cancelled)
      expect checked_plan(given) == plan(Request { ..given, flights })
    }
  }
}

test "3,000 plans around bookings keep the rules, and between them reach every outcome" {
  var seen = Set<Text>()
  for seed in 0..3_000 {
    given = booked_world(u32(seed))
    for proposal in checked_plan(given) {
      if proposal.legs.size > given.policy.max_flights { seen.add("over the limit") }
      missed = proposal.missed else continue
      seen.extend([missed.obstacle.name, proposal.reason.name])
      for leg in proposal.legs {
        if leg.held {
          seen.add(if leg.flight == missed.flight { "caught up" } else { "held" })
        }
      }
    }
  }

  // That's 4 obstacles and 5 reasons for a broken booking, and the 3 above.
  expect seen.size == 12 and not seen.has("no_connection_time")
}

test "of 2,000 requests, just those in which a booking lacks a connection time are refused" {
  var refused = 0
  for seed in 0..2_000 {
    given = carelessly_booked_world(u32(seed))
    party = given.parties.first_where(party => not untimed(given, party).is_empty()) else {
      expect plan(given).all(proposal => proposal.missed?.obstacle != :no_connection_time)
      continue
    }

    (from, to) = untimed(given, party)[0]
    answer = plan_json(json.encode(given)) catch e { e.message }
    expect answer
      == "the booking of party {party.id} has no connection time at {from.airport} "
        + "from terminal \"{from.terminal}\" to \"{to.terminal}\""
    refused += 1
  }

  expect 200 <= refused <= 1_800
}

test "in 3,000 worlds, a route that begins as booked is just as good until that flight leaves" {
  var rerouted = 0
  for seed in 0..3_000 {
    drawn = booked_world(u32(seed))
    for party in drawn.parties {
      var alone = Request { ..at_landing(drawn, party), parties: [party] }
      for edit flight in alone.flights { flight.cancelled = party.booked.last() == flight.id }

      alone = with_booked_times(alone)
      early = plan(alone)[0]
      first = early.legs.first() else continue
      if early.missed is none or party.booked[0] != first.flight { continue }

      late = checked_plan(Request { ..alone, now: first.departure.time })[0]
      expect late.legs.last()?.arrival.time == early.legs.last()?.arrival.time
      rerouted += 1
    }
  }

  expect rerouted >= 50
}

test "3,000 plans can be booked as they say, and then asking again moves nobody" {
  for seed in 0..3_000 {
    given = booked_world(u32(seed))
    expect_nobody_moves(given, plan(given), agreed: given.flights.map(_ => 0))
  }
}

test "the call in JSON gives the same plan" (seed: u32) {
  for given in [rough_world(seed), booked_world(seed)] {
    expect json.decode_strict<List<Proposal>>(plan_json(json.encode(given))) == plan(given)
  }
}
