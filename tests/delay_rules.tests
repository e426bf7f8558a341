// Checks the delays in drawn worlds against the model. Each flight's is judged with the other
// flights at the times that the plan gives them.

import ../recovery { plan }
import ../planner/proposal { Proposal }
import ../planner/request { Request }
import ./support/checks { checked_plan, expect_nobody_moves }
import ./support/delay_model { ask_of, keeps_with, relisted, with_one }
import ./support/model { keeps }
import ./support/worlds { late_world, tight_world }

fn delays_in(given: Request, proposals: [Proposal]) -> List<Int> {
  legs = proposals.flat_map(proposal => proposal.legs)
  given.flights.map(
    flight => Int(legs.first_where(leg => leg.flight == flight.id)?.delay_minutes else 0)
  )
}

// Returns every way for operations to have agreed to some of the delays.
fn every_part_of(delays: [Int]) -> List<List<Int>> {
  var parts: List<List<Int>> = [[]]
  for minutes in delays {
    parts = parts.flat_map(agreed => Set.of([0, minutes]).map(next => agreed + [next]))
  }

  parts
}

// Plans the flights at their new times with no limits, which the other model checks.
fn plan_with(given: Request, delays: [Int]) -> List<Proposal> {
  var flown = relisted(given, delays)
  for edit flight in flown.flights { flight.max_delay_minutes = 0 }

  var proposals = checked_plan(flown)
  for edit proposal in proposals {
    for edit leg in proposal.legs {
      index = given.flights.find_where(flight => flight.id == leg.flight) else panic("unlisted")
      leg.delay_minutes = delays[index]
    }
  }

  proposals
}

// Returns the rules that had a say in the delays.
fn check_delays(given: Request) -> Set<Text> {
  proposals = plan(given)
  delays = delays_in(given, proposals)
  expect proposals == plan_with(given, delays)
  for agreed in every_part_of(delays) { expect_nobody_moves(given, proposals, agreed) }

  standing = given.parties.filter(party => keeps(given, party))
  as_listed = delays.map(_ => 0)
  var rules = Set<Text>()
  for index, minutes in delays {
    asks = given.parties.filter_map(party => ask_of(given, delays, party, index))
    harmless = asks.filter(asked => {
      standing.all(party => keeps_with(given, party, with_one(delays, index, asked)))
    })

    expect minutes == (harmless.max() else 0)

    most = asks.max() else 0
    by_itself =
      given.parties.filter_map(party => ask_of(given, as_listed, party, index)).max() else 0
    if most > 0 {
      rules.add(if minutes == most { "the most that's asked" } else { "a booking stands" })
    }

    if most > by_itself { rules.add("a later delay allows an ask") }
    if most < by_itself { rules.add("a later delay ends an ask") }
  }

  if rules.is_empty() { rules.add("nobody asks") }
  rules
}

test "any plan has the right delays, and booking it moves nobody, whichever are agreed" (
  seed: u32,
) {
  _ = check_delays(late_world(seed))
  _ = check_delays(tight_world(seed))
}

test "3,000 plans have the model's delays, and each rule for delays often has a say" {
  set_time_limit(120s)

  var seen = Map<Text, Int>()
  for seed in 0..1_500 {
    for given in [late_world(u32(seed)), tight_world(u32(seed))] {
      for rule in check_delays(given) { seen.increment(rule) }
    }
  }

  expect seen.size == 5 and seen.values().all(times => times >= 30)
}
