// What the transfer desk gets back for each party.

import json { Json }
import ./care { FreeTime, Wait, care_for }
import ./reasons { Explanation, PassedOver, Reason }
import ./request { ConnectionTime, Party, Policy, Stop }
import ./rules { can_connect, is_back_in_time, is_sheltered_between, moves_every_bag }
import ./search { Network }
import ./timetable { Timetable, time_for_people }

pub data Leg { flight: Text, departure: Stop, arrival: Stop }

// A party's checked bags, to be moved from the flight that they came on to the next.
pub data BagTransfer {
  bags: Size,
  to_flight: Text,
  from: Stop,
  to: Stop,
  // What's left after the connection time for bags, so that the desk can rush the tightest.
  spare_minutes: Int,
}

pub data Proposal {
  party: Text,
  // The seats to book on each leg, which is one for each traveler.
  seats: Size,
  // This is empty if the party is stranded.
  legs: List<Leg>,
  // The wait before each leg. A stranded party has one, which lasts as long as the policy says.
  waits: List<Wait>,
  // There's one before each leg, unless the party has no checked bags.
  bag_transfers: List<BagTransfer>,
  reason: Reason,
  // Routes that would have arrived sooner, earliest first.
  passed_over: List<PassedOver>,
}

pub Proposal is Json

pub fn propose(
  network: Network,
  policy: Policy,
  party: Party,
  route: [Size],
  why: Explanation,
) -> Proposal {
  timetable = network.timetable
  legs = route.map(index => {
    flight = timetable.flights[index]
    Leg { flight: flight.id, departure: flight.departure, arrival: flight.arrival }
  })

  waits = if legs.is_empty() {
    [stranded_wait(timetable, policy, party)]
  } else {
    List.filled_by(legs.size, step => {
      wait_between(
        timetable,
        policy,
        party,
        landing_before(party, legs, step),
        legs[step].departure,
      )
    })
  }

  Proposal {
    party: party.id,
    seats: party.travelers.size,
    legs,
    waits,
    bag_transfers: bag_transfers(timetable, party, legs),
    reason: why.reason,
    passed_over: why.passed_over,
  }
}

fn landing_before(party: Party, legs: [Leg], step: Size) -> read Stop {
  if step == 0 { party.arrival } else { legs[step - 1].arrival }
}

fn connection_on_route(
  timetable: Timetable,
  landing: Stop,
  departure: Stop,
) -> read ConnectionTime {
  timetable.connection_time(landing, departure) else panic("a route has a connection with no time")
}

fn wait_between(
  timetable: Timetable,
  policy: Policy,
  party: Party,
  landing: Stop,
  departure: Stop,
) -> Wait {
  spec times = timetable.connection_times
  claim is_back_in_time(times, policy, party, result, landing, departure)
  claim if can_connect(times, timetable.now, party, landing, departure) {
    is_sheltered_between(times, timetable.now, policy, party, result, landing, departure)
  }

  to_gate = time_for_people(party, connection_on_route(timetable, landing, departure))
  free = FreeTime { from: timetable.ready_at(landing), until: departure.time - to_gate }
  care_for(policy, party, landing, departure.time, free)
}

fn stranded_wait(timetable: Timetable, policy: Policy, party: Party) -> Wait {
  from = timetable.ready_at(party.arrival)
  until = from + policy.stranded_care_minutes * 1m
  care_for(policy, party, party.arrival, until, FreeTime { from, until })
}

fn bag_transfers(timetable: Timetable, party: Party, legs: [Leg]) -> List<BagTransfer> {
  spec times = timetable.connection_times
  claim if every step, leg in legs {
    can_connect(
      times,
      timetable.now,
      party,
      if step == 0 { party.arrival } else { legs[step - 1].arrival },
      leg.departure,
    )
  } {
    moves_every_bag(times, timetable.now, party, legs, result)
  }

  if party.checked_bags == 0 { return [] }

  List.filled_by(legs.size, step => {
    from = landing_before(party, legs, step)
    to = legs[step].departure
    minutes = (to.time - timetable.ready_at(from)) / 1m
    spare_minutes = minutes - connection_on_route(timetable, from, to).bag_minutes
    BagTransfer { bags: party.checked_bags, to_flight: legs[step].flight, from, to, spare_minutes }
  })
}
