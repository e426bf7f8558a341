// What the transfer desk gets back for each party.

import json { Json }
import ./booking { Booking, Missed }
import ./care { FreeTime, Wait, care_for, meals_for }
import ./reasons { Explanation, PassedOver, Reason }
import ./request { Party, Stop }
import ./rules {
  can_connect, has_every_wait, is_time_listed, is_back_in_time, is_cared_for, is_stranded_wait,
  is_sheltered_between, moves_every_bag, settles_booking, time_inside_between, time_inside_during,
}
import ./search { Network }

pub data Leg {
  flight: Text,
  departure: Stop,
  arrival: Stop,
  // Whether it's in the party's booking, and needn't be booked again.
  held: Bool,
  // How much later these times are than the request listed them.
  delay_minutes: Size,
}

// A party's checked bags, to be moved from the flight that they came on to the next.
pub data BagTransfer {
  bags: Size,
  to_flight: Text,
  from: Stop,
  to: Stop,
  // What's left after the connection time for bags, so that the desk can rush the tightest.
  spare_minutes: Int,
}

pub data Proposal {
  party: Text,
  // The seats that it needs on each leg, which is one for each traveler who isn't on a lap.
  seats: Size,
  // The infants on laps, who have to be booked too.
  infants: Size,
  // This is empty if the party is stranded.
  legs: List<Leg>,
  // The wait before each leg. A stranded party has one, which lasts as long as the policy says.
  waits: List<Wait>,
  // There's one before each leg, unless the party has no checked bags.
  bag_transfers: List<BagTransfer>,
  reason: Reason,
  // Routes that would have arrived sooner, earliest first.
  passed_over: List<PassedOver>,
  // Only a broken booking has this.
  missed: Missed?,
  // The booked flights that aren't on the route, in booked order.
  release: List<Text>,
}

pub Proposal is Json

pub fn propose(
  network: Network,
  delays: [Size],
  party: Party,
  booking: Booking,
  route: [Size],
  why: Explanation,
) -> Proposal {
  spec policy = network.policy
  spec flights = network.timetable.flights
  spec times = network.timetable.connection_times
  spec now = if booking.stands() { party.arrival.time } else { network.timetable.now }
  proved require delays.size == flights.size and every index in route { index < flights.size }
  spec begins_as_booked = route.size > 0 and party.booked.first() == flights[route[0]].id
  spec start = if begins_as_booked { party.arrival.time } else { network.timetable.now }
  proved require every step, index in route {
    landing = if step == 0 { party.arrival } else { flights[route[step - 1]].arrival }
    not flights[index].cancelled
      and flights[index].departure.time >= network.timetable.now
      and can_connect(times, start, party, landing, flights[index].departure)
  }

  claim never panics except [meals_for]
  claim result.party == party.id and result.seats == party.seats()
  claim result.seats + result.infants == party.travelers.size
  claim result.reason == why.reason and result.passed_over == why.passed_over
  claim result.missed == booking.missed and settles_booking(party, result)
  claim result.legs.size == route.size and every step, leg in result.legs {
    flight = flights[route[step]]
    leg.flight == flight.id
      and leg.departure == flight.departure
      and leg.arrival == flight.arrival
      and leg.delay_minutes == delays[route[step]]
  }

  claim moves_every_bag(times, start, party, result.legs, result.bag_transfers)
  claim has_every_wait(party, result)
    and every wait in result.waits { is_cared_for(policy, party, wait) }

  claim every step, leg in result.legs {
    landing = if step == 0 { party.arrival } else { result.legs[step - 1].arrival }
    time_inside_during(result.waits[step])
      == time_inside_between(times, now, policy, party, landing, leg.departure)
  }

  claim if route.size == 0 { is_stranded_wait(now, policy, party, result.waits[0]) }
  claim every step, leg in result.legs {
    landing = if step == 0 { party.arrival } else { result.legs[step - 1].arrival }
    is_sheltered_between(times, now, policy, party, result.waits[step], landing, leg.departure)
      and is_back_in_time(times, policy, party, result.waits[step], landing, leg.departure)
  }

  legs = route.map(index => {
    flight = network.timetable.flights[index]
    held = party.booked.has(flight.id)
    Leg {
      flight: flight.id,
      departure: flight.departure,
      arrival: flight.arrival,
      held,
      delay_minutes: delays[index],
    }
  })

  waits = if route.is_empty() {
    [stranded_wait(network, party)]
  } else {
    List.filled_by(route.size, step => {
      landing = network.timetable.end_of(party, route[..step])
      wait_between(network, party, landing, legs[step].departure, keeps_booking: booking.stands())
    })
  }

  Proposal {
    party: party.id,
    seats: party.seats(),
    infants: party.travelers.count(traveler => traveler.on_lap),
    legs,
    waits,
    bag_transfers: bag_transfers(network, party, route),
    reason: why.reason,
    passed_over: why.passed_over,
    missed: booking.missed,
    release: party.booked.filter(id => not legs.any(leg => leg.flight == id)),
  }
}

fn wait_between(
  network: Network,
  party: Party,
  landing: Stop,
  departure: Stop,
  keeps_booking: Bool,
) -> Wait {
  spec times = network.timetable.connection_times
  spec now = if keeps_booking { landing.time } else { network.timetable.now }
  proved require is_time_listed(times, landing, departure)
  claim is_back_in_time(times, network.policy, party, result, landing, departure)
  claim is_sheltered_between(times, now, network.policy, party, result, landing, departure)
  claim time_inside_during(result)
    == time_inside_between(times, now, network.policy, party, landing, departure)

  free = network.timetable.free_time(party, landing, departure, keeps_booking)
  care_for(network.policy, party, landing, departure.time, free)
}

fn stranded_wait(network: Network, party: Party) -> Wait {
  from = network.timetable.ready_at(party.arrival)
  until = from + network.policy.stranded_care_minutes * 1m
  care_for(network.policy, party, party.arrival, until, FreeTime { from, until })
}

fn bag_transfers(network: Network, party: Party, route: [Size]) -> List<BagTransfer> {
  if party.checked_bags == 0 { return [] }

  timetable = network.timetable
  List.filled_by(route.size, step => {
    flight = timetable.flights[route[step]]
    from = timetable.end_of(party, route[..step])
    to = flight.departure
    minutes = (to.time - timetable.connection_start(party, from, flight)) / 1m
    spare_minutes = minutes - timetable.connection_on_route(from, to).bag_minutes
    BagTransfer { bags: party.checked_bags, to_flight: flight.id, from, to, spare_minutes }
  })
}
