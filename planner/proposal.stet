// What the transfer desk gets back for each party.

import json { Json }
import ./booking { Booking, Missed }
import ./care { FreeTime, Wait, care_for, meals_for }
import ./reasons { Explanation, PassedOver, Reason }
import ./request { Party, Stop }
import ./rules {
  can_connect, counted_from, has_every_wait, is_time_listed, is_back_in_time, is_cared_for,
  is_stranded_wait, is_sheltered_between, legs_counted_from, moves_every_bag, settles_booking,
  start_of, time_inside_between, time_inside_during,
}
import ./search { Network }
import ./timetable { Timetable }

pub data Leg {
  flight: Text,
  departure: Stop,
  arrival: Stop,
  // Whether it's in the party's booking, and needn't be booked again.
  held: Bool,
  // How much later these times are than the request listed them.
  delay_minutes: Size,
}

// A party's checked bags, to be moved from the flight that they came on to the next.
pub data BagTransfer {
  bags: Size,
  to_flight: Text,
  from: Stop,
  to: Stop,
  // What's left after the connection time for bags, so that the desk can rush the tightest.
  spare_minutes: Int,
}

pub data Proposal {
  party: Text,
  // The seats that it needs on each leg, which is one for each traveler who isn't on a lap.
  seats: Size,
  // The infants on laps, who have to be booked too.
  infants: Size,
  // This is empty if the party is stranded.
  legs: List<Leg>,
  // The wait before each leg. A stranded party has one, which lasts as long as the policy says.
  waits: List<Wait>,
  // There's one before each leg, unless the party has no checked bags.
  bag_transfers: List<BagTransfer>,
  reason: Reason,
  // Routes that would have arrived sooner, earliest first.
  passed_over: List<PassedOver>,
  // Only a broken booking has this.
  missed: Missed?,
  // The booked flights that aren't on the route, in booked order.
  release: List<Text>,
}

pub Proposal is Json

pub fn propose(
  network: Network,
  delays: [Size],
  party: Party,
  booking: Booking,
  route: [Size],
  why: Explanation,
) -> Proposal {
  spec request = network.timetable.request
  spec policy = network.policy
  spec flights = network.timetable.flights
  spec times = network.timetable.connection_times
  spec now = if booking.stands() { party.arrival.time } else { network.timetable.now }
  proved require delays.size == flights.size and every index in route { index < flights.size }
  proved require every step, index in route {
    start = counted_from(request, party, flights[route[0]].id)
    landing = if step == 0 { party.arrival } else { flights[route[step - 1]].arrival }
    not flights[index].cancelled
      and flights[index].departure.time >= network.timetable.now
      and can_connect(times, start, party, landing, flights[index].departure)
  }

  claim never panics except [meals_for]
  claim result.party == party.id and result.seats == party.seats()
  claim result.seats + result.infants == party.travelers.size
  claim result.reason == why.reason and result.passed_over == why.passed_over
  claim result.missed == booking.missed and settles_booking(party, result)
  claim result.legs.size == route.size and every step, leg in result.legs {
    flight = flights[route[step]]
    leg.flight == flight.id
      and leg.departure == flight.departure
      and leg.arrival == flight.arrival
      and leg.delay_minutes == delays[route[step]]
  }

  claim moves_every_bag(
    times,
    legs_counted_from(request, party, result.legs),
    party,
    result.legs,
    result.bag_transfers,
  )
  claim has_every_wait(party, result)
    and every wait in result.waits { is_cared_for(policy, party, wait) }

  claim every step, leg in result.legs {
    landing = if step == 0 { party.arrival } else { result.legs[step - 1].arrival }
    time_inside_during(result.waits[step])
      == time_inside_between(times, now, policy, party, landing, leg.departure)
  }

  claim if route.size == 0 {
    is_stranded_wait(network.timetable.now, policy, party, result.waits[0])
  }

  claim every step, leg in result.legs {
    landing = if step == 0 { party.arrival } else { result.legs[step - 1].arrival }
    is_sheltered_between(times, now, policy, party, result.waits[step], landing, leg.departure)
      and is_back_in_time(times, policy, party, result.waits[step], landing, leg.departure)
  }

  legs = route.map(index => {
    flight = network.timetable.flights[index]
    held = party.booked.has(flight.id)
    Leg {
      flight: flight.id,
      departure: flight.departure,
      arrival: flight.arrival,
      held,
      delay_minutes: delays[index],
    }
  })

  prove every step in 0..legs.size { party.arrival.time < legs[step].arrival.time }
  waits = if legs.is_empty() {
    [stranded_wait(network, party)]
  } else {
    List.filled_by(legs.size, step => {
      landing = landing_before(party, legs, step)
      wait_between(network, party, landing, legs[step].departure, keeps_booking: booking.stands())
    })
  }

  Proposal {
    party: party.id,
    seats: party.seats(),
    infants: party.travelers.count(traveler => traveler.on_lap),
    legs,
    waits,
    bag_transfers: bag_transfers(network.timetable, party, route, legs),
    reason: why.reason,
    passed_over: why.passed_over,
    missed: booking.missed,
    release: party.booked.filter(id => not legs.any(leg => leg.flight == id)),
  }
}

fn landing_before(party: Party, legs: [Leg], step: Size) -> read Stop {
  if step == 0 { party.arrival } else { legs[step - 1].arrival }
}

fn wait_between(
  network: Network,
  party: Party,
  landing: Stop,
  departure: Stop,
  keeps_booking: Bool,
) -> Wait {
  spec times = network.timetable.connection_times
  spec now = if keeps_booking { party.arrival.time } else { network.timetable.now }
  proved require is_time_listed(times, landing, departure) and party.arrival.time <= landing.time
  claim is_back_in_time(times, network.policy, party, result, landing, departure)
  claim is_sheltered_between(times, now, network.policy, party, result, landing, departure)
  claim time_inside_during(result)
    == time_inside_between(times, now, network.policy, party, landing, departure)

  free = network.timetable.free_time(party, landing, departure, keeps_booking)
  care_for(network.policy, party, landing, departure.time, free)
}

fn stranded_wait(network: Network, party: Party) -> Wait {
  from = network.timetable.ready_at(party.arrival)
  until = from + network.policy.stranded_care_minutes * 1m
  care_for(network.policy, party, party.arrival, until, FreeTime { from, until })
}

fn bag_transfers(
  timetable: Timetable,
  party: Party,
  route: [Size],
  legs: [Leg],
) -> List<BagTransfer> {
  spec times = timetable.connection_times
  spec start = legs_counted_from(timetable.request, party, legs)
  proved require route.size == legs.size and every step, leg in legs {
    landing = if step == 0 { party.arrival } else { legs[step - 1].arrival }
    timetable.flights.get(route[step]) is some(flight)
      and flight.id == leg.flight
      and flight.departure == leg.departure
      and flight.arrival == leg.arrival
      and not flight.cancelled
      and leg.departure.time >= timetable.now
      and can_connect(times, start, party, landing, leg.departure)
  }

  claim moves_every_bag(times, start, party, legs, result)
  claim never panics

  if party.checked_bags == 0 { return [] }

  prove every step in 0..legs.size {
    landing = if step == 0 { party.arrival } else { legs[step - 1].arrival }
    timetable.connection_start(party, landing, timetable.flights[route[step]]).micros()
      == start_of(landing, start)
  }

  List.filled_by(legs.size, step => {
    from = landing_before(party, legs, step)
    to = legs[step].departure
    sets_off = timetable.connection_start(party, from, timetable.flights[route[step]])
    spare_minutes = (to.time - sets_off) / 1m - timetable.connection_on_route(from, to).bag_minutes
    BagTransfer { bags: party.checked_bags, to_flight: legs[step].flight, from, to, spare_minutes }
  })
}
