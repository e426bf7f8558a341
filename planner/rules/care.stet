// The meals and the rest that a wait earns, and the time that's spent inside the terminal.

part of rules

// Whether there's a wait from each landing to the next departure, or one for a stranded party.
pub spec fn has_every_wait(party: Party, proposal: Proposal) -> Bool {
  legs = proposal.legs
  proposal.waits.size == max(legs.size, 1) and every step, wait in proposal.waits {
    landing = if step == 0 { party.arrival } else { legs[step - 1].arrival }
    wait.airport == landing.airport
      and wait.from == landing.time
      and (legs.size == 0 or wait.until == legs[step].departure.time)
  }
}

// Whether the wait has the meals and the place to rest that the policy gives for its length.
pub spec fn is_cared_for(policy: Policy, party: Party, wait: Wait) -> Bool {
  minutes = (wait.until.micros() - wait.from.micros()) / in_micros(1)
  people = seats_for(party)
  meals_each = if minutes < policy.first_meal_minutes {
    0
  } else {
    1 + (minutes - policy.first_meal_minutes) / policy.meal_interval_minutes
  }

  wait.meals == meals_each * people and match wait.shelter {
    :not_needed => minutes < policy.rest_after_minutes
    :hotel(hotel) => minutes >= policy.rest_after_minutes
      and (hotel.rooms - 1) * policy.guests_per_room < people
      and hotel.rooms * policy.guests_per_room >= people
    :terminal(place) => minutes >= policy.rest_after_minutes and place.places == people
  }
}

// The party isn't free to go to a hotel before this.
pub spec fn now_for(request: Request, party: Party) -> Moment {
  if booking_stands(request, party) { party.arrival.time } else { request.now }
}

// Whether a party that needs rest gets a hotel just if it may enter and a stay is worth the trip.
// It's free to be away from `from` to `until`, which are in microseconds.
pub spec fn is_sheltered(policy: Policy, party: Party, wait: Wait, from: Int, until: Int) -> Bool {
  check_in = from + in_micros(policy.hotel_trip_minutes)
  check_out = until - in_micros(policy.hotel_trip_minutes)
  may_enter = all_may_enter(party, wait.airport)
  is_due_a_hotel = may_enter and check_out - check_in >= in_micros(policy.shortest_stay_minutes)

  match wait.shelter {
    :not_needed => true
    :hotel(hotel) => is_due_a_hotel
      and hotel.check_in.micros() == check_in
      and hotel.check_out.micros() == check_out
    :terminal(place) => not is_due_a_hotel and (place.why_no_hotel is :too_little_time) == may_enter
  }
}

// Whether the shelter is right for the time until the party has to set off for its gate.
pub spec fn is_sheltered_between(
  times: [ConnectionTime],
  now: Moment,
  policy: Policy,
  party: Party,
  wait: Wait,
  landing: Stop,
  departure: Stop,
) -> Bool {
  any row in times {
    set_off = departure.time.micros() - in_micros(row.people_minutes + party.extra_minutes)
    is_row_for(row, landing, departure)
      and is_sheltered(policy, party, wait, start_of(landing, now), set_off)
  }
}

// Whether a stranded party's wait is as long as the policy says, with the right shelter for that.
pub spec fn is_stranded_wait(now: Moment, policy: Policy, party: Party, wait: Wait) -> Bool {
  from = start_of(party.arrival, now)
  until = min(from + in_micros(policy.stranded_care_minutes), last_micros)
  wait.until.micros() == until and is_sheltered(policy, party, wait, from, until)
}

// Whether a party that leaves its hotel on time can get back to the airport and to its gate.
pub spec fn is_back_in_time(
  times: [ConnectionTime],
  policy: Policy,
  party: Party,
  wait: Wait,
  landing: Stop,
  departure: Stop,
) -> Bool {
  :hotel(hotel) = wait.shelter else return true
  any row in times {
    is_row_for(row, landing, departure)
      and departure.time.micros() - hotel.check_out.micros()
        >= in_micros(policy.hotel_trip_minutes + row.people_minutes + party.extra_minutes)
  }
}

// The length of a wait in microseconds, if it's spent in places inside the terminal.
pub spec fn time_inside_during(wait: Wait) -> Int {
  if wait.shelter is :terminal(_) { wait.until.micros() - wait.from.micros() } else { 0 }
}

// The same for the wait that the party would have between these stops.
pub spec fn time_inside_between(
  times: [ConnectionTime],
  now: Moment,
  policy: Policy,
  party: Party,
  landing: Stop,
  departure: Stop,
) -> Int {
  length = departure.time.micros() - landing.time.micros()
  gets_a_hotel = all_may_enter(party, landing.airport) and any row in times {
    set_off = departure.time.micros() - in_micros(row.people_minutes + party.extra_minutes)
    is_row_for(row, landing, departure)
      and set_off - start_of(landing, now)
        >= in_micros(2 * policy.hotel_trip_minutes + policy.shortest_stay_minutes)
  }

  if length >= in_micros(policy.rest_after_minutes) and not gets_a_hotel { length } else { 0 }
}

// The total of those, if the party took the flights at these positions after this landing.
pub spec fn time_inside_on(
  flights: [Flight],
  times: [ConnectionTime],
  now: Moment,
  policy: Policy,
  party: Party,
  landing: Stop,
  route: [Size],
) -> Int {
  claim result >= 0

  if route.size == 0 or route[0] >= flights.size { return 0 }
  flight = flights[route[0]]
  time_inside_between(times, now, policy, party, landing, flight.departure)
    + time_inside_on(flights, times, now, policy, party, flight.arrival, route[1..])
}
