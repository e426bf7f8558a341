// The terms for stating the rules in NOTES.md as claims. They share no logic with the planner.

import ./care { Wait }
import ./proposal { Leg, Proposal }
import ./request { ConnectionTime, Party, Policy, Request, Stop }

pub spec fn in_micros(minutes: Int) -> Int { minutes * 60_000_000 }

// Whether no party, flight or connection time is listed twice.
pub spec fn is_unambiguous(request: Request) -> Bool {
  request.parties.all_distinct(party => party.id)
    and request.flights.all_distinct(flight => flight.id)
    and has_no_way_twice(request.connection_times)
}

pub spec fn has_no_way_twice(times: [ConnectionTime]) -> Bool {
  times.all_distinct(row => (row.airport, row.from_terminal, row.to_terminal))
}

// Whether this is the connection time from one stop to the other.
pub spec fn is_row_for(row: ConnectionTime, landing: Stop, departure: Stop) -> Bool {
  row.airport == landing.airport
    and row.airport == departure.airport
    and row.from_terminal == landing.terminal
    and row.to_terminal == departure.terminal
}

pub spec fn all_may_enter(party: Party, airport: Str) -> Bool {
  every traveler in party.travelers {
    any allowed in traveler.may_enter_at { allowed == airport }
  }
}

// Whether the wait has the meals and the place to rest that the policy gives for its length.
pub spec fn is_cared_for(policy: Policy, party: Party, wait: Wait) -> Bool {
  minutes = (wait.until.micros() - wait.from.micros()) / in_micros(1)
  people = party.travelers.size
  meals_each = if minutes < policy.first_meal_minutes {
    0
  } else {
    1 + (minutes - policy.first_meal_minutes) / policy.meal_interval_minutes
  }

  wait.meals == meals_each * people and match wait.shelter {
    :not_needed => minutes < policy.rest_after_minutes
    :hotel(hotel) =>
      minutes >= policy.rest_after_minutes and hotel.rooms * policy.guests_per_room >= people
    :terminal(place) => minutes >= policy.rest_after_minutes and place.places == people
  }
}

// Whether the caller's connection times let the party and its bags get from one flight to the next.
pub spec fn can_connect(
  times: [ConnectionTime],
  now: Moment,
  party: Party,
  landing: Stop,
  departure: Stop,
) -> Bool {
  available = departure.time.micros() - max(landing.time.micros(), now.micros())
  any row in times {
    is_row_for(row, landing, departure)
      and available >= in_micros(row.people_minutes + party.extra_minutes)
      and (party.checked_bags == 0 or available >= in_micros(row.bag_minutes))
      and (not row.needs_entry or all_may_enter(party, landing.airport))
  }
}

// Whether the legs are flights of the request that take the party all the way, or there are none.
pub spec fn is_workable(request: Request, party: Party, legs: [Leg]) -> Bool {
  (legs.size == 0 or legs[legs.size - 1].arrival.airport == party.destination)
    and every step, leg in legs {
      landing = if step == 0 { party.arrival } else { legs[step - 1].arrival }
      can_connect(request.connection_times, request.now, party, landing, leg.departure)
        and any flight in request.flights {
          flight.id == leg.flight
            and flight.departure == leg.departure
            and flight.arrival == leg.arrival
        }
    }
}

// Whether there's a wait from each landing to the next departure, or one for a stranded party.
pub spec fn has_every_wait(party: Party, proposal: Proposal) -> Bool {
  legs = proposal.legs
  proposal.waits.size == max(legs.size, 1) and every step, wait in proposal.waits {
    landing = if step == 0 { party.arrival } else { legs[step - 1].arrival }
    wait.airport == landing.airport
      and wait.from == landing.time
      and (legs.size == 0 or wait.until == legs[step].departure.time)
  }
}

// The seats that a proposal asks for on the flight with this id.
pub spec fn seats_on(proposal: Proposal, flight: Str) -> Int {
  if any leg in proposal.legs { leg.flight == flight } { proposal.seats } else { 0 }
}

// Whether a party that leaves its hotel on time can get back to the airport and to its gate.
pub spec fn is_back_in_time(
  times: [ConnectionTime],
  policy: Policy,
  party: Party,
  wait: Wait,
  landing: Stop,
  departure: Stop,
) -> Bool {
  :hotel(hotel) = wait.shelter else return true
  any row in times {
    row.airport == departure.airport
      and row.from_terminal == landing.terminal
      and row.to_terminal == departure.terminal
      and departure.time.micros() - hotel.check_out.micros()
        >= in_micros(policy.hotel_trip_minutes + row.people_minutes + party.extra_minutes)
  }
}
