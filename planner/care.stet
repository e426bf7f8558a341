// Works out what the care policy gives a party for one wait at an airport.

import json { Json }
import ./request { Party, Policy, Stop }
import ./rules { is_cared_for, is_sheltered }

pub data Wait {
  airport: Text,
  from: Moment,
  until: Moment,
  // The number for the whole party.
  meals: Size,
  shelter: Shelter,
}

pub type Shelter = not_needed | hotel(Hotel) | terminal(TerminalPlace)

pub Shelter is Json { tag = :member("kind") }

// The hotel is outside the airport. Leaving it at `check_out` is in time for the next flight.
pub data Hotel { rooms: Size, check_in: Moment, check_out: Moment }

pub data TerminalPlace {
  places: Size,
  why_no_hotel: WhyNoHotel,
  // The travelers who aren't marked as able to enter.
  cannot_enter: List<Text>,
}

pub type WhyNoHotel = cannot_enter | too_little_time

// The part of a wait in which the party is free. It begins once they have landed and have a plan,
// and ends when they have to set off for their gate.
pub data FreeTime { from: Moment, until: Moment }

pub fn care_for(
  policy: Policy,
  party: Party,
  landing: Stop,
  until: Moment,
  free: FreeTime,
) -> Wait {
  claim result.airport == landing.airport and result.from == landing.time and result.until == until
  claim is_cared_for(policy, party, result)
  claim is_sheltered(policy, party, result, free.from.micros(), free.until.micros())

  Wait {
    airport: landing.airport,
    from: landing.time,
    until,
    meals: meals_for(policy, party, (until - landing.time) / 1m),
    shelter: if earns_rest(policy, until - landing.time) {
      place_to_rest(policy, party, landing.airport, free)
    } else {
      :not_needed
    },
  }
}

// Returns the length of the wait if the party would get places in the terminal, or else zero.
pub fn time_inside(
  policy: Policy,
  party: Party,
  landing: Stop,
  until: Moment,
  free: FreeTime,
) -> Duration {
  length = until - landing.time
  is_inside =
    earns_rest(policy, length) and why_no_hotel(policy, party, landing.airport, free) is not none
  if is_inside { length } else { 0s }
}

pub fn meals_for(policy: Policy, party: Party, minutes: Int) -> Size {
  if minutes < policy.first_meal_minutes { return 0 }
  meals_each = 1 + (minutes - policy.first_meal_minutes) / policy.meal_interval_minutes
  meals_each * party.seats()
}

pub fn earns_rest(policy: Policy, wait: Duration) -> Bool { wait >= policy.rest_after_minutes * 1m }

// If one traveler has to stay inside, the whole party does.
fn why_no_hotel(policy: Policy, party: Party, airport: Str, free: FreeTime) -> WhyNoHotel? {
  if not party.can_enter(airport) { return :cannot_enter }

  stay_minutes = (free.until - free.from) / 1m - 2 * policy.hotel_trip_minutes
  if stay_minutes < policy.shortest_stay_minutes { :too_little_time } else { none }
}

fn place_to_rest(policy: Policy, party: Party, airport: Str, free: FreeTime) -> Shelter {
  places = party.seats()
  if why_no_hotel(policy, party, airport, free) is some(why) {
    barred = party.travelers.filter(traveler => not traveler.can_enter(airport))
    cannot_enter = barred.map(traveler => Text(traveler.name))
    return :terminal(TerminalPlace { places, why_no_hotel: why, cannot_enter })
  }

  trip = policy.hotel_trip_minutes * 1m
  :hotel(Hotel {
    rooms: places.ceil_div(policy.guests_per_room),
    check_in: free.from + trip,
    check_out: free.until - trip,
  })
}
