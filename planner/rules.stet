// The terms for stating the rules in NOTES.md as claims. They share no logic with the planner.

import ./care { Wait }
import ./request { Party, Policy }

pub spec fn in_micros(minutes: Int) -> Int { minutes * 60_000_000 }

pub spec fn all_may_enter(party: Party, airport: Str) -> Bool {
  every traveler in party.travelers {
    any allowed in traveler.may_enter_at { allowed == airport }
  }
}

// Whether the wait has the meals and the place to rest that the policy gives for its length.
pub spec fn is_cared_for(policy: Policy, party: Party, wait: Wait) -> Bool {
  minutes = (wait.until.micros() - wait.from.micros()) / in_micros(1)
  people = party.travelers.size
  meals_each = if minutes < policy.first_meal_minutes {
    0
  } else {
    1 + (minutes - policy.first_meal_minutes) / policy.meal_interval_minutes
  }

  wait.meals == meals_each * people and match wait.shelter {
    :not_needed => minutes < policy.rest_after_minutes
    :hotel(hotel) =>
      minutes >= policy.rest_after_minutes and hotel.rooms * policy.guests_per_room >= people
    :terminal(place) => minutes >= policy.rest_after_minutes and place.places == people
  }
}
