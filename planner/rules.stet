// The terms for stating the rules in NOTES.md as claims. They share no logic with the planner.
// Each subject has a part in rules/, and this file has the few terms that they all use.

part rules/requests
part rules/connections
part rules/bookings
part rules/seats
part rules/routes
part rules/care
part rules/delays

import ./booking { Missed }
import ./care { Wait }
import ./proposal { BagTransfer, Leg, Proposal }
import ./request { ConnectionTime, Flight, Party, Policy, Request, Stop }

pub spec fn in_micros(minutes: Int) -> Int { minutes * 60_000_000 }

// The latest time that a Moment can hold, some 18,000 years from now.
pub const last_micros = 1 << 59

// Each traveler needs a seat, except an infant on a lap.
pub spec fn seats_for(party: Party) -> Int {
  party.travelers.count(traveler => not traveler.on_lap)
}

// This includes any infants.
pub spec fn all_may_enter(party: Party, airport: Str) -> Bool {
  every traveler in party.travelers {
    any allowed in traveler.may_enter_at { allowed == airport }
  }
}
