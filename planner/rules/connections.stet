// When a connection starts, and whether a party and its bags can make it.

part of rules

// Whether this is the connection time from one stop to the other.
pub spec fn is_row_for(row: ConnectionTime, landing: Stop, departure: Stop) -> Bool {
  row.airport == landing.airport
    and row.airport == departure.airport
    and row.from_terminal == landing.terminal
    and row.to_terminal == departure.terminal
}

pub spec fn is_time_listed(times: [ConnectionTime], landing: Stop, departure: Stop) -> Bool {
  any row in times { is_row_for(row, landing, departure) }
}

// No connection starts before this, on a route that begins with the flight with this id.
pub spec fn counted_from(request: Request, party: Party, first: Str) -> Moment {
  is_as_booked =
    party.booked.size > 0 and party.booked[0] == first and makes_booked(request, party, 0)
  if is_as_booked { party.arrival.time } else { request.now }
}

pub spec fn legs_counted_from(request: Request, party: Party, legs: [Leg]) -> Moment {
  if legs.size > 0 { counted_from(request, party, legs[0].flight) } else { request.now }
}

// When a connection starts, in microseconds.
pub spec fn start_of(landing: Stop, now: Moment) -> Int { max(landing.time.micros(), now.micros()) }

// Whether the caller's connection times let the party and its bags get from one flight to the next.
pub spec fn can_connect(
  times: [ConnectionTime],
  now: Moment,
  party: Party,
  landing: Stop,
  departure: Stop,
) -> Bool {
  available = departure.time.micros() - start_of(landing, now)
  any row in times {
    is_row_for(row, landing, departure)
      and available >= in_micros(row.people_minutes + party.extra_minutes)
      and (party.checked_bags == 0 or available >= in_micros(row.bag_minutes))
      and (not row.needs_entry or all_may_enter(party, landing.airport))
  }
}

// Whether all of a party's checked bags are moved to each leg, from where they landed before it.
// The time to spare is the whole minutes that are left after the connection time for bags.
pub spec fn moves_every_bag(
  times: [ConnectionTime],
  now: Moment,
  party: Party,
  legs: [Leg],
  transfers: [BagTransfer],
) -> Bool {
  transfers.size == (if party.checked_bags == 0 { 0 } else { legs.size })
    and every step, transfer in transfers {
      landing = if step == 0 { party.arrival } else { legs[step - 1].arrival }
      available = legs[step].departure.time.micros() - start_of(landing, now)
      transfer.bags == party.checked_bags
        and transfer.to_flight == legs[step].flight
        and transfer.from == landing
        and transfer.to == legs[step].departure
        and transfer.spare_minutes >= 0
        and any row in times {
          used = in_micros(row.bag_minutes + transfer.spare_minutes)
          is_row_for(row, landing, legs[step].departure) and used <= available < used + in_micros(1)
        }
    }
}
