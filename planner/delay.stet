// Decides how long each flight waits for the parties that are booked on it.

import ./booking { Bookings, obstacle_to_booked }
import ./request { Party, Request }
import ./timetable { Timetable, minutes_short }

// One party's booking would stand if the flight at this position waited this long.
data Ask { flight: Size, minutes: Size }

pub type Delays {
  asks: List<Ask>,
  // The most that's asked of each flight.
  pub readonly minutes: List<Size>,
}

pub fn Delays.new(request: Request, timetable: Timetable, bookings: Bookings) -> Delays {
  var asks = List<Ask>()
  for index, party in request.parties {
    if ask_of(timetable, party, bookings.by_party[index].flights) is some(ask) { asks.push(ask) }
  }

  Delays { minutes: longest(asks, request.flights.size), asks }
}

fn ask_of(timetable: Timetable, party: Party, booked: [Size]) -> Ask? {
  first = timetable.flights[try booked.first()]
  row = try timetable.connection_time(party.arrival, first.departure)
  minutes = minutes_short(party, row, first.departure.time - party.arrival.time)
  if minutes <= 0 or first.departure.time < timetable.now or not first.can_wait(minutes) {
    return none
  }

  // No less would do for the first connection, and more would only take time from the second.
  var landing = copy party.arrival
  for step, index in booked {
    flight = timetable.flights[index].delayed_by(if step == 0 { minutes } else { 0 })
    if obstacle_to_booked(timetable, party, landing, flight) is not none { return none }
    landing = flight.arrival
  }

  Ask { flight: booked[0], minutes }
}

fn longest(asks: [Ask], flights: Size) -> List<Size> {
  var minutes = List<Size>.filled(flights, 0)
  for ask in asks { minutes[ask.flight] = max(minutes[ask.flight], ask.minutes) }
  minutes
}

// Returns the request with each flight listed at its new times.
pub fn Delays.applied_to(self, request: Request) -> Request {
  flights = List.filled_by(request.flights.size, index => {
    request.flights[index].delayed_by(@minutes[index])
  })

  Request { ..request, flights }
}
