// Decides how long each flight waits for the parties that are booked on it.

import ./booking { Bookings, obstacle_to_booked }
import ./request { Party, Request }
import ./timetable { Timetable, minutes_short }

// One party's booking would stand if the flight at this position waited this long.
pub data Ask { flight: Size, minutes: Size }

pub type Delays {
  // Those that haven't been turned down.
  pub readonly asks: List<Ask>,
  // The most that they ask of each flight.
  pub readonly minutes: List<Size>,
}

pub fn Delays.new(request: Request, timetable: Timetable, bookings: Bookings) -> Delays {
  var asks = List<Ask>()
  for index, party in request.parties {
    if ask_of(timetable, party, bookings.by_party[index].flights) is some(ask) { asks.push(ask) }
  }

  Delays { minutes: longest(asks, request.flights.size), asks }
}

fn ask_of(timetable: Timetable, party: Party, booked: [Size]) -> Ask? {
  first = timetable.flights[try booked.first()]
  row = try timetable.connection_time(party.arrival, first.departure)
  minutes = minutes_short(party, row, first.departure.time - party.arrival.time)
  if minutes <= 0 or first.departure.time < timetable.now or not first.can_wait(minutes) {
    return none
  }

  // No less would do for the first connection, and more would only take time from the second.
  var landing = copy party.arrival
  for step, index in booked {
    flight = timetable.flights[index].delayed_by(if step == 0 { minutes } else { 0 })
    if obstacle_to_booked(timetable, party, landing, flight) is not none { return none }
    landing = flight.arrival
  }

  Ask { flight: booked[0], minutes }
}

fn longest(asks: [Ask], flights: Size) -> List<Size> {
  var minutes = List<Size>.filled(flights, 0)
  for ask in asks { minutes[ask.flight] = max(minutes[ask.flight], ask.minutes) }
  minutes
}

// Shortens the delays until they break no booking that stands. A flight that then waits less can
// break the connection from the one before it, so this can take several rounds.
pub fn Delays.protect(edit self, timetable: Timetable, parties: [Party], bookings: Bookings) {
  loop {
    var is_too_late = List.filled(@minutes.size, false)
    for index, booking in bookings.by_party {
      if not booking.stands() { continue }
      if @first_too_late(timetable, parties[index], booking.flights) is some(flight) {
        is_too_late[flight] = true
      }
    }

    if not @shorten(is_too_late) { return }
  }
}

// Returns the first booked flight that now lands too late for the party's next.
fn Delays.first_too_late(self, timetable: Timetable, party: Party, booked: [Size]) -> Size? {
  for step in 1..booked.size {
    (from, to) = (booked[step - 1], booked[step])
    if @minutes[from] == 0 { continue }

    landing = timetable.flights[from].arrival.later(@minutes[from])
    departure = timetable.flights[to].departure.later(@minutes[to])
    if timetable.obstacle_as_of(party.arrival.time, party, landing, departure) is not none {
      return from
    }
  }

  none
}

// Turns down the longest ask of each flight that waits too long. Returns whether there was any.
pub fn Delays.shorten(edit self, waits_too_long: [Bool]) -> Bool {
  asks = @asks.filter(ask => ask.minutes < @minutes[ask.flight] or not waits_too_long[ask.flight])
  if asks.size == @asks.size { return false }

  self = Delays { minutes: longest(asks, @minutes.size), asks }
  true
}

// Returns the request with each flight listed at its new times.
pub fn Delays.applied_to(self, request: Request) -> Request {
  flights = List.filled_by(request.flights.size, index => {
    request.flights[index].delayed_by(@minutes[index])
  })

  Request { ..request, flights }
}
