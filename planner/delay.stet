// Decides how long each flight waits for the parties that are booked on it.

part proofs/delay

import ./booking { Bookings, is_as_booked, is_timetable_of, obstacle_to_booked }
import ./request { Flight, Party, Request }
import ./rules {
  after_delay, are_asked, are_most_asked, asks_for, booked_delay, booked_flight, booked_landing,
  booking_stands, break_no_booking, has_good_booking, later_by, makes_booked, may_wait, position_of,
  stands_with, would_make, would_stand,
}
import ./timetable { Timetable, minutes_short }

// One party's booking would stand if the flight at this position waited this long.
pub data Ask { flight: Size, minutes: Size } where minutes > 0

pub type Delays {
  // Those that haven't been turned down.
  pub readonly asks: List<Ask>,
  // The most that they ask of each flight.
  pub readonly minutes: List<Size>,
}
  claim is_longest(@asks, @minutes)

pub fn Delays.new(request: Request, timetable: Timetable, bookings: Bookings) -> Delays {
  proved require request.flights.all_distinct(flight => flight.id)
  proved require is_timetable_of(timetable, request) and bookings.are_for(request)
  claim result.are_for(request) and are_most_asked(request, result.minutes)
  claim never panics

  var asks = List<Ask>()
  for index, party in request.parties {
    invariant every done in request.parties[..index] {
      every at, flight in request.flights {
        every minutes: Size {
          if asks_for(request, done, flight, minutes) {
            any ask in asks { ask.flight == at and ask.minutes == minutes }
          }
        }
      }
    }

    if ask_of(request, timetable, party, bookings.by_party[index].flights) is some(ask) {
      asks.push(ask)
    }
  }

  Delays { minutes: longest(asks, request.flights.size), asks }
}

fn ask_of(request: Request, timetable: Timetable, party: Party, booked: [Size]) -> Ask? {
  proved require request.flights.all_distinct(flight => flight.id)
  proved require is_timetable_of(timetable, request)
  proved require booked.size == party.booked.size and is_as_booked(request, party, booked)
  claim if result is some(ask) {
    request.flights.get(ask.flight) is some(flight)
      and may_wait(flight, ask.minutes)
      and asks_for(request, party, flight, ask.minutes)
  }

  claim every at, flight in request.flights {
    every asked: Size {
      if asks_for(request, party, flight, asked) {
        result is some(ask) and ask.flight == at and ask.minutes == asked
      }
    }
  }

  claim never panics

  first = timetable.flights[try booked.first()]
  row = try timetable.connection_time(party.arrival, first.departure)
  minutes = minutes_short(party, row, first.departure.time - party.arrival.time)
  prove every step in 0..booked.size {
    makes_booked(request, party, step) == would_make(request, party, step, 0, 0)
  }

  prove booking_stands(request, party) == would_stand(request, party, 0)
  prove every enough: Size {
    if would_stand(request, party, enough) and first.departure.time >= request.now {
      enough >= minutes and would_stand(request, party, max(minutes, 0))
    }
  }

  prove every asked: Size {
    if asks_for(request, party, first, asked) { asked == minutes and minutes > 0 }
  }

  if minutes <= 0 or first.departure.time < timetable.now or not first.can_wait(minutes) {
    return none
  }

  // No less would do for the first connection, and more would only take time from the second.
  var landing = copy party.arrival
  for step, index in booked {
    invariant landing
      == later_by(booked_landing(request, party, step), if step == 1 { minutes } else { 0 })
    invariant every done in 0..step { makes_after(request, party, minutes, done) }

    flight = timetable.flights[index].delayed_by(if step == 0 { minutes } else { 0 })
    makes_it = obstacle_to_booked(timetable, party, landing, flight) is none
    prove makes_it == makes_after(request, party, minutes, step)
    if not makes_it { return none }
    landing = flight.arrival
  }

  Ask { flight: booked[0], minutes }
}

fn longest(asks: [Ask], flights: Size) -> List<Size> {
  proved require every ask in asks { ask.flight < flights }
  claim result.size == flights and is_longest(asks, result)

  var minutes = List<Size>.filled(flights, 0)
  for ask in asks { minutes[ask.flight] = max(minutes[ask.flight], ask.minutes) }
  minutes
}

// Shortens the delays until they break no booking that stands. A flight that then waits less can
// break the connection from the one before it, so this can take several rounds.
pub fn Delays.protect(edit self, request: Request, timetable: Timetable, bookings: Bookings) {
  proved require request.flights.all_distinct(flight => flight.id)
  proved require is_timetable_of(timetable, request)
    and bookings.are_for(request)
    and @are_for(request)
  claim @are_for(request) and break_no_booking(request, @minutes)
  claim if break_no_booking(request, old @minutes) { @minutes == old @minutes }
  claim @asks.size <= (old @asks).size
  claim never panics

  loop {
    decreases @asks.size
    invariant @are_for(request) and @asks.size <= (old @asks).size
    invariant if break_no_booking(request, old @minutes) { @minutes == old @minutes }

    var is_too_late = List.filled(@minutes.size, false)
    for index, booking in bookings.by_party {
      invariant every at, late in is_too_late {
        if late { @minutes[at] > 0 }
      }

      invariant is_too_late.has(true) == any done in request.parties[..index] {
        booking_stands(request, done) and not stands_with(request, done, @minutes)
      }

      party = request.parties[index]
      prove booking.is_for(request, party)
      if not booking.stands() { continue }
      if @first_too_late(request, timetable, party, booking.flights) is some(flight) {
        is_too_late[flight] = true
      }
    }

    if not @shorten(is_too_late) { return }
  }
}

// Returns the first booked flight that now lands too late for the party's next.
fn Delays.first_too_late(
  self,
  request: Request,
  timetable: Timetable,
  party: Party,
  booked: [Size],
) -> Size? {
  proved require request.flights.all_distinct(flight => flight.id)
  proved require is_timetable_of(timetable, request) and @minutes.size == request.flights.size
  proved require booked.size == party.booked.size and is_as_booked(request, party, booked)
  proved require booking_stands(request, party)
  claim (result is none) == stands_with(request, party, @minutes)
  claim if result is some(flight) { flight < @minutes.size and @minutes[flight] > 0 }
  claim never panics

  prove every step, index in booked { would_make(request, party, step, 0, @minutes[index]) } by {
    prove makes_booked(request, party, step)
  }

  for step in 1..booked.size {
    invariant every done in 1..step {
      would_make(request, party, done, @minutes[booked[done - 1]], @minutes[booked[done]])
    }

    (from, to) = (booked[step - 1], booked[step])
    if @minutes[from] == 0 { continue }

    landing = timetable.flights[from].arrival.later(@minutes[from])
    departure = timetable.flights[to].departure.later(@minutes[to])
    if timetable.obstacle_as_of(party.arrival.time, party, landing, departure) is not none {
      return from
    }
  }

  none
}

// Turns down the longest ask of each flight that waits too long. Returns whether there was any.
pub fn Delays.shorten(edit self, waits_too_long: [Bool]) -> Bool {
  proved require waits_too_long.size == @minutes.size
  claim result == any at, minutes in old @minutes { minutes > 0 and waits_too_long[at] }
  claim if result { @asks.size < (old @asks).size } else { identical(self, old self) }
  claim @minutes.size == (old @minutes).size and every ask in @asks { (old @asks).has(ask) }
  claim never panics

  asks = @asks.filter(ask => ask.minutes < @minutes[ask.flight] or not waits_too_long[ask.flight])
  if asks.size == @asks.size { return false }

  self = Delays { minutes: longest(asks, @minutes.size), asks }
  true
}

// Returns the request with each flight listed at its new times.
pub fn Delays.applied_to(self, request: Request) -> Request {
  proved require are_asked(request, @minutes)
  claim is_delayed(request, @minutes, result)
  claim never panics

  flights = List.filled_by(request.flights.size, index => {
    request.flights[index].delayed_by(@minutes[index])
  })

  Request { ..request, flights }
}
