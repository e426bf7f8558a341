// A slow, plain model of what a party asks for. It tries every minute, and lists the flights at
// their new times to see whether the booking stands.

import /planner/request { Party, Request }
import ./model { keeps }

pub fn relisted(take given: Request, delays: [Int]) -> Request {
  for index, minutes in delays {
    edit flight = given.flights[index]
    flight.arrival.time += minutes * 1m
    flight.departure.time += minutes * 1m
    flight.max_delay_minutes -= minutes
  }

  given
}

pub fn with_one(delays: [Int], index: Int, minutes: Int) -> List<Int> {
  List.filled_by(delays.size, at => if at == index { minutes } else { delays[at] })
}

pub fn keeps_with(given: Request, party: Party, delays: [Int]) -> Bool {
  var own = Request { ..given, parties: [], flights: [] }, own_delays = List<Int>()
  for index, flight in given.flights {
    if not party.booked.has(flight.id) { continue }
    own.flights.push(flight)
    own_delays.push(delays[index])
  }

  keeps(relisted(own, own_delays), party)
}

pub fn ask_of(given: Request, delays: [Int], party: Party, index: Int) -> Int? {
  flight = given.flights[index]
  if party.booked.find(flight.id) != 0 or flight.departure.time < given.now { return none }
  if keeps(given, party) { return none }

  for minutes in 0..=flight.max_delay_minutes {
    if keeps_with(given, party, with_one(delays, index, minutes)) { return minutes }
  }

  none
}
