// Of the routes that tie on arrival and on flights, finds the one with the least time inside.
//
// The search for the earliest route can't do this, since it only keeps the first landing at each
// terminal, and a later one may be kinder. This one goes back from the destination, where only a
// flight or two land at the right time.

part proofs/comfort

import ./care { earns_rest }
import ./request { Party, SeatCount, Stop }
import ./rules { time_inside_between, time_inside_on }
import ./search { Limits, Network, Route }

// The time inside in microseconds, if the party took these flights after this landing.
pub spec fn inside_after(network: Network, party: Party, landing: Stop, route: [Size]) -> Int {
  timetable = network.timetable
  time_inside_on(
    timetable.flights, timetable.connection_times, timetable.now, network.policy, party, landing,
    route,
  )
}

// Whether the route is as quick as its rival, and has no more time inside if they tie.
pub spec fn is_as_good(network: Network, party: Party, route: [Size], rival: [Size]) -> Bool {
  network.is_as_quick(party, route, rival)
    and if network.is_as_quick(party, rival, route) {
      inside_after(network, party, party.arrival, route)
        <= inside_after(network, party, party.arrival, rival)
    }
}

// Returns the route that arrives first, then has the fewest flights, and then the least time
// inside.
pub fn best_route(network: Network, party: Party, seats_left: [SeatCount]) -> Route? {
  spec limits = Limits.connections_and_seats(seats_left)
  proved require seats_left.size == network.timetable.flights.size
  claim if result is some(route) {
    network.reaches(party, route) and network.allows(party, route, limits)
  }

  claim every rival: Route {
    if network.reaches(party, rival) and network.allows(party, rival, limits) {
      result is some(route) and is_as_good(network, party, route, rival)
    }
  }

  claim never panics

  earliest = try network.earliest(party, :connections_and_seats(seats_left))
  inside = time_inside(network, party, earliest)
  if inside == 0s { return earliest }

  arrives = network.timetable.end_of(party, earliest).time
  search = Search { network, party, seats_left, arrives, to_beat: inside }
  prove every route: Route {
    search.leads_on(party.arrival, route)
      == (network.allows(party, route, limits)
        and search.is_end(network.landing_after(party, route)))
  } by {
    whole_route(search, party.arrival, route)
  }

  search.kindest(earliest.size)?.route else earliest
}

fn time_inside(network: Network, party: Party, route: [Size]) -> Duration {
  spec whole = inside_after(network, party, party.arrival, route)
  proved require network.allows(party, route, :connections)
  claim result.micros() == whole
  claim never panics

  var total = 0s
  for step, index in route {
    spec landed = network.landing_after(party, route[..step])

    invariant total.micros() + inside_after(network, party, landed, route[step..]) == whole
    invariant 0 <= total.micros() <= landed.time.micros() - party.arrival.time.micros()

    total += time_inside_before(
      network,
      party,
      network.timetable.end_of(party, route[..step]),
      index,
    )
  }

  total
}

// Returns the time inside from a landing until a flight that the party can take after it.
fn time_inside_before(network: Network, party: Party, landing: Stop, index: Size) -> Duration {
  spec times = network.timetable.connection_times
  spec now = network.timetable.now
  proved require network.may_take(party, landing, index, :connections)
  spec leaves = network.timetable.flights[index].departure
  claim result.micros() == time_inside_between(times, now, network.policy, party, landing, leaves)

  departure = network.timetable.flights[index].departure
  free = network.timetable.free_time(party, landing, departure, keeps_booking: false)
  care.time_inside(network.policy, party, landing, departure.time, free)
}

// A search for a route that `arrives` at just that time, with less time inside than `to_beat`.
type Search {
  network: read Network,
  party: read Party,
  seats_left: [SeatCount],
  arrives: Moment,
  to_beat: Duration,
}

// The rest of a route after some landing, and the time inside from that landing on.
type Ending { route: Route, inside: Duration }

// A flight, and the kindest way to go on from where it lands.
type Onward { flight: Size, departure: Stop, ending: Ending }

// Returns the kindest such route with this many flights, if there is one.
fn Search.kindest(self, size: Size) -> Ending? {
  proved require @has_every_count() and size >= 1
  claim @is_kindest(result, @party.arrival, size)

  var onward = @last_flights()
  for taken in 1..size {
    // Every flight that's this many from the end of a kinder route is listed.
    invariant @has_all(onward, taken, taken == size)

    onward = @flights_before(onward, taken, is_first: taken + 1 == size)
  }

  @kindest_after(@party.arrival, onward, size)
}

fn Search.last_flights(self) -> List<Onward> {
  proved require @has_every_count()
  claim @has_all(result, 1, false)

  var last = List<Onward>()
  for index, flight in @network.timetable.flights {
    // Just the flights that end a route on time are listed.
    invariant every next in last { @is_sound(next, 1) }

    // None of them has been missed.
    invariant every done in 0..index { @covers(last, done, 1) }

    if flight.arrival.time == @arrives and flight.arrival.airport == @party.destination {
      ending = Ending { route: [], inside: 0s }
      last.push(Onward { flight: index, departure: flight.departure, ending })
    }
  }

  last
}

// Returns the flights that lead to one of `onward`. A route's first has to leave from where the
// party is.
fn Search.flights_before(self, onward: [Onward], size: Size, is_first: Bool) -> List<Onward> {
  proved require @has_every_count() and size >= 1 and @has_all(onward, size, false)
  claim @has_all(result, size + 1, is_first)

  by_airport = onward.group_by(next => copy next.departure.airport)
  seats = @party.seats()
  var before = List<Onward>()
  for index, flight in @network.timetable.flights {
    invariant every next in before { @is_sound(next, size + 1) }
    invariant every done in 0..index {
      not @is_useful(done, is_first) or @covers(before, done, size + 1)
    }

    if @seats_left[index] < seats { continue }
    if is_first and flight.departure.airport != @party.arrival.airport { continue }

    leaving = by_airport.get(flight.arrival.airport) else continue
    prove every next in leaving { onward.has(next) }
    prove every next in onward {
      next.departure.airport != flight.arrival.airport or leaving.has(next)
    }

    if @kindest_after(flight.arrival, leaving, size) is some(ending) {
      before.push(Onward { flight: index, departure: flight.departure, ending })
    }
  }

  before
}

// Returns the kindest way to go on from a landing by one of `onward`.
fn Search.kindest_after(self, landing: Stop, onward: [Onward], size: Size) -> Ending? {
  proved require @has_every_count() and size >= 1 and @has_all_from(onward, size, landing.airport)
  claim @is_kindest(result, landing, size)

  may_enter = @party.can_enter(landing.airport)
  var best: Ending? = none, least = @to_beat
  for at, next in onward {
    invariant if best is some(ending) {
      @is_ending(ending, landing, size) and ending.inside == least and least < @to_beat
    } else {
      least == @to_beat
    }

    invariant every done in onward[..at] { @is_no_kinder(done, landing, least) }

    // At a busy airport there are many pairs of flights, and the times alone rule out most of them.
    wait = next.departure.time - landing.time
    surely_inside = if not may_enter and earns_rest(@network.policy, wait) { wait } else { 0s }
    if wait <= 0s or surely_inside + next.ending.inside >= least { continue }

    if next.departure.airport != landing.airport { continue }
    if not @network.can_take(@party, landing, next.flight, :connections_and_seats(@seats_left)) {
      continue
    }

    inside = time_inside_before(@network, @party, landing, next.flight) + next.ending.inside
    if inside < least {
      best = Ending { route: [next.flight] + next.ending.route, inside }
      least = inside
    }
  }

  prove every rival: Route {
    if @is_rival(rival, landing, size) {
      least.micros() <= inside_after(@network, @party, landing, rival)
    }
  } by {
    none_is_kinder(self, onward, landing, size, least, rival)
  }

  best
}
