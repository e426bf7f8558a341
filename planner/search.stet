// Finds the route that gets one party to its destination first.

part proofs/search

import ./request { Party, Policy, Request, SeatCount, Stop }
import ./rules { is_unambiguous, start_of }
import ./timetable { Timetable }

// The flights to take, by their positions in the timetable.
pub type Route = List<Size>

// What a search has to allow for.
pub type Limits =
  // Connections take no time, and flights are never full.
  | on_paper
  // The party has to make each connection.
  | connections
  // It also has to fit in the seats that are left on each flight.
  | connections_and_seats([SeatCount])

pub type Network {
  pub readonly timetable: Timetable,
  pub readonly policy: Policy,
  // The flights that leave each airport.
  departures: Map<Text, List<Size>>,
  // For each flight, a number for the terminal at which it lands.
  landing_terminals: List<Size>,
  terminal_count: Size,
}
  claim @landing_terminals.size == @timetable.flights.size
  claim every number in @landing_terminals { number < @terminal_count }
  claim every index, flight in @timetable.flights {
    every other_index, other in @timetable.flights {
      if @landing_terminals.get(index) == @landing_terminals.get(other_index) {
        flight.arrival.airport == other.arrival.airport
          and flight.arrival.terminal == other.arrival.terminal
      }
    }
  }
  claim every index, flight in @timetable.flights {
    @departures.get(flight.departure.airport) is some(onward) and onward.has(index)
  }
  claim every airport, onward in @departures {
    every index in onward {
      index < @timetable.flights.size and @timetable.flights[index].departure.airport == airport
    }
  }

pub fn Network.new(request: Request) -> Network {
  proved require is_unambiguous(request)
  claim result.is_for(request)

  var departures = Map<Text, List<Size>>(), landing_terminals = List<Size>()
  var numbers = Map<(Text, Text), Size>()
  for index, flight in request.flights {
    invariant landing_terminals.size == index
    invariant every at, entry in numbers.entry_list() { entry.value == at }
    invariant every done, seen in request.flights[..index] {
      numbers.get((seen.arrival.airport, seen.arrival.terminal)) == landing_terminals[done]
    }

    invariant every done, seen in request.flights[..index] {
      departures.get(seen.departure.airport) is some(onward) and onward.has(done)
    }

    invariant every airport, onward in departures {
      every done in onward {
        done < index and request.flights[done].departure.airport == airport
      }
    }

    departures.get_or_insert(flight.departure.airport, []).push(index)
    next = numbers.size
    number = numbers.get_or_insert((flight.arrival.airport, flight.arrival.terminal), next)
    landing_terminals.push(number)
  }

  Network {
    timetable: Timetable(request),
    policy: request.policy,
    departures,
    landing_terminals,
    terminal_count: numbers.size,
  }
}

pub spec fn Network.is_for(self, request: Request) -> Bool {
  @policy == request.policy
    and @timetable.request == request
    and @timetable.now == request.now
    and @timetable.flights == request.flights
    and @timetable.connection_times == request.connection_times
}

// This is `Timetable.end_of` for claims, with an answer for any route.
pub spec fn Network.landing_after(self, party: Party, route: [Size]) -> Stop {
  if route.size > 0 and route[route.size - 1] < @timetable.flights.size {
    @timetable.flights[route[route.size - 1]].arrival
  } else {
    party.arrival
  }
}

// Whether the route arrives before its rival, or with it and on no more flights.
pub spec fn Network.is_as_quick(self, party: Party, route: [Size], rival: [Size]) -> Bool {
  time = @landing_after(party, route).time
  rival_time = @landing_after(party, rival).time
  time < rival_time or (time == rival_time and route.size <= rival.size)
}

pub spec fn Network.has_count_for_each(self, limits: Limits) -> Bool {
  if limits is :connections_and_seats(seats_left) { seats_left.size == @timetable.flights.size }
}

// Whether the flight exists and isn't cancelled, and the party can take it after this landing.
pub spec fn Network.may_take(
  self,
  party: Party,
  landing: Stop,
  index: Int,
  limits: Limits,
) -> Bool {
  flight = @timetable.flights.get(index) else return false
  connects = @timetable.connects(party, landing, flight)
  not flight.cancelled and flight.departure.airport == landing.airport and match limits {
    :on_paper => flight.departure.time.micros() >= start_of(landing, @timetable.now)
    :connections => connects
    :connections_and_seats(seats_left) =>
      connects and seats_left.get(index) is some(left) and left >= party.seats()
  }
}

// Whether each flight of the route exists, and can be taken from the landing before it.
pub spec fn Network.allows(self, party: Party, route: [Size], limits: Limits) -> Bool {
  (every index in route { index < @timetable.flights.size }) and every step, index in route {
    landing = if step == 0 { party.arrival } else { @timetable.flights[route[step - 1]].arrival }
    @may_take(party, landing, index, limits)
  }
}

// Whether the route ends at the party's destination, within the policy's number of flights.
pub spec fn Network.reaches(self, party: Party, route: [Size]) -> Bool {
  0 < route.size <= @policy.max_flights
    and route[route.size - 1] < @timetable.flights.size
    and @timetable.flights[route[route.size - 1]].arrival.airport == party.destination
}

pub spec fn Network.is_workable(self, party: Party, route: [Size]) -> Bool {
  @reaches(party, route) and @allows(party, route, :connections)
}

// Whether each workable route that arrives before the given one has a flight with too few seats
// open to the party. A stranded party is given no route.
pub spec fn Network.has_no_sooner_room(
  self,
  party: Party,
  given: [Size],
  seats_open: [SeatCount],
) -> Bool {
  every route: Route {
    arrives_first =
      given.size == 0 or @landing_after(party, route).time < @landing_after(party, given).time
    if @is_workable(party, route) and arrives_first {
      any index in route {
        index < seats_open.size and seats_open[index] < party.seats()
      }
    }
  }
}

// Returns a route for each flight that's still to leave and goes straight to the destination.
pub fn Network.nonstops(self, party: Party) -> List<Route> {
  claim every route in result { route.size == 1 and @reaches(party, route) }
  claim every route in result { not @timetable.flights[route[0]].cancelled }

  onward = @departures.get(party.arrival.airport) else return []
  var routes = List<Route>()
  for index in onward {
    goes_there = @timetable.flights[index].arrival.airport == party.destination
    if goes_there and @can_take(party, party.arrival, index, :on_paper) { routes.push([index]) }
  }

  routes
}

fn Network.leaves_after(self, landing: Stop, index: Size) -> Bool {
  @timetable.flights[index].departure.time >= @timetable.ready_at(landing)
}

pub fn Network.can_take(self, party: Party, landing: Stop, index: Size, limits: Limits) -> Bool {
  proved require index < @timetable.flights.size and @has_count_for_each(limits)
  proved require @timetable.flights[index].departure.airport == landing.airport
  claim result == @may_take(party, landing, index, limits)

  if @timetable.flights[index].cancelled { return false }
  if limits is :on_paper { return @leaves_after(landing, index) }
  if limits is :connections_and_seats(seats_left) and seats_left[index] < party.seats() {
    return false
  }

  @timetable.obstacle_to(party, landing, @timetable.flights[index]) is none
}

// What a search has found so far.
type Progress {
  // The earliest landing at each terminal.
  first_landings: List<Moment?>,
  best: Route? = none,
  best_arrival: Moment? = none,
  // The routes that the next round will add a flight to, by the terminal at which they land.
  longer: Map<Size, Route> = Map(),
}

// Returns the route that arrives first, and of those, one with the fewest flights.
//
// Each round adds one flight to the routes from the round before. A route is only kept if nothing
// so far lands at its terminal as early, since whatever follows it could follow that one instead.
pub fn Network.earliest(self, party: Party, limits: Limits) -> Route? {
  proved require @has_count_for_each(limits)
  claim if result is some(route) { @reaches(party, route) and @allows(party, route, limits) }
  claim every rival: Route {
    if @reaches(party, rival) and @allows(party, rival, limits) {
      result is some(route) and @is_as_quick(party, route, rival)
    }
  }

  var progress = Progress { first_landings: List<Moment?>.filled(@terminal_count, none) }
  var routes: List<Route> = [[]], flights_left = @policy.max_flights

  while flights_left > 0 and not routes.is_empty() {
    // Shorter routes have all been weighed, and longer ones can be found by going on from `routes`.
    invariant progress.has_the_best(self, party, flights_left, limits)
    invariant if flights_left > 0 {
      progress.misses_nothing(self, party, routes, flights_left, limits)
    }

    flights_left -= 1
    routes = @next_round(edit progress, party, routes, flights_left, limits)
  }

  prove every rival: Route {
    if flights_left > 0 and @reaches(party, rival) and @allows(party, rival, limits) {
      progress.beats(self, rival[rival.size - 1])
    }
  } by {
    nothing_left(self, party, progress, rival, flights_left, limits)
  }

  progress.best
}

// Adds a flight to each of the routes, and returns those that are worth adding another to.
fn Network.next_round(
  self,
  edit progress: Progress,
  party: Party,
  routes: [Route],
  flights_left: Int,
  limits: Limits,
) -> List<Route> {
  proved require progress.is_valid(self, party, flights_left, limits)
  proved require 0 <= flights_left < @policy.max_flights and @has_count_for_each(limits)
  proved require progress.has_the_best(self, party, flights_left + 1, limits)
  proved require progress.misses_nothing(self, party, routes, flights_left + 1, limits)
  proved require every route in routes { @is_begun(party, route, flights_left + 1, limits) }
  claim progress.is_valid(self, party, flights_left, limits)
  claim progress.longer.is_empty()
  claim every route in result { @is_begun(party, route, flights_left, limits) }
  claim progress.has_the_best(self, party, flights_left, limits)
  claim if flights_left > 0 {
    progress.misses_nothing(self, party, result, flights_left, limits)
  }

  for route in routes { @extend(edit progress, party, route, flights_left, limits) }

  proof after_round(
    self,
    party,
    old progress,
    progress,
    routes,
    progress.longer.values(),
    flights_left,
    limits,
  )
  replace(edit progress.longer, Map()).values()
}

// Tries each flight that leaves from the end of the route.
fn Network.extend(
  self,
  edit progress: Progress,
  party: Party,
  route: Route,
  flights_left: Int,
  limits: Limits,
) {
  proved require progress.is_valid(self, party, flights_left, limits)
  proved require @has_count_for_each(limits)
  proved require flights_left >= 0 and @is_begun(party, route, flights_left + 1, limits)
  claim progress.is_valid(self, party, flights_left, limits)
  claim progress.improves_on(old progress, self, party)
  claim progress.has_tried(self, party, @landing_after(party, route), flights_left, limits)

  landing = @timetable.end_of(party, route)
  onward = @departures.get(landing.airport) else return
  for at, index in onward {
    invariant progress.is_valid(self, party, flights_left, limits)
    invariant progress.improves_on(old progress, self, party)
    invariant every done in onward[..at] {
      is_useful = flights_left > 0 or @timetable.flights[done].arrival.airport == party.destination
      if is_useful and @may_take(party, landing, done, limits) { progress.beats(self, done) }
    }

    arrival = @timetable.flights[index].arrival
    terminal = @landing_terminals[index]
    if not is_sooner(arrival.time, progress.best_arrival) { continue }
    if not is_sooner(arrival.time, progress.first_landings[terminal]) { continue }

    is_there = arrival.airport == party.destination
    if not (is_there or flights_left > 0) or not @can_take(party, landing, index, limits) {
      continue
    }

    prove @allows(party, route + [index], limits)
    progress.first_landings[terminal] = arrival.time
    if is_there {
      progress.best = route + [index]
      progress.best_arrival = arrival.time
    } else {
      progress.longer[terminal] = route + [index]
    }
  }
}

fn is_sooner(time: Moment, so_far: Moment?) -> Bool {
  if so_far is some(other) { time < other } else { true }
}
