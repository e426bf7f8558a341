// Finds the route that gets one party to its destination first.

import ./request { Party, Request, Stop }
import ./rules { can_connect, has_no_way_twice }
import ./timetable { Timetable }

// The flights to take, by their positions in the timetable.
pub type Route = List<Size>

pub type Network {
  pub readonly timetable: Timetable,
  pub readonly max_flights: Int,
  // The flights that leave each airport.
  departures: Map<Text, List<Size>>,
  // For each flight, a number for the terminal at which it lands.
  landing_terminals: List<Size>,
  terminal_count: Size,
}

pub fn Network.new(request: Request) -> Network {
  proved require has_no_way_twice(request.connection_times)

  var departures = Map<Text, List<Size>>(), landing_terminals = List<Size>()
  var numbers = Map<(Text, Text), Size>()
  for index, flight in request.flights {
    departures.get_or_insert(flight.departure.airport, []).push(index)
    next = numbers.size
    number = numbers.get_or_insert((flight.arrival.airport, flight.arrival.terminal), next)
    landing_terminals.push(number)
  }

  Network {
    timetable: Timetable(request),
    max_flights: request.policy.max_flights,
    departures,
    landing_terminals,
    terminal_count: numbers.size,
  }
}

// Returns where and when the party lands, once it has taken these flights.
pub fn Network.end_of(self, party: Party, route: [Size]) -> read Stop {
  last = route.last() else return party.arrival
  @timetable.flights[last].arrival
}

// Whether each flight of the route exists, and can be taken from the landing before it.
spec fn Network.allows(
  self,
  party: Party,
  route: [Size],
  can_take: fn(Stop, Size) -> Bool,
) -> Bool {
  (every index in route { index < @timetable.flights.size }) and every step, index in route {
    can_take(
      if step == 0 { party.arrival } else { @timetable.flights[route[step - 1]].arrival },
      index,
    )
  }
}

spec fn Network.reaches(self, party: Party, route: [Size]) -> Bool {
  0 < route.size <= @max_flights
    and route[route.size - 1] < @timetable.flights.size
    and @timetable.flights[route[route.size - 1]].arrival.airport == party.destination
}

pub spec fn Network.is_workable(self, party: Party, route: [Size]) -> Bool {
  @reaches(party, route) and @allows(party, route, (landing, index) => {
    index < @timetable.flights.size
      and can_connect(
        @timetable.connection_times,
        @timetable.now,
        party,
        landing,
        @timetable.flights[index].departure,
      )
  })
}

// Returns the earliest route whose connections the party can make, among the flights with room.
pub fn Network.earliest_workable(self, party: Party, has_room: pure fn(Size) -> Bool) -> Route? {
  claim if result is some(route) {
    @is_workable(party, route) and every index in route { has_room(index) }
  }

  @earliest(party, (landing, index) => {
    has_room(index)
      and @timetable.obstacle(party, landing, @timetable.flights[index].departure) is none
  })
}

// Returns the route that would be earliest if connections took no time and flights were never full.
pub fn Network.earliest_on_paper(self, party: Party) -> Route? {
  @earliest(party, (landing, index) => @leaves_after(landing, index))
}

// Returns a route for each flight that's still to leave and goes straight to the destination.
pub fn Network.nonstops(self, party: Party) -> List<Route> {
  onward = @departures.get(party.arrival.airport) else return []
  var routes = List<Route>()
  for index in onward {
    goes_there = @timetable.flights[index].arrival.airport == party.destination
    if goes_there and @leaves_after(party.arrival, index) { routes.push([index]) }
  }

  routes
}

fn Network.leaves_after(self, landing: Stop, index: Size) -> Bool {
  @timetable.flights[index].departure.time >= @timetable.ready_at(landing)
}

// What a search has found so far.
type Progress {
  // The earliest landing at each terminal.
  first_landings: List<Moment?>,
  best: Route? = none,
  best_arrival: Moment? = none,
  // The routes that the next round will add a flight to, by the terminal at which they land.
  longer: Map<Size, Route> = Map(),
}

// Returns the route that arrives first, and of those, one with the fewest flights. If `can_take`
// allows a flight after one landing, it has to allow it after an earlier one at that terminal too.
//
// Each round adds one flight to the routes from the round before. A route is only kept if nothing
// so far lands at its terminal as early, since whatever follows it could follow that one instead.
fn Network.earliest(self, party: Party, can_take: pure fn(Stop, Size) -> Bool) -> Route? {
  claim if result is some(route) { @reaches(party, route) and @allows(party, route, can_take) }

  var progress = Progress { first_landings: List<Moment?>.filled(@terminal_count, none) }
  var routes: List<Route> = [[]], flights_left = @max_flights

  while flights_left > 0 and not routes.is_empty() {
    invariant progress.is_valid(self, party, flights_left, can_take)
    invariant flights_left <= @max_flights and progress.longer.is_empty()
    invariant every kept in routes { @is_begun(party, kept, flights_left, can_take) }

    flights_left -= 1
    routes = @next_round(edit progress, party, routes, flights_left, can_take)
  }

  progress.best
}

// Adds a flight to each of the routes, and returns those that are worth adding another to.
fn Network.next_round(
  self,
  edit progress: Progress,
  party: Party,
  routes: [Route],
  flights_left: Int,
  can_take: pure fn(Stop, Size) -> Bool,
) -> List<Route> {
  proved require progress.is_valid(self, party, flights_left, can_take)
  proved require flights_left >= 0
  proved require every route in routes { @is_begun(party, route, flights_left + 1, can_take) }
  claim progress.is_valid(self, party, flights_left, can_take)
  claim progress.longer.is_empty()
  claim every route in result { @is_begun(party, route, flights_left, can_take) }

  for route in routes {
    invariant progress.is_valid(self, party, flights_left, can_take)

    @extend(edit progress, party, route, flights_left, can_take)
  }

  replace(edit progress.longer, Map()).values()
}

// Tries each flight that leaves from the end of the route.
fn Network.extend(
  self,
  edit progress: Progress,
  party: Party,
  route: Route,
  flights_left: Int,
  can_take: pure fn(Stop, Size) -> Bool,
) {
  proved require progress.is_valid(self, party, flights_left, can_take)
  proved require flights_left >= 0 and @is_begun(party, route, flights_left + 1, can_take)
  claim progress.is_valid(self, party, flights_left, can_take)

  landing = @end_of(party, route)
  onward = @departures.get(landing.airport) else return
  for index in onward {
    invariant progress.is_valid(self, party, flights_left, can_take)

    arrival = @timetable.flights[index].arrival
    terminal = @landing_terminals[index]
    if not is_sooner(arrival.time, progress.best_arrival) { continue }
    if not is_sooner(arrival.time, progress.first_landings[terminal]) { continue }

    is_there = arrival.airport == party.destination
    if not (is_there or flights_left > 0) or not can_take(landing, index) { continue }

    prove @allows(party, route + [index], can_take)
    progress.first_landings[terminal] = arrival.time
    if is_there {
      progress.best = route + [index]
      progress.best_arrival = arrival.time
    } else {
      progress.longer[terminal] = route + [index]
    }
  }
}

// Whether the route can be taken, and leaves this many flights of the policy's limit.
spec fn Network.is_begun(
  self,
  party: Party,
  route: [Size],
  flights_left: Int,
  can_take: fn(Stop, Size) -> Bool,
) -> Bool {
  route.size + flights_left <= @max_flights and @allows(party, route, can_take)
}

spec fn Progress.is_valid(
  self,
  network: Network,
  party: Party,
  flights_left: Int,
  can_take: fn(Stop, Size) -> Bool,
) -> Bool {
  (every _, kept in @longer { network.is_begun(party, kept, flights_left, can_take) })
    and if @best is some(route) {
      network.reaches(party, route) and network.is_begun(party, route, flights_left, can_take)
    }
}

fn is_sooner(time: Moment, so_far: Moment?) -> Bool {
  if so_far is some(other) { time < other } else { true }
}
