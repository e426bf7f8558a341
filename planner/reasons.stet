// Explains why a party got its route and not an earlier one, or why it got none.

import ./request { Party, SeatCount }
import ./search { Network, Route }
import ./timetable { Obstacle }

pub type Reason =
  // Its booking stands, so no other route was looked for.
  | keeps_booking
  // No route that the party could make arrives sooner.
  | earliest
  // One does, but hasn't room for the whole party.
  | earlier_routes_full
  // The party could make a route, but none has room for all of it.
  | no_room
  // Flights go there, but every route has a connection that the party can't make.
  | no_workable_route
  // No flights that are still to leave go there, within the policy's limit.
  | no_flights

// A route that would have arrived sooner, with a flight on it that the party can't take.
pub data PassedOver { flights: List<Text>, blocked_flight: Text, obstacle: Obstacle }

pub data Explanation { reason: Reason, passed_over: List<PassedOver> }

pub spec fn is_true_reason(network: Network, party: Party, given: [Size], reason: Reason) -> Bool {
  has_flights = any route: Route {
    network.reaches(party, route) and network.allows(party, route, :on_paper)
  }

  could_do_better = any route: Route {
    network.is_workable(party, route)
      and (given.size == 0
        or network.landing_after(party, route).time < network.landing_after(party, given).time)
  }

  reason == reason_for(given.size > 0, could_do_better, has_flights)
}

// Whether a flight that's blamed for too few seats is on the route, and `is_full` by its position.
pub spec fn is_blamed_rightly(
  network: Network,
  route: PassedOver,
  is_full: fn(Int) -> Bool,
) -> Bool {
  if route.obstacle is :too_few_seats {
    route.flights.has(route.blocked_flight) and any index, flight in network.timetable.flights {
      flight.id == route.blocked_flight and is_full(index)
    }
  }
}

spec fn is_short(seats_open: [SeatCount], party: Party, index: Int) -> Bool {
  seats_open.get(index) is some(seats) and seats < party.seats()
}

// Explains the route that was given, which is empty for a stranded party. `seats_open` has the
// seats on each flight that are empty, the party's own or given to a lower priority.
pub fn explain(
  network: Network,
  party: Party,
  given: [Size],
  seats_open: [SeatCount],
) -> Explanation {
  proved require every index in given { index < network.timetable.flights.size }
  proved require seats_open.size == network.timetable.flights.size
  proved require network.has_no_sooner_room(party, given, seats_open)
  claim is_true_reason(network, party, given, result.reason)
  claim every other in result.passed_over {
    is_blamed_rightly(network, other, index => is_short(seats_open, party, index))
  }

  claim never panics

  workable = network.earliest(party, :connections)
  on_paper = network.earliest(party, :on_paper)

  // There can be a great many routes, so these are just the ones that a passenger would ask about.
  var others = network.nonstops(party)
  if workable is some(route) { others.push_unique(route) }
  if on_paper is some(route) { others.push_unique(route) }
  others.retain(route => is_better(network, party, route, given))
  others.sort_by(route => network.timetable.end_of(party, route).time)

  lacked_room = workable is some(route) and is_better(network, party, route, given)
  Explanation {
    reason: reason_for(not given.is_empty(), lacked_room, on_paper is not none),
    passed_over: others.map(route => passed_over(network, party, route, seats_open)),
  }
}

table reason_for(has_route: Bool, lacked_room: Bool, has_flights: Bool) -> Reason {
  true  | false | _     => :earliest
  true  | true  | _     => :earlier_routes_full
  false | true  | _     => :no_room
  false | false | true  => :no_workable_route
  false | false | false => :no_flights
}

fn is_better(network: Network, party: Party, route: [Size], given: [Size]) -> Bool {
  given.is_empty()
    or network.timetable.end_of(party, route).time < network.timetable.end_of(party, given).time
}

// A connection that can't be made is named before a lack of seats, since more seats wouldn't help.
fn passed_over(
  network: Network,
  party: Party,
  route: [Size],
  seats_open: [SeatCount],
) -> PassedOver {
  proved require seats_open.size == network.timetable.flights.size
  proved require every index in route {
    index < seats_open.size and not network.timetable.flights[index].cancelled
  }

  proved require if network.allows(party, route, :connections) {
    any index in route { seats_open[index] < party.seats() }
  }

  claim is_blamed_rightly(network, result, index => is_short(seats_open, party, index))
  claim never panics

  timetable = network.timetable
  flights = route.map(index => Text(timetable.flights[index].id))
  for step, index in route {
    invariant network.allows(party, route[..step], :connections)

    landing = timetable.end_of(party, route[..step])
    if timetable.obstacle_to(party, landing, timetable.flights[index]) is some(obstacle) {
      return PassedOver { flights, blocked_flight: flights[step], obstacle }
    }
  }

  full = route.find_where(index => seats_open[index] < party.seats())
    else panic("an earlier route had room")
  PassedOver { flights, blocked_flight: flights[full], obstacle: :too_few_seats }
}
