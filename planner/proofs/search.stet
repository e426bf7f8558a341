// Why the search misses no route.
//
// A flight is beaten once the search has something that's as good as taking it. A landing is tried
// once every flight that could follow it is beaten, and covered if it's tried or about to be. After
// n rounds, the end of every route of up to n flights is covered.

part of search

spec fn is_no_later(landing: Stop, other: Stop) -> Bool {
  landing.airport == other.airport
    and landing.terminal == other.terminal
    and landing.time <= other.time
}

// Whatever can follow one landing can follow an earlier one at that terminal too.
proof fn early_is_better(
  network: Network,
  party: Party,
  early: Stop,
  late: Stop,
  index: Int,
  limits: Limits,
) {
  about network.may_take(party, late, index, limits), is_no_later(early, late)
  claim if is_no_later(early, late) and network.may_take(party, late, index, limits) {
    network.may_take(party, early, index, limits)
  }
}

// Whether the route can be taken, and leaves this many flights of the policy's limit.
spec fn Network.is_begun(
  self,
  party: Party,
  route: [Size],
  flights_left: Int,
  limits: Limits,
) -> Bool {
  route.size + flights_left <= @policy.max_flights and @allows(party, route, limits)
}

spec fn is_by(so_far: Moment?, time: Moment) -> Bool { so_far is some(other) and other <= time }

spec fn Progress.first_landing(self, terminal: Int) -> Moment? {
  if 0 <= terminal < @first_landings.size { @first_landings[terminal] } else { none }
}

spec fn Progress.beats(self, network: Network, index: Int) -> Bool {
  0 <= index < network.timetable.flights.size and {
    time = network.timetable.flights[index].arrival.time
    is_by(@best_arrival, time) or is_by(@first_landing(network.landing_terminals[index]), time)
  }
}

// Whether the next round will start from a landing that's as good as this flight's.
spec fn Progress.has_queued(self, network: Network, party: Party, index: Int) -> Bool {
  0 <= index < network.timetable.flights.size
    and @longer.get(network.landing_terminals[index]) is some(route)
    and is_no_later(network.landing_after(party, route), network.timetable.flights[index].arrival)
}

// With no flights left after it, only one that goes to the destination counts.
spec fn Progress.has_tried(
  self,
  network: Network,
  party: Party,
  landing: Stop,
  flights_left: Int,
  limits: Limits,
) -> Bool {
  every index, flight in network.timetable.flights {
    is_useful = flights_left > 0 or flight.arrival.airport == party.destination
    if is_useful and network.may_take(party, landing, index, limits) { @beats(network, index) }
  }
}

spec fn Progress.covers(
  self,
  network: Network,
  party: Party,
  routes: [Route],
  landing: Stop,
  limits: Limits,
) -> Bool {
  opaque
  @has_tried(network, party, landing, 1, limits)
    or any route in routes { is_no_later(network.landing_after(party, route), landing) }
}

// Whether the routes that are kept can be taken, and the times that are kept agree with them.
spec fn Progress.is_valid(
  self,
  network: Network,
  party: Party,
  flights_left: Int,
  limits: Limits,
) -> Bool {
  @first_landings.size == network.terminal_count
    and (every terminal, kept in @longer {
      network.is_begun(party, kept, flights_left, limits)
        and is_by(@first_landing(terminal), network.landing_after(party, kept).time)
    })
    and (every index, flight in network.timetable.flights {
      if flight.arrival.airport == party.destination and @beats(network, index) {
        is_by(@best_arrival, flight.arrival.time)
      }
    })
    and if @best is some(route) {
      network.reaches(party, route)
        and network.is_begun(party, route, flights_left, limits)
        and @best_arrival == network.landing_after(party, route).time
    } else {
      @best_arrival is none
    }
}

// Whether nothing has been lost since `before`, and whatever was beaten since has been followed up.
spec fn Progress.improves_on(self, before: Progress, network: Network, party: Party) -> Bool {
  (every index, flight in network.timetable.flights {
    (not before.beats(network, index) or @beats(network, index))
      and (not before.has_queued(network, party, index) or @has_queued(network, party, index))
      and if @beats(network, index) and not before.beats(network, index) {
        is_by(@best_arrival, flight.arrival.time) or @has_queued(network, party, index)
      }
  })
    and (if before.best_arrival is some(time) { is_by(@best_arrival, time) } else { true })
    and if before.best is some(earlier) {
      @best is some(route) and network.is_as_quick(party, route, earlier)
    }
}

// Whether no route that leaves this many flights of the limit is better than the best so far.
spec fn Progress.has_the_best(
  self,
  network: Network,
  party: Party,
  flights_left: Int,
  limits: Limits,
) -> Bool {
  every rival: Route {
    if network.reaches(party, rival) and network.is_begun(party, rival, flights_left, limits) {
      @best is some(route) and network.is_as_quick(party, route, rival)
    }
  }
}

// Whether going on from `routes` is enough to find any better route.
spec fn Progress.misses_nothing(
  self,
  network: Network,
  party: Party,
  routes: [Route],
  flights_left: Int,
  limits: Limits,
) -> Bool {
  (every index, flight in network.timetable.flights {
    if @beats(network, index) { @covers(network, party, routes, flight.arrival, limits) }
  })
    and every rival: Route {
      if network.is_begun(party, rival, flights_left, limits) {
        @covers(network, party, routes, network.landing_after(party, rival), limits)
      }
    }
}

// A route is allowed if all but its last flight is, and that flight can follow the rest.
proof fn without_last(network: Network, party: Party, route: Route, limits: Limits) {
  require route.size > 0 and network.allows(party, route, limits)

  spec rest = route[..route.size - 1]
  spec last = route[route.size - 1]
  claim network.allows(party, rest, limits)
  claim network.may_take(party, network.landing_after(party, rest), last, limits)
}

// A round tries every landing that was covered before it, and so covers routes of one more flight.
proof fn after_round(
  network: Network,
  party: Party,
  before: Progress,
  after: Progress,
  routes: [Route],
  longer: [Route],
  flights_left: Int,
  limits: Limits,
) {
  require 0 <= flights_left < network.policy.max_flights
  require before.misses_nothing(network, party, routes, flights_left + 1, limits)
  require before.has_the_best(network, party, flights_left + 1, limits)
  require after.is_valid(network, party, flights_left, limits)
  require after.improves_on(before, network, party)
  require every route in routes {
    after.has_tried(network, party, network.landing_after(party, route), flights_left, limits)
  }

  require every _, route in after.longer { longer.has(route) }
  claim after.has_the_best(network, party, flights_left, limits)
  claim if flights_left > 0 {
    after.misses_nothing(network, party, longer, flights_left, limits)
  }

  // A landing that was only about to be tried has been now.
  prove every landing: Stop {
    if before.covers(network, party, routes, landing, limits) {
      after.has_tried(network, party, landing, flights_left, limits)
    }
  }

  prove every index, flight in network.timetable.flights {
    if flights_left > 0 and after.beats(network, index) {
      after.covers(network, party, longer, flight.arrival, limits)
    }
  }

  prove every rival: Route {
    if network.is_begun(party, rival, flights_left, limits)
        and rival.size > 0
        and (flights_left > 0 or network.reaches(party, rival)) {
      after.beats(network, rival[rival.size - 1])
    }
  } by {
    without_last(network, party, rival, limits)
  }
}

// With nothing left to go on from, every route ends at a landing that has been tried.
proof fn nothing_left(
  network: Network,
  party: Party,
  progress: Progress,
  rival: Route,
  flights_left: Int,
  limits: Limits,
) {
  require flights_left <= network.policy.max_flights
  require progress.misses_nothing(network, party, [], flights_left, limits)
  require network.allows(party, rival, limits)
  decreases rival.size
  claim progress.has_tried(network, party, network.landing_after(party, rival), 1, limits)
  claim if rival.size > 0 { progress.beats(network, rival[rival.size - 1]) }

  if rival.size > 0 {
    nothing_left(network, party, progress, rival[..rival.size - 1], flights_left, limits)
  }
}
