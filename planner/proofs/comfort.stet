// Why the search back from the destination misses no kinder route.
//
// What follows a flight doesn't depend on what came before it. So the kindest way to go on from a
// landing is some flight, and then the kindest way to go on from that one.

part of comfort

spec fn Search.has_every_count(self) -> Bool { @seats_left.size == @network.timetable.flights.size }

spec fn Search.is_end(self, landing: Stop) -> Bool {
  landing.airport == @party.destination and landing.time == @arrives
}

// Whether the party can take these flights after this landing, and then arrives just on time.
spec fn Search.leads_on(self, landing: Stop, route: [Size]) -> Bool {
  if route.size == 0 { return @is_end(landing) }
  route[0] < @network.timetable.flights.size
    and @network.may_take(@party, landing, route[0], :connections_and_seats(@seats_left))
    and @leads_on(@network.timetable.flights[route[0]].arrival, route[1..])
}

spec fn Search.is_ending(self, ending: Ending, landing: Stop, size: Int) -> Bool {
  ending.route.size == size
    and @leads_on(landing, ending.route)
    and ending.inside.micros() == inside_after(@network, @party, landing, ending.route)
}

// Whether the route is one of those that the search is for.
spec fn Search.is_rival(self, route: [Size], landing: Stop, size: Int) -> Bool {
  route.size == size
    and @leads_on(landing, route)
    and inside_after(@network, @party, landing, route) < @to_beat.micros()
}

spec fn Search.is_kindest(self, found: Ending?, landing: Stop, size: Int) -> Bool {
  (if found is some(ending) {
    @is_ending(ending, landing, size) and ending.inside < @to_beat
  } else {
    true
  })
    and every rival: Route {
      if @is_rival(rival, landing, size) {
        found is some(ending)
          and ending.inside.micros() <= inside_after(@network, @party, landing, rival)
      }
    }
}

// Whether the flight and its ending make `size` flights that lead to the destination.
spec fn Search.is_sound(self, next: Onward, size: Int) -> Bool {
  @network.timetable.flights.get(next.flight) is some(flight)
    and next.departure == flight.departure
    and @is_ending(next.ending, flight.arrival, size - 1)
}

// Whether the flight is listed with its kindest ending, if it has one.
spec fn Search.covers(self, onward: [Onward], index: Int, size: Int) -> Bool {
  flight = @network.timetable.flights.get(index) else return true
  every rival: Route {
    if @is_rival(rival, flight.arrival, size - 1) {
      any next in onward {
        next.flight == index
          and next.ending.inside.micros() <= inside_after(@network, @party, flight.arrival, rival)
      }
    }
  }
}

spec fn Search.is_useful(self, index: Int, is_first: Bool) -> Bool {
  @network.timetable.flights.get(index) is some(flight)
    and @seats_left.get(index) is some(left)
    and left >= @party.seats()
    and (not is_first or flight.departure.airport == @party.arrival.airport)
}

spec fn Search.has_all(self, onward: [Onward], size: Int, is_first: Bool) -> Bool {
  (every next in onward { @is_sound(next, size) })
    and every index in 0..@network.timetable.flights.size {
      if @is_useful(index, is_first) { @covers(onward, index, size) }
    }
}

spec fn Search.has_all_from(self, onward: [Onward], size: Int, airport: Str) -> Bool {
  (every next in onward { @is_sound(next, size) })
    and every index, flight in @network.timetable.flights {
      if @is_useful(index, false) and flight.departure.airport == airport {
        @covers(onward, index, size)
      }
    }
}

// Whether going on by this flight is impossible, or has at least this much time inside.
spec fn Search.is_no_kinder(self, next: Onward, landing: Stop, least: Duration) -> Bool {
  timetable = @network.timetable
  if @network.may_take(@party, landing, next.flight, :connections_and_seats(@seats_left)) {
    least.micros()
      <= next.ending.inside.micros() + time_inside_between(
        timetable.connection_times, timetable.now, @network.policy, @party, landing, next.departure,
      )
  }
}

proof fn none_is_kinder(
  search: Search,
  onward: [Onward],
  landing: Stop,
  size: Int,
  least: Duration,
  rival: Route,
) {
  require size >= 1 and search.has_all_from(onward, size, landing.airport)
  require every next in onward { search.is_no_kinder(next, landing, least) }
  require search.is_rival(rival, landing, size)
  claim least.micros() <= inside_after(search.network, search.party, landing, rival)

  // The rival's first flight is listed,
  prove search.covers(onward, rival[0], size)

  // with an ending that's as kind as the rest of the rival.
  prove search.is_rival(rival[1..], search.network.timetable.flights[rival[0]].arrival, size - 1)
}

// This search takes a route a flight at a time, where the other looks at all of it.
proof fn whole_route(search: Search, start: Stop, route: [Size]) {
  spec network = search.network
  spec flights = network.timetable.flights

  decreases route.size

  claim search.leads_on(start, route)
    == ((every index in route { index < flights.size })
      and (every step, index in route {
        landing = if step == 0 { start } else { flights[route[step - 1]].arrival }
        network.may_take(search.party, landing, index, :connections_and_seats(search.seats_left))
      })
      and search.is_end(
        if route.size == 0 { start } else { flights[route[route.size - 1]].arrival }
      ))

  if route.size > 0 and route[0] < flights.size {
    whole_route(search, flights[route[0]].arrival, route[1..])
  }
}
