// Shares the spare seats among the parties.

part proofs/seating

import ./choice { Choice, fits }
import ./comfort { is_as_good }
import ./request { Party, SeatCount }
import ./search { Network, Route }
import ./situation { Situation }

pub data Seating {
  // The new route for each party, which is empty if the party is stranded or keeps its booking.
  routes: List<Route>,
  // What remains on each flight.
  seats_left: List<SeatCount>,
}

// The spare seats that one party takes on one flight.
pub spec fn Seating.seats_taken(self, situation: Situation, party: Int, flight: Int) -> Int {
  is_aboard = 0 <= party < min(situation.parties.size, @routes.size)
    and any index in @routes[party] { index == flight }
  if is_aboard and not situation.holds(party, flight) {
    situation.parties[party].seats()
  } else {
    0
  }
}

pub spec fn Seating.people_on(self, situation: Situation, flight: Int) -> Int {
  range_list(0, situation.parties.size).sum(party => @seats_taken(situation, party, flight))
}

// Whether every route is workable, no flight is overfull, and the seats left are the free ones.
pub spec fn Seating.is_sound(self, situation: Situation) -> Bool {
  @routes.size == situation.parties.size
    and situation.has_counts(@seats_left)
    and (every index, route in @routes {
      route.size == 0 or situation.network.is_workable(situation.parties[index], route)
    })
    and every index, spare in situation.bookings.spare_seats {
      @seats_left[index] >= 0 and @people_on(situation, index) + @seats_left[index] == spare
    }
}

pub spec fn is_ahead(parties: [Party], other: Int, party: Int) -> Bool {
  0 <= other < parties.size
    and 0 <= party < parties.size
    and other != party
    and parties[other].priority >= parties[party].priority
}

// The people in spare seats on a flight who belong to other parties, and whose priority is no
// lower.
pub spec fn Seating.people_ahead(self, situation: Situation, party: Int, flight: Int) -> Int {
  range_list(0, situation.parties.size).sum(other => {
    if is_ahead(situation.parties, other, party) {
      @seats_taken(situation, other, flight)
    } else {
      0
    }
  })
}

pub spec fn Seating.are_open_to(
  self,
  situation: Situation,
  party: Int,
  seats: [SeatCount],
) -> Bool {
  situation.has_counts(seats) and every index, spare in situation.bookings.spare_seats {
    seats[index] == spare - @people_ahead(situation, party, index)
  }
}

// Whether the party fits on the flight, in seats that are its own, empty or went to a lower
// priority.
pub spec fn Seating.has_room_for(self, situation: Situation, party: Int, flight: Int) -> Bool {
  situation.holds(party, flight)
    or (situation.has_party(party)
      and situation.bookings.spare_seats.get(flight) is some(spare)
      and @people_ahead(situation, party, flight) + situation.parties[party].seats() <= spare)
}

// Whether the party's route is as good as any that has such room for it.
pub spec fn Seating.is_fair_to(self, situation: Situation, party: Int) -> Bool {
  opaque
  0 <= party < min(situation.parties.size, @routes.size) and every rival: Route {
    is_open = situation.network.is_workable(situation.parties[party], rival)
      and every index in rival { @has_room_for(situation, party, index) }

    if is_open {
      @routes[party].size > 0
        and is_as_good(situation.network, situation.parties[party], @routes[party], rival)
    }
  }
}

// Each priority is settled before the next, so nobody is delayed for a party with a lower one.
pub fn seat(situation: Situation) -> Seating {
  claim result.is_sound(situation)
  claim every party, booking in situation.bookings.by_party {
    if booking.stands() {
      result.routes[party].size == 0
    } else {
      result.is_fair_to(situation, party)
    }
  }

  claim never panics except [Seating.people_seated]

  parties = situation.parties

  // Large parties go before small ones, which can fill the gaps that they leave.
  var order = List.filled_by(parties.size, index => index)
  order.retain(index => not situation.bookings.by_party[index].stands())
  order.sort_with((a, b) => rank(parties[a]) > rank(parties[b]))

  var seating = Seating {
    routes: List<Route>.filled(parties.size, []),
    seats_left: situation.bookings.spare_seats,
  }

  var choices = parties.map(_ => Choice.unmade())
  limit = limit_on_tries(parties, order.size)

  // Every index is in range, but a proof can't tell which ones `chunks_by` asks about.
  groups = order.chunks_by(index => parties.get(index)?.priority)
  proof grouped_by_priority(parties, order)
  for at, equals in groups {
    invariant seating.is_sound(situation) and are_for(choices, situation)
    invariant every done in groups[..at] {
      every party in done { seating.is_fair_to(situation, party) }
    }

    invariant every party, route in seating.routes {
      route.size == 0 or any done in groups[..at] { done.has(party) }
    }

    seating = seat_equals(situation, edit choices, seating, equals, limit)
  }

  seating
}

fn rank(party: Party) -> (Int, Int) { (party.priority, party.seats()) }

const people_in_a_small_request = 600
const turns_for_tries = 20_000

// Returns how many tries each priority may have when this many parties need a route, or none for a
// small request, which has no limit. A try gives each party of that priority another turn, and
// thousands of tries would take minutes.
fn limit_on_tries(parties: [Party], choosing: Size) -> Size? {
  claim never panics

  var people = 0
  for party in parties {
    people += party.seats()
    if people > people_in_a_small_request { return turns_for_tries / max(choosing, 1) }
  }

  none
}

// Seats parties that have the same priority. One may take the seats that were another's only hope,
// when it had other choices itself. So each stranded party gets a try at choosing first, and that
// order is kept if it seats more people, not counting infants. The tries stop at any `limit`.
fn seat_equals(
  situation: Situation,
  edit choices: [Choice],
  before: Seating,
  equals: [Int],
  limit: Size?,
) -> Seating {
  proved require before.is_sound(situation) and before.is_ready_for(situation.parties, equals)
  proved require are_for(choices, situation)
  claim are_for(choices, situation)
  claim result.is_sound(situation) and result.has_seated(before, situation, equals)

  var order = copy equals, untried = copy equals, tries = 0
  var best = seat_in_order(situation, edit choices, before, order)
  while untried.find_where(party => best.routes[party].is_empty()) is some(at) {
    decreases untried.size
    invariant 0 <= tries <= equals.size - untried.size
    invariant every party in untried { equals.has(party) }
    invariant are_for(choices, situation)
    invariant order.all_distinct(turn => turn)
    invariant every party in 0..situation.parties.size { order.has(party) == equals.has(party) }
    invariant every turn in order { situation.has_party(turn) }

    if limit is some(most) and tries >= most { break }

    // Those that have seats go to the back, since this try or a later one may strand them.
    hopeful = untried[at]
    untried = untried[at + 1..] + untried[..at]
    if not before.has_route_for(situation, hopeful) { continue }

    tries += 1
    new_order = [hopeful] + order.filter(other => other != hopeful)
    attempt = seat_in_order(situation, edit choices, before, new_order)
    if attempt.people_seated(situation.parties) > best.people_seated(situation.parties) {
      best = attempt
      order = new_order
    }
  }

  best
}

// Gives each party in turn the best route that still has room for all of it.
fn seat_in_order(
  situation: Situation,
  edit choices: [Choice],
  before: Seating,
  order: [Int],
) -> Seating {
  proved require before.is_sound(situation) and before.is_ready_for(situation.parties, order)
  proved require are_for(choices, situation)
  claim are_for(choices, situation)
  claim result.is_sound(situation) and result.has_seated(before, situation, order)

  var seating = copy before
  for at, turn in order {
    invariant seating.has_seated(before, situation, order[..at])

    seating.take_turn(situation, edit choices[turn], turn)
  }

  seating
}

fn Seating.take_turn(edit self, situation: Situation, edit choice: Choice, party: Int) {
  proved require @is_sound(situation) and @is_ready_for(situation.parties, [party])
  proved require choice.is_for(situation, party)
  claim choice.is_for(situation, party)
  claim @is_sound(situation) and @has_seated(old self, situation, [party])

  proof all_are_ahead(self, situation, party)
  if choice.route_for(situation, party, @seats_left) is some(route) {
    proof no_flight_twice(situation.network, situation.parties[party], route)
    @board(situation, party, route)
    proof stays_fair(old self, self, situation, party)
  }

  prove @is_fair_to(situation, party) by {
    prove every rival: Route {
      if every index in rival { @has_room_for(situation, party, index) } {
        fits(situation, party, old @seats_left, rival)
      }
    }
  }
}

fn Seating.board(edit self, situation: Situation, party: Int, take route: Route) {
  proved require @routes.size == situation.parties.size and situation.has_party(party)
  proved require every index in route { index < @seats_left.size }
  proved require @routes[party].size == 0 and route.all_distinct(index => index)
  claim @routes.size == situation.parties.size and @seats_left.size == (old @seats_left).size
  claim every index, now in @routes {
    now == if index == party { old route } else { (old @routes)[index] }
  }

  claim every flight, left in @seats_left {
    taken = @seats_taken(situation, party, flight)

    left == (old @seats_left)[flight] - taken
      and @people_on(situation, flight) == (old self).people_on(situation, flight) + taken
  }

  size = situation.parties[party].seats()
  held = situation.held_by(party)
  for step, index in route {
    invariant every flight, left in @seats_left {
      left
        == (old @seats_left)[flight]
          - if route[..step].has(flight) and not held.has(flight) { size } else { 0 }
    }

    if not held.has(index) { @seats_left[index] -= size }
  }

  @routes[party] = route
  prove every flight in 0..@seats_left.size {
    @people_on(situation, flight) - @seats_taken(situation, party, flight)
      == (old self).people_on(situation, flight) - (old self).seats_taken(situation, party, flight)
  } by {
    sum_differs_at(
      range_list(0, situation.parties.size),
      party,
      other => @seats_taken(situation, other, flight),
      other => (old self).seats_taken(situation, other, flight),
    )
  }
}

// Returns the spare seats on each flight that are empty, or went to the party or a lower priority.
pub fn Seating.seats_open_to(self, situation: Situation, party: Int) -> List<SeatCount> {
  proved require @is_sound(situation) and situation.has_party(party)
  claim @are_open_to(situation, party, result)
  claim never panics

  parties = situation.parties
  var seats = copy @seats_left
  for other, route in @routes {
    invariant seats.size == @seats_left.size and every flight, open in seats {
      open == @seats_left[flight] + @people_behind(situation, party, flight, other)
    }

    if other != party and parties[other].priority >= parties[party].priority { continue }

    proof no_flight_twice(situation.network, parties[other], route)
    proof ahead_or_behind(self, situation, party, other + 1)
    size = parties[other].seats()
    held = situation.held_by(other)
    spec before = seats
    for step, index in route {
      invariant seats.size == before.size and every flight, open in seats {
        open
          == before[flight]
            + if route[..step].has(flight) and not held.has(flight) { size } else { 0 }
      }

      if not held.has(index) { seats[index] += size }
    }
  }

  proof ahead_or_behind(self, situation, party, parties.size)
  seats
}

// Whether any route has room for the party, in the seats that are left or its own.
fn Seating.has_route_for(self, situation: Situation, party: Int) -> Bool {
  proved require situation.has_party(party) and situation.has_counts(@seats_left)

  seats = situation.with_held(party, @seats_left)
  situation.network.earliest(situation.parties[party], :connections_and_seats(seats)) is not none
}

pub fn Seating.people_seated(self, parties: [Party]) -> Int {
  var people = 0
  for index, route in @routes {
    if not route.is_empty() { people += parties[index].seats() }
  }

  people
}
