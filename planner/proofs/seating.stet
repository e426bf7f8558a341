// Why every party is treated fairly.
//
// When a party chooses, everyone who has seats is ahead of it, so the seats that are left are just
// those that it has a right to. Later parties only fill flights, which opens no better route to it.

part of seating

// Whether these parties are still to choose, and nobody with a lower priority goes before any.
spec fn Seating.is_ready_for(self, parties: [Party], turns: [Int]) -> Bool {
  @routes.size == parties.size and turns.all_distinct(turn => turn) and every turn in turns {
    0 <= turn < parties.size and @routes[turn].size == 0 and every other, route in @routes {
      if route.size > 0 or turns.has(other) { parties[other].priority >= parties[turn].priority }
    }
  }
}

// Whether these parties have had a fair turn since `before`, at no cost to the others.
spec fn Seating.has_seated(self, before: Seating, situation: Situation, turns: [Int]) -> Bool {
  @routes.size == before.routes.size and every party, route in @routes {
    if turns.has(party) {
      @is_fair_to(situation, party)
    } else {
      route == before.routes[party]
        and (not before.is_fair_to(situation, party) or @is_fair_to(situation, party))
    }
  }
}

spec fn are_for(choices: [Choice], situation: Situation) -> Bool {
  choices.size == situation.parties.size
    and every party, choice in choices { choice.is_for(situation, party) }
}

proof fn all_are_ahead(seating: Seating, situation: Situation, party: Int) {
  require seating.is_ready_for(situation.parties, [party])
  claim every flight: Int {
    seating.people_ahead(situation, party, flight) == seating.people_on(situation, flight)
  }
}

// Each flight of a route lands later than the one before.
proof fn no_flight_twice(network: Network, party: Party, route: Route) {
  require network.allows(party, route, :connections)
  claim route.all_distinct(index => index)

  spec flights = network.timetable.flights
  prove every step in 0..route.size {
    every earlier in 0..step {
      flights[route[earlier]].arrival.time < flights[route[step]].arrival.time
    }
  }
}

proof fn stays_fair(before: Seating, after: Seating, situation: Situation, boarded: Int) {
  require before.routes.size == situation.parties.size
    and after.routes.size == situation.parties.size
  require situation.has_party(boarded) and before.routes[boarded].size == 0
  require every party, route in after.routes { party == boarded or route == before.routes[party] }
  claim every flight: Int {
    after.people_ahead(situation, boarded, flight)
      == before.people_ahead(situation, boarded, flight)
  }

  claim every party in 0..situation.parties.size {
    if party != boarded and before.is_fair_to(situation, party) {
      after.is_fair_to(situation, party)
    }
  } by {
    prove every flight: Int {
      after.people_ahead(situation, party, flight) >= before.people_ahead(situation, party, flight)
    }
  }
}

spec fn priority_of(parties: [Party], party: Int) -> Int {
  if 0 <= party < parties.size { parties[party].priority } else { 0 }
}

// Cutting the order wherever the priority drops puts each party in one group, with its equals.
proof fn grouped_by_priority(parties: [Party], order: [Int]) {
  require order.all_distinct(party => party) and every party in order { 0 <= party < parties.size }
  require every at, party in order {
    every earlier in order[..at] { priority_of(parties, earlier) >= priority_of(parties, party) }
  }

  decreases order.size

  spec groups = order.chunks_by(party => parties.get(party)?.priority)
  claim every party in order {
    any group in groups { group.has(party) }
  }

  claim every group in groups {
    group.all_distinct(party => party) and every party in group {
      order.has(party) and priority_of(parties, party) == priority_of(parties, group[0])
    }
  }

  claim every at, group in groups {
    every earlier in groups[..at] {
      priority_of(parties, earlier[0]) > priority_of(parties, group[0])
    }
  }

  if order.size > 0 { grouped_by_priority(parties, order[groups[0].size..]) }
}

// The people on a flight who aren't ahead of the party, from the first `count` parties.
spec fn Seating.people_behind(
  self,
  situation: Situation,
  party: Int,
  flight: Int,
  count: Int,
) -> Int {
  range_list(0, count).sum(other => {
    if is_ahead(situation.parties, other, party) {
      0
    } else {
      @seats_taken(situation, other, flight)
    }
  })
}

// Everyone on a flight is either ahead of the party or not.
proof fn ahead_or_behind(seating: Seating, situation: Situation, party: Int, count: Int) {
  require 0 <= count <= situation.parties.size
  claim every flight: Int {
    seating.people_ahead(situation, party, flight)
        + seating.people_behind(situation, party, flight, situation.parties.size)
      == seating.people_on(situation, flight)
  }

  claim every flight: Int {
    seating.people_behind(situation, party, flight, count) <= seating.people_on(situation, flight)
  }
}
