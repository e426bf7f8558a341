// A slow, plain model of the order in which parties choose, and of the tries for stranded ones.
// It's for a `nonstop_world`, which has just one right plan.

import /planner/request { Party, Request }
import ./model { seats_of }

// Returns the flight of each party that gets one, by their ids, if they choose in this order.
pub fn choose(given: Request, order: [Party]) -> Map<Text, Text> {
  var flights = copy given.flights, chosen = Map<Text, Text>()
  for next in order {
    size = seats_of(next)
    index = flights.find_where(flight => {
      flight.arrival.airport == next.destination and flight.spare_seats >= size
    }) else continue

    flights[index].spare_seats -= size
    chosen[next.id] = flights[index].id
  }

  chosen
}

fn people_flying(given: Request, order: [Party]) -> Int {
  chosen = choose(given, order)
  order.filter(next => chosen.has(next.id)).sum(next => seats_of(next))
}

fn stranded(given: Request, order: [Party]) -> List<Party> {
  chosen = choose(given, order)
  order.filter(next => not chosen.has(next.id))
}

// Returns the order in which the parties choose once all have had their tries, and how many of
// those helped.
pub fn order_after_tries(given: Request) -> (List<Party>, Int) {
  var settled = List<Party>(), helped = 0
  for priority in [1, 0] {
    equals =
      given.parties.filter(next => next.priority == priority).sorted_by(next => -seats_of(next))

    // A try can strand a party that was passed by, so go round until none is left without one.
    var order = copy equals, tried = Set<Text>()
    while stranded(given, settled + order)
        .any(next => equals.has(next) and not tried.has(next.id)) {
      for hopeful in equals {
        if choose(given, settled + order).has(hopeful.id) or not tried.add(hopeful.id) { continue }

        other_order = [hopeful] + order.filter(next => next.id != hopeful.id)
        if people_flying(given, settled + other_order) > people_flying(given, settled + order) {
          order = other_order
          helped += 1
        }
      }
    }

    settled.extend(order)
  }

  (settled, helped)
}
