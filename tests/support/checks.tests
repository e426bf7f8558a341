// Compares a plan with the model.

import /recovery { plan }
import /planner/care { Wait }
import /planner/proposal { BagTransfer, Leg, Proposal }
import /planner/reasons { Reason }
import /planner/request { Party, Request, Stop }
import /planner/samples { at }
import ./delay_model { relisted }
import ./model {
  all_may_enter, arrival_of, at_landing, best_of, blame, can_change, flights_with, is_as_booked,
  is_open_to, keeps, missed_by, paper_routes, people_on, row_for, seats_of, seats_to_give,
  time_inside, workable_routes,
}

// Returns the plan for a request in which no flight may wait, once all of it has been checked.
pub fn checked_plan(given: Request) -> List<Proposal> {
  proposals = plan(given)
  expect proposals.size == given.parties.size
  for index, party in given.parties {
    proposal = proposals[index]
    expect proposal.party == party.id and proposal.seats == seats_of(party)
    expect proposal.infants == party.travelers.size - seats_of(party)
    check_booking(given, party, proposal)
    if keeps(given, party) {
      check_waits(at_landing(given, party), party, proposal)
      check_bags(at_landing(given, party), party, proposal)
    } else {
      check_route(given, proposals, party, proposal)
      check_reasons(given, proposals, party, proposal)
      check_waits(given, party, proposal)
      check_bags(given, party, proposal)
    }
  }

  for flight in given.flights {
    expect people_on(given, proposals, flight, _ => true) <= seats_to_give(given, flight)
  }

  proposals
}

fn check_booking(given: Request, party: Party, proposal: Proposal) {
  flown = proposal.legs.map(leg => leg.flight)
  expect proposal.missed == missed_by(given, party)
  expect proposal.release == party.booked.filter(id => not flown.has(id))
  expect proposal.legs.all(leg => leg.held == party.booked.has(leg.flight))
  if keeps(given, party) {
    expect proposal.reason == :keeps_booking and proposal.passed_over.is_empty()
    expect proposal.legs.map(leg => (leg.flight, leg.departure, leg.arrival))
      == flights_with(given, party.booked)
        .map(flight => (Text(flight.id), flight.departure, flight.arrival))
  }
}

fn check_route(given: Request, proposals: [Proposal], party: Party, proposal: Proposal) {
  routes = workable_routes(given, party)
  taken = proposal.legs.map(leg => (leg.flight, leg.departure, leg.arrival))
  expect taken.is_empty()
    or routes.any(
      route => route.map(flight => (Text(flight.id), flight.departure, flight.arrival)) == taken
    )

  landing = proposal.legs.last()?.arrival.time else at(1_000_000)
  var inside = 0s
  for wait in proposal.waits {
    if wait.shelter is :terminal(_) { inside += wait.until - wait.from }
  }

  for route in routes {
    if route.all(flight => is_open_to(given, proposals, party, flight)) {
      expect (landing, taken.size, inside)
        <= (arrival_of(route), route.size, time_inside(given, party, route))
    }
  }
}

fn check_reasons(given: Request, proposals: [Proposal], party: Party, proposal: Proposal) {
  landing = proposal.legs.last()?.arrival.time else at(1_000_000)
  workable = workable_routes(given, party).filter(route => arrival_of(route) < landing)
  on_paper = paper_routes(given, party).filter(route => arrival_of(route) < landing)

  reason: Reason = if not proposal.legs.is_empty() {
    if workable.is_empty() { :earliest } else { :earlier_routes_full }
  } else if not workable.is_empty() {
    :no_room
  } else {
    if on_paper.is_empty() { :no_flights } else { :no_workable_route }
  }

  expect proposal.reason == reason

  listed = proposal.passed_over.map(other => flights_with(given, other.flights))

  expect proposal.passed_over == listed.map(route => blame(given, proposals, party, route))
  expect listed.map(arrival_of).is_sorted()
  expect listed.all(route => listed.count(other => other == route) == 1)

  // It has every nonstop, one of the best of each kind, and nothing else.
  nonstops = on_paper.filter(route => route.size == 1)
  kinds = [best_of(workable), best_of(on_paper)]
  expect nonstops.all(route => listed.has(route))
  expect kinds.all(best => best.is_empty() or best.any(route => listed.has(route)))
  expect listed.all(route => nonstops.has(route) or kinds.any(best => best.has(route)))
  expect listed.size <= nonstops.size + 2
}

fn check_waits(given: Request, party: Party, proposal: Proposal) {
  expect proposal.waits.size == max(proposal.legs.size, 1)
  var landing = party.arrival
  for step, wait in proposal.waits {
    expect wait.airport == landing.airport and wait.from == landing.time
    leg = proposal.legs.get(step) else {
      expect wait.until == max(landing.time, given.now) + given.policy.stranded_care_minutes * 1m
      check_wait(given, party, wait, wait.until)
      break
    }

    expect wait.until == leg.departure.time
    to_gate = row_for(given, landing, leg.departure).people_minutes + party.extra_minutes
    check_wait(given, party, wait, wait.until - to_gate * 1m)
    if wait.shelter is :hotel(hotel) {
      // Back from the hotel, the people can still make the flight. Their bags went ahead.
      back = Stop { ..landing, time: hotel.check_out + given.policy.hotel_trip_minutes * 1m }
      expect can_change(given, Party { ..party, checked_bags: 0 }, back, leg.departure)
    }

    landing = leg.arrival
  }
}

// `free_until` is when the party has to set off for its gate, or when a stranded one's care ends.
fn check_wait(given: Request, party: Party, wait: Wait, free_until: Moment) {
  care = given.policy
  size = seats_of(party)
  var meals = 0, mealtime = wait.from + care.first_meal_minutes * 1m
  while mealtime <= wait.until {
    meals += size
    mealtime += care.meal_interval_minutes * 1m
  }

  expect wait.meals == meals
  expect (wait.shelter is :not_needed) == (wait.until < wait.from + care.rest_after_minutes * 1m)

  check_in = max(wait.from, given.now) + care.hotel_trip_minutes * 1m
  check_out = free_until - care.hotel_trip_minutes * 1m
  is_worth_the_trip = check_in + care.shortest_stay_minutes * 1m <= check_out
  match wait.shelter {
    :not_needed => {}
    :hotel(hotel) => {
      expect all_may_enter(party, wait.airport)
      expect (hotel.rooms - 1) * care.guests_per_room < size <= hotel.rooms * care.guests_per_room
      expect hotel.check_in == check_in and hotel.check_out == check_out and is_worth_the_trip
    }
    :terminal(place) => {
      barred = party.travelers.filter(traveler => not traveler.may_enter_at.has(wait.airport))
      expect place.places == size
      expect place.cannot_enter == barred.map(traveler => Text(traveler.name))
      expect (place.why_no_hotel is :too_little_time) == all_may_enter(party, wait.airport)
      expect not (all_may_enter(party, wait.airport) and is_worth_the_trip)
    }
  }
}

fn check_bags(given: Request, party: Party, proposal: Proposal) {
  var transfers = List<BagTransfer>(), from = party.arrival
  for leg in proposal.legs {
    to = leg.departure
    is_moving = is_as_booked(given, party, from, leg.flight)
    start = if is_moving { from.time } else { max(from.time, given.now) }
    loaded = start + row_for(given, from, to).bag_minutes * 1m
    var spare_minutes = 0
    while loaded + (spare_minutes + 1) * 1m <= to.time { spare_minutes += 1 }

    bags = party.checked_bags
    if bags > 0 {
      transfers.push(BagTransfer { bags, to_flight: leg.flight, from, to, spare_minutes })
    }

    from = leg.arrival
  }

  expect proposal.bag_transfers == transfers
}

// Books the `first` plan, lists each flight later by the minutes `agreed` for it, and plans again.
pub fn expect_nobody_moves(given: Request, first: [Proposal], agreed: [Int]) {
  for index, again in plan(after_booking(relisted(given, agreed), first)) {
    if first[index].legs.is_empty() { continue }

    as_booked = first[index].legs.map(leg => {
      listed = given.flights.find_where(flight => flight.id == leg.flight) else panic("unlisted")
      Leg { ..leg, held: true, delay_minutes: leg.delay_minutes - agreed[listed] }
    })

    expect again.reason == :keeps_booking and again.release.is_empty()
    expect again.legs == as_booked
  }
}

// Returns the request once the desk has booked the legs that aren't held, and made the releases.
fn after_booking(take given: Request, proposals: [Proposal]) -> Request {
  for edit flight in given.flights {
    var spare = Int(flight.spare_seats)
    for proposal in proposals {
      if proposal.release.has(flight.id) { spare += proposal.seats }
      if proposal.legs.any(leg => leg.flight == flight.id and not leg.held) {
        spare -= proposal.seats
      }
    }

    expect spare >= 0
    flight.spare_seats = spare
  }

  for index, proposal in proposals {
    given.parties[index].booked = proposal.legs.map(leg => leg.flight)
  }

  given
}
