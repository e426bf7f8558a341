// Builds small requests for the tests. Times are minutes after the late flight lands at DOH.

import ./request {
  Airport, ConnectionTime, Flight, Id, Party, Policy, Request, SomeMinutes, Stop, Traveler,
}

pub fn at(minute: Int) -> Moment { Moment.from_seconds(1_800_000_000) + minute * 1m }

pub fn stop(airport: Airport, minute: Int, terminal: Str = "") -> Stop {
  Stop { airport, terminal, time: at(minute) }
}

pub fn flight(
  id: Id,
  from: Airport,
  departs: Int,
  to: Airport,
  arrives: Int,
  seats: Size = 9,
) -> Flight {
  Flight { id, departure: stop(from, departs), arrival: stop(to, arrives), spare_seats: seats }
}

// Everyone in the party has one bag, and may enter at DOH.
pub fn party(id: Id, size: Size, destination: Airport = "LHR") -> Party {
  Party {
    id,
    travelers: List.filled_by(size, i => Traveler { name: "{id} {i + 1}", may_enter_at: ["DOH"] }),
    arrival: stop("DOH", 0),
    destination,
    checked_bags: size,
  }
}

// The infants may enter at DOH too.
pub fn with_infants(take family: Party, infants: Size) -> Party {
  on_laps = List.filled_by(infants, i => {
    Traveler { name: "infant {i + 1}", may_enter_at: ["DOH"], on_lap: true }
  })

  Party { ..family, travelers: family.travelers + on_laps }
}

pub fn connection(
  airport: Airport,
  people: SomeMinutes = 45,
  bags: SomeMinutes = 60,
) -> ConnectionTime {
  ConnectionTime {
    airport,
    from_terminal: "",
    to_terminal: "",
    people_minutes: people,
    bag_minutes: bags,
  }
}

pub fn policy() -> Policy {
  Policy {
    max_flights: 3,
    first_meal_minutes: 120,
    meal_interval_minutes: 300,
    rest_after_minutes: 480,
    hotel_trip_minutes: 60,
    shortest_stay_minutes: 240,
    guests_per_room: 2,
    stranded_care_minutes: 1440,
  }
}

pub fn request_with(parties: [Party], flights: [Flight]) -> Request {
  Request {
    now: at(0),
    parties,
    flights,
    connection_times: [connection("DOH"), connection("FRA"), connection("IST")],
    policy: policy(),
  }
}
