// What the transfer desk gets back for each party.

import json { Json }
import ./request { Party, Stop }
import ./search { Network }

pub data Leg { flight: Text, departure: Stop, arrival: Stop }

pub data Proposal {
  party: Text,
  // The seats to book on each leg, which is one for each traveler.
  seats: Size,
  // This is empty if the party is stranded.
  legs: List<Leg>,
}

pub Proposal is Json

pub fn propose(network: Network, party: Party, route: [Size]) -> Proposal {
  legs = route.map(index => {
    flight = network.timetable.flights[index]
    Leg { flight: flight.id, departure: flight.departure, arrival: flight.arrival }
  })

  Proposal { party: party.id, seats: party.travelers.size, legs }
}
