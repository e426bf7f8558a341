import json
import ../recovery { plan, plan_json }
import ../planner/care { Hotel, TerminalPlace }
import ../planner/reasons { PassedOver }
import ../planner/request { Party, Request, Traveler }
import ../planner/samples { at, flight, party, request_with, with_infants }

// Asha, Dev and Mira have twelve hours to wait for the last two seats.
fn family_request(mira_may_enter: Bool) -> Request {
  travelers = [
    Traveler { name: "Asha", may_enter_at: ["DOH"] },
    Traveler { name: "Dev", may_enter_at: ["DOH"] },
    Traveler {
      name: "Mira",
      may_enter_at: if mira_may_enter { ["DOH"] } else { [] },
      on_lap: true,
    },
  ]

  family = Party { ..party("Rao", 2), travelers, checked_bags: 0 }
  request_with([family], [flight("QR15", "DOH", 720, "LHR", 1140, 2)])
}

fn inside_for_mira() -> TerminalPlace {
  TerminalPlace { places: 2, why_no_hotel: :cannot_enter, cannot_enter: ["Mira"] }
}

test "an infant takes no seat, meal or bed" {
  proposal = plan(family_request(mira_may_enter: true))[0]
  expect proposal.legs[0].flight == "QR15" and proposal.reason == :earliest
  expect proposal.seats == 2 and proposal.infants == 1 and proposal.waits[0].meals == 6
  expect proposal.waits[0].shelter
    == :hotel(Hotel { rooms: 1, check_in: at(60), check_out: at(615) })
}

test "an infant who can't enter keeps its party inside" {
  proposal = plan(family_request(mira_may_enter: false))[0]
  expect proposal.legs[0].flight == "QR15" and proposal.waits[0].meals == 6
  expect proposal.waits[0].shelter == :terminal(inside_for_mira())
}

test "an infant who can't enter keeps its party from passing passport control" {
  var given = family_request(mira_may_enter: false)
  given.connection_times[0].needs_entry = true

  proposal = plan(given)[0]
  expect proposal.legs.is_empty() and proposal.reason == :no_workable_route
  expect proposal.waits[0].meals == 10 and proposal.waits[0].shelter == :terminal(inside_for_mira())
  expect proposal.passed_over
    == [PassedOver { flights: ["QR15"], blocked_flight: "QR15", obstacle: :needs_entry }]
}

test "each infant needs a lap of its own" {
  size = each(1..=5)
  infants = each(0..=size)
  text = json.encode(request_with([party("Rao", size)], []))
  var marked = copy text
  for number in 1..=infants {
    traveler = "\"Rao {number}\",\"may_enter_at\":[\"DOH\"],\"on_lap\":"
    marked = marked.replace("{traveler}false", "{traveler}true")
  }

  answer = plan_json(marked) catch e { e.message }
  if infants > size - infants {
    expect answer.contains("parties[0]") and answer.contains("each infant needs a lap of its own")
  } else {
    expect answer.contains("\"seats\":{size - infants},\"infants\":{infants},")
  }
}

test "infants don't make a party larger, for its turn or for a try" {
  parties = [with_infants(party("Rao", 2), 2), party("Ali", 3)]
  proposals = plan(request_with(parties, [flight("QR1", "DOH", 60, "LHR", 480, 3)]))
  expect proposals.map(proposal => proposal.reason) == [:no_room, :earliest]
}
