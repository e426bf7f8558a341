// Finds onward journeys for the passengers of a late flight.

part moves_nobody, proofs/recovery, proofs/delays, proofs/moves_nobody

import json
import ./planner/booking { BadBooking, can_be_kept }
import ./planner/care { Wait, meals_for }
import ./planner/comfort { inside_after, is_as_good }
import ./planner/delay {
  all_stand_when_flown, are_allowed, asks_are_needs, asks_what_it_needs, delays_for, granted_alike,
  is_delayed, is_saved, leaves_at, makes_with, needs_just, same_ids, stands_when_flown, with_delays,
}
import ./planner/proposal { Proposal, propose }
import ./planner/reasons { Explanation, PassedOver, explain, is_blamed_rightly, is_true_reason }
import ./planner/request { Duplicate, Flight, Party, Request, Stop }
import ./planner/rules {
  after_delay, agree_on_times, all_may_enter, are_asked, are_most_asked, are_still_to_leave,
  as_flown, asks_for, blames_only_full_flights, booked_delay, booked_flight, booked_landing,
  booking_stands, break_no_booking, can_connect, could_take, counted_from, delay_in, delays_in,
  has_every_wait, has_good_booking, has_new_times, has_room_for, has_true_reason, holds,
  is_back_in_time, is_cared_for, is_missed_rightly, is_sheltered_between, is_stranded_wait,
  is_treated_fairly, is_unambiguous, is_workable, keeps_booking, last_micros, later_by,
  legs_counted_from, makes_booked, moves_every_bag, new_seats_on, now_for, seats_ahead, seats_for,
  seats_to_give, settles_booking, stands_with, time_inside_between, time_inside_during,
  works_on_paper,
}
import ./planner/search { Network }
import ./planner/seating { Seating, seat }
import ./planner/situation { Situation }

// Returns a proposal for each party, in the order that they were given. The claims here are the
// rules for one plan, and moves_nobody.stet has the rule for planning again.
pub fn plan(request: Request) -> List<Proposal> fails Duplicate | BadBooking {
  // A request is only refused if it lists something twice, or has a booking that can't be followed.
  claim succeeds
    == (is_unambiguous(request)
      and every party in request.parties { has_good_booking(request, party) })

  // Every call ends with a plan or a refusal, unless a count of meals or people overflows.
  claim never panics except [meals_for, Seating.people_seated]
  claim terminates

  // No flight is delayed past its limit, or by more than some party asks for.
  claim if succeeds { are_asked(request, delays_in(request, result)) }

  // Each is delayed by the most that's asked that breaks no booking that stands.
  claim if succeeds { are_most_asked(request, delays_in(request, result)) }

  // Everyone on a flight is given the same times for it, which are the listed ones plus its delay.
  claim if succeeds {
    every proposal in result {
      has_new_times(request, delays_in(request, result), proposal)
        and every other in result { agree_on_times(proposal, other) }
    }
  }

  // The rest of the plan goes by those times.
  spec flown = as_flown(request, result)

  // No flight waits at the cost of a booking that stands.
  claim if succeeds {
    every party in request.parties {
      if booking_stands(request, party) { booking_stands(flown, party) }
    }
  }

  // Each party gets one answer, for all of its travelers, with a route that they can really take.
  claim if succeeds {
    result.size == request.parties.size and every index, party in request.parties {
      result[index].party == party.id
        and result[index].seats == seats_for(party)
        and result[index].seats + result[index].infants == party.travelers.size
        and is_workable(flown, party, result[index].legs)
    }
  }

  // No flight gives out more new seats than it has spare or given up. Infants on laps take none.
  claim if succeeds {
    every flight in flown.flights {
      range_list(0, result.size).sum(party => new_seats_on(flown, result, party, flight.id))
        <= seats_to_give(flown, flight)
    }
  }

  // A party whose booking stands, before the delays or after them, keeps exactly those flights.
  claim if succeeds {
    result.size == request.parties.size and every index, party in request.parties {
      if booking_stands(request, party) or booking_stands(flown, party) {
        keeps_booking(party, result[index])
      }
    }
  }

  // The desk is told which flight each party missed, which to book and which to release.
  claim if succeeds {
    result.size == request.parties.size and every index, party in request.parties {
      is_missed_rightly(flown, party, result[index].missed)
        and settles_booking(party, result[index])
    }
  }

  // No booking is lost for want of a connection time.
  claim if succeeds {
    every proposal in result { proposal.missed?.obstacle != :no_connection_time }
  }

  // Nobody is routed on a cancelled flight, or on one that has left.
  claim if succeeds {
    every proposal in result { are_still_to_leave(flown, proposal.legs) }
  }

  // Nobody is stranded, delayed or kept inside for longer, while seats that would serve them are
  // empty or go to a lower priority, unless they keep a booking.
  claim if succeeds {
    every index, party in request.parties {
      booking_stands(flown, party) or is_treated_fairly(flown, result, index)
    }
  }

  // The desk is told why each party got its route and not an earlier one, or why it got none.
  claim if succeeds {
    result.size == request.parties.size
      and every index, party in request.parties { has_true_reason(flown, party, result[index]) }
  }

  // The desk is never led to take someone off a flight that already has room for the party.
  claim if succeeds {
    every party in 0..request.parties.size { blames_only_full_flights(flown, result, party) }
  }

  // Every wait has the care that it's due, and nobody is sent where they may not go.
  claim if succeeds {
    result.size == request.parties.size and every index, party in request.parties {
      has_every_wait(party, result[index]) and every wait in result[index].waits {
        is_cared_for(request.policy, party, wait)
          and (wait.shelter is not :hotel(_) or all_may_enter(party, wait.airport))
      }
    }
  }

  // Nobody who's due a hotel is kept inside, and a stranded party's care isn't cut short.
  claim if succeeds {
    result.size == request.parties.size and every index, party in request.parties {
      proposal = result[index]
      proposal.waits.size == max(proposal.legs.size, 1) and every step, wait in proposal.waits {
        if proposal.legs.size == 0 {
          is_stranded_wait(request.now, request.policy, party, wait)
        } else {
          is_sheltered_between(
            request.connection_times,
            now_for(flown, party),
            request.policy,
            party,
            wait,
            if step == 0 { party.arrival } else { proposal.legs[step - 1].arrival },
            proposal.legs[step].departure,
          )
        }
      }
    }
  }

  // Nobody misses a flight because they were at their hotel.
  claim if succeeds {
    result.size == request.parties.size and every index, party in request.parties {
      proposal = result[index]
      proposal.waits.size >= proposal.legs.size and every step, leg in proposal.legs {
        is_back_in_time(
          request.connection_times,
          request.policy,
          party,
          proposal.waits[step],
          if step == 0 { party.arrival } else { proposal.legs[step - 1].arrival },
          leg.departure,
        )
      }
    }
  }

  // No checked bag is left behind, and the desk is never told that it has more time than it does.
  claim if succeeds {
    result.size == request.parties.size and every index, party in request.parties {
      legs = result[index].legs
      moves_every_bag(
        request.connection_times,
        legs_counted_from(flown, party, legs),
        party,
        legs,
        result[index].bag_transfers,
      )
    }
  }

  request.refuse_duplicates()
  settle_delays_and_plan(request)
}

// Each of these two steps builds a timetable and bookings of its own. The delays go by which
// bookings stand at the listed times. The plan goes by which stand at the new times, and so by
// other missed flights and other seats that are given up.
fn settle_delays_and_plan(request: Request) -> List<Proposal> fails BadBooking {
  proved require is_unambiguous(request)
  claim succeeds == every party in request.parties { has_good_booking(request, party) }
  claim if succeeds {
    has_right_delays(request, result) and is_right_plan(as_flown(request, result), result)
  }

  delays = delays_for(request)
  flown = with_delays(request, delays)
  proof stays_acceptable(request, delays, flown)
  proposals = plan_at_new_times(flown, delays)
  proof delays_are_right(request, delays, flown, proposals)
  proposals
}

// Plans a request that lists each flight at the times that it has after its delay. `delays` are
// just for the legs to show.
fn plan_at_new_times(request: Request, delays: [Size]) -> List<Proposal> fails BadBooking {
  proved require is_unambiguous(request) and delays.size == request.flights.size
  claim succeeds == every party in request.parties { has_good_booking(request, party) }
  claim if succeeds {
    is_right_plan(request, result)
      and every proposal in result { shows_delays(request, delays, proposal) }
  }

  situation = Situation(request)
  seating = seat(situation)

  proposals = List.filled_by(request.parties.size, index => {
    proposal_for(request, delays, situation, seating, index)
  })

  proof same_seats(request, situation, seating, proposals)
  prove every index, party in request.parties {
    if not booking_stands(request, party) { is_treated_fairly(request, proposals, index) }
  } by {
    fair_seating_is_fair_plan(request, situation, seating, proposals, index)
  }

  prove every party in 0..request.parties.size {
    blames_only_full_flights(request, proposals, party)
  } by {
    blame_stays_right(request, situation, seating, proposals, party)
  }

  proposals
}

fn proposal_for(
  request: Request,
  delays: [Size],
  situation: Situation,
  seating: Seating,
  index: Int,
) -> Proposal {
  proved require 0 <= index < request.parties.size and is_seated(request, situation, seating)
  proved require delays.size == request.flights.size
  claim is_right_for(request, request.parties[index], result)
  claim shows_delays(request, delays, result)
  claim follows_seating(request, situation, seating, index, result)
  claim never panics except [meals_for]

  party = request.parties[index]
  booking = situation.bookings.by_party[index]
  proof can_be_kept(request, party, booking)
  if booking.stands() {
    why = Explanation { reason: :keeps_booking, passed_over: [] }
    return propose(situation.network, delays, party, booking, booking.flights, why)
  }

  route = seating.routes[index]
  proof same_connections(request, situation.network, party, route)
  why = explain_seating(situation, seating, index)
  proposal = propose(situation.network, delays, party, booking, route, why)
  proof waits_add_up(situation.network, party, party.arrival, route, proposal.waits)
  proof reason_stays_true(request, situation.network, party, route, proposal)
  proposal
}

// Explains a party's route by the seats that it had a right to, whoever has them now.
fn explain_seating(situation: Situation, seating: Seating, party: Int) -> Explanation {
  proved require seating.is_sound(situation) and seating.is_fair_to(situation, party)
  proved require situation.has_party(party)
  claim is_true_reason(
    situation.network,
    situation.parties[party],
    seating.routes[party],
    result.reason,
  )
  claim blames_rightly(situation, seating, party, result.passed_over)
  claim never panics

  spare = seating.seats_open_to(situation, party)
  seats_open = situation.with_held(party, spare)
  explain(situation.network, situation.parties[party], seating.routes[party], seats_open)
}

// What's wrong with a request, in words for the caller.
pub data Refusal { message: Text }

// Does the same as `plan`, with the request and the proposals in JSON.
export fn plan_json(request_json: [u8]) -> Text fails Refusal {
  proposals = plan(json.decode_strict<Request>(request_json)) catch e {
    fail Refusal { message: "{e}" }
  }

  json.encode(proposals)
}
