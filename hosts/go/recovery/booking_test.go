package recovery

import "testing"

func TestBookingThatStands(t *testing.T) {
	request := sample()
	request.Parties[0].Booked = []string{"QR3"}
	request.Flights[0].SpareSeats, request.Flights[1].SpareSeats = 9, 0
	proposal := mustPlan(t, request)[0]
	expectEqual(t, proposal.Reason, KeepsBooking)
	expectEqual(t, proposal.Legs, []Leg{{
		Flight:    "QR3",
		Departure: stop("DOH", 600),
		Arrival:   stop("LHR", 1020).inTerminal("4"),
		Held:      true,
	}})
	expectEqual(t, proposal.Missed, nil)
	expectEqual(t, proposal.Release, []string{})
}

func TestBookingOnCancelledFlight(t *testing.T) {
	request := sample()
	request.Parties[0].Booked = []string{"QR1"}
	request.Flights[0].Cancelled = true
	proposal := mustPlan(t, request)[0]
	expectEqual(t, proposal.Reason, Earliest)
	expectEqual(t, proposal.Legs, mustPlan(t, sample())[0].Legs)
	expectEqual(t, proposal.Missed, &Missed{Flight: "QR1", Obstacle: Cancelled})
	expectEqual(t, proposal.Release, []string{"QR1"})
}

func TestBadBooking(t *testing.T) {
	request := sample()
	request.Parties[0].Booked = []string{"QR99"}
	expectBadRequest(t, request, "party Rao has flight QR99")
}
