package recovery

import (
	"math"
	"testing"
)

func TestFlightWaitsForBags(t *testing.T) {
	request := sample()
	request.Parties[0].Booked = []string{"QR1"}
	request.Parties[0].Arrival.Time = at(40)
	for _, limit := range []int{10, math.MaxInt} {
		request.Flights[0].MaxDelayMinutes = limit
		proposal := mustPlan(t, request)[0]
		expectEqual(t, proposal.Reason, KeepsBooking)
		expectEqual(t, proposal.Legs, []Leg{{
			Flight:       "QR1",
			Departure:    stop("DOH", 100),
			Arrival:      stop("LHR", 520).inTerminal("4"),
			Held:         true,
			DelayMinutes: 10,
		}})
	}

	request.Flights[0].MaxDelayMinutes = 9
	expectEqual(t, mustPlan(t, request)[0].Missed, &Missed{Flight: "QR1", Obstacle: TooSoonForBags})
}

func TestNegativeLimit(t *testing.T) {
	request := sample()
	request.Flights[1].MaxDelayMinutes = -1
	expectBadRequest(t, request, "flights[1].max_delay_minutes")
}
