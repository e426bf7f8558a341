package recovery

import (
	"errors"
	"reflect"
	"strings"
	"testing"
	"time"
)

var landing = time.Date(2027, 1, 7, 23, 30, 0, 0, time.FixedZone("Doha", 3*60*60))

// at returns the time that many minutes after the late flight lands.
func at(minute int) time.Time { return landing.Add(time.Duration(minute) * time.Minute).UTC() }

func stop(airport string, minute int) Stop { return Stop{Airport: airport, Time: at(minute)} }

func (s Stop) inTerminal(terminal string) Stop {
	s.Terminal = terminal
	return s
}

func sample() Request {
	return Request{
		Now: landing,
		Parties: []Party{{
			ID: "Rao",
			Travelers: []Traveler{
				{Name: "Asha", MayEnterAt: []string{"DOH"}},
				{Name: "ديف", MayEnterAt: []string{"DOH"}},
			},
			Arrival:     Stop{Airport: "DOH", Time: landing},
			Destination: "LHR",
			CheckedBags: 3,
		}},
		Flights: []Flight{
			{ID: "QR1", Departure: stop("DOH", 90), Arrival: stop("LHR", 510).inTerminal("4"), SpareSeats: 1},
			{ID: "QR3", Departure: stop("DOH", 600), Arrival: stop("LHR", 1020).inTerminal("4"), SpareSeats: 2},
		},
		ConnectionTimes: []ConnectionTime{{Airport: "DOH", PeopleMinutes: 45, BagMinutes: 60}},
		Policy: Policy{
			MaxFlights:          2,
			FirstMealMinutes:    120,
			MealIntervalMinutes: 300,
			RestAfterMinutes:    480,
			HotelTripMinutes:    60,
			ShortestStayMinutes: 240,
			GuestsPerRoom:       2,
			StrandedCareMinutes: 1440,
		},
	}
}

func mustPlan(t *testing.T, request Request) []Proposal {
	t.Helper()
	proposals, err := Plan(request)
	if err != nil {
		t.Fatal(err)
	}
	return proposals
}

func expectEqual[T any](t *testing.T, got, want T) {
	t.Helper()
	if !reflect.DeepEqual(got, want) {
		t.Errorf("got  %+v\nwant %+v", got, want)
	}
}

// expectBadRequest expects the request to be refused, with these words in the error.
func expectBadRequest(t *testing.T, request Request, words string) {
	t.Helper()
	_, err := Plan(request)
	if !errors.Is(err, ErrBadRequest) || !strings.Contains(err.Error(), words) {
		t.Errorf("got %v, want a bad request that mentions %q", err, words)
	}
}
